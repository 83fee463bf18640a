import random
import ./defaults
import ./pictures { Picture, differences, dimmed, draw, gray, is_in_disc, negative, places, soiled }
import ./points { Point }

fn dirty_places(picture: Picture, max_width: Size = 16) -> List<Point> {
  var detector = Detector(defaults.detection, max_width)
  var rows = List<Row>()
  for pixels in picture { rows.append(detector.push(pixels)) }
  rows.append(detector.finish())
  expect rows.map(row => row.pixels) == picture

  var found = List<Point>()
  for y, row in rows {
    for span in row.soil.dirt {
      for x in span.start..span.end { found.push((x, y)) }
    }
  }

  found
}

// Expects that all of the dirt is found, and nothing else.
fn expect_found(film: Picture, share: F64, is_covered: fn(Int, Int) -> Bool) {
  scan = soiled(film, share, is_covered)
  expect dirty_places(scan) == differences(film, scan)
}

fn plain_film(width: Int, height: Int) -> Picture { draw(width, height, (_, _) => gray(30000)) }

test "specks and scratches are found, wherever they lie among the tiles" {
  share = each(0.0, 0.4, 0.8)
  expect_found(plain_film(97, 129), share, (x, y) => {
    is_in_disc(x, y, (32, 32), 6) or is_in_disc(x, y, (0, 0), 3) or x == 96 or y == 128 or x == y
  })
}

test "a speck is found in a tiny scan" {
  (width, height) = each((1, 3), (3, 1), (2, 2), (1, 200))
  expect_found(plain_film(width, height), 0.5, (x, y) => x == 0 and y == 0)
}

test "the threshold decides how faint dirt can be" {
  film = plain_film(9, 9)
  expect dirty_places(soiled(film, 0.86, (x, y) => x == 4 and y == 4)) == []
  expect dirty_places(soiled(film, 0.83, (x, y) => x == 4 and y == 4)) == [(4, 4)]
}

test "large damage is found all the way through" {
  share = each(0.0, 0.75)
  film = plain_film(200, 260)
  expect_found(film, share, (x, y) => is_in_disc(x, y, (100, 130), 80))
  expect_found(film, share, (_, y) => y < 60)
  expect_found(film, share, (_, y) => y >= 70)
  expect_found(film, share, (x, _) => x < 130)
}

test "a film holder is never taken for film, however long it goes on" {
  expect_found(plain_film(40, 300), 0.01, (x, y) => y < 250 or (x == 20 and y == 280))
  expect_found(plain_film(40, 40), 0.01, (_, _) => true)
}

test "dark detail isn't dirt, even if its dye blocks some infrared" {
  leak = each(0.0, 0.05, 0.1)
  film = draw(100, 100, (x, y) => {
    share = if x == 40 or y == 70 or is_in_disc(x, y, (70, 30), 5) { 0.05 } else { 1.0 }
    var pixel = dimmed(gray(40000), share)
    pixel[infrared] = dimmed(gray(40000), share.pow(leak))[infrared]
    pixel
  })

  expect_found(film, 0.5, (x, y) => is_in_disc(x, y, (40, 70), 3))
}

test "an uneven lamp and noise aren't dirt" {
  var rng = random.new(1)
  film = draw(640, 100, (x, _) => {
    dimmed(gray(30000), 1.0 - F64((x - 320).abs()) / 1000.0 + 0.01 * rng.normal())
  })

  expect_found(film, 0.7, (x, y) => x % 90 == 5 and y % 40 == 5)
}

test "bare light beside the film doesn't make the film look dirty" {
  film = draw(100, 200, (x, y) => if x < 20 or y < 70 {
    [65535, 65535, 65535, 57000]
  } else {
    gray(20000)
  })

  expect_found(film, 0.5, (x, y) => is_in_disc(x, y, (25, 75), 2))
}

type Surround = left | right | above | far_above | below | sprocket_holes | all_around

// The scans that use this are 200 by 400.
fn Surround.is_bare(self, x: Int, y: Int) -> Bool {
  match self {
    :left => x < 20
    :right => x >= 97
    :above => y < 100
    :far_above => y < 351
    :below => y >= 90
    :sprocket_holes => 10 <= x < 70 and y % 100 >= 50
    :all_around => x < 63 or x >= 129 or y < 127 or y >= 390
  }
}

const specks = [(23, 103), (90, 40), (90, 135), (150, 20), (90, 380)]

// Expects that the specks on the film are found, and nothing else.
fn expect_specks_found(film: Picture, surround: Surround) {
  on_film = specks.filter(((x, y)) => not surround.is_bare(x, y))
  expect_found(film, 0.7, (x, y) => on_film.any(speck => is_in_disc(x, y, speck, 2)))
}

test "film isn't dirt, however much brighter the bare light is, and wherever it lies" {
  set_time_limit(120s)
  surround = each(Surround.all)
  (light, share) = each((65535, 0.65), (65535, 0.4), (45000, 0.65), (45000, 0.84))
  infrared = u16((F64(light) * share).to_int_clamped(0, 65535))
  film = draw(200, 400, (x, y) => {
    if surround.is_bare(x, y) { [u16(light); 4] } else { [20000, 12000, 8000, infrared] }
  })

  expect_specks_found(film, surround)
}

test "pale film isn't dirt beside bare light that's overexposed" {
  surround = each(Surround.left, :above)
  film = draw(200, 400, (x, y) => {
    if surround.is_bare(x, y) { [65535; 4] } else { [50000, 50000, 50000, 42600] }
  })

  expect_specks_found(film, surround)
}

test "bare light is told from film under an uneven lamp and noise" {
  surround = each(Surround.all)
  var rng = random.new(1)
  film = draw(200, 400, (x, y) => {
    pixel: Pixel = if surround.is_bare(x, y) { [60000; 4] } else { [20000, 12000, 8000, 39000] }
    dimmed(pixel, 1.0 - F64((x - 100).abs()) / 700.0 + 0.01 * rng.normal())
  })

  expect_specks_found(film, surround)
}

test "a soft edge between bare light and film doesn't make the film look dirty" {
  edge = each(0..33)
  film = draw(100, 40, (x, _) => {
    light = (edge + 3 - x).clamp(0, 4)
    color = u16(20000 + 11000 * light)
    [color, color, color, u16(41600 + 5600 * light)]
  })

  expect dirty_places(film) == []
}

test "wide damage is still found beside bare light" {
  surround = each(Surround.left, :above)
  film = draw(200, 400, (x, y) => {
    if surround.is_bare(x, y) { [65535; 4] } else { [20000, 12000, 8000, 42600] }
  })

  expect_found(film, 0.75, (x, y) => is_in_disc(x, y, (100, 200), 75))
}

test "film that's as pale as bare light still shows its dirt" {
  dyed_columns = each(0, 10, 100)
  film = draw(200, 200, (x, _) => gray(if x < dyed_columns { 20000 } else { 60000 }))
  expect_found(film, 0.8, (x, y) => x % 50 == 25 and y % 50 == 25)
  expect_found(film, 0.75, (_, y) => y >= 70)
}

test "a dark stain on pale film isn't taken for the film" {
  film = draw(100, 100, (_, _) => gray(60000))
  scan = draw(100, 100, (x, y) => if x < 40 { [9000, 6000, 3000, 15000] } else { film[y][x] })
  expect dirty_places(scan) == places(scan, (x, _) => x < 40)
}

test "bare light may have a slight cast, and film a red that's as bright as its infrared" {
  film = draw(200, 400, (x, _) => {
    if x < 20 { [52000, 58000, 51000, 60000] } else { [45000, 20000, 10000, 39000] }
  })

  expect_specks_found(film, :left)
}

test "noise in the film isn't dirt beside bare light that's only just brighter" {
  var rng = random.new(1)
  film = draw(200, 400, (x, _) => {
    if x < 20 { [50000; 4] } else { [45000, 20000, 10000, u16(rng.between(41500, 43500))] }
  })

  expect_specks_found(film, :left)
}

test "film beside bare light is its own reference, where the lamp is dimmest" {
  film = draw(640, 100, (x, _) => {
    pixel: Pixel = if x < 20 { [60000; 4] } else { [20000, 12000, 8000, 39000] }
    dimmed(pixel, 1.0 - F64((x - 320).abs()) / 1000.0)
  })

  expect_found(film, 0.7, (x, y) => x % 90 == 25 and y % 40 == 5)
}

test "damage at the top of narrow film isn't judged by the bare light above it" {
  film = draw(200, 300, (x, y) => if x < 28 and y >= 96 {
    [20000, 12000, 8000, 42600]
  } else {
    [65535; 4]
  })

  expect_found(film, 0.7, (x, y) => x < 28 and 96 <= y < 125)
}

test "colored dust on pale film isn't taken for the film" {
  scan = draw(100, 100, (x, y) => {
    if x % 20 < 3 and y % 20 < 3 { [20000, 12000, 8000, 35000] } else { gray(60000) }
  })

  expect dirty_places(scan) == places(scan, (x, y) => x % 20 < 3 and y % 20 < 3)
}

test "dark detail doesn't hide faint dirt on the pale film around it" {
  film =
    draw(100, 100, (x, _) => if x % 4 == 0 { [15000, 15000, 15000, 44000] } else { gray(55000) })
  expect_found(film, 0.8, (x, y) => x % 20 == 2 and y % 20 == 2)
}

test "faint dirt is found beside a little bare light, where the lamp is brightest" {
  film = draw(320, 100, (x, _) => {
    pixel: Pixel = if x < 10 { [65535; 4] } else { negative }
    dimmed(pixel, 1.0 - F64(x) / 1000.0)
  })

  expect_found(film, 0.83, (x, y) => x == 12 and y == 50)
}

test "bare light with a strong cast only makes the film next to it look dirty" {
  (max_width, end) = each((16, 64), (40, 96), (100, 160))
  scan = draw(300, 40, (x, _) => {
    if x < 20 { [45000, 62000, 60000, 62000] } else { negative }
  })

  expect dirty_places(scan, max_width) == places(scan, (x, _) => 20 <= x < end)
}

test "a holder doesn't carry the lamp's brightest film to its dimmest, however high the limit" {
  film = draw(640, 160, (x, _) => dimmed(gray(30000), 1.0 - F64((x - 320).abs()) / 1000.0))
  scan = soiled(film, 0.01, (_, y) => y >= 96)
  expect dirty_places(scan, 1000) == differences(film, scan)
}

test "film isn't judged by the bare light above it, however high the limit" {
  scan = draw(40, 600, (_, y) => if y < 400 { [65535; 4] } else { negative })
  expect dirty_places(scan, each(16, 100, 1000)) == []
}

// Judges a row that has these pixels, and then plenty of clean film.
fn soil_of(pixels: List<Pixel>, film: Pixel, threshold: Int) -> Soil {
  var detector = Detector(Settings { ..defaults.detection, threshold: F64(threshold) }, 16)
  _ = detector.push(pixels + List.filled(20, film))
  detector.finish()[0].soil
}

fn with_infrared(level: Int) -> Pixel { [900, 900, 900, u16(level)] }

test "blocking exactly the threshold isn't dirt, and exactly half of it isn't a stain" {
  (threshold, clean) = (each(1..=90), each(15000, 30000, 60000))
  (half, whole) = (clean * (200 - threshold) / 200, clean * (100 - threshold) / 100)
  pixels = [half, half - 1, whole, whole - 1].map(with_infrared)
  soil = soil_of(pixels, with_infrared(clean), threshold)
  expect soil.dirt == [Span { start: 3, end: 4 }]
  expect soil.stains == [Span { start: 1, end: 4 }]
}

// Both block 12% of the infrared, but the first is a stop darker in red.
test "dark detail gets the same allowance as a stain that it gets as dirt" {
  soil = soil_of([[15000, 9000, 9000, 44000], [30000, 9000, 9000, 44000]], gray(30000), 15)
  expect soil.dirt == [] and soil.stains == [Span { start: 1, end: 2 }]
}

test "an opaque pixel is stained, even if the film is hardly brighter" {
  soil = soil_of([with_infrared(1023)], with_infrared(1030), 15)
  expect soil.dirt == soil.stains == [Span { start: 0, end: 1 }]
}
