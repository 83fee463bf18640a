import random
import ./pictures { Picture, differences, dimmed, draw, gray, is_in_disc, soiled }

fn dirty_places(picture: Picture) -> List<(Int, Int)> {
  var detector = Detector(Settings { brightest: 65535, threshold: 0.15, leak: 0.1 })
  var rows = List<Row>()
  for pixels in picture { rows.append(detector.push(pixels)) }
  rows.append(detector.finish())
  expect rows.map(row => row.pixels) == picture

  var found = List<(Int, Int)>()
  for y, row in rows {
    for span in row.dirt {
      for x in span.start..span.end { found.push((x, y)) }
    }
  }

  found
}

// Expects that all of the dirt is found, and nothing else.
fn expect_found(film: Picture, share: F64, is_covered: fn(Int, Int) -> Bool) {
  scan = soiled(film, share, is_covered)
  expect dirty_places(scan) == differences(film, scan)
}

fn plain_film(width: Int, height: Int) -> Picture { draw(width, height, (_, _) => gray(30000)) }

test "specks and scratches are found, wherever they lie among the tiles" {
  share = each(0.0, 0.4, 0.8)
  expect_found(plain_film(97, 129), share, (x, y) => {
    is_in_disc(x, y, (32, 32), 6) or is_in_disc(x, y, (0, 0), 3) or x == 96 or y == 128 or x == y
  })
}

test "a speck is found in a tiny scan" {
  (width, height) = each((1, 3), (3, 1), (2, 2), (1, 200))
  expect_found(plain_film(width, height), 0.5, (x, y) => x == 0 and y == 0)
}

test "the threshold decides how faint dirt can be" {
  film = plain_film(9, 9)
  expect dirty_places(soiled(film, 0.86, (x, y) => x == 4 and y == 4)) == []
  expect dirty_places(soiled(film, 0.83, (x, y) => x == 4 and y == 4)) == [(4, 4)]
}

test "large damage is found all the way through" {
  share = each(0.0, 0.75)
  film = plain_film(200, 260)
  expect_found(film, share, (x, y) => is_in_disc(x, y, (100, 130), 80))
  expect_found(film, share, (_, y) => y < 60)
  expect_found(film, share, (_, y) => y >= 70)
  expect_found(film, share, (x, _) => x < 130)
}

test "a film holder is never taken for film, however long it goes on" {
  expect_found(plain_film(40, 300), 0.01, (x, y) => y < 250 or (x == 20 and y == 280))
  expect_found(plain_film(40, 40), 0.01, (_, _) => true)
}

test "dark detail isn't dirt, even if its dye blocks some infrared" {
  leak = each(0.0, 0.05, 0.1)
  film = draw(100, 100, (x, y) => {
    share = if x == 40 or y == 70 or is_in_disc(x, y, (70, 30), 5) { 0.05 } else { 1.0 }
    var pixel = dimmed(gray(40000), share)
    pixel[infrared] = dimmed(gray(40000), share.pow(leak))[infrared]
    pixel
  })

  expect_found(film, 0.5, (x, y) => is_in_disc(x, y, (40, 70), 3))
}

test "an uneven lamp and noise aren't dirt" {
  var rng = random.new(1)
  film = draw(640, 100, (x, _) => {
    dimmed(gray(30000), 1.0 - F64((x - 320).abs()) / 1000.0 + 0.01 * rng.normal())
  })

  expect_found(film, 0.7, (x, y) => x % 90 == 5 and y % 40 == 5)
}

test "bare light beside the film doesn't make the film look dirty" {
  film = draw(100, 200, (x, y) => if x < 20 or y < 70 {
    [65535, 65535, 65535, 57000]
  } else {
    gray(20000)
  })

  expect_found(film, 0.5, (x, y) => is_in_disc(x, y, (25, 75), 2))
}
