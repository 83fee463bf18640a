import random
import ./defaults
import ./pictures { Picture, differences, dimmed, draw, gray, is_in_disc, negative, places, soiled }
import ./points { Point }
import ./rectangles { Rectangle, between }

pub fn filter_rows(scan: Picture, tracing: trace.Settings) -> List<Repaired> {
  var filter = Filter(defaults.detection, tracing), rows = List<Repaired>()
  for pixels in scan { rows.append(filter.push(pixels)) }
  rows + filter.finish()
}

fn filtered(scan: Picture, tracing: trace.Settings = defaults.tracing) -> Picture {
  filter_rows(scan, tracing).map(row => row.pixels)
}

test "specks and a scratch that's longer than the band are lifted" {
  film = draw(60, 400, (_, _) => gray(30000))
  scan = soiled(film, 0.5, (x, y) => 0 <= x - y / 20 < 3 or is_in_disc(x, y % 100, (45, 50), 7))
  expect differences(filtered(scan), film) == []
}

test "wide damage is left alone, with its tail, while a speck beside it is lifted" {
  film = draw(80, 300, (_, _) => gray(30000))
  damaged = soiled(film, 0.3, (x, y) => is_in_disc(x, y, (30, 100), 8) or (x == 30 and y > 40))
  scan = soiled(damaged, 0.3, (x, y) => is_in_disc(x, y, (50, 100), 3))
  expect differences(filtered(scan), damaged) == []
}

data Case { scan: Picture, dirt: Set<Point>, tracing: trace.Settings }

// Makes a scan of random colors with a few opaque rectangles, so it's known which pixels are dirty.
fn random_case(seed: u32, split: Bool) -> Case {
  var rng = random.new(seed), dirt = Set<Point>()
  (width, height) = (rng.between(1, 14), rng.between(1, if rng.chance(0.3) { 170 } else { 14 }))
  for _ in 0..rng.below(3 + height / 5) {
    (left, top, right) = (rng.below(width), rng.below(height), rng.between(1, 5))
    for y in top..min(top + rng.between(1, 5), height) {
      for x in left..min(left + right, width) { dirt.add((x, y)) }
    }
  }

  scan = draw(width, height, (x, y) => {
    infrared = if dirt.has((x, y)) { 0 } else { rng.between(48000, 50000) }
    [u16(rng.below(65536)), u16(rng.below(65536)), u16(rng.below(65536)), u16(infrared)]
  })

  Case {
    scan,
    dirt,
    tracing: trace.Settings {
      max_width: rng.between(1, 5),
      margin: rng.between(0, 2),
      look_ahead: rng.between(0, 9),
      split,
    },
  }
}

fn Case.is_flawed(self, x: Int, y: Int) -> Bool {
  margin = @tracing.margin
  for dy in -margin..=margin {
    for dx in -margin..=margin {
      if @dirt.has((x + dx, y + dy)) { return true }
    }
  }

  false
}

test "the size is kept, and so is each pixel that isn't dirt or margin" (seed: u32) {
  case = random_case(seed, each(false, true))
  rows = filter_rows(case.scan, case.tracing)
  expect rows.map(row => row.pixels.size) == case.scan.map(row => row.size)
  expect places(case.scan, (x, y) => rows[y].outcomes[x] != :kept)
    == places(case.scan, (x, y) => case.is_flawed(x, y))
  for (x, y) in differences(case.scan, rows.map(row => row.pixels)) {
    expect rows[y].outcomes[x] == :filled
  }
}

test "the colors of dirt and its margin make no difference to a fill" (seed: u32) {
  case = random_case(seed, each(false, true))
  recolored = draw(case.scan[0].size, case.scan.size, (x, y) => {
    if case.is_flawed(x, y) { [9, 9, 9, case.scan[y][x][3]] } else { case.scan[y][x] }
  })

  rows = filter_rows(case.scan, case.tracing)
  for (x, y) in differences(rows.map(row => row.pixels), filtered(recolored, case.tracing)) {
    expect rows[y].outcomes[x] == :left_alone
  }
}

test "a pixel that's filled without --split gets the same value with it" (seed: u32) {
  case = random_case(seed, true)
  split = filter_rows(case.scan, case.tracing)
  whole = filter_rows(case.scan, trace.Settings { ..case.tracing, look_ahead: 170, split: false })
  for (x, y) in places_with(whole, :filled) {
    expect split[y].outcomes[x] == :filled and split[y].pixels[x] == whole[y].pixels[x]
  }
}

fn expect_fills_of_whole_scan(case: Case) {
  rows = filter_rows(case.scan, case.tracing)
  whole = List.filled_by(rows.size, y => fill.Row {
    pixels: case.scan[y],
    marks: rows[y].outcomes.map(outcome => match outcome {
      :kept => fill.Mark.clean
      :filled => fill.Mark.thin
      :left_alone => fill.Mark.wide
    }),
  })

  reach = Filter(defaults.detection, case.tracing).repairer.reach
  for y, row in rows { expect row == fill.repair_row(whole, y, reach) }
}

test "the moving band gives the same fills as the whole scan would" (seed: u32) {
  expect_fills_of_whole_scan(random_case(seed, each(false, true)))
}

// From one end of the shorter scratches, the clean film at the other is just in or out of reach.
test "the band is deep enough for a fill's whole reach, at the default limit" {
  length = each(35, 36, 37, 38, 120)
  var rng = random.new(1), dirt = Set<Point>()
  scan = draw(30, 400, (x, y) => {
    if 10 <= x < 14 and 150 <= y < 150 + length { dirt.add((x, y)) }
    [u16(rng.below(30000)), 9000, 9000, if dirt.has((x, y)) { 0 } else { 50000 }]
  })

  expect_fills_of_whole_scan(Case { scan, dirt, tracing: defaults.tracing })
}

test "rows come out while the scan is still going in" {
  tracing = trace.Settings { ..defaults.tracing, split: each(false, true) }
  var filter = Filter(defaults.detection, tracing), finished = 0
  for rows_in in 1..=1000 {
    finished += filter.push([gray(30000), [0, 0, 0, 0]]).size
    expect rows_in - finished <= 223
  }
}

test "a fill reaches twice the width of the widest thin flaw and its margins, and no further" {
  scan = soiled(draw(1, 100, (_, _) => gray(30000)), 0.0, (_, y) => y >= 12)
  outcomes = filter_rows(scan, defaults.tracing).map(row => row.outcomes[0])
  expect outcomes == List.filled_by(100, y => {
    if y < 10 { fill.Outcome.kept } else if y < 10 + 40 { :filled } else { :left_alone }
  })
}

// Returns the pixels that have this outcome.
fn places_with(rows: [Repaired], outcome: fill.Outcome) -> List<Point> {
  places(rows.map(row => row.pixels), (x, y) => rows[y].outcomes[x] == outcome)
}

// Dense dye blocks some infrared, so the stain is about as bright there as most of the scan is.
fn under_dense_sky(width: Int, height: Int, horizon: Int) -> Picture {
  draw(width, height, (_, y) => if y < horizon { [2000, 1200, 800, 35000] } else { negative })
}

test "a wide stain is left alone where the film is clearer than the rest of the scan" {
  scan = soiled(under_dense_sky(128, 700, 540), 0.75, (x, y) => 24 <= x < 104 and 600 <= y < 680)
  rows = filter_rows(scan, defaults.tracing)
  expect places_with(rows, :filled).size == 0
  expect places_with(rows, :left_alone) == places(scan, (x, y) => 22 <= x < 106 and 598 <= y < 682)
}

test "the lower edge of wide damage across the top of the scan isn't filled" {
  scan = soiled(draw(40, 200, (_, _) => negative), 0.5, (_, y) => y < 110)
  outcomes = filter_rows(scan, defaults.tracing).map(row => row.outcomes[0])
  expect not outcomes.has(:filled) and outcomes[109] == :left_alone
}

test "wide damage that covers most of its last tile is still measured as wide" {
  scan = soiled(draw(185, 100, (_, _) => negative), 0.8, (x, _) => x < 153)
  expect places_with(
    filter_rows(scan, trace.Settings { ..defaults.tracing, max_width: 31 }),
    :filled,
  ).size == 0
}

test "film isn't painted over with bare light that has a strong cast" {
  scan = draw(200, 40, (x, _) => if x < 20 { [45000, 62000, 60000, 62000] } else { negative })
  expect differences(filtered(scan), scan).size == 0
}

fn is_on_rim(damage: Rectangle, radius: Int, x: Int, y: Int) -> Bool {
  damage.has_rounded(x, y, radius)
    and not (damage.has_rounded(x - 1, y - 1, radius) and damage.has_rounded(x + 1, y + 1, radius))
}

test "wide damage is never filled and its rim is listed, whatever the rest of the scan is like" (
  seed: u32,
) {
  set_time_limit(120s)
  var rng = random.new(seed)
  max_width = if rng.chance(0.3) { 16 } else { rng.between(1, 70) }
  (left, top) = (rng.between(32, 63), rng.between(32, 63))
  (right, bottom) = (left + rng.between(71, 140), top + rng.between(71, 140))
  (width, height) = (right + 32, bottom + 32)

  // It's surrounded by clean film, or else it covers most of the scan from one side. Then it
  // reaches past the scan's other edges, so only one of its own is in sight.
  (damage, corner_radius) = [
    (between(left, top, right, bottom), 0),
    (between(left, top, right, bottom), 35),
    (between(-9, -9, 999, bottom), 0),
    (between(-9, top, 999, 999), 0),
    (between(-9, -9, right, 999), 0),
    (between(left, -9, 999, 999), 0),
  ][rng.below(6)]

  sky = if damage.top > 0 { [0, 640][rng.below(2)] } else { 0 }
  film = under_dense_sky(width, sky + height, sky)
  (share, lamp_fade) = (0.8 - 0.7 * rng.float().powi(3), rng.float() / 4000.0)
  scan = draw(width, film.size, (x, y) => {
    lit = dimmed(film[y][x], 1.0 - lamp_fade * F64(x))
    if damage.has_rounded(x, y - sky, corner_radius) { dimmed(lit, share) } else { lit }
  })

  rows = filter_rows(scan, trace.Settings { max_width, margin: rng.below(3), look_ahead: 64 })
  expect places_with(rows, :filled).size == 0
  for (x, y) in places(scan, (x, y) => is_on_rim(damage, corner_radius, x, y - sky)) {
    expect rows[y].outcomes[x] == :left_alone
  }
}

// Returns the pixels of each disc that's one pixel over the limit, and lies wholly in `area`.
fn in_wide_discs(area: Set<Point>, limit: Int) -> Set<Point> {
  box = List.filled_by((limit + 1).pow(2), i => (i % (limit + 1), i / (limit + 1)))
  disc =
    box.filter(((x, y)) => (2 * x - limit).pow(2) + (2 * y - limit).pow(2) <= limit * limit + 1)
  var covered = Set<Point>()
  for (x, y) in area {
    (left, top) = (x - limit / 2, y)
    if disc.all(((dx, dy)) => area.has((left + dx, top + dy))) {
      covered.extend(disc.map(((dx, dy)) => (left + dx, top + dy)))
    }
  }

  covered
}

// Draws patches of up to this size. They leave the last 12 of 32 columns as clean film to go by.
fn blotches(edit rng: random.Rng, count: Int, size: Int, height: Int) -> Set<Point> {
  var area = Set<Point>()
  for _ in 0..count {
    (left, top) = (rng.below(max(22 - size, 1)), rng.below(height))
    (across, down) = (rng.between(size.ceil_div(2), size), rng.between(size.ceil_div(2), size))
    for y in top..min(top + down, height) {
      for x in left..min(left + across, 20) { area.add((x, y)) }
    }
  }

  area
}

test "dirt in a wide stain is never filled, and no other stain changes what's filled" (seed: u32) {
  var rng = random.new(seed)
  max_width = if rng.chance(0.2) { 16 } else { rng.between(1, 9) }
  (margin, height) = (rng.between(0, 3), rng.between(1, 130))
  tracing = trace.Settings {
    max_width,
    margin,
    look_ahead: [0, 3, 64][rng.below(3)],
    split: each(false, true),
  }

  stain = blotches(edit rng, rng.between(1, 8), max_width + 4, height)
  dirt = blotches(edit rng, rng.between(1, 16), 3, height)
  dusty = soiled(draw(32, height, (_, _) => negative), 0.82, (x, y) => dirt.has((x, y)))
  scan = soiled(dusty, 0.86 + 0.04 * rng.float(), (x, y) => stain.has((x, y)))

  rows = filter_rows(scan, tracing)
  covered = in_wide_discs(stain.union(dirt), max_width).intersection(dirt)
  spared = Case { scan, dirt: covered, tracing }
  for (x, y) in places(scan, (x, y) => spared.is_flawed(x, y)) {
    expect rows[y].outcomes[x] == :left_alone and rows[y].pixels[x] == scan[y][x]
  }

  unstained = filter_rows(dusty, tracing)
  expect places_with(rows, :kept) == places_with(unstained, :kept)
  if covered.is_empty() {
    expect places_with(rows, :filled) == places_with(unstained, :filled)
  }
}

test "noise and an uneven lamp aren't a stain, so dust and scratches are still filled" {
  var rng = random.new(1)
  noise = each(0.0, 0.01, 0.02)
  film = draw(640, 200, (x, y) => {
    lamp = 1.0 - F64((x - 320).abs()) / 1200.0 - F64(y) / 4000.0
    dimmed(negative, lamp * (1.0 + noise * rng.normal()))
  })

  scan = soiled(film, 0.6, (x, y) => is_in_disc(x % 60, y % 50, (20, 20), 7) or y == 95 or x == 1)
  rows = filter_rows(scan, defaults.tracing)
  expect places_with(rows, :left_alone) == []
  for (x, y) in differences(film, scan) { expect rows[y].outcomes[x] == :filled }
}

test "clear detail in a wide stain on dense film is listed, near the stain's top or side too" {
  (eye_x, eye_y) = each((50, 36), (32, 52), (50, 60))
  scan = draw(96, 96, (x, y) => {
    if not (28 <= x < 80 and 33 <= y < 80) { return negative }
    is_eye = is_in_disc(x, y, (eye_x, eye_y), 1)
    dimmed(if is_eye { negative } else { [2000, 1200, 800, 42000] }, 0.8)
  })

  rows = filter_rows(scan, defaults.tracing)
  expect places_with(rows, :filled) == [] and rows[eye_y].outcomes[eye_x] == :left_alone
}
