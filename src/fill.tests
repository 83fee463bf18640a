import ./pictures { Picture, differences, draw, gray, is_in_disc }

const dirt: Pixel = [1, 60000, 2, 3]

// Spoils the pixels that aren't marked clean, and repairs every row.
fn repair(film: Picture, mark_at: fn(Int, Int) -> Mark) -> List<Repaired> {
  var band = List<Row>()
  for y, row in film {
    marks = List.filled_by(row.size, x => mark_at(x, y))
    pixels = List.filled_by(row.size, x => if marks[x] == :clean { row[x] } else { dirt })
    band.push(Row { pixels, marks })
  }

  List.filled_by(band.size, y => repair_row(band, y, 30))
}

fn refilled(film: Picture, is_flawed: fn(Int, Int) -> Bool) -> Picture {
  repair(film, (x, y) => if is_flawed(x, y) { :thin } else { :clean }).map(row => row.pixels)
}

fn worst_error(a: Picture, b: Picture) -> Int {
  var worst = 0
  for (x, y) in differences(a, b) {
    for channel in 0..4 {
      worst = max(worst, (Int(a[y][x][channel]) - b[y][x][channel]).abs())
    }
  }

  worst
}

test "an even color is restored exactly, even at the edges and corners" {
  film = draw(20, 20, (_, _) => [100, 2000, 30000, 65535])
  expect refilled(film, (x, y) => x < 3 or y > 16 or is_in_disc(x, y, (10, 8), 4)) == film
}

test "a gradient carries on through a speck or a scratch" {
  film = draw(40, 40, (x, y) => gray(1000 + 100 * x + 50 * y))
  speck = refilled(film, (x, y) => is_in_disc(x, y, (20, 20), 7))
  scratch = refilled(film, (x, _) => 10 <= x < 15)
  expect worst_error(film, speck) == 0 and worst_error(film, scratch) == 0
}

test "a wide flaw is left alone, and isn't drawn on" {
  film = draw(5, 1, (_, _) => gray(500))
  rows = repair(film, (x, _) => [Mark.clean, :thin, :wide, :wide, :clean][x])
  expect rows[0].pixels == [gray(500), gray(500), dirt, dirt, gray(500)]
  expect rows[0].outcomes == [:kept, :filled, :left_alone, :left_alone, :kept]
}

test "a thin flaw with no clean pixel in sight is left alone" {
  rows = repair(draw(2, 1, (_, _) => gray(500)), (_, _) => :thin)
  expect rows == [Repaired { pixels: [dirt, dirt], outcomes: [:left_alone, :left_alone] }]
}

// Returns how far (x, y) lies to one side of a line through (20, 20) that runs along the axis.
fn offset(axis: Axis, x: Int, y: Int) -> Int { (x - 20) * axis.dy - (y - 20) * axis.dx }

test "a sharp edge carries on through a speck" {
  axis = axes[each(0, 4, 8, 12)]
  film = draw(41, 41, (x, y) => gray(if offset(axis, x, y) < 0 { 5000 } else { 40000 }))
  expect worst_error(film, refilled(film, (x, y) => is_in_disc(x, y, (21, 20), 7))) <= 35
}

test "an edge at any angle strays by less than two pixels" {
  angle = F64(each(0..36) * 5).to_radians()
  distance = List.filled_by(
    41,
    y => List.filled_by(41, x => F64(x - 20) * angle.sin() - F64(y - 20) * angle.cos()),
  )
  film = draw(41, 41, (x, y) => gray(if distance[y][x] < 0.0 { 5000 } else { 40000 }))
  result = refilled(film, (x, y) => is_in_disc(x, y, (21, 20), 7))
  for (x, y) in differences(film, result) {
    expect distance[y][x].abs() < 2.0 or (Int(result[y][x][0]) - film[y][x][0]).abs() <= 350
  }
}

test "a thin wire carries on through a speck or a scratch" {
  axis = axes[each(0, 4, 12)]
  film = draw(41, 41, (x, y) => gray(if offset(axis, x, y).abs() <= 1 { 5000 } else { 40000 }))
  expect worst_error(film, refilled(film, (x, y) => is_in_disc(x, y, (21, 20), 7))) <= 350
  expect worst_error(film, refilled(film, (x, _) => 18 <= x < 24)) <= 350
}

test "a stripe that runs off the scan carries on through a hair or a speck at the edge" {
  film = draw(40, 100, (_, y) => gray(if 45 <= y < 55 { 5000 } else { 40000 }))
  expect worst_error(film, refilled(film, (x, y) => x < 4 and 28 <= y < 72)) <= 350
  expect worst_error(film, refilled(film, (x, y) => is_in_disc(x, y, (0, 50), 8))) <= 350
}

// Each scan is 61 pixels square, and these are the middles of its sides.
const sides = [(0, 30), (60, 30), (30, 0), (30, 60)]

// Hides an edge where it runs off a side, and returns the errors that are two or more pixels from
// it.
fn errors_at_side(
  center: (Int, Int),
  slant: Int,
  is_hair: Bool,
  level: fn(F64) -> Int,
) -> List<Int> {
  angle = F64(slant + if center.1 == 30 { 0 } else { 90 }).to_radians()
  distance = List.filled_by(61, y => List.filled_by(61, x => {
    F64(x - center.0) * angle.sin() - F64(y - center.1) * angle.cos()
  }))

  film = draw(61, 61, (x, y) => gray(level(distance[y][x])))
  result = refilled(film, (x, y) => if is_hair {
    is_in_disc(x, y, center, 22) and not (4 <= x < 57 and 4 <= y < 57)
  } else {
    is_in_disc(x, y, center, 7)
  })

  differences(film, result)
    .filter(((x, y)) => distance[y][x].abs() >= 2.0)
    .map(((x, y)) => (Int(result[y][x][0]) - film[y][x][0]).abs())
}

test "an edge that runs off any side of the scan strays by less than two pixels" {
  errors = errors_at_side(sides[each(0..4)], each(-9..=9) * 5, each(false, true), distance => {
    (22500.0 + 17500.0 * distance).to_int_clamped(5000, 40000)
  })

  expect errors.all(error => error <= 350)
}

// A slanted edge with no blur is a staircase, and from one side, a single stair can mislead a fill.
test "an edge with no blur at all frays by only a few pixels where it runs off the scan" {
  slant = each(-9..=9) * 5
  errors = errors_at_side(sides[each(0..4)], slant, each(false, true), distance => {
    if distance < 0.0 { 5000 } else { 40000 }
  })

  expect if slant % 45 == 0 {
    errors.all(error => error <= 350)
  } else {
    errors.count(error => error > 3500) <= 8
  }
}
