import random
import ./points { Point, spans_of }

// In a drawing, # was left alone and f was filled.
fn surveyed(drawing: [Text]) -> List<Area> {
  var survey = Survey(:retouch), areas = List<Area>()
  for line in drawing { areas.append(survey.push(spans_of(line, "#"))) }
  areas + survey.finish()
}

test "branches that meet further down are one area, and areas are listed as they end" {
  expect surveyed([
    "#.#.#..#",
    "#.#.#.f.",
    ".#.#....",
  ])
    == [
      Area { left: 7, top: 0, right: 8, bottom: 1, pixels: 1 },
      Area { left: 0, top: 0, right: 5, bottom: 3, pixels: 8 },
    ]
}

// Floods each area of the whole drawing, a pixel at a time.
fn model(drawing: [Text]) -> List<Area> {
  var seen = Set<Point>(), areas = List<Area>()
  for start_y, line in drawing {
    for start_x in 0..line.size {
      var pending: List<Point> = [(start_x, start_y)], xs = List<Int>(), ys = List<Int>()
      while pending.pop() is some((x, y)) {
        if drawing.get(y)?.get(x) != '#' or seen.has((x, y)) { continue }
        seen.add((x, y))
        xs.push(x)
        ys.push(y)
        for i in 0..9 { pending.push((x + i % 3 - 1, y + i / 3 - 1)) }
      }

      ([left, ..], [top, ..]) = (xs.sorted(), ys.sorted()) else continue
      areas.push(Area {
        left,
        top,
        right: (xs.max() else left) + 1,
        bottom: (ys.max() else top) + 1,
        pixels: xs.size,
      })
    }
  }

  areas
}

fn in_order(areas: [Area]) -> List<Area> {
  areas.sorted_by(area => (area.top, area.left, area.bottom, area.right, area.pixels))
}

test "the survey agrees with a flood fill" (seed: u32) {
  var rng = random.new(seed)
  (width, height, density) = (rng.between(1, 20), rng.between(1, 20), rng.float())
  drawing = List.filled_by(
    height,
    _ => List.filled_by(width, _ => if rng.chance(density) { "#" } else { "." }).join(""),
  )
  expect in_order(surveyed(drawing)) == in_order(model(drawing))
}

test "an area is handed over and forgotten as soon as it ends" {
  var survey = Survey(:retouch)
  for y in 0..100 by 2 {
    expect survey.push([Span { start: 0, end: 1 }]) == []
    expect survey.push([]) == [Area { left: 0, top: y, right: 1, bottom: y + 1, pixels: 1 }]
    expect survey.open_areas.is_empty() and survey.pieces.is_empty()
  }
}
