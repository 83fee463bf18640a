import random
import ./defaults
import ./points { Point, drawn, points_of, reachable }

const splitting = trace.Settings { ..defaults.tracing, split: true }

// In a drawing, # and H were left alone, and f was filled. H and f are opaque, and # nearly is.
fn row_of(line: Str) -> Repaired {
  Repaired {
    pixels: line.bytes.map(cell => [0, 0, 0, if cell is 'H' | 'f' { u16(1023) } else { 1024 }]),
    outcomes: line.bytes.map(cell => match cell {
      '#' | 'H' => Outcome.left_alone
      'f' => Outcome.filled
      else => Outcome.kept
    }),
  }
}

fn listed(tracing: trace.Settings, drawing: Str) -> List<Area> {
  var lister = Lister(defaults.detection, tracing), areas = List<Area>()
  for line in drawing.lines() { areas.append(lister.push(row_of(line))) }
  areas + lister.finish()
}

test "lines go by their last rows, with retouch before holder on a tie" {
  drawing = """
    H....#...#
    .....#....
    H###.#...H
    """
    + each("", "\n..........")
  expect listed(trace.Settings { ..splitting, max_width: 1, margin: 1 }, drawing)
      .map(area => area.description())
    == [
      "retouch x=9 y=0 width=1 height=1 pixels=1",
      "holder x=0 y=0 width=1 height=1 pixels=1",
      "retouch x=5 y=0 width=1 height=3 pixels=3",
      "retouch x=3 y=2 width=1 height=1 pixels=1",
      "holder x=0 y=2 width=3 height=1 pixels=3",
      "holder x=9 y=2 width=1 height=1 pixels=1",
    ]
}

fn flooded(pixels: Set<Point>, kind: damage.Kind) -> List<Area> {
  var seen = Set<Point>(), areas = List<Area>()
  for start in pixels {
    if seen.has(start) { continue }
    area = reachable(Set.of([start]), pixels, pixels.size)
    seen.add_all(area)
    (xs, ys) = (area.map(point => point.0).sorted(), area.map(point => point.1).sorted())
    (right, bottom) = (xs[area.size - 1] + 1, ys[area.size - 1] + 1)
    areas.push(Area { left: xs[0], top: ys[0], right, bottom, pixels: area.size, kind })
  }

  areas
}

fn model(tracing: trace.Settings, drawing: Str) -> List<Area> {
  left_alone = points_of(drawing, "#H")
  if not tracing.split { return flooded(left_alone, :retouch) }
  lines = drawing.lines()
  body = left_alone.keys().filter(((x, y)) => {
    lines[y].bytes[..x + 1].all(cell => cell == 'H') or lines[y].bytes[x..].all(cell => cell == 'H')
  })

  holder = reachable(Set.of(body), left_alone, tracing.max_width + tracing.margin)
  flooded(left_alone.difference(holder), :retouch) + flooded(holder, :holder)
}

fn in_order(areas: [Area]) -> List<Area> {
  areas.sorted_by(area => (area.bottom, area.kind == :holder, area.description()))
}

test "the list agrees with a model, and counts each pixel that's left alone once" (seed: u32) {
  var rng = random.new(seed)
  (max_width, margin) = (rng.between(1, 5), rng.below(3))
  tracing = trace.Settings { ..splitting, max_width, margin, split: each(false, true) }
  (gaps, opaque_share) = (0.7 * rng.float(), rng.float())
  drawing = drawn(rng.between(1, 25), rng.between(1, 25), (_, _) => {
    if rng.chance(gaps) { return [".", "f"][rng.below(2)] }
    if rng.chance(opaque_share) { "H" } else { "#" }
  })

  areas = listed(tracing, drawing)
  expect in_order(areas) == in_order(model(tracing, drawing))
  expect areas.map(area => (area.bottom, area.kind == :holder)).is_sorted()
  expect areas.sum(area => area.pixels) == points_of(drawing, "#H").size
}

test "a holder that hasn't ended doesn't hold up the lines for damage that touches it" {
  var lister = Lister(defaults.detection, splitting), lines = 0
  for y in 0..1000 {
    lines += lister.push(row_of("H" + ["#", "."][y % 2].repeat(30))).size
    expect lines >= y / 2 - 9
  }
}
