// Helpers for models that see a whole drawing at once, and work on single pixels.
import ./spans { Span }

pub type Point = (Int, Int)

pub fn drawn(width: Int, height: Int, cell_at: fn(Int, Int) -> Text) -> Text {
  List.filled_by(height, y => List.filled_by(width, x => cell_at(x, y)).join("")).join("\n")
}

pub fn spans_of(line: Str, letters: Str) -> List<Span> {
  var found = List<Span>()
  for x, cell in line.bytes {
    if letters.has(cell) { spans.add(edit found, Span { start: x, end: x + 1 }) }
  }

  found
}

pub fn points_of(drawing: Str, letters: Str) -> Set<Point> {
  var found = Set<Point>()
  for y, line in drawing.lines() {
    for x, cell in line.bytes {
      if letters.has(cell) { found.add((x, y)) }
    }
  }

  found
}

pub fn within(distance: Int, places: Set<Point>) -> Set<Point> {
  var near = Set<Point>()
  for (x, y) in places {
    for dy in -distance..=distance {
      for dx in -distance..=distance { near.add((x + dx, y + dy)) }
    }
  }

  near
}

pub fn reachable(from: Set<Point>, through: Set<Point>, steps: Int) -> Set<Point> {
  var reached = copy from, newest = copy from
  for _ in 0..steps {
    newest = within(1, newest).intersection(through).difference(reached)
    reached.add_all(newest)
  }

  reached
}
