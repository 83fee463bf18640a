import random
import ./points { drawn, points_of, reachable, spans_of }

// In a drawing, # is open, and R is open and reached.
fn after(steps: Int, drawing: Str) -> Text {
  lines = drawing.lines()
  var spread = Spread(steps), rows = List<Row>()
  for line in lines {
    rows.push(spread.push(Row(spans_of(line, "#R"), spans_of(line, "R"))))
  }

  for _ in 0..steps { rows.push(spread.push(Row([], []))) }
  drawn(lines[0].size, lines.size, (x, y) => {
    row = rows[y + steps]
    if row.reached.any(span => span.start <= x < span.end) { return "R" }
    if row.open.any(span => span.start <= x < span.end) { "#" } else { "." }
  })
}

test "steps are counted along the way, which may go down and up but can't jump a gap" {
  expect after(5, """
    #.R.#.#
    ..#.#.#
    ...#...
    """)
    == """
      #.R.R.#
      ..R.R.#
      ...R...
      """
  expect after(3, "R.#\n#.#\n.#.") == "R.#\nR.R\n.R."
}

test "spreading agrees with a search of the whole drawing" (seed: u32) {
  var rng = random.new(seed)
  (steps, gaps) = (rng.below(12), 0.7 * rng.float())
  (width, height) = (rng.between(1, 25), rng.between(1, 25))
  drawing = drawn(width, height, (_, _) => {
    if rng.chance(gaps) { "." } else if rng.chance(0.02) { "R" } else { "#" }
  })

  answer = after(steps, drawing)
  open = points_of(drawing, "#R")
  expect points_of(answer, "#R") == open
  expect points_of(answer, "R") == reachable(points_of(drawing, "R"), open, steps)
}
