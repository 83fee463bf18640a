import ./points { drawn, spans_of }

// Turns # into C wherever a cross of five pixels covers it.
fn under_crosses(drawing: Str) -> Text {
  lines = drawing.lines()
  tip = Span { start: 1, end: 2 }
  var fitter = Fitter([tip, Span { start: 0, end: 3 }, tip])
  var rows = List<(List<Span>, List<Span>)>()
  for line in lines { rows.push(fitter.push(spans_of(line, "#"))) }
  for _ in 0..2 { rows.push(fitter.push([])) }
  drawn(lines[0].size, lines.size, (x, y) => {
    (row, covered) = rows[y + 2]
    if covered.any(span => span.start <= x < span.end) { return "C" }
    if row.any(span => span.start <= x < span.end) { "#" } else { "." }
  })
}

test "a shape covers just the places where it fits whole, up to the first and last rows" {
  expect under_crosses("""
    ####..##.....
    ####..##..#..
    ####..##.####
    ......##..#..
    """)
    == """
      #CC#..##.....
      CCCC..##..C..
      #CC#..##.CCC#
      ......##..C..
      """
}
