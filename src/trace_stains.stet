// Finds the dirt that lies in a wide stain.
//
// A disc is tried at whole spans of places at once, so a large stain costs little more than a small
// one.
part of trace

// Some columns in one of the band's rows.
data Run { row: Int, span: Span }

spec fn holds_disc(rows: [Soil], disc: [Span], left: Int) -> Bool {
  disc.size <= rows.size and every y, chord in disc { holds_chord(rows[y].stains, chord, left) }
}

spec fn in_run(runs: [Run], x: Int, row: Int) -> Bool {
  any run in runs { run.row == row and run.span.start <= x < run.span.end }
}

// The runs have all the dirt that's in a disc of stain. `top` is the band's row for the first of
// `rows`.
spec fn has_stained_dirt(runs: [Run], rows: [Soil], disc: [Span], top: Int) -> Bool {
  opaque
  every left: Int, x: Int {
    every y, chord in disc {
      if holds_disc(rows, disc, left)
          and chord.start <= x - left < chord.end
          and spans.has_column(rows[y].dirt, x) {
        in_run(runs, x, top + y)
      }
    }
  }
}

// Returns the spans of dirt that a disc's row, `chord`, meets at any of `lefts`.
fn dirt_under(dirt: [Span], lefts: [Span], chord: Span) -> List<Span> {
  proved require spans.are_apart(dirt)
  claim every x: Int {
    if is_under(lefts, chord, x) and spans.has_column(dirt, x) { spans.has_column(result, x) }
  }

  var met = List<Span>()
  for range in lefts {
    (first, last) = spans.overlapping(dirt, range.start + chord.start, range.end - 1 + chord.end)
    met.extend(dirt[first..last])
  }

  met
}

// Returns the dirt that reaches into a disc of stain. `top` is the band's row for the first of
// `rows`.
fn dirt_in_discs(rows: [Soil], disc: [Span], top: Int) -> List<Run> {
  proved require is_disc(disc), rows.size >= disc.size
  claim has_stained_dirt(result, rows, disc, top)

  lefts = fit.lefts_in(rows, disc, row => row.stains)
  var runs = List<Run>()
  for y, chord in disc {
    invariant every row in 0..y {
      every x: Int {
        if is_under(lefts, disc[row], x) and spans.has_column(rows[row].dirt, x) {
          in_run(runs, x, top + row)
        }
      }
    }

    runs.append(dirt_under(rows[y].dirt, lefts, chord).map(span => Run { row: top + y, span }))
  }

  runs
}
