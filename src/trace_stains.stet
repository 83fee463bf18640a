// Finds the dirt that lies in a wide stain.
//
// A disc is tried at whole spans of places at once, so a large stain costs little more than a small
// one.
part of trace

// Some columns in one of the band's rows.
data Run { row: Int, span: Span }

// Returns the range of indexes of the spans that share a column with start..end.
fn overlapping(row: [Span], start: Int, end: Int) -> (Int, Int) {
  (row.partition_point(span => span.end <= start), row.partition_point(span => span.start < end))
}

// Returns those of `lefts` at which a disc's row, `chord`, lies wholly in a stain.
fn narrowed(lefts: [Span], stains: [Span], chord: Span) -> List<Span> {
  var kept = List<Span>()
  for range in lefts {
    (first, last) = overlapping(stains, range.start + chord.start, range.end + chord.start)
    for stain in stains[first..last] {
      start = max(range.start, stain.start - chord.start)
      end = min(range.end, stain.end - chord.end + 1)
      if start < end { kept.push(Span { start, end }) }
    }
  }

  kept
}

// Returns each column that the disc can start at, and lie wholly in the stains of the first rows.
fn disc_lefts(rows: [Soil], disc: [Span]) -> List<Span> {
  var lefts = rows[disc.size / 2].stains.filter(stain => stain.end - stain.start >= disc.size)
  for y, chord in disc { lefts = narrowed(lefts, rows[y].stains, chord) }
  lefts
}

// Returns the dirt that reaches into any such disc. `top` is the band's row for the first of
// `rows`.
fn dirt_in_discs(rows: [Soil], disc: [Span], top: Int) -> List<Run> {
  lefts = disc_lefts(rows, disc)
  var runs = List<Run>()
  for y, chord in disc {
    for range in lefts {
      (first, last) =
        overlapping(rows[y].dirt, range.start + chord.start, range.end - 1 + chord.end)
      for span in rows[y].dirt[first..last] { runs.push(Run { row: top + y, span }) }
    }
  }

  runs
}
