// Sets of columns in one row. Flaws are sparse, so they're kept as lists of spans, from left to
// right and with a gap between each two.

// The columns from `start` up to, but not including, `end`.
pub data Span { start: Int, end: Int } where start < end

pub spec fn has_column(spans: [Span], x: Int) -> Bool {
  any span in spans { span.start <= x < span.end }
}

pub spec fn are_apart(spans: [Span]) -> Bool {
  every j in 0..spans.size {
    every i in 0..j { spans[i].end < spans[j].start }
  }
}

// Adds a span that starts no further left than the last one does, and joins them if they meet.
pub fn add(edit spans: List<Span>, span: Span) {
  proved require are_apart(spans)
  proved require spans.is_empty() or spans[spans.size - 1].start <= span.start
  claim are_apart(spans) and spans.size > 0 and spans[spans.size - 1].start <= span.start
  claim every x: Int {
    has_column(spans, x) == (has_column(old spans, x) or span.start <= x < span.end)
  }

  if edit spans.last() is some(last) and span.start <= last.end {
    last.end = max(last.end, span.end)
  } else {
    spans.push(span)
  }
}

// Returns the range of indexes of the items whose spans touch `span`, which is in the row above or
// below them. Touching at a corner counts.
pub fn touching<T>(items: [T], span: Span, span_of: fn(T) -> Span) -> (Int, Int) {
  (
    items.partition_point(item => span_of(item).end < span.start),
    items.partition_point(item => span_of(item).start <= span.end),
  )
}

// Returns the range of indexes of the spans that share a column with start..end.
pub fn overlapping(row: [Span], start: Int, end: Int) -> (Int, Int) {
  proved require are_apart(row)
  claim 0 <= result.0 <= row.size and 0 <= result.1 <= row.size
  claim every i, span in row {
    (result.0 <= i < result.1) == (start < span.end and span.start < end)
  }

  (row.partition_point(span => span.end <= start), row.partition_point(span => span.start < end))
}

// A chord is one row of a shape, such as a disc, whose box starts at column `left`.
pub spec fn holds_chord(row: [Span], chord: Span, left: Int) -> Bool {
  any span in row {
    span.start <= left + chord.start and left + chord.end <= span.end
  }
}

pub spec fn is_under(lefts: [Span], chord: Span, x: Int) -> Bool {
  any range in lefts { range.start + chord.start <= x < range.end - 1 + chord.end }
}

// Returns those of `lefts` at which the chord lies wholly in the row.
pub fn narrowed(lefts: [Span], row: [Span], chord: Span) -> List<Span> {
  proved require are_apart(row)
  claim if are_apart(lefts) { are_apart(result) }
  claim every left: Int {
    has_column(result, left) == (has_column(lefts, left) and holds_chord(row, chord, left))
  }

  var kept = List<Span>()
  for at, range in lefts {
    invariant if are_apart(lefts) {
      are_apart(kept) and every span in kept { at > 0 and span.end <= lefts[at - 1].end }
    }

    spec before = kept
    (first, last) = overlapping(row, range.start + chord.start, range.end + chord.start)
    for i in first..last {
      invariant if are_apart(lefts) {
        are_apart(kept) and every span in kept {
          span.end < range.start
            or (i > first and span.end <= min(range.end, row[i - 1].end - chord.start))
        }
      }

      invariant every left: Int {
        has_column(kept, left)
          == (has_column(before, left)
            or (range.start <= left < range.end and holds_chord(row[..i], chord, left)))
      }

      start = max(range.start, row[i].start - chord.start)
      end = min(range.end, row[i].end - chord.end + 1)
      if start < end { kept.push(Span { start, end }) }
    }
  }

  kept
}

// Returns the columns that the chord covers at any of `lefts`.
pub fn swept(lefts: [Span], chord: Span) -> List<Span> {
  proved require are_apart(lefts)
  claim are_apart(result) and every x: Int { has_column(result, x) == is_under(lefts, chord, x) }

  var covered = List<Span>()
  for range in lefts {
    add(edit covered, Span { start: range.start + chord.start, end: range.end - 1 + chord.end })
  }

  covered
}

pub fn intersection(a: [Span], b: [Span]) -> List<Span> {
  proved require are_apart(a), are_apart(b)
  claim are_apart(result)
  claim every x: Int {
    has_column(result, x) == (has_column(a, x) and has_column(b, x))
  }

  narrowed(a, b, Span { start: 0, end: 1 })
}

pub fn union(a: [Span], b: [Span]) -> List<Span> {
  proved require are_apart(a), are_apart(b)
  claim are_apart(result)
  claim every x: Int {
    has_column(result, x) == (has_column(a, x) or has_column(b, x))
  }

  var joined = List<Span>(), i = 0, j = 0
  while i < a.size or j < b.size {
    if j == b.size or (i < a.size and a[i].start <= b[j].start) {
      add(edit joined, a[i])
      i += 1
    } else {
      add(edit joined, b[j])
      j += 1
    }
  }

  joined
}

// Returns the columns of `a` that aren't in `b`.
pub fn difference(a: [Span], b: [Span]) -> List<Span> {
  proved require are_apart(b)
  claim if are_apart(a) { are_apart(result) }
  claim every x: Int {
    has_column(result, x) == (has_column(a, x) and not has_column(b, x))
  }

  var kept = List<Span>()
  for at, span in a {
    invariant if are_apart(a) {
      are_apart(kept) and every piece in kept { at > 0 and piece.end <= a[at - 1].end }
    }

    (first, last) = overlapping(b, span.start, span.end)
    var start = span.start
    for i in first..last {
      invariant start == if i == first { span.start } else { b[i - 1].end }
      invariant if are_apart(a) {
        are_apart(kept) and every piece in kept { piece.end < start and piece.end <= span.end }
      }

      if start < b[i].start { kept.push(Span { start, end: b[i].start }) }
      start = b[i].end
    }

    if start < span.end { kept.push(Span { start, end: span.end }) }
  }

  kept
}

pub proof fn one_span_holds_chord(row: [Span], chord: Span, left: Int) {
  require are_apart(row), every x in left + chord.start..left + chord.end { has_column(row, x) }
  claim holds_chord(row, chord, left)

  if row.first_where(span => span.start <= left + chord.start < span.end) is some(span) {
    prove not has_column(row, span.end)
  }
}

pub spec fn total_width(spans: [Span]) -> Int { spans.sum(span => span.end - span.start) }

// How many of those columns are left of x.
pub spec fn width_before(spans: [Span], x: Int) -> Int {
  spans.sum(span => max(min(span.end, x) - span.start, 0))
}

pub proof fn column_counts_once(spans: [Span], x: Int) {
  require are_apart(spans)
  claim width_before(spans, x + 1) == width_before(spans, x) + Int(has_column(spans, x))

  if spans.size > 0 { column_counts_once(spans[..spans.size - 1], x) }
}

pub proof fn width_lies_in_row(spans: [Span], width: Int) {
  require every x: Int {
    if has_column(spans, x) { 0 <= x < width }
  }

  claim width_before(spans, 0) == 0 and width_before(spans, width) == total_width(spans)

  prove every span in spans {
    has_column(spans, span.start) and has_column(spans, span.end - 1)
  }

  prove every span in spans { 0 <= span.start and span.end <= width }
}
