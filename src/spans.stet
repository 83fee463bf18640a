// Sets of columns in one row. Flaws are sparse, so they're kept as lists of spans, from left to
// right and with a gap between each two.

// The columns from `start` up to, but not including, `end`.
pub data Span { start: Int, end: Int }

// Adds a span that starts no further left than the last one does, and joins them if they meet.
pub fn add(edit spans: List<Span>, span: Span) {
  if edit spans.last() is some(last) and span.start <= last.end {
    last.end = max(last.end, span.end)
  } else {
    spans.push(span)
  }
}
