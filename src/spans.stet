// Sets of columns in one row. Flaws are sparse, so they're kept as lists of spans, from left to
// right and with a gap between each two.

// The columns from `start` up to, but not including, `end`.
pub data Span { start: Int, end: Int }

// Adds a span that starts no further left than the last one does, and joins them if they meet.
pub fn add(edit spans: List<Span>, span: Span) {
  if edit spans.last() is some(last) and span.start <= last.end {
    last.end = max(last.end, span.end)
  } else {
    spans.push(span)
  }
}

// Returns the range of indexes of the items whose spans touch `span`, which is in the row above or
// below them. Touching at a corner counts.
pub fn touching<T>(items: [T], span: Span, span_of: fn(T) -> Span) -> (Int, Int) {
  (
    items.partition_point(item => span_of(item).end < span.start),
    items.partition_point(item => span_of(item).start <= span.end),
  )
}
