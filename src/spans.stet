// Sets of columns in one row. Flaws are sparse, so they're kept as lists of spans, from left to
// right and with a gap between each two.

// The columns from `start` up to, but not including, `end`.
pub data Span { start: Int, end: Int } where start < end

pub spec fn has_column(spans: [Span], x: Int) -> Bool {
  any span in spans { span.start <= x < span.end }
}

pub spec fn are_apart(spans: [Span]) -> Bool {
  every j in 0..spans.size {
    every i in 0..j { spans[i].end < spans[j].start }
  }
}

// Adds a span that starts no further left than the last one does, and joins them if they meet.
pub fn add(edit spans: List<Span>, span: Span) {
  proved require are_apart(spans)
  proved require spans.is_empty() or spans[spans.size - 1].start <= span.start
  claim are_apart(spans) and spans.size > 0 and spans[spans.size - 1].start <= span.start
  claim every x: Int {
    has_column(spans, x) == (has_column(old spans, x) or span.start <= x < span.end)
  }

  if edit spans.last() is some(last) and span.start <= last.end {
    last.end = max(last.end, span.end)
  } else {
    spans.push(span)
  }
}

// Returns the range of indexes of the items whose spans touch `span`, which is in the row above or
// below them. Touching at a corner counts.
pub fn touching<T>(items: [T], span: Span, span_of: fn(T) -> Span) -> (Int, Int) {
  (
    items.partition_point(item => span_of(item).end < span.start),
    items.partition_point(item => span_of(item).start <= span.end),
  )
}
