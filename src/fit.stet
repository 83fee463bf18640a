// Finds the pixels that a shape covers, wherever it fits wholly in some rows of spans.
//
// A shape has a span for each of its rows, which is called a chord. It's tried at whole spans of
// places at once, so a large area costs little more than a small one.
import ./spans { Span, has_column, holds_chord }

pub spec fn is_shape(shape: [Span]) -> Bool { shape.size > 0 and shape[shape.size / 2].start == 0 }

pub spec fn fits(rows: [List<Span>], shape: [Span], left: Int, top: Int) -> Bool {
  opaque
  0 <= top <= rows.size - shape.size
    and every y, chord in shape { holds_chord(rows[top + y], chord, left) }
}

// `covered` has all that the shape covers in row y, wherever it fits.
pub spec fn has_cover(covered: [Span], rows: [List<Span>], shape: [Span], y: Int) -> Bool {
  opaque
  every left: Int, x: Int {
    every down, chord in shape {
      if fits(rows, shape, left, y - down) and chord.start <= x - left < chord.end {
        has_column(covered, x)
      }
    }
  }
}

pub spec fn row_at(rows: [List<Span>], y: Int) -> [Span] {
  if 0 <= y < rows.size { rows[y] } else { [] }
}

spec fn has_lefts(lefts: [Span], rows: [List<Span>], shape: [Span], top: Int) -> Bool {
  spans.are_apart(lefts) and every left: Int {
    if fits(rows, shape, left, top) { has_column(lefts, left) }
  }
}

pub type Fitter {
  pub readonly shape: List<Span>,
  recent: List<List<Span>>,  // The latest rows, as many as the shape has.
  lefts: List<List<Span>>,  // For each chord, where the shape fits with that in the first of them.
  pub readonly rows: ProofOnly<List<List<Span>>> = proof_only([]),  // Every row that came in.
}
  claim is_shape(@shape) and @recent.size == @lefts.size == @shape.size
  claim every i, row in @recent {
    spans.are_apart(row) and row == row_at(@rows, @rows.size - @shape.size + i)
  }
  claim every down, lefts in @lefts {
    has_lefts(lefts, @rows, @shape, @rows.size - @shape.size - down)
  }

pub fn Fitter.new(take shape: List<Span>) -> Fitter {
  proved require is_shape(shape)
  claim result.shape == old shape and result.rows.is_empty()

  blank = List.filled(shape.size, List<Span>())
  Fitter { shape, recent: blank, lefts: blank }
}

// Takes the next row. Returns the one that's at the shape's top when this one is at its bottom, and
// then the part of it that's covered. The rows above the first are empty.
pub fn Fitter.push(edit self, take row: List<Span>) -> (List<Span>, List<Span>) {
  spec y = old @rows.size + 1 - old @shape.size
  proved require spans.are_apart(row)
  claim @shape == old @shape and @rows == old @rows + [old row]
  claim spans.are_apart(result.0) and result.0 == row_at(@rows, y)
  claim spans.are_apart(result.1) and has_cover(result.1, @rows, @shape, y)

  @rows = proof_only(@rows + [row])
  @recent.remove(0)
  @recent.push(row)
  newest = lefts_in(@recent, @shape, recent => recent)
  prove has_lefts(newest, @rows, @shape, y)
  prove every down, lefts in @lefts { has_lefts(lefts, @rows, @shape, y - 1 - down) }
  _ = @lefts.pop()
  @lefts.insert(0, newest)
  (@recent[0], covered_by(@shape, @lefts))
}

// Returns each column that the shape can start at, and lie wholly in the spans of the first rows.
pub fn lefts_in<T>(rows: [T], shape: [Span], spans_of: fn(T) -> [Span]) -> List<Span> {
  proved require is_shape(shape), rows.size >= shape.size
  proved require every row in rows { spans.are_apart(spans_of(row)) }
  claim spans.are_apart(result)
  claim every left: Int {
    if every y, chord in shape { holds_chord(spans_of(rows[y]), chord, left) } {
      has_column(result, left)
    }
  }

  middle = shape.size / 2
  var lefts = spans_of(rows[middle]).filter(span => span.end - span.start >= shape[middle].end)
  for y, chord in shape { lefts = spans.narrowed(lefts, spans_of(rows[y]), chord) }
  lefts
}

fn covered_by(shape: [Span], lefts: [List<Span>]) -> List<Span> {
  proved require lefts.size == shape.size, every row in lefts { spans.are_apart(row) }
  claim spans.are_apart(result)
  claim every x: Int {
    has_column(result, x) == any y, chord in shape { spans.is_under(lefts[y], chord, x) }
  }

  var covered = List<Span>()
  for y, chord in shape { covered = spans.union(covered, spans.swept(lefts[y], chord)) }
  covered
}
