// Gives dirt its margin, and tells thin flaws from wide ones.
//
// A flaw is a connected area of dirt and margin. It's wide if it covers a disc that's more than
// `max_width` across, along with that disc's margin. So a scratch is thin however long it is, and a
// crowd of specks with no clean film between them is as wide as the crowd.
//
// Nothing here knows the scan's edges. A margin simply goes past them.
import ./spans { Span }

pub type MaxWidth = Int where 1 <= it <= 1000
pub type Margin = Int where 0 <= it <= 100
pub type LookAhead = Int where 0 <= it <= 1_000_000_000

pub data Settings {
  max_width: MaxWidth,
  margin: Margin,
  look_ahead: LookAhead,  // How many rows above a wide spot its thin parts are still left alone.
}

// Where one flaw crosses one row.
pub data Patch { span: Span, is_wide: Bool }

// Returns the rows of a disc that's `size` pixels across and down.
fn disc(size: Int) -> List<Span> {
  // This counts in half pixels, since the center may lie between two.
  squared_radius = (size - 1).pow(2) + (size - 1) % 2
  List.filled_by(size, y => {
    half_chord = (squared_radius - (2 * y + 1 - size).pow(2)).isqrt()
    inset = (size - half_chord) / 2
    Span { start: inset, end: size - inset }
  })
}

// Returns all the columns that are within `margin` of a span in any of the rows.
fn widened(rows: [List<Span>], margin: Margin) -> List<Span> {
  var joined = List<Span>()
  for span in rows.flatten().sorted_by(span => span.start) {
    spans.add(edit joined, Span { start: span.start - margin, end: span.end + margin })
  }

  joined
}

// Returns the smallest shape that's too wide to repair: a disc with its margin, from column 0.
fn gauge(settings: Settings) -> List<Span> {
  margin = settings.margin
  rows = disc(settings.max_width + 1).map(span => [span].list())
  List.filled_by(rows.size + 2 * margin, y => {
    span = widened(rows[max(y - 2 * margin, 0)..min(y + 1, rows.size)], margin)[0]
    Span { start: span.start + margin, end: span.end + margin }
  })
}

fn covers(patches: [Patch], start: Int, end: Int) -> Bool {
  at = patches.partition_point(patch => patch.span.end < end)
  patches.get(at) is some(patch) and patch.span.start <= start
}

pub type Tracer {
  settings: Settings,
  gauge: List<Span>,
  recent_dirt: List<List<Span>> = [],  // The rows whose margins reach the band's last row.
  band: Deque<List<Patch>> = Deque(),  // The rows that could still turn out to be wide.
  rows_above_scan: Int,                // How many of the band's rows are just margin, above row 0.
}

pub fn Tracer.new(settings: Settings) -> Tracer {
  Tracer { settings, gauge: gauge(settings), rows_above_scan: settings.margin }
}

// Takes the dirt in the scan's next row. Once the band is full, returns the patches of the earliest
// row that hasn't been returned.
pub fn Tracer.push(edit self, take dirt: List<Span>) -> List<Patch>? {
  @extend_band(dirt)
  if @band.size < @gauge.size + @settings.look_ahead { return none }

  oldest = @band.pop_front()
  if @rows_above_scan == 0 { return oldest }
  @rows_above_scan -= 1
  none
}

// Returns the patches of the remaining rows, once the scan has ended.
pub fn Tracer.finish(edit self) -> List<List<Patch>> {
  // The last row's margin goes below the scan, where it counts for the gauge but isn't returned.
  margin = @settings.margin
  var rows = List<List<Patch>>()
  for _ in 0..2 * margin {
    if @push([]) is some(patches) { rows.push(patches) }
  }

  for i in @rows_above_scan..@band.size - margin { rows.push(@band[i]) }
  rows
}

fn Tracer.extend_band(edit self, take dirt: List<Span>) {
  @recent_dirt.push(dirt)
  if @recent_dirt.size > 2 * @settings.margin + 1 { @recent_dirt.remove(0) }
  @band.push_back(widened(@recent_dirt, @settings.margin)
    .map(span => Patch { span, is_wide: false }))

  last = @band.size - 1
  for i in 0..@band[last].size {
    if last > 0 and @touches_wide(last - 1, @band[last][i].span) { @mark_wide(last, i) }
  }

  // Wherever the gauge fits, it passes through a patch in its middle row.
  top = @band.size - @gauge.size
  if top < 0 { return }
  middle = top + @gauge.size / 2
  for i in 0..@band[middle].size {
    patch = @band[middle][i]
    if not patch.is_wide and @gauge_fits(top, patch.span) { @mark_wide(middle, i) }
  }
}

fn Tracer.touches_wide(self, row: Int, span: Span) -> Bool {
  (first, end) = spans.touching(@band[row], span, patch => patch.span)
  @band[row][first..end].any(patch => patch.is_wide)
}

// Returns true if a flaw covers the gauge, with its first row at `top` and its middle in `middle`.
fn Tracer.gauge_fits(self, top: Int, middle: Span) -> Bool {
  for left in middle.start..=middle.end - @gauge.size {
    if @gauge_fits_at(top, left) { return true }
  }

  false
}

fn Tracer.gauge_fits_at(self, top: Int, left: Int) -> Bool {
  for y, span in @gauge {
    if not covers(@band[top + y], left + span.start, left + span.end) { return false }
  }

  true
}

// Marks a patch, and all that's connected to it within the band.
fn Tracer.mark_wide(edit self, first_row: Int, first_index: Int) {
  var pending: List<(Int, Int)> = [(first_row, first_index)]
  while pending.pop() is some((row, index)) {
    if @band[row][index].is_wide { continue }
    @band[row][index].is_wide = true
    for next_row in [row - 1, row + 1] {
      patches = @band.get(next_row) else continue
      (first, end) = spans.touching(patches, @band[row][index].span, patch => patch.span)
      for i in first..end { pending.push((next_row, i)) }
    }
  }
}
