// Gives dirt its margin, and tells thin flaws from wide ones.
//
// A flaw is a connected area of dirt and margin. It's wide if it covers a disc that's more than
// `max_width` across, along with that disc's margin. So a scratch is thin however long it is, and a
// crowd of specks with no clean film between them is as wide as the crowd.
//
// Nothing here knows the scan's edges. A margin simply goes past them.
part trace_proofs

import ./flaws { in_disc, in_gauge, is_flawed, is_near }
import ./spans { Span }

pub type MaxWidth = Int where 1 <= it <= 1000
pub type Margin = Int where 0 <= it <= 100
pub type LookAhead = Int where 0 <= it <= 1_000_000_000

pub data Settings {
  max_width: MaxWidth,
  margin: Margin,
  look_ahead: LookAhead,  // How many rows above a wide spot its thin parts are still left alone.
}

// Where one flaw crosses one row.
pub data Patch { span: Span, is_wide: Bool }

pub spec fn in_patch(patches: [Patch], x: Int) -> Bool {
  any patch in patches { patch.span.start <= x < patch.span.end }
}

pub spec fn are_apart(patches: [Patch]) -> Bool {
  every j in 0..patches.size {
    every i in 0..j { patches[i].span.end < patches[j].span.start }
  }
}

// The patches have just the flawed pixels of row y.
pub spec fn match_flaws(patches: [Patch], dirt: [List<Span>], margin: Int, y: Int) -> Bool {
  opaque
  are_apart(patches) and every x: Int { in_patch(patches, x) == is_flawed(dirt, margin, x, y) }
}

pub spec fn Settings.gauge_size(self) -> Int { @max_width + 1 + 2 * @margin }

// How many rows the band can see at once.
pub spec fn Settings.depth(self) -> Int { @gauge_size() + @look_ahead }

// Returns row y of a disc that's `size` pixels across and down.
fn disc_row(size: Int, y: Int) -> Span {
  require 0 <= y < size
  claim every x: Int { (result.start <= x < result.end) == in_disc(size, x, y) }
  claim result.start <= size / 2 < result.end
  claim if y == size / 2 { result.start == 0 and result.end == size }

  // This counts in half pixels, since the center may lie between two.
  squared_radius = (size - 1).pow(2) + (size - 1) % 2
  squared_chord = squared_radius - (2 * y + 1 - size).pow(2)
  half_chord = squared_chord.isqrt()
  inset = (size - half_chord) / 2
  prove half_chord <= size
  prove if y == size / 2 { half_chord == size - 1 } by {
    root_bounds(half_chord, squared_chord, size - 1)
    root_bounds(half_chord, squared_chord, size)
  }

  prove every x: Int { (inset <= x < size - inset) == in_disc(size, x, y) } by {
    root_bounds(half_chord, squared_chord, 2 * x + 1 - size)
  }

  Span { start: inset, end: size - inset }
}

// Returns all the columns that are within `margin` of a span in any of the rows.
fn widened(rows: [List<Span>], margin: Margin) -> List<Span> {
  claim spans.are_apart(result)
  claim every x: Int {
    spans.has_column(result, x) == any row in rows { is_near(row, margin, x) }
  }

  var joined = List<Span>()
  for span in rows.flatten().sorted_by(span => span.start) {
    spans.add(edit joined, Span { start: span.start - margin, end: span.end + margin })
  }

  joined
}

// Returns the smallest shape that's too wide to repair: a disc with its margin, from column 0.
fn gauge(settings: Settings) -> List<Span> {
  claim is_gauge(result, settings)

  List.filled_by(settings.max_width + 1 + 2 * settings.margin, y => gauge_row(settings, y))
}

// A disc's rows are nested, so the one nearest its middle has the columns of all the others.
fn gauge_row(settings: Settings, y: Int) -> Span {
  proved require 0 <= y < settings.gauge_size()
  claim is_gauge_row(result, settings, y)

  (size, reach) = (settings.max_width + 1, 2 * settings.margin)
  nearest = (size / 2).clamp(y - reach, y)
  widest = disc_row(size, nearest)
  span = Span { start: widest.start, end: widest.end + reach }
  prove every x: Int { (span.start <= x < span.end) == in_gauge(settings, x, y) } by {
    prove if span.start <= x < span.end { in_gauge(settings, x, y) } by {
      prove in_disc(size, min(x, widest.end - 1), nearest)
    }

    prove every disc_y in y - reach..y + 1 {
      every disc_x in x - reach..x + 1 {
        if in_disc(size, disc_x, disc_y) { widest.start <= disc_x < widest.end }
      }
    } by {
      disc_rows_are_nested(size, disc_x, disc_y, nearest)
    }
  }

  span
}

spec fn is_gauge_row(span: Span, settings: Settings, y: Int) -> Bool {
  size = settings.gauge_size()
  (every x: Int { (span.start <= x < span.end) == in_gauge(settings, x, y) })
    and span.start <= size / 2 < span.end
    and (y != size / 2 or (span.start == 0 and span.end == size))
}

spec fn is_gauge(rows: [Span], settings: Settings) -> Bool {
  rows.size == settings.gauge_size() and every y, span in rows { is_gauge_row(span, settings, y) }
}

fn covers(patches: [Patch], start: Int, end: Int) -> Bool {
  at = patches.partition_point(patch => patch.span.end < end)
  patches.get(at) is some(patch) and patch.span.start <= start
}

pub type Tracer {
  pub readonly settings: Settings,
  gauge: List<Span>,
  recent_dirt: List<List<Span>> = [],  // The rows whose margins reach the band's last row.
  band: Band = Band {},
  rows_above_scan: Int,  // How many of the band's rows are just margin, above row 0.
  pub readonly dirt: ProofOnly<List<List<Span>>> = proof_only([]),  // Every row that came in.
}
  claim is_gauge(@gauge, @settings)
  claim @recent_dirt == @dirt[max(@dirt.size - 2 * @settings.margin - 1, 0)..]
  claim @band.rows.size == min(@dirt.size, @settings.depth() - 1)
  claim @rows_above_scan == max(@settings.margin - (@dirt.size - @band.rows.size), 0)
  claim @band.shows(@dirt, @settings.margin)

// How many rows have been returned, once this many have come in.
pub spec fn Settings.rows_out(self, rows_in: Int) -> Int {
  max(rows_in + 1 - @depth() - @margin, 0)
}

pub fn Tracer.new(settings: Settings) -> Tracer {
  claim result.settings == settings and result.dirt.is_empty()

  Tracer { settings, gauge: gauge(settings), rows_above_scan: settings.margin }
}

// Takes the dirt in the scan's next row. Once the band is full, returns the patches of the earliest
// row that hasn't been returned.
pub fn Tracer.push(edit self, take dirt: List<Span>) -> List<Patch>? {
  spec y = (old @settings).rows_out(old @dirt.size)
  claim @settings == old @settings and @dirt == old @dirt + [old dirt]
  claim (result is not none) == (@settings.rows_out(@dirt.size) > y)
  claim if result is some(patches) { match_flaws(patches, @dirt, @settings.margin, y) }

  @dirt = proof_only(@dirt + [dirt])
  @recent_dirt.push(dirt)
  if @recent_dirt.size > 2 * @settings.margin + 1 { @recent_dirt.remove(0) }
  flawed = widened(@recent_dirt, @settings.margin)
  @band.add(flawed, @gauge)
  proof band_shows_next_row(
    old @band,
    @band,
    old @dirt,
    @dirt,
    @recent_dirt,
    flawed,
    @settings.margin,
  )
  if @band.rows.size < @gauge.size + @settings.look_ahead { return none }

  oldest = @band.rows.pop_front()
  if @rows_above_scan == 0 { return oldest }
  @rows_above_scan -= 1
  none
}

// Returns the patches of the remaining rows, once the scan has ended.
pub fn Tracer.finish(edit self) -> List<List<Patch>> {
  spec dirt = old @dirt
  spec first = (old @settings).rows_out(dirt.size)
  claim @settings == old @settings and first + result.size == dirt.size
  claim every i, patches in result { match_flaws(patches, dirt, @settings.margin, first + i) }

  // The last row's margin goes below the scan, where it counts for the gauge but isn't returned.
  margin = @settings.margin
  var rows = List<List<Patch>>()
  for blank_rows in 0..2 * margin {
    invariant @settings == old @settings and @dirt.size == dirt.size + blank_rows
    invariant is_padded(@dirt, dirt)
    invariant first + rows.size == @settings.rows_out(@dirt.size)
    invariant every i, patches in rows { match_flaws(patches, dirt, margin, first + i) }

    if @push([]) is some(patches) {
      proof match_is_settled(patches, dirt, @dirt, margin, first + rows.size)
      rows.push(patches)
    }
  }

  for i in @rows_above_scan..@band.rows.size - margin {
    proof match_is_settled(@band.rows[i], dirt, @dirt, margin, first + rows.size)
    rows.push(@band.rows[i])
  }

  rows
}

spec fn is_padded(padded: [List<Span>], dirt: [List<Span>]) -> Bool {
  dirt.is_prefix_of(padded) and every y in dirt.size..padded.size { padded[y].is_empty() }
}

// The rows that could still turn out to be wide.
data Band { rows: Deque<List<Patch>> = Deque() }

// Its last row is the last one whose flaws are known.
spec fn Band.shows(self, dirt: [List<Span>], margin: Int) -> Bool {
  every i in 0..@rows.size {
    match_flaws(@rows[i], dirt, margin, dirt.size - margin - @rows.size + i)
  }
}

spec fn same_spans(a: [Patch], b: [Patch]) -> Bool {
  a.size == b.size and every i in 0..a.size { a[i].span == b[i].span }
}

// Nothing has changed, except that some patches may have become wide.
spec fn Band.is_marked_from(self, before: Band) -> Bool {
  @rows.size == before.rows.size
    and every y in 0..@rows.size { same_spans(@rows[y], before.rows[y]) }
}

spec fn Band.is_extended_from(self, before: Band, flawed: [Span]) -> Bool {
  last = before.rows.size
  @rows.size == last + 1
    and (every y in 0..last { same_spans(@rows[y], before.rows[y]) })
    and @rows[last].size == flawed.size
    and every i, span in flawed { @rows[last][i].span == span }
}

fn Band.add(edit self, flawed: [Span], gauge: [Span]) {
  claim @is_extended_from(old self, flawed)

  @rows.push_back(flawed.map(span => Patch { span, is_wide: false }))
  @spread_to_last_row()
  @mark_wide_spots(gauge)
}

fn Band.spread_to_last_row(edit self) {
  claim @is_marked_from(old self)

  last = @rows.size - 1
  for i in 0..@rows[last].size {
    invariant @is_marked_from(old self)

    if last > 0 and @touches_wide(last - 1, @rows[last][i].span) { @mark_wide(last, i) }
  }
}

// Marks each flaw that covers the gauge, where that ends in the last row.
fn Band.mark_wide_spots(edit self, gauge: [Span]) {
  claim @is_marked_from(old self)

  // Wherever the gauge fits, it passes through a patch in its middle row.
  top = @rows.size - gauge.size
  if top < 0 { return }
  middle = top + gauge.size / 2
  for i in 0..@rows[middle].size {
    invariant @is_marked_from(old self)

    patch = @rows[middle][i]
    if not patch.is_wide and @gauge_fits(gauge, top, patch.span) { @mark_wide(middle, i) }
  }
}

fn Band.touches_wide(self, row: Int, span: Span) -> Bool {
  (first, end) = spans.touching(@rows[row], span, patch => patch.span)
  @rows[row][first..end].any(patch => patch.is_wide)
}

// Returns true if a flaw covers the gauge, with its first row at `top` and its middle in `middle`.
fn Band.gauge_fits(self, gauge: [Span], top: Int, middle: Span) -> Bool {
  for left in middle.start..=middle.end - gauge.size {
    if @gauge_fits_at(gauge, top, left) { return true }
  }

  false
}

fn Band.gauge_fits_at(self, gauge: [Span], top: Int, left: Int) -> Bool {
  for y, span in gauge {
    if not covers(@rows[top + y], left + span.start, left + span.end) { return false }
  }

  true
}

// Marks a patch, and all that's connected to it within the band.
fn Band.mark_wide(edit self, first_row: Int, first_index: Int) {
  claim @is_marked_from(old self)

  var pending: List<(Int, Int)> = [(first_row, first_index)]
  while pending.pop() is some((row, index)) {
    invariant @is_marked_from(old self)

    if @rows[row][index].is_wide { continue }
    @rows[row][index].is_wide = true
    for next_row in [row - 1, row + 1] {
      patches = @rows.get(next_row) else continue
      (first, end) = spans.touching(patches, @rows[row][index].span, patch => patch.span)
      for i in first..end { pending.push((next_row, i)) }
    }
  }
}
