// Gives dirt its margin, and tells thin flaws from wide ones.
//
// A flaw is a connected area of dirt and margin. It's wide if it covers a disc that's more than
// `max_width` across, along with that disc's margin. So a scratch is thin however long it is, and a
// crowd of specks with no clean film between them is as wide as the crowd. A flaw is also wide if
// any of its dirt is in such a disc of stained pixels, which get no margin. trace_split.stet has
// the rule for --split.
//
// Nothing here knows the scan's edges. A margin simply goes past them.
part trace_band, trace_proofs, trace_split, trace_split_proofs, trace_stains

import ./fit { Fitter }
import ./flaws { Place, Trail, in_disc, in_gauge, is_flawed, is_near, is_too_wide }
import ./soiling { Soil }
import ./spans { Span, holds_chord, is_under }
import ./spread { Spread }

pub type MaxWidth = Int where 1 <= it <= 1000
pub type Margin = Int where 0 <= it <= 100
pub type LookAhead = Int where 0 <= it <= 1_000_000_000

pub data Settings {
  max_width: MaxWidth,
  margin: Margin,
  look_ahead: LookAhead,  // How many rows above a wide spot its thin parts are still left alone.
  split: Bool = false,    // Whether a Splitter takes the place of the Tracer.
}

// Part of a flaw in one row. A Tracer's patches are apart, with one wherever a flaw crosses the
// row. A Splitter's overlap, since it lays wide patches on top of thin ones, and the wide one
// counts.
pub data Patch { span: Span, is_wide: Bool }

pub spec fn in_patch(patches: [Patch], x: Int) -> Bool {
  any patch in patches { patch.span.start <= x < patch.span.end }
}

pub spec fn are_apart(patches: [Patch]) -> Bool {
  every j in 0..patches.size {
    every i in 0..j { patches[i].span.end < patches[j].span.start }
  }
}

// The patches have just the flawed pixels of row y.
pub spec fn match_flaws(patches: [Patch], soil: [Soil], margin: Int, y: Int) -> Bool {
  opaque
  are_apart(patches) and every x: Int { in_patch(patches, x) == is_flawed(soil, margin, x, y) }
}

pub spec fn in_wide_patch(patches: [Patch], x: Int) -> Bool {
  any patch in patches { patch.is_wide and patch.span.start <= x < patch.span.end }
}

// The patches have just the flawed pixels of row y, and none of a wide flaw's is marked thin.
pub spec fn is_traced(patches: [Patch], soil: [Soil], settings: Settings, y: Int) -> Bool {
  opaque
  match_flaws(patches, soil, settings.margin, y) and every x: Int {
    if is_too_wide(soil, settings, x, y) { in_wide_patch(patches, x) }
  }
}

pub spec fn Settings.gauge_size(self) -> Int { @max_width + 1 + 2 * @margin }

// How many rows the band can see at once.
pub spec fn Settings.depth(self) -> Int { @gauge_size() + @look_ahead }

// Returns row y of a disc that's `size` pixels across and down.
fn disc_row(size: Int, y: Int) -> Span {
  require 0 <= y < size
  claim every x: Int { (result.start <= x < result.end) == in_disc(size, x, y) }
  claim result.start <= size / 2 < result.end
  claim if y == size / 2 { result.start == 0 and result.end == size }

  // This counts in half pixels, since the center may lie between two.
  squared_radius = (size - 1).pow(2) + (size - 1) % 2
  squared_chord = squared_radius - (2 * y + 1 - size).pow(2)
  half_chord = squared_chord.isqrt()
  inset = (size - half_chord) / 2

  prove every x: Int { (inset <= x < size - inset) == in_disc(size, x, y) } by {
    root_bounds(half_chord, squared_chord, 2 * x + 1 - size)
  }

  Span { start: inset, end: size - inset }
}

// Returns the smallest disc that's over the limit.
fn bare_disc(settings: Settings) -> List<Span> {
  claim is_disc(result) and result.size == settings.max_width + 1

  List.filled_by(settings.max_width + 1, y => disc_row(settings.max_width + 1, y))
}

spec fn is_disc(rows: [Span]) -> Bool {
  rows.size > 0
    and rows[rows.size / 2].start == 0
    and rows[rows.size / 2].end == rows.size
    and every y, chord in rows {
      every x: Int { (chord.start <= x < chord.end) == in_disc(rows.size, x, y) }
    }
}

// Returns all the columns that are within `margin` of the dirt in any of the rows.
fn widened<T>(rows: [T], margin: Margin, dirt_of: fn(T) -> [Span]) -> List<Span> {
  claim spans.are_apart(result)
  claim every x: Int {
    spans.has_column(result, x) == any row in rows { is_near(dirt_of(row), margin, x) }
  }

  var joined = List<Span>()
  for span in rows.flat_map(row => dirt_of(row)).sorted_by(span => span.start) {
    spans.add(edit joined, Span { start: span.start - margin, end: span.end + margin })
  }

  joined
}

// Returns the smallest shape that's too wide to repair: a disc with its margin, from column 0.
fn gauge(settings: Settings) -> List<Span> {
  claim is_gauge(result, settings)

  List.filled_by(settings.max_width + 1 + 2 * settings.margin, y => gauge_row(settings, y))
}

// A disc's rows are nested, so the one nearest its middle has the columns of all the others.
fn gauge_row(settings: Settings, y: Int) -> Span {
  proved require 0 <= y < settings.gauge_size()
  claim is_gauge_row(result, settings, y)

  (size, reach) = (settings.max_width + 1, 2 * settings.margin)
  nearest = (size / 2).clamp(y - reach, y)
  widest = disc_row(size, nearest)
  span = Span { start: widest.start, end: widest.end + reach }
  prove every x: Int { (span.start <= x < span.end) == in_gauge(settings, x, y) } by {
    prove if span.start <= x < span.end { in_gauge(settings, x, y) }

    prove every disc_y in y - reach..y + 1 {
      every disc_x in x - reach..x + 1 {
        if in_disc(size, disc_x, disc_y) { widest.start <= disc_x < widest.end }
      }
    } by {
      disc_rows_are_nested(size, disc_x, disc_y, nearest)
    }
  }

  span
}

spec fn is_gauge_row(span: Span, settings: Settings, y: Int) -> Bool {
  size = settings.gauge_size()
  (every x: Int { (span.start <= x < span.end) == in_gauge(settings, x, y) })
    and span.start <= size / 2 < span.end
    and (y != size / 2 or (span.start == 0 and span.end == size))
}

spec fn is_gauge(rows: [Span], settings: Settings) -> Bool {
  rows.size == settings.gauge_size() and every y, span in rows { is_gauge_row(span, settings, y) }
}

pub type Tracer {
  pub readonly settings: Settings,
  gauge: List<Span>,
  disc: List<Span>,         // The gauge without its margin.
  recent: List<Soil> = [],  // The latest rows, up to as many as the gauge has.
  band: Band = Band {},
  rows_above_scan: Int,  // How many of the band's rows are just margin, above row 0.
  pub readonly soil: ProofOnly<List<Soil>> = proof_only([]),  // Every row that came in.
}
  claim is_gauge(@gauge, @settings) and is_disc(@disc) and @disc.size == @settings.max_width + 1
  claim @recent == @soil[max(@soil.size - @settings.gauge_size(), 0)..]
  claim @band.rows.size == min(@soil.size, @settings.depth() - 1)
  claim @rows_above_scan == max(@settings.margin - (@soil.size - @band.rows.size), 0)
  claim @band.is_even() and @band.shows(@soil, @settings.margin) and @band.follows(@soil, @settings)

// How many rows a Tracer has returned, once this many have come in.
pub spec fn Settings.rows_traced(self, rows_in: Int) -> Int {
  max(rows_in + 1 - @depth() - @margin, 0)
}

pub fn Tracer.new(settings: Settings) -> Tracer {
  claim result.settings == settings and result.soil.is_empty()

  Tracer {
    settings,
    gauge: gauge(settings),
    disc: bare_disc(settings),
    rows_above_scan: settings.margin,
  }
}

// Takes the soil in the scan's next row. Once the band is full, returns the patches of the earliest
// row that hasn't been returned.
pub fn Tracer.push(edit self, take soil: Soil) -> List<Patch>? {
  spec y = (old @settings).rows_traced(old @soil.size)
  claim @settings == old @settings and @soil == old @soil + [old soil]
  claim (result is not none) == (@settings.rows_traced(@soil.size) > y)
  claim if result is some(patches) { is_traced(patches, @soil, @settings, y) }

  @soil = proof_only(@soil + [soil])
  @recent.push(soil)
  if @recent.size > @gauge.size { @recent.remove(0) }
  within_margin = @recent.last_items(2 * @settings.margin + 1)
  flawed = widened(within_margin, @settings.margin, row => row.dirt)

  // A stain is measured in the middle of the gauge, once the band has room for its margin too. So
  // the look-ahead reaches as far above a disc of stain as above one of dirt.
  top = @band.rows.size + 1 - @gauge.size
  stained = if top < 0 { [] } else { dirt_in_discs(@recent, @disc, top + @settings.margin) }
  @band.add(flawed, @gauge, stained)
  proof band_shows_next_row(
    old @band,
    @band,
    old @soil,
    @soil,
    within_margin,
    flawed,
    @settings.margin,
  )
  proof newest_stains_are_marked(@band, @soil, @settings, @recent, @disc, stained)
  proof band_follows_next_row(old @band, @band, old @soil, @soil, @settings, @gauge, flawed)
  if @band.rows.size < @gauge.size + @settings.look_ahead { return none }

  spec full = @band
  oldest = @band.rows.pop_front()
  proof first_row_can_leave(full, @band, @soil, @settings)
  if @rows_above_scan == 0 { return oldest }
  @rows_above_scan -= 1
  none
}

// Returns the patches of the remaining rows, once the scan has ended.
pub fn Tracer.finish(edit self) -> List<List<Patch>> {
  spec soil = old @soil
  spec first = (old @settings).rows_traced(soil.size)
  claim @settings == old @settings and first + result.size == soil.size
  claim every i, patches in result { is_traced(patches, soil, @settings, first + i) }

  // The last row's margin goes below the scan, where it counts for the gauge but isn't returned.
  margin = @settings.margin
  var rows = List<List<Patch>>()
  for blank_rows in 0..2 * margin {
    invariant @settings == old @settings and @soil.size == soil.size + blank_rows
    invariant is_padded(@soil, soil)
    invariant first + rows.size == @settings.rows_traced(@soil.size)

    if @push(Soil([], [])) is some(patches) {
      proof tracing_is_settled(patches, soil, @soil, @settings, first + rows.size)
      rows.push(patches)
    }
  }

  for i in @rows_above_scan..@band.rows.size - margin {
    proof last_rows_are_traced(@band, soil, @soil, @settings, i)
    rows.push(@band.rows[i])
  }

  rows
}

spec fn is_padded(padded: [Soil], soil: [Soil]) -> Bool {
  soil.is_prefix_of(padded) and every y in soil.size..padded.size { padded[y].is_empty() }
}
