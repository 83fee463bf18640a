// The tracer for --split, which tells a flaw's thin parts from its wide ones.
//
// Only wide damage and its fringe are marked wide. They lie within a fixed distance of a disc, so
// it needs no look-ahead, and its answer is the same as if it saw the whole scan.
part of trace

// The patches have just the flawed pixels of row y, and the wide ones have all of its wide damage
// and fringe.
pub spec fn is_split(patches: [Patch], soil: [Soil], settings: Settings, y: Int) -> Bool {
  opaque
  every x: Int {
    in_patch(patches, x) == is_flawed(soil, settings.margin, x, y)
      and (in_wide_patch(patches, x) or not flaws.is_damage_or_fringe(soil, settings, x, y))
  }
}

pub type Splitter {
  pub readonly settings: Settings,
  recent: List<Soil>,  // The latest rows, as many as the gauge has.
  spots: Fitter,       // Fits the gauge in flawed pixels.
  stains: Fitter,      // Fits the disc in stained ones.
  // The dirt that the disc covers, in the rows within a margin of the next to spread.
  in_stains: List<List<Span>>,
  fringe: Spread,
  rows_above_scan: Int,  // How many rows will still come out before row 0.
  pub readonly soil: ProofOnly<List<Soil>> = proof_only([]),  // Every row that came in.
}
  claim is_gauge(@spots.shape, @settings)
  claim is_disc(@stains.shape) and @stains.shape.size == @settings.max_width + 1
  claim @recent.size == @settings.gauge_size() and are_last_rows(@recent, @soil)
  claim are_flawed_rows(@spots.rows, @soil, @settings.margin)
  claim are_stained_rows(@stains.rows, @soil, @settings.margin)
  claim have_dirt_in_stains(@in_stains, @soil, @settings)
  claim have_wide_damage(@fringe.rows, @soil, @settings)
  claim @fringe.steps() == @settings.fringe_steps()
  claim @rows_above_scan == max(@settings.split_delay() - @soil.size, 0)

fn Settings.fringe_steps(self) -> Size { @max_width.ceil_div(2) }

// How many rows late a row comes out. It waits for its margin, the gauge and the fringe in turn.
pub fn Settings.split_delay(self) -> Size { @margin + (@max_width + 2 * @margin) + @fringe_steps() }

pub fn Splitter.new(settings: Settings) -> Splitter {
  claim result.settings == settings and result.soil.is_empty()

  spots = Fitter(gauge(settings))
  Splitter {
    settings,
    recent: List.filled(spots.shape.size, Soil([], [])),
    spots,
    stains: Fitter(bare_disc(settings)),
    in_stains: List.filled(2 * settings.margin + 1, List<Span>()),
    fringe: Spread(settings.fringe_steps()),
    rows_above_scan: settings.split_delay(),
  }
}

// Takes the soil in the scan's next row, and returns the patches of an earlier one if they're now
// known. The wide patches lie on top of thin ones, which cover each flaw whole.
pub fn Splitter.push(edit self, take soil: Soil) -> List<Patch>? {
  spec y = old @soil.size - (old @settings).split_delay()
  claim @settings == old @settings and @soil == old @soil + [old soil]
  claim (result is not none) == (y >= 0)
  claim if result is some(patches) { is_split(patches, @soil, @settings, y) }

  margin = @settings.margin
  @soil = proof_only(@soil + [soil])
  slide(edit @recent, soil)
  prove are_last_rows(@recent, @soil)
  within_margin = @recent.last_items(2 * margin + 1)
  newest = widened(within_margin, margin, row => row.dirt)
  proof flawed_rows_go_on(@spots.rows, newest, within_margin, old @soil, @soil, margin)
  (flawed, in_spots) = @spots.push(newest)
  proof gauges_cover_wide_spots(in_spots, @spots.rows, @spots.shape, @soil, @settings)
  prove is_flawed_row(flawed, @soil, margin, old @soil.size - @settings.gauge_delay())

  // The disc is shorter than the gauge, so it's given an older row, to keep the two in step.
  (_, in_discs) = @stains.push(@recent[@settings.max_width].stains)
  dirt = spans.intersection(in_discs, @recent[0].dirt)
  proof discs_cover_their_dirt(dirt, in_discs, @stains.rows, @stains.shape, @soil, @settings)
  slide(edit @in_stains, dirt)
  proof dirt_in_stains_goes_on(old @in_stains, @in_stains, old @soil, @soil, @settings)
  by_stained_dirt = widened(@in_stains, margin, row => row)
  proof margins_cover_dirt_in_stains(by_stained_dirt, @in_stains, @soil, @settings)

  wide_damage = spread.Row(flawed, spans.union(in_spots, by_stained_dirt))
  proof wide_damage_goes_on(@fringe.rows, wide_damage, old @soil, @soil, @settings)
  with_fringe = @fringe.push(wide_damage)
  patches = patches_of(with_fringe)
  proof spread_row_is_split(patches, with_fringe, @fringe.rows, @soil, @settings)
  if @rows_above_scan == 0 { return patches }
  @rows_above_scan -= 1
  none
}

// Returns the patches of the remaining rows, once the scan has ended.
pub fn Splitter.finish(edit self) -> List<List<Patch>> {
  spec soil = old @soil
  spec first = max(soil.size - (old @settings).split_delay(), 0)
  claim @settings == old @settings and first + result.size == soil.size
  claim every i, patches in result { is_split(patches, soil, @settings, first + i) }

  var rows = List<List<Patch>>()
  for blank_rows in 0..@settings.split_delay() {
    invariant @settings == old @settings and @soil.size == soil.size + blank_rows
    invariant first + rows.size == max(@soil.size - @settings.split_delay(), 0)

    if @push(Soil([], [])) is some(patches) {
      proof splitting_is_settled(patches, soil, @soil, @settings, first + rows.size)
      rows.push(patches)
    }
  }

  rows
}

fn slide<T>(edit rows: List<T>, take newest: T) {
  _ = rows.remove(0)
  rows.push(newest)
}

spec fn are_patches_of(patches: [Patch], row: spread.Row) -> Bool {
  opaque
  every x: Int {
    in_patch(patches, x) == (spans.has_column(row.open, x) or spans.has_column(row.reached, x))
      and in_wide_patch(patches, x) == spans.has_column(row.reached, x)
  }
}

fn patches_of(row: spread.Row) -> List<Patch> {
  claim are_patches_of(result, row)

  row.open.map(span => Patch { span, is_wide: false })
    + row.reached.map(span => Patch { span, is_wide: true })
}
