// The tracer for --split, which tells a flaw's thin parts from its wide ones.
//
// Only wide damage and its fringe are marked wide. They lie within a fixed distance of a disc, so
// it needs no look-ahead, and its answer is the same as if it saw the whole scan.
part of trace

pub type Splitter {
  pub readonly settings: Settings,
  recent: List<Soil>,     // The latest rows, as many as the gauge has.
  spots: Fitter,          // Fits the gauge in flawed pixels.
  stains: Fitter,         // Fits the disc in stained ones.
  in_stains: List<Soil>,  // What that covers, in the rows within a margin of the next to spread.
  fringe: Spread,
  rows_above_scan: Int,  // How many rows will still come out before row 0.
  pub readonly soil: ProofOnly<List<Soil>> = proof_only([]),  // Every row that came in.
}

fn Settings.fringe_steps(self) -> Size { @max_width.ceil_div(2) }

// How many rows late a row comes out. It waits for its margin, the gauge and the fringe in turn.
pub fn Settings.split_delay(self) -> Size { @margin + (@max_width + 2 * @margin) + @fringe_steps() }

pub fn Splitter.new(settings: Settings) -> Splitter {
  spots = Fitter(gauge(settings))
  Splitter {
    settings,
    recent: List.filled(spots.shape.size, Soil([], [])),
    spots,
    stains: Fitter(bare_disc(settings)),
    in_stains: List.filled(2 * settings.margin + 1, Soil([], [])),
    fringe: Spread(settings.fringe_steps()),
    rows_above_scan: settings.split_delay(),
  }
}

// Takes the soil in the scan's next row, and returns the patches of an earlier one if they're now
// known. The wide patches lie on top of thin ones, which cover each flaw whole.
pub fn Splitter.push(edit self, take soil: Soil) -> List<Patch>? {
  margin = @settings.margin
  @soil = proof_only(@soil + [soil])
  slide(edit @recent, soil)
  (flawed, in_spots) = @spots.push(widened(@recent.last_items(2 * margin + 1), margin))

  // The disc is shorter than the gauge, so it's given an older row, to keep the two in step.
  (_, in_discs) = @stains.push(@recent[@settings.max_width].stains)
  slide(edit @in_stains, Soil(spans.intersection(in_discs, @recent[0].dirt), in_discs))

  wide_damage = spans.union(in_spots, widened(@in_stains, margin))
  row = @fringe.push(spread.Row(flawed, wide_damage))
  if @rows_above_scan == 0 { return patches_of(row) }
  @rows_above_scan -= 1
  none
}

// Returns the patches of the remaining rows, once the scan has ended.
pub fn Splitter.finish(edit self) -> List<List<Patch>> {
  var rows = List<List<Patch>>()
  for _ in 0..@settings.split_delay() {
    if @push(Soil([], [])) is some(patches) { rows.push(patches) }
  }

  rows
}

fn slide(edit rows: List<Soil>, take newest: Soil) {
  rows.remove(0)
  rows.push(newest)
}

fn patches_of(row: spread.Row) -> List<Patch> {
  row.open.map(span => Patch { span, is_wide: false })
    + row.reached.map(span => Patch { span, is_wide: true })
}
