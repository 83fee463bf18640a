// Passes rows from detection to tracing to filling. Each stage holds back the rows that it needs
// for context, so a row comes out a fixed distance behind the input.
import ./detect { Detector }
import ./fill { Repaired }
import ./marks { Marker }
import ./raw { Pixel }
import ./trace

pub type Filter {
  detector: Detector,
  marker: Marker,
  reach: Int,                 // How far a fill looks for clean pixels.
  band: List<fill.Row> = [],  // The rows within reach of the next one to repair.
  next: Int = 0,              // That row's index in the band.
}

pub spec fn Filter.has_ended(self) -> Bool { @marker.has_ended }

pub fn Filter.new(detection: detect.Settings, tracing: trace.Settings) -> Filter {
  claim not result.has_ended()

  // This is far enough to cross the widest thin flaw at a slant.
  reach = 2 * (tracing.max_width + 2 * tracing.margin)
  Filter { detector: Detector(detection), marker: Marker(tracing), reach }
}

// How many rows above and below a fill can affect it.
fn Filter.context_rows(self) -> Int { @reach + fill.slope_reach }

// Takes the scan's next row, and returns any earlier rows that are now finished.
pub fn Filter.push(edit self, take pixels: List<Pixel>) -> List<Repaired> {
  proved require not @has_ended()
  claim not @has_ended()

  @band.append(@marker.push(@detector.push(pixels)))
  @repair_rows(@band.size - @context_rows())
}

// Returns the remaining rows, once the scan has ended.
pub fn Filter.finish(take self) -> List<Repaired> {
  proved require not @has_ended()

  @band.append(@marker.push(@detector.finish()))
  @band.append(@marker.finish())
  @repair_rows(@band.size)
}

// Repairs the band's rows up to `end`, and drops those that are then out of reach.
fn Filter.repair_rows(edit self, end: Int) -> List<Repaired> {
  var rows = List<Repaired>()
  while @next < end {
    rows.push(fill.repair_row(@band, @next, @reach))
    @next += 1
  }

  out_of_reach = max(@next - @context_rows(), 0)
  @band.remove_range(0, out_of_reach)
  @next -= out_of_reach
  rows
}
