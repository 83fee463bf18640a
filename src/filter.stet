// Passes rows from detection to tracing to filling. Each stage holds back the rows that it needs
// for context, so a row comes out a fixed distance behind the input.
import ./detect { Detector }
import ./fill { Repaired }
import ./marks { Marker }
import ./raw { Pixel }
import ./repair { Repairer }
import ./trace

pub type Filter { detector: Detector, marker: Marker, repairer: Repairer }

pub spec fn Filter.has_ended(self) -> Bool { @marker.has_ended }

pub fn Filter.new(detection: detect.Settings, tracing: trace.Settings) -> Filter {
  claim not result.has_ended()

  // This is far enough to cross the widest thin flaw at a slant.
  reach = 2 * (tracing.max_width + 2 * tracing.margin)
  Filter { detector: Detector(detection), marker: Marker(tracing), repairer: Repairer(reach) }
}

// Takes the scan's next row, and returns any earlier rows that are now finished.
pub fn Filter.push(edit self, take pixels: List<Pixel>) -> List<Repaired> {
  proved require not @has_ended()
  claim not @has_ended()

  @repairer.push(@marker.push(@detector.push(pixels)))
}

// Returns the remaining rows, once the scan has ended.
pub fn Filter.finish(edit self) -> List<Repaired> {
  proved require not @has_ended()

  marked = @marker.push(@detector.finish()) + @marker.finish()
  @repairer.push(marked) + @repairer.finish()
}
