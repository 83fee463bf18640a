// Passes rows from detection to tracing to filling. Each stage holds back the rows that it needs
// for context, so a row comes out a fixed distance behind the input.
import ./detect { Detector }
import ./fill { Mark, Repaired }
import ./raw { Pixel }
import ./trace { Patch, Tracer }

pub type Filter {
  detector: Detector,
  tracer: Tracer,
  reach: Int,                              // How far a fill looks for clean pixels.
  untraced: Deque<List<Pixel>> = Deque(),  // The rows whose dirt the tracer is holding.
  band: List<fill.Row> = [],               // The rows within reach of the next one to repair.
  next: Int = 0,                           // That row's index in the band.
}

pub fn Filter.new(detection: detect.Settings, tracing: trace.Settings) -> Filter {
  // This is far enough to cross the widest thin flaw at a slant.
  reach = 2 * (tracing.max_width + 2 * tracing.margin)
  Filter { detector: Detector(detection), tracer: Tracer(tracing), reach }
}

// How many rows above and below a fill can affect it.
fn Filter.context_rows(self) -> Int { @reach + fill.slope_reach }

// Takes the scan's next row, and returns any earlier rows that are now finished.
pub fn Filter.push(edit self, take pixels: List<Pixel>) -> List<Repaired> {
  @trace_rows(@detector.push(pixels))
  @repair_rows(@band.size - @context_rows())
}

// Returns the remaining rows, once the scan has ended.
pub fn Filter.finish(take self) -> List<Repaired> {
  @trace_rows(@detector.finish())
  for patches in @tracer.finish() { @add_to_band(patches) }
  @repair_rows(@band.size)
}

fn Filter.trace_rows(edit self, take rows: List<detect.Row>) {
  for row in take rows {
    @untraced.push_back(take row.pixels)
    if @tracer.push(take row.dirt) is some(patches) { @add_to_band(patches) }
  }
}

fn Filter.add_to_band(edit self, patches: [Patch]) {
  pixels = @untraced.pop_front() else panic("the tracer returned more rows than it was given")
  marks = marks_of(patches, pixels.size)
  @band.push(fill.Row { pixels, marks })
}

// Leaves out any margin that goes past the scan's sides.
fn marks_of(patches: [Patch], width: Size) -> List<Mark> {
  var marks = List.filled(width, Mark.clean)
  for patch in patches {
    for x in max(patch.span.start, 0)..min(patch.span.end, width) {
      marks[x] = if patch.is_wide { :wide } else { :thin }
    }
  }

  marks
}

// Repairs the band's rows up to `end`, and drops those that are then out of reach.
fn Filter.repair_rows(edit self, end: Int) -> List<Repaired> {
  var rows = List<Repaired>()
  while @next < end {
    rows.push(fill.repair_row(@band, @next, @reach))
    @next += 1
  }

  out_of_reach = max(@next - @context_rows(), 0)
  @band.remove_range(0, out_of_reach)
  @next -= out_of_reach
  rows
}
