// Holds each row's pixels while its dirt is traced, and then puts the two together.
import ./detect
import ./fill { Mark }
import ./flaws { is_flawed, must_be_spared }
import ./raw { Pixel }
import ./soiling { Soil }
import ./trace { Patch, Splitter, Tracer }

// A pixel is marked clean unless it's dirt or margin, and wide if it must be spared.
pub spec fn are_right(marks: [Mark], soil: [Soil], settings: trace.Settings, y: Int) -> Bool {
  opaque
  every x, mark in marks {
    (mark != :clean) == is_flawed(soil, settings.margin, x, y)
      and (mark == :wide or not must_be_spared(soil, settings, x, y))
  }
}

spec fn are_right_patches(
  patches: [Patch],
  soil: [Soil],
  settings: trace.Settings,
  y: Int,
) -> Bool {
  if settings.split {
    trace.is_split(patches, soil, settings, y)
  } else {
    trace.is_traced(patches, soil, settings, y)
  }
}

// How many rows have their marks, with or without --split, once this many have come in.
spec fn rows_marked(settings: trace.Settings, rows_in: Int) -> Int {
  if settings.split {
    max(rows_in - settings.split_delay(), 0)
  } else {
    settings.rows_traced(rows_in)
  }
}

type Tracing = whole_flaws(Tracer) | split(Splitter)

spec fn Tracing.settings(self) -> trace.Settings {
  match self {
    :whole_flaws(tracer) => tracer.settings
    :split(splitter) => splitter.settings
  }
}

spec fn Tracing.soil(self) -> [Soil] {
  match self {
    :whole_flaws(tracer) => tracer.soil
    :split(splitter) => splitter.soil
  }
}

spec fn Tracing.is_for(self, settings: trace.Settings) -> Bool {
  @settings() == settings and (self is :split(_)) == settings.split
}

fn Tracing.new(settings: trace.Settings) -> Tracing {
  claim result.is_for(settings) and result.soil().is_empty()

  if settings.split { :split(Splitter(settings)) } else { :whole_flaws(Tracer(settings)) }
}

fn Tracing.push(edit self, take soil: Soil) -> List<Patch>? {
  spec settings = (old self).settings()
  spec y = rows_marked(settings, (old self).soil().size)
  proved require @is_for(settings)
  claim @is_for(settings) and @soil() == (old self).soil() + [old soil]
  claim (result is not none) == (rows_marked(settings, @soil().size) > y)
  claim if result is some(patches) { are_right_patches(patches, @soil(), settings, y) }

  match edit self {
    :whole_flaws(tracer) => tracer.push(soil)
    :split(splitter) => splitter.push(soil)
  }
}

fn Tracing.finish(edit self) -> List<List<Patch>> {
  spec settings = (old self).settings()
  spec soil = (old self).soil()
  spec first = rows_marked(settings, soil.size)
  proved require @is_for(settings)
  claim @is_for(settings) and first + result.size == soil.size
  claim every i, patches in result { are_right_patches(patches, soil, settings, first + i) }

  match edit self {
    :whole_flaws(tracer) => tracer.finish()
    :split(splitter) => splitter.finish()
  }
}

pub type Marker {
  pub readonly settings: trace.Settings,
  tracer: Tracing,
  untraced: Deque<List<Pixel>> = Deque(),  // The rows whose dirt the tracer is holding.
  pub readonly judged: ProofOnly<List<detect.Row>> = proof_only([]),  // Every row that came in.
  pub readonly soil: ProofOnly<List<Soil>> = proof_only([]),  // What was found in each.
  pub readonly marked: ProofOnly<List<fill.Row>> = proof_only([]),  // Every row that went out.
  pub readonly has_ended: ProofOnly<Bool> = proof_only(false),
}
  claim @judged.size == @soil.size == @marked.size + @untraced.size
  claim every y, row in @judged { @soil[y] == row.soil }
  // Rows go out unchanged and in order, each with its own marks.
  claim every y, row in @marked { row.pixels == @judged[y].pixels }
  claim every y, row in @marked { are_right(row.marks, @soil, @settings, y) }
  claim every i in 0..@untraced.size { @untraced[i] == @judged[@marked.size + i].pixels }
  claim @tracer.is_for(@settings)
  claim @has_ended
    or (@tracer.soil() == @soil and @marked.size == rows_marked(@settings, @soil.size))

pub fn Marker.new(settings: trace.Settings) -> Marker {
  claim result.settings == settings and result.judged.is_empty() and not result.has_ended

  Marker { settings, tracer: Tracing(settings) }
}

// Takes the scan's next rows, and returns any earlier ones whose marks are now known.
pub fn Marker.push(edit self, take rows: List<detect.Row>) -> List<fill.Row> {
  proved require not @has_ended
  claim @settings == old @settings and not @has_ended
  claim @judged == old @judged + old rows and @marked == old @marked + result

  var marked = List<fill.Row>()
  for row in take rows {
    if @push_row(row) is some(ready) { marked.push(ready) }
  }

  marked
}

fn Marker.push_row(edit self, take row: detect.Row) -> fill.Row? {
  proved require not @has_ended
  claim @settings == old @settings and not @has_ended and @judged == old @judged + [old row]
  claim @marked == if result is some(ready) { old @marked + [ready] } else { old @marked }

  @judged = proof_only(@judged + [row])
  @soil = proof_only(@soil + [row.soil])
  prove every y, earlier in @marked { are_right(earlier.marks, @soil, @settings, y) } by {
    marks_are_settled(earlier.marks, old @soil, @soil, @settings, y)
  }

  @untraced.push_back(take row.pixels)
  patches = try @tracer.push(take row.soil)
  ready = mark_first(edit @untraced, patches)
  @marked = proof_only(@marked + [ready])
  ready
}

// Returns the remaining rows, once the scan has ended.
pub fn Marker.finish(edit self) -> List<fill.Row> {
  proved require not @has_ended
  claim @settings == old @settings and @judged == old @judged
  claim @marked == old @marked + result and @marked.size == @judged.size

  @has_ended = proof_only(true)
  var rows = List<fill.Row>()
  for at, patches in @tracer.finish() {
    invariant rows.size == at and @untraced.size == old @untraced.size - at

    row = mark_first(edit @untraced, patches)
    proof tracing_gives_right_marks(row.marks, patches, @soil, @settings, @marked.size + at)
    rows.push(row)
  }

  @marked = proof_only(@marked + rows)
  rows
}

fn mark_first(edit untraced: Deque<List<Pixel>>, patches: [Patch]) -> fill.Row {
  pixels = untraced.pop_front() else panic("the tracer returned more rows than it was given")
  marks = marks_of(patches, pixels.size)
  fill.Row { pixels, marks }
}

spec fn show(marks: [Mark], patches: [Patch]) -> Bool {
  every x, mark in marks {
    (mark != :clean) == trace.in_patch(patches, x)
      and (mark == :wide) == trace.in_wide_patch(patches, x)
  }
}

// Leaves out any margin that goes past the scan's sides. Where patches overlap, a wide one wins.
fn marks_of(patches: [Patch], width: Size) -> List<Mark> {
  claim result.size == width
  claim show(result, patches)

  var marks = List.filled(width, Mark.clean)
  for patch in patches {
    mark = if patch.is_wide { Mark.wide } else { Mark.thin }
    for x in max(patch.span.start, 0)..min(patch.span.end, width) {
      if marks[x] != :wide { marks[x] = mark }
    }
  }

  marks
}

proof fn tracing_gives_right_marks(
  marks: [Mark],
  patches: [Patch],
  soil: [Soil],
  settings: trace.Settings,
  y: Int,
) {
  require are_right_patches(patches, soil, settings, y)
  require show(marks, patches)
  claim are_right(marks, soil, settings, y)
}

proof fn marks_are_settled(
  marks: [Mark],
  soil: [Soil],
  longer: [Soil],
  settings: trace.Settings,
  y: Int,
) {
  require are_right(marks, soil, settings, y)
  require soil.is_prefix_of(longer), 0 <= y < rows_marked(settings, soil.size)
  claim are_right(marks, longer, settings, y)

  prove every x in 0..marks.size {
    is_flawed(longer, settings.margin, x, y) == is_flawed(soil, settings.margin, x, y)
      and must_be_spared(longer, settings, x, y) == must_be_spared(soil, settings, x, y)
  } by {
    if settings.split {
      flaws.fringe_is_settled(soil, longer, settings, (settings.max_width + 1) / 2, x, y)
    } else {
      flaws.width_is_settled(soil, longer, settings, x, y)
    }
  }
}
