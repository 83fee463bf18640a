// Gathers the pixels that were left alone into connected areas, for retouching by hand.
import ./fill { Outcome }
import ./spans { Span }

// The box around an area, and how many pixels it has. `right` and `bottom` are just outside it.
pub data Area { left: Int, top: Int, right: Int, bottom: Int, pixels: Int }

pub fn Area.description(self) -> Text {
  "retouch x={@left} y={@top} width={@right - @left} height={@bottom - @top} pixels={@pixels}"
}

fn Area.joined(self, other: Area) -> Area {
  Area {
    left: min(@left, other.left),
    top: min(@top, other.top),
    right: max(@right, other.right),
    bottom: max(@bottom, other.bottom),
    pixels: @pixels + other.pixels,
  }
}

// Sets of connected spans, in which each set's root has the area of the whole set.
type Groups { parents: List<Int> = [], areas: List<Area> = [] }

fn Groups.add(edit self, area: Area) -> Int {
  @parents.push(@parents.size)
  @areas.push(area)
  @parents.size - 1
}

fn Groups.root(edit self, member: Int) -> Int {
  var at = member
  while @parents[at] != at {
    @parents[at] = @parents[@parents[at]]
    at = @parents[at]
  }

  at
}

fn Groups.join(edit self, a: Int, b: Int) {
  (first, second) = (@root(a), @root(b))
  if first == second { return }
  @parents[second] = first
  @areas[first] = @areas[first].joined(@areas[second])
}

data Piece { span: Span, area_index: Int }

// It only remembers the areas that reach the latest row.
pub type Survey { rows: Int = 0, pieces: List<Piece> = [], open_areas: List<Area> = [] }

pub fn Survey.new() -> Survey { Survey {} }

// Takes what happened to the next row, and returns the areas that ended just above it.
pub fn Survey.push(edit self, outcomes: [Outcome]) -> List<Area> {
  y = @rows
  @rows += 1

  var groups = Groups {}, pieces = List<Piece>()
  for area in @open_areas { _ = groups.add(area) }
  for span in spans_left_alone(outcomes) {
    member = groups.add(Area {
      left: span.start,
      top: y,
      right: span.end,
      bottom: y + 1,
      pixels: span.end - span.start,
    })

    (first, end) = spans.touching(@pieces, span, piece => piece.span)
    for above in @pieces[first..end] { groups.join(above.area_index, member) }
    pieces.push(Piece { span, area_index: member })
  }

  // Number the areas that go on afresh, so that those that ended take no room.
  var ended = List<Area>(), new_indexes = Map<Int, Int>()
  @open_areas.clear()
  for member, area in groups.areas {
    if groups.parents[member] != member { continue }
    if area.bottom <= y {
      ended.push(area)
    } else {
      new_indexes[member] = @open_areas.size
      @open_areas.push(area)
    }
  }

  for edit piece in pieces {
    piece.area_index = new_indexes[groups.root(piece.area_index)]
  }

  @pieces = pieces
  ended
}

// Returns the areas that reach the last row.
pub fn Survey.finish(take self) -> List<Area> { @open_areas }

fn spans_left_alone(outcomes: [Outcome]) -> List<Span> {
  var found = List<Span>()
  for x, outcome in outcomes {
    if outcome == :left_alone { spans.add(edit found, Span { start: x, end: x + 1 }) }
  }

  found
}
