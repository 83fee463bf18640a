// Gathers pixels that were left alone into connected areas, each of which is a line of the list.
import ./spans { Span }

pub type Kind = retouch | holder

// The box around an area, and how many pixels it has. `right` and `bottom` are just outside it.
pub data Area { left: Int, top: Int, right: Int, bottom: Int, pixels: Int, kind: Kind = :retouch }

pub fn Area.description(self) -> Text {
  "{@kind.name} x={@left} y={@top} width={@right - @left} height={@bottom - @top} pixels={@pixels}"
}

spec fn Area.has(self, x: Int, y: Int) -> Bool { @left <= x < @right and @top <= y < @bottom }

pub spec fn any_has(areas: [Area], x: Int, y: Int) -> Bool {
  any area in areas { area.has(x, y) }
}

pub spec fn total_pixels(areas: [Area]) -> Int { areas.sum(area => area.pixels) }

fn Area.joined(self, other: Area) -> Area {
  Area {
    left: min(@left, other.left),
    top: min(@top, other.top),
    right: max(@right, other.right),
    bottom: max(@bottom, other.bottom),
    pixels: @pixels + other.pixels,
    kind: @kind,
  }
}

// Sets of connected spans, in which each set's root has the area of the whole set. Its other
// members count no pixels.
type Groups { parents: List<Int> = [], areas: List<Area> = [] }
  claim @parents.size == @areas.size
  claim every member, area in @areas { @parents[member] == member or area.pixels == 0 }

// Whether a pixel is in the box of some whole set.
spec fn Groups.has(self, x: Int, y: Int) -> Bool {
  any member, area in @areas { @parents[member] == member and area.has(x, y) }
}

fn Groups.add(edit self, area: Area) -> Int {
  claim total_pixels(@areas) == total_pixels(old @areas) + area.pixels
  claim every x: Int, y: Int {
    if (old self).has(x, y) or area.has(x, y) { @has(x, y) }
  }

  @parents.push(@parents.size)
  @areas.push(area)
  @parents.size - 1
}

fn Groups.root(edit self, member: Int) -> Int {
  claim @areas == old @areas and 0 <= result < @parents.size and @parents[result] == result
  claim every i, parent in old @parents {
    if parent == i { @parents[i] == i }
  }

  var at = member
  while @parents[at] != at {
    @parents[at] = @parents[@parents[at]]
    at = @parents[at]
  }

  at
}

fn Groups.join(edit self, a: Int, b: Int) {
  claim total_pixels(@areas) == total_pixels(old @areas)
  claim every x: Int, y: Int {
    if (old self).has(x, y) { @has(x, y) }
  }

  (first, second) = (@root(a), @root(b))
  if first == second { return }
  @parents[second] = first
  @areas[first] = @areas[first].joined(@areas[second])
  @areas[second].pixels = 0
}

data Piece { span: Span, area_index: Int }

// It only remembers the areas that reach the latest row.
pub type Survey {
  kind: Kind,
  rows: Int = 0,
  pieces: List<Piece> = [],
  open_areas: List<Area> = [],
  pub readonly seen: ProofOnly<List<List<Span>>> = proof_only([]),  // Every row that came in.
  pub readonly ended: ProofOnly<List<Area>> = proof_only([]),       // Every area that went out.
}
  claim @rows == @seen.size
  claim every y, row in @seen {
    every x: Int {
      if spans.has_column(row, x) { any_has(@ended, x, y) or any_has(@open_areas, x, y) }
    }
  }

// How many pixels it has taken, and not yet given out in an area.
pub spec fn Survey.held_pixels(self) -> Int { total_pixels(@open_areas) }

// Every pixel of the rows is in the box of one of the areas.
pub spec fn are_all_boxed(rows: [List<Span>], areas: [Area]) -> Bool {
  every y, row in rows {
    every x: Int {
      if spans.has_column(row, x) { any_has(areas, x, y) }
    }
  }
}

pub fn Survey.new(kind: Kind) -> Survey {
  claim result.seen.is_empty() and result.ended.is_empty()
  claim result.held_pixels() == 0

  Survey { kind }
}

// Takes the next row's pixels of this kind, and returns the areas that ended just above it.
pub fn Survey.push(edit self, next: [Span]) -> List<Area> {
  claim @seen == old @seen + [next] and @ended == old @ended + result
  claim total_pixels(result) + @held_pixels() == (old self).held_pixels() + spans.total_width(next)

  y = @rows
  var (groups, pieces) = @grouped_with(next)

  // Number the areas that go on afresh, so that those that ended take no room.
  var ended = List<Area>(), open = List<Area>(), new_indexes = Map<Int, Int>()
  for member, area in groups.areas {
    invariant total_pixels(ended) + total_pixels(open) == total_pixels(groups.areas[..member])
    invariant every i in 0..member {
      if groups.parents[i] == i { ended.has(groups.areas[i]) or open.has(groups.areas[i]) }
    }

    if groups.parents[member] != member { continue }
    if area.bottom <= y {
      ended.push(area)
    } else {
      new_indexes[member] = open.size
      open.push(area)
    }
  }

  prove every x: Int, row: Int {
    if groups.has(x, row) { any_has(ended, x, row) or any_has(open, x, row) }
  }

  for edit piece in pieces {
    piece.area_index = new_indexes[groups.root(piece.area_index)]
  }

  (@rows, @pieces, @open_areas) = (y + 1, pieces, open)
  (@seen, @ended) = (proof_only(@seen + [next]), proof_only(@ended + ended))
  ended
}

// Joins the next row's spans to the open areas that they touch. Each piece has its span's member.
fn Survey.grouped_with(self, row: [Span]) -> (Groups, List<Piece>) {
  claim total_pixels(result.0.areas) == @held_pixels() + spans.total_width(row)
  claim every x: Int, y: Int {
    if any_has(@open_areas, x, y) { result.0.has(x, y) }
  }

  claim every x: Int {
    if spans.has_column(row, x) { result.0.has(x, @rows) }
  }

  var groups = Groups {}, pieces = List<Piece>()
  for at, area in @open_areas {
    invariant total_pixels(groups.areas) == total_pixels(@open_areas[..at])
    invariant every x: Int, y: Int {
      if any_has(@open_areas[..at], x, y) { groups.has(x, y) }
    }

    _ = groups.add(area)
  }

  for at, span in row {
    invariant total_pixels(groups.areas) == @held_pixels() + spans.total_width(row[..at])
    invariant every x: Int, y: Int {
      if any_has(@open_areas, x, y) { groups.has(x, y) }
    }

    invariant every x: Int {
      if spans.has_column(row[..at], x) { groups.has(x, @rows) }
    }

    member = groups.add(Area {
      left: span.start,
      top: @rows,
      right: span.end,
      bottom: @rows + 1,
      pixels: span.end - span.start,
      kind: @kind,
    })

    (first, end) = spans.touching(@pieces, span, piece => piece.span)
    for above in @pieces[first..end] { groups.join(above.area_index, member) }

    pieces.push(Piece { span, area_index: member })
  }

  (groups, pieces)
}

// Returns the areas that reach the last row.
pub fn Survey.finish(take self) -> List<Area> {
  claim are_all_boxed(old @seen, old @ended + result)
  claim total_pixels(result) == (old self).held_pixels()

  @open_areas
}
