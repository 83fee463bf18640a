// Stage 5: finds the part of a stain that passes for dye, and the detail that passes for dirt.
//
// Dense film is allowed less infrared, so a stain may only show on the clear film in and around a
// face. Those parts would then look like thin dirt. But dyes darken just the dense film, while a
// stain leaves both with the same infrared. So dyes are no excuse for film that joins dirt, and has
// about as little infrared as that dirt.
part of detect

const sides = [(-1, 0), (1, 0), (0, -1), (0, 1)]

// The strip that's being judged, which starts at row `top`, with the rows above and below it.
data Window { settings: Settings, rows: List<List<Cell>>, top: Int, height: Int }

// Grades the strip, which is the first `height` of `rows`, and as many of the rest as it needs.
fn graded_window(
  take above: List<List<Cell>>,
  rows: [List<Pixel>],
  height: Int,
  references: [Reference],
  settings: Settings,
) -> Window {
  proved require 0 <= height <= min(rows.size, tile_size)
  claim result.top == (old above).size
    and result.height == height
    and result.top + height <= result.rows.size
  claim identical(result.settings, settings)
  claim every y in 0..height {
    are_graded(result.rows[result.top + y], rows[y], references, settings)
  }

  top = above.size
  var window = Window { settings, rows: above, top, height }

  // A stain may spread up from the next strip. That has no references yet, so these stand in.
  // Nothing spreads through a clean row.
  for pixels in rows.first_items(2 * tile_size) {
    cells = grade_row(pixels, references, settings)
    is_far_enough = window.rows.size >= top + height and cells.all(cell => cell.grade == :clean)
    window.rows.push(cells)
    if is_far_enough { break }
  }

  window
}

// No cell has become dirt, and none that's opaque has stopped being dirt.
spec fn Window.has_dirt_from(self, before: Window) -> Bool {
  identical(@settings, before.settings)
    and @top == before.top
    and @height == before.height
    and @rows.size == before.rows.size
    and every y, row in @rows {
      row.size == before.rows[y].size and every x, cell in row {
        was = before.rows[y][x]
        cell.infrared == was.infrared
          and (cell.grade == was.grade
            or (cell.grade == :detail and not is_opaque_at(cell.infrared, @settings)))
      }
    }
}

// Returns just the strip's rows.
fn Window.into_strip(take self) -> List<List<Cell>> {
  proved require 0 <= @top <= @top + @height <= @rows.size
  claim result == (old @rows)[old @top..old @top + old @height]

  @rows.truncate(@top + @height)
  @rows.split_off(@top)
}

fn Window.cell(self, x: Int, y: Int) -> Cell? {
  row = try @rows.get(y)
  try row.get(x)
}

// Whether a stain that leaves this much infrared can spread to (x, y).
fn Window.can_spread(self, x: Int, y: Int, stain: u16) -> Bool {
  y >= @top
    and @cell(x, y) is some(cell)
    and cell.grade is :shaded | :stained
    and cell.stain < stain
    and @settings.is_level(stain, cell.infrared)
}

// Whether this dirt is just the soft edge of darker dirt, which has every level somewhere.
fn Window.is_soft_edge(self, x: Int, y: Int) -> Bool {
  for near_y in y - 2..=y + 2 {
    for near_x in x - 2..=x + 2 {
      near = @cell(near_x, near_y) else continue
      if near.grade == :dirty and not @settings.is_level(near.infrared, @rows[y][x].infrared) {
        return true
      }
    }
  }

  false
}

// A stained place whose neighbors are still to be tried.
data Source { x: Int, y: Int, stain: u16 }

// Spreads stains from the dirt, and from the last row above the strip.
fn Window.spread_stains(edit self) {
  claim @has_dirt_from(old self)

  var pending = List<Source>()
  for y in max(@top - 1, 0)..@rows.size {
    for x, cell in @rows[y] {
      stain = if cell.grade == :dirty { cell.infrared } else { cell.stain }
      if stain > 0
          and sides.any(((dx, dy)) => @can_spread(x + dx, y + dy, stain))
          and not (cell.grade == :dirty and @is_soft_edge(x, y)) {
        pending.push(Source { x, y, stain })
      }
    }
  }

  // The faintest stain spreads furthest, so if it goes first, no pixel is reached twice.
  pending.sort_by(source => source.stain)
  while pending.pop() is some(from) {
    for (dx, dy) in sides {
      (x, y) = (from.x + dx, from.y + dy)
      if @can_spread(x, y, from.stain) {
        @rows[y][x].stain = from.stain
        pending.push(Source { x, y, stain: from.stain })
      }
    }
  }
}

// Whether the dirt at (x, y) has as much infrared as the film on every side of it that's in the
// scan. That film has to be within a tile's size.
fn Window.is_level_all_round(self, x: Int, y: Int) -> Bool {
  own = @rows[y][x].infrared
  var has_film = false
  for (dx, dy) in sides {
    for steps in 1..=tile_size {
      cell = @cell(x + steps * dx, y + steps * dy) else break
      is_unstained = cell.grade is :clean | :shaded | :detail
      if (is_unstained and @settings.is_level(own, cell.infrared))
          or (cell.grade == :stained and own >= cell.infrared) {
        has_film = true
        break
      }

      if is_unstained or steps == tile_size { return false }
    }
  }

  has_film
}

// Whether the stain fills a square of this size, in rows that are settled. Those below the strip
// will be graded again.
fn Window.has_stained_square(self, left: Int, top: Int, size: Int) -> Bool {
  if top + size > @top + @height { return false }
  for y in top..top + size {
    for x in left..left + size {
      if not (@cell(x, y) is some(cell) and cell.is_in_stain()) { return false }
    }
  }

  true
}

// Whether (x, y) is surely in a disc of stain that's too wide to fill. A disc touches the middle of
// each side of its square.
fn Window.is_in_wide_stain(self, x: Int, y: Int, max_width: Size) -> Bool {
  middle = (max_width + 1) / 2
  [(middle, max_width), (middle, 0), (0, middle), (max_width, middle)].any(((across, down)) => {
    @has_stained_square(x - across, y - down, max_width + 1)
  })
}

// Dirt that's level with the film all round it is the picture's detail. It only stays dirt where
// it's sure to be left alone, so that its stain is listed.
fn Window.find_detail(self, max_width: Size) -> List<(Int, Int)> {
  claim every (x, y) in result {
    @cell(x, y) is some(cell) and not is_opaque_at(cell.infrared, @settings)
  }

  var found = List<(Int, Int)>()
  for y in @top..@top + @height {
    for x, cell in @rows[y] {
      if cell.grade == :dirty
          and not @settings.is_opaque_level(cell.infrared)
          and @is_level_all_round(x, y)
          and not @is_in_wide_stain(x, y, max_width) {
        found.push((x, y))
      }
    }
  }

  found
}

// Detail isn't dirt, but it still counts toward a stain.
fn Window.spare_detail(edit self, max_width: Size) {
  claim @has_dirt_from(old self)

  for (x, y) in @find_detail(max_width) {
    edit cell = @rows[y][x]
    cell = Cell { infrared: cell.infrared, grade: :detail, stain: cell.infrared }
  }
}
