// Stage 3: keeps the rim of wide damage from passing for a thin flaw.
//
// The tiles inside wide damage can be as bright as film is elsewhere, and so be trusted. The damage
// would then be found only in the tiles at its edge, as a sliver that's thin enough to fill. But no
// lamp gets darker in one step. So the brighter side of a step judges the darker side too, for far
// enough that the rim is too wide to fill. It goes no further, since it may be bare light.
part of detect

// A tile that shows film of its own, and the brightest film that has reached it across a step.
data Side { own: Pixel, judge: Pixel }

// This is more than a lamp fades, even to the tile across a corner. Dyes don't explain a step
// that's as deep as dirt, since it may be the edge of a stain over dense film.
fn Settings.is_step_below(self, pixel: Pixel, other: Pixel) -> Bool {
  @is_darker(pixel, other, 2.0 * @fade()) or not @is_within_threshold(pixel, other)
}

// Returns the brightest judge of the tiles around (column, row) that `pixel` is a step below, or
// else `pixel`.
fn Settings.judge_of(self, pixel: Pixel, tiles: [List<Side?>], column: Int, row: Int) -> Pixel {
  var judge = pixel
  for y in row - 1..=row + 1 {
    for x in column - 1..=column + 1 {
      strip = tiles.get(y) else continue
      some(some(other)) = strip.get(x) else continue

      // A judge isn't passed on by darker damage, which could carry it to where the lamp is dimmer.
      if other.judge[infrared] > judge[infrared]
          and @is_step_below(pixel, other.judge)
          and not @is_step_below(other.own, pixel) {
        judge = other.judge
      }
    }
  }

  judge
}

// Takes the film that's nearest to each tile of strips[row], and replaces any that's on the darker
// side of a step, and at most `distance` tiles from it. `strips` has the film that each tile shows,
// or none if it's mostly bare light.
fn Settings.across_steps(
  self,
  nearest: [Pixel],
  strips: [List<Pixel?>],
  row: Int,
  distance: Int,
) -> List<Pixel> {
  var tiles = strips.map(strip => strip.map(film => film.map(own => Side { own, judge: own })))
  for _ in 1..distance {
    next = List.filled_by(tiles.size, y => List.filled_by(tiles[y].size, x => {
      tiles[y][x].map(tile => Side { ..tile, judge: @judge_of(tile.own, tiles, x, y) })
    }))

    if next == tiles { break }
    tiles = next
  }

  List.filled_by(nearest.size, x => @judge_of(nearest[x], tiles, x, row))
}
