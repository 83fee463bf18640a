// Stage 1: finds the film that each tile shows, apart from any bare light and its soft edge.
part of detect

// What some of a tile's pixels show. It has no film of its own if most of them could be bare light.
data Sample {
  overall: Pixel,  // The upper quartile of them all.
  pale: Pixel?,    // That of those that could be bare light.
  film: Pixel?,    // That of the rest.
  median: Pixel?,  // The median of the rest, which a soft edge is too narrow to reach.
}

// Returns about a hundred of a tile's pixels, from the darkest in infrared to the brightest.
fn some_pixels(strip: [List<Pixel>], left: Int) -> List<Pixel> {
  width = min(tile_size, strip[0].size - left)
  area = width * strip.size
  step = (area / 96) | 1  // An odd step visits every column of a whole tile.
  var pixels =
    List.filled_by(area.ceil_div(step), i => strip[i * step / width][left + i * step % width])
  pixels.sort_by(pixel => pixel[infrared])
  pixels
}

// This is clean unless dirt covers most of the pixels.
fn upper_quartile(pixels: [Pixel]) -> Pixel { pixels[pixels.size * 3 / 4] }

fn Settings.sample(self, pixels: [Pixel], film_tint: Tint) -> Sample {
  var paler = List<Pixel>(), rest = List<Pixel>()
  for pixel in pixels {
    if @is_paler(pixel, film_tint) and not @is_opaque(pixel) {
      paler.push(pixel)
    } else {
      rest.push(pixel)
    }
  }

  has_film = rest.size >= paler.size
  Sample {
    overall: upper_quartile(pixels),
    pale: if paler.is_empty() { none } else { upper_quartile(paler) },
    film: if has_film { upper_quartile(rest) } else { none },
    median: if has_film { rest[rest.size / 2] } else { none },
  }
}

fn Settings.sample_strip(self, strip: [List<Pixel>], film_tint: Tint) -> List<Sample> {
  List.filled_by(strip[0].size.ceil_div(tile_size), column => {
    @sample(some_pixels(strip, column * tile_size), film_tint)
  })
}

// The samples of the strip that's being judged, which is at `row`, with the strips around it.
data Tiles { settings: Settings, strips: List<List<Sample>>, row: Int }

// Returns the film that a tile shows, or none if there's only what could be bare light.
//
// The film's soft edge is colored, but brighter than the film. So where there's brighter light in
// or beside the tile, the dimmest film there stands in for its own.
fn Tiles.own_film(self, column: Int, row: Int) -> Pixel? {
  tile = @strips[row][column]
  own = tile.film else tile.overall
  var dimmest = own, is_by_light = tile.film is none
  for strip in @strips[max(row - 1, 0)..min(row + 2, @strips.size)] {
    for other in strip[max(column - 1, 0)..min(column + 2, strip.size)] {
      if other.pale is some(pale) and @settings.is_beyond_fade(own, pale) { is_by_light = true }
      median = other.median else continue
      if median[infrared] < dimmest[infrared] and not @settings.is_opaque(median) {
        dimmest = median
      }
    }
  }

  if is_by_light and @settings.is_beyond_fade(dimmest, own) { dimmest } else { tile.film }
}

// Returns the film by which each tile of a strip may judge darker ones. A tile with none of its own
// judges nothing, since what stands in for that may be a soft edge.
fn Tiles.judging_films(self, row: Int) -> List<Pixel?> {
  List.filled_by(@strips[row].size, column => {
    if @strips[row][column].film is none { none } else { @own_film(column, row) }
  })
}

// The pixel that stands for a tile's clean film, unless the tile is mostly damage or bare light.
data Candidate {
  pixel: Pixel,
  may_be_bare: Bool,
  is_usual: Bool,  // It's within the threshold of the whole scan's film, or brighter.
}

// `usual` stands for the film of the whole scan so far.
fn Tiles.candidates(self, usual: Pixel) -> List<Candidate> {
  List.filled_by(@strips[@row].size, column => {
    own = @own_film(column, @row)
    pixel = own else @strips[@row][column].overall
    is_usual = @settings.is_within_threshold(pixel, usual)
    Candidate { pixel, may_be_bare: own is none, is_usual }
  })
}
