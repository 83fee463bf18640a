// Finds dirt, by comparing each pixel's infrared with that of clean film nearby.
//
// The scan is cut into square tiles, and each has a reference: a pixel that stands for its clean
// film. That's usually one of its own, so that an uneven lamp doesn't look like dirt. A tile in
// the middle of large damage has no clean pixel, and borrows a reference.
import ./raw { Pixel }
import ./spans { Span }

const red = 0
const infrared = 3
const tile_size = 32

// How many strips of tiles are read before the first is judged, so that damage at the very top of
// the scan isn't taken for clean film.
const strips_held = 3

pub data Settings {
  brightest: u16,  // The largest value that a sample can have.
  threshold: F64,  // The share of the infrared that dirt has to block.
  leak: F64,       // The most that dyes darken the infrared, in stops for each stop of red.
}

// Film always lets some infrared through, so this is dirt or the film holder, whatever is near it.
fn Settings.is_opaque(self, pixel: Pixel) -> Bool { pixel[infrared] <= @brightest / 64 }

fn Settings.is_dirty(self, pixel: Pixel, reference: Pixel) -> Bool {
  if @is_opaque(pixel) { return true }
  cutoff = F64(reference[infrared]) * (1.0 - @threshold)
  if F64(pixel[infrared]) >= cutoff { return false }

  // Cyan dye blocks a little infrared, so detail that's much darker in red gets an allowance. Dirt
  // darkens both about equally. The offset keeps a red of zero from excusing anything at all.
  offset = F64(@brightest) / 256.0
  red_share = (F64(pixel[red]) + offset) / (F64(reference[red]) + offset)
  F64(pixel[infrared]) < cutoff * min(red_share, 1.0).pow(@leak)
}

fn is_as_bright(pixel: Pixel, other: Pixel, tolerance: F64) -> Bool {
  F64(pixel[infrared]) >= F64(other[infrared]) * (1.0 - tolerance)
}

// For each infrared value, how many pixels have had it so far, and the latest of them.
type Histogram { counts: List<Int>, examples: List<Pixel>, total: Int = 0 }

fn Histogram.new(brightest: u16) -> Histogram {
  size = Int(brightest) + 1
  Histogram { counts: List.filled(size, 0), examples: List.filled(size, [u16(0); 4]) }
}

fn Histogram.add(edit self, pixel: Pixel) {
  @counts[pixel[infrared]] += 1
  @examples[pixel[infrared]] = pixel
  @total += 1
}

// Returns none if it's empty.
fn Histogram.upper_quartile(self) -> Pixel? {
  var brighter = 0
  for value, count in reverse @counts {
    brighter += count
    if brighter > @total / 4 { return @examples[value] }
  }

  none
}

// Returns the pixel at the upper quartile of a tile's infrared, which is clean unless dirt covers
// most of the tile. About a hundred pixels are enough to find it.
fn tile_quartile(strip: [List<Pixel>], left: Int) -> Pixel {
  width = min(tile_size, strip[0].size - left)
  area = width * strip.size
  step = (area / 96) | 1  // An odd step visits every column of a whole tile.
  var samples =
    List.filled_by(area.ceil_div(step), i => strip[i * step / width][left + i * step % width])
  samples.sort_by(pixel => pixel[infrared])
  samples[samples.size * 3 / 4]
}

// Chooses a reference for each tile of a strip. `film` stands for the whole scan so far, and
// `above` has the references of the strip above, if there's one.
fn choose_references(
  quartiles: [Pixel],
  film: Pixel,
  above: [Pixel],
  threshold: F64,
) -> List<Pixel> {
  // A tile that's much darker than the film may be damaged, or just badly lit. A lamp fades
  // gradually, so the tile is trusted if it's nearly as bright as a trusted neighbor.
  fade = threshold / 3.0
  var is_trusted = List.filled_by(quartiles.size, i => {
    is_as_bright(quartiles[i], film, threshold)
      or (above.get(i) is some(upper) and is_as_bright(quartiles[i], upper, fade))
  })

  for i in 1..quartiles.size {
    if is_trusted[i - 1] and is_as_bright(quartiles[i], quartiles[i - 1], fade) {
      is_trusted[i] = true
    }
  }

  for i in reverse 1..quartiles.size {
    if is_trusted[i] and is_as_bright(quartiles[i - 1], quartiles[i], fade) {
      is_trusted[i - 1] = true
    }
  }

  List.filled_by(quartiles.size, i => if is_trusted[i] {
    quartiles[i]
  } else {
    above.get(i) else film
  })
}

pub data Row { pixels: List<Pixel>, dirt: List<Span> }

pub type Detector {
  settings: Settings,
  film: Histogram,  // Every pixel so far that isn't opaque.
  waiting: List<List<Pixel>> = [],
  references: List<Pixel> = [],  // Those of the strip that was judged last.
}

pub fn Detector.new(settings: Settings) -> Detector {
  Detector { settings, film: Histogram(settings.brightest) }
}

// Takes the scan's next row, and returns any earlier rows that can now be judged.
pub fn Detector.push(edit self, take pixels: List<Pixel>) -> List<Row> {
  for pixel in pixels {
    if not @settings.is_opaque(pixel) { @film.add(pixel) }
  }

  @waiting.push(pixels)
  if @waiting.size == strips_held * tile_size { @judge_strip() } else { [] }
}

// Returns the remaining rows, once the scan has ended.
pub fn Detector.finish(edit self) -> List<Row> {
  var rows = List<Row>()
  while not @waiting.is_empty() { rows.append(@judge_strip()) }
  rows
}

fn Detector.judge_strip(edit self) -> List<Row> {
  later = @waiting.split_off(min(tile_size, @waiting.size))
  strip = replace(edit @waiting, later)
  quartiles =
    List.filled_by(strip[0].size.ceil_div(tile_size), i => tile_quartile(strip, i * tile_size))

  // Until some film has been seen, every pixel is opaque and no reference is needed.
  if @film.upper_quartile() is some(film) {
    @references = choose_references(quartiles, film, @references, @settings.threshold)
  }

  var rows = List<Row>()
  for pixels in take strip {
    dirt = @find_dirt(pixels)
    rows.push(Row { pixels, dirt })
  }

  rows
}

fn Detector.find_dirt(self, pixels: [Pixel]) -> List<Span> {
  if @references.is_empty() { return [Span { start: 0, end: pixels.size }] }

  var dirt = List<Span>()
  for x, pixel in pixels {
    if @settings.is_dirty(pixel, @references[x / tile_size]) {
      spans.add(edit dirt, Span { start: x, end: x + 1 })
    }
  }

  dirt
}
