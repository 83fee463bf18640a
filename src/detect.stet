// Finds dirt and stains, by comparing each pixel's infrared with that of clean film nearby.
//
// The scan is cut into square tiles, and is judged a strip of tiles at a time. Each tile needs a
// pixel that stands for its clean film. That's usually one of its own, so that an uneven lamp
// doesn't look like dirt. A strip goes through five stages, each of which has a file:
//
// 1. detect_samples: A `Sample` sums up each tile, and gives a `Candidate` for its film.
// 2. detect_leads: A `Lead` has the nearest candidate that's trusted, since a tile in the middle of
//    damage or bare light has to borrow its film.
// 3. detect_steps: Where the infrared drops in one step, the brighter side's film takes over.
// 4. detect_grades: That film goes in the tile's `Reference`, which gives each pixel a `Grade`.
// 5. detect_stains: In a `Window` of graded cells, stains spread and detail is spared.
//
// Then `find_soil` gathers each row's dirt and stains into spans.
//
// All the film would fall short of any bare light beside it. Infrared alone can't tell that light
// from clean film beside wide damage, so it's known by its lack of color. That's its `Tint`.
part detect_grades, detect_leads, detect_samples, detect_stains, detect_steps

import ./raw { Pixel }
import ./soiling { Soil }
import ./spans { Span }

const red = 0
const infrared = 3
const tile_size = 32

// How many rows film is learned from before the first is judged, so that damage at the very top of
// the scan isn't taken for clean film.
const learning_rows = 3 * tile_size

pub data Settings {
  brightest: u16,  // The largest value that a sample can have.
  threshold: F64,  // The percentage of the infrared that dirt has to block.
  leak: F64,       // The most that dyes darken the infrared, in stops for each stop of red.
}

// Film always lets some infrared through, so this is dirt or the film holder, whatever is near it.
pub fn Settings.is_opaque(self, pixel: Pixel) -> Bool { @is_opaque_level(pixel[infrared]) }

fn Settings.is_opaque_level(self, level: u16) -> Bool { level <= @brightest / 64 }

// Whether this is under 1/64 of full infrared. It shares no code with `is_opaque`.
spec fn is_opaque_at(level: u16, settings: Settings) -> Bool {
  64 * Int(level) <= settings.brightest
}

// Whether `level` falls short of `other` by no more than this percentage.
fn is_as_bright(level: u16, other: u16, within_percent: F64) -> Bool {
  100.0 * F64(level) >= (100.0 - within_percent) * F64(other)
}

// Whether `level` is too close to `other` for a stain, or is brighter.
fn Settings.is_level(self, level: u16, other: u16) -> Bool {
  is_as_bright(level, other, @threshold / 2.0)
}

// Whether a pixel's infrared is too close to the other's for dirt, or is brighter.
fn Settings.is_within_threshold(self, pixel: Pixel, other: Pixel) -> Bool {
  is_as_bright(pixel[infrared], other[infrared], @threshold)
}

// The percentage by which an uneven lamp may fade from one tile to the next.
fn Settings.fade(self) -> F64 { @threshold / 3.0 }

// Whether a pixel has less infrared than one in the next tile, by more than the lamp explains.
fn Settings.is_beyond_fade(self, pixel: Pixel, other: Pixel) -> Bool {
  not is_as_bright(pixel[infrared], other[infrared], @fade())
}

// Returns true if more than this percentage of the infrared is missing, beyond what dyes explain.
fn Settings.is_darker(self, pixel: Pixel, film: Pixel, percent: F64) -> Bool {
  // These are exact for a whole or half percentage, so rounding doesn't decide a tie.
  (level, cutoff) = (100.0 * F64(pixel[infrared]), (100.0 - percent) * F64(film[infrared]))
  level < cutoff and level < cutoff * @dye_allowance(pixel, film)
}

// Cyan dye blocks a little infrared, so detail that's much darker in red gets an allowance. Dirt
// darkens both about equally. Returns the least share of the infrared that the dyes could leave.
fn Settings.dye_allowance(self, pixel: Pixel, film: Pixel) -> F64 {
  offset = F64(@brightest) / 256.0  // This keeps a red of zero from excusing anything at all.
  red_share = (F64(pixel[red]) + offset) / (F64(film[red]) + offset)
  min(red_share, 1.0).pow(@leak)
}

// From the most like film to the most like bare light. Dyes block far more color than infrared,
// while dirt and a dim lamp take about as much of each, and so don't make a pale pixel look dyed.
type Tint = dyed | pale | glaring

fn Settings.tint(self, pixel: Pixel) -> Tint {
  dimmest = Int(min(pixel[0], min(pixel[1], pixel[2])))
  if 20 * dimmest >= 19 * Int(@brightest) { return :glaring }
  if 5 * dimmest >= 4 * Int(pixel[infrared]) { :pale } else { :dyed }
}

fn Settings.is_paler(self, pixel: Pixel, tint: Tint) -> Bool { Int(@tint(pixel)) > Int(tint) }

// For each infrared value, how many pixels have had it so far, and the latest of them.
type Histogram { counts: List<Int>, examples: List<Pixel>, total: Int = 0 }

fn Histogram.new(brightest: u16) -> Histogram {
  size = Int(brightest) + 1
  Histogram { counts: List.filled(size, 0), examples: List.filled(size, [u16(0); 4]) }
}

fn Histogram.add(edit self, pixel: Pixel) {
  @counts[pixel[infrared]] += 1
  @examples[pixel[infrared]] = pixel
  @total += 1
}

fn Histogram.add_row(edit self, pixels: [Pixel], settings: Settings, film_tint: Tint) {
  for pixel in pixels {
    if not settings.is_opaque(pixel) and not settings.is_paler(pixel, film_tint) { @add(pixel) }
  }
}

// Returns none if it's empty.
fn Histogram.upper_quartile(self) -> Pixel? {
  var brighter = 0
  for value, count in reverse @counts {
    brighter += count
    if brighter > @total / 4 { return @examples[value] }
  }

  none
}

pub data Row { pixels: List<Pixel>, soil: Soil }

// Only a pixel that was graded dirty has ended as dirt.
spec fn Row.has_only_graded_dirt(self, references: [Reference], settings: Settings) -> Bool {
  every x: Int {
    if spans.has_column(@soil.dirt, x) {
      0 <= x < @pixels.size and first_grade(@pixels[x], x, references, settings) == :dirty
    }
  }
}

// Every opaque pixel has ended as dirt.
spec fn Row.has_all_opaque_dirt(self, settings: Settings) -> Bool {
  every x, pixel in @pixels {
    if is_opaque_at(pixel[infrared], settings) { spans.has_column(@soil.dirt, x) }
  }
}

// What the tiles of the strips that have been judged pass on to the next.
data Above {
  samples: List<List<Sample>> = [],  // The last strip's, if there's one.
  leads: List<Lead?> = [],           // The last strip's.
  films: List<List<Pixel?>> = [],    // The judging films of the last few strips.
}

fn Above.add_strip(edit self, tiles: Tiles, take leads: List<Lead?>, strips_to_keep: Int) {
  @samples = [tiles.strips[tiles.row]]
  @leads = leads
  @films.push(tiles.judging_films(tiles.row))
  if @films.size > strips_to_keep { @films.remove(0) }
}

pub type Detector {
  settings: Settings,
  max_width: Size,
  wide_tiles: Int,  // Damage that darkens this many tiles in a row is too wide to fill.
  film_tint: Tint = :glaring,  // A pixel that's paler than this may be bare light.
  histogram: Histogram,  // The pixels since that was last changed, unless they're paler or opaque.
  waiting: List<List<Pixel>> = [],
  above: Above = Above {},
  cells_above: List<List<Cell>> = [],  // The last strip's pixels, as they were judged.
  pub readonly scan: ProofOnly<List<List<Pixel>>> = proof_only([]),  // Every row that came in.
  pub readonly judged: ProofOnly<List<Row>> = proof_only([]),  // Every row that went out.
}
  // Rows go out unchanged and in order, and the rest are still waiting.
  claim @scan.size == @judged.size + @waiting.size
  claim every y, row in @judged { row.pixels == @scan[y] }
  claim every i, pixels in @waiting { pixels == @scan[@judged.size + i] }
  claim every row in @judged { row.has_all_opaque_dirt(@settings) }

pub fn Detector.new(settings: Settings, max_width: Size) -> Detector {
  claim result.scan.is_empty() and result.judged.is_empty()

  // The tile beside a step may be up to a quarter clean, and its samples may miss a little more.
  wide_tiles = (max_width + tile_size / 3) / tile_size + 1
  Detector { settings, max_width, wide_tiles, histogram: Histogram(settings.brightest) }
}

// Takes the scan's next row, and returns any earlier rows that can now be judged.
pub fn Detector.push(edit self, take pixels: List<Pixel>) -> List<Row> {
  claim @scan == old @scan + [old pixels] and @judged == old @judged + result

  @histogram.add_row(pixels, @settings, @film_tint)
  @scan = proof_only(@scan + [pixels])
  @waiting.push(pixels)

  // A step's judge is up to `wide_tiles` strips below, and the light by its soft edge one more.
  // That's never fewer than `learning_rows`.
  if @waiting.size == (2 + @wide_tiles) * tile_size { @judge_strip() } else { [] }
}

// Returns the remaining rows, once the scan has ended.
pub fn Detector.finish(edit self) -> List<Row> {
  claim @scan == old @scan and @judged == old @judged + result and @judged.size == @scan.size

  var rows = List<Row>()
  while not @waiting.is_empty() { rows.append(@judge_strip()) }
  rows
}

// Returns true if an eighth of the lit pixels in the next rows could be film that's no paler than
// `tint`. That's more than dust covers. Film passes over a third of the infrared that reaches it.
fn Detector.shows_film(self, tint: Tint) -> Bool {
  light = @histogram.upper_quartile() else return false
  rows = @waiting.first_items(learning_rows)
  lit = rows.sum(row => row.count(pixel => not @settings.is_opaque(pixel)))
  tinted = rows.sum(row => row.count(pixel => {
    not @settings.is_opaque(pixel)
      and pixel[infrared] > light[infrared] / 3
      and not @settings.is_paler(pixel, tint)
  }))

  8 * tinted > lit
}

// If what's waiting looks more like film than what came before, starts learning afresh from it.
fn Detector.notice_film(edit self) {
  tint = Tint.all[..Int(@film_tint)].first_where(tint => @shows_film(tint)) else return
  @film_tint = tint
  @histogram = Histogram(@settings.brightest)
  for pixels in @waiting { @histogram.add_row(pixels, @settings, tint) }
  @above = Above {}
}

// Samples all the strips that are waiting, of which the first is to be judged.
fn Detector.sample_tiles(self) -> Tiles {
  waiting = @waiting.chunks(tile_size).map(strip => @settings.sample_strip(strip, @film_tint))
  Tiles { settings: @settings, strips: @above.samples + waiting, row: @above.samples.size }
}

// Returns a reference for each tile of the strip, given the trusted film that's nearest to each.
fn Detector.references(self, tiles: Tiles, nearest: [Pixel]) -> List<Reference> {
  count = min(1 + @wide_tiles, tiles.strips.size - tiles.row)
  shown = @above.films + List.filled_by(count, y => tiles.judging_films(tiles.row + y))
  films = @settings.across_steps(nearest, shown, @above.films.size, @wide_tiles)
  samples = tiles.strips[tiles.row]
  List.filled_by(films.size, x => @settings.reference(films[x], samples[x], @film_tint))
}

// Returns the strip's leads and references. Until some film has been seen, every pixel is opaque,
// and there are none of either.
fn Detector.choose_film(self, tiles: Tiles) -> (List<Lead?>, List<Reference>) {
  usual = @histogram.upper_quartile() else return ([], [])
  leads = @settings.choose_leads(tiles.candidates(usual), usual, @above.leads)
  (leads, @references(tiles, leads.map(lead => lead?.lit_film() else usual)))
}

// Takes the first strip that's waiting through all the stages.
fn Detector.judge_strip(edit self) -> List<Row> {
  claim @scan == old @scan and @judged == old @judged + result

  @notice_film()
  tiles = @sample_tiles()
  (leads, references) = @choose_film(tiles)
  @above.add_strip(tiles, leads, @wide_tiles)
  @judge_by(references)
}

// Judges the pixels of the first strip that's waiting, and returns its rows.
fn Detector.judge_by(edit self, references: [Reference]) -> List<Row> {
  claim @scan == old @scan and @judged == old @judged + result
  claim every row in result {
    row.has_only_graded_dirt(references, @settings) and row.has_all_opaque_dirt(@settings)
  }

  height = min(tile_size, @waiting.size)
  var window =
    graded_window(replace(edit @cells_above, []), @waiting, height, references, @settings)
  window.spread_stains()
  window.spare_detail(@max_width)
  @cells_above = window.into_strip()

  later = @waiting.split_off(height)
  rows = judge_rows(replace(edit @waiting, later), @cells_above)
  @judged = proof_only(@judged + rows)
  rows
}

fn judge_rows(take strip: List<List<Pixel>>, cells: [List<Cell>]) -> List<Row> {
  claim result.size == (old strip).size and every i, row in result { row.pixels == (old strip)[i] }
  claim every i, row in result { is_soil_of(row.soil, cells[i]) }

  var rows = List<Row>()
  for pixels in take strip { rows.push(Row { pixels, soil: find_soil(cells[rows.size]) }) }
  rows
}

// The spans have just the pixels that were judged to be dirty, or to be stained.
spec fn is_soil_of(soil: Soil, cells: [Cell]) -> Bool {
  every x: Int {
    spans.has_column(soil.dirt, x) == (0 <= x < cells.size and cells[x].grade == :dirty)
      and spans.has_column(soil.stains, x) == (0 <= x < cells.size and cells[x].is_in_stain())
  }
}

fn find_soil(cells: [Cell]) -> Soil {
  claim is_soil_of(result, cells)

  var dirt = List<Span>(), stains = List<Span>()
  for x, cell in cells {
    column = Span { start: x, end: x + 1 }
    if cell.grade == :dirty { spans.add(edit dirt, column) }
    if cell.is_in_stain() { spans.add(edit stains, column) }
  }

  Soil(dirt, stains)
}
