// Stage 4: grades each pixel by itself, against the film that was chosen for its tile.
part of detect

// What a tile's pixels are judged by. Pale pixels that are only as much brighter than the film as
// its dyes explain may be clearer film or bare light, so they never judge the colored ones.
data Reference { film: Pixel, film_tint: Tint, pale: Pixel? }

fn Reference.film_for(self, pixel: Pixel, settings: Settings) -> Pixel {
  pale = @pale else return @film

  // A pale pixel that's about as bright as the film may be film beside bare light.
  is_level = settings.is_level(pixel[infrared], @film[infrared])
  if is_level or not settings.is_paler(pixel, @film_tint) { @film } else { pale }
}

fn Settings.reference(self, film: Pixel, sample: Sample, film_tint: Tint) -> Reference {
  alone = Reference { film, film_tint, pale: none }
  pale = sample.pale else return alone
  could_be_film = pale[infrared] > film[infrared] and not @is_darker(film, pale, @fade())
  if could_be_film { Reference { ..alone, pale } } else { alone }
}

// The three that aren't soiled come first, which makes the test for them quicker.
type Grade =
  | clean
  | shaded  // It would be stained, but for its dyes.
  | detail  // It was graded dirty, and then `spare_detail` found it to be part of the picture.
  | stained
  | dirty

fn Settings.grade(self, pixel: Pixel, film: Pixel) -> Grade {
  if @is_opaque(pixel) { return :dirty }
  if @is_level(pixel[infrared], film[infrared]) { return :clean }
  if not @is_darker(pixel, film, @threshold / 2.0) { return :shaded }
  if @is_darker(pixel, film, @threshold) { :dirty } else { :stained }
}

data Cell {
  infrared: u16,
  grade: Grade,
  stain: u16 = 0,  // The infrared of the dirt whose stain has spread here, if any has.
}

fn Cell.is_in_stain(self) -> Bool { @grade is :stained | :dirty or @stain > 0 }

// The grade that the pixel in column x starts with. With no references, no film has been seen yet,
// and every pixel is dirt.
spec fn first_grade(pixel: Pixel, x: Int, references: [Reference], settings: Settings) -> Grade {
  reference = references.get(x / tile_size) else return :dirty
  settings.grade(pixel, reference.film_for(pixel, settings))
}

spec fn are_graded(
  cells: [Cell],
  pixels: [Pixel],
  references: [Reference],
  settings: Settings,
) -> Bool {
  cells.size == pixels.size and every x, cell in cells {
    cell.infrared == pixels[x][infrared]
      and cell.grade == first_grade(pixels[x], x, references, settings)
  }
}

fn grade_row(pixels: [Pixel], references: [Reference], settings: Settings) -> List<Cell> {
  claim are_graded(result, pixels, references, settings)

  var cells = pixels.map(pixel => Cell { infrared: pixel[infrared], grade: :dirty })
  for x in 0..min(pixels.size, references.size * tile_size) {
    reference = references[x / tile_size]

    // Nearly every pixel is as bright as its film, and this saves choosing what to judge it by.
    is_plain = settings.is_level(pixels[x][infrared], reference.film[infrared])
      and not settings.is_opaque(pixels[x])
    cells[x].grade = if is_plain {
      :clean
    } else {
      settings.grade(pixels[x], reference.film_for(pixels[x], settings))
    }
  }

  cells
}
