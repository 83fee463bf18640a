// Helpers for tests that hold a whole picture in memory.
import ./points { Point }
import ./raw { Pixel }

pub type Picture = List<List<Pixel>>

pub fn draw(width: Int, height: Int, pixel_at: fn(Int, Int) -> Pixel) -> Picture {
  List.filled_by(height, y => List.filled_by(width, x => pixel_at(x, y)))
}

// Clean film, which the infrared sees straight through.
pub fn gray(level: Int) -> Pixel { [u16(level), u16(level), u16(level), 50000] }

// Clean film with an orange mask.
pub const negative: Pixel = [20000, 12000, 8000, 42000]

// Lets this share of the light through, in every channel, as dirt does.
pub fn dimmed(pixel: Pixel, share: F64) -> Pixel {
  var result = pixel
  for edit sample in result { sample = u16((F64(sample) * share).to_int_clamped(0, 65535)) }
  result
}

// Puts dirt that lets `share` of the light through on the pixels that `is_covered` picks.
pub fn soiled(picture: Picture, share: F64, is_covered: fn(Int, Int) -> Bool) -> Picture {
  draw(picture[0].size, picture.size, (x, y) => {
    if is_covered(x, y) { dimmed(picture[y][x], share) } else { picture[y][x] }
  })
}

pub fn is_in_disc(x: Int, y: Int, center: Point, radius: Int) -> Bool {
  (x - center.0).pow(2) + (y - center.1).pow(2) <= radius.pow(2)
}

// Returns the (x, y) of the pixels that `is_picked` picks, in reading order.
pub fn places(picture: Picture, is_picked: fn(Int, Int) -> Bool) -> List<Point> {
  var found = List<Point>()
  for y, row in picture {
    for x in 0..row.size {
      if is_picked(x, y) { found.push((x, y)) }
    }
  }

  found
}

pub fn differences(a: Picture, b: Picture) -> List<Point> {
  places(a, (x, y) => a[y][x] != b[y][x])
}
