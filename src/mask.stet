// The mask, a binary PGM that shows what became of each pixel.
import ./fill { Outcome }

pub const black: u8 = 0
pub const gray: u8 = 1
pub const white: u8 = 2

pub fn header(width: Int, height: Int) -> Text { "P5\n{width} {height}\n{white}\n" }

pub table shade(outcome: Outcome) -> u8 {
  :kept       => black
  :filled     => gray
  :left_alone => white
}

pub fn encode(outcomes: [Outcome]) -> List<u8> { outcomes.map(outcome => shade(outcome)) }

// This is enough for a width and a height of ten digits each, which is the most that a scan has.
pub const max_header_bytes = 27

// Returns true if a file of this size, which begins with `start`, has a mask's header and then a
// byte for each pixel.
pub fn is_whole_mask(start: [u8], file_size: Int) -> Bool {
  [_, across, down, ..] = start.words().list() else return false
  (some(width), some(height)) = (across.to_int(), down.to_int()) else return false
  expected = header(width, height)
  width > 0
    and height > 0
    and start.starts_with(expected)
    and width.checked_mul(height) == file_size - expected.size
}
