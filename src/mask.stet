// The mask, a binary PGM that shows what became of each pixel.
import ./fill { Outcome }

pub const black: u8 = 0
pub const gray: u8 = 1
pub const white: u8 = 2

pub fn header(width: Int, height: Int) -> Text { "P5\n{width} {height}\n{white}\n" }

table shade(outcome: Outcome) -> u8 {
  :kept       => black
  :filled     => gray
  :left_alone => white
}

// Whether these bytes are the mask's row for these outcomes. This shares no code with `shade`.
pub spec fn shows(shades: [u8], outcomes: [Outcome]) -> Bool {
  shades.size == outcomes.size and every x, byte in shades {
    byte <= 2
      and (byte == 1) == (outcomes[x] == :filled)
      and (byte == 2) == (outcomes[x] == :left_alone)
  }
}

pub spec fn count(rows: [List<u8>], wanted: u8) -> Int {
  rows.sum(row => row.count(byte => byte == wanted))
}

pub fn encode(outcomes: [Outcome]) -> List<u8> {
  claim shows(result, outcomes)
  claim result.count(byte => byte == gray) == outcomes.count(outcome => outcome == :filled)

  outcomes.map(shade)
}

// This is enough for a width and a height of ten digits each, which is the most that a scan has.
pub const max_header_bytes = 27

// Returns true if a file of this size, which begins with `start`, has a mask's header and then a
// byte for each pixel.
pub fn is_whole_mask(start: [u8], file_size: Int) -> Bool {
  [_, across, down, ..] = start.words().list() else return false
  (some(width), some(height)) = (across.to_int(), down.to_int()) else return false
  expected = header(width, height)
  width > 0
    and height > 0
    and start.starts_with(expected)
    and width.checked_mul(height) == file_size - expected.size
}
