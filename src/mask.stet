// The mask, a binary PGM that shows what became of each pixel.
import ./fill { Outcome, Repaired }
import ./listing

pub const black: u8 = 0
pub const gray: u8 = 1
pub const white: u8 = 2

pub fn header(width: Int, height: Int) -> Text { "P5\n{width} {height}\n{white}\n" }

table shade(outcome: Outcome) -> u8 {
  :kept       => black
  :filled     => gray
  :left_alone => white
}

// Whether these bytes are the mask's row for these outcomes. This shares no code with `shade`.
pub spec fn shows(shades: [u8], outcomes: [Outcome]) -> Bool {
  shades.size == outcomes.size and every x, byte in shades {
    byte <= 2
      and (byte == 1) == (outcomes[x] == :filled)
      and (byte == 2) == (outcomes[x] == :left_alone)
  }
}

pub spec fn count(rows: [List<u8>], wanted: u8) -> Int {
  rows.sum(row => row.count(byte => byte == wanted))
}

// Whether the rows show what became of each pixel, and `filled` of their pixels are gray.
pub spec fn is_mask_of(rows: [List<u8>], repaired: [Repaired], filled: Int) -> Bool {
  opaque
  rows.size == repaired.size
    and count(rows, gray) == filled
    and count(rows, white) == listing.count_left_alone(repaired.map(row => row.outcomes))
    and every y, shades in rows { shows(shades, repaired[y].outcomes) }
}

pub fn encode(outcomes: [Outcome]) -> List<u8> {
  claim shows(result, outcomes)

  outcomes.map(shade)
}

// This is enough for a width and a height of ten digits each, which is the most that a scan has.
pub const max_header_bytes = 27

// Returns true if a file of this size, which begins with `start`, has a mask's header and then a
// byte for each pixel.
pub fn is_whole_mask(start: [u8], file_size: Int) -> Bool {
  [_, across, down, ..] = start.words().list() else return false
  (some(width), some(height)) = (across.to_int(), down.to_int()) else return false
  expected = header(width, height)
  width > 0
    and height > 0
    and start.starts_with(expected)
    and width.checked_mul(height) == file_size - expected.size
}

pub proof fn one_more_row(
  rows: [List<u8>],
  repaired: [Repaired],
  filled: Int,
  shades: List<u8>,
  row: Repaired,
) {
  spec newly_filled = row.outcomes.count(outcome => outcome == :filled)

  require shows(shades, row.outcomes)

  claim if is_mask_of(rows, repaired, filled) {
    is_mask_of(rows + [shades], repaired + [row], filled + newly_filled)
  }

  shades_add_up(shades, row.outcomes)
}

proof fn shades_add_up(shades: [u8], outcomes: [Outcome]) {
  require shows(shades, outcomes)
  claim shades.count(byte => byte == gray) == outcomes.count(outcome => outcome == :filled)
  claim shades.count(byte => byte == white) == outcomes.count(outcome => outcome == :left_alone)

  if shades.size > 0 {
    shades_add_up(shades[..shades.size - 1], outcomes[..shades.size - 1])
  }
}

pub proof fn white_is_left_alone(rows: [List<u8>], repaired: [Repaired], filled: Int) {
  claim if is_mask_of(rows, repaired, filled) {
    count(rows, white) == listing.count_left_alone(repaired.map(row => row.outcomes))
  }
}
