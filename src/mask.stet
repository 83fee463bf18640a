// The mask, a binary PGM that shows what became of each pixel.
import ./fill { Outcome }

pub const black: u8 = 0
pub const gray: u8 = 1
pub const white: u8 = 2

pub fn header(width: Int, height: Int) -> Text { "P5\n{width} {height}\n{white}\n" }

pub table shade(outcome: Outcome) -> u8 {
  :kept       => black
  :filled     => gray
  :left_alone => white
}

pub fn encode(outcomes: [Outcome]) -> List<u8> { outcomes.map(outcome => shade(outcome)) }
