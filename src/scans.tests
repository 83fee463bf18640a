// Makes the scans that tests give to the command, and the masks that they expect back. A scan is
// drawn either in letters, by `scan_of`, or as light, by `exposed`.
//
// They're 8-bit scans with every sample under 128. That makes them text, which a test can compare
// with all that the command prints.

// The stain blocks 12% of the infrared. Over the eye it blocks 18%, which makes that dirt.
table pixel_for(letter: u8) -> Str {
  '.'  => "P@0z"                  // Clean skin.
  '#'  => "###!"                  // Dust.
  '~'  => "F8*k"                  // Skin under a stain.
  'e'  => "p`Hd"                  // An eye under that stain.
  'H'  => "\u{1}\u{1}\u{1}\u{3}"  // The holder, which is opaque.
  'h'  => "\u{1}\u{1}\u{1}\u{4}"  // It lets just too much infrared through to be opaque.
  else => panic("no pixel has that letter")
}

// `legend` gives other pixels for some of the letters.
pub fn scan_of(drawing: Str, legend: [(u8, Str)] = []) -> Text {
  var scan = ""
  for letter in drawing.lines().join("").bytes {
    scan.add(legend.first_where(entry => entry.0 == letter)?.1 else pixel_for(letter))
  }

  scan
}

// For a legend. The dust lets a quarter of the light through the film.
pub const orange_film = "xH0|"
pub const orange_dust = "\u{1e}\u{12}\u{c}\u{1f}"

// Red, green, blue and infrared, before they're rounded.
pub type Light = List<F64>

pub fn times(light: Light, share: F64) -> Light { light.map(value => value * share) }

// The owner's cases were made by Python, whose `round` takes a half to the even number. Doing the
// same here gives those cases' scans byte for byte.
fn rounded_to_even(value: F64) -> Int {
  nearest = value.round().to_int_clamped(0, 255)
  if F64(nearest) - value == 0.5 { nearest - nearest % 2 } else { nearest }
}

pub fn exposed(width: Int, height: Int, light_at: fn(Int, Int) -> Light) -> Text {
  var scan = ""
  for i in 0..width * height {
    for value in light_at(i % width, i / width) { scan.push(u8(rounded_to_even(value))) }
  }

  scan
}

// Turns a drawing into a mask, with . for black, + for gray and # for white.
pub fn mask_of(drawing: Str) -> Text {
  lines = drawing.lines()
  shades = lines.join("").replace(".", "\u{0}").replace("+", "\u{1}").replace("#", "\u{2}")
  "P5\n{lines[0].size} {lines.size}\n2\n{shades}"
}
