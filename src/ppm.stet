// Binary PPM, which photo editors open and which can be written a row at a time.
import ./raw { Format, Pixel }

pub fn header(scan_format: Format, width: Int, height: Int) -> Text {
  "P6\n{width} {height}\n{scan_format.brightest}\n"
}

// Leaves out the infrared. PPM always has a sample's high byte first.
pub fn encode(scan_format: Format, pixels: [Pixel]) -> List<u8> {
  var bytes = List<u8>()
  for pixel in pixels {
    for sample in pixel[..3] {
      if scan_format == :one_byte { bytes.push(u8(sample)) } else { bytes.put_be16(sample) }
    }
  }

  bytes
}
