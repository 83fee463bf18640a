// Pixels, and the bytes that a raw scan stores them in.

// Red, green, blue and infrared, in that order.
pub type Pixel = [u16; 4]

pub table Format | sample_bytes: Int | brightest: u16 {
  one_byte       | 1                 | 255
  little_endian  | 2                 | 65535
  big_endian     | 2                 | 65535
}

pub fn Format.pixel_bytes(self) -> Int { 4 * @sample_bytes }

fn Format.load(self, bytes: [u8], index: Int) -> u16 {
  match self {
    :one_byte => bytes[index]
    :little_endian => u16(bytes[2 * index]) + 256 * u16(bytes[2 * index + 1])
    :big_endian => 256 * u16(bytes[2 * index]) + u16(bytes[2 * index + 1])
  }
}

fn Format.store(self, edit bytes: [u8], index: Int, sample: u16) {
  match self {
    :one_byte => bytes[index] = u8(sample)
    :little_endian =>
      (bytes[2 * index], bytes[2 * index + 1]) = (u8(sample % 256), u8(sample / 256))
    :big_endian => (bytes[2 * index], bytes[2 * index + 1]) = (u8(sample / 256), u8(sample % 256))
  }
}

// Whether the bytes stand for just these pixels. This shares no code with `load` or `store`.
pub spec fn Format.spells(self, bytes: [u8], pixels: [Pixel]) -> Bool {
  bytes.size == 4 * pixels.size * @sample_bytes and every i in 0..4 * pixels.size {
    pixels[i / 4][i % 4] == match self {
      :one_byte => Int(bytes[i])
      :little_endian => Int(bytes[2 * i]) + 256 * bytes[2 * i + 1]
      :big_endian => 256 * Int(bytes[2 * i]) + bytes[2 * i + 1]
    }
  }
}

pub fn Format.decode(self, bytes: [u8]) -> List<Pixel> {
  require bytes.size % @pixel_bytes() == 0
  claim result.size * @pixel_bytes() == bytes.size
  claim every index in 0..4 * result.size { @load(bytes, index) == result[index / 4][index % 4] }
  claim @spells(bytes, result)

  List.filled_by(bytes.size / @pixel_bytes(), x => [
    @load(bytes, 4 * x),
    @load(bytes, 4 * x + 1),
    @load(bytes, 4 * x + 2),
    @load(bytes, 4 * x + 3),
  ])
}

pub fn Format.encode(self, pixels: [Pixel]) -> List<u8> {
  claim result.size == pixels.size * @pixel_bytes()
  claim every index in 0..4 * pixels.size { @load(result, index) == pixels[index / 4][index % 4] }
  claim @spells(result, pixels)

  var bytes = List.filled(pixels.size * @pixel_bytes(), u8(0))
  for index in 0..4 * pixels.size { @store(edit bytes, index, pixels[index / 4][index % 4]) }

  bytes
}

// A sample has only one spelling. With the claims on decode and encode, this means that a sample
// that wasn't changed is written with the bytes that it was read from.
pub proof fn same_sample_has_same_bytes(format: Format, before: [u8], after: [u8], at: Size) {
  require before.size == after.size, before.size % format.pixel_bytes() == 0, at < before.size
  require format.load(before, at / format.sample_bytes)
    == format.load(after, at / format.sample_bytes)
  claim before[at] == after[at]
}
