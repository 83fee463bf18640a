const counting: [u8] = [1, 2, 3, 4, 5, 6, 7, 8]

expect Format.one_byte.decode(counting) == [[1, 2, 3, 4], [5, 6, 7, 8]]
expect Format.little_endian.decode(counting) == [[0x0201, 0x0403, 0x0605, 0x0807]]
expect Format.big_endian.decode(counting) == [[0x0102, 0x0304, 0x0506, 0x0708]]

test "a row is written as it was read" (format: Format, pieces: List<[u8; 8]>) {
  var bytes = List<u8>()
  for piece in pieces { bytes.extend(piece) }
  expect format.encode(format.decode(bytes)) == bytes
}
