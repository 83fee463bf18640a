expect header(12, 6) == "P5\n12 6\n2\n"
expect encode([:kept, :left_alone, :filled, :kept]) == [0, 2, 1, 0]

fn is_mask(file: Str) -> Bool { is_whole_mask(file.first_bytes(max_header_bytes), file.size) }

test "a mask is told from other files by its header and its size" {
  expect is_mask("P5\n2 1\n2\n\u{0}\u{2}")
  expect not is_mask(
    each(
      "",
      "P5\n2 1\n2\n\u{0}",
      "P5\n2 1\n2\n\u{0}\u{2}\u{0}",
      "P5\n2 1\n255\n\u{0}\u{2}",
      "P5\n2 1\n255\n",
      "P6\n2 1\n2\n\u{0}\u{2}",
      "P5\n-2 -1\n2\n\u{0}\u{2}",
      "P5\n0 0\n2\n",
      "P5\n9999999999 9999999999\n2\n",
    )
  )
}

test "a mask of any size is known by its first bytes" {
  (width, height) = (each(1, 5760, 1_000_000_000), each(1, 3840, 1_000_000_000))
  text = header(width, height)
  expect is_whole_mask(text.first_bytes(max_header_bytes), text.size + width * height)
}
