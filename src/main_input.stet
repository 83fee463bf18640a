// Reads the scan's rows, and refuses a scan of the wrong size.
part of main

// The ways that a scan can differ from what the options say.
type BadScan = empty | partial_row(rows: Int, bytes: Int) | too_few_rows(Int) | too_many_rows

fn BadScan.message(self) -> Text {
  match self {
    :empty => "the scan is empty"
    :partial_row(rows, bytes) =>
      "the scan ends {bytes.with_noun("byte", "bytes")} into row {rows}. Check --width and --bits"
    :too_few_rows(rows) => "the scan has only {rows.with_noun("row", "rows")}, fewer than --height"
    :too_many_rows => "the scan has more rows than --height"
  }
}

spec fn Options.row_bytes(self) -> Int { @width * 4 * @format().sample_bytes }

// Returns the row after the first `rows`, or none if those make a whole scan.
fn read_row(edit scan: io.Reader, options: Options, rows: Int) -> List<Pixel>? {
  claim scan.name == old scan.name and scan.end == old scan.end
  claim if succeeds and result is some(pixels) {
    pixels.size == options.width and scan.position() == (old scan).position() + options.row_bytes()
  }

  claim if succeeds and result is none { rows != 0 and (options.height else rows) <= rows }
  claim if succeeds and result is not none { options.height != rows }
  claim every contents: List<u8> {
    if succeeds and io.holds(scan.name, contents) and is_reading(old scan, contents) {
      is_reading(scan, contents) and match result {
        some(pixels) => is_row_at(pixels, contents, (old scan).position(), options)
        none => (old scan).position() == contents.size
      }
    }
  }

  notice_signal()
  row_bytes = options.width * options.format().pixel_bytes()
  if scan.fill(row_bytes) >= row_bytes {
    if options.height == rows { fail BadScan.too_many_rows }
    pixels = options.format().decode(scan.buffered()[..row_bytes])
    scan.skip(row_bytes)
    return pixels
  }

  if scan.buffered().size > 0 { fail BadScan.partial_row(rows, scan.buffered().size) }
  if rows == 0 { fail BadScan.empty }
  if options.height is some(height) and rows < height { fail BadScan.too_few_rows(rows) }
  none
}

spec fn is_row_at(row: [Pixel], contents: [u8], at: Int, options: Options) -> Bool {
  opaque
  0 <= at <= contents.size - options.row_bytes()
    and options.format().spells(contents[at..at + options.row_bytes()], row)
}

spec fn is_reading(scan: io.Reader, contents: [u8]) -> Bool {
  scan.end == system.no_limit and 0 <= scan.position() <= contents.size
}
