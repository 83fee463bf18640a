// The command: reads the options, and moves rows from the scan to the output.
import cli
import io
import system
import ./detect
import ./filter { Filter }
import ./raw { Format }
import ./trace

// Lifts dust and scratches from a raw film scan, whose pixels are red, green, blue and infrared.
data Options {
  scan: cli.FileOrDash?,  // the scan, or standard input if there's none
  out: cli.FileOrDash?,  // where to save the result, in place of standard output
  width: Length,  // pixels in each row
  height: Length?,  // rows in the scan, so that missing rows are noticed
  bits: Bits = 16,  // bits in each sample, 8 or 16
  big_endian: Bool,  // 16-bit samples have their high byte first
  max_width: trace.MaxWidth = 16,  // leave a flaw alone if it's wider than this many pixels
  margin: trace.Margin = 2,  // also fill this many pixels around dirt
  threshold: Threshold = 15,  // the percentage of the infrared that dirt has to block
  leak: Leak = 10,  // how strongly the picture may show in the infrared, as a percentage
  // leave a wide flaw's thin parts alone from this many rows above it
  look_ahead: trace.LookAhead = 64,
}

type Length = Int where 1 <= it <= 1_000_000_000
type Bits = Int where it == 8 or it == 16, "has to be 8 or 16"
type Threshold = Int where 1 <= it <= 99
type Leak = Int where 0 <= it <= 50

Options is cli.Cli {
  scan as "SCAN", out as "-o --out FILE", width as "-w --width"
}

fn Options.format(self) -> Format {
  if @bits == 8 { :one_byte } else if @big_endian { :big_endian } else { :little_endian }
}

fn Options.filter(self) -> Filter {
  Filter(
    detect.Settings {
      brightest: @format().brightest,
      threshold: F64(@threshold) / 100.0,
      leak: F64(@leak) / 100.0,
    },
    trace.Settings { max_width: @max_width, margin: @margin, look_ahead: @look_ahead },
  )
}

// The ways that a scan can differ from what the options say.
type BadScan = empty | partial_row(rows: Int, bytes: Int) | too_few_rows(Int) | too_many_rows

fn BadScan.message(self) -> Text {
  match self {
    :empty => "the scan is empty"
    :partial_row(rows, bytes) =>
      "the scan ends {bytes.with_noun("byte", "bytes")} into row {rows}. Check --width and --bits"
    :too_few_rows(rows) => "the scan has only {rows.with_noun("row", "rows")}, fewer than --height"
    :too_many_rows => "the scan has more rows than --height"
  }
}

// Passes each row's bytes to `handle`, and fails unless they make a whole scan.
fn each_row<E>(edit scan: io.Reader, options: Options, handle: fn([u8]) fails E) {
  row_bytes = options.width * options.format().pixel_bytes()
  var rows = 0
  while scan.fill(row_bytes) >= row_bytes {
    if options.height == rows { fail BadScan.too_many_rows }
    handle(scan.buffered()[..row_bytes])
    scan.skip(row_bytes)
    rows += 1
  }

  if scan.buffered().size > 0 { fail BadScan.partial_row(rows, scan.buffered().size) }
  if rows == 0 { fail BadScan.empty }
  if options.height is some(height) and rows < height { fail BadScan.too_few_rows(rows) }
}

fn restore(edit scan: io.Reader, options: Options, write: fn([u8]) fails io.Error) {
  format = options.format()
  var filter = options.filter()
  each_row(edit scan, options, bytes => {
    for row in filter.push(format.decode(bytes)) { write(format.encode(row.pixels)) }
  })

  for row in filter.finish() { write(format.encode(row.pixels)) }
}

type SameFile { message: Text }

fn are_same_file(first: Path?, second: Path?) -> Bool {
  first is some(a) and second is some(b) and io.is_same_file(a, b)
}

fn run(options: Options) {
  scan_path = options.scan?.path()
  out_path = options.out?.path()
  if are_same_file(scan_path, out_path) { fail SameFile { message: "--out is the scan itself" } }

  var scan = io.reader_or_stdin(scan_path)
  io.save_or_print(out_path, write => restore(edit scan, options, write))
}

fn report(exit_code: u8, message: Str) -> u8 {
  io.report(exit_code, "liftdust: {system.unquoted_line(message)}")
}

fn main() -> u8 {
  options = cli.read<Options>("liftdust") catch e { return cli.report(e) }
  run(options) catch e {
    return match e {
      BadScan(problem) => report(1, problem.message())
      SameFile(clash) => report(2, clash.message)
      io.Error(problem) => report(2, "{problem}")
    }
  }

  0
}
