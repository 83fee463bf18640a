// The command: reads the options, opens the files and reports how it went.
part main_input, main_restore

import cli
import exec
import io
import sockets { Signals }
import system
import tasks
import ./clashes { Clash, Places }
import ./damage { Area }
import ./detect
import ./fill { Repaired }
import ./filter { Filter }
import ./listing { Lister }
import ./mask
import ./outputs { Destination }
import ./ppm
import ./raw { Format, Pixel }
import ./trace

// Nothing is saved or printed to a place that wasn't checked against the scan that's read.
claim never uses files except [files.read, io.save_or_print, exec.Exec.open_stream]

claim before io.save_or_print(path, _) { was_checked(path) }
claim before exec.Exec.open_stream(path, _) { was_checked(path) }

// As for `io.save_or_print`, a path that's none is standard output.
spec fn leads_to(output: Destination, path: Path?) -> Bool {
  match output {
    :file(named, _) => path == named
    :stdout => path is none
    :stderr | :nowhere => false
  }
}

spec fn was_checked(path: Path?) -> Bool {
  any clashes.refuse(places) returned _ {
    (leads_to(places.picture, path) or leads_to(places.list, path) or leads_to(places.mask, path))
      and any io.reader_or_stdin(scan) returned _ { scan == places.scan }
  }
}

// Lifts dust and scratches from a raw film scan, whose pixels are red, green, blue and infrared.
data Options {
  scan: cli.FileOrDash?,  // the scan, or standard input if there's none
  out: cli.FileOrDash?,  // where to save the result, in place of standard output
  list: cli.File?,  // where to list the damage that's left, in place of standard error
  mask: cli.FileOrDash?,  // where to save a PGM picture of what was filled and what was left alone
  width: Length,  // pixels in each row
  height: Length?,  // rows in the scan, so that missing rows are noticed
  bits: Bits = 16,  // bits in each sample, 8 or 16
  big_endian: Bool,  // 16-bit samples have their high byte first
  ppm: Bool,  // write a PPM picture without the infrared, in place of raw rows
  max_width: trace.MaxWidth = 16,  // leave a flaw alone if it's wider than this many pixels
  margin: trace.Margin = 2,  // also fill this many pixels around dirt
  threshold: Threshold = 15,  // the percentage of the infrared that dirt has to block
  leak: Leak = 10,  // how strongly the picture may show in the infrared, as a percentage
  // leave a wide flaw's thin parts alone from this many rows above it
  look_ahead: trace.LookAhead = 64,
  split: Bool,  // fill scratches that run into wide damage or the holder, and list the holder apart
}
  where not ppm or height is not none, "--ppm needs --height",
    mask is none or height is not none, "--mask needs --height"

type Length = Int where 1 <= it <= 1_000_000_000
type Bits = Int where it == 8 or it == 16, "has to be 8 or 16"
type Threshold = Int where 1 <= it <= 99
type Leak = Int where 0 <= it <= 50

Options is cli.Cli {
  scan as "SCAN",
  out as "-o --out FILE",
  list as "--list FILE",
  mask as "--mask FILE",
  width as "-w --width"
}

fn Options.format(self) -> Format {
  if @bits == 8 { :one_byte } else if @big_endian { :big_endian } else { :little_endian }
}

fn Options.scan_bytes(self) -> Int? { @width * (try @height) * @format().pixel_bytes() }

fn Options.header(self) -> Text {
  if @ppm and @height is some(height) { ppm.header(@format(), @width, height) } else { "" }
}

fn Options.encode(self, pixels: [Pixel]) -> List<u8> {
  if @ppm { ppm.encode(@format(), pixels) } else { @format().encode(pixels) }
}

// `-` stands for standard output.
fn file_or_stdout(file: cli.FileOrDash, option: Str) -> Destination {
  if file.path() is some(path) { :file(path, option) } else { :stdout }
}

fn Options.places(self) -> Places {
  Places(
    @scan?.path(),
    @scan_bytes(),
    picture: if @out is some(file) { file_or_stdout(file, "--out") } else { :stdout },
    list: if @list is some(file) { :file(file.path(), "--list") } else { :stderr },
    mask: if @mask is some(file) { file_or_stdout(file, "--mask") } else { :nowhere },
  )
}

fn Options.tracing(self) -> trace.Settings {
  trace.Settings { max_width: @max_width, margin: @margin, look_ahead: @look_ahead, split: @split }
}

fn Options.detection(self) -> detect.Settings {
  detect.Settings {
    brightest: @format().brightest,
    threshold: F64(@threshold),
    leak: F64(@leak) / 100.0,
  }
}

fn Options.filter(self) -> Filter { Filter(@detection(), @tracing()) }
fn Options.lister(self) -> Lister { Lister(@detection(), @tracing()) }

data Stopped {}

// A signal only cancels the run at a wait, and work on files may not have one.
fn notice_signal() {
  if not tasks.yield_now() { fail Stopped {} }
}

fn run(options: Options) -> Totals {
  // A scan that `restore` refuses never passes for a whole one.
  claim if succeeds { restore returned _ and restore never failed }

  places = options.places()
  clashes.refuse(places)

  // The list and the mask are saved first, so that a new picture never appears without them.
  var scan = io.reader_or_stdin(places.scan), totals = Totals {}
  outputs.write_to(places.picture, write => {
    totals = restore_and_save_mask(edit scan, options, places, write)
  })

  totals
}

// Each output is opened by a function of its own, since nesting them in one makes it slow to prove.
fn restore_and_save_mask(
  edit scan: io.Reader,
  options: Options,
  places: Places,
  write: fn([u8]) fails io.Error,
) -> Totals {
  claim if succeeds { restore returned _ and restore never failed }

  var totals = Totals {}
  outputs.write_to(places.mask, write_mask => {
    totals = restore_and_save_list(edit scan, options, places, write, write_mask)
  })

  // Now that the mask exists, a link or a second spelling may turn out to lead to it.
  if places.mask is not :nowhere { clashes.refuse_shared_place(places) }

  totals
}

fn restore_and_save_list(
  edit scan: io.Reader,
  options: Options,
  places: Places,
  write: fn([u8]) fails io.Error,
  write_mask: fn([u8]) fails io.Error,
) -> Totals {
  claim if succeeds { restore returned _ and restore never failed }

  var totals = Totals {}
  outputs.write_to(places.list, list => {
    totals = restore(edit scan, options, write, list, write_mask).output.totals
    notice_signal()
    clashes.refuse_late_scan(places)
  })

  // Now that the list exists, a link or a second spelling may turn out to lead to it.
  clashes.refuse_shared_place(places)
  totals
}

fn report(exit_code: u8, message: Str) -> u8 {
  claim result == exit_code

  io.report(exit_code, "liftdust: {system.unquoted_line(message)}")
}

// Once `until_signal` has caught a signal and failed, any code but 0 ends the program by that
// signal.
const stopped_code: u8 = 2

// A run whose reader has gone ends by SIGPIPE, as other filters do. A shell shows that as 128 plus
// the signal's number, which is 13, so main returns the same.
const reader_gone_code: u8 = 128 + 13

// When this runs out, the program ends and leaves its unfinished files. Under a high --max-width,
// the last rows can take minutes.
const time_to_stop = 1h

fn report_io_error(problem: io.Error) -> u8 {
  if problem.reason is :canceled { return stopped_code }
  if not outputs.is_reader_gone(problem) { return report(2, "{problem}") }
  Signals.exit_with_signal(:pipe)
  reader_gone_code
}

fn main() -> u8 {
  // A run that fails never exits as if it had succeeded.
  claim if run failed _ { result != 0 }

  options = cli.read<Options>("liftdust") catch e { return cli.report(e) }
  (totals, signal) = sockets.until_signal(
    [:int, :term, :hup],
    time_to_stop,
    () => run(options),
  ) catch e {
    return match e {
      BadScan(problem) => report(1, problem.message())
      Clash(clash) => if clash.message() is some(message) { report(2, message) } else { 2 }
      io.Error(problem) => report_io_error(problem)
      Stopped(_) => stopped_code
    }
  }

  if signal is some(received) { Signals.exit_with_signal(received) }
  report(0, totals.summary())
}
