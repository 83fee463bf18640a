// Makes sure that no output lands on the scan, the picture or the mask.
import io
import system { Stdin }
import ./mask
import ./outputs { Destination }

// What a run reads, and where its three outputs go.
pub type Places {
  pub readonly scan: Path?,  // It's none for standard input.
  scan_bytes: Int?,          // It's none without --height.
  is_piped: Bool,
  pub readonly picture: Destination,
  pub readonly list: Destination,
  pub readonly mask: Destination,
}

// Call this before the scan is opened, since a named pipe may be gone by the end of the run.
pub fn Places.new(
  take scan: Path?,
  scan_bytes: Int?,
  take picture: Destination,
  take list: Destination,
  take mask: Destination,
) -> Places {
  Places { is_piped: is_piped(scan), scan, scan_bytes, picture, list, mask }
}

pub type Clash =
  | messages_on_scan
  | on_scan(output: Text)
  | may_be_scan(output: Text)
  | same_place(output: Text, other: Text)
  | both_printed

// Returns none if the message would itself be written into the scan.
pub fn Clash.message(self) -> Text? {
  match self {
    :messages_on_scan => none
    :on_scan(output) => "{output} is the scan itself"
    :may_be_scan(output) =>
      "{output} already exists and could be the piped scan, so remove that file or name the scan"
    :same_place(output, other) => "{output} is the same as {other}"
    :both_printed => "--mask - needs --out FILE, or the picture would go to standard output too"
  }
}

// Returns what a standard stream is redirected to, unless that's a terminal, /dev/null or the like,
// which streams may share.
fn redirection(stream: Path) -> io.Stat? {
  stat = try io.stat(stream)
  if stat.kind is :file | :block_device | :pipe | :socket { stat } else { none }
}

// `stat_file` works without /dev/stdin, but misses a file that's open for writing too.
fn redirected_input() -> io.Stat? {
  if Stdin.stat_file() is :ok(stat) { return stat }
  stat = try redirection("/dev/stdin")

  // What's written to a socket doesn't come back as its input.
  if stat.kind is :socket { none } else { stat }
}

fn scan_stat(scan: Path?) -> io.Stat? {
  if scan is some(path) { io.stat(path) } else { redirected_input() }
}

// Returns none for a standard stream, too.
fn file_stat(output: Destination) -> io.Stat? { io.stat(try output.path()) }

fn output_stat(output: Destination) -> io.Stat? {
  match output {
    :file(path, _) => io.stat(path)
    :stdout => redirection("/dev/stdout")
    :stderr => redirection("/dev/stderr")
    :nowhere => none
  }
}

fn are_same_file(first: io.Stat?, second: io.Stat?) -> Bool {
  first is some(a) and second is some(b) and a.is_same_file(b)
}

// This covers names that don't exist yet, but not a link to one.
fn are_same_name(first: Path?, second: Path?) -> Bool {
  first is some(a) and second is some(b) and io.is_within(a, b) and io.is_within(b, a)
}

fn are_same_place(first: Destination, second: Destination) -> Bool {
  // Names are only compared if there's no file to go by, since a pipe's can't be resolved.
  (a, b) = (output_stat(first), output_stat(second))
  if a is none and b is none {
    are_same_name(first.path(), second.path())
  } else {
    are_same_file(a, b)
  }
}

// Returns true if the scan comes through a pipe or a socket, and so could be from any file. So
// could standard input that the system can't describe.
fn is_piped(scan_path: Path?) -> Bool {
  scan = scan_stat(scan_path) else return scan_path is none
  scan.kind is :pipe | :socket
}

// Fails if there's a clash that shows before anything is written.
pub fn refuse(places: Places) {
  refuse_on_scan(places)
  if places.is_piped { refuse_possible_scan(places, has_contents) }
  refuse_shared_place(places)
}

// A piped scan may only reach the disk during the run, as by `scanner | tee scan | liftdust`. This
// fails if saving would now replace a file that could be it.
pub fn refuse_late_scan(places: Places) {
  if places.is_piped { refuse_possible_scan(places, would_replace_contents) }
}

fn refuse_on_scan(places: Places) {
  // This comes first, since any other failure is reported on standard error.
  scan = scan_stat(places.scan)
  if are_same_file(output_stat(:stderr), scan) { fail Clash.messages_on_scan }

  (stdout, out, list) = (output_stat(:stdout), file_stat(places.picture), file_stat(places.list))
  if are_same_file(stdout, scan) { fail Clash.on_scan("standard output") }
  if are_same_file(out, scan) { fail Clash.on_scan("--out") }
  if are_same_file(list, scan) { fail Clash.on_scan("--list") }
  if are_same_file(file_stat(places.mask), scan) { fail Clash.on_scan("--mask") }
}

// Fails if an output names a file that's at stake, and so could be the piped scan.
fn refuse_possible_scan(places: Places, is_at_stake: fn(Path) -> Bool fails io.Error) {
  for output in [places.picture, places.list] {
    if output is :file(path, option) and is_at_stake(path) { fail Clash.may_be_scan(option) }
  }

  if places.mask is :file(path, option)
      and is_at_stake(path)
      and not is_earlier_mask(path, places.scan_bytes) {
    fail Clash.may_be_scan(option)
  }
}

fn has_contents(path: Path) -> Bool {
  io.stat(path) is some(file) and file.kind is :file and file.size > 0
}

// A file that the shell opened for this run is written in place, so what it holds is the run's own.
fn would_replace_contents(path: Path) -> Bool {
  has_contents(path)
    and not path.display().starts_with("/dev/fd/")
    and not are_same_file(io.stat(path), output_stat(:stdout))
    and not are_same_file(io.stat(path), output_stat(:stderr))
}

// A scan's bytes can spell anything, so a file of just its size doesn't count. Nor is another size
// enough to go by, since a pipe may unpack the scan or strip its header.
fn is_earlier_mask(path: Path, scan_bytes: Int?) -> Bool {
  file = io.open(path)
  size = file.size()
  start = file.read_exact(0, min(size, mask.max_header_bytes)) else return false
  scan_bytes != size and mask.is_whole_mask(start, size)
}

// Fails if anything else would land on the picture, or on the mask.
pub fn refuse_shared_place(places: Places) {
  refuse_text_on(places.picture, places.list)

  if places.mask is :nowhere { return }
  if places.mask is :stdout and places.picture is :stdout { fail Clash.both_printed }
  refuse_text_on(places.mask, places.list)
  if are_same_place(places.mask, places.picture) {
    fail Clash.same_place("--mask", places.picture.name())
  }
}

// Fails if the messages or the list would land on this output.
fn refuse_text_on(output: Destination, list: Destination) {
  for text in [Destination.stderr, list] {
    if are_same_place(text, output) { fail Clash.same_place(text.name(), output.name()) }
  }
}
