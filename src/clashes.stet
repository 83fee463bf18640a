// Makes sure that no output lands on the scan, or on the picture.
import io
import system { Stdin }

pub type Clash =
  | messages_on_scan
  | on_scan(output: Text)
  | may_be_scan(output: Text)
  | on_picture(output: Text, picture: Text)

// Returns none if the message would itself be written into the scan.
pub fn Clash.message(self) -> Text? {
  match self {
    :messages_on_scan => none
    :on_scan(output) => "{output} is the scan itself"
    :may_be_scan(output) =>
      "{output} already exists and could be the piped scan, so remove that file or name the scan"
    :on_picture(output, picture) => "{output} is the same as {picture}"
  }
}

// Returns what a standard stream is redirected to, unless that's a terminal, /dev/null or the like,
// which streams may share.
fn redirection(stream: Path) -> io.Stat? {
  stat = try io.stat(stream)
  if stat.kind is :file | :block_device | :pipe | :socket { stat } else { none }
}

// `stat_file` works without /dev/stdin, but misses a file that's open for writing too.
fn redirected_input() -> io.Stat? {
  if Stdin.stat_file() is :ok(stat) { return stat }
  stat = try redirection("/dev/stdin")

  // What's written to a socket doesn't come back as its input.
  if stat.kind is :socket { none } else { stat }
}

fn stat_of(path: Path?) -> io.Stat? { io.stat(try path) }

fn scan_stat(path: Path?) -> io.Stat? {
  if path is none { redirected_input() } else { stat_of(path) }
}

fn are_same_file(first: io.Stat?, second: io.Stat?) -> Bool {
  first is some(a) and second is some(b) and a.is_same_file(b)
}

// This covers names that don't exist yet, but not a link to one.
fn are_same_name(first: Path?, second: Path?) -> Bool {
  first is some(a) and second is some(b) and io.is_within(a, b) and io.is_within(b, a)
}

// Returns true if the scan comes through a pipe or a socket, and so could be from any file. So
// could standard input that the system can't describe.
pub fn is_piped(scan_path: Path?) -> Bool {
  scan = scan_stat(scan_path) else return scan_path is none
  scan.kind is :pipe | :socket
}

fn has_contents(stat: io.Stat?) -> Bool {
  stat is some(file) and file.kind is :file and file.size > 0
}

// Fails if there's a clash. A path that's none stands for a standard stream.
pub fn refuse(scan_path: Path?, out_path: Path?, list_path: Path?) {
  // This comes first, since any other failure is reported on standard error.
  scan = scan_stat(scan_path)
  if are_same_file(redirection("/dev/stderr"), scan) { fail Clash.messages_on_scan }

  (stdout, out, list) = (redirection("/dev/stdout"), stat_of(out_path), stat_of(list_path))
  if are_same_file(stdout, scan) { fail Clash.on_scan("standard output") }
  if are_same_file(out, scan) { fail Clash.on_scan("--out") }
  if are_same_file(list, scan) { fail Clash.on_scan("--list") }

  if is_piped(scan_path) {
    if has_contents(out) { fail Clash.may_be_scan("--out") }
    if has_contents(list) { fail Clash.may_be_scan("--list") }
  }

  refuse_on_picture(out_path, list_path)
}

// Fails if the list or the messages would land on the picture.
pub fn refuse_on_picture(out_path: Path?, list_path: Path?) {
  (stdout, out, list) = (redirection("/dev/stdout"), stat_of(out_path), stat_of(list_path))
  (picture, name) = if out_path is none { (stdout, "standard output") } else { (out, "--out") }
  if are_same_file(redirection("/dev/stderr"), picture) {
    fail Clash.on_picture("standard error", name)
  }

  // Names are only compared if there's no file to go by, since a pipe's can't be resolved.
  are_both_new = list is none and out is none
  if are_same_file(list, picture) or (are_both_new and are_same_name(list_path, out_path)) {
    fail Clash.on_picture("--list", name)
  }
}

// A file that the shell opened for this run is written in place, so what it holds is the run's own.
fn would_replace_contents(path: Path?) -> Bool {
  name = path else return false
  file = io.stat(name)
  has_contents(file)
    and not name.display().starts_with("/dev/fd/")
    and not are_same_file(file, redirection("/dev/stdout"))
    and not are_same_file(file, redirection("/dev/stderr"))
}

// A piped scan may only reach the disk during the run, as by `scanner | tee scan | liftdust`. This
// fails if saving would now replace a file that could be it.
pub fn refuse_late_scan(out_path: Path?, list_path: Path?) {
  if would_replace_contents(out_path) { fail Clash.may_be_scan("--out") }
  if would_replace_contents(list_path) { fail Clash.may_be_scan("--list") }
}
