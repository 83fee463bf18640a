// Makes sure that no output lands on the scan, or on the picture.
import io
import system { Stdin }

pub type Clash = messages_on_scan | on_scan(output: Text) | on_picture(output: Text, picture: Text)

// Returns none if the message would itself be written into the scan.
pub fn Clash.message(self) -> Text? {
  match self {
    :messages_on_scan => none
    :on_scan(output) => "{output} is the scan itself"
    :on_picture(output, picture) => "{output} is the same as {picture}"
  }
}

// Returns what a standard stream is redirected to, unless that's a terminal, /dev/null or the like,
// which streams may share.
fn redirection(stream: Path) -> io.Stat? {
  stat = try io.stat(stream)
  if stat.kind is :file | :block_device | :pipe | :socket { stat } else { none }
}

// `stat_file` works without /dev/stdin, but misses a file that's open for writing too.
fn redirected_input() -> io.Stat? {
  if Stdin.stat_file() is :ok(stat) { return stat }
  stat = try redirection("/dev/stdin")

  // What's written to a socket doesn't come back as its input.
  if stat.kind is :socket { none } else { stat }
}

fn stat_of(path: Path?) -> io.Stat? { io.stat(try path) }

fn are_same_file(first: io.Stat?, second: io.Stat?) -> Bool {
  first is some(a) and second is some(b) and a.is_same_file(b)
}

// This covers names that don't exist yet, but not a link to one.
fn are_same_name(first: Path?, second: Path?) -> Bool {
  first is some(a) and second is some(b) and io.is_within(a, b) and io.is_within(b, a)
}

// Fails if there's a clash. A path that's none stands for a standard stream.
pub fn refuse(scan_path: Path?, out_path: Path?, list_path: Path?) {
  // This comes first, since any other failure is reported on standard error.
  scan = if scan_path is none { redirected_input() } else { stat_of(scan_path) }
  stderr = redirection("/dev/stderr")
  if are_same_file(stderr, scan) { fail Clash.messages_on_scan }

  (stdout, out, list) = (redirection("/dev/stdout"), stat_of(out_path), stat_of(list_path))
  if are_same_file(stdout, scan) { fail Clash.on_scan("standard output") }
  if are_same_file(out, scan) { fail Clash.on_scan("--out") }
  if are_same_file(list, scan) { fail Clash.on_scan("--list") }

  (picture, name) = if out_path is none { (stdout, "standard output") } else { (out, "--out") }
  if are_same_file(stderr, picture) { fail Clash.on_picture("standard error", name) }

  // Names are only compared if there's no file to go by, since a pipe's can't be resolved.
  are_both_new = list is none and out is none
  if are_same_file(list, picture) or (are_both_new and are_same_name(list_path, out_path)) {
    fail Clash.on_picture("--list", name)
  }
}
