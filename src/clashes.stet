// Makes sure that no output lands on the scan, the picture or the mask.
import io
import system { Stdin }
import ./mask
import ./outputs { Target }

pub type Clash =
  | messages_on_scan
  | on_scan(output: Text)
  | may_be_scan(output: Text)
  | on_picture(output: Text, picture: Text)
  | both_printed

// Returns none if the message would itself be written into the scan.
pub fn Clash.message(self) -> Text? {
  match self {
    :messages_on_scan => none
    :on_scan(output) => "{output} is the scan itself"
    :may_be_scan(output) =>
      "{output} already exists and could be the piped scan, so remove that file or name the scan"
    :on_picture(output, picture) => "{output} is the same as {picture}"
    :both_printed => "--mask - needs --out FILE, or the picture would go to standard output too"
  }
}

// Returns what a standard stream is redirected to, unless that's a terminal, /dev/null or the like,
// which streams may share.
fn redirection(stream: Path) -> io.Stat? {
  stat = try io.stat(stream)
  if stat.kind is :file | :block_device | :pipe | :socket { stat } else { none }
}

// `stat_file` works without /dev/stdin, but misses a file that's open for writing too.
fn redirected_input() -> io.Stat? {
  if Stdin.stat_file() is :ok(stat) { return stat }
  stat = try redirection("/dev/stdin")

  // What's written to a socket doesn't come back as its input.
  if stat.kind is :socket { none } else { stat }
}

fn stat_of(path: Path?) -> io.Stat? { io.stat(try path) }

fn scan_stat(path: Path?) -> io.Stat? {
  if path is none { redirected_input() } else { stat_of(path) }
}

fn output_stat(path: Path?) -> io.Stat? {
  if path is none { redirection("/dev/stdout") } else { stat_of(path) }
}

fn are_same_file(first: io.Stat?, second: io.Stat?) -> Bool {
  first is some(a) and second is some(b) and a.is_same_file(b)
}

// This covers names that don't exist yet, but not a link to one.
fn are_same_name(first: Path?, second: Path?) -> Bool {
  first is some(a) and second is some(b) and io.is_within(a, b) and io.is_within(b, a)
}

// A path that's none stands for standard output.
fn are_same_place(first: Path?, second: Path?) -> Bool {
  // Names are only compared if there's no file to go by, since a pipe's can't be resolved.
  (a, b) = (output_stat(first), output_stat(second))
  if a is none and b is none { are_same_name(first, second) } else { are_same_file(a, b) }
}

// Returns true if the scan comes through a pipe or a socket, and so could be from any file. So
// could standard input that the system can't describe.
pub fn is_piped(scan_path: Path?) -> Bool {
  scan = scan_stat(scan_path) else return scan_path is none
  scan.kind is :pipe | :socket
}

fn has_contents(stat: io.Stat?) -> Bool {
  stat is some(file) and file.kind is :file and file.size > 0
}

// A scan's bytes can spell anything, so a file of just its size doesn't count. Nor is another size
// enough to go by, since a pipe may unpack the scan or strip its header.
fn is_earlier_mask(path: Path?, scan_bytes: Int?) -> Bool {
  file = io.open(path else return false)
  size = file.size()
  start = file.read_exact(0, min(size, mask.max_header_bytes)) else return false
  scan_bytes != size and mask.is_whole_mask(start, size)
}

// Fails if there's a clash. A path that's none stands for a standard stream.
pub fn refuse(
  scan_path: Path?,
  out_path: Path?,
  list_path: Path?,
  mask_target: Target?,
  scan_bytes: Int?,
) {
  // This comes first, since any other failure is reported on standard error.
  scan = scan_stat(scan_path)
  if are_same_file(redirection("/dev/stderr"), scan) { fail Clash.messages_on_scan }

  (stdout, out, list) = (redirection("/dev/stdout"), stat_of(out_path), stat_of(list_path))
  mask_path = mask_target?.path
  if are_same_file(stdout, scan) { fail Clash.on_scan("standard output") }
  if are_same_file(out, scan) { fail Clash.on_scan("--out") }
  if are_same_file(list, scan) { fail Clash.on_scan("--list") }
  if are_same_file(stat_of(mask_path), scan) { fail Clash.on_scan("--mask") }

  if is_piped(scan_path) {
    if has_contents(out) { fail Clash.may_be_scan("--out") }
    if has_contents(list) { fail Clash.may_be_scan("--list") }
    if has_contents(stat_of(mask_path)) and not is_earlier_mask(mask_path, scan_bytes) {
      fail Clash.may_be_scan("--mask")
    }
  }

  refuse_on_picture(out_path, list_path, mask_target)
}

// Fails if anything else would land on the picture, or on the mask.
pub fn refuse_on_picture(out_path: Path?, list_path: Path?, mask_target: Target?) {
  refuse_text_on(out_path, "--out", list_path)

  target = mask_target else return
  if target.path is none and out_path is none { fail Clash.both_printed }
  refuse_text_on(target.path, "--mask", list_path)
  if are_same_place(target.path, out_path) {
    fail Clash.on_picture("--mask", name_of(out_path, "--out"))
  }
}

// Fails if the list or the messages would land on the picture that `option` sends to `path`.
fn refuse_text_on(path: Path?, option: Str, list_path: Path?) {
  if are_same_file(redirection("/dev/stderr"), output_stat(path)) {
    fail Clash.on_picture("standard error", name_of(path, option))
  }

  if list_path is not none and are_same_place(list_path, path) {
    fail Clash.on_picture("--list", name_of(path, option))
  }
}

fn name_of(path: Path?, option: Str) -> Str {
  if path is none { "standard output" } else { option }
}

// A file that the shell opened for this run is written in place, so what it holds is the run's own.
fn would_replace_contents(path: Path?) -> Bool {
  name = path else return false
  file = io.stat(name)
  has_contents(file)
    and not name.display().starts_with("/dev/fd/")
    and not are_same_file(file, redirection("/dev/stdout"))
    and not are_same_file(file, redirection("/dev/stderr"))
}

// A piped scan may only reach the disk during the run, as by `scanner | tee scan | liftdust`. This
// fails if saving would now replace a file that could be it.
pub fn refuse_late_scan(out_path: Path?, list_path: Path?, mask_target: Target?, scan_bytes: Int?) {
  if would_replace_contents(out_path) { fail Clash.may_be_scan("--out") }
  if would_replace_contents(list_path) { fail Clash.may_be_scan("--list") }

  mask_path = mask_target?.path
  if would_replace_contents(mask_path) and not is_earlier_mask(mask_path, scan_bytes) {
    fail Clash.may_be_scan("--mask")
  }
}
