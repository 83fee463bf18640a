// Writes the picture, the list and the mask in ways that a signal can interrupt. An ordinary write
// to a reader that has stalled would block the whole program, which then couldn't remove its
// unfinished files.
//
// The functions that take `produce` are inline so that proofs see that it runs, and that its
// failure is passed on.
import exec { Exec }
import io
import net { Net }
import system { Stdout }
import unix { Stderr }

const stdout_name = "standard output"
const stderr_name = "standard error"

// The first three are pipes or sockets, which wait for their reader.
type Route = piped_stdout | piped_stderr | other_pipe | direct

fn route_to(path: Path) -> Route {
  file = io.stat(path) else return :direct
  if file.kind is not :pipe | :socket { return :direct }
  if io.stat("/dev/stdout") is some(stream) and stream.is_same_file(file) { return :piped_stdout }
  if io.stat("/dev/stderr") is some(stream) and stream.is_same_file(file) { return :piped_stderr }
  :other_pipe
}

// Saves what `produce` writes, or prints it if there's no path.
pub inline fn write_or_print<E>(
  path: Path?,
  produce: fn(fn([u8]) fails io.Error) fails E | io.Error,
) {
  match (route_to(path else "/dev/stdout"), path) {
    (:piped_stdout, _) => produce(write_piped_stdout)
    (:piped_stderr, _) => with_piped_stderr(produce)
    (:other_pipe, some(pipe)) => exec.output_to(pipe, produce)
    else => io.save_or_print(path, produce)
  }
}

// The same, but to standard error if there's no path.
pub inline fn write_or_log<E>(
  path: Path?,
  produce: fn(fn([u8]) fails io.Error) fails E | io.Error,
) {
  if path is not none {
    write_or_print(path, produce)
  } else if route_to("/dev/stderr") is :direct {
    produce(write_stderr)
  } else {
    with_piped_stderr(produce)
  }
}

// Where an optional output goes, which is standard output if there's no path.
pub data Target { path: Path? }

// Like `write_or_print`, but what's written is dropped if there's no target.
pub inline fn write_if_wanted<E>(
  target: Target?,
  produce: fn(fn([u8]) fails io.Error) fails E | io.Error,
) {
  if target is some(wanted) {
    write_or_print(wanted.path, produce)
  } else {
    produce(_ => {})
  }
}

// Returns true if nothing reads standard output any more, as after `| head`.
pub fn is_reader_gone(problem: io.Error) -> Bool {
  problem.reason is :closed and problem.path == stdout_name
}

// `io.write_stdout` would go on waiting for two seconds after a signal.
fn write_piped_stdout(bytes: [u8]) {
  match Stdout.write_unbuffered(bytes, more_ms: 0) {
    :done => {}
    :failed(reason) => fail io.Error { path: stdout_name, reason }
    else => fail io.Error { path: stdout_name, reason: :canceled }
  }
}

// Unlike an ordinary message, the list mustn't be lost without the run failing.
fn write_stderr(bytes: [u8]) {
  if Stderr.write(bytes) is :failed(reason) { fail io.Error { path: stderr_name, reason } }
}

inline fn with_piped_stderr<E>(produce: fn(fn([u8]) fails io.Error) fails E | io.Error) {
  stream = match Exec.standard_stream(:error) {
    :ok(stream) => stream
    :failed(reason) => fail io.Error { path: stderr_name, reason }
  }

  produce(bytes => match Net.write(stream, bytes) {
    :sent => {}
    :canceled => fail io.Error { path: stderr_name, reason: :canceled }
    else => fail io.Error { path: stderr_name, reason: :closed }
  })
}
