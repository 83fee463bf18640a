// Writes the picture, the list and the mask in ways that a signal can interrupt. An ordinary write
// to a reader that has stalled would block the whole program, which then couldn't remove its
// unfinished files.
import exec { Exec }
import io
import net { Net }
import system { Stdout }
import tasks
import unix { Stderr }

const stdout_name = "standard output"
const stderr_name = "standard error"

// Where an output goes. A file has the option that named it, for messages.
pub type Destination = file(path: Path, option: Text) | stdout | stderr | nowhere

pub fn Destination.path(self) -> Path? {
  if self is :file(path, _) { path } else { none }
}

pub fn Destination.name(self) -> Str {
  match self {
    :file(_, option) => option
    :stdout => stdout_name
    :stderr => stderr_name
    :nowhere => "nowhere"
  }
}

// The ways to write that don't go through `io.save_or_print`. They're one type because `produce` is
// compiled and proved again for each function that it's passed, and that multiplies for each
// output.
type Stream =
  | piped_stdout
  | piped_stderr(net.ConnId)
  | other_pipe(pipe: net.Conn, name: Text)
  | direct_stderr
  | nowhere

fn Stream.write(self, bytes: [u8]) {
  match self {
    :piped_stdout => write_piped_stdout(bytes)
    :piped_stderr(pipe) => write_pipe(pipe, stderr_name, bytes)
    :other_pipe(pipe, name) => write_pipe(pipe.id(), name, bytes)
    :direct_stderr => write_stderr(bytes)
    :nowhere => {}
  }
}

// Returns none unless the path leads to a pipe or a socket, which waits for its reader.
fn pipe_at(path: Path) -> io.Stat? {
  file = try io.stat(path)
  if file.kind is :pipe | :socket { file } else { none }
}

fn open_pipe(path: Path) -> Stream? {
  pipe = try pipe_at(path)
  if io.stat("/dev/stdout") is some(stream) and stream.is_same_file(pipe) { return :piped_stdout }
  if io.stat("/dev/stderr") is some(stream) and stream.is_same_file(pipe) { return open_stderr() }
  open_other_pipe(path)
}

fn open_stderr() -> Stream {
  if pipe_at("/dev/stderr") is none { return :direct_stderr }
  match Exec.standard_stream(:error) {
    :ok(pipe) => :piped_stderr(pipe)
    :failed(reason) => fail io.Error { path: stderr_name, reason }
  }
}

// A named pipe can't be opened until it has a reader.
fn open_other_pipe(path: Path) -> Stream {
  name: Text = path.display()
  loop {
    match Exec.open_stream(path, :writes) {
      :ok(pipe) => return :other_pipe(pipe, name)
      :failed(:closed) => if tasks.sleep(20ms) is not :woke { fail io.error(path, :canceled) }
      :failed(reason) => fail io.error(path, reason)
    }
  }
}

// Returns none if `io.save_or_print` can do the writing.
fn open_stream(destination: Destination) -> Stream? {
  match destination {
    :file(path, _) => open_pipe(path)
    :stdout => if pipe_at("/dev/stdout") is none { none } else { :piped_stdout }
    :stderr => open_stderr()
    :nowhere => :nowhere
  }
}

// Sends what `produce` writes to the destination. This is inline so that proofs see that `produce`
// runs, and that its failure is passed on.
pub inline fn write_to<E>(
  destination: Destination,
  produce: fn(fn([u8]) fails io.Error) fails E | io.Error,
) {
  if open_stream(destination) is some(stream) {
    produce(bytes => stream.write(bytes))
  } else {
    io.save_or_print(destination.path(), produce)
  }
}

// Returns true if nothing reads standard output any more, as after `| head`.
pub fn is_reader_gone(problem: io.Error) -> Bool {
  problem.reason is :closed and problem.path == stdout_name
}

// `io.write_stdout` would go on waiting for two seconds after a signal.
fn write_piped_stdout(bytes: [u8]) {
  match Stdout.write_unbuffered(bytes, more_ms: 0) {
    :done => {}
    :failed(reason) => fail io.Error { path: stdout_name, reason }
    else => fail io.Error { path: stdout_name, reason: :canceled }
  }
}

// Unlike an ordinary message, the list mustn't be lost without the run failing.
fn write_stderr(bytes: [u8]) {
  if Stderr.write(bytes) is :failed(reason) { fail io.Error { path: stderr_name, reason } }
}

fn write_pipe(pipe: net.ConnId, name: Str, bytes: [u8]) {
  match Net.write(pipe, bytes) {
    :sent => {}
    :canceled => fail io.Error { path: name, reason: :canceled }
    else => fail io.Error { path: name, reason: :closed }
  }
}
