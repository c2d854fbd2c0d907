// Stands in for the helper command, so that a script that would run the helper can run this
// instead. It relays standard input and output to a new pair of pipes in the broker's folder.
import error
import exec
import file_details
import io
import net
import tasks
import unix

// How long a broker has to take the pipes.
const patience = 10s

pub fn run(folder: Path, name: Str) {
  (commands, answers) = connect(folder, "{name}-{Process.pid()}")
  var received = 0
  (output_failure, sent) = tasks.race(
    () => {
      relay_answers(answers, edit received) catch e { return some(e) }
      none
    },
    () => relay_commands(commands),
  )

  if output_failure is some(failure) { fail failure }
  error.check(sent == received, "the connection ended before the script had finished")
}

fn connect(folder: Path, name: Str) -> (net.Conn, net.Conn) {
  input_path: Path = "{folder}/{name}.in"
  output_path: Path = "{folder}/{name}.out"
  file_details.make_pipe(input_path, 0o666)
  wait_for_broker(input_path, output_path) catch e {
    as_cleanup(() => for path in [input_path, output_path] { io.remove(path, durable: false) })
    fail e
  }
}

// The broker removes the names once it has the pipes open.
fn wait_for_broker(input_path: Path, output_path: Path) -> (net.Conn, net.Conn) {
  file_details.make_pipe(output_path, 0o666)

  // A pipe that's opened both ways doesn't need a reader yet.
  pipes = (open_pipe(input_path, :both), open_pipe(output_path, :reads))
  deadline = Clock.monotonic() + patience
  while io.exists(output_path) {
    is_waiting = Clock.monotonic() < deadline and tasks.sleep(5ms) is :woke
    error.check(is_waiting, "no broker has taken the pipes")
  }

  pipes
}

fn open_pipe(path: Path, direction: exec.Direction) -> net.Conn {
  match Exec.open_stream(path, direction) {
    :ok(pipe) => pipe
    :failed(reason) => fail io.error(path, reason)
  }
}

// Returns the number of lines sent, or none if it was stopped before the end of the input. It keeps
// waiting after that, since it's the last answer that ends the work.
fn relay_commands(commands: net.Conn) -> Int? {
  var sent = 0, is_mid_line = false
  loop {
    match Stdin.read(4096) {
      :ok(bytes) => {
        if Net.write(commands, bytes) is not :sent { return none }
        sent += bytes.count(byte => byte == '\n')
        if bytes.last() is some(last) { is_mid_line = last != '\n' }
      }
      :closed => break
      :failed(_) | :timed_out | :canceled | :malformed => return none
    }
  }

  // A helper answers a last line that has no ending, and the broker would ignore it.
  if is_mid_line {
    if Net.write(commands, "\n") is not :sent { return none }
    sent += 1
  }

  Net.close(commands)
  _ = tasks.sleep(forever)
  sent
}

fn relay_answers(answers: net.Conn, edit received: Int) {
  var bytes = List<u8>()
  while Net.read(answers, edit bytes, 4096) is :ok(_) {
    io.write_stdout(bytes)
    received += bytes.count(byte => byte == '\n')
    bytes.clear()
  }
}
