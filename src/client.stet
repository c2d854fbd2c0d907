// The commands that talk to a broker, each through a new pair of pipes in its folder.
import error
import exec
import file_details
import io
import net
import streams
import system
import tasks
import unix
import ./inflow
import ./lobby { Visitor }
import ./presence { Presence }
import ./protocol { Order }

// How long a broker has to take the pipes, and to reply if they're an operator's.
const patience = 10s

const not_taken = "no broker has taken the pipes"

// Stands in for the helper command, so that a script that would run the helper can run this
// instead. It relays standard input and output.
pub fn run(folder: Path, name: Str) {
  script = Presence.watch()
  (commands, answers) = connect(folder, :script, name)

  // Nothing has been asked yet, so all that can be there is the pipe's end.
  error.check(Net.peek(answers) is :quiet, not_taken)
  var received = 0
  (output_failure, sent) = tasks.race(
    () => {
      relay_answers(answers, edit received) catch e { return some(e) }
      none
    },
    () => relay_commands(commands, script),
  )

  if output_failure is some(failure) { fail failure }
  error.check(sent == received, "the connection ended before the script had finished")
}

// Has the broker carry out an order, and prints its reply once all of that has come.
pub fn give_order(folder: Path, order: Order) {
  deadline = Clock.monotonic() + patience
  (_orders, replies) = connect(folder, :operator, "operator", order.line())
  io.write_stdout(tasks.limit_waits(deadline - Clock.monotonic(), () => read_reply(replies)))
}

fn read_reply(replies: net.Conn) -> List<u8> {
  var lines = streams.LineReader.new(inflow.max_line_bytes), reply = List<u8>()
  while replies.next_line(edit lines) catch _ { false } {
    match protocol.parse_answer(lines.line()) {
      some(:ok) => return reply
      some(:error(reason)) => fail error.other("{system.unquoted_line(reason)}")
      else => reply.extend(concat([lines.line(), "\n"]))
    }
  }

  fail error.other("the broker didn't answer")
}

fn connect(
  folder: Path,
  visitor: Visitor,
  name: Str,
  first_line: Str = "",
) -> (net.Conn, net.Conn) {
  (input_path, output_path) = visitor.pipes(folder, "{name}-{Process.pid()}")
  draft_path: Path = "{folder}/{name}-{Process.pid()}.new"
  file_details.make_pipe(input_path, 0o666)
  wait_for_broker(input_path, output_path, draft_path, first_line) catch e {
    as_cleanup(
      () => for path in [input_path, output_path, draft_path] { io.remove(path, durable: false) }
    )
    fail e
  }
}

// The broker removes the names once it has the pipes open. If someone else removes them, the pipe
// for answers has ended by the time that this returns.
fn wait_for_broker(
  input_path: Path,
  output_path: Path,
  draft_path: Path,
  first_line: Str,
) -> (net.Conn, net.Conn) {
  file_details.make_pipe(draft_path, 0o666)

  // A pipe that's opened both ways doesn't need a reader yet.
  pipes = (open_pipe(input_path, :both), open_pipe(draft_path, :reads))

  // A pipe that has never had a writer doesn't end. It only gets its name once it has had one,
  // since a broker may then take it at any moment.
  _first_writer = open_pipe(draft_path, :writes)
  io.rename(draft_path, output_path, durable: false)

  // A broker that's often held up by its log then deals with this as soon as it takes the pipes.
  pipes.0.add(first_line)
  deadline = Clock.monotonic() + patience
  while io.exists(input_path) or io.exists(output_path) {
    is_waiting = Clock.monotonic() < deadline and tasks.sleep(5ms) is :woke
    error.check(is_waiting, not_taken)
  }

  pipes
}

fn open_pipe(path: Path, direction: exec.Direction) -> net.Conn {
  match Exec.open_stream(path, direction) {
    :ok(pipe) => pipe
    :failed(reason) => fail io.error(path, reason)
  }
}

// Returns the number of lines sent, or none if it was stopped before the end of the input. It keeps
// waiting after that, since it's the last answer that ends the work, unless the script goes first.
fn relay_commands(commands: net.Conn, script: Presence) -> Int? {
  var sent = 0, is_mid_line = false
  loop {
    match Stdin.read(4096) {
      :ok(bytes) => {
        if not pass_on(commands, bytes, script) { return none }
        sent += bytes.count(byte => byte == '\n')
        if bytes.last() is some(last) { is_mid_line = last != '\n' }
      }
      :closed => break
      :failed(_) | :timed_out | :canceled | :malformed => return none
    }
  }

  // A helper answers a last line that has no ending, and the broker would ignore it.
  if is_mid_line {
    if not pass_on(commands, "\n", script.after_input()) { return none }
    sent += 1
  }

  Net.close(commands)
  script.after_input().wait_until_gone()
  sent
}

// Gives up if the script has gone, or goes while the broker isn't reading.
fn pass_on(commands: net.Conn, bytes: [u8], script: Presence) -> Bool {
  not script.is_gone()
    and tasks.cancel_when(() => Net.write(commands, bytes), () => script.wait_until_gone()) is :sent
}

fn relay_answers(answers: net.Conn, edit received: Int) {
  var bytes = List<u8>()
  while Net.read(answers, edit bytes, 4096) is :ok(_) {
    io.write_stdout(bytes)
    received += bytes.count(byte => byte == '\n')
    bytes.clear()
  }
}
