// The commands that talk to a broker: `connect` for a script, and `status` and `free` for an
// operator.
import error
import io
import net
import streams
import system
import tasks
import ./inflow
import ./presence { Presence }
import ./protocol { Order }
import ./visit { Visit, not_taken, patience }

const no_reply = "the broker didn't answer"

// Stands in for the helper command, so that a script that would run the helper can run this
// instead. It relays standard input and output.
pub fn connect(folder: Path, name: Str) {
  script = Presence.watch()
  Visit { commands, answers, .. } =
    Visit.begin(folder, :script, name, first_line: none) else fail error.other(not_taken)

  var received = 0
  (output_failure, sent) = tasks.race(
    () => {
      relay_answers(answers, edit received) catch e { return some(e) }
      none
    },
    () => relay_commands(commands, script),
  )

  if output_failure is some(failure) { fail failure }
  error.check(sent == received, "the connection ended before the script had finished")
}

// Has the broker carry out an order, and prints its reply once all of that has come.
pub fn give_order(folder: Path, order: Order) {
  deadline = Clock.monotonic() + patience
  var broker =
    Visit.begin(folder, :operator, "operator", order.line()) else fail error.other(no_reply)
  io.write_stdout(tasks.limit_waits(deadline - Clock.monotonic(), () => read_reply(edit broker)))
}

fn read_reply(edit broker: Visit) -> List<u8> {
  var lines = streams.LineReader.new(inflow.max_line_bytes), reply = List<u8>()
  while broker.next_line(edit lines) catch _ { false } {
    match protocol.parse_answer(lines.line()) {
      some(:ok) => return reply
      some(:error(reason)) => fail error.other("{system.unquoted_line(reason)}")
      else => reply.extend(concat([lines.line(), "\n"]))
    }
  }

  fail error.other(no_reply)
}

// Returns the number of lines sent, or none if it was stopped before the end of the input. It keeps
// waiting after that, since it's the last answer that ends the work, unless the script goes first.
fn relay_commands(commands: net.Conn, script: Presence) -> Int? {
  var sent = 0, is_mid_line = false
  loop {
    match Stdin.read(4096) {
      :ok(bytes) => {
        if not pass_on(commands, bytes, script) { return none }
        sent += bytes.count(byte => byte == '\n')
        if bytes.last() is some(last) { is_mid_line = last != '\n' }
      }
      :closed => break
      :failed(_) | :timed_out | :canceled | :malformed => return none
    }
  }

  // A helper answers a last line that has no ending, and the broker would ignore it.
  if is_mid_line {
    if not pass_on(commands, "\n", script.after_input()) { return none }
    sent += 1
  }

  Net.close(commands)
  script.after_input().wait_until_gone()
  sent
}

// Gives up if the script has gone, or goes while the broker isn't reading.
fn pass_on(commands: net.Conn, bytes: [u8], script: Presence) -> Bool {
  not script.is_gone()
    and tasks.cancel_when(() => Net.write(commands, bytes), () => script.wait_until_gone()) is :sent
}

fn relay_answers(answers: net.Conn, edit received: Int) {
  var bytes = List<u8>()
  while Net.read(answers, edit bytes, 4096) is :ok(_) {
    io.write_stdout(bytes)
    received += bytes.count(byte => byte == '\n')
    bytes.clear()
  }
}
