// How `connect`, `status` and `free` reach a broker. Each leaves a new pair of pipes in its folder,
// where the broker's Lobby takes them.
import error
import exec
import file_details
import io
import net
import streams
import system
import tasks
import unix
import ./lobby { Visitor }

// How long a broker has to take the pipes, and to reply if they're an operator's.
pub const patience = 10s

pub const not_taken = "no broker has taken the pipes"

// The visitor's ends of two pipes that a broker has taken.
pub data Visit {
  commands: net.Conn,
  answers: net.Conn,
  // As much of the reply to the first line as has been read from `answers` already.
  early_reply: List<u8>,
}

// The pipe for answers is called `draft` until it's ready for a broker.
type Names { commands: Path, answers: Path, draft: Path }

// Returns none if someone other than a broker removes the pipes, and fails if nobody does in time.
// A broker that's often held up by its log deals with `first_line` as soon as it takes them.
pub fn Visit.begin(folder: Path, visitor: Visitor, name: Str, first_line: Str?) -> Visit? {
  names = Names.new(folder, visitor, "{name}-{Process.pid()}")

  // If this fails, the names may be another visitor's, so they aren't removed.
  file_details.make_pipe(names.commands, 0o666)
  (commands, answers) = {
    // A pipe that's opened both ways doesn't need a reader yet.
    writer = open_pipe(names.commands, :both)
    (reader, _first_writer) = make_pipe_for_answers(names)
    if first_line is some(line) { writer.add(line) }
    names.wait_until_gone()
    (writer, reader)
  } catch e {
    as_cleanup(() => names.remove())
    fail e
  }

  // Without a broker to write to it, the pipe for answers has ended. And no broker speaks first.
  var early_reply = List<u8>()
  :ok(count) = Net.read_some(answers, edit early_reply, 4096) else return none
  if count > 0 and first_line is none { return none }
  Visit { commands, answers, early_reply }
}

// Moves `lines` on to the broker's next line, or returns false if its pipe has ended.
pub fn Visit.next_line(edit self, edit lines: streams.LineReader) -> Bool {
  lines.next_from_buffer(edit @early_reply, false) or @answers.next_line(edit lines)
}

fn Names.new(folder: Path, visitor: Visitor, name: Str) -> Names {
  (commands, answers) = visitor.pipes(folder, name)
  Names { commands, answers, draft: "{folder}/{name}.new" }
}

// A broker removes the names once it has both pipes open.
fn Names.wait_until_gone(self) {
  deadline = Clock.monotonic() + patience
  while io.exists(@commands) or io.exists(@answers) {
    is_waiting = Clock.monotonic() < deadline and tasks.sleep(5ms) is :woke
    error.check(is_waiting, not_taken)
  }
}

fn Names.remove(self) {
  for path in [@commands, @answers, @draft] { io.remove(path, durable: false) }
}

// Returns its reader and a writer, since a pipe that has never had a writer doesn't end. It only
// gets its name once it has both, because a broker may then take it at any moment.
fn make_pipe_for_answers(names: Names) -> (net.Conn, net.Conn) {
  file_details.make_pipe(names.draft, 0o666)
  ends = (open_pipe(names.draft, :reads), open_pipe(names.draft, :writes))
  io.rename(names.draft, names.answers, durable: false)
  ends
}

fn open_pipe(path: Path, direction: exec.Direction) -> net.Conn {
  match Exec.open_stream(path, direction) {
    :ok(pipe) => pipe
    :failed(reason) => fail io.error(path, reason)
  }
}
