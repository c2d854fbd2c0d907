// The broker's ends of a visitor's two pipes, whether that's a script or an operator's command. Its
// next line isn't taken until its last answer has been written, so one that doesn't read its
// answers holds up only itself.
import net
import tasks
import ./inflow { Inflow, Line }
import ./protocol { Answer }

type State = listening | owes_answer | writing(List<u8>) | unheard

pub type Connection {
  pub readonly name: Text,
  input: net.Conn,
  output: net.Conn,
  lines: Inflow = Inflow.new(),
  state: State = :listening,
  // When its last line was taken, which is when a request joins the queue.
  pub readonly asked_at: MonotonicTime = MonotonicTime.distant_past(),
}

pub fn Connection.new(name: Str, take input: net.Conn, take output: net.Conn) -> Connection {
  Connection { name, input, output }
}

// Writes and reads what it can without waiting.
pub fn Connection.exchange(edit self) {
  @flush()
  if @state is :listening { @lines.fill(@input) }
}

// Each line that this returns has to be given one answer.
pub fn Connection.next_line(edit self) -> Line? {
  if @state is not :listening { return none }
  line = try @lines.next()
  @state = :owes_answer
  @asked_at = Clock.monotonic()
  line
}

pub fn Connection.answer(edit self, answer: Answer) {
  require @state is :owes_answer
  claim before Net.write_some(pipe, bytes) { pipe == (old @output) and bytes == answer.line() }

  @reply(answer.line())
}

// Only an operator is given a reply that's more than one answer.
pub fn Connection.reply(edit self, take text: Text) {
  require @state is :owes_answer

  @state = :writing(text.into_bytes())
  @flush()
}

fn Connection.flush(edit self) {
  :writing(unsent) = @state else return
  @state = match Net.write_some(@output, unsent) {
    :sent(count) => if count == unsent.size { :listening } else { :writing(copy unsent[count..]) }
    :closed => :unheard
    :secured => panic("a pipe has no TLS")
  }
}

// Whether the visitor has had an answer to its last line, or has closed the pipe for its answers.
pub fn Connection.is_over(self) -> Bool {
  @state is :unheard or (@state is :listening and @lines.state is :ended)
}

// Whether the visitor has closed both its pipes, even if it left lines in one. The broker only
// writes to the other, so all that `peek` can find there is its end.
pub fn Connection.is_abandoned(self) -> Bool {
  Net.peek(@output) is not :quiet
    and tasks.limit_waits(1ms, () => Net.wait_for_close(@input)) is :closed
}

// Whether there's something to do that no pipe will report.
pub fn Connection.has_work(self) -> Bool {
  @is_over() or (@state is :listening and @lines.state is :fed)
}

pub fn Connection.awaited_input(self) -> net.ConnId? {
  if @state is :listening { @input.id() } else { none }
}

pub fn Connection.awaited_output(self) -> net.ConnId? {
  if @state is :writing(_) { @output.id() } else { none }
}
