// Reads the lines from a pipe without ever waiting, so that one loop can serve many pipes.
import net
import streams

// This includes the line's ending. A longer line is skipped without being held in memory.
pub const max_line_bytes = 4096

pub type Line = whole(List<u8>) | too_long

pub type Inflow {
  reader: streams.LineReader = streams.LineReader.new(max_line_bytes),
  received: List<u8> = [],
  // It's `hungry` once every whole line that has been read was taken.
  pub readonly state: State = :hungry,
}

pub type State = hungry | fed | ended

pub fn Inflow.new() -> Inflow { Inflow {} }

// Reads one small piece, and only when the last is used up. So a flood from one pipe can neither
// fill the memory nor keep the loop from the others.
pub fn Inflow.fill(edit self, pipe: net.Conn) {
  if @state is not :hungry { return }
  @state = match Net.read_some(pipe, edit @received, max_line_bytes) {
    :ok(_) => :fed
    :closed | :broken => :ended
  }
}

// A last line with no ending is never returned. Its writer may have died partway through it, and
// "RANGE 20" or "READING 22" would pass for a whole line.
pub fn Inflow.next(edit self) -> Line? {
  if @state is not :fed { return none }
  has_line = @reader.next_from_buffer(edit @received, false) catch streams.LineTooLong(_) {
    return :too_long
  }

  if has_line { return :whole(copy @reader.line()) }
  @state = :hungry
  none
}
