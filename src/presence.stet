// Tells whether the script that ran `connect` is still there, by its standard input and output.
import error
import exec
import net
import system
import tasks

// Nothing is read or written through these.
pub type Presence { input: net.ConnId, output: net.ConnId, has_input_ended: Bool }

pub fn Presence.watch() -> Presence {
  // Nobody is at the other end of a file, however much of it is left.
  is_file = Stdin.stat_file() is :ok(_)
  Presence { input: open(:input), output: open(:output), has_input_ended: is_file }
}

// The same script, once all of its input has been read.
pub fn Presence.after_input(self) -> Presence { Presence { ..self, has_input_ended: true } }

fn open(stream: exec.Stream) -> net.ConnId {
  match Exec.standard_stream(stream) {
    :ok(opened) => opened
    :failed(cause) => fail error.other("can't watch the script's pipes: {cause}")
  }
}

// Whether the script has closed both its pipes, even if it left lines in one.
pub fn Presence.is_gone(self) -> Bool {
  @is_deaf() and tasks.limit_waits(1ms, () => @wait_for_input_to_end())
}

// Waits until that's so, or the task is canceled.
pub fn Presence.wait_until_gone(self) {
  _ = Net.wait_for_close(@output)
  if @is_deaf() { _ = @wait_for_input_to_end() } else { _ = tasks.sleep(forever) }
}

// `wait_for_close` can't tell this, since it also ends for a socket whose peer only stops writing.
fn Presence.is_deaf(self) -> Bool { Net.peek(@output) is :broken }

fn Presence.wait_for_input_to_end(self) -> Bool {
  @has_input_ended or Net.wait_for_close(@input) is :closed
}
