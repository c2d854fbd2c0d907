// The broker's standard error, which never waits for its reader. What doesn't fit is left out.
import error
import exec
import net
import system
import tasks
import unix

// A pipe takes this much whole or not at all.
const piece_bytes = 4096

pub shared type Reports {
  // It's none if standard error can't be opened as a stream, as on a simulated machine.
  stream: net.ConnId?,
  // The rest of a report that only partly fitted. It goes before the next, so that no line is torn.
  unsent: List<u8> = [],
}

pub fn Reports.open() -> Reports {
  Reports { stream: if Exec.standard_stream(:error) is :ok(stream) { stream } else { none } }
}

pub Reports is Log {
  fn line(edit self, line: LogLine) { @offer("{line}\n") }

  fn record(edit self, record: system.LogRecord) { @offer("{record}\n") }

  fn is_enabled(self, _level: system.LogLevel) -> Bool { true }
}

pub Reports is Stderr {
  fn write(edit self, bytes: [u8]) -> Stderr.write {
    @offer(bytes)
    :done
  }
}

fn Reports.offer(edit self, report: [u8]) {
  stream = @stream else {
    _ = Stderr.write(report)
    return
  }

  if not @unsent.is_empty() { @unsent.remove_range(0, write_some(stream, @unsent)) }
  if not @unsent.is_empty() { return }
  count = write_some(stream, report)
  if count > 0 { @unsent.extend(report[count..]) }
}

fn write_some(stream: net.Conn, bytes: [u8]) -> Int {
  if Net.write_some(stream, bytes) is :sent(count) { count } else { 0 }
}

// Gives the work a pipe to use as a child's standard error, and passes on what's written there. If
// the child shared the stream itself, reports that nobody has read could stop it.
pub fn relay_during<E>(work: fn(net.ConnId) -> u8 fails E) -> u8 {
  (reader, writer) = match Exec.pipe() {
    :ok(reader, writer) => (reader, writer)
    :failed(cause) => fail error.other("can't make a pipe: {cause}")
  }

  exit_code = tasks.cancel_when(() => work(writer.id()), () => relay(reader))

  // The child has ended by now, and may have left its last words.
  Net.close(writer)
  tasks.limit_waits(100ms, () => relay(reader))
  exit_code
}

fn relay(pipe: net.Conn) {
  var bytes = List<u8>()
  while tasks.yield_now() and Net.read(pipe, edit bytes, piece_bytes) is :ok(_) {
    _ = Stderr.write(bytes)
    bytes.clear()
  }
}
