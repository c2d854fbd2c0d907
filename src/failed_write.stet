// Makes the log safe again after a line couldn't be added to it.
//
// If a sync fails and the line isn't taken back, the disk may never save the block that it ends in,
// whatever later syncs report. A power cut would then take the next lines too.
import io

const block_bytes = 4096

// `before` is none if there was no log before the write.
pub data FailedWrite { line: Text, before: io.Stat? }

// Once this returns, lines may be added again. If it fails, it can be tried again.
pub fn FailedWrite.repair(self, path: Path, lock_wait: Duration) {
  found = io.stat(path) else return
  if found.kind is not :file or found.size == @start_in(found) { return }

  var log = io.open_appender(path, wait: lock_wait)
  start = @start_in(log.file.stat())
  if @is_all_that_follows(start, log) {
    log.cut_to(start)
  } else {
    // A cut would take another program's lines too, so a blank line fills the block instead.
    log.add("{" ".repeat(block_bytes)}\n")
  }

  log.sync()
}

// The earliest place where the line can be. The log may have been cut or replaced since `before`.
fn FailedWrite.start_in(self, log: io.Stat) -> Int {
  before = @before else return 0
  if before.is_same_file(log) and before.size <= log.size { before.size } else { 0 }
}

fn FailedWrite.is_all_that_follows(self, start: Int, log: io.Appender) -> Bool {
  // The write began by ending the log's last line, if that was torn.
  after_torn_line = "\n{@line}"
  if log.size - start > after_torn_line.size { return false }
  rest = log.file.read_exact(start, log.size - start) else fail log.file.error(:changed)
  is_remnant_of(rest, @line) or is_remnant_of(rest, after_torn_line)
}

// A write may stop partway, and bytes that the disk has lost may read as zeros.
fn is_remnant_of(found: [u8], written: [u8]) -> Bool {
  for at, byte in found {
    if byte != 0 and written.get(at) != byte { return false }
  }

  true
}
