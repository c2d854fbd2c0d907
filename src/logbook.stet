// The log of readings, which has one line of JSON for each.
import io
import json { Json }
import ./failed_write { FailedWrite }
import ./meter { Fault, Outcome }
import ./protocol { Answer }

// How long to wait for another program that has locked the log.
const lock_wait = 5s

pub data Entry is Json {
  time: Moment,
  script: Text,
  // This tells apart the scripts that had the same name, in one run of the broker.
  connection: Int,
  mode: Text,
  range: Text,
  reading: Text,
  in_sequence: Bool,
}

pub type Logbook {
  pub readonly path: Path,
  // No line is safe in the log until this has been repaired.
  damage: FailedWrite? = none,
}
  claim every method { identical(@path, old @path) }

  // Damage is only forgotten once it has been repaired.
  claim every method {
    (old @damage) is none or identical(@damage, old @damage) or FailedWrite.repair returned _
  }

// Fails now if the log can't be written, and not at the first reading.
pub fn Logbook.open(path: Path) -> Logbook {
  claim if succeeds { result.path == path }
  claim before io.append_lines(file, lines, header, _) {
    file == path and lines.is_empty() and header.is_empty()
  }

  io.append_lines(path, "", wait: lock_wait)
  Logbook { path }
}

table explain(fault: Fault) -> Str {
  :timed_out    => "the meter didn't answer in time"
  :helper_ended => "the meter's helper isn't running"
  :garbled      => "the meter's answer made no sense"
}

spec fn is_entry_for(entry: Entry, outcome: Outcome, script: Str) -> Bool {
  outcome.result is :reading(value)
    and entry.reading == value
    and entry.script == script
    and entry.connection == Int(outcome.job.script)
    and entry.mode == outcome.job.settings.mode.name
    and entry.range == outcome.job.settings.range.word
    and entry.in_sequence == outcome.job.in_sequence
}

// Logs the outcome's reading, if it has one, and returns what to tell the script.
pub fn Logbook.record(edit self, outcome: Outcome, script: Str) -> Answer {
  // A reading is only handed on once it has been logged here, with the settings of its job.
  claim if result is :reading(value) {
    outcome.result == :reading(value)
      and any Logbook.append(logbook, entry) returned _ {
        logbook.path == @path and is_entry_for(entry, outcome, script)
      }
  }

  // Nothing else is logged, and nothing twice.
  claim before Logbook.append(_, entry) {
    is_entry_for(entry, outcome, script) and not Logbook.append called
  }

  // A reading is only withheld if it couldn't be logged.
  claim if outcome.result is :reading(value) {
    result == :reading(value) or Logbook.append failed _
  }

  reading = match outcome.result {
    :reading(value) => value
    :refused(reason) => return :error(reason)
    :fault(fault) => return :error(explain(fault))
  }

  job = outcome.job
  @append(Entry {
    time: Clock.now(),
    script,
    connection: Int(job.script),
    mode: job.settings.mode.name,
    range: job.settings.range.word,
    reading,
    in_sequence: job.in_sequence,
  }) catch e {
    Log.line("can't write the log: {e}")
    return :error("the reading couldn't be logged")
  }

  :reading(reading)
}

// The line is on the disk when this returns.
fn Logbook.append(edit self, entry: Entry) {
  claim if succeeds { io.append_lines returned _ }

  // A write that fails is remembered until it has been repaired, and nothing is added till then.
  claim before io.append_lines(_, _, _, _) {
    (old @damage) is none or FailedWrite.repair returned _
  }

  claim after io.append_lines(_, _, _, _) failed problem {
    problem.reason is :busy or @damage is not none or FailedWrite.repair returned _
  }

  // Repairs apart, all that's written is one whole line, in the log's own file, which reads back as
  // the entry.
  claim never uses files except [io.stat, io.append_lines, FailedWrite.repair]
  claim before FailedWrite.repair(_, file, _) { file == old @path }
  claim before io.append_lines(file, lines, header, _) {
    file == (old @path)
      and header.is_empty()
      and lines.last() == '\n'
      and json.spells(lines[..lines.size - 1], entry)
      and not io.append_lines called
  }

  @recover()
  line = "{json.encode(entry)}\n"
  before = io.stat(@path)
  io.append_lines(@path, line, wait: lock_wait) catch e {
    // Nothing was written if another program kept the log locked.
    if e.reason is not :busy { @damage = FailedWrite { line, before } }

    // The sooner the better, since a broker that's killed forgets the damage.
    @recover(wait: 0s) catch _ {}
    fail e
  }
}

// Repairs what a failed write has left in the log, if anything.
pub fn Logbook.recover(edit self, wait: Duration = lock_wait) {
  if @damage is some(damage) { damage.repair(@path, wait) }
  @damage = none
}
