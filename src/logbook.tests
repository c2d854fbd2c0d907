import random
import sim
import system { FakeDisk, FakeLog }
import ./meter { Job }
import ./protocol { Settings }
import ./turns { ScriptId }
import ./workshop { readings_logged }

with Fs, Disk, FileInfo, FileControl = FakeDisk.new(), Log = FakeLog.new()

const job = Job {
  script: ScriptId(3),
  settings: Settings { mode: :aca, range: :up_to_2 },
  in_sequence: false,
}

fn Logbook.take_reading(edit self, value: Str) -> Answer {
  @record(Outcome { job, result: :reading(value) }, "ecg")
}

test "a reading is logged with its script and settings, and outlasts a power cut" {
  var logbook = Logbook.open("log")
  expect logbook.take_reading(`0.087 "mA"`) == :reading(`0.087 "mA"`)
  Disk.restart(each(0..10))
  expect io.read_text("log").ends_with(
    `"script":"ecg","connection":3,"mode":"aca","range":"2","reading":"0.087 \"mA\"","in_sequence":false}`
      + "\n"
  )
}

test "a later run adds to the log" {
  for value in ["1", "2"] {
    var logbook = Logbook.open("log")
    _ = logbook.take_reading(value)
  }

  expect readings_logged("log") == ["1", "2"]
}

test "a reading that can't be logged is withheld, and the log recovers" {
  var logbook = Logbook.open("log")
  Fs.free_bytes = 0
  expect logbook.take_reading("1") == :error("the reading couldn't be logged")
  Fs.free_bytes = 1 << 20
  expect logbook.take_reading("2") == :reading("2")
  expect readings_logged("log") == ["2"]
}

test "a failure becomes an error, and isn't logged as a reading" {
  var logbook = Logbook.open("log")
  expect logbook.record(Outcome { job, result: :refused("fuse") }, "ecg") == :error("fuse")
  expect logbook.record(Outcome { job, result: :fault(:timed_out) }, "ecg")
    == :error("the meter didn't answer in time")
  expect readings_logged("log").is_empty()
}

test "whatever the disk does, every reading that's handed on is in the log" {
  var logbook = Logbook.open("log")
  handed_on =
    simulate(() => ["1", "2", "3"].filter(value => logbook.take_reading(value) is :reading(_)))
  Disk.restart(Sim.below(9))
  for value in handed_on { expect io.read("log").contains("\"reading\":\"{value}\"") }
}

const withheld = Answer.error("the reading couldn't be logged")

// The next line can't be synced, and then can't be taken back.
fn fail_sync_and_cut() {
  Fs.failing_syncs = 1
  Disk.truncate_and_reopen.answer_next(:failed(:other))
}

test "a line that can't be synced or taken back doesn't cost later ones in a power cut" {
  var logbook = Logbook.open("log")
  fail_sync_and_cut()
  expect logbook.take_reading("1") == withheld
  for value in ["2", "3"] { expect logbook.take_reading(value) == :reading(value) }
  Disk.restart(each(0..10))
  expect io.read("log").contains(`"reading":"2"`)
  expect readings_logged("log") == ["2", "3"]
}

test "readings are withheld until the log is repaired, and that leaves no trace" {
  var logbook = Logbook.open("log")
  fail_sync_and_cut()
  for value in ["1", "2"] {
    Disk.resize.answer_next(:failed(:other))
    expect logbook.take_reading(value) == withheld
  }

  if each(false, true) { Fs.drop_cache() }
  expect logbook.take_reading("3") == :reading("3")
  Disk.restart(each(0..10))
  expect readings_logged("log") == ["3"]
}

test "a repair spares a log that has taken the damaged one's place" {
  var logbook = Logbook.open("log")
  fail_sync_and_cut()
  Disk.resize.answer_next(:failed(:other))
  expect logbook.take_reading("1") == withheld
  io.save("log", note)
  expect logbook.take_reading("2") == :reading("2") and io.read("log").starts_with(note)
}

test "a log of 1 MB that has filled its disk goes on in the same file once 8 KB is free" {
  earlier = "an earlier line\n".repeat(1 << 16)
  io.save("log", earlier)
  file = io.open("log")
  var logbook = Logbook.open("log")
  Fs.free_bytes = each(0, 50)
  expect logbook.take_reading("1") == withheld
  Fs.free_bytes = 8192
  expect logbook.take_reading("2") == :reading("2")
  contents = file.read_all()
  expect contents.starts_with(earlier)
  expect json.decode<Entry>(contents[earlier.size..]).reading == "2"
}

// Takes a reading while the disk fails some of its syncs and other calls, and may fill up.
fn Logbook.take_reading_with_faults(edit self, value: Str, edit rng: random.Rng) -> Answer {
  Fs.failing_syncs = rng.below(3)
  for _ in 0..rng.below(5) { Fs.failing_calls.push(rng.below([3, 25][rng.below(2)])) }
  if rng.below(5) == 0 { Fs.free_bytes = rng.below(200) }
  answer = @take_reading(value)
  (Fs.failing_syncs, Fs.failing_calls, Fs.free_bytes) = (0, [], 1 << 30)
  answer
}

const note = "another program's line\n"

test "after any run of disk errors the log recovers, and a power cut takes nothing that was seen" (
  seed: u32,
) {
  var rng = random.new(seed)
  for _ in 0..20 {
    // The log may end with a torn line, and anywhere in a block of the disk.
    size = [0, 4095, 4096, 3800 + rng.below(300)][rng.below(4)]
    io.save("log", "x".repeat(size) + if rng.below(2) == 0 { "\n" } else { "" })
    io.save("moved", "")
    Fs.truncate_always_writes = rng.below(2) == 0
    var logbook = Logbook.open("log")
    var seen = List<Text>()
    moved_at = rng.below(20)
    for step in 0..8 {
      if step == moved_at { io.rename("log", "moved") }
      if rng.below(8) == 0 { io.append_lines("log", note) }
      if rng.below(4) == 0 { Fs.drop_cache() }
      notes = both_logs().count(note)
      if rng.below(3) == 0 {
        expect logbook.take_reading("{step}") == :reading("{step}")
        seen.push("{step}")
      } else if logbook.take_reading_with_faults("{step}", edit rng) is :reading(value) {
        seen.push(value)
      }

      expect both_logs().count(note) == notes
    }

    Disk.restart(rng.below(9))
    kept = both_logs().lines().filter_map(line => json.try_decode<Entry>(line)?.reading)
    for value in seen { expect kept.has(value) }
    expect both_logs().contains("x".repeat(size))
  }
}

fn both_logs() -> Text {
  concat([io.read("moved"), "\n", io.read("log") catch io.Error { reason: :missing, .. } { [] }])
    .utf8_lossy()
}
