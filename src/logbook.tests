import sim
import system { FakeDisk, FakeLog }
import ./protocol { Settings }
import ./turns { Request, ScriptId }

with Fs, Disk, FileInfo, FileControl = FakeDisk.new(), Log = FakeLog.new()

const request = Request { script: ScriptId(3), settings: Settings { mode: :aca, range: :up_to_2 } }

fn Logbook.take_reading(self, value: Str) -> Answer {
  @record(Outcome { request, result: :reading(value) }, "ecg", false)
}

fn logged() -> List<Entry> {
  io.read_text("log").lines().map(line => json.decode<Entry>(line))
}

test "a reading is logged with its script and settings, and outlasts a power cut" {
  expect Logbook.open("log").take_reading(`0.087 "mA"`) == :reading(`0.087 "mA"`)
  Disk.restart(each(0..10))
  expect io.read_text("log").ends_with(
    `"script":"ecg","connection":3,"mode":"aca","range":"2","reading":"0.087 \"mA\"","in_sequence":false}`
      + "\n"
  )
}

test "a later run adds to the log" {
  for value in ["1", "2"] { _ = Logbook.open("log").take_reading(value) }
  expect logged().map(entry => entry.reading) == ["1", "2"]
}

test "a reading that can't be logged is withheld, and the log recovers" {
  logbook = Logbook.open("log")
  Fs.free_bytes = 0
  expect logbook.take_reading("1") == :error("the reading couldn't be logged")
  Fs.free_bytes = 1 << 20
  expect logbook.take_reading("2") == :reading("2")
  expect logged().map(entry => entry.reading) == ["2"]
}

test "a failure becomes an error, and isn't logged as a reading" {
  logbook = Logbook.open("log")
  expect logbook.record(Outcome { request, result: :refused("fuse") }, "ecg", false)
    == :error("fuse")
  expect logbook.record(Outcome { request, result: :fault(:timed_out) }, "ecg", false)
    == :error("the meter didn't answer in time")
  expect logged().is_empty()
}

test "whatever the disk does, every reading that's handed on is in the log" {
  logbook = Logbook.open("log")
  handed_on =
    simulate(() => ["1", "2", "3"].filter(value => logbook.take_reading(value) is :reading(_)))
  Disk.restart(Sim.below(9))
  for value in handed_on { expect io.read("log").contains("\"reading\":\"{value}\"") }
}

const withheld = Answer.error("the reading couldn't be logged")

// The next line can't be synced, and then can't be taken back.
fn fail_sync_and_cut() {
  Fs.failing_syncs = 1
  Disk.truncate_and_reopen.answer_next(:failed(:other))
}

test "a line that can't be synced or taken back doesn't cost later ones in a power cut" {
  logbook = Logbook.open("log")
  fail_sync_and_cut()
  expect logbook.take_reading("1") == withheld
  for value in ["2", "3"] { expect logbook.take_reading(value) == :reading(value) }
  Disk.restart(each(0..10))
  expect io.read("log").contains(`"reading":"2"`)
  expect logged().map(entry => entry.reading) == ["2", "3"]
}

test "a log of 1 MB that has filled its disk goes on in the same file once 8 KB is free" {
  earlier = "an earlier line\n".repeat(1 << 16)
  io.save("log", earlier)
  file = io.open("log")
  logbook = Logbook.open("log")
  Fs.free_bytes = each(0, 50)
  expect logbook.take_reading("1") == withheld
  Fs.free_bytes = 8192
  expect logbook.take_reading("2") == :reading("2")
  contents = file.read_all()
  expect contents.starts_with(earlier)
  expect json.decode<Entry>(contents[earlier.size..]).reading == "2"
}
