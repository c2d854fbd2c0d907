const ann = Job {
  script: ScriptId(1),
  settings: Settings { mode: :acv, range: :up_to_2 },
  in_sequence: false,
}

const bo = Job {
  script: ScriptId(2),
  settings: Settings { mode: :acv, range: :up_to_20 },
  in_sequence: false,
}

// Expects this command next, and gives it this answer.
fn Meter.exchange(edit self, command: Str, answer: Str) -> Result? {
  expect @next_command(:too_short)?.line() == "{command}\n"
  expect @next_command(:too_short) is none
  @hear(protocol.parse_answer(answer))?.result
}

// Returns a meter that has just given Ann a reading.
fn set_for_ann() -> Meter {
  var meter = Meter.new()
  meter.start(ann)
  expect meter.exchange("SYNC 1", "SYNC 1") is none
  expect meter.exchange("MODE acv", "OK") is none
  expect meter.exchange("RANGE 2", "OK") is none
  expect meter.exchange("READ", "READING 1") == :reading("1")
  meter
}

test "only the settings that differ are sent" {
  var meter = set_for_ann()
  meter.start(ann)
  expect meter.exchange("SYNC 2", "SYNC 2") is none
  expect meter.exchange("READ", "READING 2") == :reading("2")
  meter.start(bo)
  expect meter.exchange("RANGE 20", "OK") is none
  expect meter.exchange("READ", "READING 3") == :reading("3")
}

test "the range is sent again after a change of mode" {
  var meter = set_for_ann()
  meter.start(Job { ..ann, settings: Settings { mode: :ohms, range: :up_to_2 } })
  expect meter.exchange("MODE ohms", "OK") is none
  expect meter.next_command(:too_short) == :set_range(:up_to_2)
}

test "after a timeout, all is ignored until the new token comes back" {
  var meter = set_for_ann()
  meter.start(ann)
  expect meter.exchange("SYNC 2", "SYNC 2") is none
  expect meter.next_command(:too_short) == :read
  expect meter.lose_step(:timed_out) == Outcome { job: ann, result: :fault(:timed_out) }

  meter.start(ann)
  expect meter.exchange("SYNC 3", each("READING late", "ERROR late", "SYNC 2", "?")) is none
  expect meter.next_command(:too_short) is none and meter.hear(:synced("3")) is none
  expect meter.next_command(:too_short) == :set_mode(:acv)
}

test "a refused setting ends the request with no reading, and both settings are sent again" {
  var meter = set_for_ann()
  meter.start(bo)
  expect meter.exchange("RANGE 20", "ERROR stuck relay") == :refused("stuck relay")
  meter.start(ann)
  expect meter.next_command(:too_short) == :set_mode(:acv)
}

test "the wrong kind of answer ends the request" {
  var meter = set_for_ann()
  meter.start(bo)
  expect meter.exchange("RANGE 20", each("READING 2", "SYNC 1", "?")) == :fault(:garbled)
  expect not meter.is_in_step
}

test "a line that nobody asked for leads to a SYNC" {
  var meter = set_for_ann()
  expect meter.hear(:reading("again")) is none
  meter.start(ann)
  expect meter.next_command(:too_short) == :sync("2")
}

test "each request gets two tries at a SYNC" {
  var meter = Meter.new()
  for tokens in [(1, 2), (3, 4)] {
    meter.start(ann)
    expect meter.next_command(:too_short) == :sync("{tokens.0}")
      and meter.lose_step(:timed_out) is none
    expect meter.next_command(:too_short) == :sync("{tokens.1}")
    expect meter.lose_step(:helper_ended)?.result == :fault(:helper_ended)
  }
}

test "a reading only counts as a repeat until the helper has answered something else" {
  var meter = set_for_ann()
  meter.start(Job { ..ann, settings: Settings { mode: :ohms } })
  expect meter.exchange("MODE ohms", "READING 1") is none and meter.hear(:ok) is none
  expect meter.exchange("RANGE auto", "READING 1") == :fault(:garbled)
}

test "a wrong answer to the SYNC between two readings leads to another, and not to an error" {
  var meter = set_for_ann()
  meter.start(ann)
  expect meter.exchange("SYNC 2", each("READING 2", "ERROR busy", "OK", "SYNC 1", "?")) is none
  expect meter.exchange("SYNC 3", "SYNC 3") is none
  expect meter.next_command(:too_short) == :set_mode(:acv)
}
