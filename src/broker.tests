import ./simulator { Simulator }

const ann = ScriptId(0)
const bo = ScriptId(1)
const cy = ScriptId(2)

// A broker with three scripts and a simulated meter.
type Workshop { broker: Broker, simulator: Simulator = Simulator.new() }

fn Workshop.new(max_overtakes: Size = 2) -> Workshop {
  var broker = Broker.new(max_overtakes)
  for script in [ann, bo, cy] { broker.join(script) }
  Workshop { broker }
}

fn Workshop.say(edit self, script: ScriptId, line: Str) -> Answer? {
  @broker.ask(script, protocol.parse_instruction(line))
}

// Runs the meter until nothing more can be done, and returns who was told what.
fn Workshop.work(edit self) -> List<(ScriptId, Text)> {
  var told = List<(ScriptId, Text)>()
  loop {
    if @broker.start_turn() is some(script) { told.push((script, "begun")) }
    command = @broker.next_command() else return told
    if @broker.hear(@simulator.obey(command).0) is some(outcome) {
      :reading(value) = outcome.result else panic("the simulated meter has no faults")
      told.push((outcome.request.script, value))
    }
  }
}

test "each script reads under its own settings, and like settings go together" {
  var shop = Workshop.new()
  expect shop.say(ann, "MODE ohms") == :ok and shop.say(cy, "MODE ohms") == :ok
  expect shop.say(bo, "RANGE 20") == :ok
  for script in [ann, bo, cy] { expect shop.say(script, "READ") is none }
  expect shop.work()
    == [(ann, "0.142 ohms auto #1"), (cy, "0.142 ohms auto #2"), (bo, "4.998 dcv 20 #3")]
}

test "settings and SYNC are answered without the meter" {
  var shop = Workshop.new()
  expect shop.say(ann, "MODE acv") == :ok and shop.say(ann, "SYNC 9") == :synced(9)
  expect shop.broker.start_turn() is none and shop.broker.next_command() is none
}

test "a new script doesn't inherit the settings of the one before it" {
  var shop = Workshop.new()
  expect shop.say(ann, "MODE ohms") == :ok and shop.say(ann, "READ") is none
  expect shop.work().size == 1
  shop.broker.leave(ann)

  newcomer = ScriptId(3)
  shop.broker.join(newcomer)
  expect shop.say(newcomer, "READ") is none
  expect shop.work() == [(newcomer, "4.998 dcv auto #2")]
}

// Ann has begun a sequence, and Bo is waiting for a reading.
fn during_sequence() -> Workshop {
  var shop = Workshop.new()
  expect shop.say(ann, "BEGIN") is none and shop.say(bo, "READ") is none
  expect shop.work() == [(ann, "begun")]
  shop
}

test "a sequence keeps the meter until END, even while it changes its settings" {
  var shop = during_sequence()
  expect shop.say(ann, "READ") is none and shop.work() == [(ann, "4.998 dcv auto #1")]
  expect shop.say(ann, "MODE aca") == :ok
  expect shop.say(ann, "READ") is none and shop.work() == [(ann, "0.087 aca auto #2")]
  expect shop.say(ann, "END") == :ok and shop.work() == [(bo, "4.998 dcv auto #3")]
}

test "a misplaced BEGIN or END changes nothing" {
  var shop = during_sequence()
  expect shop.say(ann, "BEGIN") == :error("already in a sequence")
  expect shop.say(cy, "END") == :error("not in a sequence")
  expect shop.work() == []
}

test "a script that leaves in a sequence frees the meter" {
  var shop = during_sequence()
  shop.broker.leave(ann)
  expect shop.work() == [(bo, "4.998 dcv auto #1")]
}

test "a sequence that's called off gets only errors, up to and including its END" {
  var shop = during_sequence()
  shop.broker.call_off_sequence()
  expect shop.work() == [(bo, "4.998 dcv auto #1")]
  for line in ["READ", "BEGIN", "READ", "END"] {
    expect shop.say(ann, line) == :error("the sequence was called off")
  }

  expect shop.say(ann, "READ") is none and shop.work() == [(ann, "4.998 dcv auto #2")]
}
