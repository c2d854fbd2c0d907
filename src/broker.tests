import random
import ./protocol { Mode, Range }
import ./simulator { Simulator }

const ann = ScriptId(0)
const bo = ScriptId(1)
const cy = ScriptId(2)

// A broker with three scripts and a simulated meter.
type Harness { broker: Broker, simulator: Simulator = Simulator.new() }

fn Harness.new(max_overtakes: Size = 2) -> Harness {
  var broker = Broker.new(max_overtakes)
  for script in [ann, bo, cy] { broker.join(script) }
  Harness { broker }
}

fn Harness.say(edit self, script: ScriptId, line: Str) -> Answer? {
  @broker.ask(script, protocol.parse_instruction(line))
}

// Runs the meter until nothing more can be done, and returns who was told what.
fn Harness.work(edit self) -> List<(ScriptId, Text)> {
  var told = List<(ScriptId, Text)>()
  loop {
    if @broker.start_turn() is some(script) { told.push((script, "begun")) }
    command = @broker.next_command(:too_short) else return told
    if @broker.hear(@simulator.obey(command).0) is some(outcome) {
      :reading(value) = outcome.result else panic("the simulated meter has no faults")
      told.push((outcome.job.script, value))
    }
  }
}

test "each script reads under its own settings, and like settings go together" {
  var harness = Harness.new()
  expect harness.say(ann, "MODE ohms") == :ok and harness.say(cy, "MODE ohms") == :ok
  expect harness.say(bo, "RANGE 20") == :ok
  for script in [ann, bo, cy] { expect harness.say(script, "READ") is none }
  expect harness.work()
    == [(ann, "0.142 ohms auto #1"), (cy, "0.142 ohms auto #2"), (bo, "4.998 dcv 20 #3")]
}

test "settings and SYNC are answered without the meter" {
  var harness = Harness.new()
  expect harness.say(ann, "MODE acv") == :ok and harness.say(ann, "SYNC 9") == :synced("9")
  expect harness.broker.start_turn() is none and harness.broker.next_command(:too_short) is none
}

test "a new script doesn't inherit the settings of the one before it" {
  var harness = Harness.new()
  expect harness.say(ann, "MODE ohms") == :ok and harness.say(ann, "READ") is none
  expect harness.work().size == 1
  harness.broker.leave(ann)

  newcomer = ScriptId(3)
  harness.broker.join(newcomer)
  expect harness.say(newcomer, "READ") is none
  expect harness.work() == [(newcomer, "4.998 dcv auto #2")]
}

// Ann has begun a sequence, and Bo is waiting for a reading.
fn during_sequence() -> Harness {
  var harness = Harness.new()
  expect harness.say(ann, "BEGIN") is none and harness.say(bo, "READ") is none
  expect harness.work() == [(ann, "begun")]
  harness
}

test "a sequence keeps the meter until END, even while it changes its settings" {
  var harness = during_sequence()
  expect harness.say(ann, "READ") is none and harness.work() == [(ann, "4.998 dcv auto #1")]
  expect harness.say(ann, "MODE aca") == :ok
  expect harness.say(ann, "READ") is none and harness.work() == [(ann, "0.087 aca auto #2")]
  expect harness.say(ann, "END") == :ok and harness.work() == [(bo, "4.998 dcv auto #3")]
}

test "a misplaced BEGIN or END changes nothing" {
  var harness = during_sequence()
  expect harness.say(ann, "BEGIN") == :error("already in a sequence")
  expect harness.say(cy, "END") == :error("not in a sequence")
  expect harness.work() == []
}

test "a script that leaves in a sequence frees the meter" {
  var harness = during_sequence()
  harness.broker.leave(ann)
  expect harness.work() == [(bo, "4.998 dcv auto #1")]
}

test "a sequence that's called off gets only errors, up to and including its END" {
  var harness = during_sequence()
  harness.broker.call_off_sequence()
  expect harness.work() == [(bo, "4.998 dcv auto #1")]
  for line in ["READ", "BEGIN", "READ", "END"] {
    expect harness.say(ann, line) == :error("the sequence was called off")
  }

  expect harness.say(ann, "READ") is none and harness.work() == [(ann, "4.998 dcv auto #2")]
}

test "a READ that leaves the queue never reaches the meter, and its script may ask again" {
  var harness = during_sequence()
  harness.broker.withdraw(bo)
  expect harness.say(ann, "END") == :ok and harness.work() == []
  expect harness.say(bo, "READ") is none and harness.work() == [(bo, "4.998 dcv auto #1")]
}

test "a BEGIN that leaves the queue counts as a sequence that was called off" {
  var harness = during_sequence()
  expect harness.say(cy, "BEGIN") is none
  harness.broker.withdraw(cy)
  expect harness.say(ann, "END") == :ok and harness.work() == [(bo, "4.998 dcv auto #1")]
  for line in ["READ", "BEGIN", "END"] {
    expect harness.say(cy, line) == :error("the sequence was called off")
  }

  expect harness.say(cy, "BEGIN") is none and harness.work() == [(cy, "begun")]
}

// What a script has sent, kept from the spec's words alone. `asked_at` is the step at which it sent
// the line that it's waiting on.
data ModelScript {
  id: ScriptId,
  mode: Mode = :dcv,
  range: Range = :auto,
  asked_at: Int? = none,
  times_overtaken: Int = 0,
  is_in_sequence: Bool = false,
  is_urgent: Bool = false,
}

// Scripts that act at random, and a helper that's slow, loses commands and prints nonsense.
type Chaos {
  broker: Broker,
  limit: Size,
  rng: random.Rng,
  scripts: List<ModelScript> = [],
  next_id: Int = 0,
  simulator: Simulator = Simulator.new(),
  // The commands that the helper has yet to deal with, each with the step at which it was sent.
  sent: Deque<(Command, Int)> = Deque(),
  readings: Int = 0,
}

fn Chaos.new_script(edit self) -> ModelScript {
  @next_id += 1
  @broker.join(ScriptId(@next_id))
  ModelScript { id: ScriptId(@next_id) }
}

fn Chaos.script_acts(edit self, step: Int) {
  index = @rng.below(@scripts.size)
  var script = @scripts[index]
  if script.asked_at is not none { return }
  match @rng.below(13) {
    0 => {
      (script.mode, script.range) = (Mode.all[@rng.below(2)], :auto)
      expect @broker.ask(script.id, :command(:set_mode(script.mode))) == :ok
    }
    1 => {
      script.range = Range.all[@rng.below(2)]
      expect @broker.ask(script.id, :command(:set_range(script.range))) == :ok
    }
    2 | 3 if script.is_in_sequence => {
      expect @broker.ask(script.id, :end) == :ok
      script.is_in_sequence = false
    }
    2 => {
      expect @broker.ask(script.id, :begin) is none
      script.asked_at = step
    }
    4 => {
      @broker.leave(script.id)
      script = @new_script()
    }
    5 => {
      script.is_urgent = @rng.below(2) == 0
      expect @broker.ask(script.id, :urgent(script.is_urgent)) == :ok
    }
    else => {
      expect @broker.ask(script.id, :command(:read)) is none
      script.asked_at = step
    }
  }

  @scripts[index] = script
}

// Notes that a script got its answer, and returns it as it was just before.
fn Chaos.answered(edit self, id: ScriptId) -> ModelScript {
  index = @scripts.find_where(each => each.id == id) else panic("an answer for nobody")
  script = @scripts[index]
  asked_at = script.asked_at else panic("an answer that wasn't asked for")
  for edit other in @scripts {
    expect other.id == id or not other.is_in_sequence
    if not script.is_in_sequence and other.asked_at is some(earlier) and earlier < asked_at {
      other.times_overtaken += 1
      expect other.times_overtaken <= @limit and not other.is_urgent
    }
  }

  @scripts[index] = ModelScript { ..script, asked_at: none, times_overtaken: 0 }
  script
}

fn Chaos.helper_acts(edit self) {
  (command, sent_at) = @sent.pop_front() else return
  answer = @simulator.obey(command).0
  heard = match @rng.below(20) {
    0 => return
    1 => @broker.hear(none)
    2 => @broker.hear(:error("no"))
    else => @broker.hear(answer)
  }

  outcome = heard else return
  script = @answered(outcome.job.script)
  if outcome.result is :reading(value) {
    expect script.asked_at is some(asked_at) and asked_at <= sent_at
    expect value.ends_with(" {script.mode.name} {script.range.word} #{@simulator.readings_taken}")
    @readings += 1
  }
}

// The oldest urgent script that's waiting, if the meter is free and the limit lets it go first.
fn Chaos.next_urgent(self) -> ScriptId? {
  if not @broker.is_free() { return none }
  waiting = @scripts.filter_map(each => (try each.asked_at, each)).sorted_by(each => each.0)
  for (_, script) in waiting {
    if script.is_urgent { return script.id }
    if script.times_overtaken == @limit { break }
  }

  none
}

fn Chaos.take_step(edit self, step: Int) {
  match @rng.below(30) {
    0 => if @broker.lose_step(:timed_out) is some(outcome) { _ = @answered(outcome.job.script) }
    1..=14 => @script_acts(step)
    else => @helper_acts()
  }

  urgent = @next_urgent()
  if @broker.start_turn() is some(id) {
    _ = @answered(id)
    for edit script in @scripts { script.is_in_sequence = script.id == id }
  }

  expect urgent is none or urgent == (@broker.holder else @broker.meter.job?.script)

  rest: Rest = if @rng.below(4) == 0 { :since_reading } else { :too_short }
  if @broker.next_command(rest) is some(command) { @sent.push_back((command, step)) }
}

test "five scripts at once keep to every rule, whatever the helper does" (seed: u32, spare: u8) {
  limit = Int(spare) % 4
  var chaos = Chaos { broker: Broker.new(limit), limit, rng: random.new(seed) }
  for _ in 0..5 {
    script = chaos.new_script()
    chaos.scripts.push(script)
  }

  for step in 0..2000 { chaos.take_step(step) }
  expect chaos.readings >= 20
}
