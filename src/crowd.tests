// Several scripts use the real broker at once, while the helper has every kind of trouble. The
// rules are judged by what the scripts, the meter and the log saw, and not by the broker's state.
import io
import random
import tasks
import server/scenarios
import ./logbook { Entry }
import ./workshop {
  Rig, RigState, Script, Trouble, busy, called_off, drops_reported, is_just_after, logged,
  readings_logged, with_broker,
}

with Rig = RigState.new()

// Events that are closer than this may have reached the broker in either order.
const blur = 20ms

data Span { from: MonotonicTime, to: MonotonicTime }

// A script that acts at random, and notes what happens to it.
type Tester {
  name: Text,
  connection: Int,
  script: Script,
  rng: random.Rng,
  mode: Text = "dcv",
  range: Text = "auto",
  is_urgent: Bool = false,
  // How long each request in the queue waited for its answer, and whether it was urgent.
  waits: List<(Span, Bool)> = [],
  // The positions of its readings among all that the meter took.
  readings: List<Int> = [],
  // The positions of all that the meter took during its sequences.
  reserved: List<Int> = [],
  errors: Int = 0,
}

fn Tester.work(edit self) {
  for _ in 0..6 {
    _ = tasks.sleep(@rng.below(200) * 1ms)
    @change_settings()
    from = Clock.monotonic()
    if @rng.below(4) == 0 {
      expect @script.ask("BEGIN") == "OK"
      @waits.push((Span { from, to: Clock.monotonic() }, @is_urgent))
      @run_sequence()
    } else {
      @read(in_sequence: false)
      @waits.push((Span { from, to: Clock.monotonic() }, @is_urgent))
    }
  }
}

fn Tester.change_settings(edit self) {
  if @rng.below(3) == 0 {
    (@mode, @range) = (["dcv", "ohms"][@rng.below(2)], "auto")
    expect @script.ask("MODE {@mode}") == "OK"
  }

  if @rng.below(4) == 0 {
    @range = ["auto", "20"][@rng.below(2)]
    expect @script.ask("RANGE {@range}") == "OK"
  }

  if @rng.below(4) == 0 {
    @is_urgent = not @is_urgent
    expect @script.ask(if @is_urgent { "URGENT on" } else { "URGENT off" }) == "OK"
  }
}

fn Tester.run_sequence(edit self) {
  taken_before = Rig.readings().size
  for _ in 0..2 {
    @read(in_sequence: true)
    _ = tasks.sleep(@rng.below(500) * 1ms)
    @change_settings()
  }

  for position in taken_before..Rig.readings().size { @reserved.push(position) }
  expect @script.ask("END") == "OK"
}

fn Tester.read(edit self, in_sequence: Bool) {
  (asked_at, taken_before) = (Clock.now(), Rig.readings().size)
  answer = @script.ask("READ")
  value = answer.strip_prefix("READING ") else {
    expect answer.starts_with("ERROR ")
    @errors += 1
    return
  }

  // The meter took it after the script had asked, and under the script's settings.
  position = Rig.readings().find_last_where(each => each == value) else panic("it was never taken")
  expect position >= taken_before and value.contains(" {@mode} {@range} #")
  @readings.push(position)

  // It's in the log already.
  entry = logged().last_where(each => each.script == @name) else panic("it wasn't logged")
  expect asked_at <= entry.time <= Clock.now()
  expect entry == Entry {
    time: entry.time,
    script: @name,
    connection: @connection,
    mode: @mode,
    range: @range,
    reading: value,
    in_sequence,
  }
}

const harmful_troubles: List<Trouble> = [
  :late(1500ms),
  :late(1h),
  :stays_silent,
  :refuses,
  :dies,
  :babbles("#!@"),
]

// Makes the meter slow enough for a queue to form. Returns how many troubles are worse than that.
fn plan_troubles(edit rng: random.Rng) -> Int {
  var harmful = 0
  for (word, count) in [("SYNC", 4), ("MODE", 10), ("RANGE", 10), ("READ", 30)] {
    for _ in 0..count {
      is_harmful = rng.below(6) == 0
      if is_harmful { harmful += 1 }
      trouble = harmful_troubles[rng.below(harmful_troubles.size)]
      Rig.plan(word, if is_harmful { trouble } else { :late(150ms) })
    }
  }

  harmful
}

fn run_testers(count: Int, edit rng: random.Rng) -> List<Tester> {
  var testers = List<Tester>()
  for connection in 1..=count {
    name = "script{connection}"
    script = Script.connect(name)
    testers.push(Tester { name, connection, script, rng: random.new(u32(rng.below(1 << 30))) })
  }

  tasks.each(edit testers, (_, tester) => tester.work())
  testers
}

type Limit = Int where 0 <= it <= 2

test "five scripts at once keep to every rule, through the whole broker" (seed: u32, limit: Limit)
    with scenarios {
  with_broker("--timeout 1s --max-overtakes {limit}", _ => {
    var rng = random.new(seed)
    harmful = plan_troubles(edit rng)
    testers = run_testers(5, edit rng)

    // No reading went to two scripts, and the log has no others. A trouble costs one at most.
    readings = testers.flat_map(tester => tester.readings)
    expect Set.of(readings).size == readings.size and logged().size == readings.size
    expect testers.sum(tester => tester.errors) <= harmful

    waits = testers.flat_map(tester => tester.waits)
    for (wait, is_urgent) in waits {
      expect waits.count(
        ((other, _)) => other.from > wait.from + blur and other.to < wait.to - blur
      ) <= if is_urgent { 0 } else { limit }
    }

    for tester in testers {
      expect tester.reserved.all(at => tester.readings.has(at) or not readings.has(at))
    }
  })
}

test "however often and late the helper repeats its readings, each READ gets its own" (seed: u32)
    with scenarios {
  with_broker("", broker => {
    var rng = random.new(seed)
    repeats = List.filled_by(36, _ => rng.below(3))
    for times in repeats {
      Rig.plan("READ", :repeats(times, [0s, 50ms, 700ms][rng.below(3)]))
    }

    testers = run_testers(1 + rng.below(3), edit rng)
    _ = tasks.sleep(2s)

    taken = Rig.readings().size
    expect testers.all(tester => tester.errors == 0) and logged().size == taken
    expect testers.flat_map(tester => tester.readings).sorted() == List.filled_by(taken, at => at)
    expect drops_reported(broker.stderr()) == repeats[..taken].sum()
  })
}

type Holdup = slow_meter | locked_log | frozen_helper | sequence

// Each script asks once, at its own moment, so the order in which they asked is beyond doubt.
test "whatever holds the broker up, no request is overtaken more often than the limit allows" (
  seed: u32,
  limit: Limit,
) with scenarios {
  holdup = each(Holdup.all)
  with_broker("--timeout 2s --max-overtakes {limit}", _ => {
    var rng = random.new(seed), first = Script.connect("first"), scripts = List<Script>()
    for number in 0..5 { scripts.push(Script.connect("script{number}")) }
    rng.shuffle(edit scripts)
    for edit script in scripts {
      expect script.ask("MODE {["dcv", "ohms"][rng.below(2)]}") == "OK"
    }

    log = io.open_to_write("readings")
    match holdup {
      :slow_meter => Rig.plan("SYNC", :late(1900ms))
      :locked_log => log.lock()
      :frozen_helper => Rig.plan("SYNC", :freezes)
      :sequence => expect first.ask("BEGIN") == "OK"
    }

    // A frozen helper is being stopped for the second that follows its timeout.
    first.say("READ")
    _ = tasks.sleep(if holdup is :frozen_helper { 2s } else { 1s })
    for script in scripts {
      _ = tasks.sleep(100ms)
      script.say("READ")
    }

    _ = tasks.sleep(100ms)
    if holdup is :locked_log { log.unlock() }
    if holdup is :sequence { first.say("END") }
    var serials = List<Int>()
    for edit script in scripts {
      serials.push(script.hear().cut('#').1?.to_int() else panic("it got no reading"))
    }

    for at, serial in serials {
      expect serials[at + 1..].count(later => later < serial) <= limit
    }
  })
}

// A script that limits its waits, and notes the readings that it gets.
type Hurrier {
  script: Script,
  rng: random.Rng,
  readings: List<Text> = [],
  // From each BEGIN's OK to the END that closed it, if that END got OK too.
  unbroken: List<Span> = [],
}

fn Hurrier.work(edit self) {
  for _ in 0..6 {
    _ = tasks.sleep(@rng.below(400) * 1ms)
    limit = [0s, 300ms, 1s, 1h][@rng.below(4)]
    expect @script.ask("WAIT {limit}") == "OK"
    expect @script.ask("URGENT {["on", "off"][@rng.below(2)]}") == "OK"
    expect @script.ask("MODE {["dcv", "ohms"][@rng.below(2)]}") == "OK"
    is_sequence = @rng.below(2) == 0
    start = Clock.monotonic()
    answer = @script.ask(if is_sequence { "BEGIN" } else { "READ" })
    if answer == busy { expect is_just_after(start, limit) }
    if is_sequence {
      expect answer == "OK" or answer == busy
      @run_sequence(has_meter: answer == "OK")
    } else if answer != busy {
      @keep(answer)
    }
  }
}

fn Hurrier.run_sequence(edit self, has_meter: Bool) {
  from = Clock.monotonic()
  var is_broken = not has_meter
  for _ in 0..3 {
    answer = @script.ask("READ")
    if is_broken { expect answer == called_off }
    if answer == called_off { is_broken = true } else { @keep(answer) }
  }

  to = Clock.monotonic()
  answer = @script.ask("END")
  expect answer == called_off or (answer == "OK" and not is_broken)
  if answer == "OK" { @unbroken.push(Span { from, to }) }
}

fn Hurrier.keep(edit self, answer: Str) {
  @readings.push(answer.strip_prefix("READING ") else panic("it got {answer}"))
}

// Looks and frees at random until it's canceled, and notes when each script was freed.
type Meddler { script: Script, rng: random.Rng, freed: List<(Int, MonotonicTime)> = [] }

fn Meddler.work(edit self, scripts: Int) {
  while tasks.sleep(@rng.below(300) * 1ms) is :woke {
    tasks.uncanceled(1s, () => {
      states = @script.status().map(line => copy (line.words().get(1) else panic("no state")))
      expect states.size == scripts
      expect states[1..].all(state => state != "sequence" and state != "reading")

      index = @rng.below(scripts)
      if @script.ask("FREE {index + 1}") == "OK" { @freed.push((index, Clock.monotonic())) }
    })
  }
}

test "scripts that give up, and an operator who frees them, cause no stray reading" (seed: u32)
    with scenarios {
  with_broker("", _ => {
    var rng = random.new(seed), hurriers = List<Hurrier>()
    for _ in 0..100 { Rig.plan("READ", :late(rng.below(300) * 1ms)) }
    for number in 0..4 {
      script = Script.connect("script{number}")
      hurriers.push(Hurrier { script, rng: random.new(u32(rng.below(1 << 30))) })
    }

    var meddler = Meddler { script: Script.operator(), rng }
    tasks.cancel_when_with(
      edit meddler,
      () => tasks.each(edit hurriers, (_, hurrier) => hurrier.work()),
      other => other.work(4) catch e { panic("{e}") },
    )

    // The meter took, and the log has, just the readings that the scripts got.
    _ = tasks.sleep(1m)
    expect hurriers.flat_map(hurrier => hurrier.readings).sorted() == Rig.readings().sorted()
    expect readings_logged() == Rig.readings()

    // No sequence that was freed passed for a whole one.
    for (index, at) in meddler.freed {
      expect not hurriers[index].unbroken.any(span => span.from <= at <= span.to)
    }
  })
}
