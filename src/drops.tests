// How the whole broker drops late and repeated readings, and reports them.
import io
import random
import tasks
import server/scenarios { HostProcess }
import ./workshop {
  Rig, RigState, Script, drops_reported, is_just_after, readings_logged, scripts_logged, timed_out,
  with_broker,
}

with Rig = RigState.new()

test "a late reading is dropped, and the script that was waiting gets its own" with scenarios {
  with_broker("", broker => {
    var ecg = Script.connect("ecg"), defib = Script.connect("defib")
    Rig.plan("READ", :late(7s))
    start = Clock.monotonic()
    ecg.say("READ")
    _ = tasks.sleep(1s)
    defib.say("READ")
    expect ecg.hear() == timed_out and is_just_after(start, 5s)
    expect defib.hear() == "READING 4.998 dcv auto #2" and is_just_after(start, 7s)
    expect ecg.hear() == "nothing"
    expect broker.stderr().contains("dropped a reading") and not io.read("readings").contains("#1")
  })
}

test "a reading that's printed twice doesn't answer the script that's waiting" with scenarios {
  with_broker("", broker => {
    var ecg = Script.connect("ecg"), defib = Script.connect("defib")
    ecg.choose("aca", "2")
    defib.choose(each("aca", "ohms"), "2")
    Rig.plan("READ", :prints(["READING 0.087", "READING 0.087"]))
    Rig.plan("READ", :prints(["READING 0.450"]))
    ecg.say("READ")
    _ = tasks.sleep(5ms)
    expect defib.ask("READ") == "READING 0.450" and ecg.hear() == "READING 0.087"
    expect scripts_logged() == "ecg defib" and readings_logged() == ["0.087", "0.450"]
    expect broker.stderr().count("dropped a reading") == 1
  })
}

test "two true readings may have the same text" with scenarios {
  with_broker("", broker => {
    var ecg = Script.connect("ecg")
    for _ in 0..2 {
      Rig.plan("READ", :prints(["READING 0.087"]))
      expect ecg.ask("READ") == "READING 0.087"
    }

    expect scripts_logged() == "ecg ecg" and readings_logged() == ["0.087", "0.087"]
    expect not broker.stderr().contains("dropped")
  })
}

const blur = 5ms

// When each line about dropped readings appeared, to within `blur`.
type Sightings { single: List<MonotonicTime> = [], counted: List<MonotonicTime> = [] }

fn Sightings.watch(edit self, broker: HostProcess) {
  while tasks.sleep(blur) is :woke {
    reports = broker.stderr()
    single = reports.count("dropped a reading")
    @single.grow_to(single, Clock.monotonic())
    @counted.grow_to(reports.count("dropped") - single, Clock.monotonic())
  }
}

fn is_at_most_per_second(limit: Int, times: [MonotonicTime]) -> Bool {
  times.all(start => times.count(time => start <= time < start + 1s - blur) <= limit)
}

test "however readings are dropped, a second has at most ten lines and a count, and none is missed" (
  seed: u32,
) with scenarios {
  with_broker("", broker => {
    var rng = random.new(seed), ecg = Script.connect("ecg"), seen = Sightings {}, dropped = 0
    ends_by_signal = rng.below(2) == 0
    tasks.cancel_when_with(
      edit seen,
      () => {
        for _ in 0..4 {
          _ = tasks.sleep(rng.below(1200) * 1ms)
          (times, gap) = ([1, 9, 10, 11, 40][rng.below(5)], [0s, 20ms][rng.below(2)])
          Rig.plan("READ", :repeats(times, gap))
          expect ecg.ask("READ").starts_with("READING ") and ecg.ask("READ").starts_with("READING ")
          dropped += times
        }

        if ends_by_signal { broker.signal(:term) }
        _ = tasks.sleep(1100ms)
      },
      sightings => sightings.watch(broker),
    )

    expect is_at_most_per_second(10, seen.single) and is_at_most_per_second(1, seen.counted)
    expect drops_reported(broker.stderr()) == dropped and seen.single.size >= min(dropped, 10)
    expect broker.exit_code() == if ends_by_signal { 143 } else { none }
  })
}
