// The broker is suspended just as the helper answers, so it can't tell when the answer came.
import tasks
import unix
import server/scenarios
import ./protocol { Settings }
import ./workshop { Rig, RigState, Script, with_broker }

with Rig = RigState.new()

test "whichever answer the broker is suspended at, what's done to the resting meter is undone"
    with scenarios {
  (word, earlier) = each(("SYNC", 1), ("MODE", 0), ("RANGE", 0), ("READ", 0), ("READ", 1))
  (trust, pause) = each((0s, 300ms), (300ms, 350ms), (1s, 1050ms), (1s, 1m), (3s, 3050ms))
  late_by = each(0s, 2s)
  with_broker("--trust {trust}", _ => {
    var ecg = Script.connect("ecg")
    ecg.choose("ohms", "2")
    for _ in 0..earlier { Rig.plan(word, :late(0s)) }
    Rig.plan(word, :goes_unheard(late_by, pause, knob: Settings { mode: :acv }))
    ecg.say("READ\nREAD\nREAD")
    for serial in 1..=3 { expect ecg.hear(2m) == "READING 0.142 ohms 2 #{serial}" }
  })
}

test "however slow an answer is, a pause that's shorter than --trust isn't a rest" with scenarios {
  trust = each(300ms, 1s, 3s)
  (word, late_by) = (each("MODE", "RANGE", "READ"), each(0s, 1990ms, 2010ms))
  with_broker("--trust {trust}", _ => {
    var ecg = Script.connect("ecg")
    Rig.plan(word, :goes_unheard(late_by, trust * 9 / 10, knob: Settings {}))
    ecg.say("READ\nREAD")
    for serial in 1..=2 { expect ecg.hear() == "READING 4.998 dcv auto #{serial}" }
    expect Rig.take_commands() == ["MODE dcv", "RANGE auto", "READ", "READ"]
  })
}

test "the meter rests while the whole computer is asleep" with scenarios {
  with_broker("", _ => {
    var ecg = Script.connect("ecg")
    expect ecg.ask("READ") == "READING 4.998 dcv auto #1"

    // Only this clock counts the sleep. The answers that the broker leaves are used up at the end.
    woke_at = Process.read_clock(:since_boot) + 1h.micros() * 1000
    for _ in 0..100 { Process.read_clock.answer_next(woke_at) }
    Rig.turn_knob(Settings { mode: :acv })
    expect ecg.ask("READ") == "READING 4.998 dcv auto #2"
    while Process.read_clock(:since_boot) == woke_at {}
  })
}
