// The meter's rests, through the whole broker, which may be suspended just as the helper answers.
import io
import net
import random
import tasks
import unix
import server/scenarios
import ./protocol { Mode, Range, Settings }
import ./workshop { Rig, RigState, Script, with_broker }

with Rig = RigState.new()

test "a meter that was switched off and on is set again for the next script" with scenarios {
  with_broker("", _ => {
    var ecg = Script.connect("ecg")
    ecg.choose("aca", "2")
    expect ecg.ask("READ") == "READING 0.087 aca 2 #1"
    Net.close(ecg.commands)
    Rig.turn_knob(Settings {})
    _ = Rig.take_commands()
    _ = tasks.sleep(3s)

    var defib = Script.connect("defib")
    defib.choose("aca", "2")
    expect defib.ask("READ") == "READING 0.087 aca 2 #2"
    expect Rig.take_commands() == ["MODE aca", "RANGE 2", "READ"]
    expect io.read("readings").contains(`"mode":"aca","range":"2","reading":"0.087 aca 2 #2"`)
  })
}

test "a knob that's turned during a pause in a sequence is put back, just once" with scenarios {
  with_broker("", _ => {
    var ecg = Script.connect("ecg")
    ecg.choose("aca", "2")
    expect ecg.ask("BEGIN") == "OK" and ecg.ask("READ") == "READING 0.087 aca 2 #1"
    Rig.turn_knob(Settings { mode: :ohms })
    _ = Rig.take_commands()
    _ = tasks.sleep(3s)
    for serial in 2..=4 { expect ecg.ask("READ") == "READING 0.087 aca 2 #{serial}" }
    expect Rig.take_commands() == ["MODE aca", "RANGE 2", "READ", "READ", "READ"]
    expect ecg.ask("END") == "OK"
  })
}

test "--trust says how long the settings are relied on" with scenarios {
  all_three: List<Text> = ["MODE ohms", "RANGE auto", "READ"]
  (trust, pause, commands) =
    each(("1m", 2s, all_three + ["READ", "READ"]), ("0s", 0s, all_three + all_three + all_three))

  with_broker("--trust {trust}", _ => {
    var ecg = Script.connect("ecg")
    expect ecg.ask("MODE ohms") == "OK"
    for serial in 1..=3 {
      expect ecg.ask("READ") == "READING 0.142 ohms auto #{serial}"
      _ = tasks.sleep(pause)
    }

    expect Rig.take_commands() == commands
  })
}

test "turns are chosen by the settings last confirmed, even if they aren't trusted" with scenarios {
  with_broker("--trust 0s", _ => {
    var ecg = Script.connect("ecg"), defib = Script.connect("defib"), pump = Script.connect("pump")
    ecg.choose("aca", "2")
    defib.choose("ohms", "auto")
    pump.choose("aca", "2")
    Rig.plan("READ", :late(1s))
    ecg.say("READ")
    _ = tasks.sleep(100ms)
    defib.say("READ")
    _ = tasks.sleep(100ms)
    expect pump.ask("READ") == "READING 0.087 aca 2 #2"
    expect ecg.hear() == "READING 0.087 aca 2 #1" and defib.hear() == "READING 0.142 ohms auto #3"
    expect Rig.take_commands().join(", ")
      == "MODE aca, RANGE 2, READ, MODE aca, RANGE 2, READ, MODE ohms, RANGE auto, READ"
  })
}

test "neither a slow reading nor a slow change of range counts as a rest" with scenarios {
  with_broker("", _ => {
    var ecg = Script.connect("ecg")
    Rig.plan("READ", :late(3s))
    expect ecg.ask("READ") == "READING 4.998 dcv auto #1"
    _ = Rig.take_commands()
    Rig.plan("RANGE", :late(3s))
    expect ecg.ask("RANGE 20") == "OK" and ecg.ask("READ") == "READING 4.998 dcv 20 #2"
    expect Rig.take_commands() == ["RANGE 20", "READ"]
  })
}

test "the meter rests while the helper is slow to answer the SYNC between two readings"
    with scenarios {
  with_broker("", _ => {
    var ecg = Script.connect("ecg")
    expect ecg.ask("READ") == "READING 4.998 dcv auto #1"
    Rig.plan("SYNC", :late(3s))
    ecg.say("READ")
    _ = tasks.sleep(2s)
    Rig.turn_knob(Settings { mode: :ohms })
    expect ecg.hear() == "READING 4.998 dcv auto #2"
  })
}

test "whichever answer the broker is suspended at, what's done to the resting meter is undone"
    with scenarios {
  (word, earlier) = each(("SYNC", 1), ("MODE", 0), ("RANGE", 0), ("READ", 0), ("READ", 1))
  (trust, pause) = each((0s, 300ms), (300ms, 350ms), (1s, 1050ms), (1s, 1m), (3s, 3050ms))
  late_by = each(0s, 2s)
  with_broker("--trust {trust}", _ => {
    var ecg = Script.connect("ecg")
    ecg.choose("ohms", "2")
    for _ in 0..earlier { Rig.plan(word, :late(0s)) }
    Rig.plan(word, :goes_unheard(late_by, pause, knob: Settings { mode: :acv }))
    ecg.say("READ\nREAD\nREAD")
    for serial in 1..=3 { expect ecg.hear(2m) == "READING 0.142 ohms 2 #{serial}" }
  })
}

test "however slow an answer is, a pause that's shorter than --trust isn't a rest" with scenarios {
  trust = each(300ms, 1s, 3s)
  (word, late_by) = (each("MODE", "RANGE", "READ"), each(0s, 1990ms, 2010ms))
  with_broker("--trust {trust}", _ => {
    var ecg = Script.connect("ecg")
    Rig.plan(word, :goes_unheard(late_by, trust * 9 / 10, knob: Settings {}))
    ecg.say("READ\nREAD")
    for serial in 1..=2 { expect ecg.hear() == "READING 4.998 dcv auto #{serial}" }
    expect Rig.take_commands() == ["MODE dcv", "RANGE auto", "READ", "READ"]
  })
}

test "between a READ's own settings, a pause of under 250 ms isn't a rest, even with --trust 0s"
    with scenarios {
  (pause, commands) = each(
    (100ms, "MODE ohms, RANGE auto, READ"),
    (400ms, "MODE ohms, RANGE auto, MODE ohms, RANGE auto, READ"),
  )

  with_broker("--trust 0s", _ => {
    var ecg = Script.connect("ecg")
    Rig.plan("RANGE", :goes_unheard(0s, pause, knob: Settings { mode: :ohms }))
    expect ecg.ask("MODE ohms") == "OK" and ecg.ask("READ") == "READING 0.142 ohms auto #1"
    expect Rig.take_commands().join(", ") == commands
  })
}

test "the meter rests while the whole computer is asleep" with scenarios {
  with_broker("", _ => {
    var ecg = Script.connect("ecg")
    expect ecg.ask("READ") == "READING 4.998 dcv auto #1"

    // Only this clock counts the sleep. The answers that the broker leaves are used up at the end.
    woke_at = Process.read_clock(:since_boot) + 1h.micros() * 1000
    for _ in 0..100 { Process.read_clock.answer_next(woke_at) }
    Rig.turn_knob(Settings { mode: :acv })
    expect ecg.ask("READ") == "READING 4.998 dcv auto #2"
    while Process.read_clock(:since_boot) == woke_at {}
  })
}

// Takes a reading, which has to have these settings, and then lets the meter rest. If the log is
// locked, the broker spends that time waiting to log the reading.
fn read_and_rest(edit script: Script, settings: Settings, rest: Duration, locks_log: Bool) {
  log = io.open_to_write("readings")
  if locks_log { log.lock() }
  taken_before = Rig.readings().size
  script.say("READ")
  while Rig.readings().size == taken_before { _ = tasks.sleep(1ms) }
  _ = tasks.sleep(rest)
  log.unlock()
  expect script.hear().contains(" {settings.mode.name} {settings.range.word} #")
}

fn draw_settings(edit rng: random.Rng) -> Settings {
  Settings { mode: Mode.all[rng.below(2)], range: Range.all[rng.below(2)] }
}

test "whatever is done to a resting meter is undone, and a busy one is sent no needless setting" (
  seed: u32,
) with scenarios {
  (option, trust) = each(("", 1s), ("--trust 0s", 0s), ("--trust 3s", 3s))
  with_broker(option, _ => {
    var rng = random.new(seed), trusted: Settings? = none
    var scripts: List<Script> = [Script.connect("ecg"), Script.connect("defib")]
    for _ in 0..6 {
      edit script = scripts[rng.below(2)]
      in_sequence = rng.below(2) == 0
      if in_sequence { expect script.ask("BEGIN") == "OK" }
      for _ in 0..2 {
        wanted = draw_settings(edit rng)
        script.choose(wanted.mode.name, wanted.range.word)
        rest = trust * [0, 4, 5, 8][rng.below(4)] / 5
        read_and_rest(edit script, wanted, rest, locks_log: rng.below(2) == 0)

        commands: List<Text> = ["MODE {wanted.mode.name}", "RANGE {wanted.range.word}", "READ"]
        needed = if trusted == wanted { 1 } else if trusted?.mode == wanted.mode { 2 } else { 3 }
        expect Rig.take_commands() == commands.last_items(needed)

        trusted = if rest < trust { wanted } else { none }
        if trusted is none { Rig.turn_knob(draw_settings(edit rng)) }
      }

      if in_sequence { expect script.ask("END") == "OK" }
    }
  })
}
