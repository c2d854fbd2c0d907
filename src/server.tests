import io
import net
import sim
import tasks
import server/scenarios { main_host, power_loss, start_command }
import ./protocol { Settings }
import ./workshop {
  Rig, RigState, Script, called_off, is_just_after, logged, readings_logged, scripts_logged,
  timed_out, with_broker,
}

with Rig = RigState.new()

test "a helper that's killed while nothing is waiting doesn't take the settings with it"
    with scenarios {
  with_broker("", _ => {
    var ecg = Script.connect("ecg")
    expect ecg.ask("MODE ohms") == "OK" and ecg.ask("RANGE 2") == "OK"
    expect ecg.ask("READ") == "READING 0.142 ohms 2 #1"
    Rig.kill_helper()
    _ = tasks.sleep(1s)
    expect ecg.ask("READ") == "READING 0.142 ohms 2 #1"
  })
}

test "a late reading is dropped, and the script that was waiting gets its own" with scenarios {
  with_broker("", broker => {
    var ecg = Script.connect("ecg"), defib = Script.connect("defib")
    Rig.plan("READ", :late(7s))
    start = Clock.monotonic()
    ecg.say("READ")
    _ = tasks.sleep(1s)
    defib.say("READ")
    expect ecg.hear() == timed_out and is_just_after(start, 5s)
    expect defib.hear() == "READING 4.998 dcv auto #2" and is_just_after(start, 7s)
    expect ecg.hear() == "nothing"
    expect broker.stderr().contains("dropped a reading") and not io.read("readings").contains("#1")
  })
}

test "nothing that a helper prints puts off a timeout" with scenarios {
  with_broker("--timeout 3s", _ => {
    var ecg = Script.connect("ecg")
    expect ecg.ask("MODE acv") == "OK"
    Rig.plan("READ", :babbles(each("#!@", "OK", "SYNC 1")))
    expect ecg.ask("READ") == "ERROR the meter's answer made no sense"

    // The next request's SYNC times out, and its second try goes to a new helper.
    start = Clock.monotonic()
    expect ecg.ask("READ") == "READING 229.600 acv auto #1" and is_just_after(start, 3s)
  })
}

test "a request gives up after two tries at a SYNC, and the next one tries again" with scenarios {
  with_broker("--timeout 3s", _ => {
    var ecg = Script.connect("ecg")
    for _ in 0..2 { Rig.plan("SYNC", :babbles(each("#!@", "READING 1"))) }
    start = Clock.monotonic()
    expect ecg.ask("READ") == timed_out and is_just_after(start, 6s)
    expect ecg.ask("READ") == "READING 4.998 dcv auto #1"
  })
}

test "the helper has the whole timeout for each command" with scenarios {
  with_broker("--timeout 3s", _ => {
    var ecg = Script.connect("ecg")
    for word in ["SYNC", "MODE", "RANGE", "READ"] { Rig.plan(word, :late(2900ms)) }
    start = Clock.monotonic()
    expect ecg.ask("READ") == "READING 4.998 dcv auto #1" and is_just_after(start, 4 * 2900ms)
  })
}

test "a setting that's confirmed too late isn't relied on, and nor is the one before"
    with scenarios {
  with_broker("", _ => {
    var ecg = Script.connect("ecg"), defib = Script.connect("defib")
    expect ecg.ask("READ") == "READING 4.998 dcv auto #1"
    (word, value) = each(("MODE", "ohms"), ("RANGE", "20"))
    Rig.plan(word, :late(6s))
    expect defib.ask("{word} {value}") == "OK" and defib.ask("READ") == timed_out
    expect ecg.ask("READ") == "READING 4.998 dcv auto #2"
  })
}

test "nothing that another script sends puts off a timeout" with scenarios {
  with_broker("--timeout 3s", _ => {
    var ecg = Script.connect("ecg"), defib = Script.connect("defib")
    Rig.plan("READ", :late(1h))
    start = Clock.monotonic()
    answer = tasks.cancel_when_with(edit defib, () => ecg.ask("READ"), other => other.chatter())
    expect answer == timed_out and is_just_after(start, 3s)
  })
}

// Keeps sending lines that the broker answers by itself, until it's canceled.
fn Script.chatter(edit self) {
  while tasks.sleep(300ms) is :woke {
    for line in ["SYNC 1", "RANGE 2", "END", "what"] {
      _ = @ask(line) catch _ { return }
    }
  }
}

test "nothing that another script sends keeps a stalled sequence going" with scenarios {
  with_broker("--max-idle 10s", _ => {
    var ecg = Script.connect("ecg"), defib = Script.connect("defib"), pump = Script.connect("pump")
    start = Clock.monotonic()
    expect ecg.ask("BEGIN") == "OK"
    answer = tasks.cancel_when_with(edit pump, () => defib.ask("READ"), other => other.chatter())
    expect answer == "READING 4.998 dcv auto #1" and is_just_after(start, 10s)
    expect ecg.ask("READ") == called_off and ecg.ask("END") == called_off
  })
}

test "any whole line keeps a script's own sequence going, but a part of one doesn't"
    with scenarios {
  with_broker("--max-idle 10s", _ => {
    var ecg = Script.connect("ecg"), defib = Script.connect("defib")
    expect ecg.ask("BEGIN") == "OK"
    defib.say("READ")
    for line in ["SYNC 1", "MODE aca", "READ", "what", "BEGIN"] {
      expect defib.hear(9s) == "nothing"
      expect ecg.ask(line) != called_off
    }

    start = Clock.monotonic()
    expect defib.hear(9s) == "nothing"
    ecg.commands.add("RE")
    expect defib.hear() == "READING 4.998 dcv auto #2" and is_just_after(start, 10s)
  })
}

test "a script isn't idle while it waits for its turn or for the meter" with scenarios {
  with_broker("--max-idle 1s", _ => {
    var ecg = Script.connect("ecg"), defib = Script.connect("defib")
    for _ in 0..2 { Rig.plan("READ", :late(4s)) }
    defib.say("READ")
    _ = tasks.sleep(100ms)
    expect ecg.ask("BEGIN") == "OK"
    _ = tasks.sleep(900ms)
    expect ecg.ask("READ") == "READING 4.998 dcv auto #2"
    _ = tasks.sleep(900ms)
    expect ecg.ask("END") == "OK"
  })
}

test "a sequence may be idle for ten minutes by default" with scenarios {
  with_broker("", _ => {
    var ecg = Script.connect("ecg"), defib = Script.connect("defib")
    start = Clock.monotonic()
    expect ecg.ask("BEGIN") == "OK"
    defib.say("BEGIN")
    expect defib.hear(1h) == "OK" and is_just_after(start, 10m)
  })
}

test "a READ that fails doesn't end its sequence" with scenarios {
  with_broker("", _ => {
    var ecg = Script.connect("ecg"), defib = Script.connect("defib")
    expect ecg.ask("BEGIN") == "OK"
    defib.say("READ")
    Rig.plan("READ", :late(1h))
    expect ecg.ask("READ") == timed_out and defib.hear(1m) == "nothing"
    expect ecg.ask("READ") == "READING 4.998 dcv auto #1" and ecg.ask("END") == "OK"
    expect defib.hear() == "READING 4.998 dcv auto #2"
  })
}

test "a script that doesn't read its answers loses its sequence, and holds up nobody else"
    with scenarios {
  with_broker("--max-idle 10s", _ => {
    var ecg = Script.connect("ecg", lets_answers_pile_up: true), defib = Script.connect("defib")
    expect ecg.ask("BEGIN") == "OK"
    flood = "SYNC 1000000000000000000\n".repeat(100)
    answer = tasks.cancel_when(
      () => defib.ask("READ"),
      () => while tasks.sleep(10ms) is :woke {
        ecg.commands.add(flood) catch _ { return }
      },
    )

    expect answer == "READING 4.998 dcv auto #1"
  })
}

test "only a switch is put off by lingering, and only from the last reading" with scenarios {
  with_broker("--linger 1100ms", _ => {
    var ecg = Script.connect("ecg"), defib = Script.connect("defib"), pump = Script.connect("pump")
    expect defib.ask("MODE ohms") == "OK" and ecg.ask("READ") == "READING 4.998 dcv auto #1"
    defib.say("READ")
    _ = tasks.sleep(500ms)
    start = Clock.monotonic()
    expect ecg.ask("READ") == "READING 4.998 dcv auto #2" and is_just_after(start, 0s)
    answer = tasks.cancel_when_with(edit pump, () => defib.hear(), other => other.chatter())
    expect answer == "READING 0.142 ohms auto #3" and is_just_after(start, 1100ms)
  })
}

test "lingering ends on time when nothing else happens" with scenarios {
  linger = each(30ms, 130ms, 1s)
  with_broker("--linger {linger}", _ => {
    var ecg = Script.connect("ecg")
    _ = tasks.sleep(1s)
    expect ecg.ask("READ") == "READING 4.998 dcv auto #1"
    start = Clock.monotonic()
    expect ecg.ask("MODE ohms") == "OK" and ecg.ask("READ") == "READING 0.142 ohms auto #2"
    expect is_just_after(start, linger)
  })
}

test "a script that asks again and again overtakes another just as often as it may" with scenarios {
  (option, limit) = each(("", 3), ("--max-overtakes 0", 0), ("--max-overtakes 5", 5))
  with_broker(option, _ => {
    var ecg = Script.connect("ecg"), defib = Script.connect("defib")
    expect defib.ask("MODE ohms") == "OK" and ecg.ask("BEGIN") == "OK"
    expect ecg.ask("READ") == "READING 4.998 dcv auto #1"
    defib.say("READ")
    expect ecg.ask("READ") == "READING 4.998 dcv auto #2" and ecg.ask("END") == "OK"
    for _ in 0..10 { expect ecg.ask("READ").starts_with("READING 4.998 dcv auto") }
    expect defib.hear() == "READING 0.142 ohms auto #{3 + limit}"
  })
}

test "requests that come while the log is locked are served in the order that they came"
    with scenarios {
  with_broker("--max-overtakes 0", _ => {
    var ecg = Script.connect("ecg"), defib = Script.connect("defib"), pump = Script.connect("pump")
    log = io.open_to_write("readings")
    log.lock()
    ecg.say("READ")
    _ = tasks.sleep(1s)
    pump.say("READ")
    _ = tasks.sleep(1s)
    defib.say("READ")
    _ = tasks.sleep(1s)
    log.unlock()
    expect ecg.hear() == "READING 4.998 dcv auto #1"
    expect pump.hear() == "READING 4.998 dcv auto #2"
    expect defib.hear() == "READING 4.998 dcv auto #3"
  })
}

test "SYNC comes back as it was sent, with a leading zero or more digits than an Int has"
    with scenarios {
  with_broker("", _ => {
    var ecg = Script.connect("ecg")
    line = each("SYNC 093000", "SYNC 20270107093000123456789")
    expect ecg.ask(line) == line
  })
}

test "lines that are sent ahead are answered without a pause" with scenarios {
  with_broker("", _ => {
    var ecg = Script.connect("ecg")
    _ = tasks.sleep(1s)
    start = Clock.monotonic()
    ecg.say("BEGIN\nEND\nBEGIN\nEND\nBEGIN\nREAD\nEND")
    for _ in 0..5 { expect ecg.hear() == "OK" }
    expect ecg.hear() == "READING 4.998 dcv auto #1" and ecg.hear() == "OK"
    expect is_just_after(start, 0s)
  })
}

test "a script whose pipe has filled up gets the rest of its answers whole, and at once"
    with scenarios {
  with_broker("", _ => {
    var ecg = Script.connect("ecg", lets_answers_pile_up: true)
    lines = List.filled_by(4000, n => "SYNC {1_000_000_000_000_000 + n}")
    ecg.say(lines.join("\n"))
    _ = tasks.sleep(each(1s, 1100ms))
    start = Clock.monotonic()
    for line in lines { expect ecg.hear() == line }
    expect is_just_after(start, 0s)
  })
}

test "a script that closes the pipe for its answers gives up its sequence at its next line"
    with scenarios {
  with_broker("", _ => {
    var ecg = Script.connect("ecg"), defib = Script.connect("defib")
    expect ecg.ask("BEGIN") == "OK"
    Net.close(ecg.answers)
    ecg.say("SYNC 1\nREAD")
    expect defib.ask("READ") == "READING 4.998 dcv auto #1"
  })
}

test "a script doesn't see its reading while another program has locked the log" with scenarios {
  with_broker("", _ => {
    var ecg = Script.connect("ecg")
    log = io.open_to_write("readings")
    log.lock()
    ecg.say("READ")
    expect ecg.hear(4s) == "nothing"
    log.unlock()
    expect ecg.hear() == "READING 4.998 dcv auto #1" and io.read("readings").contains("#1")

    // The broker doesn't wait for good.
    log.lock()
    expect ecg.ask("READ") == "ERROR the reading couldn't be logged"
    expect not io.read("readings").contains("#2")
  })
}

test "a reading that has been taken is logged, though a signal is stopping the broker"
    with scenarios {
  with_broker("", broker => {
    var ecg = Script.connect("ecg")
    log = io.open_to_write("readings")
    log.lock()
    ecg.say("READ")
    _ = tasks.sleep(1s)
    broker.signal(:term)
    _ = tasks.sleep(1s)
    log.unlock()
    expect ecg.hear() == "READING 4.998 dcv auto #1" and io.read("readings").contains("#1")
    expect broker.wait_for_exit(5s) == 143
  })
}

test "whatever kills the broker or fails its disk, each reading that was seen is in the log"
    with scenarios {
  with_broker("", _ => {
    var ecg = Script.connect("ecg")
    answers = simulate(() => List.filled_by(3, _ => ecg.ask("READ") catch _ { "nothing" }))
    power_loss()
    for answer in answers {
      if answer.strip_prefix("READING ") is some(value) {
        expect io.read("readings").contains(`"reading":"` + value + `","in_sequence":false}` + "\n")
      }
    }

    if not Sim.has_faults() { expect answers.all(each => each.starts_with("READING ")) }
  })
}

test "a meter that was switched off and on is set again for the next script" with scenarios {
  with_broker("", _ => {
    var ecg = Script.connect("ecg")
    ecg.choose("aca", "2")
    expect ecg.ask("READ") == "READING 0.087 aca 2 #1"
    Net.close(ecg.commands)
    Rig.turn_knob(Settings {})
    _ = Rig.take_commands()
    _ = tasks.sleep(3s)

    var defib = Script.connect("defib")
    defib.choose("aca", "2")
    expect defib.ask("READ") == "READING 0.087 aca 2 #2"
    expect Rig.take_commands() == ["MODE aca", "RANGE 2", "READ"]
    expect io.read("readings").contains(`"mode":"aca","range":"2","reading":"0.087 aca 2 #2"`)
  })
}

test "a knob that's turned during a pause in a sequence is put back, just once" with scenarios {
  with_broker("", _ => {
    var ecg = Script.connect("ecg")
    ecg.choose("aca", "2")
    expect ecg.ask("BEGIN") == "OK" and ecg.ask("READ") == "READING 0.087 aca 2 #1"
    Rig.turn_knob(Settings { mode: :ohms })
    _ = Rig.take_commands()
    _ = tasks.sleep(3s)
    for serial in 2..=4 { expect ecg.ask("READ") == "READING 0.087 aca 2 #{serial}" }
    expect Rig.take_commands() == ["MODE aca", "RANGE 2", "READ", "READ", "READ"]
    expect ecg.ask("END") == "OK"
  })
}

test "--trust says how long the settings are relied on" with scenarios {
  all_three: List<Text> = ["MODE ohms", "RANGE auto", "READ"]
  (trust, pause, commands) =
    each(("1m", 2s, all_three + ["READ", "READ"]), ("0s", 0s, all_three + all_three + all_three))

  with_broker("--trust {trust}", _ => {
    var ecg = Script.connect("ecg")
    expect ecg.ask("MODE ohms") == "OK"
    for serial in 1..=3 {
      expect ecg.ask("READ") == "READING 0.142 ohms auto #{serial}"
      _ = tasks.sleep(pause)
    }

    expect Rig.take_commands() == commands
  })
}

test "turns are chosen by the settings last confirmed, even if they aren't trusted" with scenarios {
  with_broker("--trust 0s", _ => {
    var ecg = Script.connect("ecg"), defib = Script.connect("defib"), pump = Script.connect("pump")
    ecg.choose("aca", "2")
    defib.choose("ohms", "auto")
    pump.choose("aca", "2")
    Rig.plan("READ", :late(1s))
    ecg.say("READ")
    _ = tasks.sleep(100ms)
    defib.say("READ")
    _ = tasks.sleep(100ms)
    expect pump.ask("READ") == "READING 0.087 aca 2 #2"
    expect ecg.hear() == "READING 0.087 aca 2 #1" and defib.hear() == "READING 0.142 ohms auto #3"
    expect Rig.take_commands().join(", ")
      == "MODE aca, RANGE 2, READ, MODE aca, RANGE 2, READ, MODE ohms, RANGE auto, READ"
  })
}

test "neither a slow reading nor a slow change of range counts as a rest" with scenarios {
  with_broker("", _ => {
    var ecg = Script.connect("ecg")
    Rig.plan("READ", :late(3s))
    expect ecg.ask("READ") == "READING 4.998 dcv auto #1"
    _ = Rig.take_commands()
    Rig.plan("RANGE", :late(3s))
    expect ecg.ask("RANGE 20") == "OK" and ecg.ask("READ") == "READING 4.998 dcv 20 #2"
    expect Rig.take_commands() == ["RANGE 20", "READ"]
  })
}

test "a reading that's printed twice doesn't answer the script that's waiting" with scenarios {
  with_broker("", broker => {
    var ecg = Script.connect("ecg"), defib = Script.connect("defib")
    ecg.choose("aca", "2")
    defib.choose(each("aca", "ohms"), "2")
    Rig.plan("READ", :prints(["READING 0.087", "READING 0.087"]))
    Rig.plan("READ", :prints(["READING 0.450"]))
    ecg.say("READ")
    _ = tasks.sleep(5ms)
    expect defib.ask("READ") == "READING 0.450" and ecg.hear() == "READING 0.087"
    expect scripts_logged() == "ecg defib" and readings_logged() == ["0.087", "0.450"]
    expect broker.stderr().count("dropped a reading") == 1
  })
}

test "two true readings may have the same text" with scenarios {
  with_broker("", broker => {
    var ecg = Script.connect("ecg")
    for _ in 0..2 {
      Rig.plan("READ", :prints(["READING 0.087"]))
      expect ecg.ask("READ") == "READING 0.087"
    }

    expect scripts_logged() == "ecg ecg" and readings_logged() == ["0.087", "0.087"]
    expect not broker.stderr().contains("dropped")
  })
}

test "the meter rests while the helper is slow to answer the SYNC between two readings"
    with scenarios {
  with_broker("", _ => {
    var ecg = Script.connect("ecg")
    expect ecg.ask("READ") == "READING 4.998 dcv auto #1"
    Rig.plan("SYNC", :late(3s))
    ecg.say("READ")
    _ = tasks.sleep(2s)
    Rig.turn_knob(Settings { mode: :ohms })
    expect ecg.hear() == "READING 4.998 dcv auto #2"
  })
}

test "a broker that's stopped repairs the log first, so the next one's readings are safe"
    with scenarios {
  with_broker("", broker => {
    var ecg = Script.connect("ecg")
    main_host().edit_disk(disk => { disk.failing_syncs = 1 })
    Disk.truncate_and_reopen.answer_next(:failed(:other))
    Disk.resize.answer_next(:failed(:other))
    expect ecg.ask("READ") == "ERROR the reading couldn't be logged" and logged().size == 1
    broker.signal(:term)
    expect broker.wait_for_exit(5s) == 143

    _next = start_command("serve --pipes bench --log readings --helper meter")
    var defib = Script.connect("defib")
    expect defib.ask("READ") == "READING 4.998 dcv auto #1"
    power_loss()
    expect scripts_logged() == "defib" and readings_logged() == ["4.998 dcv auto #1"]
  })
}
