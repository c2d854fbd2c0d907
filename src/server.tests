// Timeouts, sequences, lingering and the scripts' pipes, through the whole broker.
import io
import net
import tasks
import server/scenarios
import ./workshop { Rig, RigState, Script, called_off, is_just_after, timed_out, with_broker }

with Rig = RigState.new()

test "a helper that's killed while nothing is waiting doesn't take the settings with it"
    with scenarios {
  with_broker("", _ => {
    var ecg = Script.connect("ecg")
    expect ecg.ask("MODE ohms") == "OK" and ecg.ask("RANGE 2") == "OK"
    expect ecg.ask("READ") == "READING 0.142 ohms 2 #1"
    Rig.kill_helper()
    _ = tasks.sleep(1s)
    expect ecg.ask("READ") == "READING 0.142 ohms 2 #1"
  })
}

test "nothing that a helper prints puts off a timeout" with scenarios {
  with_broker("--timeout 3s", _ => {
    var ecg = Script.connect("ecg")
    expect ecg.ask("MODE acv") == "OK"
    Rig.plan("READ", :babbles(each("#!@", "OK", "SYNC 1")))
    expect ecg.ask("READ") == "ERROR the meter's answer made no sense"

    // The next request's SYNC times out, and its second try goes to a new helper.
    start = Clock.monotonic()
    expect ecg.ask("READ") == "READING 229.600 acv auto #1" and is_just_after(start, 3s)
  })
}

test "a request gives up after two tries at a SYNC, and the next one tries again" with scenarios {
  with_broker("--timeout 3s", _ => {
    var ecg = Script.connect("ecg")
    for _ in 0..2 { Rig.plan("SYNC", :babbles(each("#!@", "READING 1"))) }
    start = Clock.monotonic()
    expect ecg.ask("READ") == timed_out and is_just_after(start, 6s)
    expect ecg.ask("READ") == "READING 4.998 dcv auto #1"
  })
}

test "the helper has the whole timeout for each command" with scenarios {
  with_broker("--timeout 3s", _ => {
    var ecg = Script.connect("ecg")
    for word in ["SYNC", "MODE", "RANGE", "READ"] { Rig.plan(word, :late(2900ms)) }
    start = Clock.monotonic()
    expect ecg.ask("READ") == "READING 4.998 dcv auto #1" and is_just_after(start, 4 * 2900ms)
  })
}

test "a setting that's confirmed too late isn't relied on, and nor is the one before"
    with scenarios {
  with_broker("", _ => {
    var ecg = Script.connect("ecg"), defib = Script.connect("defib")
    expect ecg.ask("READ") == "READING 4.998 dcv auto #1"
    (word, value) = each(("MODE", "ohms"), ("RANGE", "20"))
    Rig.plan(word, :late(6s))
    expect defib.ask("{word} {value}") == "OK" and defib.ask("READ") == timed_out
    expect ecg.ask("READ") == "READING 4.998 dcv auto #2"
  })
}

test "nothing that another script sends puts off a timeout" with scenarios {
  with_broker("--timeout 3s", _ => {
    var ecg = Script.connect("ecg"), defib = Script.connect("defib")
    Rig.plan("READ", :late(1h))
    start = Clock.monotonic()
    answer = tasks.cancel_when_with(edit defib, () => ecg.ask("READ"), other => other.chatter())
    expect answer == timed_out and is_just_after(start, 3s)
  })
}

// Keeps sending lines that the broker answers by itself, until it's canceled.
fn Script.chatter(edit self) {
  while tasks.sleep(300ms) is :woke {
    for line in ["SYNC 1", "RANGE 2", "END", "what"] {
      _ = @ask(line) catch _ { return }
    }
  }
}

test "nothing that another script sends keeps an idle sequence going" with scenarios {
  with_broker("--max-idle 10s", _ => {
    var ecg = Script.connect("ecg"), defib = Script.connect("defib"), pump = Script.connect("pump")
    start = Clock.monotonic()
    expect ecg.ask("BEGIN") == "OK"
    answer = tasks.cancel_when_with(edit pump, () => defib.ask("READ"), other => other.chatter())
    expect answer == "READING 4.998 dcv auto #1" and is_just_after(start, 10s)
    expect ecg.ask("READ") == called_off and ecg.ask("END") == called_off
  })
}

test "any whole line keeps a script's own sequence going, but a part of one doesn't"
    with scenarios {
  with_broker("--max-idle 10s", _ => {
    var ecg = Script.connect("ecg"), defib = Script.connect("defib")
    expect ecg.ask("BEGIN") == "OK"
    defib.say("READ")
    for line in ["SYNC 1", "MODE aca", "READ", "what", "BEGIN"] {
      expect defib.hear(9s) == "nothing"
      expect ecg.ask(line) != called_off
    }

    start = Clock.monotonic()
    expect defib.hear(9s) == "nothing"
    ecg.commands.add("RE")
    expect defib.hear() == "READING 4.998 dcv auto #2" and is_just_after(start, 10s)
  })
}

test "a script isn't idle while it waits for its turn or for the meter" with scenarios {
  with_broker("--max-idle 1s", _ => {
    var ecg = Script.connect("ecg"), defib = Script.connect("defib")
    for _ in 0..2 { Rig.plan("READ", :late(4s)) }
    defib.say("READ")
    _ = tasks.sleep(100ms)
    expect ecg.ask("BEGIN") == "OK"
    _ = tasks.sleep(900ms)
    expect ecg.ask("READ") == "READING 4.998 dcv auto #2"
    _ = tasks.sleep(900ms)
    expect ecg.ask("END") == "OK"
  })
}

test "a sequence may be idle for ten minutes by default" with scenarios {
  with_broker("", _ => {
    var ecg = Script.connect("ecg"), defib = Script.connect("defib")
    start = Clock.monotonic()
    expect ecg.ask("BEGIN") == "OK"
    defib.say("BEGIN")
    expect defib.hear(1h) == "OK" and is_just_after(start, 10m)
  })
}

test "a READ that fails doesn't end its sequence" with scenarios {
  with_broker("", _ => {
    var ecg = Script.connect("ecg"), defib = Script.connect("defib")
    expect ecg.ask("BEGIN") == "OK"
    defib.say("READ")
    Rig.plan("READ", :late(1h))
    expect ecg.ask("READ") == timed_out and defib.hear(1m) == "nothing"
    expect ecg.ask("READ") == "READING 4.998 dcv auto #1" and ecg.ask("END") == "OK"
    expect defib.hear() == "READING 4.998 dcv auto #2"
  })
}

test "a script that doesn't read its answers loses its sequence, and holds up nobody else"
    with scenarios {
  with_broker("--max-idle 10s", _ => {
    var ecg = Script.connect("ecg", lets_answers_pile_up: true), defib = Script.connect("defib")
    expect ecg.ask("BEGIN") == "OK"
    flood = "SYNC 1000000000000000000\n".repeat(100)
    answer = tasks.cancel_when(
      () => defib.ask("READ"),
      () => while tasks.sleep(10ms) is :woke {
        ecg.commands.add(flood) catch _ { return }
      },
    )

    expect answer == "READING 4.998 dcv auto #1"
  })
}

test "only a switch is put off by lingering, and only from the last reading" with scenarios {
  with_broker("--linger 1100ms", _ => {
    var ecg = Script.connect("ecg"), defib = Script.connect("defib"), pump = Script.connect("pump")
    expect defib.ask("MODE ohms") == "OK" and ecg.ask("READ") == "READING 4.998 dcv auto #1"
    defib.say("READ")
    _ = tasks.sleep(500ms)
    start = Clock.monotonic()
    expect ecg.ask("READ") == "READING 4.998 dcv auto #2" and is_just_after(start, 0s)
    answer = tasks.cancel_when_with(edit pump, () => defib.hear(), other => other.chatter())
    expect answer == "READING 0.142 ohms auto #3" and is_just_after(start, 1100ms)
  })
}

test "lingering ends on time when nothing else happens" with scenarios {
  linger = each(30ms, 130ms, 1s)
  with_broker("--linger {linger}", _ => {
    var ecg = Script.connect("ecg")
    _ = tasks.sleep(1s)
    expect ecg.ask("READ") == "READING 4.998 dcv auto #1"
    start = Clock.monotonic()
    expect ecg.ask("MODE ohms") == "OK" and ecg.ask("READ") == "READING 0.142 ohms auto #2"
    expect is_just_after(start, linger)
  })
}

test "a script that asks again and again overtakes another just as often as it may" with scenarios {
  (option, limit) = each(("", 3), ("--max-overtakes 0", 0), ("--max-overtakes 5", 5))
  with_broker(option, _ => {
    var ecg = Script.connect("ecg"), defib = Script.connect("defib")
    expect defib.ask("MODE ohms") == "OK" and ecg.ask("BEGIN") == "OK"
    expect ecg.ask("READ") == "READING 4.998 dcv auto #1"
    defib.say("READ")
    expect ecg.ask("READ") == "READING 4.998 dcv auto #2" and ecg.ask("END") == "OK"
    for _ in 0..10 { expect ecg.ask("READ").starts_with("READING 4.998 dcv auto") }
    expect defib.hear() == "READING 0.142 ohms auto #{3 + limit}"
  })
}

test "requests that come while the log is locked are served in the order that they came"
    with scenarios {
  with_broker("--max-overtakes 0", _ => {
    var ecg = Script.connect("ecg"), defib = Script.connect("defib"), pump = Script.connect("pump")
    log = io.open_to_write("readings")
    log.lock()
    ecg.say("READ")
    _ = tasks.sleep(1s)
    pump.say("READ")
    _ = tasks.sleep(1s)
    defib.say("READ")
    _ = tasks.sleep(1s)
    log.unlock()
    expect ecg.hear() == "READING 4.998 dcv auto #1"
    expect pump.hear() == "READING 4.998 dcv auto #2"
    expect defib.hear() == "READING 4.998 dcv auto #3"
  })
}

test "SYNC comes back as it was sent, with a leading zero or more digits than an Int has"
    with scenarios {
  with_broker("", _ => {
    var ecg = Script.connect("ecg")
    line = each("SYNC 093000", "SYNC 20270107093000123456789")
    expect ecg.ask(line) == line
  })
}

test "a line may have 4,096 bytes with its ending, and a longer one gets one error" with scenarios {
  with_broker("", _ => {
    var ecg = Script.connect("ecg")
    expect ecg.ask("READ" + " ".repeat(4091)) == "READING 4.998 dcv auto #1"
    expect ecg.ask("READ" + " ".repeat(4092)) == "ERROR the line is too long"
    expect ecg.ask("READ") == "READING 4.998 dcv auto #2"
  })
}

test "lines that are sent ahead are answered without a pause" with scenarios {
  with_broker("", _ => {
    var ecg = Script.connect("ecg")
    _ = tasks.sleep(1s)
    start = Clock.monotonic()
    ecg.say("BEGIN\nEND\nBEGIN\nEND\nBEGIN\nREAD\nEND")
    for _ in 0..5 { expect ecg.hear() == "OK" }
    expect ecg.hear() == "READING 4.998 dcv auto #1" and ecg.hear() == "OK"
    expect is_just_after(start, 0s)
  })
}

test "a script whose pipe has filled up gets the rest of its answers whole, and at once"
    with scenarios {
  with_broker("", _ => {
    var ecg = Script.connect("ecg", lets_answers_pile_up: true)
    lines = List.filled_by(4000, n => "SYNC {1_000_000_000_000_000 + n}")
    ecg.say(lines.join("\n"))
    _ = tasks.sleep(each(1s, 1100ms))
    start = Clock.monotonic()
    for line in lines { expect ecg.hear() == line }
    expect is_just_after(start, 0s)
  })
}

test "a script that closes the pipe for its answers gives up its sequence at its next line"
    with scenarios {
  with_broker("", _ => {
    var ecg = Script.connect("ecg"), defib = Script.connect("defib")
    expect ecg.ask("BEGIN") == "OK"
    Net.close(ecg.answers)
    ecg.say("SYNC 1\nREAD")
    expect defib.ask("READ") == "READING 4.998 dcv auto #1"
  })
}
