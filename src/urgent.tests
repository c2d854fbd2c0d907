// Urgent requests, through the whole broker.
import io
import tasks
import server/scenarios
import ./workshop {
  Rig, RigState, Script, busy, called_off, is_just_after, scripts_logged, with_broker,
}

with Rig = RigState.new()

// Script a is in a sequence and has had a reading in aca, and b is waiting for one in aca too.
fn behind_a_sequence() -> (Script, Script) {
  var a = Script.connect("a"), b = Script.connect("b")
  expect a.ask("MODE aca") == "OK" and a.ask("BEGIN") == "OK"
  expect a.ask("READ") == "READING 0.087 aca auto #1" and b.ask("MODE aca") == "OK"
  b.read_and_pause()
  (a, b)
}

test "an urgent request goes first, and both it and the next have their own settings"
    with scenarios {
  with_broker("", _ => {
    var (a, b) = behind_a_sequence()
    var c = Script.connect("c")
    c.choose("ohms", "2")
    expect c.ask("URGENT on") == "OK"
    if each(false, true) {
      for bad in ["URGENT", "URGENT no", "URGENT off 1"] {
        expect c.ask(bad) == "ERROR URGENT takes on or off"
      }
    }

    _ = Rig.take_commands()
    c.read_and_pause()
    expect Rig.take_commands() == [] and a.ask("END") == "OK"
    expect c.hear() == "READING 0.142 ohms 2 #2" and b.hear() == "READING 0.087 aca auto #3"
    expect scripts_logged() == "a c b"
    expect Rig.take_commands() == ["MODE ohms", "RANGE 2", "READ", "MODE aca", "RANGE auto", "READ"]
  })
}

test "URGENT off makes a script ordinary again, and another's URGENT doesn't matter"
    with scenarios {
  with_broker("", _ => {
    var (a, b) = behind_a_sequence()
    var c = Script.connect("c")
    c.choose("ohms", "2")
    expect c.ask("URGENT on") == "OK" and c.ask("URGENT off") == "OK"
    if each(false, true) {
      expect c.ask("URGENT on 1").starts_with("ERROR ") and a.ask("URGENT on") == "OK"
    }

    c.read_and_pause()
    expect a.ask("END") == "OK"
    expect b.hear() == "READING 0.087 aca auto #2" and c.hear() == "READING 0.142 ohms 2 #3"
    expect scripts_logged() == "a b c"
  })
}

test "the broker doesn't linger while an urgent request waits" with scenarios {
  with_broker("--linger 1m", _ => {
    var operator = Script.operator(), a = Script.connect("a"), b = Script.connect("b")
    expect a.ask("MODE aca") == "OK" and a.ask("READ") == "READING 0.087 aca auto #1"
    expect b.ask("URGENT on") == "OK" and b.ask("MODE ohms") == "OK"
    start = Clock.monotonic()
    expect b.ask("READ") == "READING 0.142 ohms auto #2" and is_just_after(start, 0s)
    expect operator.status() == ["1 idle - aca auto a", "2 idle - ohms auto b"]

    // Lingering that has begun ends too, and begins again once nothing urgent is left.
    a.read_and_pause()
    expect b.ask("MODE dcv") == "OK"
    later = Clock.monotonic()
    expect b.ask("READ") == "READING 4.998 dcv auto #3" and is_just_after(later, 0s)
    expect a.hear(59s) == "nothing" and a.hear() == "READING 0.087 aca auto #4"
  })
}

test "an urgent sequence waits for the reading that's under way, and then goes first"
    with scenarios {
  with_broker("", _ => {
    var a = Script.connect("a"), b = Script.connect("b"), c = Script.connect("c")
    Rig.plan("READ", :late(2s))
    a.read_and_pause()
    _ = Rig.take_commands()
    b.read_and_pause()
    c.say("URGENT on\nBEGIN\nREAD\nREAD\nEND")
    expect c.hear(50ms) == "OK" and c.hear(1s) == "nothing" and Rig.take_commands() == []
    for answer in ["OK", "READING 4.998 dcv auto #2", "READING 4.998 dcv auto #3", "OK"] {
      expect c.hear() == answer
    }

    expect b.hear() == "READING 4.998 dcv auto #4" and scripts_logged() == "a c c b"
  })
}

test "an urgent script that keeps asking can't starve an ordinary one" with scenarios {
  (option, order) = each(
    ("", "a c c c b c c"),
    ("--max-overtakes 1", "a c b c c c c"),
    ("--max-overtakes 0", "a b c c c c c"),
  )

  with_broker(option, _ => {
    var (a, _b) = behind_a_sequence()
    var c = Script.connect("c")
    expect c.ask("URGENT on\nMODE ohms" + "\nREAD".repeat(5)) == "OK" and c.hear() == "OK"
    expect a.ask("END") == "OK"
    for _ in 0..5 { expect c.hear().starts_with("READING 0.142 ohms auto #") }
    expect scripts_logged() == order
  })
}

test "URGENT leaves WAIT as it was, and outlasts a sequence that's called off" with scenarios {
  with_broker("", _ => {
    var (a, b) = behind_a_sequence()
    var c = Script.connect("c")
    expect c.ask("WAIT 1s") == "OK" and c.ask("URGENT on") == "OK"
    start = Clock.monotonic()
    expect c.ask("BEGIN") == busy and is_just_after(start, 1s)
    if each(false, true) { expect c.ask("URGENT on") == "OK" }
    expect c.ask("READ") == called_off and c.ask("END") == called_off
    c.read_and_pause()
    expect a.ask("END") == "OK"
    expect c.hear() == "READING 4.998 dcv auto #2" and b.hear() == "READING 0.087 aca auto #3"
  })
}

test "an urgent request that comes while the broker waits for the log goes next" with scenarios {
  with_broker("", _ => {
    var a = Script.connect("a"), b = Script.connect("b"), c = Script.connect("c")
    log = io.open_to_write("readings")
    log.lock()
    a.read_and_pause()
    b.read_and_pause()
    c.say("URGENT on\nREAD")
    _ = tasks.sleep(1s)
    log.unlock()
    expect b.hear() == "READING 4.998 dcv auto #3" and scripts_logged() == "a c b"
  })
}

test "status shows urgent requests in their places, and the oldest of them goes first"
    with scenarios {
  with_broker("", _ => {
    var operator = Script.operator(), a = Script.connect("a"), b = Script.connect("b")
    var c = Script.connect("c"), d = Script.connect("d")
    expect a.ask("MODE aca") == "OK" and a.ask("BEGIN") == "OK"
    expect a.ask("READ") == "READING 0.087 aca auto #1" and b.ask("MODE aca") == "OK"
    expect c.ask("MODE ohms") == "OK" and c.ask("URGENT on") == "OK"
    expect d.ask("MODE aca") == "OK" and d.ask("URGENT on") == "OK"
    b.read_and_pause()
    c.read_and_pause()
    d.read_and_pause()
    expect operator.status() == [
      "1 sequence 0 aca auto a",
      "2 waiting 0 aca auto b",
      "3 urgent 0 ohms auto c",
      "4 urgent 0 aca auto d",
    ]

    Rig.plan("READ", :late(1s))
    expect a.ask("END") == "OK" and operator.status()[0] == "3 reading 0 ohms auto c"
    expect b.hear() == "READING 0.087 aca auto #4" and scripts_logged() == "a c d b"
  })
}

test "WAIT limits an urgent request, and a new script of the same name isn't urgent"
    with scenarios {
  with_broker("", _ => {
    var operator = Script.operator(), a = Script.connect("a"), b = Script.connect("b")
    expect a.ask("BEGIN") == "OK" and b.ask("URGENT on") == "OK" and b.ask("WAIT 1s") == "OK"
    start = Clock.monotonic()
    expect b.ask("READ") == busy and is_just_after(start, 1s)
    expect b.ask("WAIT forever") == "OK"
    b.read_and_pause()
    expect operator.status() == ["1 sequence 1 dcv auto a", "2 urgent 0 dcv auto b"]

    b.hang_up()
    newcomer = Script.connect("b")
    newcomer.read_and_pause()
    _ = tasks.sleep(1s)
    expect operator.status() == ["1 sequence 2 dcv auto a", "3 waiting 1 dcv auto b"]
  })
}
