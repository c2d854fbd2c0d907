// Requests that leave the queue without their turn, through the whole broker.
import io
import net
import tasks
import server/scenarios
import ./workshop {
  Rig, RigState, Script, busy, called_off, is_just_after, scripts_logged, with_broker,
}

with Rig = RigState.new()

test "a READ that runs out never reaches the meter, and one whose turn has come has no limit"
    with scenarios {
  with_broker("", _ => {
    var operator = Script.operator()
    var a = Script.connect("a"), b = Script.connect("b")
    expect a.ask("BEGIN") == "OK" and b.ask("WAIT 1s") == "OK" and b.ask("MODE ohms") == "OK"
    _ = tasks.sleep(each(2s, 2100ms))
    start = Clock.monotonic()
    expect b.ask("READ") == busy and is_just_after(start, 1s)
    expect a.ask("END") == "OK" and b.hear() == "nothing"
    expect Rig.take_commands() == [] and scripts_logged() == ""

    Rig.plan(each("SYNC", "MODE", "READ"), :late(2s))
    b.say("READ")
    _ = tasks.sleep(1500ms)
    expect operator.status() == ["2 reading 1 ohms auto b", "1 idle - dcv auto a"]
    expect b.hear() == "READING 0.142 ohms auto #1"
  })
}

test "WAIT 0s is now or not at all, and a BEGIN that runs out is called off" with scenarios {
  with_broker("", _ => {
    var a = Script.connect("a"), b = Script.connect("b")
    lines = "WAIT 0s\nBEGIN\nREAD\nREAD\nEND"
    expect a.ask("BEGIN") == "OK"
    start = Clock.monotonic()
    b.say(lines)
    for answer in ["OK", busy, called_off, called_off, called_off] { expect b.hear() == answer }
    expect is_just_after(start, 0s) and a.ask("END") == "OK"

    b.say(lines + "\nREAD\nMODE aca\nREAD")
    for answer in ["OK", "OK", "READING 4.998 dcv auto #1", "READING 4.998 dcv auto #2", "OK"] {
      expect b.hear() == answer
    }

    for answer in ["READING 4.998 dcv auto #3", "OK", "READING 0.087 aca auto #4"] {
      expect b.hear() == answer
    }
  })
}

test "a limit holds for one script until its next good WAIT" with scenarios {
  with_broker("--max-idle 24h", _ => {
    var a = Script.connect("a"), b = Script.connect("b"), c = Script.connect("c")
    expect a.ask("BEGIN") == "OK" and b.ask("WAIT 2s") == "OK"
    c.say("READ")
    for bad in ["WAIT", "WAIT 5", "WAIT -1s"] {
      expect b.ask(bad).starts_with("ERROR ")
      start = Clock.monotonic()
      expect b.ask("READ") == busy and is_just_after(start, 2s)
    }

    expect b.ask("WAIT forever") == "OK" and b.ask("READ") == "nothing" and a.ask("END") == "OK"
    expect c.hear() == "READING 4.998 dcv auto #1" and b.hear() == "READING 4.998 dcv auto #2"
  })
}

test "a limit that runs out while the meter is free ends the lingering" with scenarios {
  with_broker("--linger 1m", _ => {
    var a = Script.connect("a"), b = Script.connect("b")
    expect a.ask("MODE aca") == "OK" and a.ask("READ") == "READING 0.087 aca auto #1"
    expect b.ask("MODE ohms") == "OK" and b.ask("WAIT 1s") == "OK"
    start = Clock.monotonic()
    expect b.ask("READ") == "READING 0.142 ohms auto #2" and is_just_after(start, 1s)
  })
}

test "a limit gives no priority" with scenarios {
  with_broker("--linger 1m", _ => {
    var a = Script.connect("a"), b = Script.connect("b"), c = Script.connect("c")
    limit = each(0s, 1s)
    expect a.ask("MODE aca") == "OK" and a.ask("READ") == "READING 0.087 aca auto #1"
    expect c.ask("WAIT {limit}") == "OK"
    b.say("READ")
    _ = tasks.sleep(100ms)
    start = Clock.monotonic()
    expect c.ask("READ") == busy and b.hear() == "READING 4.998 dcv auto #2"
    expect is_just_after(start, limit)
  })
}

test "when a request runs out, the others keep their places and their counts" with scenarios {
  with_broker("--max-overtakes 1", _ => {
    var a = Script.connect("a"), b = Script.connect("b"), c = Script.connect("c")
    var d = Script.connect("d"), e = Script.connect("e")
    expect b.ask("WAIT 2s") == "OK" and c.ask("MODE ohms") == "OK"
    expect a.ask("MODE aca") == "OK" and d.ask("MODE aca") == "OK" and e.ask("MODE aca") == "OK"
    Rig.plan("READ", :late(400ms))
    Rig.plan("READ", :late(3s))
    a.read_and_pause()
    b.read_and_pause()
    c.read_and_pause()
    d.read_and_pause()
    _ = tasks.sleep(500ms)
    expect e.ask("READ") == "READING 0.087 aca auto #4"
    expect b.hear() == busy and scripts_logged() == "a d c e"
  })
}

test "a limit that runs out while the broker waits for the log gets no turn afterward"
    with scenarios {
  with_broker("", _ => {
    var a = Script.connect("a"), b = Script.connect("b")
    expect b.ask("WAIT 1s") == "OK"
    log = io.open_to_write("readings")
    log.lock()
    Rig.plan("READ", :late(500ms))
    a.read_and_pause()
    b.say("READ")
    _ = tasks.sleep(3s)
    log.unlock()
    expect b.hear() == busy and a.hear() == "READING 4.998 dcv auto #1"
    expect scripts_logged() == "a"
  })
}

test "a waiting script that's killed gets no turn, and one that only stops writing does"
    with scenarios {
  with_broker("", _ => {
    var operator = Script.operator()
    var a = Script.connect("a"), b = Script.connect("b"), c = Script.connect("c")
    expect a.ask("BEGIN") == "OK" and b.ask("MODE ohms") == "OK"
    b.say(each("READ", "BEGIN\nREAD\nEND"))
    c.read_and_pause()

    // The broker doesn't read these lines, since the script is still owed an answer.
    if each(false, true) { b.say("READ\n".repeat(2000)) }
    b.hang_up()
    Net.close(c.commands)
    if each(false, true) {
      _ = tasks.sleep(1s)
      expect operator.status() == ["1 sequence 1 dcv auto a", "3 waiting 1 dcv auto c"]
    }

    expect a.ask("END") == "OK" and c.hear() == "READING 4.998 dcv auto #1"
    _ = tasks.sleep(1s)
    expect scripts_logged() == "c" and Rig.take_commands() == ["MODE dcv", "RANGE auto", "READ"]
  })
}

test "a script that's killed while the broker waits for the log gets no reading" with scenarios {
  with_broker("", _ => {
    var a = Script.connect("a"), b = Script.connect("b")
    log = io.open_to_write("readings")
    log.lock()
    Rig.plan("READ", :late(each(0s, 500ms)))
    a.read_and_pause()
    b.read_and_pause()
    _ = tasks.sleep(1s)
    b.hang_up()
    log.unlock()
    expect a.hear() == "READING 4.998 dcv auto #1" and a.ask("READ") == "READING 4.998 dcv auto #2"
    expect scripts_logged() == "a a"
  })
}

test "a script that's killed after its turn has come is still read for" with scenarios {
  with_broker("", _ => {
    var a = Script.connect("a"), b = Script.connect("b")
    expect a.ask("MODE ohms") == "OK"
    if each(false, true) { expect a.ask("BEGIN") == "OK" }
    Rig.plan(each("SYNC", "MODE", "READ"), :late(3s))
    a.read_and_pause()
    a.hang_up()
    expect b.ask("READ") == "READING 4.998 dcv auto #2" and scripts_logged() == "a b"
  })
}

test "a waiting script that only closes the pipe for its answers keeps its turn" with scenarios {
  with_broker("", _ => {
    var a = Script.connect("a"), b = Script.connect("b")
    expect a.ask("BEGIN") == "OK"
    b.read_and_pause()
    Net.close(b.answers)
    _ = tasks.sleep(1s)
    expect a.ask("END") == "OK" and a.ask("READ") == "READING 4.998 dcv auto #2"
    expect scripts_logged() == "b a"
  })
}
