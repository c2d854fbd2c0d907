// The operator's commands, through the whole broker.
import io
import tasks
import server/scenarios
import ./workshop {
  Rig, RigState, Script, busy, called_off, is_just_after, scripts_logged, timed_out, with_broker,
}

with Rig = RigState.new()

test "status lists who has the meter, then those waiting, then the rest" with scenarios {
  with_broker("", _ => {
    var operator = Script.operator()
    expect operator.status() == []
    var a = Script.connect("a"), _b = Script.connect("b"), c = Script.connect("c")
    var d = Script.connect("d")
    a.choose("ohms", "2")
    expect a.ask("BEGIN") == "OK"
    _ = tasks.sleep(1s)
    expect d.ask("MODE aca") == "OK"
    d.say("READ")
    _ = tasks.sleep(1s)
    c.say("BEGIN")
    _ = tasks.sleep(1500ms)
    expect operator.status() == [
      "1 sequence 3 ohms 2 a",
      "4 waiting 2 aca auto d",
      "3 waiting 1 dcv auto c",
      "2 idle - dcv auto b",
    ]

    // A sequence's time runs on through its readings, and the next one's starts at its own turn.
    expect a.ask("READ") == "READING 0.142 ohms 2 #1"
      and operator.status()[0] == "1 sequence 3 ohms 2 a"
    expect a.ask("END") == "OK" and c.hear() == "OK"
    expect operator.status()[0] == "3 sequence 0 dcv auto c"
  })
}

test "the rest are listed by number, whoever has left, and operators never are" with scenarios {
  with_broker("--max-idle 1s", _ => {
    var operator = Script.operator()
    var a = Script.connect("a"), _b = Script.connect("b"), c = Script.connect("c")
    _d = Script.connect("d")
    _silent = Script.operator()
    a.hang_up()
    expect c.ask("BEGIN") == "OK"
    _ = tasks.sleep(2s)
    expect operator.status()
      == ["2 idle - dcv auto b", "3 called-off - dcv auto c", "4 idle - dcv auto d"]
    expect c.ask("END") == called_off and operator.status()[1] == "3 idle - dcv auto c"
  })
}

test "a control character in a name is shown as ?" with scenarios {
  with_broker("", _ => {
    var operator = Script.operator()
    _script = Script.connect("é 1{Char(u8(each(1, 9, 10, 13, 27, 127, 0x85, 0x9b)))}OK ")
    expect operator.status() == ["1 idle - dcv auto é 1?OK "]
  })
}

test "a line separator or a direction mark in a name is shown as ?, but logged as it is"
    with scenarios {
  name = "a\u{2028}b\u{202e}c"
  with_broker("", _ => {
    var operator = Script.operator(), script = Script.connect(name)
    expect script.ask("READ") == "READING 4.998 dcv auto #1"
    expect operator.status() == ["1 idle - dcv auto a?b?c"] and scripts_logged() == name
  })
}

test "scripts and operators don't take each other's lines" with scenarios {
  with_broker("", _ => {
    var script = Script.connect("operator"), operator = Script.operator()
    expect script.ask("STATUS") == "ERROR unknown command"
    expect operator.ask(each("READ", "BEGIN", "x".repeat(5000))) == "ERROR unknown command"
  })
}

type Limit = helper | idle | linger | wait

test "looking again and again moves no time limit, and works while the helper is stuck"
    with scenarios {
  limit = each(Limit.all)
  with_broker("--timeout 3s --max-idle 3s --linger 3s", _ => {
    var a = Script.connect("a"), b = Script.connect("b"), operator = Script.operator()
    expect b.ask("MODE ohms") == "OK"
    if limit is :wait { expect b.ask("WAIT 2s") == "OK" }
    start = Clock.monotonic()
    match limit {
      :helper => Rig.plan("READ", :freezes)
      :idle | :wait => expect a.ask("BEGIN") == "OK"
      :linger => expect a.ask("READ") == "READING 4.998 dcv auto #1"
    }

    b.say("READ")
    for _ in 0..6 {
      _ = tasks.sleep(250ms)
      expect operator.status().size == 2
    }

    expect b.hear() == match limit {
      :helper => timed_out
      :idle => "READING 0.142 ohms auto #1"
      :linger => "READING 0.142 ohms auto #2"
      :wait => busy
    }

    expect is_just_after(start, if limit is :wait { 2s } else { 3s })
  })
}

test "free calls off that script's sequence, and refuses any other" with scenarios {
  with_broker("", broker => {
    var operator = Script.operator(), a = Script.connect("a"), _b = Script.connect("b")
    var c = Script.connect("c"), d = Script.connect("d")
    a.choose("ohms", "2")
    expect a.ask("BEGIN") == "OK" and d.ask("MODE aca") == "OK"
    d.say("READ")
    _ = tasks.sleep(1s)
    c.say("BEGIN")
    _ = tasks.sleep(1500ms)

    before = operator.status()
    for number in [2, 3, 4] {
      expect operator.ask("FREE {number}") == "ERROR script {number} has no sequence under way"
    }

    expect operator.ask("FREE 99") == "ERROR there's no script 99"
    expect operator.status() == before and not broker.stderr().contains("called off")

    expect operator.ask("FREE 1") == "OK" and broker.stderr().contains(`"a" was freed`)
    expect d.hear() == "READING 0.087 aca auto #1" and c.hear() == "OK"
    expect operator.status().has("1 called-off - ohms 2 a")
    expect operator.ask("FREE 1") == "ERROR script 1 has no sequence under way"
    expect a.ask("READ") == called_off and a.ask("END") == called_off and c.ask("END") == "OK"
    expect a.ask("READ") == "READING 0.142 ohms 2 #2"
  })
}

test "a READ that's under way when its script is freed ends as usual, and is its last"
    with scenarios {
  with_broker("", _ => {
    var operator = Script.operator(), a = Script.connect("a"), b = Script.connect("b")
    expect a.ask("BEGIN") == "OK"
    b.say("READ")
    Rig.plan(each("SYNC", "MODE", "READ"), :late(3s))
    later_lines = each("READ\nEND", "END")
    a.say("READ\n{later_lines}")
    _ = tasks.sleep(1500ms)
    _ = Rig.take_commands()

    start = Clock.monotonic()
    for _ in 0..2 {
      expect operator.status() == ["1 sequence 1 dcv auto a", "2 waiting 1 dcv auto b"]
      expect operator.ask("FREE 1") == "OK"
    }

    expect is_just_after(start, 0s) and a.hear(1s) == "nothing" and Rig.take_commands() == []
    expect a.hear() == "READING 4.998 dcv auto #1"
    for _ in later_lines.lines() { expect a.hear() == called_off }
    expect b.hear() == "READING 4.998 dcv auto #2" and scripts_logged() == "a b"
    expect io.read("readings").contains(`#1","in_sequence":true`)
    expect io.read("readings").contains(`#2","in_sequence":false`)
  })
}

test "a script that's freed while the helper is stuck stays called off after its READ fails"
    with scenarios {
  with_broker("", _ => {
    var a = Script.connect("a")
    expect a.ask("BEGIN") == "OK"
    Rig.plan("READ", :freezes)
    a.say("READ")
    var operator = Script.operator()
    expect operator.ask("FREE 1") == "OK"
    expect a.hear() == timed_out and a.ask("END") == called_off
  })
}

test "a single reading can't be freed" with scenarios {
  with_broker("", _ => {
    var operator = Script.operator(), a = Script.connect("a")
    Rig.plan("READ", :late(3s))
    a.say("READ\nREAD")
    _ = tasks.sleep(1s)
    expect operator.ask("FREE 1") == "ERROR script 1 has no sequence under way"
    for serial in 1..=2 { expect a.hear() == "READING 4.998 dcv auto #{serial}" }
  })
}

test "a free that has given up on the broker frees nothing later" with scenarios {
  with_broker("", _ => {
    var operator = Script.operator(), a = Script.connect("a")
    expect a.ask("BEGIN") == "OK"
    log = io.open_to_write("readings")
    log.lock()
    a.say("READ")
    _ = tasks.sleep(1s)
    operator.say("FREE 1")
    operator.hang_up()
    _ = tasks.sleep(1s)
    log.unlock()
    expect a.hear() == "READING 4.998 dcv auto #1" and a.ask("END") == "OK"
  })
}
