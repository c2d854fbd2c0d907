// The operator's commands, through the whole broker.
import tasks
import server/scenarios { run_command }
import ./workshop { Rig, RigState, Script, is_just_after, with_broker }

with Rig = RigState.new()

const called_off = "ERROR the sequence was called off"

test "status lists who has the meter, then those waiting, then the rest" with scenarios {
  with_broker("", _ => {
    var operator = Script.operator()
    expect operator.status() == []
    var a = Script.connect("a"), _b = Script.connect("b"), c = Script.connect("c")
    var d = Script.connect("d")
    a.choose("ohms", "2")
    expect a.ask("BEGIN") == "OK"
    _ = tasks.sleep(1s)
    expect d.ask("MODE aca") == "OK"
    d.say("READ")
    _ = tasks.sleep(1s)
    c.say("BEGIN")
    _ = tasks.sleep(1500ms)
    expect operator.status() == [
      "1 sequence 3 ohms 2 a",
      "4 waiting 2 aca auto d",
      "3 waiting 1 dcv auto c",
      "2 idle - dcv auto b",
    ]

    // A sequence's time runs on through its readings, and the next one's starts at its own turn.
    expect a.ask("READ") == "READING 0.142 ohms 2 #1"
      and operator.status()[0] == "1 sequence 3 ohms 2 a"
    expect a.ask("END") == "OK" and c.hear() == "OK"
    expect operator.status()[0] == "3 sequence 0 dcv auto c"
  })
}

test "the rest are listed by number, whoever has left, and operators never are" with scenarios {
  with_broker("--max-idle 1s", _ => {
    var operator = Script.operator()
    var a = Script.connect("a"), _b = Script.connect("b"), c = Script.connect("c")
    _d = Script.connect("d")
    _silent = Script.operator()
    a.hang_up()
    expect c.ask("BEGIN") == "OK"
    _ = tasks.sleep(2s)
    expect operator.status()
      == ["2 idle - dcv auto b", "3 called-off - dcv auto c", "4 idle - dcv auto d"]
    expect c.ask("END") == called_off and operator.status()[1] == "3 idle - dcv auto c"
  })
}

test "a control character in a name is shown as ?" with scenarios {
  with_broker("", _ => {
    var operator = Script.operator()
    _script = Script.connect("é 1{Char(u8(each(1, 9, 10, 13, 27, 127, 0x85, 0x9b)))}OK ")
    expect operator.status() == ["1 idle - dcv auto é 1?OK "]
  })
}

test "scripts and operators don't take each other's lines" with scenarios {
  with_broker("", _ => {
    var script = Script.connect("operator"), operator = Script.operator()
    expect script.ask("STATUS") == "ERROR unknown command"
    expect operator.ask(each("READ", "BEGIN", "x".repeat(5000))) == "ERROR unknown command"
  })
}

type Limit = helper | idle | linger | wait

test "looking again and again moves no time limit, and works while the helper is stuck"
    with scenarios {
  limit = each(Limit.all)
  with_broker("--timeout 3s --max-idle 3s --linger 3s", _ => {
    var a = Script.connect("a"), b = Script.connect("b"), operator = Script.operator()
    expect b.ask("MODE ohms") == "OK"
    if limit is :wait { expect b.ask("WAIT 2s") == "OK" }
    start = Clock.monotonic()
    match limit {
      :helper => Rig.plan("READ", :freezes)
      :idle | :wait => expect a.ask("BEGIN") == "OK"
      :linger => expect a.ask("READ") == "READING 4.998 dcv auto #1"
    }

    b.say("READ")
    for _ in 0..6 {
      _ = tasks.sleep(250ms)
      expect operator.status().size == 2
    }

    expect b.hear() == match limit {
      :helper => "ERROR the meter didn't answer in time"
      :idle => "READING 0.142 ohms auto #1"
      :linger => "READING 0.142 ohms auto #2"
      :wait => "ERROR the meter is busy"
    }

    expect is_just_after(start, if limit is :wait { 2s } else { 3s })
  })
}
