// These tests run the real main on a simulated machine.
import server/scenarios { CommandResult, run_command }
import ./workshop { Rig, RigState, Script, with_broker }

with Rig = RigState.new()

fn with_tool(scene: fn()) { scenarios.run(main, autostart: false, scene) }

test "the simulated meter keeps its settings, and answers each line" with scenarios {
  input = "READ\nMODE acv\nRANGE 200\nREAD\nRANGE 3\nSYNC 7\nMODE ohms\nREAD\n"
  stdout = """
    READING 4.998 dcv auto #1
    OK
    OK
    READING overload acv 200 #2
    ERROR unknown range
    SYNC 7
    OK
    READING 0.142 ohms auto #3

    """
  with_tool(() => {
    expect run_command("simulate", input: input) == CommandResult { stdout }
  })
}

test "help, and a wrong command line" with scenarios {
  with_tool(() => {
    expect run_command("--help").stdout.contains("simulate")
    expect run_command("simulate --late-every -1").exit_code == 2
    for trust in ["-1s", "5"] {
      expect run_command("serve --pipes bench --log log --helper meter --trust {trust}").exit_code
        == 2
    }
  })
}

type Digit = Int where 0 <= it <= 9

test "the broker and the simulated meter both echo SYNC with any integer, however it's written" (
  first: Digit,
  rest: List<Digit>,
) with scenarios {
  line = "SYNC {each("", "+", "-")}{first}{rest.first_items(100).map(digit => "{digit}").join("")}"
  with_broker("", _ => {
    var ecg = Script.connect("ecg")
    expect ecg.ask(line) == line
    expect run_command("simulate", input: "{line}\n") == CommandResult { stdout: "{line}\n" }
  })
}

test "WAIT takes just the lengths of time that an option does" with scenarios {
  length = each("0", "250ms", "1.5s", "1h30m", "2d", "1min 30s", "PT5M", "5", "-1s", "1S", "9e9h")
  with_broker("", _ => {
    var ecg = Script.connect("ecg")
    other = run_command("serve --pipes bench --log log --helper meter --linger '{length}'")
    expect (ecg.ask("WAIT {length}") == "OK") == other.stderr.contains("another broker")
  })
}
