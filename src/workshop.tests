// Runs the real broker on a simulated machine, with scripts and a helper that a test controls. Time
// is simulated, so a test can say just when each answer has to come.
import exec
import file_details
import io
import json
import net
import sockets
import streams
import tasks
import server/scenarios { HostProcess, becomes_true, main_host, start_command }
import ./logbook { Entry }
import ./main
import ./protocol { Answer, Settings }
import ./simulator { Simulator }

pub const busy = "ERROR the meter is busy"
pub const called_off = "ERROR the sequence was called off"
pub const timed_out = "ERROR the meter didn't answer in time"

// What the helper does when it gets a command, in place of answering at once.
pub type Trouble =
  | late(Duration)
  | stays_silent
  | refuses
  | dies
  | freezes  // It closes nothing, answers nothing, and ignores SIGTERM.
  | babbles(Text)  // It prints this line ten times a second, and never answers again.
  | repeats(times: Int, gap: Duration)  // It answers, and then prints that again.
  | prints(List<Text>)  // It prints these lines, 50 ms apart, before it reads its next command.
  // As it answers, the broker is suspended for `pause`, and someone then turns the knob.
  | goes_unheard(late_by: Duration, pause: Duration, knob: Settings)

// What the test and the helper's processes know of each other.
pub shared port Rig = RigState {
  plan,
  trouble_for,
  kill_helper,
  kills,
  note,
  readings,
  turn_knob,
  take_knob,
  note_command,
  take_commands,
}

pub type RigState {
  troubles: List<(Text, Trouble)> = [],
  kill_count: Size = 0,
  taken: List<Text> = [],
  knob: Settings? = none,
  commands: List<Text> = [],
}

pub fn RigState.new() -> RigState { RigState {} }

// The trouble strikes once, at the next command that begins with this word.
fn RigState.plan(edit self, word: Str, trouble: Trouble) { @troubles.push((word, trouble)) }

fn RigState.trouble_for(edit self, line: [u8]) -> Trouble? {
  @troubles.remove(try @troubles.find_where(((word, _)) => line.starts_with(word))).1
}

fn RigState.kill_helper(edit self) { @kill_count += 1 }

fn RigState.kills(self) -> Size { @kill_count }

fn RigState.note(edit self, reading: Str) { @taken.push(reading) }

// All that the meter has read, in order, whether or not any script got it.
fn RigState.readings(self) -> List<Text> { @taken }

// Changes the meter's settings behind the helper's back.
fn RigState.turn_knob(edit self, settings: Settings) { @knob = settings }

fn RigState.take_knob(edit self) -> Settings? { @knob.take() }

fn RigState.note_command(edit self, line: [u8]) {
  if not line.starts_with("SYNC") { @commands.push(line.utf8_lossy()) }
}

// What the helper has been sent since the last call, apart from SYNC.
fn RigState.take_commands(edit self) -> List<Text> { replace(edit @commands, []) }

type Died {}

// Each new helper finds the meter as it is when it's switched on.
fn helper_main() -> u8 {
  earlier_kills = Rig.kills()
  tasks.cancel_when(
    () => answer_commands() catch _ {},
    () => while Rig.kills() == earlier_kills and tasks.sleep(100ms) is :woke {},
  )

  0
}

fn answer_commands() {
  var simulator = Simulator.new()
  io.each_stdin_line(line => {
    Rig.note_command(line)
    if Rig.take_knob() is some(turned) {
      _ = simulator.obey(:set_mode(turned.mode))
      _ = simulator.obey(:set_range(turned.range))
    }

    answer = simulator.obey(protocol.parse_command(line)).0
    if answer is :reading(value) { Rig.note(value) }
    match Rig.trouble_for(line) {
      none => {}
      some(:late(delay)) => _ = tasks.sleep(delay)
      some(:stays_silent) => return
      some(:refuses) => return io.write_stdout("ERROR blown fuse\n")
      some(:dies) => fail Died {}
      some(:freezes) => sockets.ignore_signals([:term], () => { _ = tasks.sleep(forever) })
      some(:babbles(text)) => while tasks.sleep(100ms) is :woke { io.write_stdout("{text}\n") }
      some(:repeats(times, gap)) => for _ in 0..times {
        io.write_stdout(answer.line())
        _ = tasks.sleep(gap)
      }
      some(:goes_unheard(late_by, pause, knob)) => {
        _ = tasks.sleep(late_by)

        // Unlike `io.write_stdout`, this gives the broker no chance to run.
        Stdout.write(answer.line())
        Rig.turn_knob(knob)
        return main_host().pause(pause)
      }
      some(:prints(lines)) => {
        for at, text in lines {
          if at > 0 { _ = tasks.sleep(50ms) }
          io.write_stdout("{text}\n")
        }

        return
      }
    }

    io.write_stdout(answer.line())
  })
}

// Starts a broker with these options, and runs the scene once it's ready.
pub fn with_broker(options: Str, scene: fn(HostProcess)) {
  scenarios.run(main.main, autostart: false, other_programs: _ => helper_main(), () => {
    broker = start_command("serve --pipes bench --log readings --helper meter {options}")
    expect becomes_true(1s, () => broker.stderr().contains("ready"))
    scene(broker)
  })
}

// A script's ends of its two pipes.
pub type Script { pub commands: net.Conn, pub answers: net.Conn, lines: streams.LineReader }

pub fn Script.connect(name: Str, lets_answers_pile_up: Bool = false) -> Script {
  arrive("bench/{name}.in", "bench/{name}.out", lets_answers_pile_up)
}

// Connects as an operator's command does. That takes time, so a test does it before its clock
// starts.
pub fn Script.operator() -> Script { arrive("bench/operator.order", "bench/operator.reply") }

// The lines that `benchmeter status` would print, if this is an operator.
pub fn Script.status(edit self) -> List<Text> {
  var lines = List<Text>(), line = @ask("STATUS")
  while line != "OK" {
    expect line != "nothing"
    lines.push(replace(edit line, @hear()))
  }

  lines
}

// A simulated named pipe can't be opened, so the broker is handed sockets when it tries. That means
// that scripts have to connect one at a time. Plain pipes wouldn't do, since a simulated one always
// looks closed to `peek` at its writing end, and to `wait_for_close` at either.
//
// But a full socket looks writable to the simulated `wait_for_any` when that's given the helper's
// pipe too. So a script whose answers pile up gets a pipe for them.
fn arrive(input: Path, output: Path, lets_answers_pile_up: Bool = false) -> Script {
  (broker_input, commands) = new_sockets()
  (answers, broker_output) = if lets_answers_pile_up { new_pipe() } else { new_sockets() }
  Exec.open_stream.answer_next(:ok(broker_input))
  Exec.open_stream.answer_next(:ok(broker_output))
  file_details.make_pipe(input, 0o666)
  file_details.make_pipe(output, 0o666)
  expect becomes_true(1s, () => not io.exists(output))
  Script { commands, answers, lines: streams.LineReader.new(10_000) }
}

fn new_pipe() -> (net.Conn, net.Conn) {
  :ok(reader, writer) = Exec.pipe() else panic("no pipe")
  (reader, writer)
}

fn new_sockets() -> (net.Conn, net.Conn) {
  :ok(reader, writer) = Sockets.pair() else panic("no sockets")
  (reader, writer)
}

pub fn Script.say(self, line: Str) { @commands.add("{line}\n") }

// Sends READ, and leaves time for it to join the queue before any other.
pub fn Script.read_and_pause(self) {
  @say("READ")
  _ = tasks.sleep(100ms)
}

// Closes both pipes, as being killed does.
pub fn Script.hang_up(self) {
  Net.close(@commands)
  Net.close(@answers)
}

// Waits for the next answer. It's "nothing" if the pipe ends first, or the patience does.
pub fn Script.hear(edit self, patience: Duration = 1m) -> Text {
  has_line = tasks.limit_waits(patience, () => @answers.next_line(edit @lines)) catch _ { false }
  if has_line { @lines.line().utf8_lossy() } else { "nothing" }
}

pub fn Script.ask(edit self, line: Str) -> Text {
  @say(line)
  @hear()
}

pub fn Script.choose(edit self, mode: Str, range: Str) {
  expect @ask("MODE {mode}") == "OK" and @ask("RANGE {range}") == "OK"
}

// Whether it's now that long after the start. Each trip through a simulated pipe takes a few
// milliseconds, so this allows for some.
pub fn is_just_after(start: MonotonicTime, time: Duration) -> Bool {
  time <= Clock.monotonic() - start < time + 50ms
}

// How many dropped readings these lines of the broker's account for, singly or by their number.
pub fn drops_reported(reports: Str) -> Int {
  reports.lines().sum(line => match line.words().list() {
    ["dropped", "a", "reading", ..] => 1
    ["dropped", count, "more", ..] => count.to_int() else panic("it's not a number")
    else => 0
  })
}

pub fn logged(log: Path = "readings") -> List<Entry> {
  io.read_text(log).lines().map(line => json.decode<Entry>(line))
}

// The scripts whose readings are in the log, in order.
pub fn scripts_logged() -> Text { logged().map(entry => entry.script).join(" ") }

pub fn readings_logged(log: Path = "readings") -> List<Text> {
  logged(log).map(entry => entry.reading)
}
