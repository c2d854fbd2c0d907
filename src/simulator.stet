// A helper with a simulated meter behind it.
import cli
import io
import tasks
import ./protocol { Answer, Command, Mode, Range, Settings }

pub data Options {
  switch_time: Duration = 200ms,  // how long a change of mode or range takes
  read_time: Duration = 20ms,     // how long a reading takes
  late_every: Size = 0,           // make every Nth reading late, or none if 0
  late_by: Duration = 7s,         // how much longer a late reading takes
}

pub Options is cli.Cli

pub type Simulator {
  options: Options = Options {},
  pub readonly settings: Settings = Settings {},
  pub readonly readings_taken: Size = 0,
}

// What the probes are touching, in volts, milliamps or ohms.
table true_value(mode: Mode) -> F64 {
  :dcv  => 4.998
  :acv  => 229.6
  :dca  => 12.04
  :aca  => 0.087
  :ohms => 0.142
}

table full_scale(range: Range) -> F64 {
  :up_to_0_2           => 0.2
  :up_to_2             => 2.0
  :up_to_20            => 20.0
  :up_to_200           => 200.0
  :up_to_2000 or :auto => 2000.0
}

pub fn Simulator.new(options: Options = Options {}) -> Simulator { Simulator { options } }

// Carries out a command, and returns its answer and how long that takes to come.
pub fn Simulator.obey(edit self, command: Command) -> (Answer, Duration) {
  match command {
    :set_mode(_) | :set_range(_) => {
      before = replace(edit @settings, @settings.after(command))
      (:ok, if @settings == before { 0s } else { @options.switch_time })
    }
    :read => {
      @readings_taken += 1
      is_late = @options.late_every > 0 and @readings_taken % @options.late_every == 0
      (:reading(@display()), @options.read_time + if is_late { @options.late_by } else { 0s })
    }
    :sync(token) => (:synced(token), 0s)
  }
}

// A reading names its settings and its serial number, so that one that has gone astray shows.
fn Simulator.display(self) -> Text {
  Settings { mode, range } = @settings
  value = true_value(mode)
  shown = if value > full_scale(range) { "overload" } else { value.to_fixed(3) }
  "{shown} {mode.name} {range.word} #{@readings_taken}"
}

// Answers the commands on standard input until it ends.
pub fn run(options: Options) {
  var simulator = Simulator.new(options)
  io.each_stdin_line(line => {
    (answer, delay) = simulator.obey(protocol.parse_command(line)) catch problem {
      (Answer.error(problem.message), 0s)
    }

    _ = tasks.sleep(delay)
    io.write_stdout(answer.line())
  })
}
