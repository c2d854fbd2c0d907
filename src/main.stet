// benchmeter serve --pipes FOLDER --log FILE --helper PROGRAM [OPTIONS] [-- ARGUMENT...]
// benchmeter connect --pipes FOLDER NAME
// benchmeter status --pipes FOLDER
// benchmeter free --pipes FOLDER NUMBER
// benchmeter simulate [OPTIONS]
import cli
import error
import exec
import io
import sockets
import tasks
import unix
import ./client
import ./reports { Reports }
import ./server
import ./simulator

// Lets several test scripts share one bench meter.
type Benchmeter =
  | serve(helper_arguments: List<Text>, Serve)  // run the broker
  | connect(name: Text, Client)  // talk to the broker on standard input and output
  | status(Client)  // list the scripts, and say which has the meter
  | free(number: Int, Client)  // call off the sequence of the script with this number
  | simulate(simulator.Options)  // act as the helper of a simulated meter

data Serve {
  pipes: cli.File,            // where scripts make their pipes
  log: cli.File,              // where to add each reading
  helper: cli.Setting,        // the program that talks to the meter
  max_overtakes: Size = 3,    // how many later requests may go before a waiting one
  timeout: TimeLimit = 5s,    // how long the helper has for each answer
  max_idle: TimeLimit = 10m,  // how long a script may be silent in a sequence
  linger: Period = 20ms,      // how long to wait for a request that would save a switch
  trust: Period = 1s,         // how long after a reading to rely on the meter's settings
}

data Client {
  pipes: cli.File,  // the broker's folder
}

type TimeLimit = Duration where it > 0s, "has to be longer than 0s"
type Period = Duration where it >= 0s, "can't be negative"

Benchmeter is cli.Cli
Serve is cli.Cli { pipes as "--pipes FOLDER", helper as "--helper PROGRAM" }
Client is cli.Cli { pipes as "--pipes FOLDER" }

fn report(problem: LogLine) -> u8 { io.report(1, "benchmeter: {problem}") }

// Runs the work until a signal cancels it, and then ends by that signal, as shells expect.
fn until_signal(work: fn() -> u8) -> u8 {
  (exit_code, received) = sockets.until_signal([:int, :term, :hup], 10s, work)
  if received is some(signal) { Signals.exit_with_signal(signal) }
  exit_code
}

fn run_client(work: fn() fails error.Error | io.Error) -> u8 {
  until_signal(() => {
    work() catch e {
      if not tasks.is_canceled() { return report("{e}") }
    }

    0
  })
}

// The list leaves out the system's own Log, which waits for its reader. So the compiler sees to it
// that all of the broker's reports go through Reports.
fn run_broker(helper_arguments: [Text], serve: Serve) -> u8
    uses files, programs, tasks, Clock, unix.Process, Random, Timer, Stderr, Log.implement,
      Stderr.implement, Signals.catch, Signals.exit_with_signal, Signals.received, Signals.release,
      exec.any_program {
  helper = exec.any_program(serve.helper.setting(), helper_arguments)
  options = server.Options {
    max_overtakes: serve.max_overtakes,
    timeout: serve.timeout,
    max_idle: serve.max_idle,
    linger: serve.linger,
    trust: serve.trust,
  }

  // allow(unused-provider): its own calls are meant for the system's Stderr.
  with Log, Stderr = Reports.open() {
    reports.relay_during(helper_errors => until_signal(() => {
      server.run(serve.pipes.path(), serve.log.path(), helper, helper_errors, options) catch e {
        return report("{e}")
      }

      0
    }))
  }
}

fn main() -> u8 {
  command = cli.read<Benchmeter>("benchmeter") catch e { return cli.report(e) }
  match command {
    :serve(arguments, serve) => run_broker(arguments, serve) catch e { report("{e}") }
    :connect(name, target) => run_client(() => client.connect(target.pipes.path(), name))
    :status(target) => run_client(() => client.give_order(target.pipes.path(), :status))
    :free(number, target) => run_client(() => client.give_order(target.pipes.path(), :free(number)))
    :simulate(options) => {
      simulator.run(options) catch e { return report("{e}") }
      0
    }
  }
}
