// benchmeter simulate [OPTIONS]
import cli
import io
import ./simulator

// Lets several test scripts share one bench meter.
type Benchmeter =
  | simulate(simulator.Options)  // act as the helper of a simulated meter

Benchmeter is cli.Cli

fn run(command: Benchmeter) {
  match command {
    :simulate(options) => simulator.run(options)
  }
}

fn main() -> u8 {
  command = cli.read<Benchmeter>("benchmeter") catch e { return cli.report(e) }
  run(command) catch e { return io.report(1, "benchmeter: {e}") }
  0
}
