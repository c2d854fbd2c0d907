// The event loop, which joins the broker's rules to the pipes, the helper, the log and the clock.
part server/queue, server/readings, server/scripts

import exec
import net
import system
import tasks
import ./broker { Broker }
import ./connection { Connection }
import ./doorbell { Bell }
import ./drops { Drops }
import ./helper { Helper }
import ./inflow { Line }
import ./lobby { Lobby }
import ./logbook { Logbook }
import ./meter { Fault, Outcome }
import ./orders
import ./protocol { Answer, Command }
import ./rest { RestClock, uptime }
import ./timers { Timers, has_passed }
import ./turns { ScriptId }

pub data Options {
  max_overtakes: Size,
  timeout: Duration,
  max_idle: Duration,
  linger: Duration,
  trust: Duration,
}

type Server {
  lobby: Lobby,
  logbook: Logbook,
  helper: Helper,
  broker: Broker,
  timers: Timers,
  rest_clock: RestClock,
  drops: Drops = Drops.new(),
  scripts: Map<ScriptId, Connection> = Map(),
  scripts_seen: Size = 0,
  operators: List<Connection> = [],
  // This is only kept for `status`.
  turn_began_at: MonotonicTime = MonotonicTime.distant_past(),
}
  // Only a new command starts the helper's time again, so nothing that's said puts off a timeout.
  claim every method { @timers.answer == old @timers.answer or Helper.send called }

  // Only an answer starts a sequence's idle time again. `Server.answer` says whose it has to be.
  claim every method { @timers.idle == old @timers.idle or Connection.answer called }

  // Only a reading that the broker accepted ends the meter's rest.
  claim every method {
    @rest_clock.earliest_reading_at == old @rest_clock.earliest_reading_at
      or any Broker.hear(_, _) returned some(outcome) { outcome.result is :reading(_) }
  }

// Serves scripts until the task is canceled.
pub fn run(
  pipes: Path,
  log: Path,
  helper_command: exec.Command,
  helper_errors: net.ConnId,
  options: Options,
) {
  // A new helper may find the meter set to anything. So one is only started while the broker is out
  // of step, which makes it send SYNC and then both settings.
  claim before Helper.send(helper, command) { helper.is_running() or is_resync(command) }
  claim never uses helper.launch except [Helper.start, Helper.send]
  claim Helper.start.calls.size <= 1

  // There's one broker, and it has the limit that was asked for.
  claim before Broker.new(limit) { limit == options.max_overtakes and not Broker.new called }

  // Each length of time is the one that was asked for, too.
  claim before Server.serve(server) {
    server.timers.answer.length == options.timeout
      and server.timers.idle.length == options.max_idle
      and server.timers.linger.length == options.linger
      and server.rest_clock.trust == options.trust
  }

  // The broker and the helper are only driven by the functions whose claims say how.
  claim never uses Helper.send except [Server.send_command]
  claim never uses Broker.next_command except [Server.send_command]
  claim never uses Broker.hear except [Server.hear_helper]
  claim never uses Broker.ask except [Server.hear_script]
  claim never uses Broker.leave except [Server.hear_script, Server.call_roll]
  claim never uses Broker.withdraw except [Server.turn_away, Server.call_roll]
  claim never uses Server.turn_away except [Server.end_long_waits]
  claim never uses Server.end_long_waits except [Server.take_step]
  claim never uses Broker.call_off_sequence except [Server.end_idle_sequence, orders.free]

  // The same goes for all that reaches a script or the log.
  claim never uses Connection.answer except [Server.answer]
  claim never uses Connection.reply except [Connection.answer, orders.hear]
  claim never uses Server.answer except [
    Server.deliver,
    Server.hear_script,
    Server.turn_away,
    Server.start_turn,
  ]
  claim never uses Server.deliver except [Server.hear_helper, Server.send_command]
  claim never uses Logbook.record except [Server.deliver]
  claim before Logbook.record(logbook, _, _) { logbook.path == log }

  var server = Server {
    lobby: Lobby.open(pipes),
    logbook: Logbook.open(log),
    helper: Helper.start(helper_command, helper_errors),
    broker: Broker.new(options.max_overtakes),
    timers: Timers.new(options.timeout, options.max_idle, options.linger),
    rest_clock: RestClock.new(options.trust),
  }

  Log.line("ready for scripts in {pipes.display()}")
  server.serve() catch e {
    server.stop().finish()
    fail e
  }

  server.stop().finish()
}

// The pipes and the folder are let go of when this returns, so they don't wait for the last report.
fn Server.stop(take self) -> Drops {
  @helper.stop()

  // The next broker won't know that a write has failed.
  as_cleanup(() => @logbook.recover()) catch e {
    Log.line("the log isn't safe to add to, so move it away before the next start: {e}")
  }

  @drops
}

fn Server.serve(edit self) {
  proved require @knows_helper()

  // The scripts that wrote while the loop was held up are heard first, in the order that they
  // wrote.
  var callers = Set<ScriptId>()
  while tasks.yield_now() {
    invariant @knows_helper()

    // This is a claim of every method, which takes a long search to prove here without it.
    invariant @timers.idle == old @timers.idle or Connection.answer called

    @admit_visitors()
    @note_silence()
    doorbell.listen_during(@bells(), edit callers, () => @take_step(:hear_helper))
    orders.hear(edit @operators, edit @broker, @scripts, @turn_began_at)
    callers.extend(@scripts.keys())
    for id in callers { @hear_script(id) }
    callers.clear()
    @end_idle_sequence()
    @drops.give_count_if_due()
    doorbell.listen_during(@bells(), edit callers, () => @use_meter())
    @wait()
  }
}

fn Server.bells(self) -> List<Bell> {
  @scripts.filter_map((id, script) => Bell { script: id, pipe: try script.awaited_input() })
}

fn Server.admit_visitors(edit self) {
  for (visitor, connection) in take @lobby.arrivals() {
    match visitor {
      :script => {
        @scripts_seen += 1
        @broker.join(ScriptId(@scripts_seen))
        @scripts[ScriptId(@scripts_seen)] = connection
      }
      :operator => @operators.push(connection)
    }
  }
}

// Goes on until the helper has a command to answer, or there's none to give it.
fn Server.use_meter(edit self) {
  proved require @knows_helper()
  claim @knows_helper()

  while not tasks.is_canceled() {
    invariant @knows_helper()

    @call_roll()
    @take_step(:start_turn)
    if not @broker.meter.needs_command() { return }
    @take_step(:send_command)
    if @broker.meter.asked is not none { return }
  }
}

// The steps that can give the meter to a request, or end its job.
type Step = start_turn | send_command | hear_helper

// This is the only place where a WAIT runs out: after a step, unless the meter was free throughout.
// So a request that finds the meter free can still get that turn, even with WAIT 0s. One whose
// limit passes while a reading is being logged, or a helper stopped, is too late for the next.
fn Server.take_step(edit self, step: Step) {
  proved require @knows_helper()

  was_free = @broker.is_free()
  match step {
    :start_turn => @start_turn()
    :send_command => @send_command()
    :hear_helper => @hear_helper()
  }

  if not (was_free and @broker.is_free()) { @end_long_waits() }
}

// Waits until a pipe is ready, a script may have arrived or a time limit has run out.
fn Server.wait(edit self) {
  if @scripts.any((_, script) => script.has_work()) { return }
  if @operators.any(operator => operator.has_work()) { return }
  var to_read = @scripts.filter_map((_, script) => script.awaited_input())
  to_read += @operators.filter_map(operator => operator.awaited_input())
  if @helper.output() is some(output) { to_read.push(output) }
  var to_write = @scripts.filter_map((_, script) => script.awaited_output())
  to_write += @operators.filter_map(operator => operator.awaited_output())

  var until = @lobby.next_look
  for deadline in [
    @timers.answer_deadline(@broker),
    @silence_deadline(),
    @timers.idle_deadline(@broker),
    @timers.linger_deadline(@broker),
    @first_wait_deadline(),
    @timers.roll_call_deadline(@broker),
    @drops.count_deadline(),
  ] {
    until = min(until, deadline else continue)
  }

  tasks.limit_waits(
    until - Clock.monotonic(),
    () => tasks.cancel_when(() => @lobby.wait(), () => { _ = Net.wait_for_any(to_read, to_write) }),
  )
}
