// The event loop, which joins the broker's rules to the pipes, the helper, the log and the clock.
import exec
import net
import system
import tasks
import ./broker { Broker }
import ./connection { Connection }
import ./doorbell { Bell }
import ./drops { Drops }
import ./helper { Helper }
import ./inflow { Line }
import ./lobby { Lobby }
import ./logbook { Logbook }
import ./meter { Fault, Outcome }
import ./orders
import ./protocol { Answer, Command }
import ./rest { RestClock, uptime }
import ./timers { Timers, has_passed }
import ./turns { ScriptId }

pub data Options {
  max_overtakes: Size,
  timeout: Duration,
  max_idle: Duration,
  linger: Duration,
  trust: Duration,
}

type Server {
  lobby: Lobby,
  logbook: Logbook,
  helper: Helper,
  broker: Broker,
  timers: Timers,
  rest_clock: RestClock,
  drops: Drops = Drops.new(),
  scripts: Map<ScriptId, Connection> = Map(),
  scripts_seen: Size = 0,
  operators: List<Connection> = [],
  // This is only kept for `status`.
  turn_began_at: MonotonicTime = MonotonicTime.distant_past(),
}
  // Only a new command starts the helper's time again, so nothing that's said puts off a timeout.
  claim every method { @timers.answer == old @timers.answer or Helper.send called }

  // Only an answer starts a sequence's idle time again. `Server.answer` says whose it has to be.
  claim every method { @timers.idle == old @timers.idle or Connection.answer called }

  // Only a reading that the broker accepted ends the meter's rest.
  claim every method {
    @rest_clock.earliest_reading_at == old @rest_clock.earliest_reading_at
      or any Broker.hear(_, _) returned some(outcome) { outcome.result is :reading(_) }
  }

// The command is a SYNC that the broker gave while it was out of step.
spec fn is_resync(command: Command) -> Bool {
  command is :sync(_)
    and last Broker.next_command(state, _) returned _
    and not state.meter.is_in_step
}

// Serves scripts until the task is canceled.
pub fn run(
  pipes: Path,
  log: Path,
  helper_command: exec.Command,
  helper_errors: net.ConnId,
  options: Options,
) {
  // A new helper may find the meter set to anything. So one is only started while the broker is out
  // of step, which makes it send SYNC and then both settings.
  claim before Helper.send(helper, command) { helper.is_running() or is_resync(command) }
  claim never uses helper.launch except [Helper.start, Helper.send]
  claim Helper.start.calls.size <= 1

  // There's one broker, and it has the limit that was asked for.
  claim before Broker.new(limit) { limit == options.max_overtakes and not Broker.new called }

  // Each length of time is the one that was asked for, too.
  claim before Server.serve(server) {
    server.timers.answer.length == options.timeout
      and server.timers.idle.length == options.max_idle
      and server.timers.linger.length == options.linger
      and server.rest_clock.trust == options.trust
  }

  // The broker and the helper are only driven by the functions whose claims say how.
  claim never uses Helper.send except [Server.send_command]
  claim never uses Broker.next_command except [Server.send_command]
  claim never uses Broker.hear except [Server.hear_helper]
  claim never uses Broker.ask except [Server.hear_script]
  claim never uses Broker.leave except [Server.hear_script, Server.call_roll]
  claim never uses Broker.withdraw except [Server.turn_away, Server.call_roll]
  claim never uses Server.turn_away except [Server.end_long_waits]
  claim never uses Broker.call_off_sequence except [Server.end_idle_sequence, orders.free]

  // The same goes for all that reaches a script or the log.
  claim never uses Connection.answer except [Server.answer]
  claim never uses Connection.reply except [Connection.answer, orders.hear]
  claim never uses Server.answer except [
    Server.deliver,
    Server.hear_script,
    Server.turn_away,
    Server.start_turn,
  ]
  claim never uses Server.deliver except [Server.hear_helper, Server.send_command]
  claim never uses Logbook.record except [Server.deliver]
  claim before Logbook.record(logbook, _, _) { logbook.path == log }

  var server = Server {
    lobby: Lobby.open(pipes),
    logbook: Logbook.open(log),
    helper: Helper.start(helper_command, helper_errors),
    broker: Broker.new(options.max_overtakes),
    timers: Timers.new(options.timeout, options.max_idle, options.linger),
    rest_clock: RestClock.new(options.trust),
  }

  Log.line("ready for scripts in {pipes.display()}")
  server.serve() catch e {
    server.stop().finish()
    fail e
  }

  server.stop().finish()
}

// The pipes and the folder are let go of when this returns, so they don't wait for the last report.
fn Server.stop(take self) -> Drops {
  @helper.stop()

  // The next broker won't know that a write has failed.
  as_cleanup(() => @logbook.recover()) catch e {
    Log.line("the log isn't safe to add to, so move it away before the next start: {e}")
  }

  @drops
}

// The broker only trusts the meter's settings while the helper that confirmed them is running.
spec fn Server.knows_helper(self) -> Bool { @helper.is_running() or not @broker.meter.is_in_step }

fn Server.serve(edit self) {
  proved require @knows_helper()

  // The scripts that wrote while the loop was held up are heard first, in the order that they
  // wrote.
  var callers = Set<ScriptId>()
  while tasks.yield_now() {
    invariant @knows_helper()

    // This is a claim of every method, which takes a long search to prove here without it.
    invariant @timers.idle == old @timers.idle or Connection.answer called

    @admit_visitors()
    @note_silence()
    doorbell.listen_during(@bells(), edit callers, () => @take_step(:hear_helper))
    orders.hear(edit @operators, edit @broker, @scripts, @turn_began_at)
    callers.extend(@scripts.keys())
    for id in callers { @hear_script(id) }
    callers.clear()
    @end_idle_sequence()
    @drops.give_count_if_due()
    doorbell.listen_during(@bells(), edit callers, () => @use_meter())
    @wait()
  }
}

fn Server.bells(self) -> List<Bell> {
  @scripts.filter_map((id, script) => Bell { script: id, pipe: try script.awaited_input() })
}

fn Server.admit_visitors(edit self) {
  for (visitor, connection) in take @lobby.arrivals() {
    match visitor {
      :script => {
        @scripts_seen += 1
        @broker.join(ScriptId(@scripts_seen))
        @scripts[ScriptId(@scripts_seen)] = connection
      }
      :operator => @operators.push(connection)
    }
  }
}

fn Server.note_silence(edit self) {
  // The time only moves on to one after which the helper was found to have said nothing.
  claim @rest_clock.earliest_answer_at == old @rest_clock.earliest_answer_at
    or (last uptime returned now
      and now == @rest_clock.earliest_answer_at
      and after uptime returned _ { Helper.is_silent returned true })

  if @broker.meter.asked is none { return }
  now = uptime()
  if @helper.is_silent() { @rest_clock.note_silence(now) }
}

// The silence is noted so often that a slow answer adds next to nothing to the rest after it.
fn Server.silence_deadline(self) -> MonotonicTime? {
  if @broker.meter.asked is none { return none }
  Clock.monotonic() + @rest_clock.silence_interval()
}

fn Server.hear_helper(edit self) {
  claim if succeeds and (old self).knows_helper() { @knows_helper() }

  // The broker only hears what the helper said, and only a reading that it accepted is delivered.
  claim before Broker.hear(_, answer) { last Helper.news returned news and news.has(:said(answer)) }
  claim before Server.deliver(_, outcome) {
    outcome.result is :fault(_) or last Broker.hear returned outcome
  }

  // A reading is only delivered if the broker still had its folder after the reading had come.
  claim before Server.deliver(server, outcome) {
    outcome.result is :fault(_) or after Helper.news returned _ { server.lobby.was_seen_in_place() }
  }

  // A rest is counted from the earliest that its reading can have come, however late that's heard.
  claim @rest_clock.earliest_reading_at == old @rest_clock.earliest_reading_at
    or @rest_clock.earliest_reading_at == old @rest_clock.earliest_answer_at

  // An answer is only still awaited if there was time left for it.
  claim if succeeds and @broker.meter.asked is not none {
    last Clock.monotonic returned now and now < @timers.answer.started_at + @timers.answer.length
  }

  // Once the folder is lost, another broker may have switched the meter.
  all_news = @helper.news()
  if not all_news.is_empty() { @lobby.check_in_place() }
  for at, news in all_news {
    invariant if (old self).knows_helper() and at == all_news.size { @knows_helper() }

    :said(answer) = news else {
      Log.line("the helper has ended")
      @lose_step(:helper_ended)
      continue
    }

    if answer is some(:reading(value)) and @broker.meter.asked is not some(:read) {
      @drops.report(value)
    }

    outcome = @broker.hear(answer) else continue
    if outcome.result is :reading(_) { @rest_clock.note_reading() }
    @deliver(outcome)
  }

  if has_passed(@timers.answer_deadline(@broker)) {
    if @broker.meter.asked is some(:sync(_)) {
      Log.line("the helper doesn't answer SYNC, so it's being stopped")
      @helper.stop()
    }

    @lose_step(:timed_out)
  }
}

fn Server.lose_step(edit self, fault: Fault) {
  if @broker.lose_step(fault) is some(outcome) { @deliver(outcome) }
}

fn Server.deliver(edit self, outcome: Outcome) {
  // The script that asked is told what the logbook returned for its outcome, and nobody else is.
  claim before Logbook.record(_, recorded, name) {
    recorded == outcome and name == (old @scripts)[outcome.job.script].name
  }

  claim before Server.answer(_, id, answer) {
    id == outcome.job.script
      and last Logbook.record returned answer
      and (answer is :error(_) or (answer is :reading(value) and outcome.result == :reading(value)))
  }

  claim Logbook.record.calls.size == 1 and Server.answer.calls.size == 1

  id = outcome.job.script
  name = @scripts[id].name

  // A reading that has been taken is logged even if a signal is stopping the broker.
  answer = as_cleanup(() => @logbook.record(outcome, name))
  if answer is :error(reason) { Log.line("no reading for {name}: {reason}") }
  @answer(id, answer)
  @timers.restart_linger()
}

fn Server.answer(edit self, id: ScriptId, answer: Answer) {
  claim before Connection.answer(connection, given) {
    given == answer and identical(connection, (old @scripts)[id])
  }

  claim @broker.holder == id or @timers.idle == old @timers.idle

  @scripts[id].answer(answer)
  if @broker.holder == id { @timers.restart_idle() }
}

fn Server.hear_script(edit self, id: ScriptId) {
  // A script's lines only act for that script, and are never answered with a reading from here.
  claim before Broker.ask(_, script, _) { script == id }
  claim before Broker.leave(_, script) { script == id }
  claim before Server.answer(_, script, answer) { script == id and answer is not :reading(_) }

  // Nothing that other scripts send keeps an idle sequence going.
  claim old @broker.holder == id or @timers.idle == old @timers.idle

  @scripts[id].exchange()
  while @scripts[id].next_line() is some(line) {
    if @ask(id, line) is some(answer) { @answer(id, answer) }
  }

  if @scripts[id].is_over() { @dismiss(id) }
}

fn Server.dismiss(edit self, id: ScriptId) {
  // allow(slow-guard): the queue has at most one request for each script.
  @broker.leave(id)
  _ = @scripts.swap_remove(id)
}

fn Server.ask(edit self, id: ScriptId, line: Line) -> Answer? {
  :whole(bytes) = line else return :error("the line is too long")
  instruction = protocol.parse_instruction(bytes) catch problem { return :error(problem.message) }

  // allow(slow-guard): the queue has at most one request for each script.
  @broker.ask(id, instruction)
}

fn Server.end_idle_sequence(edit self) {
  // A sequence is called off just when its script has had the meter, unused, for the whole limit.
  claim if old (@broker.holder is not none and @broker.meter.job is none) {
    last Clock.monotonic returned now
      and (@broker.holder is none) == (now >= @timers.idle.started_at + @timers.idle.length)
  } else {
    @broker.holder == old @broker.holder
  }

  holder = @broker.holder else return
  if has_passed(@timers.idle_deadline(@broker)) {
    Log.line("{@scripts[holder].name} was idle for too long, so its sequence was called off")
    @broker.call_off_sequence()
  }
}

// When a waiting script's request has been in the queue for as long as it may.
fn Server.wait_deadline(self, id: ScriptId) -> MonotonicTime {
  @scripts[id].asked_at + @broker.choices[id].wait_limit
}

fn Server.first_wait_deadline(self) -> MonotonicTime? {
  @broker.turns.waiting.map(each => @wait_deadline(each.request.script)).min()
}

fn Server.end_long_waits(edit self) {
  // Nobody is turned away before its own limit has run out.
  claim before Server.turn_away(server, id) {
    any Clock.monotonic() returned now {
      server.scripts.get(id) is some(script)
        and server.broker.choices.get(id) is some(chosen)
        and now >= script.asked_at + chosen.wait_limit
    }
  }

  now = Clock.monotonic()
  for id in @broker.turns.scripts() {
    if now >= @wait_deadline(id) { @turn_away(id) }
  }
}

fn Server.turn_away(edit self, id: ScriptId) {
  // By the time that a script is told, its request is neither in the queue nor at the meter.
  claim before Server.answer(server, script, answer) {
    script == id and answer is :error(_) and not server.broker.owes(id)
  }

  // allow(slow-guard): the queue has at most one request for each script.
  @broker.withdraw(id)
  @answer(id, :error("the meter is busy"))
}

// Dismisses the waiting scripts that have gone, if a turn may be about to begin or it's time to.
fn Server.call_roll(edit self) {
  // A script that can still hear its answer keeps its place.
  claim before Broker.withdraw(_, _) { last Connection.is_abandoned returned true }

  deadline = @timers.roll_call_deadline(@broker) else return
  if not @broker.is_free() and not has_passed(deadline) { return }
  for id in @broker.turns.scripts() {
    if not @scripts[id].is_abandoned() { continue }

    // allow(slow-guard): the queue has at most one request for each script.
    @broker.withdraw(id)
    @dismiss(id)
  }

  @timers.restart_roll_call()
}

// Lingering ends early if a script's limit on waiting runs out.
fn Server.is_lingering(self) -> Bool {
  claim if @broker.turns.has_urgent() { not result }

  deadline = @timers.linger_deadline(@broker) else return false
  not has_passed(deadline) and not has_passed(@first_wait_deadline())
}

// Goes on until the helper has a command to answer, or there's none to give it.
fn Server.use_meter(edit self) {
  proved require @knows_helper()
  claim @knows_helper()

  while not tasks.is_canceled() {
    invariant @knows_helper()

    @call_roll()
    @take_step(:start_turn)
    if not @broker.meter.needs_command() { return }
    @take_step(:send_command)
  }
}

// The steps that can give the meter to a request, or end its job.
type Step = start_turn | send_command | hear_helper

// This is the only place where a WAIT runs out: after a step, unless the meter was free throughout.
// So a request that finds the meter free can still get that turn, even with WAIT 0s. One whose
// limit passes while a reading is being logged, or a helper stopped, is too late for the next.
fn Server.take_step(edit self, step: Step) {
  proved require @knows_helper()

  was_free = @broker.is_free()
  match step {
    :start_turn => @start_turn()
    :send_command => @send_command()
    :hear_helper => @hear_helper()
  }

  if not (was_free and @broker.is_free()) { @end_long_waits() }
}

fn Server.start_turn(edit self) {
  // A script is only told that its sequence has begun once it has the meter.
  claim before Server.answer(server, id, answer) { answer is :ok and server.broker.holder == id }

  if not @broker.is_free() or @is_lingering() { return }
  @turn_began_at = Clock.monotonic()
  if @broker.start_turn() is some(holder) { @answer(holder, :ok) }
}

fn Server.send_command(edit self) {
  proved require @knows_helper()
  claim @knows_helper()

  claim before Helper.send(helper, command) { helper.is_running() or is_resync(command) }

  // The helper is sent each command that the broker gives, once, and no others.
  claim before Helper.send(_, command) {
    last Broker.next_command returned command and not Helper.send called
  }

  claim after Broker.next_command(_, _) returned some(command) { Helper.send(_, command) called }

  // Each command follows a fresh look that found the folder in place.
  claim before Helper.send(_, _) { (old @lobby).was_seen_in_place() }

  // The broker is told that the meter has rested just when the limit has passed since its reading,
  // or that and 250 ms have since the helper's last answer.
  claim before Broker.next_command(_, told) {
    clock = old @rest_clock
    last uptime returned now
      and if now >= clock.earliest_answer_at + max(clock.trust, 250ms) {
        told is :since_answer
      } else if now >= clock.earliest_reading_at + clock.trust {
        told is :since_reading
      } else {
        told is :too_short
      }
  }

  // If it can't be sent, all that a script can get is an error.
  claim before Server.answer(_, _, answer) { answer is :error(_) }

  @lobby.check_in_place()
  now = uptime()
  command = @broker.next_command(@rest_clock.rest_at(now)) else return
  @rest_clock.note_command(now)
  @helper.send(command) catch e {
    Log.line("{e}")
    return @lose_step(:helper_ended)
  }

  @timers.restart_answer()
}

// Waits until a pipe is ready, a script may have arrived or a time limit has run out.
fn Server.wait(edit self) {
  if @scripts.any((_, script) => script.has_work()) { return }
  if @operators.any(operator => operator.has_work()) { return }
  var to_read = @scripts.filter_map((_, script) => script.awaited_input())
  to_read += @operators.filter_map(operator => operator.awaited_input())
  if @helper.output() is some(output) { to_read.push(output) }
  var to_write = @scripts.filter_map((_, script) => script.awaited_output())
  to_write += @operators.filter_map(operator => operator.awaited_output())

  var until = @lobby.next_look
  for deadline in [
    @timers.answer_deadline(@broker),
    @silence_deadline(),
    @timers.idle_deadline(@broker),
    @timers.linger_deadline(@broker),
    @first_wait_deadline(),
    @timers.roll_call_deadline(@broker),
    @drops.count_deadline(),
  ] {
    until = min(until, deadline else continue)
  }

  tasks.limit_waits(
    until - Clock.monotonic(),
    () => tasks.cancel_when(() => @lobby.wait(), () => { _ = Net.wait_for_any(to_read, to_write) }),
  )
}
