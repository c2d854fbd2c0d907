// Starts turns, and ends the waits and sequences that can't go on.
part of server

fn Server.start_turn(edit self) {
  // A script is only told that its sequence has begun once it has the meter.
  claim before Server.answer(server, id, answer) { answer is :ok and server.broker.holder == id }

  if not @broker.is_free() or @is_lingering() { return }
  @turn_began_at = Clock.monotonic()
  if @broker.start_turn() is some(holder) { @answer(holder, :ok) }
}

// Lingering ends early if a script's limit on waiting runs out.
fn Server.is_lingering(self) -> Bool {
  claim if @broker.turns.has_urgent() { not result }

  deadline = @timers.linger_deadline(@broker) else return false
  not has_passed(deadline) and not has_passed(@first_wait_deadline())
}

fn Server.end_idle_sequence(edit self) {
  // A sequence is called off just when its script has had the meter, unused, for the whole limit.
  claim if old (@broker.holder is not none and @broker.meter.job is none) {
    last Clock.monotonic returned now
      and (@broker.holder is none) == (now >= @timers.idle.started_at + @timers.idle.length)
  } else {
    @broker.holder == old @broker.holder
  }

  holder = @broker.holder else return
  if has_passed(@timers.idle_deadline(@broker)) {
    Log.line("{@scripts[holder].name} was idle for too long, so its sequence was called off")
    @broker.call_off_sequence()
  }
}

// When a waiting script's request has been in the queue for as long as it may, if it has a limit.
fn Server.wait_deadline(self, id: ScriptId) -> MonotonicTime? {
  limit = @broker.choices[id].wait_limit
  if limit == forever { none } else { @scripts[id].asked_at + limit }
}

fn Server.first_wait_deadline(self) -> MonotonicTime? {
  @broker.turns.waiting.filter_map(each => @wait_deadline(each.request.script)).min()
}

fn Server.end_long_waits(edit self) {
  // Nobody is turned away before its own limit has run out.
  claim before Server.turn_away(server, id) {
    any Clock.monotonic() returned now {
      server.scripts.get(id) is some(script)
        and server.broker.choices.get(id) is some(chosen)
        and now >= script.asked_at + chosen.wait_limit
    }
  }

  now = Clock.monotonic()
  for id in @broker.turns.scripts() {
    if @wait_deadline(id) is some(deadline) and now >= deadline { @turn_away(id) }
  }
}

fn Server.turn_away(edit self, id: ScriptId) {
  // By the time that a script is told, its request is neither in the queue nor at the meter.
  claim before Server.answer(server, script, answer) {
    script == id and answer is :error(_) and not server.broker.owes(id)
  }

  // allow(slow-guard): the queue has at most one request for each script.
  @broker.withdraw(id)
  @answer(id, :error("the meter is busy"))
}

// Dismisses the waiting scripts that have gone, if a turn may be about to begin or it's time to.
fn Server.call_roll(edit self) {
  // A script that can still hear its answer keeps its place.
  claim before Broker.withdraw(_, _) { last Connection.is_abandoned returned true }

  deadline = @timers.roll_call_deadline(@broker) else return
  if not @broker.is_free() and not has_passed(deadline) { return }
  for id in @broker.turns.scripts() {
    if not @scripts[id].is_abandoned() { continue }

    // allow(slow-guard): the queue has at most one request for each script.
    @broker.withdraw(id)
    @dismiss(id)
  }

  @timers.restart_roll_call()
}
