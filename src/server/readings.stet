// Sends the helper its commands, and takes each reading through the log to its script.
part of server

// The broker only trusts the meter's settings while the helper that confirmed them is running.
spec fn Server.knows_helper(self) -> Bool { @helper.is_running() or not @broker.meter.is_in_step }

// The command is a SYNC that the broker gave while it was out of step.
spec fn is_resync(command: Command) -> Bool {
  command is :sync(_)
    and last Broker.next_command(state, _) returned _
    and not state.meter.is_in_step
}

fn Server.send_command(edit self) {
  proved require @knows_helper()
  claim @knows_helper()

  claim before Helper.send(helper, command) { helper.is_running() or is_resync(command) }

  // The helper is sent each command that the broker gives, once, and no others.
  claim before Helper.send(_, command) {
    last Broker.next_command returned command
      and Helper.send.calls.size + 1 == Broker.next_command.calls.size
  }

  claim after Broker.next_command(_, _) returned some(command) { Helper.send(_, command) called }

  // Each command follows a fresh look that found the folder in place.
  claim before Helper.send(_, _) { (old @lobby).was_seen_in_place() and not Helper.send called }

  // The broker is told that the meter has rested just when the limit has passed since its reading,
  // or that and 250 ms have since the helper's last answer.
  claim before Broker.next_command(_, told) {
    clock = old @rest_clock
    last uptime returned now
      and if now >= clock.earliest_answer_at + max(clock.trust, 250ms) {
        told is :since_answer
      } else if now >= clock.earliest_reading_at + clock.trust {
        told is :since_reading
      } else {
        told is :too_short
      }
  }

  // If it can't be sent, all that a script can get is an error.
  claim before Server.answer(_, _, answer) { answer is :error(_) }

  @lobby.check_in_place()
  now = uptime()
  command = @broker.next_command(@rest_clock.rest_at(now)) else return
  @rest_clock.note_command(now)
  @helper.send(command) catch e {
    Log.line("{e}")
    return @lose_step(:helper_ended)
  }

  @timers.restart_answer()
}

fn Server.note_silence(edit self) {
  // The time only moves on to one after which the helper was found to have said nothing.
  claim @rest_clock.earliest_answer_at == old @rest_clock.earliest_answer_at
    or (last uptime returned now
      and now == @rest_clock.earliest_answer_at
      and after uptime returned _ { Helper.is_silent returned true })

  if @broker.meter.asked is none { return }
  now = uptime()
  if @helper.is_silent() { @rest_clock.note_silence(now) }
}

fn Server.silence_deadline(self) -> MonotonicTime? {
  if @broker.meter.asked is none { return none }
  Clock.monotonic() + @rest_clock.silence_interval()
}

fn Server.hear_helper(edit self) {
  claim if succeeds and (old self).knows_helper() { @knows_helper() }

  // The broker only hears what the helper said, and only a reading that it accepted is delivered.
  claim before Broker.hear(_, answer) { last Helper.news returned news and news.has(:said(answer)) }
  claim before Server.deliver(_, outcome) {
    outcome.result is :fault(_) or last Broker.hear returned outcome
  }

  // A reading is only delivered if the broker still had its folder after the reading had come.
  claim before Server.deliver(server, outcome) {
    outcome.result is :fault(_) or after Helper.news returned _ { server.lobby.was_seen_in_place() }
  }

  // A rest is counted from the earliest that its reading can have come, however late that's heard.
  claim @rest_clock.earliest_reading_at == old @rest_clock.earliest_reading_at
    or @rest_clock.earliest_reading_at == old @rest_clock.earliest_answer_at

  // An answer is only still awaited if there was time left for it.
  claim if succeeds and @broker.meter.asked is not none {
    last Clock.monotonic returned now and now < @timers.answer.started_at + @timers.answer.length
  }

  // Once the folder is lost, another broker may have switched the meter.
  all_news = @helper.news()
  if not all_news.is_empty() { @lobby.check_in_place() }
  for at, news in all_news {
    invariant if (old self).knows_helper() and at == all_news.size { @knows_helper() }

    :said(answer) = news else {
      Log.line("the helper has ended")
      @lose_step(:helper_ended)
      continue
    }

    if answer is some(:reading(value)) and @broker.meter.asked is not some(:read) {
      @drops.report(value)
    }

    outcome = @broker.hear(answer) else continue
    if outcome.result is :reading(_) { @rest_clock.note_reading() }
    @deliver(outcome)
  }

  if has_passed(@timers.answer_deadline(@broker)) {
    if @broker.meter.asked is some(:sync(_)) {
      Log.line("the helper doesn't answer SYNC, so it's being stopped")
      @helper.stop()
    }

    @lose_step(:timed_out)
  }
}

fn Server.lose_step(edit self, fault: Fault) {
  if @broker.lose_step(fault) is some(outcome) { @deliver(outcome) }
}

fn Server.deliver(edit self, outcome: Outcome) {
  // The script that asked is told what the logbook returned for its outcome, and nobody else is.
  claim before Logbook.record(_, recorded, name) {
    recorded == outcome and name == (old @scripts)[outcome.job.script].name
  }

  claim before Server.answer(_, id, answer) {
    id == outcome.job.script
      and last Logbook.record returned answer
      and (answer is :error(_) or (answer is :reading(value) and outcome.result == :reading(value)))
  }

  claim Logbook.record.calls.size == 1 and Server.answer.calls.size == 1

  id = outcome.job.script
  name = @scripts[id].name

  // A reading that has been taken is logged even if a signal is stopping the broker.
  answer = as_cleanup(() => @logbook.record(outcome, name))
  if answer is :error(reason) { Log.line("no reading for {name}: {reason}") }
  @answer(id, answer)
  @timers.restart_linger()
}
