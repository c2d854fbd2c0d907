// Proves that a late or repeated reading never answers another question, by joining the real Broker
// to a model of an unreliable helper. The program doesn't run this module.
//
// The model takes its commands in order, and answers each at most once, though it may repeat a
// reading until it answers a later command. Otherwise it may be as late as it likes, lose or refuse
// commands, and print nonsense. One that's started anew may find the meter set to anything, and so
// may a request that comes after a rest, or a command that comes after a suspension. Bench's
// methods may be called in any order, and each of the Broker's methods that changes it has one
// here.
import ./broker { Broker }
import ./meter { Fault, Job, Meter, Outcome, Rest }
import ./protocol { Answer, Command, Instruction, Range, Settings }
import ./turns { ScriptId }

pub data Question { command: Command, sent_for: Job }

pub type Bench {
  broker: Broker,
  // What the helper has been sent and hasn't dealt with, oldest first.
  unanswered: List<Question>,
  // What the meter is really set to.
  actual: Settings,
  // Whether the meter has rested since the last reading that was accepted.
  has_rested: Bool = false,
  // Whether the helper has been left for that long without its next command.
  was_suspended: Bool = false,
  // The helper's latest answer, if that was a reading.
  repeatable: Text? = none,
}
  // A Meter that thinks it's in step is right: the helper owes it one answer at most.
  claim if @broker.meter.is_in_step {
    @unanswered.size <= 1 and every question in @unanswered {
      @broker.meter.asked == question.command and @broker.meter.job == question.sent_for
    }
  }

  // It also knows which reading may be repeated.
  claim if @broker.meter.is_in_step { @broker.meter.repeatable == @repeatable }

  // The latest token can only come back once nothing else is owed.
  claim every at, question in @unanswered {
    if question.command is :sync(token) {
      token.to_int() is some(number)
        and number <= @broker.meter.last_token
        and if @broker.meter.asked == :sync(token) { at == @unanswered.size - 1 }
    }
  }

  // The Meter can only be wrong about a setting after a rest, and until it next sends one, or after
  // a suspension, and until it next sends anything.
  claim if @was_suspended { @broker.meter.asked is none }
  claim if not @was_suspended and not (@has_rested and is_unused(@broker.meter)) {
    (@broker.meter.mode is none or @broker.meter.mode == @actual.mode)
      and (@broker.meter.range is none or @broker.meter.range == @actual.range)
  }

// No request has the meter, or nothing but SYNC has been sent for the one that has.
fn is_unused(state: Meter) -> Bool {
  state.job is none or (not state.has_sent_setting and state.asked is none | some(:sync(_)))
}

pub fn Bench.new(max_overtakes: Size, actual: Settings) -> Bench {
  Bench { broker: Broker.new(max_overtakes), unanswered: [], actual }
}

pub fn Bench.join(edit self, script: ScriptId) { @broker.join(script) }

pub fn Bench.leave(edit self, script: ScriptId) {
  // allow(slow-guard): this is never run.
  @broker.leave(script)
}

pub fn Bench.ask(edit self, script: ScriptId, instruction: Instruction) {
  // allow(slow-guard): this is never run.
  _ = @broker.ask(script, instruction)
}

pub fn Bench.withdraw(edit self, script: ScriptId) {
  // allow(slow-guard): this is never run.
  @broker.withdraw(script)
}

pub fn Bench.call_off_sequence(edit self) { @broker.call_off_sequence() }

pub fn Bench.start_turn(edit self) { _ = @broker.start_turn() }

// The server proves that it only starts a helper while the Meter is out of step.
pub fn Bench.restart_helper(edit self, found: Settings) {
  if not @broker.meter.is_in_step { (@unanswered, @actual, @repeatable) = ([], found, none) }
}

// The time that the settings are trusted for runs out. Unless the meter is in use, someone may have
// set it to anything.
pub fn Bench.rest(edit self, found: Settings) {
  @has_rested = true
  if is_unused(@broker.meter) { @actual = found }
}

// The broker is suspended between two commands, even a request's own, and someone sets the meter.
pub fn Bench.suspend(edit self, found: Settings) {
  if @broker.meter.asked is none { (@was_suspended, @actual) = (true, found) }
}

pub fn Bench.send(edit self) {
  rest: Rest = match (@was_suspended, @has_rested) {
    (true, _) => :since_answer
    (false, true) => :since_reading
    (false, false) => :too_short
  }

  next = @broker.next_command(rest)
  if next is some(command) and @broker.meter.job is some(sent_for) {
    @unanswered.push(Question { command, sent_for })
    @was_suspended = false
  }
}

pub fn Bench.give_up(edit self, fault: Fault) -> Outcome? {
  claim result?.result is not some(:reading(_))

  @broker.lose_step(fault)
}

pub fn Bench.print_nonsense(edit self) -> Outcome? {
  claim result?.result is not some(:reading(_))

  @broker.hear(none)
}

pub fn Bench.repeat_reading(edit self) -> Outcome? {
  // It answers nothing, and changes nothing, so it costs no request its reading.
  claim result is none and identical(@broker, old @broker)

  @broker.hear(:reading(try @repeatable))
}

// A command that's lost or refused may have been carried out or not. A change of mode may leave
// the meter on any range.
pub type Handling = answered | refused(reason: Text, is_done: Bool) | lost(is_done: Bool)

// The helper deals with its oldest command. `value` is what the meter shows at that moment.
pub fn Bench.handle(edit self, handling: Handling, value: Text, range_left: Range) -> Outcome? {
  // A reading that's accepted answers the only open question, which was this request's own READ,
  // and the meter really had the settings that its script chose.
  claim if result is some(outcome) and outcome.result is :reading(accepted) {
    old @unanswered == [Question { command: :read, sent_for: outcome.job }]
      and old @actual == outcome.job.settings
      and @broker.choices.get(outcome.job.script)?.settings == old @actual
      and accepted == value
  }

  // And a reading that comes in time is accepted.
  claim if old (@broker.meter.asked == :read and not @unanswered.is_empty())
      and handling is :answered {
    result?.result is some(:reading(_))
  }

  if @unanswered.is_empty() { return none }
  command = @unanswered.remove(0).command
  if handling is :answered | :refused(_, true) | :lost(true) {
    if command is :set_mode(mode) { @actual = Settings { mode, range: range_left } }
    if command is :set_range(range) { @actual.range = range }
  }

  answer: Answer = match (handling, command) {
    (:lost(_), _) => return none
    (:refused(reason, _), _) => :error(reason)
    (:answered, :set_mode(_) | :set_range(_)) => :ok
    (:answered, :read) => :reading(value)
    (:answered, :sync(token)) => :synced(token)
  }

  @repeatable = if answer is :reading(_) { value } else { none }
  outcome = @broker.hear(answer)
  if outcome?.result is some(:reading(_)) { @has_rested = false }
  outcome
}
