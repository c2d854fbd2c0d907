// Proves that a late reading never answers another question, by joining the real Meter to a model
// of an unreliable helper. The program doesn't run this module.
//
// The model takes its commands in order, and answers each at most once. Otherwise it may be as late
// as it likes, lose or refuse commands, and print nonsense. A helper that's restarted is one that
// has lost them all. Bench's methods may be called in any order.
import ./meter { Fault, Meter, Outcome }
import ./protocol { Answer, Command, Range, Settings }
import ./turns { Request }

pub data Question { command: Command, sent_for: Request }

pub type Bench {
  meter: Meter,
  // What the helper has been sent and hasn't dealt with, oldest first.
  unanswered: List<Question>,
  // What the meter is really set to.
  actual: Settings,
}
  // A Meter that thinks it's in step is right: the helper owes it one answer at most.
  claim if @meter.is_in_step {
    @unanswered.size <= 1 and every question in @unanswered {
      @meter.asked == question.command and @meter.job == question.sent_for
    }
  }

  // The latest token can only come back once nothing else is owed.
  claim every at, question in @unanswered {
    if question.command is :sync(token) {
      token <= @meter.last_token and if @meter.asked == :sync(token) { at == @unanswered.size - 1 }
    }
  }

  // The Meter is never wrong about a setting.
  claim @meter.mode is none or @meter.mode == @actual.mode
  claim @meter.range is none or @meter.range == @actual.range

pub fn Bench.new(actual: Settings) -> Bench { Bench { meter: Meter.new(), unanswered: [], actual } }

pub fn Bench.start(edit self, request: Request) {
  if @meter.job is none { @meter.start(request) }
}

pub fn Bench.send(edit self) {
  if @meter.next_command() is some(command) and @meter.job is some(sent_for) {
    @unanswered.push(Question { command, sent_for })
  }
}

pub fn Bench.give_up(edit self, fault: Fault) -> Outcome? {
  claim result?.result is not some(:reading(_))

  @meter.lose_step(fault)
}

pub fn Bench.print_nonsense(edit self) -> Outcome? {
  claim result?.result is not some(:reading(_))

  @meter.hear(none)
}

// A command that's lost or refused may have been carried out or not. A change of mode may leave
// the meter on any range.
pub type Handling = answered | refused(reason: Text, is_done: Bool) | lost(is_done: Bool)

// The helper deals with its oldest command. `value` is what the meter shows at that moment.
pub fn Bench.handle(edit self, handling: Handling, value: Text, range_left: Range) -> Outcome? {
  // A reading that's accepted answers the only open question, which was this request's own READ,
  // and the meter really had this request's settings.
  claim if result is some(outcome) and outcome.result is :reading(accepted) {
    old @unanswered == [Question { command: :read, sent_for: outcome.request }]
      and old @actual == outcome.request.settings
      and accepted == value
  }

  // And a reading that comes in time is accepted.
  claim if old (@meter.asked == :read and not @unanswered.is_empty()) and handling is :answered {
    result?.result is some(:reading(_))
  }

  if @unanswered.is_empty() { return none }
  command = @unanswered.remove(0).command
  if handling is :answered | :refused(_, true) | :lost(true) {
    if command is :set_mode(mode) { @actual = Settings { mode, range: range_left } }
    if command is :set_range(range) { @actual.range = range }
  }

  answer: Answer = match (handling, command) {
    (:lost(_), _) => return none
    (:refused(reason, _), _) => :error(reason)
    (:answered, :set_mode(_) | :set_range(_)) => :ok
    (:answered, :read) => :reading(value)
    (:answered, :sync(token)) => :synced(token)
  }

  @meter.hear(answer)
}
