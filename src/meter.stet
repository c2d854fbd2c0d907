// The broker's side of its talk with the helper: which command a job needs next, and what each
// line that comes back means. It does no I/O, and keeps no time.
import ./protocol { Answer, Command, Mode, Range, Settings }
import ./turns { ScriptId }

// One reading for the meter to take, which may be part of a sequence.
pub data Job { script: ScriptId, settings: Settings, in_sequence: Bool }

// Whether the meter has been left for so long that someone may have touched it, and since when.
pub type Rest =
  | too_short
  | since_reading  // The helper may have answered other commands meanwhile.
  | since_answer   // It has answered nothing meanwhile, as when the broker is suspended.

pub type Fault = timed_out | helper_ended | garbled

pub type Result = reading(Text) | refused(Text) | fault(Fault)

// How a job ended.
pub data Outcome { job: Job, result: Result }

pub type Meter {
  pub readonly job: Job? = none,
  // The command whose answer is awaited. There's never more than one.
  pub readonly asked: Command? = none,
  // Whether it's known that the helper owes no answer but that one.
  pub readonly is_in_step: Bool = false,
  // What the helper has confirmed, or none if that's in doubt.
  pub readonly mode: Mode? = none,
  pub readonly range: Range? = none,
  // The last reading, until the helper answers a later command. It may print that again till then.
  pub readonly repeatable: Text? = none,
  pub readonly last_token: Size = 0,
  // Whether a mode or a range has been sent for this job.
  pub readonly has_sent_setting: Bool = false,
  has_retried: Bool = false,
}
  // Until the helper is back in step, it's sent nothing but SYNC, and no setting is trusted.
  claim if @asked is some(command) { @job is not none and (@is_in_step or command is :sync(_)) }
  claim @is_in_step or (@mode is none and @range is none and @repeatable is none)

  // A setting that's being changed isn't trusted either.
  claim if @asked is some(:set_mode(_)) { @mode is none and @range is none }
  claim if @asked is some(:set_range(_)) { @range is none }

  // READ is only sent once the job's own mode and range have been confirmed.
  claim if @asked is some(:read) and @job is some(job) {
    @mode == job.settings.mode and @range == job.settings.range
  }

  // A new reading may have the same text as the last, so READ waits until no repeat can come.
  claim if @asked is some(:read) { @repeatable is none }

pub fn Meter.new() -> Meter { Meter {} }

pub fn Meter.settings(self) -> Settings? { Settings { mode: try @mode, range: try @range } }

pub fn Meter.needs_command(self) -> Bool { @job is not none and @asked is none }

pub fn Meter.start(edit self, job: Job) {
  require @job is none

  @job = job
  @has_sent_setting = false
  @has_retried = false
}

// Returns the command to send now, if there is one.
pub fn Meter.next_command(edit self, rest: Rest) -> Command? {
  claim (result is not none) == old (@job is not none and @asked is none)

  if @asked is not none { return none }
  wanted = (try @job).settings

  // The time that a job's own settings take isn't a rest, or a slow meter would never be read.
  if rest is :since_answer or (rest is :since_reading and not @has_sent_setting) {
    (@mode, @range) = (none, none)
  }

  // Any answer marks the end of a reading's repeats. If no setting is due, SYNC gets one.
  if not @is_in_step or (@repeatable is not none and @settings() == wanted) {
    @last_token += 1

    // allow(slow-guard): the token has 17 digits at most.
    @asked = :sync("{@last_token}")
  } else if @mode != wanted.mode {
    // The range is set afresh too, so it doesn't matter what a change of mode does to it.
    (@mode, @range) = (none, none)
    @asked = :set_mode(wanted.mode)
    @has_sent_setting = true
  } else if @range != wanted.range {
    @range = none
    @asked = :set_range(wanted.range)
    @has_sent_setting = true
  } else {
    @asked = :read
  }

  @asked
}

// Takes a line from the helper, which is none if it made no sense.
pub fn Meter.hear(edit self, answer: Answer?) -> Outcome? {
  if not @is_in_step {
    // The helper answers in order, so all that's late comes before the echo of the latest token.
    if answer is some(:synced(token)) and @asked == :sync(token) {
      @asked = none
      @is_in_step = true
    }

    return none
  }

  if answer is some(:reading(value)) and @repeatable == value { return none }
  @repeatable = none
  match (@asked, answer) {
    (some(:sync(sent)), some(:synced(token))) if token == sent => {}
    (some(:set_mode(mode)), some(:ok)) => @mode = mode
    (some(:set_range(range)), some(:ok)) => @range = range
    (some(:read), some(:reading(value))) => {
      (@asked, @repeatable) = (none, value)
      return @finish(:reading(value))
    }
    (some(:set_mode(_) | :set_range(_) | :read), some(:error(reason))) => {
      (@asked, @mode, @range) = (none, none, none)
      return @finish(:refused(reason))
    }
    else => return @lose_step(:garbled)
  }

  @asked = none
  none
}

// Stops trusting the helper until it has been resynchronized. That ends the job, so a READ is
// never repeated. But if none of its own commands was under way, it gets one more try.
pub fn Meter.lose_step(edit self, fault: Fault) -> Outcome? {
  claim not @is_in_step and @asked is none

  may_retry = @asked is none | some(:sync(_)) and not @has_retried
  (@asked, @mode, @range) = (none, none, none)
  @is_in_step = false
  @repeatable = none
  @has_retried = true
  if may_retry { none } else { @finish(:fault(fault)) }
}

fn Meter.finish(edit self, take ending: Result) -> Outcome? {
  @asked = none
  Outcome { job: try @job.take(), result: ending }
}
