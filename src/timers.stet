// The time limits that belong to the broker as a whole, and when each one applies.
import ./broker { Broker }

// How often to look for waiting scripts that have gone, while the meter is in use.
const roll_call_interval = 250ms

pub type Countdown {
  pub readonly length: Duration,
  pub readonly started_at: MonotonicTime = MonotonicTime.distant_past(),
}

fn Countdown.deadline(self) -> MonotonicTime { @started_at + @length }

pub type Timers {
  // The helper's time to answer, from its last command.
  pub readonly answer: Countdown,
  // The time that a script may be silent in its sequence, from the last answer that it got.
  pub readonly idle: Countdown,
  // The time that a switch is put off for, from when the meter's last job ended.
  pub readonly linger: Countdown,
  roll_call: Countdown = Countdown { length: roll_call_interval },
}

pub fn Timers.new(timeout: Duration, max_idle: Duration, linger: Duration) -> Timers {
  Timers {
    answer: Countdown { length: timeout },
    idle: Countdown { length: max_idle },
    linger: Countdown { length: linger },
  }
}

pub fn Timers.restart_answer(edit self) { @answer.started_at = Clock.monotonic() }

pub fn Timers.answer_deadline(self, broker: Broker) -> MonotonicTime? {
  if broker.meter.asked is none { none } else { @answer.deadline() }
}

pub fn Timers.restart_idle(edit self) { @idle.started_at = Clock.monotonic() }

// A script isn't idle while it's waiting for the meter.
pub fn Timers.idle_deadline(self, broker: Broker) -> MonotonicTime? {
  if broker.holder is none or broker.meter.job is not none { none } else { @idle.deadline() }
}

pub fn Timers.restart_linger(edit self) { @linger.started_at = Clock.monotonic() }

// A script can only ask for its next reading once it has the last. So before a switch, the meter is
// kept free for a moment, or two scripts that differ would have it switch for every reading.
pub fn Timers.linger_deadline(self, broker: Broker) -> MonotonicTime? {
  if not broker.is_free() { return none }
  if not broker.turns.could_save_switch(try broker.meter.settings()) { return none }
  @linger.deadline()
}

pub fn Timers.restart_roll_call(edit self) { @roll_call.started_at = Clock.monotonic() }

// A waiting script's pipes aren't read, so nothing reports that it has closed them.
pub fn Timers.roll_call_deadline(self, broker: Broker) -> MonotonicTime? {
  if broker.turns.waiting.is_empty() { none } else { @roll_call.deadline() }
}

pub fn has_passed(deadline: MonotonicTime?) -> Bool {
  deadline is some(time) and Clock.monotonic() >= time
}
