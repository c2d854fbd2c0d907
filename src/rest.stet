// Tells whether the meter has been left alone for so long that someone may have touched it.
import unix
import ./meter { Rest }

// Between a READ's own commands, a shorter pause than this isn't a rest, however short the trust.
// There's always some pause, so its settings could otherwise be sent for ever.
const shortest_pause = 250ms

// Its times are values of `uptime`. The broker may hear an answer long after it came, if it's
// suspended, so each is dated from the earliest that it can have come.
pub type RestClock {
  // How long the meter's settings are relied on.
  pub readonly trust: Duration,
  pub readonly earliest_answer_at: Duration = 0s,
  pub readonly earliest_reading_at: Duration = 0s,
}
  claim every method { @trust == old @trust }

// Unlike the monotonic clock, this goes on while the computer is asleep, as the meter's rest does.
pub fn uptime() -> Duration { Process.read_clock(:since_boot) / 1000 * 1us }

pub fn RestClock.new(trust: Duration) -> RestClock { RestClock { trust } }

pub fn RestClock.rest_at(self, now: Duration) -> Rest {
  if now >= @earliest_answer_at + max(@trust, shortest_pause) { return :since_answer }
  if now >= @earliest_reading_at + @trust { :since_reading } else { :too_short }
}

// `now` has to have been read before the command is sent.
pub fn RestClock.note_command(edit self, now: Duration) { @earliest_answer_at = now }

// `now` has to have been read before the helper was found to be silent.
pub fn RestClock.note_silence(edit self, now: Duration) { @earliest_answer_at = now }

// The answer to the last command was a reading, and the broker accepted it.
pub fn RestClock.note_reading(edit self) { @earliest_reading_at = @earliest_answer_at }

// The silence is noted so often that a slow answer adds next to nothing to the rest after it.
pub fn RestClock.silence_interval(self) -> Duration { max(@trust / 50, 5ms) }
