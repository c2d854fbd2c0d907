// Reports the readings that are dropped, at a rate that no helper can fill the disk with.
import tasks

const max_single_reports = 10
const period = 1s

pub type Drops {
  // When the latest few were reported singly, oldest first.
  reported_at: Deque<MonotonicTime> = Deque(),
  // How many others there have been since their number was last given.
  others: Size = 0,
  counted_at: MonotonicTime = MonotonicTime.distant_past(),
}

pub fn Drops.new() -> Drops { Drops {} }

pub fn Drops.report(edit self, reading: Str) {
  now = Clock.monotonic()
  while @reported_at.first() is some(oldest) and now >= oldest + period {
    _ = @reported_at.pop_front()
  }

  if @reported_at.size < max_single_reports {
    Log.line("dropped a reading that was late or wasn't asked for: {reading}")
    @reported_at.push_back(Clock.monotonic())
  } else {
    @others += 1
  }
}

// When the number of the others may be given, if there are any.
pub fn Drops.count_deadline(self) -> MonotonicTime? {
  if @others == 0 { none } else { @counted_at + period }
}

pub fn Drops.give_count_if_due(edit self) {
  if @count_deadline() is some(deadline) and Clock.monotonic() >= deadline {
    Log.line("dropped {@others} more of the readings that were late or weren't asked for")
    (@others, @counted_at) = (0, Clock.monotonic())
  }
}

// Gives any last count, which may have to wait for up to a second.
pub fn Drops.finish(take self) {
  deadline = @count_deadline() else return
  as_cleanup(() => { _ = tasks.sleep(deadline - Clock.monotonic()) })
  @give_count_if_due()
}
