// Gives each script a meter of its own. It remembers their settings, and passes their readings to
// the one real meter in turn. It does no I/O, and keeps no time.
import ./meter { Fault, Meter, Outcome }
import ./protocol { Answer, Command, Instruction, Settings }
import ./turns { Request, ScriptId, Turns }

const was_called_off = "the sequence was called off"

pub type Broker {
  // What each connected script believes that the meter is set to.
  pub readonly settings: Map<ScriptId, Settings> = Map(),
  pub readonly turns: Turns,
  pub readonly meter: Meter = Meter.new(),
  // The script whose sequence is under way.
  pub readonly holder: ScriptId? = none,
  // The scripts whose sequences were called off, and that have yet to send END.
  pub readonly called_off: Set<ScriptId> = Set(),
  // What each script's last WAIT said.
  wait_limits: Map<ScriptId, Duration> = Map(),
  // The scripts whose last URGENT said on.
  urgent: Set<ScriptId> = Set(),
}
  // During a sequence, the meter works for nobody else.
  claim if @holder is some(holder) { @settings.has(holder) }
  claim if @holder is some(holder) and @meter.job is some(job) { job.script == holder }

  // Every request belongs to a connected script, and has that script's own settings.
  claim every each in @turns.waiting { @settings.get(each.request.script) == each.request.settings }
  claim if @meter.job is some(job) { @settings.get(job.script) == job.settings }

  // A waiting request is urgent just if its script is, and that ends when the script leaves.
  claim every each in @turns.waiting { each.request.is_urgent == @urgent.has(each.request.script) }
  claim every script in @urgent { @settings.has(script) }

  // A script has one request open at most, so an answer can only be to that one.
  claim every later in 0..@turns.waiting.size {
    every earlier in 0..later {
      @turns.waiting[earlier].request.script != @turns.waiting[later].request.script
    }
  }
  claim every each in @turns.waiting {
    @meter.job?.script != each.request.script and @holder != each.request.script
  }

  // A script whose sequence was called off has no way to the meter. It can only finish the reading
  // that it had begun in that sequence.
  claim every script in @called_off { @holder != script }
  claim every each in @turns.waiting { not @called_off.has(each.request.script) }
  claim every method {
    if @meter.job is some(job) and @called_off.has(job.script) { old @meter.job == job }
  }

  // A reading is marked as part of a sequence just if it began in one.
  claim if @meter.job is some(job) {
    job.is_sequence == (@holder == job.script or @called_off.has(job.script))
  }

  claim every method { @turns.max_overtakes == old @turns.max_overtakes }

pub fn Broker.new(max_overtakes: Size) -> Broker {
  claim result.turns.max_overtakes == max_overtakes

  Broker { turns: Turns.new(max_overtakes) }
}

// Whether the script is owed an answer. If so, its next line has to wait.
pub fn Broker.owes(self, script: ScriptId) -> Bool {
  @meter.job?.script == script or @turns.has(script)
}

pub fn Broker.is_free(self) -> Bool { @holder is none and @meter.job is none }

// Whether the script has the meter for a sequence, if only to finish a reading.
pub fn Broker.is_in_sequence(self, script: ScriptId) -> Bool {
  @holder == script or (@meter.job is some(job) and job.script == script and job.is_sequence)
}

// How long the script's requests may stay in the queue.
pub fn Broker.wait_limit(self, script: ScriptId) -> Duration {
  @wait_limits.get(script) else forever
}

pub fn Broker.join(edit self, script: ScriptId) {
  require not @settings.has(script)
  claim identical(self, Broker { ..old self, settings: @settings })
  claim @settings.get(script) == Settings {} and not @urgent.has(script)
  claim every other: ScriptId {
    other == script or @settings.get(other) == old @settings.get(other)
  }

  @settings[script] = Settings {}
}

pub fn Broker.leave(edit self, script: ScriptId) {
  require not @owes(script)
  claim identical(@turns, old @turns) and @meter == old @meter
  claim @holder == if old @holder == script { none } else { old @holder }
  claim not @settings.has(script)
  claim every other: ScriptId {
    other == script
      or (@settings.get(other) == old @settings.get(other)
        and @called_off.has(other) == old @called_off.has(other)
        and @urgent.has(other) == old @urgent.has(other)
        and @wait_limit(other) == (old self).wait_limit(other))
  }

  if @holder == script { @holder = none }
  @called_off.swap_remove(script)
  @wait_limits.swap_remove(script)
  @urgent.swap_remove(script)
  @settings.swap_remove(script)
}

// Takes a script's instruction. Returns its answer, or none if that has to wait for the meter.
pub fn Broker.ask(edit self, script: ScriptId, instruction: Instruction) -> Answer? {
  require @settings.has(script), not @owes(script)
  claim (result is none) == @owes(script)

  // A script's commands change its own settings, as they would a meter's, and nobody else's.
  claim @settings.get(script) == match instruction {
    :command(command) => (old @settings[script]).after(command)
    :begin | :end | :wait(_) | :urgent(_) => old @settings[script]
  }

  claim every other: ScriptId {
    other == script or @settings.get(other) == old @settings.get(other)
  }

  // A limit on waiting is accepted at once, and only the script's own next WAIT changes it.
  claim if instruction is :wait(_) { result == :ok }
  claim every each: ScriptId {
    @wait_limit(each)
      == if each == script and instruction is :wait(limit) {
        limit
      } else {
        (old self).wait_limit(each)
      }
  }

  // URGENT is accepted at once too, and only the script's own next one changes what it said.
  claim if instruction is :urgent(_) { result == :ok }
  claim every each: ScriptId {
    @urgent.has(each)
      == if each == script and instruction is :urgent(is_on) {
        is_on
      } else {
        old @urgent.has(each)
      }
  }

  // Only its own END ends a script's sequence, and only that script gets round the queue.
  claim @holder == if old @holder == script and instruction is :end { none } else { old @holder }
  claim old @holder == script or @meter.job == old @meter.job

  // END is only answered with OK if the script still had the meter, and BEGIN never before its
  // turn.
  claim if instruction is :end { (result == :ok) == (old @holder == script) }
  claim if instruction is :begin { result is none | some(:error(_)) }

  // A READ is only refused if its sequence was called off, which lasts until that script's END.
  claim if instruction is :command(:read) { (result is none) == not old @called_off.has(script) }
  claim if old @called_off.has(script) and instruction is :command(:read) | :begin | :end {
    result is some(:error(_))
  }

  claim every each: ScriptId {
    @called_off.has(each)
      == (old @called_off.has(each) and not (each == script and instruction is :end))
  }

  // Only the meter gives readings. What waits for it is just what the script asked for.
  claim result is not some(:reading(_))
  spec asked = Request {
    script,
    settings: old @settings[script],
    is_sequence: instruction is :begin or old @holder == script,
    is_urgent: old @urgent.has(script),
  }

  claim if result is not none {
    identical(@turns, old @turns) and @meter == old @meter
  } else if @holder == script {
    instruction is :command(:read) and @meter.job == asked and identical(@turns, old @turns)
  } else {
    instruction is :command(:read) | :begin and turns.was_added(asked, old @turns, @turns)
  }

  settings = @settings[script]
  is_urgent = @urgent.has(script)
  match instruction {
    :command(:sync(token)) => :synced(token)
    :command(:read) =>
      @ask_for_reading(Request { script, settings, is_sequence: @holder == script, is_urgent })
    :command(change) => {
      @settings[script] = settings.after(change)
      :ok
    }
    :begin => @begin(Request { script, settings, is_sequence: true, is_urgent })
    :end => @end(script)
    :wait(limit) => {
      @wait_limits[script] = limit
      :ok
    }
    :urgent(is_on) => {
      if is_on { @urgent.add(script) } else { @urgent.swap_remove(script) }
      :ok
    }
  }
}

fn Broker.ask_for_reading(edit self, request: Request) -> Answer? {
  proved require request.is_sequence == (@holder == request.script)
  proved require request.is_urgent == @urgent.has(request.script)
  proved require @settings.get(request.script) == request.settings, not @owes(request.script)

  if @called_off.has(request.script) { return :error(was_called_off) }
  if @holder == request.script { @meter.start(request) } else { @turns.add(request) }
  none
}

fn Broker.begin(edit self, request: Request) -> Answer? {
  proved require request.is_urgent == @urgent.has(request.script)
  proved require @settings.get(request.script) == request.settings, not @owes(request.script)

  if @called_off.has(request.script) { return :error(was_called_off) }
  if @holder == request.script { return :error("already in a sequence") }
  @turns.add(request)
  none
}

fn Broker.end(edit self, script: ScriptId) -> Answer {
  proved require not @owes(script)

  if @holder == script {
    @holder = none
    return :ok
  }

  :error(if @called_off.swap_remove(script) { was_called_off } else { "not in a sequence" })
}

// Takes the meter from the script that's in a sequence, though a reading that's under way goes on.
// It begins no more until it sends END, so it can't mistake the pieces for an unbroken sequence.
pub fn Broker.call_off_sequence(edit self) {
  claim @holder is none
  claim every each: ScriptId {
    @called_off.has(each) == old (@called_off.has(each) or @holder == each)
  }

  claim identical(self, Broker { ..old self, holder: none, called_off: @called_off })

  if @holder.take() is some(holder) { @called_off.add(holder) }
}

// Takes a script's request out of the queue. A BEGIN counts as called off, since the READs that
// were meant for its sequence may have been sent already.
pub fn Broker.withdraw(edit self, script: ScriptId) {
  require @turns.has(script)
  claim not @owes(script) and turns.was_withdrawn(script, old @turns, @turns)
  claim identical(self, Broker { ..old self, turns: @turns, called_off: @called_off })
  claim every each in old @turns.waiting {
    if each.request.script == script { @called_off.has(script) == each.request.is_sequence }
  }

  claim every other: ScriptId {
    other == script or @called_off.has(other) == old @called_off.has(other)
  }

  if @turns.withdraw(script).is_sequence { @called_off.add(script) }
}

// If the meter is free, gives it to the request whose turn is next. If that begins a sequence,
// returns its script, which is now owed an OK.
pub fn Broker.start_turn(edit self) -> ScriptId? {
  claim identical(@settings, old @settings) and identical(@called_off, old @called_off)
  claim identical(@wait_limits, old @wait_limits) and identical(@urgent, old @urgent)
  claim if old @holder is not none { identical(self, old self) } else { @holder == result }

  // The meter goes to the very request that left the queue. Otherwise nothing changes.
  claim if old (@holder is none and @meter.job is none and not @turns.waiting.is_empty()) {
    any Turns.take_next(_, _) returned some(request) {
      turns.was_served(request, old @turns, @turns)
        and @holder == (if request.is_sequence { request.script } else { none })
        and @meter.job == (if request.is_sequence { none } else { request })
    }
  } else {
    result is none and identical(self, old self)
  }

  // The queue chooses by what the meter is known to be set to.
  claim before Turns.take_next(_, current) { current == (old @meter).settings() }

  // The meter isn't left free while a request waits.
  claim @holder is not none or @meter.job is not none or @turns.waiting.is_empty()

  if not @is_free() { return none }
  request = try @turns.take_next(@meter.settings())
  if request.is_sequence { @holder = request.script } else { @meter.start(request) }
  @holder
}

// Returns the command to send to the helper now, if there is one.
pub fn Broker.next_command(edit self, has_rested: Bool, has_stalled: Bool = false) -> Command? {
  claim identical(self, Broker { ..old self, meter: @meter }) and @meter.job == old @meter.job
  claim if result is not none and @holder is some(holder) { @meter.job?.script == holder }

  @meter.next_command(has_rested, has_stalled)
}

// Takes a line from the helper, which is none if it made no sense.
pub fn Broker.hear(edit self, answer: Answer?) -> Outcome? {
  claim identical(self, Broker { ..old self, meter: @meter })
  claim @meter.job == if result is none { old @meter.job } else { none }

  // The line is judged by the Meter alone, and its verdict is passed on as it is.
  claim before Meter.hear(_, heard) { heard == answer and not Meter.hear called }
  claim Meter.hear returned result

  // An outcome is for the script whose request the meter had, under that script's settings.
  claim if result is some(outcome) {
    old @meter.job == outcome.request
      and @settings.get(outcome.request.script) == outcome.request.settings
  }

  @meter.hear(answer)
}

pub fn Broker.lose_step(edit self, fault: Fault) -> Outcome? {
  claim identical(self, Broker { ..old self, meter: @meter })
  claim @meter.job == if result is none { old @meter.job } else { none }
  claim if result is some(outcome) {
    old @meter.job == outcome.request and outcome.result == :fault(fault)
  }

  claim not @meter.is_in_step and @meter.asked is none

  @meter.lose_step(fault)
}
