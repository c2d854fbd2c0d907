// Gives each script a meter of its own. It remembers their settings, and passes their readings to
// the one real meter in turn. It does no I/O, and keeps no time.
import ./meter { Fault, Job, Meter, Outcome, Rest }
import ./protocol { Answer, Choices, Command, Instruction, Settings }
import ./turns { Request, ScriptId, Turns }

const was_called_off = "the sequence was called off"

pub type Broker {
  // Each connected script has an entry here.
  pub readonly choices: Map<ScriptId, Choices> = Map(),
  pub readonly turns: Turns,
  pub readonly meter: Meter = Meter.new(),
  // The script whose sequence is under way.
  pub readonly holder: ScriptId? = none,
  // The scripts whose sequences were called off, and that have yet to send END.
  pub readonly called_off: Set<ScriptId> = Set(),
}
  // During a sequence, the meter works for nobody else.
  claim if @holder is some(holder) { @choices.has(holder) }
  claim if @holder is some(holder) and @meter.job is some(job) { job.script == holder }

  // Every request belongs to a connected script, and has that script's own choices.
  claim every each in @turns.waiting {
    @choices.has(each.request.script)
      and each.request.settings == @choices[each.request.script].settings
      and each.request.is_urgent == @choices[each.request.script].is_urgent
  }
  claim if @meter.job is some(job) { @choices.get(job.script)?.settings == job.settings }

  // A script has one request open at most, so an answer can only be to that one.
  claim every later in 0..@turns.waiting.size {
    every earlier in 0..later {
      @turns.waiting[earlier].request.script != @turns.waiting[later].request.script
    }
  }
  claim every each in @turns.waiting {
    @meter.job?.script != each.request.script and @holder != each.request.script
  }

  // A script whose sequence was called off has no way to the meter. It can only finish the reading
  // that it had begun in that sequence.
  claim every script in @called_off { @holder != script }
  claim every each in @turns.waiting { not @called_off.has(each.request.script) }
  claim every method {
    if @meter.job is some(job) and @called_off.has(job.script) { old @meter.job == job }
  }

  // A reading is marked as part of a sequence just if it began in one.
  claim if @meter.job is some(job) {
    job.in_sequence == (@holder == job.script or @called_off.has(job.script))
  }

  claim every method { @turns.max_overtakes == old @turns.max_overtakes }

pub fn Broker.new(max_overtakes: Size) -> Broker {
  claim result.turns.max_overtakes == max_overtakes

  Broker { turns: Turns.new(max_overtakes) }
}

// Whether the script is owed an answer. If so, its next line has to wait.
pub fn Broker.owes(self, script: ScriptId) -> Bool {
  @meter.job?.script == script or @turns.has(script)
}

pub fn Broker.is_free(self) -> Bool { @holder is none and @meter.job is none }

// Whether the script has the meter for a sequence, if only to finish a reading.
pub fn Broker.is_in_sequence(self, script: ScriptId) -> Bool {
  @holder == script or (@meter.job is some(job) and job.script == script and job.in_sequence)
}

pub fn Broker.join(edit self, script: ScriptId) {
  require not @choices.has(script)
  claim identical(self, Broker { ..old self, choices: @choices })
  claim @choices.get(script)
    == Choices { settings: Settings {}, wait_limit: forever, is_urgent: false }
  claim every other: ScriptId {
    other == script or @choices.get(other) == old @choices.get(other)
  }

  @choices[script] = Choices {}
}

pub fn Broker.leave(edit self, script: ScriptId) {
  require not @owes(script)
  claim identical(@turns, old @turns) and @meter == old @meter
  claim @holder == if old @holder == script { none } else { old @holder }
  claim not @choices.has(script)
  claim every other: ScriptId {
    other == script
      or (@choices.get(other) == old @choices.get(other)
        and @called_off.has(other) == old @called_off.has(other))
  }

  if @holder == script { @holder = none }
  @called_off.swap_remove(script)
  @choices.swap_remove(script)
}

// Takes a script's instruction. Returns its answer, or none if that has to wait for the meter.
pub fn Broker.ask(edit self, script: ScriptId, instruction: Instruction) -> Answer? {
  require @choices.has(script), not @owes(script)
  claim (result is none) == @owes(script)

  // A script's instructions change its own choices, and nobody else's.
  claim @choices.get(script) == (old @choices[script]).after(instruction)
  claim every other: ScriptId {
    other == script or @choices.get(other) == old @choices.get(other)
  }

  // A choice is accepted at once.
  claim if instruction is :command(:set_mode(_) | :set_range(_)) | :wait(_) | :urgent(_) {
    result == :ok
  }

  // Only its own END ends a script's sequence, and only that script gets round the queue.
  claim @holder == if old @holder == script and instruction is :end { none } else { old @holder }
  claim old @holder == script or @meter.job == old @meter.job

  // END is only answered with OK if the script still had the meter, and BEGIN never before its
  // turn.
  claim if instruction is :end { (result == :ok) == (old @holder == script) }
  claim if instruction is :begin { result is none | some(:error(_)) }

  // A READ is only refused if its sequence was called off, which lasts until that script's END.
  claim if instruction is :command(:read) { (result is none) == not old @called_off.has(script) }
  claim if old @called_off.has(script) and instruction is :command(:read) | :begin | :end {
    result is some(:error(_))
  }

  claim every each: ScriptId {
    @called_off.has(each)
      == (old @called_off.has(each) and not (each == script and instruction is :end))
  }

  // Only the meter gives readings. What waits for it is just what the script asked for.
  claim result is not some(:reading(_))
  spec chosen = old @choices[script]
  claim if result is not none {
    identical(@turns, old @turns) and @meter == old @meter
  } else if @holder == script {
    instruction is :command(:read)
      and @meter.job == Job { script, settings: chosen.settings, in_sequence: true }
      and identical(@turns, old @turns)
  } else {
    asked = Request {
      script,
      settings: chosen.settings,
      is_sequence: instruction is :begin,
      is_urgent: chosen.is_urgent,
    }

    instruction is :command(:read) | :begin and turns.was_added(asked, old @turns, @turns)
  }

  match instruction {
    :command(:sync(token)) => :synced(token)
    :command(:read) => @ask_for_reading(script)
    :begin => @begin(script)
    :end => @end(script)
    :command(:set_mode(_) | :set_range(_)) | :wait(_) | :urgent(_) => {
      @choices[script] = @choices[script].after(instruction)
      :ok
    }
  }
}

fn Broker.ask_for_reading(edit self, script: ScriptId) -> Answer? {
  proved require @choices.has(script), not @owes(script)

  if @called_off.has(script) { return :error(was_called_off) }
  if @holder == script {
    @meter.start(Job { script, settings: @choices[script].settings, in_sequence: true })
  } else {
    @turns.add(@request(script, is_sequence: false))
  }

  none
}

fn Broker.begin(edit self, script: ScriptId) -> Answer? {
  proved require @choices.has(script), not @owes(script)

  if @called_off.has(script) { return :error(was_called_off) }
  if @holder == script { return :error("already in a sequence") }
  @turns.add(@request(script, is_sequence: true))
  none
}

fn Broker.request(self, script: ScriptId, is_sequence: Bool) -> Request {
  chosen = @choices[script]
  Request { script, settings: chosen.settings, is_sequence, is_urgent: chosen.is_urgent }
}

fn Broker.end(edit self, script: ScriptId) -> Answer {
  proved require not @owes(script)

  if @holder == script {
    @holder = none
    return :ok
  }

  :error(if @called_off.swap_remove(script) { was_called_off } else { "not in a sequence" })
}

// Takes the meter from the script that's in a sequence, though a reading that's under way goes on.
// It begins no more until it sends END, so it can't mistake the pieces for an unbroken sequence.
pub fn Broker.call_off_sequence(edit self) {
  claim @holder is none
  claim every each: ScriptId {
    @called_off.has(each) == old (@called_off.has(each) or @holder == each)
  }

  claim identical(self, Broker { ..old self, holder: none, called_off: @called_off })

  if @holder.take() is some(holder) { @called_off.add(holder) }
}

// Takes a script's request out of the queue. A BEGIN counts as called off, since the READs that
// were meant for its sequence may have been sent already.
pub fn Broker.withdraw(edit self, script: ScriptId) {
  require @turns.has(script)
  claim not @owes(script) and turns.was_withdrawn(script, old @turns, @turns)
  claim identical(self, Broker { ..old self, turns: @turns, called_off: @called_off })
  claim every each in old @turns.waiting {
    if each.request.script == script { @called_off.has(script) == each.request.is_sequence }
  }

  claim every other: ScriptId {
    other == script or @called_off.has(other) == old @called_off.has(other)
  }

  if @turns.withdraw(script).is_sequence { @called_off.add(script) }
}

// If the meter is free, gives it to the request whose turn is next. If that begins a sequence,
// returns its script, which is now owed an OK.
pub fn Broker.start_turn(edit self) -> ScriptId? {
  claim identical(@choices, old @choices) and identical(@called_off, old @called_off)
  claim if old @holder is not none { identical(self, old self) } else { @holder == result }

  // The meter goes to the very request that left the queue. Otherwise nothing changes.
  claim if old (@holder is none and @meter.job is none and not @turns.waiting.is_empty()) {
    any Turns.take_next(_, _) returned some(request) {
      single = Job { script: request.script, settings: request.settings, in_sequence: false }
      turns.was_served(request, old @turns, @turns)
        and @holder == (if request.is_sequence { request.script } else { none })
        and @meter.job == (if request.is_sequence { none } else { single })
    }
  } else {
    result is none and identical(self, old self)
  }

  // The queue chooses by what the meter is known to be set to.
  claim before Turns.take_next(_, current) { current == (old @meter).settings() }

  // The meter isn't left free while a request waits.
  claim @holder is not none or @meter.job is not none or @turns.waiting.is_empty()

  if not @is_free() { return none }
  request = try @turns.take_next(@meter.settings())
  if request.is_sequence {
    @holder = request.script
  } else {
    @meter.start(Job { script: request.script, settings: request.settings, in_sequence: false })
  }

  @holder
}

// Returns the command to send to the helper now, if there is one.
pub fn Broker.next_command(edit self, rest: Rest) -> Command? {
  claim identical(self, Broker { ..old self, meter: @meter }) and @meter.job == old @meter.job
  claim if result is not none and @holder is some(holder) { @meter.job?.script == holder }

  @meter.next_command(rest)
}

// Takes a line from the helper, which is none if it made no sense.
pub fn Broker.hear(edit self, answer: Answer?) -> Outcome? {
  claim identical(self, Broker { ..old self, meter: @meter })
  claim @meter.job == if result is none { old @meter.job } else { none }

  // The line is judged by the Meter alone, and its verdict is passed on as it is.
  claim before Meter.hear(_, heard) { heard == answer and not Meter.hear called }
  claim Meter.hear returned result

  // An outcome is for the script whose job the meter had, under that script's settings.
  claim if result is some(outcome) {
    old @meter.job == outcome.job
      and @choices.get(outcome.job.script)?.settings == outcome.job.settings
  }

  @meter.hear(answer)
}

pub fn Broker.lose_step(edit self, fault: Fault) -> Outcome? {
  claim identical(self, Broker { ..old self, meter: @meter })
  claim @meter.job == if result is none { old @meter.job } else { none }
  claim if result is some(outcome) {
    old @meter.job == outcome.job and outcome.result == :fault(fault)
  }

  claim not @meter.is_in_step and @meter.asked is none

  @meter.lose_step(fault)
}
