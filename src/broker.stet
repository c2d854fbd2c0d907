// Gives each script a meter of its own. It remembers their settings, and passes their readings to
// the one real meter in turn. It does no I/O, and keeps no time.
import ./meter { Fault, Meter, Outcome }
import ./protocol { Answer, Command, Settings }
import ./turns { Request, ScriptId, Turns }

pub type Broker {
  // What each connected script believes that the meter is set to.
  pub readonly settings: Map<ScriptId, Settings> = Map(),
  pub readonly turns: Turns,
  pub readonly meter: Meter = Meter.new(),
}
  // Every request belongs to a connected script, and has that script's own settings.
  claim every each in @turns.waiting { @settings.get(each.request.script) == each.request.settings }
  claim if @meter.job is some(job) { @settings.get(job.script) == job.settings }

pub fn Broker.new(max_overtakes: Size) -> Broker { Broker { turns: Turns.new(max_overtakes) } }

// Whether the script is owed an answer. If so, its next line has to wait.
pub fn Broker.owes(self, script: ScriptId) -> Bool {
  @meter.job?.script == script or @turns.waiting.any(each => each.request.script == script)
}

pub fn Broker.join(edit self, script: ScriptId) {
  require not @settings.has(script)
  claim @settings.get(script) == Settings {}
  claim every other: ScriptId {
    other == script or @settings.get(other) == old @settings.get(other)
  }

  @settings[script] = Settings {}
}

pub fn Broker.leave(edit self, script: ScriptId) {
  require not @owes(script)
  claim every other: ScriptId {
    other == script or @settings.get(other) == old @settings.get(other)
  }

  @settings.swap_remove(script)
}

// Takes a script's command. Returns its answer, or none if that has to wait for the meter.
pub fn Broker.ask(edit self, script: ScriptId, command: Command) -> Answer? {
  require @settings.has(script), not @owes(script)

  // A script's commands change its own settings, as they would a meter's, and nobody else's.
  claim @settings.get(script) == (old @settings[script]).after(command)
  claim every other: ScriptId {
    other == script or @settings.get(other) == old @settings.get(other)
  }

  claim (result is none) == @owes(script)

  settings = @settings[script].after(command)
  @settings[script] = settings
  match command {
    :set_mode(_) | :set_range(_) => :ok
    :sync(token) => :synced(token)
    :read => {
      @turns.add(Request { script, settings })
      none
    }
  }
}

// If the meter is free, gives it to the request whose turn is next.
pub fn Broker.start_turn(edit self) {
  claim identical(@settings, old @settings)

  if @meter.job is not none { return }
  if @turns.take_next(@meter.settings()) is some(request) { @meter.start(request) }
}

// Returns the command to send to the helper now, if there is one.
pub fn Broker.next_command(edit self) -> Command? { @meter.next_command() }

// Takes a line from the helper, which is none if it made no sense.
pub fn Broker.hear(edit self, answer: Answer?) -> Outcome? {
  // An outcome is for the script whose request the meter had, under that script's settings.
  claim if result is some(outcome) {
    old @meter.job == outcome.request
      and @settings.get(outcome.request.script) == outcome.request.settings
  }

  @meter.hear(answer)
}

pub fn Broker.lose_step(edit self, fault: Fault) -> Outcome? { @meter.lose_step(fault) }
