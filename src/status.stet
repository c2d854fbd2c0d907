// What `benchmeter status` prints: a line for each script, all as of one moment.
import ./broker { Broker }
import ./connection { Connection }
import ./turns { ScriptId }

// `turn_began_at` is when the meter was last given to a request from the queue.
pub fn report(
  broker: Broker,
  scripts: Map<ScriptId, Connection>,
  turn_began_at: MonotonicTime,
  now: MonotonicTime,
) -> Text {
  // This has each script's state and seconds, in the order that they're listed.
  var states = Map<ScriptId, Text>()
  if (broker.holder else broker.meter.job?.script) is some(id) {
    use = if broker.is_in_sequence(id) { "sequence" } else { "reading" }
    states[id] = "{use} {(now - turn_began_at).seconds()}"
  }

  for each in broker.turns.waiting {
    id = each.request.script
    state = if each.request.is_urgent { "urgent" } else { "waiting" }
    states[id] = "{state} {(now - scripts[id].asked_at).seconds()}"
  }

  for id in scripts.keys().sorted_by(each => Int(each)) {
    if states.has(id) { continue }
    states[id] = if broker.called_off.has(id) { "called-off -" } else { "idle -" }
  }

  states
    .map((id, state) => {
      settings = broker.choices[id].settings
      "{Int(id)} {state} {settings.mode.name} {settings.range.word} {printable(scripts[id].name)}\n"
    })
    .join("")
}

fn printable(name: Str) -> Text {
  var shown = ""
  for char in name.chars {
    shown.push_char(if char.is_unsafe_to_print() { '?' } else { char })
  }

  shown
}
