// Carries out the orders of `status` and `free`. It can't change a script's connection, or any of
// the times that limits are counted from.
import ./broker { Broker }
import ./connection { Connection }
import ./inflow { Line }
import ./protocol { Answer }
import ./status
import ./turns { ScriptId }

// Replies to each order that has come, and lets go of the operators that have finished.
pub fn hear(
  edit operators: List<Connection>,
  edit broker: Broker,
  scripts: Map<ScriptId, Connection>,
  turn_began_at: MonotonicTime,
) {
  // Looking changes nothing, and nor does anything else but calling a sequence off.
  claim Broker.call_off_sequence called or identical(broker, old broker)
  claim before Broker.call_off_sequence(state) {
    last protocol.parse_order returned some(:free(number)) and state.holder == ScriptId(number)
  }

  for edit operator in operators {
    operator.exchange()
    line = operator.next_line() else continue

    // One that has given up has told its user that it failed.
    reply = if operator.is_abandoned() {
      ""
    } else {
      obey(line, edit broker, scripts, turn_began_at)
    }

    operator.reply(reply)
  }

  operators.retain(operator => not operator.is_over())
}

fn obey(
  line: Line,
  edit broker: Broker,
  scripts: Map<ScriptId, Connection>,
  turn_began_at: MonotonicTime,
) -> Text {
  match if line is :whole(bytes) { protocol.parse_order(bytes) } else { none } {
    some(:status) => {
      status.report(broker, scripts, turn_began_at, Clock.monotonic()) + Answer.ok.line()
    }
    some(:free(number)) => free(ScriptId(number), edit broker, scripts).line()
    none => Answer.error("unknown command").line()
  }
}

fn free(id: ScriptId, edit broker: Broker, scripts: Map<ScriptId, Connection>) -> Answer {
  // It's that script's sequence that's called off, and a refusal changes nothing.
  claim (result == :ok) == (old broker).is_in_sequence(id)
  claim if result == :ok { broker.called_off.has(id) } else { identical(broker, old broker) }
  claim before Broker.call_off_sequence(state) { state.holder == id }

  if not broker.choices.has(id) { return :error("there's no script {Int(id)}") }
  if not broker.is_in_sequence(id) { return :error("script {Int(id)} has no sequence under way") }

  // It may have been freed already, and be finishing a reading.
  if broker.holder == id {
    Log.line("{scripts[id].name} was freed, so its sequence was called off")
    broker.call_off_sequence()
  }

  :ok
}
