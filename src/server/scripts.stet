// Takes the scripts' lines, and gives them their answers.
part of server

fn Server.hear_script(edit self, id: ScriptId) {
  // A script's lines only act for that script, and are never answered with a reading from here.
  claim before Broker.ask(_, script, _) { script == id }
  claim before Broker.leave(_, script) { script == id }
  claim before Server.answer(_, script, answer) { script == id and answer is not :reading(_) }

  // Nothing that other scripts send keeps an idle sequence going.
  claim old @broker.holder == id or @timers.idle == old @timers.idle

  @scripts[id].exchange()
  while @scripts[id].next_line() is some(line) {
    if @ask(id, line) is some(answer) { @answer(id, answer) }
  }

  if @scripts[id].is_over() { @dismiss(id) }
}

fn Server.ask(edit self, id: ScriptId, line: Line) -> Answer? {
  :whole(bytes) = line else return :error("the line is too long")
  instruction = protocol.parse_instruction(bytes) catch problem { return :error(problem.message) }

  // allow(slow-guard): the queue has at most one request for each script.
  @broker.ask(id, instruction)
}

fn Server.answer(edit self, id: ScriptId, answer: Answer) {
  claim before Connection.answer(connection, given) {
    given == answer and identical(connection, (old @scripts)[id])
  }

  claim @broker.holder == id or @timers.idle == old @timers.idle

  @scripts[id].answer(answer)
  if @broker.holder == id { @timers.restart_idle() }
}

fn Server.dismiss(edit self, id: ScriptId) {
  // allow(slow-guard): the queue has at most one request for each script.
  @broker.leave(id)
  _ = @scripts.swap_remove(id)
}
