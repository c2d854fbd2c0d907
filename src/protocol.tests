test "a command reads back as it was written" (command: Command) {
  expect parse_command(command.line().trim_suffix("\n")) == command
}

test "an order reads back as it was written" (order: Order) {
  expect parse_order(order.line().trim_suffix("\n")) == order
}

test "commands" {
  expect parse_command("  RANGE \t0.2 ") == :set_range(:up_to_0_2)
  expect parse_command("MODE ohms") == :set_mode(:ohms)
  expect parse_command("MODE volts") fails BadCommand.unknown_mode
  expect parse_command("RANGE 3") fails BadCommand.unknown_range
  expect parse_command(
    each("", "read", "READ 2", "MODE", "SYNC x", "SYNC -", "SYNC +-1", "SYNC 1.5")
  ) fails BadCommand.unknown_command
  expect parse_command([0xff]) fails BadCommand.unknown_command
}

test "each mode and range has the word that README.md gives" {
  expect Mode.all.map(mode => Command.set_mode(mode).line()).join("")
    == "MODE dcv\nMODE acv\nMODE dca\nMODE aca\nMODE ohms\n"
  expect Range.all.map(range => Command.set_range(range).line()).join("")
    == "RANGE auto\nRANGE 0.2\nRANGE 2\nRANGE 20\nRANGE 200\nRANGE 2000\n"
}

test "answers" {
  line = each("OK", "READING 1.5 V", "SYNC 12", "ERROR blown fuse")
  expect parse_answer(line)?.line() == "{line}\n"
}

test "what isn't an answer" {
  expect parse_answer(each("", "OK then", "READING", "READING ", "READING 1\rOK", "SYNC")) is none
}

test "a control character can't make one answer look like two" {
  expect parse_answer("{each("READING", "ERROR")} 1{Char(u8(each(0..32)))}OK") is none
}

test "a new mode starts on the automatic range" {
  settings = Settings {}.after(:set_range(:up_to_2))
  expect settings == Settings { mode: :dcv, range: :up_to_2 }
  expect settings.after(:set_mode(:aca)) == Settings { mode: :aca, range: :auto }
}

test "WAIT takes a length of time that isn't negative, or forever" {
  expect parse_instruction(" WAIT \t1m30s ") == :wait(90s)
  expect parse_instruction("WAIT 0s") == :wait(0s)
  expect parse_instruction("WAIT forever") == :wait(forever)
  expect parse_instruction(
    each("WAIT", "WAIT 5", "WAIT -1s", "WAIT 1s 5s", "WAIT forever 1s")
  ) fails BadCommand.bad_wait
  expect parse_instruction(concat(["WAIT ", [u8(0xff)]])) fails BadCommand.bad_wait
  expect parse_instruction("WAIT1s") fails BadCommand.unknown_command
}

test "URGENT takes on or off, and nothing else" {
  expect parse_instruction(" URGENT \ton ") == :urgent(true)
  expect parse_instruction("URGENT off") == :urgent(false)
  expect parse_instruction(
    each("URGENT", "URGENT no", "URGENT ON", "URGENT off 1", "URGENT on off")
  ) fails BadCommand.bad_urgent
  expect parse_instruction(concat(["URGENT on", [u8(0xff)]])) fails BadCommand.bad_urgent
  expect parse_instruction(each("URGENTon", "urgent on")) fails BadCommand.unknown_command
}
