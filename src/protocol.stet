// The meter's language: one line for each command, and one line for each answer.
import time

pub type Mode = dcv | acv | dca | aca | ohms

// The largest value that can be read, in the mode's own unit.
pub table Range | word: Str {
  auto          | "auto"
  up_to_0_2     | "0.2"
  up_to_2       | "2"
  up_to_20      | "20"
  up_to_200     | "200"
  up_to_2000    | "2000"
}

// The defaults are what the meter has when it's switched on.
pub data Settings { mode: Mode = :dcv, range: Range = :auto }

// An integer of any size. It's kept as it was written, since it has to come back the same.
pub type Token = Text where is_integer(it)

fn is_integer(text: Str) -> Bool {
  digits = text.strip_prefix("-") else text.strip_prefix("+") else text
  not digits.is_empty() and digits.bytes.all(byte => byte.is_digit())
}

pub type Command = set_mode(Mode) | set_range(Range) | read | sync(Token)

// A script may send all that the helper takes, BEGIN and END around a sequence, WAIT to limit how
// long its requests stay in the queue, and URGENT to say whether they're in a hurry.
pub type Instruction = command(Command) | begin | end | wait(Duration) | urgent(Bool)

// All that a script has chosen for its later requests. The defaults are what it starts with.
pub data Choices {
  // What it believes that the meter is set to.
  settings: Settings = Settings {},
  // How long each request may stay in the queue.
  wait_limit: Duration = forever,
  is_urgent: Bool = false,
}

// What an operator's command sends the broker. The reply is any lines to print, and then an Answer.
pub type Order = status | free(connection: Int)

// A reading is passed on as the helper worded it.
pub type Answer = ok | reading(Text) | synced(Token) | error(Text)

// Returns the settings after the meter has carried out a command.
pub fn Settings.after(self, command: Command) -> Settings {
  // The broker's claims use this function, so it's held to the protocol here.
  claim result.mode == if command is :set_mode(mode) { mode } else { @mode }
  claim if command is :set_range(range) { result.range == range }
  claim if command is :set_mode(_) { result.range is :auto }
  claim if command is :read | :sync(_) { result.range == @range }

  match command {
    :set_mode(mode) => Settings { mode, range: :auto }
    :set_range(range) => Settings { mode: @mode, range }
    :read | :sync(_) => self
  }
}

// Returns a script's choices after it has sent an instruction.
pub fn Choices.after(self, instruction: Instruction) -> Choices {
  // The broker's claims use this function too. Each choice is only changed by its own instruction.
  claim result.settings
    == if instruction is :command(command) { @settings.after(command) } else { @settings }
  claim result.wait_limit == if instruction is :wait(limit) { limit } else { @wait_limit }
  claim result.is_urgent == if instruction is :urgent(is_on) { is_on } else { @is_urgent }

  match instruction {
    :command(command) => Choices { ..self, settings: @settings.after(command) }
    :wait(wait_limit) => Choices { ..self, wait_limit }
    :urgent(is_urgent) => Choices { ..self, is_urgent }
    :begin | :end => self
  }
}

pub fn Command.line(self) -> Text {
  match self {
    :set_mode(mode) => "MODE {mode.name}\n"
    :set_range(range) => "RANGE {range.word}\n"
    :read => "READ\n"
    :sync(token) => "SYNC {token}\n"
  }
}

pub fn Order.line(self) -> Text {
  match self {
    :status => "STATUS\n"
    :free(connection) => "FREE {connection}\n"
  }
}

pub fn Answer.line(self) -> Text {
  match self {
    :ok => "OK\n"
    :reading(value) => "READING {value}\n"
    :synced(token) => "SYNC {token}\n"
    :error(reason) => "ERROR {reason}\n"
  }
}

pub table BadCommand | message: Str {
  unknown_command    | "unknown command"
  unknown_mode       | "unknown mode"
  unknown_range      | "unknown range"
  bad_wait           | "WAIT takes a length of time, such as 30s, or forever"
  bad_urgent         | "URGENT takes on or off"
}

pub fn parse_command(line: [u8]) -> Command {
  text = line.utf8() else fail BadCommand.unknown_command
  match text.words().list() {
    ["MODE", word] => :set_mode(Mode.from_name(word) else fail BadCommand.unknown_mode)
    ["RANGE", word] => :set_range(range_named(word) else fail BadCommand.unknown_range)
    ["READ"] => :read
    ["SYNC", token] => :sync(Token.of(token) else fail BadCommand.unknown_command)
    else => fail BadCommand.unknown_command
  }
}

pub fn parse_instruction(line: [u8]) -> Instruction {
  if line.trim() == "BEGIN" { return :begin }
  if line.trim() == "END" { return :end }
  if line.words().first() == "WAIT" {
    return :wait(parse_wait(line.trim()["WAIT".size..].trim()) else fail BadCommand.bad_wait)
  }

  if line.words().first() == "URGENT" {
    return match line.words().list() {
      [_, "on"] => :urgent(true)
      [_, "off"] => :urgent(false)
      else => fail BadCommand.bad_urgent
    }
  }

  :command(parse_command(line))
}

fn parse_wait(text: [u8]) -> Duration? {
  if text == "forever" { return forever }
  limit = try time.parse_duration(try text.utf8())
  if limit >= 0s { limit } else { none }
}

pub fn parse_order(line: [u8]) -> Order? {
  match (try line.utf8()).words().list() {
    ["STATUS"] => :status
    ["FREE", number] => :free(try number.to_int())
    else => none
  }
}

fn range_named(word: Str) -> Range? { Range.all.first_where(range => range.word == word) }

// Returns none for a line that isn't an answer. That includes one with a control character, which
// a script might take for the end of a line.
pub fn parse_answer(line: [u8]) -> Answer? {
  text = (try line.utf8()).trim()
  if text.bytes.any(byte => byte < ' ') { return none }
  match text.cut(' ') {
    ("OK", none) => :ok
    ("READING", some(value)) => :reading(value)
    ("SYNC", some(token)) => :synced(try Token.of(token))
    ("ERROR", some(reason)) => :error(reason)
    else => none
  }
}
