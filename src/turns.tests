// Each letter stands for a request's settings. `a` and `b` differ only in their range.
table Letter | settings: Settings {
  a          | Settings { mode: :dcv, range: :up_to_2 }
  b          | Settings { mode: :dcv, range: :up_to_20 }
  c          | Settings { mode: :ohms, range: :up_to_2 }
}

// Queues a request for each letter, which is urgent if it's a capital. Returns their positions in
// the order that they're served.
fn order_served(letters: Str, max_overtakes: Size) -> Text {
  var turns = Turns.new(max_overtakes)
  for position, name in letters.words().list() {
    letter = Letter.from_name(name.lower_ascii()) else panic("no such letter")
    is_urgent = name != letter.name
    turns.add(Request { script: ScriptId(position), settings: letter.settings, is_urgent })
  }

  var order = "", current: Settings? = none
  while turns.take_next(current) is some(request) {
    order.add("{Int(request.script)}")
    current = request.settings
  }

  order
}

test order_served {
  "", 3            => ""
  "a c a c a", 0   => "01234"
  "a c a c a", 1   => "02134"
  "a c a c a", 2   => "02413"
  "a c b a", 9     => "0321"
  "a c b a a a", 2 => "034125"
}

test "a switch can only be saved if it's due, and may still be put off" {
  var turns = Turns.new(1)
  current = Letter.a.settings
  expect not turns.could_save_switch(current)
  turns.add(Request { script: ScriptId(0), settings: Letter.b.settings })
  expect turns.could_save_switch(current)
  turns.add(Request { script: ScriptId(1), settings: current })
  expect not turns.could_save_switch(current)
  expect turns.take_next(current)?.script == ScriptId(1) and not turns.could_save_switch(current)
}

test "the oldest urgent request goes first, whatever the settings" {
  expect order_served("a c a C", 3) == "3102"
  expect order_served("A a C B A", 3) == "02341"
}

test "an urgent request waits for those that have been overtaken as often as the limit allows" {
  expect order_served("a c B", 0) == "012"
  expect order_served("a c B B b B", 1) == "201354"
  expect order_served("a C C C C C", 3) == "123045"
}

test "no switch is saved at the cost of an urgent request" {
  var turns = Turns.new(3)
  turns.add(Request { script: ScriptId(0), settings: Letter.b.settings })
  turns.add(Request { script: ScriptId(1), settings: Letter.c.settings, is_urgent: true })
  expect not turns.could_save_switch(Letter.a.settings)
  _ = turns.withdraw(ScriptId(1))
  expect turns.could_save_switch(Letter.a.settings)
}

type Step = add(Letter, is_urgent: Bool) | serve | withdraw(u8)
type Limit = Int where 0 <= it <= 3

data ModelRequest { number: Int, settings: Settings, is_urgent: Bool }

test "the limit holds, and within it an urgent request goes first, then one that needs no switching" (
  steps: List<Step>,
  limit: Limit,
) {
  var turns = Turns.new(limit), current: Settings? = none
  var waiting = List<ModelRequest>(), served = List<Int>()
  for number, step in steps {
    if step is :add(letter, is_urgent) {
      turns.add(Request { script: ScriptId(number), settings: letter.settings, is_urgent })
      waiting.push(ModelRequest { number, settings: letter.settings, is_urgent })
    } else if step is :withdraw(pick) {
      if waiting.is_empty() { continue }
      script = ScriptId(waiting.remove(Int(pick) % waiting.size).number)
      others = turns.waiting.filter(each => each.request.script != script)
      expect turns.withdraw(script).script == script and turns.waiting == others
    } else if turns.take_next(current) is some(request) {
      oldest = waiting[0].number
      preferred = waiting.first_where(each => each.is_urgent)
        else waiting.first_where(each => each.settings == current)
      if served.count(each => each > oldest) < limit and preferred is some(first) {
        expect Int(request.script) == first.number
      }

      served.push(Int(request.script))
      waiting.retain(each => each.number != Int(request.script))
      expect waiting.all(left => served.count(each => each > left.number) <= limit)
      current = request.settings
    } else {
      expect waiting.is_empty()
    }
  }
}
