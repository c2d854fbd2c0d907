// Each letter stands for a request's settings. `a` and `b` differ only in their range.
table Letter | settings: Settings {
  a          | Settings { mode: :dcv, range: :up_to_2 }
  b          | Settings { mode: :dcv, range: :up_to_20 }
  c          | Settings { mode: :ohms, range: :up_to_2 }
}

// Queues a request for each letter, and returns their positions in the order that they're served.
fn order_served(letters: Str, max_overtakes: Size) -> Text {
  var turns = Turns.new(max_overtakes)
  for position, name in letters.words().list() {
    letter = Letter.from_name(name) else panic("no such letter")
    turns.add(Request { script: ScriptId(position), settings: letter.settings })
  }

  var order = "", current: Settings? = none
  while turns.take_next(current) is some(request) {
    order.add("{Int(request.script)}")
    current = request.settings
  }

  order
}

test order_served {
  "", 3            => ""
  "a c a c a", 0   => "01234"
  "a c a c a", 1   => "02134"
  "a c a c a", 2   => "02413"
  "a c b a", 9     => "0321"
  "a c b a a a", 2 => "034125"
}

test "a switch can only be saved if it's due, and may still be put off" {
  var turns = Turns.new(1)
  current = Letter.a.settings
  expect not turns.could_save_switch(current)
  turns.add(Request { script: ScriptId(0), settings: Letter.b.settings })
  expect turns.could_save_switch(current)
  turns.add(Request { script: ScriptId(1), settings: current })
  expect not turns.could_save_switch(current)
  expect turns.take_next(current)?.script == ScriptId(1) and not turns.could_save_switch(current)
}

type Step = add(Letter) | serve | withdraw(u8)
type Limit = Int where 0 <= it <= 3

data ModelRequest { number: Int, settings: Settings }

test "the limit holds, and a request that needs no switching goes first if the limit allows" (
  steps: List<Step>,
  limit: Limit,
) {
  var turns = Turns.new(limit), current: Settings? = none
  var waiting = List<ModelRequest>(), served = List<Int>()
  for number, step in steps {
    if step is :add(letter) {
      turns.add(Request { script: ScriptId(number), settings: letter.settings })
      waiting.push(ModelRequest { number, settings: letter.settings })
    } else if step is :withdraw(pick) {
      if waiting.is_empty() { continue }
      script = ScriptId(waiting.remove(Int(pick) % waiting.size).number)
      others = turns.waiting.filter(each => each.request.script != script)
      expect turns.withdraw(script).script == script and turns.waiting == others
    } else if turns.take_next(current) is some(request) {
      oldest = waiting[0].number
      if served.count(each => each > oldest) < limit
          and waiting.first_where(each => each.settings == current) is some(suited) {
        expect Int(request.script) == suited.number
      }

      served.push(Int(request.script))
      waiting.retain(each => each.number != Int(request.script))
      expect waiting.all(left => served.count(each => each > left.number) <= limit)
      current = request.settings
    } else {
      expect waiting.is_empty()
    }
  }
}
