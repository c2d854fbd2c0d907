import exec { FakeExec, FakeStreams, Script, ScriptStep, Scripts }
import tasks

with Exec, Scripts = FakeExec.new(), Net = FakeStreams.new()

fn helper_that(steps: List<ScriptStep>) -> Helper {
  Exec.register("meter", Script { steps })
  start_meter()
}

fn start_meter() -> Helper {
  :ok(_, errors) = Exec.pipe() else panic("no pipe")
  Helper.start(exec.any_program("meter"), errors.into_id())
}

fn Helper.news_in_a_second(edit self) -> List<News> {
  var news = List<News>()
  for _ in 0..10 {
    _ = tasks.sleep(100ms)
    news.append(@news())
  }

  news
}

test "an answer may come in pieces" {
  var helper = helper_that([
    :read_until("READ\n"),
    :stdout("READING 1"),
    :sleep(1.5s),
    :stdout("2\r\n"),
    :read_to_end,
  ])
  helper.send(:read)
  expect helper.news_in_a_second() == []
  expect helper.news_in_a_second() == [:said(:reading("12"))]
}

test "a reading that's cut off by the helper's end is dropped" {
  var helper = helper_that([:stdout("OK\nREADING 22")])
  expect helper.news_in_a_second() == [:said(:ok), :ended]
}

test "the longest line is read, and a longer one makes no sense" {
  longest = "9".repeat(inflow.max_line_bytes - "READING \n".size)
  var helper = helper_that([:stdout("READING {longest}\nREADING {longest}9\nOK\n"), :read_to_end])
  expect helper.news_in_a_second() == [:said(:reading(longest)), :said(none), :said(:ok)]
}

test "after a stop, the next command goes to a new helper, and the old one isn't heard" {
  var helper = helper_that([:read_until("READ\n"), :stdout("READING 1\n"), :read_to_end])
  helper.send(:read)
  helper.stop()
  helper.send(:sync("1"))
  expect helper.news_in_a_second() == []
  expect Exec.calls.size == 2 and Exec.stdin_of(1) == "SYNC 1\n"
}

test "a helper that takes only part of a command is stopped, so the next isn't joined to it" {
  var helper = helper_that([:read_to_end])
  Scripts.put.answer_next(each(:soon(1000), :sent("RANGE 2".size)))
  expect helper.send(:set_range(:up_to_200)) fails error.Error { .. }
  expect helper.output() is none
}

test "a helper that's missing fails to start" { expect start_meter() fails error.Error { .. } }
