// The helper's process. It's started when there's a command for it and it isn't running.
import error
import exec
import net
import ./inflow { Inflow }
import ./protocol { Answer, Command }

// How long the helper has to let go of the meter, between SIGTERM and SIGKILL.
pub const grace = 1s

type Running { child: exec.Child, input: net.ConnId, output: net.ConnId, lines: Inflow }

pub type Helper { command: exec.Command, errors: net.ConnId, running: Running? = none }

// `said` holds none for a line that isn't an answer.
pub type News = said(Answer?) | ended

// `errors` is for its standard error. Fails if the program can't be started.
pub fn Helper.start(command: exec.Command, errors: net.ConnId) -> Helper {
  Helper { command, errors, running: launch(command, errors) }
}

fn launch(command: exec.Command, errors: net.ConnId) -> Running {
  // As a tree, a helper that's a script leaves nothing behind that might still use the meter.
  options = exec.Start { input: :pipe, output: :pipe, error: :conn(errors), group: :tree(0s) }
  child = match exec.start(command, options) {
    :started(started) => started
    :not_runnable => fail error.other("can't start the helper: it isn't a program")
    :failed(cause) => fail error.other("can't start the helper: {cause}")
  }

  input = Exec.stream(child, :input) else panic("the input is a pipe")
  output = Exec.stream(child, :output) else panic("the output is a pipe")
  Running { child, input, output, lines: Inflow.new() }
}

pub spec fn Helper.is_running(self) -> Bool { @running is not none }

// Fails if the helper can't be started, or has stopped taking commands.
pub fn Helper.send(edit self, command: Command) {
  claim if succeeds { @is_running() }
  claim before launch(_, _) { not (old self).is_running() }
  claim before Net.write_some(_, bytes) { bytes == command.line() and not Net.write_some called }

  if @running is none { @running = launch(@command, @errors) }
  some(running) = @running else panic("it was just started")
  line = command.line()
  if Net.write_some(running.input, line) is :sent(count) and count == line.size { return }
  @stop()
  fail error.other("the helper isn't taking commands")
}

// The pipe to wait on for more news.
pub fn Helper.output(self) -> net.ConnId? { @running?.output }

// Whether there's no news at this moment.
pub fn Helper.is_silent(self) -> Bool { @output() is some(pipe) and Net.peek(pipe) is :quiet }

// Returns what the helper has done since the last call, without waiting for more.
pub fn Helper.news(edit self) -> List<News> {
  // The helper's end is always reported, after all that it said.
  claim if (old self).is_running() {
    @is_running() or result.last() == :ended
  } else {
    not @is_running() and result.is_empty()
  }

  var news = List<News>()
  if edit @running is some(running) {
    running.lines.fill(running.output)
    while running.lines.next() is some(line) {
      news.push(:said(if line is :whole(bytes) { protocol.parse_answer(bytes) } else { none }))
    }

    if running.lines.state is :ended {
      @stop()
      news.push(:ended)
    }
  }

  news
}

// Waits until it's gone, so that two helpers never have the meter at once.
pub fn Helper.stop(edit self) {
  if @running.take() is some(running) { _ = exec.stop(running.child, :term, grace) }
}
