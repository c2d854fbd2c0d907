// The folder where scripts arrive. A script makes the named pipes NAME.in and NAME.out there, and
// opens them in that order. Once the broker has both open, it removes their names. So a later
// script can't open them, and an answer that one left unread can't reach the next.
import error
import exec
import file_watch
import io
import net
import system
import ./connection { Connection }

// Linux reports a new pipe, but not that someone has opened it. So the folder is looked at soon
// after a change, and then less and less often.
const shortest_pause = 1ms
const longest_pause = 250ms

// An operator's command, such as `status`, arrives as a script does. Its pipes have other endings,
// so that it's never taken for one, even before it has said anything.
pub table Visitor | input_ending: Str | output_ending: Str {
  script          | ".in"             | ".out"
  operator        | ".order"          | ".reply"
}

pub type Lobby {
  folder: Path,
  // The lock is on the folder itself, since a file in it could be tidied away.
  _lock: io.Lock,
  locked: io.Stat,
  watch: file_watch.TreeWatch,
  pub readonly next_look: MonotonicTime = MonotonicTime.distant_past(),
  pause: Duration = shortest_pause,
  // What went wrong at the last look, so that it isn't reported again at each one.
  problems: Set<Text> = Set(),
}

// The pipe that the visitor writes to, and the one that it reads.
pub fn Visitor.pipes(self, folder: Path, name: Str) -> (Path, Path) {
  ("{folder}/{name}{@input_ending}", "{folder}/{name}{@output_ending}")
}

pub fn Lobby.open(folder: Path) -> Lobby {
  io.make_private_folders(folder)

  opened = io.Folder.open_to_edit(folder)
  locked = opened.stat() else fail io.error(folder, :missing)

  // A broker that has just been killed keeps its lock for a few milliseconds.
  lock = opened.lock(1s) catch io.Error { reason: :busy, .. } {
    fail error.other("another broker is using {folder.display()}")
  }

  Lobby { folder, _lock: lock, locked, watch: file_watch.watch_tree(folder, []) }
}

// A look among the calls so far found that the folder's name leads to the one that's locked. The
// only excuse is that no file could be opened to look, and then the log can't be opened either.
pub spec fn Lobby.was_seen_in_place(self) -> Bool {
  (any io.stat(path) returned some(found) { path == @folder and found.is_same_file(@locked) })
    or any io.stat(path) failed problem { path == @folder and problem.reason is :too_many }
}

// Fails unless the folder's name still leads to the one that's locked, since another broker could
// otherwise start there. The watch says so late, or not at all.
pub fn Lobby.check_in_place(self) {
  claim if succeeds { @was_seen_in_place() }

  found = io.stat(@folder) catch io.Error { reason: :too_many, .. } { return }
  if found is some(folder) and folder.is_same_file(@locked) { return }
  fail io.error(@folder, :missing)
}

// Waits until there may be a new pipe, or the task is canceled.
pub fn Lobby.wait(edit self) {
  while @watch.next() is some(changes) {
    if changes.any(change => change.kind is :watch_ended) { fail io.error(@folder, :missing) }
    if changes.any(change => change.kind is :created | :moved_here | :events_lost) {
      (@next_look, @pause) = (MonotonicTime.distant_past(), shortest_pause)
      return
    }
  }
}

// Returns the visitors that have arrived, if it's time to look. Fails if the folder is lost.
pub fn Lobby.arrivals(edit self) -> List<(Visitor, Connection)> {
  if Clock.monotonic() < @next_look { return [] }
  @check_in_place()
  var arrived = List<(Visitor, Connection)>(), problems = Set<Text>()

  // A failure, such as a lack of file descriptors, mustn't stop the scripts that are under way.
  names = io.list_names(@folder) catch e {
    problems.add("{e}")
    List<Text>()
  }

  for file_name in names {
    visitor = Visitor.all.first_where(each => file_name.ends_with(each.input_ending)) else continue
    admitted = @admit(visitor, file_name.trim_suffix(visitor.input_ending)) catch e {
      problems.add("{e}")
      none
    }

    if take admitted is some(connection) { arrived.push((visitor, connection)) }
  }

  for problem in problems.difference(@problems) {
    Log.line("can't admit a script: {system.unquoted_line(problem)}")
  }

  @problems = problems
  @next_look = Clock.monotonic() + @pause
  @pause = min(@pause * 2, longest_pause)
  arrived
}

// Opening NAME.in lets the script go on to open NAME.out, which a later look then finds. Nothing is
// held in between, so the pipes of a script that died are just passed over.
fn Lobby.admit(self, visitor: Visitor, name: Str) -> Connection? {
  (input_path, output_path) = visitor.pipes(@folder, name)
  if not is_pipe(input_path) or not is_pipe(output_path) { return none }
  input = try open_pipe(input_path, :reads)
  output = try open_pipe(output_path, :writes)
  io.remove(input_path, durable: false)
  io.remove(output_path, durable: false)
  Connection.new(name, input, output)
}

fn is_pipe(path: Path) -> Bool { io.stat_no_follow(path)?.kind == :pipe }

// Returns none if the pipe is gone, or is to be written and has no reader yet.
fn open_pipe(path: Path, direction: exec.Direction) -> net.Conn? {
  match Exec.open_stream(path, direction) {
    :ok(pipe) => pipe
    :failed(:closed | :missing) => none
    :failed(reason) => fail io.error(path, reason)
  }
}
