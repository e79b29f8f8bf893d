// These tests give a source its turns by hand, so that they can choose what each read finds.
import sim
import system { FakeDisk, FakeLog, FakeStdin, FakeStdout }
import tasks
import ./faults { TroubledDisk }
import ./model { Request, SmallChunk, SmallCount, Symbol }
import ./requests { picking_for }
import ./writer { Move, RacingWriter }

with Fs, Disk, FileInfo, FileControl = FakeDisk.new()
with Stdout, Console = FakeStdout.new(), Log = FakeLog.new()

fn take_turns(edit source: Source, edit session: Session) {
  for _ in 0..5 { _ = source.take_turn(edit session) }
}

// Gives it turns until it would let the command sleep.
pub fn settle(edit source: Source, edit session: Session) {
  while source.take_turn(edit session) is :busy {}
}

// Reads a pipe that may stay open, for a while.
fn read_for_a_while(edit source: Source, edit session: Session) {
  tasks.limit_waits(125ms, () => take_turns(edit source, edit session))
}

fn stop(edit source: Source, edit session: Session) {
  source.finish_pipe(until: Clock.monotonic() + 1s)
  while source.stop(edit session, is_out_of_time: false) is :needs_turn {}
}

fn new_source() -> Source { Source(Label { position: 0, name: "log" }, "log") }

fn stdin_source() -> Source { Source(Label { position: 0, name: "-" }, none) }

fn new_session() -> Session { Session(1, follows: true) }

// --- Inputs that have to be waited for ---

test "a source that's waiting lets the command sleep, and reports each new delay" {
  var source = new_source(), session = new_session()
  Fs.files["log"] = []
  Disk.open.answer_next(:failed(:other))
  expect source.take_turn(edit session) is :idle

  // It's opened, and its last lines are shown.
  for _ in 0..2 { expect source.take_turn(edit session) is :busy }
  for reports in [2, 3] {
    Disk.read_at_yielding.answer_next(:failed(:other))
    expect source.take_turn(edit session) is :idle and Log.lines.size == reports
    expect source.take_turn(edit session) is :idle
  }
}

test "a file that was missing is shown from its start, even if it's unreadable at first" {
  var source = new_source(), session = new_session()
  take_turns(edit source, edit session)
  Fs.files["log"] = copy "1\n2\n".bytes
  Fs.denied = ["log"]
  take_turns(edit source, edit session)
  Fs.denied = []
  take_turns(edit source, edit session)
  expect Stdout.out == "1\n2\n".bytes
}

test "a file that appears is picked from, and has no context left when it starts again" {
  var source = new_source(), session = new_session()
  session.picking = picking_for(Request { wanted: :two_letters, before: 1, after: 1 })
  take_turns(edit source, edit session)
  log = io.open_to_write("log")
  for bytes in ["1\n2\na", "a\n3\n4\n5\naa"] {
    log.add(bytes)
    take_turns(edit source, edit session)
  }

  expect Stdout.out == "2\naa\n3\n".bytes
  log.resize(0)
  log.add("6\n7\naa\n")
  take_turns(edit source, edit session)
  expect Stdout.out == "2\naa\n3\n--\n5\naa\n7\naa\n".bytes
}

test "a failing read is reported once, and loses nothing" {
  Fs.files["log"] = copy "1\n2".bytes
  var source = new_source(), session = new_session()
  take_turns(edit source, edit session)
  io.open_to_write("log").add("2\n")
  for _ in 0..3 { Disk.read_at_yielding.answer_next(:failed(:other)) }
  take_turns(edit source, edit session)
  expect Stdout.out == "1\n22\n".bytes
  expect Log.lines.size == 1 and Log.lines[0].ends_with("; waiting for it")
}

test "a name that can't be looked up is reported each time, and the open file is followed" {
  Fs.files["log"] = []
  log = io.open_to_write("log")
  var source = new_source(), session = new_session()
  take_turns(edit source, edit session)
  for times in 1..=2 {
    log.add("line\n")
    Fs.denied = ["log"]
    take_turns(edit source, edit session)
    expect Stdout.out == "line\n".repeat(times).bytes and Log.lines.size == times
    Fs.denied = []
    take_turns(edit source, edit session)
  }
}

// --- Inputs that are read as pipes ---

test "a device that was missing is read as a pipe" {
  var source = Source(Label { position: 0, name: "port" }, "/dev/port"), session = new_session()
  take_turns(edit source, edit session)
  Fs.files["/dev/port"] = copy "1\n2\n".bytes
  take_turns(edit source, edit session)
  expect source.is_done() and Stdout.out == "2\n".bytes
}

test "a file in /proc is read even if each read is slow" {
  Fs.files["log"] = copy "1\n2\n".bytes
  var source = new_source(), session = new_session()
  with Disk = TroubledDisk { read_time: 50ms, sizeless_kind: :file } {
    take_turns(edit source, edit session)
  }

  expect source.is_done() and Stdout.out == "2\n".bytes
}

type ReadMs = Int where 0 <= it <= 2000
type LogLines = Int where 1 <= it <= 3000

test "input from a disk is lent out, and read to its end, however slow its reads are" (
  is_device: Bool,
  read_ms: ReadMs,
  log_lines: LogLines,
) {
  sim.set_max_delay(0ms)
  Fs.files["log"] = concat(["line\n".repeat(log_lines), "last\n"])
  var source = new_source(), session = new_session()
  read_time = Duration.from_ms(read_ms)
  with Disk = TroubledDisk {
    read_time,
    sizeless_kind: if is_device { :block_device } else { :file },
  } {
    while source.state is :unopened(_) | :opened(_) { _ = source.take_turn(edit session) }
    var pipe = source.lend_pipe() else panic("its turns would wait for its reads")
    expect source.take_turn(edit session) is :idle and pipe.read_all_batches(() => {})
    source.receive_pipe(pipe)
    _ = source.take_turn(edit session)
  }

  expect source.is_done() and Stdout.out == "last\n".bytes
}

// --- The search for a file's last lines ---

// Leaves "log" in the middle of its search, which has 5 MB of zeros to pass. Returns the file.
fn begin_long_search(edit source: Source, edit session: Session) -> io.File {
  log = io.open_to_write("log")
  log.add("first\n")
  log.write_at(5_000_000, "last\nha")
  for _ in 0..2 { expect source.take_turn(edit session) is :busy }
  expect source.state is :searched(_) and Stdout.out.is_empty()
  log
}

test "a long search gives way, and lines that are added meanwhile come after the opening" {
  var source = new_source(), session = new_session()
  begin_long_search(edit source, edit session).add("lf\nnew\n")
  take_turns(edit source, edit session)
  expect Stdout.out == "last\nhalf\nnew\n".bytes and Log.lines.is_empty()
}

test "an opening that needs 1 MB read takes one turn" {
  io.open_to_write("log").write_at(1024 * 1024, "last\n")
  var source = new_source(), session = new_session()
  for _ in 0..2 { _ = source.take_turn(edit session) }
  expect Stdout.out == "last\n".bytes
}

test "a file that changes while it's read backward is read again" {
  Fs.files["log"] = copy "1\n2\n".bytes
  var source = new_source(), session = new_session()
  change = each(Change.all)
  match change {
    :shrank => Disk.size.answer_next(:ok(100))
    :rewritten => Disk.read_at.answer_next(:ok(4))  // The first read sees four zeros.
  }

  take_turns(edit source, edit session)
  expect Stdout.out == "2\n".bytes
  expect Log.lines == ["logtail: log: {change.message}; starting it again"]
}

test "a file that changes between its search's turns is searched again" {
  var source = new_source(), session = new_session()
  begin_long_search(edit source, edit session).write_at(5_000_000, "LAST")
  _ = source.take_turn(edit session)
  expect Log.lines == ["logtail: log: its contents have changed; starting it again"]
  take_turns(edit source, edit session)
  expect Stdout.out == "LAST\n".bytes and Log.lines.size == 1
}

test "a file that grows and then shrinks during its search is searched again" {
  var source = new_source(), session = new_session()
  log = begin_long_search(edit source, edit session)
  log.add("lf\n")
  _ = source.take_turn(edit session)
  log.resize(log.size() - 1)
  take_turns(edit source, edit session)
  expect Stdout.out == "last\n".bytes
  expect Log.lines == ["logtail: log: it has shrunk; starting it again"]
}

test "a file that takes the name during a search is shown, even if it's rotated away too" {
  var source = new_source(), session = new_session()
  _ = begin_long_search(edit source, edit session)
  io.save("log", "second\n")
  _ = source.take_turn(edit session)
  io.save("log", "third\n")
  settle(edit source, edit session)
  expect Stdout.out == "last\nsecond\nha\nthird\n".bytes
}

test "a file that took the name before the searched one was emptied is shown" {
  var source = new_source(), session = new_session()
  searched = begin_long_search(edit source, edit session)
  io.save("log", "b1\n")
  _ = source.take_turn(edit session)
  io.save("log", "c1\n")
  searched.resize(0)
  settle(edit source, edit session)
  expect Stdout.out == "b1\nc1\n".bytes
  expect Log.lines == [
    "logtail: log: it has shrunk; starting it again",
    "logtail: log: it has been replaced; starting it again",
    "logtail: log: it has been replaced; starting it again",
  ]
}

// What happens to the searched file before a turn. `misleads` has it shrink as its size is taken.
type Mishap = nothing | shrinks | changes | misleads
type Mishaps = List<Mishap> where it.size <= 4

fn take_turn_after(mishap: Mishap, searched: io.File, edit source: Source, edit session: Session) {
  match mishap {
    :nothing => {}
    :shrinks => searched.resize(searched.size() - 1)
    :changes => searched.write_at(0, if searched.read_exact(0, 1) == ['a'] { "b" } else { "a" })
    :misleads => Disk.size.answer_next(:ok(searched.size() + 1))
  }

  _ = source.take_turn(edit session)
}

test "a file that has the name for a turn is shown, whatever happens to the searched one" (
  before: Mishaps,
  during: Mishap,
  after: Mishaps,
) {
  set_time_limit(120s)
  var source = new_source(), session = new_session()
  searched = io.open_to_write("log")
  searched.write_at(4_500_000, "last\n")
  _ = source.take_turn(edit session)
  for mishap in before { take_turn_after(mishap, searched, edit source, edit session) }
  io.save("log", "second\n")
  take_turn_after(during, searched, edit source, edit session)
  io.save("log", "third\n")
  for mishap in after { take_turn_after(mishap, searched, edit source, edit session) }
  settle(edit source, edit session)

  expect Stdout.out.split('\n').filter(line => line == "second".bytes or line == "third".bytes)
    == ["second".bytes, "third".bytes]
}

// --- Files that grow and shrink ---

test "a file that shrinks while the command is behind starts again" {
  Fs.files["log"] = []
  var source = new_source(), session = new_session()
  take_turns(edit source, edit session)
  session.buffer = [0, 0, 0, 0, 0]
  log = io.open_to_write("log")
  log.add("line\n".repeat(100))
  expect source.take_turn(edit session) is :busy and Stdout.out.size == 5 * 32
  log.resize(5 * 50)
  take_turns(edit source, edit session)
  expect Log.lines == ["logtail: log: it has shrunk; starting it again"]
  expect Stdout.out == "line\n".repeat(32 + 50).bytes
}

type LogSize = Int where 0 <= it <= 200

test "a file starts again just when it's shorter than at its last turn, however much was read" (
  sizes: List<LogSize>,
  read_size: SmallChunk,
) {
  Fs.files["log"] = []
  var source = new_source(), session = new_session(), last_size = 0, times_shrunk = 0
  take_turns(edit source, edit session)
  session.buffer = List.filled(read_size, u8(0))
  for size in sizes {
    io.open_to_write("log").resize(size)  // Its bytes are all zeros, so only its size tells.
    _ = source.take_turn(edit session)
    times_shrunk += Int(size < last_size)
    last_size = size
    expect Log.lines == List.filled(times_shrunk, "logtail: log: it has shrunk; starting it again")
  }
}

// Follows the log until the writer has made all its moves, and returns what it then holds.
fn follow_while_racing(edit writer: RacingWriter) -> List<u8> {
  var source = new_source(), session = new_session()
  while not writer.moves.is_empty() and not source.is_done() {
    with Disk = edit writer { take_turns(edit source, edit session) }
  }

  take_turns(edit source, edit session)
  expect source.state is :followed(_)
  io.read("log")
}

test "a log that only grows is shown from its last line on, whenever it's written" (
  has_lines: Bool,
  moves: List<Move>,
) {
  Fs.files["log"] = if has_lines { copy "1\n2\n".bytes } else { [] }
  var writer = RacingWriter("log", moves.filter(move => move is not :empty) + [:finish])
  log = follow_while_racing(edit writer)

  // The opening is the last line at the moment when the command asked for the size.
  size = writer.sizes_given[0]
  opening = model.last_finished_lines(log[..size], 1) + model.unfinished_line(log[..size])
  expect Stdout.out == concat([opening, log[size..]]) and Log.lines.is_empty()
}

test "a log that's emptied at any moment is still followed, and no line mixes two versions" (
  moves: List<Move>,
) {
  Fs.files["log"] = copy "a\naa".bytes
  var writer = RacingWriter("log", moves + [:finish])
  log = follow_while_racing(edit writer)
  expect Stdout.out.split('\n').all(line => line.all(letter => letter == line[0]))
  expect Stdout.out.ends_with(model.last_lines(log, 1))
}

// --- Moving on to a successor ---

test "a rotated log's successor is read without a sleep" {
  Fs.files["log"] = []
  var source = new_source(), session = new_session()
  take_turns(edit source, edit session)
  io.save("log", "new\n")
  settle(edit source, edit session)
  expect Stdout.out == "new\n".bytes
}

test "a file that's far behind gives way, and is read to its end before it's replaced" {
  Fs.files["log"] = []
  var source = new_source(), session = new_session()
  take_turns(edit source, edit session)
  session.buffer = [0, 0, 0]
  backlog = "line\n".repeat(50)
  io.open_to_write("log").add(backlog)
  expect source.take_turn(edit session) is :busy and 0 < Stdout.out.size < backlog.size
  io.save("log", "new\n")
  take_turns(edit source, edit session)
  expect Stdout.out == "{backlog}new\n".bytes
}

test "a successor that has been found is shown, even if it's rotated away in its turn" {
  Fs.files["log"] = []
  var source = new_source(), session = new_session()
  take_turns(edit source, edit session)
  session.buffer = [0, 0, 0]
  backlog = "line\n".repeat(30)
  io.open_to_write("log").add(backlog)
  io.save("log", "second\n")
  expect source.take_turn(edit session) is :busy
  io.save("log", "third\n")
  take_turns(edit source, edit session)
  expect Stdout.out == "{backlog}second\nthird\n".bytes
}

data Generation { more_lines: SmallCount, more_turns: SmallCount }

test "no file is skipped that has the name for a turn while the one before it is being read" (
  generations: List<Generation>,
) {
  Fs.files["log"] = []
  var source = new_source(), session = new_session(), expected = List<u8>()
  take_turns(edit source, edit session)
  session.buffer = [0]
  for number, generation in generations {
    contents = "file {number}\n".repeat(1 + 3 * generation.more_lines)
    io.save("log", contents)
    expected.extend(contents)

    // It moves to the file before this one, and then has at least one turn at that.
    for _ in 0..10 {
      if Log.lines.size < number { _ = source.take_turn(edit session) }
    }

    for _ in 0..=generation.more_turns { _ = source.take_turn(edit session) }
  }

  settle(edit source, edit session)
  expect Stdout.out == expected and Log.lines.size == generations.size
}

test "a file that's moved back just as its successor is opened doesn't start again" {
  Fs.files["log"] = copy "1\n2\n".bytes
  var source = new_source(), session = new_session()
  take_turns(edit source, edit session)
  io.rename("log", "away")
  io.save("log", "other\n")
  with Disk = TroubledDisk { late_rename: ("away", "log") } {
    take_turns(edit source, edit session)
  }

  expect Stdout.out == "2\n".bytes and Log.lines.is_empty()
}

test "an old file that can't be read doesn't hold up the new one" {
  Fs.files["log"] = copy "1\n".bytes
  var source = new_source(), session = new_session()
  take_turns(edit source, edit session)
  io.save("log", "new\n")
  Disk.read_at_yielding.answer_next(:failed(:other))
  take_turns(edit source, edit session)
  expect Stdout.out == "1\nnew\n".bytes
  expect Log.lines.size == 2 and Log.lines[0].contains("the rest of the old file can't be read")
}

test "an old file that has gone stale doesn't hold up the new one" {
  Fs.files["log"] = copy "1\n".bytes
  var source = new_source(), session = new_session(), disk = TroubledDisk {}
  with Disk = edit disk { take_turns(edit source, edit session) }
  io.save("log", "new\n")
  disk.go_stale()
  with Disk = edit disk { take_turns(edit source, edit session) }
  expect Stdout.out == "1\nnew\n".bytes
}

data NetworkStep { is_replaced: Bool, goes_stale: Bool }

test "whenever open files go stale, each line that the name leads to is shown once" (
  steps: List<NetworkStep>,
) {
  Fs.files["log"] = []
  var source = new_source(), session = new_session(), disk = TroubledDisk {}, expected = ""
  with Disk = edit disk { take_turns(edit source, edit session) }
  for number, step in steps {
    line = "{number}\n"
    if step.is_replaced { io.save("log", line) } else { io.open_to_write("log").add(line) }
    if step.goes_stale { disk.go_stale() }
    with Disk = edit disk { take_turns(edit source, edit session) }
    expected.add(line)
    expect Stdout.out == expected.bytes
  }

  expect Log.lines.count(line => line.ends_with("starting it again"))
    == steps.count(step => step.is_replaced)
}

// --- The old file, after a move ---

// Follows "log" through a rotation, and returns the old file, whose line "paid 10" is being held.
fn rotate_mid_line(edit source: Source, edit session: Session) -> io.File {
  Fs.files["log"] = copy "paid 10".bytes
  old_file = io.open_to_write("log")
  take_turns(edit source, edit session)
  io.save("log", "new\n")
  take_turns(edit source, edit session)
  expect Stdout.out == "new\n".bytes and Log.lines.size == 1
  old_file
}

test "an old file that fails after the move is reported once, and closed" {
  var source = new_source(), session = new_session()
  old_file = rotate_mid_line(edit source, edit session)
  Disk.read_at_yielding.answer_next(:failed(:other))
  take_turns(edit source, edit session)
  old_file.add("00\n")
  io.open_to_write("log").add("more\n")
  take_turns(edit source, edit session)
  expect Stdout.out == "new\npaid 10\nmore\n".bytes and Disk.open_count() == 2
  expect Log.lines.size == 2 and Log.lines[1].contains("the rest of the old file can't be read")
}

test "an old file that's rewritten starts again, and its time does too" {
  var source = new_source(), session = new_session()
  old_file = rotate_mid_line(edit source, edit session)
  for contents in ["sent 1\n", "sent 2\n"] {
    _ = tasks.sleep(20s)
    old_file.write_at(0, contents)
    take_turns(edit source, edit session)
  }

  _ = tasks.sleep(20s)
  take_turns(edit source, edit session)
  old_file.add("sent 3\n")
  take_turns(edit source, edit session)
  expect Stdout.out == "new\npaid 10\nsent 1\nsent 2\nsent 3\n".bytes
  expect Log.lines[1..]
    == List.filled(2, "logtail: log: its contents have changed; starting it again")
}

test "an old file isn't closed unread after the command has been held up" {
  var source = new_source(), session = new_session()
  old_file = rotate_mid_line(edit source, edit session)
  for _ in 0..2 {
    old_file.add("0")
    _ = tasks.sleep(1m)
    take_turns(edit source, edit session)
  }

  old_file.add("\n")
  take_turns(edit source, edit session)
  expect Stdout.out == "new\npaid 1000\n".bytes
}

test "an old file that's far behind gives way, and is read to its end at the next move" {
  var source = new_source(), session = new_session()
  old_file = rotate_mid_line(edit source, edit session)
  session.buffer = [0]
  backlog = "line\n".repeat(50)
  old_file.add("00\n{backlog}cut")
  io.open_to_write("log").add("more\n")
  expect source.take_turn(edit session) is :busy
  io.save("log", "third\n")
  settle(edit source, edit session)

  (before, some(after)) = Stdout.out.cut_bytes("more\n") else panic("the current file was skipped")
  expect concat([before, after]) == "new\npaid 1000\n{backlog}cut\nthird\n".bytes
  expect after.contains("line") and Log.lines.size == 2
}

test "there's no sleep while an old file is behind, even if the new one can't be read" {
  var source = new_source(), session = new_session()
  old_file = rotate_mid_line(edit source, edit session)
  session.buffer = [0]
  old_file.add("0".repeat(100))
  with Disk = TroubledDisk { unreadable: io.stat("log") } {
    expect source.take_turn(edit session) is :busy
  }

  expect Log.lines.size == 2 and Log.lines[1].ends_with("; waiting for it")
}

// --- Stopping at a signal ---

// Whether this is the start of the log's lines, and ends where one of them does.
fn is_whole_lines_of(shown: [u8], log: [u8]) -> Bool {
  all = model.all_lines(log)
  all.starts_with(shown) and (shown == all or shown.is_empty() or shown.ends_with("\n"))
}

test "a file that's stopped at any point shows only whole lines, and each that it had begun" (
  symbols: List<Symbol>,
  read_size: SmallChunk,
  opened_at: SmallCount,
  turns: SmallCount,
) {
  log = model.bytes_of(symbols.flat_map(symbol => List.filled(7, symbol)))
  Fs.files["log"] = copy log.first_items(opened_at)
  var source = new_source(), session = new_session()
  session.count = Int.max_value()
  take_turns(edit source, edit session)
  session.buffer = List.filled(read_size, u8(0))
  Fs.files["log"] = copy log
  for _ in 0..turns { _ = source.take_turn(edit session) }

  :followed(follower) = source.state else panic("a log is followed until it's stopped")
  begun = Stdout.out + follower.feed.held.bytes
  stop(edit source, edit session)
  expect is_whole_lines_of(Stdout.out, log) and Stdout.out.starts_with(begun)
}

test "a file that's stopped before or during its search shows no lines, and says so" {
  var source = new_source(), session = new_session()
  if each(true, false) {
    _ = begin_long_search(edit source, edit session)
  } else {
    Fs.files["log"] = copy "1\n2".bytes
    _ = source.take_turn(edit session)
  }

  stop(edit source, edit session)
  expect Stdout.out.is_empty()
  expect Log.lines == ["logtail: log: stopped before its last lines were found"]
}

test "a stop finishes the old file's line, and then the new one's" {
  var source = new_source(), session = new_session()
  old_file = rotate_mid_line(edit source, edit session)
  io.open_to_write("log").add("ha")
  take_turns(edit source, edit session)
  io.open_to_write("log").add("lf\n")
  old_file.add("00\n")
  stop(edit source, edit session)
  expect Stdout.out == "new\npaid 1000\nhalf\n".bytes and Log.lines.size == 1
}

test "a stop says so if the rest of the held line can't be had" {
  Fs.files["log"] = copy "paid 10".bytes
  var source = new_source(), session = new_session()
  take_turns(edit source, edit session)
  if each(true, false) {
    Fs.files["log"] = copy "another log\n".bytes
  } else {
    Disk.read_at_yielding.answer_next(:failed(:other))
  }

  stop(edit source, edit session)
  expect Stdout.out == "paid 10".bytes
  expect Log.lines.size == 1 and Log.lines[0].ends_with("; its last line may be cut short")
}

test "a pipe that's stopped in the middle of a line shows the rest, if that has been written" (
  first: List<Symbol>,
  rest: List<Symbol>,
  stays_open: Bool,
) with Stdin = FakeStdin { input: model.bytes_of(first), stays_open } {
  Stdin.after(1s, model.bytes_of(rest))
  var source = stdin_source(), session = new_session()
  session.count = Int.max_value()
  read_for_a_while(edit source, edit session)
  _ = tasks.sleep(1s)

  stop(edit source, edit session)
  expect is_whole_lines_of(Stdout.out, model.bytes_of(first + rest))
  expect Stdout.out.starts_with(model.all_lines(model.bytes_of(first)))
}

test "a pipe that's stopped too late to read on still gets the rest of its line"
    with Stdin = FakeStdin { input: copy "paid 10".bytes, stays_open: true } {
  var source = stdin_source(), session = new_session()
  read_for_a_while(edit source, edit session)
  Stdin.input = copy "00\nlater\n".bytes
  source.finish_pipe(until: Clock.monotonic())
  expect source.stop(edit session, is_out_of_time: true) is :stopped
  expect Stdout.out == "paid 1000\n".bytes and Log.lines.is_empty()
}

test "a pipe's line is read to its end at a stop, and only then judged"
    with Stdin = FakeStdin { input: copy "aa 1\n2\n3\na".bytes, stays_open: true } {
  (rest, shown) = each(("a 4\naa 5\n", "3\naa 4\n"), ("a", "3\naa"), ("b", "aa 1\n"))
  sim.set_max_delay(0ms)
  var source = stdin_source(), session = new_session()
  session.picking = picking_for(Request { wanted: :two_letters, before: 1 })
  read_for_a_while(edit source, edit session)
  Stdin.after(30ms, rest)  // By then, it's only waiting for the end of the line.

  stop(edit source, edit session)
  expect Stdout.out == shown.bytes and Log.lines.is_empty()
}

test "a stop says that a pipe's line may be cut short, if its read fails after the signal"
    with Stdin = FakeStdin { input: copy "paid 10".bytes, stays_open: true } {
  var source = stdin_source(), session = new_session()
  read_for_a_while(edit source, edit session)
  expect Stdout.out.is_empty() and Log.lines.is_empty()

  Stdin.read_into.answer_next(:failed(:other))
  stop(edit source, edit session)
  expect Stdout.out == "paid 10".bytes
  expect Log.lines == ["logtail: -: {FsError.other}; its last line may be cut short"]
}
