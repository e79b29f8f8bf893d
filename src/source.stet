// One input on the command line, from opening it to its end.
import io
import system { FsError }
import ./bookmark { Bookmark, Change }
import ./feed { Feed, show_whole_opening }
import ./follower { Follower, successor_of }
import ./lines { LineCount, finished_part, last_finished, unfinished_part }
import ./opening { Opening, Search }
import ./output { Label, Printer }
import ./padding { unpadded }
import ./picker { Picker, Picking }
import ./pipe { Pipe }
import ./tail { Activity, OpenLog, Stopping }

const chunk_size = 64 * 1024
const buffer_size = 128 * 1024

const pipe_in_use = "it's the same pipe as another input"
const stopped_early = "stopped before its last lines were found"

// What all the sources share.
pub type Session {
  count: LineCount,
  follows: Bool,
  picking: Picking,
  pub printer: Printer,
  buffer: List<u8>,
  pipes: Map<Int, io.Stat> = Map(),  // those that are being read, by their input's position
  pub readonly has_failed: Bool = false,
}

pub fn Session.new(
  count: LineCount,
  follows: Bool,
  take picking: Picking = Picking.all(),
) -> Session {
  Session { count, follows, picking, printer: Printer(), buffer: List.filled(buffer_size, u8(0)) }
}

// Returns false if this is a pipe that another input is reading. Each would get some of its bytes.
fn Session.reserve(edit self, label: Label, file: io.Stat) -> Bool {
  if file.kind is not :pipe { return true }
  if @pipes.any((_, pipe) => pipe.is_same_file(file)) { return false }
  @pipes[label.position] = file
  true
}

pub type Source {
  path: Path?,  // none for standard input
  label: Label,
  state: State = :unopened(was_missing: false),
  delay: FsError? = none,  // what it's waiting out, so that it's reported only once

  // The file that took the name before the opening was shown. It's kept open, since it may lose the
  // name too, and kept here, since the search may start again.
  successor: OpenLog? = none,
}

type State =
  | unopened(was_missing: Bool)
  | opened(OpenLog)  // Its last lines haven't been looked for yet.
  | searched(SearchedLog)
  | piped(Pipe)
  | lent  // Another task is reading its pipe, as readers.stet explains.
  | followed(Follower)
  | done

data SearchedLog { log: OpenLog, search: Search }

pub fn Source.new(take label: Label, take path: Path?) -> Source { Source { path, label } }

pub fn Source.is_done(self) -> Bool { @state is :done }

pub fn Source.is_being_searched(self) -> Bool { @state is :searched(_) }

// Does the next piece of work. A problem with the input is reported, so only lost output fails.
pub fn Source.take_turn(edit self, edit session: Session) -> Activity {
  if session.follows and @successor is none { @successor = @find_successor() }
  next = match replace(edit @state, :done) {
    :unopened(was_missing) => @open(was_missing, edit session)
    :opened(log) => @begin_reading(log, edit session)
    :searched(searched) => @search_on(searched, edit session.printer)
    :piped(pipe) if pipe.failure is some(reason) => @give_up("{reason}", edit session)
    :piped(pipe) => @read_pipe(pipe, edit session.printer)
    :followed(follower) => return @follow(follower, edit session)
    :lent => State.lent
    :done => return :idle
  } catch io.Error(e) {
    @give_up("{e.reason}", edit session)
  }

  @state = next
  if @state is :done {
    _ = session.pipes.swap_remove(@label.position)
    @successor = none
  }

  if @state is :unopened(_) | :lent { :idle } else { :busy }
}

// Hands over its pipe, if it has one that can be read. Otherwise its turns would wait for that.
pub fn Source.lend_pipe(edit self) -> Pipe? {
  claim (result is not none) == (old @state is :piped(kept) and kept.failure is none)

  if not (@state is :piped(kept) and kept.failure is none) { return none }
  :piped(pipe) = replace(edit @state, :lent) else panic("it has a pipe")
  pipe
}

// Takes back the pipe that it lent. Its next turn shows the last lines, or reports the failure.
pub fn Source.receive_pipe(edit self, take pipe: Pipe) {
  require @state is :lent
  claim @state is :piped(kept) and kept.failure == old pipe.failure

  @state = :piped(pipe)
}

// At a signal, reads the last of its pipe, if it has one. This waits, so call it on all at once.
pub fn Source.finish_pipe(edit self, until: MonotonicTime) {
  // It's left with a failure just when the rest couldn't be read.
  claim if old @state is :piped(before) and before.failure is none {
    @state is :piped(after) and (after.failure is not none) == Pipe.finish failed _
  }

  if edit @state is :piped(pipe) and pipe.failure is none {
    pipe.finish(until) catch e { pipe.failure = e.reason }
  }
}

// Shows what's being held back, with the rest of a line that has only been read in part.
pub fn Source.stop(edit self, edit session: Session, is_out_of_time: Bool) -> Stopping {
  claim if succeeds { (result is :stopped) == @is_done() }

  // It says that a pipe's last line may be cut short just when that has failed.
  claim if succeeds and old @state is :piped(pipe) {
    Source.show_piped called and Printer.report_cut called == (pipe.failure is not none)
  }

  if edit @state is :followed(follower) {
    progress = follower.stop(edit session.printer, edit session.buffer, is_out_of_time)
    if progress is :needs_turn { return :needs_turn }
  }

  match take replace(edit @state, :done) {
    :piped(pipe) => {
      if pipe.failure is some(reason) { session.printer.report_cut(@label, "{reason}") }
      @show_piped(pipe, edit session.printer)
    }
    :opened(_) | :searched(_) => session.printer.notify(@label, stopped_early)
    :lent => panic("a pipe has to be returned before it's stopped")
    :unopened(_) | :followed(_) | :done => {}
  }

  :stopped
}

// Once the file is followed, its Follower does this.
fn Source.find_successor(self) -> OpenLog? {
  match @state {
    :opened(log) => successor_of(log, @path)
    :searched(searched) => successor_of(searched.log, @path)
    else => none
  }
}

fn Source.open(edit self, was_missing: Bool, edit session: Session) -> State {
  file = if @path is some(path) {
    io.open(path) catch e {
      if not session.follows { fail e }
      @report_delay(e.reason, edit session.printer)
      return :unopened(was_missing: was_missing or e.reason is :missing)
    }
  } else {
    io.open_stdin() else return @open_piped_stdin(edit session)
  }

  @delay = none
  log = OpenLog.of(file)
  if output.is_written_to(log.stat) { return @give_up("it's also the output", edit session) }
  if not session.reserve(@label, log.stat) { return @give_up(pipe_in_use, edit session) }
  if log.stat.kind is not :file { return @begin_reading(log, edit session) }
  if not was_missing or not opening.can_read_backward(log.file) { return :opened(log) }

  // All of its lines were written since the command began, so none is skipped.
  session.printer.notify(@label, "it has appeared")
  :followed(Follower(@path, log, Bookmark.at_start(), Feed(@label, Picker(session.picking))))
}

fn Source.open_piped_stdin(self, edit session: Session) -> State {
  stat = io.stat("/dev/stdin") catch _ { none }  // Not every system lets us ask.
  if stat is some(known) and not session.reserve(@label, known) {
    return @give_up(pipe_in_use, edit session)
  }

  :piped(Pipe(io.stdin(), session.count, chunk_size, session.picking))
}

// Whether a turn of the search in a file with these contents has left it in this state. It prints
// nothing until it's over. Then it prints exactly the last lines, and follows from just after them.
spec fn has_searched(
  next: State,
  contents: [u8],
  count: Int,
  follows: Bool,
  label: Label,
  printer: Printer,  // as it was before the turn
) -> Bool {
  if next is :searched(searched) {
    io.printed() == []
      and searched.search.fits(contents)
      and searched.search.count == count
      and searched.search.follows == follows
  } else if follows {
    io.printed()
        == printer.opening_for(label, finished_part(last_finished(unpadded(contents), count)))
      and next is :followed(follower)
      and follower.feed.held.bytes == unfinished_part(last_finished(unpadded(contents), count))
      and follower.feed.picker.picking.is_plain()
      and follower.feed.label == label
      and follower.current.bookmark.offset == contents.size
      and follower.current.bookmark.fits(contents)
  } else {
    io.printed() == printer.opening_for(label, lines.last_lines(unpadded(contents), count))
      and next is :done
  }
}

// A search takes its first turn at once, so that the short ones keep their order.
fn Source.begin_reading(edit self, take log: OpenLog, edit session: Session) -> State {
  claim never uses files except [files.read]
  claim every contents: List<u8> {
    if succeeds
        and io.holds(old log.file.name, contents)
        and (old session).picking.is_plain()
        and opening.can_read_backward returned true {
      has_searched(
        result,
        contents,
        old session.count,
        old session.follows,
        old @label,
        old session.printer,
      )
    }
  }

  if not opening.can_read_backward(log.file) {
    input = (take log.file).into_reader()
    return :piped(Pipe(input, session.count, chunk_size, session.picking))
  }

  search = Search(
    log.file, session.count, session.follows, chunk_size, session.picking,
  ) catch Change(change) {
    return @search_again(log, change, edit session.printer)
  }

  @search_on(SearchedLog { log, search }, edit session.printer)
}

fn Source.search_on(edit self, take searched: SearchedLog, edit printer: Printer) -> State {
  claim never uses files except [files.read]
  spec begun = old searched.search
  claim every contents: List<u8> {
    if succeeds and io.holds(old searched.log.file.name, contents) and begun.fits(contents) {
      has_searched(result, contents, begun.count, begun.follows, old @label, old printer)
    }
  }

  // With or without picking, it takes one turn, and prints nothing if the search isn't over.
  claim Search.read_on.calls.size == 1
  claim if succeeds and result is :searched(_) { io.printed() == [] }

  searched.search.read_on(searched.log.file) catch Change(change) {
    return @search_again(take searched.log, change, edit printer)
  }

  if searched.search.is_over() { return @show_opening(searched, edit printer) }
  :searched(searched)
}

fn Source.search_again(self, take log: OpenLog, change: Change, edit printer: Printer) -> State {
  printer.report_restart(@label, change.message)
  :opened(log)
}

fn Source.show_opening(edit self, take searched: SearchedLog, edit printer: Printer) -> State {
  proved require searched.search.is_over()
  spec ended = old searched.search
  claim every contents: List<u8> {
    if succeeds and ended.fits(contents) {
      has_searched(result, contents, ended.count, ended.follows, old @label, old printer)
    }
  }

  claim if succeeds { result is not :searched(_) }

  // Zeros are dropped again as it's shown, which changes nothing the second time.
  prove every contents: List<u8> {
    spec shown = opening.opening_of(unpadded(contents), ended.count, ended.follows)
    unpadded(shown) == shown
  } by {
    padding.last_lines_are_unpadded(contents, ended.count)
  }

  SearchedLog { log, search } = take searched
  Opening { last_lines, end, picker } = search.finish()
  if take picker is some(next) {
    feed = Feed.open(@label, last_lines, next, edit printer)
    return :followed(Follower(@path, log, end, feed, @successor.take()))
  }

  show_whole_opening(@label, last_lines, edit printer)
  :done
}

fn Source.read_pipe(self, take pipe: Pipe, edit printer: Printer) -> State {
  claim never uses files except [files.read]

  // A pipe prints nothing until it ends, and then exactly its last lines.
  claim every contents: List<u8> {
    if succeeds and io.holds(old pipe.input.name, contents) and (old pipe).fits(contents) {
      if result is :piped(open) {
        io.printed() == [] and open.fits(contents) and open.count == old pipe.count
      } else {
        io.printed()
          == (old printer).opening_for(@label, lines.last_lines(unpadded(contents), old pipe.count))
      }
    }
  }

  if not pipe.read_one_batch() { return :piped(pipe) }
  @show_piped(pipe, edit printer)
  :done
}

fn Source.show_piped(self, take pipe: Pipe, edit printer: Printer) {
  claim every contents: List<u8> {
    if succeeds and (old pipe).fits(contents) {
      io.printed() == (old printer).opening_for(
        @label,
        lines.last_lines(unpadded(contents[..(old pipe).input.position()]), old pipe.count),
      )
    }
  }

  // Zeros are dropped again as it's shown, which changes nothing the second time.
  prove every contents: List<u8> {
    if pipe.fits(contents) {
      spec shown = lines.last_lines(unpadded(contents[..pipe.input.position()]), pipe.count)
      unpadded(shown) == shown
    }
  }

  show_whole_opening(@label, pipe.drain(), edit printer)
}

fn Source.follow(edit self, take follower: Follower, edit session: Session) -> Activity {
  // It shows no held line, and no failure makes it stop following.
  claim never uses Stdout except [Follower.follow_old_file, Follower.take_turn, Printer.notify]
  claim if succeeds {
    Follower.take_turn.calls.size == 1 and @state is :followed(_)
  }

  claim before Follower.take_turn { Follower.follow_old_file(closes_at_end: false) returned _ }

  // The old file goes first, since its lines are likely to be the older ones.
  old_activity = follower.follow_old_file(edit session.printer, edit session.buffer)
  activity = follower.take_turn(edit session.printer, edit session.buffer) catch io.Error(e) {
    @report_delay(e.reason, edit session.printer)
    @state = :followed(follower)
    return old_activity
  }

  @delay = none
  @state = :followed(follower)
  if old_activity is :busy { :busy } else { activity }
}

fn Source.report_delay(edit self, reason: FsError, edit printer: Printer) {
  if @delay != reason { printer.notify(@label, "{reason}; waiting for it") }
  @delay = reason
}

fn Source.give_up(self, reason: Str, edit session: Session) -> State {
  session.printer.notify(@label, reason)
  session.has_failed = true
  :done
}
