// One input on the command line, from opening it to its end.
import io
import ./bookmark { Change }
import ./feed { Feed }
import ./follower { Activity, Follower }
import ./lines { LineCount }
import ./opening { Opening }
import ./output { Label, Printer }
import ./pipe { Pipe }

const chunk_size = 64 * 1024
const buffer_size = 128 * 1024

// What all the sources share.
pub type Session {
  count: LineCount,
  follows: Bool,
  printer: Printer,
  buffer: List<u8>,
  pub readonly has_failed: Bool = false,
}

pub fn Session.new(count: LineCount, follows: Bool, take printer: Printer) -> Session {
  Session { count, follows, printer, buffer: List.filled(buffer_size, u8(0)) }
}

pub type Source {
  path: Path?,  // none for standard input
  feed: Feed,
  state: State = :unopened,
}

type State =
  | unopened
  | opened(io.File)  // Its last lines haven't been shown yet.
  | piped(Pipe)
  | followed(Follower)
  | done

pub fn Source.new(take label: Label, take path: Path?) -> Source {
  Source { path, feed: Feed(label) }
}

pub fn Source.is_done(self) -> Bool { @state is :done }

// Does the next piece of work. A problem with the input is reported, so only lost output fails.
pub fn Source.take_turn(edit self, edit session: Session) -> Activity {
  @advance(edit session) catch io.Error(e) {
    session.printer.notify(@feed.label, "{e.reason}")
    session.has_failed = true
    @state = :done
    :idle
  }
}

fn Source.advance(edit self, edit session: Session) -> Activity {
  if edit @state is :followed(follower) {
    return follower.take_turn(edit @feed, edit session.printer, edit session.buffer)
  }

  @state = match replace(edit @state, :done) {
    :unopened => @open(session.count)
    :opened(file) => @show_opening(file, edit session)
    :piped(pipe) => @read_pipe(pipe, edit session.printer)
    :followed(_) | :done => return :idle
  }

  :busy
}

fn Source.open(self, count: LineCount) -> State {
  if @path is some(path) { return :opened(io.open(path)) }
  file = io.open_stdin() else return :piped(Pipe(io.stdin(), count, chunk_size))
  :opened(file)
}

fn Source.show_opening(edit self, take file: io.File, edit session: Session) -> State {
  if not opening.can_read_backward(file) {
    return :piped(Pipe(file.into_reader(), session.count, chunk_size))
  }

  Opening { chain, finished, end } = opening.read(
    file, session.count, session.follows, chunk_size,
  ) catch Change(change) {
    @feed.restart(change.message, edit session.printer)
    return :opened(file)
  }

  session.printer.show(@feed.label, [])  // Its name is shown even if it has no lines.
  chain.drain(finished, piece => @feed.add(piece, edit session.printer))
  if session.follows { return :followed(Follower(@path, file, end)) }
  @feed.flush(edit session.printer)
  :done
}

fn Source.read_pipe(edit self, take pipe: Pipe, edit printer: Printer) -> State {
  pipe.read_to_end()
  printer.show(@feed.label, [])
  pipe.drain(piece => @feed.add(piece, edit printer))
  @feed.flush(edit printer)
  :done
}
