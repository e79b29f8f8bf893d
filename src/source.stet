// One input on the command line, from opening it to its end.
import io
import ./held { HeldLine }
import ./lines { LineCount }
import ./opening
import ./output { Label, Printer }
import ./pipe { Pipe }

const chunk_size = 64 * 1024

// What all the sources share.
pub type Session { count: LineCount, pub printer: Printer, pub readonly has_failed: Bool = false }

pub fn Session.new(count: LineCount, take printer: Printer) -> Session {
  Session { count, printer }
}

pub type Source {
  label: Label,
  path: Path?,  // none for standard input
  state: State = :unopened,
  held: HeldLine,
}

type State =
  | unopened
  | opened(io.File)  // Its last lines haven't been shown yet.
  | piped(Pipe)
  | done

pub fn Source.new(take label: Label, take path: Path?) -> Source {
  Source { label, path, held: HeldLine() }
}

pub fn Source.is_done(self) -> Bool { @state is :done }

// Does the next piece of work. A problem with the input is reported, so only lost output fails.
pub fn Source.take_turn(edit self, edit session: Session) {
  @advance(edit session) catch io.Error(e) {
    session.printer.notify(@label, "{e.reason}")
    session.has_failed = true
    @state = :done
  }
}

fn Source.advance(edit self, edit session: Session) {
  @state = match replace(edit @state, :done) {
    :unopened => @open(session.count)
    :opened(file) => @show_opening(file, edit session)
    :piped(pipe) => @read_pipe(pipe, edit session.printer)
    :done => :done
  }
}

fn Source.open(self, count: LineCount) -> State {
  opened = if @path is some(path) { io.open(path) } else { io.open_stdin() }
  file = take opened else return :piped(Pipe(io.stdin(), count, chunk_size))
  if opening.can_read_backward(file) { return :opened(file) }
  :piped(Pipe(file.into_reader(), count, chunk_size))
}

fn Source.show_opening(edit self, take file: io.File, edit session: Session) -> State {
  size = file.size()
  last_byte = file.read_exact(max(size - 1, 0), min(size, 1)) else fail file.error(:changed)
  if lines.finished_among(session.count, lines.ends_mid_line(last_byte)) is some(finished) {
    chain = opening.read_backward(file, size, finished, chunk_size) else fail file.error(:changed)
    chain.drain(finished, piece => @pass_on(piece, edit session.printer))
  }

  session.printer.show(@label, @held.release())
  :done
}

fn Source.read_pipe(edit self, take pipe: Pipe, edit printer: Printer) -> State {
  pipe.read_to_end()
  pipe.drain(piece => @pass_on(piece, edit printer))
  printer.show(@label, @held.release())
  :done
}

// Shows the lines that these bytes finish, and holds the rest.
fn Source.pass_on(edit self, fresh: [u8], edit printer: Printer) {
  finished = @held.add(fresh)
  if not finished.is_empty() { printer.show(@label, finished) }
}
