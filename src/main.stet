// Prints the last lines of logs, and then follows them.
import cli
import io
import sockets
import tasks
import ./command_line { Command }
import ./inputs
import ./output { Printer }
import ./readers
import ./source { Session, Source }
import ./tail { Activity }

const poll_interval = 100ms
const pipes_head_start = 25ms
const stop_grace = 1s  // After this long, a signal ends the program wherever it is.

// How much of the grace may go on more reading. The rest is left for printing.
const time_for_pipes = 500ms
const time_for_long_lines = 250ms

fn show_in_order(edit sources: [Source], edit session: Session) {
  for at in 0..sources.size {
    while not sources[at].is_done() {
      _ = sources[at].take_turn(edit session)

      // Signals are caught only during a long search, which has to say that it was stopped.
      if sources[at].is_being_searched() {
        was_stopped = follow_until_signal(edit sources[at..at + 1], edit session)
        if was_stopped { return }
      }
    }
  }
}

// A signal is only noticed at a wait, which a turn may not have.
fn must_stop() -> Bool { not tasks.yield_now() }

// Gives each source a turn. A cancel ends the round early, but waits for the turn, or it could drop
// lines that have been read.
fn take_round(edit sources: [Source], edit session: Session) -> Activity {
  // One source that's behind makes the round busy, wherever it is on the command line.
  claim if succeeds {
    Source.take_turn.calls.size == sources.size or must_stop returned true
  }

  claim if succeeds { (result is :busy) == Source.take_turn returned :busy }

  var activity = Activity.idle
  for edit source in sources {
    if must_stop() { break }
    if tasks.uncanceled(forever, () => source.take_turn(edit session)) is :busy { activity = :busy }
  }

  activity
}

fn take_rounds(edit sources: [Source], edit session: Session) {
  // The first round only opens the inputs. A cancel waits for it, so that none is passed over.
  var activity = tasks.uncanceled(forever, () => take_round(edit sources, edit session))
  readers.lend_pipes(edit sources)
  readers.wait_for_all(pipes_head_start)  // Those that end at once keep their places in the order.
  while not must_stop() and not sources.all(source => source.is_done()) {
    if activity is :idle { readers.wait_for_one(poll_interval) } else { readers.give_way() }
    readers.return_finished(edit sources)
    activity = take_round(edit sources, edit session)
    readers.lend_pipes(edit sources)
  }
}

// Runs until it's canceled or all the sources are done, which a followed file never is.
fn follow(edit sources: [Source], edit session: Session) {
  tasks.cancel_when(() => take_rounds(edit sources, edit session), readers.run)
  readers.return_all(edit sources)
  if tasks.is_canceled() { as_cleanup(() => stop(edit sources, edit session)) }
}

fn stop(edit sources: [Source], edit session: Session) {
  began = Clock.monotonic()
  tasks.each(edit sources, (_, source) => source.finish_pipe(until: began + time_for_pipes))

  // They stop in turns, so that a line with a long way to go costs no other input its own.
  while not sources.all(source => source.is_done()) {
    is_last_turn = Clock.monotonic() - began >= time_for_long_lines
    for edit source in sources { source.stop(edit session, is_last_turn) }
  }

  session.printer.end_line()
}

// Returns whether a signal came, by which the program will then end.
fn follow_until_signal(edit sources: [Source], edit session: Session) -> Bool {
  (_, received) =
    sockets.until_signal([:int, :term], stop_grace, () => follow(edit sources, edit session))
  if received is some(signal) { Signals.exit_with_signal(signal) }
  received is not none
}

// Returns the exit code.
fn run(command: Command) -> u8 {
  claim never uses files except [files.read]
  claim never uses Stdout except [Printer.show, Printer.end_line]

  printer = Printer(has_headers: command.inputs.size > 1)
  var session = Session(command.count, command.follows, printer, command.picking)
  var sources = inputs.sources_for(command.inputs, command.is_tagged)
  if command.follows {
    _ = follow_until_signal(edit sources, edit session)
  } else {
    show_in_order(edit sources, edit session)
  }

  if session.has_failed { 1 } else { 0 }
}

fn main() -> u8 {
  command = command_line.read() catch e { return cli.report(e) }
  run(command) catch lost {
    if lost.cause.reason is :closed { return 141 }  // The reader has had enough, as with `| head`.
    io.report(3, "logtail: the output is incomplete: {lost.cause}")
  }
}
