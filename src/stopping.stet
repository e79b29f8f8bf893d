// Catches SIGINT and SIGTERM, and shares out the second in which all that's held back is shown.
import sockets
import tasks
import ./source { Session, Source }

const grace = 1s  // After this long, a signal ends the program wherever it is.

// How much of the grace may go on more reading. The rest is left for printing.
const time_for_pipes = 500ms
const time_for_long_lines = 250ms

// Runs `work`, and returns whether a signal came, by which the program will then end.
pub fn cancel_at_signal<E>(work: fn() fails E) -> Bool {
  (_, received) = sockets.until_signal([:int, :term], grace, work)
  if received is some(signal) { Signals.exit_with_signal(signal) }
  received is not none
}

// Shows all that the sources are holding back. None may have lent out its pipe.
pub fn stop_all(edit sources: [Source], edit session: Session) {
  began = Clock.monotonic()
  tasks.each(edit sources, (_, source) => source.finish_pipe(until: began + time_for_pipes))

  // They stop in turns, so that a line with a long way to go costs no other input its own.
  while not sources.all(source => source.is_done()) {
    is_last_turn = Clock.monotonic() - began >= time_for_long_lines
    for edit source in sources { source.stop(edit session, is_last_turn) }
  }

  session.printer.end_line()
}
