// Catches SIGINT and SIGTERM, and shares out the second in which all that's held back is shown.
import sockets
import tasks
import ./source { Session, Source }
import ./tail { Stopping }

const grace = 1s  // After this long, a signal ends the program wherever it is.

// How much of the grace may go on more reading. The rest is left for printing.
const time_for_pipes = 500ms
const time_for_long_lines = 250ms

// Runs `work`, and returns whether a signal came, by which the program will then end.
pub fn cancel_at_signal<E>(work: fn() fails E) -> Bool {
  (_, received) = sockets.until_signal([:int, :term], grace, work)
  if received is some(signal) { Signals.exit_with_signal(signal) }
  received is not none
}

// Shows all that the sources are holding back. None may have lent out its pipe.
pub fn stop_all(edit sources: [Source], edit session: Session) {
  began = Clock.monotonic()
  tasks.each(edit sources, (_, source) => source.finish_pipe(until: began + time_for_pipes))

  // They stop in turns, so that a line with a long way to go costs no other input its own.
  var progress = Stopping.needs_turn
  while progress is :needs_turn {
    is_out_of_time = Clock.monotonic() - began >= time_for_long_lines
    progress = :stopped
    for edit source in sources {
      if source.stop(edit session, is_out_of_time) is :needs_turn { progress = :needs_turn }
    }
  }

  session.printer.end_line()
}
