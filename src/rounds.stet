// Gives the sources their turns: all in rounds when following, and otherwise one after another.
import tasks
import ./readers
import ./source { Session, Source }
import ./stopping
import ./tail { Activity }

const poll_interval = 100ms
const pipes_head_start = 25ms

pub fn show_in_order(edit sources: [Source], edit session: Session) {
  for at in 0..sources.size {
    while not sources[at].is_done() {
      _ = sources[at].take_turn(edit session)

      // Signals are caught only during a long search, which has to say that it was stopped.
      if sources[at].is_being_searched() {
        was_stopped = follow_until_signal(edit sources[at..at + 1], edit session)
        if was_stopped { return }
      }
    }
  }
}

// Returns whether a signal came, by which the program will then end.
pub fn follow_until_signal(edit sources: [Source], edit session: Session) -> Bool {
  stopping.cancel_at_signal(() => follow(edit sources, edit session))
}

// Runs until it's canceled or all the sources are done, which a followed file never is.
fn follow(edit sources: [Source], edit session: Session) {
  tasks.cancel_when(() => take_rounds(edit sources, edit session), readers.run)
  readers.return_all(edit sources)
  if tasks.is_canceled() {
    as_cleanup(() => stopping.stop_all(edit sources, edit session))
  }
}

fn take_rounds(edit sources: [Source], edit session: Session) {
  // The first round only opens the inputs. A cancel waits for it, so that none is passed over.
  var activity = tasks.uncanceled(forever, () => take_round(edit sources, edit session))
  readers.lend_pipes(edit sources)
  readers.wait_for_all(pipes_head_start)  // Those that end at once keep their places in the order.
  while not must_stop() and not sources.all(source => source.is_done()) {
    if activity is :idle { readers.wait_for_one(poll_interval) } else { readers.give_way() }
    readers.return_finished(edit sources)
    activity = take_round(edit sources, edit session)
    readers.lend_pipes(edit sources)
  }
}

// A signal is only noticed at a wait, which a turn may not have.
fn must_stop() -> Bool { not tasks.yield_now() }

// Gives each source a turn. A cancel ends the round early, but waits for the turn, or it could drop
// lines that have been read.
fn take_round(edit sources: [Source], edit session: Session) -> Activity {
  // One source that's behind makes the round busy, wherever it is on the command line.
  claim if succeeds {
    Source.take_turn.calls.size == sources.size or must_stop returned true
  }

  claim if succeeds { (result is :busy) == Source.take_turn returned :busy }

  var activity = Activity.idle
  for edit source in sources {
    if must_stop() { break }
    if tasks.uncanceled(forever, () => source.take_turn(edit session)) is :busy { activity = :busy }
  }

  activity
}
