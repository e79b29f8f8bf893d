// Reads each pipe in a task of its own, so that nothing waits for one that's quiet. A pipe prints
// nothing until it ends, so it can leave its source until then. This is its whole trip:
// 1. `lend_pipes` takes it from its source, whose turns then do nothing, and queues it.
// 2. `run` gives it a task, which reads it until it ends or fails, or until a signal comes.
// 3. `return_finished` or `return_all` gives it back to its source, which shows or reports it.
import tasks
import ./pipe { Pipe }
import ./source { Source }

const pipes_share = 1ms  // This is about as long as a busy file's turn.

const was_lent = tasks.Notify.new()
const was_finished = tasks.Notify.new()

data Loan {
  position: Size,  // of the source that it belongs to
  pipe: Pipe,
}

// What the rounds' task shares with the pipes' tasks.
shared port Readers = Loans {
  add,
  has_waiting,
  begin_reading,
  note_flow,
  were_flowing,
  finish_reading,
  has_finished,
  have_all_finished,
  remove_finished,
  remove_all,
}

default Readers = Loans {}

type Loans {
  waiting: Deque<Loan> = Deque(),  // for a task
  being_read: Size = 0,
  finished: List<Loan> = [],
  has_flowed: Bool = false,
}

pub fn lend_pipes(edit sources: [Source]) {
  for position in 0..sources.size {
    if sources[position].lend_pipe() is some(pipe) { Readers.add(Loan { position, pipe }) }
  }
}

// Starts a task for each pipe that's lent, until it's canceled.
//
// Each call waits for one pipe and reads it, while `tasks.all` runs the next call in a new task, to
// wait for the next pipe. That's how each pipe gets its task, and how a cancel reaches them all. A
// `tasks.workers` would carry on after a panic, with that pipe lost.
pub fn run() {
  if not was_lent.wait_until(() => Readers.has_waiting()) { return }
  var next = Readers.begin_reading()
  _ = tasks.all(() => if next.take() is some(loan) { read(loan) }, run)
}

fn read(take loan: Loan) {
  _ = loan.pipe.read_all_batches(() => Readers.note_flow()) catch e {
    loan.pipe.failure = e.reason
    false
  }

  Readers.finish_reading(loan)
}

// Gives back the pipes that have ended or failed.
pub fn return_finished(edit sources: [Source]) {
  return_to(edit sources, Readers.remove_finished())
}

// Once `run` has ended, gives back every pipe, even one that it never got to.
pub fn return_all(edit sources: [Source]) { return_to(edit sources, Readers.remove_all()) }

fn return_to(edit sources: [Source], take loans: List<Loan>) {
  for loan in take loans { sources[loan.position].receive_pipe(take loan.pipe) }
}

pub fn wait_for_one(time: Duration) {
  _ = was_finished.wait_until(time, () => Readers.has_finished())
}

pub fn wait_for_all(time: Duration) {
  _ = was_finished.wait_until(time, () => Readers.have_all_finished())
}

// Lets the pipes be read between two busy rounds. A mere yield would give each just what it holds,
// and slow its writer to a crawl, so it sleeps a little if any is flowing.
pub fn give_way() {
  _ = tasks.sleep(if Readers.were_flowing() { pipes_share } else { 0s })
}

fn Loans.add(edit self, take loan: Loan) {
  @waiting.push_back(loan)
  was_lent.wake_all()
}

fn Loans.has_waiting(self) -> Bool { not @waiting.is_empty() }

fn Loans.begin_reading(edit self) -> Loan? {
  loan = try @waiting.pop_front()
  @being_read += 1
  loan
}

fn Loans.note_flow(edit self) { @has_flowed = true }

// Whether a pipe has sent as much as it can hold since this was last asked.
fn Loans.were_flowing(edit self) -> Bool { replace(edit @has_flowed, false) }

fn Loans.finish_reading(edit self, take loan: Loan) {
  @being_read -= 1
  @finished.push(loan)
  was_finished.wake_all()
}

fn Loans.has_finished(self) -> Bool { not @finished.is_empty() }

fn Loans.have_all_finished(self) -> Bool { @waiting.is_empty() and @being_read == 0 }

fn Loans.remove_finished(edit self) -> List<Loan> { replace(edit @finished, []) }

fn Loans.remove_all(edit self) -> List<Loan> {
  require @being_read == 0

  while @waiting.pop_front() is some(loan) { @finished.push(loan) }
  @remove_finished()
}
