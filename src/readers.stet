// Reads each pipe in a task of its own, so that nothing waits for one that's quiet. A pipe prints
// nothing until it ends, so its source lends it out until then.
import system { FsError }
import tasks
import ./pipe { Pipe }

const pipes_share = 1ms  // This is about as long as a busy file's turn.

const was_lent = tasks.Notify.new()
const was_returned = tasks.Notify.new()

pub data Loan {
  position: Size,  // of the source that it belongs to
  pipe: Pipe,
  failure: FsError? = none,
}

pub shared port Readers = Loans {
  lend,
  has_waiting,
  next,
  note_flow,
  were_flowing,
  give_back,
  has_returned,
  are_all_back,
  take_back,
  take_all,
}

default Readers = Loans {}

type Loans {
  waiting: Deque<Loan> = Deque(),  // for a task
  being_read: Size = 0,
  returned: List<Loan> = [],
  has_flowed: Bool = false,
}

fn Loans.lend(edit self, take loan: Loan) {
  @waiting.push_back(loan)
  was_lent.wake_all()
}

fn Loans.has_waiting(self) -> Bool { not @waiting.is_empty() }

fn Loans.next(edit self) -> Loan? {
  loan = try @waiting.pop_front()
  @being_read += 1
  loan
}

fn Loans.note_flow(edit self) { @has_flowed = true }

// Whether a pipe has sent as much as it can hold since this was last asked.
fn Loans.were_flowing(edit self) -> Bool { replace(edit @has_flowed, false) }

fn Loans.give_back(edit self, take loan: Loan) {
  @being_read -= 1
  @returned.push(loan)
  was_returned.wake_all()
}

fn Loans.has_returned(self) -> Bool { not @returned.is_empty() }

fn Loans.are_all_back(self) -> Bool { @waiting.is_empty() and @being_read == 0 }

fn Loans.take_back(edit self) -> List<Loan> { replace(edit @returned, []) }

// Once `run` has ended, this also takes those that it never got to.
fn Loans.take_all(edit self) -> List<Loan> {
  require @being_read == 0

  while @waiting.pop_front() is some(loan) { @returned.push(loan) }
  @take_back()
}

// Reads the pipes that are lent, until it's canceled. Each is given back when it ends or fails, or
// at the cancel. A `tasks.workers` would carry on after a panic, with that pipe lost.
pub fn run() {
  if not was_lent.wait_until(() => Readers.has_waiting()) { return }
  var next = Readers.next()
  _ = tasks.all(() => if next.take() is some(loan) { read(loan) }, run)
}

fn read(take loan: Loan) {
  _ = loan.pipe.read_to_end(() => Readers.note_flow()) catch e {
    loan.failure = e.reason
    false
  }

  Readers.give_back(loan)
}

pub fn wait_for_one(time: Duration) {
  _ = was_returned.wait_until(time, () => Readers.has_returned())
}

pub fn wait_for_all(time: Duration) {
  _ = was_returned.wait_until(time, () => Readers.are_all_back())
}

// Lets the pipes be read between two busy rounds. A mere yield would give each just what it holds,
// and slow its writer to a crawl, so it sleeps a little if any is flowing.
pub fn give_way() {
  _ = tasks.sleep(if Readers.were_flowing() { pipes_share } else { 0s })
}
