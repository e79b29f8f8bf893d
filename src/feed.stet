// Carries one input's bytes to the printer, in whole lines.
import ./held { HeldLine }
import ./output { Label, Printer }

pub type Feed { pub readonly label: Label, held: HeldLine }

pub fn Feed.new(take label: Label) -> Feed { Feed { label, held: HeldLine() } }

// Shows the lines that these bytes finish, and holds the rest.
pub fn Feed.add(edit self, fresh: [u8], edit printer: Printer) {
  finished = @held.add(fresh)
  if not finished.is_empty() { printer.show(@label, finished) }
}

// Shows the unfinished line, once nothing can finish it.
pub fn Feed.flush(edit self, edit printer: Printer) {
  unfinished = @held.release()
  if not unfinished.is_empty() { printer.show(@label, unfinished) }
}

// Says why the input starts again, and keeps its old bytes apart from its new ones.
pub fn Feed.restart(edit self, reason: Str, edit printer: Printer) {
  claim if succeeds { @held.bytes.is_empty() }

  @flush(edit printer)
  printer.notify(@label, "{reason}; starting it again")
}
