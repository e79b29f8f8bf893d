// Carries one input's bytes to the printer, in whole lines.
import io
import ./chain { Drain }
import ./held { HeldLine }
import ./lines { finished_part, unfinished_part }
import ./output { Label, Printer }
import ./padding { unpadded }

pub type Feed { pub readonly label: Label, pub readonly held: HeldLine }

// What has to be printed before the input starts again: its held line, and an end to that line.
pub spec fn Feed.closing_output(self, printer: Printer) -> [u8] {
  is_open = @held.bytes.size > 0 or printer.is_mid_line
  printer.output_for(@label, @held.bytes) + if is_open { "\n".bytes } else { [] }
}

// How the printer is left after that.
pub spec fn Feed.closed(self, printer: Printer) -> Printer {
  printer.after(@label, @held.bytes).with_line_ended()
}

pub fn Feed.new(take label: Label) -> Feed { Feed { label, held: HeldLine() } }

// Shows an input's name, even if it has no lines, and then its opening lines.
pub fn Feed.open(edit self, take last_lines: Drain, edit printer: Printer) {
  require @held.bytes.is_empty()
  spec opening = (old last_lines).bytes()
  claim @label == old @label
  claim if succeeds {
    io.printed() == (old printer).gap_before(@label) + finished_part(unpadded(opening))
      and @held.bytes == unfinished_part(unpadded(opening))
      and printer == (old printer).showing(@label, false)
  }

  printer.show(@label, [])
  spec var given: [u8] = []
  while last_lines.next() is some(piece) {
    invariant given + last_lines.bytes() == opening and @label == old @label
    invariant io.printed() == (old printer).gap_before(@label) + finished_part(unpadded(given))
    invariant @held.bytes == unfinished_part(unpadded(given))
      and printer == (old printer).showing(@label, false)

    proof padding.parts_of_join(given, piece)
    @add(piece, edit printer)
    spec given = given + piece
  }
}

// Shows the lines that these bytes finish, and holds the rest.
pub fn Feed.add(edit self, fresh: [u8], edit printer: Printer) {
  spec whole_lines = finished_part(unpadded(old @held.bytes + fresh))
  claim @label == old @label and @held.bytes == unfinished_part(unpadded(old @held.bytes + fresh))
  claim if succeeds {
    io.printed() == (old printer).output_for(@label, whole_lines)
      and printer == (old printer).after(@label, whole_lines)
  }

  // It never leaves a line open, for something else to break in two.
  claim if succeeds and printer.is_mid_line { old printer.is_mid_line and io.printed() == [] }

  finished = @held.add(fresh)
  if not finished.is_empty() { printer.show(@label, finished) }
}

// Shows the unfinished line, once nothing can finish it.
pub fn Feed.flush(edit self, edit printer: Printer) {
  claim @label == old @label and @held.bytes.is_empty()
  claim if succeeds {
    io.printed() == (old printer).output_for(@label, old @held.bytes)
      and printer == (old printer).after(@label, old @held.bytes)
  }

  unfinished = @held.release()
  if not unfinished.is_empty() { printer.show(@label, unfinished) }
}

// Says why the input starts again, and keeps its old bytes apart from its new ones.
pub fn Feed.restart(edit self, reason: Str, edit printer: Printer) {
  claim @label == old @label and @held.bytes.is_empty()
  claim if succeeds {
    io.printed() == (old self).closing_output(old printer)
      and printer == (old self).closed(old printer)
      and Log.line.calls.size == 1
  }

  @flush(edit printer)
  printer.notify(@label, "{reason}; starting it again")
}

pub fn Feed.report_cut(self, reason: Str, edit printer: Printer) {
  printer.notify(@label, "{reason}; its last line may be cut short")
}
