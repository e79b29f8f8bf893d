// Carries one input's bytes to the printer: first its opening, whose lines have been picked
// already, and then, if it's followed, the whole lines that its picker passes on.
import io
import ./chain { Drain }
import ./held { HeldLine }
import ./lines { finished_part, unfinished_part }
import ./output { Label, Printer }
import ./padding { unpadded }
import ./picker { Picker }

// One followed file's way to the printer.
pub type Feed {
  pub readonly label: Label,
  pub readonly held: HeldLine,
  pub readonly picker: Picker,
}

// What has to be shown for the held line, if it's judged as it stands.
pub spec fn Feed.due_for_held(self) -> [u8] { @picker.history().due_for(@held.bytes) }

// What has to be printed before the input starts again: its held line, and an end to that line.
pub spec fn Feed.closing_output(self, printer: Printer) -> [u8] {
  is_open = printer.after(@label, @due_for_held()).is_mid_line
  printer.output_for(@label, @due_for_held()) + if is_open { "\n".bytes } else { [] }
}

// How the printer is left after that.
pub spec fn Feed.closed(self, printer: Printer) -> Printer {
  printer.after(@label, @due_for_held()).with_line_ended()
}

pub fn Feed.new(take label: Label, take picker: Picker) -> Feed {
  Feed { label, held: HeldLine(), picker }
}

// Returns a feed for the next file with this one's name, which gets none of its context.
pub fn Feed.for_successor(self) -> Feed { Feed(@label, Picker(@picker.picking)) }

// Shows the opening of a file that's to be followed, and returns a feed that holds its unfinished
// line, for `picker` to judge.
pub fn Feed.open(
  take label: Label,
  take last_lines: Drain,
  take picker: Picker,
  edit printer: Printer,
) -> Feed {
  spec opening = unpadded((old last_lines).bytes())
  claim if succeeds {
    io.printed() == (old printer).opening_for(old label, finished_part(opening))
      and printer == (old printer).after_opening(old label, finished_part(opening))
      and result.held.bytes == unfinished_part(opening)
      and result.label == old label
      and result.picker == old picker
  }

  held = show_finished_lines(label, last_lines, edit printer)
  Feed { label, held, picker }
}

// Shows the opening of an input that isn't followed, with its unfinished line.
pub fn show_whole_opening(label: Label, take last_lines: Drain, edit printer: Printer) {
  spec opening = unpadded((old last_lines).bytes())
  claim if succeeds { io.printed() == (old printer).opening_for(label, opening) } by {
    output.output_of_join(old printer, label, finished_part(opening), unfinished_part(opening))
  }

  held = show_finished_lines(label, last_lines, edit printer)
  if not held.bytes.is_empty() { printer.show(label, held.bytes) }
}

// Shows any header and an opening's finished lines, and returns its unfinished one.
fn show_finished_lines(label: Label, take last_lines: Drain, edit printer: Printer) -> HeldLine {
  spec opening = (old last_lines).bytes()
  claim if succeeds {
    io.printed() == (old printer).opening_for(label, finished_part(unpadded(opening)))
      and result.bytes == unfinished_part(unpadded(opening))
      and printer == (old printer).after_opening(label, finished_part(unpadded(opening)))
  }

  printer.begin_opening(label)
  var held = HeldLine()
  spec var given: [u8] = []
  while last_lines.next() is some(piece) {
    invariant given + last_lines.bytes() == opening
    invariant io.printed() == (old printer).opening_for(label, finished_part(unpadded(given)))
    invariant held.bytes == unfinished_part(unpadded(given))
      and printer == (old printer).after_opening(label, finished_part(unpadded(given)))

    spec shown = finished_part(unpadded(given))
    proof padding.parts_of_join(given, piece)
    fresh = held.add(piece)
    proof output.output_of_join(old printer, label, shown, fresh)
    prove finished_part(unpadded(given + piece)) == shown + fresh
    spec added = printer.output_for(label, fresh)
    if not fresh.is_empty() { printer.show(label, fresh) }
    prove io.printed() == (old printer).opening_for(label, shown) + added
    spec given = given + piece
  }

  held
}

// Shows the lines that these bytes finish, and holds the rest.
pub fn Feed.add(edit self, fresh: [u8], edit printer: Printer) {
  spec whole_lines = finished_part(unpadded(old @held.bytes + fresh))
  spec due = (old @picker).history().due_for(whole_lines)
  claim @label == old @label and @held.bytes == unfinished_part(unpadded(old @held.bytes + fresh))
  claim @picker.history() == (old @picker).history().after(whole_lines)
  claim if succeeds {
    io.printed() == (old printer).output_for(@label, due)
      and printer == (old printer).after(@label, due)
  }

  // It never leaves a line open, for something else to break in two.
  claim not lines.is_unfinished(due)
  claim if succeeds and printer.is_mid_line { old printer.is_mid_line and io.printed() == [] }

  shown = @picker.pick(@held.add(fresh))
  if not shown.is_empty() { printer.show(@label, shown) }
}

// Judges and shows the unfinished line, once nothing can finish it.
pub fn Feed.flush(edit self, edit printer: Printer) {
  claim @label == old @label and @held.bytes.is_empty()
  claim @picker.history() == (old @picker).history().after(old @held.bytes)
  claim if succeeds {
    io.printed() == (old printer).output_for(@label, (old self).due_for_held())
      and printer == (old printer).after(@label, (old self).due_for_held())
  }

  shown = @picker.pick(@held.release())
  if not shown.is_empty() { printer.show(@label, shown) }
}

// Says why the input starts again, and keeps its old bytes apart from its new ones.
pub fn Feed.restart(edit self, reason: Str, edit printer: Printer) {
  claim @label == old @label and @held.bytes.is_empty()
  claim if succeeds {
    io.printed() == (old self).closing_output(old printer)
      and printer == (old self).closed(old printer)
      and Log.line.calls.size == 1
      and @picker.history() == (old @picker).history().cleared()
  }

  @flush(edit printer)
  @picker = Picker(@picker.picking)
  printer.report_restart(@label, reason)
}
