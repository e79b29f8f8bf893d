// Gathers a file's last picked lines and their context, as its lines come from last to first.
import ./chain { Chain, Drain }
import ./context { Context, Reach }
import ./lines { LineCount }
import ./picker { Picker, Picking }

pub type BackwardPicker {
  picking: Picking,
  is_followed: Bool,
  wanted: LineCount,            // how many picked lines are still to be found
  context: Context,             // Its reach is reversed, as its lines are.
  shown: Chain,                 // in the file's order
  trailing: Size = 0,           // how many lines come after the last one that was picked
  newest: List<List<u8>> = [],  // those of them that a new picked line would bring, last first
}
  claim @newest.size <= @picking.reach.before

pub fn BackwardPicker.new(
  take picking: Picking,
  count: LineCount,
  is_followed: Bool,
) -> BackwardPicker {
  context = Context(Reach { before: picking.reach.after, after: picking.reach.before })
  BackwardPicker { picking, is_followed, wanted: count, context, shown: Chain() }
}

// Whether no earlier line can ever be shown.
pub fn BackwardPicker.has_enough(self) -> Bool {
  @wanted == 0 and @context.owed == 0 and not @needs_newest()
}

// Takes in the whole lines that come just before those so far.
pub fn BackwardPicker.prepend(edit self, bytes: [u8]) {
  var found = List<List<u8>>(), rest = bytes
  while not rest.is_empty() {
    line = lines.last_line(rest)
    rest = rest[..rest.size - line.size]
    if @is_followed and lines.ends_mid_line(line) {
      found.push(line)  // It's to be held, and judged later.
    } else {
      @judge(line, edit found)
    }
  }

  found.reverse()
  if not found.is_empty() { @shown.prepend(found.flatten()) }
}

// Returns the opening, and a picker for the lines that follow it.
pub fn BackwardPicker.finish(take self) -> (Drain, Picker) {
  @newest.reverse()
  picker = Picker.after_opening(@picking, @context.has_shown, @trailing - @newest.size, @newest)
  ((take @shown).drain_all(), picker)
}

fn BackwardPicker.judge(edit self, line: [u8], edit found: List<List<u8>>) {
  // A line that's too early for the opening is only ever context.
  is_picked = @wanted > 0 and @picking.filter.picks(line)
  if is_picked { @wanted -= 1 }
  @context.add(line, is_picked, edit found)
  if not @context.has_shown { @trailing += 1 }
  if @needs_newest() { @newest.push(line) }
}

fn BackwardPicker.needs_newest(self) -> Bool {
  @is_followed and not @context.has_shown and @newest.size < @picking.reach.before
}
