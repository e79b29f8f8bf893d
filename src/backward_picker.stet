// Gathers a file's last picked lines and their context, as its lines come from last to first.
import ./chain { Chain, Drain }
import ./context { Context, Reach }
import ./lines { LineCount }
import ./picker { Picker, Picking }

pub type BackwardPicker {
  picking: Picking,
  follows: Bool,
  wanted: LineCount,            // how many picked lines are still to be found
  context: Context,             // Its reach is reversed, as its lines are.
  shown: Chain,                 // in the file's order
  trailing: Size = 0,           // how many lines come after the last one that was picked
  newest: List<List<u8>> = [],  // those of them that a new picked line would bring, last first
}
  claim @newest.size == if @follows { min(@trailing, @picking.reach.before) } else { 0 }

pub fn BackwardPicker.new(
  take picking: Picking,
  count: LineCount,
  follows: Bool,
) -> BackwardPicker {
  context = Context(Reach { before: picking.reach.after, after: picking.reach.before })
  BackwardPicker { picking, follows, wanted: count, context, shown: Chain() }
}

// Whether no earlier line can ever be shown.
pub fn BackwardPicker.has_enough(self) -> Bool {
  @wanted == 0 and @context.owed == 0 and not @needs_newest()
}

// Takes in the whole lines that come just before those so far.
pub fn BackwardPicker.prepend(edit self, bytes: [u8]) {
  may_pick = @picking.filter.may_pick_among(bytes)
  var found = List<List<u8>>(), rest = bytes
  if not may_pick { rest = bytes[..@pass_over(bytes)] }
  while not rest.is_empty() {
    line = lines.last_line(rest)
    rest = rest[..rest.size - line.size]
    if @follows and lines.ends_mid_line(line) {
      found.push(line)  // It's to be held, and judged later.
    } else {
      // A line that's too early for the opening is only ever context.
      @add(line, may_pick and @wanted > 0 and @picking.filter.picks(line), edit found)
    }
  }

  found.reverse()
  if not found.is_empty() { @shown.prepend(found.flatten()) }
}

// Returns the opening, and a picker for the lines after it if the file is to be followed.
pub fn BackwardPicker.finish(take self) -> (Drain, Picker?) {
  claim (result.1 is not none) == old @follows

  last_lines = (take @shown).drain_all()
  if not @follows { return (last_lines, none) }
  @newest.reverse()
  context = Context.after_opening(@picking.reach, @context.has_shown, @trailing, take @newest)
  (last_lines, Picker.with_context(take @picking, context))
}

// Counts off the last of these unpicked lines, if they can't be context. Returns the size of the
// rest.
fn BackwardPicker.pass_over(edit self, bytes: [u8]) -> Size {
  if @context.owed > 0 or @needs_newest() or lines.ends_mid_line(bytes) { return bytes.size }

  // It leaves those that an earlier picked line would bring, and one more to mark the gap.
  var size: Size = 0, left = 0
  while size < bytes.size and left <= @picking.reach.after {
    size += lines.first_line(bytes[size..]).size
    left += 1
  }

  if not @context.has_shown { @trailing += lines.count_newlines(bytes[size..]) }
  size
}

fn BackwardPicker.add(edit self, line: [u8], is_picked: Bool, edit found: List<List<u8>>) {
  if is_picked { @wanted -= 1 }
  @context.add(line, is_picked, edit found)
  if @needs_newest() { @newest.push(line) }
  if not @context.has_shown { @trailing += 1 }
}

fn BackwardPicker.needs_newest(self) -> Bool {
  @follows and not @context.has_shown and @newest.size < @picking.reach.before
}
