// Picks from one file's lines as they come.
import ./context { Context, Line, Reach, due_of_join }
import ./filter { Filter }
import ./lines { is_unfinished }

// Which lines the operator wants to see.
pub data Picking { filter: Filter, reach: Reach }

pub fn Picking.all() -> Picking {
  claim result.is_plain()

  Picking { filter: Filter([], [], false), reach: Reach {} }
}

// Whether it changes nothing, so that no line has to be judged. If all are picked, so are those
// after them.
pub fn Picking.is_plain(self) -> Bool { @filter.picks_all() and @reach.before == 0 }

// The lines that a Picker has judged, for proofs.
pub spec data History { picking: Picking, seen: List<Line> }

// The history once these whole lines have come, and what has to be shown when they do.
pub spec fn History.after(self, bytes: [u8]) -> History {
  if @picking.is_plain() { return self }
  History { ..self, seen: @seen + judged(@picking.filter, bytes) }
}

pub spec fn History.due_for(self, bytes: [u8]) -> [u8] {
  claim if bytes.size == 0 { result == [] }

  if @picking.is_plain() { return bytes }
  @picking.reach.due_for(@seen, judged(@picking.filter, bytes)).flat_map(line => line)
}

pub spec fn History.cleared(self) -> History { History { ..self, seen: [] } }

spec fn judged(filter: Filter, bytes: [u8]) -> List<Line> {
  if bytes.size == 0 { return [] }
  size = lines.first_line_size(bytes)
  [Line { bytes: bytes[..size], is_picked: filter.has_to_pick(bytes[..size]) }]
    + judged(filter, bytes[size..])
}

pub type Picker { pub readonly picking: Picking, context: Context }
  claim @context.reach == @picking.reach

pub spec fn Picker.history(self) -> History { History { picking: @picking, seen: @context.seen } }

pub fn Picker.new(take picking: Picking) -> Picker {
  claim result.history() == History { picking: old picking, seen: [] }

  Picker { context: Context(picking.reach), picking }
}

// Goes on from the lines that this context has seen.
pub fn Picker.with_context(take picking: Picking, take context: Context) -> Picker {
  proved require context.reach == picking.reach

  Picker { picking, context }
}

// Takes in the file's next whole lines, and returns those that are now due.
pub fn Picker.pick(edit self, take bytes: List<u8>) -> List<u8> {
  claim @history() == (old self).history().after(old bytes)
  claim result == (old self).history().due_for(old bytes)
  claim is_unfinished(old bytes) or not is_unfinished(result)

  if @picking.is_plain() { return bytes }
  var shown = List<List<u8>>(), rest = bytes[..]
  while not rest.is_empty() {
    invariant @picking == old @picking and @context.reach == @picking.reach
    invariant @context.seen + judged(@picking.filter, rest)
      == old @context.seen + judged(@picking.filter, bytes)
    invariant @context.shown() == (old @context).shown() + shown
    invariant is_unfinished(bytes) or not is_unfinished(rest)
    invariant if not is_unfinished(bytes) and shown.last() is some(last) { last.last() == '\n' }

    line = lines.first_line(rest)
    @context.add(line, @picking.filter.picks(line), edit shown)
    rest = rest[line.size..]
  }

  shown.flatten()
}

// It makes no difference how many lines come at a time.
pub proof fn picks_of_join(history: History, front: [u8], back: [u8]) {
  require not is_unfinished(front)
  claim history.after(front + back) == history.after(front).after(back)
  claim history.due_for(front + back) == history.due_for(front) + history.after(front).due_for(back)

  filter = history.picking.filter
  judged_of_join(filter, front, back)
  due_of_join(history.picking.reach, history.seen, judged(filter, front), judged(filter, back))
}

proof fn judged_of_join(filter: Filter, front: [u8], back: [u8]) {
  require not is_unfinished(front)
  claim judged(filter, front + back) == judged(filter, front) + judged(filter, back)

  if front.size > 0 {
    size = lines.first_line_size(front)
    judged_of_join(filter, front[size..], back)
  }
}
