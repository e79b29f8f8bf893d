// Passes on one file's picked lines, with the lines around them.
import ./lines { LineCount }

// How many lines are shown on each side of a picked one.
pub data Reach { before: LineCount = 0, after: LineCount = 0 }

pub spec data Line { bytes: List<u8>, is_picked: Bool }

// What has to be shown of these lines: each that's within reach of a picked one, once and in order.
pub spec fn Reach.excerpt(self, lines: [Line]) -> List<List<u8>> {
  @excerpt_up_to(lines, lines.size)
}

// What the excerpt gains when more lines come.
pub spec fn Reach.due_for(self, lines: [Line], more: [Line]) -> List<List<u8>> {
  whole = @excerpt(lines + more)
  whole.slice(@excerpt(lines).size, whole.size) else []
}

spec fn Reach.excerpt_up_to(self, lines: [Line], end: Int) -> List<List<u8>> {
  line = lines.get(end - 1) else return []
  earlier = @excerpt_up_to(lines, end - 1)
  if not @shows(lines, end - 1) { return earlier }
  earlier + @separator_before(lines, end - 1) + [line.bytes]
}

spec fn Reach.shows(self, lines: [Line], at: Int) -> Bool {
  any pick in 0..lines.size {
    lines[pick].is_picked and pick - @before <= at <= pick + @after
  }
}

spec fn Reach.separator_before(self, lines: [Line], at: Int) -> List<List<u8>> {
  follows_gap = not @shows(lines, at - 1) and any earlier in 0..at { @shows(lines, earlier) }
  separator_if(follows_gap and (@before > 0 or @after > 0))
}

spec fn separator_if(is_due: Bool) -> List<List<u8>> {
  if is_due { ["--\n".bytes] } else { [] }
}

pub type Context {
  pub readonly reach: Reach,
  pub readonly has_shown: Bool = false,
  pub readonly owed: LineCount = 0,    // how many more lines the last picked one brings
  waiting: Deque<List<u8>> = Deque(),  // those that the next picked line would bring
  has_gap: Bool = false,               // A line before those was left out for good.
  pub readonly seen: ProofOnly<List<Line>> = proof_only([]),
}
  // Of the lines that are left out, it keeps just those that may yet be context.
  claim @waiting.size <= @reach.before
  claim @waiting.items() == bytes_of(@seen[@reach.first_waiting(@seen)..])
  claim @has_gap == (@reach.first_waiting(@seen) > @reach.shown_end(@seen))
  claim @has_shown == (last_pick(@seen) >= 0)
  claim @owed == @reach.owed_after(@seen)

pub spec fn Context.shown(self) -> List<List<u8>> { @reach.excerpt(@seen) }

pub fn Context.new(reach: Reach) -> Context {
  claim result.reach == reach and result.seen == []

  Context { reach }
}

// Goes on from an opening, which has `trailing` lines after its last picked one, or in all if it
// has none. `newest` are the last of those, as many as a picked line would bring.
pub fn Context.after_opening(
  reach: Reach,
  has_picked: Bool,
  trailing: Size,
  take newest: List<List<u8>>,
) -> Context {
  proved require newest.size == min(trailing, reach.before)
  claim result.reach == reach

  brought = if has_picked { reach.after } else { 0 }
  left_out = max(trailing - brought, 0)
  spec seen = outline(has_picked, trailing, newest)
  newest.remove_range(0, max(newest.size - left_out, 0))  // The opening has shown those.
  Context {
    reach,
    has_shown: has_picked,
    owed: max(brought - trailing, 0),
    waiting: Deque.of(newest),
    has_gap: left_out > reach.before,
    seen: proof_only(seen),
  }
}

// Takes in the next line, and adds the lines that are now due to `shown`.
pub fn Context.add(edit self, line: [u8], is_picked: Bool, edit shown: List<List<u8>>) {
  claim @reach == old @reach and @seen == old @seen + [Line { bytes: line, is_picked }]
  claim shown.size >= old shown.size and shown[..old shown.size] == old shown
  claim @shown() == (old self).shown() + shown[old shown.size..]
  claim shown == old shown or shown.last() == line

  proof one_more_line(@reach, @seen, Line { bytes: line, is_picked })
  if is_picked {
    if @has_gap and @has_shown and @reach != Reach {} { shown.push(copy "--\n".bytes) }
    shown.append(replace(edit @waiting, Deque()).into_list())
    shown.push(line)
    (@has_shown, @has_gap, @owed) = (true, false, @reach.after)
  } else if @owed > 0 {
    shown.push(line)
    @owed -= 1
  } else if @waiting.size < @reach.before {
    @waiting.push_back(line)
  } else {
    @has_gap = true
    if @waiting.pop_front() is not none { @waiting.push_back(line) }
  }

  @seen = proof_only(@seen + [Line { bytes: line, is_picked }])
}

spec fn bytes_of(lines: [Line]) -> List<List<u8>> { lines.map(line => line.bytes) }

// For proofs, the lines of an opening from its last picked one on. Only the bytes of the newest
// are known, since no other can be shown any more.
spec fn outline(has_picked: Bool, trailing: Int, newest: [List<u8>]) -> List<Line> {
  decreases max(trailing, 0)
  claim result.size == Int(has_picked) + max(trailing, 0)
  claim last_pick(result) == Int(has_picked) - 1
  claim if newest.size <= trailing { bytes_of(result[result.size - newest.size..]) == newest }

  if trailing <= 0 {
    return if has_picked { [Line { bytes: [], is_picked: true }] } else { [] }
  }

  outline(has_picked, trailing - 1, newest[..max(newest.size - 1, 0)])
    + [Line { bytes: newest.last() else [], is_picked: false }]
}

// It's -1 if no line is picked.
spec fn last_pick(lines: [Line]) -> Int {
  claim -1 <= result < lines.size and (result == -1 or lines[result].is_picked)
  claim every at in result + 1..lines.size { not lines[at].is_picked }

  last = lines.last() else return -1
  if last.is_picked { lines.size - 1 } else { last_pick(lines[..lines.size - 1]) }
}

// Where the last shown line ends.
spec fn Reach.shown_end(self, lines: [Line]) -> Int {
  if last_pick(lines) < 0 { 0 } else { min(last_pick(lines) + 1 + @after, lines.size) }
}

spec fn Reach.owed_after(self, lines: [Line]) -> Int {
  if last_pick(lines) < 0 { 0 } else { max(last_pick(lines) + 1 + @after - lines.size, 0) }
}

spec fn Reach.first_waiting(self, lines: [Line]) -> Int {
  max(@shown_end(lines), lines.size - @before)
}

pub proof fn due_of_join(reach: Reach, lines: [Line], front: [Line], back: [Line]) {
  claim reach.due_for(lines, front + back)
    == reach.due_for(lines, front) + reach.due_for(lines + front, back)

  excerpt_grows(reach, lines, front)
}

// New lines only ever add to the end of the excerpt.
pub proof fn excerpt_grows(reach: Reach, lines: [Line], more: [Line]) {
  claim reach.excerpt(lines + more) == reach.excerpt(lines) + reach.due_for(lines, more)

  if more.last() is some(last) {
    earlier = more[..more.size - 1]
    excerpt_grows(reach, lines, earlier)
    one_more_line(reach, lines + earlier, last)
  }
}

proof fn one_more_line(reach: Reach, lines: [Line], line: Line) {
  spec first = reach.first_waiting(lines)
  spec is_separated = first > reach.shown_end(lines) and last_pick(lines) >= 0 and reach != Reach {}
  spec separator = separator_if(is_separated)
  claim reach.excerpt(lines + [line])
    == if line.is_picked {
      reach.excerpt(lines) + separator + bytes_of(lines[first..]) + [line.bytes]
    } else if reach.owed_after(lines) > 0 {
      reach.excerpt(lines) + [line.bytes]
    } else {
      reach.excerpt(lines)
    }

  longer = lines + [line]
  if line.is_picked {
    same_start(reach, lines, line, first)
    none_shown(reach, lines, first, lines.size)
    all_shown(reach, longer, first, longer.size)
    prove if last_pick(lines) >= 0 { reach.shows(longer, last_pick(lines)) }
  }
}

proof fn same_start(reach: Reach, lines: [Line], line: Line, end: Int) {
  require 0 <= end <= lines.size
  require every at in 0..end { reach.shows(lines + [line], at) == reach.shows(lines, at) }
  claim reach.excerpt_up_to(lines + [line], end) == reach.excerpt_up_to(lines, end)

  if end > 0 { same_start(reach, lines, line, end - 1) }
}

proof fn none_shown(reach: Reach, lines: [Line], start: Int, end: Int) {
  require 0 <= start <= end <= lines.size
  require every at in start..end { not reach.shows(lines, at) }
  claim reach.excerpt_up_to(lines, end) == reach.excerpt_up_to(lines, start)

  if end > start { none_shown(reach, lines, start, end - 1) }
}

proof fn all_shown(reach: Reach, lines: [Line], start: Int, end: Int) {
  require 0 <= start < end <= lines.size
  require every at in start..end { reach.shows(lines, at) }
  claim reach.excerpt_up_to(lines, end)
    == reach.excerpt_up_to(lines, start)
      + reach.separator_before(lines, start)
      + bytes_of(lines[start..end])

  if end > start + 1 { all_shown(reach, lines, start, end - 1) }
}

test "capitals are shown with the letters around them" {
  (reach, expected) = each(
    (Reach {}, "CEI"),
    (Reach { before: 1 }, "bCdE--\nhI"),
    (Reach { after: 2 }, "CdEfg--\nIj"),
    (Reach { before: 2, after: 1 }, "abCdEfghIj"),
    (Reach { before: Int.max_value(), after: Int.max_value() }, "abCdEfghIj"),
  )

  var context = Context(reach), shown = List<List<u8>>()
  for letter in "abCdEfghIj".bytes { context.add([letter], letter < 'a', edit shown) }
  expect shown.flatten() == expected.bytes
}
