// Keeps the last picked lines of a pipe, and their context.
import ./chain { Chain, ChunkSize, Drain }
import ./context { Context }
import ./filter { Filter }
import ./held { HeldLine }
import ./lines { LineCount }
import ./picker { Picking }

pub type PipePicker {
  filter: Filter,
  count: LineCount,
  chunk_size: ChunkSize,
  held: HeldLine,
  context: Context,
  chain: Chain,     // the end of what would be shown if there were no count
  total: Size = 0,  // how many lines that is in all, with each `--`

  // For each of the last `count` picked lines, the number among those of the first that it brings.
  starts: Deque<Size> = Deque(),
}
  claim @starts.size <= @count

pub fn PipePicker.new(picking: Picking, count: LineCount, chunk_size: ChunkSize) -> PipePicker {
  PipePicker {
    filter: picking.filter,
    count,
    chunk_size,
    held: HeldLine(),
    context: Context(picking.reach),
    chain: Chain(),
  }
}

// Takes in the pipe's next bytes.
pub fn PipePicker.add(edit self, raw: [u8]) { @judge(@held.add(raw)) }

pub fn PipePicker.is_mid_line(self) -> Bool { not @held.bytes.is_empty() }

// Judges the unfinished line as it stands, and returns the lines to show.
pub fn PipePicker.drain(take self) -> Drain {
  @judge(@held.release())
  finished = lines.finished_among(@lines_wanted(), @chain.ends_mid_line()) else return Drain.empty()
  (take @chain).drain(finished)
}

fn PipePicker.judge(edit self, bytes: [u8]) {
  may_pick = @filter.may_pick_among(bytes)
  var shown = List<List<u8>>(), rest = bytes
  while not rest.is_empty() {
    line = lines.first_line(rest)
    rest = rest[line.size..]
    is_picked = may_pick and @filter.picks(line)
    @context.add(line, is_picked, edit shown)
    if is_picked {
      // The lines before it have no `--` among them, and are fewer only at the start of the input.
      @starts.push_back(max(@total + shown.size - 1 - @context.reach.before, 0))
      if @starts.size > @count { @starts.pop_front() }
    }
  }

  @total += shown.size
  @chain.append(shown.flatten(), @chunk_size)
  @chain.recycle_before(@lines_wanted())
}

fn PipePicker.lines_wanted(self) -> LineCount {
  if @starts.first() is some(start) { @total - start } else { 0 }
}
