// Finds the last lines of a file by reading it backward.
import io
import ./backward_picker { BackwardPicker }
import ./bookmark { Bookmark, Change }
import ./chain { Chain, ChunkSize, Drain }
import ./lines { LineCount, last_finished }
import ./padding { unpadded }
import ./picker { Picker, Picking }

// A log that's emptied and filled again within a tick of the disk's clock keeps its Stat, so one
// read that disagrees with the size isn't enough to give up following it.
const size_checks = 8

// A search gives way to the other inputs after this many reads.
const reads_per_turn = 32

// Whether this is a regular file whose size is where it ends. Those in /proc and /sys aren't.
pub fn can_read_backward(file: io.File) -> Bool {
  before = file.stat()
  if before.kind is not :file { return false }

  at = max(before.size - 1, 0)
  var last_byte = [u8(0)]
  for _ in 0..size_checks {
    // Some files in /sys refuse a read past their real end.
    found = file.read_at(at, edit last_byte) catch io.Error { reason: :denied, .. } { return false }

    // A log that's being written may not match its size either, but then its Stat has changed.
    if found == min(before.size, 1) or file.stat() != before { return true }
  }

  false
}

// The lines to show, and where and how to go on from them.
pub data Opening {
  last_lines: Drain,
  end: Bookmark,
  picker: Picker?,  // none if the file isn't to be followed
}

// What a file with these lines has to open with.
pub spec fn opening_of(contents: [u8], count: Int, follows: Bool) -> [u8] {
  if follows { last_finished(contents, count) } else { lines.last_lines(contents, count) }
}

// Links chunks from a file's end toward its start, until they hold the last `count` lines. An
// unfinished line counts as one of them unless the file is to be followed, which holds it.
pub type Search {
  pub readonly count: LineCount,
  pub readonly follows: Bool,
  chunk_size: ChunkSize,
  end: Bookmark,
  at: Size,  // how far back it has read
  // Those at `at` are only counted, until the byte before them says what they are.
  zeros: Size = 0,
  chain: Chain,
  picker: BackwardPicker?,  // If lines are picked, it takes each from the chain once it's whole.
}
  // However long the file is, the chain has at most one chunk's bytes besides those lines.
  claim if @picker is none {
    @chain.contents().size <= opening_of(@chain.contents(), @count, @follows).size + @chunk_size
  }
  // Or else it has only the line that's to be judged next.
  claim if @picker is not none { lines.lines_in(@chain.contents()) <= 1 }

// Whether it's a plain search that has the end of these contents, as far back as it has read.
pub spec fn Search.fits(self, contents: [u8]) -> Bool {
  @picker is none
    and @end.offset == contents.size
    and @end.fits(contents)
    and @at <= contents.size
    and @chain.contents() == unpadded(contents[@at..])
    and padding.begins_with_zeros(contents[@at..], @zeros)
}

pub fn Search.new(
  file: io.File,
  count: LineCount,
  follows: Bool,
  chunk_size: ChunkSize,
  picking: Picking = Picking.all(),
) -> Search {
  claim never uses files except [files.read]
  claim if succeeds { result.count == count and result.follows == follows }

  claim every contents: List<u8> {
    if io.holds(file.name, contents) and picking.is_plain() {
      fails io.Error or (succeeds and result.fits(contents))
    }
  }

  end = Bookmark.at(file, file.size()) else fail Change.shrank
  picker = if picking.is_plain() { none } else { BackwardPicker(picking, count, follows) }
  Search { count, follows, chunk_size, at: end.offset, end, chain: Chain(), picker }
}

pub fn Search.is_over(self) -> Bool {
  finished = @finished_wanted() else return true
  if @at == 0 { return true }

  // It takes one more newline than the lines have to know where the first of them begins.
  if @picker is some(picker) { return picker.has_enough() and @chain.newlines > 0 }
  @chain.newlines > finished
}

// Takes one turn. Fails with a Change if the file has changed, since the chunks may not belong
// together.
pub fn Search.read_on(edit self, file: io.File) {
  claim never uses files except [files.read]
  claim @count == old @count and @follows == old @follows

  // It gives way after 32 chunks, whatever is in them, and no sooner.
  claim Search.read_chunk.calls.size <= 32
  claim if succeeds and not @is_over() { Search.read_chunk.calls.size == 32 }

  // Nothing is lost between turns, and a file that stays as it is isn't taken to have changed.
  claim every contents: List<u8> {
    if io.holds(file.name, contents) and (old self).fits(contents) {
      fails io.Error or (succeeds and @fits(contents))
    }
  }

  for _ in 0..reads_per_turn {
    invariant every contents: List<u8> {
      if io.holds(file.name, contents) and (old self).fits(contents) { @fits(contents) }
    }

    if @is_over() { break }
    @read_chunk(file)
  }

  if not @is_over() { @end.note_size(file) }
  if @end.find_change(file) is some(change) { fail change }
}

pub fn Search.finish(take self) -> Opening {
  proved require @is_over()

  // A file that stays as it is gives exactly its last lines, and is followed from just after them.
  claim every contents: List<u8> {
    if (old self).fits(contents) {
      result.last_lines.bytes() == opening_of(unpadded(contents), old @count, old @follows)
        and result.end.offset == contents.size
        and result.end.fits(contents)
        and (result.picker is not none) == old @follows
        and (if result.picker is some(picker) { picker.picking.is_plain() })
    }
  }

  if @picker.take() is some(backward) {
    (last_lines, picker) = backward.finish()
    return Opening { last_lines, end: @end, picker }
  }

  picker = if @follows { Picker(Picking.all()) } else { none }
  finished = @finished_wanted() else return Opening { last_lines: Drain.empty(), end: @end, picker }

  prove every contents: List<u8> {
    if @fits(contents) {
      opening_of(@chain.contents(), @count, @follows)
        == opening_of(unpadded(contents), @count, @follows)
    }
  } by {
    if @at > 0 {
      padding.unpadded_of_join(contents[..@at], contents[@at..], false)
      padding.unpadded_after_zeros(contents[@at..], @zeros)
      front = with_zeros(unpadded(contents[..@at]), @zeros)
      prove unpadded(contents) == front + @chain.contents()
      lines.last_finished_of_join(
        front,
        @chain.contents(),
        finished_of(@chain.contents(), @count, @follows),
      )
    }
  }

  Opening { last_lines: (take @chain).drain(finished), end: @end, picker }
}

// How many of the last `count` lines are finished. It's none if nothing at all is wanted.
fn Search.finished_wanted(self) -> LineCount? {
  if @follows { @count } else { lines.finished_among(@count, @chain.ends_mid_line()) }
}

fn Search.read_chunk(edit self, file: io.File) {
  proved require not @is_over()
  claim never uses files except [files.read]
  claim @count == old @count and @follows == old @follows
  claim every contents: List<u8> {
    if io.holds(file.name, contents) and (old self).fits(contents) {
      fails io.Error or (succeeds and @fits(contents))
    }
  }

  start = (@at - 1) / @chunk_size * @chunk_size  // Aligned reads touch no extra pages.
  bytes = file.read_exact(start, @at - start) else fail Change.shrank
  spec read = bytes
  newlines_before = @chain.newlines
  @zeros = prepend_unpadded(edit @chain, bytes, @zeros, @chunk_size)
  prove if @picker is none {
    @chain.contents().size <= opening_of(@chain.contents(), @count, @follows).size + @chunk_size
  } by {
    opening_grows(unpadded(read), old @zeros, (old @chain).contents(), @count, @follows)
  }

  prove every contents: List<u8> {
    if io.holds(file.name, contents) and (old self).fits(contents) {
      contents[start..] == read + contents[@at..]
        and @chain.contents() == unpadded(contents[start..])
        and padding.begins_with_zeros(contents[start..], @zeros)
    }
  } by {
    padding.unpadded_of_join(read, contents[@at..], false)
    padding.unpadded_after_zeros(contents[@at..], old @zeros)
  }

  @at = start
  if edit @picker is some(picker) and (start == 0 or @chain.newlines > newlines_before) {
    hand_over_lines(edit @chain, edit picker, is_at_start: start == 0)
  }
}

// Leaves only the chain's first line, unless the file has no more of that.
fn hand_over_lines(edit chain: Chain, edit picker: BackwardPicker, is_at_start: Bool) {
  claim lines.lines_in(chain.contents()) <= 1

  bytes = chain.take_all()
  partial = if is_at_start { [] } else { lines.first_line(bytes) }
  if not partial.is_empty() { chain.prepend(partial) }
  picker.prepend(bytes[partial.size..])
}

// Links in a chunk's lines, and the zeros that follow it if they're part of its last line. Returns
// how many zeros are left to be judged by the chunk before it.
fn prepend_unpadded(
  edit chain: Chain,
  take bytes: List<u8>,
  zeros: Size,
  chunk_size: ChunkSize,
) -> Size {
  claim chain.contents() == with_zeros(unpadded(old bytes), zeros) + (old chain).contents()
  claim padding.begins_with_zeros(old bytes, min(result, old bytes.size))
  claim if result >= old bytes.size { result == old bytes.size + zeros }

  leading = padding.leading_zeros(bytes)
  proof padding.unpadded_after_zeros(bytes, leading)
  if leading == bytes.size { return leading + zeros }
  if bytes.has(0) { bytes = padding.strip(bytes, false) }
  if lines.ends_mid_line(bytes) { chain.prepend_zeros(zeros, chunk_size) }
  chain.prepend(bytes)
  leading
}

// Some lines, and then these zeros unless they would be padding.
spec fn with_zeros(front: [u8], zeros: Int) -> [u8] {
  if lines.is_unfinished(front) { front + repeated_byte(0, zeros) } else { front }
}

spec fn finished_of(bytes: [u8], count: Int, follows: Bool) -> Int {
  count - Int(not follows and lines.is_unfinished(bytes))
}

// While more lines are wanted, so are all the bytes so far, and the zeros before them.
proof fn opening_grows(front: [u8], zeros: Int, back: [u8], count: Int, follows: Bool) {
  require count > 0 or (follows and count == 0)
  require lines.newlines_in(back) <= finished_of(back, count, follows)

  spec all = with_zeros(front, zeros) + back
  claim all.size <= opening_of(all, count, follows).size + front.size

  rest = all[front.size..]
  lines.last_finished_of_join(front, rest, finished_of(all, count, follows))
}
