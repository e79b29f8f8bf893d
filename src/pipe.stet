// Finds the last lines of input that can only be read forward.
import io
import system { FsError }
import tasks
import ./chain { Chain, ChunkSize, Drain }
import ./lines { LineCount, is_unfinished, last_lines, lines_in }
import ./padding { unpadded }
import ./picker { Picking }
import ./pipe_picker { PipePicker }

// This is all that a pipe normally holds.
const bytes_per_batch = 64 * 1024

const last_wait = 25ms

pub type Pipe {
  pub readonly input: io.Reader,
  pub readonly count: LineCount,
  chunk_size: ChunkSize,
  chain: Chain,
  picker: PipePicker?,  // If lines are picked, it gets the input in place of the chain.

  // Why it can't be read any further. The task that finds this out leaves it here, for the pipe's
  // source to report.
  pub failure: FsError? = none,
}
  claim is_lean(@chain, @count, @chunk_size)

// Whether the chain has at most one chunk's bytes besides its last lines.
spec fn is_lean(chain: Chain, count: Int, chunk_size: Int) -> Bool {
  chain.has_chunks_within(chunk_size)
    and chain.contents().size <= last_lines(chain.contents(), count).size + chunk_size
}

// Whether `kept` is the end of `seen`, and reaches back past the start of its last lines.
spec fn covers(kept: [u8], seen: [u8], count: Int) -> Bool {
  count == 0
    or kept == seen
    or (kept.size <= seen.size and kept == seen[seen.size - kept.size..] and lines_in(kept) > count)
}

// Whether it's a plain pipe that has kept what it needs of these contents, as far as it has read.
pub spec fn Pipe.fits(self, contents: [u8]) -> Bool {
  @picker is none
    and @input.end == system.no_limit
    and @input.position() <= contents.size <= system.no_limit
    and covers(@chain.contents(), unpadded(contents[..@input.position()]), @count)
}

pub fn Pipe.new(
  take input: io.Reader,
  count: LineCount,
  chunk_size: ChunkSize,
  picking: Picking = Picking.all(),
) -> Pipe {
  proved require input.position() == 0 and input.end == system.no_limit
  claim result.count == count and result.input.name == old input.name
  claim every contents: List<u8> {
    if contents.size <= system.no_limit and picking.is_plain() { result.fits(contents) }
  }

  must_judge = count > 0 and not picking.is_plain()
  picker = if must_judge { PipePicker(picking, count, chunk_size) } else { none }
  Pipe { input, count, chunk_size, chain: Chain(), picker }
}

// Reads about 64 KB, or less if its task is interrupted, and returns whether the input has ended.
pub fn Pipe.read_one_batch(edit self) -> Bool {
  claim never uses files except [files.read]
  claim @count == old @count and @input.name == old @input.name
  claim io.Reader.fill called

  // An interruption or a failure loses nothing, and it says that it has ended only after the last
  // byte.
  claim every contents: List<u8> {
    if io.holds(@input.name, contents) and (old self).fits(contents) {
      @fits(contents) and (fails or not result or @input.position() == contents.size)
    }
  }

  start = @input.position()
  loop {
    invariant every contents: List<u8> {
      if io.holds(@input.name, contents) and (old self).fits(contents) { @fits(contents) }
    }

    size = @input.fill(1) catch e {
      if e.reason is :busy | :canceled and tasks.is_canceled() { return false }
      fail e
    }

    if size == 0 { return true }
    prove every contents: List<u8> {
      if io.holds(@input.name, contents) and (old self).fits(contents) {
        contents[..@input.position() + @input.buffered().size]
          == contents[..@input.position()] + @input.buffered()[..@input.buffered().size]
      }
    }

    @take_in(@input.buffered().size)

    // Input that's always ready gives way too.
    if @input.position() - start >= bytes_per_batch or not tasks.yield_now() { return false }
  }
}

// Reads until the input ends or its task is interrupted, and returns whether it has ended. After
// each full batch, it lets other tasks run and calls `on_batch`.
pub fn Pipe.read_all_batches(edit self, on_batch: fn()) -> Bool {
  while not @read_one_batch() {
    if tasks.sleep(0s) is not :woke { return false }
    on_batch()
  }

  true
}

// At a signal, reads what has been sent, unless it's too late for that, and then the rest of an
// unfinished line.
pub fn Pipe.finish(edit self, until: MonotonicTime) {
  if Clock.monotonic() < until and tasks.limit_waits(last_wait, () => @read_all_batches(() => {})) {
    return
  }

  tasks.limit_waits(last_wait, () => @read_to_line_end()) catch e {
    if e.reason is not :busy | :canceled { fail e }
  }
}

fn Pipe.read_to_line_end(edit self) {
  while @is_mid_line() and tasks.yield_now() and @input.fill(1) > 0 {
    @take_in(lines.first_line(@input.buffered()).size)
  }
}

fn Pipe.is_mid_line(self) -> Bool {
  if @picker is some(picker) { picker.is_mid_line() } else { @chain.ends_mid_line() }
}

// Uses up this many of the bytes that have been read.
fn Pipe.take_in(edit self, size: Size) {
  claim @input.position() == (old @input).position() + size
  claim (@picker is none) == (old @picker is none)
  claim every seen: List<u8> {
    if @picker is none and covers((old @chain).contents(), unpadded(seen), @count) {
      covers(@chain.contents(), unpadded(seen + (old @input).buffered()[..size]), @count)
    }
  }

  raw = @input.buffered()[..size]
  if edit @picker is some(picker) {
    picker.add(raw)
  } else {
    keep_last(edit @chain, raw, @count, @chunk_size)
  }

  @input.skip(size)
}

// Returns the last lines of what has been read, in pieces.
pub fn Pipe.drain(take self) -> Drain {
  claim every contents: List<u8> {
    if (old self).fits(contents) {
      result.bytes() == last_lines(unpadded(contents[..(old self).input.position()]), old @count)
    }
  } by {
    if (old self).fits(contents) {
      same_last_lines(
        (old self).chain.contents(),
        unpadded(contents[..(old self).input.position()]),
        old @count,
      )
    }
  }

  if @picker.take() is some(picker) { return picker.drain() }
  finished = lines.finished_among(@count, @chain.ends_mid_line()) else return Drain.empty()
  (take @chain).drain(finished)
}

// Takes in the input's next bytes, without their padding.
fn keep_last(edit chain: Chain, raw: [u8], count: LineCount, chunk_size: ChunkSize) {
  claim every seen: List<u8> {
    if covers((old chain).contents(), unpadded(seen), count) {
      covers(chain.contents(), unpadded(seen + raw), count)
    }
  } by {
    padding.unpadded_of_join(seen, raw, false)
    if count > 0 and covers((old chain).contents(), unpadded(seen), count) {
      prove is_unfinished((old chain).contents()) == is_unfinished(unpadded(seen))
    }
  }

  claim if is_lean(old chain, count, chunk_size) { is_lean(chain, count, chunk_size) }

  fresh: [u8] = if raw.has(0) { padding.strip(raw, chain.ends_mid_line()) } else { raw }
  if not fresh.is_empty() { append_and_recycle(edit chain, fresh, count, chunk_size) }
}

// Later input can only move the start of the last lines forward, so what's before it now can go.
fn append_and_recycle(edit chain: Chain, bytes: [u8], count: LineCount, chunk_size: ChunkSize) {
  claim every seen: List<u8> {
    if covers((old chain).contents(), seen, count) { covers(chain.contents(), seen + bytes, count) }
  }

  claim if is_lean(old chain, count, chunk_size) and bytes.size > 0 {
    is_lean(chain, count, chunk_size)
  }

  finished = lines.finished_among(count, lines.ends_mid_line(bytes)) else return
  chain.append(bytes, chunk_size)
  chain.recycle_before(finished)
}

proof fn same_last_lines(kept: [u8], seen: [u8], count: Int) {
  require count >= 0 and covers(kept, seen, count)
  claim last_lines(kept, count) == last_lines(seen, count)

  if count > 0 {
    front = seen[..seen.size - kept.size]
    lines.last_finished_of_join(front, kept, count - Int(is_unfinished(kept)))
  }
}
