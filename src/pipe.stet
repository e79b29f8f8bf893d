// Finds the last lines of input that can only be read forward.
import io
import tasks
import ./chain { Chain, ChunkSize, Drain }
import ./lines { LineCount }

pub type Pipe { input: io.Reader, count: LineCount, chunk_size: ChunkSize, chain: Chain }

pub fn Pipe.new(take input: io.Reader, count: LineCount, chunk_size: ChunkSize) -> Pipe {
  Pipe { input, count, chunk_size, chain: Chain() }
}

// Reads for about this long at most, and returns whether the input has ended.
pub fn Pipe.read_for(edit self, time: Duration) -> Bool {
  tasks.limit_waits(time, () => {
    while @input.fill(1) > 0 {
      keep_last(edit @chain, @input.buffered(), @count, @chunk_size)
      @input.skip(@input.buffered().size)
      if not tasks.yield_now() { return false }  // Input that's always ready gives way too.
    }

    true
  }) catch io.Error { reason: :busy | :canceled, .. } {
    false
  }
}

// Returns the last lines of what has been read, in pieces.
pub fn Pipe.drain(take self) -> Drain {
  finished = lines.finished_among(@count, @chain.ends_mid_line()) else return Drain.empty()
  (take @chain).drain(finished)
}

// Later input can only move the start of the last lines forward, so what's before it now can go.
fn keep_last(edit chain: Chain, bytes: [u8], count: LineCount, chunk_size: ChunkSize) {
  finished = lines.finished_among(count, lines.ends_mid_line(bytes)) else return
  chain.append(bytes, chunk_size)
  chain.recycle_before(finished)
}
