// Finds the last lines of a file by reading it backward.
import io
import ./chain { Chain, ChunkSize }
import ./lines { LineCount }

// Whether this is a regular file whose size is where it ends. Those in /proc and /sys aren't.
pub fn can_read_backward(file: io.File) -> Bool {
  before = file.stat()
  if before.kind is not :file { return false }

  var last_byte = [u8(0)]
  found = file.read_at(max(before.size - 1, 0), edit last_byte)

  // A log that's being written may not match its size either, but then its Stat has changed.
  found == min(before.size, 1) or file.stat() != before
}

// Links chunks from `end` toward the start of the file, until they hold the last `count` finished
// lines. Returns none if the file no longer reaches `end`.
pub fn read_backward(file: io.File, end: Size, count: LineCount, chunk_size: ChunkSize) -> Chain? {
  var chain = Chain(), at = end

  // It takes one more newline than `count` to know where the first of those lines begins.
  while at > 0 and chain.newlines <= count {
    start = (at - 1) / chunk_size * chunk_size  // Aligned reads touch no extra pages.
    chain.prepend(try file.read_exact(start, at - start))
    at = start
  }

  chain
}
