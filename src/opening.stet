// Finds the last lines of a file by reading it backward.
import io
import ./chain { Chain, ChunkSize }
import ./lines { LineCount }

// Links chunks from `end` toward the start of the file, until they hold the last `count` finished
// lines. Returns none if the file no longer reaches `end`.
pub fn read_backward(file: io.File, end: Size, count: LineCount, chunk_size: ChunkSize) -> Chain? {
  var chain = Chain(), at = end

  // It takes one more newline than `count` to know where the first of those lines begins.
  while at > 0 and chain.newlines <= count {
    start = (at - 1) / chunk_size * chunk_size  // Aligned reads touch no extra pages.
    chain.prepend(try file.read_exact(start, at - start))
    at = start
  }

  chain
}
