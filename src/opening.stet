// Finds the last lines of a file by reading it backward.
import io
import ./bookmark { Bookmark, Change }
import ./chain { Chain, ChunkSize }
import ./lines { LineCount }

// A log that's emptied and filled again within a tick of the disk's clock keeps its Stat, so one
// read that disagrees with the size isn't enough to give up following it.
const size_checks = 8

// Whether this is a regular file whose size is where it ends. Those in /proc and /sys aren't.
pub fn can_read_backward(file: io.File) -> Bool {
  before = file.stat()
  if before.kind is not :file { return false }

  var last_byte = [u8(0)]
  for _ in 0..size_checks {
    found = file.read_at(max(before.size - 1, 0), edit last_byte)

    // A log that's being written may not match its size either, but then its Stat has changed.
    if found == min(before.size, 1) or file.stat() != before { return true }
  }

  false
}

pub data Opening {
  chain: Chain,
  finished: LineCount,  // how many of the chain's finished lines to show
  end: Bookmark,
}

// Reads the last `count` lines. An unfinished line counts as one of them unless it's to be held.
// Fails with a Change if the file changed meanwhile, since the chunks may not belong together.
pub fn read(
  file: io.File,
  count: LineCount,
  holds_unfinished: Bool,
  chunk_size: ChunkSize,
) -> Opening {
  end = Bookmark.at(file, file.size()) else fail Change.shrank
  wanted = if holds_unfinished {
    some(count)
  } else {
    lines.finished_among(count, lines.ends_mid_line(end.recent))
  }

  finished = wanted else return Opening { chain: Chain(), finished: 0, end }
  chain = read_backward(file, end.offset, finished, chunk_size) else fail Change.shrank
  if end.find_change(file) is some(change) { fail change }
  Opening { chain, finished, end }
}

// Links chunks from `end` toward the start of the file, until they hold the last `count` finished
// lines. Returns none if the file no longer reaches `end`.
fn read_backward(file: io.File, end: Size, count: LineCount, chunk_size: ChunkSize) -> Chain? {
  var chain = Chain(), at = end

  // It takes one more newline than `count` to know where the first of those lines begins.
  while at > 0 and chain.newlines <= count {
    start = (at - 1) / chunk_size * chunk_size  // Aligned reads touch no extra pages.
    chain.prepend(try file.read_exact(start, at - start))
    at = start
  }

  chain
}
