// Finds the last lines of a file by reading it backward.
import io
import ./bookmark { Bookmark, Change }
import ./chain { Chain, ChunkSize, Drain }
import ./lines { LineCount, last_finished }

// A log that's emptied and filled again within a tick of the disk's clock keeps its Stat, so one
// read that disagrees with the size isn't enough to give up following it.
const size_checks = 8

// Whether this is a regular file whose size is where it ends. Those in /proc and /sys aren't.
pub fn can_read_backward(file: io.File) -> Bool {
  before = file.stat()
  if before.kind is not :file { return false }

  at = max(before.size - 1, 0)
  var last_byte = [u8(0)]
  for _ in 0..size_checks {
    // Some files in /sys refuse a read past their real end.
    found = file.read_at(at, edit last_byte) catch io.Error { reason: :denied, .. } { return false }

    // A log that's being written may not match its size either, but then its Stat has changed.
    if found == min(before.size, 1) or file.stat() != before { return true }
  }

  false
}

pub data Opening { last_lines: Drain, end: Bookmark }

// What a file with these contents has to open with.
pub spec fn opening_of(contents: [u8], count: Int, holds_unfinished: Bool) -> [u8] {
  if holds_unfinished { last_finished(contents, count) } else { lines.last_lines(contents, count) }
}

// Reads the last `count` lines. An unfinished line counts as one of them unless it's to be held.
// Fails with a Change if the file changed meanwhile, since the chunks may not belong together.
pub fn read(
  file: io.File,
  count: LineCount,
  holds_unfinished: Bool,
  chunk_size: ChunkSize,
) -> Opening {
  claim never uses files except [files.read]

  // A file that stays as it is gives exactly its last lines, and is followed from just after them.
  claim every contents: List<u8> {
    if io.holds(file.name, contents) {
      fails io.Error
        or (succeeds
          and result.last_lines.bytes() == opening_of(contents, count, holds_unfinished)
          and result.end.offset == contents.size
          and result.end.fits(contents))
    }
  }

  end = Bookmark.at(file, file.size()) else fail Change.shrank
  wanted = if holds_unfinished {
    some(count)
  } else {
    lines.finished_among(count, lines.ends_mid_line(end.recent))
  }

  finished = wanted else return Opening { last_lines: Drain.empty(), end }
  chain = read_backward(file, end.offset, finished, chunk_size) else fail Change.shrank
  if end.find_change(file) is some(change) { fail change }
  Opening { last_lines: chain.drain(finished), end }
}

// Links chunks from `end` toward the start of the file, until they hold the last `count` finished
// lines. Returns none if the file no longer reaches `end`.
fn read_backward(file: io.File, end: Size, count: LineCount, chunk_size: ChunkSize) -> Chain? {
  claim never uses files except [files.read]
  claim every contents: List<u8> {
    if succeeds and io.holds(file.name, contents) and end == contents.size {
      result is some(chain)
        and last_finished(chain.contents(), count) == last_finished(contents, count)
    }
  }

  // However long the file is, it keeps at most one chunk's bytes besides those lines.
  claim if succeeds and result is some(chain) {
    chain.contents().size <= last_finished(chain.contents(), count).size + chunk_size
  }

  var chain = Chain(), at = end

  // It takes one more newline than `count` to know where the first of those lines begins.
  while at > 0 and chain.newlines <= count {
    invariant every contents: List<u8> {
      if io.holds(file.name, contents) and end == contents.size {
        at <= end and chain.contents() == contents[at..]
      }
    }

    start = (at - 1) / chunk_size * chunk_size  // Aligned reads touch no extra pages.
    bytes = try file.read_exact(start, at - start)
    proof lines.last_finished_of_join(bytes, chain.contents(), count)
    chain.prepend(bytes)
    at = start
  }

  prove every contents: List<u8> {
    if io.holds(file.name, contents) and end == contents.size {
      last_finished(chain.contents(), count) == last_finished(contents, count)
    }
  } by {
    if at <= contents.size {
      lines.last_finished_of_join(contents[..at], contents[at..], count)
    }
  }

  chain
}
