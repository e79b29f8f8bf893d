// A singly linked list of chunks that holds the end of some input.
import ./lines { LineCount }

pub type ChunkSize = Size where it > 0

type Link = index of Chain.chunks
type Chunk { bytes: List<u8>, newlines: Size, next: Link? }

pub type Chain {
  chunks: List<Chunk> = [],
  first: Link? = none,
  pub readonly newlines: Size = 0,  // in all the linked chunks
}

pub fn Chain.new() -> Chain { Chain {} }

// Links in the bytes that come just before those in the chain.
pub fn Chain.prepend(edit self, take bytes: List<u8>) {
  newlines = lines.count_newlines(bytes)
  @chunks.push(Chunk { bytes, newlines, next: @first })
  @first = Link.at(@chunks, @chunks.size - 1)
  @newlines += newlines
}

// Passes on the last `count` finished lines and the unfinished one, in pieces. Each chunk is freed
// once it has been passed on.
pub fn Chain.drain<E>(take self, count: LineCount, f: fn([u8]) fails E) {
  var next = @first, newlines_after = @newlines
  while next is some(link) {
    edit chunk = @chunks[link]
    bytes = replace(edit chunk.bytes, [])
    newlines_after -= chunk.newlines
    next = chunk.next
    if newlines_after > count { continue }

    // Only the first chunk that's wanted has to be searched.
    wanted = count - newlines_after
    f(if chunk.newlines <= wanted { bytes } else { bytes[lines.start_of_last(bytes, wanted)..] })
  }
}
