// A singly linked list of chunks that holds the end of some input. It grows at the front for a file
// that's read backward. For a pipe it grows at the back, and recycles the chunks at the front.
import ./lines { LineCount }

pub type ChunkSize = Size where it > 0

type Link = index of Chain.chunks
type Chunk { bytes: List<u8>, newlines: Size, next: Link? }

pub type Chain {
  chunks: List<Chunk> = [],
  first: Link? = none,
  last: Link? = none,
  spare: Link? = none,              // the first of the recycled chunks, which are linked too
  pub readonly newlines: Size = 0,  // in all the linked chunks
}

pub fn Chain.new() -> Chain { Chain {} }

// Links in the bytes that come just before those in the chain.
pub fn Chain.prepend(edit self, take bytes: List<u8>) {
  newlines = lines.count_newlines(bytes)
  @first = @allocate(Chunk { bytes, newlines, next: @first })
  if @last is none { @last = @first }
  @newlines += newlines
}

// Adds the bytes that come just after those in the chain. They fill up the last chunk first, so
// input that arrives a byte at a time takes no more memory.
pub fn Chain.append(edit self, bytes: [u8], chunk_size: ChunkSize) {
  var rest = bytes
  while not rest.is_empty() {
    link = @last_with_room(chunk_size)
    edit chunk = @chunks[link]
    piece = rest.first_items(chunk_size - chunk.bytes.size)
    newlines = lines.count_newlines(piece)
    chunk.bytes.extend(piece)
    chunk.newlines += newlines
    @newlines += newlines
    rest = rest[piece.size..]
  }
}

// Recycles the chunks that lie wholly before the last `count` finished lines. The last chunk always
// stays, since no newline follows it.
pub fn Chain.recycle_before(edit self, count: LineCount) {
  while @first is some(link) and @newlines - @chunks[link].newlines > count {
    edit chunk = @chunks[link]
    @first = replace(edit chunk.next, @spare)
    @spare = link
    @newlines -= replace(edit chunk.newlines, 0)
    chunk.bytes.clear()
  }
}

pub fn Chain.ends_mid_line(self) -> Bool {
  @last is some(link) and lines.ends_mid_line(@chunks[link].bytes)
}

// Passes on the last `count` finished lines and the unfinished one, in pieces. Each chunk is freed
// once it has been passed on.
pub fn Chain.drain<E>(take self, count: LineCount, f: fn([u8]) fails E) {
  var next = @first, newlines_after = @newlines
  while next is some(link) {
    edit chunk = @chunks[link]
    bytes = replace(edit chunk.bytes, [])
    newlines_after -= chunk.newlines
    next = chunk.next
    if newlines_after > count { continue }

    // Only the first chunk that's wanted has to be searched.
    wanted = count - newlines_after
    f(if chunk.newlines <= wanted { bytes } else { bytes[lines.start_of_last(bytes, wanted)..] })
  }
}

fn Chain.last_with_room(edit self, chunk_size: ChunkSize) -> Link {
  if @last is some(last) and @chunks[last].bytes.size < chunk_size { return last }

  link = @empty_chunk(chunk_size)
  if @last is some(last) { @chunks[last].next = link } else { @first = link }
  @last = link
  link
}

// Returns an unlinked chunk, which is a recycled one if there are any.
fn Chain.empty_chunk(edit self, chunk_size: ChunkSize) -> Link {
  if @spare is some(link) {
    @spare = @chunks[link].next.take()
    return link
  }

  var bytes = List<u8>()
  bytes.reserve(chunk_size)
  @allocate(Chunk { bytes, newlines: 0, next: none })
}

fn Chain.allocate(edit self, take chunk: Chunk) -> Link {
  @chunks.push(chunk)
  Link.at(@chunks, @chunks.size - 1)
}
