// A singly linked list of chunks that holds the end of some input. It grows at the front for a file
// that's read backward. For a pipe it grows at the back, and recycles the chunks at the front.
import ./lines { LineCount, is_unfinished, last_finished, newlines_in }

pub type ChunkSize = Size where it > 0

type Link = index of Chain.chunks
type Chunk { bytes: List<u8>, newlines: Size, next: Link? }

pub type Chain {
  chunks: List<Chunk> = [],
  first: Link? = none,
  last: Link? = none,
  spare: Link? = none,              // the first of the recycled chunks, which are linked too
  pub readonly newlines: Size = 0,  // in all the linked chunks

  // For proofs: the linked chunks in order, what each of them holds, and the recycled ones.
  linked: ProofOnly<List<Link>> = proof_only([]),
  pieces: ProofOnly<List<List<u8>>> = proof_only([]),
  spares: ProofOnly<List<Link>> = proof_only([]),
}
  claim leads_through(@chunks, @first, @linked) and @last == @linked.last()
  claim leads_through(@chunks, @spare, @spares)
  claim every link in @linked {
    every other in @spares { link != other }
  }
  claim @pieces.size == @linked.size
  claim every at, link in @linked {
    @chunks[link].bytes == @pieces[at]
      and @chunks[link].newlines == newlines_in(@pieces[at])
      and @pieces[at].size > 0
  }
  claim every link in @spares {
    @chunks[link].bytes.size == 0 and @chunks[link].newlines == 0
  }
  claim @newlines == newlines_in(joined(@pieces))

// Whether following the links from `start` visits just these chunks, each once.
spec fn leads_through(chunks: [Chunk], start: Link?, path: [Link]) -> Bool {
  start == path.first()
    and (every at, link in path {
      Int(link) < chunks.size and chunks[Int(link)].next == path.get(at + 1)
    })
    and (every later in 0..path.size {
      every at in 0..later { path[at] != path[later] }
    })
}

spec fn joined(pieces: [List<u8>]) -> [u8] { pieces.flat_map(piece => piece) }

// Whether this is a chunk that's neither linked nor spare.
spec fn Chain.is_loose(self, link: Link) -> Bool {
  Int(link) < @chunks.size and not @linked.has(link) and not @spares.has(link)
}

// The bytes of the linked chunks, in order.
pub spec fn Chain.contents(self) -> [u8] { joined(@pieces) }

pub spec fn Chain.has_chunks_within(self, size: Int) -> Bool {
  every piece in @pieces { piece.size <= size }
}

pub fn Chain.new() -> Chain {
  claim result.contents().is_empty()

  Chain {}
}

// Links in the bytes that come just before those in the chain.
pub fn Chain.prepend(edit self, take bytes: List<u8>) {
  require not bytes.is_empty()
  claim @contents() == old bytes + (old self).contents()

  newlines = lines.count_newlines(bytes)
  link = @allocate(Chunk { bytes, newlines, next: @first })
  @first = link
  if @last is none { @last = link }
  @newlines += newlines
  @linked = proof_only([link] + @linked)
  @pieces = proof_only([@chunks[link].bytes] + @pieces)
}

// Links in a run of zeros that comes just before the bytes in the chain.
pub fn Chain.prepend_zeros(edit self, count: Size, chunk_size: ChunkSize) {
  claim @contents() == repeated_byte(0, count) + (old self).contents()

  var left = count
  while left > 0 {
    invariant left <= count

    size = min(left, chunk_size)
    @prepend(List.filled(size, u8(0)))
    left -= size
  }
}

// Adds the bytes that come just after those in the chain. They fill up the last chunk first, so
// input that arrives a byte at a time takes no more memory.
pub fn Chain.append(edit self, bytes: [u8], chunk_size: ChunkSize) {
  claim @contents() == (old self).contents() + bytes
  claim if (old self).has_chunks_within(chunk_size) { @has_chunks_within(chunk_size) }

  var rest = bytes
  while not rest.is_empty() {
    // Each piece moves from the front of `rest` to the back of the chain.
    invariant @contents() + rest == (old self).contents() + bytes

    room = if @last is some(last) { chunk_size - @chunks[last].bytes.size } else { 0 }
    piece = rest.first_items(if room > 0 { room } else { chunk_size })
    if room > 0 { @extend_last(piece) } else { @link_last(piece, chunk_size) }
    rest = rest[piece.size..]
  }
}

// Recycles the chunks that lie wholly before the last `count` finished lines. The last chunk always
// stays, since no newline follows it.
pub fn Chain.recycle_before(edit self, count: LineCount) {
  // It keeps the end, and more newlines than `count` if it drops anything.
  claim @contents().size <= (old self).contents().size
    and @contents() == (old self).contents()[(old self).contents().size - @contents().size..]
  claim @contents() == (old self).contents() or newlines_in(@contents()) > count
  claim last_finished(@contents(), count) == last_finished((old self).contents(), count) by {
    spec dropped = (old self).contents().size - @contents().size
    lines.last_finished_of_join((old self).contents()[..dropped], @contents(), count)
  }

  // It keeps at most one chunk's bytes besides those lines.
  claim every size: Size {
    if (old self).has_chunks_within(size) {
      @has_chunks_within(size) and @contents().size <= last_finished(@contents(), count).size + size
    }
  }

  while @first is some(link) and @newlines - @chunks[link].newlines > count { @recycle_first() }

  prove if @first is not none {
    @contents().size <= last_finished(@contents(), count).size + @pieces[0].size
  } by {
    prove @contents() == @pieces[0] + joined(@pieces[1..])
    lines.last_finished_of_join(@pieces[0], joined(@pieces[1..]), count)
  }
}

pub fn Chain.ends_mid_line(self) -> Bool {
  claim result == is_unfinished(@contents())

  @last is some(link) and lines.ends_mid_line(@chunks[link].bytes)
}

// Gives out a chain's last `count` finished lines and its unfinished one, in pieces. Each chunk is
// freed once it has been given out.
pub type Drain { chain: Chain, count: LineCount }

// The bytes that are still to come.
pub spec fn Drain.bytes(self) -> [u8] { last_finished(@chain.contents(), @count) }

pub fn Drain.empty() -> Drain {
  claim result.bytes().is_empty()

  Chain().drain(0)
}

pub fn Chain.drain(take self, count: LineCount) -> Drain {
  claim result.bytes() == last_finished((old self).contents(), count)

  Drain { chain: self, count }
}

pub fn Chain.drain_all(take self) -> Drain {
  claim result.bytes() == (old self).contents()

  Drain { count: @newlines, chain: self }
}

// Empties the chain, and returns its bytes in one piece.
pub fn Chain.take_all(edit self) -> List<u8> {
  claim result == (old self).contents() and @contents().is_empty()

  var bytes = List<u8>(), drain = replace(edit self, Chain()).drain_all()
  while drain.next() is some(piece) {
    invariant bytes + drain.bytes() == (old self).contents()

    bytes.append(piece)
  }

  bytes
}

pub Drain is Iterator {
  fn next(edit self) -> List<u8>? {
    claim (old self).bytes() == (result else []) + @bytes()
    claim if result is none { @bytes().is_empty() }

    @chain.recycle_before(@count)
    if @chain.first is none { return none }
    is_all_wanted = @chain.newlines <= @count
    var piece = @chain.take_first()
    proof lines.last_finished_of_join(piece, @chain.contents(), @count)

    // Only the first chunk that's wanted has to be searched.
    if not is_all_wanted {
      piece.remove_range(0, lines.start_of_last(piece, @count - @chain.newlines))
    }

    piece
  }
}

fn Chain.extend_last(edit self, piece: [u8]) {
  claim @contents() == (old self).contents() + piece
  claim @pieces
    == (old @pieces).with_item_at(old @pieces.size - 1, (old @pieces)[old @pieces.size - 1] + piece)

  last = @last else panic("an empty chain has no room")
  @newlines += @chunks[last].extend(piece)
  @pieces = proof_only(@pieces.with_item_at(@pieces.size - 1, @chunks[last].bytes))
}

// Puts the piece in a chunk of its own, which is a recycled one if there are any.
fn Chain.link_last(edit self, piece: [u8], chunk_size: ChunkSize) {
  require not piece.is_empty()
  claim @contents() == (old self).contents() + piece
  claim @pieces == old @pieces + [piece]

  link = @empty_chunk(chunk_size)
  @newlines += @chunks[link].extend(piece)
  if @last is some(last) { @chunks[last].next = link } else { @first = link }
  @last = link
  @linked = proof_only(@linked + [link])
  @pieces = proof_only(@pieces + [piece])
}

// Moves the first chunk to the spares, with the room that it has.
fn Chain.recycle_first(edit self) {
  claim @pieces == (old @pieces)[1..]
  claim (old self).contents() == (old @pieces)[0] + @contents()

  link = @unlink_first()
  edit chunk = @chunks[link]
  chunk.bytes.clear()
  chunk.newlines = 0
  chunk.next = @spare
  @spare = link
  @spares = proof_only([link] + @spares)
}

fn Chain.take_first(edit self) -> List<u8> {
  claim (old self).contents() == result + @contents() and result == (old @pieces)[0]

  link = @unlink_first()
  replace(edit @chunks[link].bytes, [])
}

fn Chain.unlink_first(edit self) -> Link {
  claim @pieces == (old @pieces)[1..]
  claim (old self).contents() == (old @pieces)[0] + @contents()
  claim @is_loose(result) and @chunks[result].bytes == (old @pieces)[0]

  link = @first else panic("an empty chain has no first chunk")
  @first = @chunks[link].next
  if @first is none { @last = none }
  @newlines -= @chunks[link].newlines
  @linked = proof_only(@linked[1..])
  @pieces = proof_only(@pieces[1..])
  link
}

// Returns how many newlines it gained.
fn Chunk.extend(edit self, piece: [u8]) -> Size {
  newlines = lines.count_newlines(piece)
  @bytes.extend(piece)
  @newlines += newlines
  newlines
}

// Returns an unlinked chunk, which is a recycled one if there are any.
fn Chain.empty_chunk(edit self, chunk_size: ChunkSize) -> Link {
  claim @linked == old @linked and @pieces == old @pieces
  claim @is_loose(result) and @chunks[result] == Chunk { bytes: [], newlines: 0, next: none }

  if @spare is some(link) {
    @spare = @chunks[link].next.take()
    @spares = proof_only(@spares[1..])
    return link
  }

  var bytes = List<u8>()
  bytes.reserve(chunk_size)
  @allocate(Chunk { bytes, newlines: 0, next: none })
}

fn Chain.allocate(edit self, take chunk: Chunk) -> Link {
  @chunks.push(chunk)
  Link.at(@chunks, @chunks.size - 1)
}
