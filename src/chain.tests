import ./model { SmallChunk, SmallCount, Symbol }

fn Chain.list_from(self, start: Link?) -> List<Int> {
  var links = List<Int>(), next = start
  while next is some(link) {
    links.push(Int(link))
    next = @chunks[link].next
  }

  links
}

test "every chunk is linked or spare, and there are no more than the lines need" (
  symbols: List<Symbol>,
  count: SmallCount,
  chunk_size: SmallChunk,
) {
  log = model.all_lines(model.bytes_of(symbols))  // A chain is only ever given lines.
  var chain = Chain(), most_needed = 0
  for at in 0..log.size {
    chain.append(log[at..at + 1], chunk_size)
    chain.recycle_before(count)

    seen = log[..at + 1]
    needed = model.last_finished_lines(seen, count).size + model.unfinished_line(seen).size
    most_needed = max(most_needed, needed)

    // The lines may begin in one partly used chunk, and end in another.
    expect chain.chunks.size <= most_needed.ceil_div(chunk_size) + 2
    all = chain.list_from(chain.first) + chain.list_from(chain.spare)
    expect all.sorted() == List.filled_by(chain.chunks.size, index => index)
  }
}

test "a long input goes through the same few chunks" {
  var chain = Chain()
  for number in 1000..3000 {
    chain.append("{number}\n", 8)
    chain.recycle_before(2)
  }

  expect chain.chunks.size == 3
  expect chain.drain(2).list().flatten() == "2998\n2999\n".bytes
}

test "a chunk is freed once it has been given out" {
  var chain = Chain()
  chain.append("1\n2\n3\n", 2)
  var drain = chain.drain(3)
  expect drain.next() == "1\n".bytes
  expect drain.chain.chunks.sum(chunk => chunk.bytes.size) == 4
}
