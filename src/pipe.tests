import system { FakeStdin }
import ./model { SmallChunk, SmallCount, Symbol }

test "the last lines are exact, wherever the edges of reads and chunks fall" (
  reads: List<List<Symbol>>,
  count: SmallCount,
  chunk_size: SmallChunk,
) with Stdin = FakeStdin.new("") {
  var pipe = Pipe(io.stdin(), count, chunk_size), shown = List<u8>()
  for symbols in reads {
    keep_last(edit pipe.chain, model.bytes_of(symbols), count, chunk_size)
  }

  pipe.drain(piece => shown.extend(piece))
  expect shown == model.last_lines(model.bytes_of(reads.flatten()), count)
}
