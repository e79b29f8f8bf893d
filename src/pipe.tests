import sim
import system { FakeStdin }
import tasks
import ./model { Request, SmallChunk, SmallCount, Symbol }
import ./requests { picking_for }

test "a pipe's last lines are exact, wherever the edges of reads and chunks fall" (
  reads: List<List<Symbol>>,
  count: SmallCount,
  chunk_size: SmallChunk,
) with Stdin = FakeStdin.new("") {
  var pipe = Pipe(io.stdin(), count, chunk_size)
  for symbols in reads {
    keep_last(edit pipe.chain, model.bytes_of(symbols), count, chunk_size)
  }

  shown = pipe.drain().list().flatten()
  expect shown == model.last_lines(model.bytes_of(reads.flatten()), count)
}

test "a pipe's last picked lines and their context are exact, wherever reads and chunks end" (
  rows: List<List<Symbol>>,
  request: Request,
  count: SmallCount,
  read_size: SmallChunk,
  chunk_size: SmallChunk,
) {
  log = model.log_of(rows)
  var picker = PipePicker(picking_for(request), count, chunk_size)
  for bytes in log.chunks(read_size) { picker.add(bytes) }

  all = model.each_line(log)
  expect picker.drain().list().flatten() == request.shown_of(all, all.size, count)
}

// Each read takes 1 ms of work, and never has to wait for input.
shared type Flood { reads: Int = 0 }

Flood is Stdin {
  fn read(edit self, _max_bytes: Int) -> Stdin.read { panic("a Reader reads into its buffer") }

  fn read_into(edit self, edit into: [u8]) -> Stdin.read_into {
    if @reads == 1000 { return :closed }
    @reads += 1
    Timer.block_core(1ms)
    into[0] = '\n'
    :ok(1)
  }

  fn open_file(self) -> Stdin.open_file { :stream }
  fn stat_file(self) -> Stdin.stat_file { :stream }
}

test "input that's always ready gives way when its time is up" with Stdin = Flood {} {
  sim.set_max_delay(0ms)
  var pipe = Pipe(io.stdin(), 1, 8)
  expect not tasks.limit_waits(25ms, () => pipe.read_one_batch()) and Stdin.reads == 25

  // It stops by itself, and doesn't count on one more read being refused.
  expect Stdin.read_into.calls.size == 25
}

test "input that's always ready lets other tasks run" with Stdin = Flood {} {
  sim.set_max_delay(0ms)
  var pipe = Pipe(io.stdin(), 1, 8)
  expect not tasks.cancel_when(() => pipe.read_one_batch(), () => { _ = tasks.sleep(5ms) })
  expect Stdin.reads <= 7
}
