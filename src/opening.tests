import system { FakeDisk }
import ./model { SmallChunk, SmallCount, Symbol }

with Fs, Disk, FileInfo, FileControl = FakeDisk.new()

fn open_log(log: [u8]) -> io.File {
  Fs.files["log"] = copy log
  io.open("log")
}

test "the last lines are exact, wherever chunk edges fall" (
  symbols: List<Symbol>,
  count: SmallCount,
  holds_unfinished: Bool,
  chunk_size: SmallChunk,
) {
  log = model.bytes_of(symbols)
  Opening { chain, finished, end } = read(open_log(log), count, holds_unfinished, chunk_size)
  var shown = List<u8>()
  chain.drain(finished, piece => shown.extend(piece))
  expect end.offset == log.size
  if holds_unfinished {
    expect shown == model.last_finished_lines(log, count) + model.unfinished_line(log)
  } else {
    expect shown == model.last_lines(log, count)
  }
}

test "reading stops at the chunk with the newline before the first line" {
  log = "123\n".repeat(1000)
  expect read_backward(open_log(log), log.size, 4, 8) is some(chain) and chain.newlines == 6
  expect Disk.read_at.calls.size == 3
}

test "a file that has shrunk gives no lines" {
  expect read_backward(open_log("a\n"), 3, 1, 2) is none
}
