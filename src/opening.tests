import system { FakeDisk }
import ./model { Request, SmallChunk, SmallCount, Symbol }
import ./requests { picking_for }
import ./writer { Move, RacingWriter }

with Fs, Disk, FileInfo, FileControl = FakeDisk.new()

fn open_log(log: [u8]) -> io.File {
  Fs.files["log"] = copy log
  io.open("log")
}

fn read(
  file: io.File,
  count: LineCount,
  follows: Bool,
  chunk_size: ChunkSize,
  request: Request = Request {},
) -> Opening {
  var search = Search(file, count, follows, chunk_size, picking_for(request))
  while not search.is_over() { search.read_on(file) }
  search.finish()
}

test "a file's last lines are exact, wherever chunk edges fall" (
  symbols: List<Symbol>,
  count: SmallCount,
  follows: Bool,
  chunk_size: SmallChunk,
) {
  log = model.bytes_of(symbols)
  Opening { last_lines, end, .. } = read(open_log(log), count, follows, chunk_size)
  shown = last_lines.list().flatten()
  expect end.offset == log.size
  if follows {
    expect shown == model.last_finished_lines(log, count) + model.unfinished_line(log)
  } else {
    expect shown == model.last_lines(log, count)
  }
}

test "a file's last lines are exact when runs of zeros span several chunks" (
  symbols: List<Symbol>,
  run: SmallChunk,
  count: SmallCount,
  chunk_size: SmallChunk,
) {
  log = model.bytes_of(symbols)
    .flat_map(byte => List.filled(if byte == 0 { 3 * run } else { 1 }, byte))
  Opening { last_lines, .. } = read(open_log(log), count, false, chunk_size)
  expect last_lines.list().flatten() == model.last_lines(log, count)
}

test "a file's last picked lines and their context are exact, wherever chunk edges fall" (
  rows: List<List<Symbol>>,
  request: Request,
  count: SmallCount,
  chunk_size: SmallChunk,
) {
  log = model.log_of(rows)
  all = model.each_line(log)
  Opening { last_lines, .. } = read(open_log(log), count, false, chunk_size, request)
  expect last_lines.list().flatten() == request.shown_of(all, all.size, count)
}

fn check_following(first: [u8], added: [u8], request: Request, count: Size, chunk_size: ChunkSize) {
  opening = read(open_log(first), count, true, chunk_size, request)
  var picker = opening.picker else panic("it's to be followed")
  (finished, held) = model.split_lines(first)
  shown = request.shown_of(finished, finished.size, count)
  expect (take opening.last_lines).list().flatten() == shown + held

  all = model.each_line(concat([first, added]))
  expect shown + picker.pick(all[finished.size..].flatten())
    == request.shown_of(all, finished.size, count)
}

test "context carries on from the opening into following" (
  first: List<List<Symbol>>,
  added: List<List<Symbol>>,
  request: Request,
  count: SmallCount,
  chunk_size: SmallChunk,
) {
  check_following(model.log_of(first), model.log_of(added), request, count, chunk_size)
}

test "context carries on wherever the opening falls between two picked lines" {
  request = Request { wanted: :letter, before: each(0..3), after: each(0..3) }
  (count, chunk_size) = (each(0, 1), each(1, 4, 8))
  for distance in 0..8 {
    log = concat(["a\n", "1\n2\n3\n4\n5\n6\n7\n".bytes[..2 * distance], "a\n"])
    for cut in 0..log.size {
      check_following(log[..cut], log[cut..], request, count, chunk_size)
    }
  }
}

test "context carries on from an opening when whole chunks of lines are passed over" (
  gaps: List<SmallCount>,
  before: model.SmallReach,
  after: model.SmallReach,
  count: SmallCount,
  chunk_size: SmallChunk,
) {
  runs = gaps.map(gap => List.filled_by(3 * gap, number => "{number}\n").join(""))
  request = Request { wanted: :letter, before, after }
  check_following(runs.join("a\n"), "x\na\n", request, count, 3 * chunk_size)
}

test "picking reads back only to the newline before the first line that may be shown" {
  (count, before, stop) = each((0, 0, 4005), (0, 1, 4001), (1, 0, 3999), (1, 2, 3991))
  file = open_log("123\n".repeat(1000) + "a\n123\n")
  var search = Search(file, count, true, 1, picking_for(Request { wanted: :letter, before }))
  search.read_on(file)
  expect search.is_over() and search.at == stop
}

test "reading stops at the chunk with the newline before the first line" {
  file = open_log("123\n".repeat(1000))
  var search = Search(file, 4, true, 8)
  search.read_on(file)
  expect search.is_over() and search.chain.newlines == 6

  // It takes two reads to remember the file's bytes, and two to compare them.
  expect Disk.read_at.calls.size == 2 + 3 + 2
}

test "a file that has shrunk gives no lines" {
  file = open_log("a\nb")
  var search = Search(file, 1, true, 2)
  io.open_to_write("log").resize(2)
  expect search.read_chunk(file) fails Change.shrank
}

fn can_read_backward_during(log: [u8], take moves: List<Move>) -> Bool {
  file = open_log(log)
  with Disk = RacingWriter("log", moves) { can_read_backward(file) }
}

test "a log that's being written as it's opened isn't taken for a pipe" {
  expect can_read_backward_during("", [:pause, :append])

  // It stays empty, so no read ever matches the size that it had.
  expect can_read_backward_during("a\n", [:pause, :empty])
}

test "a log that's emptied and refilled within a tick of the disk's clock isn't taken for a pipe" {
  expect can_read_backward_during("a\n", [:pause, :empty, :finish])
  expect can_read_backward_during("", [:pause, :append, :empty])
}

test "a file that always misreports its size is read forward" {
  file = open_log("a\n")
  stat = io.Stat { ..file.stat(), size: each(0, 4096) }
  for _ in 0..=size_checks { Disk.stat_file.answer_next(:ok(stat)) }
  expect not can_read_backward(file)
}

test "a file that refuses a read past its real end is read forward" {
  Disk.read_at_yielding.answer_next(:failed(:denied))
  expect not can_read_backward(open_log("a\n"))
}
