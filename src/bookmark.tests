import system { FakeDisk }

with Fs, Disk, FileInfo, FileControl = FakeDisk.new()

fn log_of(size: Size) -> io.File {
  Fs.files["log"] = List.filled_by(size, at => u8(at % 251))
  io.open_to_write("log")
}

fn bookmark_at(file: io.File, offset: Size) -> Bookmark {
  Bookmark.at(file, offset) else panic("the file reaches that far")
}

test "reading on remembers the same bytes as starting there" {
  file = log_of(12_000)
  var bookmark = Bookmark.at_start(), buffer = List.filled(each(1000, 4095, 4096, 4097), u8(0))
  while bookmark.offset < 12_000 {
    expected = min(buffer.size, 12_000 - bookmark.offset)
    expect bookmark.read_on(file, edit buffer) == :fresh(expected)
    expect bookmark == Bookmark { ..bookmark_at(file, bookmark.offset), seen_size: 12_000 }
  }

  expect bookmark.read_on(file, edit buffer) == :fresh(0)
}

test "a change to any end of the remembered bytes is noticed" {
  file = log_of(12_000)
  bookmark = bookmark_at(file, 10_000)
  file.write_at(each(0, 4095, 10_000 - 4096, 9999), [255])
  expect bookmark.find_change(file) == :rewritten
}

test "a file that's one byte short has shrunk" {
  size = each(1, 4096, 10_000)
  file = log_of(size)
  bookmark = bookmark_at(file, size)
  expect bookmark.find_change(file) is none
  file.resize(size - 1)
  expect bookmark.find_change(file) == :shrank and Bookmark.at(file, size) is none
}

test "a first read that doesn't match the file isn't passed on" {
  file = log_of(4)
  var bookmark = Bookmark.at_start(), buffer = copy "old!".bytes
  Disk.read_at_yielding.answer_next(:ok(4))  // This leaves the old bytes in the buffer.
  expect bookmark.read_on(file, edit buffer) == :changed(:rewritten) and bookmark.offset == 0
}
