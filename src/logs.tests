// Writes to files on a test's disk, as a log's own program would.
import io

pub fn append(path: Path, bytes: [u8]) { io.open_to_write(path).add(bytes) }

// Truncates the file in place, and writes it again.
pub fn rewrite(path: Path, bytes: [u8]) {
  file = io.open_to_write(path)
  file.resize(0)
  file.add(bytes)
}

// Makes the input with this number, for a DiskWithPipes to treat as a pipe.
pub fn make_pipe(position: Int, sent: Str) -> io.Stat {
  append("./{position}", sent)
  io.stat("./{position}") else panic("it has just been made")
}
