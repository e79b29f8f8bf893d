// The plain version that the tests compare with. It calls nothing of the program's.

// Generated logs have few kinds of byte, so that newlines often meet each other and chunk edges.
pub table Symbol | byte: u8 {
  newline        | '\n'
  letter         | 'a'
  return_key     | '\r'
  not_utf8       | 0xff
  zero           | 0
}

pub type SmallCount = Int where 0 <= it <= 8
pub type SmallChunk = Int where 1 <= it <= 9

pub fn bytes_of(symbols: [Symbol]) -> List<u8> { symbols.map(symbol => symbol.byte) }

// Returns the finished lines, each with its newline, and then the unfinished one. Zeros at the
// start of a line are no part of it.
pub fn split_lines(log: [u8]) -> (List<List<u8>>, List<u8>) {
  var finished = List<List<u8>>(), line = List<u8>()
  for byte in log {
    if byte == 0 and line.is_empty() { continue }
    line.push(byte)
    if byte == '\n' { finished.push(replace(edit line, [])) }
  }

  (finished, line)
}

// An unfinished line counts as one of these.
pub fn last_lines(log: [u8], count: Size) -> List<u8> {
  (finished, unfinished) = split_lines(log)
  all = if unfinished.is_empty() { finished } else { finished + [unfinished] }
  all.last_items(count).flatten()
}

pub fn all_lines(log: [u8]) -> List<u8> { last_lines(log, log.size) }

pub fn last_finished_lines(log: [u8], count: Size) -> List<u8> {
  split_lines(log).0.last_items(count).flatten()
}

pub fn unfinished_line(log: [u8]) -> List<u8> { split_lines(log).1 }
