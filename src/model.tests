// The plain version that the tests compare with. It calls nothing of the program's.

// Generated logs have few kinds of byte, so that newlines often meet each other and chunk edges.
pub table Symbol | byte: u8 {
  newline        | '\n'
  letter         | 'a'
  return_key     | '\r'
  not_utf8       | 0xff
  zero           | 0
}

pub type SmallCount = Int where 0 <= it <= 8
pub type SmallChunk = Int where 1 <= it <= 9

pub fn bytes_of(symbols: [Symbol]) -> List<u8> { symbols.map(symbol => symbol.byte) }

// This makes logs with more lines than `bytes_of` does.
pub fn log_of(rows: [List<Symbol>]) -> List<u8> { rows.map(row => bytes_of(row)).join(['\n']) }

// Returns the finished lines, each with its newline, and then the unfinished one. Zeros at the
// start of a line are no part of it.
pub fn split_lines(log: [u8]) -> (List<List<u8>>, List<u8>) {
  var finished = List<List<u8>>(), line = List<u8>()
  for byte in log {
    if byte == 0 and line.is_empty() { continue }
    line.push(byte)
    if byte == '\n' { finished.push(replace(edit line, [])) }
  }

  (finished, line)
}

// An unfinished line counts as one of these.
pub fn each_line(log: [u8]) -> List<List<u8>> {
  (finished, unfinished) = split_lines(log)
  if unfinished.is_empty() { finished } else { finished + [unfinished] }
}

pub fn last_lines(log: [u8], count: Size) -> List<u8> { each_line(log).last_items(count).flatten() }

pub fn all_lines(log: [u8]) -> List<u8> { last_lines(log, log.size) }

pub fn last_finished_lines(log: [u8], count: Size) -> List<u8> {
  split_lines(log).0.last_items(count).flatten()
}

pub fn unfinished_line(log: [u8]) -> List<u8> { split_lines(log).1 }

pub fn tagged(tag: Str, shown: [u8]) -> List<u8> {
  each_line(shown).flat_map(line => concat([tag, ": ", line]))
}

pub table Word | bytes: [u8] {
  letter       | ['a']
  capital      | ['A']
  two_letters  | ['a', 'a']
  return_key   | ['\r']
  not_utf8     | [0xff]
}

pub type SmallReach = Int where 0 <= it <= 3

// The options that pick lines.
pub data Request {
  wanted: Word? = none,
  also_wanted: Word? = none,
  unwanted: Word? = none,
  ignores_case: Bool = false,
  before: SmallReach = 0,
  after: SmallReach = 0,
}

fn texts_of(words: [Word?]) -> List<List<u8>> { words.filter_map(word => copy (try word).bytes) }

pub fn Request.matches(self) -> List<List<u8>> { texts_of([@wanted, @also_wanted]) }

pub fn Request.excludes(self) -> List<List<u8>> { texts_of([@unwanted]) }

fn Request.finds(self, text: [u8], line: [u8]) -> Bool {
  if @ignores_case { line.upper_ascii().contains(text.upper_ascii()) } else { line.contains(text) }
}

fn Request.picks(self, line: [u8]) -> Bool {
  if @excludes().any(text => @finds(text, line)) { return false }
  @matches().is_empty() or @matches().any(text => @finds(text, line))
}

// What's shown of a file's lines with `-n count`, if it had `opened_with` of them at the opening.
pub fn Request.shown_of(self, lines: [List<u8>], opened_with: Int, count: Size) -> List<u8> {
  picked = List.filled_by(lines.size, at => at).filter(at => @picks(lines[at]))
  asked_for = copy picked.filter(at => at < opened_with).last_items(count)
    + picked.filter(at => at >= opened_with)

  var shown = List<u8>(), previous: Int? = none
  for at, line in lines {
    if not asked_for.any(pick => pick - @before <= at <= pick + @after) { continue }
    if @before + @after > 0 and previous is not none and previous != at - 1 { shown.extend("--\n") }
    shown.extend(line)
    previous = at
  }

  shown
}
