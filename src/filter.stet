// Says which lines are picked.

pub type Filter {
  // These are in lower case if case is ignored.
  matches: List<List<u8>>,
  excludes: List<List<u8>>,
  ignores_case: Bool,
}

spec fn is_same_byte(first: u8, second: u8, ignores_case: Bool) -> Bool {
  first == second
    or (ignores_case and 'A' <= first <= 'Z' and second == first + 32)
    or (ignores_case and 'A' <= second <= 'Z' and first == second + 32)
}

spec fn has_text(line: [u8], text: [u8], ignores_case: Bool) -> Bool {
  any start in 0..line.size + 1 { has_text_at(line, text, start, ignores_case) }
}

spec fn has_text_at(line: [u8], text: [u8], start: Int, ignores_case: Bool) -> Bool {
  0 <= start <= line.size - text.size
    and every at in 0..text.size { is_same_byte(line[start + at], text[at], ignores_case) }
}

spec fn folded(bytes: [u8], ignores_case: Bool) -> [u8] {
  if ignores_case { bytes.lower_ascii() } else { bytes }
}

pub spec fn Filter.has_to_pick(self, line: [u8]) -> Bool {
  (@matches.size == 0 or any text in @matches { folded(line, @ignores_case).contains(text) })
    and not any text in @excludes { folded(line, @ignores_case).contains(text) }
}

pub fn Filter.new(matches: [List<u8>], excludes: [List<u8>], ignores_case: Bool) -> Filter {
  claim result.picks_all() == (matches.size == 0 and excludes.size == 0)

  // A line is picked if it has any match text, or none was given, and has no exclude text.
  claim every line: List<u8> {
    result.has_to_pick(line)
      == ((matches.size == 0 or any text in matches { has_text(line, text, ignores_case) })
        and not any text in excludes { has_text(line, text, ignores_case) })
  }

  if not ignores_case { return Filter { matches, excludes, ignores_case } }
  Filter {
    matches: matches.map(text => text.lower_ascii()),
    excludes: excludes.map(text => text.lower_ascii()),
    ignores_case,
  }
}

pub fn Filter.picks_all(self) -> Bool { @matches.is_empty() and @excludes.is_empty() }

pub fn Filter.picks(self, line: [u8]) -> Bool {
  claim result == @has_to_pick(line)

  searched: [u8] = if @ignores_case { line.lower_ascii() } else { line }
  (@matches.is_empty() or has_any(searched, @matches)) and not has_any(searched, @excludes)
}

// One search of many lines is much quicker than a search of each, and most have no match text.
pub fn Filter.may_pick_among(self, bytes: [u8]) -> Bool {
  claim every end in 0..bytes.size + 1 {
    every start in 0..end { result or not @has_to_pick(bytes[start..end]) }
  } by {
    has_texts_of_part(bytes, start, end, @matches, @ignores_case)
  }

  if @matches.is_empty() { return true }
  searched: [u8] = if @ignores_case { bytes.lower_ascii() } else { bytes }
  has_any(searched, @matches)
}

fn has_any(bytes: [u8], texts: [List<u8>]) -> Bool { texts.any(text => bytes.contains(text)) }

proof fn has_texts_of_part(
  bytes: [u8],
  start: Int,
  end: Int,
  texts: [List<u8>],
  ignores_case: Bool,
) {
  require 0 <= start <= end <= bytes.size

  spec part = folded(bytes[start..end], ignores_case)
  claim every text in texts {
    not part.contains(text) or folded(bytes, ignores_case).contains(text)
  }

  prove every text in texts {
    every at in 0..part.size + 1 {
      not appears_at(part, text, at) or appears_at(folded(bytes, ignores_case), text, start + at)
    }
  }
}

test "a line needs any match text, and no exclude text" {
  filter = Filter([copy "a.c".bytes, copy "ERR".bytes], [copy "noise".bytes], false)
  expect filter.picks("an ERR\n") and filter.picks("a.c")
  expect not filter.picks(each("abc\n", "err\n", "ERR noise\n", "\n"))
}

test "ignoring case joins A to Z with a to z, and no other bytes" {
  for first in 0..256 {
    filter = Filter([[u8(first)]], [], true)
    for second in 0..256 {
      is_pair = (first - second).abs() == 32 and 'A' <= u8(min(first, second)) <= 'Z'
      expect filter.picks([u8(second)]) == (first == second or is_pair)
    }
  }
}
