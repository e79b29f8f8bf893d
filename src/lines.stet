// Says where the last lines of some bytes begin. A line ends with LF, and no other byte is special.

pub const newline: u8 = '\n'

pub type LineCount = Int where it >= 0

pub spec fn newlines_in(bytes: [u8]) -> Int { bytes.count(byte => byte == '\n') }

pub spec fn is_unfinished(bytes: [u8]) -> Bool { bytes.size > 0 and bytes[bytes.size - 1] != '\n' }

// An unfinished line counts as one of these.
pub spec fn lines_in(bytes: [u8]) -> Int { newlines_in(bytes) + Int(is_unfinished(bytes)) }

pub spec fn first_line_size(bytes: [u8]) -> Int {
  claim min(1, bytes.size) <= result <= bytes.size
  claim result == bytes.size or bytes[result - 1] == '\n'
  claim every at in 0..result - 1 { bytes[at] != '\n' }

  first = bytes.first() else return 0
  if first == '\n' { 1 } else { 1 + first_line_size(bytes[1..]) }
}

// Whether `part` is the end of `bytes`, from the start of a line on.
pub spec fn is_ending(part: [u8], bytes: [u8]) -> Bool {
  part.size <= bytes.size
    and part == bytes[bytes.size - part.size..]
    and (part.size == bytes.size or bytes[bytes.size - part.size - 1] == '\n')
}

// The last `count` finished lines and then the unfinished one, which is how a followed file opens.
pub spec fn last_finished(bytes: [u8], count: Int) -> [u8] {
  claim is_ending(result, bytes)
  claim if count >= 0 { newlines_in(result) == min(count, newlines_in(bytes)) }
  claim if newlines_in(bytes) <= count { result == bytes }

  last = bytes.last() else return []
  if last == '\n' and count <= 0 { return [] }
  last_finished(bytes[..bytes.size - 1], count - Int(last == '\n')) + [last]
}

// The last `count` lines, of which an unfinished one is the last.
pub spec fn last_lines(bytes: [u8], count: Int) -> [u8] {
  claim if count > 0 { is_ending(result, bytes) }
  claim if count >= 0 { lines_in(result) == min(count, lines_in(bytes)) }

  if count <= 0 { [] } else { last_finished(bytes, count - Int(is_unfinished(bytes))) }
}

// All that follows the last newline, and all that comes before that.
pub spec fn unfinished_part(bytes: [u8]) -> [u8] { last_finished(bytes, 0) }

pub spec fn finished_part(bytes: [u8]) -> [u8] {
  claim result + unfinished_part(bytes) == bytes and not is_unfinished(result)

  bytes[..bytes.size - unfinished_part(bytes).size]
}

// It makes no difference where the bytes are cut in two.
pub proof fn last_finished_of_join(front: [u8], back: [u8], count: Int) {
  require count >= 0
  claim last_finished(front + back, count)
    == if newlines_in(back) > count {
      last_finished(back, count)
    } else {
      last_finished(front, count - newlines_in(back)) + back
    }
}

// Holding back an unfinished line, and putting it before the next bytes, gives the same lines.
pub proof fn parts_of_join(front: [u8], back: [u8]) {
  spec rest = unfinished_part(front) + back
  claim finished_part(front + back) == finished_part(front) + finished_part(rest)
  claim unfinished_part(front + back) == unfinished_part(rest)

  last_finished_of_join(front, back, 0)
}

// Only one ending has the right number of newlines.
pub proof fn last_finished_is_unique(part: [u8], bytes: [u8], count: Int) {
  require count >= 0 and is_ending(part, bytes)
  require newlines_in(part) == min(count, newlines_in(bytes))
  claim part == last_finished(bytes, count)
}

// Each line with its newline, and then the unfinished one.
pub spec fn lines_of(bytes: [u8]) -> List<List<u8>> {
  if bytes.size == 0 { return [] }
  size = first_line_size(bytes)
  [bytes[..size]] + lines_of(bytes[size..])
}

// The bytes with this prefix before each of their lines.
pub spec fn prefixed(prefix: [u8], bytes: [u8]) -> [u8] {
  if bytes.size == 0 { return [] }
  size = first_line_size(bytes)
  prefix + bytes[..size] + prefixed(prefix, bytes[size..])
}

// It makes no difference how many lines get their prefix at a time.
pub proof fn prefixed_of_join(prefix: [u8], front: [u8], back: [u8]) {
  require not is_unfinished(front)
  claim prefixed(prefix, front + back) == prefixed(prefix, front) + prefixed(prefix, back)

  if front.size > 0 {
    size = first_line_size(front)
    prefixed_of_join(prefix, front[size..], back)
  }
}

pub fn count_newlines(bytes: [u8]) -> Size {
  claim result == newlines_in(bytes)

  bytes.count(byte => byte == newline)
}

// Whether the last line has no newline yet.
pub fn ends_mid_line(bytes: [u8]) -> Bool {
  claim result == (bytes.size > 0 and bytes[bytes.size - 1] != '\n')

  bytes.last() is some(last) and last != newline
}

// Returns the bytes up to and including the first newline, or all of them if there's none.
pub fn first_line(bytes: [u8]) -> [u8] {
  claim result == bytes[..first_line_size(bytes)]

  if bytes.find(newline) is some(at) { bytes[..=at] } else { bytes }
}

// Returns the last line, whether or not it's finished.
pub fn last_line(bytes: [u8]) -> [u8] {
  require not bytes.is_empty()

  if bytes[..bytes.size - 1].find_last(newline) is some(at) { bytes[at + 1..] } else { bytes }
}

// Returns where the last `count` finished lines begin, or 0 if there aren't that many. They're
// followed by the unfinished line, if there is one.
pub fn start_of_last(bytes: [u8], count: LineCount) -> Size {
  claim result <= bytes.size
  claim newlines_in(bytes[result..]) == min(count, newlines_in(bytes))
  claim if newlines_in(bytes) <= count { result == 0 }

  // The output never begins in the middle of a line.
  claim result == 0 or bytes[result - 1] == '\n'
  claim bytes[result..] == last_finished(bytes, count) by {
    last_finished_is_unique(bytes[result..], bytes, count)
  }

  var end: Size = bytes.size, passed = 0
  while bytes[..end].find_last(newline) is some(at) {
    invariant end <= bytes.size and passed == newlines_in(bytes[end..]) and passed <= count

    if passed == count { return at + 1 }
    passed += 1
    end = at
  }

  0
}

// Returns how many of the last `count` lines are finished, given that an unfinished one counts as a
// line. It's none if nothing at all is wanted.
pub fn finished_among(count: LineCount, has_unfinished: Bool) -> LineCount? {
  claim (result is none) == (count == 0)
  claim if result is some(finished) { finished + Int(has_unfinished) == count }

  if count == 0 { none } else { count - Int(has_unfinished) }
}

expect start_of_last("a\nb\nc\n", 2) == 2
expect start_of_last("a\nb\nc\n", 0) == 6
expect start_of_last("a\nb\nc\n", 3) == 0
expect start_of_last("a\nb\nc", 1) == 2
expect start_of_last("a\nb\nc", 0) == 4
expect start_of_last("\n\n\n", 1) == 2
expect start_of_last("", Int.max_value()) == 0
expect first_line("a\nb\n") == "a\n".bytes and first_line("ab") == "ab".bytes
expect last_line("a\nb\n") == "b\n".bytes and last_line("a\nb") == "b".bytes
expect count_newlines("a\r\n\rb\n") == 2
expect ends_mid_line("a\nb") and not ends_mid_line("a\n") and not ends_mid_line("")
