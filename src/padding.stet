// Padding is the zero bytes at the start of a line, which are no part of it. A log that's emptied
// under a writer that keeps its place gets as many of them as it had bytes.
import ./lines {
  finished_part, is_unfinished, last_finished, last_lines, newlines_in, unfinished_part,
}

const zero = ascii_set("\0")

// An input's lines.
pub spec fn unpadded(bytes: [u8]) -> [u8] { unpadded_from(bytes, false) }

// What's left of some bytes without their padding. `is_mid_line` says that they continue a line.
pub spec fn unpadded_from(bytes: [u8], is_mid_line: Bool) -> [u8] {
  claim has_no_padding(result, is_mid_line) and result.size <= bytes.size

  // Nothing but zeros is ever left out, and none from bytes that have no padding.
  claim result.filter(byte => byte != 0) == bytes.filter(byte => byte != 0)
  claim if has_no_padding(bytes, is_mid_line) { result == bytes }

  last = bytes.last() else return []
  before = unpadded_from(bytes[..bytes.size - 1], is_mid_line)
  if last == 0 and not is_mid_line_after(before, is_mid_line) { before } else { before + [last] }
}

pub spec fn has_no_padding(bytes: [u8], is_mid_line: Bool) -> Bool {
  every at in 0..bytes.size {
    bytes[at] != 0 or if at == 0 { is_mid_line } else { bytes[at - 1] != '\n' }
  }
}

// Whether a line is unfinished after these bytes, given whether one was before them.
pub spec fn is_mid_line_after(bytes: [u8], was_mid_line: Bool) -> Bool {
  if bytes.size == 0 { was_mid_line } else { is_unfinished(bytes) }
}

// Whether the bytes begin with just this many zeros.
pub spec fn begins_with_zeros(bytes: [u8], count: Int) -> Bool {
  0 <= count <= bytes.size
    and (every at in 0..count { bytes[at] == 0 })
    and (count == bytes.size or bytes[count] != 0)
}

// It makes no difference where the bytes are cut in two.
pub proof fn unpadded_of_join(front: [u8], back: [u8], is_mid_line: Bool) {
  spec first = unpadded_from(front, is_mid_line)
  claim unpadded_from(front + back, is_mid_line)
    == first + unpadded_from(back, is_mid_line_after(first, is_mid_line))
}

// What comes before some bytes only decides whether the zeros that they begin with are kept.
pub proof fn unpadded_after_zeros(bytes: [u8], count: Int) {
  require begins_with_zeros(bytes, count)
  claim unpadded(bytes) == unpadded(bytes[count..])
  claim unpadded_from(bytes, true) == repeated_byte(0, count) + unpadded(bytes)
  claim (unpadded(bytes).size == 0) == (count == bytes.size)

  if bytes.size > count { unpadded_after_zeros(bytes[..bytes.size - 1], count) }
  if bytes.size == count and count > 0 { unpadded_after_zeros(bytes[..count - 1], count - 1) }
}

// Holding back an unfinished line, and putting it before the next bytes, gives the same lines.
pub proof fn parts_of_join(front: [u8], back: [u8]) {
  spec held = unfinished_part(unpadded(front))
  spec rest = unpadded(held + back)
  claim finished_part(unpadded(front + back))
    == finished_part(unpadded(front)) + finished_part(rest)
  claim unfinished_part(unpadded(front + back)) == unfinished_part(rest)

  last_lines_are_unpadded(front, 0)
  unpadded_of_join(front, back, false)
  unpadded_of_join(held, back, false)
  lines.parts_of_join(unpadded(front), unpadded_from(back, is_unfinished(held)))
}

pub proof fn last_lines_are_unpadded(bytes: [u8], count: Int) {
  claim unpadded(last_finished(unpadded(bytes), count)) == last_finished(unpadded(bytes), count)
  claim unpadded(last_lines(unpadded(bytes), count)) == last_lines(unpadded(bytes), count)
}

pub fn leading_zeros(bytes: [u8]) -> Size {
  claim begins_with_zeros(bytes, result)

  bytes.skip(0, zero)
}

// Returns a copy of the bytes without their padding. Bytes that have no zero don't need one.
pub fn strip(bytes: [u8], is_mid_line: Bool) -> List<u8> {
  claim result == unpadded_from(bytes, is_mid_line)

  var kept = List<u8>(), rest = bytes
  if not is_mid_line { rest = skip_padding(rest) }
  while find_padding(rest) is some(at) {
    invariant kept + unpadded_from(rest, true) == unpadded_from(bytes, is_mid_line)

    proof unpadded_of_join(rest[..at], rest[at..], true)
    kept.extend(rest[..at])
    rest = skip_padding(rest[at..])
  }

  kept.extend(rest)
  kept
}

// `bytes` has to begin at the start of a line.
fn skip_padding(bytes: [u8]) -> [u8] {
  claim unpadded_from(result, true) == unpadded(bytes)

  count = leading_zeros(bytes)
  proof unpadded_after_zeros(bytes, count)
  proof unpadded_after_zeros(bytes[count..], 0)
  bytes[count..]
}

// Returns where the first padding after a newline begins.
fn find_padding(bytes: [u8]) -> Size? {
  claim has_no_padding(bytes[..result else bytes.size], true)
  claim if result is some(at) { at > 0 and bytes[at - 1] == '\n' }

  found = bytes.find_bytes("\n\0")
  prove every at in 1..(found else bytes.size - 1) + 1 {
    not appears_at(bytes, "\n\0", at - 1) and (bytes[at] != 0 or bytes[at - 1] != '\n')
  }

  (try found) + 1
}

expect strip("\0\0a\0\n\0\n\0\0b\n\0", false) == "a\0\n\nb\n".bytes
expect strip("\0\0\n\0a", true) == "\0\0\na".bytes
