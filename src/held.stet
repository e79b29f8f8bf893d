// Holds an input's unfinished line, so that only whole lines are passed on.
import ./lines { finished_part, newline, unfinished_part }
import ./padding { unpadded }

pub type HeldLine { pub readonly bytes: List<u8> = [] }
  // A finished line is never held back.
  claim not @bytes.has('\n')
  // Nor is a zero at the start of a line.
  claim @bytes.first() != 0

pub fn HeldLine.new() -> HeldLine { HeldLine {} }

// Takes in the input's next bytes, and returns the lines that they finish.
pub fn HeldLine.add(edit self, raw: [u8]) -> List<u8> {
  // No byte of a line is lost, repeated or moved.
  spec given = unpadded(old @bytes + raw)
  claim result + @bytes == given
  claim result.is_empty() or result[result.size - 1] == '\n'
  claim result == finished_part(given) and @bytes == unfinished_part(given) by {
    lines.last_finished_is_unique(@bytes, given, 0)
  }

  fresh: [u8] = if raw.has(0) { padding.strip(raw, not @bytes.is_empty()) } else { raw }
  prove @bytes + fresh == given by {
    prove padding.has_no_padding(@bytes, false)
    padding.unpadded_of_join(@bytes, raw, false)
  }

  last = fresh.find_last(newline) else {
    @bytes.extend(fresh)
    return []
  }

  var finished = replace(edit @bytes, copy fresh[last + 1..])
  finished.extend(fresh[..=last])
  finished
}

// Gives up the unfinished line, once nothing can finish it.
pub fn HeldLine.release(edit self) -> List<u8> {
  claim result == old @bytes and @bytes.is_empty()

  replace(edit @bytes, [])
}

test "a line is held until its newline comes" {
  var held = HeldLine()
  expect held.add("ab").is_empty() and held.add("").is_empty()
  expect held.add("c\nd\ne") == "abc\nd\n".bytes
  expect held.release() == "e".bytes
  expect held.add("f\n") == "f\n".bytes
}
