// Prints the lines of several inputs, and keeps them apart.
import io
import printf
import system
import ./lines { is_unfinished, lines_of, prefixed }

// Tags can make short lines many times their size, so they're written about this much at a time.
const batch_size = 128 * 1024

// How the output says which input a line came from. All the inputs of a run have the same kind.
pub type Mark =
  | bare       // It doesn't, since there's only one.
  | header     // Its name comes before each run of its lines.
  | tag(Text)  // This begins each of its lines.

// Which input some lines came from. A file that's named twice is two inputs.
pub data Label { position: Int, name: Text, mark: Mark = :bare }

// These lines of the input, with its tag if it has one.
pub spec fn Label.marked(self, bytes: [u8]) -> [u8] {
  opaque
  if @mark is :tag(tag) { prefixed(tag.bytes + ": ".bytes, bytes) } else { bytes }
}

// No line is lost, split or moved by a tag, and each gets it once, at its start.
pub proof fn each_line_has_one_tag(label: Label, tag: Text, bytes: [u8]) {
  require label.mark == :tag(tag) and not tag.bytes.has('\n')
  claim lines_of(label.marked(bytes)) == lines_of(bytes).map(line => tag.bytes + ": ".bytes + line)
}

// This isn't an io.Error, so that it can't be taken for a problem with an input.
pub data OutputLost { cause: io.Error }

pub type Printer {
  current: Int? = none,                    // the position of the input that was shown last
  pub readonly is_mid_line: Bool = false,  // the output so far ends with an unfinished line
}

// All that may go between the output so far and the lines of this input.
pub spec fn Printer.gap_before(self, label: Label) -> [u8] {
  line_end = if @is_mid_line { "\n".bytes } else { [] }
  if label.mark is not :header or @current == label.position { return line_end }
  line_end + (if @current is none { [] } else { "\n".bytes }) + header(label.name).bytes
}

// What it has to print for these bytes of an input, and how it's left after that.
pub spec fn Printer.output_for(self, label: Label, bytes: [u8]) -> [u8] {
  if bytes.size == 0 { [] } else { @gap_before(label) + label.marked(bytes) }
}

pub spec fn Printer.after(self, label: Label, bytes: [u8]) -> Printer {
  if bytes.size == 0 { self } else { @showing(label, is_unfinished(bytes)) }
}

// The same for an opening. That gets any header even if it has no lines.
pub spec fn Printer.opening_for(self, label: Label, bytes: [u8]) -> [u8] {
  opaque
  if label.mark is :header { @gap_before(label) + bytes } else { @output_for(label, bytes) }
}

pub spec fn Printer.after_opening(self, label: Label, bytes: [u8]) -> Printer {
  opaque
  if label.mark is :header { @showing(label, is_unfinished(bytes)) } else { @after(label, bytes) }
}

// It makes no difference how many of an input's lines are printed at a time.
pub proof fn output_of_join(printer: Printer, label: Label, front: [u8], back: [u8]) {
  require not is_unfinished(front)
  claim printer.output_for(label, front + back)
    == printer.output_for(label, front) + printer.after(label, front).output_for(label, back)
  claim printer.opening_for(label, front + back)
    == printer.opening_for(label, front)
      + printer.after_opening(label, front).output_for(label, back)

  if label.mark is :tag(tag) { lines.prefixed_of_join(tag.bytes + ": ".bytes, front, back) }
}

pub spec fn Printer.showing(self, label: Label, is_mid_line: Bool) -> Printer {
  Printer { current: label.position, is_mid_line }
}

pub spec fn Printer.with_line_ended(self) -> Printer { Printer { ..self, is_mid_line: false } }

pub fn Printer.new() -> Printer { Printer {} }

// Prints an input's header, if it has one, since an opening gets that even if it has no lines.
pub fn Printer.begin_opening(edit self, label: Label) {
  claim if succeeds {
    io.printed() == (old self).opening_for(label, [])
      and self == (old self).after_opening(label, [])
  }

  if label.mark is not :header { return }
  write(@lead_in(label))
  @current = label.position
  @is_mid_line = false
}

// Prints an input's lines, with its mark. `bytes` has to begin at the start of a line.
pub fn Printer.show(edit self, label: Label, bytes: [u8]) {
  claim if succeeds {
    io.printed() == (old self).gap_before(label) + label.marked(bytes)
  }

  claim if succeeds { self == (old self).showing(label, is_unfinished(bytes)) }

  write(@lead_in(label))
  if label.mark is :tag(tag) { write_prefixed("{tag}: ", bytes, batch_size) } else { write(bytes) }
  @current = label.position
  @is_mid_line = lines.ends_mid_line(bytes)
}

// Prints a message about an input on standard error.
pub fn Printer.notify(edit self, label: Label, message: Str) {
  claim if succeeds {
    io.printed() == if old @is_mid_line { "\n".bytes } else { [] }
  }

  claim if succeeds {
    self == (old self).with_line_ended() and Log.line.calls.size == 1
  }

  @end_line()  // On a terminal, the message would otherwise continue that line.
  Log.line("logtail: {system.unquoted_line(label.name)}: {system.unquoted_line(message)}")
}

pub fn Printer.report_restart(edit self, label: Label, reason: Str) {
  @notify(label, "{reason}; starting it again")
}

pub fn Printer.report_cut(edit self, label: Label, reason: Str) {
  @notify(label, "{reason}; its last line may be cut short")
}

pub fn Printer.end_line(edit self) {
  claim if succeeds {
    io.printed() == if old @is_mid_line { "\n".bytes } else { [] }
  }

  claim if succeeds { self == (old self).with_line_ended() }

  if @is_mid_line { write("\n") }
  @is_mid_line = false
}

// Whether standard output is redirected to this file. Following it would feed the command its own
// output until the disk was full, or take it from a pipe's reader. It's false on a system that
// doesn't let us ask.
pub fn is_written_to(file: io.Stat) -> Bool {
  if file.kind is not :file | :pipe { return false }
  output = io.stat("/dev/stdout") catch _ { return false }
  output is some(stat) and stat.is_same_file(file)
}

// Returns what goes between the output so far and the lines of this input.
fn Printer.lead_in(self, label: Label) -> Text {
  claim result.bytes == @gap_before(label)

  // Nothing comes between two runs of whole lines from one input.
  claim if @current == label.position and not @is_mid_line { result.is_empty() }

  // What follows always begins a line of its own.
  claim if @is_mid_line { result.size > 0 and result[0] == '\n' }
  claim result.is_empty() or result[result.size - 1] == '\n'

  // With headers, it's never left under another input's name. Without them, it adds no line.
  claim if label.mark is not :header {
    result == if @is_mid_line { "\n" } else { "" }
  } else if @current != label.position {
    result.ends_with(header(label.name))
  }

  var text = ""
  if @is_mid_line { text.add("\n") }
  if label.mark is :header and @current != label.position {
    if @current is not none { text.add("\n") }
    text.add(header(label.name))
  }

  text
}

fn header(name: Str) -> Text { "==> {printable(name)} <==\n" }

// Returns a name as headers and tags show it. A byte that isn't UTF-8 is written as in messages.
pub fn printable(name: Str) -> Text {
  raw = system.raw_name_bytes(name)
  var shown = "", at = 0
  while at < raw.size {
    if raw.decode_char(at) is some((_, size)) {
      shown.add(printf.replace_control_chars(system.decode_file_name(raw[at..at + size])))
      at += size
    } else {
      shown.add("\\x\{{Int(raw[at]).hex(2)}}")
      at += 1
    }
  }

  shown
}

// Writes each line after this prefix. A line that doesn't fit in its batch isn't copied, since it
// may be huge.
fn write_prefixed(prefix: [u8], bytes: [u8], max_batch: Size) {
  claim if succeeds { io.printed() == prefixed(prefix, bytes) }

  var batch = List<u8>(), rest = bytes
  while not rest.is_empty() {
    invariant io.printed() is some(written)
      and written + batch + prefixed(prefix, rest) == prefixed(prefix, bytes)

    line = lines.first_line(rest)
    batch.extend(prefix)
    if batch.size + line.size <= max_batch {
      batch.extend(line)
    } else {
      write(batch)
      write(line)
      batch.clear()
    }

    rest = rest[line.size..]
  }

  write(batch)
}

fn write(bytes: [u8]) {
  if bytes.is_empty() { return }
  io.write_stdout(bytes) catch cause { fail OutputLost { cause } }
}

expect header("a\nb") == "==> a\u{fffd}b <==\n"
