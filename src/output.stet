// Prints the lines of several inputs, and keeps them apart.
import io
import printf
import system
import ./lines

// Which input some lines came from. A file that's named twice is two inputs.
pub data Label { position: Int, name: Text }

// This isn't an io.Error, so that it can't be taken for a problem with an input.
pub data OutputLost { cause: io.Error }

pub type Printer {
  has_headers: Bool,
  current: Int? = none,       // the position of the input that was shown last
  is_mid_line: Bool = false,  // the output so far ends with an unfinished line
}

pub fn Printer.new(has_headers: Bool) -> Printer { Printer { has_headers } }

// Prints an input's lines, under its name. `bytes` has to begin at the start of a line.
pub fn Printer.show(edit self, label: Label, bytes: [u8]) {
  claim if succeeds { io.printed() == (old self).lead_in(label).bytes + bytes }
  claim if succeeds {
    @current == label.position and @is_mid_line == lines.ends_mid_line(bytes)
  }

  write(@lead_in(label))
  write(bytes)
  @current = label.position
  @is_mid_line = lines.ends_mid_line(bytes)
}

// Prints a message about an input on standard error.
pub fn Printer.notify(edit self, label: Label, message: Str) {
  @end_line()  // On a terminal, the message would otherwise continue that line.
  Log.line("logtail: {system.unquoted_line(label.name)}: {system.unquoted_line(message)}")
}

pub fn Printer.end_line(edit self) {
  if @is_mid_line { write("\n") }
  @is_mid_line = false
}

// Whether standard output is redirected to this file. Following it would feed the command its own
// output until the disk was full. It's false on a system that doesn't let us ask.
pub fn is_written_to(file: io.Stat) -> Bool {
  if file.kind is not :file { return false }
  output = io.stat("/dev/stdout") catch _ { return false }
  output is some(stat) and stat.is_same_file(file)
}

// Returns what goes between the output so far and the lines of this input.
fn Printer.lead_in(self, label: Label) -> Text {
  // What follows always begins a line of its own.
  claim if @is_mid_line { result.size > 0 and result[0] == '\n' }
  claim result.is_empty() or result[result.size - 1] == '\n'

  // It's never left under another input's name.
  claim if @has_headers and @current != label.position { result.ends_with(header(label.name)) }

  var text = ""
  if @is_mid_line { text.add("\n") }
  if @has_headers and @current != label.position {
    if @current is not none { text.add("\n") }
    text.add(header(label.name))
  }

  text
}

fn header(name: Str) -> Text { "==> {printf.replace_control_chars(name)} <==\n" }

fn write(bytes: [u8]) {
  if bytes.is_empty() { return }
  io.write_stdout(bytes) catch cause { fail OutputLost { cause } }
}

expect header("a\nb") == "==> a\u{fffd}b <==\n"
