// logtail [-n N] [FILE]
import cli
import io
import ./lines { LineCount }
import ./opening
import ./pipe { Pipe }

const chunk_size = 64 * 1024

// Prints the last lines of a file, or of standard input.
data Options {
  file: cli.FileOrDash?,
  lines: LineCount = 10,  // how many lines to show
}

Options is cli.Cli { file as "FILE", lines as "-n --lines N" }

fn show(path: Path?, count: LineCount) {
  file = if path is some(named) {
    io.open(named)
  } else {
    io.open_stdin() else return show_piped(io.stdin(), count)
  }

  if opening.can_read_backward(file) {
    show_file(file, count)
  } else {
    show_piped(file.into_reader(), count)
  }
}

fn show_piped(take input: io.Reader, count: LineCount) {
  var pipe = Pipe(input, count, chunk_size)
  pipe.read_to_end()
  pipe.drain(io.write_stdout)
}

fn show_file(file: io.File, count: LineCount) {
  size = file.size()
  last_byte = file.read_exact(max(size - 1, 0), min(size, 1)) else fail file.error(:changed)
  finished = lines.finished_among(count, lines.ends_mid_line(last_byte)) else return
  chain = opening.read_backward(file, size, finished, chunk_size) else fail file.error(:changed)
  chain.drain(finished, io.write_stdout)
}

fn main() -> u8 {
  options = cli.read<Options>("logtail") catch e { return cli.report(e) }
  show(options.file?.path(), options.lines) catch e { return io.report(1, "logtail: {e}") }
  0
}
