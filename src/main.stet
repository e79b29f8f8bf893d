// logtail [-n N] [FILE...]
import cli
import io
import ./lines { LineCount }
import ./output { Label, Printer }
import ./source { Session, Source }

// Prints the last lines of each file, or of standard input.
data Options {
  files: List<cli.FileOrDash>,
  lines: LineCount = 10,  // how many lines to show from each file
}

Options is cli.Cli { files as "FILE", lines as "-n --lines N" }

fn sources_for(files: [cli.FileOrDash]) -> List<Source> {
  stdin_name = "standard input"
  var sources = List<Source>()
  for position, file in files {
    name = if file.path() is none { stdin_name } else { file.text() }
    sources.push(Source(Label { position, name }, file.path()))
  }

  if files.is_empty() {
    sources.push(Source(Label { position: 0, name: stdin_name }, none))
  }

  sources
}

// Returns the exit code.
fn run(options: Options) -> u8 {
  var session = Session(options.lines, Printer(has_headers: options.files.size > 1))
  var sources = sources_for(options.files)
  for edit source in sources {
    while not source.is_done() { source.take_turn(edit session) }
  }

  if session.has_failed { 1 } else { 0 }
}

fn main() -> u8 {
  options = cli.read<Options>("logtail") catch e { return cli.report(e) }
  if options.files.count(file => file.path() is none) > 1 {
    return cli.report(cli.invalid("logtail", "standard input can only be read once"))
  }

  run(options) catch lost {
    if lost.cause.reason is :closed { return 141 }  // The reader has had enough, as with `| head`.
    io.report(3, "logtail: the output is incomplete: {lost.cause}")
  }
}
