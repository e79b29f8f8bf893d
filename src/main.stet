// logtail [-n N] [--no-follow] [FILE...]
import cli
import io
import tasks
import ./lines { LineCount }
import ./output { Label, Printer }
import ./source { Session, Source }

const poll_interval = 100ms

// Prints the last lines of each file, or of standard input, and then the lines that are added.
data Options {
  files: List<cli.FileOrDash>,
  lines: LineCount = 10,  // how many lines to show from each file
  no_follow: Bool,        // exit after the last lines
}

Options is cli.Cli { files as "FILE", lines as "-n --lines N" }

fn sources_for(files: [cli.FileOrDash]) -> List<Source> {
  stdin_name = "standard input"
  var sources = List<Source>()
  for position, file in files {
    name = if file.path() is none { stdin_name } else { file.text() }
    sources.push(Source(Label { position, name }, file.path()))
  }

  if files.is_empty() {
    sources.push(Source(Label { position: 0, name: stdin_name }, none))
  }

  sources
}

fn show_in_order(edit sources: [Source], edit session: Session) {
  for edit source in sources {
    while not source.is_done() { _ = source.take_turn(edit session) }
  }
}

// Gives the sources turns until all are done, which a file that's followed never is.
fn follow(edit sources: [Source], edit session: Session) {
  while not sources.all(source => source.is_done()) {
    var is_idle = true
    for edit source in sources {
      if source.take_turn(edit session) is :busy { is_idle = false }
    }

    if is_idle and tasks.sleep(poll_interval) is not :woke { return }
  }
}

// Returns the exit code.
fn run(options: Options) -> u8 {
  printer = Printer(has_headers: options.files.size > 1)
  var session = Session(options.lines, follows: not options.no_follow, printer: printer)
  var sources = sources_for(options.files)
  if options.no_follow {
    show_in_order(edit sources, edit session)
  } else {
    follow(edit sources, edit session)
  }

  if session.has_failed { 1 } else { 0 }
}

fn main() -> u8 {
  options = cli.read<Options>("logtail") catch e { return cli.report(e) }
  if options.files.count(file => file.path() is none) > 1 {
    return cli.report(cli.invalid("logtail", "standard input can only be read once"))
  }

  run(options) catch lost {
    if lost.cause.reason is :closed { return 141 }  // The reader has had enough, as with `| head`.
    io.report(3, "logtail: the output is incomplete: {lost.cause}")
  }
}
