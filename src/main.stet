// logtail [-n N] [--no-follow] [--tag] [--match TEXT] [--exclude TEXT] [-i] [-B K] [-A K] [FILE...]
import cli
import io
import sockets
import system
import tasks
import ./context { Reach }
import ./filter { Filter }
import ./lines { LineCount }
import ./output { Label, Printer }
import ./picker { Picking }
import ./readers
import ./source { Session, Source }
import ./tags
import ./tail { Activity }

const poll_interval = 100ms
const pipes_head_start = 25ms
const stop_grace = 1s  // After this long, a signal ends the program wherever it is.

// How much of the grace may go on more reading. The rest is left for printing.
const time_for_pipes = 500ms
const time_for_long_lines = 250ms

// Prints the last lines of each file, or of standard input, and then the lines that are added.
data Options {
  files: List<cli.FileOrDash>,
  lines: List<Text>,            // how many picked lines to show from each file (10 by default)
  no_follow: Bool,              // exit after the last lines
  tag: Bool,                    // begin each line with its input's short name, and print no headers
  matches: List<cli.AnyText>,   // pick only the lines that contain one of these texts
  excludes: List<cli.AnyText>,  // pick no line that contains one of these texts
  ignore_case: Bool,            // let A to Z equal a to z in those texts
  before: LineCount = 0,        // also show this many lines before each picked one
  after: LineCount = 0,         // also show this many lines after each picked one
}

Options is cli.Cli {
  files as "FILE",
  lines as "-n --lines N",
  matches as "--match TEXT",
  excludes as "--exclude TEXT",
  ignore_case as "-i --ignore-case",
  before as "-B --before K",
  after as "-A --after K"
}

data Count { lines: LineCount = 10 }

Count is cli.Cli

// Reads the last count for `-n`. They come as text, since a number wouldn't keep its `+`.
fn Options.count(self) -> LineCount {
  // To tail, `-n +2` means from line 2 on.
  if @lines.first_where(text => text.starts_with("+")) is some(signed) {
    fail cli.invalid("logtail", "--lines can't begin with a plus: {system.unquoted_line(signed)}")
  }

  words = @lines.map(text => "--lines={text}")
  cli.parse<Count>("logtail", words.map(word => word[..])).lines
}

fn Options.picking(self) -> Picking {
  Picking {
    filter: Filter(bytes_of(@matches), bytes_of(@excludes), @ignore_case),
    reach: Reach { before: @before, after: @after },
  }
}

fn bytes_of(texts: [cli.AnyText]) -> List<List<u8>> {
  texts.map(text => system.raw_name_bytes(text.text()))
}

fn can_search_for(text: Str) -> Bool { not text.is_empty() and not text.has('\n') }

fn labels_for(names: [Text], are_tagged: Bool) -> List<Label> {
  short_names = if are_tagged { tags.for_names(names) } else { [] }
  List.filled_by(names.size, position => {
    tag: Text? = if are_tagged { short_names[position] } else { none }
    Label { position, name: names[position], tag }
  })
}

fn sources_for(files: [cli.FileOrDash], are_tagged: Bool) -> List<Source> {
  stdin_name = "standard input"
  var names = List<Text>()
  for file in files {
    names.push(if file.path() is none { stdin_name } else { file.text() })
  }

  if files.is_empty() { names.push(stdin_name) }
  labels_for(names, are_tagged).map(label => Source(label, files.get(label.position)?.path()))
}

fn show_in_order(edit sources: [Source], edit session: Session) {
  for at in 0..sources.size {
    while not sources[at].is_done() {
      _ = sources[at].take_turn(edit session)

      // Signals are caught only during a long search, which has to say that it was stopped.
      if sources[at].is_being_searched() {
        was_stopped = follow_until_signal(edit sources[at..at + 1], edit session)
        if was_stopped { return }
      }
    }
  }
}

// A signal is only noticed at a wait, which a turn may not have.
fn must_stop() -> Bool { not tasks.yield_now() }

// Gives each source a turn. A cancel ends the round early, but waits for the turn, or it could drop
// lines that have been read.
fn take_round(edit sources: [Source], edit session: Session) -> Activity {
  // One source that's behind makes the round busy, wherever it is on the command line.
  claim if succeeds {
    Source.take_turn.calls.size == sources.size or must_stop returned true
  }

  claim if succeeds { (result is :busy) == Source.take_turn returned :busy }

  var activity = Activity.idle
  for edit source in sources {
    if must_stop() { break }
    if tasks.uncanceled(forever, () => source.take_turn(edit session)) is :busy { activity = :busy }
  }

  activity
}

fn take_rounds(edit sources: [Source], edit session: Session) {
  // The first round only opens the inputs. A cancel waits for it, so that none is passed over.
  var activity = tasks.uncanceled(forever, () => take_round(edit sources, edit session))
  readers.lend_pipes(edit sources)
  readers.wait_for_all(pipes_head_start)  // Those that end at once keep their places in the order.
  while not must_stop() and not sources.all(source => source.is_done()) {
    if activity is :idle { readers.wait_for_one(poll_interval) } else { readers.give_way() }
    readers.return_finished(edit sources)
    activity = take_round(edit sources, edit session)
    readers.lend_pipes(edit sources)
  }
}

// Runs until it's canceled or all the sources are done, which a followed file never is.
fn follow(edit sources: [Source], edit session: Session) {
  tasks.cancel_when(() => take_rounds(edit sources, edit session), readers.run)
  readers.return_all(edit sources)
  if tasks.is_canceled() { as_cleanup(() => stop(edit sources, edit session)) }
}

fn stop(edit sources: [Source], edit session: Session) {
  began = Clock.monotonic()
  tasks.each(edit sources, (_, source) => source.finish_pipe(until: began + time_for_pipes))

  // They stop in turns, so that a line with a long way to go costs no other input its own.
  while not sources.all(source => source.is_done()) {
    is_last_turn = Clock.monotonic() - began >= time_for_long_lines
    for edit source in sources { source.stop(edit session, is_last_turn) }
  }

  session.printer.end_line()
}

// Returns whether a signal came, by which the program will then end.
fn follow_until_signal(edit sources: [Source], edit session: Session) -> Bool {
  (_, received) =
    sockets.until_signal([:int, :term], stop_grace, () => follow(edit sources, edit session))
  if received is some(signal) { Signals.exit_with_signal(signal) }
  received is not none
}

// Returns the exit code.
fn run(options: Options, count: LineCount) -> u8 {
  claim never uses files except [files.read]
  claim never uses Stdout except [Printer.show, Printer.end_line]

  printer = Printer(has_headers: options.files.size > 1)
  var session = Session(count, not options.no_follow, printer, options.picking())
  var sources = sources_for(options.files, options.tag)
  if options.no_follow {
    show_in_order(edit sources, edit session)
  } else {
    _ = follow_until_signal(edit sources, edit session)
  }

  if session.has_failed { 1 } else { 0 }
}

fn main() -> u8 {
  options = cli.read<Options>("logtail") catch e { return cli.report(e) }
  count = options.count() catch e { return cli.report(e) }
  if options.files.count(file => file.path() is none) > 1 {
    return cli.report(cli.invalid("logtail", "standard input can only be read once"))
  }

  if not (options.matches + options.excludes).all(text => can_search_for(text.text())) {
    return cli.report(cli.invalid("logtail", "a TEXT can't be empty or have a newline"))
  }

  run(options, count) catch lost {
    if lost.cause.reason is :closed { return 141 }  // The reader has had enough, as with `| head`.
    io.report(3, "logtail: the output is incomplete: {lost.cause}")
  }
}
