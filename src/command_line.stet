// logtail [-n N] [--no-follow] [--tag] [--match TEXT] [--exclude TEXT] [-i] [-B K] [-A K] [FILE...]
import cli
import system
import ./context { Reach }
import ./filter { Filter }
import ./inputs { Input }
import ./lines { LineCount }
import ./picker { Picking }

// What a valid command line asks for.
pub data Command {
  inputs: List<Input>,
  count: LineCount,
  follows: Bool,
  is_tagged: Bool,
  picking: Picking,
}

// Prints the last lines of each file, or of standard input, and then the lines that are added.
data Options {
  files: List<cli.FileOrDash>,
  lines: List<Text>,            // how many picked lines to show from each file (10 by default)
  no_follow: Bool,              // exit after the last lines
  tag: Bool,                    // begin each line with its input's short name, and print no headers
  matches: List<cli.AnyText>,   // pick only the lines that contain one of these texts
  excludes: List<cli.AnyText>,  // pick no line that contains one of these texts
  ignore_case: Bool,            // let A to Z equal a to z in those texts
  before: LineCount = 0,        // also show this many lines before each picked one
  after: LineCount = 0,         // also show this many lines after each picked one
}

Options is cli.Cli {
  files as "FILE",
  lines as "-n --lines N",
  matches as "--match TEXT",
  excludes as "--exclude TEXT",
  ignore_case as "-i --ignore-case",
  before as "-B --before K",
  after as "-A --after K"
}

// `Options` takes each `-n` as text, since a number wouldn't keep its `+`. This second command line
// then turns them into a number, so that a bad one gets the same message as a bad `-A` or `-B`.
data CountOption { lines: LineCount = 10 }

CountOption is cli.Cli

// Reads the program's arguments. Every refusal of a command line comes from here, as a cli.Error.
pub fn read() -> Command {
  options = cli.read<Options>("logtail")

  // To tail, `-n +2` means from line 2 on.
  if options.lines.first_where(text => text.starts_with("+")) is some(signed) {
    fail cli.invalid("logtail", "--lines can't begin with a plus: {system.unquoted_line(signed)}")
  }

  count = parse_count(options.lines)
  if options.files.count(file => file.path() is none) > 1 {
    fail cli.invalid("logtail", "standard input can only be read once")
  }

  if not (options.matches + options.excludes).all(text => can_search_for(text.text())) {
    fail cli.invalid("logtail", "a TEXT can't be empty or have a newline")
  }

  Command {
    inputs: options.inputs(),
    count,
    follows: not options.no_follow,
    is_tagged: options.tag,
    picking: options.picking(),
  }
}

// Returns the last of these counts, or the default. Fails if any of them isn't a count.
fn parse_count(counts: [Text]) -> LineCount {
  words = counts.map(count => "--lines={count}")
  cli.parse<CountOption>("logtail", words.map(word => word[..])).lines
}

fn can_search_for(text: Str) -> Bool { not text.is_empty() and not text.has('\n') }

fn Options.inputs(self) -> List<Input> {
  if @files.is_empty() { return [Input.stdin()] }
  @files.map(file => {
    path = file.path() else return Input.stdin()
    Input { name: file.text(), path }
  })
}

fn Options.picking(self) -> Picking {
  Picking {
    filter: Filter(bytes_of(@matches), bytes_of(@excludes), @ignore_case),
    reach: Reach { before: @before, after: @after },
  }
}

fn bytes_of(texts: [cli.AnyText]) -> List<List<u8>> {
  texts.map(text => system.raw_name_bytes(text.text()))
}
