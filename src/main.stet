// Prints the last lines of logs, and then follows them.
import cli
import io
import ./command_line { Command }
import ./inputs
import ./output { Printer }
import ./rounds
import ./source { Session }

// Returns the exit code.
fn run(command: Command) -> u8 {
  claim never uses files except [files.read]
  claim never uses Stdout except [Printer.begin_opening, Printer.show, Printer.end_line]

  var session = Session(command.count, command.follows, command.picking)
  var sources = inputs.sources_for(command.inputs, command.is_tagged)
  if command.follows {
    _ = rounds.follow_until_signal(edit sources, edit session)
  } else {
    rounds.show_in_order(edit sources, edit session)
  }

  if session.has_failed { 1 } else { 0 }
}

fn main() -> u8 {
  command = command_line.read() catch e { return cli.report(e) }
  run(command) catch lost {
    if lost.cause.reason is :closed { return 141 }  // The reader has had enough, as with `| head`.
    io.report(3, "logtail: the output is incomplete: {lost.cause}")
  }
}
