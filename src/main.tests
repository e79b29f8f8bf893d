// Runs the real main on a simulated machine, for the tests in end_to_end/.
import server/scenarios { CommandResult, HostProcess, main_host, run_command, start_command, wait }

pub fn with_files(files: [(Str, [u8])], scene: fn()) {
  scenarios.run(main, autostart: false, files: files, scene)
}

pub fn run_once(arguments: Str, input: Str = "") -> CommandResult {
  run_command("--no-follow {arguments}", input: input)
}

pub fn numbered(from: Int, to: Int) -> Text {
  var text = ""
  for number in from..=to { text.add("{number}\n") }
  text
}

// Runs `f` as another program on the same machine, and then gives the follower time to notice.
pub fn meanwhile(f: fn()) {
  main_host().run_function(f)
  wait(1s)
}

pub fn start_following(arguments: Str) -> HostProcess {
  process = start_command(arguments)
  wait(1s)
  process
}
