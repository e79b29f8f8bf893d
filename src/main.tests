// These tests run the real main on a simulated machine.
import server/scenarios { CommandResult, run_command, start_command }
import ./model { SmallCount, Symbol }

fn with_files(files: [(Str, [u8])], scene: fn()) {
  scenarios.run(main, autostart: false, files: files, scene)
}

fn numbered(from: Int, to: Int) -> Text {
  var text = ""
  for number in from..=to { text.add("{number}\n") }
  text
}

test "it shows ten lines, or as many as are asked for" with scenarios {
  with_files([("a", numbered(1, 30_000)), ("torn", "x\ny\nz"), ("empty", "")], () => {
    expect run_command("a") == CommandResult { stdout: numbered(29_991, 30_000) }
    expect run_command("-n 25000 a") == CommandResult { stdout: numbered(5001, 30_000) }
    expect run_command("-n 2 torn") == CommandResult { stdout: "y\nz" }
    expect run_command("-n 0 torn") == CommandResult {}
    expect run_command("-n {Int.max_value()} torn") == CommandResult { stdout: "x\ny\nz" }
    expect run_command("empty") == CommandResult {}
  })
}

test "a file and a pipe both match the model" (symbols: List<Symbol>, count: SmallCount)
    with scenarios {
  log = model.bytes_of(symbols)
  with_files([("a", log)], () => {
    for arguments in ["-n {count} a", "-n {count}", "-n {count} -"] {
      process = start_command(arguments, piped_input: log)
      expect process.wait_for_exit(1m) == 0
      expect process.stdout_bytes() == model.last_lines(log, count)
    }
  })
}

test "each input's lines are under its name, and never joined to another's" with scenarios {
  with_files([("a", "1\n2"), ("b", "3\n"), ("empty", "")], () => {
    expect run_command("a b empty - a", input: "4") == CommandResult {
      stdout: "==> a <==\n1\n2\n\n==> b <==\n3\n\n==> empty <==\n"
        + "\n==> standard input <==\n4\n\n==> a <==\n1\n2",
    }
  })
}

test "an input that can't be read is reported, and the rest are shown" with scenarios {
  with_files([("a", "1\n"), ("folder/b", "")], () => {
    expect run_command("missing folder a") == CommandResult {
      exit_code: 1,
      stdout: "==> a <==\n1\n",
      stderr: "logtail: missing: no such file or folder\nlogtail: folder: it's a folder\n",
    }
  })
}

test "a reader that goes away ends the tool quietly with 141" with scenarios {
  with_files([("a", "1\n")], () => {
    process = start_command("a")
    process.close_output()
    expect process.wait_for_exit(1m) == 141 and process.stderr() == ""
  })
}

test "a wrong command line exits with 2" with scenarios {
  with_files([("a", "")], () => {
    expect run_command(
      each("-n -1 a", "-n x a", "-n 9223372036854775808 a", "-x a", "- -")
    ).exit_code == 2
  })
}
