// Inputs that are given up on, and output that's lost.
import server/scenarios { CommandResult, run_command, start_command }
import ../main { run_once, with_files }

test "an input that can't be read is reported, and the rest are shown" with scenarios {
  with_files([("a", "1\n"), ("folder/b", "")], () => {
    expect run_once("missing folder a") == CommandResult {
      exit_code: 1,
      stdout: "==> a <==\n1\n",
      stderr: "logtail: missing: no such file or folder\nlogtail: folder: it's a folder\n",
    }
  })
}

test "a pipe beside a folder is shown under its header, and the command fails" with scenarios {
  with_files([("logs/a.log", "a\n")], () => {
    expect run_command("-n 2 -B 1 logs -", input: "1\n2\n3\n4") == CommandResult {
      exit_code: 1,
      stdout: "==> standard input <==\n2\n3\n4",
      stderr: "logtail: logs: it's a folder\n",
    }
  })
}

test "the command exits once there's nothing left to follow" with scenarios {
  with_files([("folder/a", "")], () => { expect run_command("folder").exit_code == 1 })
}

test "a reader that goes away ends the tool quietly with 141" with scenarios {
  with_files([("a", "1\n")], () => {
    process = start_command("a")
    process.close_output()
    expect process.wait_for_exit(1m) == 141 and process.stderr() == ""
  })
}
