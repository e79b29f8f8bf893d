// The last lines of a file or a pipe, with no picking.
import server/scenarios { CommandResult, run_command, start_command }
import ../main { numbered, run_once, with_files }
import ../model { SmallCount, Symbol }

test "the last ten lines are shown, or as many as are asked for" with scenarios {
  with_files([("a", numbered(1, 30_000)), ("torn", "x\ny\nz"), ("empty", "")], () => {
    expect run_once("a") == CommandResult { stdout: numbered(29_991, 30_000) }
    expect run_once("-n 25000 a") == CommandResult { stdout: numbered(5001, 30_000) }
    expect run_once("-n 2 torn") == CommandResult { stdout: "y\nz" }
    expect run_once("-n 0 torn") == CommandResult {}
    expect run_once("-n {Int.max_value()} torn") == CommandResult { stdout: "x\ny\nz" }
    expect run_once("empty") == CommandResult {}
  })
}

test "twelve lines give the last ten" with scenarios {
  with_files([("log", numbered(1, 12))], () => {
    expect run_once("log") == CommandResult { stdout: numbered(3, 12) }
  })
}

test "the last lines of a file and of a pipe both match the model" (
  symbols: List<Symbol>,
  count: SmallCount,
) with scenarios {
  log = model.bytes_of(symbols)
  with_files([("a", log)], () => {
    for arguments in ["--no-follow -n {count} a", "-n {count}", "-n {count} -"] {
      process = start_command(arguments, piped_input: log)
      expect process.wait_for_exit(1m) == 0
      expect process.stdout_bytes() == model.last_lines(log, count)
    }
  })
}

test "zeros at the start of a line are no part of it" with scenarios {
  (log, count, shown) = each(
    ("{"\0".repeat(12)}after 1\nafter 2\n", 300, "after 1\nafter 2\n"),
    ("\n\0\0\0\0\0\0after 1\nafter 2\n", 3, "\nafter 1\nafter 2\n"),
    ("one\n\0\0\0two\n\0three", 2, "two\nthree"),
    ("\0a\0\0b\0\n", 10, "a\0\0b\0\n"),
    ("one\n\0\0\ntwo\n", 2, "\ntwo\n"),
    ("one\ntwo\n\0\0\0", 1, "two\n"),
    ("one\ntwo\nthree\n\0\0", 2, "two\nthree\n"),
  )

  with_files([("log", log)], () => {
    expect run_once("-n {count} log") == CommandResult { stdout: shown }
    expect run_command("-n {count}", input: log) == CommandResult { stdout: shown }
  })
}

test "an input with nothing but zeros has no line" with scenarios {
  with_files([("a.log", "\0\0\0\0"), ("b.log", "\0\0b\n")], () => {
    expect run_once("a.log b.log")
      == CommandResult { stdout: "==> a.log <==\n\n==> b.log <==\nb\n" }
  })
}
