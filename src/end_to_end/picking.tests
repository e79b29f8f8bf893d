// Picked lines and their context, in an opening and after it.
import server/scenarios { CommandResult, run_command }
import ../logs { append, rewrite }
import ../main { meanwhile, run_once, start_following, with_files }

test "-n counts picked lines, from a file or a pipe" with scenarios {
  (options, log, shown) = each(
    (
      "-n 2 --match ERROR",
      "ERROR 1\nok\nan ERROR 2\nerror 3\nERR\nOR\n\0\0ERROR 4 ERROR\nok\nERRO",
      "an ERROR 2\nERROR 4 ERROR\n",
    ),
    (
      "-n 3 -i --match error --match FATAL --exclude Health --exclude retry",
      "error 0\nError 1\nERROR in HEALTH check\nfatal 2\ninfo\nFatal, will RETRY\nlast eRRor",
      "Error 1\nfatal 2\nlast eRRor",
    ),
    (
      "--ignore-case --exclude a.c --exclude é --exclude [x]",
      "abc\nA.C\ncafé\nCAFÉ\n\n[X]\n\{x}\nx\n",
      "abc\nCAFÉ\n\n\{x}\nx\n",
    ),
    (
      "-n 4 --match ERR --exclude noise -B 1 -A 1",
      "a\nb\nERR 1\nc\nERR 2\nd\ne\nERR 3\nERR noise\nf\ng\nERR 4\nh",
      "b\nERR 1\nc\nERR 2\nd\ne\nERR 3\nERR noise\n--\ng\nERR 4\nh",
    ),
    (
      "-n 1 --match ERR --before 2 --after 2",
      "a\nERR 1\nb\nERR 2\nc\nd\ne\n",
      "ERR 1\nb\nERR 2\nc\nd\n",
    ),
    ("-n 2 -B 1", "1\n2\n3\n4\n", "2\n3\n4\n"),
    ("-n 0 --match a -B 1 -A 1", "a\nb\na", ""),
    ("--match -v --exclude --", "a -v\nb\nc --v\n", "a -v\n"),
    ("-n 1 --match b -B {Int.max_value()} -A {Int.max_value()}", "a\nb\nb\nc", "a\nb\nb\nc"),
  )

  with_files([("log", log)], () => {
    expect run_once("{options} log") == CommandResult { stdout: shown }
    expect run_command(options, input: log) == CommandResult { stdout: shown }
  })
}

test "each file has its own context, and a header even if nothing is picked" with scenarios {
  first = "ERR 0\na\nERR 1\nb\nc\nERR 2"
  with_files([("a.log", first), ("b.log", "quiet\n"), ("c.log", "x\nERR 3\ny\nz\n")], () => {
    expect run_once("-n 2 --match ERR -A 1 a.log b.log c.log") == CommandResult {
      stdout: "==> a.log <==\nERR 1\nb\n--\nERR 2\n\n==> b.log <==\n\n==> c.log <==\nERR 3\ny\n",
    }
  })
}

test "-n 0 shows only the headers, even if lines are picked" with scenarios {
  with_files([("a.log", "x\nERR 1\ny")], () => {
    expect run_once("-n 0 --match ERR -B 1 -A 1 a.log -", input: "ERR 2\n")
      == CommandResult { stdout: "==> a.log <==\n\n==> standard input <==\n" }
  })
}

test "a new picked line gets lines from before the command began" with scenarios {
  with_files([("log", "a\nb\n")], () => {
    process = start_following("-n 0 --match ERR -B 1 -A 1 log")
    meanwhile(() => append("log", "ER"))
    expect process.stdout() == ""
    meanwhile(() => append("log", "R 1\n"))
    expect process.stdout() == "b\nERR 1\n"
    meanwhile(() => append("log", "c\nd\ne\nERR 2\n"))
    meanwhile(() => rewrite("log", "f\n"))
    expect process.stdout() == "b\nERR 1\nc\n--\ne\nERR 2\n"
    expect process.stderr() == "logtail: log: it has shrunk; starting it again\n"
  })
}

test "lines that are left out bring no header, and -- comes after one" with scenarios {
  with_files([("a", "ERR 1\n"), ("b", "x\n")], () => {
    process = start_following("--match ERR -B 1 a b")
    meanwhile(() => append("a", "2\n3\n"))
    opening = "==> a <==\nERR 1\n\n==> b <==\n"
    expect process.stdout() == opening
    meanwhile(() => {
      append("a", "ERR 4")
      append("b", "ER")
    })

    process.signal(:int)
    expect process.wait_for_exit(1m) == 130 and process.stderr() == ""
    expect process.stdout() == "{opening}\n==> a <==\n--\n3\nERR 4\n"
  })
}
