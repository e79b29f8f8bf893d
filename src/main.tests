// These tests run the real main on a simulated machine.
import io
import sim
import system
import tasks
import unix { SignalKind }
import server/scenarios { CommandResult, HostProcess, main_host, wait, run_command, start_command }
import ./logs { append, rewrite }
import ./model { SmallCount, Symbol }

pub fn with_files(files: [(Str, [u8])], scene: fn()) {
  scenarios.run(main, autostart: false, files: files, scene)
}

pub fn run_once(arguments: Str, input: Str = "") -> CommandResult {
  run_command("--no-follow {arguments}", input: input)
}

pub fn numbered(from: Int, to: Int) -> Text {
  var text = ""
  for number in from..=to { text.add("{number}\n") }
  text
}

test "each input's lines are under its name, and never joined to another's" with scenarios {
  with_files([("a", "1\n2"), ("b", "3\n"), ("empty", "")], () => {
    expect run_once("a b empty - a", input: "4") == CommandResult {
      stdout: "==> a <==\n1\n2\n\n==> b <==\n3\n\n==> empty <==\n"
        + "\n==> standard input <==\n4\n\n==> a <==\n1\n2",
    }
  })
}

test "a file that's named twice gets two headers" with scenarios {
  with_files([("a.log", "1\nhalf"), ("empty.log", "")], () => {
    expect run_once("-n 1 a.log a.log empty.log -", input: "p1\np2\n") == CommandResult {
      stdout: "==> a.log <==\nhalf\n\n==> a.log <==\nhalf\n\n==> empty.log <==\n"
        + "\n==> standard input <==\np2\n",
    }
  })
}

// Runs `f` as another program on the same machine, and then gives the follower time to notice.
pub fn meanwhile(f: fn()) {
  main_host().run_function(f)
  wait(1s)
}

pub fn start_following(arguments: Str) -> HostProcess {
  process = start_command(arguments)
  wait(1s)
  process
}

test "unfinished lines are held, while other files' lines go by" with scenarios {
  with_files([("a", "1\n2\n3\nfo"), ("b", "x\n")], () => {
    process = start_following("-n 2 a b")
    opening = "==> a <==\n2\n3\n\n==> b <==\nx\n"
    expect process.stdout() == opening
    meanwhile(() => {
      append("a", "u")
      append("b", "y\nz")
    })

    expect process.stdout() == "{opening}y\n"
    meanwhile(() => append("a", "r\n5"))
    meanwhile(() => append("b", "z\n"))
    expect process.stdout() == "{opening}y\n\n==> a <==\nfour\n\n==> b <==\nzz\n"
    expect process.stderr() == ""
  })
}

test "with -n 0, the first new line is still whole" with scenarios {
  with_files([("a", "old\nha")], () => {
    process = start_following("-n 0 a")
    meanwhile(() => append("a", "lf\n"))
    expect process.stdout() == "half\n"
  })
}

test "a file that shrinks or is rewritten starts again" with scenarios {
  (contents, message) = each(
    ("", "it has shrunk"),
    ("x\n", "it has shrunk"),
    ("same\n", "its contents have changed"),
    ("longer\nthan before\n", "its contents have changed"),
  )

  with_files([("a", "1\ncut")], () => {
    process = start_following("-n 1 a")
    meanwhile(() => rewrite("a", contents))
    meanwhile(() => append("a", "more\n"))
    expect process.stdout() == "1\ncut\n{contents}more\n"
    expect process.stderr() == "logtail: a: {message}; starting it again\n"
  })
}

test "a log that's emptied under a writer that keeps its place shows no zeros" with scenarios {
  left = each("", "\n")
  with_files([("a", "before\n")], () => {
    process = start_following("a")
    meanwhile(() => rewrite("a", left))
    meanwhile(() => io.open_to_write("a").write_at(300_000, "after\n\0\0"))
    process.signal(:int)
    expect process.wait_for_exit(1m) == 130 and process.stdout() == "before\n{left}after\n"
    expect process.stderr() == "logtail: a: it has shrunk; starting it again\n"
  })
}

test "a rotated log is read to its end before the new one starts" with scenarios {
  with_files([("a", "1\n")], () => {
    process = start_following("a")
    meanwhile(() => io.rename("a", "a.1"))
    meanwhile(() => append("a.1", "2\n"))
    meanwhile(() => append("a", ""))
    meanwhile(() => append("a.1", "3\ncut"))
    meanwhile(() => append("a", "new\n"))
    expect process.stdout() == "1\n2\n3\nnew\n"
    wait(30s)
    expect process.stdout() == "1\n2\n3\nnew\ncut"
    expect process.stderr().lines() == [
      "logtail: a: no such file or folder; still following the old file",
      "logtail: a: it has been replaced by an empty file; still following the old file",
      "logtail: a: it has been replaced; starting it again",
    ]
  })
}

test "an old file's line is shown whole when it's finished after the move" with scenarios {
  with_files([("a", "paid 10")], () => {
    process = start_following("a")
    meanwhile(() => {
      io.rename("a", "a.1")
      append("a", "hello\n")
    })

    meanwhile(() => append("a.1", "00\n"))
    expect process.stdout() == "hello\npaid 1000\n"
    expect process.stderr() == "logtail: a: it has been replaced; starting it again\n"
  })
}

test "another file starts again, even if it begins with the same bytes" with scenarios {
  with_files([("a", "started\n")], () => {
    process = start_following("a")
    meanwhile(() => io.save("a", "started\nready\n"))
    expect process.stdout() == "started\nstarted\nready\n"
    expect process.stderr() == "logtail: a: it has been replaced; starting it again\n"
  })
}

test "a file that's moved away and back doesn't start again" with scenarios {
  with_files([("a", "1\n2")], () => {
    process = start_following("a")
    meanwhile(() => {
      io.rename("a", "away")
      io.make_folders("a")
    })

    meanwhile(() => {
      io.remove("a")
      io.rename("away", "a")
      append("a", "2\n")
    })

    expect process.stdout() == "1\n22\n"
    expect process.stderr().contains("no longer a regular file")
    expect not process.stderr().contains("starting it again")
  })
}

test "a missing file is waited for, and then shown from its start" with scenarios {
  with_files([("b", "x\n")], () => {
    process = start_following("-n 1 a b")
    expect process.stdout() == "==> b <==\nx\n"
    meanwhile(() => append("a", "1\n2\n"))
    expect process.stdout() == "==> b <==\nx\n\n==> a <==\n1\n2\n"
    expect process.stderr()
      == "logtail: a: no such file or folder; waiting for it\nlogtail: a: it has appeared\n"
  })
}

test "a file that becomes readable shows only its last lines" with scenarios {
  with_files([("a", "1\n2\n")], () => {
    main_host().edit_disk(disk => { disk.denied = ["a"] })
    process = start_following("-n 1 a")
    main_host().edit_disk(disk => { disk.denied = [] })
    wait(1s)
    expect process.stdout() == "2\n"
    expect process.stderr() == "logtail: a: access is denied; waiting for it\n"
  })
}

test "files are followed while a pipe is still open" with scenarios {
  with_files([("a", "1\n")], () => {
    process = start_following("-n 2 - a")
    process.type_text("x\ny\nha")
    meanwhile(() => append("a", "2\n"))
    expect process.stdout() == "==> a <==\n1\n2\n"
    process.type_text("lf")
    process.close_input()
    wait(1s)
    meanwhile(() => append("a", "3\n"))
    expect process.stdout()
      == "==> a <==\n1\n2\n\n==> standard input <==\ny\nhalf\n\n==> a <==\n3\n"
  })
}

test "a pipe that ends at once keeps its place among the openings" with scenarios {
  with_files([("a", "1\n")], () => {
    sim.set_max_delay(0ms)
    process = start_command("--tag a - a", piped_input: "x\n")
    wait(1ms)
    expect process.stdout() == "a: 1\nstandard input: x\na: 1\n"
  })
}

test "a quiet pipe doesn't delay a file's lines" with scenarios {
  with_files([("a", "")], () => {
    sim.set_max_delay(0ms)
    process = start_following("- a")
    for times in 1..=5 {
      main_host().run_function(() => append("a", "line\n"))
      wait(100ms)
      expect process.stdout() == "==> a <==\n" + "line\n".repeat(times)
    }
  })
}

test "a signal shows what was being held back" with scenarios {
  (signal, exit_code) = each((SignalKind.int, 130), (SignalKind.term, 143))
  with_files([("a", "1\ndying wo"), ("b", "cut")], () => {
    process = start_following("-n 1 a - b")
    process.type_text("x\ny\n")
    wait(1s)
    process.signal(signal)
    expect process.wait_for_exit(1m) == exit_code and process.stderr() == ""
    expect process.stdout()
      == "==> a <==\n1\n\n==> b <==\n"
        + "\n==> a <==\ndying wo\n\n==> standard input <==\ny\n\n==> b <==\ncut\n"
  })
}

test "a signal doesn't cut short a line that the log has finished" with scenarios {
  with_files([("a", "paid 10")], () => {
    sim.set_max_delay(0ms)
    process = start_following("a")
    wait(50ms)
    main_host().run_function(() => append("a", "00\n"))
    process.signal(:int)
    expect process.wait_for_exit(1m) == 130 and process.stdout() == "paid 1000\n"
  })
}

type Name = a | b
type Edit = appends | rewrites | replaces
data Step { name: Name, action: Edit, symbols: List<Symbol> }

// What one file holds, and what the operator should have been given of it, finished or not.
data Expected { contents: List<u8>, given: List<u8>, restarts: Int = 0 }

fn Expected.apply(edit self, action: Edit, bytes: [u8]) {
  contents = if action is :appends { concat([@contents, bytes]) } else { copy bytes }
  if action is not :replaces and contents.starts_with(@contents) {
    @given.extend(contents[@contents.size..])
  } else if action is :replaces {
    // The old file's writer ends its line after the new file's lines have been shown.
    (old_lines, old_rest) = model.split_lines(@given)
    (new_lines, new_rest) = model.split_lines(contents)
    @given = concat([old_lines.flatten(), new_lines.flatten(), old_rest, "\n", new_rest])
    @restarts += 1
  } else {
    if not model.unfinished_line(@given).is_empty() { @given.push('\n') }
    @given.extend(contents)
    @restarts += 1
  }

  @contents = contents
}

// Returns the lines that are under this name's headers, less the blank line before each header.
fn lines_under(name: Name, stdout: [u8]) -> List<u8> {
  var found = List<u8>()
  for section in concat(["\n", stdout]).split_bytes("\n==> ") {
    if section.strip_prefix("{name} <==\n") is some(lines) { found.extend(lines) }
  }

  found
}

test "following two files matches the model" (
  first: List<Symbol>,
  count: SmallCount,
  steps: List<Step>,
) with scenarios {
  log = model.bytes_of(first)
  given = model.last_finished_lines(log, count) + model.unfinished_line(log)
  var expected = List.filled(2, Expected { contents: log, given })
  with_files([("a", log), ("b", log)], () => {
    process = start_following("-n {count} a b")
    for step in steps {
      // An empty file doesn't take over until it's written to, which another test covers.
      bytes = model.bytes_of(step.symbols) + if step.action is :replaces { ['r'] } else { [] }
      path: Path = "./{step.name}"
      meanwhile(() => match step.action {
        :appends => append(path, bytes)
        :rewrites => rewrite(path, bytes)
        :replaces => {
          old_file = io.open_to_write(path)
          io.save(path, bytes)
          _ = tasks.sleep(1s)
          old_file.add("\n")
        }
      })

      expected[Int(step.name)].apply(step.action, bytes)
      for name in Name.all {
        file = expected[Int(name)]
        expect lines_under(name, process.stdout_bytes())
          == model.split_lines(file.given).0.flatten()
        expect process.stderr().count("logtail: {name}: ") == file.restarts
      }
    }
  })
}

test "--tag puts a short name on each line, and prints no header" with scenarios {
  access = "GET /old\nGET /\nPOST /pay\n"
  app = "one\n\n\0\0two\r\nhalf"
  with_files(
    [("logs/web/access.log", access), ("db.log", "ready\n"), ("logs/app.log", app)],
    () => {
      expect run_once("--tag -n 2 logs/web/access.log db.log")
        == CommandResult { stdout: "access.log: GET /\naccess.log: POST /pay\ndb.log: ready\n" }
      expect run_once("--tag ./logs/app.log")
        == CommandResult { stdout: "app.log: one\napp.log: \napp.log: two\r\napp.log: half" }
      expect run_command("--tag -n 2", input: "a\nb\nc\n\0\0")
        == CommandResult { stdout: "standard input: b\nstandard input: c\n" }
    },
  )
}

test "a tagged input with no lines prints nothing, and ends no other's line" with scenarios {
  with_files([("logs/a.log", "a1\na2"), ("logs/empty.log", "")], () => {
    expect run_once("--tag logs/a.log - logs/empty.log", input: "p1\np2")
      == CommandResult { stdout: "a.log: a1\na.log: a2\nstandard input: p1\nstandard input: p2" }
  })
}

test "context and -- are tagged too" with scenarios {
  with_files(
    [
      ("logs/api.log", "ERR 0\na\nERR 1\nb\nc\nERR 2\n"),
      ("logs/quiet.log", "fine\n"),
      ("logs/db.log", "x\nERR 3\ny\nz\n"),
    ],
    () => {
      expect run_once("--tag -n 2 --match ERR -A 1 logs/api.log logs/quiet.log logs/db.log")
        == CommandResult {
          stdout: "api.log: ERR 1\napi.log: b\napi.log: --\napi.log: ERR 2\n"
            + "db.log: ERR 3\ndb.log: y\n",
        }
    },
  )
}

test "--match and --exclude don't see the tag" with scenarios {
  with_files([("web/error.log", "started\nerror 1\nerror in db.log\nstopped\n")], () => {
    expect run_once("--tag --match error --exclude .log web/error.log")
      == CommandResult { stdout: "error.log: error 1\n" }
  })
}

test "a tag has no control characters, and a message has the whole name" with scenarios {
  with_files([("logs/a\tb.log", "one\n"), ("logs/c.log", "two\n")], () => {
    expect run_once("--tag 'logs/a\tb.log' logs/gone.log logs/c.log") == CommandResult {
      exit_code: 1,
      stdout: "a\u{fffd}b.log: one\nc.log: two\n",
      stderr: "logtail: logs/gone.log: no such file or folder\n",
    }
  })
}

test "inputs whose names end alike get different tags" with scenarios {
  with_files([("l/web/a.log", "1\n"), ("l/api/a.log", "2\n"), ("l/standard input", "3\n")], () => {
    expect run_once("--tag l/web/a.log l/api/a.log 'l/standard input' -", input: "4\n")
      == CommandResult {
        stdout: "web/a.log: 1\napi/a.log: 2\nl/standard input: 3\nstandard input: 4\n",
      }
  })
}

test "a missing file counts when tags are chosen" with scenarios {
  with_files(
    [("app.log", "1\n"), ("logs/app.log", "2\n"), ("eu/web/a.log", "3\n"), ("us/db/a.log", "4\n")],
    () => {
      expect run_once("--tag app.log logs/app.log eu/web/a.log us/web/a.log us/db/a.log")
        == CommandResult {
          exit_code: 1,
          stdout: "app.log: 1\nlogs/app.log: 2\neu/web/a.log: 3\ndb/a.log: 4\n",
          stderr: "logtail: us/web/a.log: no such file or folder\n",
        }
    },
  )
}

test "a name's bytes that aren't UTF-8 are written as in messages" with scenarios {
  first = system.decode_file_name(concat([[0xe2, 0xe5, 0xe1], ".log"]))
  second = system.decode_file_name(concat([[0xea, 0xfd, 0xf8], ".log"]))
  with_files([(first, "a\n"), (second, "b\n")], () => {
    expect run_once("--tag {first} {second}").stdout.lines()
      == [`\x{e2}\x{e5}\x{e1}.log: a`, `\x{ea}\x{fd}\x{f8}.log: b`]
    expect run_once("{first} {second}").stdout.lines()
      == [`==> \x{e2}\x{e5}\x{e1}.log <==`, "a", "", `==> \x{ea}\x{fd}\x{f8}.log <==`, "b"]
  })
}

test "a name that's UTF-8 loses only its control characters" with scenarios {
  with_files([("журнал.log", "один\n"), ("a\\b.log", "two\n"), ("c\td.log", "three\n")], () => {
    expect run_once("журнал.log 'a\\b.log' 'c\td.log'") == CommandResult {
      stdout: "==> журнал.log <==\nодин\n\n==> a\\b.log <==\ntwo\n"
        + "\n==> c\u{fffd}d.log <==\nthree\n",
    }
  })
}

test "so does its tag" with scenarios {
  with_files(
    [("logs/веб/café.log", "one\n"), ("logs/кэш/café.log", "two\n"), ("logs/a\\b.log", "three\n")],
    () => {
      expect run_once("--tag logs/веб/café.log logs/кэш/café.log 'logs/a\\b.log'")
        == CommandResult { stdout: "веб/café.log: one\nкэш/café.log: two\na\\b.log: three\n" }
    },
  )
}

// What names are made of. `escape` is valid, but it's what the system turns the byte 0xff into.
table NamePiece | bytes: [u8]              | printed: Str {
  accented      | [0xc3, 0xa9]             | "é"
  backslash     | ['\\']                   | `\`
  tab           | ['\t']                   | "\u{fffd}"
  direction     | [0xe2, 0x80, 0xae]       | "\u{fffd}"
  escape        | [0xf4, 0x8f, 0xbb, 0xbf] | "\u{fffd}\u{fffd}\u{fffd}\u{fffd}"
  latin1        | [0xe9]                   | `\x{e9}`
  never_valid   | [0xff]                   | `\x{ff}`
  cut_short     | [0xe2, 0x82]             | `\x{e2}\x{82}`
  overlong      | [0xc0, 0xaf]             | `\x{c0}\x{af}`
  surrogate     | [0xed, 0xa0, 0x80]       | `\x{ed}\x{a0}\x{80}`
}

type DrawnName = List<NamePiece> where 1 <= it.size <= 8

test "headers and tags show all of a name but its control characters" (name: DrawnName)
    with scenarios {
  given = system.decode_file_name(name.flat_map(piece => copy piece.bytes))
  printed = name.map(piece => piece.printed).join("")
  with_files([(given, "1\n")], () => {
    expect run_once("--tag '{given}'") == CommandResult { stdout: "{printed}: 1\n" }
    expect run_once("'{given}' -")
      == CommandResult { stdout: "==> {printed} <==\n1\n\n==> standard input <==\n" }
  })
}

test "a tag waits with its unfinished line" with scenarios {
  with_files([("logs/web.log", "")], () => {
    process = start_following("--tag -n 0 logs/web.log")
    meanwhile(() => append("logs/web.log", "a\nb"))
    expect process.stdout() == "web.log: a\n"
    meanwhile(() => append("logs/web.log", "c\n"))
    expect process.stdout() == "web.log: a\nweb.log: bc\n"
  })
}

test "tags stay the same when a file appears or is rotated, and at a signal" with scenarios {
  with_files([("web/a", "1\nol"), ("api/other", "")], () => {
    process = start_following("--tag web/a api/a")
    meanwhile(() => append("api/a", "2\nheld"))
    meanwhile(() => {
      io.rename("web/a", "web/a.1")
      append("web/a", "new\nhalf")
    })

    meanwhile(() => append("web/a.1", "d\ncut"))
    process.signal(:int)
    expect process.wait_for_exit(1m) == 130
    expect process.stdout()
      == "web/a: 1\napi/a: 2\nweb/a: new\nweb/a: old\nweb/a: cut\nweb/a: half\napi/a: held\n"
  })
}
