// Headers, and how names are written in headers and tags.
import system
import server/scenarios { CommandResult }
import ../main { run_once, with_files }

test "each input's lines are under its name, and never joined to another's" with scenarios {
  with_files([("a", "1\n2"), ("b", "3\n"), ("empty", "")], () => {
    expect run_once("a b empty - a", input: "4") == CommandResult {
      stdout: "==> a <==\n1\n2\n\n==> b <==\n3\n\n==> empty <==\n"
        + "\n==> standard input <==\n4\n\n==> a <==\n1\n2",
    }
  })
}

test "a file that's named twice gets two headers" with scenarios {
  with_files([("a.log", "1\nhalf"), ("empty.log", "")], () => {
    expect run_once("-n 1 a.log a.log empty.log -", input: "p1\np2\n") == CommandResult {
      stdout: "==> a.log <==\nhalf\n\n==> a.log <==\nhalf\n\n==> empty.log <==\n"
        + "\n==> standard input <==\np2\n",
    }
  })
}

test "a tag has no control characters, and a message has the whole name" with scenarios {
  with_files([("logs/a\tb.log", "one\n"), ("logs/c.log", "two\n")], () => {
    expect run_once("--tag 'logs/a\tb.log' logs/gone.log logs/c.log") == CommandResult {
      exit_code: 1,
      stdout: "a\u{fffd}b.log: one\nc.log: two\n",
      stderr: "logtail: logs/gone.log: no such file or folder\n",
    }
  })
}

test "a name's bytes that aren't UTF-8 are written as in messages" with scenarios {
  first = system.decode_file_name(concat([[0xe2, 0xe5, 0xe1], ".log"]))
  second = system.decode_file_name(concat([[0xea, 0xfd, 0xf8], ".log"]))
  with_files([(first, "a\n"), (second, "b\n")], () => {
    expect run_once("--tag {first} {second}").stdout.lines()
      == [`\x{e2}\x{e5}\x{e1}.log: a`, `\x{ea}\x{fd}\x{f8}.log: b`]
    expect run_once("{first} {second}").stdout.lines()
      == [`==> \x{e2}\x{e5}\x{e1}.log <==`, "a", "", `==> \x{ea}\x{fd}\x{f8}.log <==`, "b"]
  })
}

test "a name that's UTF-8 loses only its control characters" with scenarios {
  with_files([("журнал.log", "один\n"), ("a\\b.log", "two\n"), ("c\td.log", "three\n")], () => {
    expect run_once("журнал.log 'a\\b.log' 'c\td.log'") == CommandResult {
      stdout: "==> журнал.log <==\nодин\n\n==> a\\b.log <==\ntwo\n"
        + "\n==> c\u{fffd}d.log <==\nthree\n",
    }
  })
}

test "the tag of a name that's UTF-8 keeps its letters and backslashes" with scenarios {
  with_files(
    [("logs/веб/café.log", "one\n"), ("logs/кэш/café.log", "two\n"), ("logs/a\\b.log", "three\n")],
    () => {
      expect run_once("--tag logs/веб/café.log logs/кэш/café.log 'logs/a\\b.log'")
        == CommandResult { stdout: "веб/café.log: one\nкэш/café.log: two\na\\b.log: three\n" }
    },
  )
}

// What names are made of. `escape` is valid, but it's what the system turns the byte 0xff into.
table NamePiece | bytes: [u8]              | printed: Str {
  accented      | [0xc3, 0xa9]             | "é"
  backslash     | ['\\']                   | `\`
  tab           | ['\t']                   | "\u{fffd}"
  direction     | [0xe2, 0x80, 0xae]       | "\u{fffd}"
  escape        | [0xf4, 0x8f, 0xbb, 0xbf] | "\u{fffd}\u{fffd}\u{fffd}\u{fffd}"
  latin1        | [0xe9]                   | `\x{e9}`
  never_valid   | [0xff]                   | `\x{ff}`
  cut_short     | [0xe2, 0x82]             | `\x{e2}\x{82}`
  overlong      | [0xc0, 0xaf]             | `\x{c0}\x{af}`
  surrogate     | [0xed, 0xa0, 0x80]       | `\x{ed}\x{a0}\x{80}`
}

type DrawnName = List<NamePiece> where 1 <= it.size <= 8

test "headers and tags show all of a name but its control characters" (name: DrawnName)
    with scenarios {
  given = system.decode_file_name(name.flat_map(piece => copy piece.bytes))
  printed = name.map(piece => piece.printed).join("")
  with_files([(given, "1\n")], () => {
    expect run_once("--tag '{given}'") == CommandResult { stdout: "{printed}: 1\n" }
    expect run_once("'{given}' -")
      == CommandResult { stdout: "==> {printed} <==\n1\n\n==> standard input <==\n" }
  })
}
