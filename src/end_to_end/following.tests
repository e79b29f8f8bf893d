// Following logs as they grow, shrink or appear.
import io
import tasks
import server/scenarios { main_host, wait }
import ../logs { append, rewrite }
import ../main { meanwhile, start_following, with_files }
import ../model { SmallCount, Symbol }

test "unfinished lines are held, while other files' lines go by" with scenarios {
  with_files([("a", "1\n2\n3\nfo"), ("b", "x\n")], () => {
    process = start_following("-n 2 a b")
    opening = "==> a <==\n2\n3\n\n==> b <==\nx\n"
    expect process.stdout() == opening
    meanwhile(() => {
      append("a", "u")
      append("b", "y\nz")
    })

    expect process.stdout() == "{opening}y\n"
    meanwhile(() => append("a", "r\n5"))
    meanwhile(() => append("b", "z\n"))
    expect process.stdout() == "{opening}y\n\n==> a <==\nfour\n\n==> b <==\nzz\n"
    expect process.stderr() == ""
  })
}

test "with -n 0, the first new line is still whole" with scenarios {
  with_files([("a", "old\nha")], () => {
    process = start_following("-n 0 a")
    meanwhile(() => append("a", "lf\n"))
    expect process.stdout() == "half\n"
  })
}

test "a file that shrinks or is rewritten starts again" with scenarios {
  (contents, message) = each(
    ("", "it has shrunk"),
    ("x\n", "it has shrunk"),
    ("same\n", "its contents have changed"),
    ("longer\nthan before\n", "its contents have changed"),
  )

  with_files([("a", "1\ncut")], () => {
    process = start_following("-n 1 a")
    meanwhile(() => rewrite("a", contents))
    meanwhile(() => append("a", "more\n"))
    expect process.stdout() == "1\ncut\n{contents}more\n"
    expect process.stderr() == "logtail: a: {message}; starting it again\n"
  })
}

test "a log that's emptied under a writer that keeps its place shows no zeros" with scenarios {
  left = each("", "\n")
  with_files([("a", "before\n")], () => {
    process = start_following("a")
    meanwhile(() => rewrite("a", left))
    meanwhile(() => io.open_to_write("a").write_at(300_000, "after\n\0\0"))
    process.signal(:int)
    expect process.wait_for_exit(1m) == 130 and process.stdout() == "before\n{left}after\n"
    expect process.stderr() == "logtail: a: it has shrunk; starting it again\n"
  })
}

test "a missing file is waited for, and then shown from its start" with scenarios {
  with_files([("b", "x\n")], () => {
    process = start_following("-n 1 a b")
    expect process.stdout() == "==> b <==\nx\n"
    meanwhile(() => append("a", "1\n2\n"))
    expect process.stdout() == "==> b <==\nx\n\n==> a <==\n1\n2\n"
    expect process.stderr()
      == "logtail: a: no such file or folder; waiting for it\nlogtail: a: it has appeared\n"
  })
}

test "a file that becomes readable shows only its last lines" with scenarios {
  with_files([("a", "1\n2\n")], () => {
    main_host().edit_disk(disk => { disk.denied = ["a"] })
    process = start_following("-n 1 a")
    main_host().edit_disk(disk => { disk.denied = [] })
    wait(1s)
    expect process.stdout() == "2\n"
    expect process.stderr() == "logtail: a: access is denied; waiting for it\n"
  })
}

type Name = a | b
type Edit = appends | rewrites | replaces
data Step { name: Name, action: Edit, symbols: List<Symbol> }

// What one file holds, and what the operator should have been given of it, finished or not.
data Expected { contents: List<u8>, given: List<u8>, restarts: Int = 0 }

fn Expected.apply(edit self, action: Edit, bytes: [u8]) {
  contents = if action is :appends { concat([@contents, bytes]) } else { copy bytes }
  if action is not :replaces and contents.starts_with(@contents) {
    @given.extend(contents[@contents.size..])
  } else if action is :replaces {
    // The old file's writer ends its line after the new file's lines have been shown.
    (old_lines, old_rest) = model.split_lines(@given)
    (new_lines, new_rest) = model.split_lines(contents)
    @given = concat([old_lines.flatten(), new_lines.flatten(), old_rest, "\n", new_rest])
    @restarts += 1
  } else {
    if not model.unfinished_line(@given).is_empty() { @given.push('\n') }
    @given.extend(contents)
    @restarts += 1
  }

  @contents = contents
}

// Returns the lines that are under this name's headers, less the blank line before each header.
fn lines_under(name: Name, stdout: [u8]) -> List<u8> {
  var found = List<u8>()
  for section in concat(["\n", stdout]).split_bytes("\n==> ") {
    if section.strip_prefix("{name} <==\n") is some(lines) { found.extend(lines) }
  }

  found
}

test "following two files matches the model" (
  first: List<Symbol>,
  count: SmallCount,
  steps: List<Step>,
) with scenarios {
  log = model.bytes_of(first)
  given = model.last_finished_lines(log, count) + model.unfinished_line(log)
  var expected = List.filled(2, Expected { contents: log, given })
  with_files([("a", log), ("b", log)], () => {
    process = start_following("-n {count} a b")
    for step in steps {
      // An empty file doesn't take over until it's written to, which another test covers.
      bytes = model.bytes_of(step.symbols) + if step.action is :replaces { ['r'] } else { [] }
      path: Path = "./{step.name}"
      meanwhile(() => match step.action {
        :appends => append(path, bytes)
        :rewrites => rewrite(path, bytes)
        :replaces => {
          old_file = io.open_to_write(path)
          io.save(path, bytes)
          _ = tasks.sleep(1s)
          old_file.add("\n")
        }
      })

      expected[Int(step.name)].apply(step.action, bytes)
      for name in Name.all {
        file = expected[Int(name)]
        expect lines_under(name, process.stdout_bytes())
          == model.split_lines(file.given).0.flatten()
        expect process.stderr().count("logtail: {name}: ") == file.restarts
      }
    }
  })
}
