// What --tag prints.
import io
import server/scenarios { CommandResult, run_command }
import ../logs { append }
import ../main { meanwhile, run_once, start_following, with_files }

test "--tag puts a short name on each line, and prints no header" with scenarios {
  access = "GET /old\nGET /\nPOST /pay\n"
  app = "one\n\n\0\0two\r\nhalf"
  with_files(
    [("logs/web/access.log", access), ("db.log", "ready\n"), ("logs/app.log", app)],
    () => {
      expect run_once("--tag -n 2 logs/web/access.log db.log")
        == CommandResult { stdout: "access.log: GET /\naccess.log: POST /pay\ndb.log: ready\n" }
      expect run_once("--tag ./logs/app.log")
        == CommandResult { stdout: "app.log: one\napp.log: \napp.log: two\r\napp.log: half" }
      expect run_command("--tag -n 2", input: "a\nb\nc\n\0\0")
        == CommandResult { stdout: "standard input: b\nstandard input: c\n" }
    },
  )
}

test "a tagged input with no lines prints nothing, and ends no other's line" with scenarios {
  with_files([("logs/a.log", "a1\na2"), ("logs/empty.log", "")], () => {
    expect run_once("--tag logs/a.log - logs/empty.log", input: "p1\np2")
      == CommandResult { stdout: "a.log: a1\na.log: a2\nstandard input: p1\nstandard input: p2" }
  })
}

test "context lines and -- get tags" with scenarios {
  with_files(
    [
      ("logs/api.log", "ERR 0\na\nERR 1\nb\nc\nERR 2\n"),
      ("logs/quiet.log", "fine\n"),
      ("logs/db.log", "x\nERR 3\ny\nz\n"),
    ],
    () => {
      expect run_once("--tag -n 2 --match ERR -A 1 logs/api.log logs/quiet.log logs/db.log")
        == CommandResult {
          stdout: "api.log: ERR 1\napi.log: b\napi.log: --\napi.log: ERR 2\n"
            + "db.log: ERR 3\ndb.log: y\n",
        }
    },
  )
}

test "--match and --exclude don't see the tag" with scenarios {
  with_files([("web/error.log", "started\nerror 1\nerror in db.log\nstopped\n")], () => {
    expect run_once("--tag --match error --exclude .log web/error.log")
      == CommandResult { stdout: "error.log: error 1\n" }
  })
}

test "inputs whose names end alike get different tags" with scenarios {
  with_files([("l/web/a.log", "1\n"), ("l/api/a.log", "2\n"), ("l/standard input", "3\n")], () => {
    expect run_once("--tag l/web/a.log l/api/a.log 'l/standard input' -", input: "4\n")
      == CommandResult {
        stdout: "web/a.log: 1\napi/a.log: 2\nl/standard input: 3\nstandard input: 4\n",
      }
  })
}

test "a missing file counts when tags are chosen" with scenarios {
  with_files(
    [("app.log", "1\n"), ("logs/app.log", "2\n"), ("eu/web/a.log", "3\n"), ("us/db/a.log", "4\n")],
    () => {
      expect run_once("--tag app.log logs/app.log eu/web/a.log us/web/a.log us/db/a.log")
        == CommandResult {
          exit_code: 1,
          stdout: "app.log: 1\nlogs/app.log: 2\neu/web/a.log: 3\ndb/a.log: 4\n",
          stderr: "logtail: us/web/a.log: no such file or folder\n",
        }
    },
  )
}

test "a tag waits with its unfinished line" with scenarios {
  with_files([("logs/web.log", "")], () => {
    process = start_following("--tag -n 0 logs/web.log")
    meanwhile(() => append("logs/web.log", "a\nb"))
    expect process.stdout() == "web.log: a\n"
    meanwhile(() => append("logs/web.log", "c\n"))
    expect process.stdout() == "web.log: a\nweb.log: bc\n"
  })
}

test "tags stay the same when a file appears or is rotated, and at a signal" with scenarios {
  with_files([("web/a", "1\nol"), ("api/other", "")], () => {
    process = start_following("--tag web/a api/a")
    meanwhile(() => append("api/a", "2\nheld"))
    meanwhile(() => {
      io.rename("web/a", "web/a.1")
      append("web/a", "new\nhalf")
    })

    meanwhile(() => append("web/a.1", "d\ncut"))
    process.signal(:int)
    expect process.wait_for_exit(1m) == 130
    expect process.stdout()
      == "web/a: 1\napi/a: 2\nweb/a: new\nweb/a: old\nweb/a: cut\nweb/a: half\napi/a: held\n"
  })
}
