// Logs that are renamed or replaced while they're followed.
import io
import server/scenarios { wait }
import ../logs { append }
import ../main { meanwhile, start_following, with_files }

test "a rotated log is read to its end before the new one starts" with scenarios {
  with_files([("a", "1\n")], () => {
    process = start_following("a")
    meanwhile(() => io.rename("a", "a.1"))
    meanwhile(() => append("a.1", "2\n"))
    meanwhile(() => append("a", ""))
    meanwhile(() => append("a.1", "3\ncut"))
    meanwhile(() => append("a", "new\n"))
    expect process.stdout() == "1\n2\n3\nnew\n"
    wait(30s)
    expect process.stdout() == "1\n2\n3\nnew\ncut"
    expect process.stderr().lines() == [
      "logtail: a: no such file or folder; still following the old file",
      "logtail: a: it has been replaced by an empty file; still following the old file",
      "logtail: a: it has been replaced; starting it again",
    ]
  })
}

test "an old file's line is shown whole when it's finished after the move" with scenarios {
  with_files([("a", "paid 10")], () => {
    process = start_following("a")
    meanwhile(() => {
      io.rename("a", "a.1")
      append("a", "hello\n")
    })

    meanwhile(() => append("a.1", "00\n"))
    expect process.stdout() == "hello\npaid 1000\n"
    expect process.stderr() == "logtail: a: it has been replaced; starting it again\n"
  })
}

test "another file starts again, even if it begins with the same bytes" with scenarios {
  with_files([("a", "started\n")], () => {
    process = start_following("a")
    meanwhile(() => io.save("a", "started\nready\n"))
    expect process.stdout() == "started\nstarted\nready\n"
    expect process.stderr() == "logtail: a: it has been replaced; starting it again\n"
  })
}

test "a file that's moved away and back doesn't start again" with scenarios {
  with_files([("a", "1\n2")], () => {
    process = start_following("a")
    meanwhile(() => {
      io.rename("a", "away")
      io.make_folders("a")
    })

    meanwhile(() => {
      io.remove("a")
      io.rename("away", "a")
      append("a", "2\n")
    })

    expect process.stdout() == "1\n22\n"
    expect process.stderr().contains("no longer a regular file")
    expect not process.stderr().contains("starting it again")
  })
}
