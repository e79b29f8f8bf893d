// These tests call `follow` outside a scenario, so that they can count, time and break its reads.
import io
import sim
import system { FakeDisk, FakeLog, FakeStdin, FakeStdout, FsError }
import ./faults { DiskWithPipes }
import ./inputs { Input }
import ./logs { append, make_pipe }
import ./output { Label }

with Fs, Disk, FileInfo, FileControl = FakeDisk.new()
with Stdout, Console = FakeStdout.new(), Log = FakeLog.new()

// Follows the inputs "0", "1" and so on, with tags, while `scene` runs. Its end stands for a
// signal.
pub fn follow_during(count: Size, disk: DiskWithPipes, scene: concurrent fn()) {
  sim.set_max_delay(0ms)  // Only sleeps and the disk take time.
  var session = Session(1, follows: true)
  var sources = List.filled_by(count, position => {
    Source(Label { position, name: "{position}", mark: :tag("{position}") }, "./{position}")
  })

  tasks.cancel_when(() => with Disk = disk { follow(edit sources, edit session) }, scene)
}

fn follow_three_logs_during(scene: concurrent fn()) {
  for position in 0..3 { append("./{position}", "") }
  follow_during(3, DiskWithPipes { pipes: [] }, scene)
}

test "quiet logs are checked every 100 ms" {
  follow_three_logs_during(() => {
    _ = tasks.sleep(50ms)
    reads_before = Disk.read_at_yielding.calls.size
    _ = tasks.sleep(1s)
    expect Disk.read_at_yielding.calls.size - reads_before == 3 * 10
  })
}

test "there's no sleep while any one log is behind" {
  behind = each(0..3)
  line = "{"x".repeat(999)}\n"
  follow_three_logs_during(() => {
    _ = tasks.sleep(50ms)

    // It's more than one turn reads.
    append("./{behind}", line.repeat(5000)) catch e { panic("{e}") }
    _ = tasks.sleep(100ms)
  })

  expect Stdout.out.size == 5000 * "{behind}: {line}".size
}

type QuietInput = silent_pipe | pipe_with_a_line | pipe_mid_line | empty_log | missing_log

test "no input with nothing to read delays a log's line, however far behind that is" (
  before: List<QuietInput>,
  after: List<QuietInput>,
  is_far_behind: Bool,
) {
  set_time_limit(120s)
  inputs = before + [QuietInput.empty_log] + after
  var pipes = List<io.Stat>()
  for position, input in inputs {
    match input {
      :silent_pipe => pipes.push(make_pipe(position, ""))
      :pipe_with_a_line => pipes.push(make_pipe(position, "up\n"))
      :pipe_mid_line => pipes.push(make_pipe(position, "up\nhal"))
      :empty_log => append("./{position}", "")
      :missing_log => {}
    }
  }

  follow_during(inputs.size, DiskWithPipes { pipes }, () => {
    _ = tasks.sleep(150ms)
    log = io.open_to_write("./{before.size}") catch e { panic("{e}") }
    log.write_at(if is_far_behind { 5_000_000 } else { 0 }, "new\n") catch e { panic("{e}") }
    _ = tasks.sleep(100ms)
    expect Stdout.out == "{before.size}: new\n".bytes
  })
}

test "a pipe that fails shows only its error" with Stdin = FakeStdin.new("1\n") {
  failure = each(FsError.other, FsError.busy)
  Stdin.read_into.answer_next(:failed(failure))
  var session = Session(1, follows: true)
  var sources = inputs.sources_for([Input.stdin()], is_tagged: false)
  follow(edit sources, edit session)
  expect session.has_failed and Stdout.out.is_empty()
  expect Log.lines == ["logtail: standard input: {failure}"]
}
