// This test stops the rounds at any moment, on a simulated disk that's slow.
import io
import system { FakeDisk, FakeLog, FakeStdout }
import ./faults { DiskWithPipes }
import ./logs { append, make_pipe }
import ./rounds { follow_during }

with Fs, Disk, FileInfo, FileControl = FakeDisk.new()
with Stdout, Console = FakeStdout.new(), Log = FakeLog.new()

// What an input is doing at the signal. The last two get their bytes just before it, and
// `in_endless_line` gets more than can be read in a second.
type Doing = open_pipe | holding | being_searched | late_pipe | in_endless_line
type Doings = List<Doing> where it.size <= 8
type SignalMs = Int where 0 <= it <= 600

fn write_late(position: Int, doing: Doing) {
  match doing {
    :late_pipe => append("./{position}", "{"line\n".repeat(10_000)}held")
    :in_endless_line => io.open_to_write("./{position}").resize(11_000_000)
    :open_pipe | :holding | :being_searched => {}
  } catch e {
    panic("the fake disk failed: {e}")
  }
}

test "whenever a signal comes, all that's held back is shown within its second" (
  doings: Doings,
  crowd: Doing?,
  signal_ms: SignalMs,
) {
  set_time_limit(120s)
  var inputs = copy doings, pipes = List<io.Stat>()
  if crowd is some(doing) {
    inputs.grow_by(if doing is :open_pipe | :holding { 50 } else { 6 }, doing)
  }

  for position, doing in inputs {
    match doing {
      :open_pipe => pipes.push(make_pipe(position, "held"))
      :late_pipe => pipes.push(make_pipe(position, ""))
      :being_searched => io.open_to_write("./{position}").resize(7_000_000)
      :holding | :in_endless_line => append("./{position}", "whole\nheld")
    }
  }

  signal_at = Clock.monotonic() + Duration.from_ms(signal_ms)
  follow_during(inputs.size, DiskWithPipes { pipes, time_per_mb: 100ms }, () => {
    _ = tasks.sleep(signal_at - Clock.monotonic())
    for position, doing in inputs { write_late(position, doing) }
  })

  expect Clock.monotonic() - signal_at < 1s
  shown = Set.of(Stdout.out.split('\n').map(line => copy line.first_items(10).trim_chars("\0")))
  for position, doing in inputs {
    was_stopped = Log.lines.has("logtail: {position}: stopped before its last lines were found")
    has_held_line = shown.has("{position}: held")
    match doing {
      :open_pipe | :late_pipe => expect has_held_line and not was_stopped
      :being_searched => expect was_stopped
      :holding | :in_endless_line => expect has_held_line != was_stopped
    }

    if doing is :in_endless_line and has_held_line {
      expect Log.lines.any(
        line => line.starts_with("logtail: {position}: ") and line.ends_with("cut short")
      )
    }
  }
}
