// A log's rotations, against a plain model of what the operator should see.
import sim
import system { FakeDisk, FakeLog, FakeStdout }
import tasks
import ./model { Request, Symbol }
import ./output { Label, Mark }
import ./requests { picking_for }
import ./source { Session, Source, settle }

with Fs, Disk, FileInfo, FileControl = FakeDisk.new()
with Stdout, Console = FakeStdout.new(), Log = FakeLog.new()

// The file that has the name, the one that had it last, or the one before that.
type Age = newest | older | oldest

table Pause | time: Duration {
  brief     | 1ms
  half      | 15s
  almost    | 29_999ms
}

type Step =
  | appends(Age, List<Symbol>)
  | empties(Age)
  | rotates(List<Symbol>)
  | rotates_back
  | waits(Pause)

data ModelFile {
  is_followed: Bool = true,
  size: Int = 0,
  judged: List<List<u8>> = [],  // its lines since it last started
  held: List<u8> = [],
  quiet_for: Duration = 0s,  // since its last added byte, or the move if that's later
}

// The files are in order of Age.
data Expected {
  request: Request,
  files: List<ModelFile> = [ModelFile {}, ModelFile { is_followed: false }],
  stdout: List<u8> = [],
  stderr: List<Text> = [],
}

fn Expected.stdout_with(self, mark: Mark) -> List<u8> {
  if mark is :tag(tag) { model.tagged(tag, @stdout) } else { @stdout }
}

fn Expected.end_line(edit self) {
  if @stdout.last() is some(last) and last != '\n' { @stdout.push('\n') }
}

fn Expected.show(edit self, bytes: [u8]) {
  if bytes.is_empty() { return }
  @end_line()
  @stdout.extend(bytes)
}

fn Expected.say(edit self, message: Str) {
  @end_line()
  @stderr.push("logtail: log: {message}")
}

fn Expected.follows(self, age: Age) -> Bool {
  @files.get(Int(age)) is some(file) and file.is_followed
}

fn Expected.append(edit self, age: Age, bytes: [u8]) {
  if not @follows(age) or bytes.is_empty() { return }
  edit file = @files[Int(age)]
  (finished, unfinished) = model.split_lines(file.held + bytes)
  file = ModelFile { size: file.size + bytes.size, judged: file.judged, held: unfinished }
  @judge(age, finished)
}

fn Expected.judge(edit self, age: Age, lines: [List<u8>]) {
  edit judged = @files[Int(age)].judged
  size_before = @request.shown_of(judged, 0, 0).size
  judged.extend(lines)
  shown = @request.shown_of(judged, 0, 0)
  @show(shown[size_before..])
}

fn Expected.show_held(edit self, age: Age) {
  held = replace(edit @files[Int(age)].held, [])
  if not held.is_empty() { @judge(age, [held]) }
}

fn Expected.close_older(edit self) {
  @show_held(:older)
  @files[1].is_followed = false
}

// Takes the step on the disk, and works out what should come of it.
fn Expected.take_step(edit self, step: Step) {
  match step {
    :appends(age, symbols) => {
      open(age).add(model.bytes_of(symbols))
      @append(age, model.bytes_of(symbols))
    }
    :empties(age) => {
      open(age).resize(0)
      if @follows(age) and replace(edit @files[Int(age)].size, 0) > 0 {
        @show_held(age)
        @files[Int(age)].judged.clear()
        @say("it has shrunk; starting it again")
      }
    }
    :rotates(symbols) => {
      bytes = model.bytes_of(symbols) + ['r']  // An empty file wouldn't take over.
      io.rename(path_of(:older), path_of(:oldest))
      io.rename(path_of(:newest), path_of(:older))
      open(:newest).add(bytes)

      @close_older()
      @say("it has been replaced; starting it again")
      @files = [ModelFile {}, ModelFile { ..@files[0], quiet_for: 0s }]
      @append(:newest, bytes)
    }
    // Other tests cover a closed file that gets the name, and an empty one.
    :rotates_back => if @follows(:older) and @files[1].size > 0 {
      expect io.swap(path_of(:newest), path_of(:older))
      @say("it has been replaced by its old file; going on with both")
      @files = [@files[1], ModelFile { ..@files[0], quiet_for: 0s }]
    }
    :waits(pause) => {
      _ = tasks.sleep(pause.time)
      @files[1].quiet_for += pause.time
      if @files[1].quiet_for >= 30s { @close_older() }
    }
  }
}

fn path_of(age: Age) -> Path { "./log.{Int(age)}" }

fn open(age: Age) -> io.File { io.open_to_write(path_of(age)) }

fn check_steps(steps: [Step], request: Request = Request {}, mark: Mark = :bare) {
  sim.set_max_delay(0ms)  // Time passes only in the pauses.
  for age in Age.all { _ = open(age) }
  var source = Source(Label { position: 0, name: "log", mark }, path_of(:newest))
  var session = Session(0, follows: true, picking: picking_for(request))
  var expected = Expected { request }
  settle(edit source, edit session)
  for step in steps {
    expected.take_step(step)
    settle(edit source, edit session)
    expect Stdout.out == expected.stdout_with(mark) and Log.lines == expected.stderr
    expect Disk.open_count() == expected.files.count(file => file.is_followed)
  }

  expect source.stop(edit session, is_out_of_time: false) is :stopped
  expected.show_held(:older)
  expected.show_held(:newest)
  expect Stdout.out == expected.stdout_with(mark) and Log.lines == expected.stderr
}

test "every line that's added to a followed file is shown, old or new" (steps: List<Step>) {
  check_steps(steps)
}

test "the picked lines of old and new files are shown, each with its own file's context" (
  steps: List<Step>,
  request: Request,
) {
  check_steps(steps, request)
}

test "the lines of old and new files each get their tag once" (
  steps: List<Step>,
  request: Request?,
) {
  check_steps(steps, request else Request {}, :tag("tag"))
}

test "an old file is closed 30 s after the move or its last byte, and no sooner" {
  write = Step.appends(:older, each([], [Symbol.letter], [Symbol.newline]))
  check_steps([
    :appends(:newest, [:letter]),
    :waits(:almost),
    :rotates([]),
    :waits(:almost),
    write,
    :waits(:brief),
    :waits(:almost),
    :appends(:older, [:newline]),
  ])
}

test "an old file that gets its name back shows no line twice" {
  check_steps([
    :appends(:newest, [:letter, :newline, :letter]),
    :rotates([]),
    :waits(:half),
    :rotates_back,
    :waits(:almost),
    :appends(:older, [:newline]),
    :waits(:almost),
    :waits(:almost),
    :appends(:newest, [:newline]),
  ])
}
