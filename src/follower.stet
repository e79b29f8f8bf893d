// Follows a name: the file that has it, and for a while the one that had it before.
import io
import system { FsError }
import ./bookmark { Bookmark }
import ./feed { Feed }
import ./old_file { OldFile }
import ./output { Printer }
import ./tail { Activity, OpenLog, Stopping, Tail }

pub type Follower {
  path: Path?,  // none for standard input
  pub readonly current: Tail,
  pub readonly feed: Feed,  // the current file's
  pub readonly old_file: OldFile? = none,
  successor: OpenLog? = none,  // kept open, since it may lose the name before its turn comes
  name_problem: Text? = none,  // what was last said about `path`, so that it's said only once
}

// What the followed name leads to now.
type Lookup = same | reopened(OpenLog) | successor(OpenLog) | problem(Text)

pub fn Follower.new(
  take path: Path?,
  take log: OpenLog,
  take bookmark: Bookmark,
  take feed: Feed,
  take successor: OpenLog? = none,
) -> Follower {
  Follower { path, current: Tail { log, bookmark }, feed, successor }
}

// Opens the file that has taken the name of one that isn't followed yet. Any problem with the name
// is left for its Follower to find and report.
pub fn successor_of(current: OpenLog, path: Path?) -> OpenLog? {
  lookup = look_up(current, path) catch _ { return none }
  :successor(log) = take lookup else return none
  log
}

// Shows what has been added to the current file, or moves on from it. `buffer` is scratch space.
pub fn Follower.take_turn(edit self, edit printer: Printer, edit buffer: [u8]) -> Activity {
  // Each turn reads on, and what's proved of that isn't undone here.
  claim never uses Stdout except [
    Follower.catch_up,
    Follower.follow_old_file,
    Follower.move_to,
    Printer.notify,
  ]
  claim if succeeds { Follower.catch_up.calls.size == 1 }
  claim if succeeds and result is :idle { Follower.catch_up returned :idle }
  claim before Follower.catch_up(reading) {
    reading.current.bookmark == old @current.bookmark and reading.feed == old @feed
  }

  claim Follower.move_to called
    or Follower.move_back called
    or (every Follower.catch_up(reading) returned _ {
      @current.bookmark == reading.current.bookmark and @feed == reading.feed
    })

  // A file is read to its end, or until it fails, after it was found to have been replaced.
  claim before Follower.find_successor { Tail.catch_up never called }
  claim before Follower.move_to {
    Follower.catch_up returned :idle or Follower.catch_up failed _
  }

  // A file that's still being followed is never taken for a new one.
  claim before Follower.move_to(_, next) {
    not (old @old_file is some(followed) and followed.is_same_file(next))
  }

  // An old file is only ever let go by closing it, and a move leaves one unless its read failed.
  claim before Follower.move_to { old @old_file is none or OldFile.close called }
  claim if (succeeds or fails io.Error) and @old_file is none {
    (Follower.move_to called and Follower.catch_up failed _)
      or (not Follower.move_to called and (old @old_file is none or OldFile.close called))
  }

  // A successor that has been found is moved to, or else kept while an earlier file has more.
  claim before Follower.find_successor { old @successor is none }
  claim if succeeds {
    (old @successor is none and not Follower.find_successor returned some(_))
      or Follower.move_to called
      or Follower.move_back called
      or (Tail.catch_up returned :busy and @successor is not none)
  }

  successor = @successor.take()
    else @find_successor(edit printer)
    else return @catch_up(edit printer, edit buffer)

  // On a network disk, a file that has been replaced may never be readable again.
  var failure: FsError? = none
  activity = @catch_up(edit printer, edit buffer) catch io.Error(e) {
    failure = e.reason
    Activity.idle
  }

  if @old_file is some(old_file) and old_file.is_same_file(successor) {
    @move_back(edit printer)
  } else if activity is :idle
      and @follow_old_file(edit printer, edit buffer, closes_at_end: true) is :idle {
    @move_to(successor, failure, edit printer)
  } else {
    @successor = successor
  }

  :busy
}

// This has its own name so that claims can tell the current file's reads from the old one's.
fn Follower.catch_up(edit self, edit printer: Printer, edit buffer: [u8]) -> Activity {
  claim never uses Stdout except [Tail.catch_up]
  claim Tail.catch_up.calls.size == 1
  claim before Tail.catch_up(reading, given) {
    reading.bookmark == old @current.bookmark and given == old @feed
  }

  claim every Tail.catch_up(reading, left) returned activity {
    succeeds and result == activity and @current.bookmark == reading.bookmark and @feed == left
  }

  claim fails == Tail.catch_up failed _

  @current.catch_up(edit @feed, edit printer, edit buffer)
}

// Shows what has been added to the old file. With `closes_at_end`, it's closed as soon as it has
// been read to its end, and not only once it has been quiet for long enough.
pub fn Follower.follow_old_file(
  edit self,
  edit printer: Printer,
  edit buffer: [u8],
  closes_at_end: Bool = false,
) -> Activity {
  claim never uses Stdout except [OldFile.read_on, OldFile.close]
  claim if succeeds { OldFile.read_on.calls.size == Int(old @old_file is not none) }
  claim if succeeds { (result is :busy) == OldFile.read_on returned :behind }

  // It's closed, with its held line shown, just when it's over or was to be closed at its end.
  claim if succeeds and old @old_file is not none {
    OldFile.close called == (@old_file is none)
      and OldFile.close called
        == (OldFile.read_on returned :over
          or (closes_at_end and OldFile.read_on returned :caught_up))
  }

  var old_file = @old_file.take() else return :idle
  progress = old_file.read_on(edit printer, edit buffer)
  if progress is :over or (progress is :caught_up and closes_at_end) {
    old_file.close(edit printer)
  } else {
    @old_file = old_file
  }

  if progress is :behind { :busy } else { :idle }
}

// Shows the held lines at a signal, the old file's first.
pub fn Follower.stop(
  edit self,
  edit printer: Printer,
  edit buffer: [u8],
  is_out_of_time: Bool,
) -> Stopping {
  if edit @old_file is some(old_file) {
    if old_file.stop(edit printer, edit buffer, is_out_of_time) is :needs_turn {
      return :needs_turn
    }
  }

  @old_file = none
  @current.stop(edit @feed, edit printer, edit buffer, is_out_of_time)
}

// `failure` is why the current file couldn't be read to its end, if it couldn't.
fn Follower.move_to(edit self, take successor: OpenLog, failure: FsError?, edit printer: Printer) {
  proved require @old_file is none

  // It starts at the new file's first byte, with nothing left of the old one's line or context.
  claim if succeeds {
    @feed.held.bytes.is_empty()
      and @feed.label == old @feed.label
      and @feed.picker.history() == (old @feed).picker.history().cleared()
      and not printer.is_mid_line
      and @current.log.file.name == old successor.file.name
      and @current.bookmark.offset == 0
  }

  // It says so, and the old file goes on from where it was, with its line still held.
  claim if succeeds and failure is none {
    Log.line.calls.size == 1
      and io.printed() == (if old printer.is_mid_line { "\n".bytes } else { [] })
      and @old_file is some(kept)
      and kept.tail.log.file.name == old @current.log.file.name
      and kept.tail.bookmark == old @current.bookmark
      and kept.feed == old @feed
  }

  // One that can't be read is reported too, and closed with its line shown and ended.
  claim if succeeds and failure is not none {
    Log.line.calls.size == 2
      and io.printed()
        == (if old printer.is_mid_line { "\n".bytes } else { [] })
          + (old @feed).closing_output((old printer).with_line_ended())
      and @old_file is none
  }

  old_file = OldFile(
    replace(edit @current, Tail { log: successor, bookmark: Bookmark.at_start() }),
    replace(edit @feed, @feed.for_successor()),
  )

  if failure is some(reason) {
    old_file.report_unreadable(reason, edit printer)
    old_file.close(edit printer)
  } else {
    @old_file = old_file
  }

  printer.report_restart(@feed.label, "it has been replaced")
}

// The old file has its name back. Starting it again would repeat its lines.
fn Follower.move_back(edit self, edit printer: Printer) {
  // Each file keeps its place and its held line.
  claim if succeeds {
    old @old_file is some(returned)
      and @current.bookmark == returned.tail.bookmark
      and @current.log.file.name == returned.tail.log.file.name
      and @feed == returned.feed
      and @old_file is some(kept)
      and kept.tail.bookmark == old @current.bookmark
      and kept.tail.log.file.name == old @current.log.file.name
      and kept.feed == old @feed
  }

  edit old_file = @old_file else panic("only an old file can get its name back")
  old_file.trade_places(edit @current, edit @feed)
  printer.notify(@feed.label, "it has been replaced by its old file; going on with both")
}

fn Follower.find_successor(edit self, edit printer: Printer) -> OpenLog? {
  lookup = look_up(@current.log, @path) catch e { Lookup.problem("{e.reason}") }
  reported = @name_problem.take()
  match take lookup {
    :same => none
    :reopened(log) => {
      @current.log = log
      none
    }
    :successor(log) => log
    :problem(problem) => {
      if reported != problem {
        printer.notify(@feed.label, "{problem}; still following the old file")
      }

      @name_problem = problem
      none
    }
  }
}

fn look_up(current: OpenLog, name: Path?) -> Lookup {
  // These are about the file that was opened, whatever had the name a moment before.
  claim if succeeds and result is :reopened(log) { log.stat.is_same_file(current.stat) }
  claim if succeeds and result is :successor(log) {
    not log.stat.is_same_file(current.stat)
      and log.stat.kind is :file
      and log.stat.size != 0
      and output.is_written_to(log.stat) returned false
  }

  path = name else return :same
  named = io.stat(path) else fail io.error(path, :missing)

  // It may have gone stale.
  is_open = named.is_same_file(current.file.stat()) catch _ { false }
  if is_open { return :same }

  // A pipe or a device is left unopened, since opening one can disturb its writer.
  if named.kind is not :file { return :problem("it's no longer a regular file") }
  log = OpenLog.of(io.open(path))
  if log.stat.kind is not :file { fail io.error(path, :not_file) }
  if log.stat.is_same_file(current.stat) { return :reopened(log) }
  if output.is_written_to(log.stat) { return :problem("it's now the output") }

  // After a rotation, the log's writer keeps adding to the old file until it opens the new one.
  if log.stat.size == 0 { return :problem("it has been replaced by an empty file") }
  :successor(log)
}
