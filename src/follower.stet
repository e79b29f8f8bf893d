// Follows one file as it grows, and moves on to another that takes its name.
import io
import ./bookmark { Bookmark }
import ./feed { Feed }
import ./output { Label, Printer }
import ./tail { Activity, OpenLog, Tail }

pub type Follower {
  path: Path?,  // none for standard input
  pub readonly current: Tail,
  successor: OpenLog? = none,  // kept open, since it may lose the name before its turn comes
  name_problem: Text? = none,  // what was last said about `path`, so that it's said only once
}

// What the followed name leads to now.
type Lookup = same | reopened(OpenLog) | successor(OpenLog) | problem(Text)

pub fn Follower.new(take path: Path?, take log: OpenLog, take bookmark: Bookmark) -> Follower {
  Follower { path, current: Tail { log, bookmark } }
}

// Shows what has been added. `buffer` is scratch space.
pub fn Follower.take_turn(
  edit self,
  edit feed: Feed,
  edit printer: Printer,
  edit buffer: [u8],
) -> Activity {
  // Each turn reads on, and what's proved of that isn't undone here.
  claim never uses Stdout except [Tail.catch_up, Follower.move_to, Printer.notify]
  claim if succeeds { Tail.catch_up.calls.size == 1 }
  claim if succeeds and result is :idle { Tail.catch_up returned :idle }
  claim before Tail.catch_up(reading, given) {
    reading.bookmark == old @current.bookmark and given == old feed
  }

  claim Follower.move_to called
    or (every Tail.catch_up(reading, left) returned _ {
      @current.bookmark == reading.bookmark and feed == left
    })

  // The old file is read to its end, or until it fails, after it was found to have been replaced.
  claim before Follower.find_successor { Tail.catch_up never called }
  claim before Follower.move_to { Tail.catch_up returned :idle or Tail.catch_up failed _ }

  // A successor that has been found is moved to, or else kept while the old file has more.
  claim before Follower.find_successor { old @successor is none }
  claim if succeeds {
    (old @successor is none and not Follower.find_successor returned some(_))
      or Follower.move_to called
      or (Tail.catch_up returned :busy and @successor is not none)
  }

  successor = @successor.take()
    else @find_successor(feed.label, edit printer)
    else return @current.catch_up(edit feed, edit printer, edit buffer)

  activity = @current.catch_up(edit feed, edit printer, edit buffer) catch io.Error(e) {
    // On a network disk, a file that has been replaced may never be readable again.
    printer.notify(feed.label, "the rest of the old file can't be read: {e.reason}")
    Activity.idle
  }

  match activity {
    :idle => @move_to(successor, edit feed, edit printer)
    :busy => @successor = successor
  }

  :busy
}

pub fn Follower.into_tail(take self) -> Tail { take @current }

fn Follower.move_to(edit self, take successor: OpenLog, edit feed: Feed, edit printer: Printer) {
  // It says so, and starts at the new file's first byte with nothing left of the old one's line.
  claim if succeeds {
    Log.line.calls.size == 1
      and io.printed() == (old feed).closing_output(old printer)
      and feed.held.bytes.is_empty()
      and not printer.is_mid_line
      and @current.log.file.name == old successor.file.name
      and @current.bookmark.offset == 0
  }

  feed.restart("it has been replaced", edit printer)
  @current = Tail { log: successor, bookmark: Bookmark.at_start() }
}

fn Follower.find_successor(edit self, label: Label, edit printer: Printer) -> OpenLog? {
  lookup = @look_up() catch e { Lookup.problem("{e.reason}") }
  reported = @name_problem.take()
  match take lookup {
    :same => none
    :reopened(log) => {
      @current.log = log
      none
    }
    :successor(log) => log
    :problem(problem) => {
      if reported != problem {
        printer.notify(label, "{problem}; still following the old file")
      }

      @name_problem = problem
      none
    }
  }
}

fn Follower.look_up(self) -> Lookup {
  // These are about the file that was opened, whatever had the name a moment before.
  claim if succeeds and result is :reopened(log) { log.stat.is_same_file(@current.log.stat) }
  claim if succeeds and result is :successor(log) {
    not log.stat.is_same_file(@current.log.stat)
      and log.stat.kind is :file
      and log.stat.size != 0
      and output.is_written_to(log.stat) returned false
  }

  path = @path else return :same
  named = io.stat(path) else fail io.error(path, :missing)

  // It may have gone stale.
  is_open = named.is_same_file(@current.log.file.stat()) catch _ { false }
  if is_open { return :same }

  // A pipe or a device is left unopened, since opening one can disturb its writer.
  if named.kind is not :file { return :problem("it's no longer a regular file") }
  log = OpenLog.of(io.open(path))
  if log.stat.kind is not :file { fail io.error(path, :not_file) }
  if log.stat.is_same_file(@current.log.stat) { return :reopened(log) }
  if output.is_written_to(log.stat) { return :problem("it's now the output") }

  // After a rotation, the log's writer keeps adding to the old file until it opens the new one.
  if log.stat.size == 0 { return :problem("it has been replaced by an empty file") }
  :successor(log)
}
