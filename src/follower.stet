// Follows one file as it grows, and moves on to another that takes its name.
import io
import ./bookmark { Bookmark }
import ./feed { Feed }
import ./lines { finished_part, unfinished_part }
import ./output { Label, Printer }

// A file that's far behind gives way to the others after this many reads.
const reads_per_turn = 32

// Whether a source wants its next turn at once.
pub type Activity = busy | idle

// On a network disk, an open file can go stale, and then can't say which file it is. So this keeps
// the Stat that it was opened with.
pub data OpenLog { file: io.File, stat: io.Stat }

pub fn OpenLog.of(take file: io.File) -> OpenLog { OpenLog { stat: file.stat(), file } }

pub type Follower {
  path: Path?,  // none for standard input
  log: OpenLog,
  pub readonly bookmark: Bookmark,
  successor: OpenLog? = none,  // kept open, since it may lose the name before its turn comes
  name_problem: Text? = none,  // what was last said about `path`, so that it's said only once
}

// What the followed name leads to now.
type Lookup = same | reopened(OpenLog) | successor(OpenLog) | problem(Text)

pub fn Follower.new(take path: Path?, take log: OpenLog, take bookmark: Bookmark) -> Follower {
  Follower { path, log, bookmark }
}

// Shows what has been added. `buffer` is scratch space.
pub fn Follower.take_turn(
  edit self,
  edit feed: Feed,
  edit printer: Printer,
  edit buffer: [u8],
) -> Activity {
  // Each turn reads on, and what's proved of that isn't undone here.
  claim never uses Stdout except [Follower.catch_up, Follower.move_to, Printer.notify]
  claim if succeeds { Follower.catch_up.calls.size == 1 }
  claim if succeeds and result is :idle { Follower.catch_up returned :idle }
  claim before Follower.catch_up(reading, given) {
    reading.bookmark == old @bookmark and given == old feed
  }

  claim Follower.move_to called
    or (every Follower.catch_up(reading, left) returned _ {
      @bookmark == reading.bookmark and feed == left
    })

  // The old file is read to its end, or until it fails, after it was found to have been replaced.
  claim before Follower.find_successor { Follower.catch_up never called }
  claim before Follower.move_to {
    Follower.catch_up returned :idle or Follower.catch_up failed _
  }

  // A successor that has been found is moved to, or else kept while the old file has more.
  claim before Follower.find_successor { old @successor is none }
  claim if succeeds {
    (old @successor is none and not Follower.find_successor returned some(_))
      or Follower.move_to called
      or (Follower.catch_up returned :busy and @successor is not none)
  }

  successor = @successor.take()
    else @find_successor(feed.label, edit printer)
    else return @catch_up(edit feed, edit printer, edit buffer)

  activity = @catch_up(edit feed, edit printer, edit buffer) catch io.Error(e) {
    // On a network disk, a file that has been replaced may never be readable again.
    printer.notify(feed.label, "the rest of the old file can't be read: {e.reason}")
    Activity.idle
  }

  match activity {
    :idle => @move_to(successor, edit feed, edit printer)
    :busy => @successor = successor
  }

  :busy
}

// Shows the rest of the held line, as far as the file has it, since a read can end anywhere.
// Fails with a Change if the rest is gone.
pub fn Follower.finish_line(take self, edit feed: Feed, edit printer: Printer, edit buffer: [u8]) {
  while not feed.held.bytes.is_empty() {
    size = match @bookmark.read_on(@log.file, edit buffer) {
      :fresh(size) => size
      :changed(change) => fail change
    }

    feed.add(lines.first_line(buffer[..size]), edit printer)
    if size < buffer.size { return }
  }
}

fn Follower.move_to(edit self, take successor: OpenLog, edit feed: Feed, edit printer: Printer) {
  // It says so, and starts at the new file's first byte with nothing left of the old one's line.
  claim if succeeds {
    Log.line.calls.size == 1
      and io.printed() == (old feed).closing_output(old printer)
      and feed.held.bytes.is_empty()
      and not printer.is_mid_line
      and @log.file.name == old successor.file.name
      and @bookmark.offset == 0
  }

  feed.restart("it has been replaced", edit printer)
  @log = successor
  @bookmark = Bookmark.at_start()
}

fn Follower.find_successor(edit self, label: Label, edit printer: Printer) -> OpenLog? {
  lookup = @look_up() catch e { Lookup.problem("{e.reason}") }
  reported = @name_problem.take()
  match take lookup {
    :same => none
    :reopened(log) => {
      @log = log
      none
    }
    :successor(log) => log
    :problem(problem) => {
      if reported != problem {
        printer.notify(label, "{problem}; still following the old file")
      }

      @name_problem = problem
      none
    }
  }
}

fn Follower.look_up(self) -> Lookup {
  // These are about the file that was opened, whatever had the name a moment before.
  claim if succeeds and result is :reopened(log) { log.stat.is_same_file(@log.stat) }
  claim if succeeds and result is :successor(log) {
    not log.stat.is_same_file(@log.stat)
      and log.stat.kind is :file
      and log.stat.size != 0
      and output.is_written_to(log.stat) returned false
  }

  path = @path else return :same
  named = io.stat(path) else fail io.error(path, :missing)
  is_open = named.is_same_file(@log.file.stat()) catch _ { false }  // It may have gone stale.
  if is_open { return :same }

  // A pipe or a device is left unopened, since opening one can disturb its writer.
  if named.kind is not :file { return :problem("it's no longer a regular file") }
  log = OpenLog.of(io.open(path))
  if log.stat.kind is not :file { fail io.error(path, :not_file) }
  if log.stat.is_same_file(@log.stat) { return :reopened(log) }
  if output.is_written_to(log.stat) { return :problem("it's now the output") }

  // After a rotation, the log's writer keeps adding to the old file until it opens the new one.
  if log.stat.size == 0 { return :problem("it has been replaced by an empty file") }
  :successor(log)
}

// What following has to do with a file, for proofs.
spec data Duty {
  notices: Int,      // how many times it says that the file starts again
  closing: [u8],     // what it prints to end the old file's last line
  printer: Printer,  // the printer after that
  given: [u8],       // the bytes whose lines it then shows, from the start of a line
}

// A file that has only grown goes on where it left off. Any other is reported once, and starts
// again.
spec fn duty_for(
  contents: [u8],
  end: Int,
  bookmark: Bookmark,
  feed: Feed,
  printer: Printer,
) -> Duty {
  if bookmark.fits(contents) {
    Duty {
      notices: 0,
      closing: [],
      printer,
      given: feed.held.bytes + (contents.slice(bookmark.offset, end) else []),
    }
  } else {
    Duty {
      notices: 1,
      closing: feed.closing_output(printer),
      printer: feed.closed(printer),
      given: contents.slice(0, end) else [],
    }
  }
}

// Whether that's just what has been said and printed, and the feed holds the rest.
spec fn Duty.is_done(self, feed: Feed, printer: Printer) -> Bool {
  Log.line.calls.size == @notices
    and io.printed() == @closing + @printer.output_for(feed.label, finished_part(@given))
    and printer == @printer.after(feed.label, finished_part(@given))
    and feed.held.bytes == unfinished_part(@given)
}

// Returns `idle` if it reached the end of the file.
fn Follower.catch_up(
  edit self,
  edit feed: Feed,
  edit printer: Printer,
  edit buffer: [u8],
) -> Activity {
  claim never uses files except [files.read]
  claim Bookmark.read_on.calls.size <= 32
  claim if succeeds and result is :busy { Bookmark.read_on.calls.size == 32 }

  // Whatever happens to the file meanwhile, it starts again for each change, and for nothing else.
  claim before Feed.add { last Bookmark.read_on returned :fresh(_) }
  claim before Feed.restart { last Bookmark.read_on returned :changed(_) }
  claim after Bookmark.read_on returned :changed(_) { Feed.restart called }

  // Each line is shown once and in order. A read that fails loses none from a file that has grown.
  claim every contents: List<u8> {
    if io.holds(@log.file.name, contents)
        and (succeeds or (fails io.Error and (old @bookmark).fits(contents))) {
      @bookmark.fits(contents)
        and duty_for(contents, @bookmark.offset, old @bookmark, old feed, old printer)
          .is_done(feed, printer)
    }
  }

  claim every contents: List<u8> {
    if succeeds and io.holds(@log.file.name, contents) and result is :idle {
      @bookmark.offset == contents.size
    }
  }

  spec var duty = Duty { notices: 0, closing: [], printer, given: feed.held.bytes }
  for turn in 0..reads_per_turn {
    invariant feed.label == old feed.label and duty.is_done(feed, printer)
    invariant if turn == 0 {
      @bookmark == old @bookmark
        and feed == old feed
        and printer == old printer
        and duty == Duty { notices: 0, closing: [], printer, given: feed.held.bytes }
    }

    invariant every contents: List<u8> {
      if io.holds(@log.file.name, contents) and (turn > 0 or @bookmark.fits(contents)) {
        @bookmark.fits(contents)
          and (old @bookmark.offset <= @bookmark.offset or not (old @bookmark).fits(contents))
          and duty == duty_for(contents, @bookmark.offset, old @bookmark, old feed, old printer)
      }
    }

    match @bookmark.read_on(@log.file, edit buffer) {
      :fresh(size) => {
        proof lines.parts_of_join(duty.given, buffer[..size])
        spec duty = Duty { ..duty, given: duty.given + buffer[..size] }
        feed.add(buffer[..size], edit printer)
        prove duty.is_done(feed, printer)
        prove every contents: List<u8> {
          if io.holds(@log.file.name, contents) {
            duty == duty_for(contents, @bookmark.offset, old @bookmark, old feed, old printer)
          }
        }

        if size < buffer.size { return :idle }
      }
      :changed(change) => {
        spec duty = Duty {
          notices: duty.notices + 1,
          closing: duty.closing
            + duty.printer.output_for(feed.label, finished_part(duty.given))
            + feed.closing_output(printer),
          printer: feed.closed(printer),
          given: [],
        }

        feed.restart(change.message, edit printer)
        @bookmark = Bookmark.at_start()
      }
    }
  }

  :busy
}
