// Follows a file that has lost its name, since a log's writers don't all reopen it at once.
import io
import system { FsError }
import ./feed { Feed }
import ./output { Printer }
import ./tail { OpenLog, Stopping, Tail }

const quiet_time = 30s

pub type OldFile {
  pub readonly tail: Tail,
  pub readonly feed: Feed,                // its own, so that its line is never joined to another's
  pub readonly active_at: MonotonicTime,  // the move, or when its last byte was read
}

// It's `over` once it has been quiet for long enough, or has been reported as unreadable.
pub type Progress = behind | caught_up | over

pub fn OldFile.new(take tail: Tail, take feed: Feed) -> OldFile {
  OldFile { tail, feed, active_at: Clock.monotonic() }
}

pub fn OldFile.is_same_file(self, log: OpenLog) -> Bool { @tail.log.stat.is_same_file(log.stat) }

// Gives up its file, and follows this one in its place.
pub fn OldFile.trade_places(edit self, edit tail: Tail, edit feed: Feed) {
  swap(edit @tail, edit tail)
  swap(edit @feed, edit feed)
  @active_at = Clock.monotonic()
}

// Shows what has been added.
pub fn OldFile.read_on(edit self, edit printer: Printer, edit buffer: [u8]) -> Progress {
  // It reads on, and what's proved of that isn't undone here.
  claim never uses Stdout except [Tail.catch_up, Printer.notify]
  claim if succeeds { Tail.catch_up.calls.size == 1 }
  claim if succeeds { (result is :behind) == Tail.catch_up returned :busy }
  claim before Tail.catch_up(reading, given) {
    reading.bookmark == old @tail.bookmark and given == old @feed
  }

  claim every Tail.catch_up(reading, left) returned _ {
    @tail.bookmark == reading.bookmark and @feed == left
  }

  // It's never over without a word, unless it's at its end and 30 s have passed.
  claim if succeeds and result is :over and not OldFile.report_unreadable called {
    Tail.catch_up returned :idle and any Clock.monotonic() returned now { now - @active_at >= 30s }
  }

  // The time is taken before the read, since printing can stall for longer than that.
  began = Clock.monotonic()
  before = copy @tail.bookmark
  activity = @tail.catch_up(edit @feed, edit printer, edit buffer) catch io.Error(e) {
    @report_unreadable(e.reason, edit printer)
    return :over
  }

  // A file that has only been emptied has had no byte added.
  if @tail.bookmark != before and @tail.bookmark.offset > 0 { @active_at = Clock.monotonic() }
  if activity is :busy { return :behind }
  if began - @active_at >= quiet_time { :over } else { :caught_up }
}

pub fn OldFile.report_unreadable(self, reason: FsError, edit printer: Printer) {
  printer.notify(@feed.label, "the rest of the old file can't be read: {reason}")
}

// Shows its unfinished line, which nothing can finish now.
pub fn OldFile.close(take self, edit printer: Printer) {
  claim if succeeds {
    io.printed() == (old printer).output_for(old @feed.label, (old @feed).due_for_held())
      and printer == (old printer).after(old @feed.label, (old @feed).due_for_held())
      and Log.line never called
  }

  @feed.flush(edit printer)
}

pub fn OldFile.stop(
  edit self,
  edit printer: Printer,
  edit buffer: [u8],
  is_out_of_time: Bool,
) -> Stopping {
  @tail.stop(edit @feed, edit printer, edit buffer, is_out_of_time)
}
