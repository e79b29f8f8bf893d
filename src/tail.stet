// Shows the lines that are added to one open file.
import io
import ./bookmark { Bookmark, Change }
import ./feed { Feed }
import ./lines { finished_part, unfinished_part }
import ./output { Printer }
import ./padding { unpadded }
import ./picker { History }

// A file that's far behind gives way to the others after this many reads.
const reads_per_turn = 32

// Whether a source wants its next turn at once.
pub type Activity = busy | idle

// How far a turn at stopping has got, after a signal. A long line can take several turns to read.
pub type Stopping = stopped | needs_turn

// On a network disk, an open file can go stale, and then can't say which file it is. So this keeps
// the Stat that it was opened with.
pub data OpenLog { file: io.File, stat: io.Stat }

pub fn OpenLog.of(take file: io.File) -> OpenLog { OpenLog { stat: file.stat(), file } }

// An open file, and how far it has been read.
pub data Tail { log: OpenLog, bookmark: Bookmark }

// Shows the held line at a signal, with its rest if that has only been read in part. Once it's out
// of time, it shows the line as it stands.
pub fn Tail.stop(
  edit self,
  edit feed: Feed,
  edit printer: Printer,
  edit buffer: [u8],
  is_out_of_time: Bool,
) -> Stopping {
  // The line is either shown or still held, and none is left held once it's out of time.
  claim if succeeds and result is :stopped { feed.held.bytes.is_empty() and Feed.flush called }
  claim if succeeds and is_out_of_time { result is :stopped }

  has_more = @read_more_of_line(edit feed, edit printer, edit buffer) catch e {
    match e {
      io.Error(problem) => printer.report_cut(feed.label, "{problem.reason}")
      Change(change) => printer.report_cut(feed.label, change.message)
      output.OutputLost(lost) => fail lost
    }

    false
  }

  if has_more and not is_out_of_time { return :needs_turn }
  if has_more { printer.report_cut(feed.label, "there's no time to read on") }
  feed.flush(edit printer)
  :stopped
}

// Reads on in the held line, since a read can end anywhere, and returns whether the file may have
// more of it. Fails with a Change if the rest is gone.
fn Tail.read_more_of_line(
  edit self,
  edit feed: Feed,
  edit printer: Printer,
  edit buffer: [u8],
) -> Bool {
  if feed.held.bytes.is_empty() { return false }
  size = match @bookmark.read_on(@log.file, edit buffer) {
    :fresh(size) => size
    :changed(change) => fail change
  }

  feed.add(lines.first_line(buffer[..size]), edit printer)
  size == buffer.size and not feed.held.bytes.is_empty()
}

// What following has to do with a file, for proofs.
pub spec data Duty {
  notices: Int,      // how many times it says that the file starts again
  closing: [u8],     // what it prints to end the old file's last line
  printer: Printer,  // the printer after that
  given: [u8],       // the bytes whose lines it then judges, from the start of a line
  history: History,  // the lines that were judged before those
}

spec fn Duty.due(self) -> [u8] { @history.due_for(finished_part(unpadded(@given))) }

// A file that has only grown goes on where it left off. Any other is reported once, and starts
// again.
pub spec fn duty_for(
  contents: [u8],
  end: Int,
  bookmark: Bookmark,
  feed: Feed,
  printer: Printer,
) -> Duty {
  if bookmark.fits(contents) {
    Duty {
      notices: 0,
      closing: [],
      printer,
      given: feed.held.bytes + (contents.slice(bookmark.offset, end) else []),
      history: feed.picker.history(),
    }
  } else {
    Duty {
      notices: 1,
      closing: feed.closing_output(printer),
      printer: feed.closed(printer),
      given: contents.slice(0, end) else [],
      history: feed.picker.history().cleared(),
    }
  }
}

// Whether that's just what has been said and printed, and the feed holds the rest.
pub spec fn Duty.is_done(self, feed: Feed, printer: Printer) -> Bool {
  Log.line.calls.size == @notices
    and io.printed() == @closing + @printer.output_for(feed.label, @due())
    and printer == @printer.after(feed.label, @due())
    and feed.held.bytes == unfinished_part(unpadded(@given))
    and feed.picker.history() == @history.after(finished_part(unpadded(@given)))
}

// Shows what has been added, and returns `idle` if it reached the end of the file.
pub fn Tail.catch_up(
  edit self,
  edit feed: Feed,
  edit printer: Printer,
  edit buffer: [u8],
) -> Activity {
  claim never uses files except [files.read]
  claim Bookmark.read_on.calls.size <= 32
  claim if succeeds and result is :busy { Bookmark.read_on.calls.size == 32 }

  // Whatever happens to the file meanwhile, it starts again for each change, and for nothing else.
  claim before Feed.add { last Bookmark.read_on returned :fresh(_) }
  claim before Feed.restart { last Bookmark.read_on returned :changed(_) }
  claim after Bookmark.read_on returned :changed(_) { Feed.restart called }

  // Each line that's due is shown once and in order. A read that fails loses none from a file that
  // has grown.
  claim every contents: List<u8> {
    if io.holds(@log.file.name, contents)
        and (succeeds or (fails io.Error and (old @bookmark).fits(contents))) {
      @bookmark.fits(contents)
        and duty_for(contents, @bookmark.offset, old @bookmark, old feed, old printer)
          .is_done(feed, printer)
    }
  }

  claim every contents: List<u8> {
    if succeeds and io.holds(@log.file.name, contents) and result is :idle {
      @bookmark.offset == contents.size
    }
  }

  spec history = feed.picker.history()
  spec first_duty = Duty { notices: 0, closing: [], printer, given: feed.held.bytes, history }
  spec var duty = first_duty
  for turn in 0..reads_per_turn {
    invariant feed.label == old feed.label and duty.is_done(feed, printer)
    invariant not lines.is_unfinished(duty.due())
    invariant if turn == 0 {
      @bookmark == old @bookmark
        and feed == old feed
        and printer == old printer
        and duty == first_duty
    }

    invariant every contents: List<u8> {
      if io.holds(@log.file.name, contents) and (turn > 0 or @bookmark.fits(contents)) {
        @bookmark.fits(contents)
          and (old @bookmark.offset <= @bookmark.offset or not (old @bookmark).fits(contents))
          and duty == duty_for(contents, @bookmark.offset, old @bookmark, old feed, old printer)
      }
    }

    match @bookmark.read_on(@log.file, edit buffer) {
      :fresh(size) => {
        proof padding.parts_of_join(duty.given, buffer[..size])
        proof picker.picks_of_join(
          duty.history,
          finished_part(unpadded(duty.given)),
          finished_part(unpadded(feed.held.bytes + buffer[..size])),
        )
        proof output.output_of_join(
          duty.printer,
          feed.label,
          duty.due(),
          feed.picker.history().due_for(finished_part(unpadded(feed.held.bytes + buffer[..size]))),
        )
        spec duty = Duty { ..duty, given: duty.given + buffer[..size] }
        feed.add(buffer[..size], edit printer)
        prove duty.is_done(feed, printer)
        prove every contents: List<u8> {
          if io.holds(@log.file.name, contents) {
            duty == duty_for(contents, @bookmark.offset, old @bookmark, old feed, old printer)
          }
        }

        if size < buffer.size { return :idle }
      }
      :changed(change) => {
        spec duty = Duty {
          notices: duty.notices + 1,
          closing: duty.closing
            + duty.printer.output_for(feed.label, duty.due())
            + feed.closing_output(printer),
          printer: feed.closed(printer),
          given: [],
          history: duty.history.cleared(),
        }

        feed.restart(change.message, edit printer)
        @bookmark = Bookmark.at_start()
      }
    }
  }

  :busy
}
