// Follows one file as it grows, and moves on to another that takes its name.
import io
import ./bookmark { Bookmark }
import ./feed { Feed }
import ./output { Label, Printer }

// A file that's far behind gives way to the others after this many reads.
const reads_per_turn = 32

// Whether a source wants its next turn at once.
pub type Activity = busy | idle

pub type Follower {
  path: Path?,  // none for standard input
  file: io.File,
  pub readonly bookmark: Bookmark,
  name_problem: Text? = none,  // what was last said about `path`, so that it's said only once
}

// What the followed name leads to now.
type Lookup = same | successor(io.File) | problem(Text)

pub fn Follower.new(take path: Path?, take file: io.File, take bookmark: Bookmark) -> Follower {
  Follower { path, file, bookmark }
}

// Shows what has been added. `buffer` is scratch space.
pub fn Follower.take_turn(
  edit self,
  edit feed: Feed,
  edit printer: Printer,
  edit buffer: [u8],
) -> Activity {
  // The name is looked up first, so that the old file is read to its end after it was replaced.
  successor = @find_successor(feed.label, edit printer)
    else return @catch_up(edit feed, edit printer, edit buffer)

  activity = @catch_up(edit feed, edit printer, edit buffer) catch io.Error(e) {
    // On a network disk, a file that has been replaced may never be readable again.
    printer.notify(feed.label, "the rest of the old file can't be read: {e.reason}")
    Activity.idle
  }

  if activity is :idle {
    feed.restart("it has been replaced", edit printer)
    @file = successor
    @bookmark = Bookmark.at_start()
  }

  :busy
}

fn Follower.find_successor(edit self, label: Label, edit printer: Printer) -> io.File? {
  lookup = @look_up() catch e { Lookup.problem("{e.reason}") }
  reported = @name_problem.take()
  match take lookup {
    :same => none
    :successor(file) => file
    :problem(problem) => {
      if reported != problem {
        printer.notify(label, "{problem}; still following the old file")
      }

      @name_problem = problem
      none
    }
  }
}

fn Follower.look_up(self) -> Lookup {
  path = @path else return :same
  named = io.stat(path) else fail io.error(path, :missing)
  if named.is_same_file(@file.stat()) { return :same }
  if named.kind is not :file { return :problem("it's no longer a regular file") }
  if output.is_written_to(named) { return :problem("it's now the output") }

  // After a rotation, the log's writer keeps adding to the old file until it opens the new one.
  if named.size == 0 { return :problem("it has been replaced by an empty file") }
  :successor(io.open(path))
}

// Returns `idle` if it reached the end of the file.
fn Follower.catch_up(
  edit self,
  edit feed: Feed,
  edit printer: Printer,
  edit buffer: [u8],
) -> Activity {
  for _ in 0..reads_per_turn {
    match @bookmark.read_on(@file, edit buffer) {
      :fresh(size) => {
        feed.add(buffer[..size], edit printer)
        if size < buffer.size { return :idle }
      }
      :changed(change) => {
        feed.restart(change.message, edit printer)
        @bookmark = Bookmark.at_start()
      }
    }
  }

  :busy
}
