// Follows one open file as it grows.
import io
import ./bookmark { Bookmark }
import ./feed { Feed }
import ./output { Printer }

// A file that's far behind gives way to the others after this many reads.
const reads_per_turn = 32

// Whether a source wants its next turn at once.
pub type Activity = busy | idle

pub type Follower { file: io.File, bookmark: Bookmark }

pub fn Follower.new(take file: io.File, take bookmark: Bookmark) -> Follower {
  Follower { file, bookmark }
}

// Shows what has been added. `buffer` is scratch space.
pub fn Follower.take_turn(
  edit self,
  edit feed: Feed,
  edit printer: Printer,
  edit buffer: [u8],
) -> Activity {
  for _ in 0..reads_per_turn {
    match @bookmark.read_on(@file, edit buffer) {
      :fresh(size) => {
        feed.add(buffer[..size], edit printer)
        if size < buffer.size { return :idle }
      }
      :changed(change) => {
        feed.restart(change.message, edit printer)
        @bookmark = Bookmark.at_start()
      }
    }
  }

  :busy
}
