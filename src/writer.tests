// A log's writer that gets in between the command's own calls, which no scenario can do.
import io
import system { OpenFile }

// `append` adds a letter and `finish` a newline. The letter changes each time the log is emptied,
// so a line that's spliced from two versions has two letters.
pub type Move = pause | append | finish | empty

// Makes one move before each look at an open file.
pub type RacingWriter {
  log: io.File,
  pub readonly moves: List<Move>,
  letter: u8 = 'a',
  pub readonly sizes_given: List<Int> = [],
}

pub fn RacingWriter.new(path: Path, take moves: List<Move>) -> RacingWriter {
  RacingWriter { log: io.open_to_write(path), moves }
}

fn RacingWriter.move(edit self) {
  if @moves.is_empty() { return }
  match @moves.remove(0) {
    :pause => {}
    :append => @log.add([@letter])
    :finish => @log.add([@letter, '\n'])
    :empty => {
      @log.resize(0)
      @letter = if @letter == 'z' { 'a' } else { @letter + 1 }
    }
  } catch e {
    panic("the fake disk failed: {e}")
  }
}

pub RacingWriter is Disk {
  fn stat_file(edit self, file: OpenFile) -> Disk.stat_file {
    @move()
    Disk.stat_file(file)
  }

  fn size(edit self, file: OpenFile) -> Disk.size {
    @move()
    answer = Disk.size(file)
    if answer is :ok(size) { @sizes_given.push(size) }
    answer
  }

  fn read_at(edit self, file: OpenFile, at: Int, edit into: [u8]) -> Disk.read_at {
    @move()
    Disk.read_at(file, at, edit into)
  }

  fn read_at_yielding(
    edit self,
    file: OpenFile,
    at: Int,
    edit into: [u8],
  ) -> Disk.read_at_yielding {
    @move()
    Disk.read_at_yielding(file, at, edit into)
  }

  forward open, open_like, open_to_change, open_above, save_target, draft, draft_in_turn, draft_like
  forward create_to_replace, publish, copy_range, write_at, sync, sync_yielding, resize, reserve
  forward truncate_and_reopen, lock, is_locked, sync_parent, unlink, keep_open, free_space, close
  forward real_path
}
