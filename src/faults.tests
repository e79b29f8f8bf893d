// A disk with the troubles that FakeDisk doesn't have.
import system { At, FileAccess, FileId, FileKind, OpenFile, OpenMode, Stat }
import tasks

pub data TroubledDisk {
  read_time: Duration = 0s,           // A read that's cut off before this gives nothing.
  sizeless_kind: FileKind? = none,    // Open files seem to be of this kind, and to have no bytes.
  late_rename: (Path, Path)? = none,  // Another program does this just before the next open.
  unreadable: Stat? = none,           // This file can be looked at, but not read.
  handles: List<FileId> = [],         // those that have been used
  stale: List<FileId> = [],
}

// From now on, every call on a file that's in use fails, as it does on a network disk once another
// machine has removed the file.
pub fn TroubledDisk.go_stale(edit self) { @stale = @handles }

fn TroubledDisk.is_stale(edit self, file: OpenFile) -> Bool {
  _ = @handles.push_unique(file.id())
  @stale.has(file.id())
}

pub TroubledDisk is Disk {
  fn open(edit self, at: At, mode: OpenMode, access: FileAccess) -> Disk.open {
    if @late_rename.take() is some((from, to)) {
      if Fs.rename(:path(from), :path(to)) is :failed(e) { panic("the fake disk failed: {e}") }
    }

    Disk.open(at, mode, access)
  }

  fn read_at_yielding(
    edit self,
    file: OpenFile,
    at: Int,
    edit into: [u8],
  ) -> Disk.read_at_yielding {
    if @is_stale(file) { return :failed(:other) }
    if @unreadable is some(bad) and Disk.stat_file(file) is :ok(stat) and stat.is_same_file(bad) {
      return :failed(:other)
    }

    if tasks.sleep(@read_time) is not :woke { return :timed_out }
    Disk.read_at_yielding(file, at, edit into)
  }

  fn stat_file(edit self, file: OpenFile) -> Disk.stat_file {
    if @is_stale(file) { return :failed(:other) }
    answer = Disk.stat_file(file)
    if answer is :ok(stat) and @sizeless_kind is some(kind) {
      return :ok(Stat { ..stat, kind, size: 0 })
    }

    answer
  }

  fn size(edit self, file: OpenFile) -> Disk.size {
    if @is_stale(file) { :failed(:other) } else { Disk.size(file) }
  }

  fn read_at(edit self, file: OpenFile, at: Int, edit into: [u8]) -> Disk.read_at {
    if @is_stale(file) { :failed(:other) } else { Disk.read_at(file, at, edit into) }
  }

  forward open_like, open_to_change, open_above, save_target, draft, draft_in_turn, draft_like
  forward create_to_replace, publish, copy_range, write_at, sync, sync_yielding, resize, reserve
  forward truncate_and_reopen, lock, is_locked, sync_parent, unlink, keep_open, free_space, close
  forward real_path
}

// A disk where some files are named pipes that never end, and reads of the others take time. It
// has no state, so several tasks can use it.
pub data DiskWithPipes { pipes: List<Stat>, time_per_mb: Duration = 0s }

fn DiskWithPipes.spend_time_on(self, size: Int) {
  Timer.block_core(@time_per_mb * size / 1_000_000)
}

fn DiskWithPipes.is_pipe(self, file: OpenFile) -> Bool {
  Disk.stat_file(file) is :ok(stat) and @pipes.any(pipe => pipe.is_same_file(stat))
}

pub DiskWithPipes is Disk {
  fn read_at_yielding(self, file: OpenFile, at: Int, edit into: [u8]) -> Disk.read_at_yielding {
    if not @is_pipe(file) {
      answer = Disk.read_at_yielding(file, at, edit into)
      if answer is :ok(size) { @spend_time_on(size) }
      return answer
    }

    while Disk.size(file) is :ok(size) and size <= at {
      if tasks.sleep(5ms) is not :woke { return :canceled }
    }

    Disk.read_at_yielding(file, at, edit into)
  }

  fn read_at(self, file: OpenFile, at: Int, edit into: [u8]) -> Disk.read_at {
    @spend_time_on(into.size)
    Disk.read_at(file, at, edit into)
  }

  fn stat_file(self, file: OpenFile) -> Disk.stat_file {
    answer = Disk.stat_file(file)
    if answer is :ok(stat) and @is_pipe(file) { :ok(Stat { ..stat, kind: :pipe }) } else { answer }
  }

  forward open, open_like, open_to_change, open_above, save_target, draft, draft_in_turn, draft_like
  forward create_to_replace, publish, copy_range, write_at, sync, sync_yielding, resize, reserve
  forward truncate_and_reopen, lock, is_locked, sync_parent, unlink, keep_open, free_space, close
  forward real_path, size
}
