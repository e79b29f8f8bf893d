// A disk with the troubles that FakeDisk doesn't have.
import system { FileKind, OpenFile, Stat }
import tasks

pub data TroubledDisk {
  read_time: Duration = 0s,         // A read that's cut off before this gives nothing.
  sizeless_kind: FileKind? = none,  // Open files seem to be of this kind, and to have no bytes.
}

pub TroubledDisk is Disk {
  fn read_at_yielding(self, file: OpenFile, at: Int, edit into: [u8]) -> Disk.read_at_yielding {
    if tasks.sleep(@read_time) is not :woke { return :timed_out }
    Disk.read_at_yielding(file, at, edit into)
  }

  fn stat_file(self, file: OpenFile) -> Disk.stat_file {
    answer = Disk.stat_file(file)
    if answer is :ok(stat) and @sizeless_kind is some(kind) {
      return :ok(Stat { ..stat, kind, size: 0 })
    }

    answer
  }

  forward open, open_like, open_to_change, open_above, save_target, draft, draft_in_turn, draft_like
  forward create_to_replace, publish, copy_range, write_at, sync, sync_yielding, resize, reserve
  forward truncate_and_reopen, lock, is_locked, sync_parent, unlink, keep_open, free_space, close
  forward real_path, read_at, size
}
