// Remembers a place in a file, and enough of the bytes before it to notice when they're replaced.
import io

const remembered_size = 4096

pub table Change | message: Str {
  shrank         | "it has shrunk"
  rewritten      | "its contents have changed"
}

pub type Bookmark {
  pub readonly offset: Size,
  pub readonly head: List<u8>,       // the file's first bytes
  pub readonly recent: List<u8>,     // the bytes just before `offset`
  pub readonly seen_size: Size = 0,  // the most that the file has had while some of it was unread
}
  claim @head.size == min(@offset, 4096) and @recent.size == @head.size

// Whether a file with these contents is shorter than it's known to have been.
pub spec fn Bookmark.has_shrunk(self, contents: [u8]) -> Bool {
  contents.size < @offset or contents.size < @seen_size
}

// Whether a file with these contents is as long as it was, and has the remembered bytes.
pub spec fn Bookmark.fits(self, contents: [u8]) -> Bool {
  not @has_shrunk(contents)
    and contents[..@head.size] == @head
    and contents[@offset - @recent.size..@offset] == @recent
}

pub fn Bookmark.at_start() -> Bookmark {
  claim result.offset == 0

  Bookmark { offset: 0, head: [], recent: [] }
}

// Returns none if the file doesn't reach `offset`.
pub fn Bookmark.at(file: io.File, offset: Size) -> Bookmark? fails io.Error {
  claim never uses files except [files.read]
  claim every contents: List<u8> {
    if succeeds and io.holds(file.name, contents) and offset <= contents.size {
      result is some(made) and made.offset == offset and made.fits(contents)
    }
  }

  size = min(offset, remembered_size)
  head = try file.read_exact(0, size)
  recent = try file.read_exact(offset - size, size)
  Bookmark { offset, head, recent }
}

// Compares the remembered bytes with the file as it is now.
pub fn Bookmark.find_change(self, file: io.File) -> Change? fails io.Error {
  claim never uses files except [files.read]
  claim every contents: List<u8> {
    if succeeds and io.holds(file.name, contents) {
      (result is none) == @fits(contents) and (result == :shrank) == @has_shrunk(contents)
    }
  }

  if @seen_size > @offset and file.size() < @seen_size { return :shrank }
  recent = file.read_exact(@offset - @recent.size, @recent.size) else return :shrank
  head = file.read_exact(0, @head.size) else return :shrank
  if recent == @recent and head == @head { none } else { :rewritten }
}

// Remembers how long the file is now, so that it's known to have shrunk if it loses unread bytes.
pub fn Bookmark.note_size(edit self, file: io.File) fails io.Error {
  claim never uses files except [files.read]
  claim @offset == old @offset
  claim every contents: List<u8> {
    if succeeds and io.holds(file.name, contents) and (old self).fits(contents) {
      @fits(contents) and @seen_size == contents.size
    }
  }

  @seen_size = max(@seen_size, file.size())
}

pub type Reading = fresh(Size) | changed(Change)

// Reads what follows the bookmark into the start of `buffer`, and moves the bookmark past it.
pub fn Bookmark.read_on(edit self, file: io.File, edit buffer: [u8]) -> Reading fails io.Error {
  claim never uses files except [files.read]
  claim if fails { identical(self, old self) }
  claim if succeeds and result is :fresh(size) { size <= buffer.size }

  // A file that still has the remembered bytes goes on with exactly its next ones.
  claim every contents: List<u8> {
    if succeeds and io.holds(file.name, contents) and (old self).fits(contents) {
      result is :fresh(size)
        and size == min(buffer.size, contents.size - old @offset)
        and @offset == old @offset + size
        and buffer[..size] == contents[old @offset..@offset]
        and @fits(contents)
        and (size == 0 or max(@offset, @seen_size) == contents.size)
    }
  }

  // Any other file is never taken to continue the old one.
  claim every contents: List<u8> {
    if succeeds and io.holds(file.name, contents) and not (old self).fits(contents) {
      result is :changed(_)
    }
  }

  // The comparison comes second, so that it also catches a change made just before this read.
  size = file.read_at(@offset, edit buffer)
  if @find_change(file) is some(change) { return :changed(change) }
  if size == 0 { return :fresh(0) }

  // A rewrite during the read can leave it with parts of two versions. At the start of a file there
  // are no earlier bytes to show that, so the newly remembered ones are compared too.
  var moved = copy self
  moved.advance(buffer[..size])
  if size == buffer.size { moved.note_size(file) }
  if moved.find_change(file) is some(change) { return :changed(change) }
  self = moved
  :fresh(size)
}

fn Bookmark.advance(edit self, fresh: [u8]) {
  claim @offset == old @offset + fresh.size
  claim every contents: List<u8> {
    if (old self).fits(contents)
        and @offset <= contents.size
        and contents[old @offset..@offset] == fresh {
      @fits(contents)
    }
  }

  @offset += fresh.size
  @head.extend(fresh.first_items(remembered_size - @head.size))
  newest = fresh.last_items(remembered_size)
  @recent.remove_range(0, max(@recent.size + newest.size - remembered_size, 0))
  @recent.extend(newest)
}
