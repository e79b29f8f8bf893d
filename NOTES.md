# Notes
This page uses README.md's words, and doesn't repeat its rules or its limits.

## Rules that must always hold
1. I first see exactly the last lines that I asked for, from a file or a pipe, wherever the chunks'
   edges fall.
2. After that I see every line that's added to a file while it's followed, old or new, once and in
   that file's order. If I pick lines, then in both rules I see exactly the picked lines that I
   asked for and their context, wherever chunks or writes cut them.
3. No line that I see is made of two files' bytes, or of one file's bytes from before and after it
   started again.
4. When a file shrinks or its remembered bytes change, I'm told, and it starts again. A file that
   only grows never starts again.
5. Memory depends on the lines shown, and not on the size of the files, however many zeros come
   before those lines, and however many lines are left out. Of those, only the one being judged and
   those that may yet be context are kept.
6. A file that's missing, unreadable, very busy or in a long search doesn't keep me from seeing the
   others. An input with nothing to read doesn't make the others wait for it.
7. My logs are only ever read.
8. Each line is under its own file's name, or with `--tag` has that file's tag just once, at its
   start, wherever chunks or writes cut it. Apart from those tags and headers, I see the same lines
   from each input, in the same order, with `--tag` as without it.
9. If my reader keeps up, a signal loses no line that was held back, whenever it comes. With up to
   1,000 inputs, I see every pipe's last lines, every held line, and each "stopped before its last
   lines were found".

## Other rules

### The command line and its inputs
- If `-n` is repeated, the last one counts. But any count for it that begins with `+` is refused,
  and the message has that count.
- `-` may be given only once.
- A file or a pipe that standard output is redirected to is refused as an input. So is a pipe that
  another input is reading, under any name.
- While following, a file that can't be opened or read on is reported once and tried again. One that
  was missing is shown from its start when it appears. Any other failure gives up on that input.
- The command exits by itself when nothing is left to follow.

### Lines
- Only LF ends a line. A line is never split, and its bytes are printed as they are, even to a
  terminal.
- When an input isn't followed, its unfinished line is shown, as one of the last N.
- A held line is shown when its input ends or its file is closed, and before its file starts again.
  It gets a newline if anything is printed after it, or at a signal.
- Dropping zeros brings no message. Zeros and then a newline are one empty line. Zeros alone at the
  end of an input are no line: they don't count toward `-n`, and get no newline.

### Picking and context
- A text is the argument's own bytes, even if they aren't UTF-8 or begin with a dash. One that's
  empty or has a newline is a wrong command line.
- A line is judged once. An unfinished one is judged as it stands, at the moment when it would be
  shown if no lines were left out. Until then it's neither picked nor context.
- With no text, `-B` still adds context, so `-n 2 -B 1` opens with three lines.
- A picked line that's too early for the opening can be context, but brings none of its own.
- Lines that the opening still owes as context are shown as they come. A new picked line gets the
  lines before it, even those from before the command began, also with `-n 0`.
- `--` comes just before the later of its two lines, after any header, and only if `-A` or `-B` is
  above 0. It never comes before a file's first shown line.
- Each file has its own context and `--`. An old file keeps its own, even if it gets its name back.
  Neither carries into a new file, or one that starts again.

### Headers and tags
- An opening with no lines still gets any header, and is no failure. With `--tag` it prints nothing,
  so it doesn't end another input's unfinished line. Later, lines that are left out bring no header.
- In a header or a tag, a name's control characters are replaced.
- An empty line and `--` get a tag too.
- Tags come from the command line alone, so a missing file counts too, as does the name
  `standard input`, and a rotation changes none.
- Names are compared as a header would show them, so two inputs share a tag only if they'd have the
  same header. A name that's the end of another is its own tag.

### Long searches
- When following, the search for a file's opening gives way to the other inputs after each 2 MB,
  with or without picking. So files whose openings need under 1 MB read keep their order.
- An opening is shown all at once, when its search ends. Lines added meanwhile come after it, and so
  do those of a successor that took the name meanwhile.
- A file that changes during its search is reported, and searched again.

### Following
- Files are checked every 100 ms. One that's far behind gives way to the others after 4 MB.
- A file has shrunk when it's shorter than at the command's last read, even if it hadn't all been
  read. A rewrite that's no shorter, and keeps all the remembered bytes in their places, looks like
  growth.
- Whether a file has shrunk, changed or had a byte added goes by its real bytes, including zeros and
  lines that are left out.
- What's written and then truncated away before the command gets to it isn't shown.
- An open file that goes stale, as on a network disk, is opened again by its name, and goes on where
  it left off. If another file has the name, that one starts, and the rest of the old one is lost.

### Rotation
- When a log is renamed or removed, the command moves on once a file with some bytes in it has the
  name. What the old file holds by then comes first, apart from its unfinished line. Until it moves
  on, it keeps that successor open, and doesn't look for another.
- A successor is shown from its start even if it has the remembered bytes, since repeating lines
  does less harm than skipping them. So is an old file that comes back after it was closed.
- The old file is read before the new one in each turn. At the next move, it's read to its end
  before it's closed.
- If the old file gets its name back while it's still followed, the two files trade places, and each
  goes on where it left off. The message is "it has been replaced by its old file; going on with
  both".
- An old file that shrinks or changes starts again, and the bytes that it then holds count as added.
  One that can't be read is reported once, and closed.

### Pipes
- A device, or a file that misreports its size (as in /proc), is read as a pipe is. A file
  misreports its size if eight reads in a row disagree with it, while its size and time stay the
  same, or if such a read is denied. A file whose reads use it up loses those eight bytes.
- Standard input that's redirected from a file is read backward and followed. If some of it has been
  read already, or it's open for writing too, it's read as a pipe.
- Pipes get 25 ms in all at the start, so that those that end at once are shown in the command
  line's order. Busy files pause for 1 ms after a round in which a pipe has sent another 64 KB.
- `--no-follow` reads the inputs one at a time, in order, and then a signal doesn't show a pipe's
  last lines so far.

### Signals
- After SIGINT or SIGTERM, the command ends by that signal. An old file's held line comes before the
  new one's.
- A line that has only been read in part is read to its end first. If the rest can't be read or is
  gone, the command says so. A file's line whose rest is 128 KB or more comes after the other
  inputs' lines. If it hasn't ended 250 ms after the signal, it's shown as it stands, with "there's
  no time to read on; its last line may be cut short".
- All the pipes are read together for 25 ms more, and then get 25 ms to send the rest of an
  unfinished line. If so much is waiting in them that it takes half a second to read, those that
  haven't been reached only get the second 25 ms.
- A file that's open but hasn't shown its opening shows no lines and no header. With `--no-follow`,
  it says that it was stopped only once its search has gone past 2 MB.
