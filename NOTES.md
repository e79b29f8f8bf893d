# Notes

## Open questions
- Should quiet *logs* stop slowing a search too? Rule 6 says that an input with nothing to read
  makes no other wait, but the ticket also leaves that finding of REVIEWS.md as a limit. So each log
  is still looked at in every round, which takes a few microseconds and is never a wait.
- Should a successor be shown if the searched file never stops shrinking or changing? Its lines come
  after that file's opening, which rule 1 puts first, so they wait until a search gets to its end.

## Rules that must always hold
1. I first see exactly the last lines that I asked for, from a file or a pipe, wherever the chunks'
   edges fall.
2. After that I see every line that's added to a file while it's followed, old or new, once and in
   that file's order. If I pick lines, then in both rules I see exactly the picked lines that I
   asked for and their context, wherever chunks or writes cut them.
3. No line that I see is made of two files' bytes, or of one file's bytes from before and after it
   started again. Each line is under its own file's name, or has its tag.
4. When a file shrinks or its remembered bytes change, I'm told, and it starts again. A file that
   only grows never starts again.
5. Memory depends on the lines shown, and not on the size of the files, however many zeros come
   before those lines, and however many lines are left out. Of those, only the one being judged and
   those that may yet be context are kept.
6. A file that's missing, unreadable, very busy or in a long search doesn't keep me from seeing the
   others. An input with nothing to read doesn't make the others wait for it.
7. My logs are only ever read.
8. Apart from the tags and headers, I see the same lines from each input, in the same order, with
   `--tag` as without it.
9. With `--tag`, each line gets exactly one tag, at its start, wherever chunks or writes cut it.
10. If my reader keeps up, a signal loses no line that was held back, whenever it comes. With up to
    1,000 inputs, I see every pipe's last lines, every held line, and each "stopped before its last
    lines were found".

## Other rules
- When a file is followed, its opening is its last N *finished* lines, and the unfinished one is
  held. When it isn't followed, nothing can finish that line, so it's shown, as one of the N.
- If `-n` is repeated, the last one counts. But any count for it that begins with `+` is a wrong
  command line, and the message has that count. `-A +1` and `-B +1` mean 1.
- A file starts again at its first byte, and not at its last N lines.
- A line has no greatest length, and is never split.
- Only LF ends a line. Every byte of a line is printed as it is, even to a terminal.
- In a header or a tag, a name's control characters are replaced, and each byte that isn't valid
  UTF-8 is written as in messages, such as `\x{e2}`. A backslash is left as it is.
- Zero bytes at the start of a line, however many, are no part of it. They're never shown or held,
  and there's no message. Zeros after any other byte of their line are shown.
- Zeros and then a newline are one empty line. Zeros alone after the last newline, or in an input
  with nothing else, are no line: they don't count toward `-n`, and get no newline.
- Whether a file has shrunk, changed or had a byte added goes by its real bytes, including zeros and
  lines that are left out.
- An unfinished line is shown when its input ends or its file is closed, before its file starts
  again, and at SIGINT or SIGTERM, where an old file's comes before the new one's. It gets a newline
  if anything is printed after it, or at a signal.
- At a signal, a line that has only been read in part is read to its end first. If the rest can't be
  read or is gone, the command says so. A file's line whose rest is 128 KB or more comes after the
  other inputs' lines. If it hasn't ended 250 ms after the signal, it's shown as it stands, with
  "there's no time to read on; its last line may be cut short".
- At a signal, all the pipes are read together for 25 ms more, and then get 25 ms to send the rest
  of an unfinished line. If so much is waiting in them that it takes half a second to read, those
  that haven't been reached only get the second 25 ms.
- After a signal, the command has 1 s to finish printing, and then ends by that signal.
- Files are checked every 100 ms. One that's far behind gives way to the others after 4 MB.
- A file has shrunk when it's shorter than at the command's last read, even if it hadn't all been
  read. A rewrite that's no shorter, and keeps all the remembered bytes in their places, looks like
  growth.
- Another file at the same name starts again even if it has the remembered bytes, since repeating
  lines does less harm than skipping them. So does an old file that comes back after it was closed.
- When a log is renamed or removed, the command moves on once a file with some bytes in it has the
  name, and says so. What the old file holds by then comes first, apart from its unfinished line.
- The old file is still followed, under the same name, and is read before the new one in each turn.
  It's closed, with no message, once 30 s have passed since both the move and its last added byte.
- If the old file gets its name back while it's still followed, the two files trade places, and each
  goes on where it left off. The message is "it has been replaced by its old file; going on with
  both".
- Each name keeps one old file at most. At the next move, that one is read to its end and closed.
- An old file that shrinks or changes starts again, as any file does, and the bytes that it then
  holds count as added. One that can't be read is reported once, and closed.
- An open file that goes stale, as on a network disk, is opened again by its name, and goes on where
  it left off. If another file has the name, that one starts, and the rest of the old one is lost.
- What's written and then truncated away before the command gets to it isn't shown.
- A file that comes and goes while the command is more than one file behind is missed. Until it
  moves on, it keeps one successor open, and doesn't look for another.
- A disk that doesn't answer holds up the other inputs.
- A file that changes while its last lines are being read is reported, and they're read again.
- While following, a file that can't be opened or read on is reported once and tried again. One that
  was missing is shown from its start when it appears. Any other failure gives up on that input.
- Pipes are read side by side, as their bytes come, so nothing waits for a quiet one. They get 25 ms
  in all at the start, so that those that end at once are shown in the command line's order.
  Busy files pause for 1 ms after a round in which a pipe has sent another 64 KB.
- A pipe, a device, or a file that misreports its size (as in /proc) is read to its end and isn't
  followed. Files are followed meanwhile, unless `--no-follow` is given, which keeps the inputs in
  order. A signal shows a pipe's last lines so far, unless `--no-follow` is given.
- A file misreports its size if eight reads in a row disagree with it, while its size and time stay
  the same, or if such a read is denied. A file whose reads use it up loses those eight bytes.
- Standard input that's redirected from a file is read backward and followed, but has no name to
  watch. If some of it has been read already, or it's open for writing too, it's read as a pipe.
  `-` may be given only once.
- A stream that fails shows only its error, and not its last lines so far.
- The command exits by itself when nothing is left to follow. It notices that its reader has gone
  only at its next write.
- A file or a pipe that standard output is redirected to is refused as an input. So is a pipe that
  another input is reading, under any name.

### Picking and context
- A text is the argument's own bytes, even if they aren't UTF-8 or begin with a dash. One that's
  empty or has a newline is a wrong command line. `-i` makes A to Z equal a to z, and no other
  bytes.
- A line is judged once, whole. An unfinished one is judged as it stands, at the moment when it
  would be shown if no lines were left out. Until then it's neither picked nor context.
- With no text, every line is picked, so `-n 2 -B 1` opens with three lines.
- A picked line that's too early for the opening can be context, but brings none of its own.
- Lines that the opening still owes as context are shown as they come. A new picked line gets the
  lines before it, even those from before the command began, also with `-n 0`.
- `--` comes just before the later of its two lines, after any header, and only if `-A` or `-B` is
  above 0. It never comes before a file's first shown line.
- Each file has its own context and `--`. An old file keeps its own, even if it gets its name back.
  Neither carries into a new file, or one that starts again.
- An opening with nothing picked still gets any header, and is no failure. Later, lines that are
  left out bring no header.

### Tags
- With `--tag` there are no headers. Every line begins with its input's tag, a colon and a space,
  even an empty line or `--`. The tag is no part of the line when it's judged.
- A file's tag is what follows the last `/` of its name as a header would show it. If a different
  name on the command line ends with the same parts, it keeps the fewest folders that tell it from
  all such names, or else its whole name. Standard input's name, `standard input`, counts as one of
  them.
- Tags come from the command line alone, so a missing file counts too, and a rotation changes none.
  Two inputs share a tag only if they'd have the same header, as when a name is given twice.
- An input with no lines to show prints nothing, so it doesn't end another's unfinished line.

### Long searches
- When following, the search for a file's opening gives way to the other inputs after each 2 MB,
  with or without picking. So files whose openings need under 1 MB read keep their order.
- An opening is shown all at once, when its search ends. Lines added meanwhile come after it, and so
  do those of a file that took the name meanwhile, which is kept open as the successor, however
  often the search has to start again.
- At a signal, a file that's open but hasn't shown its opening shows no lines and no header, and
  says "stopped before its last lines were found". With `--no-follow`, it says so once its search
  has gone past 2 MB.