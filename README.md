# logtail
Prints the last lines of huge logs, and then follows them all through truncation and replacement.
Its memory depends on the lines shown, and not on the size of the files.

Build it with `stet release -o out/logtail`. Then:

    out/logtail -n 300 web.log db.log          # the last 300 lines of each, and all that follows
    out/logtail --no-follow -n 300 web.log     # only the last 300 lines
    zcat old.log.gz | out/logtail -n 300       # a pipe's last lines, once it ends
    out/logtail --match ERROR -A 20 *.log      # each log's last 10 errors, and each new one
    out/logtail --tag logs/*.log               # a short name on each line, in place of headers

`-n` is 10 by default, and always counts from the end, so `tail`'s `-n +2` is refused. With no file,
or for `-`, it reads standard input. With several inputs, a `==> name <==` line comes before each
run of lines from one of them. Ctrl-C stops it.

With `--tag` there are no headers, and each line begins with its input's tag, as in
`access.log: GET /`. A tag is what follows the last `/` of the name. Names that end alike keep just
enough folders to differ, as in `web/access.log` and `api/access.log`. A tag is no part of its line,
so `--match` and `--exclude` don't see it. In tags and headers, a byte that isn't UTF-8 is written
like `\x{e2}`.

`--match TEXT` and `--exclude TEXT` may each be repeated. A line is *picked* if it contains any
match text, or none was given, and no exclude text. A text is plain bytes, and `-i`
(`--ignore-case`) makes A to Z equal a to z. `-n` counts picked lines, however far back they are.
`-B K` (`--before`) and `-A K` (`--after`) also show up to K lines before and after each, even
excluded ones, and then a line `--` marks where some of a file's lines were left out.

When following, a long search for one file's last lines gives way to the other inputs, so its
opening may come after theirs. Pipes are read side by side, and nothing waits for a quiet one.

At SIGINT or SIGTERM, it takes up to a second to show each pipe's last lines and each held line, and
to name the logs whose last lines it hadn't found yet.

A followed file's unfinished line is held until its newline comes. If the file shrinks, its
remembered bytes change or another file takes its name, logtail says so on standard error, and shows
it again from its start. It remembers the file's first 4 KB, and the 4 KB that it read last.

Zero bytes at the start of a line are no part of it, and are never shown or held. A log gets them
when it's emptied under a writer that keeps its place, as with `app > log`.

After a rotation, the old file is followed too, under the same name, for writers that haven't
reopened the log yet. It's closed once 30 seconds have passed since both the move and its last byte.

It exits with 1 if it gave up on an input, 2 for a wrong command line, 3 if output was lost, and 141
if a write finds that the output's reader has gone. NOTES.md has the finer rules.

## Limits
- When following, the opening is the last N finished lines. An unfinished one waits for its newline.
- A file starts again at its first byte, so one that was only partly cut or changed repeats lines.
  A huge file that takes the name, as after `sed -i`, is printed whole.
- A line has no greatest length, so one line can take as much memory as its file, even if it's
  mostly zeros. A pipe holds a long line until enough lines have come after it, even if it's never
  shown.
- Zeros at the start of a line have to be read to be passed over, which took about half a second
  for each GB. That's paid again each time the log is emptied.
- A UTF-16 log loses the zero after each newline, which corrupts it, and texts don't match in it.
- A log that's given its size in advance, and filled in place, can't be followed.
- A line is judged whole and in one turn, even if it's then left out. One of 500 MB took about a
  second, and up to three times its size in memory. The other inputs also wait while an opening is
  printed.
- What can't be printed within a second of a signal is cut short or lost, with the held lines that
  would have come after it. That takes a slow reader, or hundreds of MB in an opening, a line or the
  pipes' last lines. SIGHUP drops held lines too.
- Lines that may yet be context are kept, so a huge `-A` or `-B` can hold a whole file in memory.
- When a pipe's lines are picked, each of the last N takes up to 16 bytes besides its own.
- Each name keeps one old file. What's written to it after 30 quiet seconds, or after the next move,
  is missed with no message. Lines keep their order within a file, but not between the old file and
  the new.
- A log that's empty when it's rotated away isn't followed as the old file.
- A file that comes and goes while the command is more than one file behind is missed, with no
  message. Two rotations while the reader pauses can do that, or three during a long search.
- A file that takes a log's name during the search for its last lines waits for as long as the
  searched file keeps shrinking or changing.
- A removed log stays open until another file takes its name, so its disk space isn't freed.
- `logtail log*` repeats a log at each rotation, since `log.1` then names what `log` did.
- `logtail < log` has no name to watch, so it goes silent at a rotation.
- With more logs than it may open, it can't follow their rotations. It does say why.
- Every log is looked at between a search's turns, so 1,000 quiet ones made a search ten times
  slower.
- A disk that doesn't answer holds up the other inputs, since they take turns.
- A reader that has gone is noticed at the next write, so `logtail log | grep -m 1 ready` waits for
  another line.
- `logtail *.log | tee out.log` feeds on itself if out.log is already there.
- A FIFO is dropped without a word once its writer closes it, and its next writer hangs.
- A stream that fails, as when a connection is reset, shows only its error.

## How it works
| In src/ | What it does |
|-|-|
| lines, padding | Find where the last lines of some bytes begin, and drop the zeros before a line |
| chain | Links 64 KB chunks, and recycles those that are no longer needed |
| opening, pipe | Fill a chain: backward from a file, or forward from a pipe |
| readers | Reads each pipe in a task of its own, until it ends |
| filter, context | Say which lines are picked, and pass them on with those around them |
| picker, backward_picker, pipe_picker | Use those two for following, a file's opening and a pipe's |
| bookmark, tail | Compare remembered bytes, and read on in one file |
| follower, old_file | Move to a rotated log's successor, and keep following the file before it |
| held, feed, output | Hold unfinished lines, and keep the inputs apart |
| tags | Shortens the inputs' names, so that they still differ |
| source, main | Take each input from opening to its end, in turns |

On a 4 GB log in the page cache, the last 300 lines took under 10 ms, or 2 s through a pipe.
Catching up on all of it took under 2 s of processor time. Each of those used less than 3 MB. The
last five million lines (500 MB) took 1.1 s and 520 MB. Searching all of a 2 GB log for a rare text
took under 1 s, or 2 s through a pipe, in less than 3 MB. Catching up on that log took 1.2 s of
processor time, or 2.1 s with `--tag`, in 3 MB.

## What's proved
The proofs are about single steps, such as one *turn*, which is one input's go at being read. They
share these gaps:
- They assume that the output can be written, and that a file stays as it is during the step. For an
  opening, that means its whole search, so the opening of a log that grows meanwhile is only tested.
- An opening is proved only if it's *plain*, with no `--match`, `--exclude` or `-B`. With those, its
  lines, their context and the zeros that are dropped from them are only tested.
- What joins the steps is only tested, including the check of whether those options were given. So
  is most of what happens at a signal.

An input's lines are its bytes without the zeros that begin a line.

- **The opening.** A file's plain opening is exactly its last lines, wherever the edges of chunks
  and turns fall, and the file is followed from just after them. A pipe prints nothing until it
  ends, and then its plain opening is exactly its last lines.
- **Picking.** A line is picked just when it has a match text, or none was given, and has no exclude
  text, where `-i` joins only A to Z with a to z. When following, the lines that are *due* are
  exactly the picked ones and their context, once and in order, with `--` just at the gaps, however
  many come at a time. A new file, or one that starts again, gets no context from before.
- **Following.** In one turn, a file that still has the remembered bytes prints just what's due of
  its next whole lines. A read that fails loses none of them, and the name is still followed. A file
  that's shorter than at the last read, or has other remembered bytes, gets one message, and is
  shown from its first byte. A file counts as caught up only when it has been read to its end.
- **Rotation.** A file that's opened as the log's successor is another regular file, with some bytes
  in it. It's kept until the old file has been read to its end or a read has failed. Only then does
  the command move on, say so, and start at the new file's first byte. Unless that read failed, the
  old file goes on where it was, with its context and its held line. It's closed only after a read
  that reached its end or was reported to have failed, and its held line is then shown if it's due.
  An earlier old file is closed before a move. If it has the name back, the two files trade places
  instead, and each goes on where it was. Finding a successor, and keeping one through a search, are
  only tested, and some are missed (see Limits).
- **No splices.** An unfinished line is held, with no byte lost, repeated or moved. If it has to be
  shown, it's ended before any more lines are printed, and before its file starts again. With
  several inputs and no tags, a header comes whenever the input changes. Nothing comes between two
  runs of whole lines from one input.
- **Tags.** In the steps above, an input with a tag prints the same lines in the same order as one
  without. Each has the tag, a colon and a space just once, at its start, wherever chunks or writes
  cut it. There's no header or blank line, and an opening with no lines prints nothing. Choosing the
  tags, and that they hold no newline, is only tested.
- **Zeros.** Dropping the zeros leaves no line that begins with one, held or not. It drops nothing
  but zeros, and nothing at all if no line begins with one.
- **Memory.** For a plain opening, the chunks in use hold at most one chunk's bytes besides the last
  lines, from a file or a pipe, however many zeros were passed over. With picking, a file's search
  keeps at most one unjudged line between reads, and no more than `-A` or `-B` lines wait in any one
  list as possible context. All other memory is only tested, including spare chunks and the picked
  lines that an opening keeps.
- **Taking turns.** A followed file is read at most 32 times in one go, and its old file has goes of
  its own. A search gives way after 32 chunks, and prints nothing until it's over. Unless a signal
  ends it, a round has as many turns as there are inputs. That each input gets one is only tested,
  and nothing is proved of how long a round takes.

The limits in package.stet let it write no file, which is checked when it's built and as it runs.
The compiler also checks that lines reach standard output only through a feed and the printer.

## What's checked as it runs
No line is being held when an opening is shown, an opening isn't picked from twice, no empty chunk
is linked, and each pipe is back from its task before it's stopped. A bug there would stop the
command.

## What's only tested
- What joins those steps: the command line, each input's moves from one state to the next, handing a
  pipe to its task and back, the exit codes, and the text of headers and messages.
- How a name is printed, which tag each input gets, that names with different headers get different
  ones, and that an input keeps its tag for the whole run. Generated names are compared with a plain
  model.
- That an opening has just the last N picked lines and their context, from a file or a pipe, that it
  reads no further back than it needs, and that its context carries on into following. Generated
  logs are compared with a plain model, wherever chunks and writes cut them.
- That a long search lets the others be followed, keeps a successor however often it starts again,
  and is reported at a signal.
- Telling a file from a pipe, finding a rotated log's successor, and waiting for a file that's
  missing, unreadable or stale.
- When an old file's 30 seconds begin and end.
- Refusing an input that's the output, or a pipe that another input is reading.
- A file that changes in the middle of a step or a search. A simulated writer appends to the log or
  empties it between any two reads, and real ones race the built command.
- That it sleeps while the logs are quiet and not while it's behind, and that a pipe gives way and
  is read to its end, however slow its reads are.
- That no input waits for a quiet one. Generated inputs are timed in a simulation, and the built
  command is timed beside up to 900 quiet pipes.
- Signals, that they cut no line short without a word, and that an old file's line comes first.
- That all that's held back is shown within a second of a signal. Generated inputs are stopped at
  any moment on a slow simulated disk, and the built command is stopped with 1,000 inputs.
- The reuse of spare chunks, and real time and memory. The scripts in test/ try a sparse terabyte
  file, a 2 GB pipe and a log that was emptied at 1 GB, and compare the output with `tail`'s,
  `grep`'s and `sed`'s.