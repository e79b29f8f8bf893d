# logtail
logtail is for watching logs during an incident. It prints the last lines of several logs, and then
each new line as it's written, even if a log is emptied or rotated. It reads each log backward from
its end, so its memory depends on the lines that it shows, and not on the size of the files.

## Try it
Build it in the project's folder:

    stet release -o out/logtail

Then run this there. It makes two small logs in a temporary folder, and follows them for a few
seconds. Meanwhile one log gets a new line, and the other is rotated.

    logtail=$PWD/out/logtail
    cd "$(mktemp -d)"
    printf 'GET /\nGET /cart\nPOST /pay\n' > web.log
    printf 'ready\n' > db.log

    "$logtail" -n 2 web.log db.log &
    sleep 1; echo 'slow query' >> db.log
    sleep 1; mv web.log web.log.1
    sleep 1; echo 'GET /thanks' > web.log
    sleep 1; kill $!

It prints this. The two lines that begin with `logtail:` go to standard error.

    ==> web.log <==
    GET /cart
    POST /pay

    ==> db.log <==
    ready
    slow query
    logtail: web.log: no such file or folder; still following the old file
    logtail: web.log: it has been replaced; starting it again

    ==> web.log <==
    GET /thanks

In everyday use, you run it in the foreground and stop it with Ctrl-C.

## Using it
Name the logs on the command line. With no name, or for `-`, logtail reads standard input.

| Option | What it does |
|-|-|
| `-n N`, `--lines N` | Starts with each input's last N lines, or 10 by default. N always counts from the end, so `tail`'s `-n +2` is refused. |
| `--no-follow` | Exits after those lines. |
| `--tag` | Begins each line with a short name for its input. |
| `--match TEXT` | Picks only the lines that contain this text. If it's repeated, any of the texts will do. |
| `--exclude TEXT` | Picks no line that contains this text. It can be repeated too. |
| `-i`, `--ignore-case` | Lets A to Z equal a to z in those texts, which are otherwise plain bytes. |
| `-B K`, `--before K` | Also shows up to K lines before each picked line. |
| `-A K`, `--after K` | Also shows up to K lines after each picked line. |

**The last lines.** The lines that logtail starts with are an input's *opening*, and reading
backward to find them is its *search*. While logtail is following, a long search gives way to the
other inputs, so that opening may come after theirs. A pipe can't be read backward, so its opening
is shown when it ends. Pipes are read side by side with the logs, and nothing waits for a quiet one.

**Picking lines.** `-n` counts picked lines, however far back they are. The lines that `-B` and `-A`
add are called *context*, and may be excluded ones. With context, a line `--` marks where some of a
file's lines were left out.

**Telling the inputs apart.** With several inputs, a *header* such as `==> web.log <==` comes before
each run of lines from one of them. With `--tag` there are no headers, and each line begins with a
*tag*, as in `access.log: GET /`. A tag is what follows the last `/` of the name, but names that end
alike keep just enough folders to differ, as in `web/access.log` and `api/access.log`. `--match` and
`--exclude` don't see the tag. In tags and headers, a byte that isn't UTF-8 is written like
`\x{e2}`.

**Unfinished lines.** A followed log's last line may have no newline yet. That line is *held*, which
means that it isn't shown until its newline comes, so no other log's line can land in the middle.

**A log that's emptied or rewritten.** logtail remembers a file's first 4 KB, and the 4 KB that it
read last. If the file shrinks or those bytes change, it says so on standard error, and shows the
file again from its start. A log that's emptied under a writer that keeps its place, as with
`app > log`, fills up with zero bytes. So zeros at the start of a line are never shown or held,
though any other zero is.

**A log that's rotated.** When another file takes a log's name, logtail says so, and moves on to
that file, the *successor*, which it shows from its start. It also keeps following the *old file*
under the same name, for writers that haven't reopened the log yet. It closes the old file, with no
message, once 30 seconds have passed since both the move and that file's last byte.

**Stopping.** At Ctrl-C (SIGINT) or SIGTERM, logtail takes up to a second to show each held line and
each pipe's last lines so far, and to name the logs whose last lines it hadn't found yet. Otherwise
it exits with 0 if all went well, 1 if it gave up on an input, 2 for a wrong command line, 3 if
output was lost, and 141 if the program that reads its output has gone.

NOTES.md has the finer rules.

## Limits

### Lines can be lost
- Each name keeps one old file. What's written to it after 30 quiet seconds, or after the next
  rotation, is missed with no message. Lines keep their order within a file, but not between the old
  file and the new.
- A log that's empty when it's rotated away isn't followed as the old file.
- A file that comes and goes while logtail is more than one file behind is missed, with no message.
  Two rotations while the output's reader pauses can do that, or three during a long search.
- `logtail < log` has no name to watch, so it goes silent at a rotation.
- With more logs than it may open, logtail can't follow their rotations. It does say why.
- A log that's given its size in advance, and filled in place, can't be followed.
- What can't be printed within a second of a signal is cut short or lost, with the held lines that
  would have come after it. That takes a slow reader, or hundreds of MB in an opening, a line or the
  pipes' last lines. SIGHUP drops held lines too.
- A named pipe (FIFO) is dropped without a word once its writer closes it, and its next writer
  hangs.
- A stream that fails, as when a connection is reset, shows only its error.

### Lines can be repeated or damaged
- A file starts again at its first byte, so one that was only partly cut or changed repeats lines.
  A huge file that takes the name, as after `sed -i`, is printed whole.
- `logtail log*` repeats a log at each rotation, since `log.1` then names what `log` did.
- `logtail *.log | tee out.log` feeds on itself if out.log is already there.
- A UTF-16 log loses the zero after each newline, which corrupts it, and texts don't match in it.

### Lines can be late
- When a log is followed, its opening is its last N finished lines. An unfinished one waits for its
  newline.
- If a log is rotated during its search, the successor waits for as long as the searched file keeps
  shrinking or changing.
- Zeros at the start of a line have to be read to be passed over, which took about half a second
  for each GB. That's paid again each time the log is emptied.
- A line is checked against the texts whole, even if it's then left out, and the other inputs wait
  meanwhile. One of 500 MB took about a second, and up to three times its size in memory. They also
  wait while an opening is printed.
- Quiet logs slow a search, since each is looked at whenever the search gives way. A thousand of
  them made one ten times slower.
- A disk that doesn't answer holds up the other inputs, since they take turns.

### Memory and disk space
- A line has no greatest length, so one line can take as much memory as its file, even if it's
  mostly zeros. A pipe keeps a long line until enough lines have come after it, even if it's never
  shown.
- Lines that may yet be context are kept, so a huge `-A` or `-B` can keep a whole file in memory.
- When a pipe's lines are picked, each of the last N takes up to 16 bytes besides its own.
- A removed log stays open until another file takes its name, so its disk space isn't freed.

### Exiting
- A reader that has gone is noticed only at the next write, so `logtail log | grep -m 1 ready` waits
  for another line.

## What's proved
Stet's compiler proves that these always hold, apart from the gaps that follow.

- **You get exactly the last lines,** from a file or a pipe, and a file is followed from just after
  them. While they're being found, at most one 64 KB chunk of the input is kept besides them.
- **New lines are shown once and in order.** With picking, they're exactly the picked lines and
  their context, with `--` just at the gaps. A read that fails loses none of them.
- **A file that has shrunk, or whose remembered bytes have changed, is reported and starts again.**
  One that has only grown doesn't.
- **At a rotation, the old file is read to its end first,** unless a read fails. The successor then
  starts at its first byte, and the old file goes on where it was. Except at a signal, that's only
  closed at its end, or after a failure that's reported.
- **Lines are never spliced.** An unfinished line is held whole, and if it has to be shown, it's
  ended before the next. With headers, one comes whenever the input changes. With tags, the same
  lines are shown, and each has its tag once.
- **No line begins with a zero,** and dropping those zeros drops no other kind of byte.
- **A busy file or a long search gives way** after a fixed number of reads.

The compiler also checks that logtail can write to no file, and that only one module prints lines.

The proofs have these assumptions and gaps:
- Each is about a single step, such as one input's turn at being read. What joins the steps is only
  tested, including which options were given, and that every input gets its turn.
- They assume that the output can be written, and that a file stays as it is during a step. For an
  opening, that means during its whole search.
- An opening is proved only without `--match`, `--exclude` and `-B`. With those, its lines, their
  context and the dropping of their zeros are only tested. Of its memory, it's then only proved that
  a search keeps one unchecked line between reads, and that no list of possible context is longer
  than `-A` or `-B`.
- Nothing is proved about how long anything takes, or about other memory, such as the empty chunks
  that are kept for reuse.

Two rules are checked as it runs, so a bug there would stop the command: no empty chunk of input is
kept, and each pipe is back from the task that reads it before it's stopped.

## What's only tested
The tests compare generated logs with a plain model, run the real command on a simulated machine,
and race the built one against real writers. Besides the gaps above, they cover:

- The command line, the exit codes, and the wording of headers and messages.
- Which tag each input gets, that it has no newline, and how an odd name is printed.
- That a search reads no further back than it needs, and that its context carries on into following.
- Logs that grow, change or are emptied in the middle of a step or a search.
- Finding a successor, keeping it through a search, and timing the old file's 30 seconds. Some
  successors are missed, as the limits say.
- Telling a file from a pipe, waiting for a file that's missing or unreadable, and refusing an input
  that's the output or another input's pipe.
- That logtail sleeps only while the logs are quiet, that a slow pipe is read to its end, and that
  no input waits for a quiet one, even beside 900 quiet pipes.
- Most of what happens at a signal: all that's held back is shown within the second, with up to
  1,000 inputs, and no line is cut short without a word.
- Real time and memory, with a sparse terabyte file, a 2 GB pipe and a log that was emptied at 1 GB.
  The output is also compared with that of `tail`, `grep` and `sed`.

## How it works
Each input is a *source*, which does a little work in each of its *turns*. A *round* gives every
source one turn.

| In src/ | What it does |
|-|-|
| main | Joins the parts, and chooses the exit code |
| command_line | Reads the options, and refuses a wrong command line |
| inputs, tags | Give each input its header or tag, and its source |
| rounds, stopping | Give the sources their turns, and stop them at a signal |
| source | Takes one input from being opened to its end |
| readers | Reads each pipe in a task of its own, and gives it back to its source |
| opening, pipe | Find the last lines: backward in a file, or forward in a pipe |
| chain | Links the 64 KB chunks that those read, and recycles the ones that aren't needed |
| follower, old_file | Move to a rotated log's successor, and keep following the old file |
| tail, bookmark | Read on in one file, and compare its remembered bytes |
| filter, context | Say which lines are picked, and pass them on with those around them |
| picker, backward_picker, pipe_picker | Use those two for following, a file's opening and a pipe's |
| held, feed, output | Hold unfinished lines, and keep the inputs apart |
| lines, padding | Find where the last lines of some bytes begin, and drop the zeros before a line |

A module's tests are in the .tests file beside it. Those in src/end_to_end/ run the real main, and
the scripts in test/ run the built command. To check a change, run `stet prove --thorough` and then
`stet test --thorough --scripts`.

On a 4 GB log in the page cache, the last 300 lines took under 10 ms, or 2 s through a pipe.
Catching up on all of it took under 2 s of processor time. Each of those used less than 3 MB. The
last five million lines (500 MB) took 1.1 s and 520 MB. Searching all of a 2 GB log for a rare text
took under 1 s, or 2 s through a pipe, in less than 3 MB. Catching up on that log took 1.2 s of
processor time, or 2.1 s with `--tag`, in 3 MB.
