# logtail
Prints the last lines of huge logs, and then follows them all through truncation and replacement.
Its memory depends on the lines shown, and not on the size of the files.

Build it with `stet release -o out/logtail`. Then:

    out/logtail -n 300 web.log db.log          # the last 300 lines of each, and all that follows
    out/logtail --no-follow -n 300 web.log     # only the last 300 lines
    zcat old.log.gz | out/logtail -n 300       # a pipe's last lines, once it ends

`-n` is 10 by default. With no file, or for `-`, it reads standard input. With several inputs, a
`==> name <==` line comes before each run of lines from one of them. Ctrl-C stops it.

A followed file's unfinished line is held until its newline comes. If the file shrinks, its
remembered bytes change or another file takes its name, logtail says so on standard error, and shows
it again from its start. It remembers the file's first 4 KB, and the 4 KB that it read last.

It exits with 1 if it gave up on an input, 2 for a wrong command line, 3 if output was lost, and 141
if the output's reader went away. NOTES.md has the finer rules.

## How it works
| In src/ | What it does |
|-|-|
| lines | Finds where the last lines of some bytes begin |
| chain | Links 64 KB chunks, and recycles those that are no longer needed |
| opening, pipe | Fill a chain: backward from a file, or forward from a pipe |
| bookmark, follower | Compare remembered bytes, read on, and move to a rotated log's successor |
| held, feed, output | Hold unfinished lines, and keep the inputs apart |
| source, main | Take each input from opening to its end, in turns |

On a 4 GB log in the page cache, the last 300 lines took under 10 ms, or 2 s through a pipe.
Catching up on all of it took under 2 s of processor time. Each of those used less than 3 MB. The
last five million lines (500 MB) took 1.1 s and 520 MB.

## What's proved
- Within one chunk, the search for the last lines passes exactly the right number of newlines, and
  never stops in the middle of a line.
- Holding an unfinished line loses, repeats and reorders no byte, and never keeps back a finished
  line.
- The printer writes the bytes that it's given unchanged. It first ends any unfinished line that it
  wrote, and with several inputs it writes a header whenever the input changes.
- One read of a followed file gives exactly its next bytes if it still has the remembered ones, and
  reports a change if it's too short or they differ. This assumes that the file stays as it is
  during that read and its comparisons.

The limits in package.stet let it write no file, which is checked when it's built and as it runs.

## What's only tested
Everything that joins those parts. That includes the chains, so the exact opening output is tested
against a plain model, with chunks of 1 to 9 bytes, and against `tail`. It also includes acting on a
change, rotation, changes in the middle of a read, failing reads, signals, a header's text, and time
and memory. The scripts in test/ try a sparse terabyte file, a 2 GB pipe and writers that race the
command.
