# Reviews
The six bugs below have been fixed. The other findings stand, and are among README.md's limits.

## 2027-01-07, of 67806b8
Three bugs, none of them in ordinary use on a few logs.

### What was tried
All of it was on the built command.
- About 5,000 generated logs against a separate model, from a file, a pipe and while following, with
  `-n`, picking, context, tags, zeros, and lines that end at chunks' edges. None differed.
- Three logs written at once, through 87 rotations, 87 truncations, and 87 more under writers that
  keep their place. No line was spliced, repeated or reordered, and rotation lost none.
- Links that are pointed elsewhere, replaced and missing folders, FIFOs, devices, /proc, 1,500
  files, odd names, the greatest counts, closed or full outputs, and the output as an input.
- Signals with a slow reader and with many pipes, rotation and truncation during a long search, and
  an old file's 30 seconds.

Not tried: a network disk, and a file that's denied to the user.

### Bugs
**1. With more than about 40 quiet pipes, a signal can lose all of their lines.** In bash:

    printf 'a\nhalf' > log; mkfifo p{1..60}
    for p in p*; do (echo up; sleep 6) > $p & done
    timeout 3.3 logtail --tag log p*

- Right: `log: a`, `log: half`, and `up` from each of the 60 pipes. NOTES.md says that a signal
  shows a pipe's last lines so far, and any unfinished line. The second that it's allowed for
  printing is ample, since the output is under 1 KB and goes to a file.
- Seen: only `log: a`, and then "stopped: the grace period after a signal ran out" and a stack on
  standard error. The pipes' lines have been used up, so they can't be read again.
- It depends on when the signal comes. It failed at 3.2 s and 3.4 s, and not at 3.6 s or 4 s. With
  SIGINT at random times, 6 of 18 runs with 45 to 100 pipes failed, and none of 18 with 5 to 40.
- Quiet pipes also delay a file's new lines, by 0.25 s for 10 pipes and 1.5 s for 60. NOTES.md says
  that files are checked every 100 ms.

**2. A successor's lines are lost, with no word of it, if the file that's being searched shrinks.**
Start `logtail log` after `echo a1 > log; truncate -s 30G log`, so that its search is long. Then run
these, a third of a second apart:

    mv log log.1; echo b1 > log
    mv log log.2; echo c1 > log
    : > log.1

- Right: `b1` and then `c1`. NOTES.md says that a file that took the name during a search is kept
  open as the successor, and that its lines come after the opening. Without the last step (tried at
  4 GB), both are shown.
- Seen: "it has shrunk", one "it has been replaced", and `c1`. `b1` never comes.

**3. Logs whose names aren't UTF-8 can't be told apart.** These are two names in Windows-1251:

    echo a > $'\xe2\xe5\xe1.log'; echo b > $'\xea\xfd\xf8.log'
    logtail --no-follow --tag *.log

- Right: two different tags. Rule 3 puts each line under its own file's name or tag, and README.md
  says that different names get different tags. The ticket and NOTES.md replace only control
  characters, and these names have none.
- Seen: `���.log: a` and `���.log: b`. Headers do the same, as for `c\xe8` and `c\xe9`. Messages on
  standard error do keep such a byte, as `\x{e9}`.

### For the owner to decide
README.md or NOTES.md allows each of these. Each was seen, and could hurt.
1. **A log that's empty when it's rotated away isn't followed as the old file.** While following
   `log`, run `mv log log.1; : > log`, and later `mv log log.2; : > log; echo LATE >> log.2`. `LATE`
   is never shown, and nothing says so, though the command was idle throughout. A quiet log whose
   writer is slow to reopen it can do this. README.md's "more than one file behind" hardly warns of
   it.
2. **A reader that pauses can cost a whole file.** With the output blocked, as by a pager, two
   rotations lose the middle file. So do three during a long search. No message says that a file was
   skipped.
3. **A log that's given its size in advance, and filled in place, can't be followed.** After
   `seq 100000 > log; truncate -s 10M log`, lines written over the zeros are never shown, with no
   message. If they fall in the first 4 KB, each one repeats the whole log.
4. **A signal with a slow reader cuts a line and drops the held ones.** With one log 13 MB behind
   and a reader that takes 2 MB a second, the output ended in the middle of a line, and another
   log's held `FATAL half` was never shown. Standard error got the same message and stack as in
   bug 1. A closed terminal's SIGHUP drops held lines too.
5. **An old file is closed without a word.** A line written to it after 31 quiet seconds was missed.
6. **Zeros after the start of a line are held.** `half`, a hole of 500 MB and a newline took 790 MB.

## 2027-01-07, of b13e009, a second look
The code is the same as above, so those findings stand, and aren't repeated. Three more bugs: one at
a signal with hundreds of logs, and two of speed with pipes. None shows on a few plain files.

### What was tried
All of it was on the built command, and in places that the first review doesn't mention.
- 300 random histories of one name, of 30 steps each, against a separate model with picking, context
  and tags. They mix rotations, moves back, hard links, late writers, held lines, and emptying the
  old file or the new. None differed.
- Denied files and folders, at the start and at a rotation, running out of open files, and file
  times from 1901 to 2400. The denials gave the same output from a release build.
- A real terminal, with Ctrl-D, Ctrl-S, Ctrl-Z and background jobs. Sockets and non-blocking pipes
  as input and output, and standard error sent to the log itself.
- Texts that look like options, each byte above 127 in a text and a name, and 1,000 texts at once.
- Speed when inputs meet: pipes with one writer, a pipe beside a file that's behind, and a search
  beside 5,000 logs.

Not tried: a network disk. README.md's "What's proved" wasn't checked again, as the issue asked.

### Bugs
**1. Ctrl-C while some hundreds of logs are being searched loses the held lines.** It needs no pipe
and no slow reader, unlike the first review's cases.

    seq -f 'GET /health %g' 2000000 > big; printf 'FATAL half' > log
    for i in {1..400}; do ln big q$i; done
    timeout -s INT 3 logtail --exclude health log q* > out

- Right: `FATAL half`, and "stopped before its last lines were found" for each of the 400. NOTES.md
  promises both at a signal. The output is tiny and goes to a file, so the second is ample.
- Seen: neither, but "stopped: the grace period after a signal ran out". Nothing says which logs
  weren't searched to the end, or that a line was held.
- It depends on when the signal comes. It failed in 2 of 5 runs with 200 logs, in 3 of 5 with 400,
  and in none of 10 with 50 or 100. With 600 logs of longer lines, it failed in 5 of 5.

**2. Two pipes from one writer take minutes, where a second would do.**

    mkfifo p; seq 100000000 | tee p | logtail -n 1 - p

- Right: the last line of each in about 1.3 s, which is what two commands take, with a pipe each.
  README.md gives 2 s for 4 GB through a pipe, and this is 0.9 GB through each.
- Seen: the right lines after 136 s, with the processor nearly idle. The writer is held to 6.5 MB a
  second for all that time.
- A job's output and errors do the same, as in `job 2> p | logtail - p`. With 100 MB on each, the
  job took 16 s in place of 1.7 s. Two pipes with a writer each are fast.

**3. A pipe that sends nothing makes a file catch up 12 times slower, and four make it 47 times.**

    : > log; logtail --tag log <(sleep 200) <(sleep 200) <(sleep 200) <(sleep 200) &
    sleep 1; truncate -s 4G log; echo NEW >> log

The second line leaves what a 4 GB log holds once it's emptied under a writer that keeps its place.

- Right: `log: NEW` after about 2 s, as with no pipe. README.md gives half a second for each GB of
  zeros, and the pipes have nothing to read.
- Seen: 2.3 s with no pipe, 28 s with one, and 106 s with four. The log shows nothing meanwhile.
- The first review saw quiet pipes add 25 ms each to a new line. Here one pipe is enough to hurt.

### For the owner to decide
README.md or NOTES.md allows each of these, or doesn't rule it out. Each was seen, and could hurt.
1. **A removed log's disk space isn't freed.** After `rm log`, with no new file at that name, the
   command still had it open 33 s later. It says "still following the old file", but an operator
   who removes a huge log to mend a full disk has to stop the command too.
2. **`logtail --tag *.log | tee out.log` feeds on itself** if out.log is there from an earlier run.
   300 lines became 9,000 in 3 s, and were still growing. Only direct redirection is refused.
3. **Each emptying under a writer that keeps its place costs all of the zeros again.** Once that
   writer had reached 50 GB, the next line came 30 s late, each of two times.
4. **A UTF-16 log, as Windows writes, is corrupted with no message.** The zero after each newline is
   dropped, so every other line turns to nonsense when the output is decoded. `tail`'s decodes
   rightly. `--match ERROR` finds nothing in it.
5. **A huge file that takes the name is printed whole.** `sed -i 1d log` on a followed 200 MB log
   printed all 200 MB, as did moving one to a name that was being waited for.
6. **`logtail log*` repeats a whole log at each rotation,** since `log.1` then names what `log` did.
   A late writer's line comes twice, once under each name.
7. **`logtail < log` goes silent for good at a rotation,** with no message.
8. **A FIFO is dropped without a word when its first writer closes it.** The command goes on with
   its files, and the FIFO's next writer hangs.
9. **With more logs than it may open, rotations aren't followed.** Under `ulimit -n 64` with 70
   logs, one that was open never moved on to its successor. It does say why.
10. **Quiet logs slow a search.** A rare text in 2 GB took 0.9 s alone, 9 s beside 1,000 quiet logs,
    and 44 s beside 5,000.
