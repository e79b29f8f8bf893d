# Reviews

## 2027-01-07, of 67806b8
Three bugs, none of them in ordinary use on a few logs.

### What was tried
All of it was on the built command.
- About 5,000 generated logs against a separate model, from a file, a pipe and while following, with
  `-n`, picking, context, tags, zeros, and lines that end at chunks' edges. None differed.
- Three logs written at once, through 87 rotations, 87 truncations, and 87 more under writers that
  keep their place. No line was spliced, repeated or reordered, and rotation lost none.
- Links that are pointed elsewhere, replaced and missing folders, FIFOs, devices, /proc, 1,500
  files, odd names, the greatest counts, closed or full outputs, and the output as an input.
- Signals with a slow reader and with many pipes, rotation and truncation during a long search, and
  an old file's 30 seconds.

Not tried: a network disk, and a file that's denied to the user.

### Bugs
**1. With more than about 40 quiet pipes, a signal can lose all of their lines.** In bash:

    printf 'a\nhalf' > log; mkfifo p{1..60}
    for p in p*; do (echo up; sleep 6) > $p & done
    timeout 3.3 logtail --tag log p*

- Right: `log: a`, `log: half`, and `up` from each of the 60 pipes. NOTES.md says that a signal
  shows a pipe's last lines so far, and any unfinished line. The second that it's allowed for
  printing is ample, since the output is under 1 KB and goes to a file.
- Seen: only `log: a`, and then "stopped: the grace period after a signal ran out" and a stack on
  standard error. The pipes' lines have been used up, so they can't be read again.
- It depends on when the signal comes. It failed at 3.2 s and 3.4 s, and not at 3.6 s or 4 s. With
  SIGINT at random times, 6 of 18 runs with 45 to 100 pipes failed, and none of 18 with 5 to 40.
- Quiet pipes also delay a file's new lines, by 0.25 s for 10 pipes and 1.5 s for 60. NOTES.md says
  that files are checked every 100 ms.

**2. A successor's lines are lost, with no word of it, if the file that's being searched shrinks.**
Start `logtail log` after `echo a1 > log; truncate -s 30G log`, so that its search is long. Then run
these, a third of a second apart:

    mv log log.1; echo b1 > log
    mv log log.2; echo c1 > log
    : > log.1

- Right: `b1` and then `c1`. NOTES.md says that a file that took the name during a search is kept
  open as the successor, and that its lines come after the opening. Without the last step (tried at
  4 GB), both are shown.
- Seen: "it has shrunk", one "it has been replaced", and `c1`. `b1` never comes.

**3. Logs whose names aren't UTF-8 can't be told apart.** These are two names in Windows-1251:

    echo a > $'\xe2\xe5\xe1.log'; echo b > $'\xea\xfd\xf8.log'
    logtail --no-follow --tag *.log

- Right: two different tags. Rule 3 puts each line under its own file's name or tag, and README.md
  says that different names get different tags. The ticket and NOTES.md replace only control
  characters, and these names have none.
- Seen: `���.log: a` and `���.log: b`. Headers do the same, as for `c\xe8` and `c\xe9`. Messages on
  standard error do keep such a byte, as `\x{e9}`.

### For the owner to decide
README.md or NOTES.md allows each of these. Each was seen, and could hurt.
1. **A log that's empty when it's rotated away isn't followed as the old file.** While following
   `log`, run `mv log log.1; : > log`, and later `mv log log.2; : > log; echo LATE >> log.2`. `LATE`
   is never shown, and nothing says so, though the command was idle throughout. A quiet log whose
   writer is slow to reopen it can do this. README.md's "more than one file behind" hardly warns of
   it.
2. **A reader that pauses can cost a whole file.** With the output blocked, as by a pager, two
   rotations lose the middle file. So do three during a long search. No message says that a file was
   skipped.
3. **A log that's given its size in advance, and filled in place, can't be followed.** After
   `seq 100000 > log; truncate -s 10M log`, lines written over the zeros are never shown, with no
   message. If they fall in the first 4 KB, each one repeats the whole log.
4. **A signal with a slow reader cuts a line and drops the held ones.** With one log 13 MB behind
   and a reader that takes 2 MB a second, the output ended in the middle of a line, and another
   log's held `FATAL half` was never shown. Standard error got the same message and stack as in
   bug 1. A closed terminal's SIGHUP drops held lines too.
5. **An old file is closed without a word.** A line written to it after 31 quiet seconds was missed.
6. **Zeros after the start of a line are held.** `half`, a hole of 500 MB and a newline took 790 MB.
