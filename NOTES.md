# Notes

## Open questions
- **Is an unfinished last line part of the opening output?** The spec asks both for exactly the last
  lines and for unfinished lines to be held. When a file is followed, the opening is its last N
  *finished* lines, and the unfinished one is held. When it isn't followed, nothing can finish that
  line, so it's shown, and counts as one of the N.
- **Where does a file start again?** At its first byte, and not at its last N lines, since all that
  it now holds is new to the operator.

## Rules that must always hold
1. I first see exactly the last lines that I asked for, from a file or a pipe, wherever the chunks'
   edges fall.
2. After that I see every line that's added, once and in order.
3. No line that I see is made of two files' bytes, or of one file's bytes from before and after it
   started again. Each line is under its own file's name.
4. When a file shrinks or its remembered bytes change, I'm told, and it starts again. A file that
   only grows never starts again.
5. Memory depends on the lines shown, and not on the size of the files.
6. A file that's missing, unreadable or very busy doesn't keep me from seeing the others.
7. My logs are only ever read.
