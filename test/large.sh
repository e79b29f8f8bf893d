#!/bin/sh
# Checks that $PROGRAM's time and memory don't depend on how much input it passes over.
set -e

[ -x /usr/bin/time ] || { echo "it needs GNU time" > "$SKIP_FILE"; exit 0; }

# Runs the program, and fails if its peak memory is over this many MB.
within_mb() {
  limit=$1
  shift
  /usr/bin/time -f %M -o peak timeout 50 "$PROGRAM" "$@"
  [ "$(cat peak)" -le $((limit * 1024)) ] || { echo "$*: it took $(cat peak) KB" >&2; exit 1; }
}

# A sparse terabyte, which would take far too long to read. The hole is before its first newline.
truncate -s 1T huge
{ echo; seq 300; } >> huge
seq 300 > expected
within_mb 16 --no-follow -n 300 huge > out
cmp expected out
within_mb 16 --no-follow -n 300 < huge > out
cmp expected out

# An unfinished line is one of the 301, so the hole still isn't read.
printf 'torn' | tee -a huge >> expected
within_mb 16 --no-follow -n 301 huge > out
cmp expected out

# Two gigabytes through a pipe.
{ yes 'a line of a log' | head -c 2G; seq 300; } | within_mb 16 -n 300 > out
seq 300 | cmp - out
head -c 200M /dev/zero | within_mb 16 -n 0 > out
[ ! -s out ]

# A log that was emptied at a gigabyte, under a writer that kept its place.
truncate -s 1G emptied
seq 2 >> emptied
within_mb 16 --no-follow -n 300 emptied > out
seq 2 | cmp - out
cat emptied | within_mb 16 -n 300 > out
seq 2 | cmp - out

# Zeros after the last newline are no line.
truncate -s 2G emptied
within_mb 16 --no-follow -n 1 emptied > out
echo 2 | cmp - out

# Many lines take little more than their own 80 MB.
seq 20000000 29999999 > many
within_mb 110 --no-follow -n 9000000 many > out
tail -n 9000000 many | cmp - out
cat many | within_mb 110 -n 9000000 > out
tail -n 9000000 many | cmp - out

# Lines that are left out take no memory, even between two that are shown.
printf '%s\n' 20000000 20000001 20000002 -- 29999998 29999999 > expected
within_mb 16 --no-follow --match 20000001 --match 29999999 -B 1 -A 1 many > out
cmp expected out
cat many | within_mb 16 --match 20000001 --match 29999999 -B 1 -A 1 > out
cmp expected out
within_mb 16 --no-follow --match 1 emptied > out
echo 1 | cmp - out

# Nor do picked lines that are too early. Those that are shown take little more than their size.
cat many | within_mb 16 --exclude x -B 2 > out
tail -n 12 many | cmp - out
within_mb 110 --no-follow -n 9000000 --exclude x many > out
tail -n 9000000 many | cmp - out

# A search stops short of the terabyte's hole once it has its lines.
within_mb 16 --no-follow -n 1 --match 100 -B 99 huge > out
seq 100 | cmp - out

# Tags take no memory, even if they're 250 times the size of their lines.
name=$(printf '%0248d' 0)
yes '' | head -n 300000 > $name
within_mb 16 --no-follow --tag -n 300000 $name > out
yes "$name: " | head -n 300000 | cmp - out
