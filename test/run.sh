#!/bin/sh
# Compares the built program, $PROGRAM, with tail and grep. It runs in an empty folder.
set -e

seq 200000 > numbers
printf 'unfinished' | cat numbers - > torn
: > empty

# The letter makes the zeros part of the line, as they always are for tail.
{ printf x; head -c 300000 /dev/zero; cat numbers; } > long

for file in numbers torn long empty; do
  for count in 0 1 10 9362 9363 199999 200000 200001 200002; do
    tail -n $count $file > expected
    "$PROGRAM" --no-follow -n $count $file > out
    cmp expected out
    "$PROGRAM" --no-follow -n $count < $file > out
    cmp expected out
    cat $file | "$PROGRAM" -n $count > out
    cmp expected out
  done
done

for file in numbers torn long empty; do
  sed "s/^/$file: /" $file > expected
  "$PROGRAM" --no-follow --tag -n 200002 ./$file > out
  cmp expected out
  sed 's/^/standard input: /' $file > expected
  cat $file | "$PROGRAM" --tag -n 200002 > out
  cmp expected out
done

for text in 7 777 12345 finished; do
  for context in '' '-B 2' '-A 3' '-B 20000 -A 15000'; do
    grep -F $context $text torn > expected
    [ "$(tail -n 1 expected)" != unfinished ] || truncate -s -1 expected  # grep ends that line.
    "$PROGRAM" --no-follow -n 200000 $context --match $text torn > out
    cmp expected out
    cat torn | "$PROGRAM" -n 200000 $context --match $text > out
    cmp expected out
  done
done

# A text needn't be UTF-8.
latin1=$(printf 'caf\351')
[ "$(printf '%s\n' "$latin1" café cafe | "$PROGRAM" --match "$latin1")" = "$latin1" ]

# Nor need a name. Its lines are still printed as they are.
printf '%s\n' "$latin1" > "$latin1"
[ "$("$PROGRAM" --no-follow --tag "$latin1")" = "caf\\x{e9}: $latin1" ]

mkfifo fifo
seq 100000 > fifo &
[ "$("$PROGRAM" -n 1 fifo)" = 100000 ]

# Once one input has finished with a pipe, another may have it.
[ "$(echo 1 | "$PROGRAM" --no-follow - /dev/stdin)" = "$(echo 1 | tail - /dev/stdin)" ]

# These files don't report their real sizes.
for file in /proc/filesystems /sys/devices/system/cpu/possible \
  /sys/devices/system/cpu/cpu0/topology/*; do
  [ -r $file ] || continue
  [ "$("$PROGRAM" -n 2 $file)" = "$(cat $file | tail -n 2)" ]
done

tail -n 3 numbers empty long > expected
"$PROGRAM" --no-follow -n 3 numbers empty long > out
cmp expected out

if [ -w /dev/full ]; then
  code=0
  "$PROGRAM" numbers > /dev/full 2> err || code=$?
  [ $code = 3 ]
  grep -q 'the output is incomplete' err
fi
