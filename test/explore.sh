#!/bin/sh
# Runs the built program's `explore` on recordings of their real size. It starts in an empty folder.
set -eu
. "$(dirname "$0")/helpers.sh"

aba=$(dirname "$0")/../examples/aba.json
sed 's/"cas"/"lock"/' "$aba" > mended.json

# Explores the file $2 against the model $1, and expects this size, with any number of workers.
expect_smallest() {
  "$PROGRAM" explore "$1" "$2" > smallest 2> log
  grep -qx "# Smallest: $3" smallest || { head -n 2 smallest; exit 1; }
  for workers in 1 9; do
    "$PROGRAM" explore "$1" "$2" --workers "$workers" 2> other-log | cmp - smallest
    cmp log other-log
  done
}

# README.md's whole job.
"$PROGRAM" stress "$aba" > recorded
expect_smallest "$aba" recorded '7 operations, 3 preemptions'
"$PROGRAM" shrink "$aba" recorded --workers 1 > shrunk 2> log
expect_smallest "$aba" shrunk '7 operations, 4 preemptions'

expect_exit 1 "$PROGRAM" explore mended.json shrunk > report
test ! -s report
grep -qx 'qshrink: nothing fails with up to 9 operations and any number of preemptions' log

# There are only five values.
sed -E 's/enqueue [0-9]*([0-9])/enqueue \1/g; s/enqueue [5-9]/enqueue 0/g' recorded > repeats
expect_smallest "$aba" repeats '7 operations, 3 preemptions'

# A million operations.
"$PROGRAM" stress "$aba" --operations 250000 > long
expect_smallest "$aba" long '7 operations, 3 preemptions'

# A fault that only shows when the queue is full, and then only to a value that differs.
overflowing 32 > overflowing.json
{
  yes 'thread P: enqueue 7' | head -n 500
  printf '%s\n' 'thread P: enqueue 8' 'thread C: dequeue'
} > sevens
expect_smallest overflowing.json sevens '34 operations, 2 preemptions'

# A search that's too large to finish says how far it has got while it's still running.
timeout 60 "$PROGRAM" explore mended.json recorded > report 2> progress &
search=$!
until grep -qsx 'info: cleared operations=7' progress; do
  kill -0 "$search"
  sleep 0.1
done
kill "$search"
wait "$search" || true
test ! -s report

expect_exit 3 "$PROGRAM" explore "$aba" shrunk > /dev/full
