#!/bin/sh
# Runs the built program with --bytes on recordings of their real size. It starts in an empty folder.
set -eu
. "$(dirname "$0")/helpers.sh"

# Runs the command $1 with the model $2 on the file `recorded`, and expects $3 stand-ins.
expect_bytes() {
  "$PROGRAM" "$1" "$2" recorded --workers 1 > plain 2> plain-log
  "$PROGRAM" "$1" "$2" recorded --workers 1 --bytes > report 2> log
  cmp log plain-log
  test "$(grep '^run' report)" = "$(grep '^run' plain)"
  test "$(grep -c ' in place of ' report)" = "$3"
  grep -oE 'enqueue -?[0-9]+' report | awk '$2 < 0 || $2 > 255 { exit 1 }'

  # The report still fails.
  "$PROGRAM" shrink "$2" report > again 2> log
}

# A million operations.
aba=$(dirname "$0")/../examples/aba.json
"$PROGRAM" stress "$aba" --operations 250000 > recorded
expect_bytes shrink "$aba" 0
expect_bytes explore "$aba" 0

# Every byte is taken, and 1025 overwrites 1, which has the same low byte.
overflowing 1024 > overflowing.json
{
  seq 1025 | sed 's/^/thread P: enqueue /'
  printf '%s\n' 'thread C: dequeue' 'run P 6144' 'run C 4' 'run P 6' 'run C 2'
} > recorded
expect_bytes shrink overflowing.json 1
