#!/bin/sh
# Runs the built program, $PROGRAM, on recordings of their real size. It starts in an empty folder.
set -eu
. "$(dirname "$0")/helpers.sh"

examples=$(dirname "$0")/../examples

# Shrinks the file `recorded` against a model, and expects a result of this many operations.
expect_shrunk() {
  "$PROGRAM" shrink "$1" recorded --workers 1 > report 2> log
  grep -q "^# Smallest: $2 operations" report || { head -n 3 report; exit 1; }

  # Workers that race may end at another minimum, but each improvement is below the one before.
  "$PROGRAM" shrink "$1" recorded --workers 8 > report 2> log
  test -s log
  sed 's/[^0-9 ]//g' log | sort -c -u -k1,1nr -k2,2nr

  # The report is a schedule that still fails, and that nothing improves on.
  "$PROGRAM" shrink "$1" report > again 2> log
  test ! -s log
}

"$PROGRAM" stress "$examples/early-claim.json" > recorded
expect_shrunk "$examples/early-claim.json" 2

# 100,000 operations. The fault takes a stalled dequeue, and four values to wrap the counters.
"$PROGRAM" stress "$examples/aba.json" --operations 25000 > recorded
grep -q '^# 100,000 operations' recorded
expect_shrunk "$examples/aba.json" 9

# 64 threads, and a fault that only shows when a long queue is full.
overflowing 256 > overflowing.json
"$PROGRAM" stress overflowing.json --producers 56 --consumers 8 --operations 100 > recorded
expect_shrunk overflowing.json 258

expect_exit 3 "$PROGRAM" stress "$examples/aba.json" > /dev/full
