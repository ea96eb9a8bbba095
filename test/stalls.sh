#!/bin/sh
# Gives the built program, $PROGRAM, small files that are hard for `explore`, and expects answers in
# seconds. It starts in an empty folder.
set -eu

# Explores the file `calls` against model.json, and expects this exit code.
expect_in_time() {
  code=0
  timeout 30 "$PROGRAM" explore model.json calls > report 2> log || code=$?
  test "$code" = "$1" || { echo "exit code $code"; cat model.json; tail -n 1 log; exit 1; }
}

# Five enqueues race, and may leave their values in any order.
echo '{"capacity": 16, "enqueue": {"sync": "cas"}, "dequeue": {"sync": "cas"}}' > model.json
seq 5 | sed 's/.*/thread P&: enqueue &/' > calls
expect_in_time 1
grep -qx 'qshrink: nothing fails with up to 5 operations and any number of preemptions' log
