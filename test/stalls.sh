#!/bin/sh
# Gives the built program, $PROGRAM, small files that are hard for `explore`, and expects answers in
# seconds. It starts in an empty folder.
set -eu
. "$(dirname "$0")/helpers.sh"

# Explores the file `calls` against model.json, and expects this exit code.
expect_in_time() {
  expect_exit "$1" timeout 30 "$PROGRAM" explore model.json calls > report \
    || { cat model.json; exit 1; }
}

# Five enqueues race, and may leave their values in any order.
echo '{"capacity": 16, "enqueue": {"sync": "cas"}, "dequeue": {"sync": "cas"}}' > model.json
seq 5 | sed 's/.*/thread P&: enqueue &/' > calls
expect_in_time 1
grep -qx 'qshrink: nothing fails with up to 5 operations and any number of preemptions' log

# Any five threads with one call each, in any design. Whatever fails here needs few preemptions.
ends=$(for sync in plain cas lock; do
  for order in slot_first counter_first; do echo "{\"sync\":\"$sync\",\"order\":\"$order\"}"; done
done)
for dequeues in 0 1 2 3 4; do
  seq 5 | sed "1,$((5 - dequeues))s/.*/thread P&: enqueue &/; s/^[1-5]/thread C&: dequeue/" > calls
  for enqueue in $ends; do
    for dequeue in $ends; do
      echo "{\"capacity\": 16, \"enqueue\": $enqueue, \"dequeue\": $dequeue}" > model.json
      expected=1
      if "$PROGRAM" explore model.json calls --preemptions 2 > report 2> log; then expected=0; fi
      expect_in_time "$expected"
      test "$dequeues" != 0 || break
    done
  done
done

# The queue has to fill before the dequeue can go wrong, so the report has over 1,500 steps.
overflowing 256 > model.json
{
  seq 257 | sed 's/^/thread P: enqueue /'
  echo 'thread C: dequeue'
} > calls
expect_in_time 0
grep -qx '# Smallest: 258 operations, 2 preemptions' report
test "$(grep '^run' report | tr '\n' ' ')" = 'run P 1538 run C 4 run P 4 run C 2 '
