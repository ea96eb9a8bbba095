#!/bin/sh
# Gives the built program, $PROGRAM, recordings whose values repeat. It starts in an empty folder.
set -eu

# Shrinks the file `recorded` against model.json, and expects a result of this size.
expect_shrunk() {
  timeout 20 "$PROGRAM" shrink model.json recorded --workers 1 > report 2> log \
    || { tail -n 1 log; exit 1; }
  grep -qx "# Smallest: $1" report || { head -n 3 report; exit 1; }

  # The report still fails.
  "$PROGRAM" shrink model.json report > again 2> log
}

# Two producers enqueue their own numbers in lockstep, and C then gets 2 fifteen times.
echo '{"capacity": 64, "enqueue": {"sync": "plain"}, "dequeue": {"sync": "lock"}}' > model.json
{
  for _ in $(seq 30); do printf '%s\n' 'thread P1: enqueue 1' 'thread P2: enqueue 2'; done
  for _ in $(seq 15); do echo 'thread C: dequeue'; done
  for _ in $(seq 120); do printf '%s\n' 'run P1 1' 'run P2 1'; done
  echo 'run C 90'
} > recorded
expect_shrunk '4 operations, 1 preemption'
test "$(grep '^thread' report | tr '\n' ' ')" \
  = 'thread P1: enqueue 1 thread P2: enqueue 2 thread C: dequeue, dequeue '
"$PROGRAM" explore model.json recorded 2> log | grep -qx '# Smallest: 4 operations, 1 preemption'

# Records a failure with the options that follow $1, and writes each value modulo $1.
record_modulo() {
  modulus=$1
  shift
  "$PROGRAM" stress model.json "$@" | awk -v modulus="$modulus" '
    /^thread P/ { for (at = 4; at <= NF; at += 2) $at = $at % modulus (at < NF ? "," : "") }
    { print }' > recorded
}

# 8,000 enqueues of low bytes succeed, with only 250 dequeues.
echo '{"capacity": 256, "enqueue": {"sync": "plain"}, "dequeue": {"sync": "cas"}}' > model.json
record_modulo 256 --producers 32 --consumers 1
expect_shrunk '4 operations, 1 preemption'

# The same fault, with too many enqueues under way at once to search their orders.
cat > model.json <<'END'
{
  "capacity": 1024,
  "enqueue": { "sync": "plain" },
  "dequeue": { "sync": "plain", "order": "counter_first" }
}
END
record_modulo 3 --producers 128 --consumers 1 --operations 20 --seed 788
expect_shrunk '4 operations, 1 preemption'

cat > model.json <<'END'
{
  "capacity": 64,
  "enqueue": { "sync": "cas", "order": "counter_first" },
  "dequeue": { "sync": "cas" }
}
END

# The queue holds 32 pairs of values, each of which may be in either order. In the next lap a stale
# 0, which is enqueued twice, overtakes 501.
{
  for value in $(seq 0 2 62); do
    printf '%s\n' "thread A: enqueue $value" "thread B: enqueue $((value + 1))"
    printf '%s\n' 'run A 3' 'run B 4' 'run A 1'
  done
  for _ in $(seq 32); do
    printf '%s\n' 'thread C: dequeue' 'thread D: dequeue' 'run C 1' 'run D 4' 'run C 7'
  done
  printf '%s\n' 'thread A: enqueue 500' 'thread B: enqueue 501, enqueue 0'
  printf '%s\n' 'thread C: dequeue, dequeue' 'run A 3' 'run B 8' 'run C 8' 'run A 1'
} > recorded
expect_shrunk '2 operations, 1 preemption'
