#!/bin/sh
# Gives the built program, $PROGRAM, a recording that its checker has to give up on. That takes the
# checker's whole budget, which is about 1 GB.
set -eu
. "$(dirname "$0")/helpers.sh"

cat > model.json <<'END'
{
  "capacity": 64,
  "enqueue": { "sync": "cas", "order": "counter_first" },
  "dequeue": { "sync": "cas", "order": "counter_first" }
}
END

# The queue holds 500, 501 and 31 pairs of values, each of which may be in either order. C and D get
# the next lap's 501 and 500. They overlap, so only the last search sees that this is a fault.
{
  printf '%s\n' 'thread A: enqueue 500, enqueue 501' 'run A 8'
  for value in $(seq 0 2 60); do
    printf '%s\n' "thread A: enqueue $value" "thread B: enqueue $((value + 1))"
    printf '%s\n' 'run A 3' 'run B 4' 'run A 1'
  done
  printf '%s\n' 'thread A: enqueue 501, enqueue 500' 'thread C: dequeue' 'thread D: dequeue'
  printf '%s\n' 'run C 3' 'run A 4' 'run D 3' 'run A 4' 'run C 1' 'run D 1'
  for _ in $(seq 31); do
    printf '%s\n' 'thread C: dequeue' 'thread D: dequeue' 'run C 3' 'run D 4' 'run C 1'
  done
} > recorded

# Shrinks the file $1, and expects exit code 4 and just the lines that follow on standard error.
expect_undecided() {
  expect_exit 4 "$PROGRAM" shrink model.json "$1" > report
  test ! -s report
  shift
  printf '%s\n' "$@" | diff - log
}

gives_up='qshrink: the history has too many possible orders to check, so try `explore`'
expect_undecided recorded "$gives_up"
"$PROGRAM" explore model.json recorded 2> log | grep -qx '# Smallest: 2 operations, 1 preemption'

sed '$d' recorded > cut
expect_undecided cut 'warn: cut stops early, after 519 steps, with 1 operation unfinished' "$gives_up"

# `stress` doesn't pass over a run that it can't decide.
stress_runs() {
  "$PROGRAM" stress model.json --producers 128 --consumers 1 --mixed 100 --operations 2 \
    --seed 14807 --runs "$1" > report
}

expect_exit 4 stress_runs 1
echo "qshrink: no failure found, but 1 run couldn't be decided" | diff - log
test ! -s report

# The next run fails, and is printed as usual.
expect_exit 0 stress_runs 2
test ! -s log
grep -qx '# 458 operations, 452 preemptions, 2,140 steps' report
