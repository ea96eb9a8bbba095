# What the other scripts share. It has no #! line, so it isn't run as a test.

# Runs the command that follows $1 with its standard error in the file `log`, and expects the exit
# code $1.
expect_exit() {
  expected_code=$1
  shift
  code=0
  "$@" 2> log || code=$?
  if test "$code" != "$expected_code"; then
    { echo "exit code $code, and not $expected_code, from: $*"; tail -n 1 log; } >&2
    return 1
  fi
}

# Prints the design that src/testing/designs.tests calls `overflowing`, with the capacity $1. Its
# fault only shows when the queue is full.
overflowing() {
  cat <<END
{
  "capacity": $1,
  "enqueue": { "sync": "lock" },
  "dequeue": { "sync": "lock", "order": "counter_first" }
}
END
}
