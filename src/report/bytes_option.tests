// Tests `--bytes` from the command line to the output.
import server/scenarios { CommandResult }
import ../main { explored, shrunk, stressed }
import ../testing/designs {
  aba, early_claim, late_read, mended_aba, overflowing, two_locks, unguarded,
}
import ../testing/exploring { cleared }

// Low bytes.

test "shrink writes low bytes with --bytes, and only then" with scenarios {
  text = """
    thread P2: enqueue 434, enqueue 435
    thread C1: dequeue
    run P2 3
    run C1 4
    run P2 5
    """
  printed = """
    # Recorded: 3 operations, 1 preemption
    # Smallest: 2 operations, 1 preemption
    # Candidates tried: 17

    thread P2: enqueue 178
    thread C1: dequeue
    run P2 3
    run C1 4
    run P2 1

    # step  P2                    C1
    #       enqueue 178
    #    1    load tail: 0
    #    2    load head: 0
    #    3    cas tail 0 to 1
    #       ... preempted
    #  4-7                        dequeue -> garbage (!)
    #    8    write slot 0 = 178
    #       -> ok

    # (!) No sequential order explains C1's dequeue -> garbage, at steps 4-7.
    # In an order that explains the earlier answers, a plain queue holds [178] and answers 178.

    """
  stderr = "info: improved operations=2 preemptions=1\n"
  expect shrunk(early_claim(8), text, "--workers 1 --bytes")
    == CommandResult { stdout: printed, stderr }
  expect shrunk(early_claim(8), text, "--workers 1")
    == CommandResult { stdout: printed.replace("178", "434"), stderr }
}

test "--bytes leaves shrink's warning and log alone" with scenarios {
  text = """
    thread A: enqueue 1000, enqueue 1000
    thread B: dequeue
    thread C: dequeue, dequeue
    run A 8
    run B 3
    run C 4
    run B 1
    """
  printed = """
    # Recorded: 5 operations, 2 preemptions
    # Smallest: 3 operations, 1 preemption
    # Candidates tried: 79

    thread A: enqueue 232
    thread B: dequeue
    thread C: dequeue
    run A 4
    run B 3
    run C 4
    run B 1

    # step  A                  B                   C
    #  1-4  enqueue 232 -> ok
    #                          dequeue
    #    5                       load head: 0
    #    6                       load tail: 1
    #    7                       read slot 0: 232
    #                          ... preempted
    # 8-11                                         dequeue -> 232
    #   12                       store head = 1
    #                          -> 232 (!)

    # (!) No sequential order explains B's dequeue -> 232, at steps 5-12.
    # In an order that explains the earlier answers, a plain queue holds [] and answers empty.

    """
  stderr = shrunk(unguarded(4), text, "--workers 1").stderr
  expect stderr.starts_with("warn: s.txt stops early")
  expect shrunk(unguarded(4), text, "--workers 1 --bytes")
    == CommandResult { stdout: printed, stderr }
}

test "explore writes low bytes, with the columns fitted to them" with scenarios {
  text = """
    thread P2: enqueue 256, enqueue 258, enqueue 268, enqueue 269
    thread C1: dequeue, dequeue
    thread C2: dequeue
    """
  printed = """
    # Limits: up to 7 operations and any number of preemptions
    # Smallest: 7 operations, 4 preemptions

    thread P2: enqueue 0, enqueue 2, enqueue 12, enqueue 13
    thread C1: dequeue, dequeue
    thread C2: dequeue
    run P2 14
    run C2 1
    run C1 4
    run P2 6
    run C1 4
    run P2 4
    run C2 1

    #  step  P2                   C1             C2
    #   1-6  enqueue 0 -> ok
    #  7-12  enqueue 2 -> ok
    #        enqueue 12
    #    13    lock
    #    14    load tail: 2
    #        ... preempted
    #                                            dequeue
    #    15                                        load head: 0
    #                                            ... preempted
    # 16-19                       dequeue -> 0
    #                             ... preempted
    #    20    load head: 1
    #    21    write slot 0 = 12
    #    22    store tail = 3
    #    23    unlock
    #        -> ok
    #        enqueue 13
    #    24    lock
    #    25    load tail: 3
    #        ... preempted
    # 26-29                       dequeue -> 2
    #    30    load head: 2
    #    31    write slot 1 = 13
    #    32    store tail = 0
    #    33    unlock
    #        -> ok
    #    34                                        load tail: 0
    #                                            -> empty (!)

    # (!) No sequential order explains C2's dequeue -> empty, at steps 15-34.
    # In an order that explains the earlier answers, a plain queue holds [12, 13] and answers 12.

    """
  expect explored(aba(2), text, "--bytes") == CommandResult { stdout: printed, stderr: cleared(6) }
}

test "--bytes takes negative values, and goes with explore's other options" with scenarios {
  text = """
    thread A: enqueue -1, dequeue, dequeue
    thread B: enqueue -9223372036854775808
    """
  printed = """
    # Limits: up to 4 operations and up to 1 preemption
    # Smallest: 4 operations, 1 preemption

    thread A: enqueue 255, dequeue, dequeue
    thread B: enqueue 0
    run A 3
    run B 4
    run A 7

    #  step  A                     B
    #        enqueue 255
    #     1    load tail: 0
    #     2    load head: 0
    #     3    write slot 0 = 255
    #        ... preempted
    #   4-7                        enqueue 0 -> ok
    #     8    store tail = 1
    #        -> ok
    #  9-12  dequeue -> 0
    # 13-14  dequeue -> empty (!)

    # (!) No sequential order explains A's dequeue -> empty, at steps 13-14.
    # In an order that explains the earlier answers, a plain queue holds [255] and answers 255.

    """
  expect explored(unguarded(4), text, "--bytes --operations 4 --preemptions 1 --workers 2")
    == CommandResult { stdout: printed, stderr: cleared(3) }
}

test "--bytes leaves the numbers in threads' names alone" with scenarios {
  text = """
    thread tx300: enqueue 300, enqueue 7, enqueue 9223372036854775806
    thread rx1000: dequeue
    """
  printed = """
    # Limits: up to 4 operations and any number of preemptions
    # Smallest: 4 operations, 2 preemptions

    thread tx300: enqueue 44, enqueue 7, enqueue 254
    thread rx1000: dequeue
    run tx300 14
    run rx1000 4
    run tx300 4
    run rx1000 2

    # step  tx300                 rx1000
    #  1-6  enqueue 44 -> ok
    # 7-12  enqueue 7 -> ok
    #       enqueue 254
    #   13    lock
    #   14    load tail: 2
    #       ... preempted
    #                             dequeue
    #   15                          lock
    #   16                          load head: 0
    #   17                          load tail: 2
    #   18                          store head = 1
    #                             ... preempted
    #   19    load head: 1
    #   20    write slot 0 = 254
    #   21    store tail = 3
    #   22    unlock
    #       -> ok
    #   23                          read slot 0: 254
    #   24                          unlock
    #                             -> 254 (!)

    # (!) No sequential order explains rx1000's dequeue -> 254, at steps 15-24.
    # In an order that explains the earlier answers, a plain queue holds [44, 7] and answers 44.

    """
  expect explored(overflowing(2), text, "--bytes")
    == CommandResult { stdout: printed, stderr: cleared(3) }
}

// When low bytes would hide the failure.

test "a value whose low byte would hide the failure gets another, and the report says so"
    with scenarios {
  // The dequeue gets 263 in place of 7, and both have the low byte 7.
  text = """
    thread P: enqueue 7, enqueue 8, enqueue 263
    thread C: dequeue
    run P 14
    run C 3
    run P 4
    run C 1
    """
  printed = """
    # Smallest: 4 operations, 2 preemptions
    # Low bytes alone would hide the failure, so:
    #   P's operation 3 enqueues 9 in place of 7

    thread P: enqueue 7, enqueue 8, enqueue 9
    thread C: dequeue
    run P 14
    run C 3
    run P 4
    run C 1

    # step  P                   C
    #  1-6  enqueue 7 -> ok
    # 7-12  enqueue 8 -> ok
    #       enqueue 9
    #   13    lock
    #   14    load tail: 2
    #       ... preempted
    #                           dequeue
    #   15                        load head: 0
    #   16                        load tail: 2
    #   17                        cas head 0 to 1
    #                           ... preempted
    #   18    load head: 1
    #   19    write slot 0 = 9
    #   20    store tail = 3
    #   21    unlock
    #       -> ok
    #   22                        read slot 0: 9
    #                           -> 9 (!)

    # (!) No sequential order explains C's dequeue -> 9, at steps 15-22.
    # In an order that explains the earlier answers, a plain queue holds [7, 8] and answers 7.

    """
  expect explored(late_read(2), text, "--bytes") == CommandResult {
    stdout: "# Limits: up to 4 operations and any number of preemptions\n{printed}",
    stderr: cleared(3),
  }

  result = shrunk(late_read(2), text, "--workers 1 --bytes")
  expect result.stdout.cut_text("# Low").1 == printed.cut_text("# Low").1
  expect result.stderr == shrunk(late_read(2), text, "--workers 1").stderr

  again = shrunk(late_read(2), result.stdout, "--workers 1")
  expect (again.exit_code, again.stderr) == (0, "")
}

test "with --bytes, the next byte up from 255 is 0" with scenarios {
  text = """
    thread P: enqueue 255, enqueue -1
    thread C: dequeue
    """
  printed = """
    # Limits: up to 3 operations and any number of preemptions
    # Smallest: 3 operations, 2 preemptions
    # Low bytes alone would hide the failure, so:
    #   P's operation 2 enqueues 0 in place of 255

    thread P: enqueue 255, enqueue 0
    thread C: dequeue
    run P 8
    run C 3
    run P 4
    run C 1

    # step  P                   C
    #  1-6  enqueue 255 -> ok
    #       enqueue 0
    #    7    lock
    #    8    load tail: 1
    #       ... preempted
    #                           dequeue
    #    9                        load head: 0
    #   10                        load tail: 1
    #   11                        cas head 0 to 1
    #                           ... preempted
    #   12    load head: 1
    #   13    write slot 0 = 0
    #   14    store tail = 2
    #   15    unlock
    #       -> ok
    #   16                        read slot 0: 0
    #                           -> 0 (!)

    # (!) No sequential order explains C's dequeue -> 0, at steps 9-16.
    # In an order that explains the earlier answers, a plain queue holds [255] and answers 255.

    """
  expect explored(late_read(1), text, "--bytes")
    == CommandResult { stdout: printed, stderr: cleared(2) }
}

// Refusals.

test "--bytes changes no refusal" with scenarios {
  expect explored(mended_aba(2), "thread P: enqueue 434, enqueue 500\nthread C: dequeue", "--bytes")
    == CommandResult {
      exit_code: 1,
      stderr: cleared(3)
        + "qshrink: nothing fails with up to 3 operations and any number of preemptions\n",
    }

  text = each("", "thread A: push 300", "thread A: enqueue 300", "thread A: enqueue 300\nrun A 6")
  refused = shrunk(two_locks(8), text, "--workers 1")
  expect refused.exit_code != 0 and shrunk(two_locks(8), text, "--workers 1 --bytes") == refused
}

test "stress doesn't take --bytes" with scenarios {
  result = stressed(early_claim(8), "--bytes")
  expect (result.exit_code, result.stdout) == (2, "") and result.stderr.contains("--bytes")
}
