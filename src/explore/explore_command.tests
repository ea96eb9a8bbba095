// Tests `explore` from its command line to its output.
import json
import server/scenarios { CommandResult }
import ../main { explored, run_tool, shrunk, stressed }
import ../queue/model { End, Model }
import ../queue/schedule
import ../testing/designs { aba, counters_first, early_claim, late_read, mended_aba, two_locks }
import ../testing/exploring { cleared }
import ../testing/samples { recording }

// This is where `shrink` stops, with the model in aba.json.
const shrunk_aba = """
  thread P2: enqueue 256, enqueue 258, enqueue 268, enqueue 269
  thread C1: dequeue, dequeue, dequeue, dequeue
  thread C2: dequeue
  run P2 12
  run C2 2
  run C1 8
  run P2 12
  run C1 8
  run C2 2
  """

const twelve = """
  # 12 operations, 2 preemptions, 47 steps
  thread P1: enqueue 1, enqueue 2, enqueue 3
  thread P2: enqueue 4, enqueue 5, enqueue 6
  thread C1: dequeue, dequeue, dequeue
  thread C2: dequeue, dequeue, dequeue
  """

// The first three lines that `stress` writes for aba.json, which have only the producers.
fn aba_producers() -> Text {
  stressed(aba(2)).stdout.lines()[..3].map(line => "{line}\n").join("")
}

// Reports.

test "explore finds 2 operations where shrink stops at 10" with scenarios {
  text = """
    thread P1: enqueue 99, enqueue 122, enqueue 127, enqueue 129, enqueue 130, enqueue 131, enqueue 134, enqueue 137, enqueue 161
    thread C2: dequeue
    run P1 4
    run C2 3
    run P1 32
    run C2 1
    """
  printed = """
    # Limits: up to 10 operations and any number of preemptions
    # Smallest: 2 operations, 1 preemption

    thread P1: enqueue 99
    thread C2: dequeue
    run P1 3
    run C2 4
    run P1 1

    # step  P1                   C2
    #       enqueue 99
    #    1    load tail: 0
    #    2    load head: 0
    #    3    cas tail 0 to 1
    #       ... preempted
    #  4-7                       dequeue -> garbage (!)
    #    8    write slot 0 = 99
    #       -> ok

    # (!) No sequential order explains C2's dequeue -> garbage, at steps 4-7.
    # In an order that explains the earlier answers, a plain queue holds [99] and answers 99.

    """
  expect explored(counters_first(8), text) == CommandResult { stdout: printed, stderr: cleared(1) }
}

test "explore finds an enqueue that overwrites a slot before its cas fails" with scenarios {
  model = Model { ..two_locks(4), enqueue: End { sync: :cas } }
  text = """
    thread A: enqueue 1
    thread B: enqueue 2
    thread C: dequeue, dequeue
    """
  printed = """
    # Limits: up to 4 operations and any number of preemptions
    # Smallest: 4 operations, 1 preemption

    thread A: enqueue 1
    thread B: enqueue 2
    thread C: dequeue, dequeue
    run A 2
    run B 4
    run A 6
    run C 12

    #  step  A                   B                C
    #        enqueue 1
    #     1    load tail: 0
    #     2    load head: 0
    #        ... preempted
    #   3-6                      enqueue 2 -> ok
    #     7    write slot 0 = 1
    #     8    cas tail 0 fails
    #     9    load tail: 1
    #    10    load head: 0
    #    11    write slot 1 = 1
    #    12    cas tail 1 to 2
    #        -> ok
    # 13-18                                       dequeue -> 1
    # 19-24                                       dequeue -> 1 (!)

    # (!) No sequential order explains C's dequeue -> 1, at steps 19-24.
    # In an order that explains the earlier answers, a plain queue holds [2] and answers 2.

    """
  expect explored(model, text) == CommandResult { stdout: printed, stderr: cleared(3) }
}

test "explore takes fewer operations, even if they need more preemptions" with scenarios {
  printed = """
    # Limits: up to 9 operations and any number of preemptions
    # Smallest: 7 operations, 4 preemptions

    thread P2: enqueue 256, enqueue 258, enqueue 268, enqueue 269
    thread C1: dequeue, dequeue
    thread C2: dequeue
    run P2 14
    run C2 1
    run C1 4
    run P2 6
    run C1 4
    run P2 4
    run C2 1

    #  step  P2                    C1              C2
    #   1-6  enqueue 256 -> ok
    #  7-12  enqueue 258 -> ok
    #        enqueue 268
    #    13    lock
    #    14    load tail: 2
    #        ... preempted
    #                                              dequeue
    #    15                                          load head: 0
    #                                              ... preempted
    # 16-19                        dequeue -> 256
    #                              ... preempted
    #    20    load head: 1
    #    21    write slot 0 = 268
    #    22    store tail = 3
    #    23    unlock
    #        -> ok
    #        enqueue 269
    #    24    lock
    #    25    load tail: 3
    #        ... preempted
    # 26-29                        dequeue -> 258
    #    30    load head: 2
    #    31    write slot 1 = 269
    #    32    store tail = 0
    #    33    unlock
    #        -> ok
    #    34                                          load tail: 0
    #                                              -> empty (!)

    # (!) No sequential order explains C2's dequeue -> empty, at steps 15-34.
    # In an order that explains the earlier answers, a plain queue holds [268, 269] and answers 268.

    """
  expect explored(aba(2), shrunk_aba, "--workers 1")
    == CommandResult { stdout: printed, stderr: cleared(6) }
}

test "explore keeps within a limit on preemptions, and needs no run lines" with scenarios {
  text = """
    thread P: enqueue 1, enqueue 2
    thread Q: enqueue 3, enqueue 4
    thread C: dequeue, dequeue, dequeue, dequeue
    thread D: dequeue
    """
  printed = """
    # Limits: up to 9 operations and up to 2 preemptions
    # Smallest: 9 operations, 2 preemptions

    thread P: enqueue 1, enqueue 2
    thread Q: enqueue 3, enqueue 4
    thread C: dequeue, dequeue, dequeue, dequeue
    thread D: dequeue
    run P 12
    run D 2
    run C 8
    run Q 12
    run C 8
    run D 2

    #  step  P                Q                C              D
    #   1-6  enqueue 1 -> ok
    #  7-12  enqueue 2 -> ok
    #                                                         dequeue
    #    13                                                     load head: 0
    #    14                                                     load tail: 2
    #                                                         ... preempted
    # 15-18                                    dequeue -> 1
    # 19-22                                    dequeue -> 2
    #                                          ... preempted
    # 23-28                   enqueue 3 -> ok
    # 29-34                   enqueue 4 -> ok
    # 35-38                                    dequeue -> 3
    # 39-42                                    dequeue -> 4
    #    43                                                     read slot 0: 3
    #    44                                                     cas head 0 to 1
    #                                                         -> 3 (!)

    # (!) No sequential order explains D's dequeue -> 3, at steps 13-44.
    # In an order that explains the earlier answers, a plain queue holds [] and answers empty.

    """
  expect explored(aba(2), text, "--preemptions 2")
    == CommandResult { stdout: printed, stderr: cleared(8) }
}

test "explore breaks ties by the order in which the file names its threads" with scenarios {
  text = """
    thread Z: dequeue
    thread P: enqueue 1, enqueue 2, enqueue 3, enqueue 4
    thread C: dequeue, dequeue
    thread Q: enqueue 5
    """
  printed = """
    # Limits: up to 8 operations and any number of preemptions
    # Smallest: 7 operations, 3 preemptions

    thread Z: dequeue
    thread P: enqueue 1, enqueue 2, enqueue 3
    thread C: dequeue, dequeue
    thread Q: enqueue 5
    run P 12
    run Z 1
    run C 4
    run P 6
    run C 4
    run Q 6
    run Z 1

    #  step  Z               P                C              Q
    #   1-6                  enqueue 1 -> ok
    #  7-12                  enqueue 2 -> ok
    #                        ... preempted
    #        dequeue
    #    13    load head: 0
    #        ... preempted
    # 14-17                                   dequeue -> 1
    #                                         ... preempted
    # 18-23                  enqueue 3 -> ok
    # 24-27                                   dequeue -> 2
    # 28-33                                                  enqueue 5 -> ok
    #    34    load tail: 0
    #        -> empty (!)

    # (!) No sequential order explains Z's dequeue -> empty, at steps 13-34.
    # In an order that explains the earlier answers, a plain queue holds [3, 5] and answers 3.

    """
  expect explored(aba(2), text, "--workers 7")
    == CommandResult { stdout: printed, stderr: cleared(6) }
}

test "a thread line with no operations fixes that thread's place in explore's ties" with scenarios {
  text = """
    thread Q:
    thread P: enqueue 1
    thread C: dequeue
    thread Q: enqueue 2
    """
  printed = """
    # Limits: up to 3 operations and any number of preemptions
    # Smallest: 2 operations, 1 preemption

    thread Q: enqueue 2
    thread C: dequeue
    run Q 3
    run C 4
    run Q 1

    # step  Q                   C
    #       enqueue 2
    #    1    load tail: 0
    #    2    load head: 0
    #    3    cas tail 0 to 1
    #       ... preempted
    #  4-7                      dequeue -> garbage (!)
    #    8    write slot 0 = 2
    #       -> ok

    # (!) No sequential order explains C's dequeue -> garbage, at steps 4-7.
    # In an order that explains the earlier answers, a plain queue holds [2] and answers 2.

    """
  expect explored(early_claim(8), text) == CommandResult { stdout: printed, stderr: cleared(1) }
}

test "explore passes over equal values that hide a failure, and doesn't warn of an early stop"
    with scenarios {
  text = """
    thread P: enqueue 7, enqueue 7
    thread C: dequeue, dequeue
    thread P: enqueue 7, enqueue 8, enqueue 9
    run P 2
    """
  printed = """
    # Limits: up to 4 operations and any number of preemptions
    # Smallest: 4 operations, 2 preemptions

    thread P: enqueue 7, enqueue 7, enqueue 8
    thread C: dequeue
    run P 14
    run C 3
    run P 4
    run C 1

    # step  P                   C
    #  1-6  enqueue 7 -> ok
    # 7-12  enqueue 7 -> ok
    #       enqueue 8
    #   13    lock
    #   14    load tail: 2
    #       ... preempted
    #                           dequeue
    #   15                        load head: 0
    #   16                        load tail: 2
    #   17                        cas head 0 to 1
    #                           ... preempted
    #   18    load head: 1
    #   19    write slot 0 = 8
    #   20    store tail = 3
    #   21    unlock
    #       -> ok
    #   22                        read slot 0: 8
    #                           -> 8 (!)

    # (!) No sequential order explains C's dequeue -> 8, at steps 15-22.
    # In an order that explains the earlier answers, a plain queue holds [7, 7] and answers 7.

    """
  expect explored(late_read(2), text, "--operations 4")
    == CommandResult { stdout: printed, stderr: cleared(3) }
}

test "explore's report can be passed to either command" with scenarios {
  recorded = stressed(early_claim(8)).stdout
  first = explored(early_claim(8), recorded).stdout
  expect first.starts_with("# Limits: up to 1,000 operations and any number of preemptions\n")

  again = each(shrunk(early_claim(8), first), explored(early_claim(8), first))
  expect again.exit_code == 0 and not again.stderr.contains("warn")
  expect again.stdout.cut_text("\n\n").1 == first.cut_text("\n\n").1
}

// When nothing fails.

test "a mended model is tried on the old failure, whose run lines no longer fit" with scenarios {
  expect explored(mended_aba(2), shrunk_aba, "--operations 20") == CommandResult {
    exit_code: 1,
    stderr: cleared(9)
      + "qshrink: nothing fails with up to 9 operations and any number of preemptions\n",
  }
}

test "explore says when nothing fails within the limits" with scenarios {
  var text = ""
  for value in 1..=40 {
    text.add("thread P1: enqueue {value}\nthread P2: enqueue {value + 40}\n")
    text.add("thread C1: dequeue\nthread C2: dequeue\n")
  }

  (options, count, limits) = each(
    ("--operations 6 --preemptions 3", 6, "6 operations and up to 3 preemptions"),
    ("--operations 1 --preemptions 1", 1, "1 operation and up to 1 preemption"),
    ("--operations 7 --preemptions 0", 7, "7 operations and up to 0 preemptions"),
    (
      "--operations 2 --preemptions 9223372036854775807",
      2,
      "2 operations and up to 9,223,372,036,854,775,807 preemptions",
    ),
  )
  expect explored(aba(2), text, options) == CommandResult {
    exit_code: 1,
    stderr: "{cleared(count)}qshrink: nothing fails with up to {limits}\n",
  }
}

// Recordings that are cut short.

test "explore refuses a recording with fewer operations than its first line gives" with scenarios {
  (model, text, options, counts) = each(
    (aba(2), aba_producers(), "--operations 7", "500 of the 1,000"),
    (early_claim(8), copy twelve.trim_suffix(", dequeue"), "--bytes", "11 of the 12"),
    (
      early_claim(8),
      "\u{feff}# 3 operations, 1 preemption, 12 steps  \r\n"
        + "thread P: enqueue 1\r\nthread C: dequeue\r\n",
      "",
      "2 of the 3",
    ),
  )
  expect explored(model, text, options) == CommandResult {
    exit_code: 2,
    stderr: "qshrink: s.txt has {counts} operations that its first line gives\n",
  }
}

test "wherever a recording is cut, explore answers for all of its operations or refuses it" (
  seed: Int,
  mixed: Bool,
) with scenarios {
  set_time_limit(120s)

  workload = "--producers 1 --consumers 1 --mixed {Int(mixed)} --operations 2"
  whole = stressed(early_claim(8), "{workload} --seed {seed}").stdout
  count = schedule.parse(whole).operations.size
  for end in 0..whole.size {
    result = explored(early_claim(8), whole[..end], "--workers 1")
    if (schedule.parse(whole[..end]).operations.size catch _ { 0 }) == count {
      expect result.stdout.starts_with("# Limits: up to {count} operations and any number")
    } else {
      expect (result.exit_code, result.stdout) == (2, "")
      expect not result.stderr.contains("cleared")
    }
  }
}

test "without the line that stress writes first, part of a recording can be explored"
    with scenarios {
  part = aba_producers().cut('\n').1 else panic("there are three lines")
  expect explored(aba(2), part, "--operations 7") == CommandResult {
    exit_code: 1,
    stderr: cleared(7)
      + "qshrink: nothing fails with up to 7 operations and any number of preemptions\n",
  }
}

test "a recording with all its operations needs no run lines, and may have more" with scenarios {
  (more, count) = each(("", 12), ("\nthread C2: dequeue", 13))
  result = explored(early_claim(8), twelve + more)
  expect (result.exit_code, result.stderr) == (0, cleared(1))
  expect result.stdout.starts_with("""
    # Limits: up to {count} operations and any number of preemptions
    # Smallest: 2 operations, 1 preemption

    thread P1: enqueue 1
    thread C1: dequeue
    run P1 3
    run C1 4
    run P1 1
    """)
}

test "the count in a report's first line isn't that of its file" with scenarios {
  report = shrunk(early_claim(8), recording, "--workers 1").stdout
  expect report.starts_with("# Recorded: 5 operations")

  result = explored(early_claim(8), report)
  expect (result.exit_code, result.stderr) == (0, cleared(1))
  expect result.stdout.cut_text("\n\n").1 == report.cut_text("\n\n").1
}

// Other refusals.

test "explore refuses a file as shrink does" with scenarios {
  (text, message) = each(
    ("# nothing was recorded\nthread A:\n", "s.txt has no operations"),
    ("thread A:\nrun A 1", "s.txt has no operations"),
    ("# 2 operations, 1 preemption, 8 steps\n", "s.txt has no operations"),
    (
      "# 2 operations, 1 preemption, 8 steps\nthread A: dequeue, deq",
      "s.txt: line 2: expected `enqueue INTEGER` or `dequeue`",
    ),
    ("\nthread A: push 1", "s.txt: line 2: expected `enqueue INTEGER` or `dequeue`"),
    ("thread A: dequeue\nrun A 0", "s.txt: line 2: the number of steps must be at least 1"),
    ("thread A: dequeue\nrun B 1", "s.txt: line 2: no earlier line gives this thread's operations"),
  )
  expect explored(aba(2), text) == CommandResult { exit_code: 2, stderr: "qshrink: {message}\n" }
}

test "explore refuses a bad option or model" with scenarios {
  result = each(
    explored(aba(2), recording, "--operations 0"),
    explored(aba(2), recording, "--preemptions -1"),
    explored(aba(2), recording, "--workers 0"),
    explored(aba(2), recording, "--workers 257"),
    run_tool("explore m.json s.txt", [("m.json", json.encode(aba(2))[1..]), ("s.txt", recording)]),
  )
  expect (result.exit_code, result.stdout) == (2, "") and not result.stderr.contains("cleared")
}
