// These tests run the real main on a simulated machine.
import json
import random
import server/scenarios { CommandResult, run_command }
import ./checkers/fast_checker
import ./checkers/proved_checker
import ./queue/model { End }
import ./queue/schedule { Burst, Schedule }
import ./queue/simulator { Simulator }
import ./testing/designs {
  aba, counters_first, early_claim, late_read, mended_aba, overflowing, two_locks, unguarded,
}
import ./testing/exploring { cleared, cramped }
import ./testing/samples

// Runs the command line on a new machine that has just these files.
fn run_tool(arguments: Str, files: [(Str, [u8])]) -> CommandResult {
  var result = CommandResult {}
  scenarios.run(main, autostart: false, files: files, () => { result = run_command(arguments) })
  result
}

fn stressed(model: Model, options: Str = "") -> CommandResult {
  run_tool("stress m.json {options}", [("m.json", json.encode(model))])
}

fn shrunk(model: Model, text: Str, options: Str = "", path: Str = "s.txt") -> CommandResult {
  run_tool("shrink m.json '{path}' {options}", [("m.json", json.encode(model)), (path, text)])
}

fn explored(model: Model, text: Str, options: Str = "") -> CommandResult {
  run_tool("explore m.json s.txt {options}", [("m.json", json.encode(model)), ("s.txt", text)])
}

test "stress prints a schedule that fails, and the same one for the same seed" with scenarios {
  options = "--operations 10 --producers 1 --mixed 1"
  printed = stressed(early_claim(8), options).stdout
  run = samples.replay_text(early_claim(8), printed)
  expect run.threads == ["P1", "C1", "C2", "M1"] and run.operations.size == 40
  expect fast_checker.check(8, run.history, :quick) == :violated
  expect stressed(early_claim(8), options) == CommandResult { stdout: printed }
  expect stressed(early_claim(8), "{options} --seed 2").stdout != printed
}

test "stress prints the run's size, then its threads, and then its steps" with scenarios {
  printed = """
    # 6 operations, 1 preemption, 24 steps
    thread P1: enqueue 1, enqueue 2
    thread C1: dequeue, dequeue
    thread M1: dequeue, enqueue 3
    run P1 3
    run M1 8
    run P1 5
    run C1 8

    """
  options = "--producers 1 --consumers 1 --mixed 1 --operations 2 --seed 3"
  expect stressed(early_claim(8), options) == CommandResult { stdout: printed }
}

test "stress says when it finds nothing" with scenarios {
  options = each("--operations 10", "--operations 0", "--producers 0 --consumers 0")
  expect stressed(two_locks(8), "--runs 20 {options}")
    == CommandResult { exit_code: 1, stderr: "qshrink: no failure in 20 runs\n" }
}

test "a missing or invalid model is refused" with scenarios {
  expect run_tool("stress x", [])
    == CommandResult { exit_code: 2, stderr: "qshrink: \"x\": no such file or folder\n" }

  no_room = `{"capacity": 0, "enqueue": {"sync": "cas"}, "dequeue": {"sync": "cas"}}`
  expect run_tool("stress m.json", [("m.json", no_room)])
    == CommandResult { exit_code: 2, stderr: "qshrink: m.json: \"capacity\": must be at least 1\n" }
}

test "a model whose counters wrap in the middle of a lap is refused" with scenarios {
  source = `{"capacity": 4, "counters_wrap_at": 6, "enqueue": {"sync": "lock"}, "dequeue": {"sync": "cas"}}`
  expect run_tool("stress m.json", [("m.json", source)]) == CommandResult {
    exit_code: 2,
    stderr: "qshrink: m.json: counters_wrap_at must be a multiple of capacity, and larger than it\n",
  }
}

const recording = """
  thread isr: enqueue 7, enqueue 8
  thread main: dequeue, dequeue, dequeue
  run isr 7
  run main 8
  run isr 1
  """

const early_claim_report = """
  # Recorded: 5 operations, 2 preemptions
  # Smallest: 2 operations, 1 preemption
  # Candidates tried: 20

  thread isr: enqueue 8
  thread main: dequeue
  run isr 3
  run main 4
  run isr 1

  # step  isr                 main
  #       enqueue 8
  #    1    load tail: 0
  #    2    load head: 0
  #    3    cas tail 0 to 1
  #       ... preempted
  #  4-7                      dequeue -> garbage (!)
  #    8    write slot 0 = 8
  #       -> ok

  # (!) No sequential order explains main's dequeue -> garbage, at steps 4-7.
  # In an order that explains the earlier answers, a plain queue holds [8] and answers 8.

  """

test "shrink reports the schedule, its history, the culprit and the count" with scenarios {
  expect shrunk(early_claim(8), recording, "--workers 1") == CommandResult {
    stdout: early_claim_report,
    stderr: "warn: s.txt stops early, after 16 steps, with 1 operation unfinished\n"
      + "info: improved operations=2 preemptions=1\n",
  }
}

test "shrink blames an enqueue that succeeds when the queue is full" with scenarios {
  text = """
    thread A: enqueue 1
    thread B: enqueue 2
    thread C: dequeue
    run A 2
    run B 4
    run A 2
    run C 4
    """
  printed = """
    # Recorded: 3 operations, 1 preemption
    # Smallest: 2 operations, 1 preemption
    # Candidates tried: 17

    thread A: enqueue 1
    thread B: enqueue 2
    run A 2
    run B 4
    run A 2

    # step  A                   B
    #       enqueue 1
    #    1    load tail: 0
    #    2    load head: 0
    #       ... preempted
    #  3-6                      enqueue 2 -> ok
    #    7    write slot 0 = 1
    #    8    store tail = 1
    #       -> ok (!)

    # (!) No sequential order explains A's enqueue 1 -> ok, at steps 1-8.
    # In an order that explains the earlier answers, a plain queue holds [2] and answers full.

    """
  expect shrunk(unguarded(1), text, "--workers 1")
    == CommandResult { stdout: printed, stderr: "info: improved operations=2 preemptions=1\n" }
}

test "a report is a schedule that fails, and shrinks no further" with scenarios {
  recorded = stressed(early_claim(8), "--operations 10").stdout
  first = shrunk(early_claim(8), recorded, each("", "--workers 3"))
  second = shrunk(early_claim(8), first.stdout)
  expect (first.exit_code, second.exit_code, second.stderr) == (0, 0, "")
  expect second.stdout.cut_text("\n\n").1 == first.stdout.cut_text("\n\n").1
}

test "a schedule that can't be shrunk is refused, with the reason" with scenarios {
  (text, exit_code, message) = each(
    (
      "thread A: enqueue 1, dequeue\nrun A 12",
      1,
      "the history is linearizable, so there's nothing to shrink",
    ),
    ("", 2, "s.txt has no operations"),
    ("# nothing was recorded\nthread A:\n", 2, "s.txt has no operations"),
    (
      "thread A: enqueue 1, dequeue",
      2,
      "s.txt stops early, after 0 steps, with 2 operations unfinished",
    ),
    (
      "thread A: enqueue 1\nrun A 5",  // It has its answer, but still holds the lock.
      2,
      "s.txt stops early, after 5 steps, with 1 operation unfinished",
    ),
    (
      "thread A: dequeue\nrun A 4\n".repeat(250) + "thread B: dequeue\n".repeat(1001),
      2,
      "s.txt stops early, after 1,000 steps, with 1,001 operations unfinished",
    ),
    (
      "thread A:\nrun A 1",
      2,
      "s.txt doesn't fit the model: at step 1, A has finished its operations",
    ),
    (
      "thread A: enqueue 1\nthread B: enqueue 2\nrun A 5\nrun B 1\n",
      2,
      "s.txt doesn't fit the model: at step 6, B is waiting for a lock",
    ),
    ("\nthread A: push 1", 2, "s.txt: line 2: expected `enqueue INTEGER` or `dequeue`"),
    (
      recording.replace("run main 8", "run main 80"),
      2,
      "s.txt doesn't fit the model: at step 22, main has finished its operations",
    ),
  )
  expect shrunk(two_locks(8), text) == CommandResult { exit_code, stderr: "qshrink: {message}\n" }
}

const two_pairs = "thread P: enqueue 1, enqueue 2\nthread C: dequeue, dequeue\n"

test "a recording that stops before any fault is refused, and isn't called linearizable"
    with scenarios {
  (runs, exit_code, message) = each(
    ("", 2, "s.txt stops early, after 0 steps, with 4 operations unfinished"),
    ("run P 1\n", 2, "s.txt stops early, after 1 step, with 4 operations unfinished"),
    ("run P 4\nrun C 4\n", 2, "s.txt stops early, after 8 steps, with 2 operations unfinished"),
    (
      "run P 4\nrun C 4\nrun P 4\nrun C 3\n",
      2,
      "s.txt stops early, after 15 steps, with 1 operation unfinished",
    ),
    (
      "run P 4\nrun C 4\nrun P 4\nrun C 4\n",
      1,
      "the history is linearizable, so there's nothing to shrink",
    ),
  )
  expect shrunk(early_claim(8), two_pairs + runs, "--workers 1")
    == CommandResult { exit_code, stderr: "qshrink: {message}\n" }
}

const two_pairs_report = """
  # Recorded: 4 operations, 3 preemptions
  # Smallest: 2 operations, 1 preemption
  # Candidates tried: 19

  thread P: enqueue 2
  thread C: dequeue
  run P 3
  run C 4
  run P 1

  # step  P                   C
  #       enqueue 2
  #    1    load tail: 0
  #    2    load head: 0
  #    3    cas tail 0 to 1
  #       ... preempted
  #  4-7                      dequeue -> garbage (!)
  #    8    write slot 0 = 2
  #       -> ok

  # (!) No sequential order explains C's dequeue -> garbage, at steps 4-7.
  # In an order that explains the earlier answers, a plain queue holds [2] and answers 2.

  """

test "a recording that stops at the fault is shrunk, with a warning" with scenarios {
  (last_run, warning) = each(
    ("", "warn: ./my s.txt stops early, after 15 steps, with 1 operation unfinished\n"),
    ("run P 1\n", ""),
  )
  text = "{two_pairs}run P 4\nrun C 4\nrun P 3\nrun C 4\n{last_run}"
  expect shrunk(early_claim(8), text, "--workers 1", path: "./my s.txt") == CommandResult {
    stdout: two_pairs_report,
    stderr: "{warning}info: improved operations=2 preemptions=1\n",
  }
}

// Each cut is compared with the file that also gives the steps that `shrink` would make up.
test "wherever a recording is cut, no answer silently rests on steps that it didn't give" (
  seed: u64,
  enqueue: End,
  dequeue: End,
) with scenarios {
  set_time_limit(120s)

  var rng = random.new(seed)
  drawn = Model { capacity: 2, enqueue, dequeue }
  run = samples.random_run(edit rng, drawn, 1 + rng.below(6))

  var simulator = Simulator(drawn, run.threads.size, run.operations)
  var cut = Schedule { threads: run.threads, operations: run.operations }
  for given, step in run.steps {
    unfinished = run.operations.size - simulator.history.size
    words = "s.txt stops early, after {given.with_noun("step", "steps")}, "
      + "with {unfinished.with_noun("operation", "operations")} unfinished\n"

    finished = samples.replay_text(drawn, cut.to_text())
    whole = shrunk(drawn, finished.schedule().to_text(), "--workers 1")
    expect not whole.stderr.contains("stops early")

    if proved_checker.find_violation(drawn.capacity, [], finished.history) is none {
      expect whole.exit_code == 1
      expect shrunk(drawn, cut.to_text(), "--workers 1")
        == CommandResult { exit_code: 2, stderr: "qshrink: {words}" }
    } else {
      expect shrunk(drawn, cut.to_text(), "--workers 1")
        == CommandResult { stdout: whole.stdout, stderr: "warn: {words}{whole.stderr}" }
    }

    simulator.step(step.thread)
    cut.bursts.push(Burst { thread: step.thread, steps: 1 })
  }
}

test "shrink refuses a number of workers that's out of range" with scenarios {
  expect shrunk(early_claim(8), recording, "--workers {each(0, 257)}").exit_code == 2
}

// D stalls until the head has wrapped around, and then gets a value that C has already had. C is
// switched out in the middle of a dequeue in each lap, which costs no more than between two.
test "a result in which operations overlap in every lap is reported" with scenarios {
  var text = "thread D: dequeue\n"
  for value in 1..=64 { text.add("thread P: enqueue {value}\nthread C: dequeue\n") }
  text.add("run P 12\nrun D 3\nrun C 9\n" + "run P 12\nrun C 8\n".repeat(30))
  text.add("run P 12\nrun C 7\nrun D 1\n")

  result = shrunk(Model { ..aba(2), counters_wrap_at: 64 }, text, "--workers 1")
  expect result.exit_code == 0
  expect result.stdout.contains("# Smallest: 129 operations, 63 preemptions\n")
  expect result.stdout.contains("No sequential order explains D's dequeue -> 1,")
}

// This is where `shrink` stops, with the model in aba.json.
const shrunk_aba = """
  thread P2: enqueue 256, enqueue 258, enqueue 268, enqueue 269
  thread C1: dequeue, dequeue, dequeue, dequeue
  thread C2: dequeue
  run P2 12
  run C2 2
  run C1 8
  run P2 12
  run C1 8
  run C2 2
  """

test "explore finds 2 operations where shrink stops at 10" with scenarios {
  text = """
    thread P1: enqueue 99, enqueue 122, enqueue 127, enqueue 129, enqueue 130, enqueue 131, enqueue 134, enqueue 137, enqueue 161
    thread C2: dequeue
    run P1 4
    run C2 3
    run P1 32
    run C2 1
    """
  printed = """
    # Limits: up to 10 operations and any number of preemptions
    # Smallest: 2 operations, 1 preemption

    thread P1: enqueue 99
    thread C2: dequeue
    run P1 3
    run C2 4
    run P1 1

    # step  P1                   C2
    #       enqueue 99
    #    1    load tail: 0
    #    2    load head: 0
    #    3    cas tail 0 to 1
    #       ... preempted
    #  4-7                       dequeue -> garbage (!)
    #    8    write slot 0 = 99
    #       -> ok

    # (!) No sequential order explains C2's dequeue -> garbage, at steps 4-7.
    # In an order that explains the earlier answers, a plain queue holds [99] and answers 99.

    """
  expect explored(counters_first(8), text) == CommandResult { stdout: printed, stderr: cleared(1) }
}

test "explore finds an enqueue that overwrites a slot before its cas fails" with scenarios {
  model = Model { ..two_locks(4), enqueue: End { sync: :cas } }
  text = """
    thread A: enqueue 1
    thread B: enqueue 2
    thread C: dequeue, dequeue
    """
  printed = """
    # Limits: up to 4 operations and any number of preemptions
    # Smallest: 4 operations, 1 preemption

    thread A: enqueue 1
    thread B: enqueue 2
    thread C: dequeue, dequeue
    run A 2
    run B 4
    run A 6
    run C 12

    #  step  A                   B                C
    #        enqueue 1
    #     1    load tail: 0
    #     2    load head: 0
    #        ... preempted
    #   3-6                      enqueue 2 -> ok
    #     7    write slot 0 = 1
    #     8    cas tail 0 fails
    #     9    load tail: 1
    #    10    load head: 0
    #    11    write slot 1 = 1
    #    12    cas tail 1 to 2
    #        -> ok
    # 13-18                                       dequeue -> 1
    # 19-24                                       dequeue -> 1 (!)

    # (!) No sequential order explains C's dequeue -> 1, at steps 19-24.
    # In an order that explains the earlier answers, a plain queue holds [2] and answers 2.

    """
  expect explored(model, text) == CommandResult { stdout: printed, stderr: cleared(3) }
}

test "explore takes fewer operations, even if they need more preemptions" with scenarios {
  printed = """
    # Limits: up to 9 operations and any number of preemptions
    # Smallest: 7 operations, 4 preemptions

    thread P2: enqueue 256, enqueue 258, enqueue 268, enqueue 269
    thread C1: dequeue, dequeue
    thread C2: dequeue
    run P2 14
    run C2 1
    run C1 4
    run P2 6
    run C1 4
    run P2 4
    run C2 1

    #  step  P2                    C1              C2
    #   1-6  enqueue 256 -> ok
    #  7-12  enqueue 258 -> ok
    #        enqueue 268
    #    13    lock
    #    14    load tail: 2
    #        ... preempted
    #                                              dequeue
    #    15                                          load head: 0
    #                                              ... preempted
    # 16-19                        dequeue -> 256
    #                              ... preempted
    #    20    load head: 1
    #    21    write slot 0 = 268
    #    22    store tail = 3
    #    23    unlock
    #        -> ok
    #        enqueue 269
    #    24    lock
    #    25    load tail: 3
    #        ... preempted
    # 26-29                        dequeue -> 258
    #    30    load head: 2
    #    31    write slot 1 = 269
    #    32    store tail = 0
    #    33    unlock
    #        -> ok
    #    34                                          load tail: 0
    #                                              -> empty (!)

    # (!) No sequential order explains C2's dequeue -> empty, at steps 15-34.
    # In an order that explains the earlier answers, a plain queue holds [268, 269] and answers 268.

    """
  expect explored(aba(2), shrunk_aba, "--workers 1")
    == CommandResult { stdout: printed, stderr: cleared(6) }
}

test "explore keeps within a limit on preemptions, and needs no run lines" with scenarios {
  text = """
    thread P: enqueue 1, enqueue 2
    thread Q: enqueue 3, enqueue 4
    thread C: dequeue, dequeue, dequeue, dequeue
    thread D: dequeue
    """
  printed = """
    # Limits: up to 9 operations and up to 2 preemptions
    # Smallest: 9 operations, 2 preemptions

    thread P: enqueue 1, enqueue 2
    thread Q: enqueue 3, enqueue 4
    thread C: dequeue, dequeue, dequeue, dequeue
    thread D: dequeue
    run P 12
    run D 2
    run C 8
    run Q 12
    run C 8
    run D 2

    #  step  P                Q                C              D
    #   1-6  enqueue 1 -> ok
    #  7-12  enqueue 2 -> ok
    #                                                         dequeue
    #    13                                                     load head: 0
    #    14                                                     load tail: 2
    #                                                         ... preempted
    # 15-18                                    dequeue -> 1
    # 19-22                                    dequeue -> 2
    #                                          ... preempted
    # 23-28                   enqueue 3 -> ok
    # 29-34                   enqueue 4 -> ok
    # 35-38                                    dequeue -> 3
    # 39-42                                    dequeue -> 4
    #    43                                                     read slot 0: 3
    #    44                                                     cas head 0 to 1
    #                                                         -> 3 (!)

    # (!) No sequential order explains D's dequeue -> 3, at steps 13-44.
    # In an order that explains the earlier answers, a plain queue holds [] and answers empty.

    """
  expect explored(aba(2), text, "--preemptions 2")
    == CommandResult { stdout: printed, stderr: cleared(8) }
}

test "explore breaks ties by the order in which the file names its threads" with scenarios {
  text = """
    thread Z: dequeue
    thread P: enqueue 1, enqueue 2, enqueue 3, enqueue 4
    thread C: dequeue, dequeue
    thread Q: enqueue 5
    """
  printed = """
    # Limits: up to 8 operations and any number of preemptions
    # Smallest: 7 operations, 3 preemptions

    thread Z: dequeue
    thread P: enqueue 1, enqueue 2, enqueue 3
    thread C: dequeue, dequeue
    thread Q: enqueue 5
    run P 12
    run Z 1
    run C 4
    run P 6
    run C 4
    run Q 6
    run Z 1

    #  step  Z               P                C              Q
    #   1-6                  enqueue 1 -> ok
    #  7-12                  enqueue 2 -> ok
    #                        ... preempted
    #        dequeue
    #    13    load head: 0
    #        ... preempted
    # 14-17                                   dequeue -> 1
    #                                         ... preempted
    # 18-23                  enqueue 3 -> ok
    # 24-27                                   dequeue -> 2
    # 28-33                                                  enqueue 5 -> ok
    #    34    load tail: 0
    #        -> empty (!)

    # (!) No sequential order explains Z's dequeue -> empty, at steps 13-34.
    # In an order that explains the earlier answers, a plain queue holds [3, 5] and answers 3.

    """
  expect explored(aba(2), text, "--workers 7")
    == CommandResult { stdout: printed, stderr: cleared(6) }
}

test "a thread line with no operations fixes that thread's place in explore's ties" with scenarios {
  text = """
    thread Q:
    thread P: enqueue 1
    thread C: dequeue
    thread Q: enqueue 2
    """
  printed = """
    # Limits: up to 3 operations and any number of preemptions
    # Smallest: 2 operations, 1 preemption

    thread Q: enqueue 2
    thread C: dequeue
    run Q 3
    run C 4
    run Q 1

    # step  Q                   C
    #       enqueue 2
    #    1    load tail: 0
    #    2    load head: 0
    #    3    cas tail 0 to 1
    #       ... preempted
    #  4-7                      dequeue -> garbage (!)
    #    8    write slot 0 = 2
    #       -> ok

    # (!) No sequential order explains C's dequeue -> garbage, at steps 4-7.
    # In an order that explains the earlier answers, a plain queue holds [2] and answers 2.

    """
  expect explored(early_claim(8), text) == CommandResult { stdout: printed, stderr: cleared(1) }
}

test "explore passes over equal values that hide a failure, and doesn't warn of an early stop"
    with scenarios {
  text = """
    thread P: enqueue 7, enqueue 7
    thread C: dequeue, dequeue
    thread P: enqueue 7, enqueue 8, enqueue 9
    run P 2
    """
  printed = """
    # Limits: up to 4 operations and any number of preemptions
    # Smallest: 4 operations, 2 preemptions

    thread P: enqueue 7, enqueue 7, enqueue 8
    thread C: dequeue
    run P 14
    run C 3
    run P 4
    run C 1

    # step  P                   C
    #  1-6  enqueue 7 -> ok
    # 7-12  enqueue 7 -> ok
    #       enqueue 8
    #   13    lock
    #   14    load tail: 2
    #       ... preempted
    #                           dequeue
    #   15                        load head: 0
    #   16                        load tail: 2
    #   17                        cas head 0 to 1
    #                           ... preempted
    #   18    load head: 1
    #   19    write slot 0 = 8
    #   20    store tail = 3
    #   21    unlock
    #       -> ok
    #   22                        read slot 0: 8
    #                           -> 8 (!)

    # (!) No sequential order explains C's dequeue -> 8, at steps 15-22.
    # In an order that explains the earlier answers, a plain queue holds [7, 7] and answers 7.

    """
  expect explored(late_read(2), text, "--operations 4")
    == CommandResult { stdout: printed, stderr: cleared(3) }
}

test "a mended model is tried on the old failure, whose run lines no longer fit" with scenarios {
  expect explored(mended_aba(2), shrunk_aba, "--operations 20") == CommandResult {
    exit_code: 1,
    stderr: cleared(9)
      + "qshrink: nothing fails with up to 9 operations and any number of preemptions\n",
  }
}

test "explore says when nothing fails within the limits" with scenarios {
  var text = ""
  for value in 1..=40 {
    text.add("thread P1: enqueue {value}\nthread P2: enqueue {value + 40}\n")
    text.add("thread C1: dequeue\nthread C2: dequeue\n")
  }

  (options, count, limits) = each(
    ("--operations 6 --preemptions 3", 6, "6 operations and up to 3 preemptions"),
    ("--operations 1 --preemptions 1", 1, "1 operation and up to 1 preemption"),
    ("--operations 7 --preemptions 0", 7, "7 operations and up to 0 preemptions"),
    (
      "--operations 2 --preemptions 9223372036854775807",
      2,
      "2 operations and up to 9,223,372,036,854,775,807 preemptions",
    ),
  )
  expect explored(aba(2), text, options) == CommandResult {
    exit_code: 1,
    stderr: "{cleared(count)}qshrink: nothing fails with up to {limits}\n",
  }
}

test "explore's report can be passed to either command" with scenarios {
  recorded = stressed(early_claim(8)).stdout
  first = explored(early_claim(8), recorded).stdout
  expect first.starts_with("# Limits: up to 1,000 operations and any number of preemptions\n")

  again = each(shrunk(early_claim(8), first), explored(early_claim(8), first))
  expect again.exit_code == 0 and not again.stderr.contains("warn")
  expect again.stdout.cut_text("\n\n").1 == first.cut_text("\n\n").1
}

test "explore refuses a file as shrink does" with scenarios {
  (text, message) = each(
    ("# nothing was recorded\nthread A:\n", "s.txt has no operations"),
    ("thread A:\nrun A 1", "s.txt has no operations"),
    ("# 2 operations, 1 preemption, 8 steps\n", "s.txt has no operations"),
    (
      "# 2 operations, 1 preemption, 8 steps\nthread A: dequeue, deq",
      "s.txt: line 2: expected `enqueue INTEGER` or `dequeue`",
    ),
    ("\nthread A: push 1", "s.txt: line 2: expected `enqueue INTEGER` or `dequeue`"),
    ("thread A: dequeue\nrun A 0", "s.txt: line 2: the number of steps must be at least 1"),
    ("thread A: dequeue\nrun B 1", "s.txt: line 2: no earlier line gives this thread's operations"),
  )
  expect explored(aba(2), text) == CommandResult { exit_code: 2, stderr: "qshrink: {message}\n" }
}

// The first three lines that `stress` writes for aba.json, which have only the producers.
fn aba_producers() -> Text {
  stressed(aba(2)).stdout.lines()[..3].map(line => "{line}\n").join("")
}

const twelve = """
  # 12 operations, 2 preemptions, 47 steps
  thread P1: enqueue 1, enqueue 2, enqueue 3
  thread P2: enqueue 4, enqueue 5, enqueue 6
  thread C1: dequeue, dequeue, dequeue
  thread C2: dequeue, dequeue, dequeue
  """

test "explore refuses a recording with fewer operations than its first line gives" with scenarios {
  (model, text, options, counts) = each(
    (aba(2), aba_producers(), "--operations 7", "500 of the 1,000"),
    (early_claim(8), copy twelve.trim_suffix(", dequeue"), "--bytes", "11 of the 12"),
    (
      early_claim(8),
      "\u{feff}# 3 operations, 1 preemption, 12 steps  \r\n"
        + "thread P: enqueue 1\r\nthread C: dequeue\r\n",
      "",
      "2 of the 3",
    ),
  )
  expect explored(model, text, options) == CommandResult {
    exit_code: 2,
    stderr: "qshrink: s.txt has {counts} operations that its first line gives\n",
  }
}

test "wherever a recording is cut, explore answers for all of its operations or refuses it" (
  seed: Int,
  mixed: Bool,
) with scenarios {
  set_time_limit(120s)

  workload = "--producers 1 --consumers 1 --mixed {Int(mixed)} --operations 2"
  whole = stressed(early_claim(8), "{workload} --seed {seed}").stdout
  count = schedule.parse(whole).operations.size
  for end in 0..whole.size {
    result = explored(early_claim(8), whole[..end], "--workers 1")
    if (schedule.parse(whole[..end]).operations.size catch _ { 0 }) == count {
      expect result.stdout.starts_with("# Limits: up to {count} operations and any number")
    } else {
      expect (result.exit_code, result.stdout) == (2, "")
      expect not result.stderr.contains("cleared")
    }
  }
}

test "without the line that stress writes first, part of a recording can be explored"
    with scenarios {
  part = aba_producers().cut('\n').1 else panic("there are three lines")
  expect explored(aba(2), part, "--operations 7") == CommandResult {
    exit_code: 1,
    stderr: cleared(7)
      + "qshrink: nothing fails with up to 7 operations and any number of preemptions\n",
  }
}

test "a recording with all its operations needs no run lines, and may have more" with scenarios {
  (more, count) = each(("", 12), ("\nthread C2: dequeue", 13))
  result = explored(early_claim(8), twelve + more)
  expect (result.exit_code, result.stderr) == (0, cleared(1))
  expect result.stdout.starts_with("""
    # Limits: up to {count} operations and any number of preemptions
    # Smallest: 2 operations, 1 preemption

    thread P1: enqueue 1
    thread C1: dequeue
    run P1 3
    run C1 4
    run P1 1
    """)
}

test "the count in a report's first line isn't that of its file" with scenarios {
  result = explored(early_claim(8), early_claim_report)
  expect (result.exit_code, result.stderr) == (0, cleared(1))
  expect result.stdout.cut_text("\n\n").1 == early_claim_report.cut_text("\n\n").1
}

test "explore refuses a bad option or model" with scenarios {
  result = each(
    explored(aba(2), recording, "--operations 0"),
    explored(aba(2), recording, "--preemptions -1"),
    explored(aba(2), recording, "--workers 0"),
    explored(aba(2), recording, "--workers 257"),
    run_tool("explore m.json s.txt", [("m.json", json.encode(aba(2))[1..]), ("s.txt", recording)]),
  )
  expect (result.exit_code, result.stdout) == (2, "") and not result.stderr.contains("cleared")
}

test "a candidate that explore can't decide gives no report" {
  options = ExploreOptions { operations: none, preemptions: none, workers: 2 }
  expect run_explore(two_locks(2), schedule.parse(two_pairs), options, cramped) fails :undecided(_)
}

test "shrink writes low bytes with --bytes, and only then" with scenarios {
  text = """
    thread P2: enqueue 434, enqueue 435
    thread C1: dequeue
    run P2 3
    run C1 4
    run P2 5
    """
  printed = """
    # Recorded: 3 operations, 1 preemption
    # Smallest: 2 operations, 1 preemption
    # Candidates tried: 17

    thread P2: enqueue 178
    thread C1: dequeue
    run P2 3
    run C1 4
    run P2 1

    # step  P2                    C1
    #       enqueue 178
    #    1    load tail: 0
    #    2    load head: 0
    #    3    cas tail 0 to 1
    #       ... preempted
    #  4-7                        dequeue -> garbage (!)
    #    8    write slot 0 = 178
    #       -> ok

    # (!) No sequential order explains C1's dequeue -> garbage, at steps 4-7.
    # In an order that explains the earlier answers, a plain queue holds [178] and answers 178.

    """
  stderr = "info: improved operations=2 preemptions=1\n"
  expect shrunk(early_claim(8), text, "--workers 1 --bytes")
    == CommandResult { stdout: printed, stderr }
  expect shrunk(early_claim(8), text, "--workers 1")
    == CommandResult { stdout: printed.replace("178", "434"), stderr }
}

test "--bytes leaves shrink's warning and log alone" with scenarios {
  text = """
    thread A: enqueue 1000, enqueue 1000
    thread B: dequeue
    thread C: dequeue, dequeue
    run A 8
    run B 3
    run C 4
    run B 1
    """
  printed = """
    # Recorded: 5 operations, 2 preemptions
    # Smallest: 3 operations, 1 preemption
    # Candidates tried: 79

    thread A: enqueue 232
    thread B: dequeue
    thread C: dequeue
    run A 4
    run B 3
    run C 4
    run B 1

    # step  A                  B                   C
    #  1-4  enqueue 232 -> ok
    #                          dequeue
    #    5                       load head: 0
    #    6                       load tail: 1
    #    7                       read slot 0: 232
    #                          ... preempted
    # 8-11                                         dequeue -> 232
    #   12                       store head = 1
    #                          -> 232 (!)

    # (!) No sequential order explains B's dequeue -> 232, at steps 5-12.
    # In an order that explains the earlier answers, a plain queue holds [] and answers empty.

    """
  stderr = shrunk(unguarded(4), text, "--workers 1").stderr
  expect stderr.starts_with("warn: s.txt stops early")
  expect shrunk(unguarded(4), text, "--workers 1 --bytes")
    == CommandResult { stdout: printed, stderr }
}

test "explore writes low bytes, with the columns fitted to them" with scenarios {
  text = """
    thread P2: enqueue 256, enqueue 258, enqueue 268, enqueue 269
    thread C1: dequeue, dequeue
    thread C2: dequeue
    """
  printed = """
    # Limits: up to 7 operations and any number of preemptions
    # Smallest: 7 operations, 4 preemptions

    thread P2: enqueue 0, enqueue 2, enqueue 12, enqueue 13
    thread C1: dequeue, dequeue
    thread C2: dequeue
    run P2 14
    run C2 1
    run C1 4
    run P2 6
    run C1 4
    run P2 4
    run C2 1

    #  step  P2                   C1             C2
    #   1-6  enqueue 0 -> ok
    #  7-12  enqueue 2 -> ok
    #        enqueue 12
    #    13    lock
    #    14    load tail: 2
    #        ... preempted
    #                                            dequeue
    #    15                                        load head: 0
    #                                            ... preempted
    # 16-19                       dequeue -> 0
    #                             ... preempted
    #    20    load head: 1
    #    21    write slot 0 = 12
    #    22    store tail = 3
    #    23    unlock
    #        -> ok
    #        enqueue 13
    #    24    lock
    #    25    load tail: 3
    #        ... preempted
    # 26-29                       dequeue -> 2
    #    30    load head: 2
    #    31    write slot 1 = 13
    #    32    store tail = 0
    #    33    unlock
    #        -> ok
    #    34                                        load tail: 0
    #                                            -> empty (!)

    # (!) No sequential order explains C2's dequeue -> empty, at steps 15-34.
    # In an order that explains the earlier answers, a plain queue holds [12, 13] and answers 12.

    """
  expect explored(aba(2), text, "--bytes") == CommandResult { stdout: printed, stderr: cleared(6) }
}

test "--bytes takes negative values, and goes with explore's other options" with scenarios {
  text = """
    thread A: enqueue -1, dequeue, dequeue
    thread B: enqueue -9223372036854775808
    """
  printed = """
    # Limits: up to 4 operations and up to 1 preemption
    # Smallest: 4 operations, 1 preemption

    thread A: enqueue 255, dequeue, dequeue
    thread B: enqueue 0
    run A 3
    run B 4
    run A 7

    #  step  A                     B
    #        enqueue 255
    #     1    load tail: 0
    #     2    load head: 0
    #     3    write slot 0 = 255
    #        ... preempted
    #   4-7                        enqueue 0 -> ok
    #     8    store tail = 1
    #        -> ok
    #  9-12  dequeue -> 0
    # 13-14  dequeue -> empty (!)

    # (!) No sequential order explains A's dequeue -> empty, at steps 13-14.
    # In an order that explains the earlier answers, a plain queue holds [255] and answers 255.

    """
  expect explored(unguarded(4), text, "--bytes --operations 4 --preemptions 1 --workers 2")
    == CommandResult { stdout: printed, stderr: cleared(3) }
}

test "--bytes leaves the numbers in threads' names alone" with scenarios {
  text = """
    thread tx300: enqueue 300, enqueue 7, enqueue 9223372036854775806
    thread rx1000: dequeue
    """
  printed = """
    # Limits: up to 4 operations and any number of preemptions
    # Smallest: 4 operations, 2 preemptions

    thread tx300: enqueue 44, enqueue 7, enqueue 254
    thread rx1000: dequeue
    run tx300 14
    run rx1000 4
    run tx300 4
    run rx1000 2

    # step  tx300                 rx1000
    #  1-6  enqueue 44 -> ok
    # 7-12  enqueue 7 -> ok
    #       enqueue 254
    #   13    lock
    #   14    load tail: 2
    #       ... preempted
    #                             dequeue
    #   15                          lock
    #   16                          load head: 0
    #   17                          load tail: 2
    #   18                          store head = 1
    #                             ... preempted
    #   19    load head: 1
    #   20    write slot 0 = 254
    #   21    store tail = 3
    #   22    unlock
    #       -> ok
    #   23                          read slot 0: 254
    #   24                          unlock
    #                             -> 254 (!)

    # (!) No sequential order explains rx1000's dequeue -> 254, at steps 15-24.
    # In an order that explains the earlier answers, a plain queue holds [44, 7] and answers 44.

    """
  expect explored(overflowing(2), text, "--bytes")
    == CommandResult { stdout: printed, stderr: cleared(3) }
}

test "--bytes changes no refusal" with scenarios {
  expect explored(mended_aba(2), "thread P: enqueue 434, enqueue 500\nthread C: dequeue", "--bytes")
    == CommandResult {
      exit_code: 1,
      stderr: cleared(3)
        + "qshrink: nothing fails with up to 3 operations and any number of preemptions\n",
    }

  text = each("", "thread A: push 300", "thread A: enqueue 300", "thread A: enqueue 300\nrun A 6")
  refused = shrunk(two_locks(8), text, "--workers 1")
  expect refused.exit_code != 0 and shrunk(two_locks(8), text, "--workers 1 --bytes") == refused
}

test "stress doesn't take --bytes" with scenarios {
  result = stressed(early_claim(8), "--bytes")
  expect (result.exit_code, result.stdout) == (2, "") and result.stderr.contains("--bytes")
}

// The dequeue gets 263 in place of 7, and both have the low byte 7.
const same_low_byte = """
  thread P: enqueue 7, enqueue 8, enqueue 263
  thread C: dequeue
  run P 14
  run C 3
  run P 4
  run C 1
  """

test "a value whose low byte would hide the failure gets another, and the report says so"
    with scenarios {
  printed = """
    # Smallest: 4 operations, 2 preemptions
    # Low bytes alone would hide the failure, so:
    #   P's operation 3 enqueues 9 in place of 7

    thread P: enqueue 7, enqueue 8, enqueue 9
    thread C: dequeue
    run P 14
    run C 3
    run P 4
    run C 1

    # step  P                   C
    #  1-6  enqueue 7 -> ok
    # 7-12  enqueue 8 -> ok
    #       enqueue 9
    #   13    lock
    #   14    load tail: 2
    #       ... preempted
    #                           dequeue
    #   15                        load head: 0
    #   16                        load tail: 2
    #   17                        cas head 0 to 1
    #                           ... preempted
    #   18    load head: 1
    #   19    write slot 0 = 9
    #   20    store tail = 3
    #   21    unlock
    #       -> ok
    #   22                        read slot 0: 9
    #                           -> 9 (!)

    # (!) No sequential order explains C's dequeue -> 9, at steps 15-22.
    # In an order that explains the earlier answers, a plain queue holds [7, 8] and answers 7.

    """
  expect explored(late_read(2), same_low_byte, "--bytes") == CommandResult {
    stdout: "# Limits: up to 4 operations and any number of preemptions\n{printed}",
    stderr: cleared(3),
  }

  result = shrunk(late_read(2), same_low_byte, "--workers 1 --bytes")
  expect result.stdout.cut_text("# Low").1 == printed.cut_text("# Low").1
  expect result.stderr == shrunk(late_read(2), same_low_byte, "--workers 1").stderr

  again = shrunk(late_read(2), result.stdout, "--workers 1")
  expect (again.exit_code, again.stderr) == (0, "")
}

test "with --bytes, the next byte up from 255 is 0" with scenarios {
  text = """
    thread P: enqueue 255, enqueue -1
    thread C: dequeue
    """
  printed = """
    # Limits: up to 3 operations and any number of preemptions
    # Smallest: 3 operations, 2 preemptions
    # Low bytes alone would hide the failure, so:
    #   P's operation 2 enqueues 0 in place of 255

    thread P: enqueue 255, enqueue 0
    thread C: dequeue
    run P 8
    run C 3
    run P 4
    run C 1

    # step  P                   C
    #  1-6  enqueue 255 -> ok
    #       enqueue 0
    #    7    lock
    #    8    load tail: 1
    #       ... preempted
    #                           dequeue
    #    9                        load head: 0
    #   10                        load tail: 1
    #   11                        cas head 0 to 1
    #                           ... preempted
    #   12    load head: 1
    #   13    write slot 0 = 0
    #   14    store tail = 2
    #   15    unlock
    #       -> ok
    #   16                        read slot 0: 0
    #                           -> 0 (!)

    # (!) No sequential order explains C's dequeue -> 0, at steps 9-16.
    # In an order that explains the earlier answers, a plain queue holds [255] and answers 255.

    """
  expect explored(late_read(1), text, "--bytes")
    == CommandResult { stdout: printed, stderr: cleared(2) }
}

// C gets 257 in place of 1, 2 or 3, which were enqueued together. Those are the bytes that are
// tried for it, since none is free. No search is known to end at such a run, so this one is made by
// hand.
test "if no bytes are found that fail, there's no report" {
  crowded = counters_first(256)
  var text = "thread A: enqueue 1\nthread B: enqueue 2\nthread D: enqueue 3\nthread C: dequeue\n"
  for value in 4..=257 { text.add("thread P: enqueue {value}\n") }
  text.add("run A 3\nrun B 3\nrun D 4\nrun B 1\nrun A 1\nrun P {4 * 253}\nrun C 3\nrun P 4\n")

  run = samples.replay_text(crowded, text)
  source = Source.shrunk(run.cost(), board.Counts {})
  expect report_or_refuse(crowded, run, source, false).contains("explains C's dequeue -> 257,")
  expect report_or_refuse(crowded, run, source, true) fails :bad_input(_)
}
