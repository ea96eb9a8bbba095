// Tests `shrink` from its command line to its output.
import random
import server/scenarios { CommandResult }
import ../checkers/proved_checker
import ../main { shrunk, stressed }
import ../queue/model { End, Model }
import ../queue/schedule { Burst, Schedule }
import ../queue/simulator { Simulator }
import ../testing/designs { aba, early_claim, two_locks, unguarded }
import ../testing/samples { random_run, recording, replay_text, two_pairs }

// Reports.

test "shrink reports the schedule, its history, the culprit and the count" with scenarios {
  printed = """
    # Recorded: 5 operations, 2 preemptions
    # Smallest: 2 operations, 1 preemption
    # Candidates tried: 20

    thread isr: enqueue 8
    thread main: dequeue
    run isr 3
    run main 4
    run isr 1

    # step  isr                 main
    #       enqueue 8
    #    1    load tail: 0
    #    2    load head: 0
    #    3    cas tail 0 to 1
    #       ... preempted
    #  4-7                      dequeue -> garbage (!)
    #    8    write slot 0 = 8
    #       -> ok

    # (!) No sequential order explains main's dequeue -> garbage, at steps 4-7.
    # In an order that explains the earlier answers, a plain queue holds [8] and answers 8.

    """
  expect shrunk(early_claim(8), recording, "--workers 1") == CommandResult {
    stdout: printed,
    stderr: "warn: s.txt stops early, after 16 steps, with 1 operation unfinished\n"
      + "info: improved operations=2 preemptions=1\n",
  }
}

test "shrink blames an enqueue that succeeds when the queue is full" with scenarios {
  text = """
    thread A: enqueue 1
    thread B: enqueue 2
    thread C: dequeue
    run A 2
    run B 4
    run A 2
    run C 4
    """
  printed = """
    # Recorded: 3 operations, 1 preemption
    # Smallest: 2 operations, 1 preemption
    # Candidates tried: 17

    thread A: enqueue 1
    thread B: enqueue 2
    run A 2
    run B 4
    run A 2

    # step  A                   B
    #       enqueue 1
    #    1    load tail: 0
    #    2    load head: 0
    #       ... preempted
    #  3-6                      enqueue 2 -> ok
    #    7    write slot 0 = 1
    #    8    store tail = 1
    #       -> ok (!)

    # (!) No sequential order explains A's enqueue 1 -> ok, at steps 1-8.
    # In an order that explains the earlier answers, a plain queue holds [2] and answers full.

    """
  expect shrunk(unguarded(1), text, "--workers 1")
    == CommandResult { stdout: printed, stderr: "info: improved operations=2 preemptions=1\n" }
}

test "a report is a schedule that fails, and shrinks no further" with scenarios {
  recorded = stressed(early_claim(8), "--operations 10").stdout
  first = shrunk(early_claim(8), recorded, each("", "--workers 3"))
  second = shrunk(early_claim(8), first.stdout)
  expect (first.exit_code, second.exit_code, second.stderr) == (0, 0, "")
  expect second.stdout.cut_text("\n\n").1 == first.stdout.cut_text("\n\n").1
}

// D stalls until the head has wrapped around, and then gets a value that C has already had. C is
// switched out in the middle of a dequeue in each lap, which costs no more than between two.
test "a result in which operations overlap in every lap is reported" with scenarios {
  var text = "thread D: dequeue\n"
  for value in 1..=64 { text.add("thread P: enqueue {value}\nthread C: dequeue\n") }
  text.add("run P 12\nrun D 3\nrun C 9\n" + "run P 12\nrun C 8\n".repeat(30))
  text.add("run P 12\nrun C 7\nrun D 1\n")

  result = shrunk(Model { ..aba(2), counters_wrap_at: 64 }, text, "--workers 1")
  expect result.exit_code == 0
  expect result.stdout.contains("# Smallest: 129 operations, 63 preemptions\n")
  expect result.stdout.contains("No sequential order explains D's dequeue -> 1,")
}

// Recordings that stop early.

test "a recording that stops before any fault is refused, and isn't called linearizable"
    with scenarios {
  (runs, exit_code, message) = each(
    ("", 2, "s.txt stops early, after 0 steps, with 4 operations unfinished"),
    ("run P 1\n", 2, "s.txt stops early, after 1 step, with 4 operations unfinished"),
    ("run P 4\nrun C 4\n", 2, "s.txt stops early, after 8 steps, with 2 operations unfinished"),
    (
      "run P 4\nrun C 4\nrun P 4\nrun C 3\n",
      2,
      "s.txt stops early, after 15 steps, with 1 operation unfinished",
    ),
    (
      "run P 4\nrun C 4\nrun P 4\nrun C 4\n",
      1,
      "the history is linearizable, so there's nothing to shrink",
    ),
  )
  expect shrunk(early_claim(8), two_pairs + runs, "--workers 1")
    == CommandResult { exit_code, stderr: "qshrink: {message}\n" }
}

test "a recording that stops at the fault is shrunk, with a warning" with scenarios {
  printed = """
    # Recorded: 4 operations, 3 preemptions
    # Smallest: 2 operations, 1 preemption
    # Candidates tried: 19

    thread P: enqueue 2
    thread C: dequeue
    run P 3
    run C 4
    run P 1

    # step  P                   C
    #       enqueue 2
    #    1    load tail: 0
    #    2    load head: 0
    #    3    cas tail 0 to 1
    #       ... preempted
    #  4-7                      dequeue -> garbage (!)
    #    8    write slot 0 = 2
    #       -> ok

    # (!) No sequential order explains C's dequeue -> garbage, at steps 4-7.
    # In an order that explains the earlier answers, a plain queue holds [2] and answers 2.

    """
  (last_run, warning) = each(
    ("", "warn: ./my s.txt stops early, after 15 steps, with 1 operation unfinished\n"),
    ("run P 1\n", ""),
  )
  text = "{two_pairs}run P 4\nrun C 4\nrun P 3\nrun C 4\n{last_run}"
  expect shrunk(early_claim(8), text, "--workers 1", path: "./my s.txt") == CommandResult {
    stdout: printed,
    stderr: "{warning}info: improved operations=2 preemptions=1\n",
  }
}

// Each cut is compared with the file that also gives the steps that `shrink` would make up.
test "wherever a recording is cut, no answer silently rests on steps that it didn't give" (
  seed: u64,
  enqueue: End,
  dequeue: End,
) with scenarios {
  set_time_limit(120s)

  var rng = random.new(seed)
  drawn = Model { capacity: 2, enqueue, dequeue }
  run = random_run(edit rng, drawn, 1 + rng.below(6))

  var simulator = Simulator(drawn, run.threads.size, run.operations)
  var cut = Schedule { threads: run.threads, operations: run.operations }
  for given, step in run.steps {
    unfinished = run.operations.size - simulator.history.size
    words = "s.txt stops early, after {given.with_noun("step", "steps")}, "
      + "with {unfinished.with_noun("operation", "operations")} unfinished\n"

    finished = replay_text(drawn, cut.to_text())
    whole = shrunk(drawn, finished.schedule().to_text(), "--workers 1")
    expect not whole.stderr.contains("stops early")

    if proved_checker.find_violation(drawn.capacity, [], finished.history) is none {
      expect whole.exit_code == 1
      expect shrunk(drawn, cut.to_text(), "--workers 1")
        == CommandResult { exit_code: 2, stderr: "qshrink: {words}" }
    } else {
      expect shrunk(drawn, cut.to_text(), "--workers 1")
        == CommandResult { stdout: whole.stdout, stderr: "warn: {words}{whole.stderr}" }
    }

    simulator.step(step.thread)
    cut.bursts.push(Burst { thread: step.thread, steps: 1 })
  }
}

// Other refusals.

test "a schedule that can't be shrunk is refused, with the reason" with scenarios {
  (text, exit_code, message) = each(
    (
      "thread A: enqueue 1, dequeue\nrun A 12",
      1,
      "the history is linearizable, so there's nothing to shrink",
    ),
    ("", 2, "s.txt has no operations"),
    ("# nothing was recorded\nthread A:\n", 2, "s.txt has no operations"),
    (
      "thread A: enqueue 1, dequeue",
      2,
      "s.txt stops early, after 0 steps, with 2 operations unfinished",
    ),
    (
      "thread A: enqueue 1\nrun A 5",  // It has its answer, but still holds the lock.
      2,
      "s.txt stops early, after 5 steps, with 1 operation unfinished",
    ),
    (
      "thread A: dequeue\nrun A 4\n".repeat(250) + "thread B: dequeue\n".repeat(1001),
      2,
      "s.txt stops early, after 1,000 steps, with 1,001 operations unfinished",
    ),
    (
      "thread A:\nrun A 1",
      2,
      "s.txt doesn't fit the model: at step 1, A has finished its operations",
    ),
    (
      "thread A: enqueue 1\nthread B: enqueue 2\nrun A 5\nrun B 1\n",
      2,
      "s.txt doesn't fit the model: at step 6, B is waiting for a lock",
    ),
    ("\nthread A: push 1", 2, "s.txt: line 2: expected `enqueue INTEGER` or `dequeue`"),
    (
      recording.replace("run main 8", "run main 80"),
      2,
      "s.txt doesn't fit the model: at step 22, main has finished its operations",
    ),
  )
  expect shrunk(two_locks(8), text) == CommandResult { exit_code, stderr: "qshrink: {message}\n" }
}

test "shrink refuses a number of workers that's out of range" with scenarios {
  expect shrunk(early_claim(8), recording, "--workers {each(0, 257)}").exit_code == 2
}
