const sample = "thread A: enqueue -1, dequeue\nthread isr: enqueue 2\nrun A 3\nrun isr 4\n"

test "a schedule is read, and written back the same" {
  expect parse(sample) == Schedule {
    threads: ["A", "isr"],
    operations: [
      Operation { thread: 0, call: :enqueue(-1) },
      Operation { thread: 0, call: :dequeue },
      Operation { thread: 1, call: :enqueue(2) },
    ],
    bursts: [Burst { thread: 0, steps: 3 }, Burst { thread: 1, steps: 4 }],
  }

  expect parse(sample).to_text() == sample
}

test "comments, spacing and idle threads don't matter, and a thread may take several lines" {
  text = "\u{feff}# seed: 4\r\n\r\nthread idle:\nthread A : enqueue  -1 # first\nrun\tA 3\n"
    + "thread isr:enqueue 2\nthread A: dequeue\n  run isr 4"
  expect parse(text).to_text() == sample
}

test "a mistake is reported with its line" {
  (line, problem) = each(
    ("walk A 1", Problem.bad_line),
    ("run A", Problem.bad_line),
    ("thread B", Problem.bad_line),
    ("thread B C: dequeue", Problem.bad_name),
    ("thread B\u{1b}: dequeue", Problem.bad_name),
    ("thread B: enqueue", Problem.bad_operation),
    ("thread B: enqueue 99999999999999999999", Problem.bad_operation),
    ("thread B: dequeue,", Problem.bad_operation),
    ("run A 0", Problem.bad_steps),
    ("run A many", Problem.bad_steps),
    ("run B 1", Problem.unknown_thread),
  )
  expect parse("thread A: dequeue\n{line}\n") fails InvalidLine { line_number: 2, problem }
}

test "a heading's count is read back, however the file begins and its lines end" (
  operations: Size,
  preemptions: Size,
  steps: Size,
) {
  (before, after) = each(("", ""), ("", "\n{sample}"), ("\u{feff}", "\r\n{sample}"))
  expect stated_operations("{before}{heading(operations, preemptions, steps)}{after}") == operations
}

test stated_operations {
  "# 1,000 operations, 80 preemptions, 3,144 steps" => 1000
  "# 2 operations, 1 preemption, 8 steps"   => 2
  "# 5 operations, -2 preemptions, 8 steps" => 5
  "# 9,223,372,036,854,775,807 operations, 1 preemption, 8 steps" => Int.max_value()
  ""                                        => none
  "# Recorded: 1,000 operations, 55 preemptions" => none
  "# 12 operations, 2 preemptions"          => none
  "# 12 operations, 2 threads, 47 steps"    => none
  "# 12 operations, 2 preemptions, 47 steps at first" => none
  "# by hand\n# 12 operations, 2 preemptions, 47 steps" => none
}
