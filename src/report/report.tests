import random
import ../checkers/proved_checker
import ../queue/model { End }
import ../testing/designs { late_read, unguarded }
import ../testing/samples { random_model, random_run, replay_text }

test "interrupted operations are shown step by step, and undecided candidates are counted" {
  model = Model { capacity: 2, enqueue: End { sync: :plain }, dequeue: End { sync: :cas } }
  text = """
    thread A: enqueue 1, dequeue
    thread B: enqueue 2, dequeue
    run A 3
    run B 7
    run A 5
    run B 3

    """
  run = replay_text(model, text)
  recorded = Cost { operations: 2000, preemptions: 1000 }
  expect report(model, run, :shrunk(recorded, Counts { tried: 1234, undecided: 2 })) == """
    # Recorded: 2,000 operations, 1,000 preemptions
    # Smallest: 4 operations, 2 preemptions
    # Candidates tried: 1,234, of which 2 couldn't be decided

    {text}
    #  step  A                   B
    #        enqueue 1
    #     1    load tail: 0
    #     2    load head: 0
    #     3    write slot 0 = 1
    #        ... preempted
    #   4-7                      enqueue 2 -> ok
    #                            dequeue
    #     8                        load head: 0
    #     9                        load tail: 1
    #    10                        read slot 0: 2
    #                            ... preempted
    #    11    store tail = 1
    #        -> ok
    # 12-15  dequeue -> 2
    #    16                        cas head 0 fails
    #    17                        load head: 1
    #    18                        load tail: 1
    #                            -> empty (!)

    # (!) No sequential order explains B's dequeue -> empty, at steps 8-18.
    # In an order that explains the earlier answers, a plain queue holds [1, 2] and answers 1.

    """
}

// A failed check in `report` would panic, and the user would get no report at all.
test "any failing run's report reads back as that run" (seed: u64, enqueue: End, dequeue: End) {
  var rng = random.new(seed)
  model = Model { capacity: 1, enqueue, dequeue, counters_wrap_at: each(none, 2) }
  for size in 0..10 {
    run = random_run(edit rng, model, size)
    if proved_checker.find_violation(1, [], run.history) is none { continue }
    reread = replay_text(model, report(model, run, :shrunk(run.cost(), Counts {})))
    expect reread.schedule().to_text() == run.schedule().to_text()
  }
}

fn expect_read_back(name: Str, value: Int) {
  operations = "thread {name}: enqueue {value}\nthread B: enqueue 2\nthread C: dequeue, dequeue\n"
  steps = "run {name} 1\nrun B 4\nrun {name} 3\nrun C 6\n"
  run = replay_text(unguarded(2), "thread idle:\n" + operations + steps)
  reread = replay_text(unguarded(2), report(unguarded(2), run, :shrunk(run.cost(), Counts {})))
  expect reread.schedule().to_text() == operations + steps
}

test "a report reads back with odd names and values" {
  name = each("run", "thread", "7", "a,b", "(!)", "中断", "e\u{301}", "a\u{a0}b")
  expect_read_back(name, each(Int.min_value(), 0, Int.max_value()))
}

test "a report reads back with any name that a schedule may have" (text: Text, value: Int) {
  parsed = schedule.parse("thread x{text}: dequeue") catch _ { return }
  expect_read_back(parsed.threads[0], value)
}

fn last_lines_in_bytes(model: Model, text: Str) -> Text {
  run = replay_text(model, text)
  printed = report(model, run, :shrunk(run.cost(), Counts {}), in_bytes: true)
  printed.lines().last_items(2).join("\n")
}

// A search of the bytes would pick an order in which the queue holds [0, 0, 2].
test "with bytes, the last line keeps its order even where shared bytes allow another" {
  model = Model { capacity: 3, enqueue: End { sync: :cas }, dequeue: End { sync: :cas } }
  text = """
    thread A: enqueue 1536, dequeue
    thread B: enqueue 768, enqueue 2561, dequeue
    thread D: enqueue 514
    run A 5
    run D 1
    run B 12
    run D 7
    run A 7
    """
  expect last_lines_in_bytes(model, text).ends_with("a plain queue holds [0, 1, 2] and answers 0.")
}

// C gets 263 in place of 7, and then 9 in place of 8.
test "with bytes, an answer that has become right isn't blamed" {
  text = """
    thread P: enqueue 7, enqueue 8, enqueue 263, enqueue 9
    thread C: dequeue, dequeue
    run P 14
    run C 3
    run P 4
    run C 4
    run P 6
    run C 1
    """
  expect last_lines_in_bytes(late_read(2), text) == """
    # (!) No sequential order explains C's dequeue -> 9, at steps 23-32.
    # In an order that explains the earlier answers, a plain queue holds [8, 7] and answers 8.
    """
}

// Changes each number in the text that's too large to be anything but a value, in a short run.
fn with_low_bytes(text: Str) -> Text {
  var changed = ""
  for part in text.bytes.chunks_by(byte => byte.is_digit()) {
    if part.to_int() is some(number) and number >= 256 {
      changed.add_int(number % 256)
    } else {
      changed.add(part.utf8_lossy())
    }
  }

  changed
}

// The values are all different, but have only a few low bytes between them.
test "with bytes, a report still fails, and has low bytes unless they would pass" (seed: u64) {
  var rng = random.new(seed)
  model = random_model(edit rng)
  for size in 2..12 {
    var drawn = random_run(edit rng, model, size).schedule()
    for at in 0..size {
      if drawn.operations[at].call is :dequeue { continue }
      drawn.operations[at].call = :enqueue(256 * at + rng.below(3))
    }

    run = replay_text(model, drawn.to_text())
    violation = proved_checker.find_violation(model.capacity, [], run.history) else continue
    source = Source.shrunk(run.cost(), Counts {})
    printed = report(model, run, source, in_bytes: true)
    reread = replay_text(model, printed)
    expect with_low_bytes(printed) == printed
    expect proved_checker.find_violation(model.capacity, [], reread.history) is not none
    expect reread.schedule().bursts == run.schedule().bursts

    low = replay_text(model, with_low_bytes(drawn.to_text()))
    low_violation = proved_checker.find_violation(model.capacity, [], low.history)
    changes = List.filled_by(size, at => Int(reread.operations[at] != low.operations[at])).sum()
    expect (changes > 0) == (low_violation is none)
    expect printed.count(" in place of ") == changes
    if low_violation?.culprit.ended == violation.culprit.ended {
      expect printed.words().list() == with_low_bytes(report(model, run, source)).words().list()
    }
  }
}
