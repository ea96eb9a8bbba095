import random
import system { FakeLog }
import ../queue/model { End }
import ../queue/schedule
import ../testing/designs { late_read, two_locks, unguarded }
import ../testing/exploring { cleared, cramped }
import ../testing/samples { random_model, random_operations }
import ./slow_explore

with Log = FakeLog.new()

fn logged() -> Text { Log.lines.map(line => "{line}\n").join("") }

fn expect_same_outcome_as_slow(model: Model, file: Schedule, limits: Limits, outcome: Outcome) {
  most = limits.preemptions else panic("the slow version needs a limit")
  if slow_explore.smallest_failure(model, file, limits.operations, most) is some(expected) {
    expect outcome is :smallest(run) and run.schedule().to_text() == expected.schedule().to_text()
    expect logged() == cleared(expected.operations.size - 1)
  } else {
    expect outcome is :nothing_fails
    expect logged() == cleared(limits.operations)
  }
}

fn random_file(edit rng: random.Rng, size: Int) -> Schedule {
  threads: List<Text> = ["D", "C", "B", "A"]
  value_count = [1, 2, 4, 1000][rng.below(4)]
  Schedule {
    threads,
    operations: random_operations(edit rng, size, rng.between(2, 4), value_count),
  }
}

test "explore reports what trying every candidate does, and clears just the sizes below that" (
  seed: u64,
) {
  set_time_limit(120s)

  var rng = random.new(seed)
  (operations, preemptions) = each((5, 0), (5, 1), (4, 2), (3, 3))
  limits = Limits { operations, preemptions }
  model = random_model(edit rng)
  file = random_file(edit rng, 7)
  expect_same_outcome_as_slow(model, file, limits, explore(model, file, limits, rng.between(1, 3)))
}

// Many shapes fail here, with one preemption or with two, and the first of them isn't the best.
const rivals = """
  thread A: enqueue 7, enqueue 7, dequeue
  thread B: dequeue, enqueue 7, enqueue 8
  thread C: dequeue, enqueue 9
  """

test "however the workers interleave, the answer and the log are the same" {
  model = each(late_read(1), unguarded(2))
  file = schedule.parse(rivals)
  limits = Limits { operations: 3, preemptions: 2 }
  worker_count = each(2, 5)
  outcome = simulate(only: [], () => explore(model, file, limits, worker_count))
  expect outcome is :smallest(_)
  expect_same_outcome_as_slow(model, file, limits, outcome)
}

test "a size with a candidate that can't be decided is never cleared" {
  file = schedule.parse("thread A: enqueue 1, enqueue 2\nthread B: dequeue")
  limits = Limits { operations: 3, preemptions: none }
  expect explore(two_locks(2), file, limits, each(1, 3), cramped) is :undecided
  expect logged() == cleared(1)
}

test "a candidate that can't be decided doesn't matter if it's beyond the limits" {
  file = schedule.parse("thread A: enqueue 1, enqueue 2\nthread B: dequeue")
  limits =
    each(Limits { operations: 1, preemptions: none }, Limits { operations: 3, preemptions: 0 })
  expect explore(two_locks(2), file, limits, 1, cramped) is :nothing_fails
}

test "a candidate that can't be decided doesn't matter if one that fails comes before it" {
  model = Model { ..two_locks(2), dequeue: End { sync: :plain } }
  limits = Limits { operations: 3, preemptions: none }
  room = Room { order_words: 70 }  // Two calls may overlap, unless there's a third thread.
  worker_count = each(1, 3)

  later = schedule.parse("thread A: enqueue 1, dequeue\nthread B: dequeue\nthread C: enqueue 2")
  expect explore(model, later, limits, worker_count, room) is :smallest(_)
  sooner = schedule.parse("thread C: enqueue 2\nthread B: dequeue\nthread A: enqueue 1, dequeue")
  expect explore(model, sooner, limits, worker_count, room) is :undecided
}

test "the limits are written with nouns and commas" {
  expect "{Limits { operations: 1, preemptions: 1 }}" == "up to 1 operation and up to 1 preemption"
  expect "{Limits { operations: 1000, preemptions: none }}"
    == "up to 1,000 operations and any number of preemptions"
}
