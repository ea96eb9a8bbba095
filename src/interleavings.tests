import random
import ./exhaustive
import ./model { End }
import ./plain
import ./samples
import ./simulator { Operation }

fn program_of(model: Model, operations: [Operation], room: Room = Room {}) -> Program {
  var calls = List.filled(3, List<Call>())
  for operation in operations { calls[operation.thread].push(operation.call) }
  Program { model, calls, room }
}

fn expect_as_plain(model: Model, operations: [Operation], limit: Int, room: Room) {
  program = program_of(model, operations, room)
  expected = plain.first_failing_run(model, ["A", "B", "C"], operations, limit)
  expect program.fewest_preemptions(limit) == expected.map(run => run.cost().preemptions)
  if expected is some(run) {
    expect program.first_failure(run.cost().preemptions)
      == Interleaving { turns: run.steps.map(step => step.thread), is_decided: true }
  }
}

test "it finds the run that trying each one finds, however little room it has" (seed: u64) {
  set_time_limit(120s)

  var rng = random.new(seed)
  (size, thread_count, limit) = each((4, 3, 2), (4, 2, 3), (6, 3, 1))
  model = plain.random_model(edit rng)
  operations = plain.random_operations(edit rng, size, thread_count, 4)
  state_bytes = [0, 10_000, 1 << 20][rng.below(3)]
  expect_as_plain(model, operations, limit, Room { state_bytes })
}

test "whatever a random run can show, it finds with no more preemptions" (seed: u64) {
  var rng = random.new(seed)
  model = plain.random_model(edit rng)
  for _ in 0..10 {
    run = samples.random_run(edit rng, model, 5)
    if exhaustive.find_violation(model.capacity, [], run.history) is none { continue }
    expect program_of(model, run.operations).fewest_preemptions(run.cost().preemptions) is not none
  }
}

const aba = Model {
  capacity: 2,
  enqueue: End { sync: :lock },
  dequeue: End { sync: :cas },
  counters_wrap_at: 4,
}

test "a fault that takes four preemptions is found with any limit that allows them" {
  enqueues = List<Call>.filled_by(4, value => :enqueue(value))
  program = Program { model: aba, calls: [enqueues, [:dequeue, :dequeue], [:dequeue]] }
  expect program.fewest_preemptions(3) is none
  expect program.fewest_preemptions(each(4, Int.max_value())) == 4
}

test "a run with too many orders is handed back as undecided, and isn't passed over" {
  calls: List<List<Call>> = [[:enqueue(1)], [:dequeue]]
  program = Program { model: samples.two_locks, calls, room: Room { order_words: 40 } }
  expect Program { ..program, room: Room {} }.fewest_preemptions(9) is none
  expect program.fewest_preemptions(9) == 1
  expect not program.first_failure(1).is_decided
}
