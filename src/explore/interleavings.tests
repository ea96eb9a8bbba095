import random
import ../checkers/fast_checker
import ../checkers/proved_checker
import ../queue/model { End, Sync }
import ../queue/simulator { Operation, Simulator }
import ../testing/designs { aba, two_locks, unguarded }
import ../testing/exploring { cramped }
import ../testing/samples { random_model, random_operations, random_run }
import ./slow_explore

fn program_of(model: Model, operations: [Operation], room: Room = Room {}) -> Program {
  var calls = List.filled(3, List<Call>())
  for operation in operations { calls[operation.thread].push(operation.call) }
  Program(model, calls, room)
}

fn expect_same_run_as_slow(model: Model, operations: [Operation], limit: Int, room: Room) {
  program = program_of(model, operations, room)
  expected = slow_explore.first_failing_run(model, ["A", "B", "C"], operations, limit)
  expect program.fewest_preemptions(limit) == expected.map(run => run.cost().preemptions)
  if expected is some(run) {
    expect program.first_failure(run.cost().preemptions)
      == Interleaving { turns: run.steps.map(step => step.thread), is_decided: true }
  }
}

test "the searches find the run that trying each one finds, with however little room" (seed: u64) {
  set_time_limit(120s)

  var rng = random.new(seed)
  (size, thread_count, limit) = each((4, 3, 2), (4, 2, 3), (6, 3, 1))
  model = random_model(edit rng)
  operations = random_operations(edit rng, size, thread_count, 4)
  state_bytes = [0, 10_000, 1 << 20][rng.below(3)]
  expect_same_run_as_slow(model, operations, limit, Room { state_bytes })
}

test "the searches find the right run when threads make the same calls, whatever their values" (
  seed: u64,
) {
  set_time_limit(120s)

  var rng = random.new(seed)
  model = random_model(edit rng)
  value_count = each(2, 4, 1000)
  var operations = List<Operation>()
  for first in random_operations(edit rng, 2, 1, value_count) {
    second: Call = if first.call is :dequeue { :dequeue } else { :enqueue(rng.below(value_count)) }
    operations.extend([first, Operation { thread: 2, call: second }])
  }

  operations.push(Operation { thread: 1, call: :dequeue })
  expect_same_run_as_slow(model, operations, 2, Room {})
}

test "threads are only twins if their values can trade places" {
  calls: List<List<Call>> =
    [1, 7, 2, 8, 7, 3].map(value => List.filled(1, Call.enqueue(value))) + [[:enqueue(8), :dequeue]]
  expect Program(unguarded(2), calls).twins == [none, none, 0, none, 1, 2, none]
}

test "a failure that a random run shows is found with no more preemptions" (seed: u64) {
  var rng = random.new(seed)
  model = random_model(edit rng)
  for _ in 0..10 {
    run = random_run(edit rng, model, 5)
    if proved_checker.find_violation(model.capacity, [], run.history) is none { continue }
    expect program_of(model, run.operations).fewest_preemptions(run.cost().preemptions) is not none
  }
}

test "a fault that takes four preemptions is found with any limit that allows them" {
  enqueues = List<Call>.filled_by(4, value => :enqueue(value))
  program = Program(aba(2), [enqueues, [:dequeue, :dequeue], [:dequeue]])
  expect program.fewest_preemptions(3) is none
  expect program.fewest_preemptions(each(4, Int.max_value())) == 4
}

test "a run with too many orders is handed back as undecided, and isn't passed over" {
  calls: List<List<Call>> = [[:enqueue(1)], [:dequeue]]
  program = Program(two_locks(2), calls, cramped)
  expect Program(two_locks(2), calls).fewest_preemptions(9) is none
  expect program.fewest_preemptions(9) == 1
  expect not program.first_failure(1).is_decided
}

// This has time for a few searches, and not for one at each of the failure's steps.
test "the steps of a long failure are found about as fast as the failure is" (
  enqueue_sync: Sync,
  dequeue_sync: Sync,
  producer_is_first: Bool,
) {
  model = Model {
    capacity: 1024,
    enqueue: End { sync: enqueue_sync },
    dequeue: End { sync: dequeue_sync, order: :counter_first },
  }

  producer = if producer_is_first { 0 } else { 2 }
  operations = List.filled_by(1025, value => Operation { thread: producer, call: :enqueue(value) })
    + [Operation { thread: 1, call: :dequeue }]
  program = program_of(model, operations)
  expect program.fewest_preemptions(9) == 2

  var simulator = Simulator(model, 3, operations)
  for turn in program.first_failure(2).turns { simulator.step(turn) }
  expect simulator.history.size == operations.size
  expect fast_checker.check(model.capacity, simulator.history, :quick) is :violated
}
