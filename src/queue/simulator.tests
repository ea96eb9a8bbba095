import random
import ../checkers/proved_checker
import ../testing/designs { early_claim, two_locks, unguarded }
import ../testing/samples
import ./model { Sync }

fn ring(capacity: Int, enqueue: Sync, dequeue: Sync) -> Model {
  Model { capacity, enqueue: End { sync: enqueue }, dequeue: End { sync: dequeue } }
}

// Takes these steps, and then finishes.
fn ran(model: Model, calls: [(Size, Call)], steps: [Size]) -> Simulator {
  var simulator = Simulator(model, 3, calls.map(((thread, call)) => Operation { thread, call }))
  for thread in steps { simulator.step(thread) }
  simulator.finish()
  simulator
}

fn Simulator.answers(self) -> List<Answer> { @history.map(entry => entry.answer) }

test "with one thread, every design is a plain queue" (
  calls: List<Call>,
  enqueue: End,
  dequeue: End,
  wraps: Bool,
) {
  model = Model { capacity: 2, enqueue, dequeue, counters_wrap_at: if wraps { 4 } else { none } }
  simulator = ran(model, calls.map(call => (Size(0), call)), [])
  expect simulator.history.map(entry => entry.call) == calls
  expect proved_checker.find_violation(2, [], simulator.history) is none
}

test "two plain enqueues that overlap lose a value" {
  calls: List<(Size, Call)> = [(0, :enqueue(1)), (1, :enqueue(2)), (2, :dequeue), (2, :dequeue)]
  simulator = ran(unguarded(2), calls, [0, 1, 1, 1, 1, 0, 0, 0])
  expect simulator.answers() == [:ok, :ok, :value(1), :empty]
  expect simulator.history[1]
    == Entry { thread: 0, call: :enqueue(1), answer: :ok, started: 0, ended: 7 }
}

test "a slot that's claimed but not yet written gives garbage" {
  model = early_claim(2)
  expect ran(model, [(0, :enqueue(1)), (1, :dequeue)], [0, 0, 0, 1]).answers() == [:garbage, :ok]
}

test "a failed compare-and-swap starts the operation again" {
  calls: List<(Size, Call)> = [(0, :enqueue(7)), (0, :dequeue), (1, :dequeue)]
  simulator = ran(ring(2, :plain, :cas), calls, [0, 0, 0, 0, 0, 0, 0, 1])
  expect simulator.answers() == [:ok, :value(7), :empty]
  expect simulator.steps.filter(step => step.operation == 1).map(step => step.access) == [
    :loaded(:head, 0),
    :loaded(:tail, 1),
    :fetched(0, :value(7)),
    :swap_failed(:head, 0),
    :loaded(:head, 1),
    :loaded(:tail, 1),
  ]
}

test "a lock holds up only its own end of the queue" {
  calls: List<Call> = [:enqueue(1), :enqueue(2), :dequeue]
  var simulator = Simulator(two_locks(2), 3, List.filled_by(3, thread => {
    Operation { thread, call: calls[thread] }
  }))

  for _ in 0..6 {
    simulator.step(0)
    expect simulator.can_run(1) == (simulator.history.size == 1)
    expect simulator.can_run(2)
  }

  expect not simulator.can_run(0)
}

test "the sound designs are linearizable in any interleaving" (seed: u64) {
  var rng = random.new(seed)
  model = ring(rng.between(1, 3), :lock, each(Sync.lock, :cas))
  run = samples.random_run(edit rng, model, 10)
  expect proved_checker.find_violation(model.capacity, [], run.history) is none
}
