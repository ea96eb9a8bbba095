// Schedules that several modules' tests use, and generators of runs, models and operations.
import random
import ../queue/history { Call }
import ../queue/model { End, Model, Order, Sync }
import ../queue/replay { Run, replay }
import ../queue/schedule
import ../queue/simulator { Operation, Simulator }

// With `early_claim`, main's second dequeue gets garbage. The steps stop before its third.
pub const recording = """
  thread isr: enqueue 7, enqueue 8
  thread main: dequeue, dequeue, dequeue
  run isr 7
  run main 8
  run isr 1
  """

pub const two_pairs = "thread P: enqueue 1, enqueue 2\nthread C: dequeue, dequeue\n"

pub fn replay_text(model: Model, text: Str) -> Run { replay(model, schedule.parse(text)) }

// Three threads make `size` calls between them, and each step goes to any that can run.
pub fn random_run(edit rng: random.Rng, model: Model, size: Int) -> Run {
  operations = List.filled_by(size, at => {
    Operation { thread: rng.below(3), call: if rng.chance(0.5) { :enqueue(at) } else { :dequeue } }
  })

  var simulator = Simulator(model, 3, operations)
  while simulator.history.size < size {
    thread = rng.below(3)
    if simulator.can_run(thread) { simulator.step(thread) }
  }

  Run(["A", "B", "C"], simulator)
}

// A small queue, so that a few operations can fill it and wrap its counters.
pub fn random_model(edit rng: random.Rng) -> Model {
  capacity = rng.between(1, 2)
  Model {
    capacity,
    enqueue: random_end(edit rng),
    dequeue: random_end(edit rng),
    counters_wrap_at: if rng.chance(0.5) { 2 * capacity } else { none },
  }
}

fn random_end(edit rng: random.Rng) -> End {
  End { sync: Sync.all[rng.below(3)], order: Order.all[rng.below(2)] }
}

pub fn random_operations(
  edit rng: random.Rng,
  size: Int,
  thread_count: Int,
  value_count: Int,
) -> List<Operation> {
  List.filled_by(size, _ => {
    call: Call = if rng.chance(0.6) { :enqueue(rng.below(value_count)) } else { :dequeue }
    Operation { thread: rng.below(thread_count), call }
  })
}
