// A slow version of `explore`, from the words of its rules. It runs each candidate on the
// simulator, and has the proved checker judge it.
import random
import ../checkers/proved_checker
import ../queue/history { Call }
import ../queue/model { End, Model, Order, Sync }
import ../queue/replay { Run }
import ../queue/schedule { Schedule }
import ../queue/simulator { Operation, Simulator }

// Of the failing runs of just these operations, the one with the fewest preemptions, and then with
// the earliest threads.
pub fn first_failing_run(
  model: Model,
  threads: [Text],
  operations: [Operation],
  limit: Int,
) -> Run? {
  for preemptions in 0..=limit {
    start = Simulator(model, threads.size, operations)
    if go_on(model, threads, start, preemptions) is some(run) { return run }
  }

  none
}

fn go_on(model: Model, threads: [Text], simulator: Simulator, preemptions_left: Int) -> Run? {
  if simulator.history.size == simulator.operations.size {
    _ = try proved_checker.find_violation(model.capacity, [], simulator.history)
    return Run(threads, simulator)
  }

  for thread in 0..threads.size {
    preempts = simulator.steps.last() is some(last)
      and last.thread != thread
      and simulator.can_run(last.thread)
    if not simulator.can_run(thread) or (preempts and preemptions_left == 0) { continue }

    var next = copy simulator
    next.step(thread)
    if go_on(model, threads, next, preemptions_left - Int(preempts)) is some(run) { return run }
  }

  none
}

// A small queue, so that a few operations can fill it and wrap its counters.
pub fn random_model(edit rng: random.Rng) -> Model {
  capacity = rng.between(1, 2)
  Model {
    capacity,
    enqueue: random_end(edit rng),
    dequeue: random_end(edit rng),
    counters_wrap_at: if rng.chance(0.5) { 2 * capacity } else { none },
  }
}

fn random_end(edit rng: random.Rng) -> End {
  End { sync: Sync.all[rng.below(3)], order: Order.all[rng.below(2)] }
}

pub fn random_operations(
  edit rng: random.Rng,
  size: Int,
  thread_count: Int,
  value_count: Int,
) -> List<Operation> {
  List.filled_by(size, _ => {
    call: Call = if rng.chance(0.6) { :enqueue(rng.below(value_count)) } else { :dequeue }
    Operation { thread: rng.below(thread_count), call }
  })
}

// Each rising list of `size` numbers from `from` up to `count`, with the lower numbers first.
pub fn choices(count: Int, size: Int, from: Int = 0) -> List<List<Size>> {
  if size == 0 { return [[]] }

  var all = List<List<Size>>()
  for first in from..count {
    for rest in choices(count, size - 1, first + 1) { all.push([Size(first)] + rest) }
  }

  all
}

// The failing candidate that the rules say to report.
pub fn smallest_failure(
  model: Model,
  file: Schedule,
  max_operations: Int,
  max_preemptions: Int,
) -> Run? {
  var numbered = List<Operation>()
  for thread in 0..file.threads.size {
    numbered.append(file.operations.filter(operation => operation.thread == thread))
  }

  for size in 1..=max_operations {
    var best: Run? = none
    for kept in choices(numbered.size, size) {
      limit = best.map(run => run.cost().preemptions - 1) else max_preemptions
      operations = kept.map(number => numbered[number])
      if first_failing_run(model, file.threads, operations, limit) is some(run) { best = run }
    }

    if best is some(run) { return run }
  }

  none
}
