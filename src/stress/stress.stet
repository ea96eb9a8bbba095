// Records random runs of the modeled queue, to find one that's worth shrinking.
import random
import ../checkers/fast_checker
import ../queue/history { Call }
import ../queue/model { Model }
import ../queue/replay { Run }
import ../queue/simulator { Operation, Simulator }

// Producers only enqueue, consumers only dequeue, and mixed threads do either at random. Each
// thread makes `operations` calls.
pub data Workload { producers: Size, consumers: Size, mixed: Size, operations: Size }

// `undecided` means that no run fails, but the fast checker gave up on this many.
pub type Outcome = first_failing(Run) | nothing_fails | undecided(count: Size)

pub fn find_failure(model: Model, workload: Workload, seed: Int, run_count: Int) -> Outcome {
  claim if result is :first_failing(run) {
    fast_checker.check(model.capacity, run.history, :full) is :violated
  }

  var undecided_count = 0
  for index in 0..run_count {
    invariant if undecided_count == 0 {
      every earlier in 0..index {
        fast_checker.check(
          model.capacity,
          random_run(model, workload, seed, earlier).history,
          :full,
        ) is :linearizable
      }
    }

    run = random_run(model, workload, seed, index)
    match fast_checker.check(model.capacity, run.history, :full) {
      :violated => return :first_failing(run)
      :undecided => undecided_count += 1
      :linearizable => {}
    }
  }

  if undecided_count == 0 { :nothing_fails } else { :undecided(undecided_count) }
}

table Role | prefix: Str | enqueue_share: F64 {
  producer | "P"         | 1.0
  consumer | "C"         | 0.0
  mixed    | "M"         | 0.5
}

// The seed's run with this index.
pub fn random_run(model: Model, workload: Workload, seed: Int, index: Int) -> Run {
  var rng = random.stream(seed, index)
  var threads = List<Text>(), operations = List<Operation>(), value = 0
  counts = [workload.producers, workload.consumers, workload.mixed]
  for role in Role.all {
    for number in 1..=counts[Int(role)] {
      for _ in 0..workload.operations {
        is_enqueue = rng.chance(role.enqueue_share)
        if is_enqueue { value += 1 }
        call: Call = if is_enqueue { :enqueue(value) } else { :dequeue }
        operations.push(Operation { thread: threads.size, call })
      }

      threads.push("{role.prefix}{number}")
    }
  }

  // Some faults need frequent switches, and others a thread that stalls while others get a long
  // way ahead. So the chance of a switch differs from run to run, between 1 and 1/64.
  var simulator = Simulator(model, threads.size, operations), thread = 0
  switch_odds = 1 << rng.below(7)
  while simulator.history.size < operations.size {
    if rng.below(switch_odds) == 0 { thread = rng.below(threads.size) }
    while not simulator.can_run(thread) { thread = rng.below(threads.size) }
    simulator.step(thread)
  }

  Run(threads, simulator)
}
