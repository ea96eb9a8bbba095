// A slow version of `explore`, from the words of its rules. It runs each candidate on the
// simulator, and has the proved checker judge it.
import ../checkers/proved_checker
import ../queue/model { Model }
import ../queue/replay { Run }
import ../queue/schedule { Schedule }
import ../queue/simulator { Operation, Simulator }
import ../testing/exploring { choices }

// Of the failing runs of just these operations, the one with the fewest preemptions, and then with
// the earliest threads.
pub fn first_failing_run(
  model: Model,
  threads: [Text],
  operations: [Operation],
  limit: Int,
) -> Run? {
  for preemptions in 0..=limit {
    start = Simulator(model, threads.size, operations)
    if go_on(model, threads, start, preemptions) is some(run) { return run }
  }

  none
}

fn go_on(model: Model, threads: [Text], simulator: Simulator, preemptions_left: Int) -> Run? {
  if simulator.history.size == simulator.operations.size {
    _ = try proved_checker.find_violation(model.capacity, [], simulator.history)
    return Run(threads, simulator)
  }

  for thread in 0..threads.size {
    preempts = simulator.steps.last() is some(last)
      and last.thread != thread
      and simulator.can_run(last.thread)
    if not simulator.can_run(thread) or (preempts and preemptions_left == 0) { continue }

    var next = copy simulator
    next.step(thread)
    if go_on(model, threads, next, preemptions_left - Int(preempts)) is some(run) { return run }
  }

  none
}

// The failing candidate that the rules say to report.
pub fn smallest_failure(
  model: Model,
  file: Schedule,
  max_operations: Int,
  max_preemptions: Int,
) -> Run? {
  var numbered = List<Operation>()
  for thread in 0..file.threads.size {
    numbered.append(file.operations.filter(operation => operation.thread == thread))
  }

  for size in 1..=max_operations {
    var best: Run? = none
    for kept in choices(numbered.size, size) {
      limit = best.map(run => run.cost().preemptions - 1) else max_preemptions
      operations = kept.map(number => numbered[number])
      if first_failing_run(model, file.threads, operations, limit) is some(run) { best = run }
    }

    if best is some(run) { return run }
  }

  none
}
