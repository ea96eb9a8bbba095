// A schedule that a worker wants to try. It's made from a run by dropping operations or reordering
// steps, and in no other way.
import ../queue/model { Model }
import ../queue/replay { Run }
import ../queue/simulator { Operation, Simulator }
import ../queue/subsequence { keeps_order }

// `plan` says whose turn each step is, by a position in `operations`. It's only a guide, since an
// edit can change how many steps an operation needs.
pub type Candidate { pub readonly operations: List<Operation>, plan: List<Size> }

// Leaves out the operations at these positions, with their steps.
pub fn without(run: Run, dropped: Set<Size>) -> Candidate {
  claim keeps_order(result.operations, run.operations)

  var operations = List<Operation>(), new_positions = List<Size?>()
  for at, operation in run.operations {
    invariant keeps_order(operations, run.operations[..at])

    if dropped.has(at) {
      new_positions.push(none)
    } else {
      new_positions.push(operations.size)
      operations.push(operation)
    }
  }

  Candidate { operations, plan: run.steps.filter_map(step => new_positions[step.operation]) }
}

// Takes the run's steps in the order of their positions in `order`.
pub fn reordered(run: Run, order: [Size]) -> Candidate {
  claim result.operations == run.operations

  Candidate { operations: run.operations, plan: order.map(at => run.steps[at].operation) }
}

// Follows the plan as closely as the simulator allows. An operation runs to its end at its last
// turn, and a turn is skipped if its operation has ended or is waiting for a lock.
pub fn Candidate.run(self, model: Model, threads: [Text]) -> Run {
  claim result.threads == threads and result.operations == @operations

  var last_turns = List.filled(@operations.size, 0)
  for turn, operation in @plan { last_turns[operation] = turn }

  var simulator = Simulator(model, threads.size, @operations)
  for turn, operation in @plan {
    thread = @operations[operation].thread

    // The thread may have earlier operations to finish first.
    while simulator.next_operation(thread) is some(next)
        and next <= operation
        and simulator.can_run(thread) {
      simulator.step(thread)
      if next == operation and turn < last_turns[operation] { break }
    }
  }

  Run(threads, simulator)
}
