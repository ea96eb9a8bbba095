// What it means for a run to have another's operations, in their order, with some left out.
import ./replay { Run }
import ./simulator { Operation, calls_listed, calls_made }

// Whether `part` is `whole` with some items left out, and the others in the same order.
pub spec fn keeps_order<T: Exact>(part: [T], whole: [T]) -> Bool {
  claim if identical(part, whole) { result }

  last = part.last() else return true
  if whole.is_empty() { return false }
  earlier = whole[..whole.size - 1]
  keeps_order(part, earlier)
    or (identical(last, whole[whole.size - 1]) and keeps_order(part[..part.size - 1], earlier))
}

pub spec fn comes_from(run: Run, original: Run) -> Bool {
  run.threads == original.threads and keeps_order(run.operations, original.operations)
}

// Checks `comes_from`, given just these parts of the original.
pub fn is_from(run: Run, threads: [Text], operations: [Operation]) -> Bool {
  claim if result {
    run.threads == threads and keeps_order(run.operations, operations)
  }

  var matched = 0
  for at, operation in operations {
    invariant keeps_order(run.operations[..matched], operations[..at])

    if run.operations.get(matched) == operation { matched += 1 }
  }

  matched == run.operations.size and run.threads == threads
}

// So no number of moves can do what a single one can't.
pub proof fn order_carries_over(part: [Operation], middle: [Operation], whole: [Operation]) {
  require keeps_order(part, middle), keeps_order(middle, whole)
  claim keeps_order(part, whole)
}

// What holds of the lists of operations holds of the calls that each thread really makes.
pub proof fn calls_keep_order(run: Run, original: Run, thread: Size) {
  require comes_from(run, original)
  claim keeps_order(calls_made(run.history, thread), calls_made(original.history, thread))

  listed_calls_keep_order(run.operations, original.operations, thread)
}

proof fn listed_calls_keep_order(part: [Operation], whole: [Operation], thread: Size) {
  require keeps_order(part, whole)
  claim keeps_order(calls_listed(part, thread), calls_listed(whole, thread))
}
