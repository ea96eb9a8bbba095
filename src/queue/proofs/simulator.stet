// What the simulator's private state means, in terms of the steps so far.
part of simulator

spec fn calls_at(operations: [Operation], positions: [Size]) -> [Call] {
  positions.map(at => operations.get(at)?.call else :dequeue)
}

// Whether the operations that the thread has left are its own and in order, and any that's under
// way began at `started`.
spec fn Thread.is_in_step(self, thread: Int, operations: [Operation], steps: [Step]) -> Bool {
  left = @operations.items()
  (every at in left { operations.get(at)?.thread == thread })
    and is_rising(left)
    and (@phase is :begin or (left.size > 0 and steps.get(@started)?.operation == left[0]))
}

spec fn is_rising(positions: [Size]) -> Bool {
  every later in 0..positions.size {
    every earlier in 0..later { positions[earlier] < positions[later] }
  }
}

// Whether the step at this position belongs to an operation that has ended or is under way.
spec fn Thread.has_taken(self, step: Step, at: Int) -> Bool {
  current = @operations.items().first() else return true
  step.operation < current
    or (step.operation == current and @phase is not :begin and @started <= at)
}

// Whether the entry's operation ended before any that the thread has left.
spec fn Thread.has_ended(self, entry: Entry, steps: [Step]) -> Bool {
  last = steps.get(entry.ended) else return false
  (every at in @operations.items() { last.operation < at })
    and (@phase is :begin or entry.ended < @started)
}

// Whether the thread has a step left that could follow those that are `done`.
spec fn Thread.could_follow(self, done: [Step], model: Model, operations: [Operation]) -> Bool {
  at = @operations.items().first() else return false
  next = operations.get(at) else return false
  takes_lock = @phase is :begin and own_end(model, next.call).sync is :lock
  not (takes_lock and is_held(done, own_counter(next.call)))
}

spec fn EndState.matches(self, end: End, is_held_now: Bool) -> Bool {
  @is_locked == is_held_now and (end.sync is :lock or not @is_locked)
}

// A new step only becomes the next step of its own thread's latest.
proof fn one_more_step(before: [Step], taken: Step) {
  spec after = before + [taken]
  claim every at in 0..before.size { after[..=at] == before[..=at] }
  claim every at in 0..before.size {
    if next_step(before, at) is none and before[at].thread == taken.thread {
      next_step(after, at) == taken
    } else {
      next_step(after, at) == next_step(before, at)
    }
  }
}
