// What it means for the search to have nothing left to find from a state.
part of interleavings

// Whether no run that begins with the thread's step fails with `most` preemptions or fewer.
spec fn Program.is_safe_step(self, state: State, thread: Int, most: Int) -> Bool {
  every turns: List<Size> {
    if turns.first() is some(first) and first == thread { not @fails_with(state, turns, most) }
  }
}

// The same of every thread, where `most` includes what it cost to get here.
spec fn Program.is_safe(self, state: State, costs: [Int], most: Int) -> Bool {
  every thread in 0..@calls.size {
    costs.get(thread) is some(cost) and @is_safe_step(state, thread, most - cost)
  }
}

spec fn Program.are_safe(self, leads: [Lead], most: Int) -> Bool {
  every lead in leads { @is_safe(lead.state, lead.costs, most) }
}

spec fn Layer.is_safe(self, program: Program, most: Int) -> Bool {
  every state, costs in @costs { program.is_safe(state, costs, most) }
}

spec fn Program.are_costs_after(self, state: State, thread: Size, cost: Int, costs: [Int]) -> Bool {
  costs.size == @calls.size and every next, new in costs {
    new == if next != thread and @may_step(state, thread) { cost + 1 } else { cost }
  }
}

proof fn step_is_safe(
  program: Program,
  state: State,
  thread: Size,
  cost: Int,
  reached: State,
  costs: [Int],
) {
  require program.stepped(state, thread) == reached
  require not reached.has_failed(), program.are_costs_after(reached, thread, cost, costs)
  claim every most: Int {
    if program.is_safe(reached, costs, most) { program.is_safe_step(state, thread, most - cost) }
  } by {
    prove every turns: List<Size> {
      if turns.first() == thread { not program.fails_with(state, turns, most - cost) }
    } by {
      prove if turns.size > 1 and turns[1] < costs.size {
        program.is_safe_step(reached, turns[1], most - costs[turns[1]])
          and not program.fails_with(reached, turns[1..], most - costs[turns[1]])
      }
    }
  }
}

proof fn more_preemptions_fail_too(
  program: Program,
  state: State,
  turns: [Size],
  fewer: Int,
  more: Int,
) {
  require fewer <= more
  claim if program.fails_with(state, turns, fewer) { program.fails_with(state, turns, more) }

  if turns.size > 1 and program.stepped(state, turns[0]) is some(reached) {
    cost = if turns[1] != turns[0] and program.may_step(reached, turns[0]) { 1 } else { 0 }
    more_preemptions_fail_too(program, reached, turns[1..], fewer - cost, more - cost)
  }
}

proof fn fewer_preemptions_are_safe(
  program: Program,
  state: State,
  thread: Int,
  fewer: Int,
  more: Int,
) {
  claim if fewer <= more and program.is_safe_step(state, thread, more) {
    program.is_safe_step(state, thread, fewer)
  }

  prove every turns: List<Size> {
    if fewer <= more and program.fails_with(state, turns, fewer) {
      program.fails_with(state, turns, more)
    }
  } by {
    more_preemptions_fail_too(program, state, turns, fewer, more)
  }
}

proof fn lower_costs_cover(program: Program, state: State, lower: [Int], higher: [Int]) {
  require lower.size <= higher.size, every thread, cost in lower { cost <= higher[thread] }
  claim every most: Int {
    if program.is_safe(state, lower, most) { program.is_safe(state, higher, most) }
  } by {
    prove every thread in 0..lower.size {
      if program.is_safe_step(state, thread, most - lower[thread]) {
        program.is_safe_step(state, thread, most - higher[thread])
      }
    } by {
      fewer_preemptions_are_safe(
        program,
        state,
        thread,
        most - higher[thread],
        most - lower[thread],
      )
    }
  }
}
