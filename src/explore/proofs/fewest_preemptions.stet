// What it means for the search to have nothing left to find from a state.
part of interleavings

// Whether no run that begins with the thread's step fails with `most` preemptions or fewer.
spec fn Program.is_safe_step(self, state: State, thread: Int, most: Int) -> Bool {
  every turns: List<Size> {
    if turns.first() is some(first) and first == thread { not @fails_with(state, turns, most) }
  }
}

// The same of every thread, where `most` includes the preemptions that it took to get here.
spec fn Program.is_safe(self, state: State, preemptions: [Int], most: Int) -> Bool {
  every thread in 0..@calls.size {
    preemptions.get(thread) is some(spent) and @is_safe_step(state, thread, most - spent)
  }
}

spec fn Program.are_safe(self, leads: [Lead], most: Int) -> Bool {
  every lead in leads { @is_safe(lead.state, lead.preemptions, most) }
}

spec fn Layer.is_safe(self, program: Program, most: Int) -> Bool {
  every state, preemptions in @states { program.is_safe(state, preemptions, most) }
}

spec fn Program.are_preemptions_after(
  self,
  state: State,
  thread: Size,
  spent: Int,
  preemptions: [Int],
) -> Bool {
  preemptions.size == @calls.size and every next, new in preemptions {
    new == if next != thread and @may_step(state, thread) { spent + 1 } else { spent }
  }
}

proof fn step_is_safe(
  program: Program,
  state: State,
  thread: Size,
  spent: Int,
  reached: State,
  preemptions: [Int],
) {
  require program.stepped(state, thread) == reached
  require not reached.has_failed(),
    program.are_preemptions_after(reached, thread, spent, preemptions)
  claim every most: Int {
    if program.is_safe(reached, preemptions, most) {
      program.is_safe_step(state, thread, most - spent)
    }
  } by {
    prove every turns: List<Size> {
      if turns.first() == thread { not program.fails_with(state, turns, most - spent) }
    } by {
      prove if turns.size > 1 and turns[1] < preemptions.size {
        program.is_safe_step(reached, turns[1], most - preemptions[turns[1]])
          and not program.fails_with(reached, turns[1..], most - preemptions[turns[1]])
      }
    }
  }
}

proof fn more_preemptions_fail_too(
  program: Program,
  state: State,
  turns: [Size],
  fewer: Int,
  more: Int,
) {
  require fewer <= more
  claim if program.fails_with(state, turns, fewer) { program.fails_with(state, turns, more) }

  if turns.size > 1 and program.stepped(state, turns[0]) is some(reached) {
    spent = if turns[1] != turns[0] and program.may_step(reached, turns[0]) { 1 } else { 0 }
    more_preemptions_fail_too(program, reached, turns[1..], fewer - spent, more - spent)
  }
}

proof fn fewer_preemptions_are_safe(
  program: Program,
  state: State,
  thread: Int,
  fewer: Int,
  more: Int,
) {
  claim if fewer <= more and program.is_safe_step(state, thread, more) {
    program.is_safe_step(state, thread, fewer)
  }

  prove every turns: List<Size> {
    if fewer <= more and program.fails_with(state, turns, fewer) {
      program.fails_with(state, turns, more)
    }
  } by {
    more_preemptions_fail_too(program, state, turns, fewer, more)
  }
}

proof fn lower_counts_cover(program: Program, state: State, lower: [Int], higher: [Int]) {
  require lower.size <= higher.size, every thread, spent in lower { spent <= higher[thread] }
  claim every most: Int {
    if program.is_safe(state, lower, most) { program.is_safe(state, higher, most) }
  } by {
    prove every thread in 0..lower.size {
      if program.is_safe_step(state, thread, most - lower[thread]) {
        program.is_safe_step(state, thread, most - higher[thread])
      }
    } by {
      fewer_preemptions_are_safe(
        program,
        state,
        thread,
        most - higher[thread],
        most - lower[thread],
      )
    }
  }
}
