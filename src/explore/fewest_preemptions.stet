// Finds the fewest preemptions with which a program fails. It takes all the runs forward together,
// a step at a time. Those that reach the same state have the same future, so they go on as one.
part of interleavings

// Returns none if no interleaving fails with `limit` preemptions or fewer.
pub fn Program.fewest_preemptions(self, limit: Int) -> Int? {
  // It misses no run in which twins begin in order.
  claim every turns: List<Size> {
    every most in 0..=limit {
      if @fails_with(@start(), turns, most) { is_within(result, most) }
    }
  }

  @search(@start(), List.filled(@calls.size, 0), limit)
}

// Whether a run that takes these turns from `state` fails, with no more than `most` preemptions.
spec fn Program.fails_with(self, state: State, turns: [Size], most: Int) -> Bool {
  thread = turns.first() else return false
  if most < 0 or not @may_step(state, thread) { return false }
  reached = @stepped(state, thread) else return false
  if reached.has_failed() { return true }
  next = turns.get(1) else return false
  preempts = next != thread and @may_step(reached, thread)
  @fails_with(reached, turns[1..], if preempts { most - 1 } else { most })
}

// It's none only if the step would panic.
spec fn Program.stepped(self, state: State, thread: Size) -> State? {
  opaque

  if @after(state, thread) returns _ { @after(state, thread) } else { none }
}

spec fn is_within(fewest: Int?, most: Int) -> Bool { fewest is some(found) and found <= most }

// A state that has yet to be followed, `steps` from where the search began.
type Lead { state: State, preemptions: PreemptionsByThread, steps: Size }

// The states that some leads reach in one step.
type Layer { states: Map<State, PreemptionsByThread> = Map(), bytes: Int = 0 }

fn Program.search(self, state: State, preemptions: PreemptionsByThread, limit: Int) -> Int? {
  claim every most: Int {
    if most <= limit and not is_within(result, most) { @is_safe(state, preemptions, most) }
  }

  var leads: List<Lead> = [Lead { state, preemptions, steps: 0 }], lead_bytes = memory_size(state)
  var fewest: Int? = none
  while leads.last()?.steps is some(steps) {
    // If the next states don't all fit, the leads that are left wait until those have been followed
    // to the end. Each layer leaves some room for the ones after it.
    var next = Layer {}
    while leads.last()?.steps == steps
        and (next.states.is_empty() or next.bytes < (@room.state_bytes - lead_bytes) / 3 * 2) {
      invariant every most: Int {
        if most <= limit
            and not is_within(fewest, most)
            and @are_safe(leads, most)
            and next.is_safe(self, most) {
          @is_safe(state, preemptions, most)
        }
      }

      lead = leads.pop() else panic("there's a last lead")
      lead_bytes -= memory_size(lead.state)
      @follow(lead, limit, edit next, edit fewest)
    }

    lead_bytes += next.bytes
    next.move_to(self, edit leads, steps + 1)
  }

  fewest
}

// Has each thread that can run step from the lead, unless it needs too many preemptions.
fn Program.follow(self, lead: Lead, limit: Int, edit next: Layer, edit fewest: Int?) {
  claim every most: Int {
    if most <= limit and not is_within(fewest, most) and next.is_safe(self, most) {
      not is_within(old fewest, most)
        and (old next).is_safe(self, most)
        and @is_safe(lead.state, lead.preemptions, most)
    }
  }

  for thread in 0..@calls.size {
    invariant every most: Int {
      if most <= limit and not is_within(fewest, most) and next.is_safe(self, most) {
        not is_within(old fewest, most)
          and (old next).is_safe(self, most)
          and every done in 0..thread {
            lead.preemptions.get(done) is some(spent)
              and @is_safe_step(lead.state, done, most - spent)
          }
      }
    }

    spent = lead.preemptions[thread]
    if spent > limit or not @can_run(lead.state, thread) { continue }
    if fewest is some(known) and known <= spent { continue }

    reached = @after(copy lead.state, thread)
    if reached.has_failed() {
      fewest = spent
    } else {
      preemptions = @preemptions_after(reached, thread, spent)
      proof step_is_safe(self, lead.state, thread, spent, reached, preemptions)
      next.add(self, reached, preemptions)
    }
  }
}

fn Layer.add(
  edit self,
  program: Program,
  take state: State,
  take preemptions: PreemptionsByThread,
) {
  claim every most: Int {
    if @is_safe(program, most) {
      (old self).is_safe(program, most) and program.is_safe(old state, old preemptions, most)
    }
  }

  if edit @states.get(state) is some(known) {
    spec before = copy known
    for thread, edit least in known { least = min(least, preemptions[thread]) }
    proof lower_counts_cover(program, state, known, before)
    proof lower_counts_cover(program, state, known, preemptions)
  } else {
    @bytes += memory_size(state)
    @states.put(state, preemptions)
  }
}

fn Layer.move_to(take self, program: Program, edit leads: List<Lead>, steps: Size) {
  claim every most: Int {
    if program.are_safe(leads, most) {
      program.are_safe(old leads, most) and (old self).is_safe(program, most)
    }
  }

  leads.append(@states.into_list()
    .map(((state, preemptions)) => Lead { state, preemptions, steps }))
}
