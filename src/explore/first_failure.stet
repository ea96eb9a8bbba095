// Finds the steps of the failure that's reported. It follows one run at a time, in the order that
// breaks ties, so it can stop at the first that fails.
part of interleavings

// Whose turn each step of a run is.
pub data Interleaving { turns: List<Size>, is_decided: Bool }

// A state on the way to a failure, and how many of the threads have been tried from it.
type Fork { state: State, preemptions: PreemptionsByThread, tried: Size = 0 }

// Of the interleavings that fail with `limit` preemptions, which must be the fewest, returns the
// one that has the earlier thread wherever they first differ.
pub fn Program.first_failure(self, limit: Int) -> Interleaving {
  var path: List<Fork> = [Fork { state: @start(), preemptions: List.filled(@calls.size, 0) }]
  var visited = Visited.remembered(Visits {})
  loop {
    edit fork = path.last() else panic("an interleaving fails with this many preemptions")
    if fork.tried == @calls.size {
      // A run that has failed only runs out of steps once every thread has finished.
      end = path.pop() else panic("there's a last fork")
      if not end.state.has_failed() { continue }
      turns = path.map(taken => Size(taken.tried - 1))
      return Interleaving { turns, is_decided: end.state.orders is :impossible }
    }

    thread = fork.tried
    fork.tried += 1
    spent = fork.preemptions[thread]
    if spent > limit or not @can_run(fork.state, thread) { continue }

    state = @after(copy fork.state, thread)
    preemptions = @preemptions_after(state, thread, spent)
    if state.has_failed() or @is_worth_trying(state, preemptions, limit, edit visited) {
      path.push(Fork { state, preemptions })
    }
  }
}

// Without room to remember the states that it has visited, each takes a search of its own.
fn Program.is_worth_trying(
  self,
  state: State,
  preemptions: PreemptionsByThread,
  limit: Int,
  edit visited: Visited,
) -> Bool {
  if visited is :remembered(visits) and visits.bytes >= @room.state_bytes { visited = :out_of_room }
  match edit visited {
    :remembered(visits) => visits.add(state, preemptions)
    :out_of_room => @search(state, preemptions, limit) is not none
  }
}

type Visited = remembered(Visits) | out_of_room

// The states that have been tried, with their fewest preemptions, and the memory that they take.
type Visits { states: Map<State, PreemptionsByThread> = Map(), bytes: Int = 0 }

// Returns false if the state has been tried with no more preemptions, and so leads to no failure.
fn Visits.add(edit self, state: State, preemptions: PreemptionsByThread) -> Bool {
  edit known = @states.get(state) else {
    @bytes += memory_size(state)
    @states.put(state, preemptions)
    return true
  }

  var is_lower = false
  for thread, spent in preemptions {
    if spent >= known[thread] { continue }
    known[thread] = spent
    is_lower = true
  }

  is_lower
}
