// Tries every interleaving of some threads' calls, to find the fewest preemptions with which they
// fail. It takes all the runs forward together, a step at a time. Those that reach the same state
// have the same future, so they go on as one.
//
// Here a run that can't be decided counts as failing, so that it's never passed over.
import bytes
import ./history { Call }
import ./model { Model }
import ./orders { Orders }
import ./simulator { Memory, Phase }

// The memory that one search may use. Less room for states only makes it slower.
pub data Room { state_bytes: Int = 300 << 20, order_words: Int = orders.max_words }

// `calls` has a list for each thread.
pub data Program { model: Model, calls: List<List<Call>>, room: Room = Room {} }

// How far a thread has got.
type Place { ended: Size = 0, phase: Phase = :begin }

// All that decides how a run can go on, and whether it fails.
type State { memory: Memory, places: List<Place>, orders: Orders }

// A run that has failed can always finish with no more preemptions, so it needn't be followed.
fn State.has_failed(self) -> Bool { @orders is not :possible(_) }

// For each thread, the fewest preemptions with which a run can be in a state and go on with it.
type Costs = List<Int>

fn Program.start(self) -> (State, Costs) {
  places = List.filled(@calls.size, Place {})
  (State { memory: Memory(), places, orders: Orders(@calls.size) }, List.filled(@calls.size, 0))
}

fn Program.can_run(self, state: State, thread: Size) -> Bool {
  place = state.places[thread]
  call = @calls[thread].get(place.ended) else return false
  not state.memory.holds_up(place.phase, call)
}

fn Program.after(self, take state: State, thread: Size) -> State {
  place = state.places[thread]
  (_, next) = state.memory.perform(@model, place.phase, @calls[thread][place.ended])
  match next {
    :go_to(phase) => state.places[thread].phase = phase
    :finish(answer) => {
      under_way = @calls_under_way(state)
      state.orders =
        state.orders.after(@model.capacity, under_way, thread, answer, @room.order_words)
      state.places[thread] = Place { ended: place.ended + 1 }
    }
  }

  state
}

fn Program.calls_under_way(self, state: State) -> List<Call?> {
  List<Call?>.filled_by(@calls.size, thread => {
    place = state.places[thread]
    if place.phase is :begin { none } else { @calls[thread][place.ended] }
  })
}

// `thread` has just taken a step to `state`, in a run with `cost` preemptions.
fn Program.costs_after(self, state: State, thread: Size, cost: Int) -> Costs {
  var costs = List.filled(@calls.size, if @can_run(state, thread) { cost + 1 } else { cost })
  costs[thread] = cost
  costs
}

// Returns none if no interleaving fails with `limit` preemptions or fewer.
pub fn Program.fewest_preemptions(self, limit: Int) -> Int? {
  (state, costs) = @start()
  @search(state, costs, limit)
}

// A state that has yet to be followed, `steps` from where the search began.
type Lead { state: State, costs: Costs, steps: Size }

fn Program.search(self, state: State, costs: Costs, limit: Int) -> Int? {
  var leads: List<Lead> = [Lead { state, costs, steps: 0 }], lead_bytes = memory_size(state)
  var fewest: Int? = none
  while leads.last()?.steps is some(steps) {
    // If the next states don't all fit, the leads that are left wait until those have been followed
    // to the end. Each round leaves some room for the ones after it.
    var next = Map<State, Costs>(), next_bytes = 0
    while leads.last()?.steps == steps
        and (next.is_empty() or next_bytes < (@room.state_bytes - lead_bytes) / 3 * 2) {
      lead = leads.pop() else panic("there's a last lead")
      lead_bytes -= memory_size(lead.state)
      for thread, cost in lead.costs {
        if cost > limit or not @can_run(lead.state, thread) { continue }
        if fewest is some(known) and known <= cost { continue }

        reached = @after(lead.state, thread)
        if reached.has_failed() {
          fewest = cost
          continue
        }

        new_costs = @costs_after(reached, thread, cost)
        if edit next.get(reached) is some(known) {
          for at, edit least in known { least = min(least, new_costs[at]) }
        } else {
          next_bytes += memory_size(reached)
          next.put(reached, new_costs)
        }
      }
    }

    lead_bytes += next_bytes
    for (reached, new_costs) in take next.into_list() {
      leads.push(Lead { state: reached, costs: new_costs, steps: steps + 1 })
    }
  }

  fewest
}

fn memory_size(state: State) -> Int {
  bytes.memory_size(state) else panic("a state can be measured")
}

// Whose turn each step of a run is.
pub data Interleaving { turns: List<Size>, is_decided: Bool }

// Of the interleavings that fail with this many preemptions, which must be the fewest, returns the
// one that has the earlier thread wherever they first differ.
pub fn Program.first_failure(self, preemptions: Int) -> Interleaving {
  var (state, costs) = @start()
  var turns = List<Size>()
  while @first_turn(state, costs, preemptions) is some(thread) {
    state = @after(state, thread)
    costs = @costs_after(state, thread, costs[thread])
    turns.push(thread)
  }

  Interleaving { turns, is_decided: state.orders is :impossible }
}

// The earliest thread whose step still leads to a failure. There's none once they've all finished.
fn Program.first_turn(self, state: State, costs: Costs, limit: Int) -> Size? {
  for thread, cost in costs {
    if cost > limit or not @can_run(state, thread) { continue }
    reached = @after(copy state, thread)
    if reached.has_failed() { return thread }
    if @search(reached, @costs_after(reached, thread, cost), limit) is not none { return thread }
  }

  none
}
