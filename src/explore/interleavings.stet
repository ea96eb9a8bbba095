// Tries every interleaving of some threads' calls. This file has a run's states and steps, and each
// of the two searches over them has a part: one finds the fewest preemptions with which the calls
// fail, and the other then finds the steps to report.
//
// In both, a run that can't be decided counts as failing, so that it's never passed over.
part fewest_preemptions, first_failure, proofs/fewest_preemptions

import bytes
import ../checkers/incremental_checker { Orders }
import ../queue/history { Call }
import ../queue/model { Model }
import ../queue/simulator { Memory, Phase }

// The memory that one search may use. Less room for states only makes it slower.
pub data Room { state_bytes: Int = 300 << 20, order_words: Int = incremental_checker.max_words }

// `calls` and `twins` are by thread. A thread's twin is the latest before it that makes the same
// calls, apart from values that are only enqueued once. If two twins trade places, the run fails
// just as it did. So only the runs in which they begin in order are tried, which also win any tie.
pub type Program {
  model: Model,
  calls: List<List<Call>>,
  twins: List<Size?>,
  dequeue_count: Size,
  room: Room,
}

pub fn Program.new(model: Model, take calls: List<List<Call>>, room: Room = Room {}) -> Program {
  var uses = Map<Call, Int>()
  for own in calls {
    for call in own { uses.increment(call) }
  }

  var latest = Map<List<Call?>, Size>(), twins = List<Size?>()
  for thread, own in calls {
    likeness: List<Call?> =
      own.map(call => if call is :enqueue(_) and uses[call] == 1 { none } else { call })
    twins.push(latest.put(likeness, thread))
  }

  Program { model, calls, twins, dequeue_count: uses.get(:dequeue) else 0, room }
}

// How far a thread has got.
type Place { ended: Size = 0, phase: Phase = :begin }

fn Place.has_begun(self) -> Bool { @ended > 0 or @phase is not :begin }

// All that decides how a run can go on, and whether it fails.
type State { memory: Memory, places: List<Place>, orders: Orders }

// A run that has failed can always finish with no more preemptions, so it needn't be followed.
fn State.has_failed(self) -> Bool { @orders is not :possible(_) }

fn memory_size(state: State) -> Int {
  bytes.memory_size(state) else panic("a state can be measured")
}

// For each thread, the fewest preemptions with which a run can be in a state and go on with it.
type PreemptionsByThread = List<Int>

fn Program.start(self) -> State {
  places = List.filled(@calls.size, Place {})
  State { memory: Memory(), places, orders: Orders(@calls.size, @dequeue_count) }
}

fn Program.can_run(self, state: State, thread: Size) -> Bool {
  claim result == @may_step(state, thread)

  place = state.places[thread]
  call = @calls[thread].get(place.ended) else return false
  if @twins[thread] is some(twin) and not state.places[twin].has_begun() { return false }
  not state.memory.holds_up(place.phase, call)
}

spec fn Program.may_step(self, state: State, thread: Size) -> Bool {
  calls = @calls.get(thread) else return false
  place = state.places.get(thread) else return false
  if @twins.get(thread) is some(some(twin)) and state.places.get(twin) == (Place {}) {
    return false
  }

  calls.get(place.ended) is some(call) and not state.memory.holds_up(place.phase, call)
}

fn Program.after(self, take state: State, thread: Size) -> State {
  place = state.places[thread]
  (_, next) = state.memory.perform(@model, place.phase, @calls[thread][place.ended])
  state.memory.forget_unread(@dequeue_count)
  match next {
    :go_to(phase) => state.places[thread].phase = phase
    :finish(answer) => {
      under_way = @calls_under_way(state)
      state.orders =
        state.orders.after(@model.capacity, under_way, thread, answer, @room.order_words)
      state.places[thread] = Place { ended: place.ended + 1 }
    }
  }

  state
}

fn Program.calls_under_way(self, state: State) -> List<Call?> {
  List<Call?>.filled_by(@calls.size, thread => {
    place = state.places[thread]
    if place.phase is :begin { none } else { @calls[thread][place.ended] }
  })
}

// `thread` has just taken a step to `state`, in a run with `spent` preemptions.
fn Program.preemptions_after(self, state: State, thread: Size, spent: Int) -> PreemptionsByThread {
  claim @are_preemptions_after(state, thread, spent, result)

  var preemptions =
    List.filled(@calls.size, if @can_run(state, thread) { spent + 1 } else { spent })
  preemptions[thread] = spent
  preemptions
}
