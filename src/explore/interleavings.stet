// Tries every interleaving of some threads' calls, to find the fewest preemptions with which they
// fail. It takes all the runs forward together, a step at a time. Those that reach the same state
// have the same future, so they go on as one.
//
// Here a run that can't be decided counts as failing, so that it's never passed over.
part proofs/interleavings

import bytes
import ../checkers/incremental_checker { Orders }
import ../queue/history { Call }
import ../queue/model { Model }
import ../queue/simulator { Memory, Phase }

// The memory that one search may use. Less room for states only makes it slower.
pub data Room { state_bytes: Int = 300 << 20, order_words: Int = incremental_checker.max_words }

// `calls` and `twins` are by thread. A thread's twin is the latest before it that makes the same
// calls, apart from values that are only enqueued once. If two twins trade places, the run fails
// just as it did. So only the runs in which they begin in order are tried, which also win any tie.
pub type Program {
  model: Model,
  calls: List<List<Call>>,
  twins: List<Size?>,
  dequeue_count: Size,
  room: Room,
}

pub fn Program.new(model: Model, take calls: List<List<Call>>, room: Room = Room {}) -> Program {
  var uses = Map<Call, Int>()
  for own in calls {
    for call in own { uses.increment(call) }
  }

  var latest = Map<List<Call?>, Size>(), twins = List<Size?>()
  for thread, own in calls {
    likeness: List<Call?> =
      own.map(call => if call is :enqueue(_) and uses[call] == 1 { none } else { call })
    twins.push(latest.put(likeness, thread))
  }

  Program { model, calls, twins, dequeue_count: uses.get(:dequeue) else 0, room }
}

// How far a thread has got.
type Place { ended: Size = 0, phase: Phase = :begin }

fn Place.has_begun(self) -> Bool { @ended > 0 or @phase is not :begin }

// All that decides how a run can go on, and whether it fails.
type State { memory: Memory, places: List<Place>, orders: Orders }

// A run that has failed can always finish with no more preemptions, so it needn't be followed.
fn State.has_failed(self) -> Bool { @orders is not :possible(_) }

// For each thread, the fewest preemptions with which a run can be in a state and go on with it.
type PreemptionsByThread = List<Int>

fn Program.start(self) -> State {
  places = List.filled(@calls.size, Place {})
  State { memory: Memory(), places, orders: Orders(@calls.size, @dequeue_count) }
}

fn Program.can_run(self, state: State, thread: Size) -> Bool {
  claim result == @may_step(state, thread)

  place = state.places[thread]
  call = @calls[thread].get(place.ended) else return false
  if @twins[thread] is some(twin) and not state.places[twin].has_begun() { return false }
  not state.memory.holds_up(place.phase, call)
}

fn Program.after(self, take state: State, thread: Size) -> State {
  place = state.places[thread]
  (_, next) = state.memory.perform(@model, place.phase, @calls[thread][place.ended])
  state.memory.forget_unread(@dequeue_count)
  match next {
    :go_to(phase) => state.places[thread].phase = phase
    :finish(answer) => {
      under_way = @calls_under_way(state)
      state.orders =
        state.orders.after(@model.capacity, under_way, thread, answer, @room.order_words)
      state.places[thread] = Place { ended: place.ended + 1 }
    }
  }

  state
}

fn Program.calls_under_way(self, state: State) -> List<Call?> {
  List<Call?>.filled_by(@calls.size, thread => {
    place = state.places[thread]
    if place.phase is :begin { none } else { @calls[thread][place.ended] }
  })
}

// `thread` has just taken a step to `state`, in a run with `spent` preemptions.
fn Program.preemptions_after(self, state: State, thread: Size, spent: Int) -> PreemptionsByThread {
  claim @are_preemptions_after(state, thread, spent, result)

  var preemptions =
    List.filled(@calls.size, if @can_run(state, thread) { spent + 1 } else { spent })
  preemptions[thread] = spent
  preemptions
}

// Returns none if no interleaving fails with `limit` preemptions or fewer.
pub fn Program.fewest_preemptions(self, limit: Int) -> Int? {
  // It misses no run in which twins begin in order.
  claim every turns: List<Size> {
    every most in 0..=limit {
      if @fails_with(@start(), turns, most) { is_within(result, most) }
    }
  }

  @search(@start(), List.filled(@calls.size, 0), limit)
}

// Whether a run that takes these turns from `state` fails, with no more than `most` preemptions.
spec fn Program.fails_with(self, state: State, turns: [Size], most: Int) -> Bool {
  thread = turns.first() else return false
  if most < 0 or not @may_step(state, thread) { return false }
  reached = @stepped(state, thread) else return false
  if reached.has_failed() { return true }
  next = turns.get(1) else return false
  preempts = next != thread and @may_step(reached, thread)
  @fails_with(reached, turns[1..], if preempts { most - 1 } else { most })
}

// It's none only if the step would panic.
spec fn Program.stepped(self, state: State, thread: Size) -> State? {
  opaque

  if @after(state, thread) returns _ { @after(state, thread) } else { none }
}

spec fn Program.may_step(self, state: State, thread: Size) -> Bool {
  calls = @calls.get(thread) else return false
  place = state.places.get(thread) else return false
  if @twins.get(thread) is some(some(twin)) and state.places.get(twin) == (Place {}) {
    return false
  }

  calls.get(place.ended) is some(call) and not state.memory.holds_up(place.phase, call)
}

spec fn is_within(fewest: Int?, most: Int) -> Bool { fewest is some(found) and found <= most }

// A state that has yet to be followed, `steps` from where the search began.
type Lead { state: State, preemptions: PreemptionsByThread, steps: Size }

// The states that some leads reach in one step.
type Layer { states: Map<State, PreemptionsByThread> = Map(), bytes: Int = 0 }

fn Program.search(self, state: State, preemptions: PreemptionsByThread, limit: Int) -> Int? {
  claim every most: Int {
    if most <= limit and not is_within(result, most) { @is_safe(state, preemptions, most) }
  }

  var leads: List<Lead> = [Lead { state, preemptions, steps: 0 }], lead_bytes = memory_size(state)
  var fewest: Int? = none
  while leads.last()?.steps is some(steps) {
    // If the next states don't all fit, the leads that are left wait until those have been followed
    // to the end. Each layer leaves some room for the ones after it.
    var next = Layer {}
    while leads.last()?.steps == steps
        and (next.states.is_empty() or next.bytes < (@room.state_bytes - lead_bytes) / 3 * 2) {
      invariant every most: Int {
        if most <= limit
            and not is_within(fewest, most)
            and @are_safe(leads, most)
            and next.is_safe(self, most) {
          @is_safe(state, preemptions, most)
        }
      }

      lead = leads.pop() else panic("there's a last lead")
      lead_bytes -= memory_size(lead.state)
      @follow(lead, limit, edit next, edit fewest)
    }

    lead_bytes += next.bytes
    next.move_to(self, edit leads, steps + 1)
  }

  fewest
}

// Has each thread that can run step from the lead, unless it needs too many preemptions.
fn Program.follow(self, lead: Lead, limit: Int, edit next: Layer, edit fewest: Int?) {
  claim every most: Int {
    if most <= limit and not is_within(fewest, most) and next.is_safe(self, most) {
      not is_within(old fewest, most)
        and (old next).is_safe(self, most)
        and @is_safe(lead.state, lead.preemptions, most)
    }
  }

  for thread in 0..@calls.size {
    invariant every most: Int {
      if most <= limit and not is_within(fewest, most) and next.is_safe(self, most) {
        not is_within(old fewest, most)
          and (old next).is_safe(self, most)
          and every done in 0..thread {
            lead.preemptions.get(done) is some(spent)
              and @is_safe_step(lead.state, done, most - spent)
          }
      }
    }

    spent = lead.preemptions[thread]
    if spent > limit or not @can_run(lead.state, thread) { continue }
    if fewest is some(known) and known <= spent { continue }

    reached = @after(copy lead.state, thread)
    if reached.has_failed() {
      fewest = spent
    } else {
      preemptions = @preemptions_after(reached, thread, spent)
      proof step_is_safe(self, lead.state, thread, spent, reached, preemptions)
      next.add(self, reached, preemptions)
    }
  }
}

fn Layer.add(
  edit self,
  program: Program,
  take state: State,
  take preemptions: PreemptionsByThread,
) {
  claim every most: Int {
    if @is_safe(program, most) {
      (old self).is_safe(program, most) and program.is_safe(old state, old preemptions, most)
    }
  }

  if edit @states.get(state) is some(known) {
    spec before = copy known
    for thread, edit least in known { least = min(least, preemptions[thread]) }
    proof lower_counts_cover(program, state, known, before)
    proof lower_counts_cover(program, state, known, preemptions)
  } else {
    @bytes += memory_size(state)
    @states.put(state, preemptions)
  }
}

fn Layer.move_to(take self, program: Program, edit leads: List<Lead>, steps: Size) {
  claim every most: Int {
    if program.are_safe(leads, most) {
      program.are_safe(old leads, most) and (old self).is_safe(program, most)
    }
  }

  leads.append(@states.into_list()
    .map(((state, preemptions)) => Lead { state, preemptions, steps }))
}

fn memory_size(state: State) -> Int {
  bytes.memory_size(state) else panic("a state can be measured")
}

// Whose turn each step of a run is.
pub data Interleaving { turns: List<Size>, is_decided: Bool }

// A state on the way to a failure, and how many of the threads have been tried from it.
type Fork { state: State, preemptions: PreemptionsByThread, tried: Size = 0 }

// Of the interleavings that fail with `limit` preemptions, which must be the fewest, returns the
// one that has the earlier thread wherever they first differ. It tries them in that order.
pub fn Program.first_failure(self, limit: Int) -> Interleaving {
  var path: List<Fork> = [Fork { state: @start(), preemptions: List.filled(@calls.size, 0) }]
  var visited = Visited.remembered(Visits {})
  loop {
    edit fork = path.last() else panic("an interleaving fails with this many preemptions")
    if fork.tried == @calls.size {
      // A run that has failed only runs out of steps once every thread has finished.
      end = path.pop() else panic("there's a last fork")
      if not end.state.has_failed() { continue }
      turns = path.map(taken => Size(taken.tried - 1))
      return Interleaving { turns, is_decided: end.state.orders is :impossible }
    }

    thread = fork.tried
    fork.tried += 1
    spent = fork.preemptions[thread]
    if spent > limit or not @can_run(fork.state, thread) { continue }

    state = @after(copy fork.state, thread)
    preemptions = @preemptions_after(state, thread, spent)
    if state.has_failed() or @is_worth_trying(state, preemptions, limit, edit visited) {
      path.push(Fork { state, preemptions })
    }
  }
}

// Without room to remember the states that it has visited, each takes a search of its own.
fn Program.is_worth_trying(
  self,
  state: State,
  preemptions: PreemptionsByThread,
  limit: Int,
  edit visited: Visited,
) -> Bool {
  if visited is :remembered(visits) and visits.bytes >= @room.state_bytes { visited = :out_of_room }
  match edit visited {
    :remembered(visits) => visits.add(state, preemptions)
    :out_of_room => @search(state, preemptions, limit) is not none
  }
}

type Visited = remembered(Visits) | out_of_room

// The states that have been tried, with their fewest preemptions, and the memory that they take.
type Visits { states: Map<State, PreemptionsByThread> = Map(), bytes: Int = 0 }

// Returns false if the state has been tried with no more preemptions, and so leads to no failure.
fn Visits.add(edit self, state: State, preemptions: PreemptionsByThread) -> Bool {
  edit known = @states.get(state) else {
    @bytes += memory_size(state)
    @states.put(state, preemptions)
    return true
  }

  var is_lower = false
  for thread, spent in preemptions {
    if spent >= known[thread] { continue }
    known[thread] = spent
    is_lower = true
  }

  is_lower
}
