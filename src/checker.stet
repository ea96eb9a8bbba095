// Says whether a history is linearizable, quickly enough for long recordings and for every
// candidate. It searches for a sequential order, but skips those that can't do better than another.
import ./history { Answer, Call, Entry }

pub fn is_linearizable(capacity: Int, history: [Entry]) -> Bool {
  events = to_events(history) else return false
  Search(capacity, events).finds_order()
}

// A value in the queue. It's none for every value that's never dequeued, since their order can't
// be seen.
type Item = Int?

type Effect = adds(Item) | removes(Int) | sees_full | sees_empty

// An item that's added leaves no sooner than `leaves_from`, and no later than `leaves_by`.
type Event {
  effect: Effect,
  started: Int,
  ended: Int,
  leaves_from: Int = 0,
  leaves_by: Int = never_step,
}

// Later than any step.
const never_step = Int.max_value()

// Returns the events in the order in which they started, or none if a queue never gives one of
// the answers.
fn to_events(history: [Entry]) -> List<Event>? {
  var enqueue_counts = Map<Int, Int>(), dequeues = Map<Int, Entry>()
  for entry in history {
    match (entry.call, entry.answer) {
      (:enqueue(value), :ok) => enqueue_counts.increment(value)
      (:dequeue, :value(value)) => dequeues[value] = entry
      else => {}
    }
  }

  var events = List<Event>()
  for entry in history {
    effect: Effect = match (entry.call, entry.answer) {
      (:enqueue(value), :ok) => :adds(if dequeues.has(value) { value } else { none })
      (:enqueue(_), :full) => :sees_full
      (:dequeue, :value(value)) => :removes(value)
      (:dequeue, :empty) => :sees_empty
      else => return none
    }

    var event = Event { effect, started: entry.started, ended: entry.ended }
    if effect is :adds(none) { event.leaves_from = never_step }

    // If a value is enqueued more than once, there's no telling which dequeue is whose.
    if effect is :adds(some(value))
        and enqueue_counts.get(value) == 1
        and dequeues.get(value) is some(dequeue) {
      event.leaves_from = dequeue.started
      event.leaves_by = dequeue.ended
    }

    events.push(event)
  }

  events.sort_by_int(event => event.started)
  events
}

// Where an order has got to. It has placed the first `seen` events, apart from those in `open`,
// which are the ones that may come next. They're listed by when they ended.
type State { seen: Size = 0, open: List<Size> = [], items: List<Item> = [] }

type Search {
  capacity: Int,
  events: [Event],
  soonest_leave: List<Int>,  // For each position, the least `leaves_by` from there on.
}

fn Search.new(capacity: Int, events: [Event]) -> Search {
  var soonest_leave = List.filled(events.size + 1, never_step)
  for at, event in reverse events {
    soonest_leave[at] = min(event.leaves_by, soonest_leave[at + 1])
  }

  Search { capacity, events, soonest_leave }
}

fn Search.finds_order(self) -> Bool {
  var waiting: List<State> = [State {}], forks = Set<State>(), choices = List<Size>()
  while waiting.pop() is some(next) {
    var state = next
    loop {
      @open_more(edit state)
      if state.open.is_empty() { return true }

      @list_choices(state, edit choices)
      first = choices.first() else break
      if choices.size > 1 and not forks.add(state) { break }
      for choice in reverse choices[1..] {
        var other = copy state
        @place(edit other, choice)
        waiting.push(other)
      }

      @place(edit state, first)
    }
  }

  false
}

// Opens each event that started before any of the unplaced ones ended.
fn Search.open_more(self, edit state: State) {
  while @events.get(state.seen) is some(event) {
    if state.open.first() is some(due) and @events[due].ended < event.started { return }
    at = state.open.partition_point(open => @events[open].ended <= event.ended)
    state.open.insert(at, state.seen)
    state.seen += 1
  }
}

// Lists the positions in `state.open` that are worth placing next.
fn Search.list_choices(self, state: State, edit choices: List<Size>) {
  choices.clear()
  var soonest_leave = @soonest_leave[state.seen]
  for open in state.open { soonest_leave = min(soonest_leave, @events[open].leaves_by) }

  for at, open in state.open {
    event = @events[open]
    fits = match event.effect {
      // An item can't go ahead of one that has to leave before it can.
      :adds(_) => state.items.size < @capacity and event.leaves_from <= soonest_leave
      :removes(value) => not state.items.is_empty() and state.items[0] == value
      :sees_full => state.items.size == @capacity
      :sees_empty => state.items.is_empty()
    }

    if not fits { continue }

    // An event that changes nothing is best placed as soon as it fits.
    if event.effect is :sees_full | :sees_empty {
      choices.clear()
      return choices.push(at)
    }

    // Of two with the same effect, the one that ended first is best placed first.
    if choices.all(choice => @events[state.open[choice]].effect != event.effect) {
      choices.push(at)
    }
  }
}

fn Search.place(self, edit state: State, choice: Size) {
  match @events[state.open.remove(choice)].effect {
    :adds(item) => state.items.push(item)
    :removes(_) => _ = state.items.remove(0)
    :sees_full | :sees_empty => {}
  }
}
