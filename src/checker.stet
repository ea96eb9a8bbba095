// Says whether a history is linearizable, quickly enough for long recordings and for every
// candidate. It searches for a sequential order, but skips those that can't do better than another.
import ./history { Answer, Call, Entry }

pub fn is_linearizable(capacity: Int, history: [Entry]) -> Bool {
  events = to_events(history) else return false
  search = Search(capacity, events)

  // A long queue can be in very many orders, and the last search has to try them all before it can
  // say no. So cheaper tests, which every linearizable history passes, come first.
  not search.has_overtaking() and search.finds_order(:any_item) and search.finds_order(:oldest_item)
}

// Stands for a value in the queue. The values that are never dequeued share one, `stays`, since
// their order can't be seen.
type Item = Int
const stays = -1

type Effect = adds(Item) | removes(Item) | sees_full | sees_empty

// An item that's added leaves no sooner than `leaves_from`, and no later than `leaves_by`.
type Event {
  effect: Effect,
  started: Int,
  ended: Int,
  leaves_from: Int = 0,
  leaves_by: Int = never_step,
}

// Later than any step.
const never_step = Int.max_value()

// A value that's dequeued `count` times. One of those dequeues ran from `started` to `ended`.
type Departure { item: Item, started: Int, ended: Int, count: Int = 0, enqueue_count: Int = 0 }

fn find_departures(history: [Entry]) -> Map<Int, Departure> {
  var departures = Map<Int, Departure>()
  for at, entry in history {
    :value(value) = entry.answer else continue
    first = Departure { item: at, started: entry.started, ended: entry.ended }
    departures.get_or_insert(value, first).count += 1
  }

  for entry in history {
    (:enqueue(value), :ok) = (entry.call, entry.answer) else continue
    if edit departures.get(value) is some(departure) { departure.enqueue_count += 1 }
  }

  departures
}

// Returns the events in the order in which they started, or none if a queue never gives one of
// the answers, or a value is dequeued more often than it's enqueued.
fn to_events(history: [Entry]) -> List<Event>? {
  departures = find_departures(history)
  if departures.any((_, departure) => departure.count > departure.enqueue_count) { return none }

  var events = List<Event>()
  for entry in history {
    var event = Event { effect: :sees_full, started: entry.started, ended: entry.ended }
    match (entry.call, entry.answer) {
      (:enqueue(value), :ok) => if departures.get(value) is some(departure) {
        event.effect = :adds(departure.item)

        // If a value is enqueued more than once, there's no telling which dequeue is whose.
        if departure.enqueue_count == 1 {
          event.leaves_from = departure.started
          event.leaves_by = departure.ended
        }
      } else {
        event.effect = :adds(stays)
        event.leaves_from = never_step
      }
      (:enqueue(_), :full) => event.effect = :sees_full
      (:dequeue, :value(value)) => {
        departure = departures.get(value) else panic("each dequeued value has a departure")
        event.effect = :removes(departure.item)
      }
      (:dequeue, :empty) => event.effect = :sees_empty
      else => return none
    }

    events.push(event)
  }

  events.sort_by_int(event => event.started)
  events
}

// Where an order has got to. It has placed the first `seen` events, apart from those in `open`,
// which are the ones that may come next. They're listed by when they ended.
type State { seen: Size = 0, open: List<Size> = [], items: List<Item> = [] }

fn State.position_to_remove(self, removal: Removal, item: Item) -> Int? {
  match removal {
    :oldest_item => if @items.first() == item { 0 } else { none }
    :any_item => @items.find(item)
  }
}

type Search {
  capacity: Int,
  events: [Event],
  soonest_leave: List<Int>,  // For each position, the least `leaves_by` from there on.
}

fn Search.new(capacity: Int, events: [Event]) -> Search {
  var soonest_leave = List.filled(events.size + 1, never_step)
  for at, event in reverse events {
    soonest_leave[at] = min(event.leaves_by, soonest_leave[at + 1])
  }

  Search { capacity, events, soonest_leave }
}

// Whether an item left before it was added, or before one that was surely ahead of it.
fn Search.has_overtaking(self) -> Bool {
  @events.any(event => {
    first_behind = @events.partition_point(other => other.started <= event.ended)
    event.leaves_by < event.started or @soonest_leave[first_behind] < event.leaves_from
  })
}

// Which item a dequeue may take. If it's any, the items are kept sorted, so that orders which have
// placed the same events reach the same state.
type Removal = oldest_item | any_item

fn Search.finds_order(self, removal: Removal) -> Bool {
  var waiting: List<State> = [State {}], forks = Set<State>(), choices = List<Size>()
  while waiting.pop() is some(next) {
    var state = next
    loop {
      @open_more(edit state)
      if state.open.is_empty() { return true }

      @list_choices(state, removal, edit choices)
      first = choices.first() else break
      if choices.size > 1 and not forks.add(state) { break }
      for choice in reverse choices[1..] {
        var other = copy state
        @place(edit other, removal, choice)
        waiting.push(other)
      }

      @place(edit state, removal, first)
    }
  }

  false
}

// Opens each event that started before any of the unplaced ones ended.
fn Search.open_more(self, edit state: State) {
  while @events.get(state.seen) is some(event) {
    if state.open.first() is some(due) and @events[due].ended < event.started { return }
    at = state.open.partition_point(open => @events[open].ended <= event.ended)
    state.open.insert(at, state.seen)
    state.seen += 1
  }
}

// Lists the positions in `state.open` that are worth placing next.
fn Search.list_choices(self, state: State, removal: Removal, edit choices: List<Size>) {
  choices.clear()
  var soonest_leave = @soonest_leave[state.seen]
  for open in state.open { soonest_leave = min(soonest_leave, @events[open].leaves_by) }

  for at, open in state.open {
    event = @events[open]
    fits = match event.effect {
      // An item can't go ahead of one that has to leave before it can.
      :adds(_) => state.items.size < @capacity and event.leaves_from <= soonest_leave
      :removes(value) => state.position_to_remove(removal, value) is not none
      :sees_full => state.items.size == @capacity
      :sees_empty => state.items.is_empty()
    }

    if not fits { continue }

    // An event that changes nothing is best placed as soon as it fits.
    if event.effect is :sees_full | :sees_empty {
      choices.clear()
      return choices.push(at)
    }

    // Of two with the same effect, the one that ended first is best placed first.
    if choices.all(choice => @events[state.open[choice]].effect != event.effect) {
      choices.push(at)
    }
  }
}

fn Search.place(self, edit state: State, removal: Removal, choice: Size) {
  match @events[state.open.remove(choice)].effect {
    :adds(item) => match removal {
      :oldest_item => state.items.push(item)
      :any_item => state.items.insert(state.items.partition_point(other => other <= item), item)
    }
    :removes(item) => {
      at = state.position_to_remove(removal, item) else panic("a choice fits")
      _ = state.items.remove(at)
    }
    :sees_full | :sees_empty => {}
  }
}
