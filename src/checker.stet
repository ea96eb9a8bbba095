// Says whether a history is linearizable, quickly enough for long recordings and for every
// candidate. It searches for a sequential order, but skips those that can't do better than another.
import ./history { Answer, Call, Entry }

pub type Verdict = linearizable | violated | undecided

// The search is exponential at worst, so it gives up once the dead ends that it remembers fill this
// many words of memory, and some more for each event.
pub table Effort | words: Int {
  quick          | 1 << 21
  full           | 1 << 27
}

const words_per_event = 256
const words_per_position = 16  // Besides the contents of its lists.

pub fn check(capacity: Int, history: [Entry], effort: Effort) -> Verdict {
  // A long queue can be in very many orders, and the last search has to try them all before it can
  // say no. So cheaper tests, which every linearizable history passes, come first.
  events = to_events(history) else return :violated
  soonest = soonest_leaves(events)
  if has_overtaking(events, soonest) { return :violated }
  if Search(capacity, events, soonest, :any_item).run(effort) is :violated { return :violated }
  Search(capacity, events, soonest, :oldest_item).run(effort)
}

// Stands for a value in the queue. The values that are never dequeued share one, `stays`, since
// their order can't be seen.
type Item = Int
const stays = 0

type Effect = adds(Item) | removes(Item) | sees_full | sees_empty

// An item that's added leaves no sooner than `leaves_from`, and no later than `leaves_by`.
type Event {
  effect: Effect,
  started: Int,
  ended: Int,
  leaves_from: Int = 0,
  leaves_by: Int = never_step,
}

// Later than any step.
const never_step = Int.max_value()

// A value that's dequeued `count` times. One of those dequeues ran from `started` to `ended`.
type Departure { item: Item, started: Int, ended: Int, count: Int = 0, enqueue_count: Int = 0 }

fn find_departures(history: [Entry]) -> Map<Int, Departure> {
  var departures = Map<Int, Departure>()
  for at, entry in history {
    :value(value) = entry.answer else continue
    first = Departure { item: at + 1, started: entry.started, ended: entry.ended }
    departures.get_or_insert(value, first).count += 1
  }

  for entry in history {
    (:enqueue(value), :ok) = (entry.call, entry.answer) else continue
    if edit departures.get(value) is some(departure) { departure.enqueue_count += 1 }
  }

  departures
}

// Returns the events in the order in which they started, or none if a queue never gives one of
// the answers, or a value is dequeued more often than it's enqueued.
fn to_events(history: [Entry]) -> List<Event>? {
  departures = find_departures(history)
  if departures.any((_, departure) => departure.count > departure.enqueue_count) { return none }

  var events = List<Event>()
  for entry in history {
    var event = Event { effect: :sees_full, started: entry.started, ended: entry.ended }
    match (entry.call, entry.answer) {
      (:enqueue(value), :ok) => if departures.get(value) is some(departure) {
        event.effect = :adds(departure.item)

        // If a value is enqueued more than once, there's no telling which dequeue is whose.
        if departure.enqueue_count == 1 {
          event.leaves_from = departure.started
          event.leaves_by = departure.ended
        }
      } else {
        event.effect = :adds(stays)
        event.leaves_from = never_step
      }
      (:enqueue(_), :full) => event.effect = :sees_full
      (:dequeue, :value(value)) => {
        departure = departures.get(value) else panic("each dequeued value has a departure")
        event.effect = :removes(departure.item)
      }
      (:dequeue, :empty) => event.effect = :sees_empty
      else => return none
    }

    events.push(event)
  }

  events.sort_by_int(event => event.started)
  events
}

// For each position in `events`, the least `leaves_by` from there on.
fn soonest_leaves(events: [Event]) -> List<Int> {
  var soonest = List.filled(events.size + 1, never_step)
  for at, event in reverse events { soonest[at] = min(event.leaves_by, soonest[at + 1]) }
  soonest
}

// Whether an item left before it was added, or before one that was surely ahead of it.
fn has_overtaking(events: [Event], soonest_leaves: [Int]) -> Bool {
  events.any(event => {
    first_behind = events.partition_point(other => other.started <= event.ended)
    event.leaves_by < event.started or soonest_leaves[first_behind] < event.leaves_from
  })
}

// Which item a dequeue may take.
type Removal = oldest_item | any_item

// An order that's being built. It has placed the first `seen` events, apart from those in `open`,
// which are the ones that may come next.
type Search {
  capacity: Int,
  events: [Event],
  soonest_leaves: [Int],
  removal: Removal,
  seen: Size = 0,
  open: List<Size> = [],  // Listed by when they ended.
  placed: List<Size> = [],
  added: List<Item> = [],
  removed_count: Size = 0,
  held_counts: List<Int>,  // By item.
}

// A point at which the search had a choice, with the choices that it has yet to try.
type Fork { seen: Size, open: List<Size>, placed_count: Size, choices: List<Size> }

// All that decides how an order can go on.
type Position { seen: Size, open: List<Size>, items: List<Item> }

fn Search.new(capacity: Int, events: [Event], soonest_leaves: [Int], removal: Removal) -> Search {
  held_counts = List.filled(events.size + 1, 0)
  Search { capacity, events, soonest_leaves, removal, held_counts }
}

fn Search.run(take self, effort: Effort) -> Verdict {
  var forks = List<Fork>(), dead_ends = Set<Position>(), choices = List<Size>()
  var words_left = effort.words + words_per_event * @events.size
  loop {
    @open_more()
    if @open.is_empty() { return :linearizable }

    @list_choices(edit choices)
    if choices.size > 1 and (dead_ends.is_empty() or not dead_ends.has(@position())) {
      forks.push(Fork { seen: @seen, open: @open, placed_count: @placed.size, choices })
    } else if choices.size == 1 {
      @place(choices[0])
      continue
    }

    // Take the next choice of the latest fork that has one left.
    loop {
      edit fork = forks.last() else return :violated
      @go_back_to(fork)
      if fork.choices.pop() is some(choice) {
        @place(choice)
        break
      }

      position = @position()
      words_left -= words_per_position + position.open.size + position.items.size
      if words_left < 0 { return :undecided }
      dead_ends.add(position)
      _ = forks.pop()
    }
  }
}

// If any item may be taken, their order doesn't matter, and the placed events say which they are.
fn Search.position(self) -> Position {
  items = if @removal is :oldest_item { @added[@removed_count..] } else { [] }
  Position { seen: @seen, open: @open, items }
}

// Opens each event that started before any of the unplaced ones ended.
fn Search.open_more(edit self) {
  while @events.get(@seen) is some(event) {
    if @open.first() is some(due) and @events[due].ended < event.started { return }
    at = @open.partition_point(open => @events[open].ended <= event.ended)
    @open.insert(at, @seen)
    @seen += 1
  }
}

// Lists the open events that are worth placing next, with the most promising last.
fn Search.list_choices(self, edit choices: List<Size>) {
  choices.clear()
  size = @added.size - @removed_count
  var soonest_leave = @soonest_leaves[@seen]
  for open in @open { soonest_leave = min(soonest_leave, @events[open].leaves_by) }

  for open in @open {
    event = @events[open]
    fits = match event.effect {
      // An item can't go ahead of one that has to leave before it can.
      :adds(_) => size < @capacity and event.leaves_from <= soonest_leave
      :removes(item) =>
        @held_counts[item] > 0 and (@removal is :any_item or @added[@removed_count] == item)
      :sees_full => size == @capacity
      :sees_empty => size == 0
    }

    if not fits { continue }

    // An event that changes nothing is best placed as soon as it fits.
    if event.effect is :sees_full | :sees_empty {
      choices.clear()
      return choices.push(open)
    }

    // Of two with the same effect, the one that ended first is best placed first.
    if choices.all(choice => @events[choice].effect != event.effect) { choices.push(open) }
  }

  // Items that are added in the wrong order may not cause trouble until they leave, and by then
  // there are too many forks to go back through. So add them as late as possible, when their rivals
  // are open too, and in the order in which they seem to leave.
  must_add = @events[@open[0]].effect is :adds(_) | :sees_full
  choices.sort_by(choice => {
    event = @events[choice]
    ((event.effect is :adds(_)) != must_add, event.leaves_by)
  })

  choices.reverse()
}

fn Search.place(edit self, event: Size) {
  @open.retain(open => open != event)
  @placed.push(event)
  match @events[event].effect {
    :adds(item) => {
      @added.push(item)
      @held_counts[item] += 1
    }
    :removes(item) => {
      @removed_count += 1
      @held_counts[item] -= 1
    }
    :sees_full | :sees_empty => {}
  }
}

fn Search.go_back_to(edit self, fork: Fork) {
  for event in @placed[fork.placed_count..] {
    match @events[event].effect {
      :adds(item) => {
        _ = @added.pop()
        @held_counts[item] -= 1
      }
      :removes(item) => {
        @removed_count -= 1
        @held_counts[item] += 1
      }
      :sees_full | :sees_empty => {}
    }
  }

  @placed.truncate(fork.placed_count)
  @seen = fork.seen
  @open = fork.open
}
