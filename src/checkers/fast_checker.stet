// The fast checker says whether a history is linearizable, quickly enough for long recordings and
// for every candidate of `shrink`. It isn't proved, and it may give up.
import ../queue/history { Answer, Call, Entry }

pub type Verdict = linearizable | violated | undecided

// The search is exponential at worst, so it gives up once the dead ends that it remembers fill this
// many words of memory, and some more for each event.
pub table Effort | words: Int {
  quick          | 1 << 21
  full           | 1 << 27
}

const words_per_event = 256
const words_per_position = 20  // Besides the contents of its lists.

pub fn check(capacity: Int, history: [Entry], effort: Effort) -> Verdict {
  // A long queue can be in very many orders, and the last search has to try them all before it can
  // say no. So cheaper tests, which every linearizable history passes, come first.
  events = to_events(history) else return :violated
  if has_overtaking(events) { return :violated }
  removals = events.filter(event => event.effect is :removes(_))

  // Most histories meet so few dead ends that they need no more of those tests.
  at_a_glance = Search(capacity, events, removals, :oldest_item).run(events.size)
  if at_a_glance is not :undecided { return at_a_glance }

  if has_wrong_size(capacity, events) { return :violated }
  words = effort.words + words_per_event * events.size
  if Search(capacity, events, removals, :any_item).run(words) is :violated { return :violated }
  Search(capacity, events, removals, :oldest_item).run(words)
}

// Stands for a value in the queue. The values that are never dequeued share one, `stays`, since
// their order can't be seen.
type Item = Int
const stays = 0

type Effect = adds(Item) | removes(Item) | sees_full | sees_empty

type Event { effect: Effect, started: Int, ended: Int }

// Every item in these events is below this.
fn item_count(events: [Event]) -> Int { events.size + 1 }

// Later than any step.
const never_step = Int.max_value()

// A value that's dequeued, with how often it leaves the queue and how often it enters.
type Departure { item: Item, dequeue_count: Int = 0, enqueue_count: Int = 0 }

fn find_departures(history: [Entry]) -> Map<Int, Departure> {
  var departures = Map<Int, Departure>()
  for at, entry in history {
    :value(value) = entry.answer else continue
    departures.get_or_insert(value, Departure { item: at + 1 }).dequeue_count += 1
  }

  for entry in history {
    (:enqueue(value), :ok) = (entry.call, entry.answer) else continue
    if edit departures.get(value) is some(departure) { departure.enqueue_count += 1 }
  }

  departures
}

// Returns the events in the order in which they started, or none if a queue never gives one of
// the answers, or a value is dequeued more often than it's enqueued.
fn to_events(history: [Entry]) -> List<Event>? {
  departures = find_departures(history)
  for _, departure in departures {
    if departure.dequeue_count > departure.enqueue_count { return none }
  }

  var events = List<Event>()
  for entry in history {
    effect = try effect_of(entry, departures)
    events.push(Event { effect, started: entry.started, ended: entry.ended })
  }

  events.sort_by_int(event => event.started)
  events
}

fn effect_of(entry: Entry, departures: Map<Int, Departure>) -> Effect? {
  match (entry.call, entry.answer) {
    (:enqueue(value), :ok) => :adds(departures.get(value)?.item else stays)
    (:enqueue(_), :full) => :sees_full
    (:dequeue, :value(value)) => :removes(departures[value].item)
    (:dequeue, :empty) => :sees_empty
    else => none
  }
}

// Whether an event needs the queue to hold more items than it could by then, or fewer than it must.
fn has_wrong_size(capacity: Int, events: [Event]) -> Bool {
  adds = Tally(events.filter(event => event.effect is :adds(_)))
  removals = Tally(events.filter(event => event.effect is :removes(_)))
  events.any(event => {
    least = adds.surely_before(event) - removals.maybe_before(event)
    most = adds.maybe_before(event) - removals.surely_before(event)
    match event.effect {
      :adds(_) => least >= capacity
      :removes(_) => most <= 0
      :sees_full => most < capacity
      :sees_empty => least > 0
    }
  })
}

// When some events started and when they ended, each in order.
type Tally { starts: List<Int>, ends: List<Int> }

fn Tally.new(events: [Event]) -> Tally {
  Tally {
    starts: events.map(event => event.started),
    ends: events.map(event => event.ended).sorted(),
  }
}

fn Tally.surely_before(self, event: Event) -> Int {
  @ends.partition_point(end => end < event.started)
}

fn Tally.maybe_before(self, event: Event) -> Int {
  @starts.partition_point(start => start <= event.ended)
}

// Whether an item left before it was added, or before one that was surely ahead of it.
fn has_overtaking(events: [Event]) -> Bool {
  exits = find_exits(events)
  deadlines = soonest_deadlines(events, exits)
  events.any(event => {
    :adds(item) = event.effect else return false
    first_behind = events.partition_point(other => other.started <= event.ended)
    exits[item].latest < event.started or deadlines[first_behind] < exits[item].earliest
  })
}

// The steps between which an item leaves the queue.
type Exit { earliest: Int, latest: Int }

const unknown_exit = Exit { earliest: 0, latest: never_step }

// By item.
fn find_exits(events: [Event]) -> List<Exit> {
  var exits = List.filled(item_count(events), unknown_exit)
  for event in events {
    :removes(item) = event.effect else continue
    exits[item] = Exit { earliest: event.started, latest: event.ended }
  }

  // If an item is added more than once, there's no telling which removal is whose.
  var is_added = List.filled(item_count(events), false)
  for event in events {
    :adds(item) = event.effect else continue
    if is_added[item] { exits[item] = unknown_exit }
    is_added[item] = true
  }

  exits[stays] = Exit { earliest: never_step, latest: never_step }
  exits
}

// For each position in `events`, the first step by which an item added from there on has left.
fn soonest_deadlines(events: [Event], exits: [Exit]) -> List<Int> {
  var soonest = List.filled(events.size + 1, never_step)
  for at, event in reverse events {
    deadline = if event.effect is :adds(item) { exits[item].latest } else { never_step }
    soonest[at] = min(deadline, soonest[at + 1])
  }

  soonest
}

// How far an order has got through some events. It has placed the first `seen` of them, apart from
// those in `open`, which are the ones that may come next. Those are listed by when they ended.
type Frontier { seen: Size = 0, open: List<Size> = [] }

fn Frontier.new(events: [Event]) -> Frontier {
  var frontier = Frontier {}
  frontier.open_more(events)
  frontier
}

// Opens each event that started before any of the unplaced ones ended.
fn Frontier.open_more(edit self, events: [Event]) {
  while events.get(@seen) is some(event) {
    if @open.first() is some(due) and events[due].ended < event.started { return }
    at = @open.partition_point(open => events[open].ended <= event.ended)
    @open.insert(at, @seen)
    @seen += 1
  }
}

fn Frontier.place(edit self, events: [Event], event: Size) {
  @open.retain(open => open != event)
  @open_more(events)
}

// Which item a dequeue may take.
type Removal = oldest_item | any_item

// An order that's being built.
//
// Items leave in the order in which they're added. So each is promised to one of the `removals` as
// it's added, and can only be added if one that may come next takes it. Otherwise an item that's
// added out of turn would go unnoticed until it reached the front.
type Search {
  capacity: Int,
  events: [Event],
  removals: [Event],
  removal: Removal,
  next: Frontier,      // Of `events`.
  promised: Frontier,  // Of `removals`.
  placed: List<Size> = [],
  added: List<Item> = [],
  removed_count: Size = 0,
  held_counts: List<Int>,  // By item.
}

// A point at which the search had a choice, with the choices that it has yet to try.
type Fork { next: Frontier, promised: Frontier, placed_count: Size, choices: List<Size> }

// All that decides how an order can go on.
type Position { next: Frontier, promised: Frontier, items: List<Item> }

fn Search.new(capacity: Int, events: [Event], removals: [Event], removal: Removal) -> Search {
  Search {
    capacity,
    events,
    removals,
    removal,
    next: Frontier(events),
    promised: Frontier(removals),
    held_counts: List.filled(item_count(events), 0),
  }
}

fn Search.run(take self, words: Int) -> Verdict {
  var forks = List<Fork>(), dead_ends = Set<Position>(), choices = List<Size>()
  var words_left = words
  loop {
    if @next.open.is_empty() { return :linearizable }

    @list_choices(edit choices)
    if choices.size > 1 and (dead_ends.is_empty() or not dead_ends.has(@position())) {
      forks.push(Fork { next: @next, promised: @promised, placed_count: @placed.size, choices })
    } else if choices.size == 1 {
      @place(choices[0])
      continue
    }

    // Take the next choice of the latest fork that has one left.
    loop {
      edit fork = forks.last() else return :violated
      @go_back_to(fork)
      if fork.choices.pop() is some(choice) {
        @place(choice)
        break
      }

      position = @position()
      words_left -= position.words()
      if words_left < 0 { return :undecided }
      dead_ends.add(position)
      _ = forks.pop()
    }
  }
}

// If any item may be taken, their order doesn't matter, and the frontiers say which they are.
fn Search.position(self) -> Position {
  items = if @removal is :oldest_item { @added[@removed_count..] } else { [] }
  Position { next: @next, promised: @promised, items }
}

fn Position.words(self) -> Int {
  words_per_position + @next.open.size + @promised.open.size + @items.size
}

// Once every removal has been promised an item, the rest stay, whatever their values.
fn Search.effect(self, event: Size) -> Effect {
  effect = @events[event].effect
  if effect is :adds(_) and @promised.open.is_empty() { :adds(stays) } else { effect }
}

// Of the removals that may be promised this item next, the one that ended first.
fn Search.taker(self, item: Item) -> Size? {
  @promised.open.first_where(open => @removals[open].effect == :removes(item))
}

// Lists the open events that are worth placing next, with the most promising last.
fn Search.list_choices(self, edit choices: List<Size>) {
  choices.clear()
  size = @added.size - @removed_count
  for open in @next.open {
    effect = @effect(open)
    fits = match effect {
      :adds(item) => size < @capacity and (@promised.open.is_empty() or @taker(item) is not none)
      :removes(item) =>
        @held_counts[item] > 0 and (@removal is :any_item or @added[@removed_count] == item)
      :sees_full => size == @capacity
      :sees_empty => size == 0
    }

    if not fits { continue }

    // An event that changes nothing is best placed as soon as it fits.
    if effect is :sees_full | :sees_empty {
      choices.clear()
      return choices.push(open)
    }

    // Of two with the same effect, the one that ended first is best placed first.
    if choices.all(choice => @effect(choice) != effect) { choices.push(open) }
  }

  // Items that are added in the wrong order may not cause trouble until they leave, and by then
  // there are too many forks to go back through. So add them as late as possible, when their rivals
  // are open too, and in the order in which they seem to leave.
  must_add = @events[@next.open[0]].effect is :adds(_) | :sees_full
  choices.sort_by(choice => {
    :adds(item) = @effect(choice) else return (must_add, never_step)
    (not must_add, @taker(item).map(taker => @removals[taker].ended) else never_step)
  })

  choices.reverse()
}

fn Search.place(edit self, event: Size) {
  match @effect(event) {
    :adds(item) => {
      @added.push(item)
      @held_counts[item] += 1
      if @taker(item) is some(taker) { @promised.place(@removals, taker) }
    }
    :removes(item) => {
      @removed_count += 1
      @held_counts[item] -= 1
    }
    :sees_full | :sees_empty => {}
  }

  @next.place(@events, event)
  @placed.push(event)
}

fn Search.go_back_to(edit self, fork: Fork) {
  for event in @placed[fork.placed_count..] {
    match @events[event].effect {
      :adds(_) => {
        item = @added.pop() else panic("the event added an item")
        @held_counts[item] -= 1
      }
      :removes(item) => {
        @removed_count -= 1
        @held_counts[item] += 1
      }
      :sees_full | :sees_empty => {}
    }
  }

  @placed.truncate(fork.placed_count)
  @next = fork.next
  @promised = fork.promised
}
