// Faults that can be seen without a search. A history that has one isn't linearizable, but one that
// has none may not be either.
part of fast_checker

// Whether an item left before it was added, or before one that was surely ahead of it.
fn has_overtaking(events: [Event]) -> Bool {
  exits = find_exits(events)

  // For each position in `events`, the first step by which an item added from there on has left.
  var deadlines = List.filled(events.size + 1, never_step)
  for at, event in reverse events {
    deadlines[at] = deadlines[at + 1]
    :adds(item) = event.effect else continue
    exit = exits[item]
    if exit.latest < event.started { return true }
    deadlines[at] = min(deadlines[at], exit.latest)

    // Only an item that leaves sooner can have overtaken this one, and usually there's none.
    if deadlines[at + 1] >= exit.earliest { continue }
    first_behind = events.partition_point(other => other.started <= event.ended)
    if deadlines[first_behind] < exit.earliest { return true }
  }

  false
}

// The steps between which an item leaves the queue.
type Exit { earliest: Int, latest: Int }

const unknown_exit = Exit { earliest: 0, latest: never_step }

// By item.
fn find_exits(events: [Event]) -> List<Exit> {
  var exits = List.filled(item_count(events), unknown_exit)
  var add_counts = List.filled(item_count(events), 0)
  for event in events {
    match event.effect {
      :adds(item) => add_counts[item] += 1
      :removes(item) => exits[item] = Exit { earliest: event.started, latest: event.ended }
      :sees_full | :sees_empty => {}
    }
  }

  // If an item is added more than once, there's no telling which removal is whose.
  for item, count in add_counts {
    if count > 1 { exits[item] = unknown_exit }
  }

  exits[stays] = Exit { earliest: never_step, latest: never_step }
  exits
}

// Whether an event needs the queue to hold more items than it could by then, or fewer than it must.
fn has_wrong_size(capacity: Int, events: [Event]) -> Bool {
  adds = Tally(events.filter(event => event.effect is :adds(_)))
  removals = Tally(events.filter(event => event.effect is :removes(_)))
  events.any(event => {
    least = adds.surely_before(event) - removals.maybe_before(event)
    most = adds.maybe_before(event) - removals.surely_before(event)
    match event.effect {
      :adds(_) => least >= capacity
      :removes(_) => most <= 0
      :sees_full => most < capacity
      :sees_empty => least > 0
    }
  })
}

// When some events started and when they ended, each in order.
type Tally { starts: List<Int>, ends: List<Int> }

fn Tally.new(events: [Event]) -> Tally {
  Tally {
    starts: events.map(event => event.started),
    ends: events.map(event => event.ended).sorted(),
  }
}

fn Tally.surely_before(self, event: Event) -> Int {
  @ends.partition_point(end => end < event.started)
}

fn Tally.maybe_before(self, event: Event) -> Int {
  @starts.partition_point(start => start <= event.ended)
}
