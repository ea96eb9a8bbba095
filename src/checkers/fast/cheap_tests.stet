// Faults that can be seen without a search. A history that has one isn't linearizable, but one that
// has none may not be either.
part of fast_checker

// Whether an item left before it was added, or before one that was surely ahead of it.
fn has_overtaking(events: [Event]) -> Bool {
  exits = find_exits(events)
  deadlines = soonest_deadlines(events, exits)
  events.any(event => {
    :adds(item) = event.effect else return false
    first_behind = events.partition_point(other => other.started <= event.ended)
    exits[item].latest < event.started or deadlines[first_behind] < exits[item].earliest
  })
}

// The steps between which an item leaves the queue.
type Exit { earliest: Int, latest: Int }

const unknown_exit = Exit { earliest: 0, latest: never_step }

// By item.
fn find_exits(events: [Event]) -> List<Exit> {
  var exits = List.filled(item_count(events), unknown_exit)
  for event in events {
    :removes(item) = event.effect else continue
    exits[item] = Exit { earliest: event.started, latest: event.ended }
  }

  // If an item is added more than once, there's no telling which removal is whose.
  var is_added = List.filled(item_count(events), false)
  for event in events {
    :adds(item) = event.effect else continue
    if is_added[item] { exits[item] = unknown_exit }
    is_added[item] = true
  }

  exits[stays] = Exit { earliest: never_step, latest: never_step }
  exits
}

// For each position in `events`, the first step by which an item added from there on has left.
fn soonest_deadlines(events: [Event], exits: [Exit]) -> List<Int> {
  var soonest = List.filled(events.size + 1, never_step)
  for at, event in reverse events {
    deadline = if event.effect is :adds(item) { exits[item].latest } else { never_step }
    soonest[at] = min(deadline, soonest[at + 1])
  }

  soonest
}

// Whether an event needs the queue to hold more items than it could by then, or fewer than it must.
fn has_wrong_size(capacity: Int, events: [Event]) -> Bool {
  adds = Tally(events.filter(event => event.effect is :adds(_)))
  removals = Tally(events.filter(event => event.effect is :removes(_)))
  events.any(event => {
    least = adds.surely_before(event) - removals.maybe_before(event)
    most = adds.maybe_before(event) - removals.surely_before(event)
    match event.effect {
      :adds(_) => least >= capacity
      :removes(_) => most <= 0
      :sees_full => most < capacity
      :sees_empty => least > 0
    }
  })
}

// When some events started and when they ended, each in order.
type Tally { starts: List<Int>, ends: List<Int> }

fn Tally.new(events: [Event]) -> Tally {
  Tally {
    starts: events.map(event => event.started),
    ends: events.map(event => event.ended).sorted(),
  }
}

fn Tally.surely_before(self, event: Event) -> Int {
  @ends.partition_point(end => end < event.started)
}

fn Tally.maybe_before(self, event: Event) -> Int {
  @starts.partition_point(start => start <= event.ended)
}
