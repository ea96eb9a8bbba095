// Searches for a sequential order of the events, but skips those that can't do better than another.
part of fast_checker

// How far an order has got through some events. It has placed the first `seen` of them, apart from
// those in `open`, which are the ones that may come next. Those are listed by when they ended.
type Frontier { seen: Size = 0, open: List<Size> = [] }

fn Frontier.new(events: [Event]) -> Frontier {
  var frontier = Frontier {}
  frontier.open_more(events)
  frontier
}

// Opens each event that started before any of the unplaced ones ended.
fn Frontier.open_more(edit self, events: [Event]) {
  while events.get(@seen) is some(event) {
    if @open.first() is some(due) and events[due].ended < event.started { return }
    at = @open.partition_point(open => events[open].ended <= event.ended)
    @open.insert(at, @seen)
    @seen += 1
  }
}

fn Frontier.place(edit self, events: [Event], event: Size) {
  @open.retain(open => open != event)
  @open_more(events)
}

// Which of the items in the queue a dequeue may take. A real queue only gives the oldest.
type DequeueRule = oldest_item | any_item

// An order that's being built.
//
// Items leave in the order in which they're added. So each is promised to one of the `removals` as
// it's added, and can only be added if one that may come next takes it. Otherwise an item that's
// added out of turn would go unnoticed until it reached the front.
type Search {
  capacity: Int,
  events: [Event],
  removals: List<Event>,  // The events that remove an item.
  rule: DequeueRule,
  next: Frontier,      // Of `events`.
  promised: Frontier,  // Of `removals`.
  placed: List<Size> = [],
  added: List<Item> = [],
  removed_count: Size = 0,
  held_counts: List<Int>,  // By item.
}

// A point at which the search had a choice, with the choices that it has yet to try.
type Fork { next: Frontier, promised: Frontier, placed_count: Size, choices: List<Size> }

// All that decides how an order can go on.
type Position { next: Frontier, promised: Frontier, items: List<Item> }

fn Search.new(capacity: Int, events: [Event], rule: DequeueRule) -> Search {
  removals = events.filter(event => event.effect is :removes(_))
  promised = Frontier(removals)
  Search {
    capacity,
    events,
    removals,
    rule,
    next: Frontier(events),
    promised,
    held_counts: List.filled(item_count(events), 0),
  }
}

fn Search.run(take self, words: Int) -> Verdict {
  var forks = List<Fork>(), dead_ends = Set<Position>(), choices = List<Size>()
  var words_left = words
  loop {
    if @next.open.is_empty() { return :linearizable }

    @list_choices(edit choices)
    if choices.size > 1 and (dead_ends.is_empty() or not dead_ends.has(@position())) {
      forks.push(Fork { next: @next, promised: @promised, placed_count: @placed.size, choices })
    } else if choices.size == 1 {
      @place(choices[0])
      continue
    }

    // Take the next choice of the latest fork that has one left.
    loop {
      edit fork = forks.last() else return :violated
      @go_back_to(fork)
      if fork.choices.pop() is some(choice) {
        @place(choice)
        break
      }

      position = @position()
      words_left -= position.words()
      if words_left < 0 { return :undecided }
      dead_ends.add(position)
      _ = forks.pop()
    }
  }
}

// If any item may be taken, their order doesn't matter, and the frontiers say which they are.
fn Search.position(self) -> Position {
  items = if @rule is :oldest_item { @added[@removed_count..] } else { [] }
  Position { next: @next, promised: @promised, items }
}

const words_per_position = 20  // Besides the contents of its lists.

fn Position.words(self) -> Int {
  words_per_position + @next.open.size + @promised.open.size + @items.size
}

// Once every removal has been promised an item, the rest stay, whatever their values.
fn Search.effect(self, event: Size) -> Effect {
  effect = @events[event].effect
  if effect is :adds(_) and @promised.open.is_empty() { :adds(stays) } else { effect }
}

// Of the removals that may be promised this item next, the one that ended first.
fn Search.taker(self, item: Item) -> Size? {
  @promised.open.first_where(open => @removals[open].effect == :removes(item))
}

// Lists the open events that are worth placing next, with the most promising last.
fn Search.list_choices(self, edit choices: List<Size>) {
  choices.clear()
  size = @added.size - @removed_count
  for open in @next.open {
    effect = @effect(open)
    fits = match effect {
      :adds(item) => size < @capacity and (@promised.open.is_empty() or @taker(item) is not none)
      :removes(item) =>
        @held_counts[item] > 0 and (@rule is :any_item or @added[@removed_count] == item)
      :sees_full => size == @capacity
      :sees_empty => size == 0
    }

    if not fits { continue }

    // An event that changes nothing is best placed as soon as it fits.
    if effect is :sees_full | :sees_empty {
      choices.clear()
      return choices.push(open)
    }

    // Of two with the same effect, the one that ended first is best placed first.
    if choices.all(choice => @effect(choice) != effect) { choices.push(open) }
  }

  // Items that are added in the wrong order may not cause trouble until they leave, and by then
  // there are too many forks to go back through. So add them as late as possible, when their rivals
  // are open too, and in the order in which they seem to leave.
  must_add = @events[@next.open[0]].effect is :adds(_) | :sees_full
  choices.sort_by(choice => {
    :adds(item) = @effect(choice) else return (must_add, never_step)
    (not must_add, @taker(item).map(taker => @removals[taker].ended) else never_step)
  })

  choices.reverse()
}

fn Search.place(edit self, event: Size) {
  match @effect(event) {
    :adds(item) => {
      @added.push(item)
      @held_counts[item] += 1
      if @taker(item) is some(taker) { @promised.place(@removals, taker) }
    }
    :removes(item) => {
      @removed_count += 1
      @held_counts[item] -= 1
    }
    :sees_full | :sees_empty => {}
  }

  @next.place(@events, event)
  @placed.push(event)
}

fn Search.go_back_to(edit self, fork: Fork) {
  for event in @placed[fork.placed_count..] {
    match @events[event].effect {
      :adds(_) => {
        item = @added.pop() else panic("the event added an item")
        @held_counts[item] -= 1
      }
      :removes(item) => {
        @removed_count -= 1
        @held_counts[item] += 1
      }
      :sees_full | :sees_empty => {}
    }
  }

  @placed.truncate(fork.placed_count)
  @next = fork.next
  @promised = fork.promised
}
