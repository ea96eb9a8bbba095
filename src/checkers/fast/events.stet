// Turns a history into events, which say what each operation did to the queue, and when.
part of fast_checker

// Stands for a value in the queue. The values that are never dequeued share one, `stays`, since
// their order can't be seen.
type Item = Int
const stays = 0

type Effect = adds(Item) | removes(Item) | sees_full | sees_empty

type Event { effect: Effect, started: Int, ended: Int }

// Every item in these events is below this.
fn item_count(events: [Event]) -> Int { events.size + 1 }

// Later than any step.
const never_step = Int.max_value()

// A value that's dequeued, with how often it leaves the queue and how often it enters.
type Departure { item: Item, dequeue_count: Int = 0, enqueue_count: Int = 0 }

fn find_departures(history: [Entry]) -> Map<Int, Departure> {
  var departures = Map<Int, Departure>()
  for at, entry in history {
    :value(value) = entry.answer else continue
    departures.get_or_insert(value, Departure { item: at + 1 }).dequeue_count += 1
  }

  for entry in history {
    (:enqueue(value), :ok) = (entry.call, entry.answer) else continue
    if edit departures.get(value) is some(departure) { departure.enqueue_count += 1 }
  }

  departures
}

// Returns the events in the order in which they started, or none if a queue never gives one of
// the answers, or a value is dequeued more often than it's enqueued.
fn to_events(history: [Entry]) -> List<Event>? {
  departures = find_departures(history)
  for _, departure in departures {
    if departure.dequeue_count > departure.enqueue_count { return none }
  }

  var events = List<Event>()
  for entry in history {
    effect = try effect_of(entry, departures)
    events.push(Event { effect, started: entry.started, ended: entry.ended })
  }

  events.sort_by_int(event => event.started)
  events
}

fn effect_of(entry: Entry, departures: Map<Int, Departure>) -> Effect? {
  match (entry.call, entry.answer) {
    (:enqueue(value), :ok) => :adds(departures.get(value)?.item else stays)
    (:enqueue(_), :full) => :sees_full
    (:dequeue, :value(value)) => :removes(departures[value].item)
    (:dequeue, :empty) => :sees_empty
    else => none
  }
}
