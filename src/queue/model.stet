// The configuration of the simulated queue, which is a ring buffer. Enqueues advance its tail, and
// dequeues its head.
import json { Json }

pub type Capacity = Int where it >= 1

// How an operation advances its counter: by a plain store, by a compare-and-swap that starts the
// operation again if it fails, or by a plain store while it holds a lock for its end of the queue.
pub type Sync = plain | cas | lock

// Whether an operation uses its slot before it advances its counter, or after.
pub type Order = slot_first | counter_first

// How the operations at one end of the queue work.
pub data End { sync: Sync, order: Order = :slot_first }

// Both counters go back to 0 when they reach `counters_wrap_at`, if there is one.
pub data Model { capacity: Capacity, enqueue: End, dequeue: End, counters_wrap_at: Int? = none }
  where is_valid_wrap(counters_wrap_at, capacity),
    "counters_wrap_at must be a multiple of capacity, and larger than it"

pub Model is Json

// Any other wrap would skip slots, or make a full queue look empty, even with one thread.
fn is_valid_wrap(wrap_at: Int?, capacity: Capacity) -> Bool {
  limit = wrap_at else return true
  limit > capacity and limit % capacity == 0
}

pub fn parse(source: [u8]) -> Model { json.decode_strict<Model>(source) }

pub fn Model.next_count(self, count: Size) -> Size {
  if count + 1 == @counters_wrap_at { 0 } else { count + 1 }
}

pub fn Model.looks_full(self, head: Size, tail: Size) -> Bool {
  used = if @counters_wrap_at is some(limit) { (tail - head).floor_mod(limit) } else { tail - head }
  used >= @capacity
}

test "a model is read from JSON, and a mistake in it is refused" {
  ends = `"enqueue": {"sync": "lock"}, "dequeue": {"sync": "cas", "order": "counter_first"}`
  expect parse("\{\"capacity\": 2, \"counters_wrap_at\": 4, {ends}}") == Model {
    capacity: 2,
    enqueue: End { sync: :lock },
    dequeue: End { sync: :cas, order: :counter_first },
    counters_wrap_at: 4,
  }

  mistake = each(
    `"capacity": 0`,
    `"capacity": 2, "counters_wrap_at": 2`,
    `"capacity": 2, "counters_wrap_at": 5`,
    `"capacity": 2, "counters_wrap": 4`,
  )
  expect parse("\{{mistake}, {ends}}") fails json.Error { .. }
}
