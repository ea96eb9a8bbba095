// The designs of queue that several tests use, each at any capacity.
import ../queue/model { End, Model }

// Two enqueues that overlap can overwrite each other.
pub fn unguarded(capacity: Int) -> Model {
  Model { capacity, enqueue: End { sync: :plain }, dequeue: End { sync: :plain } }
}

// This one is sound.
pub fn two_locks(capacity: Int) -> Model {
  Model { capacity, enqueue: End { sync: :lock }, dequeue: End { sync: :lock } }
}

// An enqueue claims its slot before it writes it, so a dequeue can get there first.
pub fn early_claim(capacity: Int) -> Model {
  enqueue = End { sync: :cas, order: :counter_first }
  Model { capacity, enqueue, dequeue: End { sync: :cas } }
}

// A dequeue gives up its slot before it reads it. If the queue was full, it can find the next
// lap's value there.
pub fn late_read(capacity: Int) -> Model {
  Model { ..two_locks(capacity), dequeue: End { sync: :cas, order: :counter_first } }
}

// This has `late_read`'s fault, though its dequeues take a lock.
pub fn overflowing(capacity: Int) -> Model {
  Model { ..two_locks(capacity), dequeue: End { sync: :lock, order: :counter_first } }
}

// This has the faults of both `early_claim` and `late_read`.
pub fn counters_first(capacity: Int) -> Model {
  end = End { sync: :cas, order: :counter_first }
  Model { capacity, enqueue: end, dequeue: end }
}

// The counters wrap after two laps, so a dequeue that stalls can take a new count for an old one.
pub fn aba(capacity: Int) -> Model {
  Model { ..two_locks(capacity), dequeue: End { sync: :cas }, counters_wrap_at: 2 * capacity }
}

// A lock for the dequeues makes `aba` sound.
pub fn mended_aba(capacity: Int) -> Model {
  Model { ..aba(capacity), dequeue: End { sync: :lock } }
}

const aba_file: [u8] = embed "../../examples/aba.json"
const early_claim_file: [u8] = embed "../../examples/early-claim.json"
const two_locks_file: [u8] = embed "../../examples/two-locks.json"

test "each file in examples/ has the design of the same name" {
  expect model.parse(aba_file) == aba(2)
  expect model.parse(early_claim_file) == early_claim(8)
  expect model.parse(two_locks_file) == two_locks(8)
}
