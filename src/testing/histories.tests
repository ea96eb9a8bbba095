// Histories for the tests of all three checkers.
import random
import ../queue/history { Answer, Call, Entry }

pub fn enqueue(value: Int, answer: Answer, started: Size, ended: Size) -> Entry {
  Entry { thread: 0, call: :enqueue(value), answer, started, ended }
}

pub fn dequeue(answer: Answer, started: Size, ended: Size) -> Entry {
  Entry { thread: 0, call: :dequeue, answer, started, ended }
}

// A correct queue's history, in the order in which its operations took effect. Each overlaps up to
// `reach` others on either side, and the values repeat after `value_count` operations.
pub fn correct_history(
  edit rng: random.Rng,
  capacity: Int,
  size: Int,
  reach: Int,
  value_count: Int,
) -> List<Entry> {
  var entries = List<Entry>(), items = List<Int>()
  for at in 0..size {
    started = reach + at - rng.below(reach + 1)
    ended = reach + at + rng.below(reach + 1)
    if rng.chance(0.5) {
      value = at % value_count
      has_room = items.size < capacity
      if has_room { items.push(value) }
      entries.push(enqueue(value, if has_room { :ok } else { :full }, started, ended))
    } else {
      answer: Answer = if items.is_empty() { :empty } else { :value(items.remove(0)) }
      entries.push(dequeue(answer, started, ended))
    }
  }

  entries
}

// A shuffled history that's correct but for a few changes, which may or may not break it.
pub fn doubtful_history(edit rng: random.Rng, capacity: Int, max_size: Int) -> List<Entry> {
  size = rng.between(1, max_size)
  reach = rng.below(4)
  value_count = if rng.chance(0.25) { 2 } else { size }
  var entries = correct_history(edit rng, capacity, size, reach, value_count)
  for _ in 0..rng.below(3) {
    edit entry = entries[rng.below(size)]
    if rng.chance(0.5) {
      moment = rng.below(size + 2 * reach)
      entry = Entry { ..entry, started: moment, ended: moment + rng.below(3) }
    } else {
      entry.answer = other_answer(edit rng, entry.call, value_count)
    }
  }

  rng.shuffle(edit entries)
  entries
}

fn other_answer(edit rng: random.Rng, call: Call, value_count: Int) -> Answer {
  match (call, rng.below(6)) {
    (:enqueue(_), 0..=2) => :ok
    (:enqueue(_), _) => :full
    (:dequeue, 0) => :garbage
    (:dequeue, 1..=2) => :empty
    (:dequeue, _) => :value(rng.below(value_count))
  }
}
