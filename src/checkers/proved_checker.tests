import random
import ../testing/histories { correct_history, dequeue, doubtful_history, enqueue }

expect find_violation(1, [], []) is none

test "enqueues that overlap may take effect in either order, and others may not" {
  leaves = dequeue(:value(2), 4, 5)
  expect find_violation(2, [], [enqueue(1, :ok, 0, 2), enqueue(2, :ok, 1, 3), leaves]) is none
  expect find_violation(2, [], [enqueue(1, :ok, 0, 1), enqueue(2, :ok, 2, 3), leaves])
    == Violation { culprit: leaves, items: [1, 2], expected: :value(1) }
}

test "a queue is full at its capacity, and no sooner" {
  refused = [enqueue(1, :ok, 0, 1), enqueue(2, :full, 2, 3)]
  expect find_violation(1, [], refused) is none
  expect find_violation(2, [], refused)?.expected == :ok
  expect find_violation(1, [], [enqueue(1, :ok, 0, 1), enqueue(2, :ok, 2, 3)])?.expected == :full
}

test "of two dequeues that get the same value, the one that ends later is blamed" {
  late = dequeue(:value(1), 2, 9)
  expect find_violation(2, [], [enqueue(1, :ok, 0, 1), late, dequeue(:value(1), 3, 4)])
    == Violation { culprit: late, items: [], expected: :empty }
}

fn permutations(entries: [Entry]) -> List<List<Entry>> {
  if entries.is_empty() { return [[]] }
  var all = List<List<Entry>>()
  for at, entry in entries {
    for rest in permutations(entries[..at] + entries[at + 1..]) { all.push([entry] + rest) }
  }

  all
}

fn respects_time(order: [Entry]) -> Bool {
  every at in 0..order.size { order[at..].all(later => later.ended >= order[at].started) }
}

// When the first of the answers that this order gets wrong was given, if there's one.
fn first_wrong_end(capacity: Int, order: [Entry]) -> Int? {
  var queue = Deque<Int>(), wrong_ends = List<Int>()
  for entry in order {
    answer: Answer = match entry.call {
      :enqueue(_) if queue.size == capacity => :full
      :enqueue(value) => {
        queue.push_back(value)
        :ok
      }
      :dequeue => if queue.pop_front() is some(value) { :value(value) } else { :empty }
    }

    if answer != entry.answer { wrong_ends.push(entry.ended) }
  }

  wrong_ends.min()
}

test "the verdict and the culprit agree with trying each permutation" (seed: u64) {
  var rng = random.new(seed)
  capacity = rng.between(1, 3)
  entries = doubtful_history(edit rng, capacity, 6)
  stops = permutations(entries).filter(respects_time).map(order => first_wrong_end(capacity, order))

  violation = find_violation(capacity, [], entries)
  expect (violation is none) == stops.has(none)
  if violation is some(found) {
    expect entries.has(found.culprit)
    expect found.culprit.ended == stops.filter_map(stop => stop).max()
    expect found.expected != found.culprit.answer
  }
}

test "an enqueue isn't blamed for the room that a faulty dequeue made" {
  wrong = dequeue(:value(2), 2, 5)
  expect find_violation(1, [], [enqueue(1, :ok, 0, 1), wrong, enqueue(2, :ok, 3, 4)])
    == Violation { culprit: wrong, items: [1], expected: :value(1) }
}

test "of two operations that end together, the one that can't be explained is blamed" {
  wrong = dequeue(:garbage, 0, 1)
  expect find_violation(1, [], [dequeue(:empty, 0, 1), wrong])?.culprit == wrong
}

// The workers may leave any number of overlaps in a result, so the time mustn't multiply with each.
test "a late fault is found in a long history, if few operations overlap at once" (seed: u64) {
  var rng = random.new(seed)
  (capacity, size, reach) = (rng.between(1, 3), 120, rng.between(1, 2))
  var entries = correct_history(edit rng, capacity, size, reach, each(2, size))

  // One thread stalls from start to end. An operation that takes longer is no harder to explain.
  end = size + 2 * reach
  edit stalled = entries[rng.below(size)]
  stalled = Entry { ..stalled, started: 0, ended: end }
  rng.shuffle(edit entries)
  expect find_violation(capacity, [], entries) is none

  wrong = dequeue(:garbage, end + 1, end + 2)
  expect find_violation(capacity, [], entries + [wrong])?.culprit == wrong
}
