// Judges a history by trying every sequential order. That's slow if many operations overlap, but
// it's proved to miss none, so it has the last word on the schedule that's reported.
import ./history { Answer, Entry, explains, plain_answer }

// The first operation to end whose answer no order explains. In one of the orders that explain all
// that ended before it, the queue then holds `items`, and a plain one answers `expected`.
pub data Violation { culprit: Entry, items: List<Int>, expected: Answer }

// Returns none if some order of `entries` explains them, for a queue that starts with `items`.
pub fn find_violation(capacity: Int, items: [Int], entries: [Entry]) -> Violation? {
  // If there's a violation, no order explains the entries.
  claim if result is not none {
    every order: List<Entry> {
      if is_permutation(order, entries) { not explains(capacity, items, order) }
    }
  }

  // Nothing that starts after `due` has ended may come before it.
  due = entries.min_by(entry => entry.ended) else return none
  var furthest = Violation {
    culprit: due,
    items,
    expected: plain_answer(capacity, items, due.call),
  }

  for at, entry in entries {
    invariant every order: List<Entry> {
      if is_permutation(order, entries) and entries[..at].has(order[0]) {
        not explains(capacity, items, order)
      }
    }

    if entry.started > due.ended { continue }
    if entry.answer != plain_answer(capacity, items, entry.call) { continue }

    var rest = copy entries
    rest.remove(at)
    violation = try find_violation(capacity, items_after(items, entry), rest)
    prove every order: List<Entry> {
      if is_permutation(order, entries) and order[0] == entry {
        not explains(capacity, items, order)
      }
    } by {
      rests_match(order, entries, at)
      prove not explains(capacity, items_after(items, entry), order[1..])
    }

    if violation.culprit.ended >= furthest.culprit.ended { furthest = violation }
  }

  furthest
}

// `entry` has the answer that a plain queue gives.
fn items_after(items: [Int], entry: Entry) -> List<Int> {
  match (entry.call, entry.answer) {
    (:enqueue(value), :ok) => items + [value]
    (:dequeue, :value(_)) => copy items[1..]
    else => copy items
  }
}

proof fn rests_match(order: [Entry], entries: [Entry], at: Int) {
  require is_permutation(order, entries), 0 <= at < entries.size
  require order.size > 0, order[0] == entries[at]
  claim is_permutation(order[1..], entries.without(at))
}
