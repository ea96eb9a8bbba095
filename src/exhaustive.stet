// Judges a history by trying every sequential order. That's slow if many operations overlap, but
// it's proved to miss none, so it has the last word on the schedule that's reported.
import ./history { Answer, Call, Entry, explains, plain_answer }

// The culprit is the first operation whose answer no order explains, along with all the answers
// before it. In an order that does explain those, it finds `items` in the queue, and gets
// `expected`.
pub data Violation { culprit: Entry, items: List<Int>, expected: Answer }

// Returns none if some order of `entries` explains them, for a queue that starts with `items`.
pub fn find_violation(capacity: Int, items: [Int], entries: [Entry]) -> Violation? {
  // If there's a violation, no order explains the entries.
  claim if result is not none {
    every order: List<Entry> {
      if is_permutation(order, entries) { not explains(capacity, items, order) }
    }
  }

  // Nothing that starts after `due` has ended may come before it.
  due = entries.min_by(entry => entry.ended) else return none
  var furthest = Violation {
    culprit: due,
    items,
    expected: plain_answer(capacity, items, due.call),
  }

  for at, entry in entries {
    invariant every order: List<Entry> {
      if is_permutation(order, entries) and entries[..at].has(order[0]) {
        not explains(capacity, items, order)
      }
    }

    if entry.started > due.ended { continue }

    // Until it ends, an operation might have had any answer. So an order that gives it the wrong
    // one is still good up to then, and the blame mustn't fall on one that ends sooner.
    expected = plain_answer(capacity, items, entry.call)
    if entry.answer != expected and entry.ended <= furthest.culprit.ended { continue }

    var rest = copy entries
    rest.remove(at)
    later = find_violation(capacity, items_after(items, entry.call, expected), rest)
    violation = if entry.answer == expected {
      try later
    } else if later is some(found) and found.culprit.ended < entry.ended {
      found
    } else {
      Violation { culprit: entry, items: copy items, expected }
    }

    prove every order: List<Entry> {
      if is_permutation(order, entries) and order[0] == entry {
        not explains(capacity, items, order)
      }
    } by {
      rests_match(order, entries, at)
    }

    if violation.culprit.ended >= furthest.culprit.ended { furthest = violation }
  }

  furthest
}

// `answer` is the one that a plain queue gives.
fn items_after(items: [Int], call: Call, answer: Answer) -> List<Int> {
  match (call, answer) {
    (:enqueue(value), :ok) => items + [value]
    (:dequeue, :value(_)) => copy items[1..]
    else => copy items
  }
}

proof fn rests_match(order: [Entry], entries: [Entry], at: Int) {
  require is_permutation(order, entries), 0 <= at < entries.size
  require order.size > 0, order[0] == entries[at]
  claim is_permutation(order[1..], entries.without(at))
}
