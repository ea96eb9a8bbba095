// The proved checker judges a history by trying every sequential order. That's slow if many
// operations overlap at once, but it misses none, so it has the last word on every report.
part proofs/proved_checker

import ../queue/history {
  Answer, Call, Entry, explains, explains_before, holds_at, is_plain_answer, plain_answer,
  plain_items,
}

// The culprit is the first operation whose answer no order explains, along with all the answers
// before it. In an order that does explain those, it finds `items` in the queue, and gets
// `expected`.
pub data Violation { culprit: Entry, items: List<Int>, expected: Answer }

// Whether some order explains the answers that came before the culprit's, and has the culprit find
// the violation's items, for which its answer is wrong.
pub spec fn has_example(
  capacity: Int,
  items: [Int],
  entries: [Entry],
  violation: Violation,
) -> Bool {
  culprit = violation.culprit
  is_plain_answer(capacity, violation.items, culprit.call, violation.expected)
    and violation.expected != culprit.answer
    and any order: List<Entry> {
      is_permutation(order, entries)
        and explains_before(capacity, items, order, culprit.ended)
        and holds_at(capacity, items, order, culprit, violation.items)
    }
}

// Whether no order explains the culprit's answer along with all those that were given by then.
pub spec fn is_to_blame(capacity: Int, items: [Int], entries: [Entry], culprit: Entry) -> Bool {
  every order: List<Entry> {
    if is_permutation(order, entries) {
      not explains_before(capacity, items, order, culprit.ended + 1)
    }
  }
}

spec fn has_order(capacity: Int, items: [Int], entries: [Entry]) -> Bool {
  any order: List<Entry> {
    is_permutation(order, entries) and explains(capacity, items, order)
  }
}

// Returns none if some order of `entries` explains them, for a queue that starts with `items`.
pub fn find_violation(capacity: Int, items: [Int], entries: [Entry]) -> Violation? {
  // If there's a violation, no order explains the entries.
  claim if result is not none {
    every order: List<Entry> {
      if is_permutation(order, entries) { not explains(capacity, items, order) }
    }
  }

  claim if result is some(violation) {
    is_to_blame(capacity, items, entries, violation.culprit)
      and has_example(capacity, items, entries, violation)
  } else {
    has_order(capacity, items, entries)
  }

  var dead_ends = DeadEnds()
  found = search(capacity, items, entries, edit dead_ends)
  proof if found is some(violation) { blame_is_enough(capacity, items, entries, violation.culprit) }
  found
}

// A point at which more than one of the entries that are left may come next.
type Fork { items: List<Int>, entries: List<Entry> }

// Operations that overlap often lead to the same fork in either order. If it were searched again,
// each overlap in a history would double the time.
type DeadEnds = Map<Fork, Violation>

spec fn are_right(capacity: Int, dead_ends: DeadEnds) -> Bool {
  every fork, violation in dead_ends {
    is_to_blame(capacity, fork.items, fork.entries, violation.culprit)
      and has_example(capacity, fork.items, fork.entries, violation)
  }
}

fn search(capacity: Int, items: [Int], entries: [Entry], edit dead_ends: DeadEnds) -> Violation? {
  proved require are_right(capacity, dead_ends)
  claim are_right(capacity, dead_ends)
  claim if result is some(violation) {
    is_to_blame(capacity, items, entries, violation.culprit)
      and has_example(capacity, items, entries, violation)
  } else {
    has_order(capacity, items, entries)
  }

  // Nothing that starts after `due` has ended may come before it.
  proof if entries.is_empty() { order_is_found(capacity, items, entries, entries) }
  due = entries.min_by(entry => entry.ended) else return none

  // The points between forks aren't kept, since a stalled enqueue makes far too many of them.
  is_fork = entries.count(entry => entry.started <= due.ended) > 1
  if is_fork and dead_ends.get(Fork { items, entries }) is some(known) { return known }

  var furthest = Violation {
    culprit: due,
    items,
    expected: plain_answer(capacity, items, due.call),
  }

  proof if furthest.expected != due.answer { due_has_example(capacity, items, entries, furthest) }

  for at, entry in entries {
    invariant are_right(capacity, dead_ends)
    invariant every order: List<Entry> {
      if is_permutation(order, entries) and entries[..at].has(order[0]) {
        not explains_before(capacity, items, order, furthest.culprit.ended + 1)
      }
    }

    invariant has_example(capacity, items, entries, furthest)
      or (furthest.culprit == due
        and not entries[..at].has(due)
        and due.answer == plain_answer(capacity, items, due.call))

    if entry.started > due.ended { continue }

    // Until it ends, an operation might have had any answer. So an order that gives it the wrong
    // one is still good up to then, and the blame mustn't fall on one that ends sooner.
    expected = plain_answer(capacity, items, entry.call)
    if entry.answer != expected and entry.ended <= furthest.culprit.ended { continue }

    var rest = copy entries
    rest.remove(at)
    later = search(capacity, items_after(items, entry.call, expected), rest, edit dead_ends)
    prove rest == entries.without(at)
    proof extend_order(capacity, items, entries, at)
    proof if later is some(found) { extend_example(capacity, items, entries, at, found) }
    proof if later is none {
      order_is_enough(capacity, plain_items(capacity, items, entry.call), rest, entry.ended)
    }

    violation = if entry.answer == expected {
      try later
    } else if later is some(found) and found.culprit.ended < entry.ended {
      found
    } else {
      Violation { culprit: entry, items: copy items, expected }
    }

    proof if entry.answer != expected and (later?.culprit.ended else entry.ended) >= entry.ended {
      start_example(capacity, items, entries, at, violation)
    }

    prove violation.culprit.ended >= due.ended by {
      culprit_is_an_entry(capacity, items, entries, violation)
    }

    prove every order: List<Entry> {
      if is_permutation(order, entries) and order[0] == entry {
        not explains_before(capacity, items, order, violation.culprit.ended + 1)
      }
    } by {
      rests_match(order, entries, at)
    }

    proof stays_unexplained(capacity, items, violation.culprit.ended, furthest.culprit.ended)
    if violation.culprit.ended >= furthest.culprit.ended { furthest = violation }
  }

  if is_fork { dead_ends[Fork { items, entries }] = furthest }
  furthest
}

// `answer` is the one that a plain queue gives.
fn items_after(items: [Int], call: Call, answer: Answer) -> List<Int> {
  match (call, answer) {
    (:enqueue(value), :ok) => items + [value]
    (:dequeue, :value(_)) => copy items[1..]
    else => copy items
  }
}
