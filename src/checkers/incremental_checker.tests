import random
import ../queue/history { Entry }
import ../testing/histories { dequeue, doubtful_history, enqueue }
import ./proved_checker

// Gives each entry a thread of its own, and ends them in order.
fn follow(
  capacity: Int,
  history: [Entry],
  word_limit: Int = max_words,
  later_dequeues: Size = 0,
) -> Orders {
  entries = history.sorted_by(entry => entry.ended)
  var orders = Orders(entries.size, entries.count(entry => entry.call is :dequeue) + later_dequeues)
  for thread, entry in entries {
    under_way = List<Call?>.filled_by(entries.size, other => {
      if other >= thread and entries[other].started <= entry.ended {
        entries[other].call
      } else {
        none
      }
    })

    orders = orders.after(capacity, under_way, thread, entry.answer, word_limit)
  }

  orders
}

test "some order is left exactly when the proved checker finds one" (seed: u64) {
  var rng = random.new(seed)
  for capacity in 1..=3 {
    history = doubtful_history(edit rng, capacity, 9)
    orders = follow(capacity, history)
    if proved_checker.find_violation(capacity, [], history) is none {
      expect orders is :possible(_)
    } else {
      expect orders is :impossible
    }
  }
}

test "a call that's placed early has to end with the answer that it was given" {
  answer = each(Answer.ok, :full)
  orders = follow(2, [enqueue(1, answer, 0, 9), dequeue(:value(1), 1, 2)])
  expect (orders is :impossible) == (answer is :full)
}

test "histories that leave the same choices have equal orders" {
  overlapping = follow(2, [enqueue(1, :ok, 0, 2), enqueue(2, :ok, 1, 3)], later_dequeues: 2)
  expect overlapping == follow(2, [enqueue(2, :ok, 0, 2), enqueue(1, :ok, 1, 3)], later_dequeues: 2)
  expect overlapping != follow(2, [enqueue(1, :ok, 0, 1), enqueue(2, :ok, 2, 3)], later_dequeues: 2)
}

test "histories that only differ in items that no dequeue will reach have equal orders" {
  later_dequeues = each(0..=3)
  first = [enqueue(1, :ok, 0, 0), enqueue(2, :ok, 1, 1), enqueue(3, :ok, 2, 2)]
  second = [enqueue(1, :ok, 0, 0), enqueue(3, :ok, 1, 1), enqueue(2, :ok, 2, 2)]
  expect (follow(3, first, max_words, later_dequeues)
      == follow(3, second, max_words, later_dequeues))
    == (later_dequeues < 2)
}

test "a call that could as well go later isn't placed early" {
  start = Orders(2, 0)
  expect start.after(2, [:enqueue(1), :enqueue(2)], 0, :ok)
    == start.after(2, [:enqueue(1), none], 0, :ok)
}

test "the incremental checker gives up on too many orders, and doesn't take that back" {
  overlapping = List.filled_by(4, value => enqueue(value, :ok, 0, 9))
  expect follow(4, overlapping) is :possible(_)
  expect follow(4, overlapping + [dequeue(:garbage, 10, 11)], 200) is :too_many
}
