// How an order of all but one of the entries becomes an order of them all.
part of proved_checker

proof fn rests_match(order: [Entry], entries: [Entry], at: Int) {
  require is_permutation(order, entries), 0 <= at < entries.size
  require order.size > 0, order[0] == entries[at]
  claim is_permutation(order[1..], entries.without(at))
}

// Whether no entry had ended when this one started.
spec fn is_first(entries: [Entry], at: Int) -> Bool {
  0 <= at < entries.size and every other in entries { other.ended >= entries[at].started }
}

spec fn has_order_before(capacity: Int, items: [Int], entries: [Entry], moment: Int) -> Bool {
  any order: List<Entry> {
    is_permutation(order, entries) and explains_before(capacity, items, order, moment)
  }
}

proof fn goes_in_front(entries: [Entry], at: Int, rest: [Entry]) {
  require is_first(entries, at), is_permutation(rest, entries.without(at))
  claim is_permutation([entries[at]] + rest, entries)
  claim every later in rest { later.ended >= entries[at].started }
  claim ([entries[at]] + rest)[1..] == rest
}

proof fn order_is_found(capacity: Int, items: [Int], entries: [Entry], order: [Entry]) {
  require entries.size <= 1 << 48, is_permutation(order, entries), explains(capacity, items, order)
  claim has_order(capacity, items, entries)
}

proof fn order_before_is_found(
  capacity: Int,
  items: [Int],
  entries: [Entry],
  moment: Int,
  order: [Entry],
) {
  require entries.size <= 1 << 48,
    is_permutation(order, entries),
    explains_before(capacity, items, order, moment)
  claim has_order_before(capacity, items, entries, moment)
}

proof fn extend_order(capacity: Int, items: [Int], entries: [Entry], at: Int) {
  require entries.size <= 1 << 48, is_first(entries, at)

  spec entry = entries[at]
  spec after = plain_items(capacity, items, entry.call)
  claim if is_plain_answer(capacity, items, entry.call, entry.answer)
      and has_order(capacity, after, entries.without(at)) {
    has_order(capacity, items, entries)
  }

  prove every rest: List<Entry> {
    if is_plain_answer(capacity, items, entry.call, entry.answer)
        and is_permutation(rest, entries.without(at))
        and explains(capacity, after, rest) {
      has_order(capacity, items, entries)
    }
  } by {
    goes_in_front(entries, at, rest)
  }
}

proof fn extend_example(
  capacity: Int,
  items: [Int],
  entries: [Entry],
  at: Int,
  violation: Violation,
) {
  require entries.size <= 1 << 48, is_first(entries, at)

  spec entry = entries[at]
  spec after = plain_items(capacity, items, entry.call)
  spec culprit = violation.culprit
  spec fits =
    entry.ended >= culprit.ended or is_plain_answer(capacity, items, entry.call, entry.answer)

  require has_example(capacity, after, entries.without(at), violation)

  claim if fits { has_example(capacity, items, entries, violation) }

  prove every rest: List<Entry> {
    if fits
        and is_permutation(rest, entries.without(at))
        and explains_before(capacity, after, rest, culprit.ended)
        and holds_at(capacity, after, rest, culprit, violation.items) {
      has_example(capacity, items, entries, violation)
    }
  } by {
    goes_in_front(entries, at, rest)
  }
}

proof fn start_example(
  capacity: Int,
  items: [Int],
  entries: [Entry],
  at: Int,
  violation: Violation,
) {
  require entries.size <= 1 << 48, is_first(entries, at)

  spec entry = entries[at]
  spec after = plain_items(capacity, items, entry.call)

  require violation.culprit == entry, violation.items == items, violation.expected != entry.answer
  require is_plain_answer(capacity, items, entry.call, violation.expected)
  require has_order_before(capacity, after, entries.without(at), entry.ended)

  claim has_example(capacity, items, entries, violation)

  prove every rest: List<Entry> {
    if is_permutation(rest, entries.without(at))
        and explains_before(capacity, after, rest, entry.ended) {
      has_example(capacity, items, entries, violation)
    }
  } by {
    goes_in_front(entries, at, rest)
  }
}

// No answer comes before that of the entry that ends first, so any order that keeps to time will
// do.
proof fn due_has_example(capacity: Int, items: [Int], entries: [Entry], violation: Violation) {
  spec due = violation.culprit

  require entries.size <= 1 << 48,
    entries.has(due),
    every other in entries { other.ended >= due.ended }
  require violation.items == items, violation.expected != due.answer
  require is_plain_answer(capacity, items, due.call, violation.expected)

  claim has_example(capacity, items, entries, violation)

  if entries.find_where(entry => entry == due) is some(at) {
    nothing_to_explain(
      capacity,
      plain_items(capacity, items, due.call),
      entries.without(at),
      due.ended,
    )
    start_example(capacity, items, entries, at, violation)
  }
}

spec fn first_to_end(entries: [Entry]) -> Int {
  claim if entries.size > 0 {
    0 <= result < entries.size and every other in entries { other.ended >= entries[result].ended }
  }

  if entries.size <= 1 { return 0 }
  at = first_to_end(entries[..entries.size - 1])
  if entries[at].ended <= entries[entries.size - 1].ended { at } else { entries.size - 1 }
}

proof fn nothing_to_explain(capacity: Int, items: [Int], entries: [Entry], moment: Int) {
  require entries.size <= 1 << 48, every entry in entries { entry.ended >= moment }
  decreases entries.size
  claim has_order_before(capacity, items, entries, moment)

  if not entries.is_empty() {
    at = first_to_end(entries)
    after = plain_items(capacity, items, entries[at].call)
    nothing_to_explain(capacity, after, entries.without(at), moment)
    prove every rest: List<Entry> {
      if is_permutation(rest, entries.without(at))
          and explains_before(capacity, after, rest, moment) {
        has_order_before(capacity, items, entries, moment)
      }
    } by {
      order_before_is_found(capacity, items, entries, moment, [entries[at]] + rest)
    }
  }
}

proof fn explains_earlier(capacity: Int, items: [Int], order: [Entry], moment: Int, later: Int) {
  require moment <= later,
    explains(capacity, items, order) or explains_before(capacity, items, order, later)
  claim explains_before(capacity, items, order, moment)

  if order.first() is some(first) {
    explains_earlier(capacity, plain_items(capacity, items, first.call), order[1..], moment, later)
  }
}

proof fn order_is_enough(capacity: Int, items: [Int], entries: [Entry], moment: Int) {
  require has_order(capacity, items, entries)
  claim has_order_before(capacity, items, entries, moment)

  prove every order: List<Entry> {
    if explains(capacity, items, order) { explains_before(capacity, items, order, moment) }
  } by {
    explains_earlier(capacity, items, order, moment, moment)
  }
}

proof fn culprit_is_an_entry(capacity: Int, items: [Int], entries: [Entry], violation: Violation) {
  require has_example(capacity, items, entries, violation)
  claim entries.has(violation.culprit)

  prove every order: List<Entry> {
    if holds_at(capacity, items, order, violation.culprit, violation.items) {
      order.has(violation.culprit)
    }
  } by {
    held_at_an_entry(capacity, items, order, violation.culprit, violation.items)
  }
}

proof fn held_at_an_entry(capacity: Int, items: [Int], order: [Entry], entry: Entry, held: [Int]) {
  require holds_at(capacity, items, order, entry, held)
  claim order.has(entry)
}

proof fn stays_unexplained(capacity: Int, items: [Int], end: Int, later_end: Int) {
  claim every order: List<Entry> {
    if end <= later_end and explains_before(capacity, items, order, later_end + 1) {
      explains_before(capacity, items, order, end + 1)
    }
  } by {
    explains_earlier(capacity, items, order, end + 1, later_end + 1)
  }
}

proof fn blame_is_enough(capacity: Int, items: [Int], entries: [Entry], culprit: Entry) {
  require is_to_blame(capacity, items, entries, culprit)
  claim every order: List<Entry> {
    if is_permutation(order, entries) { not explains(capacity, items, order) }
  } by {
    if explains(capacity, items, order) {
      explains_earlier(capacity, items, order, culprit.ended + 1, culprit.ended + 1)
    }
  }
}
