// What the threads asked of a queue and were told, and the plain queue that this is judged by.

pub type Call = enqueue(Int) | dequeue

Call is Shown {
  fn text(self) -> Text {
    match self {
      :enqueue(value) => "enqueue {value}"
      :dequeue => "dequeue"
    }
  }
}

// `garbage` is what a dequeue gets from a slot that nobody has written.
pub type Answer = ok | full | value(Int) | empty | garbage

Answer is Shown {
  fn text(self) -> Text {
    match self {
      :ok => "ok"
      :full => "full"
      :value(value) => "{value}"
      :empty => "empty"
      :garbage => "garbage"
    }
  }
}

// A finished operation. A history is a list of these. `started` and `ended` are the positions of
// its first and last steps in the schedule.
pub data Entry { thread: Size, call: Call, answer: Answer, started: Size, ended: Size }
  where started <= ended

// The value that this put in the queue or took out of it, if any.
pub fn Entry.moved_value(self) -> Int? {
  match (@call, @answer) {
    (:enqueue(value), :ok) | (:dequeue, :value(value)) => value
    else => none
  }
}

// What a plain sequential queue that holds `items`, oldest first, answers to a call.
pub fn plain_answer(capacity: Int, items: [Int], call: Call) -> Answer {
  match call {
    :enqueue(_) => if items.size < capacity { :ok } else { :full }
    :dequeue => if items.first() is some(oldest) { :value(oldest) } else { :empty }
  }
}

// Whether no sequential order of a plain queue explains the history.
pub spec fn is_unexplained(capacity: Int, history: [Entry]) -> Bool {
  every order: List<Entry> {
    if is_permutation(order, history) { not explains(capacity, [], order) }
  }
}

// Whether a plain queue that starts with `items` gives each entry its answer, when they're called
// one after another, and no entry comes before one that had ended when it started.
pub spec fn explains(capacity: Int, items: [Int], order: [Entry]) -> Bool {
  first = order.first() else return true
  rest = order[1..]
  if any later in rest { later.ended < first.started } { return false }

  match first.call {
    :enqueue(value) => if items.size < capacity {
      first.answer is :ok and explains(capacity, items + [value], rest)
    } else {
      first.answer is :full and explains(capacity, items, rest)
    }
    :dequeue => if items.size > 0 {
      first.answer is :value(got) and got == items[0] and explains(capacity, items[1..], rest)
    } else {
      first.answer is :empty and explains(capacity, items, rest)
    }
  }
}

// Like `explains`, but an entry that ends at `moment` or later may have had any answer.
pub spec fn explains_before(capacity: Int, items: [Int], order: [Entry], moment: Int) -> Bool {
  first = order.first() else return true
  rest = order[1..]
  (every later in rest { later.ended >= first.started })
    and (first.ended >= moment or is_plain_answer(capacity, items, first.call, first.answer))
    and explains_before(capacity, plain_items(capacity, items, first.call), rest, moment)
}

// Whether a plain queue that starts with `items` holds `held` when this order gets to `entry`.
pub spec fn holds_at(
  capacity: Int,
  items: [Int],
  order: [Entry],
  entry: Entry,
  held: [Int],
) -> Bool {
  first = order.first() else return false
  (first == entry and items == held)
    or holds_at(capacity, plain_items(capacity, items, first.call), order[1..], entry, held)
}

pub spec fn is_plain_answer(capacity: Int, items: [Int], call: Call, answer: Answer) -> Bool {
  match call {
    :enqueue(_) => if items.size < capacity { answer is :ok } else { answer is :full }
    :dequeue => if items.size > 0 {
      answer is :value(got) and got == items[0]
    } else {
      answer is :empty
    }
  }
}

// What a plain queue holds after the call.
pub spec fn plain_items(capacity: Int, items: [Int], call: Call) -> [Int] {
  match call {
    :enqueue(value) => if items.size < capacity { items + [value] } else { items }
    :dequeue => if items.size > 0 { items[1..] } else { items }
  }
}
