// The byte that `--bytes` writes for each value.
import ../checkers/proved_checker { Violation, has_example }
import ../queue/history { Answer, Call, Entry, explains_before, holds_at, plain_items }
import ../queue/simulator { Operation }

// A value gets its low byte, unless it has a stand-in.
pub data ByteMap { stand_ins: Map<Int, u8> = Map() }

pub fn ByteMap.byte(self, value: Int) -> u8 {
  claim if @stand_ins.is_empty() { result == value.floor_mod(256) }

  @stand_ins.get(value) else u8.wrap(value)
}

pub fn ByteMap.call(self, call: Call) -> Call {
  if call is :enqueue(value) { :enqueue(@byte(value)) } else { call }
}

pub fn ByteMap.answer(self, answer: Answer) -> Answer {
  if answer is :value(value) { :value(@byte(value)) } else { answer }
}

pub fn ByteMap.operation(self, operation: Operation) -> Operation {
  Operation { ..operation, call: @call(operation.call) }
}

pub fn ByteMap.entry(self, entry: Entry) -> Entry {
  Entry { ..entry, call: @call(entry.call), answer: @answer(entry.answer) }
}

pub fn ByteMap.history(self, history: [Entry]) -> List<Entry> {
  history.map(entry => @entry(entry))
}

pub fn ByteMap.violation(self, violation: Violation) -> Violation {
  Violation {
    culprit: @entry(violation.culprit),
    items: violation.items.map(item => Int(@byte(item))),
    expected: @answer(violation.expected),
  }
}

pub spec fn has_only_bytes(history: [Entry]) -> Bool {
  every entry in history {
    (if entry.call is :enqueue(value) { 0 <= value <= 255 })
      and (if entry.answer is :value(value) { 0 <= value <= 255 })
  }
}

// An order that explains some answers still explains them as bytes.
pub proof fn example_carries_over(
  bytes: ByteMap,
  capacity: Int,
  history: [Entry],
  violation: Violation,
) {
  require history.size <= 1 << 48, has_example(capacity, [], history, violation)
  require bytes.answer(violation.expected) != bytes.answer(violation.culprit.answer)
  claim has_example(capacity, [], bytes.history(history), bytes.violation(violation))

  prove every order: List<Entry> {
    if is_permutation(order, history)
        and explains_before(capacity, [], order, violation.culprit.ended)
        and holds_at(capacity, [], order, violation.culprit, violation.items) {
      has_example(capacity, [], bytes.history(history), bytes.violation(violation))
    }
  } by {
    permutation_map(order, history, entry => bytes.entry(entry))
    order_carries_over(bytes, capacity, [], order, violation)
  }
}

proof fn order_carries_over(
  bytes: ByteMap,
  capacity: Int,
  items: [Int],
  order: [Entry],
  violation: Violation,
) {
  spec new_items = items.map(item => Int(bytes.byte(item)))
  spec new_order = order.map(entry => bytes.entry(entry))
  spec culprit = violation.culprit

  claim if explains_before(capacity, items, order, culprit.ended) {
    explains_before(capacity, new_items, new_order, culprit.ended)
  }

  claim if holds_at(capacity, items, order, culprit, violation.items) {
    holds_at(capacity, new_items, new_order, bytes.entry(culprit), bytes.violation(violation).items)
  }

  if order.first() is some(first) {
    spec after = plain_items(capacity, items, first.call)
    prove after.map(item => Int(bytes.byte(item)))
      == plain_items(capacity, new_items, bytes.call(first.call))
    order_carries_over(bytes, capacity, after, order[1..], violation)
  }
}
