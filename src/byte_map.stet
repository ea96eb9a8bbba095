// The byte that `--bytes` writes for each value.
import ./exhaustive { Violation }
import ./history { Answer, Call, Entry }
import ./simulator { Operation }

// A value gets its low byte, unless it has a stand-in.
pub data ByteMap { stand_ins: Map<Int, u8> = Map() }

pub fn ByteMap.byte(self, value: Int) -> u8 { @stand_ins.get(value) else u8.wrap(value) }

pub fn ByteMap.call(self, call: Call) -> Call {
  if call is :enqueue(value) { :enqueue(@byte(value)) } else { call }
}

pub fn ByteMap.answer(self, answer: Answer) -> Answer {
  if answer is :value(value) { :value(@byte(value)) } else { answer }
}

pub fn ByteMap.operation(self, operation: Operation) -> Operation {
  Operation { ..operation, call: @call(operation.call) }
}

pub fn ByteMap.entry(self, entry: Entry) -> Entry {
  Entry { ..entry, call: @call(entry.call), answer: @answer(entry.answer) }
}

pub fn ByteMap.violation(self, violation: Violation) -> Violation {
  Violation {
    culprit: @entry(violation.culprit),
    items: violation.items.map(item => Int(@byte(item))),
    expected: @answer(violation.expected),
  }
}
