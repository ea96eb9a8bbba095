// Chooses bytes for a finding's values with which it still fails. Low bytes may not do: a dequeue
// that gets 263 in place of 7 looks right once both are written as 7.
import ../queue/history { is_unexplained }
import ../queue/model { Model }
import ../queue/replay { has_same_turns }
import ./byte_map { ByteMap }
import ./finding { Finding, is_right }

// Uses low bytes if they keep the failure. Otherwise it gives the values that share a byte another,
// one at a time, until the failure is back. With up to 256 values that always works, since at worst
// each ends up with a byte of its own. With more, it may return none.
pub fn choose_bytes(model: Model, original: Finding) -> (Finding, ByteMap)? {
  proved require is_right(model.capacity, original)
  claim if result is some((found, bytes)) {
    found.run.history == bytes.history(original.run.history)
      and has_same_turns(found.run, original.run)
      and is_right(model.capacity, found)
  }

  // Low bytes are used exactly when they keep the failure.
  claim (result is some((_, bytes)) and bytes.stand_ins.is_empty())
    == is_unexplained(model.capacity, ByteMap {}.history(original.run.history))

  var bytes = ByteMap {}
  if original.in_bytes(model, bytes) is some(found) { return (found, bytes) }

  values = enqueued_values(original)
  var sharers = [0; 256]
  for value in values { sharers[bytes.byte(value)] += 1 }

  for value in suspects(original) + values {
    byte = bytes.byte(value)
    if byte == value or sharers[byte] == 1 { continue }

    stand_in = least_shared(sharers, after: byte)
    sharers[byte] -= 1
    sharers[stand_in] += 1
    bytes.stand_ins[value] = stand_in
    if original.in_bytes(model, bytes) is some(found) { return (found, bytes) }
  }

  none
}

// Has each value once.
fn enqueued_values(finding: Finding) -> List<Int> {
  var values = Set<Int>()
  for operation in finding.run.operations {
    if operation.call is :enqueue(value) { values.add(value) }
  }

  values.keys()
}

// The wrong answer and the right one. It's usually enough to tell these apart.
fn suspects(finding: Finding) -> List<Int> {
  answers = [finding.violation.culprit.answer, finding.violation.expected]
  answers.filter_map(answer => if answer is :value(value) { value } else { none })
}

// Of the other bytes that the fewest values have, the first that's reached by counting up.
fn least_shared(sharers: [Int; 256], after: u8) -> u8 {
  var best = after +% 1
  for distance in 2..256 {
    byte = after +% u8(distance)
    if sharers[byte] < sharers[best] { best = byte }
  }

  best
}
