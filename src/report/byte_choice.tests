import ../testing/designs { late_read }
import ./finding

// The values fill the queue, and the last overwrites the first before C has read it.
fn stand_ins_for(values: [Int]) -> Map<Int, u8> {
  model = late_read(values.size - 1)
  text = values.map(value => "thread P: enqueue {value}\n").join("")
    + "thread C: dequeue\nrun P {6 * model.capacity}\nrun C 3\nrun P 6\n"
  original = finding.confirm(model, text) else panic("an overwritten value is a failure")
  (_, bytes) = choose_bytes(model, original) else panic("there are bytes that fail")
  bytes.stand_ins
}

test "values may share a low byte if the failure doesn't depend on it" {
  expect stand_ins_for([7, 263, 8]).is_empty()
}

test "a stand-in is the next free byte, and goes to a value that isn't a byte already" {
  expect stand_ins_for([7, 8, 263]) == Map.of_pairs([(263, u8(9))])
  expect stand_ins_for([263, 8, 7]) == Map.of_pairs([(263, u8(9))])
  expect stand_ins_for([255, 256, -1]) == Map.of_pairs([(-1, u8(1))])
  expect stand_ins_for([Int.min_value(), 512, 0]) == Map.of_pairs([(Int.min_value(), u8(1))])
}

test "one stand-in is enough for a long queue, even with no byte free" {
  expect stand_ins_for(List.filled_by(257, at => at + 1)) == Map.of_pairs([(257, u8(2))])
  expect stand_ins_for(List.filled_by(301, at => 256 * at)) == Map.of_pairs([(76800, u8(1))])
}
