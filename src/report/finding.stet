// What's reported: a schedule's text, and the fault that replaying that very text shows.
import ../checkers/proved_checker { Violation, has_example, is_to_blame }
import ../queue/history { is_unexplained }
import ../queue/model { Model }
import ../queue/replay { Run, has_same_turns, replay }
import ../queue/schedule { Schedule }
import ./byte_map { ByteMap, example_carries_over }

pub type Finding {
  pub readonly schedule_text: Text,
  pub readonly run: Run,
  pub readonly violation: Violation,
}

// Replays the text from scratch, and judges it with the proved checker. Returns none if some
// order explains its history.
pub fn confirm(model: Model, schedule_text: Str) -> Finding? {
  claim if succeeds and result is some(finding) {
    finding.schedule_text == schedule_text
      and finding.run == replay(model, schedule.parse(schedule_text))
      and is_unexplained(model.capacity, finding.run.history)
      and is_to_blame(model.capacity, [], finding.run.history, finding.violation.culprit)
      and has_example(model.capacity, [], finding.run.history, finding.violation)
  }

  run = replay(model, schedule.parse(schedule_text))
  violation = try proved_checker.find_violation(model.capacity, [], run.history)
  Finding { schedule_text, run, violation }
}

// Whether the blame and the example are true of the finding's own history.
pub spec fn is_right(capacity: Int, finding: Finding) -> Bool {
  is_unexplained(capacity, finding.run.history)
    and is_to_blame(capacity, [], finding.run.history, finding.violation.culprit)
    and has_example(capacity, [], finding.run.history, finding.violation)
}

// The same steps with a byte for each value, replayed and judged from scratch. Returns none if some
// order explains that history, as it may once two values share a byte.
pub fn Finding.in_bytes(self, model: Model, bytes: ByteMap) -> Finding? {
  proved require is_right(model.capacity, self)
  claim (result is not none) == is_unexplained(model.capacity, bytes.history(@run.history))
  claim if result is some(found) {
    found.run.history == bytes.history(@run.history)
      and has_same_turns(found.run, @run)
      and is_right(model.capacity, found)
  }

  operations = @run.operations.map(operation => bytes.operation(operation))
  schedule_text = Schedule { ..@run.schedule(), operations }.to_text()
  run = replay(model, schedule.parse(schedule_text)) catch _ {
    panic("a schedule can be read and replayed with any values")
  }

  if run.history != bytes.history(@run.history) or not run.takes_same_turns_as(@run) {
    panic("no step depends on a value")
  }

  violation = try proved_checker.find_violation(model.capacity, [], run.history)

  // Bytes may allow more orders, so the search may have picked another for its example. The
  // original one is kept if it still shows that the same answer is wrong.
  original = bytes.violation(@violation)
  if original.culprit != violation.culprit or original.expected == violation.culprit.answer {
    return Finding { schedule_text, run, violation }
  }

  proof example_carries_over(bytes, model.capacity, @run.history, @violation)
  Finding { schedule_text, run, violation: original }
}
