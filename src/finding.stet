// What's reported: a schedule's text, and the fault that replaying that very text shows.
import ./byte_map { ByteMap }
import ./exhaustive { Violation, has_example, is_to_blame }
import ./history { is_unexplained }
import ./model { Model }
import ./replay { Run, replay }
import ./schedule { Schedule }

pub type Finding {
  pub readonly schedule_text: Text,
  pub readonly run: Run,
  pub readonly violation: Violation,
}

// Replays the text from scratch, and judges it without the workers' checker. Returns none if some
// order explains its history.
pub fn confirm(model: Model, schedule_text: Str) -> Finding? {
  claim if succeeds and result is some(finding) {
    finding.schedule_text == schedule_text
      and finding.run == replay(model, schedule.parse(schedule_text))
      and is_unexplained(model.capacity, finding.run.history)
      and is_to_blame(model.capacity, [], finding.run.history, finding.violation.culprit)
      and has_example(model.capacity, [], finding.run.history, finding.violation)
  }

  run = replay(model, schedule.parse(schedule_text))
  violation = try exhaustive.find_violation(model.capacity, [], run.history)
  Finding { schedule_text, run, violation }
}

// The same steps with a byte for each value, confirmed from scratch. Returns none if some order
// explains that history, as it may once two values share a byte.
pub fn Finding.in_bytes(self, model: Model, bytes: ByteMap) -> Finding? {
  operations = @run.operations.map(operation => bytes.operation(operation))
  confirmed = confirm(model, Schedule { ..@run.schedule(), operations }.to_text()) catch _ {
    panic("a schedule can be read and replayed with any values")
  }

  var found = try confirmed

  // Bytes may allow more orders, so the search may have picked another for its example.
  original = bytes.violation(@violation)
  if original.culprit == found.violation.culprit { found.violation = original }
  found
}
