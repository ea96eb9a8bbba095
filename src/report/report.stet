// Lays out a finding. All but the schedule is in comments, so the report can be read as a schedule.
import unicode
import ../explore/explore { Limits }
import ../queue/cost { Cost }
import ../queue/history { Entry, is_unexplained }
import ../queue/model { Model }
import ../queue/replay { Run, has_same_turns, is_same_run, replay }
import ../queue/schedule
import ../queue/simulator { Access }
import ../shrink/board { Counts }
import ./byte_choice { choose_bytes }
import ./byte_map { ByteMap, has_only_bytes }
import ./finding { Finding }

// How a run was found, for the top of its report.
pub type Source = shrunk(recorded: Cost, candidates: Counts) | explored(Limits)

// No bytes were found for the run's values with which it still fails.
pub data HiddenByBytes {}

// Whether a report that reads back as `reported` shows the run that was found.
pub spec fn stands_for(reported: Run, found: Run, in_bytes: Bool) -> Bool {
  if in_bytes {
    has_same_turns(reported, found) and has_only_bytes(reported.history)
  } else {
    is_same_run(reported, found)
  }
}

// Confirms the run from scratch, and checks that the very text that's returned reads back as it.
pub fn report(model: Model, smallest: Run, source: Source, in_bytes: Bool = false) -> Text {
  claim if succeeds {
    replay(model, schedule.parse(result)) returns reported
      and stands_for(reported, smallest, in_bytes)
      and is_unexplained(model.capacity, reported.history)
  }

  claim if succeeds and in_bytes {
    last choose_bytes(_, original) returned some((as_bytes, _))
      and is_same_run(original.run, smallest)
      and replay(model, schedule.parse(result)) == as_bytes.run
  }

  claim if fails { in_bytes and last choose_bytes returned none }

  confirmed = finding.confirm(model, smallest.schedule().to_text()) catch _ {
    panic("a run's own schedule can be read and replayed")
  }

  found = confirmed else panic("the proved checker agrees that the smallest schedule fails")
  if not found.run.is_same_as(smallest) { panic("a run's own schedule repeats it") }

  if not in_bytes { return checked_text(model, found, source, "") }

  (as_bytes, bytes) = choose_bytes(model, found) else fail HiddenByBytes {}
  checked_text(model, as_bytes, source, stand_in_note(found.run, bytes))
}

fn checked_text(model: Model, finding: Finding, source: Source, note: Str) -> Text {
  text = lay_out(finding, source, note)
  reread = replay(model, schedule.parse(text)) catch _ { panic("a report is a schedule") }
  if reread != finding.run { panic("all that a report adds to its schedule is comments") }
  text
}

fn lay_out(finding: Finding, source: Source, note: Str) -> Text {
  [
    comment(summary(finding.run.cost(), source)) + comment(note),
    finding.schedule_text,
    comment(history_table(finding.run, finding.violation.culprit)),
    comment(explanation(finding)),
  ].join("\n")
}

fn summary(smallest: Cost, source: Source) -> Text {
  match source {
    :shrunk(recorded, candidates) => {
      var text = """
        Recorded: {recorded}
        Smallest: {smallest}
        Candidates tried: {candidates.tried.with_commas()}
        """
      if candidates.undecided > 0 {
        text.add(", of which {candidates.undecided.with_commas()} couldn't be decided")
      }

      text
    }
    :explored(limits) => "Limits: {limits}\nSmallest: {smallest}"
  }
}

// Lists the enqueues that don't have their low byte, if any, so that they can still be matched to
// the recording.
fn stand_in_note(original: Run, bytes: ByteMap) -> Text {
  var counts = List.filled(original.threads.size, 0), lines = ""
  for operation in original.operations {
    counts[operation.thread] += 1
    if operation.call is :enqueue(value) and bytes.byte(value) != u8.wrap(value) {
      place = "{original.threads[operation.thread]}'s operation {counts[operation.thread]}"
      lines.add("  {place} enqueues {bytes.byte(value)} in place of {u8.wrap(value)}\n")
    }
  }

  if lines.is_empty() { "" } else { "Low bytes alone would hide the failure, so:\n{lines}" }
}

fn comment(text: Str) -> Text { text.lines().map(line => "# {line}\n").join("") }

// Has a column for each thread. An operation that's interrupted gets a row for each step, and any
// other gets just one.
fn history_table(run: Run, culprit: Entry) -> Text {
  entries = Map.of(run.history, entry => (run.steps[entry.ended].operation, entry))
  var rows: List<List<Text>> = [["step"] + run.threads], at = 0
  while at < run.steps.size {
    step = run.steps[at]
    entry = entries.get(step.operation) else panic("each operation in a run has ended")
    answer = "-> {entry.answer}{if entry == culprit { " (!)" } else { "" }}"

    if run.steps[entry.started..entry.ended].all(other => other.thread == step.thread) {
      rows.push(row(step_numbers(entry), step.thread, "{entry.call} {answer}"))
      at = entry.ended
    } else {
      if at == entry.started { rows.push(row("", step.thread, "{entry.call}")) }
      rows.push(row("{at + 1}", step.thread, "  {describe(step.access)}"))
      if at == entry.ended { rows.push(row("", step.thread, answer)) }
    }

    if run.is_preempted_after(at) { rows.push(row("", step.thread, "... preempted")) }
    at += 1
  }

  unicode.format_table(rows, [:right])
}

fn row(steps: Str, thread: Size, cell: Str) -> List<Text> {
  var cells = List<Text>.filled(thread + 2, "")
  cells[0] = steps
  cells[thread + 1] = cell
  cells
}

fn step_numbers(entry: Entry) -> Text { "{entry.started + 1}-{entry.ended + 1}" }

fn describe(access: Access) -> Text {
  match access {
    :locked(_) => "lock"
    :unlocked(_) => "unlock"
    :loaded(counter, count) => "load {counter.name}: {count}"
    :stored(counter, count) => "store {counter.name} = {count}"
    :swapped(counter, from, to) => "cas {counter.name} {from} to {to}"
    :swap_failed(counter, expected) => "cas {counter.name} {expected} fails"
    :wrote(slot, value) => "write slot {slot} = {value}"
    :fetched(slot, answer) => "read slot {slot}: {answer}"
  }
}

fn explanation(finding: Finding) -> Text {
  violation = finding.violation
  culprit = violation.culprit
  operation = "{finding.run.threads[culprit.thread]}'s {culprit.call} -> {culprit.answer}"
  """
    (!) No sequential order explains {operation}, at steps {step_numbers(culprit)}.
    In an order that explains the earlier answers, a plain queue holds {violation.items} and answers {violation.expected}.
    """
}
