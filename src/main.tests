// Runs the real main on a simulated machine, for the tests of each command. Those are in the
// command's own folder, and report/bytes_option.tests has the ones of `--bytes`.
import json
import server/scenarios { CommandResult, run_command }
import ./testing/designs { counters_first, two_locks }
import ./testing/exploring { cramped }
import ./testing/samples { replay_text, two_pairs }

// Runs the command line on a new machine that has just these files.
pub fn run_tool(arguments: Str, files: [(Str, [u8])]) -> CommandResult {
  var result = CommandResult {}
  scenarios.run(main, autostart: false, files: files, () => { result = run_command(arguments) })
  result
}

pub fn stressed(model: Model, options: Str = "") -> CommandResult {
  run_tool("stress m.json {options}", [("m.json", json.encode(model))])
}

pub fn shrunk(model: Model, text: Str, options: Str = "", path: Str = "s.txt") -> CommandResult {
  run_tool("shrink m.json '{path}' {options}", [("m.json", json.encode(model)), (path, text)])
}

pub fn explored(model: Model, text: Str, options: Str = "") -> CommandResult {
  run_tool("explore m.json s.txt {options}", [("m.json", json.encode(model)), ("s.txt", text)])
}

// No command line is known to reach these two refusals, so their tests call main's own functions.

test "a candidate that explore can't decide gives no report" {
  options = ExploreOptions { operations: none, preemptions: none, workers: 2 }
  expect run_explore(two_locks(2), schedule.parse(two_pairs), options, cramped) fails :undecided(_)
}

// C gets 257 in place of 1, 2 or 3, which were enqueued together. Those are the bytes that are
// tried for it, since none is free. No search is known to end at such a run, so this one is made by
// hand.
test "if no bytes are found that fail, there's no report" {
  crowded = counters_first(256)
  var text = "thread A: enqueue 1\nthread B: enqueue 2\nthread D: enqueue 3\nthread C: dequeue\n"
  for value in 4..=257 { text.add("thread P: enqueue {value}\n") }
  text.add("run A 3\nrun B 3\nrun D 4\nrun B 1\nrun A 1\nrun P {4 * 253}\nrun C 3\nrun P 4\n")

  run = replay_text(crowded, text)
  source = Source.shrunk(run.cost(), board.Counts {})
  expect report_or_refuse(crowded, run, source, false).contains("explains C's dequeue -> 257,")
  expect report_or_refuse(crowded, run, source, true) fails :bad_input(_)
}
