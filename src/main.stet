// The command line, its files and its exit codes.
import cli
import cores
import io
import logging
import system
import ./checkers/fast_checker
import ./explore/explore { Limits, explore, is_candidate }
import ./explore/interleavings { Room }
import ./queue/history { is_unexplained }
import ./queue/model { Model }
import ./queue/replay { Run, find_early_stop, gives_every_step, replay }
import ./queue/schedule { Schedule }
import ./queue/subsequence { comes_from }
import ./report/report { Source, report, stands_for }
import ./shrink/board
import ./shrink/shrink { shrink }
import ./stress/stress
import ./workers { WorkerCount }

// Shrinks a thread interleaving that breaks a simulated queue's linearizability.
type Command =
  | shrink(model: cli.File, schedule: cli.File, ShrinkOptions)  // shrink a schedule that fails
  // find the smallest failure of its operations
  | explore(model: cli.File, schedule: cli.File, ExploreOptions)
  | stress(model: cli.File, StressOptions)  // print a random schedule that fails

Command is cli.Cli

data ShrinkOptions {
  workers: WorkerCount?,  // one for each core, unless given
  bytes: Bool = false,    // report each value as its low byte
}

ShrinkOptions is cli.Cli

type OperationLimit = Int where it >= 1
type PreemptionLimit = Int where it >= 0

data ExploreOptions {
  operations: OperationLimit?,    // keep at most N operations
  preemptions: PreemptionLimit?,  // allow at most K preemptions
  workers: WorkerCount?,          // one for each core, unless given
  bytes: Bool = false,            // report each value as its low byte
}

ExploreOptions is cli.Cli { preemptions as "--preemptions K", workers as "--workers W" }

data StressOptions {
  producers: Size = 2,     // threads that only enqueue
  consumers: Size = 2,     // threads that only dequeue
  mixed: Size = 0,         // threads that do both
  operations: Size = 250,  // operations in each thread
  runs: Size = 1000,       // give up after N runs
  seed: Int = 1,           // the same seed gives the same runs
}

StressOptions is cli.Cli

fn StressOptions.workload(self) -> stress.Workload {
  StressOptions { producers, consumers, mixed, operations, .. } = self
  stress.Workload { producers, consumers, mixed, operations }
}

// Each case holds the message for the user.
type Failure = nothing_fails(Text) | bad_input(Text) | lost_output(Text) | undecided(Text)

fn read_model(file: cli.File) -> Model {
  source = io.read(file.path()) catch e { fail Failure.bad_input("{e}") }
  model.parse(source) catch e { fail Failure.bad_input("{file.path()}: {e}") }
}

fn read_text(file: cli.File) -> Text {
  io.read_text(file.path()) catch e { fail Failure.bad_input("{e}") }
}

fn parse_schedule(text: Str, file: cli.File) -> Schedule {
  schedule.parse(text) catch e {
    fail Failure.bad_input("{file.path()}: line {e.line_number}: {e.problem.message}")
  }
}

fn refuse_if_empty(recorded: Schedule, file: cli.File) {
  if recorded.operations.is_empty() { fail Failure.bad_input("{file.path()} has no operations") }
}

// A file's run, with a message for the user if the file stops before the run does.
type Recording { run: Run, early_stop: Text? }

fn read_for_shrink(model: Model, file: cli.File) -> Recording {
  claim if succeeds {
    last io.read_text returned source and result.run == replay(model, schedule.parse(source))
  }

  recorded = parse_schedule(read_text(file), file)
  run = replay(model, recorded) catch e {
    fail Failure.bad_input(
      "{file.path()} doesn't fit the model: at step {e.step_number}, {e.thread} {e.obstacle.message}"
    )
  }

  refuse_if_empty(recorded, file)
  early_stop = find_early_stop(recorded, run).map(stop => "{file.path()} {stop}")
  Recording { run, early_stop }
}

fn read_for_explore(file: cli.File) -> Schedule {
  text = read_text(file)
  recorded = parse_schedule(text, file)
  refuse_if_empty(recorded, file)

  count = recorded.operations.size
  if schedule.stated_operations(text) is some(stated) and count < stated {
    fail Failure.bad_input(
      "{file.path()} has {count.with_commas()} of the {stated.with_commas()} operations "
        + "that its first line gives"
    )
  }

  recorded
}

fn report_or_refuse(model: Model, smallest: Run, source: Source, in_bytes: Bool) -> Text {
  report(model, smallest, source, in_bytes) catch _ {
    fail Failure.bad_input("no bytes were found that keep the failure, so leave out --bytes")
  }
}

fn run_shrink(model: Model, take recorded: Run, early_stop: Text?, options: ShrinkOptions) -> Text {
  // The report is of the workers' best, which still fails, and is the recording with some left out.
  claim if succeeds {
    replay(model, schedule.parse(result)) returns reported
      and is_unexplained(model.capacity, reported.history)
      and last shrink returned outcome
      and stands_for(reported, outcome.smallest, options.bytes)
      and comes_from(outcome.smallest, old recorded)
      and not (old recorded).cost().is_below(reported.cost())
  }

  claim before report(_, _, source, _) {
    last shrink returned outcome and source is :shrunk(_, counts) and counts == outcome.candidates
  }

  judgment = board.judge(model, recorded, :full)
  if early_stop is some(message) {
    // Made-up steps can show that a queue fails, but not that the recorded run passed.
    if judgment is :linearizable { fail Failure.bad_input(message) }
    logging.warn(system.unquoted_line(message))
  }

  start = match take judgment {
    :violated(counterexample) => counterexample
    :linearizable =>
      fail Failure.nothing_fails("the history is linearizable, so there's nothing to shrink")
    :undecided =>
      fail Failure.undecided("the history has too many possible orders to check, so try `explore`")
  }

  recorded_cost = start.cost
  outcome = shrink(model, start, options.workers else cores.count())
  source = Source.shrunk(recorded_cost, outcome.candidates)
  report_or_refuse(model, outcome.smallest, source, options.bytes)
}

fn run_explore(
  model: Model,
  recorded: Schedule,
  options: ExploreOptions,
  room: Room = Room {},
) -> Text {
  // The report is of a candidate within the user's limits, which still fails.
  claim if succeeds {
    replay(model, schedule.parse(result)) returns reported
      and is_unexplained(model.capacity, reported.history)
      and last explore returned :smallest(found)
      and stands_for(reported, found, options.bytes)
  }

  claim if succeeds {
    last explore returned :smallest(found)
      and is_candidate(found, recorded, options.operations, options.preemptions)
  }

  claim if fails Failure.nothing_fails(_) { last explore returned :nothing_fails }

  count = recorded.operations.size
  limits = Limits {
    operations: min(options.operations else count, count),
    preemptions: options.preemptions,
  }

  match explore(model, recorded, limits, options.workers else cores.count(), room) {
    :smallest(run) => report_or_refuse(model, run, :explored(limits), options.bytes)
    :nothing_fails => fail Failure.nothing_fails("nothing fails with {limits}")
    :undecided =>
      fail Failure.undecided("a candidate's history has too many possible orders to check")
  }
}

fn run_stress(model: Model, options: StressOptions) -> Text {
  // It only says "no failure" if every run was found to be linearizable.
  claim if fails Failure.nothing_fails(_) {
    every index in 0..options.runs {
      run = stress.random_run(model, options.workload(), options.seed, index)
      fast_checker.check(model.capacity, run.history, :full) is :linearizable
    }
  }

  match stress.find_failure(model, options.workload(), options.seed, options.runs) {
    :first_failing(run) => {
      heading = schedule.heading(run.operations.size, run.cost().preemptions, run.steps.size)
      "{heading}\n{run.schedule().to_text()}"
    }
    :nothing_fails =>
      fail Failure.nothing_fails("no failure in {options.runs.with_noun("run", "runs")}")
    :undecided(count) => {
      runs = count.with_noun("run", "runs")
      fail Failure.undecided("no failure found, but {runs} couldn't be decided")
    }
  }
}

fn run_command_line(command: Command) {
  claim if succeeds and command is :shrink(_, _, _) {
    last run_shrink returned text and io.printed() == text
  }

  claim if succeeds and command is :explore(_, _, options) {
    last read_model returned model
      and last io.read_text returned source
      and schedule.parse(source) returns recorded
      and last run_explore(model, recorded, options, _) returned text
      and io.printed() == text
  }

  // No search begins on a file with fewer operations than its first line gives.
  claim before run_explore(_, recorded, _, _) {
    last io.read_text returned source
      and if schedule.stated_operations(source) is some(stated) {
        recorded.operations.size >= stated
      }
  }

  // A queue never passes on steps that weren't recorded, or on no operations at all.
  claim if command is :shrink(_, _, _) and fails Failure.nothing_fails(_) {
    last read_model returned model
      and last io.read_text returned source
      and schedule.parse(source) returns recorded
      and replay(model, recorded) returns run
      and not recorded.operations.is_empty()
      and gives_every_step(recorded, run)
  }

  // A report comes with one warning if it rests on such steps, and otherwise with none.
  claim if command is :shrink(_, _, _) and succeeds {
    last read_model returned model
      and last io.read_text returned source
      and schedule.parse(source) returns recorded
      and replay(model, recorded) returns run
      and logging.warn.calls.size == if gives_every_step(recorded, run) { 0 } else { 1 }
  }

  output = match command {
    :shrink(model_file, schedule_file, options) => {
      model = read_model(model_file)
      Recording { run, early_stop } = read_for_shrink(model, schedule_file)
      run_shrink(model, run, early_stop, options)
    }
    :explore(model_file, schedule_file, options) => {
      model = read_model(model_file)
      run_explore(model, read_for_explore(schedule_file), options)
    }
    :stress(model_file, options) => run_stress(read_model(model_file), options)
  }

  io.with_stdout(add => add(output)) catch e {
    fail Failure.lost_output("the output is incomplete: {e}")
  }
}

fn main() -> u8 {
  command = cli.read<Command>("qshrink") catch e { return cli.report(e) }
  run_command_line(command) catch failure {
    (exit_code, message) = match failure {
      :nothing_fails(text) => (u8(1), text)
      :bad_input(text) => (u8(2), text)
      :lost_output(text) => (u8(3), text)
      :undecided(text) => (u8(4), text)
    }

    return io.report(exit_code, "qshrink: {system.unquoted_line(message)}")
  }

  0
}
