// Replays a schedule against the simulated queue, and measures the run that it gives.
import ./cost { Cost }
import ./history { Entry }
import ./model { Model }
import ./schedule { Burst, Schedule }
import ./simulator {
  Operation, Simulator, Step, calls_listed, calls_made, could_have_continued, is_one_call_at_a_time,
  is_timed_right,
}

// Every step of a simulation that has finished, and the history that came of them.
pub type Run {
  pub readonly threads: List<Text>,
  pub readonly operations: List<Operation>,
  pub readonly steps: List<Step>,
  pub readonly history: List<Entry>,
}
  // The history is just the operations, and has each thread's in the order of their list.
  claim @history.size == @operations.size
  claim every thread: Size {
    calls_made(@history, thread) == calls_listed(@operations, thread)
  }

  claim is_one_call_at_a_time(@history)
  claim every entry in @history { is_timed_right(entry, @steps, @operations) }
  claim every at, step in @steps { step.could_continue == could_have_continued(@steps, at) }

// Finishes a simulation, whose threads have these names.
pub fn Run.new(threads: [Text], take simulator: Simulator) -> Run {
  claim result.threads == threads and result.operations == old simulator.operations
  claim (old simulator.steps).is_prefix_of(result.steps)

  simulator.finish()
  Run {
    threads,
    operations: simulator.operations,
    steps: simulator.steps,
    history: simulator.history,
  }
}

// Whether the step at this position is the last before a preemption.
pub fn Run.is_preempted_after(self, at: Size) -> Bool {
  step = @steps[at]
  step.could_continue and @steps.get(at + 1) is some(next) and next.thread != step.thread
}

// A switch away from a thread that could still have run.
pub spec fn is_preemption(steps: [Step], at: Int) -> Bool {
  0 <= at < steps.size - 1
    and steps[at].thread != steps[at + 1].thread
    and could_have_continued(steps, at)
}

pub fn Run.cost(self) -> Cost {
  claim result.operations == @operations.size
  claim result.preemptions == range_list(0, @steps.size).count(at => is_preemption(@steps, at))

  var preemptions = 0
  for at in 0..@steps.size {
    if @is_preempted_after(at) { preemptions += 1 }
  }

  Cost { operations: @operations.size, preemptions }
}

// The schedule that repeats this run, step for step.
pub fn Run.schedule(self) -> Schedule {
  var bursts = List<Burst>()
  for steps in @steps.chunks_by(step => step.thread) {
    bursts.push(Burst { thread: steps[0].thread, steps: steps.size })
  }

  Schedule { threads: @threads, operations: @operations, bursts }
}

// Whether the runs take the same steps, and have the same history and size. Threads go by their
// names, since a schedule's text leaves out the idle ones and groups the operations by thread.
pub spec fn is_same_run(run: Run, other: Run) -> Bool {
  run.cost() == other.cost()
    and run.steps.size == other.steps.size
    and run.history.size == other.history.size
    and (every at, step in run.steps {
      run.threads.get(step.thread) == other.threads.get(other.steps[at].thread)
        and step.access == other.steps[at].access
    })
    and (every at, entry in run.history {
      run.threads.get(entry.thread) == other.threads.get(other.history[at].thread)
        and entry == Entry { ..other.history[at], thread: entry.thread }
    })
}

pub fn Run.is_same_as(self, other: Run) -> Bool {
  claim result == is_same_run(self, other)

  if @steps.size != other.steps.size or @cost() != other.cost() { return false }
  for at, step in @steps {
    twin = other.steps[at]
    if @threads[step.thread] != other.threads[twin.thread] or step.access != twin.access {
      return false
    }
  }

  for at, entry in @history {
    twin = other.history[at]
    if @threads[entry.thread] != other.threads[twin.thread] { return false }
    if entry != (Entry { ..twin, thread: entry.thread }) { return false }
  }

  true
}

// Whether the runs are the same size, and give each step to the same thread, whatever their values.
pub spec fn has_same_turns(run: Run, other: Run) -> Bool {
  run.cost() == other.cost()
    and run.steps.size == other.steps.size
    and every at, step in run.steps {
      run.threads.get(step.thread) == other.threads.get(other.steps[at].thread)
    }
}

pub fn Run.takes_same_turns_as(self, other: Run) -> Bool {
  claim result == has_same_turns(self, other)

  if @steps.size != other.steps.size or @cost() != other.cost() { return false }
  for at, step in @steps {
    if @threads[step.thread] != other.threads[other.steps[at].thread] { return false }
  }

  true
}

pub table Obstacle | message: LogLine {
  finished         | "has finished its operations"
  blocked          | "is waiting for a lock"
}

// The schedule gives a step to a thread that can't run. Steps are numbered from 1.
pub data Mismatch { step_number: Int, thread: Text, obstacle: Obstacle }

// Whose turn each step is.
spec fn turns(bursts: [Burst]) -> [Size] {
  bursts.flat_map(burst => repeated(burst.thread, burst.steps))
}

spec fn repeated(thread: Size, count: Int) -> [Size] {
  claim result.size == max(count, 0)

  if count <= 0 { [] } else { repeated(thread, count - 1) + [thread] }
}

proof fn count_turns(bursts: [Burst]) {
  claim turns(bursts).size == bursts.sum(burst => burst.steps)

  if not bursts.is_empty() { count_turns(bursts[..bursts.size - 1]) }
}

// Whether the run takes the steps that the schedule gives, and no others.
pub spec fn gives_every_step(schedule: Schedule, run: Run) -> Bool {
  run.steps.map(step => step.thread) == turns(schedule.bursts)
}

// Takes exactly the schedule's steps, and then finishes any operations that are left.
pub fn replay(model: Model, schedule: Schedule) -> Run {
  claim if succeeds {
    result.threads == schedule.threads
      and result.operations == schedule.operations
      and turns(schedule.bursts).is_prefix_of(result.steps.map(step => step.thread))
  }

  var simulator = Simulator(model, schedule.threads.size, schedule.operations)
  for at, burst in schedule.bursts {
    invariant simulator.steps.map(step => step.thread) == turns(schedule.bursts[..at])

    for taken in 0..burst.steps {
      invariant simulator.steps.map(step => step.thread)
        == turns(schedule.bursts[..at]) + repeated(burst.thread, taken)

      if not simulator.can_run(burst.thread) {
        fail Mismatch {
          step_number: simulator.steps.size + 1,
          thread: schedule.threads[burst.thread],
          obstacle: if simulator.next_operation(burst.thread) is none {
            :finished
          } else {
            :blocked
          },
        }
      }

      simulator.step(burst.thread)
    }
  }

  Run(schedule.threads, simulator)
}

// The steps that a schedule gives, and the operations that haven't ended by then, begun or not.
pub data EarlyStop { steps: Int, unfinished: Size }

EarlyStop is Shown {
  fn text(self) -> Text {
    "stops early, after {@steps.with_noun("step", "steps")}, "
      + "with {@unfinished.with_noun("operation", "operations")} unfinished"
  }
}

// Returns none if `run`, which is the schedule's replay, didn't have to add any steps.
pub fn find_early_stop(schedule: Schedule, run: Run) -> EarlyStop? {
  proved require turns(schedule.bursts).is_prefix_of(run.steps.map(step => step.thread))
  claim (result is none) == gives_every_step(schedule, run)

  proof count_turns(schedule.bursts)
  steps = schedule.bursts.sum(burst => burst.steps)
  if steps == run.steps.size { return none }
  EarlyStop { steps, unfinished: run.history.count(entry => entry.ended >= steps) }
}
