import random
import ../testing/designs { two_locks, unguarded }
import ../testing/samples { random_run, replay_text }
import ./model { End }

const threads = "thread A: enqueue 1, enqueue 2\nthread B: enqueue 3, enqueue 4\n"

fn preemptions(model: Model, runs: Str) -> Int {
  replay_text(model, threads + runs).cost().preemptions
}

// A plain enqueue takes 4 steps, and one that locks takes 6.
test preemptions {
  unguarded(4), "run A 8\nrun B 8"          => 0
  unguarded(4), "run A 3\nrun A 5"          => 0
  unguarded(4), "run A 3\nrun B 8"          => 1
  unguarded(4), "run A 4\nrun B 8"          => 1  // A could have begun its next operation.
  unguarded(4), "run A 1\nrun B 1\nrun A 7" => 2
  two_locks(4), "run A 6\nrun B 1"          => 1
}

test "a switch away from a thread that's waiting for a lock isn't a preemption" {
  text = "thread A: enqueue 1\nthread B: dequeue, enqueue 2\nrun A 1\nrun B 4\nrun A 5\nrun B 6\n"
  expect replay_text(two_locks(2), text).cost() == Cost { operations: 3, preemptions: 1 }
}

test "a step that the thread can't take is refused" {
  expect replay_text(two_locks(2), threads + "run A 1\nrun B 1") fails Mismatch {
    step_number: 2,
    thread: "B",
    obstacle: :blocked,
  }

  expect replay_text(unguarded(2), threads + "run A 9223372036854775807") fails Mismatch {
    step_number: 9,
    thread: "A",
    obstacle: :finished,
  }
}

test "a schedule that stops early is finished without another preemption" {
  run = replay_text(unguarded(2), threads + "run B 1\nrun A 1")
  expect run.schedule().to_text() == threads + "run B 1\nrun A 8\nrun B 7\n"
}

test "operations count for more than preemptions, and equals aren't below each other" {
  small = Cost { operations: 3, preemptions: 9 }
  expect small.is_below(Cost { operations: 4, preemptions: 0 })
  expect small.is_below(Cost { operations: 3, preemptions: 10 })
  expect not small.is_below(small) and not small.is_below(Cost { operations: 2, preemptions: 99 })
}

// Works from what the steps did, and not from what the simulator says about who could run.
fn could_have_run(run: Run, thread: Size, at: Size) -> Bool {
  next = run.steps[at..].first_where(step => step.thread == thread) else return false
  if next.access is not :locked(_) { return true }

  is_dequeue = run.operations[next.operation].call is :dequeue
  same_end = run.steps[..at].filter(step => {
    (run.operations[step.operation].call is :dequeue) == is_dequeue
  })

  same_end.count(step => step.access is :locked(_))
    == same_end.count(step => step.access is :unlocked(_))
}

test "preemptions are the switches away from a thread that could have run" (
  seed: u64,
  enqueue: End,
  dequeue: End,
) {
  var rng = random.new(seed), count = 0
  run = random_run(edit rng, Model { capacity: 2, enqueue, dequeue }, 10)
  for at in 1..run.steps.size {
    before = run.steps[at - 1].thread
    if run.steps[at].thread != before and could_have_run(run, before, at) { count += 1 }
  }

  expect run.cost() == Cost { operations: 10, preemptions: count }
}

test "a run's schedule repeats it" (seed: u64, enqueue: End, dequeue: End) {
  var rng = random.new(seed)
  model = Model { capacity: 2, enqueue, dequeue }
  run = random_run(edit rng, model, 10)
  expect replay(model, run.schedule()) == run
}
