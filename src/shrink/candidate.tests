import random
import ../queue/model { End }
import ../testing/designs { two_locks, unguarded }
import ../testing/samples { random_run, replay_text }

test "with no edit, a candidate repeats its run" (seed: u64, enqueue: End, dequeue: End) {
  var rng = random.new(seed)
  model = Model { capacity: 2, enqueue, dequeue }
  run = random_run(edit rng, model, 10)
  expect without(run, Set()).run(model, run.threads) == run
}

test "an operation that now needs fewer steps skips its spare turns" {
  run = replay_text(
    unguarded(2),
    "thread A: enqueue 1\nthread B: dequeue, enqueue 2\nrun A 4\nrun B 8",
  )
  expect without(run, Set.of([0])).run(unguarded(2), run.threads).schedule().to_text()
    == "thread B: dequeue, enqueue 2\nrun B 6\n"
}

test "an operation that now needs more steps takes them at its last turn" {
  threads = "thread A: enqueue 1, dequeue\nthread B: dequeue\nthread C: enqueue 2\n"
  run = replay_text(unguarded(2), threads + "run A 8\nrun B 2\nrun C 4")
  expect without(run, Set.of([1])).run(unguarded(2), run.threads).schedule().to_text()
    == "thread A: enqueue 1\nthread B: dequeue\nthread C: enqueue 2\nrun A 4\nrun B 4\nrun C 4\n"
}

test "in any order of steps, each thread makes its calls in order" (seed: u64) {
  var rng = random.new(seed)
  model = each(unguarded(2), two_locks(2))
  run = random_run(edit rng, model, 10)
  var order = List.filled_by(run.steps.size, at => Size(at))
  rng.shuffle(edit order)

  shuffled = reordered(run, order).run(model, run.threads)
  for thread in 0..3 {
    expect shuffled.history.filter(entry => entry.thread == thread).map(entry => entry.call)
      == run.operations.filter(call => call.thread == thread).map(operation => operation.call)
  }
}
