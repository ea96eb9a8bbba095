import random
import ./exhaustive
import ./histories { correct_history, doubtful_history }
import ./model { End, Model }
import ./samples { random_run }

fn expect_agreement(capacity: Int, history: [Entry]) {
  violation = exhaustive.find_violation(capacity, [], history)
  expect is_linearizable(capacity, history) == (violation is none)
}

test "it agrees with the exhaustive search on made-up histories" (seed: u64) {
  var rng = random.new(seed)
  for _ in 0..20 {
    capacity = rng.between(1, 4)
    expect_agreement(capacity, doubtful_history(edit rng, capacity, 10))
  }
}

test "it agrees with the exhaustive search on simulated runs" (
  seed: u64,
  enqueue: End,
  dequeue: End,
) {
  var rng = random.new(seed)
  capacity = rng.between(1, 3)
  model = Model { capacity, enqueue, dequeue, counters_wrap_at: 2 * capacity }
  for size in 0..12 {
    expect_agreement(capacity, random_run(edit rng, model, size).history)
  }
}

test "a long correct history is accepted" {
  var rng = random.new(each(0..4))
  capacity = each(1, 8, 64)
  expect is_linearizable(capacity, correct_history(edit rng, capacity, 2000, 4, 2000))
}
