import random
import ../queue/model { End, Model }
import ../testing/designs { unguarded }
import ../testing/samples { random_run, replay_text }

const a = "thread A: enqueue 1, enqueue 2\n"
const b = "thread B: dequeue\n"

// The history is A's first enqueue, B's dequeue of that value, and A's second enqueue.
fn after(move: Move) -> Text {
  run = replay_text(unguarded(2), a + b + "run A 5\nrun B 2\nrun A 1\nrun B 2\nrun A 2")
  apply(run, move).run(unguarded(2), run.threads).schedule().to_text()
}

fn span(start: Size, end: Size) -> Span { Span { start, end } }

expect after(:drop_thread(1)) == a + "run A 8\n"
expect after(:drop_operations(span(2, 3))) == "thread A: enqueue 1\n" + b + "run A 4\nrun B 4\n"
expect after(:drop_pair(0, 2)) == b + "run B 2\n"

expect after(:keep_operations(span(1, 3)))
  == "thread A: enqueue 2\n" + b + "run A 1\nrun B 2\nrun A 3\n"

expect after(:drop_values(span(1, 2))) == "thread A: enqueue 2\nrun A 4\n"
expect after(:group_threads(span(0, 12))) == a + b + "run A 8\nrun B 4\n"
expect after(:run_on(span(5, 8))) == a + b + "run A 6\nrun B 4\nrun A 2\n"
expect after(:hold_back(span(7, 10))) == a + b + "run A 5\nrun B 4\nrun A 3\n"

test "a switch is delayed to the end of the thread's operation, or of its next one" {
  run = replay_text(unguarded(2), a + b + "run A 4\nrun B 1\nrun A 1\nrun B 3\nrun A 3")
  expect delay_switch(run, 3) == :run_on(span(4, 12))
  expect delay_switch(run, 4) == :run_on(span(5, 9))
  expect [0, 8, 11].all(at => delay_switch(run, at) is none)
}

expect halvings(3) == [span(2, 3), span(0, 2), span(2, 3), span(1, 2), span(0, 1)]

fn is_subsequence(part: [Text], whole: [Text]) -> Bool {
  var matched = 0
  for item in whole {
    if part.get(matched) == item { matched += 1 }
  }

  matched == part.size
}

fn calls_made(run: Run, thread: Size) -> List<Text> {
  run.history.filter(entry => entry.thread == thread).map(entry => "{entry.call}")
}

test "each move gives a run that replays exactly, with each thread's calls in order" (
  seed: u64,
  enqueue: End,
  dequeue: End,
) {
  var rng = random.new(seed)
  model = Model { capacity: 2, enqueue, dequeue }
  run = random_run(edit rng, model, rng.below(7))
  for move in list_moves(run) {
    moved = apply(run, move).run(model, run.threads)
    expect replay.replay(model, moved.schedule()) == moved
    for thread in 0..3 {
      expect is_subsequence(calls_made(moved, thread), calls_made(run, thread))
    }
  }
}
