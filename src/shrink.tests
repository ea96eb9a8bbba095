import random
import system { FakeLog }
import ./exhaustive
import ./model { End }
import ./replay { Cost, replay }
import ./samples { random_run, replay_text, unguarded }
import ./stress

with Log = FakeLog.new()

fn failing_start(seed: Int, size: Int) -> Counterexample {
  var rng = random.new(seed)
  loop {
    if board.judge(unguarded, random_run(edit rng, unguarded, size), :quick) is :violated(start) {
      return start
    }
  }
}

fn expect_fully_shrunk(run: Run) {
  replayed = replay(unguarded, run.schedule())
  expect exhaustive.find_violation(2, [], replayed.history) is not none
  for move in moves.list_moves(run) {
    moved = moves.apply(run, move).run(unguarded, run.threads)
    if moved.cost().is_below(run.cost()) {
      expect exhaustive.find_violation(2, [], moved.history) is none
    }
  }
}

test "what's left still fails, and no move makes it smaller" (seed: Int) {
  outcome = shrink(unguarded, failing_start(seed, 16), each(1, 3))
  expect_fully_shrunk(outcome.smallest)
}

test "each move of a schedule that can't shrink is tried once, by any number of workers" {
  text = "thread A: enqueue 1\nthread B: enqueue 2\nthread C: dequeue, dequeue\nrun A 1\nrun B 4\nrun A 3"
  run = replay_text(unguarded, text)
  :violated(start) = board.judge(unguarded, run, :quick) else panic("the enqueue of 2 is lost")
  worker_count = each(1, 3, 40)
  tried = moves.list_moves(run).size + 1  // Its one switch is also slid, once.
  expect simulate(only: [], () => shrink(unguarded, start, worker_count))
    == Outcome { smallest: run, candidates: Counts { tried } }
  expect Log.lines.is_empty()
}

// The dequeue of D stalls until the head has wrapped around. Meanwhile P and C take turns more
// often than the queue's capacity requires.
test "sliding the switches later leaves fewer of them" {
  model = Model {
    capacity: 4,
    enqueue: End { sync: :lock },
    dequeue: End { sync: :cas },
    counters_wrap_at: 8,
  }

  text = """
    thread P: enqueue 1, enqueue 2, enqueue 3, enqueue 4, enqueue 5, enqueue 6, enqueue 7, enqueue 8
    thread C: dequeue, dequeue, dequeue, dequeue, dequeue, dequeue, dequeue, dequeue
    thread D: dequeue
    run P 18
    run D 3
    run C 8
    run P 18
    run C 12
    run P 12
    run C 12
    run D 1
    """
  :violated(start) = board.judge(model, replay_text(model, text), :quick) else panic("D gets 1 too")
  expect start.cost == Cost { operations: 17, preemptions: 5 }
  expect slide_from(model, start).cost == Cost { operations: 17, preemptions: 3 }
}

fn slide_from(model: Model, start: Counterexample) -> Counterexample {
  with Shared = Board(start, 1, tasks.Notify.new()) { slide_switches(model, start) }
}

// This design can also overfill the queue, but that takes 65 operations to show.
test "of the ways in which a long recording fails, a short one is kept" {
  model = Model { capacity: 64, enqueue: End { sync: :plain }, dequeue: End { sync: :lock } }
  workload = stress.Workload { producers: 2, consumers: 2, mixed: 0, operations: 250 }
  run = stress.find_failure(model, workload, each(0..3), 100) else panic("this design is faulty")
  :violated(start) = board.judge(model, run, :full) else panic("stress found it to fail")
  expect shrink(model, start, 1).smallest.cost().operations <= 4
}

fn logged_costs() -> List<(Int, Int)> {
  Log.lines.map(line => {
    numbers =
      line.words().filter_map(word => word.cut('=').1.map(digits => digits.to_int()) else none)
    (numbers[0], numbers[1])
  })
}

fn pair(cost: Cost) -> (Int, Int) { (cost.operations, cost.preemptions) }

test "however the workers interleave, the best only shrinks, and the log follows it" {
  start = failing_start(each(0..3), 10)
  changed = tasks.Notify.new()
  with Shared = Board(start, 3, changed) {
    // The best is the last one logged, and each line of the log is below the one before.
    always(
      () => {
        costs = [pair(start.cost)] + logged_costs()
        costs.last() == pair(Shared.best().run.cost())
          and (every at in 1..costs.size { costs[at] < costs[at - 1] })
      },
      () => simulate(only: [], () => cores.each(3, _ => work(unguarded, changed))),
    )

    expect not Log.lines.is_empty()
    expect_fully_shrunk(Shared.best().run)
  }
}
