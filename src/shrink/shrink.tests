import random
import system { FakeLog }
import ../checkers/fast_checker { Effort }
import ../checkers/proved_checker
import ../queue/cost { Cost }
import ../queue/model { End }
import ../queue/replay { replay }
import ../stress/stress
import ../testing/designs { aba, counters_first, early_claim, overflowing, unguarded }
import ../testing/samples { random_run, replay_text }
import ./moves { Span }

with Log = FakeLog.new()

fn counterexample(model: Model, run: Run, effort: Effort = :quick) -> Counterexample {
  :violated(found) = board.judge(model, run, effort) else panic("this run is known to fail")
  found
}

fn failing_start(seed: Int, size: Int) -> Counterexample {
  var rng = random.new(seed)
  loop {
    if board.judge(unguarded(2), random_run(edit rng, unguarded(2), size), :quick)
        is :violated(start) {
      return start
    }
  }
}

fn is_failing(model: Model, run: Run) -> Bool {
  proved_checker.find_violation(model.capacity, [], run.history) is not none
}

fn moved(model: Model, run: Run, move: Move) -> Run {
  moves.apply(run, move).run(model, run.threads)
}

// A plain version of `slide_switches`, which the proved checker judges.
fn slid(model: Model, run: Run) -> Run {
  var latest = copy run, at = 0
  while at < latest.steps.size {
    if moves.delay_switch(latest, at) is some(move) {
      next = moved(model, latest, move)
      if pair(next.cost()) <= pair(latest.cost()) and is_failing(model, next) { latest = next }
    }

    at += 1
  }

  latest
}

fn expect_fully_shrunk(model: Model, run: Run) {
  expect is_failing(model, replay(model, run.schedule()))
  expect slid(model, run).cost() == run.cost()

  delays =
    List.filled_by(run.steps.size, at => moves.delay_switch(run, at)).filter_map(move => move)
  for move in moves.list_moves(run) + delays {
    next = moved(model, run, move)
    if next.cost().is_below(run.cost()) { expect not is_failing(model, next) }
  }
}

test "shrink's result still fails, and no move makes it smaller" (seed: Int) {
  outcome = shrink(unguarded(2), failing_start(seed, 16), each(1, 3))
  expect_fully_shrunk(unguarded(2), outcome.smallest)
}

// Returns none if the design is sound, or its fault doesn't turn up.
fn stressed_start(model: Model, seed: Int, run_count: Int) -> Counterexample? {
  workload = stress.Workload { producers: 2, consumers: 2, mixed: 1, operations: 5 }
  :first_failing(run) = stress.find_failure(model, workload, seed, run_count) else return none
  counterexample(model, run, :full)
}

test "in any design, no move or slide makes the result smaller" (
  seed: Int,
  enqueue: End,
  dequeue: End,
  wraps: Bool,
) {
  capacity = 1 + seed.floor_mod(3)
  model = Model {
    capacity,
    enqueue,
    dequeue,
    counters_wrap_at: if wraps { 2 * capacity } else { none },
  }

  start = stressed_start(model, seed, 20) else return
  expect_fully_shrunk(model, shrink(model, start, each(1, 3)).smallest)
}

test "each move of a schedule that can't shrink is tried once, by any number of workers" {
  text = "thread A: enqueue 1\nthread B: enqueue 2\nthread C: dequeue, dequeue\nrun A 1\nrun B 4\nrun A 3"
  run = replay_text(unguarded(2), text)
  start = counterexample(unguarded(2), run)  // The enqueue of 2 is lost.
  worker_count = each(1, 3, 40)
  tried = moves.list_moves(run).size + 1  // Its one switch is also slid, once.
  expect simulate(only: [], () => shrink(unguarded(2), start, worker_count))
    == Outcome { smallest: run, candidates: Counts { tried } }
  expect Log.lines.is_empty()
}

// A worker that left sooner wouldn't be there to help with the next best.
test "the search isn't done until every worker is idle on the same best" {
  start = failing_start(0, 16)
  smallest = shrink(unguarded(2), start, 1).smallest
  better = counterexample(unguarded(2), smallest)
  var state = Board(start, 3, tasks.Notify.new())
  for _ in 0..2 { state.go_idle(start.cost) }
  expect not state.is_done()

  expect state.offer(better, 0)
  state.go_idle(start.cost)
  for _ in 0..3 {
    expect not state.is_done()
    state.go_idle(better.cost)
  }

  expect state.is_done()
}

// The dequeue of D stalls until the head has wrapped around. Meanwhile P and C take turns more
// often than the queue's capacity requires.
test "sliding the switches later leaves fewer of them" {
  model = aba(4)
  text = """
    thread P: enqueue 1, enqueue 2, enqueue 3, enqueue 4, enqueue 5, enqueue 6, enqueue 7, enqueue 8
    thread C: dequeue, dequeue, dequeue, dequeue, dequeue, dequeue, dequeue, dequeue
    thread D: dequeue
    run P 18
    run D 3
    run C 8
    run P 18
    run C 12
    run P 12
    run C 12
    run D 1
    """
  start = counterexample(model, replay_text(model, text))  // D gets 1 too.
  expect start.cost == Cost { operations: 17, preemptions: 5 }
  expect slide_from(model, start).cost == Cost { operations: 17, preemptions: 3 }
  expect slide_from(model, start).run == slid(model, start.run)
  expect_fully_shrunk(model, shrink(model, start, each(1, 3)).smallest)
}

fn slide_from(model: Model, start: Counterexample) -> Counterexample {
  with Shared = Board(start, 1, tasks.Notify.new()) { slide_switches(model, start) }
}

// This design can also overfill the queue, but that takes 65 operations to show.
test "of the ways in which a long recording fails, a short one is kept" {
  model = Model { capacity: 64, enqueue: End { sync: :plain }, dequeue: End { sync: :lock } }
  workload = stress.Workload { producers: 2, consumers: 2, mixed: 0, operations: 250 }
  :first_failing(run) =
    stress.find_failure(model, workload, each(0..3), 100) else panic("this design is faulty")
  start = counterexample(model, run, :full)
  expect shrink(model, start, 1).smallest.cost().operations <= 4
}

fn logged_costs() -> List<(Int, Int)> {
  Log.lines.map(line => {
    numbers =
      line.words().filter_map(word => word.cut('=').1.map(digits => digits.to_int()) else none)
    (numbers[0], numbers[1])
  })
}

fn pair(cost: Cost) -> (Int, Int) { (cost.operations, cost.preemptions) }

fn interleave_workers(model: Model, start: Counterexample) {
  changed = tasks.Notify.new()
  with Shared = Board(start, 3, changed) {
    // The best is the last one logged, and each line of the log is below the one before.
    always(
      () => {
        costs = [pair(start.cost)] + logged_costs()
        costs.last() == pair(Shared.best().run.cost())
          and (every at in 1..costs.size { costs[at] < costs[at - 1] })
      },
      () => simulate(only: [], () => run_workers(model, 3, changed)),
    )

    best = Shared.best()
    expect not Log.lines.is_empty()
    expect is_from(best.run, start.run.threads, start.run.operations)
    expect_fully_shrunk(model, best.run)

    // Each of the result's moves was handed out once, and so was its slide.
    taken = Shared.take_move.calls
      .filter(call => call.args.base == best.cost)
      .filter_map(call => call.result else none)
    expect taken.sorted() == List.filled_by(moves.list_moves(best.run).size + 1, at => Size(at))
  }
}

test "however the workers interleave, the best only shrinks, and the log follows it" {
  interleave_workers(unguarded(2), failing_start(each(0..3), 10))
}

test "with locks, cas or counters that wrap, the best only shrinks, and the log follows it" {
  model = each(early_claim(2), overflowing(1), aba(1))
  interleave_workers(model, stressed_start(model, 1, 5000) else panic("this design is faulty"))
}

// The queue is long enough to hold more orders of its items than the fast checker can try.
const long_queue = counters_first(64)

// X and Y show a fault that's easy to see. Without them, the only fault is that C and D get the
// next lap's values, and so seem to take 501 and then 500. The queue is full by then, and the
// fast checker has to try each order of 31 pairs of values to see that.
fn easy_fault_then_hard_one() -> Counterexample {
  var text = "thread X: enqueue 900\nthread Y: dequeue\nrun X 3\nrun Y 4\nrun X 1\n"
  text.add("thread A: enqueue 500, enqueue 501\nrun A 8\n")
  for value in 0..62 by 2 {
    text.add(
      "thread A: enqueue {value}\nthread B: enqueue {value + 1}\nrun A 3\nrun B 4\nrun A 1\n"
    )
  }

  text.add("thread A: enqueue 501, enqueue 500\nthread C: dequeue\nthread D: dequeue\n")
  text.add("run C 3\nrun A 4\nrun D 3\nrun A 4\nrun C 1\nrun D 1\n")
  text.add("thread C: dequeue\nthread D: dequeue\nrun C 3\nrun D 4\nrun C 1\n".repeat(31))
  counterexample(long_queue, replay_text(long_queue, text))
}

test "a candidate that can't be decided is counted, and isn't taken" {
  start = easy_fault_then_hard_one()
  with Shared = Board(start, 2, tasks.Notify.new()) {
    found = cores.map([0, 1], _ => attempt(long_queue, start, :drop_pair(0, 1)))
    expect found == [none, none]
    expect Shared.candidates() == Counts { tried: 2, undecided: 2 }

    // Those that are decided, either way, aren't counted with it.
    expect attempt(long_queue, start, :keep_operations(Span { start: 0, end: 2 })) is not none
    expect attempt(long_queue, start, :keep_operations(Span { start: 2, end: 4 })) is none
    expect Shared.candidates() == Counts { tried: 4, undecided: 2 }
  }
}

test "workers go on past a candidate that they can't decide, and their outcome counts it" {
  start = easy_fault_then_hard_one()
  all_moves = moves.list_moves(start.run)
  first = all_moves.find(:drop_operations(Span { start: 0, end: 2 })) else panic("spans are halved")
  changed = tasks.Notify.new()
  with Shared = Board(start, 1, changed) {
    // An easier move would win first, so take those before this one out of the way.
    for _ in 0..first { _ = Shared.take_move(start.cost, all_moves.size + 1) }
    run_workers(long_queue, 1, changed)

    // The move after it drops the same two operations, by their values.
    outcome = read_outcome()
    expect all_moves[first + 1] == :drop_values(Span { start: 0, end: 2 })
    expect outcome.candidates.undecided == 2
    expect outcome.smallest.cost() == Cost { operations: 2, preemptions: 1 }
    for call in Shared.offer.calls {
      expect board.judge(long_queue, call.args.found.run, :quick) is :violated(_)
    }
  }
}
