// Shrinks a failing run on several cores.
import cores
import logging
import tasks
import ../queue/model { Model }
import ../queue/replay { Run }
import ../queue/subsequence { comes_from, is_from, order_carries_over }
import ../workers { WorkerCount }
import ./board { Board, Counterexample, Counts }
import ./moves { Move }

pub data Outcome { smallest: Run, candidates: Counts }

locked port Shared = Board {
  best,
  best_cost,
  candidates,
  count_tried,
  count_undecided,
  take_move,
  offer,
  go_idle,
  is_done,
}

pub fn shrink(model: Model, take start: Counterexample, worker_count: WorkerCount) -> Outcome {
  // The result is the best as it stands once every worker has stopped.
  claim before read_outcome() { run_workers returned _ }
  claim last read_outcome returned latest and result == latest

  claim comes_from(result.smallest, (old start).run)
  claim not (old start).cost.is_below(result.smallest.cost())

  // Only these are kept, since a long recording's steps take far more memory.
  (threads, operations, cost) = (copy start.run.threads, copy start.run.operations, start.cost)

  changed = tasks.Notify.new()
  outcome = with Shared = Board(start, worker_count, changed) {
    run_workers(model, worker_count, changed)
    read_outcome()
  }

  // The workers and the board are each proved to keep to this, but a proof can't follow a value
  // from one core to another.
  if not is_from(outcome.smallest, threads, operations) or cost.is_below(outcome.smallest.cost()) {
    panic("each best comes from an earlier one, and is smaller")
  }

  outcome
}

fn run_workers(model: Model, worker_count: WorkerCount, changed: tasks.Notify) {
  cores.each(worker_count, _ => work(model, changed))
}

fn read_outcome() -> Outcome {
  claim last Shared.best() returned best and result.smallest == best.run
  claim last Shared.candidates() returned counts and result.candidates == counts

  Outcome { smallest: Shared.best().run, candidates: Shared.candidates() }
}

fn work(model: Model, changed: tasks.Notify) {
  // Whatever a worker offers comes from a best that it was given.
  claim before Shared.offer(found, _) {
    any Shared.best() returned best { comes_from(found.run, best.run) }
  }

  while not Shared.is_done() {
    base = Shared.best()
    try_moves(model, base)
    Shared.go_idle(base.cost)
    has_news =
      changed.wait_until(forever, () => Shared.best_cost() != base.cost or Shared.is_done())
    if not has_news { panic("nothing cancels a worker") }
  }
}

// Returns once `base` has no moves left, or has been replaced. Sliding counts as its last move.
fn try_moves(model: Model, base: Counterexample) {
  all_moves = moves.list_moves(base.run)
  while Shared.take_move(base.cost, all_moves.size + 1) is some(at) {
    found = if all_moves.get(at) is some(move) {
      attempt(model, base, move)
    } else {
      slide_switches(model, base)
    }

    if found is some(failing) { publish(failing, at) }
  }
}

// Returns the move's candidate if it still fails, and is no larger.
fn attempt(model: Model, base: Counterexample, move: Move) -> Counterexample? {
  claim if result is some(found) { comes_from(found.run, base.run) }

  // A candidate that the fast checker gives up on is counted, and goes no further.
  claim Shared.count_tried.calls.size == 1
  claim if board.judge returned :undecided {
    result is none and Shared.count_undecided.calls.size == 1
  } else {
    Shared.count_undecided never called
  }

  Shared.count_tried()
  run = moves.apply(base.run, move).run(model, base.run.threads)
  if base.cost.is_below(run.cost()) { return none }

  match board.judge(model, run, :quick) {
    :violated(found) => found
    :linearizable => none
    :undecided => {
      Shared.count_undecided()
      none
    }
  }
}

// Delays each switch in turn, an operation at a time, for as long as the run still fails. One
// delay seldom saves a preemption, but together they can leave the later bursts with nothing to do.
// The runs along the way are no smaller, so they're kept from the other workers.
fn slide_switches(model: Model, base: Counterexample) -> Counterexample {
  claim comes_from(result.run, base.run)

  var latest = copy base, at = 0
  while at < latest.run.steps.size {
    if moves.delay_switch(latest.run, at) is some(move) {
      if Shared.best_cost() != base.cost { break }
      if attempt(model, latest, move) is some(found) {
        proof order_carries_over(found.run.operations, latest.run.operations, base.run.operations)
        latest = found
      }
    }

    at += 1
  }

  latest
}

// The line is logged in the same step as the replacement, so the log has them in their true order.
fn publish(take found: Counterexample, move: Size) {
  cost = found.cost
  atomic Shared {
    if Shared.offer(found, move) {
      logging.log(:info, "improved", numbers: [
        ("operations", cost.operations),
        ("preemptions", cost.preemptions),
      ])
    }
  }
}
