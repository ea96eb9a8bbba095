// Shrinks a failing run on several cores.
import cores
import logging
import tasks
import ./board { Board, Counterexample, Counts }
import ./model { Model }
import ./moves
import ./replay { Run }

pub type WorkerCount = Int where 1 <= it <= 256  // This is the most that `cores.each` can start.

pub data Outcome { smallest: Run, candidates: Counts }

locked port Shared = Board {
  best,
  best_cost,
  candidates,
  count_undecided,
  take_move,
  offer,
  go_idle,
  is_done,
}

pub fn shrink(model: Model, take start: Counterexample, worker_count: WorkerCount) -> Outcome {
  changed = tasks.Notify.new()
  with Shared = Board(start, worker_count, changed) {
    cores.each(worker_count, _ => work(model, changed))
    Outcome { smallest: Shared.best().run, candidates: Shared.candidates() }
  }
}

fn work(model: Model, changed: tasks.Notify) {
  while not Shared.is_done() {
    base = Shared.best()
    try_moves(model, base)
    Shared.go_idle(base.cost)
    has_news =
      changed.wait_until(forever, () => Shared.best_cost() != base.cost or Shared.is_done())
    if not has_news { panic("nothing cancels a worker") }
  }
}

// Returns once `base` has no moves left, or has been replaced.
fn try_moves(model: Model, base: Counterexample) {
  all_moves = moves.list_moves(base.run)
  while Shared.take_move(base.cost, all_moves.size) is some(at) {
    run = moves.apply(base.run, all_moves[at]).run(model, base.run.threads)
    if not run.cost().is_below(base.cost) { continue }
    match board.judge(model, run, :quick) {
      :violated(found) => publish(found, at)
      :linearizable => {}
      :undecided => Shared.count_undecided()
    }
  }
}

// The line is logged in the same step as the replacement, so the log has them in their true order.
fn publish(take found: Counterexample, move: Size) {
  cost = found.cost
  atomic Shared {
    if Shared.offer(found, move) {
      logging.log(:info, "improved", numbers: [
        ("operations", cost.operations),
        ("preemptions", cost.preemptions),
      ])
    }
  }
}
