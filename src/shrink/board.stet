// What the workers share: the best failing run so far, and how far they are through its moves.
//
// Each best is smaller than the one before, so a worker names the best that it's working from by
// its cost.
import tasks
import ../checkers/fast_checker
import ../queue/cost { Cost }
import ../queue/model { Model }
import ../queue/replay { Run }

// A run whose history the fast checker rejected. Only `judge` makes one.
pub type Counterexample { pub readonly run: Run, pub readonly cost: Cost }
  claim @cost == @run.cost()

pub type Judgment = violated(Counterexample) | linearizable | undecided

pub fn judge(model: Model, take run: Run, effort: fast_checker.Effort) -> Judgment {
  claim if result is :violated(found) { found.run == old run }
  claim match fast_checker.check(model.capacity, (old run).history, effort) {
    :violated => result is :violated(_)
    :linearizable => result is :linearizable
    :undecided => result is :undecided
  }

  cost = run.cost()
  match fast_checker.check(model.capacity, run.history, effort) {
    :violated => :violated(Counterexample { run, cost })
    :linearizable => :linearizable
    :undecided => :undecided
  }
}

spec fn is_smaller(new: Counterexample, best: Counterexample) -> Bool {
  new.run.operations.size < best.run.operations.size
    or (new.run.operations.size == best.run.operations.size
      and new.cost.preemptions < best.cost.preemptions)
}

// The candidates that were tried, and those of them that the fast checker gave up on.
pub data Counts { tried: Size = 0, undecided: Size = 0 }

pub type Board {
  best_so_far: Counterexample,
  worker_count: Int,
  changed: tasks.Notify,
  first_move: Size = 0,
  moves_taken: Size = 0,
  idle_workers: Size = 0,
  counts: Counts = Counts {},
}
  // The best never grows, and never flips between equals.
  claim every method {
    @best_so_far == old @best_so_far or is_smaller(@best_so_far, old @best_so_far)
  }

  // The best is the start, or else one that was offered.
  claim every method except [offer] { @best_so_far == old @best_so_far }

  // No count is lost, even when the best is replaced.
  claim every method except [count_tried, count_undecided] { @counts == old @counts }

pub fn Board.new(take start: Counterexample, worker_count: Int, changed: tasks.Notify) -> Board {
  claim result.best() == old start
  claim result.candidates() == Counts { tried: 0, undecided: 0 }

  Board { best_so_far: start, worker_count, changed }
}

pub fn Board.best(self) -> Counterexample {
  claim result == @best_so_far

  @best_so_far
}

pub fn Board.best_cost(self) -> Cost { @best_so_far.cost }

pub fn Board.candidates(self) -> Counts { @counts }

pub fn Board.count_tried(edit self) {
  claim @candidates().tried == (old @counts).tried + 1
  claim @candidates().undecided == (old @counts).undecided

  @counts.tried += 1
}

pub fn Board.count_undecided(edit self) {
  claim @candidates().undecided == (old @counts).undecided + 1
  claim @candidates().tried == (old @counts).tried

  @counts.undecided += 1
}

// Hands out each of the best's moves once. Returns none when they've run out, or `base` is no
// longer the best.
pub fn Board.take_move(edit self, base: Cost, move_count: Size) -> Size? {
  if base != @best_so_far.cost or @moves_taken >= move_count { return none }
  move = (@first_move + @moves_taken) % move_count
  @moves_taken += 1
  move
}

// Returns whether `found` became the best. If so, its moves start from the position of the one
// that found it, and go around, since those just before have only just failed.
pub fn Board.offer(edit self, take found: Counterexample, move: Size) -> Bool {
  claim result == is_smaller(old found, old @best_so_far)
  claim @best_so_far == if result { old found } else { old @best_so_far }

  if not found.cost.is_below(@best_so_far.cost) { return false }
  @best_so_far = found
  @first_move = move
  @moves_taken = 0
  @idle_workers = 0
  @changed.wake_all()
  true
}

// A worker calls this once for each base, when it has no move in hand and can take no more.
pub fn Board.go_idle(edit self, base: Cost) {
  if base != @best_so_far.cost { return }
  @idle_workers += 1
  if @is_done() { @changed.wake_all() }
}

// Until every worker is idle, one of them may still improve on the best.
pub fn Board.is_done(self) -> Bool { @idle_workers == @worker_count }
