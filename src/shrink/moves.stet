// The ways in which a run might be made smaller.
import ../queue/replay { Run }
import ../queue/subsequence { keeps_order }
import ./candidate { Candidate }

// The positions from `start` up to `end`, without `end`.
pub data Span { start: Size, end: Size }

// Drops name operations by their positions in the run's history, and the others name its steps.
pub type Move =
  | drop_thread(Size)
  | drop_operations(Span)
  | drop_pair(Size, Size)
  | keep_operations(Span)  // Drops all the others.
  | drop_values(Span)  // Also drops whatever else enqueued or dequeued their values.
  | group_threads(Span)  // No thread is switched out until it has taken all its steps in the span.
  | run_on(Span)  // The thread of the step before the span goes first in it.
  | hold_back(Span)  // The thread of the span's first step goes last in it.

// These keep the number of moves in proportion to the size of a long run.
const max_kept_spans = 1024
const max_thorough_operations = 64

// Lists the moves to try, with those that would gain the most first.
pub fn list_moves(run: Run) -> List<Move> {
  var moves = List<Move>()
  spans = halvings(run.history.size)

  // A long recording often shows its fault many times over, and the shortest showing is the best.
  for span in reverse spans.first_items(max_kept_spans) { moves.push(:keep_operations(span)) }
  for span in spans {
    moves.push(:drop_operations(span))
    moves.push(:drop_values(span))
  }

  for thread in Set.of(run.operations.map(operation => operation.thread)) {
    moves.push(:drop_thread(thread))
  }

  add_switch_moves(run, edit moves)
  if run.history.size <= max_thorough_operations {
    add_thorough_moves(run.history.size, edit moves)
  }

  moves
}

// Divides `0..size` into halves, then quarters, and so on down to single positions. Later spans
// come first, since what follows a failure can always go.
fn halvings(size: Size) -> List<Span> {
  var spans = List<Span>(), width = size
  while width > 1 {
    width = width.ceil_div(2)
    for index in reverse 0..size.ceil_div(width) {
      spans.push(Span { start: index * width, end: min((index + 1) * width, size) })
    }
  }

  spans
}

// The stretches of steps that one thread takes in a row.
fn find_bursts(run: Run) -> List<Span> {
  var bursts = List<Span>(), start = 0
  for steps in run.steps.chunks_by(step => step.thread) {
    bursts.push(Span { start, end: start + steps.size })
    start += steps.size
  }

  bursts
}

fn add_switch_moves(run: Run, edit moves: List<Move>) {
  bursts = find_bursts(run)

  // It takes three bursts for a thread to be switched out and come back.
  for span in halvings(bursts.size) {
    if span.end - span.start < 3 { continue }
    moves.push(:group_threads(Span {
      start: bursts[span.start].start,
      end: bursts[span.end - 1].end,
    }))
  }

  // Each of these joins two bursts of a thread, by delaying either the switch away from it or the
  // switch to it.
  var next_bursts = Map<Size, Span>()
  for burst in reverse bursts {
    thread = run.steps[burst.start].thread
    if next_bursts.get(thread) is some(next) {
      moves.push(:run_on(Span { start: burst.end, end: next.end }))
      moves.push(:hold_back(Span { start: burst.start, end: next.start }))
    }

    next_bursts[thread] = burst
  }
}

// If the thread of step `at` is switched out there, the move that lets it run on to the end of an
// operation first.
pub fn delay_switch(run: Run, at: Size) -> Move? {
  if not run.is_preempted_after(at) { return none }
  later = run.steps[at + 1..]
  next = later.first_where(step => step.thread == run.steps[at].thread)
    else panic("a thread that could run has another step")
  last = later.find_last_where(step => step.operation == next.operation) else panic("`next` is one")
  :run_on(Span { start: at + 1, end: at + last + 2 })
}

// Some operations can only go together, such as those of one lap around the ring.
fn add_thorough_moves(size: Size, edit moves: List<Move>) {
  for last in 0..size {
    for first in 0..last {
      moves.push(:drop_values(Span { start: first, end: last + 1 }))
      moves.push(:drop_pair(first, last))
    }
  }
}

// Every candidate comes from here.
pub fn apply(run: Run, move: Move) -> Candidate {
  claim keeps_order(result.operations, run.operations)

  match move {
    :drop_thread(thread) => drop_where(run, at => run.history[at].thread == thread)
    :drop_operations(span) => drop_where(run, at => span.start <= at < span.end)
    :drop_pair(first, second) => drop_where(run, at => at == first or at == second)
    :keep_operations(span) => drop_where(run, at => not (span.start <= at < span.end))
    :drop_values(span) => {
      values = Set.of(run.history[span.start..span.end].filter_map(entry => entry.moved_value()))
      drop_where(run, at => {
        span.start <= at < span.end
          or (run.history[at].moved_value() is some(value) and values.has(value))
      })
    }
    :group_threads(span) => {
      var ranks = Map<Size, Int>()
      for step in run.steps[span.start..span.end] {
        _ = ranks.get_or_insert(step.thread, ranks.size)
      }

      sort_steps(run, span, thread => ranks.get(thread) else panic("each thread here has a rank"))
    }
    :run_on(span) => {
      first = run.steps[span.start - 1].thread
      sort_steps(run, span, thread => if thread == first { 0 } else { 1 })
    }
    :hold_back(span) => {
      last = run.steps[span.start].thread
      sort_steps(run, span, thread => if thread == last { 1 } else { 0 })
    }
  }
}

// `is_dropped` is given a position in the run's history.
fn drop_where(run: Run, is_dropped: fn(Size) -> Bool) -> Candidate {
  claim keeps_order(result.operations, run.operations)

  var dropped = Set<Size>()
  for at, entry in run.history {
    if is_dropped(at) { dropped.add(run.steps[entry.ended].operation) }
  }

  candidate.without(run, dropped)
}

// Sorts the span's steps by the rank of their threads. Those of equal rank stay in order.
fn sort_steps(run: Run, span: Span, rank: fn(Size) -> Int) -> Candidate {
  claim keeps_order(result.operations, run.operations)

  var order = List.filled_by(run.steps.size, at => Size(at))
  order[span.start..span.end].sort_by_int(at => rank(run.steps[at].thread))
  candidate.reordered(run, order)
}
