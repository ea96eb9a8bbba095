// Finds the smallest failure that any of a file's operations can show, on several cores. There's a
// round for each number of operations, in which the workers share out the shapes.
import cores
import logging
import ../queue/cost { Cost }
import ../queue/history { Call }
import ../queue/model { Model }
import ../queue/replay { Run }
import ../queue/schedule { Schedule }
import ../queue/simulator { Simulator }
import ../queue/subsequence { is_from, keeps_order }
import ../workers { WorkerCount }
import ./chooser { Choice, Chooser }
import ./interleavings { Program, Room }
import ./listing { Listing }
import ./shapes { Shapes }

pub data Limits { operations: Size, preemptions: Int? }

Limits is Shown {
  fn text(self) -> Text {
    preemptions = if @preemptions is some(most) {
      "up to {most.with_noun("preemption", "preemptions")}"
    } else {
      "any number of preemptions"
    }

    "up to {@operations.with_noun("operation", "operations")} and {preemptions}"
  }
}

pub spec fn is_candidate(run: Run, file: Schedule, operations: Int?, preemptions: Int?) -> Bool {
  run.threads == file.threads
    and keeps_order(run.operations, file.operations)
    and (if operations is some(most) { run.operations.size <= most })
    and (if preemptions is some(most) { run.cost().preemptions <= most })
}

// `undecided` means that a candidate which can't be decided comes before any that fails.
pub type Outcome = smallest(Run) | nothing_fails | undecided

// What the workers share. The best is the least of all that are offered, so it doesn't depend on
// which worker has which shape, or on who finishes first.
type Round { listing: Frozen<Listing>, shapes: Shapes, best_so_far: Choice? = none }
  claim every method except [offer] { @best_so_far == old @best_so_far }

fn Round.take_shape(edit self) -> List<Size>? { @shapes.next(@listing.value) }

fn Round.offer(edit self, take found: Choice) {
  claim @best_so_far == old found or @best_so_far == old @best_so_far
  claim @best_so_far is some(best)
    and not comes_before(old found, best)
    and if old @best_so_far is some(was) { not comes_before(was, best) }

  if @best_so_far is some(best) and best <= found { return }
  @best_so_far = found
}

spec fn comes_before(choice: Choice, other: Choice) -> Bool {
  choice.preemptions < other.preemptions
    or (choice.preemptions == other.preemptions and choice.kept < other.kept)
}

fn Round.best(self) -> Choice? { @best_so_far }

locked port Shared = Round { take_shape, offer, best }

pub fn explore(
  model: Model,
  file: Schedule,
  limits: Limits,
  worker_count: WorkerCount,
  room: Room = Room {},
) -> Outcome {
  claim if result is :smallest(run) {
    is_candidate(run, file, limits.operations, limits.preemptions)
  }

  // A size is only cleared once its round has found nothing, and no size is skipped.
  claim before logging.log(_, _, _, numbers) {
    numbers.size == 1
      and numbers[0].1 == logging.log.calls.size + 1
      and last run_round(_, size, _, _) returned none
      and size == numbers[0].1
  }

  claim match result {
    :smallest(run) => logging.log.calls.size == run.operations.size - 1
    :nothing_fails => logging.log.calls.size == limits.operations
    :undecided => true
  }

  listing = Frozen.of(Listing(file.threads.size, file.operations))
  max_preemptions = limits.preemptions else Int.max_value()
  chooser = Chooser(model, max_preemptions, room)
  for size in 1..=limits.operations {
    if run_round(listing, size, chooser, worker_count) is some(best) {
      run = run_choice(model, file, listing.value, best, room) else return :undecided
      if not is_from(run, file.threads, file.operations)
          or run.cost() != (Cost { operations: size, preemptions: best.preemptions })
          or best.preemptions > max_preemptions {
        panic("the simulator agrees with the search")
      }

      return :smallest(run)
    }

    logging.log(:info, "cleared", numbers: [("operations", size)])
  }

  :nothing_fails
}

fn run_round(
  listing: Frozen<Listing>,
  size: Size,
  chooser: Chooser,
  worker_count: WorkerCount,
) -> Choice? {
  with Shared = Round { listing, shapes: Shapes(size) } {
    cores.each(worker_count, _ => work(listing.value, chooser))
    Shared.best()
  }
}

fn work(listing: Listing, take chooser: Chooser) {
  // A worker tries each shape that it takes, offers all that it finds, and only stops at the end.
  claim last Shared.take_shape() returned none
  claim after Shared.take_shape() returned some(shape) { Chooser.best(_, _, shape) returned _ }
  claim after Chooser.best(_, _, _) returned some(found) { Shared.offer(found) called }

  while Shared.take_shape() is some(shape) {
    // A tie may still win, by its numbers.
    if Shared.best() is some(best) { chooser.lower_limit(best.preemptions) }
    if chooser.best(listing, shape) is some(found) { Shared.offer(found) }
  }
}

// Finds the choice's first failing interleaving, and runs that on the simulator. Returns none if it
// can't be decided.
fn run_choice(model: Model, file: Schedule, listing: Listing, choice: Choice, room: Room) -> Run? {
  var threads = List<Size>(), calls = List<List<Call>>()
  for part in choice.kept.map(number => listing.operations[number]).chunks_by(kept => kept.thread) {
    threads.push(part[0].thread)
    calls.push(part.map(operation => operation.call))
  }

  failure = Program(model, calls, room).first_failure(choice.preemptions)
  if not failure.is_decided { return none }

  positions = choice.kept.map(number => listing.file_positions[number]).sorted()
  var simulator = Simulator(model, file.threads.size, positions.map(at => file.operations[at]))
  for turn in failure.turns { simulator.step(threads[turn]) }
  Run(file.threads, simulator)
}
