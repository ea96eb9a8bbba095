// Finds the smallest failure that any of a file's operations can show, on several cores. There's a
// round for each number of operations, in which the workers share out the shapes.
import cores
import logging
import ./interleavings { Program, Room }
import ./history { Call }
import ./listing { Listing }
import ./model { Model }
import ./replay { Run }
import ./schedule { Schedule }
import ./shapes { Shapes }
import ./shrink { WorkerCount }
import ./simulator { Simulator }
import ./values { Choice, Chooser }

pub data Limits { operations: Size, preemptions: Int? }

Limits is Shown {
  fn text(self) -> Text {
    preemptions = if @preemptions is some(most) {
      "up to {most.with_noun("preemption", "preemptions")}"
    } else {
      "any number of preemptions"
    }

    "up to {@operations.with_noun("operation", "operations")} and {preemptions}"
  }
}

// `undecided` means that a candidate which can't be decided comes before any that fails.
pub type Outcome = smallest(Run) | nothing_fails | undecided

// What the workers share. The best is the least of all that are offered, so it doesn't depend on
// which worker has which shape, or on who finishes first.
type Round { listing: Frozen<Listing>, shapes: Shapes, best_so_far: Choice? = none }

fn Round.take_shape(edit self) -> List<Size>? { @shapes.next(@listing.value) }

fn Round.offer(edit self, take found: Choice) {
  if @best_so_far is some(best) and best <= found { return }
  @best_so_far = found
}

fn Round.best(self) -> Choice? { @best_so_far }

locked port Shared = Round { take_shape, offer, best }

pub fn explore(
  model: Model,
  file: Schedule,
  limits: Limits,
  worker_count: WorkerCount,
  room: Room = Room {},
) -> Outcome {
  listing = Frozen.of(Listing(file.threads.size, file.operations))
  chooser = Chooser(model, limits.preemptions else Int.max_value(), room)
  for size in 1..=limits.operations {
    if run_round(listing, size, chooser, worker_count) is some(best) {
      return run_choice(model, file, listing.value, best, room)
    }

    logging.log(:info, "cleared", numbers: [("operations", size)])
  }

  :nothing_fails
}

fn run_round(
  listing: Frozen<Listing>,
  size: Size,
  chooser: Chooser,
  worker_count: WorkerCount,
) -> Choice? {
  with Shared = Round { listing, shapes: Shapes(size) } {
    cores.each(worker_count, _ => work(listing.value, chooser))
    Shared.best()
  }
}

fn work(listing: Listing, take chooser: Chooser) {
  while Shared.take_shape() is some(shape) {
    // A tie may still win, by its numbers.
    if Shared.best() is some(best) { chooser.lower_limit(best.preemptions) }
    if chooser.best(listing, shape) is some(found) { Shared.offer(found) }
  }
}

// Finds the choice's first failing interleaving, and runs that on the simulator.
fn run_choice(
  model: Model,
  file: Schedule,
  listing: Listing,
  choice: Choice,
  room: Room,
) -> Outcome {
  var threads = List<Size>(), calls = List<List<Call>>()
  for part in choice.kept.map(number => listing.operations[number]).chunks_by(kept => kept.thread) {
    threads.push(part[0].thread)
    calls.push(part.map(operation => operation.call))
  }

  failure = Program { model, calls, room }.first_failure(choice.preemptions)
  if not failure.is_decided { return :undecided }

  positions = choice.kept.map(number => listing.file_positions[number]).sorted()
  var simulator = Simulator(model, file.threads.size, positions.map(at => file.operations[at]))
  for turn in failure.turns { simulator.step(threads[turn]) }
  :smallest(Run(file.threads, simulator))
}
