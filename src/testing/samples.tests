// Runs that several modules' tests use.
import random
import ../queue/model { Model }
import ../queue/replay { Run, replay }
import ../queue/schedule
import ../queue/simulator { Operation, Simulator }

pub fn replay_text(model: Model, text: Str) -> Run { replay(model, schedule.parse(text)) }

// Three threads make `size` calls between them, and each step goes to any that can run.
pub fn random_run(edit rng: random.Rng, model: Model, size: Int) -> Run {
  operations = List.filled_by(size, at => {
    Operation { thread: rng.below(3), call: if rng.chance(0.5) { :enqueue(at) } else { :dequeue } }
  })

  var simulator = Simulator(model, 3, operations)
  while simulator.history.size < size {
    thread = rng.below(3)
    if simulator.can_run(thread) { simulator.step(thread) }
  }

  Run(["A", "B", "C"], simulator)
}
