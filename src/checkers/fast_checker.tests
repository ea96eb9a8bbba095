import random
import ../queue/model { End, Model }
import ../queue/replay { Run }
import ../queue/simulator { Operation, Simulator }
import ../shrink/moves
import ../stress/stress
import ../testing/designs { early_claim }
import ../testing/histories { correct_history, dequeue, doubtful_history, enqueue }
import ../testing/samples { random_run }
import ./proved_checker

fn expect_agreement(capacity: Int, history: [Entry]) {
  violation = proved_checker.find_violation(capacity, [], history)
  expect check(capacity, history, :quick)
    == if violation is none { :linearizable } else { :violated }

  // A short history seldom gets as far as these.
  if violation is none {
    events = to_events(history) else panic("the history is linearizable")
    expect not has_wrong_size(capacity, events)
    expect Search(capacity, events, :any_item).run(Effort.quick.words) is :linearizable
  }
}

test "the fast checker agrees with the proved one on made-up histories" (seed: u64) {
  var rng = random.new(seed)
  for _ in 0..20 {
    capacity = rng.between(1, 4)
    expect_agreement(capacity, doubtful_history(edit rng, capacity, 10))
  }
}

// Nothing else checks a recording that this calls linearizable.
test "the fast checker agrees with the proved one on longer histories" (seed: u64) {
  var rng = random.new(seed)
  capacity = rng.between(1, 4)
  expect_agreement(capacity, doubtful_history(edit rng, capacity, 60))
}

test "the fast checker agrees with the proved one on simulated runs" (
  seed: u64,
  tail_end: End,
  head_end: End,
) {
  var rng = random.new(seed)
  capacity = rng.between(1, 3)
  model = Model { capacity, enqueue: tail_end, dequeue: head_end, counters_wrap_at: 2 * capacity }
  for size in 0..12 {
    expect_agreement(capacity, random_run(edit rng, model, size).history)
  }
}

// Gives each value one of a few others in its place, at random.
fn with_few_values(edit rng: random.Rng, history: [Entry]) -> List<Entry> {
  count = rng.between(1, 4)
  few = List.filled_by(history.size, _ => rng.below(count))
  var entries = copy history
  for edit entry in entries {
    if entry.call is :enqueue(value) { entry.call = :enqueue(few[value % few.size]) }
    if entry.answer is :value(value) { entry.answer = :value(few[value % few.size]) }
  }

  entries
}

test "the fast checker agrees with the proved one when there are few values" (
  seed: u64,
  tail_end: End,
  head_end: End,
) {
  var rng = random.new(seed)
  for capacity in 1..=6 {
    model = Model { capacity, enqueue: tail_end, dequeue: head_end }
    for history in [
      doubtful_history(edit rng, capacity, 20),
      random_run(edit rng, model, 16).history,
    ] {
      expect_agreement(capacity, with_few_values(edit rng, history))
    }
  }
}

test "a long correct history is accepted" {
  var rng = random.new(each(0..4))
  capacity = each(1, 8, 64)
  history = correct_history(edit rng, capacity, 2000, 4, 2000)
  expect check(capacity, history, :quick) == :linearizable
}

// The queue holds 60 pairs of values, each of which may be in either order.
fn long_queue_then(ending: [Entry]) -> List<Entry> {
  var history = copy ending
  for value in 0..120 {
    pair = value / 2 * 2
    history.push(enqueue(value, :ok, pair, pair + 1))
    history.push(dequeue(:value(value), 200 + pair, 201 + pair))
  }

  history
}

test "a late fault is found without trying each order of a long queue" {
  expect check(120, long_queue_then([]), :quick) == :linearizable
  ending = each(
    copy [dequeue(:value(7), 400, 401)][..],
    [dequeue(:value(500), 400, 401)],
    [dequeue(:value(500), 400, 401), enqueue(500, :ok, 402, 403)],
    [enqueue(500, :ok, 400, 401), enqueue(501, :ok, 402, 403), dequeue(:value(501), 404, 405)],
    [enqueue(500, :ok, 400, 401), dequeue(:empty, 402, 403)],
    [enqueue(500, :full, 400, 401)],
    [enqueue(500, :ok, 150, 151)],
  )
  expect check(120, long_queue_then(ending), :quick) == :violated
}

test "overtaking is seen without a search, unless the item that's overtaken is added twice" {
  history = [
    enqueue(1, :ok, 0, 0),
    enqueue(2, :ok, 1, 1),
    dequeue(:value(2), 2, 2),
    dequeue(:value(1), 3, 3),
    enqueue(1, :ok, 4, 4),
  ]
  (size, is_seen) = each((2, false), (3, true), (4, true), (5, false))
  expect to_events(history[..size]) is some(events) and has_overtaking(events) == is_seen
}

test "overtaking is found behind a long queue, even when each value is enqueued twice" {
  var ending = List<Entry>()
  for at, value in [500, 500, 501, 501] {
    ending.push(enqueue(value, :ok, 400 + at, 400 + at))
    ending.push(dequeue(:value(value), 500 - at, 500 - at))
  }

  expect check(120, ending, :quick) == :violated
  expect check(120, long_queue_then(ending), :quick) == :violated
}

test "the fast checker gives up on a fault that only shows in trying each order of a long queue" {
  // The dequeues overlap, so they may seem to be in order. But 620 only fits once 500 has left.
  var ending = List.filled_by(120, at => enqueue(500 + at, :ok, 400 + at, 400 + at))
  ending.extend([
    dequeue(:value(501), 600, 604),
    enqueue(620, :ok, 601, 601),
    dequeue(:value(500), 602, 603),
  ])

  expect check(120, ending, :quick) == :violated
  expect check(120, long_queue_then(ending), :quick) == :undecided
}

// A worker once searched one of these until memory ran out.
test "large candidates that fill a long queue with overlapping enqueues are decided" {
  model = Model { ..early_claim(64), counters_wrap_at: 128 }
  workload = stress.Workload { producers: 4, consumers: 4, mixed: 0, operations: 250 }
  :first_failing(run) =
    stress.find_failure(model, workload, 2, 100) else panic("this design is faulty")
  for move in moves.list_moves(run)[..24] {
    expect check(64, moves.apply(run, move).run(model, run.threads).history, :quick) != :undecided
  }
}

// The threads take a few steps each in turn. The consumer may wait until the producers are done.
fn round_robin_run(edit rng: random.Rng, model: Model, values: [List<Int>]) -> Run {
  consumer = values.size
  var operations = List<Operation>()
  for thread, own in values {
    operations.append(own.map(value => Operation { thread, call: :enqueue(value) }))
  }

  enqueue_count = operations.size
  operations.grow_by(rng.between(1, enqueue_count), Operation { thread: consumer, call: :dequeue })

  var simulator = Simulator(model, consumer + 1, operations)
  consumer_waits_for = if rng.chance(0.5) { enqueue_count } else { 0 }
  burst = rng.between(1, 7)
  while simulator.history.size < operations.size {
    for thread in 0..=consumer {
      if thread == consumer and simulator.history.size < consumer_waits_for { continue }
      for _ in 0..burst {
        if simulator.can_run(thread) { simulator.step(thread) }
      }
    }
  }

  Run(List.filled_by(consumer + 1, thread => "T{thread}"), simulator)
}

test "in any design, a recording with one consumer is decided, however its values repeat" (
  seed: u64,
  tail_end: End,
  head_end: End,
) {
  set_time_limit(120s)

  var rng = random.new(seed)
  model = Model { capacity: [16, 64, 256][rng.below(3)], enqueue: tail_end, dequeue: head_end }
  producers = each(2, 3, 16)
  are_bits = each(true, false)
  values = List.filled_by(producers, thread => {
    List.filled_by(120 / producers, _ => if are_bits { rng.below(2) } else { thread })
  })

  expect check(model.capacity, round_robin_run(edit rng, model, values).history, :quick)
    != :undecided
}
