import random
import ../queue/model
import ../testing/designs { late_read }
import ../testing/exploring { choices, listing_of, shape_of }
import ../testing/samples { random_model, random_operations }
import ./shapes { Shapes }

// Searches with the file's own threads and values.
fn try_choice(model: Model, listing: Listing, kept: [Size]) -> Choice? {
  var calls = List.filled(listing.threads.size, List<Call>())
  for number in kept {
    calls[listing.operations[number].thread].push(listing.operations[number].call)
  }

  Choice { preemptions: try Program(model, calls).fewest_preemptions(3), kept }
}

test "the chooser finds the best of all the choices that have a shape" (seed: u64) {
  set_time_limit(120s)

  var rng = random.new(seed)
  model = random_model(edit rng)
  thread_count = rng.between(2, 3)
  value_count = rng.between(1, 6)
  listing = Listing(thread_count, random_operations(edit rng, 9, thread_count, value_count))

  var chooser = Chooser(model, 3, Room {})
  for size in 3..=4 {
    var shapes = Shapes(size)
    all = choices(9, size)
    while shapes.next(listing) is some(shape) {
      alike = all.filter(kept => shape_of(listing, kept) == shape_of(listing, shape))
      expect chooser.best(listing, shape)
        == alike.filter_map(kept => try_choice(model, listing, kept)).min()
    }
  }
}

fn best_of(model: Model, text: Str, shape: [Size]) -> Choice? {
  var chooser = Chooser(model, 9, Room {})
  chooser.best(listing_of(text), shape)
}

test "equal values can hide a failure, and a different one is found however late it comes" {
  sevens = "thread C: dequeue\n" + "thread P: enqueue 7\n".repeat(1000)
  expect best_of(late_read(1), sevens, [0, 1, 2]) is none
  expect best_of(late_read(1), sevens + "thread P: enqueue 8", [0, 1, 2])?.kept == [0, 1, 1001]
}

test "an earlier value is passed over if a later thread has nothing else" {
  text = "thread C: dequeue\nthread P: enqueue 7, enqueue 7, enqueue 8\nthread Q: enqueue 7"
  expect best_of(late_read(1), text, [0, 1, 4]) == Choice { preemptions: 1, kept: [0, 3, 4] }
}

test "however many values there are, only a few are tried in each place" {
  var text = "thread C: dequeue, dequeue\n"
  for value in 0..1000 {
    text.add("thread P: enqueue {value}\nthread Q: enqueue {value}\n")
  }

  listing = listing_of(text)
  expect next_numbers(listing, [], [1000, 1001, 2001]) == [2, 3, 4]
  expect next_numbers(listing, [2], [1001, 2001]) == [3, 4]
  expect next_numbers(listing, [2, 3], [2001]) == [1002, 1003, 1004]
}

// The limit comes from what other workers have found so far.
test "a lower limit only leaves out what's above it, even if some runs can't be decided" (
  seed: u64,
) {
  var rng = random.new(seed)
  model = random_model(edit rng)
  listing = Listing(3, random_operations(edit rng, 8, 3, rng.between(1, 4)))
  room = Room { order_words: rng.between(50, 300) }

  var full = Chooser(model, 3, room), lowered = Chooser(model, 3, room), limit = 3
  var shapes = Shapes(4)
  while shapes.next(listing) is some(shape) {
    if rng.chance(0.1) { limit = max(limit - 1, 1) }
    lowered.lower_limit(limit)
    best = full.best(listing, shape)
    expect lowered.best(listing, shape)
      == if (best?.preemptions else 0) <= limit { best } else { none }
  }
}
