import random
import ../testing/exploring { choices, listing_of, shape_of }
import ../testing/samples { random_operations }

fn all_shapes(listing: Listing, size: Size) -> List<List<Size>> {
  var shapes = Shapes(size), all = List<List<Size>>()
  while shapes.next(listing) is some(shape) { all.push(shape) }
  expect shapes.next(listing) is none
  all
}

test "operations are numbered thread by thread, and each shape has the earliest of them" {
  listing = listing_of(
    "thread idle:\nthread A: enqueue 1, enqueue 2\nthread B: dequeue, dequeue\nthread A: dequeue"
  )
  expect listing.file_positions == [0, 1, 4, 2, 3]
  expect all_shapes(listing, 1) == [[0], [2]]
  expect all_shapes(listing, 2) == [[0, 1], [0, 2], [0, 3], [2, 3], [3, 4]]
  expect all_shapes(listing, 5) == [[0, 1, 2, 3, 4]]
}

// Four operations can be shared among two kinds of thread in 20 ways. If values repeat, it also
// matters which producer has which share, as in 2 + 1 and 1 + 2.
test "more threads of the same kind, or longer ones, make no more shapes" {
  (repeats, count) = each((false, 20), (true, 24))
  (thread_count, length) = (each(4, 30), each(4, 30))
  var text = ""
  for thread in 0..thread_count {
    for at in 0..length {
      text.add("thread P{thread}: enqueue {if repeats { 7 } else { 100 * thread + at }}\n")
      text.add("thread C{thread}: dequeue\n")
    }
  }

  expect all_shapes(listing_of(text), 4).size == count
}

// The threads' calls, in no order, with the values that the file repeats.
fn what_matters(listing: Listing, kept: [Size]) -> List<Text> {
  kept
    .chunks_by(number => listing.operations[number].thread)
    .map(part => {
      part
        .map(number => {
          call = listing.operations[number].call
          if listing.operations.count(other => other.call == call) > 1 { "{call}" } else { "one" }
        })
        .join(" ")
    })
    .sorted()
}

test "the first choice that makes any calls has a shape that's listed" (seed: u64) {
  var rng = random.new(seed)
  thread_count = rng.between(1, 5)
  value_count = each(1, 3, 12, 1000)
  listing = Listing(thread_count, random_operations(edit rng, 9, thread_count, value_count))
  for size in 1..=9 {
    shapes = all_shapes(listing, size)
    listed = Set.of(shapes.map(kept => shape_of(listing, kept)))
    expect shapes.is_sorted() and listed.size == shapes.size

    var seen = Set<List<Text>>(), seen_shapes = Set<List<(Size, Bool)>>()
    for kept in choices(9, size) {
      shape = shape_of(listing, kept)
      if seen.add(what_matters(listing, kept)) { expect listed.has(shape) }
      if seen_shapes.add(shape) and listed.has(shape) { expect shapes.has(kept) }
    }
  }
}
