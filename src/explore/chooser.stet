// Finds the best choice of operations that has a given shape.
//
// The queue never looks at a value, so all that matters is which values are equal. Making two of
// them equal can hide a failure, but can't cause one. So a shape is tried first with all its values
// different, and the file's own are only filled in, one at a time, while it still fails.
import ../queue/history { Call }
import ../queue/model { Model }
import ./interleavings { Program, Room }
import ./listing { Listing }

// Operations that fail, with the fewest preemptions that they need. Of two with as many operations,
// the lower is the one to report.
pub data Choice { preemptions: Int, kept: List<Size> }

pub Choice is Ordered

// `known` has the results of its latest searches.
pub type Chooser {
  model: Model,
  max_preemptions: Int,
  room: Room,
  known: Map<List<List<Call>>, Int?> = Map(),
}

const max_known_calls = 1 << 18

pub fn Chooser.new(model: Model, max_preemptions: Int, room: Room) -> Chooser {
  Chooser { model, max_preemptions, room }
}

// The limit can't be raised again, since what's known may rest on it.
pub fn Chooser.lower_limit(edit self, preemptions: Int) {
  @max_preemptions = min(@max_preemptions, preemptions)
}

// Returns none if no choice with this shape fails within the limit.
pub fn Chooser.best(edit self, listing: Listing, shape: [Size]) -> Choice? {
  @complete(listing, [], latest_choice(listing, shape), 0, @max_preemptions)
}

// The best choice that begins with `kept`, goes on with the shape of `rest`, and is within `limit`.
// No number can be later than the one in `rest`, and none fails with fewer preemptions than
// `floor`.
fn Chooser.complete(
  edit self,
  listing: Listing,
  kept: [Size],
  rest: [Size],
  floor: Int,
  limit: Int,
) -> Choice? {
  // A search only comes in below `floor` at a run that it can't decide. If that counted, the result
  // could depend on the limit, and so on the other workers' timing.
  fewest = try @fewest_preemptions(pattern(listing, kept, rest), kept.size + rest.size)
  at_least = max(fewest, floor)
  if at_least > limit { return none }
  if rest.is_empty() { return Choice { preemptions: at_least, kept } }

  var best: Choice? = none, most = limit
  for number in next_numbers(listing, kept, rest) {
    found = @complete(listing, kept + [number], rest[1..], at_least, most) else continue
    most = found.preemptions - 1
    best = found
    if most < at_least { break }
  }

  best
}

fn Chooser.fewest_preemptions(edit self, calls: List<List<Call>>, call_count: Size) -> Int? {
  if @known.size * call_count > max_known_calls { @known.clear() }
  @known.get_or_insert_by(calls, () => {
    Program(@model, copy calls, @room).fewest_preemptions(@max_preemptions)
  })
}

// The choice that has this shape and the highest numbers.
fn latest_choice(listing: Listing, shape: [Size]) -> List<Size> {
  var latest = copy shape, end = listing.operations.size
  for at, number in reverse shape {
    operation = listing.operations[number]
    alike = listing.threads[operation.thread].like(operation.call)
    end = alike[alike.partition_point(other => other < end) - 1]
    latest[at] = end
  }

  latest
}

// The numbers that are worth trying in place of the first of `rest`. An earlier number is better,
// and leaves more to choose from, so a later one is only worth it for its value.
fn next_numbers(listing: Listing, kept: [Size], rest: [Size]) -> List<Size> {
  operation = listing.operations[rest[0]]
  from = kept.last().map(last => last + 1) else 0
  alike = listing.threads[operation.thread].like_from(operation.call, from)
  if operation.call is :dequeue { return [alike[0]] }

  kept_calls = Set.of(kept.map(number => listing.operations[number].call))
  later_enqueues = rest[1..].count(number => listing.operations[number].call is :enqueue(_))
  var numbers = List<Size>(), tried = Set<Call>(), new_values = 0
  for number in alike[..alike.partition_point(other => other <= rest[0])] {
    call = listing.operations[number].call
    if not tried.add(call) { continue }
    numbers.push(number)
    if not kept_calls.has(call) { new_values += 1 }

    // Whatever comes later, one of these will differ from all the other values.
    if not listing.is_repeated(call) or new_values > later_enqueues { break }
  }

  numbers
}

// Each thread's calls, with values that are equal only where those of `kept` are. The threads are
// sorted and the values renumbered, so that choices which must fail alike often share a search.
fn pattern(listing: Listing, kept: [Size], rest: [Size]) -> List<List<Call>> {
  numbers = kept + rest
  var parts = numbers.chunks_by(number => listing.operations[number].thread).list()
  parts.sort_by(part => part.map(number => listing.operations[number].call is :dequeue))

  var labels = Map<Int, Int>(), count = 0, calls = List<List<Call>>()
  for part in parts {
    calls.push(part.map(number => {
      :enqueue(value) = listing.operations[number].call else return Call.dequeue
      count += 1
      is_kept = kept.last() is some(last) and number <= last
      :enqueue(if is_kept { labels.get_or_insert(value, count) } else { count })
    }))
  }

  calls
}
