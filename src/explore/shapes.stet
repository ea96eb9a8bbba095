// Lists the shapes that a number of a file's operations can have. A shape says which threads
// enqueue and dequeue, and in what order, but not which values. There are far fewer shapes than
// choices of operations, and each is given as the earliest choice that has it.
//
// It also leaves out a shape if an earlier one does as well, with the same calls on other threads.
import ../queue/history { Call }
import ./listing { Listing }

// `kept` is the start of a shape, and its next number is at least `from`.
pub type Shapes { size: Size, kept: List<Size> = [], from: Size = 0 }

pub fn Shapes.new(size: Size) -> Shapes { Shapes { size } }

pub fn Shapes.next(edit self, listing: Listing) -> List<Size>? {
  loop {
    if @kept.size < @size and @next_number(listing) is some(number) {
      @kept.push(number)
      @from = number + 1
      if @kept.size == @size and not has_better_trade(listing, @kept) { return @kept }
    } else {
      @from = (try @kept.pop()) + 1
    }
  }
}

const kinds: [Call; 2] = [:enqueue(0), :dequeue]

// Each number is its thread's first enqueue or first dequeue since the number before.
fn Shapes.next_number(self, listing: Listing) -> Size? {
  current = @kept.last().map(last => listing.operations[last].thread)
  after_last = @kept.last().map(last => last + 1) else 0
  for thread in (try listing.operations.get(@from)).thread..listing.threads.size {
    if thread != current and has_idle_twin(listing, @kept, thread) { continue }

    firsts = kinds.filter_map(kind => listing.threads[thread].like_from(kind, after_last).first())
    number = firsts.filter(first => first >= @from).min() else continue
    if listing.operations.size - number < @size - @kept.size { return none }
    if thread != current and has_better_trade(listing, @kept) { return none }
    return number
  }

  none
}

// The twin could make any calls that the thread could, and has lower numbers.
fn has_idle_twin(listing: Listing, kept: [Size], thread: Size) -> Bool {
  listing.threads[thread].twin is some(twin) and part_of(listing, kept, twin).is_empty()
}

// Whether the last thread in `kept` could trade its part with an earlier thread's, which may be
// empty, for lower numbers. If either had a value that repeats, that could change what fails.
fn has_better_trade(listing: Listing, kept: [Size]) -> Bool {
  last = kept.last() else return false
  thread = listing.operations[last].thread
  if not listing.threads[thread].has_own_values { return false }

  own = part_of(listing, kept, thread)
  for earlier in 0..thread {
    if not listing.threads[earlier].has_own_values { continue }
    moved = move_to(listing, own, earlier) else continue

    // Whatever follows a part is in a later thread, and so has a higher number.
    theirs = part_of(listing, kept, earlier)
    if moved + [last] < theirs + [last] and move_to(listing, theirs, thread) is not none {
      return true
    }
  }

  false
}

fn part_of(listing: Listing, kept: [Size], thread: Size) -> [Size] {
  start = kept.partition_point(number => listing.operations[number].thread < thread)
  end = kept.partition_point(number => listing.operations[number].thread <= thread)
  kept[start..end]
}

// The thread's earliest operations that enqueue and dequeue in the same order as these.
fn move_to(listing: Listing, numbers: [Size], thread: Size) -> List<Size>? {
  var moved = List<Size>(), from = 0
  for number in numbers {
    first = try listing.threads[thread].like_from(listing.operations[number].call, from).first()
    moved.push(first)
    from = first + 1
  }

  moved
}
