// The incremental checker follows the sequential orders that could explain a history while
// `explore` is making it. Only what matters to the rest of the run is kept, so histories that
// differ often have equal `Orders`.
import ../queue/history { Answer, Call, plain_answer }

// What an order leaves behind. It has placed every operation that has ended, and perhaps some that
// are under way. `owed` has, by thread, the answers that those must end with.
//
// `items` has only as many of the oldest as there are dequeues left to place. No answer can show
// the values or the order of those behind them, so they're just counted.
type Ending { items: List<Int>, unseen_count: Size, dequeues_left: Size, owed: List<Answer?> }

// The endings are sorted, and there's at least one.
pub type Orders = possible(List<Ending>) | impossible | too_many

// There can be exponentially many endings, so it gives up once they'd fill this many words.
pub const max_words = 1 << 21

// `dequeue_count` is how many dequeues the whole history will have.
pub fn Orders.new(thread_count: Size, dequeue_count: Size) -> Orders {
  owed = List<Answer?>.filled(thread_count, none)
  :possible([Ending { items: [], unseen_count: 0, dequeues_left: dequeue_count, owed }])
}

// What's left once the call of `thread` ends with `answer`. `under_way` has each thread's call, if
// it has begun one, including that one.
pub fn Orders.after(
  self,
  capacity: Int,
  under_way: [Call?],
  thread: Size,
  answer: Answer,
  word_limit: Int = max_words,
) -> Orders {
  :possible(before) = self else return self

  // Any other call that's under way may go first. One that goes after it is left for later.
  var reached = Set.of(before), kept = List<Ending>(), words = 0, at = 0
  while at < reached.size {
    ending = copy reached.key_at(at)
    at += 1
    words += ending.words()
    if words > word_limit { return :too_many }

    if ending.owed[thread] is some(owed) {
      if owed == answer { kept.push(ending.settled(thread)) }
      continue
    }

    for other, begun in under_way {
      if begun is some(call) and ending.owed[other] is none {
        reached.put(ending.placed(capacity, other, call))
      }
    }
  }

  if kept.size > 1 { drop_early(edit kept, capacity, under_way, thread) }
  kept.sort_by(ending => (ending.items, ending.owed.map(sort_key)))
  if kept.is_empty() { :impossible } else { :possible(kept) }
}

// Drops each ending that another can still become, by placing a call that's under way. Otherwise
// the orders would depend on which calls had begun when the call of `finished_thread` ended.
fn drop_early(
  edit endings: List<Ending>,
  capacity: Int,
  under_way: [Call?],
  finished_thread: Size,
) {
  var early = Set<Ending>()
  for ending in endings {
    for thread, begun in under_way {
      if thread != finished_thread and begun is some(call) and ending.owed[thread] is none {
        early.put(ending.placed(capacity, thread, call))
      }
    }
  }

  endings.retain(ending => not early.has(ending))
}

fn sort_key(owed: Answer?) -> (Int, Int) {
  match owed {
    none => (0, 0)
    some(:ok) => (1, 0)
    some(:full) => (2, 0)
    some(:value(value)) => (3, value)
    some(:empty) => (4, 0)
    some(:garbage) => (5, 0)
  }
}

fn Ending.placed(take self, capacity: Int, thread: Size, call: Call) -> Ending {
  // The unseen items aren't in `items`, but they still take up room in the queue.
  answer = plain_answer(capacity - @unseen_count, @items, call)
  if call is :dequeue { @dequeues_left -= 1 }
  match (call, answer) {
    (:enqueue(value), :ok) if @items.size < @dequeues_left => @items.push(value)
    (:enqueue(_), :ok) => @unseen_count += 1
    (:dequeue, :value(_)) => _ = @items.remove(0)
    else => {}
  }

  @owed[thread] = answer
  self
}

fn Ending.settled(take self, thread: Size) -> Ending {
  @owed[thread] = none
  self
}

// Roughly how much memory it takes.
fn Ending.words(self) -> Int { 12 + @items.size + 2 * @owed.size }
