// A file's operations, numbered thread by thread. A choice of them is a rising list of numbers.
import ../queue/history { Call }
import ../queue/simulator { Operation }

pub type Listing {
  pub readonly operations: List<Operation>,
  pub readonly threads: List<Thread>,
  pub readonly file_positions: List<Size>,  // By number.
  uses: Map<Call, Int>,
}

pub type Thread {
  enqueues: List<Size> = [],
  dequeues: List<Size> = [],
  pub readonly has_own_values: Bool = true,  // None of its values is enqueued twice in the file.
  pub readonly twin: Size? = none,  // The latest thread before it that makes the very same calls.
}

pub fn Listing.new(thread_count: Size, in_file: [Operation]) -> Listing {
  file_positions = List.filled_by(in_file.size, at => Size(at)).sorted_by(at => in_file[at].thread)
  operations = file_positions.map(at => in_file[at])

  var uses = Map<Call, Int>()
  for operation in operations { uses.increment(operation.call) }

  var threads = List.filled(thread_count, Thread {})
  for number, operation in operations {
    edit thread = threads[operation.thread]
    if operation.call is :dequeue {
      thread.dequeues.push(number)
    } else {
      thread.enqueues.push(number)
      if uses[operation.call] > 1 { thread.has_own_values = false }
    }
  }

  var latest = Map<List<Call>, Size>()
  for own in operations.chunks_by(operation => operation.thread) {
    thread = own[0].thread
    threads[thread].twin = latest.put(own.map(operation => operation.call), thread)
  }

  Listing { operations, threads, file_positions, uses }
}

pub fn Listing.is_repeated(self, call: Call) -> Bool { @uses[call] > 1 }

// The numbers of the thread's enqueues or of its dequeues, as `call` is one or the other.
pub fn Thread.like(self, call: Call) -> [Size] {
  if call is :dequeue { @dequeues } else { @enqueues }
}

// Those of them from this number on.
pub fn Thread.like_from(self, call: Call, from: Size) -> [Size] {
  numbers = @like(call)
  numbers[numbers.partition_point(number => number < from)..]
}
