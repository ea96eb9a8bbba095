// Runs threads against the modeled queue, a step at a time. A step is one access to shared memory.
part proofs/simulator

import ./history { Answer, Call, Entry }
import ./model { End, Model }

// One call that a thread makes. A thread makes its calls in the order in which they're listed.
pub data Operation { thread: Size, call: Call }

pub type Counter = head | tail

// What a step did.
pub type Access =
  | locked(Counter)  // The lock for this counter's end of the queue.
  | unlocked(Counter)
  | loaded(Counter, Size)
  | stored(Counter, Size)
  | swapped(Counter, from: Size, to: Size)
  | swap_failed(Counter, expected: Size)
  | wrote(slot: Size, value: Int)
  | fetched(slot: Size, answer: Answer)

// `operation` is a position in the list of operations. `could_continue` says whether the thread
// could have taken the next step too.
pub data Step { thread: Size, operation: Size, access: Access, could_continue: Bool }

// What an operation does next, with all that it has to remember. Its own counter is the one that it
// advances, and `count` is what it loaded from that.
pub type Phase =
  | begin
  | load_own
  | load_other(count: Size)
  | use_slot(count: Size)
  | advance(count: Size, slot_answer: Answer?)  // There's an answer if it has used its slot.
  | unlock(Answer)

type Thread {
  operations: Deque<Size> = Deque(),  // The first of these is under way, or begins next.
  phase: Phase = :begin,
  started: Size = 0,
}

// The shared memory of one end of the queue.
type EndState { count: Size = 0, is_locked: Bool = false }

pub type Memory {
  ends: [EndState; 2] = [EndState {}, EndState {}],  // By Counter.
  slots: List<Int?> = [],                            // Up to the last that has been written.
}

pub fn Memory.new() -> Memory { Memory {} }

// Forgets the slots that this many dequeues can't reach. Each advances the head once at most, and
// only reads the slot of a count that it loaded before that.
pub fn Memory.forget_unread(edit self, dequeue_count: Size) { @slots.truncate(dequeue_count) }

pub type Simulator {
  model: Model,
  pub readonly operations: List<Operation>,
  threads: List<Thread>,
  memory: Memory = Memory {},
  pub readonly steps: List<Step> = [],
  pub readonly history: List<Entry> = [],  // In the order in which the operations ended.
}
  // These tie the simulator's private state to its steps and its history.
  claim every operation in @operations { operation.thread < @threads.size }
  claim every thread, state in @threads { state.is_in_step(thread, @operations, @steps) }
  claim @history.size + @threads.sum(state => state.operations.size) == @operations.size
  claim @memory.ends[0].matches(@model.dequeue, is_held(@steps, :head))
  claim @memory.ends[1].matches(@model.enqueue, is_held(@steps, :tail))
  claim every at, step in @steps {
    @operations.get(step.operation)?.thread == step.thread
      and @threads.get(step.thread) is some(state)
      and state.has_taken(step, at)
  }

  claim every entry in @history {
    @threads.get(entry.thread) is some(state) and state.has_ended(entry, @steps)
  }

  // The calls that a thread has made, and then those that it has left, are the ones on its list.
  claim every thread, state in @threads {
    calls_made(@history, thread) + calls_at(@operations, state.operations.items())
      == calls_listed(@operations, thread)
  }

  claim every entry in @history { is_timed_right(entry, @steps, @operations) }
  claim is_one_call_at_a_time(@history)

  // No step takes a lock that's held.
  claim every at, step in @steps { not must_wait(@steps[..at], step) }

  // Until a thread takes its next step, what's known of that step comes from the thread's state.
  claim every at, step in @steps {
    step.could_continue
      == if next_step(@steps, at) is some(next) {
        not must_wait(@steps[..=at], next)
      } else {
        @threads[step.thread].could_follow(@steps[..=at], @model, @operations)
      }
  }

pub fn Simulator.new(model: Model, thread_count: Size, operations: [Operation]) -> Simulator {
  claim result.operations == operations and result.steps.is_empty()

  var threads = List.filled(thread_count, Thread {})
  for at, operation in operations {
    invariant threads.size == thread_count
    invariant every state in threads {
      state.phase is :begin and is_rising(state.operations.items())
    }

    invariant every thread, state in threads {
      every position in state.operations.items() { operations.get(position)?.thread == thread }
    }

    invariant every earlier in operations[..at] { earlier.thread < thread_count }
    invariant threads.sum(state => state.operations.size) == at
    invariant every state in threads {
      every position in state.operations.items() { position < at }
    }

    invariant every thread, state in threads {
      calls_at(operations, state.operations.items()) == calls_listed(operations[..at], thread)
    }

    threads[operation.thread].operations.push_back(at)
  }

  Simulator { model, operations, threads }
}

// The operation that the thread's next step belongs to, or none if it has finished them all.
pub fn Simulator.next_operation(self, thread: Size) -> Size? { @threads[thread].operations.first() }

pub fn Simulator.can_run(self, thread: Size) -> Bool {
  @threads[thread].can_run(@operations, @memory)
}

// A thread can run unless it has finished, or its next step takes a lock that's held.
fn Thread.can_run(self, operations: [Operation], memory: Memory) -> Bool {
  next = @operations.first() else return false
  not memory.holds_up(@phase, operations[next].call)
}

// Whether the call's next step takes a lock that's held.
pub fn Memory.holds_up(self, phase: Phase, call: Call) -> Bool {
  phase is :begin and @ends[Int(own_counter(call))].is_locked
}

pub fn Simulator.step(edit self, thread: Size) {
  require @can_run(thread)
  claim @operations == old @operations
  claim @steps.last() is some(step)
    and @steps == old @steps + [step]
    and step.thread == thread
    and step.could_continue == @can_run(thread)

  edit state = @threads[thread]
  operation = state.operations[0]
  call = @operations[operation].call
  if state.phase is :begin { state.started = @steps.size }

  (access, next) = @memory.perform(@model, state.phase, call)
  match next {
    :go_to(phase) => state.phase = phase
    :finish(answer) => {
      @history.push(Entry { thread, call, answer, started: state.started, ended: @steps.size })
      _ = state.operations.pop_front()
      state.phase = :begin
    }
  }

  could_continue = state.can_run(@operations, @memory)
  @steps.push(Step { thread, operation, access, could_continue })

  // This step is the one that the thread's state stood for until now.
  spec before = old @steps
  spec taken = @steps[before.size]
  proof one_more_step(before, taken)
  prove every at in 0..before.size {
    (old @threads)[thread].could_follow(before[..=at], @model, @operations)
      == not must_wait(before[..=at], taken)
  }

  prove could_continue == @threads[thread].could_follow(@steps, @model, @operations)
}

// Runs what's left with no preemption: the latest thread for as long as it can run, and then the
// next that can. There's no deadlock, since an operation takes at most one lock.
pub fn Simulator.finish(edit self) {
  claim @operations == old @operations
  claim (old @steps).is_prefix_of(@steps)
  claim @history.size == @operations.size
  claim every at, step in @steps { step.could_continue == could_have_continued(@steps, at) }
  claim every thread: Size {
    calls_made(@history, thread) == calls_listed(@operations, thread)
  }

  var thread = @steps.last()?.thread else 0
  while @history.size < @operations.size {
    while not @can_run(thread) { thread = (thread + 1) % @threads.size }
    @step(thread)
  }
}

pub type Next = go_to(Phase) | finish(Answer)

fn own_counter(call: Call) -> Counter {
  if call is :dequeue { :head } else { :tail }
}

fn own_end(model: Model, call: Call) -> End {
  if call is :dequeue { model.dequeue } else { model.enqueue }
}

// The queue's algorithm. Makes the call's next access, and returns it with what follows.
pub fn Memory.perform(edit self, model: Model, phase: Phase, call: Call) -> (Access, Next) {
  own = own_counter(call)
  end = own_end(model, call)

  match phase {
    :begin if end.sync is :lock => {
      @ends[Int(own)].is_locked = true
      (:locked(own), :go_to(:load_own))
    }
    :begin | :load_own => {
      count = @ends[Int(own)].count
      (:loaded(own, count), :go_to(:load_other(count)))
    }
    :load_other(count) => {
      other: Counter = if own is :head { :tail } else { :head }
      other_count = @ends[Int(other)].count
      next: Next = match call {
        :enqueue(_) if model.looks_full(other_count, count) => give(end, :full)
        :dequeue if other_count == count => give(end, :empty)
        else =>
          :go_to(if end.order is :slot_first { :use_slot(count) } else { :advance(count, none) })
      }

      (:loaded(other, other_count), next)
    }
    :use_slot(count) => {
      slot = count % model.capacity
      (access, answer): (Access, Answer) = if call is :enqueue(value) {
        @slots.grow_to(slot + 1, none)
        @slots[slot] = value
        (:wrote(slot, value), :ok)
      } else {
        found: Answer = if @slots.get(slot) is some(some(value)) { :value(value) } else { :garbage }
        (:fetched(slot, found), found)
      }

      (
        access,
        if end.order is :slot_first { :go_to(:advance(count, answer)) } else { give(end, answer) },
      )
    }
    :advance(count, slot_answer) => {
      if end.sync is :cas and @ends[Int(own)].count != count {
        return (:swap_failed(own, count), :go_to(:load_own))
      }

      to = model.next_count(count)
      @ends[Int(own)].count = to
      (
        if end.sync is :cas { :swapped(own, count, to) } else { :stored(own, to) },
        if slot_answer is some(answer) { give(end, answer) } else { :go_to(:use_slot(count)) },
      )
    }
    :unlock(answer) => {
      @ends[Int(own)].is_locked = false
      (:unlocked(own), :finish(answer))
    }
  }
}

// What follows once an operation has its answer.
fn give(end: End, answer: Answer) -> Next {
  if end.sync is :lock { :go_to(:unlock(answer)) } else { :finish(answer) }
}

// The rest is what claims say of a run. It goes only by the operations, the steps and the history.

pub spec fn calls_listed(operations: [Operation], thread: Int) -> [Call] {
  operations.filter(operation => operation.thread == thread).map(operation => operation.call)
}

pub spec fn calls_made(history: [Entry], thread: Int) -> [Call] {
  history.filter(entry => entry.thread == thread).map(entry => entry.call)
}

// Whether each call starts after its thread's earlier ones have ended.
pub spec fn is_one_call_at_a_time(history: [Entry]) -> Bool {
  every at, entry in history {
    every earlier in 0..at {
      if history[earlier].thread == entry.thread { history[earlier].ended < entry.started }
    }
  }
}

// Whether the entry is for one of the operations, and runs from its first step to its last.
pub spec fn is_timed_right(entry: Entry, steps: [Step], operations: [Operation]) -> Bool {
  last = steps.get(entry.ended) else return false
  operation = operations.get(last.operation) else return false
  operation.thread == entry.thread
    and operation.call == entry.call
    and steps.get(entry.started)?.operation == last.operation
    and every at, step in steps {
      if step.operation == last.operation { entry.started <= at <= entry.ended }
    }
}

// Whether the thread that took step `at` could have run again straight after it: it had another
// step to take, and that step didn't have to wait.
pub spec fn could_have_continued(steps: [Step], at: Int) -> Bool {
  0 <= at < steps.size and next_step(steps, at) is some(next) and not must_wait(steps[..=at], next)
}

// The next step of the thread that took step `at`.
spec fn next_step(steps: [Step], at: Int) -> Step? {
  if not (0 <= at < steps.size - 1) { return none }
  last = steps[steps.size - 1]
  if next_step(steps[..steps.size - 1], at) is some(next) { return next }
  if last.thread == steps[at].thread { last } else { none }
}

// Whether `step` takes a lock that's held after the steps that are `done`.
spec fn must_wait(done: [Step], step: Step) -> Bool {
  step.access is :locked(lock) and is_held(done, lock)
}

// Whether the latest of these steps to take or release the lock took it.
spec fn is_held(steps: [Step], lock: Counter) -> Bool {
  last = steps.last() else return false
  if last.access == :locked(lock) { return true }
  last.access != :unlocked(lock) and is_held(steps[..steps.size - 1], lock)
}
