// A schedule, and its text:
//
//     thread A: enqueue 1, dequeue  # Another line for A would add to these.
//     thread B: enqueue 2
//     run A 3
//     run B 4
import ./cost { cost_text }
import ./history { Call }
import ./simulator { Operation }

pub type StepCount = Int where it >= 1

// Steps that one thread takes in a row.
pub data Burst { thread: Size, steps: StepCount }

// Operations and bursts name their thread by its position in `threads`.
pub data Schedule {
  threads: List<Text> = [],
  operations: List<Operation> = [],
  bursts: List<Burst> = [],
}

pub table Problem | message: LogLine {
  bad_line        | "expected `thread NAME: OPERATION, ...` or `run NAME STEPS`"
  bad_name        | "a thread's name is one word"
  bad_operation   | "expected `enqueue INTEGER` or `dequeue`"
  bad_steps       | "the number of steps must be at least 1"
  unknown_thread  | "no earlier line gives this thread's operations"
}

pub data InvalidLine { line_number: Int, problem: Problem }

pub fn parse(text: Str) -> Schedule {
  var parser = Parser {}
  for at, line in text.trim_prefix("\u{feff}").lines() {
    parser.add_line(line.cut('#').0) catch problem {
      fail InvalidLine { line_number: at + 1, problem }
    }
  }

  take parser.schedule
}

type Parser { schedule: Schedule = Schedule {}, thread_numbers: Map<Text, Size> = Map() }

fn Parser.add_line(edit self, line: Str) {
  (head, calls) = line.cut(':')
  match (head.words().list()[..], calls) {
    ([], none) => {}
    (["thread", name], some(list)) => @add_operations(name, list)
    (["thread", ..], some(_)) => fail Problem.bad_name
    (["run", name, count], none) => @add_burst(name, count)
    else => fail Problem.bad_line
  }
}

fn Parser.add_operations(edit self, name: Str, calls: Str) {
  for char in name.chars {
    if char.is_unsafe_to_print() { fail Problem.bad_name }
  }

  thread = @thread_numbers.get_or_insert(name, @schedule.threads.size)
  if thread == @schedule.threads.size { @schedule.threads.push(name) }
  if calls.is_blank() { return }

  for text in calls.split(',') {
    call = parse_call(text) else fail Problem.bad_operation
    @schedule.operations.push(Operation { thread, call })
  }
}

fn parse_call(text: Str) -> Call? {
  match text.words().list() {
    ["enqueue", value] => :enqueue(try value.to_int())
    ["dequeue"] => :dequeue
    else => none
  }
}

fn Parser.add_burst(edit self, name: Str, count: Str) {
  thread = @thread_numbers.get(name) else fail Problem.unknown_thread
  number = count.to_int() else fail Problem.bad_steps
  steps = StepCount.of(number) else fail Problem.bad_steps
  @schedule.bursts.push(Burst { thread, steps })
}

// The line that `stress` puts before a schedule.
pub fn heading(operations: Int, preemptions: Int, steps: Int) -> Text {
  "# {cost_text(operations, preemptions)}, {steps.with_noun("step", "steps")}"
}

// The number of operations that the text's first line gives, if that's a heading.
pub fn stated_operations(text: Str) -> Int? {
  line = text.trim_prefix("\u{feff}").cut('\n').0.trim_end()
  numbers = line.words().filter_map(word => word.replace(",", "").to_int())
  [operations, preemptions, steps] = numbers[..] else return none
  if line == heading(operations, preemptions, steps) { operations } else { none }
}

// Leaves out the threads that have no operations.
pub fn Schedule.to_text(self) -> Text {
  var calls = List.filled(@threads.size, List<Text>()), text = ""
  for operation in @operations { calls[operation.thread].push("{operation.call}") }
  for thread, name in @threads {
    if not calls[thread].is_empty() { text.add("thread {name}: {calls[thread].join(", ")}\n") }
  }

  for burst in @bursts { text.add("run {@threads[burst.thread]} {burst.steps}\n") }
  text
}
