# qshrink

Takes a thread interleaving that breaks a simulated queue's linearizability, and shrinks it on every
core: to as few operations as it can, and then to as few preemptions.

Build it with `stet build`, which writes tmp/main. Then record a failure, and shrink it:

    tmp/main stress examples/early-claim.json > tmp/recorded.txt
    tmp/main shrink examples/early-claim.json tmp/recorded.txt --workers 1

```text
# Recorded: 1,000 operations, 55 preemptions
# Smallest: 2 operations, 1 preemption
# Candidates tried: 762

thread P2: enqueue 434
thread C1: dequeue
run P2 3
run C1 4
run P2 1

# step  P2                    C1
#       enqueue 434
#    1    load tail: 0
#    2    load head: 0
#    3    cas tail 0 to 1
#       ... preempted
#  4-7                        dequeue -> garbage (!)
#    8    write slot 0 = 434
#       -> ok

# (!) No sequential order explains C1's dequeue -> garbage, at steps 4-7.
# In an order that explains the earlier answers, a plain queue holds [434] and answers 434.
```

The report is itself a schedule, so it can be passed to `shrink` again. Each improvement is logged
on standard error. Without `--workers` there's one worker for each core, and since they race, the
result can differ from run to run. `stress --help` lists the options for threads and seeds.

| Exit code | Meaning |
|-|-|
| 1 | The schedule gives every step and doesn't fail, or `stress` found none that fails |
| 2 | A bad option or model, or a schedule that can't be read, doesn't fit the model, has no operations, or stops early and doesn't fail |
| 3 | The output couldn't be written |
| 4 | The recorded history has too many possible orders to check |

## The model
The queue is a ring buffer. An operation loads its own counter (the tail for an enqueue, the head for
a dequeue) and then the other, and answers `full` or `empty` if it must. Otherwise it uses its slot
and advances its counter. Each of those is one step, as is taking or releasing a lock. Memory is
sequentially consistent. This is examples/aba.json:

```json
{
  "capacity": 2,
  "counters_wrap_at": 4,
  "enqueue": { "sync": "lock" },
  "dequeue": { "sync": "cas" }
}
```

- `sync` is `plain` (a store), `cas` (a compare-and-swap, which starts again if it fails) or `lock`
  (a lock for that end of the queue).
- `order`, beside `sync`, is `slot_first` by default, or `counter_first`.
- `counters_wrap_at` is optional. It has to be a multiple of `capacity`, and larger.

## The schedule
`thread NAME: ...` lists a thread's operations, and another line with that name adds to them.
`run NAME N` gives it the next N steps. `#` starts a comment. A schedule with no operations is
refused.

A schedule stops early if any operation hasn't ended after its last `run` step, including one that
never began. The rest is then run with no more preemptions, so one that's written by hand may stop at
the fault. If that history is linearizable, the schedule is refused with exit code 2:

    qshrink: s.txt stops early, after 8 steps, with 2 operations unfinished

Otherwise `shrink` goes on as usual, after one warning on standard error, which has the same words
with `warn:` in place of `qshrink:`.

## What's proved
The proofs are about calls that return. They don't show that the search or the last check ends, or
that the search gets far.

- **Histories.** A run's history has each of its operations once and nothing else. Each thread makes
  its calls in the order of its list, one at a time, and each call is timed from its first step to
  its last. A replay starts with exactly the steps that its schedule gives.
- **Schedules that stop early.** `shrink` only says that a history is linearizable if the file has
  operations and gives every one of their steps. A report comes with one warning if the file doesn't
  give every step, and with none if it does.
- **Preemptions.** A run's count is the number of switches away from a thread that had another step
  to take, unless that step takes a lock that was held at the switch. This goes by the finished
  run's own steps. No step takes a lock that's held.
- **The shared best** is replaced exactly when a candidate that's offered has fewer operations, or as
  many and fewer preemptions, and nothing else changes it. The result is the best as it stands once
  the workers have stopped.
- **Order.** Whatever a worker offers, after one move or a whole slide, has the operations of a best
  that it was given, in the same order, with none or some left out. So each thread's calls in its
  history are in their old order too.
- **Undecided candidates.** A run only counts as failing if the workers' checker rejects it. A
  candidate that the checker gives up on is counted, and goes no further.
- **The exhaustive search** finds a violation exactly when no sequential order explains a history.
  No order explains the culprit's answer along with those given before it. Some order does explain
  those earlier answers, and in it the culprit finds the items, and would get the answer, that the
  search hands to the report for its last line.

## What's checked on every run
It's proved that `shrink` only prints a report that has passed these checks. That they pass is only
tested, and if one failed, the program would panic.

- The very text that's printed, parsed and replayed from scratch, gives a history that no sequential
  order of a plain queue explains. The exhaustive search is the judge.
- That replay has the same steps, history and size as the workers' best.
- The best's operations are the recording's, in the same order, with none or some left out, and it's
  no larger than the recording. A proof can't follow a value from one core to another, so this joins
  what's proved of each worker to what's proved of the shared best.

## What's only tested
- The queue's algorithm: what each step reads and writes, when it locks, and what it answers.
- Reading models and schedules. "Parsed" above means by this program's own parser.
- The report's layout and wording, and the exit codes.
- What's said of a schedule that stops early: its words and numbers, that the warning comes first, and
  that it's also given with exit code 4.
- The workers' faster checker, against the exhaustive one. It alone decides that a recording doesn't
  fail (exit code 1).
- That the exhaustive search gets through a long history in which few operations overlap at once.
- That the workers stop, and only when no move or slide improves on the result. That's tried on
  generated designs. In simulated interleavings it's tried on four, which between them have locks,
  compare-and-swap and counters that wrap.

## Limits
The result is a local minimum, so a smaller schedule may exist.

On four cores, a recording of 100,000 operations takes up to a few seconds, and one of a million
needs about 1.4 GB. A result that can't get below thousands of operations, as when a large queue has
to overflow, is slow to reach and to confirm. Twice the operations can take eight times as long and
four times the memory: the worst that was measured took 32 s for 2,049, and over five minutes and
1.3 GB for 4,097.

Checking a history is exponential at worst. The workers' checker gives up on a very hard one, and the
report counts any such candidates. It uses about 1 GB before it gives up on a recording. Giving each
enqueue its own value makes that far less likely.

`stress` passes over a run that it can't decide, and doesn't say so. Its "no failure" could hide one.

A file that's cut where all the operations so far have ended, and before the `thread` lines of the
rest, can't be told from a whole one. `stress` writes every `thread` line first.
