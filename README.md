# qshrink

Takes a thread interleaving that breaks a simulated queue's linearizability, and shrinks it on every
core: to as few operations as it can, and then to as few preemptions.

Build it with `stet build`, which writes tmp/main. Then record a failure, and shrink it:

    tmp/main stress examples/early-claim.json > tmp/recorded.txt
    tmp/main shrink examples/early-claim.json tmp/recorded.txt --workers 1

```text
# Recorded: 1,000 operations, 55 preemptions
# Smallest: 2 operations, 1 preemption
# Candidates tried: 762

thread P2: enqueue 434
thread C1: dequeue
run P2 3
run C1 4
run P2 1

# step  P2                    C1
#       enqueue 434
#    1    load tail: 0
#    2    load head: 0
#    3    cas tail 0 to 1
#       ... preempted
#  4-7                        dequeue -> garbage (!)
#    8    write slot 0 = 434
#       -> ok

# (!) No sequential order explains C1's dequeue -> garbage, at steps 4-7.
# In an order that explains the earlier answers, a plain queue holds [434] and answers 434.
```

The report is itself a schedule, so it can be passed to `shrink` again. Each improvement is logged
on standard error. Without `--workers` there's one worker for each core, and since they race, the
result can differ from run to run. `stress --help` lists the options for threads and seeds.

| Exit code | Meaning |
|-|-|
| 1 | The schedule doesn't fail, or `stress` found none that does |
| 2 | A bad option, model or schedule, or a schedule that doesn't fit the model |
| 3 | The output couldn't be written |
| 4 | The recorded history has too many possible orders to check |

## The model
The queue is a ring buffer. An operation loads its own counter (the tail for an enqueue, the head for
a dequeue) and then the other, and answers `full` or `empty` if it must. Otherwise it uses its slot
and advances its counter. Each of those is one step, as is taking or releasing a lock. Memory is
sequentially consistent. This is examples/aba.json:

```json
{
  "capacity": 2,
  "counters_wrap_at": 4,
  "enqueue": { "sync": "lock" },
  "dequeue": { "sync": "cas" }
}
```

- `sync` is `plain` (a store), `cas` (a compare-and-swap, which starts again if it fails) or `lock`
  (a lock for that end of the queue).
- `order`, beside `sync`, is `slot_first` by default, or `counter_first`.
- `counters_wrap_at` is optional. It has to be a multiple of `capacity`, and larger.

## The schedule
`thread NAME: ...` lists a thread's operations, and another line with that name adds to them.
`run NAME N` gives it the next N steps. `#` starts a comment. If the steps stop early, the rest is
run with no more preemptions.

## What's proved
- No sequential order of a plain queue explains the history that comes of replaying the reported
  schedule. That's checked on every run: the schedule's text is parsed and replayed from scratch,
  and judged by an exhaustive search that's proved to miss no order.
- The shared best is replaced exactly when a failing candidate that's offered has fewer operations,
  or as many and fewer preemptions.
- A run's preemption count is the number of switches after a step whose thread, by the simulator's
  account, could still run.
- Each candidate's operations are those of the run that it came from, in the same order, with none
  or some left out.

## What's only tested
- The simulator, including which threads can run and that each makes its calls in order, and the
  reading and printing of files and reports.
- The workers' faster checker, against the exhaustive one, and the choice of the operation to blame,
  against trying every permutation.
- That the workers stop, and only when no move improves on the result, in simulated interleavings.

## Limits
The result is a local minimum, so a smaller schedule may exist.

On four cores, a recording of 100,000 operations takes up to a few seconds, and one of a million
needs about 1.4 GB. A result that can't get below thousands of operations is slow to confirm: the
worst that was measured took 34 s for 2,049.

Checking a history is exponential at worst. The workers' checker gives up on a very hard one, and the
report counts any such candidates. Giving each enqueue its own value makes that far less likely.
