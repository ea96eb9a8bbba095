# qshrink

Takes a thread interleaving that breaks a simulated queue's linearizability, and shrinks it on every
core: to as few operations as it can, and then to as few preemptions. It can also search
for the true smallest failure, and try a mended model on it.

Build it with `stet build`, which writes tmp/main. Then record a failure, and shrink it:

    tmp/main stress examples/early-claim.json > tmp/recorded.txt
    tmp/main shrink examples/early-claim.json tmp/recorded.txt --workers 1

```text
# Recorded: 1,000 operations, 55 preemptions
# Smallest: 2 operations, 1 preemption
# Candidates tried: 762

thread P2: enqueue 434
thread C1: dequeue
run P2 3
run C1 4
run P2 1

# step  P2                    C1
#       enqueue 434
#    1    load tail: 0
#    2    load head: 0
#    3    cas tail 0 to 1
#       ... preempted
#  4-7                        dequeue -> garbage (!)
#    8    write slot 0 = 434
#       -> ok

# (!) No sequential order explains C1's dequeue -> garbage, at steps 4-7.
# In an order that explains the earlier answers, a plain queue holds [434] and answers 434.
```

The report is itself a schedule, so it can be passed to `shrink` again. Each improvement is logged
on standard error. Without `--workers` there's one worker for each core, and since they race, the
result can differ from run to run. `stress --help` lists the options for threads and seeds.

`stress` prints the first run that it finds to fail. If there's none, but it couldn't decide some,
it gives their count:

    qshrink: no failure found, but 1 run couldn't be decided

| Exit code | Meaning |
|-|-|
| 1 | The schedule gives every step and doesn't fail, or `stress` or `explore` found none that fails |
| 2 | A bad option or model, or a schedule that can't be read or has no operations. For `shrink`, also one that doesn't fit the model, or stops early and doesn't fail. For `explore`, also one with fewer operations than its first line gives. With `--bytes`, also a failure for which no bytes were found |
| 3 | The output couldn't be written |
| 4 | The recorded history has too many possible orders to check. For `explore`, so has a candidate that could change the answer. For `stress`, so has a run, and no other run fails |

## The model
The queue is a ring buffer. An operation loads its own counter (the tail for an enqueue, the head for
a dequeue) and then the other, and answers `full` or `empty` if it must. Otherwise it uses its slot
and advances its counter. Each of those is one step, as is taking or releasing a lock. Memory is
sequentially consistent. This is examples/aba.json:

```json
{
  "capacity": 2,
  "counters_wrap_at": 4,
  "enqueue": { "sync": "lock" },
  "dequeue": { "sync": "cas" }
}
```

- `sync` is `plain` (a store), `cas` (a compare-and-swap, which starts again if it fails) or `lock`
  (a lock for that end of the queue).
- `order`, beside `sync`, is `slot_first` by default, or `counter_first`.
- `counters_wrap_at` is optional. It has to be a multiple of `capacity`, and larger.

## The schedule
`thread NAME: ...` lists a thread's operations, and another line with that name adds to them.
`run NAME N` gives it the next N steps. `#` starts a comment. A schedule with no operations is
refused.

A schedule stops early if any operation hasn't ended after its last `run` step, including one that
never began. `shrink` then runs the rest with no more preemptions, so one that's written by hand may
stop at the fault. If that history is linearizable, the schedule is refused with exit code 2:

    qshrink: s.txt stops early, after 8 steps, with 2 operations unfinished

Otherwise `shrink` goes on as usual, after one warning on standard error, which has the same words
with `warn:` in place of `qshrink:`.

## The true smallest failure, and a trial of your fix
    qshrink explore MODEL SCHEDULE [--operations N] [--preemptions K] [--workers W]

`explore` tries the file's operations, with none or some left out, in every interleaving that the
model allows. Each keeps its thread, its order and its value. The options limit a candidate to N
operations and K preemptions. The `run` lines have to be readable, but aren't used, so they may be
missing, stop early or not fit the model.

If the file's first line is the one that `stress` writes, such as
`# 1,000 operations, 80 preemptions, 3,144 steps`, and the file has fewer operations than that,
`explore` refuses it with exit code 2. To explore part of a recording, delete that line.

    qshrink: s.txt has 500 of the 1,000 operations that its first line gives

Here's the whole job. Record a failure, shrink it, and explore what's left:

    tmp/main stress examples/aba.json > tmp/recorded.txt
    tmp/main shrink examples/aba.json tmp/recorded.txt --workers 1 > tmp/shrunk.txt
    tmp/main explore examples/aba.json tmp/shrunk.txt

`shrink` stops at 9 operations, and `explore` finds that 7 of those fail. Its report begins like
this, goes on as `shrink`'s does, and can be passed to either command:

```text
# Limits: up to 9 operations and any number of preemptions
# Smallest: 7 operations, 4 preemptions

thread P2: enqueue 256, enqueue 258, enqueue 268, enqueue 269
thread C1: dequeue, dequeue
thread C2: dequeue
```

Mend the model, here by giving the dequeues a lock too, and explore again:

    sed 's/"cas"/"lock"/' examples/aba.json > tmp/mended.json
    tmp/main explore tmp/mended.json tmp/shrunk.txt

```text
qshrink: nothing fails with up to 9 operations and any number of preemptions
```

**"Nothing fails" speaks only of this file's operations, within the limits.** The model may still
fail with more operations, other threads or other values. "Smallest" is only of this file too: the
whole recording has 7 operations that fail with 3 preemptions.

The report has the fewest operations, and then the fewest preemptions. For ties, the operations are
numbered thread by thread, in the order in which the file first names the threads. The lower kept
number wins at the first place where two candidates differ, and then the earlier thread at the first
step where they differ. So the output is the same with any number of workers.

As soon as it's known that nothing with n operations or fewer fails, standard error gets
`info: cleared operations=n`. A search that's too large to finish goes on until you interrupt it, and
those lines say how far it got. These times are from four cores:

| Model | Operations | Result | Time |
|-|-|-|-|
| aba.json | shrunk.txt's 9 | 7 fail | 0.05 s |
| aba.json | recorded.txt's 1,000 | 7 fail | 0.2 s |
| aba.json | a million, in 4 threads | 7 fail | 0.3 s |
| aba.json | 4,000, in 16 threads | 7 fail | 0.7 s |
| mended.json | shrunk.txt's 9 | nothing fails | 0.03 s |
| mended.json | recorded.txt's, with `--operations 10` | nothing fails | 1.3 s |
| mended.json | recorded.txt's, with `--operations 13` | nothing fails | 16 s |

## Values that fit in a byte
With `--bytes`, `shrink` and `explore` search as usual, and then write each value in the report as its
low byte: its remainder on dividing by 256. So 434 is written as 178, 256 as 0, and -1 as 255. Names,
counters, slots, steps and counts stay as they are.

    tmp/main stress examples/early-claim.json > tmp/recorded.txt
    tmp/main shrink examples/early-claim.json tmp/recorded.txt --workers 1 --bytes

That prints the report at the top of this page, with these lines among those that change:

```text
thread P2: enqueue 178
#    8    write slot 0 = 178
# In an order that explains the earlier answers, a plain queue holds [178] and answers 178.
```

**The report still fails with the bytes that it shows.** Low bytes alone can't promise that: if a
dequeue gets 263 in place of 7, it looks right once both are written as 7. Only where the schedule
would then pass, one or more values get another byte, and the top of the report says which:

```text
# Low bytes alone would hide the failure, so:
#   P's operation 3 enqueues 9 in place of 7

thread P: enqueue 7, enqueue 8, enqueue 9
```

Here the third operation on P's line was recorded with a value whose low byte is 7. If a report has
more than 256 different values, it's possible that no bytes are found with which it fails. Then
nothing is printed, and the exit code is 2.

## What's proved
The proofs are about calls that return. They don't show that a search or the last check ends, or
that a search gets far.

- **Histories.** A run's history has each of its operations once and nothing else. Each thread makes
  its calls in the order of its list, one at a time, and each call is timed from its first step to
  its last. A replay starts with exactly the steps that its schedule gives.
- **Schedules that stop early.** `shrink` only says that a history is linearizable if the file has
  operations and gives every one of their steps. Its report comes with one warning if the file
  doesn't give every step, and with none if it does.
- **Recordings that are cut short.** `explore` never searches a file with fewer operations than the
  number that's read from its first line. Reading that line is only tested.
- **Preemptions.** A run's count is the number of switches away from a thread that had another step
  to take, unless that step takes a lock that was held at the switch. This goes by the finished
  run's own steps. No step takes a lock that's held.
- **`shrink`'s shared best** is replaced exactly when a candidate that's offered has fewer
  operations, or as many and fewer preemptions, and nothing else changes it. The result is the best
  as it stands once the workers have stopped.
- **Order.** Whatever a worker of `shrink` offers, after one move or a whole slide, has the operations
  of a best that it was given, in the same order, with none or some left out. So each thread's calls
  in its history are in their old order too.
- **Undecided candidates.** `shrink` only counts a run as failing if the workers' checker rejects it.
  A candidate that the checker gives up on is counted, and goes no further.
- **Undecided runs.** `stress` only says "no failure in N runs" if `shrink`'s checker found each of
  them to be linearizable.
- **The exhaustive search,** which judges every report, finds a fault exactly when no sequential order
  explains a history. No order explains the blamed answer along with those given before it. Some order
  does explain those earlier answers. In it, a plain queue holds the items, and gives the answer, that
  the search hands to the report for its last line.
- **`explore`'s search of interleavings.** For one choice of operations, if an interleaving within the
  limit fails or can't be decided, the search says so, and counts no more preemptions than that one
  has. That holds however little memory it has. The proof takes on trust how the search runs steps and
  judges them, and that threads which make the same calls need only begin in order.
- **`explore`'s rounds.** There's one for each number of operations. Those numbers are logged as
  cleared in order, once each, and only after their round reports no failure. "Nothing fails" comes
  only once all of them have been cleared. A round keeps the best failure that its workers offer: the
  one with the fewest preemptions, and then the lowest kept numbers.
- **`--bytes`.** Each value is given a byte from 0 to 255. They're all low bytes if the history still
  fails with low bytes, and only then. The blame, and the order that's handed to the report for its
  last line, are true of the bytes.

**It isn't proved that `explore` misses nothing.** What the proof of its search takes on trust is only
tested. So is that it searches every size and choice of operations that it should, and that a round
reports the best that it kept.

## What's checked on every run
It's proved that `shrink` and `explore` only print a report that has passed these checks. That they
pass is only tested, and if one failed, the program would panic.

- The very text that's printed, parsed and replayed from scratch, gives a history that no sequential
  order of a plain queue explains. The exhaustive search is the judge.
- That replay has the same steps, history and size as the workers' best.
- With `--bytes`, it instead has the same size, gives each step to the same thread, and has the same
  history with the chosen byte in place of each value. So every value that the printed schedule
  enqueues or answers is from 0 to 255.
- The best's operations are the recording's, in the same order, with none or some left out. For
  `shrink` it's no larger than the recording, and for `explore` it's within your limits. A proof
  can't follow a value from one core to another, so this joins what's proved of each worker to what's
  proved of the shared best.

## What's only tested
- The queue's algorithm: what each step reads and writes, when it locks, and what it answers.
- Reading models and schedules. "Parsed" above means by this program's own parser.
- The report's layout and wording, the exit codes, and the count of runs that `stress` couldn't
  decide.
- With `--bytes`: the values in the table and the last two lines, which other bytes are chosen and
  how they're listed, and that some are always found for up to 256 different values.
- What's said of a schedule that stops early: its words and numbers, that the warning comes first, and
  that it's also given with exit code 4.
- `shrink`'s faster checker, against the exhaustive one. It alone decides that a recording doesn't
  fail (exit code 1).
- That this checker decides recordings whose values repeat. That's tried on generated round-robin
  ones with one consumer.
- That the exhaustive search gets through a long history in which few operations overlap at once.
- That `shrink`'s workers stop, and only when no move or slide improves on the result. That's tried
  on generated designs. In simulated interleavings it's tried on four, which between them have locks,
  compare-and-swap and counters that wrap.
- That `explore` misses nothing, and breaks ties as it should. On generated designs and files of
  seven operations, it's compared with running every candidate of up to five on the simulator. Each
  shortcut is also compared with a plain version: its own checker, forgetting the values that no
  dequeue can reach, and passing over operations that differ from others only in their values or
  their threads.
- That `explore`'s output is the same with any number of workers, in simulated interleavings too.
- What `explore` does with a candidate that it can't decide. The tests lower its checker's budget,
  since no file is known that uses it up.

## Limits
`shrink`'s result is a local minimum, so a smaller schedule may exist. `explore` looks for one.

An interrupted `shrink` prints no report, so its best so far is lost. Its memory grows with its
workers, of which there's one for each core by default: a million operations need about 0.5 GB with
one, 1.4 GB with 4, and 9.5 GB with 32.

On four cores, shrinking 100,000 operations takes up to a few seconds. A result that can't get below
thousands of operations, as when a large queue has to overflow, is slow to reach and to confirm.
Twice the operations can take eight times as long and four times the memory: the worst that was
measured took 32 s for 2,049, and over five minutes and 1.3 GB for 4,097.

For `explore`, each further operation typically takes two to five times as long, and more with many
threads. It's much slower if dozens of threads have different lists with values that repeat. A worker
uses up to about 360 MB, and once a search needs more than that it slows down sharply. Each choice
of operations is searched on one core, and so are the report's steps, so a file with few choices may
not keep every core busy: a failure of 258 operations in two threads took 2 s, and one of 1,026
took 35 s.

Threads that retry a `cas` cost the most. Five threads with one call each take up to about 3 s. With
a sixth, it may not finish: five `cas` enqueues and a dequeue had no answer after three minutes.
`--preemptions` brings such a search within reach.

Checking a history is exponential at worst. `shrink`'s checker gives up on a very hard one, and the
report counts any such candidates. It uses about 1 GB before it gives up on a recording, and then
suggests `explore`, which doesn't need that history. That's rare. When it was seen in generated
recordings, they had over 200 threads, or else 16 or more producers of two or three different
values, and several consumers.

`explore` only notices a cut that leaves a line it can't read, no operations, or fewer than the
`stress` line gives. So it misses any other cut in a file without that line, such as a report or a
recording from your board. Even with the line, it misses a cut in the digits of the last operation's
value, and one among the `run` lines, which it doesn't use.

For `shrink`, a file that's cut where all the operations so far have ended, and before the `thread`
lines of the rest, can't be told from a whole one. `stress` writes every `thread` line first.
