# qshrink

qshrink helps you find out why a concurrent queue goes wrong. You describe the queue in a small
model file, and qshrink runs threads against it in a simulator. A run that fails may take thousands
of steps, so qshrink cuts it down to a few operations that you can read, and then tries your fix on
those.

A run's *history* is the calls that its threads made, with their answers and when each began and
ended. A history is *linearizable* if some sequential order explains it: a plain queue that took the
calls one at a time, each at some moment while it was under way, would give the same answers. A run
*fails* if its history isn't linearizable.

A *preemption* is a switch away from a thread that could still have run. One run is *smaller* than
another if it has fewer operations, or as many and fewer preemptions.

Every report is checked before it's printed, by a checker that's proved to find a fault only where
there is one. That qshrink misses no smaller failure when it explores is only tested.
[What's proved](#whats-proved) and the two sections after it give the details.

## The whole job
Run these commands from the top of the project. The first builds qshrink as tmp/main.

    stet build

**1. Record a failure.** `stress` tries random runs of a model, and prints the *schedule* of the first
that fails: each thread's operations, and whose turn each step was. This one has 3,144 steps.

    tmp/main stress examples/aba.json > tmp/recorded.txt

**2. Shrink it.** `shrink` drops operations and moves switches for as long as the run still fails. It
normally uses every core, but with one worker you get the same report each time.

    tmp/main shrink examples/aba.json tmp/recorded.txt --workers 1 > tmp/shrunk.txt
    cat tmp/shrunk.txt

```text
# Recorded: 1,000 operations, 80 preemptions
# Smallest: 9 operations, 3 preemptions
# Candidates tried: 1,867

thread P2: enqueue 256, enqueue 258, enqueue 268, enqueue 269
thread C1: dequeue, dequeue, dequeue, dequeue
thread C2: dequeue
run P2 12
run C2 2
run C1 8
run P2 12
run C1 8
run C2 2

#  step  P2                 C1              C2
#   1-6  enqueue 256 -> ok
#  7-12  enqueue 258 -> ok
#        ... preempted
#                                           dequeue
#    13                                       load head: 0
#    14                                       load tail: 2
#                                           ... preempted
# 15-18                     dequeue -> 256
# 19-22                     dequeue -> 258
#                           ... preempted
# 23-28  enqueue 268 -> ok
# 29-34  enqueue 269 -> ok
# 35-38                     dequeue -> 268
# 39-42                     dequeue -> 269
#    43                                       read slot 0: 268
#    44                                       cas head 0 to 1
#                                           -> 268 (!)

# (!) No sequential order explains C2's dequeue -> 268, at steps 13-44.
# In an order that explains the earlier answers, a plain queue holds [] and answers empty.
```

The report gives the schedule, its history with a column for each thread, and the answer that's to
blame. Here C2 stalls until the head has wrapped around to 0. Its compare-and-swap then succeeds, so
it takes a value that C1 has already had.

**3. Explore what's left.** `shrink` stops when none of its moves helps, so a smaller failure may
remain. `explore` tries every choice of the file's operations in every interleaving.

    tmp/main explore examples/aba.json tmp/shrunk.txt

It finds that 7 of the 9 operations are enough. Its report begins like this, and goes on as
`shrink`'s does:

```text
# Limits: up to 9 operations and any number of preemptions
# Smallest: 7 operations, 4 preemptions

thread P2: enqueue 256, enqueue 258, enqueue 268, enqueue 269
thread C1: dequeue, dequeue
thread C2: dequeue
```

**4. Try a fix.** Mend the model, here by giving the dequeues a lock too, and explore again.

    sed 's/"cas"/"lock"/' examples/aba.json > tmp/mended.json
    tmp/main explore tmp/mended.json tmp/shrunk.txt

```text
qshrink: nothing fails with up to 9 operations and any number of preemptions
```

**"Nothing fails" speaks only of this file's operations, within the limits.** The model may still
fail with more operations, other threads or other values. "Smallest" is only of this file too: the
whole recording has 7 operations that fail with 3 preemptions.

## The model
The queue is a ring buffer. An operation loads its own counter (the tail for an enqueue, the head for
a dequeue) and then the other, and answers `full` or `empty` if it must. Otherwise it uses its slot
and advances its counter. Each of those is one step, as is taking or releasing a lock. Memory is
sequentially consistent. This is examples/aba.json:

```json
{
  "capacity": 2,
  "counters_wrap_at": 4,
  "enqueue": { "sync": "lock" },
  "dequeue": { "sync": "cas" }
}
```

- `sync` is `plain` (a store), `cas` (a compare-and-swap, which starts again if it fails) or `lock`
  (a lock for that end of the queue).
- `order`, beside `sync`, is `slot_first` by default, or `counter_first`.
- `counters_wrap_at` is optional. It has to be a multiple of `capacity`, and larger.

A dequeue from a slot that was never written gets `garbage`, which no order explains.

An operation lasts from its first step to its last, so waiting for a lock isn't part of it. A thread
can't run once it has finished, or while its next step takes a lock that's held. So a switch between
two of a thread's operations is a preemption too, unless the second has to wait.

## The schedule
`thread NAME: ...` lists a thread's operations, and another line with that name adds to them.
`run NAME N` gives it the next N steps. `#` starts a comment. A schedule with no operations is
refused. A report is itself a schedule, so it can be passed to `shrink` or `explore`.

## The commands
### stress
    qshrink stress MODEL [OPTIONS]

`stress --help` lists the options for threads and seeds. If `stress` finds no run that fails, but
couldn't decide some, it gives their count:

    qshrink: no failure found, but 1 run couldn't be decided

### shrink
    qshrink shrink MODEL SCHEDULE [--workers W] [--bytes]

The workers try smaller schedules, called *candidates*, and share the best that still fails. Each
improvement is logged on standard error. Without `--workers` there's one worker for each core, and
since they race, the result can differ from run to run.

A schedule stops early if any operation hasn't ended after its last `run` step, including one that
never began. `shrink` then runs the rest with no more preemptions, so one that's written by hand may
stop at the fault. If that history is linearizable, the schedule is refused with exit code 2:

    qshrink: s.txt stops early, after 8 steps, with 2 operations unfinished

Otherwise `shrink` goes on as usual, after one warning on standard error, which has the same words
with `warn:` in place of `qshrink:`.

### explore
    qshrink explore MODEL SCHEDULE [--operations N] [--preemptions K] [--workers W] [--bytes]

`explore` tries the file's operations, with none or some left out, in every interleaving that the
model allows. Each keeps its thread, its order and its value. The options limit a candidate to N
operations and K preemptions. The `run` lines have to be readable, but aren't used, so they may be
missing, stop early or not fit the model.

If the file's first line is the one that `stress` writes, such as
`# 1,000 operations, 80 preemptions, 3,144 steps`, and the file has fewer operations than that,
`explore` refuses it with exit code 2. To explore part of a recording, delete that line.

    qshrink: s.txt has 500 of the 1,000 operations that its first line gives

The report has the fewest operations, and then the fewest preemptions. For ties, the operations are
numbered thread by thread, in the order in which the file first names the threads. The lower kept
number wins at the first place where two candidates differ, and then the earlier thread at the first
step where they differ. So the output is the same with any number of workers.

As soon as it's known that nothing with n operations or fewer fails, standard error gets
`info: cleared operations=n`. A search that's too large to finish goes on until you interrupt it, and
those lines say how far it got. These times are from four cores, with the files of the example above
and some larger recordings:

| Model | Operations | Result | Time |
|-|-|-|-|
| aba.json | shrunk.txt's 9 | 7 fail | 0.05 s |
| aba.json | recorded.txt's 1,000 | 7 fail | 0.2 s |
| aba.json | a million, in 4 threads | 7 fail | 0.3 s |
| aba.json | 4,000, in 16 threads | 7 fail | 0.7 s |
| mended.json | shrunk.txt's 9 | nothing fails | 0.03 s |
| mended.json | recorded.txt's, with `--operations 10` | nothing fails | 1.3 s |
| mended.json | recorded.txt's, with `--operations 13` | nothing fails | 16 s |

### Values that fit in a byte
With `--bytes`, `shrink` and `explore` search as usual, and then write each value in the report as its
low byte: its remainder on dividing by 256. So 434 is written as 178, 256 as 0, and -1 as 255. Names,
counters, slots, steps and counts stay as they are.

    tmp/main stress examples/early-claim.json > tmp/recorded.txt
    tmp/main shrink examples/early-claim.json tmp/recorded.txt --workers 1 --bytes

In that report, the recording's `enqueue 434` shows in lines such as these:

```text
thread P2: enqueue 178
#    8    write slot 0 = 178
# In an order that explains the earlier answers, a plain queue holds [178] and answers 178.
```

**The report still fails with the bytes that it shows.** Low bytes alone can't promise that: if a
dequeue gets 263 in place of 7, it looks right once both are written as 7. Only where the schedule
would then pass, one or more values get another byte, and the top of the report says which:

```text
# Low bytes alone would hide the failure, so:
#   P's operation 3 enqueues 9 in place of 7

thread P: enqueue 7, enqueue 8, enqueue 9
```

Here the third operation on P's line was recorded with a value whose low byte is 7. If a report has
more than 256 different values, it's possible that no bytes are found with which it fails. Then
nothing is printed, and the exit code is 2.

### Exit codes
| Exit code | Meaning |
|-|-|
| 1 | The schedule gives every step and doesn't fail, or `stress` or `explore` found none that fails |
| 2 | A bad option or model, or a schedule that can't be read or has no operations. For `shrink`, also one that doesn't fit the model, or stops early and doesn't fail. For `explore`, also one with fewer operations than its first line gives. With `--bytes`, also a failure for which no bytes were found |
| 3 | The output couldn't be written |
| 4 | The recorded history has too many possible orders to check. For `explore`, so has a candidate that could change the answer. For `stress`, so has a run, and no other run fails |

## The three checkers
qshrink has three ways of judging whether a history is linearizable. They're kept apart, so that the
first can catch a mistake in the others.

- **The proved checker** tries every sequential order. It judges every report and picks the answer to
  blame, but is too slow for a long recording.
- **The fast checker** judges the runs of `stress`, and the recording and candidates of `shrink`.
- **The incremental checker** judges the candidates of `explore`, as each of their operations ends.

The last two give up if a history has too many possible orders, and that history is then *undecided*.

## What's proved
The proofs are about calls that return. They don't show that a search or a checker ends, or that a
search gets far.

- **Histories.** A run's history has each of its operations once and nothing else. Each thread makes
  its calls in the order of its list, one at a time, and each call is timed from its first step to
  its last. A replay starts with exactly the steps that its schedule gives.
- **Schedules that stop early.** `shrink` only says that a history is linearizable if the file has
  operations and gives every one of their steps. Its report comes with one warning if the file
  doesn't give every step, and with none if it does.
- **Recordings that are cut short.** `explore` never searches a file with fewer operations than the
  number that's read from its first line. Reading that line is only tested.
- **Preemptions.** A run's count is the number of switches away from a thread that had another step
  to take, unless that step takes a lock that was held at the switch. This goes by the finished
  run's own steps. No step takes a lock that's held.
- **`shrink`'s shared best** is replaced exactly when a candidate that's offered has fewer
  operations, or as many and fewer preemptions, and nothing else changes it. The result is the best
  as it stands once the workers have stopped.
- **Order.** Whatever a worker of `shrink` offers, after one move or a whole slide, has the operations
  of a best that it was given, in the same order, with none or some left out. So each thread's calls
  in its history are in their old order too. A *slide* delays each switch in turn.
- **Undecided candidates.** `shrink` only counts a run as failing if the fast checker rejects it.
  A candidate that it gives up on is counted, and goes no further.
- **Undecided runs.** `stress` only says "no failure in N runs" if the fast checker found each of
  them to be linearizable.
- **The proved checker** finds a fault exactly when no sequential order explains a history. No order
  explains the blamed answer along with those given before it. Some order does explain those earlier
  answers. In it, a plain queue holds the items, and gives the answer, that the checker hands to the
  report for its last line.
- **`explore`'s search of interleavings.** For one choice of operations, if an interleaving within the
  limit fails or can't be decided, the search says so, and counts no more preemptions than that one
  has. That holds however little memory it has. The proof takes on trust how the search runs steps and
  judges them, and that threads which make the same calls need only begin in order.
- **`explore`'s rounds.** There's one for each number of operations. Those numbers are logged as
  cleared in order, once each, and only after their round reports no failure. "Nothing fails" comes
  only once all of them have been cleared. A round keeps the best failure that its workers offer: the
  one with the fewest preemptions, and then the lowest kept numbers.
- **`--bytes`.** Each value is given a byte from 0 to 255. They're all low bytes if the history still
  fails with low bytes, and only then. The blame, and the order that's handed to the report for its
  last line, are true of the bytes.

**It isn't proved that `explore` misses nothing.** What the proof of its search takes on trust is only
tested. So is that it searches every size and choice of operations that it should, and that a round
reports the best that it kept.

## What's checked on every run
It's proved that `shrink` and `explore` only print a report that has passed these checks. That they
pass is only tested, and if one failed, the program would panic.

- The very text that's printed, parsed and replayed from scratch, gives a history that no sequential
  order of a plain queue explains. The proved checker is the judge.
- That replay has the same steps, history and size as the workers' best.
- With `--bytes`, it instead has the same size, gives each step to the same thread, and has the same
  history with the chosen byte in place of each value. So every value that the printed schedule
  enqueues or answers is from 0 to 255.
- The best's operations are the recording's, in the same order, with none or some left out. For
  `shrink` it's no larger than the recording, and for `explore` it's within your limits. A proof
  can't follow a value from one core to another, so this joins what's proved of each worker to what's
  proved of the shared best.

## What's only tested
- The simulator follows the queue's algorithm in what each step reads and writes, when it locks, and
  what it answers.
- Models and schedules are read correctly. "Parsed" above means by this program's own parser.
- The report's layout and wording are right, and so are the exit codes and the count of runs that
  `stress` couldn't decide.
- With `--bytes`, the table and the last two lines have the right values, and any other bytes are
  chosen and listed as they should be. Some are always found for up to 256 different values.
- The message for a schedule that stops early has the right words and numbers. The warning comes
  first, and is also given with exit code 4.
- The fast checker agrees with the proved checker. It alone decides that a recording doesn't fail
  (exit code 1).
- The fast checker decides recordings whose values repeat. That's tried on generated round-robin ones
  with one consumer.
- The proved checker gets through a long history in which few operations overlap at once.
- `shrink`'s workers stop, and only when no move or slide improves on the result. That's tried on
  generated designs. In simulated interleavings it's tried on four, which between them have locks,
  compare-and-swap and counters that wrap.
- `explore` misses nothing, and breaks ties as it should. On generated designs and files of seven
  operations, it's compared with running every candidate of up to five on the simulator. Each
  shortcut is also compared with a slow version: the incremental checker, forgetting the values that
  no dequeue can reach, and passing over operations that differ from others only in their values or
  their threads.
- `explore`'s output is the same with any number of workers, in simulated interleavings too.
- `explore` gives no answer if an undecided candidate could change it. The tests lower the
  incremental checker's budget, since no file is known that uses it up.

## Limits
`shrink`'s result is a local minimum, so a smaller schedule may exist. `explore` looks for one.

An interrupted `shrink` prints no report, so its best so far is lost. Its memory grows with its
workers, of which there's one for each core by default: a million operations need about 0.5 GB with
one, 1.4 GB with 4, and 9.5 GB with 32.

On four cores, shrinking 100,000 operations takes up to a few seconds. A result that can't get below
thousands of operations, as when a large queue has to overflow, is slow to reach and to confirm.
Twice the operations can take eight times as long and four times the memory: the worst that was
measured took 32 s for 2,049, and over five minutes and 1.3 GB for 4,097.

For `explore`, each further operation typically takes two to five times as long, and more with many
threads. It's much slower if dozens of threads have different lists with values that repeat. A worker
uses up to about 360 MB, and once a search needs more than that it slows down sharply. Each choice
of operations is searched on one core, and so are the report's steps, so a file with few choices may
not keep every core busy: a failure of 258 operations in two threads took 2 s, and one of 1,026
took 35 s.

Threads that retry a `cas` cost the most. Five threads with one call each take up to about 3 s. With
a sixth, it may not finish: five `cas` enqueues and a dequeue had no answer after three minutes.
`--preemptions` brings such a search within reach.

Checking a history is exponential at worst. The fast checker gives up on a very hard one, and the
report counts any such candidates. It uses about 1 GB before it gives up on a recording, and
`shrink` then suggests `explore`, which doesn't need that history. That's rare. When it was seen in
generated recordings, they had over 200 threads, or else 16 or more producers of two or three
different values, and several consumers.

`explore` only notices a cut that leaves a line it can't read, no operations, or fewer than the
`stress` line gives. So it misses any other cut in a file without that line, such as a report or a
recording from your board. Even with the line, it misses a cut in the digits of the last operation's
value, and one among the `run` lines, which it doesn't use.

For `shrink`, a file that's cut where all the operations so far have ended, and before the `thread`
lines of the rest, can't be told from a whole one. `stress` writes every `thread` line first.

## Where the code is
src/main.stet reads the command line and the files, and chooses the exit code. Each command has a
folder, which is best read from the module of the same name.

| In src/ | Serves | What's there |
|-|-|-|
| stress/ | `stress` | Random runs |
| shrink/ | `shrink` | The workers, the board that holds their best, and the moves that make candidates |
| explore/ | `explore` | The rounds, the choice of which operations to keep, and the two searches of their interleavings |
| report/ | `shrink` and `explore` | The check of a report, its layout, and `--bytes` |
| workers.stet | `shrink` and `explore` | The limit on `--workers` |
| queue/ | All three | The model, its simulator, and schedules, runs and histories |
| checkers/ | All three | The three checkers |
| testing/ | The tests | The designs, samples and generators that they share |

A module's tests are beside it, and its longer proofs are in its folder's proofs/. A file such as
shrink/shrink_command.tests tests a whole command, and the scripts in test/ run the built program on
inputs of real size. `stet prove` checks the proofs, and `stet test --scripts` runs all the tests.
