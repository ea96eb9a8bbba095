# Notes

## Open questions
None.

## Rules that must always hold
1. The schedule that I'm given, replayed from scratch, still has a history that no sequential
   order of the queue explains.
2. The shared best is only replaced by a schedule with fewer operations, or as many operations and
   fewer preemptions. It never grows, and never flips between equals.
3. A preemption is a switch away from a thread that could still have run, and nothing else is.
4. Every candidate keeps each thread's operations in their original order. So the reported
   operations are the recording's, with none or some left out. `--bytes` changes only their values.
5. `shrink`'s search ends, and only when every move has been tried on the schedule that it reports.
   Sliding all the switches later, one after another, counts as one move.
6. The printed report reads back as the schedule that was found, apart from its values with `--bytes`,
   and the order that its last line speaks of exists.
7. `shrink` only tells me that a history is linearizable when my file has operations and gives every
   one of their steps.
8. Whenever `shrink`'s report rests on steps that my file didn't give, I'm warned, and never
   otherwise.
9. `explore` misses nothing: no candidate that's smaller than its report fails, and none fails where
   it says "nothing fails" or "cleared".
10. `explore`'s report is a candidate, within my limits, that still fails when replayed from scratch.
11. The same files and limits give `explore` the same output, with any number of workers.
12. With `--bytes`, every value in a report is from 0 to 255. Each is the recorded value's low byte,
    unless the schedule wouldn't fail with low bytes. Rules 1 and 10 hold of the bytes as printed.
13. `explore` never answers for a file with fewer operations than its `stress` line gives.
14. `stress` only says "no failure in N runs" when every run was found to be linearizable.

## Other rules
- An operation starts at its first step and ends at its last, so waiting for a lock isn't part of it.
- A thread can't run once it has finished, or while its next step takes a lock that's held. So a
  switch between two of a thread's operations is a preemption too, unless the second has to wait.
- The blame goes to the first operation to end whose answer can't be explained along with those
  before it. Operations still under way at that point may be given any answer.
- The shrunk schedule may fail in a different way from the recorded one. Any history that isn't
  linearizable counts.
- `shrink` only delays a switch as part of a slide, so delaying one alone might still save a preemption.
- A recording's values are kept, even where the checker then gives up (exit code 4).
- An operation is never moved to another thread, even if that would save a preemption.
- A line that can't be read, or for `shrink` a step that doesn't fit the model, is reported in place
  of a schedule's stopping early or having no operations.
- A dequeue from a slot that was never written gets `garbage`, which no order explains.
- A candidate that the checker can't decide is never taken as the best.
- For `explore`, a `run` line can't be read if no earlier line names its thread, as for `shrink`.
- The `stress` line has to be written just as `stress` writes it, commas included, apart from a byte
  order mark before it and spaces after it. A file may have more operations than it gives.
- A `thread` line with no operations still fixes that thread's place in `explore`'s order for ties.
- A candidate that `explore` can't decide could change the answer if it comes before every one that
  fails, in the order by which the report is chosen. One that comes later is ignored.
- If `--bytes` makes the blamed answer right, and a later one is still wrong, the blame goes to that one.
- Where low bytes would hide the failure, a value from 0 to 255 still stays as it is, and equal values
  stay equal. The blamed answer is changed first, to the next byte up that the fewest values have.
