# Notes

## Rules that must always hold
1. A report, replayed from scratch just as it's printed, has a history that no sequential order of
   the queue explains. It reads back as the schedule that was found, apart from its values with
   `--bytes`, and for `explore` that's a candidate within my limits. The order that its last line
   speaks of exists.
2. The shared best is only replaced by a schedule with fewer operations, or as many operations and
   fewer preemptions. It never grows, and never flips between equals.
3. A preemption is a switch away from a thread that could still have run, and nothing else is.
4. Every candidate has the recording's operations, with none or some left out. Each keeps its
   thread, its order in that thread and its value. `--bytes` changes only the values in the report.
5. `shrink`'s search ends, and only when every move has been tried on the schedule that it reports.
   Sliding all the switches later, one after another, counts as one move.
6. `shrink` only tells me that a history is linearizable when my file has operations and gives every
   one of their steps. Whenever its report rests on steps that my file didn't give, I'm warned, and
   never otherwise.
7. `explore` misses nothing: no candidate that's smaller than its report fails, and none fails where
   it says "nothing fails" or "cleared".
8. The same files and limits give `explore` the same output, with any number of workers.
9. `explore` never answers for a file with fewer operations than its `stress` line gives.
10. `stress` only says "no failure in N runs" when every run was found to be linearizable.
11. With `--bytes`, every value in a report is from 0 to 255. Each is the recorded value's low byte,
    unless the schedule wouldn't fail with low bytes.

## Other rules
- A `run` line can't be read unless an earlier line names its thread.
- A line that can't be read, or for `shrink` a step that doesn't fit the model, is reported in place
  of a schedule's stopping early or having no operations.
- The `stress` line has to be written just as `stress` writes it, commas included, apart from a byte
  order mark before it and spaces after it. A file may have more operations than it gives.
- The blame goes to the first operation to end whose answer can't be explained along with those
  before it. Operations still under way at that point may be given any answer. If `--bytes` makes
  the blamed answer right, and a later one is still wrong, the blame goes to that one.
- The shrunk schedule may fail in a different way from the recorded one.
- `shrink` only delays a switch as part of a slide, so delaying one alone might still save a
  preemption.
- A `thread` line with no operations still fixes that thread's place in `explore`'s order for ties.
- A candidate that `explore` can't decide could change the answer if it comes before every one that
  fails, in the order by which the report is chosen. One that comes later is ignored.
- Where low bytes would hide the failure, a value from 0 to 255 still stays as it is, and equal values
  stay equal. The blamed answer is changed first, to the next byte up that the fewest values have.
