# Notes

## Open questions
- SPEC.md doesn't say what the model is. Here it's a ring buffer, and its configuration chooses
  the capacity and how each end is synchronized. A queue of another shape needs new code in
  src/simulator.stet.
- SPEC.md gives no format for a recorded schedule, so README.md defines one. No stress run writes
  that format yet, so this program has one of its own.
- "The smallest schedule" is taken to be the smallest that the search finds. No single move makes
  it smaller, but a smaller one may exist.

## Rules that must always hold
1. The schedule that I'm given, replayed from scratch, still has a history that no sequential
   order of the queue explains.
2. The shared best is only replaced by a schedule with fewer operations, or as many operations and
   fewer preemptions. It never grows, and never flips between equals.
3. A preemption is a switch away from a thread that could still have run, and nothing else is.
4. Every candidate keeps each thread's operations in their original order.
5. The search ends, and only when every move has been tried on the schedule that it reports.
