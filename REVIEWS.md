# Reviews

## 2027-01-07, at ee664f2
No bug was found.

### What was tried
- Against a simulator and checker written for this review: `shrink` on 18,000 small random runs, of
  which 8,000 fail, with 1 and 8 workers and with `--bytes`. Verdicts, order, preemptions, blame, table
  rows, the log and the bytes all agreed, including 900 reports where low bytes hide the failure.
- `explore` on 740 small files, against trying every candidate. The same one was reported each time.
- `stress` and then `shrink --bytes` on 12,000 random designs and workloads, with capacities up to 256,
  up to 56 threads, and values that repeat. Also a million operations, 20,000 threads, 256 workers, and
  failures that need up to 2,049 operations. Nothing panicked.
- The largest and smallest integers, odd thread names, CRLF, bad UTF-8, bad models and options, a file
  that's cut short or given twice, piping the commands into each other, and a full disk.
- Not reached: the refusal by `--bytes`, `explore`'s exit code 4, and a run that `stress` passes over.

### For the owner to decide
Each of these is allowed by README.md or NOTES.md, but could hurt.

1. **`explore` doesn't notice a recording that's cut short.** Keep the first three lines of
   `stress examples/aba.json`, which loses the consumers. `explore` with `--operations 7` then says
   "nothing fails", with no warning, though 7 of the whole file's operations fail. `shrink` refuses
   the same file. A faulty model could be taken for a mended one.
2. **A recording whose values are already bytes may not shrink.** Take
   `{"capacity": 256, "enqueue": {"sync": "plain"}, "dequeue": {"sync": "cas"}}`, and `stress` it with
   `--producers 32 --consumers 1`. That shrinks to 4 operations at once. With each value in the file
   replaced by its low byte, as a recording from the board would have it, `shrink` takes 35 s and 1 GB,
   and gives up with exit code 4. With up to 16 producers, such recordings took at most 10 s, but some
   with only two different values were given up on too.
3. **`--bytes` doesn't always write the low byte, as the ticket asks.** With capacity 2, locks at both
   ends and a `counter_first` dequeue, explore `thread P: enqueue 7, enqueue 8, enqueue 263` and
   `thread C: dequeue`. The 263 is written as 9, and the report says so. With 7, the schedule would
   pass. This is the open question in NOTES.md.
4. **`explore` is often too slow for a queue of real size.** With that model at capacity 256, `shrink`
   takes 0.5 s to get one producer and one consumer down to 258 operations. `explore` takes 84 s on
   those, and is silent for the last 64 s. With several producers or mixed threads, and a capacity of
   16 or more, one worker had often cleared only 5 to 13 operations after 8 s.

## 2027-01-07, at eabad24
No bug was found. This second review looked where the one above didn't.

### What was tried
- `explore` on 21,800 small files with repeated values, identical threads and interleaved `thread`
  lines, under both limits, against a separate search of every candidate. The answer was the same
  each time, step for step, and 12,700 of the files fail.
- `shrink` on 38,000 recordings that `stress` wouldn't make: round-robin, lockstep and priority
  schedules, with bits, text, thread ids or addresses as values, and a fifth of them cut short. All
  17,000 reports replayed on a separate simulator with the size that they state, and those of under 80
  operations and 5 preemptions were confirmed to fail.
- `stress` on 70,000 designs and workloads, and `shrink` on 7,000 of its recordings, with capacities
  up to 4,096 and up to 292 threads. Nothing panicked.
- The largest capacity and wrap, a byte order mark, UTF-16, CR alone, files that are pipes, `stress`
  with no threads or runs, closed outputs, a full standard error, one core, and signals.
- Still not reached: the refusal by `--bytes`, and `explore`'s exit code 4.

### For the owner to decide
README.md and NOTES.md rule out none of these, but each could hurt.

1. **`stress` can say "no failure" of a run that it couldn't decide.** README.md warns of this, and here
   is a case. Take capacity 64, with `cas` and `counter_first` at both ends. With
   `--producers 128 --consumers 1 --mixed 100 --operations 2 --seed 14807 --runs 1`, it uses 1 GB, gives
   up, and says "no failure in 1 run" with exit code 1. `shrink` gives that same run exit code 4. I
   don't know whether it fails. It's rare: no other of 60,000 such workloads took over a second.
2. **`explore` can stall on five operations.** Take capacity 16 with `cas` at both ends, and five
   threads that each enqueue one value of their own. Four operations are cleared in 0.5 s, and the
   fifth hadn't been after 9 minutes. With `--preemptions 4` it all takes 2 s. Mended models meet this
   too: with aba.json less its wrap, on `stress examples/aba.json --producers 5 --consumers 5`, two
   workers took 49 s to clear 7. README.md's times for a mended model are for at most four threads.
3. **Interrupting `shrink` loses its best.** Take capacity 4,096, locks at both ends and a
   `counter_first` dequeue, and `stress` it with
   `--producers 128 --consumers 64 --mixed 2 --operations 1000 --seed 6102`. Within 12 s, `shrink` logs that
   it has got from 194,000 operations to 4,098. Ctrl-C then prints nothing. This one ends in 35 s, but
   README.md has others that take minutes.
4. **`shrink`'s memory grows with the number of cores.** On `stress examples/aba.json --operations 250000`
   it takes 0.5 GB with one worker, 1.4 GB with 4, and 9.5 GB with 32. The default is one for each core,
   and README.md only gives the figure for four.
5. **Repeated values can defeat `shrink` with few threads too.** This adds to item 2 of the review above.
   About 120 of the 38,000 recordings got exit code 4, all with values that repeat, and some with only
   three threads or 50 operations. I gave one to `explore`, which at once found 2 operations that fail.
   The message doesn't suggest that.
