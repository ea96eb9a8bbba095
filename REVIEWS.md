# Reviews

## 2027-01-07, at ee664f2
No bug was found.

### What was tried
- Against a simulator and checker written for this review: `shrink` on 18,000 small random runs, of
  which 8,000 fail, with 1 and 8 workers and with `--bytes`. Verdicts, order, preemptions, blame, table
  rows, the log and the bytes all agreed, including 900 reports where low bytes hide the failure.
- `explore` on 740 small files, against trying every candidate. The same one was reported each time.
- `stress` and then `shrink --bytes` on 12,000 random designs and workloads, with capacities up to 256,
  up to 56 threads, and values that repeat. Also a million operations, 20,000 threads, 256 workers, and
  failures that need up to 2,049 operations. Nothing panicked.
- The largest and smallest integers, odd thread names, CRLF, bad UTF-8, bad models and options, a file
  that's cut short or given twice, piping the commands into each other, and a full disk.
- Not reached: the refusal by `--bytes`, `explore`'s exit code 4, and a run that `stress` passes over.

### For the owner to decide
Each of these is allowed by README.md or NOTES.md, but could hurt.

1. **`explore` doesn't notice a recording that's cut short.** Keep the first three lines of
   `stress examples/aba.json`, which loses the consumers. `explore` with `--operations 7` then says
   "nothing fails", with no warning, though 7 of the whole file's operations fail. `shrink` refuses
   the same file. A faulty model could be taken for a mended one.
2. **A recording whose values are already bytes may not shrink.** Take
   `{"capacity": 256, "enqueue": {"sync": "plain"}, "dequeue": {"sync": "cas"}}`, and `stress` it with
   `--producers 32 --consumers 1`. That shrinks to 4 operations at once. With each value in the file
   replaced by its low byte, as a recording from the board would have it, `shrink` takes 35 s and 1 GB,
   and gives up with exit code 4. With up to 16 producers, such recordings took at most 10 s, but some
   with only two different values were given up on too.
3. **`--bytes` doesn't always write the low byte, as the ticket asks.** With capacity 2, locks at both
   ends and a `counter_first` dequeue, explore `thread P: enqueue 7, enqueue 8, enqueue 263` and
   `thread C: dequeue`. The 263 is written as 9, and the report says so. With 7, the schedule would
   pass. This is the open question in NOTES.md.
4. **`explore` is often too slow for a queue of real size.** With that model at capacity 256, `shrink`
   takes 0.5 s to get one producer and one consumer down to 258 operations. `explore` takes 84 s on
   those, and is silent for the last 64 s. With several producers or mixed threads, and a capacity of
   16 or more, one worker had often cleared only 5 to 13 operations after 8 s.
