{
  "capacity": 2,
  "counters_wrap_at": 4,
  "enqueue": { "sync": "lock" },
  "dequeue": { "sync": "cas" }
}
