{
  "capacity": 8,
  "enqueue": { "sync": "lock" },
  "dequeue": { "sync": "lock" }
}
