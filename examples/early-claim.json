{
  "capacity": 8,
  "enqueue": { "sync": "cas", "order": "counter_first" },
  "dequeue": { "sync": "cas" }
}
