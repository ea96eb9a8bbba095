import ../testing/designs { unguarded }
import ../testing/samples { replay_text }

fn is_from_text(text: Str) -> Bool {
  original = replay_text(
    unguarded(2),
    "thread A: enqueue 1, dequeue, enqueue 2, enqueue 1\nthread B: dequeue",
  )
  is_from(replay_text(unguarded(2), text), original.threads, original.operations)
}

test is_from_text {
  "thread A: enqueue 1, dequeue, enqueue 2, enqueue 1\nthread B: dequeue" => true
  "thread A: enqueue 2, enqueue 1\nthread B:" => true
  "thread A:\nthread B:"                      => true
  "thread A: enqueue 2, dequeue\nthread B:"   => false
  "thread A: dequeue, dequeue\nthread B:"     => false
  "thread A:\nthread B: enqueue 1"            => false
  "thread B: enqueue 1\nthread A:"            => false
}
