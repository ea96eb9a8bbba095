// How many workers `shrink` or `explore` may be given.
pub type WorkerCount = Int where 1 <= it <= 256  // This is the most that `cores.each` can start.
