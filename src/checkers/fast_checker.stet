// The fast checker says whether a history is linearizable, quickly enough for long recordings and
// for every candidate of `shrink`. It isn't proved, and it may give up.
part fast/events, fast/cheap_tests, fast/search

import ../queue/history { Answer, Call, Entry }

pub type Verdict = linearizable | violated | undecided

// A search is exponential at worst, so it gives up once the dead ends that it remembers fill this
// many words of memory, and some more for each event.
pub table Effort | words: Int {
  quick          | 1 << 21
  full           | 1 << 27
}

const words_per_event = 256

// There are two stages, each of which has a cheap test and then searches. The first settles nearly
// every history, so few pay for the second.
pub fn check(capacity: Int, history: [Entry], effort: Effort) -> Verdict {
  events = to_events(history) else return :violated
  verdict = check_briefly(capacity, events)
  if verdict is :undecided { check_at_length(capacity, events, effort) } else { verdict }
}

// Most histories meet so few dead ends that one word for each event is enough.
fn check_briefly(capacity: Int, events: [Event]) -> Verdict {
  if has_overtaking(events) { return :violated }
  Search(capacity, events, :oldest_item).run(words: events.size)
}

fn check_at_length(capacity: Int, events: [Event], effort: Effort) -> Verdict {
  if has_wrong_size(capacity, events) { return :violated }

  // The items of a long queue can be in very many orders, and the `:oldest_item` search has to try
  // them all before it can say no. The `:any_item` one needn't tell them apart, so it can find a
  // fault where the other would give up. Its rule is looser, so only its "no" counts.
  words = effort.words + words_per_event * events.size
  if Search(capacity, events, :any_item).run(words) is :violated { return :violated }
  Search(capacity, events, :oldest_item).run(words)
}
