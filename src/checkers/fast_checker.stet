// The fast checker says whether a history is linearizable, quickly enough for long recordings and
// for every candidate of `shrink`. It isn't proved, and it may give up.
part fast/events, fast/cheap_tests, fast/search

import ../queue/history { Answer, Call, Entry }

pub type Verdict = linearizable | violated | undecided

// The search is exponential at worst, so it gives up once the dead ends that it remembers fill this
// many words of memory, and some more for each event.
pub table Effort | words: Int {
  quick          | 1 << 21
  full           | 1 << 27
}

const words_per_event = 256

pub fn check(capacity: Int, history: [Entry], effort: Effort) -> Verdict {
  // A long queue can be in very many orders, and the last search has to try them all before it can
  // say no. So cheaper tests, which every linearizable history passes, come first.
  events = to_events(history) else return :violated
  if has_overtaking(events) { return :violated }
  removals = events.filter(event => event.effect is :removes(_))

  // Most histories meet so few dead ends that they need no more of those tests.
  at_a_glance = Search(capacity, events, removals, :oldest_item).run(events.size)
  if at_a_glance is not :undecided { return at_a_glance }

  if has_wrong_size(capacity, events) { return :violated }
  words = effort.words + words_per_event * events.size
  if Search(capacity, events, removals, :any_item).run(words) is :violated { return :violated }
  Search(capacity, events, removals, :oldest_item).run(words)
}
