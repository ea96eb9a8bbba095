// What the tests of `explore` and its modules share.
import ../explore/interleavings { Room }
import ../explore/listing { Listing }
import ../queue/schedule

// There's room for the orders of one thread, or of two whose calls don't overlap.
pub const cramped = Room { order_words: 40 }

// The log of a search that clears this many sizes.
pub fn cleared(count: Int) -> Text {
  List.filled_by(count, at => "info: cleared operations={at + 1}\n").join("")
}

pub fn listing_of(text: Str) -> Listing {
  file = schedule.parse(text)
  Listing(file.threads.size, file.operations)
}

// Each rising list of `size` numbers from `from` up to `count`, with the lower numbers first.
pub fn choices(count: Int, size: Int, from: Int = 0) -> List<List<Size>> {
  if size == 0 { return [[]] }

  var all = List<List<Size>>()
  for first in from..count {
    for rest in choices(count, size - 1, first + 1) { all.push([Size(first)] + rest) }
  }

  all
}

// The thread of each kept operation, and whether it dequeues.
pub fn shape_of(listing: Listing, kept: [Size]) -> List<(Size, Bool)> {
  kept.map(number => {
    (listing.operations[number].thread, listing.operations[number].call is :dequeue)
  })
}
