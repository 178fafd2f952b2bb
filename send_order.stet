// Decides which source sends next, when several have released keys.
//
// Starting a request takes time, so their order matters. The most urgent goes first. But a source
// with no delay could always be the most urgent, so if the oldest request is skipped, it goes next.

import ./backlog { Ticket }

// The oldest key that a source has released, and hasn't yet sent.
pub data Ready { ticket: Ticket, due: MonotonicTime }

pub data SendOrder { is_oldest_next: Bool = false }

// Returns the source that should send next, given each one's first key that's ready.
internal fn SendOrder.next(edit self, firsts: [Ready?]) -> Size? {
  claim (result is none) == firsts.all(first => first is none)

  // Either it's the most urgent or the next will be, and the same goes for the oldest.
  claim if result is some(source) {
    source < firsts.size and firsts[source] is some(chosen) and every first in firsts {
      if first is some(other) {
        (chosen.due <= other.due or (old @is_oldest_next and not @is_oldest_next))
          and (chosen.ticket <= other.ticket or (not old @is_oldest_next and @is_oldest_next))
      }
    }
  }

  var chosen: Size? = none
  for source, first in firsts {
    ready = first else continue
    if chosen is some(best) and firsts[best] is some(other) and not @prefers(ready, other) {
      continue
    }

    chosen = source
  }

  ready = try firsts[try chosen]
  @is_oldest_next = firsts.any(first => first is some(other) and other.ticket < ready.ticket)
  chosen
}

fn SendOrder.prefers(self, a: Ready, b: Ready) -> Bool {
  if @is_oldest_next {
    a.ticket < b.ticket or (a.ticket == b.ticket and a.due < b.due)
  } else {
    a.due < b.due or (a.due == b.due and a.ticket < b.ticket)
  }
}
