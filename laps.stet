// Notices when a cycle keeps going round while one of its keys is held.
//
// A cycle goes round when it releases a key that was asked for since it last did. So a long list
// only counts once, however many requests it takes.

import ./backlog { Ticket }
import ./plan { Rules }

// A source is lapped once its cycle has gone round this many times while it held a key.
const lap_count = 3

// The ticket that was next, each of the last times that one cycle went round. The latest is first.
type Marks = [Ticket; lap_count]

const no_marks: Marks = [0; lap_count]

// A cycle's sources share a stage, and so they share its marks.
pub type Laps { by_stage: List<Marks> }

pub fn Laps.new(source_count: Size) -> Laps {
  Laps { by_stage: List.filled(source_count, no_marks) }
}

pub fn Laps.clear(edit self) { @by_stage.fill(no_marks) }

// A source has released keys, and `newest` queued the last of them.
internal fn Laps.note_release(edit self, source: Rules, newest: Ticket, next_ticket: Ticket) {
  edit marks = @by_stage[source.stage]
  latest = marks[0]
  if newest < latest { return }

  for at in reverse 1..lap_count { marks[at] = marks[at - 1] }
  marks[0] = next_ticket
}

// Whether a source's cycle has gone round `lap_count` times since this ticket began.
internal fn Laps.has_lapped(self, source: Rules, ticket: Ticket) -> Bool {
  ticket < @by_stage[source.stage][lap_count - 1]
}
