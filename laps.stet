// Notices when a cycle keeps going round while one of its keys is held.

import ./backlog { Ticket }

// A cycle goes round when it releases a key that was asked for since it last did. So a long list
// only counts once, however many requests it takes. This has the ticket that was next at each of
// the last three times, oldest first.
pub type Laps { marks: [Ticket; 3] }

pub fn Laps.new() -> Laps { Laps { marks: [0; 3] } }

// One of the cycle's sources has released keys, and `newest` queued the last of them.
pub fn Laps.note_release(edit self, newest: Ticket, next_ticket: Ticket) {
  if newest >= @marks[2] { @marks = [@marks[1], @marks[2], next_ticket] }
}

// Whether the cycle has gone round three times since this ticket began.
pub fn Laps.have_passed(self, ticket: Ticket) -> Bool { ticket < @marks[0] }
