// What the decision to release keys knows about each source, and which tasks are upstream of it.

import ./plan { Rules }

// Numbers the waits in the order that they began.
pub type Ticket = Int

// The keys that a source is holding. The oldest was queued by `ticket`, and has to be sent by
// `due`.
pub data Queued { size: Size, ticket: Ticket, due: MonotonicTime }

// What's waiting on one source. Of the waiting tasks that have asked it for something, whether or
// not that has been sent or answered, it has the first that has a key held anywhere, and the first
// that's only waiting for replies. It has room if another request would keep to its limit. It's
// lapped if its cycle has kept going round while it held its oldest key (laps.stet).
pub data Backlog {
  queued: Queued? = none,
  first_blocked: Ticket? = none,
  first_unblocked: Ticket? = none,
  has_room: Bool = true,
  is_lapped: Bool = false,
}

// Whether a task that asked `feeder` counts as upstream of a source whose oldest key was queued by
// `oldest`. On a cycle, where the stages are equal, it has to have come first.
internal fn is_upstream(feeder: Rules, ticket: Ticket, source: Rules, oldest: Ticket) -> Bool {
  feeder.stage < source.stage or ticket < oldest
}

// Whether a task upstream of a source is only waiting for replies.
internal fn awaits_reply(
  rules: [Rules],
  backlogs: [Backlog],
  source: Size,
  queued: Queued,
) -> Bool {
  rules[source].feeders.any(feeder => {
    backlogs[feeder].first_unblocked is some(ticket)
      and is_upstream(rules[feeder], ticket, rules[source], queued.ticket)
  })
}

// The claims' own statement of `awaits_reply`.
internal spec fn has_reply_upstream(rules: [Rules], backlogs: [Backlog], source: Int) -> Bool {
  require 0 <= source < rules.size, backlogs.size == rules.size

  any feeder in rules[source].feeders {
    feeder < rules.size
      and may_add(rules, backlogs, backlogs[feeder].first_unblocked, feeder, source)
  }
}

// Whether a task has asked a feeder that's off the source's cycle, or came before its oldest key.
internal spec fn may_add(
  rules: [Rules],
  backlogs: [Backlog],
  asker: Ticket?,
  feeder: Int,
  source: Int,
) -> Bool {
  require 0 <= feeder < rules.size, 0 <= source < rules.size, backlogs.size == rules.size

  asker is some(ticket)
    and backlogs[source].queued is some(queued)
    and (rules[feeder].stage < rules[source].stage or ticket < queued.ticket)
}
