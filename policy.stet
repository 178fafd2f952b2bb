// Decides which source, if any, should send a request now.
//
// A source is held for the waiting tasks that have asked one of its feeders, since they may add to
// its batch when they resume. But such a task may itself need a source that's held, so holding for
// all of them could deadlock. Ranks prevent that. A source is only held for tasks that rank before
// its queue, and a task never ranks before a queue that it has a key in. So the queue that ranks
// first can only be waiting for requests that have been sent.

import ./plan { Rules }

// Numbers the waits in the order that they began.
pub type Ticket = Int

// Upstream ranks first. On a cycle, where the stages are equal, whoever came first does.
pub data Rank { stage: Size, ticket: Ticket }

pub Rank is Ordered

// A source's unsent keys. The oldest was queued by `ticket`, and has to be sent by `due`.
pub data Queued { size: Size, ticket: Ticket, due: MonotonicTime }

// What's waiting on one source. `first_asker` is the first rank among the waiting tasks that have
// asked it for something, whether or not that has been sent or answered.
pub data Backlog { queued: Queued? = none, first_asker: Rank? = none }

// Returns a source that should send a request now. `is_quiet` says that every task is waiting for
// answers. Until then, a task that's running could add to any source.
internal fn choose(
  rules: [Rules],
  backlogs: [Backlog],
  now: MonotonicTime,
  is_quiet: Bool,
) -> Size? {
  require backlogs.size == rules.size

  for source, backlog in backlogs {
    if backlog.queued is some(queued) and must_send(rules[source], queued, now) { return source }
  }

  if not is_quiet { return none }

  // The last stage goes first. Once a task's keys there are sent, its rank improves, and it may
  // then be worth holding an earlier source for.
  var chosen: Size? = none
  for source, backlog in backlogs {
    queued = backlog.queued else continue
    if chosen is some(other) and rules[other].stage >= rules[source].stage { continue }
    if not is_held(rules[source], queued, backlogs) { chosen = source }
  }

  chosen
}

fn must_send(rules: Rules, queued: Queued, now: MonotonicTime) -> Bool {
  queued.size >= rules.max_batch or queued.due <= now
}

fn is_held(rules: Rules, queued: Queued, backlogs: [Backlog]) -> Bool {
  rank = Rank { stage: rules.stage, ticket: queued.ticket }
  rules.feeders.any(feeder => backlogs[feeder].first_asker is some(asker) and asker < rank)
}
