// Decides which sources should release their keys, and in what order they then send them.
//
// A source is held for the waiting tasks that have asked one of its feeders, since they may add to
// its batch when they resume. But such a task may itself need a source that's held, so holding for
// all of them could deadlock. Ranks prevent that. A source is only held for tasks that rank before
// its queue, and a task never ranks before a queue that it has a key in. So the queue that ranks
// first can only be waiting for requests that have been sent.

import ./plan { Rules }

// Numbers the waits in the order that they began.
pub type Ticket = Int

// Upstream ranks first. On a cycle, where the stages are equal, whoever came first does.
pub data Rank { stage: Size, ticket: Ticket }

pub Rank is Ordered

// The keys that a source is holding. The oldest was queued by `ticket`, and has to be sent by
// `due`.
pub data Queued { size: Size, ticket: Ticket, due: MonotonicTime }

// What's waiting on one source. `first_asker` is the first rank among the waiting tasks that have
// asked it for something, whether or not that has been sent or answered.
pub data Backlog { queued: Queued? = none, first_asker: Rank? = none }

// Returns a source that should release keys now. `is_quiet` says that every task is waiting for
// answers. Until then, a task that's running could add to any source.
internal fn choose(
  rules: [Rules],
  backlogs: [Backlog],
  now: MonotonicTime,
  is_quiet: Bool,
) -> Size? {
  require backlogs.size == rules.size

  // Only a source with keys is chosen, and one that's neither full nor due goes only when nothing
  // could add to it.
  claim if result is some(source) {
    source < rules.size
      and backlogs[source].queued is some(queued)
      and (is_full_or_due(rules[source], queued, now)
        or (is_quiet and not may_grow(rules[source], queued, backlogs)))
  }

  // A source is never held once it's full or due, or for no reason.
  claim if result is none {
    every source, backlog in backlogs {
      if backlog.queued is some(queued) {
        not is_full_or_due(rules[source], queued, now)
          and (not is_quiet or may_grow(rules[source], queued, backlogs))
      }
    }
  }

  for source, backlog in backlogs {
    if backlog.queued is some(queued) and must_send(rules[source], queued, now) { return source }
  }

  if not is_quiet { return none }

  // The last stage goes first. Once a task's keys there are released, its rank improves, and it may
  // then be worth holding an earlier source for.
  var chosen: Size? = none
  for source, backlog in backlogs {
    queued = backlog.queued else continue
    if chosen is some(other) and rules[other].stage >= rules[source].stage { continue }
    if not is_held(rules[source], queued, backlogs) { chosen = source }
  }

  chosen
}

// The oldest key that a source has released, and hasn't yet sent.
pub data Ready { ticket: Ticket, due: MonotonicTime }

// Starting a request takes time, so when several are ready, their order matters. The most urgent
// goes first. But a source with no delay could always be the most urgent, so the request that has
// waited longest isn't passed over twice in a row.
pub data Turns { is_oldest_next: Bool = false }

// Returns the source that should send next, given each one's first key that's ready.
internal fn Turns.next(edit self, firsts: [Ready?]) -> Size? {
  claim (result is none) == firsts.all(first => first is none)

  // Either it's the most urgent or the next will be, and the same goes for the oldest.
  claim if result is some(source) {
    source < firsts.size and firsts[source] is some(chosen) and every first in firsts {
      if first is some(other) {
        (chosen.due <= other.due or (old @is_oldest_next and not @is_oldest_next))
          and (chosen.ticket <= other.ticket or (not old @is_oldest_next and @is_oldest_next))
      }
    }
  }

  var chosen: Size? = none
  for source, first in firsts {
    ready = first else continue
    if chosen is some(best) and firsts[best] is some(other) and not @prefers(ready, other) {
      continue
    }

    chosen = source
  }

  ready = try firsts[try chosen]
  @is_oldest_next = firsts.any(first => first is some(other) and other.ticket < ready.ticket)
  chosen
}

fn Turns.prefers(self, a: Ready, b: Ready) -> Bool {
  if @is_oldest_next {
    a.ticket < b.ticket or (a.ticket == b.ticket and a.due < b.due)
  } else {
    a.due < b.due or (a.due == b.due and a.ticket < b.ticket)
  }
}

fn must_send(rules: Rules, queued: Queued, now: MonotonicTime) -> Bool {
  queued.size >= rules.max_batch or queued.due <= now
}

// Whether a task that asked `feeder` counts as upstream of a source whose oldest key was queued by
// `oldest`. On a cycle, where the stages are equal, it has to have come first.
internal fn is_upstream(feeder: Rules, ticket: Ticket, source: Rules, oldest: Ticket) -> Bool {
  feeder.stage < source.stage or ticket < oldest
}

fn is_held(rules: Rules, queued: Queued, backlogs: [Backlog]) -> Bool {
  rank = Rank { stage: rules.stage, ticket: queued.ticket }
  rules.feeders.any(feeder => backlogs[feeder].first_asker is some(asker) and asker < rank)
}

spec fn is_full_or_due(rules: Rules, queued: Queued, now: MonotonicTime) -> Bool {
  not (queued.size < rules.max_batch and now < queued.due)
}

// Whether a task that has asked one of this source's feeders ranks before its queue.
spec fn may_grow(rules: Rules, queued: Queued, backlogs: [Backlog]) -> Bool {
  any feeder in rules.feeders {
    feeder < backlogs.size
      and backlogs[feeder].first_asker is some(asker)
      and ranks_before(asker, rules.stage, queued.ticket)
  }
}

spec fn ranks_before(asker: Rank, stage: Int, ticket: Int) -> Bool {
  asker.stage < stage or (asker.stage == stage and asker.ticket < ticket)
}

// There's no deadlock, whatever the feeders are. If every task is waiting, and each one ranks no
// earlier than some queue, as it does if it has a key there, then a request is sent.
internal proof fn never_deadlocks(
  rules: [Rules],
  backlogs: [Backlog],
  now: MonotonicTime,
  source: Size,
) {
  require backlogs.size == rules.size, source < rules.size, backlogs[source].queued is not none
  require every backlog in backlogs {
    if backlog.first_asker is some(asker) {
      any other in 0..rules.size {
        backlogs[other].queued is some(queued)
          and not ranks_before(asker, rules[other].stage, queued.ticket)
      }
    }
  }

  claim if choose(rules, backlogs, now, true) returns chosen { chosen is not none }

  // Nothing can hold the queue that ranks first.
  first = first_queue(rules, backlogs, rules.size)
  prove backlogs[first].queued is some(queued) and not may_grow(rules[first], queued, backlogs)
}

// The source whose queue ranks first among the first `count`, or -1 if none of them has keys.
spec fn first_queue(rules: [Rules], backlogs: [Backlog], count: Int) -> Int {
  require 0 <= count <= rules.size, backlogs.size == rules.size
  claim result == -1 or (0 <= result < count and backlogs[result].queued is not none)
  claim every other in 0..count {
    if backlogs[other].queued is not none {
      result >= 0 and not queue_ranks_before(rules, backlogs, other, result)
    }
  }

  if count == 0 { return -1 }
  (earlier, last) = (first_queue(rules, backlogs, count - 1), count - 1)
  if backlogs[last].queued is none { return earlier }
  if earlier == -1 or queue_ranks_before(rules, backlogs, last, earlier) { last } else { earlier }
}

spec fn queue_ranks_before(rules: [Rules], backlogs: [Backlog], a: Int, b: Int) -> Bool {
  require 0 <= a < rules.size, 0 <= b < rules.size, backlogs.size == rules.size

  backlogs[a].queued is some(first)
    and backlogs[b].queued is some(second)
    and ranks_before(
      Rank { stage: rules[a].stage, ticket: first.ticket },
      rules[b].stage,
      second.ticket,
    )
}
