// Decides which sources should release their keys, and in what order they then send them.
//
// A source is held for the waiting tasks that have asked one of its feeders, since they may add to
// its batch when they resume. But such a task may itself need a source that's held, so holding for
// all of them could deadlock. Places prevent that. Each source is placed after those that it waits
// for, and those in a ring share a place. A source is only held for tasks that need nothing at its
// own place or later. So however the places are given, some queue at the first of them can only be
// waiting for requests that have been sent, either for their replies or for their room.

import ./plan { Rules }
import ./rings { Blocked, WaitGraph }

// Numbers the waits in the order that they began.
pub type Ticket = Int

// The keys that a source is holding. The oldest was queued by `ticket`, and has to be sent by
// `due`.
pub data Queued { size: Size, ticket: Ticket, due: MonotonicTime }

// What's waiting on one source. Of the waiting tasks that have asked it for something, whether or
// not that has been sent or answered, it has the first that has a key held anywhere, and the first
// that's only waiting for replies. It has room if another request would keep to its limit. It's
// lapped if its cycle has kept going round while it held its oldest key.
pub data Backlog {
  queued: Queued? = none,
  first_blocked: Ticket? = none,
  first_unblocked: Ticket? = none,
  has_room: Bool = true,
  is_lapped: Bool = false,
}

// `search` means that it depends on which sources the blocked tasks need.
pub type Choice = release(Size) | hold | search

// Looks for a source that should release keys now. `is_quiet` says that every task is waiting for
// answers. Until then, a task that's running could add to any source.
internal fn choose(
  rules: [Rules],
  backlogs: [Backlog],
  now: MonotonicTime,
  is_quiet: Bool,
) -> Choice {
  require backlogs.size == rules.size

  // Only a source with keys is chosen, and one that's neither full nor due goes only when nothing
  // could add to it.
  claim if result is :release(source) {
    source < rules.size
      and backlogs[source].queued is some(queued)
      and (is_full_or_due(rules[source], queued, now)
        or (is_quiet and not has_task_upstream(rules, backlogs, source)))
  }

  claim if result is :search { is_quiet or backlogs.any(backlog => backlog.is_lapped) }

  // Only a key that's due goes without room.
  claim if result is :release(source) and backlogs.get(source)?.queued is some(queued) {
    backlogs[source].has_room or queued.due <= now
  }

  // A source is never held once it's due, or full with room, or for no reason.
  claim if result is not :release(_) {
    every source, backlog in backlogs {
      if backlog.queued is some(queued) {
        now < queued.due and (queued.size < rules[source].max_batch or not backlog.has_room)
      }
    }
  }

  claim if result is :hold and is_quiet {
    every source, backlog in backlogs {
      backlog.queued is none or not backlog.has_room or has_reply_upstream(rules, backlogs, source)
    }
  }

  claim if result is :hold {
    every source in 0..rules.size { not is_owed_turn(rules, backlogs, source) }
  }

  for source, backlog in backlogs {
    if backlog.queued is some(queued) and must_send(rules[source], queued, backlog.has_room, now) {
      return :release(source)
    }
  }

  if not is_quiet {
    for source in 0..rules.size {
      if is_passed_over(rules, backlogs, source) { return :search }
    }

    return :hold
  }

  for source, backlog in backlogs {
    if backlog.queued is some(queued)
        and backlog.has_room
        and not awaits_task(rules, backlogs, source, queued) {
      return :release(source)
    }
  }

  for source, backlog in backlogs {
    if backlog.queued is some(queued)
        and backlog.has_room
        and not awaits_reply(rules, backlogs, source, queued) {
      return :search
    }
  }

  :hold
}

// Returns sources that should release their keys, when every task is waiting for answers.
internal fn search(rules: [Rules], backlogs: [Backlog], blocked: [Blocked]) -> List<Size> {
  require backlogs.size == rules.size

  // No source leaves a task that's only waiting for replies. One leaves a task at an earlier place
  // only to take its turn on a cycle.
  claim last WaitGraph.places returned places
    and places.size == rules.size
    and every source in result {
      source < rules.size
        and backlogs[source].queued is not none
        and not has_reply_upstream(rules, backlogs, source)
        and (not may_grow(rules, backlogs, blocked, places, source)
          or has_work_on_cycle(rules, backlogs, blocked, source))
    }

  // Each has room for the one request that it's to release.
  claim every at, source in result {
    backlogs.get(source)?.has_room == true and not result[..at].has(source)
  }

  claim if is_stuck(backlogs, blocked) { not result.is_empty() }

  // A source that's full is only held for room, so it can't be in a ring.
  oldest = List.filled_by(rules.size, source => {
    queued = try backlogs[source].queued
    if queued.size < rules[source].max_batch { queued.ticket } else { none }
  })

  graph = WaitGraph.new(rules, oldest, blocked)
  places = graph.places()
  sources = choose_by_place(rules, backlogs, blocked, places)
  proof first_place_is_free(rules, backlogs, blocked, places)
  if sources.is_empty() and find_starved(rules, backlogs, blocked, graph) is some(source) {
    return [source]
  }

  sources
}

// Returns sources that should release their keys although tasks are running, since those might keep
// a cycle busy for good. A task that needs a held source with room is stuck behind them too.
internal fn find_passed_over(
  rules: [Rules],
  backlogs: [Backlog],
  blocked: [Blocked],
) -> List<Size> {
  require backlogs.size == rules.size

  // A source goes just when it's owed a turn, and no task upstream is only waiting for room.
  claim every source in result { source < rules.size }
  claim every source in 0..rules.size {
    result.has(source)
      == (is_owed_turn(rules, backlogs, source)
        and not has_paced_task_upstream(rules, backlogs, blocked, source))
  }

  claim every at, source in result { not result[..at].has(source) }

  paced = first_paced_askers(backlogs, blocked)
  var sources = List<Size>()
  for source, backlog in backlogs {
    queued = backlog.queued else continue
    if is_passed_over(rules, backlogs, source) and not rules[source].feeders.any(feeder => {
      paced[feeder] is some(ticket)
        and is_upstream(rules[feeder], ticket, rules[source], queued.ticket)
    }) {
      sources.push(source)
    }
  }

  sources
}

// Whether a source on a cycle is lapped, and isn't waiting for room or for replies.
fn is_passed_over(rules: [Rules], backlogs: [Backlog], source: Size) -> Bool {
  backlog = backlogs[source]
  backlog.is_lapped
    and backlog.has_room
    and backlog.queued is some(queued)
    and rules[source].feeders.has(source)
    and not awaits_reply(rules, backlogs, source, queued)
}

// For each source, the first task that has asked it and only needs sources that have no room.
fn first_paced_askers(backlogs: [Backlog], blocked: [Blocked]) -> List<Ticket?> {
  claim result.size == backlogs.size
  claim every wait in blocked {
    if needs_only_room(backlogs, wait) {
      every source in wait.asked {
        source < result.size and result[source] is some(ticket) and ticket <= wait.ticket
      }
    }
  }

  claim every source, first in result {
    if first is some(ticket) {
      any wait in blocked {
        wait.ticket == ticket and wait.asked.has(source) and needs_only_room(backlogs, wait)
      }
    }
  }

  var firsts = List<Ticket?>.filled(backlogs.size, none)
  for wait in blocked {
    if wait.needs.any(source => backlogs[source].has_room) { continue }
    for source in wait.asked {
      firsts[source] = min(firsts[source] else wait.ticket, wait.ticket)
    }
  }

  firsts
}

// Returns the oldest source at each place that has one which isn't held.
fn choose_by_place(
  rules: [Rules],
  backlogs: [Backlog],
  blocked: [Blocked],
  places: [Size],
) -> List<Size> {
  require backlogs.size == rules.size, places.size == rules.size

  // A source goes only when nothing at an earlier place could add to it, and then some source does.
  claim every source in result {
    source < rules.size
      and backlogs[source].queued is not none
      and not may_grow(rules, backlogs, blocked, places, source)
  }

  claim every at, source in result {
    backlogs.get(source)?.has_room == true and not result[..at].has(source)
  }

  claim if result.is_empty() {
    every source, backlog in backlogs {
      backlog.queued is none
        or not backlog.has_room
        or may_grow(rules, backlogs, blocked, places, source)
    }
  }

  askers = first_askers(blocked, places)
  var chosen = Map<Size, Size>()
  for source, backlog in backlogs {
    queued = backlog.queued else continue
    if chosen.get(places[source]) is some(other)
        and backlogs[other].queued is some(older)
        and older.ticket <= queued.ticket {
      continue
    }

    if backlog.has_room
        and not awaits_reply(rules, backlogs, source, queued)
        and not awaits_ring_upstream(rules, backlogs, places, source)
        and not awaits_earlier_place(rules, askers, places[source], source, queued) {
      chosen[places[source]] = source
    }
  }

  chosen.values()
}

// A task's place is the last that it needs. For each source, this returns the first task at each
// place that has asked it.
fn first_askers(blocked: [Blocked], places: [Size]) -> List<Map<Size, Ticket>> {
  claim result.size == places.size
  claim every wait in blocked {
    every source in wait.asked {
      source < result.size
        and result[source].get(place_of(wait.needs, places)) is some(ticket)
        and ticket <= wait.ticket
    }
  }

  claim every source, firsts in result {
    every place, ticket in firsts {
      any wait in blocked {
        wait.ticket == ticket and wait.asked.has(source) and place_of(wait.needs, places) == place
      }
    }
  }

  var askers = List.filled(places.size, Map<Size, Ticket>())
  for wait in blocked {
    place = last_place(wait.needs, places)
    for source in wait.asked {
      askers[source][place] = min(askers[source].get(place) else wait.ticket, wait.ticket)
    }
  }

  askers
}

fn last_place(needs: [Size], places: [Size]) -> Size {
  claim result == place_of(needs, places)

  var last: Size = 0
  for source in needs { last = max(last, places[source]) }

  last
}

// A later task on a cycle holds the sources downstream. If the cycle's oldest queue waited for
// tasks that need those, a source that's always busy would starve it. This returns such a queue.
fn find_starved(
  rules: [Rules],
  backlogs: [Backlog],
  blocked: [Blocked],
  graph: WaitGraph,
) -> Size? {
  require backlogs.size == rules.size
  claim if result is some(source) {
    source < rules.size
      and backlogs[source].queued is not none
      and not has_reply_upstream(rules, backlogs, source)
      and backlogs[source].has_room
      and has_work_on_cycle(rules, backlogs, blocked, source)
  }

  sources = List.filled_by(rules.size, source => Size(source))
  only_lack_room = sources.map(source => only_lacks_room(rules, backlogs, graph, source))
  busy = busy_sources(backlogs, blocked, only_lack_room)
  var checked = Set<Size>()  // the stages whose oldest queue isn't starved
  for source in sources.sorted_by(each => backlogs[each].queued?.ticket else -1) {
    queued = backlogs[source].queued else continue
    stage = rules[source].stage
    if checked.has(stage)
        or not backlogs[source].has_room
        or awaits_reply(rules, backlogs, source, queued)
        or not is_cycle_busy(rules, busy, source) {
      continue
    }

    checked.add(stage)

    var obstacles: List<Size> = [source]
    for other, each in rules {
      if each.stage > stage and not only_lack_room[other] and each.feeders.has(source) {
        obstacles.push(other)
      }
    }

    if graph.only_waits_for(source, obstacles) { return source }
  }

  none
}

// Whether a source has keys, and holds them for nothing but room.
fn only_lacks_room(rules: [Rules], backlogs: [Backlog], graph: WaitGraph, source: Size) -> Bool {
  claim if result { backlogs.get(source)?.has_room == false }

  queued = backlogs[source].queued else return false
  not backlogs[source].has_room
    and (queued.size >= rules[source].max_batch
      or not (awaits_reply(rules, backlogs, source, queued) or graph.waits_for_any(source)))
}

// For each source, whether a task that has asked it is only waiting for replies or for room.
fn busy_sources(backlogs: [Backlog], blocked: [Blocked], only_lack_room: [Bool]) -> List<Bool> {
  claim result.size == backlogs.size and every source, is_busy in result {
    if is_busy and backlogs[source].first_unblocked is none {
      any wait in blocked {
        wait.asked.has(source) and every need in wait.needs { only_lack_room.get(need) == true }
      }
    }
  }

  var busy = backlogs.map(backlog => backlog.first_unblocked is not none)
  for wait in blocked {
    if not wait.needs.all(source => only_lack_room[source]) { continue }
    for source in wait.asked { busy[source] = true }
  }

  busy
}

// Whether another source on this one's cycle is busy.
fn is_cycle_busy(rules: [Rules], busy: [Bool], source: Size) -> Bool {
  rules[source].feeders.any(feeder => {
    feeder != source and rules[feeder].stage == rules[source].stage and busy[feeder]
  })
}

// The oldest key that a source has released, and hasn't yet sent.
pub data Ready { ticket: Ticket, due: MonotonicTime }

// Starting a request takes time, so when several are ready, their order matters. The most urgent
// goes first. But a source with no delay could always be the most urgent, so the request that has
// waited longest isn't passed over twice in a row.
pub data Turns { is_oldest_next: Bool = false }

// Returns the source that should send next, given each one's first key that's ready.
internal fn Turns.next(edit self, firsts: [Ready?]) -> Size? {
  claim (result is none) == firsts.all(first => first is none)

  // Either it's the most urgent or the next will be, and the same goes for the oldest.
  claim if result is some(source) {
    source < firsts.size and firsts[source] is some(chosen) and every first in firsts {
      if first is some(other) {
        (chosen.due <= other.due or (old @is_oldest_next and not @is_oldest_next))
          and (chosen.ticket <= other.ticket or (not old @is_oldest_next and @is_oldest_next))
      }
    }
  }

  var chosen: Size? = none
  for source, first in firsts {
    ready = first else continue
    if chosen is some(best) and firsts[best] is some(other) and not @prefers(ready, other) {
      continue
    }

    chosen = source
  }

  ready = try firsts[try chosen]
  @is_oldest_next = firsts.any(first => first is some(other) and other.ticket < ready.ticket)
  chosen
}

fn Turns.prefers(self, a: Ready, b: Ready) -> Bool {
  if @is_oldest_next {
    a.ticket < b.ticket or (a.ticket == b.ticket and a.due < b.due)
  } else {
    a.due < b.due or (a.due == b.due and a.ticket < b.ticket)
  }
}

// The maximum delay outranks pacing, so a key that's due doesn't wait for room.
fn must_send(rules: Rules, queued: Queued, has_room: Bool, now: MonotonicTime) -> Bool {
  (has_room and queued.size >= rules.max_batch) or queued.due <= now
}

// Whether a task that asked `feeder` counts as upstream of a source whose oldest key was queued by
// `oldest`. On a cycle, where the stages are equal, it has to have come first.
internal fn is_upstream(feeder: Rules, ticket: Ticket, source: Rules, oldest: Ticket) -> Bool {
  feeder.stage < source.stage or ticket < oldest
}

fn awaits_task(rules: [Rules], backlogs: [Backlog], source: Size, queued: Queued) -> Bool {
  rules[source].feeders.any(feeder => {
    [backlogs[feeder].first_blocked, backlogs[feeder].first_unblocked].any(first => {
      first is some(ticket) and is_upstream(rules[feeder], ticket, rules[source], queued.ticket)
    })
  })
}

fn awaits_reply(rules: [Rules], backlogs: [Backlog], source: Size, queued: Queued) -> Bool {
  rules[source].feeders.any(feeder => {
    backlogs[feeder].first_unblocked is some(ticket)
      and is_upstream(rules[feeder], ticket, rules[source], queued.ticket)
  })
}

fn awaits_earlier_place(
  rules: [Rules],
  askers: [Map<Size, Ticket>],
  place: Size,
  source: Size,
  queued: Queued,
) -> Bool {
  rules[source].feeders.any(feeder => askers[feeder].any((asker_place, ticket) => {
    asker_place < place and is_upstream(rules[feeder], ticket, rules[source], queued.ticket)
  }))
}

fn awaits_ring_upstream(rules: [Rules], backlogs: [Backlog], places: [Size], source: Size) -> Bool {
  rules[source].feeders.any(feeder => {
    backlogs[feeder].queued is not none
      and places[feeder] == places[source]
      and rules[feeder].stage < rules[source].stage
  })
}

spec fn is_full_or_due(rules: Rules, queued: Queued, now: MonotonicTime) -> Bool {
  not (queued.size < rules.max_batch and now < queued.due)
}

spec fn has_task_upstream(rules: [Rules], backlogs: [Backlog], source: Int) -> Bool {
  require 0 <= source < rules.size, backlogs.size == rules.size

  any feeder in rules[source].feeders {
    feeder < rules.size
      and (may_add(rules, backlogs, backlogs[feeder].first_blocked, feeder, source)
        or may_add(rules, backlogs, backlogs[feeder].first_unblocked, feeder, source))
  }
}

// Whether a task upstream is only waiting for replies.
spec fn has_reply_upstream(rules: [Rules], backlogs: [Backlog], source: Int) -> Bool {
  require 0 <= source < rules.size, backlogs.size == rules.size

  any feeder in rules[source].feeders {
    feeder < rules.size
      and may_add(rules, backlogs, backlogs[feeder].first_unblocked, feeder, source)
  }
}

// Whether a source on a cycle has been lapped and has room, and no task upstream is only waiting
// for replies.
spec fn is_owed_turn(rules: [Rules], backlogs: [Backlog], source: Int) -> Bool {
  require 0 <= source < rules.size, backlogs.size == rules.size

  rules[source].feeders.has(source)
    and backlogs[source].queued is not none
    and backlogs[source].is_lapped
    and backlogs[source].has_room
    and not has_reply_upstream(rules, backlogs, source)
}

// Whether a task upstream is only waiting for room.
spec fn has_paced_task_upstream(
  rules: [Rules],
  backlogs: [Backlog],
  blocked: [Blocked],
  source: Int,
) -> Bool {
  require 0 <= source < rules.size, backlogs.size == rules.size

  any feeder in rules[source].feeders {
    feeder < rules.size and any wait in blocked {
      wait.asked.has(feeder)
        and may_add(rules, backlogs, wait.ticket, feeder, source)
        and needs_only_room(backlogs, wait)
    }
  }
}

spec fn needs_only_room(backlogs: [Backlog], wait: Blocked) -> Bool {
  every need in wait.needs { need < backlogs.size and not backlogs[need].has_room }
}

// Whether a task that has asked another source on this one's cycle is only waiting for replies, or
// for sources that have no room.
spec fn has_work_on_cycle(
  rules: [Rules],
  backlogs: [Backlog],
  blocked: [Blocked],
  source: Int,
) -> Bool {
  require 0 <= source < rules.size, backlogs.size == rules.size

  any feeder in rules[source].feeders {
    feeder < rules.size
      and feeder != source
      and rules[feeder].stage == rules[source].stage
      and (backlogs[feeder].first_unblocked is not none
        or any wait in blocked { wait.asked.has(feeder) and needs_only_room(backlogs, wait) })
  }
}

// Whether a task has asked a feeder that's off the source's cycle, or came before its oldest key.
spec fn may_add(
  rules: [Rules],
  backlogs: [Backlog],
  asker: Ticket?,
  feeder: Int,
  source: Int,
) -> Bool {
  require 0 <= feeder < rules.size, 0 <= source < rules.size, backlogs.size == rules.size

  asker is some(ticket)
    and backlogs[source].queued is some(queued)
    and (rules[feeder].stage < rules[source].stage or ticket < queued.ticket)
}

// Whether a source has a task upstream that's only waiting for replies or for earlier places, or a
// source upstream at its own place.
spec fn may_grow(
  rules: [Rules],
  backlogs: [Backlog],
  blocked: [Blocked],
  places: [Size],
  source: Int,
) -> Bool {
  require 0 <= source < rules.size, backlogs.size == rules.size, places.size == rules.size

  has_reply_upstream(rules, backlogs, source)
    or (any feeder in rules[source].feeders {
      feeder < rules.size and any wait in blocked {
        wait.asked.has(feeder)
          and may_add(rules, backlogs, wait.ticket, feeder, source)
          and place_of(wait.needs, places) < places[source]
      }
    })
    or (any feeder in rules[source].feeders {
      feeder < rules.size
        and backlogs[feeder].queued is not none
        and goes_before(rules, places, feeder, source)
        and places[feeder] == places[source]
    })
}

// The last place of any of these sources.
spec fn place_of(needs: [Size], places: [Size]) -> Size {
  claim every source in needs { source >= places.size or places[source] <= result }

  last = needs.last() else return 0
  max(place_of(needs[..needs.size - 1], places), places.get(last) else 0)
}

// Whether there are keys to send, and until some are, no task will resume and no request will make
// room for them.
spec fn is_stuck(backlogs: [Backlog], blocked: [Blocked]) -> Bool {
  (any backlog in backlogs { backlog.queued is not none })
    and (every backlog in backlogs { backlog.first_unblocked is none })
    and (every backlog in backlogs { backlog.queued is none or backlog.has_room })
    and every wait in blocked {
      any source in wait.needs {
        source < backlogs.size and backlogs[source].queued is not none
      }
    }
}

// There's no deadlock, whatever the feeders are. If every task is waiting, and each one has a key
// in some queue, and no queue is waiting for room, then a source is released, either at once or by
// the search.
internal proof fn never_deadlocks(
  rules: [Rules],
  backlogs: [Backlog],
  blocked: [Blocked],
  now: MonotonicTime,
) {
  require backlogs.size == rules.size, is_stuck(backlogs, blocked)
  claim if choose(rules, backlogs, now, true) returns choice { choice is not :hold }
  claim if search(rules, backlogs, blocked) returns sources { not sources.is_empty() }
}

// Nothing can hold the queue that's furthest upstream at the first place.
proof fn first_place_is_free(
  rules: [Rules],
  backlogs: [Backlog],
  blocked: [Blocked],
  places: [Size],
) {
  require backlogs.size == rules.size, places.size == rules.size
  claim if is_stuck(backlogs, blocked) {
    first = first_queue(rules, backlogs, places, rules.size)
    first >= 0 and not may_grow(rules, backlogs, blocked, places, first)
  }
}

// The source whose queue goes first among the first `count`, or -1 if none of them has keys.
spec fn first_queue(rules: [Rules], backlogs: [Backlog], places: [Size], count: Int) -> Int {
  require 0 <= count <= rules.size, backlogs.size == rules.size, places.size == rules.size
  claim result == -1 or (0 <= result < count and backlogs[result].queued is not none)
  claim every other in 0..count {
    if backlogs[other].queued is not none {
      result >= 0 and not goes_before(rules, places, other, result)
    }
  }

  if count == 0 { return -1 }
  (earlier, last) = (first_queue(rules, backlogs, places, count - 1), count - 1)
  if backlogs[last].queued is none { return earlier }
  if earlier == -1 or goes_before(rules, places, last, earlier) { last } else { earlier }
}

spec fn goes_before(rules: [Rules], places: [Size], a: Int, b: Int) -> Bool {
  require 0 <= a < rules.size, 0 <= b < rules.size, places.size == rules.size

  places[a] < places[b] or (places[a] == places[b] and rules[a].stage < rules[b].stage)
}
