// Decides which sources should release their keys.

import ./backlog { Backlog, Queued, Ticket, awaits_reply, has_reply_upstream, is_upstream, may_add }
import ./places { choose_by_place, first_place_is_free, is_stuck, may_grow }
import ./plan { Rules }
import ./rings { Blocked, WaitGraph }

// `search` means that it depends on which sources the blocked tasks need.
pub type Choice = release(Size) | hold | search

// Looks for a source that should release keys now. `is_quiet` says that every task is waiting for
// answers. Until then, a task that's running could add to any source.
internal fn choose(
  rules: [Rules],
  backlogs: [Backlog],
  now: MonotonicTime,
  is_quiet: Bool,
) -> Choice {
  require backlogs.size == rules.size

  // Only a source with keys is chosen, and one that's neither full nor due goes only when nothing
  // could add to it.
  claim if result is :release(source) {
    source < rules.size
      and backlogs[source].queued is some(queued)
      and (is_full_or_due(rules[source], queued, now)
        or (is_quiet and not has_task_upstream(rules, backlogs, source)))
  }

  claim if result is :search { is_quiet or backlogs.any(backlog => backlog.is_lapped) }

  // Only a key that's due goes without room.
  claim if result is :release(source) and backlogs.get(source)?.queued is some(queued) {
    backlogs[source].has_room or queued.due <= now
  }

  // A source is never held once it's due, or full with room, or for no reason.
  claim if result is not :release(_) {
    every source, backlog in backlogs {
      if backlog.queued is some(queued) {
        now < queued.due and (queued.size < rules[source].max_batch or not backlog.has_room)
      }
    }
  }

  claim if result is :hold and is_quiet {
    every source, backlog in backlogs {
      backlog.queued is none or not backlog.has_room or has_reply_upstream(rules, backlogs, source)
    }
  }

  claim if result is :hold {
    every source in 0..rules.size { not is_owed_turn(rules, backlogs, source) }
  }

  for source, backlog in backlogs {
    if backlog.queued is some(queued) and must_send(rules[source], queued, backlog.has_room, now) {
      return :release(source)
    }
  }

  if not is_quiet {
    for source in 0..rules.size {
      if is_passed_over(rules, backlogs, source) { return :search }
    }

    return :hold
  }

  for source, backlog in backlogs {
    if backlog.queued is some(queued)
        and backlog.has_room
        and not awaits_task(rules, backlogs, source, queued) {
      return :release(source)
    }
  }

  for source, backlog in backlogs {
    if backlog.queued is some(queued)
        and backlog.has_room
        and not awaits_reply(rules, backlogs, source, queued) {
      return :search
    }
  }

  :hold
}

// Returns sources that should release their keys, when every task is waiting for answers.
internal fn search(rules: [Rules], backlogs: [Backlog], blocked: [Blocked]) -> List<Size> {
  require backlogs.size == rules.size

  // No source leaves a task that's only waiting for replies. One leaves a task at an earlier place
  // only to take its turn on a cycle.
  claim last WaitGraph.places returned places
    and places.size == rules.size
    and every source in result {
      source < rules.size
        and backlogs[source].queued is not none
        and not has_reply_upstream(rules, backlogs, source)
        and (not may_grow(rules, backlogs, blocked, places, source)
          or has_work_on_cycle(rules, backlogs, blocked, source))
    }

  // Each has room for the one request that it's to release.
  claim every at, source in result {
    backlogs.get(source)?.has_room == true and not result[..at].has(source)
  }

  claim if is_stuck(backlogs, blocked) { not result.is_empty() }

  // A source that's full is only held for room, so it can't be in a ring.
  oldest = List.filled_by(rules.size, source => {
    queued = try backlogs[source].queued
    if queued.size < rules[source].max_batch { queued.ticket } else { none }
  })

  graph = WaitGraph.new(rules, oldest, blocked)
  places = graph.places()
  sources = choose_by_place(rules, backlogs, blocked, places)
  proof first_place_is_free(rules, backlogs, blocked, places)
  if sources.is_empty() and find_starved(rules, backlogs, blocked, graph) is some(source) {
    return [source]
  }

  sources
}

// Returns sources that should release their keys although tasks are running, since those might keep
// a cycle busy for good. A task that needs a held source with room is stuck behind them too.
internal fn find_passed_over(
  rules: [Rules],
  backlogs: [Backlog],
  blocked: [Blocked],
) -> List<Size> {
  require backlogs.size == rules.size

  // A source goes just when it's owed a turn, and no task upstream is only waiting for room.
  claim every source in result { source < rules.size }
  claim every source in 0..rules.size {
    result.has(source)
      == (is_owed_turn(rules, backlogs, source)
        and not has_paced_task_upstream(rules, backlogs, blocked, source))
  }

  claim every at, source in result { not result[..at].has(source) }

  paced = first_paced_askers(backlogs, blocked)
  var sources = List<Size>()
  for source, backlog in backlogs {
    queued = backlog.queued else continue
    if is_passed_over(rules, backlogs, source) and not rules[source].feeders.any(feeder => {
      paced[feeder] is some(ticket)
        and is_upstream(rules[feeder], ticket, rules[source], queued.ticket)
    }) {
      sources.push(source)
    }
  }

  sources
}

// Whether a source on a cycle is lapped, and isn't waiting for room or for replies.
fn is_passed_over(rules: [Rules], backlogs: [Backlog], source: Size) -> Bool {
  backlog = backlogs[source]
  backlog.is_lapped
    and backlog.has_room
    and backlog.queued is some(queued)
    and rules[source].feeders.has(source)
    and not awaits_reply(rules, backlogs, source, queued)
}

// For each source, the first task that has asked it and only needs sources that have no room.
fn first_paced_askers(backlogs: [Backlog], blocked: [Blocked]) -> List<Ticket?> {
  claim result.size == backlogs.size
  claim every wait in blocked {
    if needs_only_room(backlogs, wait) {
      every source in wait.asked {
        source < result.size and result[source] is some(ticket) and ticket <= wait.ticket
      }
    }
  }

  claim every source, first in result {
    if first is some(ticket) {
      any wait in blocked {
        wait.ticket == ticket and wait.asked.has(source) and needs_only_room(backlogs, wait)
      }
    }
  }

  var firsts = List<Ticket?>.filled(backlogs.size, none)
  for wait in blocked {
    if wait.needs.any(source => backlogs[source].has_room) { continue }
    for source in wait.asked {
      firsts[source] = min(firsts[source] else wait.ticket, wait.ticket)
    }
  }

  firsts
}

// A later task on a cycle holds the sources downstream. If the cycle's oldest queue waited for
// tasks that need those, a source that's always busy would starve it. This returns such a queue.
fn find_starved(
  rules: [Rules],
  backlogs: [Backlog],
  blocked: [Blocked],
  graph: WaitGraph,
) -> Size? {
  require backlogs.size == rules.size
  claim if result is some(source) {
    source < rules.size
      and backlogs[source].queued is not none
      and not has_reply_upstream(rules, backlogs, source)
      and backlogs[source].has_room
      and has_work_on_cycle(rules, backlogs, blocked, source)
  }

  sources = List.filled_by(rules.size, source => Size(source))
  only_lack_room = sources.map(source => only_lacks_room(rules, backlogs, graph, source))
  busy = busy_sources(backlogs, blocked, only_lack_room)
  var checked = Set<Size>()  // the stages whose oldest queue isn't starved
  for source in sources.sorted_by(each => backlogs[each].queued?.ticket else -1) {
    queued = backlogs[source].queued else continue
    stage = rules[source].stage
    if checked.has(stage)
        or not backlogs[source].has_room
        or awaits_reply(rules, backlogs, source, queued)
        or not is_cycle_busy(rules, busy, source) {
      continue
    }

    checked.add(stage)

    var obstacles: List<Size> = [source]
    for other, each in rules {
      if each.stage > stage and not only_lack_room[other] and each.feeders.has(source) {
        obstacles.push(other)
      }
    }

    if graph.only_waits_for(source, obstacles) { return source }
  }

  none
}

// Whether a source has keys, and holds them for nothing but room.
fn only_lacks_room(rules: [Rules], backlogs: [Backlog], graph: WaitGraph, source: Size) -> Bool {
  claim if result { backlogs.get(source)?.has_room == false }

  queued = backlogs[source].queued else return false
  not backlogs[source].has_room
    and (queued.size >= rules[source].max_batch
      or not (awaits_reply(rules, backlogs, source, queued) or graph.waits_for_any(source)))
}

// For each source, whether a task that has asked it is only waiting for replies or for room.
fn busy_sources(backlogs: [Backlog], blocked: [Blocked], only_lack_room: [Bool]) -> List<Bool> {
  claim result.size == backlogs.size and every source, is_busy in result {
    if is_busy and backlogs[source].first_unblocked is none {
      any wait in blocked {
        wait.asked.has(source) and every need in wait.needs { only_lack_room.get(need) == true }
      }
    }
  }

  var busy = backlogs.map(backlog => backlog.first_unblocked is not none)
  for wait in blocked {
    if not wait.needs.all(source => only_lack_room[source]) { continue }
    for source in wait.asked { busy[source] = true }
  }

  busy
}

// Whether another source on this one's cycle is busy.
fn is_cycle_busy(rules: [Rules], busy: [Bool], source: Size) -> Bool {
  rules[source].feeders.any(feeder => {
    feeder != source and rules[feeder].stage == rules[source].stage and busy[feeder]
  })
}

// The maximum delay outranks pacing, so a key that's due doesn't wait for room.
fn must_send(rules: Rules, queued: Queued, has_room: Bool, now: MonotonicTime) -> Bool {
  (has_room and queued.size >= rules.max_batch) or queued.due <= now
}

fn awaits_task(rules: [Rules], backlogs: [Backlog], source: Size, queued: Queued) -> Bool {
  rules[source].feeders.any(feeder => {
    [backlogs[feeder].first_blocked, backlogs[feeder].first_unblocked].any(first => {
      first is some(ticket) and is_upstream(rules[feeder], ticket, rules[source], queued.ticket)
    })
  })
}

spec fn is_full_or_due(rules: Rules, queued: Queued, now: MonotonicTime) -> Bool {
  not (queued.size < rules.max_batch and now < queued.due)
}

spec fn has_task_upstream(rules: [Rules], backlogs: [Backlog], source: Int) -> Bool {
  require 0 <= source < rules.size, backlogs.size == rules.size

  any feeder in rules[source].feeders {
    feeder < rules.size
      and (may_add(rules, backlogs, backlogs[feeder].first_blocked, feeder, source)
        or may_add(rules, backlogs, backlogs[feeder].first_unblocked, feeder, source))
  }
}

// Whether a source on a cycle has been lapped and has room, and no task upstream is only waiting
// for replies.
spec fn is_owed_turn(rules: [Rules], backlogs: [Backlog], source: Int) -> Bool {
  require 0 <= source < rules.size, backlogs.size == rules.size

  rules[source].feeders.has(source)
    and backlogs[source].queued is not none
    and backlogs[source].is_lapped
    and backlogs[source].has_room
    and not has_reply_upstream(rules, backlogs, source)
}

// Whether a task upstream is only waiting for room.
spec fn has_paced_task_upstream(
  rules: [Rules],
  backlogs: [Backlog],
  blocked: [Blocked],
  source: Int,
) -> Bool {
  require 0 <= source < rules.size, backlogs.size == rules.size

  any feeder in rules[source].feeders {
    feeder < rules.size and any wait in blocked {
      wait.asked.has(feeder)
        and may_add(rules, backlogs, wait.ticket, feeder, source)
        and needs_only_room(backlogs, wait)
    }
  }
}

spec fn needs_only_room(backlogs: [Backlog], wait: Blocked) -> Bool {
  every need in wait.needs { need < backlogs.size and not backlogs[need].has_room }
}

// Whether a task that has asked another source on this one's cycle is only waiting for replies, or
// for sources that have no room.
spec fn has_work_on_cycle(
  rules: [Rules],
  backlogs: [Backlog],
  blocked: [Blocked],
  source: Int,
) -> Bool {
  require 0 <= source < rules.size, backlogs.size == rules.size

  any feeder in rules[source].feeders {
    feeder < rules.size
      and feeder != source
      and rules[feeder].stage == rules[source].stage
      and (backlogs[feeder].first_unblocked is not none
        or any wait in blocked { wait.asked.has(feeder) and needs_only_room(backlogs, wait) })
  }
}

// There's no deadlock, whatever the feeders are. If every task is waiting, and each one has a key
// in some queue, and no queue is waiting for room, then a source is released, either at once or by
// the search.
internal proof fn never_deadlocks(
  rules: [Rules],
  backlogs: [Backlog],
  blocked: [Blocked],
  now: MonotonicTime,
) {
  require backlogs.size == rules.size, is_stuck(backlogs, blocked)
  claim if choose(rules, backlogs, now, true) returns choice { choice is not :hold }
  claim if search(rules, backlogs, blocked) returns sources { not sources.is_empty() }
}
