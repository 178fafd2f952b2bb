// Finds the sources that a busy cycle would starve, so that they can be released.
//
// A source on a cycle only waits for the tasks that came before its oldest key, so the cycle's
// sources take turns. But later tasks can still hold it for good, in two ways. Each has its own
// search, and only one applies at a time, since it depends on whether any task is running.
//
// - Running tasks hold every source, and those that keep a cycle busy might never all be waiting.
//   There's no telling what they'll do, so `starved_while_running` goes by what has happened: the
//   cycle has lapped the source (laps.stet).
// - When every task is waiting, a later task on the cycle holds the sources downstream, and the
//   source may be waiting for an earlier task that needs one of those. The waits show that, so
//   `starved_while_quiet` doesn't have to count laps.
//
// Either way, the source still waits for a task upstream that's only waiting for replies.

import ./backlog { Backlog, Ticket, awaits_reply, has_reply_upstream, is_upstream, may_add }
import ./plan { Rules }
import ./rings { Blocked, WaitGraph }

// Returns the lapped sources that are only held by running tasks. A task upstream that needs a held
// source with room is stuck behind those too, so it isn't waited for.
internal fn starved_while_running(
  rules: [Rules],
  backlogs: [Backlog],
  blocked: [Blocked],
) -> List<Size> {
  require backlogs.size == rules.size

  // A source goes just when it's lapped and free, and no task upstream is only waiting for room.
  claim every source in result { source < rules.size }
  claim every source in 0..rules.size {
    result.has(source)
      == (is_lapped_and_free(rules, backlogs, source)
        and not has_room_waiter_upstream(rules, backlogs, blocked, source))
  }

  claim every at, source in result { not result[..at].has(source) }

  room_waiters = first_room_waiters(backlogs, blocked)
  var sources = List<Size>()
  for source, backlog in backlogs {
    queued = backlog.queued else continue
    if may_be_starved(rules, backlogs, source) and not rules[source].feeders.any(feeder => {
      room_waiters[feeder] is some(ticket)
        and is_upstream(rules[feeder], ticket, rules[source], queued.ticket)
    }) {
      sources.push(source)
    }
  }

  sources
}

// Whether a source on a cycle is lapped, and isn't waiting for room or for replies.
internal fn may_be_starved(rules: [Rules], backlogs: [Backlog], source: Size) -> Bool {
  backlog = backlogs[source]
  backlog.is_lapped
    and backlog.has_room
    and backlog.queued is some(queued)
    and rules[source].feeders.has(source)
    and not awaits_reply(rules, backlogs, source, queued)
}

// For each source, the first task that has asked it and is only waiting for room, since none of the
// sources that it needs has any.
fn first_room_waiters(backlogs: [Backlog], blocked: [Blocked]) -> List<Ticket?> {
  claim result.size == backlogs.size
  claim every wait in blocked {
    if needs_only_room(backlogs, wait) {
      every source in wait.asked {
        source < result.size and result[source] is some(ticket) and ticket <= wait.ticket
      }
    }
  }

  claim every source, first in result {
    if first is some(ticket) {
      any wait in blocked {
        wait.ticket == ticket and wait.asked.has(source) and needs_only_room(backlogs, wait)
      }
    }
  }

  var firsts = List<Ticket?>.filled(backlogs.size, none)
  for wait in blocked {
    if wait.needs.any(source => backlogs[source].has_room) { continue }
    for source in wait.asked {
      firsts[source] = min(firsts[source] else wait.ticket, wait.ticket)
    }
  }

  firsts
}

// Returns the source with a busy cycle's oldest queue, if each task that it waits for is stuck
// behind the source itself or the sources downstream.
internal fn starved_while_quiet(
  rules: [Rules],
  backlogs: [Backlog],
  blocked: [Blocked],
  graph: WaitGraph,
) -> Size? {
  require backlogs.size == rules.size
  claim if result is some(source) {
    source < rules.size
      and backlogs[source].queued is not none
      and not has_reply_upstream(rules, backlogs, source)
      and backlogs[source].has_room
      and has_work_on_cycle(rules, backlogs, blocked, source)
  }

  sources = List.filled_by(rules.size, source => Size(source))
  only_lack_room = sources.map(source => only_lacks_room(rules, backlogs, graph, source))
  busy = busy_sources(backlogs, blocked, only_lack_room)
  var checked = Set<Size>()  // the stages whose oldest queue isn't starved
  for source in sources.sorted_by(each => backlogs[each].queued?.ticket else -1) {
    queued = backlogs[source].queued else continue
    stage = rules[source].stage
    if checked.has(stage)
        or not backlogs[source].has_room
        or awaits_reply(rules, backlogs, source, queued)
        or not is_cycle_busy(rules, busy, source) {
      continue
    }

    checked.add(stage)

    var obstacles: List<Size> = [source]
    for other, each in rules {
      if each.stage > stage and not only_lack_room[other] and each.feeders.has(source) {
        obstacles.push(other)
      }
    }

    if graph.only_waits_for(source, obstacles) { return source }
  }

  none
}

// Whether a source has keys, and holds them for nothing but room.
fn only_lacks_room(rules: [Rules], backlogs: [Backlog], graph: WaitGraph, source: Size) -> Bool {
  claim if result { backlogs.get(source)?.has_room == false }

  queued = backlogs[source].queued else return false
  not backlogs[source].has_room
    and (queued.size >= rules[source].max_batch
      or not (awaits_reply(rules, backlogs, source, queued) or graph.waits_for_any(source)))
}

// For each source, whether a task that has asked it is only waiting for replies or for room.
fn busy_sources(backlogs: [Backlog], blocked: [Blocked], only_lack_room: [Bool]) -> List<Bool> {
  claim result.size == backlogs.size and every source, is_busy in result {
    if is_busy and backlogs[source].first_unblocked is none {
      any wait in blocked {
        wait.asked.has(source) and every need in wait.needs { only_lack_room.get(need) == true }
      }
    }
  }

  var busy = backlogs.map(backlog => backlog.first_unblocked is not none)
  for wait in blocked {
    if not wait.needs.all(source => only_lack_room[source]) { continue }
    for source in wait.asked { busy[source] = true }
  }

  busy
}

// Whether another source on this one's cycle is busy.
fn is_cycle_busy(rules: [Rules], busy: [Bool], source: Size) -> Bool {
  rules[source].feeders.any(feeder => {
    feeder != source and rules[feeder].stage == rules[source].stage and busy[feeder]
  })
}

// Whether a source on a cycle has been lapped, and is free to go: it has room, and no task upstream
// is only waiting for replies.
internal spec fn is_lapped_and_free(rules: [Rules], backlogs: [Backlog], source: Int) -> Bool {
  require 0 <= source < rules.size, backlogs.size == rules.size

  rules[source].feeders.has(source)
    and backlogs[source].queued is not none
    and backlogs[source].is_lapped
    and backlogs[source].has_room
    and not has_reply_upstream(rules, backlogs, source)
}

// Whether a task upstream is only waiting for room.
spec fn has_room_waiter_upstream(
  rules: [Rules],
  backlogs: [Backlog],
  blocked: [Blocked],
  source: Int,
) -> Bool {
  require 0 <= source < rules.size, backlogs.size == rules.size

  any feeder in rules[source].feeders {
    feeder < rules.size and any wait in blocked {
      wait.asked.has(feeder)
        and may_add(rules, backlogs, wait.ticket, feeder, source)
        and needs_only_room(backlogs, wait)
    }
  }
}

spec fn needs_only_room(backlogs: [Backlog], wait: Blocked) -> Bool {
  every need in wait.needs { need < backlogs.size and not backlogs[need].has_room }
}

// Whether a task that has asked another source on this one's cycle is only waiting for replies, or
// for sources that have no room.
internal spec fn has_work_on_cycle(
  rules: [Rules],
  backlogs: [Backlog],
  blocked: [Blocked],
  source: Int,
) -> Bool {
  require 0 <= source < rules.size, backlogs.size == rules.size

  any feeder in rules[source].feeders {
    feeder < rules.size
      and feeder != source
      and rules[feeder].stage == rules[source].stage
      and (backlogs[feeder].first_unblocked is not none
        or any wait in blocked { wait.asked.has(feeder) and needs_only_room(backlogs, wait) })
  }
}
