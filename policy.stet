// Decides which sources should release their keys.
//
// `choose` settles most cases from the backlogs alone. The rest depend on which held sources each
// task needs, which costs more to gather, so it names a search and leaves that to `search`. The
// searches are in places.stet, which prevents deadlock, and starvation.stet, which gives each of a
// busy cycle's sources its turn.

import ./backlog { Backlog, Queued, awaits_reply, has_reply_upstream, is_upstream, may_add }
import ./places { choose_by_place, first_place_is_free, is_stuck, may_grow }
import ./plan { Rules }
import ./rings { Blocked, WaitGraph }
import ./starvation { has_work_on_cycle, is_lapped_and_free }

pub type Choice = release(Size) | hold | search(Search)

// A run is quiet when every task is waiting for answers.
pub type Search = while_quiet | while_running

// Looks for a source that should release keys now. Until the run is quiet, a task that's running
// could add to any source.
internal fn choose(
  rules: [Rules],
  backlogs: [Backlog],
  now: MonotonicTime,
  is_quiet: Bool,
) -> Choice {
  require backlogs.size == rules.size

  // Only a source with keys is chosen, and one that's neither full nor due goes only when nothing
  // could add to it.
  claim if result is :release(source) {
    source < rules.size
      and backlogs[source].queued is some(queued)
      and (is_full_or_due(rules[source], queued, now)
        or (is_quiet and not has_task_upstream(rules, backlogs, source)))
  }

  claim if result is :search(kind) {
    (kind is :while_quiet) == is_quiet and (is_quiet or backlogs.any(backlog => backlog.is_lapped))
  }

  // Only a key that's due goes without room.
  claim if result is :release(source) and backlogs.get(source)?.queued is some(queued) {
    backlogs[source].has_room or queued.due <= now
  }

  // A source is never held once it's due, or full with room, or for no reason.
  claim if result is not :release(_) {
    every source, backlog in backlogs {
      if backlog.queued is some(queued) {
        now < queued.due and (queued.size < rules[source].max_batch or not backlog.has_room)
      }
    }
  }

  claim if result is :hold and is_quiet {
    every source, backlog in backlogs {
      backlog.queued is none or not backlog.has_room or has_reply_upstream(rules, backlogs, source)
    }
  }

  claim if result is :hold {
    every source in 0..rules.size { not is_lapped_and_free(rules, backlogs, source) }
  }

  for source, backlog in backlogs {
    if backlog.queued is some(queued) and must_send(rules[source], queued, backlog.has_room, now) {
      return :release(source)
    }
  }

  if not is_quiet {
    for source in 0..rules.size {
      if starvation.may_be_starved(rules, backlogs, source) { return :search(:while_running) }
    }

    return :hold
  }

  for source, backlog in backlogs {
    if backlog.queued is some(queued)
        and backlog.has_room
        and not awaits_task(rules, backlogs, source, queued) {
      return :release(source)
    }
  }

  for source, backlog in backlogs {
    if backlog.queued is some(queued)
        and backlog.has_room
        and not awaits_reply(rules, backlogs, source, queued) {
      return :search(:while_quiet)
    }
  }

  :hold
}

// Makes the search that `choose` named, and returns the sources that should release their keys.
internal fn search(
  kind: Search,
  rules: [Rules],
  backlogs: [Backlog],
  blocked: [Blocked],
) -> List<Size> {
  match kind {
    :while_quiet => search_while_quiet(rules, backlogs, blocked)
    :while_running => starvation.starved_while_running(rules, backlogs, blocked)
  }
}

// Goes by place, and only looks for a starved source if that releases nothing.
fn search_while_quiet(rules: [Rules], backlogs: [Backlog], blocked: [Blocked]) -> List<Size> {
  require backlogs.size == rules.size

  // No source leaves a task that's only waiting for replies. One leaves a task at an earlier place
  // only to take its turn on a cycle.
  claim last WaitGraph.places returned places
    and places.size == rules.size
    and every source in result {
      source < rules.size
        and backlogs[source].queued is not none
        and not has_reply_upstream(rules, backlogs, source)
        and (not may_grow(rules, backlogs, blocked, places, source)
          or has_work_on_cycle(rules, backlogs, blocked, source))
    }

  // Each has room for the one request that it's to release.
  claim every at, source in result {
    backlogs.get(source)?.has_room == true and not result[..at].has(source)
  }

  claim if is_stuck(backlogs, blocked) { not result.is_empty() }

  // A source that's full is only held for room, so it can't be in a ring.
  oldest = List.filled_by(rules.size, source => {
    queued = try backlogs[source].queued
    if queued.size < rules[source].max_batch { queued.ticket } else { none }
  })

  graph = WaitGraph.new(rules, oldest, blocked)
  places = graph.places()
  sources = choose_by_place(rules, backlogs, blocked, places)
  proof first_place_is_free(rules, backlogs, blocked, places)
  if sources.is_empty()
      and starvation.starved_while_quiet(rules, backlogs, blocked, graph) is some(source) {
    return [source]
  }

  sources
}

// The maximum delay outranks pacing, so a key that's due doesn't wait for room.
fn must_send(rules: Rules, queued: Queued, has_room: Bool, now: MonotonicTime) -> Bool {
  (has_room and queued.size >= rules.max_batch) or queued.due <= now
}

fn awaits_task(rules: [Rules], backlogs: [Backlog], source: Size, queued: Queued) -> Bool {
  rules[source].feeders.any(feeder => {
    [backlogs[feeder].first_blocked, backlogs[feeder].first_unblocked].any(first => {
      first is some(ticket) and is_upstream(rules[feeder], ticket, rules[source], queued.ticket)
    })
  })
}

spec fn is_full_or_due(rules: Rules, queued: Queued, now: MonotonicTime) -> Bool {
  not (queued.size < rules.max_batch and now < queued.due)
}

spec fn has_task_upstream(rules: [Rules], backlogs: [Backlog], source: Int) -> Bool {
  require 0 <= source < rules.size, backlogs.size == rules.size

  any feeder in rules[source].feeders {
    feeder < rules.size
      and (may_add(rules, backlogs, backlogs[feeder].first_blocked, feeder, source)
        or may_add(rules, backlogs, backlogs[feeder].first_unblocked, feeder, source))
  }
}

// There's no deadlock, whatever the feeders are. If every task is waiting, and each one has a key
// in some queue, and no queue is waiting for room, then a source is released, either at once or by
// the search.
internal proof fn never_deadlocks(
  rules: [Rules],
  backlogs: [Backlog],
  blocked: [Blocked],
  now: MonotonicTime,
) {
  require backlogs.size == rules.size, is_stuck(backlogs, blocked)
  claim if choose(rules, backlogs, now, true) returns choice { choice is not :hold }
  claim if search(:while_quiet, rules, backlogs, blocked) returns sources { not sources.is_empty() }
}
