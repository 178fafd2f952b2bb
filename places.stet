// Keeps sources that wait for each other from deadlocking, when every task is waiting for answers.
//
// A source is held for the waiting tasks that have asked one of its feeders, since they may add to
// its batch when they resume. But such a task may itself need a source that's held, so holding for
// all of them could deadlock. Places prevent that. Each source is placed after those that it waits
// for, and those in a ring share a place. A source is only held for tasks that need nothing at its
// own place or later. So however the places are given, some queue at the first of them can only be
// waiting for requests that have been sent, either for their replies or for their room.

import ./backlog { Backlog, Queued, Ticket, awaits_reply, has_reply_upstream, is_upstream, may_add }
import ./plan { Rules }
import ./rings { Blocked }

// Returns the oldest source at each place that has one which isn't held.
internal fn choose_by_place(
  rules: [Rules],
  backlogs: [Backlog],
  blocked: [Blocked],
  places: [Size],
) -> List<Size> {
  require backlogs.size == rules.size, places.size == rules.size

  // A source goes only when nothing at an earlier place could add to it, and then some source does.
  claim every source in result {
    source < rules.size
      and backlogs[source].queued is not none
      and not may_grow(rules, backlogs, blocked, places, source)
  }

  claim every at, source in result {
    backlogs.get(source)?.has_room == true and not result[..at].has(source)
  }

  claim if result.is_empty() {
    every source, backlog in backlogs {
      backlog.queued is none
        or not backlog.has_room
        or may_grow(rules, backlogs, blocked, places, source)
    }
  }

  askers = first_askers(blocked, places)
  var chosen = Map<Size, Size>()
  for source, backlog in backlogs {
    queued = backlog.queued else continue
    if chosen.get(places[source]) is some(other)
        and backlogs[other].queued is some(older)
        and older.ticket <= queued.ticket {
      continue
    }

    if backlog.has_room
        and not awaits_reply(rules, backlogs, source, queued)
        and not awaits_ring_upstream(rules, backlogs, places, source)
        and not awaits_earlier_place(rules, askers, places[source], source, queued) {
      chosen[places[source]] = source
    }
  }

  chosen.values()
}

// A task's place is the last that it needs. For each source, this returns the first task at each
// place that has asked it.
fn first_askers(blocked: [Blocked], places: [Size]) -> List<Map<Size, Ticket>> {
  claim result.size == places.size
  claim every wait in blocked {
    every source in wait.asked {
      source < result.size
        and result[source].get(place_of(wait.needs, places)) is some(ticket)
        and ticket <= wait.ticket
    }
  }

  claim every source, firsts in result {
    every place, ticket in firsts {
      any wait in blocked {
        wait.ticket == ticket and wait.asked.has(source) and place_of(wait.needs, places) == place
      }
    }
  }

  var askers = List.filled(places.size, Map<Size, Ticket>())
  for wait in blocked {
    place = last_place(wait.needs, places)
    for source in wait.asked {
      askers[source][place] = min(askers[source].get(place) else wait.ticket, wait.ticket)
    }
  }

  askers
}

fn last_place(needs: [Size], places: [Size]) -> Size {
  claim result == place_of(needs, places)

  var last: Size = 0
  for source in needs { last = max(last, places[source]) }

  last
}

fn awaits_earlier_place(
  rules: [Rules],
  askers: [Map<Size, Ticket>],
  place: Size,
  source: Size,
  queued: Queued,
) -> Bool {
  rules[source].feeders.any(feeder => askers[feeder].any((asker_place, ticket) => {
    asker_place < place and is_upstream(rules[feeder], ticket, rules[source], queued.ticket)
  }))
}

fn awaits_ring_upstream(rules: [Rules], backlogs: [Backlog], places: [Size], source: Size) -> Bool {
  rules[source].feeders.any(feeder => {
    backlogs[feeder].queued is not none
      and places[feeder] == places[source]
      and rules[feeder].stage < rules[source].stage
  })
}

// Whether a source has a task upstream that's only waiting for replies or for earlier places, or a
// source upstream at its own place.
internal spec fn may_grow(
  rules: [Rules],
  backlogs: [Backlog],
  blocked: [Blocked],
  places: [Size],
  source: Int,
) -> Bool {
  require 0 <= source < rules.size, backlogs.size == rules.size, places.size == rules.size

  has_reply_upstream(rules, backlogs, source)
    or (any feeder in rules[source].feeders {
      feeder < rules.size and any wait in blocked {
        wait.asked.has(feeder)
          and may_add(rules, backlogs, wait.ticket, feeder, source)
          and place_of(wait.needs, places) < places[source]
      }
    })
    or (any feeder in rules[source].feeders {
      feeder < rules.size
        and backlogs[feeder].queued is not none
        and goes_before(rules, places, feeder, source)
        and places[feeder] == places[source]
    })
}

// The last place of any of these sources.
spec fn place_of(needs: [Size], places: [Size]) -> Size {
  claim every source in needs { source >= places.size or places[source] <= result }

  last = needs.last() else return 0
  max(place_of(needs[..needs.size - 1], places), places.get(last) else 0)
}

// Whether there are keys to send, and until some are, no task will resume and no request will make
// room for them.
internal spec fn is_stuck(backlogs: [Backlog], blocked: [Blocked]) -> Bool {
  (any backlog in backlogs { backlog.queued is not none })
    and (every backlog in backlogs { backlog.first_unblocked is none })
    and (every backlog in backlogs { backlog.queued is none or backlog.has_room })
    and every wait in blocked {
      any source in wait.needs {
        source < backlogs.size and backlogs[source].queued is not none
      }
    }
}

// Nothing can hold the queue that's furthest upstream at the first place.
internal proof fn first_place_is_free(
  rules: [Rules],
  backlogs: [Backlog],
  blocked: [Blocked],
  places: [Size],
) {
  require backlogs.size == rules.size, places.size == rules.size
  claim if is_stuck(backlogs, blocked) {
    first = first_queue(rules, backlogs, places, rules.size)
    first >= 0 and not may_grow(rules, backlogs, blocked, places, first)
  }
}

// The source whose queue goes first among the first `count`, or -1 if none of them has keys.
spec fn first_queue(rules: [Rules], backlogs: [Backlog], places: [Size], count: Int) -> Int {
  require 0 <= count <= rules.size, backlogs.size == rules.size, places.size == rules.size
  claim result == -1 or (0 <= result < count and backlogs[result].queued is not none)
  claim every other in 0..count {
    if backlogs[other].queued is not none {
      result >= 0 and not goes_before(rules, places, other, result)
    }
  }

  if count == 0 { return -1 }
  (earlier, last) = (first_queue(rules, backlogs, places, count - 1), count - 1)
  if backlogs[last].queued is none { return earlier }
  if earlier == -1 or goes_before(rules, places, last, earlier) { last } else { earlier }
}

spec fn goes_before(rules: [Rules], places: [Size], a: Int, b: Int) -> Bool {
  require 0 <= a < rules.size, 0 <= b < rules.size, places.size == rules.size

  places[a] < places[b] or (places[a] == places[b] and rules[a].stage < rules[b].stage)
}
