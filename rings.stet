// Searches what waits for what, among the held sources and the tasks that need them.
//
// A source may wait for nearly every task, so those edges are never listed. The searches find them
// through the source's feeders, and their cost follows the sizes of the waits.

import ./plan { Rules }
import ./policy { Ticket }

// A wait that has keys held in the sources that it `needs`, which are in order. `asked` has the
// sources that it asked, whether or not those keys have been sent or answered.
pub type Blocked { pub ticket: Ticket, pub asked: [Size], pub needs: [Size] }

// The nodes are the sources, and then the waits. A wait leads to the sources that it needs, and a
// held source to the waits that could add to it. The last three lists have nodes for each source.
pub type WaitGraph {
  rules: [Rules],
  oldest: [Ticket?],  // who queued each source's oldest key
  waits: [Blocked],
  askers: List<List<Size>>,
  needers: List<List<Size>>,
  followers: List<List<Size>>,  // the held sources that it feeds, if it has askers
}

type Direction = to_obstacles | to_waiters

// `origins` says which of the starts each node was found from, and `finished` has each node that
// was found after all those that were found from it.
type Search { origins: List<Size?>, finished: List<Size> = [] }

internal fn WaitGraph.new(rules: [Rules], oldest: [Ticket?], waits: [Blocked]) -> WaitGraph {
  var askers = List.filled(rules.size, List<Size>()), needers = copy askers, followers = copy askers
  for at, wait in waits {
    for source in wait.asked { askers[source].push(rules.size + at) }
    for source in wait.needs { needers[source].push(rules.size + at) }
  }

  for source, ticket in oldest {
    if ticket is none { continue }
    for feeder in rules[source].feeders {
      if not askers[feeder].is_empty() { followers[feeder].push(source) }
    }
  }

  WaitGraph { rules, oldest, waits, askers, needers, followers }
}

// Numbers the sources so that each comes after all that it waits for, directly or not. Two have the
// same place only if they wait for each other. This is Kosaraju's algorithm.
internal fn WaitGraph.places(self) -> List<Size> {
  order = @search(:to_waiters, List.filled_by(@rules.size, source => Size(source))).finished
  origins = @search(:to_obstacles, order.reversed()).origins
  origins[..@rules.size].map(origin => origin else panic("each source is a start"))
}

// Whether a wait that has asked this feeder holds the source.
fn WaitGraph.holds(self, node: Size, feeder: Size, source: Size) -> Bool {
  wait = @waits[node - @rules.size]
  oldest = @oldest[source] else return false
  policy.is_upstream(@rules[feeder], wait.ticket, @rules[source], oldest)
    and wait.needs.get(wait.needs.partition_point(needed => needed < source)) != source
}

// Searches depth first, from each start in turn.
fn WaitGraph.search(self, direction: Direction, starts: [Size]) -> Search {
  var search = Search { origins: List.filled(@rules.size + @waits.size, none) }
  var left = if direction == :to_obstacles { copy @askers } else { copy @followers }
  var path = List<(Size, Size)>()  // each node, and how many of its links are done
  for origin, start in starts {
    if search.origins[start] is not none { continue }
    search.origins[start] = origin
    path.push((start, 0))
    while path.pop() is some((node, done)) {
      link = @links(direction, node).get(done) else {
        search.finished.push(node)
        continue
      }

      // A link to a feeder is followed again, until it leads to nothing new.
      is_source = node < @rules.size
      is_feeder = is_source == (direction == :to_obstacles)
      next: Size? = if is_feeder {
        take_new(edit left[link], search.origins, other => {
          if is_source { @holds(other, link, node) } else { @holds(node, link, other) }
        })
      } else {
        link
      }

      path.push((node, if is_feeder and next is not none { done } else { done + 1 }))
      if next is some(found) and search.origins[found] is none {
        search.origins[found] = origin
        path.push((found, 0))
      }
    }
  }

  search
}

// The feeders through which a node's edges pass, or else the nodes that they lead to.
fn WaitGraph.links(self, direction: Direction, node: Size) -> [Size] {
  if node >= @rules.size {
    wait = @waits[node - @rules.size]
    if direction == :to_obstacles { wait.needs } else { wait.asked }
  } else if direction == :to_waiters {
    @needers[node]
  } else if @oldest[node] is not none {
    @rules[node].feeders
  } else {
    []
  }
}

// Removes a node that hasn't been found and passes `has_edge`. It drops the found ones that it
// meets.
fn take_new(edit nodes: List<Size>, origins: [Size?], has_edge: fn(Size) -> Bool) -> Size? {
  for at in reverse 0..nodes.size {
    if origins[nodes[at]] is not none {
      _ = nodes.swap_remove(at)
    } else if has_edge(nodes[at]) {
      return nodes.swap_remove(at)
    }
  }

  none
}
