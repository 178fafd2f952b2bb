// Searches what waits for what, among the held sources and the tasks that need them.
//
// A source may wait for nearly every task, so those edges are never listed. The searches find them
// through the source's feeders, and their cost follows the sizes of the waits.

import ./backlog { Ticket, is_upstream }
import ./plan { Rules }

// A wait that has keys held in the sources that it `needs`, which are in order. `asked` has the
// sources that it asked, whether or not those keys have been sent or answered.
pub type Blocked { pub ticket: Ticket, pub asked: [Size], pub needs: [Size] }

// The nodes are the sources, and then the waits. A wait leads to the sources that it needs, and a
// held source to the waits that could add to it. The last three lists have nodes for each source.
pub type WaitGraph {
  rules: [Rules],
  oldest: [Ticket?],  // who queued each source's oldest key, unless it's full
  waits: [Blocked],
  askers: List<List<Size>>,
  needers: List<List<Size>>,
  followers: List<List<Size>>,  // the held sources that it feeds, if it has askers
}

type Direction = to_obstacles | to_waiters

// `origins` says which of the starts each node was found from, and `finished` has each node that
// was found after all those that were found from it.
type Search { origins: List<Size?>, finished: List<Size> = [] }

// A node on a search's path, with how many of its links are done. If the next is a feeder, the
// nodes of its pool from `untried` on have been tried. Dropping one only ever moves another
// forward.
type Visit { node: Size, done: Size = 0, untried: Size? = none }

internal fn WaitGraph.new(rules: [Rules], oldest: [Ticket?], waits: [Blocked]) -> WaitGraph {
  var askers = List.filled(rules.size, List<Size>()), needers = copy askers, followers = copy askers
  for at, wait in waits {
    for source in wait.asked { askers[source].push(rules.size + at) }
    for source in wait.needs { needers[source].push(rules.size + at) }
  }

  for source, ticket in oldest {
    if ticket is none { continue }
    for feeder in rules[source].feeders {
      if not askers[feeder].is_empty() { followers[feeder].push(source) }
    }
  }

  WaitGraph { rules, oldest, waits, askers, needers, followers }
}

// Numbers the sources so that each comes after all that it waits for, directly or not. Two have the
// same place only if they wait for each other. This is Kosaraju's algorithm.
internal fn WaitGraph.places(self) -> List<Size> {
  order = @search(:to_waiters, List.filled_by(@rules.size, source => Size(source))).finished
  origins = @search(:to_obstacles, order.reversed()).origins
  origins[..@rules.size].map(origin => origin else panic("each source is a start"))
}

// Whether each task that a source waits for needs one of `obstacles`, directly or not.
internal fn WaitGraph.only_waits_for(self, source: Size, obstacles: [Size]) -> Bool {
  origins = @search(:to_waiters, obstacles).origins
  @rules[source].feeders.all(feeder => {
    @askers[feeder].all(node => origins[node] is not none or not @holds(node, feeder, source))
  })
}

// Whether a source waits for any of these tasks.
internal fn WaitGraph.waits_for_any(self, source: Size) -> Bool {
  @rules[source].feeders.any(feeder => @askers[feeder].any(node => @holds(node, feeder, source)))
}

// Whether a wait that has asked this feeder holds the source.
fn WaitGraph.holds(self, node: Size, feeder: Size, source: Size) -> Bool {
  wait = @waits[node - @rules.size]
  oldest = @oldest[source] else return false
  is_upstream(@rules[feeder], wait.ticket, @rules[source], oldest)
    and not plan.is_among(source, wait.needs)
}

// Searches depth first, from each start in turn.
fn WaitGraph.search(self, direction: Direction, starts: [Size]) -> Search {
  claim terminates

  var search = Search { origins: List.filled(@rules.size + @waits.size, none) }
  var pools = if direction == :to_obstacles { copy @askers } else { copy @followers }
  var path = List<Visit>()
  for origin, start in starts {
    if search.origins[start] is not none { continue }
    search.origins[start] = origin
    path.push(Visit { node: start })
    while edit path.last() is some(visit) {
      decreases 2 * search.origins.count(each => each is none) + path.size

      if @next_node(direction, edit visit, edit pools, search.origins) is some(node) {
        search.origins[node] = origin
        path.push(Visit { node })
      } else {
        search.finished.push(visit.node)
        _ = path.pop()
      }
    }
  }

  search
}

// Follows the visit's next edge to a node that hasn't been found. `pools` has the nodes that each
// feeder could lead to. Those that have been found are dropped, so that they're only passed once.
fn WaitGraph.next_node(
  self,
  direction: Direction,
  edit visit: Visit,
  edit pools: [List<Size>],
  origins: [Size?],
) -> Size? {
  links = @links(direction, visit.node)
  is_source = visit.node < @rules.size
  if is_source != (direction == :to_obstacles) {
    visit.done += try links[visit.done..].find_where(node => origins[node] is none)
    return links[visit.done]
  }

  while links.get(visit.done) is some(feeder) {
    decreases links.size - visit.done

    edit pool = pools[feeder]
    for at in reverse 0..min(visit.untried else pool.size, pool.size) {
      node = pool[at]  // One of the two is a wait, and so has the greater number.
      if origins[node] is not none {
        _ = pool.swap_remove(at)
      } else if @holds(max(node, visit.node), feeder, min(node, visit.node)) {
        visit.untried = at
        return pool.swap_remove(at)
      }
    }

    visit.done += 1
    visit.untried = none
  }

  none
}

// The feeders through which a node's edges pass, or else the nodes that they lead to.
fn WaitGraph.links(self, direction: Direction, node: Size) -> [Size] {
  if node >= @rules.size {
    wait = @waits[node - @rules.size]
    if direction == :to_obstacles { wait.needs } else { wait.asked }
  } else if direction == :to_waiters {
    @needers[node]
  } else if @oldest[node] is not none {
    @rules[node].feeders
  } else {
    []
  }
}
