// Keeps track of which waits have asked which feeders, and of the held sources that those waits
// need. A wait is blocked while it has a key that's held. After that, it's only waiting for
// replies.

import sorted { SortedSet }
import ./backlog { Ticket }
import ./plan { Rules }
import ./rings { Blocked }

// Blocked waits that have the same shape are searched as one, so a crowd of tasks that run the same
// code costs no more than one of them. Both lists are in order.
data Shape { asked: List<Size>, needs: List<Size> }

// The sources that a new wait has asked. `held` says how many of its slots each is holding, and
// `not_held` has those that remembered one of its keys, or had already released it. A source may be
// in both.
pub data Asked { held: Map<Size, Int> = Map(), not_held: Set<Size> = Set() }

// Those of the sources that lead to any, in order.
fn Asked.feeders(self, rules: [Rules]) -> List<Size> {
  var feeders = List<Size>()
  for source, _ in @held {
    if rules[source].is_feeder { feeders.push(source) }
  }

  for source in @not_held {
    if rules[source].is_feeder and not @held.has(source) { feeders.push(source) }
  }

  feeders.sort()
  feeders
}

// `held` says how many of a wait's slots each source is holding. `group` is where it's filed.
type Asker { feeders: List<Size>, held: Map<Size, Int>, group: Shape? = none }

// The waits that have asked one source.
type Tickets { blocked: SortedSet<Ticket>, unblocked: SortedSet<Ticket> }

pub type Askers {
  waits: Map<Ticket, Asker> = Map(),
  by_source: List<Tickets>,
  groups: Map<Shape, SortedSet<Ticket>> = Map(),
  to_group: Set<Ticket> = Set(),  // the blocked waits that aren't in a group
}

pub fn Askers.new(source_count: Size) -> Askers {
  Askers {
    by_source: List.filled(source_count, Tickets {
      blocked: SortedSet.new(),
      unblocked: SortedSet.new(),
    }),
  }
}

internal fn Askers.add(edit self, rules: [Rules], ticket: Ticket, take asked: Asked) {
  var feeders = asked.feeders(rules)
  top = feeders.min_by(source => rules[source].stage) else return  // No source could wait for it.

  // A feeder that's downstream of another holds nothing more, and would slow each search.
  feeders.retain(
    source => rules[source].stage == rules[top].stage
      or not plan.is_among(top, rules[source].feeders)
  )

  held = take asked.held
  for source in feeders {
    edit tickets = @by_source[source]
    _ = if held.is_empty() { tickets.unblocked.add(ticket) } else { tickets.blocked.add(ticket) }
  }

  if not held.is_empty() { @to_group.add(ticket) }
  @waits[ticket] = Asker { feeders, held }
}

// One of a wait's slots is no longer held by this source.
pub fn Askers.note_released(edit self, ticket: Ticket, source: Size) {
  edit wait = @waits.get(ticket) else return
  edit count = wait.held.get(source) else panic("a slot is released once")
  count -= 1
  if count > 0 { return }

  wait.held.swap_remove(source)
  if wait.group.take() is some(shape) {
    leave_group(edit @groups, shape, ticket)
    @to_group.add(ticket)
  }

  if not wait.held.is_empty() { return }
  @to_group.swap_remove(ticket)
  for feeder in wait.feeders {
    _ = @by_source[feeder].blocked.remove(ticket)
    _ = @by_source[feeder].unblocked.add(ticket)
  }
}

pub fn Askers.remove(edit self, ticket: Ticket) {
  wait = @waits.swap_remove(ticket) else return
  @to_group.swap_remove(ticket)
  if wait.group is some(shape) { leave_group(edit @groups, shape, ticket) }
  for feeder in wait.feeders {
    edit tickets = @by_source[feeder]
    _ = if wait.held.is_empty() {
      tickets.unblocked.remove(ticket)
    } else {
      tickets.blocked.remove(ticket)
    }
  }
}

pub fn Askers.first_blocked(self, source: Size) -> Ticket? { @by_source[source].blocked.first() }

pub fn Askers.first_unblocked(self, source: Size) -> Ticket? {
  @by_source[source].unblocked.first()
}

// Filing a wait takes a step for each source that it asked, so that's put off until a search.
pub fn Askers.regroup(edit self) {
  for ticket in replace(edit @to_group, Set()) {
    edit wait = @waits.get(ticket) else panic("a wait that has ended isn't grouped")
    shape = Shape { asked: wait.feeders, needs: wait.held.keys().sorted() }
    _ = @groups.get_or_insert_by(shape, () => SortedSet.new()).add(ticket)
    wait.group = shape
  }
}

// The first wait of each group. It holds every source that the others do.
pub fn Askers.blocked(self) -> List<Blocked> {
  require @to_group.is_empty()

  var waits = List<Blocked>()
  for shape, tickets in @groups {
    ticket = tickets.first() else panic("no group is empty")
    waits.push(Blocked { ticket, asked: shape.asked, needs: shape.needs })
  }

  waits
}

fn leave_group(edit groups: Map<Shape, SortedSet<Ticket>>, shape: Shape, ticket: Ticket) {
  edit tickets = groups.get(shape) else panic("a wait's group is kept")
  _ = tickets.remove(ticket)
  if tickets.is_empty() { _ = groups.swap_remove(shape) }
}
