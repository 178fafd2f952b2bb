// The sources that a user declares, and what follows from their links: which sources feed which,
// and which are on a cycle together.

import graph

pub type BatchLimit = Int where it >= 1
pub type Delay = Duration where it >= 0s
pub type RequestLimit = Int where it >= 1

// Any of a source's limits on a count. Only the one on its memory may be 0.
pub type Limit = Int where it >= 0
pub type MemoryLimit = Limit

pub const unlimited: Limit = Int.max_value()

// Something that answers many keys in one request, such as a table or a service.
//
// - `name`: how tasks and the fetch function refer to it. It's usually a case of your own variant.
// - `max_delay`: the longest that a key may be held before it's sent. It may be `forever`.
// - `max_batch`: the most keys that one request may have. By default there's no limit.
// - `leads_to`: the sources that tasks tend to ask next, once they have this one's answers. It may
//   include this source itself.
// - `max_remembered`: how many of its answers a run remembers. By default that's none, and it may
//   be `unlimited`.
// - `max_age`: an answer is remembered until this long after its request was sent.
// - `max_in_progress`: with this many requests in progress, it holds its keys until one ends. By
//   default there's no limit. A key that's due still goes, so this is only strict if `max_delay` is
//   `forever`.
pub data Source<S> {
  name: S,
  max_delay: Delay,
  max_batch: BatchLimit = unlimited,
  leads_to: List<S> = [],
  max_remembered: MemoryLimit = 0,
  max_age: Delay = forever,
  max_in_progress: RequestLimit = unlimited,
}

// Why a list of sources was refused. An `undeclared` name is in a `leads_to`, but isn't a source.
pub type PlanError<S> = declared_twice(S) | undeclared(S)

pub PlanError<S: Shown> is Shown {
  fn text(self) -> Text {
    match self {
      :declared_twice(name) => "the source {name} is declared twice"
      :undeclared(name) => "a source leads to {name}, which isn't declared"
    }
  }
}

// How one source is scheduled. Inside the package, a source is known by its position in the plan.
//
// - `stage`: greater than that of every source upstream. Two sources share a stage only if they're
//   on a cycle together.
// - `feeders`: the sources that lead to this one, directly or through others. A source on a cycle
//   is one of its own feeders.
// - `is_feeder`: whether it leads to any source.
internal data Rules {
  max_delay: Delay,
  max_batch: BatchLimit,
  stage: Size,
  feeders: List<Size>,
  is_feeder: Bool,
  max_remembered: MemoryLimit = 0,
  max_age: Delay = forever,
  max_in_progress: RequestLimit = unlimited,
}

// A checked list of sources. One plan can serve any number of runs.
pub type Plan<S: Key + Copy + Owned> {
  positions: Map<S, Size>,
  internal readonly names: List<S>,
  internal readonly rules: List<Rules>,
}
  claim @names.size == @rules.size
  claim every name, position in @positions { @names.get(position) == name }
  claim every position, name in @names { @positions.get(name) == position }

pub fn Plan.new(sources: [Source<S>]) -> Plan<S> fails PlanError<S> {
  // Each source keeps the limits that it was declared with.
  claim if succeeds {
    result.names.size == sources.size
      and result.rules.size == sources.size
      and every position, source in sources {
        result.names[position] == source.name
          and result.rules[position].max_batch == source.max_batch
          and result.rules[position].max_delay == source.max_delay
          and result.rules[position].max_remembered == source.max_remembered
          and result.rules[position].max_age == source.max_age
          and result.rules[position].max_in_progress == source.max_in_progress
      }
  }

  // No two of them have the same name.
  claim if succeeds {
    every position, source in sources { result.positions.get(source.name) == position }
  }

  // Each link leads to one of them.
  claim if succeeds {
    every source in sources {
      every name in source.leads_to { result.positions.has(name) }
    }
  }

  // It's only refused for a real mistake, which the failure names.
  claim if fails :declared_twice(name) {
    any second in 0..sources.size {
      any first in 0..second { sources[first].name == name and sources[second].name == name }
    }
  }

  claim if fails :undeclared(name) {
    sources.any(source => source.leads_to.has(name))
      and not sources.any(source => source.name == name)
  }

  var positions = Map<S, Size>()
  for position, source in sources {
    invariant every name, earlier in positions {
      earlier < position and sources[earlier].name == name
    }

    if positions.has(source.name) { fail :declared_twice(source.name) }
    positions[source.name] = position
  }

  var direct_feeders = List.filled(sources.size, List<Int>())
  for position, source in sources {
    for name in source.leads_to {
      target = positions.get(name) else fail :undeclared(name)
      direct_feeders[target].push(position)
    }
  }

  // The edges point upstream, so the components are numbered from upstream to downstream.
  upstream = graph.Graph.of_lists(direct_feeders)
  stages = upstream.strongly_connected_components().labels
  rules = List.filled_by(sources.size, position => Rules {
    max_delay: sources[position].max_delay,
    max_batch: sources[position].max_batch,
    stage: stages[position],
    // allow(slow-guard): it reads each link once, which the search does anyway.
    feeders: flagged_positions(upstream.reached(direct_feeders[position])),
    is_feeder: not sources[position].leads_to.is_empty(),
    max_remembered: sources[position].max_remembered,
    max_age: sources[position].max_age,
    max_in_progress: sources[position].max_in_progress,
  })

  Plan { positions, names: sources.map(source => source.name), rules }
}

internal fn Plan.position_of(self, name: S) -> Size? { @positions.get(name) }

// `sources` has to be in order, as a source's feeders are.
internal fn is_among(source: Size, sources: [Size]) -> Bool {
  sources.get(sources.partition_point(other => other < source)) == source
}

fn flagged_positions(flags: [Bool]) -> List<Size> {
  var positions = List<Size>()
  for position, is_flagged in flags {
    if is_flagged { positions.push(position) }
  }

  positions
}
