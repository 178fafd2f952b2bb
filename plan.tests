type Name = a | b | c | d

// Declares all four names, in order, with these links.
fn plan_of(links: [(Name, Name)]) -> Plan<Name> {
  Plan.new(Name.all.map(name => Source {
    name,
    max_delay: 1s,
    leads_to: links.filter(link => link.0 == name).map(link => link.1),
  }))
}

test "a source is fed by everything upstream of it" {
  plan = plan_of([(:c, :a), (:a, :b)])
  expect plan.rules.map(rules => rules.feeders) == [[2], [0, 2], [], []]
  expect plan.position_of(:c) == 2 and plan.names[2] == :c
}

test "a name can't be declared twice" {
  source = Source { name: Name.a, max_delay: 1s }
  expect Plan.new([source, source]) fails :declared_twice(:a)
  expect "{PlanError<Name>.declared_twice(:a)}" == "the source a is declared twice"
}

test "a source can't lead to one that isn't declared" {
  expect Plan.new([Source { name: Name.a, max_delay: 1s, leads_to: [:b] }]) fails :undeclared(:b)
  expect "{PlanError<Name>.undeclared(:b)}" == "a source leads to b, which isn't declared"
}

fn has_path(links: [(Name, Name)], from: Name, to: Name) -> Bool {
  var reached = Set<Name>()
  for _ in Name.all {
    for (start, end) in links {
      if start == from or reached.has(start) { reached.add(end) }
    }
  }

  reached.has(to)
}

test "feeders and stages follow the paths between sources" (links: List<(Name, Name)>) {
  plan = plan_of(links)
  for from in Name.all {
    for to in Name.all {
      (first, second) = (plan.rules[Int(from)], plan.rules[Int(to)])
      leads_there = has_path(links, from, to)
      is_cycle = leads_there and has_path(links, to, from)
      expect second.feeders.has(Int(from)) == leads_there
      expect (first.stage == second.stage) == (from == to or is_cycle)
      if leads_there and not is_cycle { expect first.stage < second.stage }
    }
  }
}

test "in a long chain, each source is fed by all those before it" {
  size = 200
  plan = Plan.new(List.filled_by(size, name => Source {
    name,
    max_delay: 1s,
    leads_to: if name + 1 < size { [name + 1] } else { [] },
  }))

  for position, rules in plan.rules {
    expect rules.stage == position and rules.feeders == List.filled_by(position, at => Size(at))
  }
}
