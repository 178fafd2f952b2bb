import ./plan { Plan, Source }

const start = MonotonicTime.distant_past()

// Source i leads to the sources in links[i]. Each takes three keys in a request.
fn rules_of(links: [List<Int>]) -> List<Rules> {
  sources = List.filled_by(links.size, name => Source {
    name,
    max_delay: 1s,
    max_batch: 3,
    leads_to: links[name],
  })

  Plan.new(sources).rules
}

// One task has queued these keys, and they're due after a second.
fn queued_by(rules: Rules, ticket: Ticket, size: Size = 1) -> Backlog {
  Backlog {
    queued: Queued { size, ticket, due: start + 1s },
    first_asker: Rank { stage: rules.stage, ticket },
  }
}

// One task is waiting for a request that has been sent.
fn sent_by(rules: Rules, ticket: Ticket) -> Backlog {
  Backlog { first_asker: Rank { stage: rules.stage, ticket } }
}

test "a running task holds a source until it's full or due" {
  rules = rules_of([[]])
  two_keys = [queued_by(rules[0], 0, size: 2)]
  expect choose(rules, two_keys, start + 999ms, is_quiet: false) is none
  expect choose(rules, two_keys, start + 1s, is_quiet: false) == 0
  expect choose(rules, two_keys, start, is_quiet: true) == 0
  expect choose(rules, [queued_by(rules[0], 0, size: 3)], start, is_quiet: false) == 0
}

test "a source is held for work upstream, however far, and however late it began" {
  rules = rules_of([[1], [2], []])
  last = queued_by(rules[2], 0)
  expect choose(rules, [queued_by(rules[0], 1), Backlog {}, last], start, true) == 0
  expect choose(rules, [sent_by(rules[0], 1), Backlog {}, last], start, true) is none
  expect choose(rules, [sent_by(rules[0], 1), Backlog {}, last], start + 1s, true) == 2
}

test "a source isn't held for work that's downstream or unrelated" {
  rules = rules_of([[1], [], []])
  backlogs = [queued_by(rules[0], 2), sent_by(rules[1], 0), sent_by(rules[2], 1)]
  expect choose(rules, backlogs, start, true) == 0
}

test "on a cycle, a source is only held for tasks that came before its oldest key" {
  rules = rules_of([[1], [0]])
  expect choose(rules, [queued_by(rules[0], 1), queued_by(rules[1], 0)], start, true) == 1
  expect choose(rules, [queued_by(rules[0], 1), sent_by(rules[1], 0)], start, true) is none
  expect choose(rules, [queued_by(rules[0], 1), sent_by(rules[1], 2)], start, true) == 0
}
