import ./backlog { Ticket }
import ./plan { Plan, Source }

const start = MonotonicTime.distant_past()

// Source i leads to the sources in links[i]. Each takes three keys in a request.
fn rules_of(links: [List<Int>]) -> List<Rules> {
  sources = List.filled_by(links.size, name => Source {
    name,
    max_delay: 1s,
    max_batch: 3,
    leads_to: links[name],
  })

  Plan.new(sources).rules
}

// One task has queued these keys, and they're due after a second.
fn queued_by(ticket: Ticket, size: Size = 1) -> Backlog {
  Backlog { queued: Queued { size, ticket, due: start + 1s }, first_blocked: ticket }
}

// One task is waiting for a request that has been sent.
fn sent_by(ticket: Ticket) -> Backlog { Backlog { first_unblocked: ticket } }

test "a running task holds a source until it's full or due" {
  rules = rules_of([[]])
  two_keys = [queued_by(0, size: 2)]
  expect choose(rules, two_keys, start + 999ms, is_quiet: false) == :hold
  expect choose(rules, two_keys, start + 1s, is_quiet: false) == :release(0)
  expect choose(rules, two_keys, start, is_quiet: true) == :release(0)
  expect choose(rules, [queued_by(0, size: 3)], start, is_quiet: false) == :release(0)
}

test "a source is held for work upstream, however far, and however late it began" {
  rules = rules_of([[1], [2], []])
  last = queued_by(0)
  expect choose(rules, [queued_by(1), Backlog {}, last], start, true) == :release(0)
  expect choose(rules, [sent_by(1), Backlog {}, last], start, true) == :hold
  expect choose(rules, [sent_by(1), Backlog {}, last], start + 1s, true) == :release(2)
}

test "a source isn't held for work that's downstream or unrelated" {
  rules = rules_of([[1], [], []])
  backlogs = [queued_by(2), sent_by(0), sent_by(1)]
  expect choose(rules, backlogs, start, true) == :release(0)
}

test "on a cycle, a source is only held for tasks that came before its oldest key" {
  rules = rules_of([[1], [0]])
  expect choose(rules, [queued_by(1), queued_by(0)], start, true) == :release(1)
  expect choose(rules, [queued_by(1), sent_by(0)], start, true) == :hold
  expect choose(rules, [queued_by(1), sent_by(2)], start, true) == :release(0)
}
