// Begins and ends the tasks' waits.

part of scheduler

// Begins a wait for these keys. `now` must not go backward from one call to the next.
pub fn Scheduler.ask(edit self, wanted: [(S, K)], now: MonotonicTime) -> Ticket {
  claim old @next_ticket <= result < @next_ticket
  claim @waits.get(result) is some(wait) and wait.slots.size == wanted.size
  claim @asked == old @asked + [wanted] and result == (old @asked).size

  // Each key waits for an answer, unless its source is undeclared or remembers one for that key. No
  // other wait is touched.
  claim @waits.get(result) is some(wait) and every at, slot in wait.slots {
    (old self).is_new_slot(slot, wanted[at].0, wanted[at].1, now)
  }

  // Asking doesn't change or renew what's remembered.
  claim have_same_answers(@lines, old @lines)

  claim every other: Ticket {
    other == result or identical(@waits.get(other), (old @waits).get(other))
  }

  // A key that it queues is due after its own source's delay.
  claim every source, line in @lines {
    every entry in line.queue.entries() {
      (old @lines)[source].queue.has(entry.key)
        or entry.key.due == now + @plan.rules[source].max_delay
    }
  }

  ticket = @next_ticket
  @next_ticket += 1
  @asked = proof_only(@asked + [wanted])

  var wait = Wait<V, E> { slots: [], pending_count: 0 }
  var sources = Asked {}
  for slot, (name, key) in wanted {
    invariant wait.slots.size == slot
    invariant wait.pending_count == wait.slots.count(each => each is :pending(_))
    invariant @lines.size == (old @lines).size
    invariant have_same_answers(@lines, old @lines)
    invariant every at, each in wait.slots {
      (old self).is_new_slot(each, wanted[at].0, wanted[at].1, now)
    }

    invariant every source, line in @lines {
      every entry in line.queue.entries() {
        (old @lines)[source].queue.has(entry.key)
          or entry.key.due == now + @plan.rules[source].max_delay
      }
    }

    invariant every id, lookup in @lookups {
      every waiter in lookup.waiters {
        if waiter.0 == ticket { wait.is_waiting_for(id, waiter.1) }
      }
    }

    source = @plan.position_of(name) else {
      wait.slots.push(:settled(:failed(:undeclared_source)))
      continue
    }

    edit line = @lines[source]
    if line.recall(key, now) is some(answer) {
      sources.not_held.add(source)
      wait.slots.push(:settled(answer))
      continue
    }

    id = line.open_lookup(key, LookupId { due: now + @plan.rules[source].max_delay, ticket, slot })
    edit lookup = @lookups.get_or_insert_by(id, () => Lookup { source, key })
    lookup.waiters.push((ticket, slot))
    lookup.wanted_by += 1
    if line.queue.has(id) { sources.held.increment(source) } else { sources.not_held.add(source) }
    wait.slots.push(:pending(id))
    wait.pending_count += 1
  }

  if wait.pending_count > 0 { @blocked_count += 1 }
  @askers.add(@plan.rules, ticket, sources)
  @waits[ticket] = wait
  ticket
}

pub fn Scheduler.is_complete(self, ticket: Ticket) -> Bool {
  claim result == @has_all_answers(ticket)

  @waits.get(ticket) is some(wait) and wait.pending_count == 0
}

// Ends a wait, and returns its answers in the order that they were asked for. Those that haven't
// arrived are canceled. Returns none if the wait has already ended.
pub fn Scheduler.collect(edit self, ticket: Ticket) -> List<Answer<V, E>>? {
  // A wait ends once, and ending it leaves the others as they were.
  claim (result is not none) == (old @waits).has(ticket) and not @waits.has(ticket)
  claim every other: Ticket {
    other == ticket or identical(@waits.get(other), (old @waits).get(other))
  }

  // There's one answer for each slot, in order, and none that has arrived is lost.
  claim if result is some(answers) and (old @waits).get(ticket) is some(wait) {
    answers.size == wait.slots.size and every at, slot in wait.slots {
      match slot {
        :settled(answer) => identical(answers[at], answer)
        :pending(_) => answers[at] is :failed(:canceled)
      }
    }
  }

  wait = try @waits.swap_remove(ticket)
  @askers.remove(ticket)
  if wait.pending_count > 0 { @blocked_count -= 1 }
  for slot in wait.slots {
    if slot is :pending(id) { @withdraw(id) }
  }

  wait.slots.map(slot => match slot {
    :settled(answer) => answer
    :pending(_) => :failed(:canceled)
  })
}

// One slot no longer wants this lookup, which is closed if none does.
fn Scheduler.withdraw(edit self, id: LookupId) {
  edit lookup = @lookups.get(id) else panic("a pending slot has a lookup")
  @lines[lookup.source].give_up(lookup.key, id)
  lookup.wanted_by -= 1
  if lookup.wanted_by == 0 { _ = @close_lookup(id) }
}

fn Scheduler.close_lookup(edit self, id: LookupId) -> Lookup<K>? {
  lookup = try @lookups.swap_remove(id)
  @lines[lookup.source].close_lookup(lookup.key, id)
  lookup
}

pub spec fn Scheduler.has_all_answers(self, ticket: Int) -> Bool {
  @waits.get(ticket) is some(wait) and wait.slots.count(slot => slot is :pending(_)) == 0
}

// The answer that a lookup would get from memory at that time.
spec fn Scheduler.remembered(self, name: S, key: K, time: MonotonicTime) -> Answer<V, E>? {
  (try @lines.get(try @plan.position_of(name))).memory.answer_at(key, time)
}

// Whether this is how a slot should begin, if it asks for that key at that time.
spec fn Scheduler.is_new_slot(
  self,
  slot: Slot<V, E>,
  name: S,
  key: K,
  time: MonotonicTime,
) -> Bool {
  if @plan.position_of(name) is none {
    slot is :settled(:failed(:undeclared_source))
  } else if @remembered(name, key, time) is some(answer) {
    slot is :settled(given) and identical(given, answer)
  } else {
    slot is :pending(_)
  }
}

spec fn have_same_answers<K: Key + Copy + Owned, V: Copy + Owned, E: Copy + Owned>(
  lines: [Line<K, V, E>],
  before: [Line<K, V, E>],
) -> Bool {
  lines.size == before.size and every source, line in lines {
    every key: K, time: MonotonicTime {
      identical(line.memory.answer_at(key, time), before[source].memory.answer_at(key, time))
    }
  }
}
