// Gives replies and supplied values to the waits that asked for them, and remembers or forgets
// answers.

part of scheduler

// Stores each of a batch's answers that a new lookup could still have shared. This has to come
// before `deliver`, which ends the sharing.
pub fn Scheduler.remember(
  edit self,
  batch: Batch<S, K>,
  answers: [Answer<V, E>],
  now: MonotonicTime,
) {
  require answers.size == batch.keys.size

  // A key only gains the batch's own answer for it, until that's too old, and only if its lookup is
  // still shared.
  claim every source, line in @lines {
    every key: K, time: MonotonicTime {
      if line.memory.answer_at(key, time) is some(answer) {
        identical((old @lines)[source].memory.answer_at(key, time), answer)
          or any at in 0..answers.size {
            @plan.names[source] == batch.name
              and batch.keys[at] == key
              and identical(answer, answers[at])
              and time < batch.sent + @plan.rules[source].max_age
              and line.shared_lookup(key) == batch.ids[at]
          }
      }
    }
  }

  source = @plan.position_of(batch.name) else panic("a batch's source is declared")
  @lines[source].remember(batch, answers, now)
}

// Records an answer for each of a batch's keys, and returns the waits that are now complete.
pub fn Scheduler.deliver(edit self, batch: Batch<S, K>, answers: [Answer<V, E>]) -> List<Ticket> {
  require answers.size == batch.keys.size

  // A slot is only given the answer for the source and key that it asked for, and only if it had
  // none.
  claim if (old self).has_issued(batch) { @has_only_own_answers(old self, batch, answers) }

  // It returns just the waits whose last answer this was.
  claim @has_just_completed(old self, result)

  var completed = List<Ticket>()
  for at, id in batch.ids {
    // Both claims hold after each key, and after each slot that's waiting for it.
    invariant if (old self).has_issued(batch) { @has_only_own_answers(old self, batch, answers) }
    invariant @has_just_completed(old self, completed)

    lookup = @close_lookup(id) else continue
    for done, (ticket, slot) in lookup.waiters {
      invariant if (old self).has_issued(batch) { @has_only_own_answers(old self, batch, answers) }
      invariant @has_just_completed(old self, completed)
      invariant every later in done..lookup.waiters.size {
        @awaits(lookup.waiters[later].0, lookup.waiters[later].1, id)
      }

      if @settle(ticket, slot, id, answers[at]) { completed.push(ticket) }
    }
  }

  completed
}

// Gives a slot the answer to its lookup, which has been closed. Returns whether that completes its
// wait.
fn Scheduler.settle(
  edit self,
  ticket: Ticket,
  slot: Size,
  id: LookupId,
  answer: Answer<V, E>,
) -> Bool {
  proved require @awaits(ticket, slot, id) and not @lookups.has(id)
  claim every other: Ticket, other_slot: Size {
    if other == ticket and other_slot == slot and (old @waits).has(ticket) {
      @slot(other, other_slot) is some(:settled(given)) and identical(given, answer)
    } else {
      identical(@slot(other, other_slot), (old self).slot(other, other_slot))
    }
  }

  claim every other: Ticket { @waits.has(other) == (old @waits).has(other) }
  claim every other: Ticket {
    @has_all_answers(other) == ((old self).has_all_answers(other) or (result and other == ticket))
  }

  edit wait = @waits.get(ticket) else return false
  wait.slots[slot] = :settled(answer)
  wait.pending_count -= 1
  if wait.pending_count > 0 { return false }
  @blocked_count -= 1
  true
}

// Drops the key's answer, and stops sharing any request for it. Returns false if the source is
// undeclared.
pub fn Scheduler.forget(edit self, name: S, key: K) -> Bool {
  claim result == (@plan.position_of(name) is not none)
  claim every time: MonotonicTime { @remembered(name, key, time) is none }
  claim not @shares_request(name, key)

  source = @plan.position_of(name) else return false
  @lines[source].forget(key)
  true
}

// The same, for all of a source's keys.
pub fn Scheduler.forget_all(edit self, name: S) -> Bool {
  claim result == (@plan.position_of(name) is not none)
  claim every key: K, time: MonotonicTime { @remembered(name, key, time) is none }
  claim every key: K { not @shares_request(name, key) }

  source = @plan.position_of(name) else return false
  @lines[source].forget_all()
  true
}

// Forgets the key, and stores this value for it. Returns the waits that are now complete, or none
// if the source is undeclared.
pub fn Scheduler.supply(edit self, name: S, key: K, value: V, now: MonotonicTime) -> List<Ticket>? {
  claim (result is none) == (@plan.position_of(name) is none)
  claim every time: MonotonicTime {
    if @remembered(name, key, time) is some(answer) {
      answer is :found(kept) and identical(kept, value)
    }
  }

  claim if result is some(tickets) { @has_just_completed(old self, tickets) }

  source = try @plan.position_of(name)
  @lines[source].supply(key, value, now)

  // A lookup that's still shared hasn't been sent, so the value stands in for its reply.
  id = @lines[source].shared_lookup(key) else return []
  if @lines[source].queue.has(id) { @note_released(id) }
  @deliver(Batch<S, K>.supplied(name, key, id, now), [:found(value)])
}

// Whether `tickets` has the waits that have all their answers, and didn't before.
spec fn Scheduler.has_just_completed(
  self,
  before: Scheduler<S, K, V, E>,
  tickets: [Ticket],
) -> Bool {
  every ticket: Ticket {
    if before.has_all_answers(ticket) {
      @has_all_answers(ticket) and not tickets.has(ticket)
    } else {
      @has_all_answers(ticket) == tickets.has(ticket)
    }
  }
}

// Whether each slot that has changed was pending, and now holds the batch's answer for the source
// and key that it asked for.
spec fn Scheduler.has_only_own_answers(
  self,
  before: Scheduler<S, K, V, E>,
  batch: Batch<S, K>,
  answers: [Answer<V, E>],
) -> Bool {
  every ticket: Ticket, slot: Size {
    identical(@slot(ticket, slot), before.slot(ticket, slot))
      or any at in 0..min(batch.keys.size, answers.size) {
        has_asked(@asked, ticket, slot, batch.name, batch.keys[at])
          and before.slot(ticket, slot) is some(:pending(_))
          and @slot(ticket, slot) is some(:settled(answer))
          and identical(answer, answers[at])
      }
  }
}

// Whether a lookup would join a request that has been sent.
spec fn Scheduler.shares_request(self, name: S, key: K) -> Bool {
  @plan.position_of(name) is some(source)
    and @lines.get(source) is some(line)
    and line.shared_lookup(key) is some(id)
    and not line.queue.has(id)
    and not line.ready.has(id)
}

spec fn Scheduler.slot(self, ticket: Int, slot: Int) -> Slot<V, E>? {
  (try @waits.get(ticket)).slots.get(slot)
}
