// The state of one run: which keys are queued, sent or remembered, and which tasks are waiting for
// them. It never waits or reads a clock. Its caller passes in the time, sends the batches and wakes
// the tasks.

import ./answer { Answer }
import ./askers { Asked, Askers }
import ./backlog { Backlog, Ticket }
import ./laps { Laps }
import ./line { Batch, Line, LookupId }
import ./plan { Plan }
import ./policy
import ./send_order { SendOrder }

// One key that has no answer yet. All the slots that want it in the meantime share it. A wait that
// ends early stays in `waiters`, to save a search, so `wanted_by` counts the slots that are left.
type Lookup<K> { source: Size, key: K, waiters: List<(Ticket, Size)> = [], wanted_by: Int = 0 }

// One of the keys that a task asked for.
type Slot<V, E> = pending(LookupId) | settled(Answer<V, E>)

// A task's wait.
type Wait<V, E> { slots: List<Slot<V, E>>, pending_count: Int }

pub type Scheduler<S: Key + Copy + Owned, K: Key + Copy + Owned, V: Copy + Owned, E: Copy + Owned> {
  plan: Plan<S>,
  lines: List<Line<K, V, E>>,
  askers: Askers,
  laps: Laps,  // since every task was last waiting
  lookups: Map<LookupId, Lookup<K>> = Map(),
  waits: Map<Ticket, Wait<V, E>> = Map(),
  next_ticket: Ticket = 0,
  send_order: SendOrder = SendOrder {},
  blocked_count: Int = 0,                                 // the waits that have a pending slot
  asked: ProofOnly<List<List<(S, K)>>> = proof_only([]),  // what each ticket asked for
}
  claim @lines.size == @plan.names.size and @asked.size == @next_ticket

  // A request only starts to count as it's taken, and stops as it ends. Nothing else uses up room.
  claim every pub method except [next_batch, end_request] {
    have_same_requests(@lines, old @lines)
      and every source, line in @lines { line.ready.size <= (old @lines)[source].ready.size }
  }

  // Each source's memory has the limits that it was declared with.
  claim @lines.size == @plan.rules.size and every source, line in @lines {
    line.memory.limit == @plan.rules[source].max_remembered
      and line.memory.max_age == @plan.rules[source].max_age
  }

  // Sending, answering and ending waits don't change what's remembered.
  claim every pub method except [ask, remember, forget, forget_all, supply] {
    @lines.size == (old @lines).size
      and every source, line in @lines { identical(line.memory, (old @lines)[source].memory) }
  }

  // A lookup's id stands for the source and key that its first slot asked for. It's only filed
  // under those, and only joined by slots that asked for the same.
  claim every source, line in @lines {
    every key, id in line.open { stands_for(@asked, id, @plan.names[source], key) }
  }

  claim every source, line in @lines {
    every entry in line.queue.entries() {
      stands_for(@asked, entry.key, @plan.names[source], entry.value)
    }
  }

  claim every source, line in @lines {
    every entry in line.ready.entries() {
      stands_for(@asked, entry.key, @plan.names[source], entry.value)
    }
  }

  claim every id, lookup in @lookups {
    lookup.source < @lines.size
      and stands_for(@asked, id, @plan.names[lookup.source], lookup.key)
      and every waiter in lookup.waiters {
        has_asked(@asked, waiter.0, waiter.1, @plan.names[lookup.source], lookup.key)
      }
  }

  // Nothing that's shared was sent after `last_sent`.
  claim every line in @lines {
    every _, id in line.open {
      line.is_unsent(id) or (line.last_sent is some(last) and id <= last)
    }
  }

  // The counts are exact.
  claim every _, wait in @waits {
    wait.pending_count == wait.slots.count(slot => slot is :pending(_))
  }
  claim @blocked_count == @waits.values().count(wait => wait.pending_count > 0)

  // A lookup lists a slot only once, and only one that's waiting for it, so none is answered twice.
  claim every ticket, _ in @waits { ticket < @next_ticket }
  claim every id, lookup in @lookups {
    every waiter in lookup.waiters { @awaits(waiter.0, waiter.1, id) }
  }

  claim every _, lookup in @lookups {
    every second in 0..lookup.waiters.size {
      every first in 0..second { lookup.waiters[first] != lookup.waiters[second] }
    }
  }

  // What was asked is never rewritten, so a batch stands for the same keys when its reply comes.
  claim every pub method {
    @asked.size >= (old @asked).size and @asked[..(old @asked).size] == old @asked
  }

  // A wait that has ended never comes back, and one that goes on keeps its number of slots.
  claim every pub method {
    @next_ticket >= old @next_ticket and every ticket: Ticket {
      if ticket < old @next_ticket and @waits.get(ticket) is some(wait) {
        (old @waits).get(ticket) is some(before) and before.slots.size == wait.slots.size
      }
    }
  }

pub fn Scheduler.new(take plan: Plan<S>) -> Scheduler<S, K, V, E> {
  claim every source in 0..result.lines.size { result.load(source) == 0 }

  lines = plan.rules.map(rules => Line<K, V, E>.new(rules))
  (askers, laps) = (Askers.new(lines.size), Laps.new(lines.size))
  Scheduler { plan, lines, askers, laps }
}

// Begins a wait for these keys. `now` must not go backward from one call to the next.
pub fn Scheduler.ask(edit self, wanted: [(S, K)], now: MonotonicTime) -> Ticket {
  claim old @next_ticket <= result < @next_ticket
  claim @waits.get(result) is some(wait) and wait.slots.size == wanted.size
  claim @asked == old @asked + [wanted] and result == (old @asked).size

  // Each key waits for an answer, unless its source is undeclared or remembers one for that key. No
  // other wait is touched.
  claim @waits.get(result) is some(wait) and every at, slot in wait.slots {
    (old self).is_new_slot(slot, wanted[at].0, wanted[at].1, now)
  }

  // Asking doesn't change or renew what's remembered.
  claim have_same_answers(@lines, old @lines)

  claim every other: Ticket {
    other == result or identical(@waits.get(other), (old @waits).get(other))
  }

  // A key that it queues is due after its own source's delay.
  claim every source, line in @lines {
    every entry in line.queue.entries() {
      (old @lines)[source].queue.has(entry.key)
        or entry.key.due == now + @plan.rules[source].max_delay
    }
  }

  ticket = @next_ticket
  @next_ticket += 1
  @asked = proof_only(@asked + [wanted])

  var wait = Wait<V, E> { slots: [], pending_count: 0 }
  var sources = Asked {}
  for slot, (name, key) in wanted {
    invariant wait.slots.size == slot
    invariant wait.pending_count == wait.slots.count(each => each is :pending(_))
    invariant @lines.size == (old @lines).size
    invariant have_same_answers(@lines, old @lines)
    invariant every at, each in wait.slots {
      (old self).is_new_slot(each, wanted[at].0, wanted[at].1, now)
    }

    invariant every source, line in @lines {
      every entry in line.queue.entries() {
        (old @lines)[source].queue.has(entry.key)
          or entry.key.due == now + @plan.rules[source].max_delay
      }
    }

    invariant every id, lookup in @lookups {
      every waiter in lookup.waiters {
        if waiter.0 == ticket { wait.is_waiting_for(id, waiter.1) }
      }
    }

    source = @plan.position_of(name) else {
      wait.slots.push(:settled(:failed(:undeclared_source)))
      continue
    }

    edit line = @lines[source]
    if line.recall(key, now) is some(answer) {
      sources.not_held.add(source)
      wait.slots.push(:settled(answer))
      continue
    }

    id = line.open_lookup(key, LookupId { due: now + @plan.rules[source].max_delay, ticket, slot })
    edit lookup = @lookups.get_or_insert_by(id, () => Lookup { source, key })
    lookup.waiters.push((ticket, slot))
    lookup.wanted_by += 1
    if line.queue.has(id) { sources.held.increment(source) } else { sources.not_held.add(source) }
    wait.slots.push(:pending(id))
    wait.pending_count += 1
  }

  if wait.pending_count > 0 { @blocked_count += 1 }
  @askers.add(@plan.rules, ticket, sources)
  @waits[ticket] = wait
  ticket
}

// Takes a batch that should be sent now, if there is one. `task_count` is how many tasks are
// either running or waiting here. The batch is in progress until `end_request` is called with it.
pub fn Scheduler.next_batch(edit self, now: MonotonicTime, task_count: Int) -> Batch<S, K>? {
  // No request is empty, or larger than its source's limit.
  claim if result is some(batch) {
    any source in 0..min(@plan.names.size, @plan.rules.size) {
      @plan.names[source] == batch.name and 1 <= batch.keys.size <= @plan.rules[source].max_batch
    }
  }

  // No key is left behind once it's released or due, wherever it is in its queue.
  claim if result is none {
    every line in @lines {
      line.ready.is_empty() and every entry in line.queue.entries() { now < entry.key.due }
    }
  }

  // A full request never waits while its source has room.
  claim if result is none {
    every source, line in @lines {
      line.queue.size < @plan.rules[source].max_batch
        or line.in_progress >= @plan.rules[source].max_in_progress
    }
  }

  // A batch counts against its own source, and only a key that's due takes one past its limit.
  claim every source, line in old @lines {
    @lines[source].in_progress
      == line.in_progress + if result?.name == @plan.names[source] { 1 } else { 0 }
  }

  claim @keeps_pace(old self, now)

  // Its keys are ones that were asked of its source, and taking it answers nothing.
  claim if result is some(batch) { @has_issued(batch) and batch.sent == now }
  claim every ticket: Ticket {
    identical(@waits.get(ticket)?.slots, (old @waits).get(ticket)?.slots)
  }

  // The whole round is released before any of it is sent. Otherwise a reply that came at once would
  // resume a task, which would hold the rest.
  while @release_next(now, task_count) {
    invariant @keeps_pace(old self, now) and @has_no_new_keys(old self)
  }

  source = try @send_order.next(@lines.map(line => line.first_ready()))
  @take_batch(source, now)
}

fn Scheduler.take_batch(edit self, source: Size, now: MonotonicTime) -> Batch<S, K> {
  require source < @lines.size
  claim @has_issued(result) and result.sent == now
  claim @lines.size == (old @lines).size and every other in 0..@lines.size {
    @load(other) == (old self).load(other) or (old @lines)[source].ready.is_empty()
  }

  @lines[source].take_batch(@plan.names[source], @plan.rules[source].max_batch, now)
}

// Notes that a batch's fetching has ended. Returns whether its source had no room until now.
pub fn Scheduler.end_request(edit self, batch: Batch<S, K>) -> Bool {
  claim @has_one_request_fewer(old self, batch.name)
  claim if @has_gained_room(old self) { result }
  claim identical(self, Scheduler { ..old self, lines: @lines })
    and every source, line in @lines { line.differs_only_in_progress((old @lines)[source]) }

  source = @plan.position_of(batch.name) else panic("a batch's source is declared")
  had_room = @lines[source].has_room(@plan.rules[source])
  @lines[source].end_request()
  not had_room
}

// Takes one step toward releasing the keys that shouldn't be held any longer. Returns false if
// there are none.
fn Scheduler.release_next(edit self, now: MonotonicTime, task_count: Int) -> Bool {
  // While any task is running, keys are only released if they fill a request, or one of them is
  // due, or their source is on a cycle that has lapped it.
  claim if old @blocked_count != task_count {
    every source, line in old @lines {
      @lines[source].queue.size == line.queue.size
        or @lines[source].queue.size == line.queue.size - @plan.rules[source].max_batch
        or (line.queue.first() is some(oldest) and oldest.key.due <= now)
        or (@plan.rules[source].feeders.has(source) and (old self).is_lapped(source))
    }
  }

  claim @keeps_pace(old self, now) and have_same_requests(@lines, old @lines)
  claim @has_no_new_keys(old self)
  claim if not result {
    every source, line in @lines {
      line.queue.size < @plan.rules[source].max_batch
        or @load(source) >= @plan.rules[source].max_in_progress
    }
  }

  claim if not result {
    every line in @lines {
      every entry in line.queue.entries() { now < entry.key.due }
    }
  }

  claim every ticket: Ticket {
    identical(@waits.get(ticket)?.slots, (old @waits).get(ticket)?.slots)
  }

  // When every task is waiting, a cycle's sources take turns without being lapped.
  is_quiet = @blocked_count == task_count
  if is_quiet { @laps.clear() }

  backlogs = List.filled_by(@lines.size, source => Backlog {
    queued: @lines[source].queued(),
    first_blocked: @askers.first_blocked(source),
    first_unblocked: @askers.first_unblocked(source),
    has_room: @lines[source].has_room(@plan.rules[source]),
    is_lapped: @is_lapped(source),
  })

  match policy.choose(@plan.rules, backlogs, now, is_quiet) {
    :hold => false
    :release(source) => {
      @release(source)
      true
    }
    :search(kind) => {
      @askers.regroup()
      sources = policy.search(kind, @plan.rules, backlogs, @askers.blocked())
      for at, source in sources {
        invariant @has_no_new_keys(old self) and every other in 0..@lines.size {
          @load(other) <= (old self).load(other) + if sources[..at].has(other) { 1 } else { 0 }
        }

        @release(source)
      }

      not sources.is_empty()
    }
  }
}

fn Scheduler.is_lapped(self, source: Size) -> Bool {
  @lines[source].queued() is some(queued) and @laps.has_lapped(@plan.rules[source], queued.ticket)
}

fn Scheduler.release(edit self, source: Size) {
  require source < @lines.size
  claim @lines.size == (old @lines).size and identical(@waits, old @waits)
  claim every other, line in old @lines {
    released = if other == source { @plan.rules[source].max_batch } else { 0 }
    @lines[other].queue.size == max(line.queue.size - released, 0)
  }

  claim @has_no_new_keys(old self)

  // It adds at most one request, and only to this source.
  claim have_same_requests(@lines, old @lines) and every other in 0..@lines.size {
    @load(other) <= (old self).load(other) + if other == source { 1 } else { 0 }
  }

  ids = @lines[source].release(@plan.rules[source].max_batch)
  for id in ids { @note_released(id) }
  if ids.last() is some(newest) {
    @laps.note_release(@plan.rules[source], newest.ticket, @next_ticket)
  }
}

// The lookup's source no longer holds its tasks.
fn Scheduler.note_released(edit self, id: LookupId) {
  lookup = @lookups.get(id) else panic("a queued key has a lookup")
  for (ticket, _) in lookup.waiters { @askers.note_released(ticket, lookup.source) }
}

// Returns the time at which a key will be released, even if nothing else happens.
pub fn Scheduler.next_due(self) -> MonotonicTime? {
  // A caller that sleeps until then doesn't miss any key's time.
  claim every line in @lines {
    every entry in line.queue.entries() { result is some(time) and time <= entry.key.due }
  }

  // And it doesn't wake before some key is due.
  claim if result is some(time) {
    any line in @lines {
      line.queue.first() is some(oldest) and oldest.key.due == time
    }
  }

  @lines.filter_map(line => line.queued()?.due).min()
}

// Whether a key is due, and hasn't been sent.
pub fn Scheduler.has_due_key(self, now: MonotonicTime) -> Bool {
  @lines.any(line => line.has_due_key(now))
}

// Stores each of a batch's answers that a new lookup could still have shared. This has to come
// before `deliver`, which ends the sharing.
pub fn Scheduler.remember(
  edit self,
  batch: Batch<S, K>,
  answers: [Answer<V, E>],
  now: MonotonicTime,
) {
  require answers.size == batch.keys.size

  // A key only gains the batch's own answer for it, until that's too old, and only if its lookup is
  // still shared.
  claim every source, line in @lines {
    every key: K, time: MonotonicTime {
      if line.memory.answer_at(key, time) is some(answer) {
        identical((old @lines)[source].memory.answer_at(key, time), answer)
          or any at in 0..answers.size {
            @plan.names[source] == batch.name
              and batch.keys[at] == key
              and identical(answer, answers[at])
              and time < batch.sent + @plan.rules[source].max_age
              and line.shared_lookup(key) == batch.ids[at]
          }
      }
    }
  }

  source = @plan.position_of(batch.name) else panic("a batch's source is declared")
  @lines[source].remember(batch, answers, now)
}

// Records an answer for each of a batch's keys, and returns the waits that are now complete.
pub fn Scheduler.deliver(edit self, batch: Batch<S, K>, answers: [Answer<V, E>]) -> List<Ticket> {
  require answers.size == batch.keys.size

  // A slot is only given the answer for the source and key that it asked for, and only if it had
  // none.
  claim if (old self).has_issued(batch) { @has_only_own_answers(old self, batch, answers) }

  // It returns just the waits whose last answer this was.
  claim @has_just_completed(old self, result)

  var completed = List<Ticket>()
  for at, id in batch.ids {
    // Both claims hold after each key, and after each slot that's waiting for it.
    invariant if (old self).has_issued(batch) { @has_only_own_answers(old self, batch, answers) }
    invariant @has_just_completed(old self, completed)

    lookup = @close_lookup(id) else continue
    for done, (ticket, slot) in lookup.waiters {
      invariant if (old self).has_issued(batch) { @has_only_own_answers(old self, batch, answers) }
      invariant @has_just_completed(old self, completed)
      invariant every later in done..lookup.waiters.size {
        @awaits(lookup.waiters[later].0, lookup.waiters[later].1, id)
      }

      if @settle(ticket, slot, id, answers[at]) { completed.push(ticket) }
    }
  }

  completed
}

// Gives a slot the answer to its lookup, which has been closed. Returns whether that completes its
// wait.
fn Scheduler.settle(
  edit self,
  ticket: Ticket,
  slot: Size,
  id: LookupId,
  answer: Answer<V, E>,
) -> Bool {
  proved require @awaits(ticket, slot, id) and not @lookups.has(id)
  claim every other: Ticket, other_slot: Size {
    if other == ticket and other_slot == slot and (old @waits).has(ticket) {
      @slot(other, other_slot) is some(:settled(given)) and identical(given, answer)
    } else {
      identical(@slot(other, other_slot), (old self).slot(other, other_slot))
    }
  }

  claim every other: Ticket { @waits.has(other) == (old @waits).has(other) }
  claim every other: Ticket {
    @has_all_answers(other) == ((old self).has_all_answers(other) or (result and other == ticket))
  }

  edit wait = @waits.get(ticket) else return false
  wait.slots[slot] = :settled(answer)
  wait.pending_count -= 1
  if wait.pending_count > 0 { return false }
  @blocked_count -= 1
  true
}

// Drops the key's answer, and stops sharing any request for it. Returns false if the source is
// undeclared.
pub fn Scheduler.forget(edit self, name: S, key: K) -> Bool {
  claim result == (@plan.position_of(name) is not none)
  claim every time: MonotonicTime { @remembered(name, key, time) is none }
  claim not @shares_request(name, key)

  source = @plan.position_of(name) else return false
  @lines[source].forget(key)
  true
}

// The same, for all of a source's keys.
pub fn Scheduler.forget_all(edit self, name: S) -> Bool {
  claim result == (@plan.position_of(name) is not none)
  claim every key: K, time: MonotonicTime { @remembered(name, key, time) is none }
  claim every key: K { not @shares_request(name, key) }

  source = @plan.position_of(name) else return false
  @lines[source].forget_all()
  true
}

// Forgets the key, and stores this value for it. Returns the waits that are now complete, or none
// if the source is undeclared.
pub fn Scheduler.supply(edit self, name: S, key: K, value: V, now: MonotonicTime) -> List<Ticket>? {
  claim (result is none) == (@plan.position_of(name) is none)
  claim every time: MonotonicTime {
    if @remembered(name, key, time) is some(answer) {
      answer is :found(kept) and identical(kept, value)
    }
  }

  claim if result is some(tickets) { @has_just_completed(old self, tickets) }

  source = try @plan.position_of(name)
  @lines[source].supply(key, value, now)

  // A lookup that's still shared hasn't been sent, so the value stands in for its reply.
  id = @lines[source].shared_lookup(key) else return []
  if @lines[source].queue.has(id) { @note_released(id) }
  @deliver(Batch<S, K>.supplied(name, key, id, now), [:found(value)])
}

pub fn Scheduler.is_complete(self, ticket: Ticket) -> Bool {
  claim result == @has_all_answers(ticket)

  @waits.get(ticket) is some(wait) and wait.pending_count == 0
}

// Ends a wait, and returns its answers in the order that they were asked for. Those that haven't
// arrived are canceled. Returns none if the wait has already ended.
pub fn Scheduler.collect(edit self, ticket: Ticket) -> List<Answer<V, E>>? {
  // A wait ends once, and ending it leaves the others as they were.
  claim (result is not none) == (old @waits).has(ticket) and not @waits.has(ticket)
  claim every other: Ticket {
    other == ticket or identical(@waits.get(other), (old @waits).get(other))
  }

  // There's one answer for each slot, in order, and none that has arrived is lost.
  claim if result is some(answers) and (old @waits).get(ticket) is some(wait) {
    answers.size == wait.slots.size and every at, slot in wait.slots {
      match slot {
        :settled(answer) => identical(answers[at], answer)
        :pending(_) => answers[at] is :failed(:canceled)
      }
    }
  }

  wait = try @waits.swap_remove(ticket)
  @askers.remove(ticket)
  if wait.pending_count > 0 { @blocked_count -= 1 }
  for slot in wait.slots {
    if slot is :pending(id) { @withdraw(id) }
  }

  wait.slots.map(slot => match slot {
    :settled(answer) => answer
    :pending(_) => :failed(:canceled)
  })
}

// One slot no longer wants this lookup, which is closed if none does.
fn Scheduler.withdraw(edit self, id: LookupId) {
  edit lookup = @lookups.get(id) else panic("a pending slot has a lookup")
  @lines[lookup.source].give_up(lookup.key, id)
  lookup.wanted_by -= 1
  if lookup.wanted_by == 0 { _ = @close_lookup(id) }
}

fn Scheduler.close_lookup(edit self, id: LookupId) -> Lookup<K>? {
  lookup = try @lookups.swap_remove(id)
  @lines[lookup.source].close_lookup(lookup.key, id)
  lookup
}

// Whether no queued key is due until `time` has passed.
pub spec fn Scheduler.can_wait(self, now: MonotonicTime, time: Duration) -> Bool {
  every line in @lines {
    every entry in line.queue.entries() { time <= entry.key.due - now }
  }
}

// A source's requests in progress, and those that its released keys will make.
spec fn Scheduler.load(self, source: Int) -> Int {
  require 0 <= source < @lines.size

  @lines[source].in_progress + @lines[source].ready.size.ceil_div(@plan.rules[source].max_batch)
}

// Whether each source that had no key due has kept to its limit, or gone no further past it.
spec fn Scheduler.keeps_pace(self, before: Scheduler<S, K, V, E>, now: MonotonicTime) -> Bool {
  @lines.size == before.lines.size and every source, line in before.lines {
    @load(source) <= max(before.load(source), @plan.rules[source].max_in_progress)
      or any entry in line.queue.entries() { entry.key.due <= now }
  }
}

spec fn Scheduler.has_no_new_keys(self, before: Scheduler<S, K, V, E>) -> Bool {
  @lines.size == before.lines.size and every source, line in @lines {
    every entry in line.queue.entries() { before.lines[source].queue.has(entry.key) }
  }
}

pub spec fn Scheduler.has_one_request_fewer(self, before: Scheduler<S, K, V, E>, name: S) -> Bool {
  @lines.size == before.lines.size and every source, line in before.lines {
    @lines[source].in_progress
      == line.in_progress - if @plan.position_of(name) == source { 1 } else { 0 }
  }
}

pub spec fn Scheduler.has_gained_room(self, before: Scheduler<S, K, V, E>) -> Bool {
  any source in 0..min(@lines.size, before.lines.size) {
    @load(source) < @plan.rules[source].max_in_progress <= before.load(source)
  }
}

pub spec fn Scheduler.has_all_answers(self, ticket: Int) -> Bool {
  @waits.get(ticket) is some(wait) and wait.slots.count(slot => slot is :pending(_)) == 0
}

// Whether `tickets` has the waits that have all their answers, and didn't before.
spec fn Scheduler.has_just_completed(
  self,
  before: Scheduler<S, K, V, E>,
  tickets: [Ticket],
) -> Bool {
  every ticket: Ticket {
    if before.has_all_answers(ticket) {
      @has_all_answers(ticket) and not tickets.has(ticket)
    } else {
      @has_all_answers(ticket) == tickets.has(ticket)
    }
  }
}

// Whether each slot that has changed was pending, and now holds the batch's answer for the source
// and key that it asked for.
spec fn Scheduler.has_only_own_answers(
  self,
  before: Scheduler<S, K, V, E>,
  batch: Batch<S, K>,
  answers: [Answer<V, E>],
) -> Bool {
  every ticket: Ticket, slot: Size {
    identical(@slot(ticket, slot), before.slot(ticket, slot))
      or any at in 0..min(batch.keys.size, answers.size) {
        has_asked(@asked, ticket, slot, batch.name, batch.keys[at])
          and before.slot(ticket, slot) is some(:pending(_))
          and @slot(ticket, slot) is some(:settled(answer))
          and identical(answer, answers[at])
      }
  }
}

// The answer that a lookup would get from memory at that time.
spec fn Scheduler.remembered(self, name: S, key: K, time: MonotonicTime) -> Answer<V, E>? {
  (try @lines.get(try @plan.position_of(name))).memory.answer_at(key, time)
}

// Whether this is how a slot should begin, if it asks for that key at that time.
spec fn Scheduler.is_new_slot(
  self,
  slot: Slot<V, E>,
  name: S,
  key: K,
  time: MonotonicTime,
) -> Bool {
  if @plan.position_of(name) is none {
    slot is :settled(:failed(:undeclared_source))
  } else if @remembered(name, key, time) is some(answer) {
    slot is :settled(given) and identical(given, answer)
  } else {
    slot is :pending(_)
  }
}

// Whether a lookup would join a request that has been sent.
spec fn Scheduler.shares_request(self, name: S, key: K) -> Bool {
  @plan.position_of(name) is some(source)
    and @lines.get(source) is some(line)
    and line.shared_lookup(key) is some(id)
    and not line.queue.has(id)
    and not line.ready.has(id)
}

spec fn have_same_answers<K: Key + Copy + Owned, V: Copy + Owned, E: Copy + Owned>(
  lines: [Line<K, V, E>],
  before: [Line<K, V, E>],
) -> Bool {
  lines.size == before.size and every source, line in lines {
    every key: K, time: MonotonicTime {
      identical(line.memory.answer_at(key, time), before[source].memory.answer_at(key, time))
    }
  }
}

spec fn have_same_requests<K: Key + Copy + Owned, V: Copy + Owned, E: Copy + Owned>(
  lines: [Line<K, V, E>],
  before: [Line<K, V, E>],
) -> Bool {
  lines.size == before.size
    and every source, line in lines { line.in_progress == before[source].in_progress }
}

spec fn Scheduler.slot(self, ticket: Int, slot: Int) -> Slot<V, E>? {
  (try @waits.get(ticket)).slots.get(slot)
}

// Whether a slot is waiting for this lookup, unless its wait has ended.
spec fn Scheduler.awaits(self, ticket: Int, slot: Int, id: LookupId) -> Bool {
  if @waits.get(ticket) is some(wait) { wait.is_waiting_for(id, slot) } else { true }
}

spec fn Wait.is_waiting_for(self, id: LookupId, slot: Int) -> Bool {
  0 <= slot < @slots.size and @slots[slot] is :pending(own) and own == id
}

// Whether each of a batch's ids stands for the key beside it.
spec fn Scheduler.has_issued(self, batch: Batch<S, K>) -> Bool {
  every at, id in batch.ids { stands_for(@asked, id, batch.name, batch.keys[at]) }
}

spec fn has_asked<S: Exact, K: Exact>(
  asked: [List<(S, K)>],
  ticket: Int,
  slot: Int,
  name: S,
  key: K,
) -> Bool {
  0 <= ticket < asked.size
    and 0 <= slot < asked[ticket].size
    and identical(asked[ticket][slot], (name, key))
}

spec fn stands_for<S: Exact, K: Exact>(
  asked: [List<(S, K)>],
  id: LookupId,
  name: S,
  key: K,
) -> Bool {
  has_asked(asked, id.ticket, id.slot, name, key)
}
