// Releases the keys that the policy picks, and hands them out in batches.

part of scheduler

// Takes a batch that should be sent now, if there is one. `task_count` is how many tasks are
// either running or waiting here. The batch is in progress until `end_request` is called with it.
pub fn Scheduler.next_batch(edit self, now: MonotonicTime, task_count: Int) -> Batch<S, K>? {
  // No request is empty, or larger than its source's limit.
  claim if result is some(batch) {
    any source in 0..min(@plan.names.size, @plan.rules.size) {
      @plan.names[source] == batch.name and 1 <= batch.keys.size <= @plan.rules[source].max_batch
    }
  }

  // No key is left behind once it's released or due, wherever it is in its queue.
  claim if result is none {
    every line in @lines {
      line.ready.is_empty() and every entry in line.queue.entries() { now < entry.key.due }
    }
  }

  // A full request never waits while its source has room.
  claim if result is none {
    every source, line in @lines {
      line.queue.size < @plan.rules[source].max_batch
        or line.in_progress >= @plan.rules[source].max_in_progress
    }
  }

  // A batch counts against its own source, and only a key that's due takes one past its limit.
  claim every source, line in old @lines {
    @lines[source].in_progress
      == line.in_progress + if result?.name == @plan.names[source] { 1 } else { 0 }
  }

  claim @keeps_pace(old self, now)

  // Its keys are ones that were asked of its source, and taking it answers nothing.
  claim if result is some(batch) { @has_issued(batch) and batch.sent == now }
  claim every ticket: Ticket {
    identical(@waits.get(ticket)?.slots, (old @waits).get(ticket)?.slots)
  }

  // The whole round is released before any of it is sent. Otherwise a reply that came at once would
  // resume a task, which would hold the rest.
  while @release_next(now, task_count) {
    invariant @keeps_pace(old self, now) and @has_no_new_keys(old self)
  }

  source = try @send_order.next(@lines.map(line => line.first_ready()))
  @take_batch(source, now)
}

fn Scheduler.take_batch(edit self, source: Size, now: MonotonicTime) -> Batch<S, K> {
  require source < @lines.size
  claim @has_issued(result) and result.sent == now
  claim @lines.size == (old @lines).size and every other in 0..@lines.size {
    @load(other) == (old self).load(other) or (old @lines)[source].ready.is_empty()
  }

  claim result.name == @plan.names[source] and every other, line in old @lines {
    @lines[other].in_progress == line.in_progress + if other == source { 1 } else { 0 }
  }

  @lines[source].take_batch(@plan.names[source], @plan.rules[source].max_batch, now)
}

// Notes that a batch's fetching has ended. Returns whether its source had no room until now.
pub fn Scheduler.end_request(edit self, batch: Batch<S, K>) -> Bool {
  claim @has_one_request_fewer(old self, batch.name)
  claim if @has_gained_room(old self) { result }
  claim identical(self, Scheduler { ..old self, lines: @lines })
    and every source, line in @lines { line.differs_only_in_progress((old @lines)[source]) }

  source = @plan.position_of(batch.name) else panic("a batch's source is declared")
  had_room = @lines[source].has_room(@plan.rules[source])
  @lines[source].end_request()
  not had_room
}

// Takes one step toward releasing the keys that shouldn't be held any longer. Returns false if
// there are none.
fn Scheduler.release_next(edit self, now: MonotonicTime, task_count: Int) -> Bool {
  // While any task is running, keys are only released if they fill a request, or one of them is
  // due, or their source is on a cycle that has lapped it.
  claim if old @blocked_count != task_count {
    every source, line in old @lines {
      @lines[source].queue.size == line.queue.size
        or @lines[source].queue.size == line.queue.size - @plan.rules[source].max_batch
        or (line.queue.first() is some(oldest) and oldest.key.due <= now)
        or (@plan.rules[source].feeders.has(source) and (old self).is_lapped(source))
    }
  }

  claim @keeps_pace(old self, now) and have_same_requests(@lines, old @lines)
  claim @has_no_new_keys(old self)
  claim if not result {
    every source, line in @lines {
      line.queue.size < @plan.rules[source].max_batch
        or @load(source) >= @plan.rules[source].max_in_progress
    }
  }

  claim if not result {
    every line in @lines {
      every entry in line.queue.entries() { now < entry.key.due }
    }
  }

  claim every ticket: Ticket {
    identical(@waits.get(ticket)?.slots, (old @waits).get(ticket)?.slots)
  }

  // When every task is waiting, a cycle's sources take turns without being lapped.
  is_quiet = @blocked_count == task_count
  if is_quiet { @laps.clear() }

  backlogs = List.filled_by(@lines.size, source => Backlog {
    queued: @lines[source].queued(),
    first_blocked: @askers.first_blocked(source),
    first_unblocked: @askers.first_unblocked(source),
    has_room: @lines[source].has_room(@plan.rules[source]),
    is_lapped: @is_lapped(source),
  })

  match policy.choose(@plan.rules, backlogs, now, is_quiet) {
    :hold => false
    :release(source) => {
      @release(source)
      true
    }
    :search(kind) => {
      @askers.regroup()
      sources = policy.search(kind, @plan.rules, backlogs, @askers.blocked())
      for at, source in sources {
        invariant @has_no_new_keys(old self) and every other in 0..@lines.size {
          @load(other) <= (old self).load(other) + if sources[..at].has(other) { 1 } else { 0 }
        }

        @release(source)
      }

      not sources.is_empty()
    }
  }
}

fn Scheduler.is_lapped(self, source: Size) -> Bool {
  @lines[source].queued() is some(queued) and @laps.has_lapped(@plan.rules[source], queued.ticket)
}

fn Scheduler.release(edit self, source: Size) {
  require source < @lines.size
  claim @lines.size == (old @lines).size and identical(@waits, old @waits)
  claim every other, line in old @lines {
    released = if other == source { @plan.rules[source].max_batch } else { 0 }
    @lines[other].queue.size == max(line.queue.size - released, 0)
  }

  claim @has_no_new_keys(old self)

  // It adds at most one request, and only to this source.
  claim have_same_requests(@lines, old @lines) and every other in 0..@lines.size {
    @load(other) <= (old self).load(other) + if other == source { 1 } else { 0 }
  }

  ids = @lines[source].release(@plan.rules[source].max_batch)
  for id in ids { @note_released(id) }
  if ids.last() is some(newest) {
    @laps.note_release(@plan.rules[source], newest.ticket, @next_ticket)
  }
}

// The lookup's source no longer holds its tasks.
fn Scheduler.note_released(edit self, id: LookupId) {
  lookup = @lookups.get(id) else panic("a queued key has a lookup")
  for (ticket, _) in lookup.waiters { @askers.note_released(ticket, lookup.source) }
}

// Returns the time at which a key will be released, even if nothing else happens.
pub fn Scheduler.next_due(self) -> MonotonicTime? {
  // A caller that sleeps until then doesn't miss any key's time.
  claim every line in @lines {
    every entry in line.queue.entries() { result is some(time) and time <= entry.key.due }
  }

  // And it doesn't wake before some key is due.
  claim if result is some(time) {
    any line in @lines {
      line.queue.first() is some(oldest) and oldest.key.due == time
    }
  }

  @lines.filter_map(line => line.queued()?.due).min()
}

// Whether a key is due, and hasn't been sent.
pub fn Scheduler.has_due_key(self, now: MonotonicTime) -> Bool {
  @lines.any(line => line.has_due_key(now))
}

// Whether no queued key is due until `time` has passed.
pub spec fn Scheduler.can_wait(self, now: MonotonicTime, time: Duration) -> Bool {
  every line in @lines {
    every entry in line.queue.entries() { time <= entry.key.due - now }
  }
}

// A source's requests in progress, and those that its released keys will make.
spec fn Scheduler.load(self, source: Int) -> Int {
  require 0 <= source < @lines.size

  @lines[source].in_progress + @lines[source].ready.size.ceil_div(@plan.rules[source].max_batch)
}

// Whether each source that had no key due has kept to its limit, or gone no further past it.
spec fn Scheduler.keeps_pace(self, before: Scheduler<S, K, V, E>, now: MonotonicTime) -> Bool {
  @lines.size == before.lines.size and every source, line in before.lines {
    @load(source) <= max(before.load(source), @plan.rules[source].max_in_progress)
      or any entry in line.queue.entries() { entry.key.due <= now }
  }
}

spec fn Scheduler.has_no_new_keys(self, before: Scheduler<S, K, V, E>) -> Bool {
  @lines.size == before.lines.size and every source, line in @lines {
    every entry in line.queue.entries() { before.lines[source].queue.has(entry.key) }
  }
}

pub spec fn Scheduler.has_one_request_fewer(self, before: Scheduler<S, K, V, E>, name: S) -> Bool {
  @lines.size == before.lines.size and every source, line in before.lines {
    @lines[source].in_progress
      == line.in_progress - if @plan.position_of(name) == source { 1 } else { 0 }
  }
}

pub spec fn Scheduler.has_gained_room(self, before: Scheduler<S, K, V, E>) -> Bool {
  any source in 0..min(@lines.size, before.lines.size) {
    @load(source) < @plan.rules[source].max_in_progress <= before.load(source)
  }
}
