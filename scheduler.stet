// The state of one run: which keys are queued, sent or remembered, and which tasks are waiting for
// them. It never waits or reads a clock. Its caller passes in the time, sends the batches and wakes
// the tasks.
//
// This file has the state and what's always true of it. The operations are in its parts, and each
// source's own share is in line.stet.

part scheduler/waiting, scheduler/sending, scheduler/answering

import ./answer { Answer }
import ./askers { Asked, Askers }
import ./backlog { Backlog, Ticket }
import ./laps { Laps }
import ./line { Batch, Line, LookupId }
import ./plan { Plan }
import ./policy
import ./send_order { SendOrder }

// One key that has no answer yet. All the slots that want it in the meantime share it. A wait that
// ends early stays in `waiters`, to save a search, so `wanted_by` counts the slots that are left.
type Lookup<K> { source: Size, key: K, waiters: List<(Ticket, Size)> = [], wanted_by: Int = 0 }

// One of the keys that a task asked for.
type Slot<V, E> = pending(LookupId) | settled(Answer<V, E>)

// A task's wait.
type Wait<V, E> { slots: List<Slot<V, E>>, pending_count: Int }

pub type Scheduler<S: Key + Copy + Owned, K: Key + Copy + Owned, V: Copy + Owned, E: Copy + Owned> {
  plan: Plan<S>,
  lines: List<Line<K, V, E>>,
  askers: Askers,
  laps: Laps,  // since every task was last waiting
  lookups: Map<LookupId, Lookup<K>> = Map(),
  waits: Map<Ticket, Wait<V, E>> = Map(),
  next_ticket: Ticket = 0,
  send_order: SendOrder = SendOrder {},
  blocked_count: Int = 0,                                 // the waits that have a pending slot
  asked: ProofOnly<List<List<(S, K)>>> = proof_only([]),  // what each ticket asked for
}
  claim @lines.size == @plan.names.size and @asked.size == @next_ticket

  // A request only starts to count as it's taken, and stops as it ends. Nothing else uses up room.
  claim every pub method except [next_batch, end_request] {
    have_same_requests(@lines, old @lines)
      and every source, line in @lines { line.ready.size <= (old @lines)[source].ready.size }
  }

  // Each source's memory has the limits that it was declared with.
  claim @lines.size == @plan.rules.size and every source, line in @lines {
    line.memory.limit == @plan.rules[source].max_remembered
      and line.memory.max_age == @plan.rules[source].max_age
  }

  // Sending, answering and ending waits don't change what's remembered.
  claim every pub method except [ask, remember, forget, forget_all, supply] {
    @lines.size == (old @lines).size
      and every source, line in @lines { identical(line.memory, (old @lines)[source].memory) }
  }

  // A lookup's id stands for the source and key that its first slot asked for. It's only filed
  // under those, and only joined by slots that asked for the same.
  claim every source, line in @lines {
    every key, id in line.open { stands_for(@asked, id, @plan.names[source], key) }
  }

  claim every source, line in @lines {
    every entry in line.queue.entries() {
      stands_for(@asked, entry.key, @plan.names[source], entry.value)
    }
  }

  claim every source, line in @lines {
    every entry in line.ready.entries() {
      stands_for(@asked, entry.key, @plan.names[source], entry.value)
    }
  }

  claim every id, lookup in @lookups {
    lookup.source < @lines.size
      and stands_for(@asked, id, @plan.names[lookup.source], lookup.key)
      and every waiter in lookup.waiters {
        has_asked(@asked, waiter.0, waiter.1, @plan.names[lookup.source], lookup.key)
      }
  }

  // Nothing that's shared was sent after `last_sent`.
  claim every line in @lines {
    every _, id in line.open {
      line.is_unsent(id) or (line.last_sent is some(last) and id <= last)
    }
  }

  // The counts are exact.
  claim every _, wait in @waits {
    wait.pending_count == wait.slots.count(slot => slot is :pending(_))
  }
  claim @blocked_count == @waits.values().count(wait => wait.pending_count > 0)

  // A lookup lists a slot only once, and only one that's waiting for it, so none is answered twice.
  claim every ticket, _ in @waits { ticket < @next_ticket }
  claim every id, lookup in @lookups {
    every waiter in lookup.waiters { @awaits(waiter.0, waiter.1, id) }
  }

  claim every _, lookup in @lookups {
    every second in 0..lookup.waiters.size {
      every first in 0..second { lookup.waiters[first] != lookup.waiters[second] }
    }
  }

  // What was asked is never rewritten, so a batch stands for the same keys when its reply comes.
  claim every pub method {
    @asked.size >= (old @asked).size and @asked[..(old @asked).size] == old @asked
  }

  // A wait that has ended never comes back, and one that goes on keeps its number of slots.
  claim every pub method {
    @next_ticket >= old @next_ticket and every ticket: Ticket {
      if ticket < old @next_ticket and @waits.get(ticket) is some(wait) {
        (old @waits).get(ticket) is some(before) and before.slots.size == wait.slots.size
      }
    }
  }

pub fn Scheduler.new(take plan: Plan<S>) -> Scheduler<S, K, V, E> {
  claim every source in 0..result.lines.size { result.load(source) == 0 }

  lines = plan.rules.map(rules => Line<K, V, E>.new(rules))
  (askers, laps) = (Askers.new(lines.size), Laps.new(lines.size))
  Scheduler { plan, lines, askers, laps }
}

spec fn have_same_requests<K: Key + Copy + Owned, V: Copy + Owned, E: Copy + Owned>(
  lines: [Line<K, V, E>],
  before: [Line<K, V, E>],
) -> Bool {
  lines.size == before.size
    and every source, line in lines { line.in_progress == before[source].in_progress }
}

// Whether a slot is waiting for this lookup, unless its wait has ended.
spec fn Scheduler.awaits(self, ticket: Int, slot: Int, id: LookupId) -> Bool {
  if @waits.get(ticket) is some(wait) { wait.is_waiting_for(id, slot) } else { true }
}

spec fn Wait.is_waiting_for(self, id: LookupId, slot: Int) -> Bool {
  0 <= slot < @slots.size and @slots[slot] is :pending(own) and own == id
}

// Whether each of a batch's ids stands for the key beside it.
spec fn Scheduler.has_issued(self, batch: Batch<S, K>) -> Bool {
  every at, id in batch.ids { stands_for(@asked, id, batch.name, batch.keys[at]) }
}

spec fn has_asked<S: Exact, K: Exact>(
  asked: [List<(S, K)>],
  ticket: Int,
  slot: Int,
  name: S,
  key: K,
) -> Bool {
  0 <= ticket < asked.size
    and 0 <= slot < asked[ticket].size
    and identical(asked[ticket][slot], (name, key))
}

spec fn stands_for<S: Exact, K: Exact>(
  asked: [List<(S, K)>],
  id: LookupId,
  name: S,
  key: K,
) -> Bool {
  has_asked(asked, id.ticket, id.slot, name, key)
}
