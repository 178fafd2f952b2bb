// One source's share of a run's state: its keys, its requests and the answers that it remembers.
// The scheduler keeps what spans the sources, such as who is waiting for each key.

import sorted { SortedMap }
import ./answer { Answer }
import ./backlog { Queued, Ticket }
import ./memory { Memory }
import ./plan { BatchLimit, Rules }
import ./send_order { Ready }

// Identifies a lookup by the slot that first asked for it. Ids aren't reused, and a queue is
// sorted by them, so the most urgent key is at its front.
pub data LookupId { due: MonotonicTime, ticket: Ticket, slot: Size }

pub LookupId is Ordered

// A request to make. Its keys are all different.
pub type Batch<S, K> {
  pub readonly name: S,
  pub readonly keys: List<K>,
  internal readonly ids: List<LookupId>,
  internal readonly sent: MonotonicTime,
} where ids.size == keys.size

// A batch of one key that's never sent, since a value has been supplied in place of its reply.
internal fn Batch.supplied(
  take name: S,
  take key: K,
  id: LookupId,
  now: MonotonicTime,
) -> Batch<S, K> {
  Batch { name, keys: [key], ids: [id], sent: now }
}

// A key is held in `queue` until it's released, and is then in `ready` until the sender takes it.
// `open` has the lookups that a task may join: those in both, and those that have been sent, until
// a task gives up on them or forgets them.
//
// Keys are sent in order of their ids. So forgetting them all doesn't search `open`. It only notes
// the last that was sent, and `shared_lookup` ignores those up to it.
pub type Line<K: Key + Copy + Owned, V: Copy + Owned, E: Copy + Owned> {
  pub readonly queue: SortedMap<LookupId, K>,
  pub readonly ready: SortedMap<LookupId, K>,
  pub readonly open: Map<K, LookupId> = Map(),
  pub readonly last_sent: LookupId? = none,
  last_forgotten: LookupId? = none,
  pub readonly in_progress: Int = 0,  // how many of its batches are taken, and haven't ended
  pub readonly memory: Memory<K, V, E>,
}
  claim @queue.is_valid() and @ready.is_valid()

internal fn Line.new(rules: Rules) -> Line<K, V, E> {
  memory = Memory<K, V, E>.new(rules.max_remembered, rules.max_age)
  Line { queue: SortedMap.new(), ready: SortedMap.new(), memory }
}

// Returns the answer that's remembered for a key, and counts it as used.
pub fn Line.recall(edit self, key: K, now: MonotonicTime) -> Answer<V, E>? {
  @memory.recall(key, now)
}

// The lookup that a task would join if it asked for this key now.
pub fn Line.shared_lookup(self, key: K) -> LookupId? {
  id = try @open.get(key)
  if @last_forgotten is some(last) and id <= last { none } else { id }
}

// Returns the id of the key's lookup. If it has none, this queues one under `new_id`.
pub fn Line.open_lookup(edit self, key: K, new_id: LookupId) -> LookupId {
  claim (old self).shared_lookup(key) == result or (result == new_id and @queue.has(new_id))

  if @shared_lookup(key) is some(id) { return id }
  @open[key] = new_id
  _ = @queue.put(new_id, key)
  new_id
}

pub fn Line.is_unsent(self, id: LookupId) -> Bool { @queue.has(id) or @ready.has(id) }

// A task no longer wants this lookup. If it has been sent, no more may join it, so that a task
// which tries again doesn't wait for the same slow request.
pub fn Line.give_up(edit self, key: K, id: LookupId) {
  if not @is_unsent(id) { @stop_sharing(key, id) }
}

// Removes a lookup that has been answered, or that no task wants.
pub fn Line.close_lookup(edit self, key: K, id: LookupId) {
  @stop_sharing(key, id)
  _ = @queue.remove(id)
  _ = @ready.remove(id)
}

// The key may have a newer lookup by now, and that one stays open.
fn Line.stop_sharing(edit self, key: K, id: LookupId) {
  if @open.get(key) == id { @open.swap_remove(key) }
}

pub fn Line.queued(self) -> Queued? {
  @queue.first()
    .map(oldest => Queued { size: @queue.size, ticket: oldest.key.ticket, due: oldest.key.due })
}

pub fn Line.first_ready(self) -> Ready? {
  @ready.first().map(oldest => Ready { ticket: oldest.key.ticket, due: oldest.key.due })
}

// Whether a key is due, and hasn't been sent.
pub fn Line.has_due_key(self, now: MonotonicTime) -> Bool {
  is_due(@queue, now) or is_due(@ready, now)
}

fn is_due<K>(keys: SortedMap<LookupId, K>, now: MonotonicTime) -> Bool {
  keys.first() is some(oldest) and oldest.key.due <= now
}

// Keys that are released will be sent, so their requests already count.
internal fn Line.has_room(self, rules: Rules) -> Bool {
  @in_progress + @ready.size.ceil_div(rules.max_batch) < rules.max_in_progress
}

// Makes the queue's oldest keys ready, and returns their ids.
pub fn Line.release(edit self, limit: BatchLimit) -> List<LookupId> {
  claim @queue.size == max(old @queue.size - limit, 0) and @ready.size <= old @ready.size + limit
  claim is_oldest_of(result, old @queue, left: @queue)
  claim every id in result { @ready.has(id) }

  var ids = List<LookupId>()
  while ids.size < limit {
    invariant ids.size <= limit and ids.size + @queue.size == old @queue.size
    invariant @ready.size <= old @ready.size + ids.size
    invariant is_oldest_of(ids, old @queue, left: @queue)
    invariant every id in ids { @ready.has(id) }

    entry = @queue.pop_first() else break
    ids.push(entry.key)
    _ = @ready.put(entry.key, entry.value)
  }

  ids
}

// Takes the oldest keys that are ready. Their request is in progress until `end_request`.
pub fn Line.take_batch<K: Key + Copy + Owned, V: Copy + Owned, E: Copy + Owned, S>(
  edit self,
  take name: S,
  limit: BatchLimit,
  now: MonotonicTime,
) -> Batch<S, K> {
  claim result.keys.size == min(old @ready.size, limit) and identical(result.name, old name)
  claim result.sent == now
  claim is_oldest_of(result.ids, old @ready, left: @ready)

  var keys = List<K>(), ids = List<LookupId>()
  while keys.size < limit {
    invariant keys.size <= limit and keys.size + @ready.size == old @ready.size

    entry = @ready.pop_first() else break
    keys.push(entry.value)
    ids.push(entry.key)
    @last_sent = max(entry.key, @last_sent else entry.key)
  }

  @in_progress += 1
  Batch { name, keys, ids, sent: now }
}

pub fn Line.end_request(edit self) { @in_progress -= 1 }

// Stores each of a batch's answers that a new lookup could still have shared.
pub fn Line.remember<K: Key + Copy + Owned, V: Copy + Owned, E: Copy + Owned, S>(
  edit self,
  batch: Batch<S, K>,
  answers: [Answer<V, E>],
  now: MonotonicTime,
) {
  require answers.size == batch.keys.size

  if @memory.limit == 0 { return }
  for at, key in batch.keys {
    if @shared_lookup(key) == batch.ids[at] {
      @memory.store(key, answers[at], since: batch.sent, now)
    }
  }
}

// Drops the key's answer, and stops sharing any request for it.
pub fn Line.forget(edit self, key: K) {
  @memory.forget(key)
  if @open.get(key) is some(id) and not @is_unsent(id) { @stop_sharing(key, id) }
}

pub fn Line.forget_all(edit self) {
  @memory.forget_all()
  @last_forgotten = @last_sent
}

pub fn Line.supply(edit self, key: K, value: V, now: MonotonicTime) {
  @forget(key)
  @memory.store(key, :found(value), since: now, now)
}

// Whether it's the same as `before`, apart from its count of requests in progress.
pub spec fn Line.differs_only_in_progress(self, before: Line<K, V, E>) -> Bool {
  identical(self, Line { ..before, in_progress: @in_progress })
}

// Whether `ids` were taken from `before`, oldest first, and are older than all those that are left.
spec fn is_oldest_of<K>(
  ids: [LookupId],
  before: SortedMap<LookupId, K>,
  left: SortedMap<LookupId, K>,
) -> Bool {
  (every id: LookupId { before.has(id) == (ids.has(id) or left.has(id)) })
    and (every second in 0..ids.size {
      every first in 0..second { is_older(ids[first], ids[second]) }
    })
    and every id in ids {
      every entry in left.entries() { is_older(id, entry.key) }
    }
}

// A source's keys all have the same delay, so the one that's due first was asked for first.
spec fn is_older(a: LookupId, b: LookupId) -> Bool {
  if a.due != b.due {
    a.due < b.due
  } else if a.ticket != b.ticket {
    a.ticket < b.ticket
  } else {
    a.slot < b.slot
  }
}
