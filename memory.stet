// The answers that a run remembers for one source. Its caller passes in the time, which must not go
// backward.

import sorted { SortedMap }
import ./answer { Answer }
import ./plan { Delay, MemoryLimit }

// Numbers the stores and lookups in the order that they happened.
type Use = Int

type Entry<V, E> { answer: Answer<V, E>, expires: MonotonicTime, stored: Use, used: Use }

// Replies arrive in any order, and use doesn't renew an answer. So the first to expire needn't be
// the least recently used, and each order has its own index.
pub type Memory<K: Key + Copy + Owned, V: Copy + Owned, E: Copy + Owned> {
  pub readonly limit: MemoryLimit,
  pub readonly max_age: Delay,
  entries: Map<K, Entry<V, E>> = Map(),
  by_use: SortedMap<Use, K>,
  by_expiry: SortedMap<(MonotonicTime, Use), K>,
  next_use: Use = 0,
}

pub fn Memory.new(limit: MemoryLimit, max_age: Delay) -> Memory<K, V, E> {
  Memory { limit, max_age, by_use: SortedMap.new(), by_expiry: SortedMap.new() }
}

// Returns the key's answer, unless it has expired, and counts it as used.
pub fn Memory.recall(edit self, key: K, now: MonotonicTime) -> Answer<V, E>? {
  if @entries.is_empty() { return none }
  edit entry = try @entries.get(key)
  if entry.expires <= now { return none }

  _ = @by_use.remove(entry.used)
  entry.used = @next_use
  _ = @by_use.put(entry.used, key)
  @next_use += 1
  entry.answer
}

// Replaces the key's answer with one whose age runs from `since`, if that's worth keeping.
pub fn Memory.store(
  edit self,
  key: K,
  answer: Answer<V, E>,
  since: MonotonicTime,
  now: MonotonicTime,
) {
  @forget(key)
  expires = since + @max_age
  if @limit == 0 or expires <= now or answer is not (:found(_) | :failed(:missing)) { return }

  @make_room(now)
  @entries[key] = Entry { answer, expires, stored: @next_use, used: @next_use }
  _ = @by_use.put(@next_use, key)
  _ = @by_expiry.put((expires, @next_use), key)
  @next_use += 1
}

// Drops each answer that has expired, and then the least recently used if the rest fill the limit.
fn Memory.make_room(edit self, now: MonotonicTime) {
  while @by_expiry.first() is some(first) and first.key.0 <= now { @forget(first.value) }
  if @entries.size == @limit and @by_use.first() is some(first) { @forget(first.value) }
}

pub fn Memory.forget(edit self, key: K) {
  entry = @entries.swap_remove(key) else return
  _ = @by_use.remove(entry.used)
  _ = @by_expiry.remove((entry.expires, entry.stored))
}

pub fn Memory.forget_all(edit self) { self = Memory.new(@limit, @max_age) }
