// The answers that a run remembers for one source. Its caller passes in the time, which must not go
// backward.

import sorted { SortedMap }
import ./answer { Answer }
import ./plan { Delay, MemoryLimit }

// Numbers the stores and lookups in the order that they happened.
type Use = Int

type Entry<V, E> { answer: Answer<V, E>, expires: MonotonicTime, stored: Use, used: Use }

// Replies arrive in any order, and use doesn't renew an answer. So the first to expire needn't be
// the least recently used, and each order has its own index.
pub type Memory<K: Key + Copy + Owned, V: Copy + Owned, E: Copy + Owned> {
  pub readonly limit: MemoryLimit,
  pub readonly max_age: Delay,
  entries: Map<K, Entry<V, E>> = Map(),
  by_use: SortedMap<Use, K>,
  by_expiry: SortedMap<(MonotonicTime, Use), K>,
  next_use: Use = 0,
}
  claim @entries.size <= @limit
  claim every _, entry in @entries { entry.answer is :found(_) | :failed(:missing) }

  // `by_use` lists just the entries, so there's always one to drop.
  claim @by_use.is_valid() and @by_expiry.is_valid()
  claim every key, entry in @entries { entry.used < @next_use and @by_use.get(entry.used) == key }
  claim every use in @by_use.entries() { @entries.get(use.value)?.used == use.key }

  // `by_expiry` lists nothing else, so dropping those that have expired comes to an end.
  claim every expiry in @by_expiry.entries() {
    @entries.get(expiry.value) is some(entry) and (entry.expires, entry.stored) == expiry.key
  }

  claim every pub method { @limit == old @limit and @max_age == old @max_age }

pub fn Memory.new(limit: MemoryLimit, max_age: Delay) -> Memory<K, V, E> {
  Memory { limit, max_age, by_use: SortedMap.new(), by_expiry: SortedMap.new() }
}

// Returns the key's answer, unless it has expired, and counts it as used.
pub fn Memory.recall(edit self, key: K, now: MonotonicTime) -> Answer<V, E>? {
  claim identical(result, (old self).answer_at(key, now))
  claim if result is some(answer) { answer is :found(_) | :failed(:missing) }

  // Use doesn't change or renew any answer.
  claim every other: K, time: MonotonicTime {
    identical(@answer_at(other, time), (old self).answer_at(other, time))
  }

  if @entries.is_empty() { return none }
  edit entry = try @entries.get(key)
  if entry.expires <= now { return none }

  _ = @by_use.remove(entry.used)
  entry.used = @next_use
  _ = @by_use.put(entry.used, key)
  @next_use += 1
  entry.answer
}

// Replaces the key's answer with one whose age runs from `since`, if that's worth keeping.
pub fn Memory.store(
  edit self,
  key: K,
  answer: Answer<V, E>,
  since: MonotonicTime,
  now: MonotonicTime,
) {
  // The key has no answer but this one, and not past the maximum age. No other key gains one.
  claim every other: K, time: MonotonicTime {
    if @answer_at(other, time) is some(kept) {
      if other == key {
        identical(kept, answer) and time < since + @max_age
      } else {
        identical(@answer_at(other, time), (old self).answer_at(other, time))
      }
    }
  }

  claim if @limit > 0 and now < since + @max_age and answer is :found(_) | :failed(:missing) {
    @answer_at(key, now) is not none
  }

  @forget(key)
  expires = since + @max_age
  if @limit == 0 or expires <= now or answer is not (:found(_) | :failed(:missing)) { return }

  @make_room(now)
  @entries[key] = Entry { answer, expires, stored: @next_use, used: @next_use }
  _ = @by_use.put(@next_use, key)
  _ = @by_expiry.put((expires, @next_use), key)
  @next_use += 1
}

// Drops each answer that has expired, and then the least recently used if the rest fill the limit.
fn Memory.make_room(edit self, now: MonotonicTime) {
  claim @entries.size < @limit or @limit == 0
  claim @limit == old @limit and @next_use == old @next_use
  claim every key, entry in @entries { identical((old @entries).get(key), entry) }

  while @by_expiry.first() is some(first) and first.key.0 <= now {
    decreases @entries.size

    @forget(first.value)
  }

  if @entries.size == @limit and @by_use.first() is some(first) { @forget(first.value) }
}

pub fn Memory.forget(edit self, key: K) {
  claim every other: K {
    if other == key {
      not @entries.has(other)
    } else {
      identical(@entries.get(other), (old @entries).get(other))
    }
  }

  claim @entries.size == old @entries.size - if (old @entries).has(key) { 1 } else { 0 }

  entry = @entries.swap_remove(key) else return
  _ = @by_use.remove(entry.used)
  _ = @by_expiry.remove((entry.expires, entry.stored))
}

pub fn Memory.forget_all(edit self) {
  claim every key: K, time: MonotonicTime { @answer_at(key, time) is none }

  self = Memory.new(@limit, @max_age)
}

// What a lookup of this key would find at that time, if nothing changed before then.
pub spec fn Memory.answer_at(self, key: K, time: MonotonicTime) -> Answer<V, E>? {
  if @entries.get(key) is some(entry) and time < entry.expires { entry.answer } else { none }
}
