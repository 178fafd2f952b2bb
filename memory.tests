import random

data Down {}
type Users = Memory<Int, Text, Down>

const start = MonotonicTime.distant_past()

test "a value is remembered, and so is missing, but no other failure" {
  var users = Users.new(limit: 10, max_age: forever)
  answers: List<Answer<Text, Down>> = [
    :found("Ann"),
    :failed(:missing),
    :failed(:reported(Down {})),
    :failed(:crashed),
    :failed(:canceled),
    :failed(:undeclared_source),
  ]

  for key, answer in answers {
    users.store(key, answer, since: start, now: start)
    expect users.recall(key, start) == if key < 2 { answer } else { none }
  }
}

test "an answer that has expired makes room before one that was used less recently" {
  var users = Users.new(limit: 2, max_age: 50ms)
  users.store(1, :found("Ann"), since: start + 10ms, now: start + 20ms)
  users.store(2, :found("Bo"), since: start, now: start + 30ms)
  expect users.recall(2, start + 49ms) == :found("Bo")
  expect users.recall(2, start + 50ms) is none

  users.store(3, :found("Cy"), since: start + 40ms, now: start + 50ms)
  expect users.recall(1, start + 50ms) == :found("Ann")
}

test "an answer that's too old when it comes pushes nothing out" {
  var users = Users.new(limit: 1, max_age: 50ms)
  users.store(1, :found("Ann"), since: start + 30ms, now: start + 40ms)
  users.store(2, :found("Bo"), since: start, now: start + 50ms)
  expect users.recall(1, start + 50ms) == :found("Ann")
  expect users.recall(2, start + 50ms) is none
}

data Kept { key: Int, value: Text, since: MonotonicTime }

test "a memory follows a plain list, which is kept in order of use" (seed: u64) {
  var rng = random.new(seed)
  limit = [0, 1, 2, 4, Int.max_value()][rng.below(5)]
  max_age = [0ms, 5ms, 20ms, forever][rng.below(4)]
  var users = Users.new(limit, max_age), kept = List<Kept>(), now = start + 1s
  for step in 0..200 {
    now += 1ms * rng.below(3)
    kept.retain(each => now - each.since < max_age)
    key = rng.below(6)
    before = kept.find_where(each => each.key == key).map(at => kept.remove(at))
    match rng.below(8) {
      0..=2 => {
        since = now - 1ms * rng.below(8)
        users.store(key, :found("{step}"), since, now)
        if now - since < max_age { kept.push(Kept { key, value: "{step}", since }) }
        if kept.size > limit { _ = kept.remove(0) }
      }
      3 if rng.below(8) > 0 => users.forget(key)
      3 => {
        users.forget_all()
        kept.clear()
      }
      else => {
        expect users.recall(key, now)
          == if before is some(each) { :found(each.value) } else { none }
        if before is some(each) { kept.push(each) }
      }
    }

    expect users.entries.size <= limit
    expect users.by_use.size == users.entries.size and users.by_expiry.size == users.entries.size
  }
}
