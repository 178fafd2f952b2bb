// Runs inside other runs, as when a source is built on code that also uses this package.

import rounds { Plan, Reply, Source }
import sim
import tasks
import ./backend {
  Answer, Backend, Name, Problem, Recorder, Request, Task, blog, expect_answers_despite_stops,
  fetch, posts_and_users, timeline, users,
}

with Backend = Recorder.new()

fn fetch_fine(_name: Name, keys: [Int]) -> Reply<Int, Text, Problem> {
  :found(Map.of(keys, key => (key, "fine")))
}

test "a run inside another is separate from it" {
  answer = rounds.run(blog(), fetch, outer => {
    inner = rounds.run(blog(), fetch_fine, task => task.load(:users, 1))
    "{inner}, {outer.load(:users, 1)}"
  })

  expect answer == "fine, users 1"
}

fn reply_with(keys: [Int], answers: [Answer]) -> Reply<Int, Text, Problem> {
  :mixed(Map.of(List.filled_by(keys.size, at => at), at => (keys[at], answers[at])))
}

// Passes on each key's answer from a run of its own.
fn fetch_through(plan: Plan<Name>, name: Name, keys: [Int]) -> Reply<Int, Text, Problem> {
  reply_with(keys, rounds.run(plan, fetch, (edit task: Task) => task.load_many(name, keys)))
}

fn fetch_by_run(name: Name, keys: [Int]) -> Reply<Int, Text, Problem> {
  fetch_through(users(), name, keys)
}

test "a fetch can start a run of its own, with the same plan and types" {
  sim.set_max_delay(0ms)
  expect rounds.run(users(), fetch_by_run, task => task.load(:users, 1)) == "users 1"
  expect timeline() == ["0ms users [1]"] and Backend.elapsed() == 10ms
}

test "a run remembers the answers that its fetch passes on, and each inner run starts afresh" {
  sim.set_max_delay(0ms)
  plan = posts_and_users(max_remembered: rounds.unlimited)
  rounds.run(
    plan,
    (name, keys) => fetch_through(plan, name, keys),
    (edit task: Task) => {
      for time in 1..=3 {
        if time == 3 { task.forget(:users, 1) }
        expect task.load_many(:users, [1, -1]) == [:found("users 1"), :failed(:missing)]
      }

      expect Backend.elapsed() == 20ms
    },
  )

  expect Backend.requests() == [
    Request { name: :users, keys: [1, -1], at: 0ms },
    Request { name: :users, keys: [1], at: 10ms },
  ]
}

test "a deadline ends the paced run inside a fetch, which sends no more" {
  sim.set_max_delay(0ms)
  paced = users(max_batch: 1, max_in_progress: 1)
  answers = rounds.run(
    posts_and_users(),
    (name, keys) => fetch_through(paced, name, keys),
    (edit task: Task) => tasks.limit_waits(15ms, () => task.load_many(:users, [1, 2, 3])),
  )

  expect answers == List.filled(3, Answer.failed(:canceled)) and Backend.elapsed() == 15ms
  expect timeline() == ["0ms users [1]", "10ms users [2]"]
}

// A source whose names, keys, values and errors all have other types.
fn fetch_sizes(_shard: Int, keys: [Text]) -> Reply<Text, Int, rounds.Failure<Problem>> {
  user = rounds.run(users(), fetch_by_run, task => task.load(:users, 1)) catch failure {
    return :failed(failure)
  }

  :found(Map.of(keys, key => (key, key.size + user.size)))
}

test "runs of different types can be nested, in a fetch or in a task" {
  sim.set_max_delay(0ms)
  shards = Plan.new([Source { name: 0, max_delay: forever }])
  sizes = rounds.run(users(), fetch_by_run, (edit task: Task) => task.map([1, 10], (child, id) => {
    user = child.load(:users, id) catch _ { panic("it's found") }
    rounds.run(shards, fetch_sizes, inner => inner.load(0, user))
  }))

  expect sizes == [14, 15] and Backend.elapsed() == 20ms
}

// Each level is a run inside the last one's fetch. At the bottom, a request for user 13 panics.
fn load_through(levels: Int, keys: [Int]) -> List<Answer> {
  rounds.run(
    users(max_batch: 1, max_in_progress: 1),
    (name, wanted) => {
      if levels > 1 { return reply_with(wanted, load_through(levels - 1, wanted)) }
      if wanted.has(13) { panic("a bug in the fetch function") }
      fetch(name, wanted)
    },
    (edit task: Task) => task.load_many(:users, keys),
  )
}

test "however deep the runs, a crash only fails its own key" {
  sim.allow_panics(1)
  expect simulate(only: [], () => load_through(each(1, 2, 5), [12, 13, 14]))
    == [:found("users 12"), :failed(:crashed), :found("users 14")]
}

// Stopping a fetch also stops the runs inside it.
test "whichever nested request is stopped, each key still gets an answer" {
  expect_answers_despite_stops([1, 2], keys => load_through(3, keys))
}
