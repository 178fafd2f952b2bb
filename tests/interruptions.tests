// Deadlines, cancels and panics.

import rounds { Plan, Reply, Source }
import runtime
import sim
import tasks
import ./backend {
  Backend, Name, Problem, Recorder, blog, expect_answers_despite_stops, fetch, timeline,
}

with Backend = Recorder.new()

// Never answers for user 13, unless it's canceled, and then it has found nothing.
fn hanging(name: Name, keys: [Int]) -> Reply<Int, Text, Problem> {
  if name != :users or not keys.has(13) { return fetch(name, keys) }
  Backend.record(name, keys)
  _ = tasks.sleep(1h)
  :found(Map())
}

test "at its deadline a task keeps the answers that came, and the run ends without the rest" {
  sim.set_max_delay(0ms)
  answers = rounds.run(blog(), hanging, task => {
    tasks.limit_waits(50ms, () => task.load_all([(:users, 13), (:posts, 1)]))
  })

  expect answers == [:failed(:canceled), :found("posts 1")]
  expect Backend.elapsed() == 50ms
}

test "one task's deadline doesn't affect another that wants the same key" {
  sim.set_max_delay(0ms)
  (hasty, patient) = simulate(
    only: [],
    () => rounds.run(
      blog(),
      fetch,
      task => task.all(
        child => tasks.limit_waits(5ms, () => child.load_many(:users, [1])),
        child => child.load_many(:users, [1]),
      ),
    ),
  )

  expect hasty == [:failed(:canceled)] and patient == [:found("users 1")]
  expect timeline() == ["0ms users [1]"]
}

test "a request that's cut short doesn't report its keys as missing" {
  sim.set_max_delay(0ms)
  outcome = simulate(only: [], () => {
    tasks.within(50ms, () => rounds.run(blog(), hanging, task => {
      as_cleanup(() => task.load_many(:users, [13]))  // This outlasts the deadline.
    }))
  })

  expect outcome == :cut_short([:failed(:canceled)])
}

test "once a run is canceled, a lookup that outlasts the cancel fails at once" {
  sim.set_max_delay(0ms)
  (deadline, pause) = (each(0ms, 5ms), each(0ms, 50ms))
  answers = simulate(only: [], () => tasks.limit_waits(deadline, () => {
    rounds.run(blog(max_delay: forever), fetch, task => task.map([1, 2], (child, id) => {
      // Without a pause, the first key is queued when the cancel comes, held by the second task.
      _ = tasks.sleep(if id == 1 { pause } else { 1h })
      tasks.uncanceled(forever, () => child.load_many(:users, [id]))
    }))
  }))

  expect answers == [[:failed(:canceled)], [:failed(:canceled)]]
  expect Backend.elapsed() == deadline
}

test "a run that nothing interrupts is whole" {
  outcome = tasks.within(1s, () => rounds.run(blog(), fetch, task => task.load(:users, 1)))
  expect outcome == :whole("users 1")
}

test "a task that's already canceled sends nothing" {
  answers = rounds.run(blog(max_batch: 1), fetch, task => {
    tasks.limit_waits(0s, () => task.load_many(:users, [1, 2]))
  })

  expect answers == [:failed(:canceled), :failed(:canceled)] and timeline().is_empty()
}

test "a request that hangs doesn't hold up later ones past their delay" {
  sim.set_max_delay(0ms)
  _ = rounds.run(
    blog(max_delay: 20ms),
    hanging,
    task => task.all(
      child => tasks.limit_waits(1s, () => child.load_many(:users, [13])),
      child => {
        _ = tasks.sleep(100ms)
        child.load(:users, 1)
      },
    ),
  )

  expect timeline() == ["20ms users [13]", "100ms users [1]"]
}

test "a key is sent when it's due, while many slow requests are out" {
  sim.set_max_delay(0ms)
  plan = Plan.new([
    Source { name: Name.posts, max_delay: 1s, max_batch: 1 },
    Source { name: Name.users, max_delay: 4ms },
  ])

  _ = rounds.run(
    plan,
    fetch,
    task => task.all(
      child => child.load_many(:posts, List.filled_by(1100, id => id)),
      child => child.all(reader => reader.load(:users, 1), _ => tasks.sleep(1h)),
    ),
  )

  expect timeline() == List.filled_by(1100, id => "0ms posts [{id}]") + ["4ms users [1]"]
}

fn buggy(name: Name, keys: [Int]) -> Reply<Int, Text, Problem> {
  if keys.has(13) { panic("a bug in the fetch function") }
  fetch(name, keys)
}

test "a fetch that panics fails its own keys, and the run goes on" {
  sim.allow_panics(1)
  answers = rounds.run(blog(max_batch: 2), buggy, task => {
    task.load_many(:users, [12, 13, 14]) + task.load_many(:users, [12])
  })

  expect answers == [:failed(:crashed), :failed(:crashed), :found("users 14"), :found("users 12")]
}

fn overloaded(name: Name, keys: [Int]) -> Reply<Int, Text, Problem> {
  if keys.has(13) { runtime.abort_task(:transient("overloaded")) }
  fetch(name, keys)
}

test "a fetch that's stopped as canceled isn't reported as a crash" {
  sim.allow_panics(1)
  answers = rounds.run(blog(max_batch: 1), overloaded, task => task.load_many(:users, [13, 14]))
  expect answers == [:failed(:canceled), :found("users 14")]
}

test "a task that panics ends its run, and no other" {
  sim.allow_panics(1)
  results = tasks.map([13, 1], key => {
    tasks.isolated(() => rounds.run(blog(), fetch, task => task.map([key, 2], (child, each) => {
      if child.load(:posts, each) == "posts 13" { panic("a bug in a task") }
      child.load(:users, each)
    }))) catch tasks.StopReport(_) {
      []
    }
  })

  expect results == [[], ["users 1", "users 2"]]
}

test "each failure has a message" {
  failures: List<rounds.Failure<Problem>> = [
    :missing,
    :reported(:down),
    :crashed,
    :canceled,
    :undeclared_source,
  ]

  expect failures.map(failure => "{failure}") == [
    "the source has no such key",
    "down",
    "the request to the source crashed",
    "the lookup was canceled",
    "the source isn't in the plan",
  ]
}

test "a request that's stopped by itself still resumes its task, and says why" {
  expect_answers_despite_stops([1, 2], keys => {
    rounds.run(blog(max_batch: 1), fetch, task => task.load_many(:users, keys))
  })
}
