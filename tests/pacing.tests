// Sources that limit their requests in progress. Each request takes 10 ms, unless a test says not.

import rounds { Plan, Reply, Source, unlimited }
import sim
import tasks
import ./backend {
  Answer, Backend, Name, Problem, Recorder, Task, expect_answers_despite_stops, fetch, ids, play,
  timeline, users, wait_until,
}

with Backend = Recorder.new()

fn expect_users(edit task: Task, keys: [Int]) {
  expect task.load_many(:users, keys) == keys.map(key => Answer.found("users {key}"))
}

fn give_up_at(edit task: Task, time: Duration, key: Int) {
  expect tasks.limit_waits(time - Backend.elapsed(), () => task.load_many(:users, [key]))
    == [:failed(:canceled)]
}

test "a long list goes a few requests at a time" {
  plan = users(max_batch: 2, max_in_progress: 2)
  _ = play(plan, 1, (task, _) => expect_users(edit task, ids(1, 9)))
  expect Backend.elapsed() == 30ms
  expect timeline().sorted() == [
    "0ms users [1, 2]",
    "0ms users [3, 4]",
    "10ms users [5, 6]",
    "10ms users [7, 8]",
    "20ms users [9]",
  ]
}

test "by default all of a long list's requests go at once" {
  plan = each(
    Plan.new([Source { name: Name.users, max_delay: forever, max_batch: 2 }]),
    users(max_batch: 2, max_in_progress: unlimited),
  )

  _ = play(plan, 1, (task, _) => expect_users(edit task, ids(1, 9)))
  expect Backend.requests().map(request => request.at) == List.filled(5, 0ms)
}

fn slow_for_user_1(name: Name, keys: [Int]) -> Reply<Int, Text, Problem> {
  reply = fetch(name, keys)
  if keys.has(1) { _ = tasks.sleep(15ms) }
  reply
}

test "each request that ends makes room, without waiting for a slower one" {
  sim.set_max_delay(0ms)
  plan = users(max_batch: 2, max_in_progress: 2)
  rounds.run(plan, slow_for_user_1, task => expect_users(edit task, ids(1, 9)))
  expect Backend.elapsed() == 35ms
  expect timeline() == [
    "0ms users [1, 2]",
    "0ms users [3, 4]",
    "10ms users [5, 6]",
    "20ms users [7, 8]",
    "25ms users [9]",
  ]
}

test "a request that waited for room has the keys that were asked for meanwhile" {
  _ = play(users(max_in_progress: 1), 3, (task, number) => {
    wait_until(edit task, 3ms * (number - 1))
    match number {
      1 => for key in [1, 4] { expect_users(edit task, [key]) }
      2 => expect_users(edit task, [2])
      else => expect_users(edit task, [2, 3])
    }

    expect Backend.elapsed() == 20ms
  })

  expect timeline() == ["0ms users [1]", "10ms users [2, 3, 4]"]
}

test "a task that waits for room holds the sources downstream, and no others" {
  sim.set_max_delay(0ms)
  plan = Plan.new([
    Source {
      name: Name.posts,
      max_delay: forever,
      max_batch: 2,
      max_in_progress: 1,
      leads_to: [:users],
    },
    Source { name: Name.users, max_delay: forever },
    Source { name: Name.comments, max_delay: forever, max_in_progress: 1 },
  ])

  _ = rounds.run(plan, fetch, (edit task: Task) => task.map(ids(1, 6), (child, id) => {
    if id == 6 {
      wait_until(edit child, 5ms)
      _ = child.load(:comments, 1)
    } else {
      _ = child.load(:posts, id)
      expect_users(edit child, [id])
    }
  }))

  expect timeline() == [
    "0ms posts [1, 2]",
    "5ms comments [1]",
    "10ms posts [3, 4]",
    "20ms posts [5]",
    "30ms users [1, 2, 3, 4, 5]",
  ]
}

fn unreliable(name: Name, keys: [Int]) -> Reply<Int, Text, Problem> {
  reply = fetch(name, keys)
  if keys.has(2) { panic("a bug in the fetch function") }
  if keys.has(1) { :failed(:down) } else { reply }
}

test "a request that fails or crashes makes room" {
  sim.set_max_delay(0ms)
  sim.allow_panics(1)
  plan = users(max_batch: 1, max_in_progress: 1)
  expect rounds.run(plan, unreliable, task => task.load_many(:users, [1, 2, 3]))
    == [:failed(:reported(:down)), :failed(:crashed), :found("users 3")]

  expect timeline() == ["0ms users [1]", "10ms users [2]", "20ms users [3]"]
  expect Backend.elapsed() == 30ms
}

port Pool {
  close(key: Int) within forever -> Bool
}

type SlowPool {}

SlowPool is Pool {
  fn close(self, _key: Int) -> Pool.close { :ok(tasks.sleep(5ms) is :woke) }
}

unique type Connection { key: Int } cleanup Pool.close(key)

fn unreliable_with_cleanup(name: Name, keys: [Int]) -> Reply<Int, Text, Problem> {
  _connection = Connection { key: keys[0] }
  unreliable(name, keys)
}

test "a request that crashes keeps its room until it has cleaned up" with Pool = SlowPool {} {
  sim.set_max_delay(0ms)
  sim.allow_panics(1)
  plan = users(max_batch: 1, max_in_progress: 1)
  _ = rounds.run(plan, unreliable_with_cleanup, task => task.load_many(:users, [2, 3]))
  expect timeline() == ["0ms users [2]", "15ms users [3]"]
}

test "a request that nobody wants keeps its room, and a held key can be given up or supplied" {
  _ = play(users(max_in_progress: 1), 4, (task, number) => match number {
    1 => give_up_at(edit task, 2ms, key: 1)
    2 => {
      wait_until(edit task, 3ms)
      give_up_at(edit task, 6ms, key: 2)
    }
    3 => {
      wait_until(edit task, 4ms)
      expect task.load_many(:users, [3, 4]) == [:found("x"), :found("users 4")]
      expect Backend.elapsed() == 20ms
    }
    else => {
      wait_until(edit task, 8ms)
      task.supply(:users, 3, "x")
    }
  })

  expect timeline() == ["0ms users [1]", "10ms users [4]"]
}

test "an answer's age doesn't begin while its key is waiting for room" {
  plan = users(max_batch: 1, max_remembered: unlimited, max_age: 25ms, max_in_progress: 1)
  _ = play(
    plan,
    1,
    (task, _) => for time in [0ms, 30ms] {
      wait_until(edit task, time)
      expect_users(edit task, [1, 2])
    },
  )

  expect timeline() == ["0ms users [1]", "10ms users [2]", "30ms users [1]"]
  expect Backend.elapsed() == 40ms
}

test "5,000 keys go four requests at a time, and each run counts only its own" {
  sim.set_max_delay(0ms)
  (plan, run_count) = (users(max_batch: 25, max_in_progress: 4), each(1, 2))
  _ = tasks.map(ids(1, run_count), _ => {
    rounds.run(plan, fetch, task => expect_users(edit task, ids(1, 5000)))
    expect Backend.elapsed() == 500ms
  })

  expect Backend.requests().map(request => (request.at, request.keys.size))
    == List.filled_by(200 * run_count, at => (10ms * (at / (4 * run_count)), 25))
}

test "a key that's due doesn't wait for room, and its request counts like any other" {
  _ = play(users(max_delay: 7ms, max_in_progress: 1), 4, (task, key) => {
    wait_until(edit task, [0ms, 1ms, 6ms, 12ms][key - 1])
    expect_users(edit task, [key])
  })

  expect timeline() == ["0ms users [1]", "8ms users [2, 3]", "18ms users [4]"]
}

test "a list is paced until it's due, and then the rest goes at once" {
  plan = users(max_delay: 15ms, max_batch: 1, max_in_progress: 1)
  _ = play(plan, 1, (task, _) => expect_users(edit task, ids(1, 4)))
  expect timeline().sorted()
    == ["0ms users [1]", "10ms users [2]", "15ms users [3]", "15ms users [4]"]
}

test "while a task is running, room only lets a full request go" {
  _ = play(users(max_batch: 2, max_in_progress: 1), 2, (task, number) => {
    if number == 1 { expect_users(edit task, ids(1, 5)) } else { _ = tasks.sleep(50ms) }
  })

  expect timeline() == ["0ms users [1, 2]", "10ms users [3, 4]", "50ms users [5]"]
}

test "a canceled run doesn't send the keys that were waiting for room" {
  sim.set_max_delay(0ms)
  answers = simulate(only: [], () => tasks.limit_waits(15ms, () => {
    rounds.run(
      users(max_batch: 1, max_in_progress: 1),
      fetch,
      task => as_cleanup(() => task.load_many(:users, [1, 2, 3])),
    )
  }))

  expect answers == [:found("users 1"), :failed(:canceled), :failed(:canceled)]
  expect timeline() == ["0ms users [1]", "10ms users [2]"] and Backend.elapsed() == 15ms
}

test "a request that's stopped by itself makes room" {
  expect_answers_despite_stops([1, 2, 3], keys => {
    rounds.run(users(max_batch: 1, max_in_progress: 1), fetch, task => task.load_many(:users, keys))
  })
}
