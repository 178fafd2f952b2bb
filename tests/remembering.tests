// Answers that a run remembers.

import rounds { Plan, Reply, Source, unlimited }
import sim
import tasks
import ./backend {
  Answer, Backend, Name, Problem, Recorder, Task, fetch, timeline, users, wait_until,
  while_stopping_requests,
}

with Backend = Recorder.new()

// Has values for 1 and 4, leaves out 2, and reports an error for 3.
fn patchy(name: Name, keys: [Int]) -> Reply<Int, Text, Problem> {
  _ = fetch(name, keys)
  :mixed(Map.of_pairs([(1, :found("Ann")), (3, :failed(:reported(:down))), (4, :found("Di"))]))
}

fn ask_three_times(plan: Plan<Name>) {
  rounds.run(plan, patchy, (edit task: Task) => {
    _ = task.load_many(:users, [1, 2, 3])
    expect task.load_many(:users, [3, 2, 1, 4])
      == [:failed(:reported(:down)), :failed(:missing), :found("Ann"), :found("Di")]

    expect task.load_many(:users, [1]) == [:found("Ann")]
  })
}

test "values and missing keys are remembered, but not errors, and only for one run" {
  sim.set_max_delay(0ms)
  plan = users(max_remembered: unlimited)
  ask_three_times(plan)
  expect timeline() == ["0ms users [1, 2, 3]", "10ms users [3, 4]"] and Backend.elapsed() == 20ms

  ask_three_times(plan)
  expect timeline()[2..] == ["20ms users [1, 2, 3]", "30ms users [3, 4]"]
}

test "by default nothing is remembered" {
  sim.set_max_delay(0ms)
  ask_three_times(Plan.new([Source { name: Name.users, max_delay: forever }]))
  expect Backend.requests().map(request => (request.at, request.keys))
    == [(0ms, [1, 2, 3]), (10ms, [3, 2, 1, 4]), (20ms, [1])]
}

test "a memory that's full drops the answer that was least recently stored or looked up" {
  sim.set_max_delay(0ms)
  waits: List<List<Int>> = [[1], [2], [1], [3], [1], [2], [4, 5, 6], [6, 5, 4], [5, 6]]
  rounds.run(
    users(max_remembered: 2),
    fetch,
    (edit task: Task) => for keys in waits {
      expect task.load_many(:users, keys) == keys.map(key => Answer.found("users {key}"))
    },
  )

  expect timeline() == [
    "0ms users [1]",
    "10ms users [2]",
    "20ms users [3]",
    "30ms users [2]",
    "40ms users [4, 5, 6]",
    "50ms users [4]",
    "60ms users [6]",
  ]
}

test "an answer's age runs from its request, and once it expires it takes no room" {
  sim.set_max_delay(0ms)
  rounds.run(users(max_remembered: 2, max_age: 50ms), fetch, task => {
    for (time, key) in [(0ms, 1), (30ms, 2), (49ms, 1), (50ms, 3), (79ms, 2), (80ms, 2)] {
      wait_until(edit task, time)
      expect task.load(:users, key) == "users {key}"
    }
  })

  expect timeline() == ["0ms users [1]", "30ms users [2]", "50ms users [3]", "80ms users [2]"]
}

test "a task keeps a remembered answer that expires while it waits, even if it then gives up" {
  sim.set_max_delay(0ms)
  limit = each(8ms, forever)
  plan = users(max_remembered: unlimited, max_age: 15ms)
  answers = rounds.run(plan, fetch, (edit task: Task) => {
    _ = task.load_many(:users, [1])
    tasks.limit_waits(limit, () => task.load_many(:users, [2, 1]))
  })

  expect answers
    == [if limit == 8ms { :failed(:canceled) } else { :found("users 2") }, :found("users 1")]
  expect timeline() == ["0ms users [1]", "10ms users [2]"]
}

test "a remembered key doesn't help fill a request" {
  sim.set_max_delay(0ms)
  plan = users(max_delay: 50ms, max_batch: 2, max_remembered: 9)
  _ = rounds.run(plan, fetch, (edit task: Task) => {
    _ = task.load_many(:users, [1])
    task.all(child => child.load_many(:users, [1, 2]), _ => tasks.sleep(1h))
  })

  expect timeline() == ["0ms users [1]", "60ms users [2]"]
}

test "a request that's cut short or crashes leaves nothing remembered" {
  (answers, _) = while_stopping_requests(() => {
    rounds.run(users(max_remembered: unlimited), fetch, (edit task: Task) => {
      while task.load_many(:users, [1]) != [:found("users 1")] {}
      task.load_many(:users, [1])
    })
  })

  expect answers == [:found("users 1")]
}

test "many remembered lookups in a row don't keep a due key from being sent" {
  sim.set_max_delay(0ms)

  // It's never later than by what the busy task computes between two lookups.
  (max_delay, sent) = each((0ms, 11), (5ms, 15))
  plan = Plan.new([
    Source { name: Name.users, max_delay: forever, max_remembered: unlimited },
    Source { name: Name.comments, max_delay },
  ])

  _ = rounds.run(plan, fetch, (edit task: Task) => {
    _ = task.load_many(:users, [1])
    task.all(
      child => for _ in 0..100 {
        _ = child.load_many(:users, [1])
        sim.block_core(1ms)
      },
      child => child.load_many(:comments, [1]),
    )
  })

  expect timeline() == ["0ms users [1]", "{sent}ms comments [1]"]
}

test "once a run is canceled, a cleanup still gets what's remembered, and nothing else" {
  sim.set_max_delay(0ms)
  plan = users(max_remembered: unlimited)
  answers = tasks.limit_waits(20ms, () => rounds.run(plan, fetch, (edit task: Task) => {
    _ = task.load_many(:users, [1])
    _ = tasks.sleep(1h)
    as_cleanup(() => task.load_many(:users, [1, 2]))
  }))

  expect answers == [:found("users 1"), :failed(:canceled)] and timeline() == ["0ms users [1]"]
}
