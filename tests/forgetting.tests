// Tasks that forget keys after a write.

import rounds { Reply, unlimited }
import sim
import tasks
import ./backend {
  Answer, Backend, Name, Problem, Recorder, Task, fetch, slow_at_first, timeline, users, wait_until,
}

with Backend = Recorder.new()

fn fetch_old_then_new(name: Name, keys: [Int]) -> Reply<Int, Text, Problem> {
  slow_at_first(name, keys, first: 50ms, later: 10ms)
}

fn show(answers: [Answer]) -> Text {
  values = answers.map(answer => answer.value() catch failure { "{failure}" })
  "{values.join(", ")} at {Backend.elapsed().ms()}"
}

type Step = forget_one | forget_all | give_up

// A asks for users 1 and 2 at 0 ms, and C at 60. At 5, B takes its step and asks for user 1.
fn read_around(step: Step, max_remembered: Int = unlimited) -> List<Text> {
  sim.set_max_delay(0ms)
  plan = users(max_delay: 0s, max_remembered: max_remembered)
  simulate(only: [], () => rounds.run(plan, fetch_old_then_new, (edit task: Task) => {
    task.map([0ms, 5ms, 60ms], (child, start) => {
      wait_until(edit child, start)
      if start != 5ms { return show(child.load_many(:users, [1, 2])) }
      match step {
        :forget_one => child.forget(:users, 1)
        :forget_all => child.forget_all(:users)
        :give_up => return show(tasks.limit_waits(15ms, () => child.load_many(:users, [1])))
      }

      show(child.load_many(:users, [1]))
    })
  }))
}

test "a request that began before a key was forgotten only answers the tasks that had asked" {
  expect read_around(:forget_one) == ["old, old at 50", "new at 15", "new, old at 60"]
  expect timeline() == ["0ms users [1, 2]", "5ms users [1]"]
}

test "once a whole source is forgotten, no later lookup joins its earlier requests" {
  expect read_around(:forget_all) == ["old, old at 50", "new at 15", "new, new at 70"]
  expect timeline() == ["0ms users [1, 2]", "5ms users [1]", "60ms users [2]"]
}

test "a reply isn't remembered for a key that a task has given up on" {
  expect read_around(:give_up)
    == ["old, old at 50", "the lookup was canceled at 20", "new, old at 70"]
  expect timeline() == ["0ms users [1, 2]", "60ms users [1]"]
}

test "forgetting ends the sharing of a request, even if its source remembers nothing" {
  expect read_around(each(:forget_one, :forget_all), max_remembered: 0)
    == ["old, old at 50", "new at 15", "new, new at 70"]

  expect timeline() == ["0ms users [1, 2]", "5ms users [1]", "60ms users [1, 2]"]
}

test "a forgotten key that's not yet sent keeps its place, and its reply is remembered" {
  sim.set_max_delay(0ms)
  is_all = each(false, true)
  rounds.run(users(max_delay: 20ms, max_remembered: unlimited), fetch, (edit task: Task) => {
    _ = task.load(:users, 9)
    _ = task.all(
      child => child.load_many(:users, [1, 2]),
      child => {
        _ = tasks.sleep(5ms)
        if is_all { child.forget_all(:users) } else { child.forget(:users, 1) }
        child.all(reader => reader.load(:users, 1), _ => tasks.sleep(100ms))
      },
    )

    expect task.load(:users, 1) == "users 1"
  })

  expect Backend.requests().map(request => (request.at, request.keys))
    == [(0ms, [9]), (30ms, [1, 2])]
}

test "a canceled task gets nothing from memory, but can still forget" {
  sim.set_max_delay(0ms)
  is_all = each(false, true)
  rounds.run(users(max_remembered: unlimited), fetch, (edit task: Task) => {
    _ = task.load(:users, 1)
    tasks.limit_waits(0s, () => {
      expect task.load(:users, 1) fails :canceled
      if is_all { task.forget_all(:users) } else { task.forget(:users, 1) }
    })

    expect task.load(:users, 1) == "users 1"
  })

  expect timeline() == ["0ms users [1]", "10ms users [1]"]
}

test "forgetting reports an undeclared source" {
  rounds.run(users(max_remembered: unlimited), fetch, (edit task: Task) => {
    expect task.forget(:posts, 1) fails :undeclared_source
    expect task.forget_all(:posts) fails :undeclared_source
  })
}
