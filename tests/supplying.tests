// Tasks that supply values.

import rounds { Plan, Source, unlimited }
import sim
import tasks
import ./backend { Backend, Name, Recorder, Task, fetch, timeline, users, wait_until }

with Backend = Recorder.new()

// Posts lead to users, and comments stand apart from both.
fn plan_with_comments(
  users_remembered: Int = unlimited,
  comments_delay: Duration = forever,
) -> Plan<Name> {
  Plan.new([
    Source { name: Name.posts, max_delay: forever, leads_to: [:users], max_remembered: unlimited },
    Source { name: Name.users, max_delay: forever, max_remembered: users_remembered },
    Source { name: Name.comments, max_delay: comments_delay, max_remembered: unlimited },
  ])
}

fn stamp(value: Str) -> Text { "{value} at {Backend.elapsed().ms()}" }

type Role = a | b | c | d

test "a task keeps a remembered answer that's then forgotten, and holds the sources downstream" {
  sim.set_max_delay(0ms)
  posts = simulate(only: [], () => rounds.run(plan_with_comments(), fetch, (edit task: Task) => {
    task.supply(:posts, 1, "mine")
    task.map(Role.all, (child, role) => match role {
      :a => {
        post = stamp(child.load_all([(:posts, 1), (:comments, 1)])[0].value())
        _ = child.load(:users, 1)
        post
      }
      :b => stamp(child.load(:users, 2))
      :c => {
        post = stamp(child.load(:posts, 1))
        _ = child.load(:users, 3)
        post
      }
      :d => {
        wait_until(edit child, 5ms)
        child.forget(:posts, 1)
        stamp("forgotten")
      }
    })
  }))

  expect posts == ["mine at 10", "users 2 at 20", "mine at 0", "forgotten at 5"]
  expect timeline() == ["0ms comments [1]", "10ms users [1, 2, 3]"]
}

// A supplies a key that's held, and D one that has been sent.
fn supply_users(users_remembered: Int) -> List<Text> {
  sim.set_max_delay(0ms)
  plan = plan_with_comments(users_remembered)
  simulate(only: [], () => rounds.run(plan, fetch, (edit task: Task) => {
    task.map(Role.all, (child, role) => match role {
      :a => {
        post = child.load(:posts, 1)
        child.supply(:users, 1, "x")
        stamp(post)
      }
      :b => stamp(child.load(:users, 1))
      :c => stamp(child.load(:users, 2))
      :d => {
        wait_until(edit child, 15ms)
        child.supply(:users, 2, "y")
        wait_until(edit child, 25ms)
        stamp(child.load(:users, 2))
      }
    })
  }))
}

test "a supplied value answers a key that's held, and outlasts the reply to one that's sent" {
  expect supply_users(unlimited) == ["posts 1 at 10", "x at 10", "users 2 at 20", "y at 25"]
  expect timeline() == ["0ms posts [1]", "10ms users [2]"]
}

test "a supplied value answers a held key, even if its source remembers nothing" {
  expect supply_users(0) == ["posts 1 at 10", "x at 10", "users 2 at 20", "users 2 at 35"]
  expect timeline() == ["0ms posts [1]", "10ms users [2]", "25ms users [2]"]
}

test "a task can ask for a supplied key until a due one is sent, and a canceled task can forget it" {
  sim.set_max_delay(0ms)
  plan = plan_with_comments(comments_delay: 0s)
  simulate(only: [], () => rounds.run(plan, fetch, (edit task: Task) => {
    task.supply(:users, 1, "x")
    _ = task.all(
      child => while Backend.requests().is_empty() { expect child.load(:users, 1) == "x" },
      child => child.load(:comments, 1),
    )

    tasks.limit_waits(0s, () => task.map([1], (child, key) => {
      expect child.load(:users, key) fails :canceled
      child.forget(:users, key)
    }))

    expect task.load(:users, 1) == "users 1"
  }))

  expect timeline() == ["0ms comments [1]", "10ms users [1]"]
}

test "a canceled task can supply a value, whose age starts at zero" {
  sim.set_max_delay(0ms)
  rounds.run(users(max_remembered: 1, max_age: 50ms), fetch, (edit task: Task) => {
    _ = task.load(:users, 1)
    tasks.limit_waits(0s, () => task.supply(:users, 1, "x"))
    wait_until(edit task, 59ms)
    expect task.load(:users, 1) == "x"
    wait_until(edit task, 60ms)
    expect task.load(:users, 1) == "users 1"
  })
}

test "supplying reports an undeclared source" {
  rounds.run(users(), fetch, task => {
    expect task.supply(:posts, 1, "x") fails :undeclared_source
  })
}
