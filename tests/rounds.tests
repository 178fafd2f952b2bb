// How the lookups of many tasks are collected into rounds. Each request takes 10 ms.

import rounds
import sim
import tasks
import ./backend { Backend, Problem, Recorder, Task, blog, fetch, follow, timeline }

with Backend = Recorder.new()

// Post n is by user n, and has the comments 10n and 10n + 1. Comment n is by user n too.
fn show_post(edit task: Task, id: Int) -> Text {
  post = task.load(:posts, id)
  (author, comments) = task.all(
    child => child.load(:users, id),
    child => child.map([id * 10, id * 10 + 1], (each, comment) => {
      "{each.load(:comments, comment)} by {each.load(:users, comment)}"
    }),
  )

  "{post} by {author}: {comments.join(", ")}"
}

test "nested tasks make one request to each source, in whatever order they run" {
  sim.set_max_delay(0ms)
  page = simulate(only: [], () => {
    rounds.run(blog(), fetch, task => task.map([2, 1], (child, id) => show_post(edit child, id)))
  })

  expect page == [
    "posts 2 by users 2: comments 20 by users 20, comments 21 by users 21",
    "posts 1 by users 1: comments 10 by users 10, comments 11 by users 11",
  ]

  expect timeline()
    == ["0ms posts [1, 2]", "10ms comments [10, 11, 20, 21]", "20ms users [1, 2, 10, 11, 20, 21]"]
}

test "both halves of `all` share a request, whichever starts first" {
  sim.set_max_delay(0ms)
  _ = simulate(only: [], () => rounds.run(blog(), fetch, task => {
    task.all(child => child.load(:users, 1), child => child.load(:users, 2))
  }))

  expect timeline() == ["0ms users [1, 2]"]
}

test "a source is sent at its maximum delay, while upstream work goes on" {
  sim.set_max_delay(0ms)
  _ = rounds.run(blog(max_delay: 4ms), fetch, task => show_post(edit task, 1))
  expect timeline()
    == ["0ms posts [1]", "10ms comments [10, 11]", "14ms users [1]", "20ms users [10, 11]"]
}

test "a task that's busy with something else is waited for, but only until the delay is up" {
  sim.set_max_delay(0ms)
  _ = rounds.run(blog(max_delay: 50ms), fetch, task => task.map([0, 30, 500], (child, pause) => {
    _ = tasks.sleep(1ms * pause)
    child.load(:users, pause)
  }))

  expect timeline() == ["50ms users [0, 30]", "500ms users [500]"]
}

test "a source is released when the last running task ends without asking for anything" {
  sim.set_max_delay(0ms)
  _ = rounds.run(
    blog(),
    fetch,
    task => task.all(child => child.load(:users, 1), _ => tasks.sleep(5ms)),
  )
  expect timeline() == ["5ms users [1]"]
}

test "a source is released when the last running task leaves, however many are waiting" {
  sim.set_max_delay(0ms)
  ids = List.filled_by(each(1, 2, 3, 4, 70, 1100), id => id)
  steps_aside = each(false, true)
  _ = rounds.run(
    blog(max_delay: each(1s, forever), max_batch: 2000),
    fetch,
    task => task.all(
      child => child.map(ids, (reader, id) => reader.load(:users, id)),
      child => {
        _ = tasks.sleep(5ms)
        if steps_aside { _ = child.step_aside(() => tasks.sleep(1h)) }
      },
    ),
  )

  expect timeline() == ["5ms users {ids}"]
}

test "a task that steps aside holds nothing, until it comes back" {
  sim.set_max_delay(0ms)
  _ = rounds.run(
    blog(),
    fetch,
    task => task.all(
      child => follow(edit child, 1, [:users, :users]),
      child => {
        _ = child.step_aside(() => tasks.sleep(5ms))
        _ = tasks.sleep(20ms)
        child.load(:users, 2)
      },
    ),
  )

  expect timeline() == ["0ms users [1]", "25ms users [1, 2]"]
}

test "a task counts again once it has caught a failure of the work that it stepped aside for" {
  sim.set_max_delay(0ms)
  _ = rounds.run(
    blog(),
    fetch,
    task => task.all(
      child => follow(edit child, 1, [:users, :users]),
      child => {
        child.step_aside(() => give_up_after(5ms)) catch Problem(_) {}
        _ = tasks.sleep(20ms)
        child.load(:users, 2)
      },
    ),
  )

  expect timeline() == ["0ms users [1]", "25ms users [1, 2]"]
}

fn give_up_after(time: Duration) {
  _ = tasks.sleep(time)
  fail Problem.forbidden
}

test "a parent that's about to resume joins the same round" {
  sim.set_max_delay(0ms)
  _ = simulate(
    only: [],
    () => rounds.run(blog(), fetch, task => task.map([0, 1, 2], (child, id) => {
      _ = child.map(List.filled(id, 0), (_, _) => tasks.sleep(0ms))
      child.load(:users, id)
    })),
  )

  expect timeline() == ["0ms users [0, 1, 2]"]
}

test "tasks that are waiting for their turn don't hold a source" {
  sim.set_max_delay(0ms)
  _ = simulate(only: [], () => rounds.run(blog(max_delay: forever), fetch, task => {
    task.map([1, 2, 3, 4, 5], max_tasks: 2, (child, id) => child.load(:users, id))
  }))

  expect timeline() == ["0ms users [1, 2]", "10ms users [3, 4]", "20ms users [5]"]
}

test "a failure cancels its siblings, and the run goes on without them" {
  sim.set_max_delay(0ms)
  max_tasks = each(3, tasks.unlimited)
  user = rounds.run(blog(max_delay: forever), fetch, task => {
    _ = task.map([1, 2, 3, 4, 5], max_tasks, (child, id) => {
      if id == 2 {
        _ = tasks.sleep(5ms)
        fail Problem.forbidden
      }

      child.load(:posts, id)
    }) catch Problem(_) {
      []
    }

    task.load(:users, 9)
  })

  expect user == "users 9" and timeline() == ["5ms users [9]"]
}

test "tasks that a failure has skipped don't hold a source" {
  sim.set_max_delay(0ms)
  max_tasks = each(2, 3)
  simulate(only: [], () => rounds.run(blog(), fetch, task => {
    _ = task.map([1, 2, 3, 4, 5], max_tasks, (child, id) => {
      if id == 1 { give_up_after(5ms) }
      _ = tasks.sleep(1h)
      as_cleanup(() => child.load_many(:users, [id]))
    }) catch Problem(_) {
      []
    }
  }))

  expect timeline() == ["5ms users {[2, 3][..max_tasks - 1]}"]
}
