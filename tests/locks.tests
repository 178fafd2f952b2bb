// Tasks that look things up while they hold a lock. Each request takes 10 ms.

import rounds { ListCanceled }
import semaphore
import sim
import tasks
import ./backend {
  Answer, Backend, Problem, Recorder, Task, fetch, follow, ids, play, posts_and_users, timeline,
  wait_until,
}

shared port Lock = semaphore.Semaphore

with Backend = Recorder.new(), Lock = semaphore.Semaphore.new(1)

test "tasks that wait for a lock don't hold up its holder's lookup" {
  sim.set_max_delay(0ms)
  keys = ids(0, 99)
  answers = rounds.run(posts_and_users(each(forever, 100ms)), fetch, (edit task: Task) => {
    task.map(keys, (child, id) => child.with_permit(Lock, holder => holder.load(:users, id)))
  })

  expect answers == keys.map(id => "users {id}")
  expect timeline() == keys.map(id => "{id * 10}ms users [{id}]") and Backend.elapsed() == 1s
}

// Calls `act` in a task for each of `starts`, at that time and with its index. Returns when each
// ended.
fn play_from(
  starts: [Duration],
  act: concurrent fn(edit Task, Int) fails rounds.Failure<Problem> | tasks.CancelReason,
) -> List<Duration> {
  play(posts_and_users(), starts.size, (task, number) => {
    at = number - 1
    if starts[at] > 0s { wait_until(edit task, starts[at]) }
    act(edit task, at)
  })
}

test "a lock's holder holds the sources downstream, and a task that waits for it holds none" {
  ends = play_from([0ms, 1ms, 5ms], (task, at) => match at {
    0 => task.with_permit(Lock, holder => {
      _ = holder.load(:posts, 1)
      _ = holder.load(:users, 1)
    })
    1 => _ = task.with_permit(Lock, holder => holder.load(:users, 2))
    else => _ = task.load(:users, 3)
  })

  expect timeline() == ["0ms posts [1]", "10ms users [1, 3]", "20ms users [2]"]
  expect ends == [20ms, 30ms, 20ms]
}

test "a task that takes a free lock is waited for throughout" {
  _ = play_from([0ms, 0ms, 0ms], (task, at) => match at {
    1 => _ = task.with_permit(Lock, holder => holder.load(:users, at))
    else => _ = task.load(:users, at)
  })

  expect timeline() == ["0ms users [0, 1, 2]"]
}

// The semaphore doesn't say who has been handed a permit, so this rests on woken tasks running in
// order. They do in a built program, but not in `simulate`.
test "the next holder is waited for as soon as the lock is handed on" {
  sim.set_max_delay(0ms)
  (asks_at, order) = (each(2ms, 5ms), each([0, 1, 2], [2, 0, 1]))
  fails_holding = each(false, true)
  _ = rounds.run(
    posts_and_users(),
    fetch,
    (edit task: Task) => task.map(order, (child, id) => match id {
      0 => child.with_permit(Lock, _ => {
        _ = tasks.sleep(5ms)
        _ = tasks.sleep(0s)
        if fails_holding { fail Problem.down }
      }) catch :down {}
      1 => _ = child.with_permit(Lock, holder => holder.load(:users, id))
      else => {
        _ = tasks.sleep(asks_at)
        _ = child.load(:users, id)
      }
    }),
  )

  expect timeline() == ["5ms users [1, 2]"]
}

test "a task counts again once it has given up on the lock, or has failed under it" {
  gives_up = each(true, false)
  _ = play_from([0ms, 1ms, 30ms], (task, at) => match at {
    0 => _ = task.with_permit(Lock, holder => holder.step_aside(() => tasks.sleep(5ms)))
    1 => {
      if gives_up {
        expect task.with_permit(Lock, timeout: 2ms, _ => {}) fails :timed_out
      } else {
        expect task.with_permit(Lock, holder => holder.load(:posts, -1)) fails :missing
      }

      _ = tasks.sleep(50ms - Backend.elapsed())
    }
    else => _ = task.load(:users, at)
  })

  expect timeline().last() == "50ms users [2]"
}

test "a task whose deadline passes as it waits for a lock leaves it to the next" {
  ends = play_from([0ms, 1ms, 2ms], (task, at) => {
    if at == 1 {
      expect tasks.limit_waits(
        4ms,
        () => task.with_permit(Lock, holder => holder.load(:users, 2)),
      ) fails :timed_out
    } else {
      _ = task.with_permit(Lock, holder => holder.load(:users, at + 1))
    }
  })

  expect timeline() == ["0ms users [1]", "10ms users [3]"] and ends == [10ms, 5ms, 20ms]
}

fn load_post_then_user(edit task: Task) -> Duration {
  task.with_permit(Lock, holder => follow(edit holder, 1, [:posts, :users]))
  Backend.elapsed()
}

// At 5 ms, one task asks for user 2 under the lock, and another for user 3 without it.
fn load_two_users(edit task: Task) -> List<Duration> {
  task.map([2, 3], (child, id) => {
    wait_until(edit child, 5ms)
    if id == 2 {
      _ = child.with_permit(Lock, holder => holder.load(:users, id))
    } else {
      _ = child.load(:users, id)
    }

    Backend.elapsed()
  })
}

test "two runs can share a lock, and its holder only holds the sources of its own run" {
  sim.set_max_delay(0ms)
  (first, second) = simulate(
    only: [],
    () => tasks.all(
      () => rounds.run(posts_and_users(), fetch, load_post_then_user),
      () => rounds.run(posts_and_users(), fetch, load_two_users),
    ),
  )

  expect timeline() == ["0ms posts [1]", "5ms users [3]", "10ms users [1]", "20ms users [2]"]
  expect first == 20ms and second == [30ms, 15ms]
}

fn cancel_in_second_wave(edit task: Task) -> List<List<Answer>> {
  task.map_in_waves(ids(1, 5), wave_size: 2, (child, post) => {
    if post == 3 { tasks.cancel_siblings() }
    child.load_many(:posts, [post])
  })
}

test "a list in waves that's canceled under a lock hands the lock on" {
  sim.set_max_delay(0ms)
  ends = rounds.run(posts_and_users(), fetch, (edit task: Task) => task.map([1, 2], (child, id) => {
    if id == 1 {
      expect child.with_permit(Lock, cancel_in_second_wave) fails ListCanceled {}
    } else {
      wait_until(edit child, 5ms)
      _ = child.with_permit(Lock, holder => holder.load(:users, 1))
    }

    Backend.elapsed()
  }))

  expect timeline() == ["0ms posts [1, 2]", "10ms posts [3]", "20ms users [1]"]
  expect ends == [20ms, 30ms]
}

shared port Slots = semaphore.Semaphore

test "permits can be nested, and their holders share requests"
    with Slots = semaphore.Semaphore.new(2) {
  _ = play_from(
    [0ms, 1ms, 2ms],
    (task, at) => task.with_permit(Slots, outer => {
      _ = outer.with_permit(
        Lock,
        inner => inner.map([1, 2], (child, key) => child.load(:users, at * 10 + key)),
      )
    }) catch :timed_out {
      panic("there's no limit")
    },
  )

  expect timeline() == ["0ms users [1, 2]", "10ms users [11, 12]", "20ms users [21, 22]"]
}
