// Tasks that give up on a slow request, and ask again. Users has no delay.

import rounds
import sim
import tasks
import ./backend { Answer, Backend, Recorder, Task, slow_at_first, timeline, users }

with Backend = Recorder.new()

// A task asks for `keys` at `start`. Each try has a time limit, and it stops at one that succeeds.
data Caller { start: Duration, keys: List<Int>, tries: List<Duration> = [forever] }

// Returns each caller's last answers, and when it had them.
fn run(callers: [Caller], first: Duration, later: Duration) -> List<(List<Answer>, Duration)> {
  sim.set_max_delay(0ms)
  simulate(
    only: [],
    () => rounds.run(
      users(max_delay: 0s),
      (name, keys) => slow_at_first(name, keys, first, later),
      (edit task: Task) => task.map(callers, (child, caller) => {
        _ = tasks.sleep(caller.start)
        var answers = List<Answer>()
        for limit in caller.tries {
          answers = tasks.limit_waits(limit, () => child.load_many(:users, caller.keys))
          if answers.all(answer => answer is :found(_)) { break }
        }

        (answers, Backend.elapsed())
      }),
    ),
  )
}

test "two tasks that retry in turn leave a stuck request, and share the next" {
  tries = List.filled(5, 20ms)
  callers = [Caller { start: 0ms, keys: [1], tries }, Caller { start: 10ms, keys: [1], tries }]
  expect run(callers, first: 1h, later: 15ms) == [([:found("new")], 35ms), ([:found("new")], 35ms)]
  expect timeline() == ["0ms users [1]", "20ms users [1]"]
}

test "after a retry, the old request still answers its tasks, and its other keys are shared" {
  callers = [
    Caller { start: 0ms, keys: [1, 2] },
    Caller { start: 5ms, keys: [1], tries: [15ms, forever] },
    Caller { start: 25ms, keys: [2] },
    Caller { start: 55ms, keys: [1] },
  ]

  expect run(callers, first: 50ms, later: 40ms) == [
    ([:found("old"), :found("old")], 50ms),
    ([:found("new")], 60ms),
    ([:found("old")], 50ms),
    ([:found("new")], 60ms),
  ]

  expect timeline() == ["0ms users [1, 2]", "20ms users [1]"]
}

test "a task that's already canceled asks for nothing, so it gives up on nobody's request" {
  sim.set_max_delay(0ms)
  outcomes = simulate(
    only: [],
    () => rounds.run(
      users(max_delay: 0s),
      (name, keys) => slow_at_first(name, keys, first: 10ms, later: 10ms),
      (edit task: Task) => task.map([0ms, 3ms, 5ms], (child, start) => {
        _ = tasks.sleep(start)
        answers = if start == 3ms {
          tasks.limit_waits(0s, () => child.load_all([(:users, 1), (:posts, 1)]))
        } else {
          child.load_many(:users, [1])
        }

        (answers, Backend.elapsed())
      }),
    ),
  )

  expect outcomes == [
    ([:found("old")], 10ms),
    ([:failed(:canceled), :failed(:canceled)], 3ms),
    ([:found("old")], 10ms),
  ]

  expect timeline() == ["0ms users [1]"]
}
