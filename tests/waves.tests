// Lists that run in waves.

import random
import rounds { ListCanceled, Reply, unlimited }
import sim
import tasks
import ./backend { Backend, Name, Problem, Recorder, Task, fetch, posts_and_users, timeline }

with Backend = Recorder.new()

const posts: List<Int> = [1, 2, 3, 4, 5, 6, 7, 8, 9]
const authors: List<Int> = [1, 2, 1, 1, 3, 2, 3, 1, 2]
const remembering = posts_and_users(max_remembered: unlimited)

fn list_authors(edit task: Task) -> List<Text> {
  task.map_in_waves(posts, wave_size: 3, (child, post) => {
    "{child.load(:posts, post)} by {child.load(:users, authors[post - 1])}"
  })
}

test "each wave starts once all of the last have ended, and the results keep their order" {
  sim.set_max_delay(0ms)
  lines = simulate(only: [], () => rounds.run(remembering, fetch, list_authors))
  expect lines == posts.map(post => "posts {post} by users {authors[post - 1]}")
  expect Backend.elapsed() == 50ms
  expect timeline() == [
    "0ms posts [1, 2, 3]",
    "10ms users [1, 2]",
    "20ms posts [4, 5, 6]",
    "30ms users [3]",
    "40ms posts [7, 8, 9]",
  ]
}

fn without_post_5(name: Name, keys: [Int]) -> Reply<Int, Text, Problem> {
  _ = fetch(name, keys)
  :found(Map.of(keys.filter(key => (name, key) != (:posts, 5)), key => (key, "{name} {key}")))
}

test "no wave starts after a failure" {
  sim.set_max_delay(0ms)
  expect simulate(
    only: [],
    () => rounds.run(remembering, without_post_5, list_authors),
  ) fails :missing
  expect Backend.elapsed() == 30ms
  expect timeline() == ["0ms posts [1, 2, 3]", "10ms users [1, 2]", "20ms posts [4, 5, 6]"]
}

fn load_posts_by_twos(edit task: Task, is_named: Bool) -> List<Text> {
  if is_named {
    task.map_in_waves(posts[..7], 2, (child, post) => child.load(:posts, post)) catch failure {
      ["{failure}"]
    }
  } else {
    task.map_in_waves(posts[..7], 2, (child, post) => child.load(:posts, post)) catch :missing {
      ["the source has no such key"]
    }
  }
}

test "a lookup's failure can be handled right after the list, by name or by its case" {
  sim.set_max_delay(0ms)
  is_named = each(true, false)
  expect rounds.run(remembering, without_post_5, task => load_posts_by_twos(edit task, is_named))
    == ["the source has no such key"]

  expect timeline() == ["0ms posts [1, 2]", "10ms posts [3, 4]", "20ms posts [5, 6]"]
  expect Backend.elapsed() == 30ms
}

fn sleep_or_fail(post: Int) {
  _ = tasks.sleep(if post == 2 { 5ms } else { 1h })
  if post == 2 { fail Problem.forbidden }
}

test "a failure of any type cancels the rest of its wave" {
  sim.set_max_delay(0ms)
  rounds.run(remembering, fetch, (edit task: Task) => {
    expect task.map_in_waves(posts, 3, (_, post) => sleep_or_fail(post)) fails Problem.forbidden
  })

  expect Backend.elapsed() == 5ms
}

// Each task is recorded as a request, and then sleeps for 10 ms. None of them fails.
fn sleep_in_waves(limit: Duration) -> List<Int> {
  sim.set_max_delay(0ms)
  rounds.run(remembering, fetch, (edit task: Task) => tasks.limit_waits(limit, () => {
    task.map_in_waves(posts, wave_size: 4, (_, post) => {
      Backend.record(:posts, [post])
      _ = tasks.sleep(10ms)
      post
    })
  }))
}

test "no wave starts after a cancel, and the list fails instead of coming back short" {
  (limit, started) = each((0ms, 0), (5ms, 4), (15ms, 8))
  expect sleep_in_waves(limit) fails ListCanceled {}
  expect Backend.requests().size == started
}

test "a cancel in the last wave leaves the results to its tasks" {
  expect sleep_in_waves(limit: 25ms) == posts and Backend.elapsed() == 25ms
}

test "a list can be empty, or shorter than a wave" {
  (count, wave_size) = (each(0, 1, 9), each(1, 10, Int.max_value()))
  results = rounds.run(remembering, fetch, (edit task: Task) => {
    task.map_in_waves(posts[..count], wave_size, (_, post) => post)
  })

  expect results == posts[..count]
}

test "a wave's task may return none, which isn't mistaken for the watcher" {
  expected: List<Int?> = [none, 2, none, none, 5]
  results = rounds.run(remembering, fetch, (edit task: Task) => {
    task.map_in_waves(posts[..5], 2, (_, post) => expected[post - 1])
  })

  expect results == expected
}

test "other tasks' keys stay held from one wave to the next" {
  sim.set_max_delay(0ms)
  _ = simulate(
    only: [],
    () => rounds.run(
      remembering,
      fetch,
      (edit task: Task) => task.all(
        child => child.map_in_waves([1, 2, 3], 2, (each, post) => each.load(:posts, post)),
        child => child.load(:users, 1),
      ),
    ),
  )

  expect timeline() == ["0ms posts [1, 2]", "10ms posts [3]", "20ms users [1]"]
}

// Only the first task may fail, as its lookup runs out of time. The list has `limit`.
fn how_it_ends(limit: Duration, lookup_limit: Duration) -> Text {
  sim.set_max_delay(0ms)
  rounds.run(remembering, fetch, (edit task: Task) => tasks.limit_waits(limit, () => {
    results = task.map_in_waves(posts, 3, (child, post) => {
      if post == 1 and lookup_limit < forever {
        _ = tasks.limit_waits(lookup_limit, () => child.load(:posts, post))
      } else {
        _ = child.load_many(:posts, [post])
      }
    }) catch failure {
      return "{failure}"
    }

    "{results.size} results"
  }))
}

test "a canceled list can be told from a result, and even from a task's canceled lookup" {
  expect how_it_ends(limit: forever, lookup_limit: forever) == "9 results"
  expect how_it_ends(limit: forever, lookup_limit: 5ms) == "the lookup was canceled"
  expect how_it_ends(limit: 5ms, lookup_limit: forever)
    == "the list was canceled before its last wave"
}

test "the failures of lists in waves can be handled at any depth" {
  results = rounds.run(remembering, without_post_5, (edit task: Task) => {
    task.map_in_waves([1, 4], 1, (parent, first) => {
      parent.map_in_waves([first, first + 1], 1, (child, post) => child.load(:posts, post))
    }) catch failure {
      [["{failure}"]]
    }
  })

  expect results == [["the source has no such key"]]
}

test "no wave starts after a task has canceled its siblings" {
  sim.set_max_delay(0ms)
  rounds.run(remembering, fetch, (edit task: Task) => {
    expect task.map_in_waves(posts[..7], 2, (child, post) => {
      if post == 1 { tasks.cancel_siblings() }
      child.load_many(:posts, [post])
    }) fails ListCanceled {}
  })

  expect timeline() == ["0ms posts [1]"] and Backend.elapsed() == 10ms
}

// The canceler may be alone in its wave, or the last of it to end, so that no other task notices.
test "whichever task cancels its wave, and whenever it does, no other wave starts" (seed: u32) {
  sim.set_max_delay(0ms)
  var rng = random.new(seed)
  (wave_size, canceler) = (1 + rng.below(4), rng.below(posts.size))
  pauses = posts.map(_ => [0ms, 0ms, 1ms, 5ms][rng.below(4)])
  lingers = rng.below(2) == 0
  results = simulate(only: [], () => rounds.run(remembering, fetch, (edit task: Task) => {
    task.map_in_waves(posts, wave_size, (child, post) => {
      Backend.record(:comments, [post])
      if pauses[post - 1] > 0s { _ = tasks.sleep(pauses[post - 1]) }
      if post == posts[canceler] { tasks.cancel_siblings() }
      if lingers { _ = child.load_many(:posts, [post]) }
      post
    }) catch ListCanceled(_) {
      []
    }
  }))

  // A cancel in the last wave leaves the results to its tasks.
  started = posts.first_items((canceler / wave_size + 1) * wave_size)
  expect results == if started == posts { posts } else { [] }
  records = Backend.requests().filter(request => request.name == :comments)
  expect records.flat_map(request => request.keys).sorted() == started
}

test "a task that cancels the siblings in a group of its own leaves its wave alone" {
  results = rounds.run(remembering, fetch, (edit task: Task) => {
    task.map_in_waves(posts, 2, (child, post) => {
      _ = child.map([1, 2], (_, _) => tasks.cancel_siblings())
      post
    })
  })

  expect results == posts
}
