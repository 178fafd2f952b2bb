// One task's lookups, from the call to the answers.

import rounds { Plan, Reply, Source }
import sim
import ./backend { Backend, Name, Problem, Recorder, blog, fetch, timeline, users }

with Backend = Recorder.new()

test "a task gets an answer or a failure for each key, in the order it asked" {
  sim.set_max_delay(0ms)
  answers = rounds.run(blog(), fetch, task => {
    task.load_all([(:users, 7), (:posts, -1), (:posts, 7), (:users, 7)])
  })

  expect answers == [:found("users 7"), :failed(:missing), :found("posts 7"), :found("users 7")]
  expect timeline().sorted() == ["0ms posts [-1, 7]", "0ms users [7]"]
  expect Backend.elapsed() == 10ms
}

test "a long list is split at the limit, and its parts are sent together" {
  sim.set_max_delay(0ms)
  answers = rounds.run(blog(max_batch: 2), fetch, task => task.load_many(:users, [5, 4, 3, 2, 1]))
  expect answers.map(answer => answer.value()) == [5, 4, 3, 2, 1].map(key => "users {key}")
  expect timeline() == ["0ms users [4, 5]", "0ms users [2, 3]", "0ms users [1]"]
  expect Backend.requests().map(request => request.keys) == [[5, 4], [3, 2], [1]]
}

test "by default a source has no limit on its batches" {
  source = Source { name: Name.users, max_delay: 1s }
  expect source.max_batch == Int.max_value()

  keys = List.filled_by(5000, key => key)
  _ = rounds.run(Plan.new([source]), fetch, task => task.load_many(:users, keys))
  expect Backend.requests().map(request => request.keys) == [keys]
}

test "unlimited serves for each of a source's limits" {
  limits = [rounds.unlimited]
  remembered: [rounds.MemoryLimit] = limits
  plan = users(max_batch: limits[0], max_remembered: remembered[0], max_in_progress: limits[0])
  expect rounds.run(plan, fetch, task => task.load(:users, 1)) == "users 1"
}

test "asking for nothing sends nothing" {
  expect rounds.run(blog(), fetch, task => task.load_all([])).is_empty()
  expect timeline().is_empty()
}

test "a plan may have no sources, and then each key's source is undeclared" {
  sim.set_max_delay(0ms)
  answers = rounds.run(Plan<Name>.new([]), fetch, task => task.load_all([(:posts, 1), (:users, 1)]))
  expect answers == [:failed(:undeclared_source), :failed(:undeclared_source)]
  expect timeline().is_empty() and Backend.elapsed() == 0ms
}

test "load returns a value, or fails out of the run" {
  expect rounds.run(blog(), fetch, task => task.load(:users, 1)) == "users 1"
  expect rounds.run(blog(), fetch, task => task.load(:users, -1)) fails :missing
}

fn unreliable(name: Name, keys: [Int]) -> Reply<Int, Text, Problem> {
  if name == :posts {
    :mixed(Map.of_pairs([
      (1, :found("first")),
      (2, :failed(:reported(:forbidden))),
      (9, :found("x")),
    ]))
  } else if keys.has(0) {
    :failed(:down)
  } else {
    :found(Map.of(keys, key => (key, "fine")))
  }
}

test "a request that fails only fails its own keys" {
  answers = rounds.run(blog(max_batch: 2), unreliable, task => task.load_many(:users, [0, 1, 2]))
  expect answers == [:failed(:reported(:down)), :failed(:reported(:down)), :found("fine")]
}

test "a source can fail some keys, and answer others" {
  answers = rounds.run(blog(), unreliable, task => task.load_many(:posts, [3, 2, 1]))
  expect answers == [:failed(:missing), :failed(:reported(:forbidden)), :found("first")]
}
