// Fetch functions that don't wait, as when a source is in memory or in a local file. Their replies
// come, and time passes, between one request of a round and the next.

import rounds { Plan, Source }
import sim
import tasks
import ./backend { Backend, Name, Recorder, fetch_at_once, timeline }

with Backend = Recorder.new()

test "a quick reply doesn't hold back the rest of its round" {
  sim.set_max_delay(0ms)
  plan = Plan.new(Name.all.map(name => Source { name, max_delay: 1m }))
  _ = rounds.run(plan, fetch_at_once, task => task.map(Name.all, (child, name) => {
    _ = child.load(name, 1)
    tasks.sleep(1h)
  }))

  expect timeline().sorted() == ["0ms comments [1]", "0ms posts [1]", "0ms users [1]"]
}

test "a source on a cycle isn't starved by one whose requests are full and quick" {
  plan = Plan.new([
    Source { name: Name.posts, max_delay: forever, max_batch: 1, leads_to: [:users] },
    Source { name: Name.users, max_delay: forever, leads_to: [:posts] },
  ])

  _ = rounds.run(
    plan,
    fetch_at_once,
    task => task.all(
      child => for key in 0..100 { _ = child.load(:posts, key) },
      child => child.load(:users, 1),
    ),
  )

  expect Backend.requests().find_where(request => request.name == :users) is some(at) and at <= 2
}
