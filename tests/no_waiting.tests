// Fetch functions that don't wait, as when a source is in memory or in a local file. Their replies
// come, and time passes, between one request of a round and the next.

import random
import rounds { Plan, Reply, Source }
import sim
import tasks
import ./backend { Backend, Name, Recorder, Task, fetch, fetch_at_once, fetch_computing, timeline }

with Backend = Recorder.new()

const names: List<Name> = [:posts, :comments, :users]

test "a quick reply doesn't hold back the rest of its round" {
  sim.set_max_delay(0ms)
  plan = Plan.new(names.map(name => Source { name, max_delay: 1m }))
  _ = rounds.run(plan, fetch_at_once, task => task.map(names, (child, name) => {
    _ = child.load(name, 1)
    tasks.sleep(1h)
  }))

  expect timeline().sorted() == ["0ms comments [1]", "0ms posts [1]", "0ms users [1]"]
}

// Each task asks once and then sleeps. Returns each key that was sent before any time had passed.
fn first_round(
  plan: Plan<Name>,
  waits: [List<(Name, Int)>],
  quick_sources: [Name],
) -> Set<(Name, Int)> {
  with Backend = Recorder.new() {
    _ = rounds.run(
      plan,
      (name, keys) => if quick_sources.has(name) {
        fetch_at_once(name, keys)
      } else {
        fetch(name, keys)
      },
      (edit task: Task) => task.map(waits, (child, wanted) => {
        _ = child.load_all(wanted)
        tasks.sleep(1h)
      }),
    )

    sent = Backend.requests().filter(request => request.at == 0s)
    Set.of(sent.flat_map(request => request.keys.map(key => (request.name, key))))
  }
}

test "a round has the same keys, however quickly its replies come" (seed: u32) {
  sim.set_max_delay(0ms)
  var rng = random.new(seed)
  plan = Plan.new(names.map(name => Source {
    name,
    max_delay: [0ms, 5ms, 1m, forever][rng.below(4)],
    max_batch: [1, 2, 3, 100][rng.below(4)],
    leads_to: names.filter(_ => rng.below(4) == 0),
  }))

  waits = List.filled_by(1 + rng.below(6), _ => {
    List.filled_by(1 + rng.below(3), _ => (names[rng.below(3)], rng.below(8)))
  })

  quick_sources = names.filter(_ => rng.below(3) > 0)
  expect first_round(plan, waits, quick_sources) == first_round(plan, waits, [])
}

test "a key that's due doesn't wait for another source's long list" {
  sim.set_max_delay(0ms)
  plan = Plan.new([
    Source { name: Name.posts, max_delay: forever, max_batch: 1 },
    Source { name: Name.users, max_delay: 6ms },
  ])

  _ = rounds.run(
    plan,
    (name, keys) => fetch_computing(name, keys, 2ms),
    (edit task: Task) => task.all(
      child => child.load_all(List.filled_by(500, id => (Name.posts, id)) + [(Name.users, 1)]),
      _ => tasks.sleep(1h),
    ),
  )

  expect timeline().filter(line => line.contains("users")) == ["6ms users [1]"]
}

test "once a key is due, two less urgent requests never go ahead of it in a row" (seed: u32) {
  sim.set_max_delay(0ms)
  var rng = random.new(seed)
  sources = names.map(name => Source {
    name,
    max_delay: [0ms, 5ms, 20ms, 1m, forever][rng.below(5)],
    max_batch: [1, 2, 3, 100][rng.below(4)],
    leads_to: names.filter(_ => rng.below(4) == 0),
  })

  // All the keys are queued at the start, so each is due at its source's delay.
  wanted = List.filled_by(rng.below(60), key => (names[rng.below(3)], key))
  (work, pause) = (1ms * (1 + rng.below(3)), 1ms * rng.below(30))
  _ = rounds.run(
    Plan.new(sources),
    (name, keys) => fetch_computing(name, keys, work),
    (edit task: Task) => task.all(child => child.load_all(wanted), _ => tasks.sleep(pause)),
  )

  requests = Backend.requests()
  dues = requests.map(request => sources[Int(request.name)].max_delay)
  for at, due in dues {
    for second in 1..at {
      first = second - 1
      expect requests[first].at < due or min(dues[first], dues[second]) <= due
    }
  }
}
