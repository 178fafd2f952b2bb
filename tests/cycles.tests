// Sources that lead to each other: they take turns, and a busy one doesn't starve the rest. Each
// request takes 10 ms, unless a test says not. The tests on random plans come last.

import random
import rounds { Plan, Source, unlimited }
import sim
import tasks
import ./backend {
  Backend, Name, Recorder, Task, fetch, fetch_at_once, fetch_computing, follow, play,
  sorted_timeline, timeline, wait_until,
}
import ./scripts { Script, play_scripts, readers, requests, source }

with Backend = Recorder.new()

const names: List<Name> = [:posts, :users, :campaigns, :ads, :tags, :orgs]

fn position(name: Name) -> Size { names.find(name) else panic("it's one of the names") }

// Posts and users lead to each other.
fn cycle(posts_batch: Int = unlimited) -> Plan<Name> {
  posts = Source { ..source(:posts, [:users]), max_batch: posts_batch }
  Plan.new([posts, source(:users, [:posts])])
}

test "sources on a cycle take turns, and fill each other's requests" {
  sim.set_max_delay(0ms)
  _ = rounds.run(
    cycle(),
    fetch,
    task => task.all(
      child => {
        _ = tasks.sleep(1ms)
        follow(edit child, 1, [:posts, :users])
      },
      child => follow(edit child, 2, [:users, :posts, :users]),
    ),
  )

  expect timeline() == ["1ms users [2]", "11ms posts [1, 2]", "21ms users [1, 2]"]
}

test "a source on a cycle isn't starved by one that's always busy" {
  sim.set_max_delay(0ms)
  _ = rounds.run(
    cycle(),
    fetch,
    task => task.all(
      child => {
        _ = tasks.sleep(1ms)
        follow(edit child, 1, [:users])
      },
      child => follow(edit child, 2, List.filled(100, :posts)),
    ),
  )

  expect timeline()[..2] == ["1ms posts [2]", "11ms users [1]"]
}

test "a source that leads to itself is loaded a level at a time" {
  sim.set_max_delay(0ms)
  plan = Plan.new([Source { name: Name.comments, max_delay: forever, leads_to: [:comments] }])
  _ = rounds.run(plan, fetch, task => load_thread(edit task, 1))
  expect timeline() == ["0ms comments [1]", "10ms comments [2, 3]", "20ms comments [4, 5, 6, 7]"]
}

fn load_thread(edit task: Task, id: Int) -> Int {
  _ = task.load(:comments, id)
  replies = [id * 2, id * 2 + 1].filter(reply => reply < 8)
  1 + task.map(replies, (child, reply) => load_thread(edit child, reply)).sum()
}

test "a source on a cycle isn't starved by one whose requests are full and quick" {
  _ = rounds.run(
    cycle(posts_batch: 1),
    fetch_at_once,
    task => task.all(
      child => for key in 0..100 { _ = child.load(:posts, key) },
      child => child.load(:users, 1),
    ),
  )

  expect Backend.requests().find_where(request => request.name == :users) is some(at) and at <= 2
}

// Users would wait for the first task, which needs orgs, which is held as long as posts is busy.
test "a busy source doesn't starve its cycle by way of a source downstream" {
  posts = each(
    Source { name: Name.posts, max_delay: 0s, leads_to: [:users] },
    Source { name: Name.posts, max_delay: forever, max_batch: 1, leads_to: [:users] },
    source(:posts, [:users]),
  )

  sources = [posts, source(:users, [:posts, :orgs]), source(:orgs), source(:tags, [:users])]
  lines = requests(sources, [
    [[(each(Name.posts, Name.tags), 0), (:orgs, 1)]],
    [[(:users, 1), (:orgs, 2)]],
    List.filled_by(10, round => [(Name.posts, round + 1)]),
  ])

  expect lines.has("0ms users [1]") and lines.has("100ms orgs [1, 2]")
}

// Users waits for the first task, which needs ads, which posts has nothing to do with.
test "a source on a busy cycle still waits for a task that needs an unrelated source" {
  sources = [
    Source { name: Name.posts, max_delay: 0s, leads_to: [:users] },
    source(:users, [:posts]),
    source(:campaigns, [:ads]),
    source(:ads),
  ]

  lines = requests(sources, readers + [List.filled_by(5, round => [(Name.posts, round + 2)])])
  expect lines.filter(line => line.contains("users")) == ["20ms users [1, 2]"]
}

// Users would wait for the first task, which needs orgs. The last task holds orgs, and gives up
// each time while it still has keys waiting for room, so it's never only waiting for replies.
test "a task that keeps waiting for room doesn't starve its cycle" {
  sim.set_max_delay(0ms)
  paced = each(Name.posts, Name.tags)
  var sources = names.map(name => source(name))
  sources[position(paced)] = Source {
    name: paced,
    max_delay: forever,
    max_batch: 1,
    max_in_progress: 1,
  }

  sources[position(:posts)].leads_to = [:users]
  sources[position(:users)].leads_to = [:posts, :orgs]

  _ = rounds.run(Plan.new(sources), fetch, (edit task: Task) => task.map([1, 2, 3], (child, id) => {
    match id {
      1 => _ = child.load_all([(:posts, 0), (:orgs, 1)])
      2 => _ = child.load_all([(:users, 1), (:orgs, 2)])
      else => for round in 1..10 {
        wanted = [(Name.posts, round)] + List.filled_by(4, at => (paced, round * 10 + at))
        _ = tasks.limit_waits(15ms, () => child.load_all(wanted))
      }
    }
  }))

  expect sorted_timeline().filter(line => line.contains("users")) == ["0ms users [1]"]
}

// The last task keeps the cycle busy, but it's only room that the first task lacks in orgs.
test "a source on a busy cycle still waits for a task whose keys downstream will go anyway" {
  sources = [
    Source { name: Name.posts, max_delay: 0s, leads_to: [:users] },
    source(:users, [:posts, :orgs]),
    Source { name: Name.orgs, max_delay: forever, max_batch: 1, max_in_progress: 1 },
  ]

  lines = requests(sources, [
    [[(:posts, 0), (:orgs, 1), (:orgs, 2)], [(:users, 1)]],
    [[(:users, 2)]],
    List.filled_by(5, round => [(Name.posts, round + 1)]),
  ])

  expect lines.filter(line => line.contains("users")) == ["20ms users [1, 2]"]
}

fn busy_cycle() -> List<Source<Name>> {
  [
    Source { name: Name.posts, max_delay: forever, max_batch: 1, leads_to: [:users] },
    source(:users, [:posts, :orgs]),
    source(:orgs),
    Source {
      name: Name.tags,
      max_delay: forever,
      max_batch: 1,
      leads_to: [:posts],
      max_in_progress: 1,
    },
    source(:ads),
  ]
}

// A task asks for a post every 10 ms until 200 ms, and another is running until 1 s. Returns the
// requests that aren't for posts or tags.
fn beside_busy_posts(scripts: [Script]) -> List<Text> {
  play_scripts(
    busy_cycle(),
    scripts + [List.filled_by(20, round => [(Name.posts, round)])],
    running_for: 1s,
  )
  sorted_timeline().filter(line => not line.contains("posts") and not line.contains("tags"))
}

test "while a task is running, a source goes once its cycle has gone round three times" {
  expect beside_busy_posts([[[(:users, 1)]], [[(:orgs, 1)]], [[(:ads, 1)]]])
    == ["20ms users [1]", "1000ms ads [1]", "1000ms orgs [1]"]
}

test "a lapped source doesn't wait for a task upstream that the running task holds up" {
  expect beside_busy_posts([[[(each(Name.posts, Name.tags), 100), (:ads, 1)]], [[(:users, 1)]]])
    == ["20ms users [1]", "1000ms ads [1]"]
}

test "a lapped source waits for replies or room upstream, and goes as soon as that work ends" {
  tags = List.filled_by(each(10, 30), key => (Name.tags, key))
  reader: Script = each([tags], tags.map(tag => [tag]))
  expect beside_busy_posts([reader, [[(:users, 1)]]]) == ["{tags.size * 10}ms users [1]"]
}

test "one long list doesn't take its cycle round more than once" {
  posts = List.filled_by(50, key => (Name.posts, key))
  play_scripts(busy_cycle(), [[[(:users, 1)]], [posts, posts]], running_for: 1s)
  expect sorted_timeline().last() == "1000ms users [1]"
}

// Posts, comments and users are on one cycle, and a task is running until 1 s. One task asks each
// of `others` at once. From 5 ms, another asks for `post_count` posts, one after another.
fn beside_posts(others: [Name], post_count: Int) -> List<Text> {
  plan = Plan.new([
    Source { ..source(:posts, [:comments]), max_batch: 1 },
    source(:comments, [:users]),
    source(:users, [:posts]),
  ])

  _ = play(plan, 2 + others.size, (task, number) => match number {
    1 => _ = tasks.sleep(1s)
    2 => {
      wait_until(edit task, 5ms)
      for post in 1..=post_count { _ = task.load(:posts, post) }
    }
    else => _ = task.load(others[number - 3], 1)
  })

  sorted_timeline()
}

test "sources that are lapped at the same time go together" {
  expect beside_posts([:comments, :users], post_count: 4) == [
    "5ms posts [1]",
    "15ms posts [2]",
    "25ms comments [1]",
    "25ms posts [3]",
    "25ms users [1]",
    "35ms posts [4]",
  ]
}

test "a source whose cycle only goes round twice still waits for a running task" {
  expect beside_posts([:users], post_count: 2)
    == ["5ms posts [1]", "15ms posts [2]", "1000ms users [1]"]
}

test "whatever else the tasks need, a busy source never starves its cycle" (seed: u32) {
  var rng = random.new(seed)
  var sources = names.map(name => source(name, names.filter(_ => rng.below(8) == 0)))
  sources[position(:users)].leads_to.extend([:posts, :orgs])
  sources[position(:posts)] = Source {
    name: :posts,
    max_delay: [0ms, forever][rng.below(2)],
    max_batch: [1, 100][rng.below(2)],
    leads_to: [:users],
  }

  // Half of the keys are in orgs, which is held while posts is busy.
  likely = names.flat_map(name => [name, Name.orgs])
  var scripts: List<Script> = List.filled_by(1 + rng.below(5), _ => {
    [List.filled_by(1 + rng.below(3), _ => (likely[rng.below(likely.size)], 1))]
  })

  scripts.push([[(:users, 1), (likely[rng.below(likely.size)], 1)]])
  scripts.push(List.filled_by(30, round => [(Name.posts, round + 2)]))
  rng.shuffle(edit sources)
  rng.shuffle(edit scripts)
  play_scripts(sources, scripts)

  // The other tasks can't need more than a round for each source.
  expect List
    .filled_by(7, round => "{round * 10}ms users [1]")
    .any(line => sorted_timeline().has(line))
}

test "each source on a busy cycle gets its turn, even if a task is always running" (seed: u32) {
  var rng = random.new(seed)
  var sources = names.map(name => Source {
    ..source(name, names.filter(_ => rng.below(8) == 0)),
    max_in_progress: [1, unlimited][rng.below(2)],
  })

  rng.shuffle(edit sources)
  cycle = sources[..2 + rng.below(3)].map(each => each.name)
  for at, _ in cycle { sources[at].leads_to.push(cycle[(at + 1) % cycle.size]) }
  if rng.below(2) == 0 { sources[0].max_delay = 0s } else { sources[0].max_batch = 1 }

  // A task asks each of the cycle's other sources. They and the rest may need anything else.
  var scripts: List<Script> = cycle[1..].map(name => [[(name, 1)]])
  scripts.grow_by(rng.below(4), [[]])
  for edit script in scripts {
    for _ in 0..rng.below(3) { script[0].push((names[rng.below(6)], 1)) }
  }

  scripts.push(List.filled_by(30, round => [(cycle[0], round + 2)]))
  rng.shuffle(edit sources)
  rng.shuffle(edit scripts)
  play_scripts(sources, scripts, running_for: [15ms, 1s, 1s][rng.below(3)])

  for name in cycle[1..] {
    expect Backend.requests()
      .any(each => each.at < 100ms and each.name == name and each.keys == [1])
  }
}

fn expect_no_starving(seed: u32, max_in_progress: Int) {
  sim.set_max_delay(0ms)
  var rng = random.new(seed)
  (busy, other) = if rng.below(2) == 0 {
    (Name.posts, Name.users)
  } else {
    (Name.users, Name.posts)
  }

  plan = Plan.new([Name.posts, Name.users].map(name => Source {
    name,
    max_delay: if name == busy { [0ms, 5ms, forever][rng.below(3)] } else { forever },
    max_batch: if name == busy { [1, 2, 100][rng.below(3)] } else { [1, 100][rng.below(2)] },
    leads_to: [:posts, :users],
    max_in_progress,
  }))

  (task_count, key_count, work) = (1 + rng.below(5), 1 + rng.below(3), 1ms * rng.below(3))
  simulate(
    only: [],
    () => rounds.run(
      plan,
      (name, keys) => fetch_computing(name, keys, work),
      (edit task: Task) => task.map(List.filled_by(task_count + 1, id => id), (child, id) => {
        for round in 0..30 {
          if id < task_count {
            _ = child.load_many(busy, List.filled_by(key_count, at => id * 1000 + round * 10 + at))
          } else if round == 0 {
            _ = child.load(other, 1)
          }
        }
      }),
    ),
  )

  // No task got far before the other source had its turn.
  for request in Backend.requests() {
    if request.name == other { break }
    expect request.keys.all(key => key % 1000 < 100)
  }
}

test "tasks that keep one source on a cycle busy never starve another" (seed: u32) {
  expect_no_starving(seed, max_in_progress: unlimited)
}

test "tasks that keep one source on a paced cycle busy never starve another" (seed: u32) {
  expect_no_starving(seed, max_in_progress: each(1, 2))
}
