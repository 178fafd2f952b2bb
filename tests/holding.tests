// Tasks that need one held source while they hold another. Each request takes 10 ms.

import random
import rounds { Plan, Source }
import sim
import tasks
import ./backend { Backend, Name, Recorder, Task, fetch, sorted_timeline }

// The waits that a task makes, one after another.
type Script = List<List<(Name, Int)>>

with Backend = Recorder.new()

fn source(name: Name, leads_to: [Name] = []) -> Source<Name> {
  Source { name, max_delay: forever, leads_to }
}

// The tasks first ask in the order of `scripts`. Another counts as running until `running_for`.
fn play_scripts(sources: [Source<Name>], scripts: [Script], running_for: Duration = 0s) {
  sim.set_max_delay(0ms)
  _ = rounds.run(
    Plan.new(sources),
    fetch,
    (edit task: Task) => task.all(
      parent => parent.map(scripts, (child, script) => {
        for wanted in script { _ = child.load_all(wanted) }
      }),
      _ => if running_for > 0s { _ = tasks.sleep(running_for) },
    ),
  )
}

// Plays the scripts for every order of the sources. Returns the requests by time, and then by name.
fn requests(sources: [Source<Name>], scripts: [Script]) -> List<Text> {
  var left = copy sources, declared = List<Source<Name>>()
  while not left.is_empty() { declared.push(left.remove(each(0..left.size))) }
  play_scripts(declared, scripts)
  sorted_timeline()
}

fn feed(users_delay: Duration = forever) -> List<Source<Name>> {
  [
    source(:posts, [:users]),
    Source { name: Name.users, max_delay: users_delay },
    source(:campaigns, [:ads]),
    source(:ads),
  ]
}

const readers: List<Script> = [
  [[(:posts, 1), (:ads, 1)], [(:users, 1)]],
  [[(:users, 2)]],
  [[(:campaigns, 1)], [(:ads, 2)]],
]

test "a source waits for a task upstream that also needs another held source" {
  expect requests(feed(), readers)
    == ["0ms campaigns [1]", "0ms posts [1]", "10ms ads [1, 2]", "20ms users [1, 2]"]
}

test "it only waits until its delay is up" {
  expect requests(feed(users_delay: 15ms), readers)
    == ["0ms campaigns [1]", "0ms posts [1]", "10ms ads [1, 2]", "15ms users [2]", "20ms users [1]"]
}

test "a ring's oldest source goes, and one that only waits for the ring stays held" {
  sources = [source(:posts, [:users, :tags]), source(:tags)] + feed()[1..]
  a: Script = [[(:posts, 1), (:ads, 1)], [(:users, 1), (:tags, 1)]]
  b: Script = [[(:campaigns, 1), (:users, 2)], [(:ads, 2)]]
  c: Script = [[(:tags, 2)]]
  if each(true, false) {
    expect requests(sources, [c, a, b]) == [
      "0ms ads [1]",
      "0ms campaigns [1]",
      "0ms posts [1]",
      "10ms tags [1, 2]",
      "10ms users [1, 2]",
      "20ms ads [2]",
    ]
  } else {
    expect requests(sources, [c, b, a]) == [
      "0ms campaigns [1]",
      "0ms posts [1]",
      "0ms users [2]",
      "10ms ads [1, 2]",
      "20ms tags [1, 2]",
      "20ms users [1]",
    ]
  }
}

fn chain() -> List<Source<Name>> {
  [source(:posts, [:users]), source(:users, [:orgs]), source(:orgs)]
}

const ring: List<Script> = [[[(:posts, 1), (:orgs, 1)]], [[(:users, 2)], [(:orgs, 2)]]]

test "in a ring, a source upstream goes first" {
  expect requests(chain(), each(ring, ring.reversed()))
    == ["0ms posts [1]", "0ms users [2]", "10ms orgs [1, 2]"]
}

test "a source that stops waiting for its ring still waits for other work" {
  expect requests(chain(), ring + [[[(:posts, 3)], [(:users, 3)]]])
    == ["0ms posts [1, 3]", "10ms users [2, 3]", "20ms orgs [1, 2]"]
}

test "a ring is broken at once, even if the rest of it has other work to wait for" {
  sources = chain() + [source(:campaigns, [:orgs])]
  expect requests(sources, ring + [[[(:campaigns, 1)], [(:campaigns, 2)], [(:orgs, 3)]]]) == [
    "0ms campaigns [1]",
    "0ms posts [1]",
    "0ms users [2]",
    "10ms campaigns [2]",
    "20ms orgs [1, 2, 3]",
  ]
}

// Users would wait for the first task, which needs orgs, which is held as long as posts is busy.
test "a busy source doesn't starve its cycle by way of a source downstream" {
  posts = each(
    Source { name: Name.posts, max_delay: 0s, leads_to: [:users] },
    Source { name: Name.posts, max_delay: forever, max_batch: 1, leads_to: [:users] },
    source(:posts, [:users]),
  )

  sources = [posts, source(:users, [:posts, :orgs]), source(:orgs), source(:tags, [:users])]
  lines = requests(sources, [
    [[(each(Name.posts, Name.tags), 0), (:orgs, 1)]],
    [[(:users, 1), (:orgs, 2)]],
    List.filled_by(10, round => [(Name.posts, round + 1)]),
  ])

  expect lines.has("0ms users [1]") and lines.has("100ms orgs [1, 2]")
}

const names: List<Name> = [:posts, :users, :campaigns, :ads, :tags, :orgs]

fn position(name: Name) -> Size { names.find(name) else panic("it's one of the names") }

test "whatever else the tasks need, a busy source never starves its cycle" (seed: u32) {
  var rng = random.new(seed)
  var sources = names.map(name => source(name, names.filter(_ => rng.below(8) == 0)))
  sources[position(:users)].leads_to.extend([:posts, :orgs])
  sources[position(:posts)] = Source {
    name: :posts,
    max_delay: [0ms, forever][rng.below(2)],
    max_batch: [1, 100][rng.below(2)],
    leads_to: [:users],
  }

  // Half of the keys are in orgs, which is held while posts is busy.
  likely = names.flat_map(name => [name, Name.orgs])
  var scripts: List<Script> = List.filled_by(1 + rng.below(5), _ => {
    [List.filled_by(1 + rng.below(3), _ => (likely[rng.below(likely.size)], 1))]
  })

  scripts.push([[(:users, 1), (likely[rng.below(likely.size)], 1)]])
  scripts.push(List.filled_by(30, round => [(Name.posts, round + 2)]))
  rng.shuffle(edit sources)
  rng.shuffle(edit scripts)
  play_scripts(sources, scripts)

  // The other tasks can't need more than a round for each source.
  expect List
    .filled_by(7, round => "{round * 10}ms users [1]")
    .any(line => sorted_timeline().has(line))
}

test "each source on a busy cycle gets its turn, even if a task is always running" (seed: u32) {
  var rng = random.new(seed)
  var sources = names.map(name => Source {
    ..source(name, names.filter(_ => rng.below(8) == 0)),
    max_in_progress: [1, rounds.unlimited][rng.below(2)],
  })

  rng.shuffle(edit sources)
  cycle = sources[..2 + rng.below(3)].map(each => each.name)
  for at, _ in cycle { sources[at].leads_to.push(cycle[(at + 1) % cycle.size]) }
  if rng.below(2) == 0 { sources[0].max_delay = 0s } else { sources[0].max_batch = 1 }

  // A task asks each of the cycle's other sources. They and the rest may need anything else.
  var scripts: List<Script> = cycle[1..].map(name => [[(name, 1)]])
  scripts.grow_by(rng.below(4), [[]])
  for edit script in scripts {
    for _ in 0..rng.below(3) { script[0].push((names[rng.below(6)], 1)) }
  }

  scripts.push(List.filled_by(30, round => [(cycle[0], round + 2)]))
  rng.shuffle(edit sources)
  rng.shuffle(edit scripts)
  play_scripts(sources, scripts, running_for: [15ms, 1s, 1s][rng.below(3)])

  for name in cycle[1..] {
    expect Backend.requests()
      .any(each => each.at < 100ms and each.name == name and each.keys == [1])
  }
}

fn busy_cycle() -> List<Source<Name>> {
  [
    Source { name: Name.posts, max_delay: forever, max_batch: 1, leads_to: [:users] },
    source(:users, [:posts, :orgs]),
    source(:orgs),
    Source {
      name: Name.tags,
      max_delay: forever,
      max_batch: 1,
      leads_to: [:posts],
      max_in_progress: 1,
    },
    source(:ads),
  ]
}

// A task asks for a post every 10 ms until 200 ms, and another is running until 1 s. Returns the
// requests that aren't for posts or tags.
fn beside_busy_posts(scripts: [Script]) -> List<Text> {
  play_scripts(
    busy_cycle(),
    scripts + [List.filled_by(20, round => [(Name.posts, round)])],
    running_for: 1s,
  )
  sorted_timeline().filter(line => not line.contains("posts") and not line.contains("tags"))
}

test "while a task is running, a source goes once its cycle has gone round three times" {
  expect beside_busy_posts([[[(:users, 1)]], [[(:orgs, 1)]], [[(:ads, 1)]]])
    == ["20ms users [1]", "1000ms ads [1]", "1000ms orgs [1]"]
}

test "it doesn't wait for a task upstream that the running task holds up" {
  expect beside_busy_posts([[[(each(Name.posts, Name.tags), 100), (:ads, 1)]], [[(:users, 1)]]])
    == ["20ms users [1]", "1000ms ads [1]"]
}

test "it still waits for replies or room upstream, and goes as soon as that work ends" {
  tags = List.filled_by(each(10, 30), key => (Name.tags, key))
  reader: Script = each([tags], tags.map(tag => [tag]))
  expect beside_busy_posts([reader, [[(:users, 1)]]]) == ["{tags.size * 10}ms users [1]"]
}

test "one long list doesn't take its cycle round more than once" {
  posts = List.filled_by(50, key => (Name.posts, key))
  play_scripts(busy_cycle(), [[[(:users, 1)]], [posts, posts]], running_for: 1s)
  expect sorted_timeline().last() == "1000ms users [1]"
}

// Users waits for the first task, which needs ads, which posts has nothing to do with.
test "a source on a busy cycle still waits for a task that needs an unrelated source" {
  sources = [
    Source { name: Name.posts, max_delay: 0s, leads_to: [:users] },
    source(:users, [:posts]),
    source(:campaigns, [:ads]),
    source(:ads),
  ]

  lines = requests(sources, readers + [List.filled_by(5, round => [(Name.posts, round + 2)])])
  expect lines.filter(line => line.contains("users")) == ["20ms users [1, 2]"]
}

// A full request takes ads' only room. Then users and ads each wait for a task that needs the
// other.
fn paced_ring(ads_wanted: [(Name, Int)]) -> List<Text> {
  ads = Source { name: Name.ads, max_delay: forever, max_batch: 2, max_in_progress: 1 }
  requests(feed()[..3] + [ads], [
    [[(:ads, 8), (:ads, 9)]],
    [ads_wanted + [(Name.posts, 1)], [(:users, 1)]],
    [[(:campaigns, 1), (:users, 2)], [(:ads, 3)]],
  ])
}

test "a ring isn't broken by a source that has no room, though it's the oldest" {
  expect paced_ring([(:ads, 1)]) == [
    "0ms ads [8, 9]",
    "0ms campaigns [1]",
    "0ms posts [1]",
    "0ms users [2]",
    "10ms ads [1, 3]",
    "20ms users [1]",
  ]
}

test "a full source that's waiting for room isn't in a ring" {
  expect paced_ring([(:ads, 1), (:ads, 2)]) == [
    "0ms ads [8, 9]",
    "0ms campaigns [1]",
    "0ms posts [1]",
    "10ms ads [1, 2]",
    "20ms users [1, 2]",
    "30ms ads [3]",
  ]
}

// Users would wait for the first task, which needs orgs. The last task holds orgs, and gives up
// each time while it still has keys waiting for room, so it's never only waiting for replies.
test "a task that keeps waiting for room doesn't starve its cycle" {
  sim.set_max_delay(0ms)
  paced = each(Name.posts, Name.tags)
  var sources = names.map(name => source(name))
  sources[position(paced)] = Source {
    name: paced,
    max_delay: forever,
    max_batch: 1,
    max_in_progress: 1,
  }

  sources[position(:posts)].leads_to = [:users]
  sources[position(:users)].leads_to = [:posts, :orgs]

  _ = rounds.run(Plan.new(sources), fetch, (edit task: Task) => task.map([1, 2, 3], (child, id) => {
    match id {
      1 => _ = child.load_all([(:posts, 0), (:orgs, 1)])
      2 => _ = child.load_all([(:users, 1), (:orgs, 2)])
      else => for round in 1..10 {
        wanted = [(Name.posts, round)] + List.filled_by(4, at => (paced, round * 10 + at))
        _ = tasks.limit_waits(15ms, () => child.load_all(wanted))
      }
    }
  }))

  expect sorted_timeline().filter(line => line.contains("users")) == ["0ms users [1]"]
}

// The last task keeps the cycle busy, but it's only room that the first task lacks in orgs.
test "a source on a busy cycle still waits for a task whose keys downstream will go anyway" {
  sources = [
    Source { name: Name.posts, max_delay: 0s, leads_to: [:users] },
    source(:users, [:posts, :orgs]),
    Source { name: Name.orgs, max_delay: forever, max_batch: 1, max_in_progress: 1 },
  ]

  lines = requests(sources, [
    [[(:posts, 0), (:orgs, 1), (:orgs, 2)], [(:users, 1)]],
    [[(:users, 2)]],
    List.filled_by(5, round => [(Name.posts, round + 1)]),
  ])

  expect lines.filter(line => line.contains("users")) == ["20ms users [1, 2]"]
}
