// Tasks that need one held source while they hold another. Each request takes 10 ms.

import rounds { Plan, Source }
import sim
import tasks
import ./scripts { Script, readers, requests, source }
import ./backend { Backend, Name, Recorder, blog, fetch, timeline }

with Backend = Recorder.new()

fn feed(users_delay: Duration = forever) -> List<Source<Name>> {
  [
    source(:posts, [:users]),
    Source { name: Name.users, max_delay: users_delay },
    source(:campaigns, [:ads]),
    source(:ads),
  ]
}

test "a source waits for a task upstream that also needs another held source" {
  expect requests(feed(), readers)
    == ["0ms campaigns [1]", "0ms posts [1]", "10ms ads [1, 2]", "20ms users [1, 2]"]
}

test "a source that waits for a task upstream is still sent once its delay is up" {
  expect requests(feed(users_delay: 15ms), readers)
    == ["0ms campaigns [1]", "0ms posts [1]", "10ms ads [1, 2]", "15ms users [2]", "20ms users [1]"]
}

test "a ring's oldest source goes, and one that only waits for the ring stays held" {
  sources = [source(:posts, [:users, :tags]), source(:tags)] + feed()[1..]
  a: Script = [[(:posts, 1), (:ads, 1)], [(:users, 1), (:tags, 1)]]
  b: Script = [[(:campaigns, 1), (:users, 2)], [(:ads, 2)]]
  c: Script = [[(:tags, 2)]]
  if each(true, false) {
    expect requests(sources, [c, a, b]) == [
      "0ms ads [1]",
      "0ms campaigns [1]",
      "0ms posts [1]",
      "10ms tags [1, 2]",
      "10ms users [1, 2]",
      "20ms ads [2]",
    ]
  } else {
    expect requests(sources, [c, b, a]) == [
      "0ms campaigns [1]",
      "0ms posts [1]",
      "0ms users [2]",
      "10ms ads [1, 2]",
      "20ms tags [1, 2]",
      "20ms users [1]",
    ]
  }
}

fn chain() -> List<Source<Name>> {
  [source(:posts, [:users]), source(:users, [:orgs]), source(:orgs)]
}

const ring: List<Script> = [[[(:posts, 1), (:orgs, 1)]], [[(:users, 2)], [(:orgs, 2)]]]

test "in a ring, a source upstream goes first" {
  expect requests(chain(), each(ring, ring.reversed()))
    == ["0ms posts [1]", "0ms users [2]", "10ms orgs [1, 2]"]
}

test "a source that stops waiting for its ring still waits for other work" {
  expect requests(chain(), ring + [[[(:posts, 3)], [(:users, 3)]]])
    == ["0ms posts [1, 3]", "10ms users [2, 3]", "20ms orgs [1, 2]"]
}

test "a ring is broken at once, even if the rest of it has other work to wait for" {
  sources = chain() + [source(:campaigns, [:orgs])]
  expect requests(sources, ring + [[[(:campaigns, 1)], [(:campaigns, 2)], [(:orgs, 3)]]]) == [
    "0ms campaigns [1]",
    "0ms posts [1]",
    "0ms users [2]",
    "10ms campaigns [2]",
    "20ms orgs [1, 2, 3]",
  ]
}

// A full request takes ads' only room. Then users and ads each wait for a task that needs the
// other.
fn paced_ring(ads_wanted: [(Name, Int)]) -> List<Text> {
  ads = Source { name: Name.ads, max_delay: forever, max_batch: 2, max_in_progress: 1 }
  requests(feed()[..3] + [ads], [
    [[(:ads, 8), (:ads, 9)]],
    [ads_wanted + [(Name.posts, 1)], [(:users, 1)]],
    [[(:campaigns, 1), (:users, 2)], [(:ads, 3)]],
  ])
}

test "a ring isn't broken by a source that has no room, though it's the oldest" {
  expect paced_ring([(:ads, 1)]) == [
    "0ms ads [8, 9]",
    "0ms campaigns [1]",
    "0ms posts [1]",
    "0ms users [2]",
    "10ms ads [1, 3]",
    "20ms users [1]",
  ]
}

test "a full source that's waiting for room isn't in a ring" {
  expect paced_ring([(:ads, 1), (:ads, 2)]) == [
    "0ms ads [8, 9]",
    "0ms campaigns [1]",
    "0ms posts [1]",
    "10ms ads [1, 2]",
    "20ms users [1, 2]",
    "30ms ads [3]",
  ]
}

// Each task needs the source that the other one is upstream of, though the plan has no cycle.
test "tasks that hold each other's sources don't deadlock" {
  sim.set_max_delay(0ms)
  _ = rounds.run(
    blog(max_delay: forever),
    fetch,
    task => task.all(
      child => child.load_all([(:posts, 1), (:users, 1)]),
      child => child.load(:comments, 1),
    ),
  )

  expect timeline().sorted() == ["0ms comments [1]", "0ms posts [1]", "10ms users [1]"]
}
