// Random trees of tasks, on random plans, with slow and failing requests and in many orders. A
// stall fails the test as a deadlock, since most of the sources have no maximum delay.

import random
import rounds { Plan, Reply, Source }
import sim
import tasks

type Name = a | b | c | d

// Both a value and an error say which request they came from.
data Origin { name: Name, keys: List<Int>, sent_at: MonotonicTime }
data Value { key: Int, origin: Origin }
data GaveUp {}

type Task = rounds.Task<Name, Int, Value, Origin>

// A request with this key fails, and the source doesn't have the next one.
const bad_key = 0
const absent_key = 1

fn fetch(name: Name, keys: [Int]) -> Reply<Int, Value, Origin> {
  origin = Origin { name, keys, sent_at: Clock.monotonic() }
  _ = tasks.sleep(1ms * (keys.sum() % 9))
  if keys.has(bad_key) { return :failed(origin) }
  :found(Map.of(keys.filter(key => key != absent_key), key => (key, Value { key, origin })))
}

fn load_and_check(edit task: Task, sources: [Source<Name>], wanted: [(Name, Int)]) {
  asked_at = Clock.monotonic()
  answers = task.load_all(wanted)
  expect answers.size == wanted.size

  for at, (name, key) in wanted {
    match answers[at] {
      :found(value) => {
        expect value.key == key and not value.origin.keys.has(bad_key)
        check_origin(value.origin, sources[Int(name)], key, asked_at)
      }
      :failed(:reported(origin)) => {
        expect origin.keys.has(bad_key)
        check_origin(origin, sources[Int(name)], key, asked_at)
      }
      :failed(:missing) => expect key == absent_key
      :failed(failure) => expect failure is :canceled and tasks.is_canceled()
    }
  }
}

fn check_origin(origin: Origin, source: Source<Name>, key: Int, asked_at: MonotonicTime) {
  expect origin.name == source.name and origin.keys.count(each => each == key) == 1
  expect origin.keys.size <= source.max_batch
  expect origin.sent_at - asked_at <= source.max_delay
}

fn act(edit task: Task, sources: [Source<Name>], seed: Int, depth: Int) fails GaveUp {
  var rng = random.new(u64(seed))
  for _ in 0..3 {
    wanted = List.filled_by(rng.below(4), _ => (Name.all[rng.below(4)], rng.below(12)))
    seeds = List.filled_by(rng.below(4), _ => rng.below(1 << 32))
    time = 1ms * rng.below(12)
    match rng.below(10) {
      0..=2 if depth < 3 => task.map(seeds, max_tasks: 1 + rng.below(4), (child, each) => {
        act(edit child, sources, each, depth + 1)
      }) catch GaveUp(_) {}
      3 => _ = tasks.sleep(time)
      4 => _ = task.step_aside(() => tasks.sleep(time))
      5 => tasks.limit_waits(time, () => load_and_check(edit task, sources, wanted))
      6 if depth > 1 => fail GaveUp {}
      else => load_and_check(edit task, sources, wanted)
    }
  }
}

test "every task gets its own answers, from requests that keep to their limits" (seed: u32) {
  sim.set_max_delay(0ms)
  var rng = random.new(seed)
  sources = Name.all.map(name => Source {
    name,
    max_delay: [0ms, 5ms, forever, forever, forever][rng.below(5)],
    max_batch: [1, 2, 5, 100][rng.below(4)],
    leads_to: Name.all.filter(_ => rng.below(3) == 0),
  })

  seeds = List.filled_by(4, _ => rng.below(1 << 32))
  simulate(only: [], () => rounds.run(Plan.new(sources), fetch, task => {
    task.map(seeds, (child, each) => act(edit child, sources, each, depth: 1) catch GaveUp(_) {})
  }))
}
