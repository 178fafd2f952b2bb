// Random trees of tasks read and write the same few keys at once, in many orders. Whatever is
// remembered or shared, no task may see an answer from before a write that it could know of.

import random
import rounds { Plan, Reply, Source, unlimited }
import sim
import tasks

type Name = a | b | c
data Down {}

// `number` orders the requests, the supplies and the forgets. A value that's supplied is answered
// as soon as it's made.
data Value { name: Name, key: Int, number: Int, made: MonotonicTime, answered: MonotonicTime }

type Task = rounds.Task<Name, Int, Value, Down>

const key_count = 4

shared port Journal = Notebook { next_number, note_write, last_write }

type Notebook { count: Int = 0, writes: Map<(Name, Int), Int> = Map() }

fn Notebook.next_number(edit self) -> Int {
  @count += 1
  @count
}

fn Notebook.note_write(edit self, name: Name, key: Int) { @writes[(name, key)] = @next_number() }

fn Notebook.last_write(self, name: Name, key: Int) -> Int { @writes.get((name, key)) else 0 }

with Journal = Notebook {}

fn fetch(name: Name, keys: [Int]) -> Reply<Int, Value, Down> {
  (number, made) = (Journal.next_number(), Clock.monotonic())
  _ = tasks.sleep(1ms * (number * 7 % 12))
  if number % 9 == 0 { return :failed(Down {}) }
  :found(Map.of(keys, key => (key, Value { name, key, number, made, answered: Clock.monotonic() })))
}

fn load_and_check(edit task: Task, sources: [Source<Name>], wanted: [(Name, Int)]) {
  (asked, writes) = (Clock.monotonic(), wanted.map(((name, key)) => Journal.last_write(name, key)))
  was_canceled = tasks.is_canceled()
  for at, answer in task.load_all(wanted) {
    if was_canceled { expect answer == :failed(:canceled) }
    :found(value) = answer else {
      expect answer == :failed(:reported(Down {}))
        or (answer == :failed(:canceled) and tasks.is_canceled())
      continue
    }

    expect (value.name, value.key) == wanted[at] and value.number > writes[at]
    if value.answered < asked {
      source = sources[Int(value.name)]
      expect source.max_remembered > 0 and asked - value.made < source.max_age
    }
  }
}

fn write(edit task: Task, name: Name, key: Int, kind: Int) {
  Journal.note_write(name, key)
  now = Clock.monotonic()
  match kind {
    0 => task.forget(name, key)
    1 => {
      for other in 0..key_count { Journal.note_write(name, other) }
      task.forget_all(name)
    }
    else => task.supply(name, key, Value {
      name,
      key,
      number: Journal.next_number(),
      made: now,
      answered: now,
    })
  }
}

fn act(edit task: Task, sources: [Source<Name>], seed: Int, depth: Int)
    fails Down | rounds.Failure<Down> | rounds.ListCanceled {
  var rng = random.new(u64(seed))
  for _ in 0..6 {
    wanted = List.filled_by(1 + rng.below(3), _ => (Name.all[rng.below(3)], rng.below(key_count)))
    seeds = List.filled_by(rng.below(4), _ => rng.below(1 << 32))
    time = 1ms * rng.below(8)
    match rng.below(16) {
      0 if depth < 3 => _ = task.map_in_waves(seeds, 1 + rng.below(3), (child, each) => {
        act(edit child, sources, each, depth + 1)
      }) catch Down(_) {
        []
      }
      1 | 2 => _ = task.step_aside(() => tasks.sleep(time))
      3 => tasks.limit_waits(time, () => load_and_check(edit task, sources, wanted))
      4..=7 => write(edit task, wanted[0].0, wanted[0].1, kind: rng.below(4))
      8 if depth > 1 and rng.below(3) == 0 => fail Down {}
      else => load_and_check(edit task, sources, wanted)
    }
  }
}

// A stall fails this as a deadlock, since most of the sources have no maximum delay.
fn read_and_write(seed: u32, is_paced: Bool) {
  sim.set_max_delay(0ms)
  var rng = random.new(seed)
  sources = Name.all.map(name => Source {
    name,
    max_delay: [0ms, 5ms, forever, forever][rng.below(4)],
    max_batch: [1, 2, 100][rng.below(3)],
    leads_to: Name.all.filter(_ => rng.below(3) == 0),
    max_remembered: [0, 2, unlimited][rng.below(3)],
    max_age: [5ms, 15ms, forever][rng.below(3)],
    max_in_progress: if is_paced { 1 + rng.below(2) } else { unlimited },
  })

  seeds = List.filled_by(5, _ => rng.below(1 << 32))
  simulate(only: [], () => rounds.run(Plan.new(sources), fetch, task => {
    task.map(seeds, (child, each) => act(edit child, sources, each, depth: 1))
  }))
}

test "no lookup gets an answer from before a write, or one that's too old" (seed: u32) {
  read_and_write(seed, is_paced: false)
}

test "no lookup of a paced source gets an answer from before a write, or too old" (seed: u32) {
  read_and_write(seed, is_paced: true)
}
