// Tasks that ask many sources in one wait. The memory that a run allocates stands in for its work,
// since it's the same on every machine.

import rounds { Plan, Reply, Source }
import sim
import tasks

data Down {}
type Task = rounds.Task<Int, Int, Int, Down>

const key_count = 12_800

fn numbers(count: Int) -> List<Int> { List.filled_by(count, n => n) }

fn fetch(_name: Int, keys: [Int]) -> Reply<Int, Int, Down> {
  _ = tasks.sleep(1ms)
  :found(Map.of(keys, key => (key, key)))
}

// Each task asks for `width` keys, which are spread over the first `shard_count` sources.
fn work(sources: [Source<Int>], shard_count: Int, width: Int = 128) -> Int {
  plan = Plan.new(sources)
  sim.bytes_allocated(() => rounds.run(plan, fetch, (edit task: Task) => {
    _ = task.map(numbers(key_count / width), (child, id) => {
      answers = child.load_all(numbers(width).map(at => (at % shard_count, id * width + at)))
      expect answers.all(answer => answer is :found(_))
    })
  }))
}

test "keys that are spread over many sources cost little more than they would in a few" {
  sources = numbers(128).map(name => Source { name, max_delay: forever })
  expect work(sources, shard_count: 128) < 2 * work(sources, shard_count: 4)
}

test "spreading keys costs little however the shards are linked, and whether or not they fill" {
  (index, last) = (128, 129)
  (is_fed, max_batch) = (each(false, true), each(10, 10_000))
  leads_to: List<Int> = each([], [last], [0, last])
  shards = numbers(128).map(name => Source { name, max_delay: forever, max_batch, leads_to })
  sources = shards + [
    Source { name: index, max_delay: forever, leads_to: if is_fed { numbers(128) } else { [] } },
    Source { name: last, max_delay: forever },
  ]

  expect work(sources, shard_count: 128) < 2 * work(sources, shard_count: 4)
}

test "spreading keys costs little when each task also asks the shards' feeder" {
  shards = numbers(127).map(at => Source { name: at + 1, max_delay: forever })
  feeder = Source { name: 0, max_delay: forever, leads_to: shards.map(shard => shard.name) }
  sources = each([feeder] + shards, shards + [feeder])
  expect work(sources, shard_count: 128) < 2 * work(sources, shard_count: 4)
}
