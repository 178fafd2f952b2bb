// Runs large loads on the real clock and scheduler, checks how they were batched, and prints how
// long each took.

import rounds { Plan, Reply, Source }
import tasks
import ./support/blog { Down, Name, Task, numbers }

data WrongResult { load: Text, requests: Int }

shared port Requests = Counter { add, total, change_in_progress, most_in_progress }

type Counter { count: Int = 0, in_progress: Map<Name, Int> = Map(), peak: Int = 0 }

fn Counter.add(edit self) { @count += 1 }

fn Counter.total(self) -> Int { @count }

fn Counter.change_in_progress(edit self, name: Name, change: Int) {
  edit count = @in_progress.get_or_insert(name, 0)
  count += change
  @peak = max(@peak, count)
}

// The most requests that one source has had at once.
fn Counter.most_in_progress(self) -> Int { @peak }

fn fetch(name: Name, keys: [Int]) -> Reply<Int, Int, Down> {
  Requests.add()
  Requests.change_in_progress(name, 1)
  _ = tasks.sleep(1ms)
  Requests.change_in_progress(name, -1)
  :found(Map.of(keys, key => (key, key + 1)))
}

// Posts lead to users and to each of `shards`. `load` returns whether its answers were right.
fn measure(
  title: Str,
  max_batch: Int,
  expected_requests: Int,
  shards: [Name] = [],
  max_remembered: Int = 0,
  max_in_progress: Int = rounds.unlimited,
  load: fn(edit Task) -> Bool fails rounds.Failure<Down> | rounds.ListCanceled,
) {
  followers = [Name.users] + shards
  plan = Plan<Name>.new(
    [
      Source {
        name: Name.posts,
        max_delay: forever,
        max_batch,
        max_in_progress,
        leads_to: followers,
      },
    ]
      + followers.map(name => Source {
        name,
        max_delay: forever,
        max_batch,
        max_remembered,
        max_in_progress,
      })
  )

  start = Clock.monotonic()
  (is_right, requests) = with Requests = Counter {} {
    (
      rounds.run(plan, fetch, load) and Requests.most_in_progress() <= max_in_progress,
      Requests.total(),
    )
  }

  Console.print("{title}: {requests} requests in {(Clock.monotonic() - start).ms()} ms")
  if not is_right or requests != expected_requests { fail WrongResult { load: title, requests } }
}

fn load_list(edit task: Task, count: Size) -> Bool {
  task.load_many(:users, numbers(count)).map(answer => answer.value())
    == numbers(count).map(key => key + 1)
}

// Each task asks for its id from all the sources that `names` gives it.
fn load_across(edit task: Task, count: Size, names: concurrent fn(Int) -> List<Name>) -> Bool {
  task
    .map(numbers(count), (child, id) => {
      child.load_all(names(id).map(name => (name, id))).all(answer => answer == :found(id + 1))
    })
    .all(is_right => is_right)
}

// Answers no request until `count` have been made.
fn fetch_together(keys: [Int], count: Size, all_sent: tasks.Notify) -> Reply<Int, Int, Down> {
  Requests.add()
  if Requests.total() == count { all_sent.wake_all() }
  _ = all_sent.wait_until(() => Requests.total() == count)
  :found(Map.of(keys, key => (key, key + 1)))
}

// A limit that the source didn't declare would leave some keys in their queue until the deadline.
fn send_all_at_once(count: Size) {
  plan = Plan<Name>.new([Source { name: :users, max_delay: 0s, max_batch: 1 }])
  all_sent = tasks.Notify.new()
  with Requests = Counter {} {
    answers = rounds.run(
      plan,
      (_, keys) => fetch_together(keys, count, all_sent),
      (edit task: Task) => tasks.limit_waits(60s, () => task.load_many(:users, numbers(count))),
    )

    title = "{count.with_commas()} requests in progress"
    Console.print("{title}: {Requests.total()} sent")
    if not answers.all(answer => answer is :found(_)) {
      fail WrongResult { load: title, requests: Requests.total() }
    }
  }
}

fn measure_remembering() {
  measure("1,000,000 lookups in a row, all remembered", 1000, 1, max_remembered: 1000, task => {
    load_list(edit task, 1000)
      and numbers(1_000_000).all(id => task.load(:users, id % 1000) == id % 1000 + 1)
  })

  measure(
    "1,000,000 keys, of which 1,000 are remembered",
    1000,
    1999,
    max_remembered: 1000,
    task => {
      load_list(edit task, 1_000_000) and load_list(edit task, 1_000_000)
    },
  )

  measure("1,000,000 tasks in waves, half remembered", 1000, 1000, max_remembered: 1000, task => {
    keys = numbers(1_000_000).map(id => if id % 2 == 0 { id % 1000 } else { id })
    task.map_in_waves(keys, 1000, (child, key) => child.load(:users, key))
      == keys.map(key => key + 1)
  })

  measure("20,000 tasks that each forget all", 20_000, 1, max_remembered: 1000, task => {
    values = task.map(numbers(20_000), (child, id) => {
      child.forget_all(:users)
      child.load(:users, id)
    })

    values == numbers(20_000).map(id => id + 1)
  })

  measure("1,000,000 held keys that are supplied", 2_000_000, 1, max_remembered: 1000, task => {
    (is_right, _) = task.all(
      child => load_list(edit child, 1_000_000),
      child => {
        _ = child.load(:posts, 1)
        for key in 0..1_000_000 { child.supply(:users, key, key + 1) }
      },
    )

    is_right
  })
}

fn measure_pacing(shards: [Name]) {
  measure("1,000,000 keys, 40 requests at a time", 25, 40_000, max_in_progress: 40, task => {
    load_list(edit task, 1_000_000)
  })

  measure("20,000 tasks, two rounds, 4 requests at a time", 25, 1600, max_in_progress: 4, task => {
    authors = task.map(numbers(20_000), (child, id) => child.load(:users, child.load(:posts, id)))
    authors == numbers(20_000).map(id => id + 2)
  })

  measure(
    "20,000 tasks, on 1,024 paced sources and their feeder",
    10,
    4048,
    shards,
    max_in_progress: 1,
    task => {
      load_across(edit task, 20_000, id => [shards[id % 1024], Name.posts])
    },
  )
}

fn main() {
  send_all_at_once(20_000)
  measure("1,000,000 keys in one request", 1_000_000, 1, task => load_list(edit task, 1_000_000))
  measure("1,000,000 keys in one task", 1000, 1000, task => load_list(edit task, 1_000_000))
  measure("10,000 requests at once", 1, 10_000, task => load_list(edit task, 10_000))

  measure("20,000 tasks, two rounds", 1000, 40, task => {
    authors = task.map(numbers(20_000), (child, id) => child.load(:users, child.load(:posts, id)))
    authors == numbers(20_000).map(id => id + 2)
  })

  measure("20,000 tasks, one key", 1000, 1, task => {
    task.map(numbers(20_000), (child, _) => child.load(:users, 7)).all(value => value == 8)
  })

  measure("1,000,000 tasks, 1,000 at a time", 1000, 1000, task => {
    values = task.map(numbers(1_000_000), max_tasks: 1000, (child, id) => child.load(:users, id))
    values == numbers(1_000_000).map(id => id + 1)
  })

  shards = numbers(1024).map(n => Name.shard(n))
  measure("100 tasks, each on 1,024 sources and their feeder", 1000, 1025, shards, task => {
    load_across(edit task, 100, _ => shards + [Name.posts])
  })

  measure("20,000 tasks, in a ring of 1,024 sources", 20_000, 1025, shards, task => {
    load_across(edit task, 20_000, id => [shards[id % 1024], Name.posts])
  })

  measure_remembering()
  measure_pacing(shards)
}
