// Has many tasks share one large answer, and fails unless they end as they should. Its argument
// says what they do with it: return its size, or keep it.

import rounds { Plan, Reply, Source }
import tasks

type Name = posts | users
data Down { reason: Text }
type Task = rounds.Task<Name, Int, Text, Down>
type Answer = rounds.Answer<Text, Down>
data WrongResult { origin: Origin }

// Each way in which several tasks come to have the same answer.
type Origin =
  | fetched
  | remembered
  | supplied
  | supplied_while_held
  | asked_repeatedly  // in one wait
  | key_failed
  | request_failed  // Each task has a key of its own.

shared port Requests = Journal { add, lines }

type Journal { log: List<Text> = [] }

fn Journal.add(edit self, line: Text) { @log.push(line) }

fn Journal.lines(self) -> List<Text> { @log }

fn fetch(name: Name, keys: [Int], origin: Origin, size: Size) -> Reply<Int, Text, Down> {
  Requests.add("{keys.size} of {name}")
  _ = tasks.sleep(10ms)
  if name == :posts { return :found(Map.of(keys, key => (key, "a post"))) }

  text = "x".repeat(size)
  match origin {
    :key_failed => :mixed(Map.of(keys, key => (key, :failed(:reported(Down { reason: text })))))
    :request_failed => :failed(Down { reason: text })
    else => :found(Map.of(keys, key => (key, text)))
  }
}

// The first key has the shared answer. A post keeps the task waiting once it has that.
fn wanted(origin: Origin, id: Int, task_count: Size) -> List<(Name, Int)> {
  match origin {
    :fetched | :supplied_while_held | :key_failed => [(:users, 1)]
    :remembered | :supplied => [(:users, 1), (:posts, 1)]
    :asked_repeatedly => List.filled(if id == 0 { min(task_count, 400) } else { 1 }, (:users, 1))
    :request_failed => [(:users, id)]
  }
}

// Each task gets an answer of `size` bytes, and returns what `finish` makes of it.
fn share<R: Owned>(
  origin: Origin,
  task_count: Size,
  size: Size,
  finish: concurrent fn(take Answer) -> R,
) -> List<R> {
  max_remembered = if origin is :remembered | :supplied { rounds.unlimited } else { 0 }
  plan = Plan<Name>.new([
    Source { name: :posts, max_delay: forever, leads_to: [:users] },
    Source { name: :users, max_delay: forever, max_remembered },
  ])

  rounds.run(
    plan,
    (name, keys) => fetch(name, keys, origin, size),
    (edit task: Task) => {
      if origin == :remembered { _ = task.load_many(:users, [1]) }
      if origin == :supplied { task.supply(:users, 1, "x".repeat(size)) }
      (results, _) = task.all(
        parent => parent.map(List.filled_by(task_count, id => id), (child, id) => {
          var answers = child.load_all(wanted(origin, id, task_count))
          finish(answers.remove(0))
        }),
        child => if origin == :supplied_while_held {
          // The post is only sent once all the others are waiting.
          _ = child.load_many(:posts, [1])
          child.supply(:users, 1, "x".repeat(size))
        },
      )

      results
    },
  )
}

fn size_of(answer: Answer) -> Int? {
  match answer {
    :found(text) | :failed(:reported(Down { reason: text })) => text.size
    else => none
  }
}

fn return_sizes(origin: Origin) {
  with Requests = Journal {} {
    sizes = share(origin, 20_000, size: 50_000, answer => size_of(answer))
    requests: List<Text> = match origin {
      :fetched | :asked_repeatedly | :key_failed => ["1 of users"]
      :remembered => ["1 of users", "1 of posts"]
      :supplied | :supplied_while_held => ["1 of posts"]
      :request_failed => ["20000 of users"]
    }

    if sizes != List.filled(20_000, some(50_000)) or Requests.lines() != requests {
      fail WrongResult { origin }
    }
  }
}

// The answers can't fit, so the run has to be stopped, or fail some keys. A small one then works.
fn keep_answers(origin: Origin, limits: tasks.Limits, size: Size) {
  with Requests = Journal {} {
    has_failed = tasks.isolated(limits, () => {
      share(origin, 400, size, answer => answer).has(:failed(:crashed))
    }) catch tasks.StopReport(stop) {
      stop.reason is :memory
    }

    if not has_failed or share(origin, 1, size, answer => size_of(answer)) != [size] {
      fail WrongResult { origin }
    }
  }
}

// One task has its source remember more than fits, though it keeps nothing itself.
fn remember_too_much(origin: Origin, limits: tasks.Limits) {
  plan =
    Plan<Name>.new([Source { name: :users, max_delay: forever, max_remembered: rounds.unlimited }])

  size = 4 << 20
  with Requests = Journal {} {
    has_failed = tasks.isolated(limits, () => {
      rounds.run(
        plan,
        (name, keys) => fetch(name, keys, origin, size),
        (edit task: Task) => {
          List.filled_by(100, key => key).any(key => {
            if origin == :supplied { task.supply(:users, key, "x".repeat(size)) }
            task.load_many(:users, [key]) == [:failed(:crashed)]
          })
        },
      )
    }) catch tasks.StopReport(stop) {
      stop.reason is :memory
    }

    if not has_failed or share(origin, 1, size, answer => size_of(answer)) != [size] {
      fail WrongResult { origin }
    }
  }
}

fn keep_too_much(origin: Origin) {
  small = tasks.Limits { memory: 32 << 20 }
  for limits in [small, tasks.Limits {}] {
    keep_answers(origin, limits, size: 1 << 20)
    if origin is :remembered | :supplied { remember_too_much(origin, limits) }
  }

  // If a run that's stopped left its answer behind, these would fill the process.
  for _ in 0..40 { keep_answers(origin, small, size: 8 << 20) }
}

fn main() {
  for origin in Origin.all {
    if Env.args() == ["keep"] { keep_too_much(origin) } else { return_sizes(origin) }
    Console.print("{origin}: as expected")
  }
}
