// Has many tasks share one large answer, and fails unless they end as they should. Its argument
// says what they do with it: return its size, or keep it.

import rounds { Plan, Reply, Source }
import tasks

type Name = posts | users
data Down { reason: Text }
type Task = rounds.Task<Name, Int, Text, Down>
type Answer = rounds.Answer<Text, Down>
data WrongResult { origin: Origin }

// Where user 1's answer comes from.
type Origin = fetched | supplied

shared port Requests = Journal { add, lines }

type Journal { log: List<Text> = [] }

fn Journal.add(edit self, line: Text) { @log.push(line) }

fn Journal.lines(self) -> List<Text> { @log }

fn fetch(name: Name, keys: [Int], size: Size) -> Reply<Int, Text, Down> {
  Requests.add("{name} {keys}")
  _ = tasks.sleep(10ms)
  :found(Map.of(keys, key => (key, if name == :users { "x".repeat(size) } else { "a post" })))
}

// Each task gets an answer of `size` bytes, and returns what `finish` makes of it.
fn share<R: Owned>(
  origin: Origin,
  task_count: Size,
  size: Size,
  finish: concurrent fn(take Answer) -> R,
) -> List<R> {
  plan = Plan<Name>.new([
    Source { name: :posts, max_delay: forever, leads_to: [:users] },
    Source {
      name: :users,
      max_delay: forever,
      max_remembered: if origin == :supplied { rounds.unlimited } else { 0 },
    },
  ])

  rounds.run(
    plan,
    (name, keys) => fetch(name, keys, size),
    (edit task: Task) => {
      if origin == :supplied { task.supply(:users, 1, "x".repeat(size)) }
      task.map(List.filled_by(task_count, id => id), (child, _) => {
        var answers = child.load_all(match origin {
          :fetched => [(Name.users, 1)]
          :supplied => [(Name.users, 1), (Name.posts, 1)]
        })

        finish(answers.remove(0))
      })
    },
  )
}

fn size_of(answer: Answer) -> Int? {
  if answer is :found(text) { text.size } else { none }
}

fn return_sizes(origin: Origin) {
  with Requests = Journal {} {
    sizes = share(origin, 20_000, size: 50_000, answer => size_of(answer))
    requests: List<Text> = match origin {
      :fetched => ["users [1]"]
      :supplied => ["posts [1]"]
    }

    if sizes != List.filled(20_000, some(50_000)) or Requests.lines() != requests {
      fail WrongResult { origin }
    }
  }
}

// The answers can't fit, so the run has to be stopped, or fail some keys. A small one then works.
fn keep_answers(origin: Origin) {
  with Requests = Journal {} {
    has_failed = tasks.isolated(limits: tasks.Limits { memory: 32 << 20 }, () => {
      share(origin, 400, size: 1 << 20, answer => answer).has(:failed(:crashed))
    }) catch tasks.StopReport(stop) {
      stop.reason is :memory
    }

    if not has_failed or share(origin, 1, size: 1 << 20, answer => size_of(answer)) != [1 << 20] {
      fail WrongResult { origin }
    }
  }
}

fn main() {
  for origin in Origin.all {
    if Env.args() == ["keep"] { keep_answers(origin) } else { return_sizes(origin) }
    Console.print("{origin}: as expected")
  }
}
