# rounds
A Stet package that collects the lookups of many nested tasks into bulk requests. You write code that asks for one thing at a time, and say which sources tend to lead to which. It holds each source back while work upstream could still add to its batch.

```stet
import acme/rounds { Plan, Reply, Source }

type Table = posts | users
type Problem = unreachable

// Make one bulk request here. A post's value is its author's id, and a user's is their age.
fn fetch(table: Table, ids: [Int]) -> Reply<Int, Int, Problem> {
  Console.print("fetching {table} {ids.sorted()}")
  :found(Map.of(ids, id => (id, if table == :posts { id % 2 } else { 30 + id })))
}

fn main() {
  plan = Plan<Table>.new([
    Source { name: :posts, max_delay: 100ms, max_batch: 2, leads_to: [:users] },
    Source { name: :users, max_delay: 100ms, max_batch: 50 },
  ])

  ages = rounds.run(plan, fetch, task => task.map([1, 2, 3], (child, post) => {
    author = child.load(:posts, post)
    child.load(:users, author)
  }))

  Console.print("{ages}")
}
```
```text
fetching posts [1, 2]
fetching posts [3]
fetching users [0, 1]
[31, 30, 31]
```

To use it, run `stet add PATH acme/rounds` with this folder's path, and put `may use tasks, Clock` below its entry in your package.stet. [demo/main.stet](demo/main.stet) is a fuller program, with three sources and deeper nesting. Build it with `stet build demo/main.stet -o tmp/demo`.

## The calls
| Call | What it does |
|-|-|
| `Plan.new(sources)` | Checks a list of sources. It fails if a name is declared twice, or is led to but not declared. |
| `rounds.run(plan, fetch, body)` | Calls `body` with a first task, and `fetch` with each batch. Runs share nothing, so a server starts one for each request. |
| `task.load_all([(source, key), …])` | Registers keys and waits for all of them. Returns `:found(value)` or `:failed(why)` for each, in order. |
| `task.load_many(source, keys)` | The same, for one source. |
| `task.load(source, key)` | Returns one value, or fails with the reason that there's none. |
| `task.map(items, work)`, `task.all(f, g)` | Start nested tasks, as `tasks.map` and `tasks.all` do. Each gets its own task to load with. |
| `task.step_aside(work)` | Waits for something else, without holding any source back. |

`fetch` returns `:found(values)`, `:failed(error)` for the whole request, or `:mixed(answers)` if keys can fail separately. A key's failure is `:missing`, `:reported(error)`, `:crashed` (its fetch panicked), `:canceled` or `:undeclared_source`.

A run has one type of key, one of value and one of error. If your sources differ, make those variants, as the demo does for its values.

## When a request is sent
A source sends its oldest keys as soon as one of these is true:
- **It's full,** with `max_batch` different keys.
- **It's due,** since a key has waited for `max_delay`.
- **Nothing could add to it.** Every task is waiting for answers, and none has asked a source upstream. A task doesn't count if it needs this source, or one that's served later, before it can resume.

Sources on a cycle take turns. Each waits only for the tasks that began waiting before its oldest key was queued. A link that you leave out costs extra requests, and one too many costs time, but neither causes a wrong answer.

A task that's sleeping or doing other I/O might be about to ask for anything, so it holds every source until it's full or due. Put such a wait in `step_aside`. That matters most if it waits for another task, as on a lock or a queue, since with a `max_delay` of `forever` they could otherwise wait for each other.

Tasks share one core, so one that computes without waiting makes a due request late, as it would any timer.

## What's proved
These are about the scheduler, which does no I/O.
- No batch is empty, or larger than its source's limit.
- When it has nothing to send, no queued key is due, and the time that it gives for the next look is no later than any key's. Working out when each key is due, and waking up then, are only tested.
- A source that's neither full nor due is chosen only when every task is waiting and none upstream ranks before it, and then some source always is. If each waiting task ranks no earlier than some queue, a source is chosen whatever the links, so cycles can't deadlock. Counting the tasks, ranking them and finding what's upstream are only tested.
- Once a wait's answers have been collected, they can't be collected again. There are as many as it had keys, and each that was recorded for it comes back in its place. Matching a reply to the right places, and waking the task, are only tested.

The proofs are checked for the demo's types.

## What's only tested
- The scheduler follows a plain model of the rules in [NOTES.md](NOTES.md), through random plans and events (tests/model.tests).
- Random trees of tasks, run in many orders with failures and deadlines, all finish, and get their own answers from requests that keep to their limits (tests/simulation.tests).
- The exact rounds for chains and cycles, and what follows a cancel or a panic (the rest of tests/).
- A million keys in one wait, and 20,000 tasks at once, on the real clock (test/scale.stet).

The scheduler's own indexes and counts are checked at run time, and a bug in them would end the process.
