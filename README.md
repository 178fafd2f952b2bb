# rounds
Fetching a list, and then each entry's details one by one, wastes round trips. This Stet package lets you write code that asks for one thing at a time, in as many nested tasks as you like, and collects those lookups into bulk requests.

A *source* is anything that can answer many keys in one request, such as a table or a service. You declare your sources, and say which tend to lead to which, as a post leads to its author. The package then *holds* a source's keys while other work could still add to its request.

## Getting started
In your project, run `stet add PATH acme/rounds`, where PATH is this folder. Then put the line `may use tasks, Clock` below the package's entry in your package.stet. This program finds the ages of three posts' authors:

```stet
import acme/rounds { Plan, Reply, Source }

type Table = posts | users
type Problem = unreachable

// Make one bulk request here. A post's value is its author's id, and a user's is their age.
fn fetch(table: Table, ids: [Int]) -> Reply<Int, Int, Problem> {
  Console.print("fetching {table} {ids.sorted()}")
  :found(Map.of(ids, id => (id, if table == :posts { id % 2 } else { 30 + id })))
}

fn main() {
  plan = Plan<Table>.new([
    Source { name: :posts, max_delay: 100ms, max_batch: 2, leads_to: [:users] },
    Source { name: :users, max_delay: 100ms, max_batch: 50 },
  ])

  ages = rounds.run(plan, fetch, task => task.map([1, 2, 3], (child, post) => {
    author = child.load(:posts, post)
    child.load(:users, author)
  }))

  Console.print("{ages}")
}
```
Put it in src/main.stet, and `stet run src/main.stet` prints:
```text
fetching posts [1, 2]
fetching posts [3]
fetching users [0, 1]
[31, 30, 31]
```

The *plan* lists the sources. A request has at most `max_batch` keys, and a key is held for at most `max_delay`, which may be `forever`. A *run* is one call of `rounds.run`. Runs share nothing, so a server starts one for each of its own requests, and `fetch` may start one too.

A run has one type of key, one of value and one of error. If your sources differ, make those variants, as [demo/main.stet](demo/main.stet) does for its values.

## The calls
| Call | What it does |
|-|-|
| `Plan.new(sources)` | Checks the sources. It fails if a name is declared twice, or is led to but not declared. |
| `rounds.run(plan, fetch, body)` | Calls `body` with a first task, and `fetch` for each request. |
| `task.load(source, key)` | Returns one value, or fails with the reason that there's none. |
| `task.load_all([(source, key), …])` | Waits for all of these keys. Returns `:found(value)` or `:failed(why)` for each, in order. |
| `task.load_many(source, keys)` | Does the same for one source. |
| `task.map(items, work)`, `task.all(f, g)` | Start nested tasks, as `tasks.map` and `tasks.all` do. Each gets its own task to load with. |
| `task.step_aside(work)`, `task.with_permit(Lock, work)` | [Wait for something else](#waiting-for-something-else) without holding any source. |
| `task.forget(source, key)`, `task.forget_all(source)`, `task.supply(source, key, value)` | Keep later lookups from getting an old answer [after a write](#after-a-write). |
| `task.map_in_waves(items, wave_size, work)` | Runs a long list [a few tasks at a time](#long-lists-in-waves). |

`fetch` returns `:found(values)`, `:failed(error)` for the whole request, or `:mixed(answers)` if keys can fail separately. A key can fail in five ways:
- It's `:missing` if the reply left it out.
- It's `:reported(error)` if `fetch` gave that error.
- It's `:crashed` if `fetch` panicked or ran out of memory.
- It's `:canceled` if a cancel or a deadline came before its answer.
- It's `:undeclared_source` if its source isn't in the plan.

Tasks that ask for the same key share its request, even one that's already sent. A task *gives up* on a key if it's canceled while it waits. If that key had been sent, its next lookup gets a new request, so a retry doesn't wait for one that's stuck.

## When a request is sent
A source is *upstream* of those that it leads to, directly or through others, and they're *downstream* of it. A waiting task is upstream of a source if its wait has asked one that is. A task is *running* unless it's waiting for answers or for its children, or has [stepped aside](#waiting-for-something-else).

A source *releases* its oldest keys, to be sent, as soon as one of these is true:
- **It's full,** with `max_batch` different keys.
- **It's due,** since a key has waited for `max_delay`.
- **Nothing could add to it,** since no task is running and none is upstream. A source doesn't wait for a task whose own key it's holding. [Cycles and rings](#cycles-and-rings) have exceptions of their own.

With a `max_delay` of `forever`, work upstream holds a source for as long as that work goes on. A link that you leave out of `leads_to` costs extra requests, and one too many costs time, but neither causes a wrong answer.

When several requests are released, the one that's due first starts first, except that the oldest is never skipped twice in a row. Tasks share one core, so any that computes without waiting, including `fetch`, makes a due request late.

## Waiting for something else
A task that's sleeping or doing other I/O counts as running, since it might be about to ask for anything. Put such a wait in `task.step_aside`, and the task holds nothing meanwhile. That matters most if it waits for another task, as on a queue, since with a delay of `forever` they could otherwise wait for each other.

For a lock, call `task.with_permit` in place of `semaphore.with_permit`. The task steps aside only until it has the lock, and may then look things up. To try it, add `import semaphore` at the top of the first example, and replace its `main` with this:

```stet
shared port Lock = semaphore.Semaphore

fn main() {
  plan = Plan<Table>.new([Source { name: :users, max_delay: forever }])
  ages = with Lock = semaphore.Semaphore.new(1) {
    rounds.run(plan, fetch, task => task.map([1, 2], (child, user) => {
      child.with_permit(Lock, holder => holder.load(:users, user))
    }))
  }

  Console.print("{ages}")
}
```
```text
fetching users [1]
fetching users [2]
[31, 32]
```

It takes a `timeout`, and fails with a `tasks.CancelReason` if that runs out or the task is canceled first. Use it wherever the run's tasks take that lock, since a task that waits for it in any other way holds up the holder's lookups.

## Remembering answers
By default, a key is fetched again once its answer has arrived. Give its source a `max_remembered`, which may be `rounds.unlimited`, and each run keeps that many answers. `max_age` limits how long, and is `forever` by default. This `main` also goes with the first example:

```stet
fn main() {
  plan = Plan<Table>.new([
    Source { name: :posts, max_delay: 100ms, leads_to: [:users] },
    Source { name: :users, max_delay: 100ms, max_remembered: 1000, max_age: 1m },
  ])

  rounds.run(plan, fetch, task => {
    task.supply(:users, 0, 45)  // We already have this user.
    ages = task.map_in_waves([1, 2, 3, 4], wave_size: 2, (child, post) => {
      child.load(:users, child.load(:posts, post))
    })

    Console.print("{ages}")
    task.forget(:users, 1)  // We've just changed this one.
    Console.print("{task.load(:users, 1)}")
  })
}
```
```text
fetching posts [1, 2]
fetching users [1]
fetching posts [3, 4]
[31, 45, 31, 45]
fetching users [1]
31
```

- A value is remembered, and so is `:missing`, but no other failure. Nor is the reply for a key that was forgotten, supplied or given up on after it was sent.
- A remembered key is answered as it's asked for, so it doesn't help fill a request. A task that also asks for other keys waits for those, and counts as having asked each source. Otherwise it goes straight on, though it lets other tasks run now and then, and whenever a key is due.
- An answer's age runs from when its request was sent, and use doesn't renew it. It expires on reaching `max_age`, and then doesn't count toward the limit.
- Past the limit, the answer that was least recently stored or looked up is dropped. Waiting tasks still get the whole reply.

### After a write
Call `forget` or `forget_all` after a write, even one that failed or was canceled, since it may have landed. What's remembered is dropped. A request that's already sent still answers the tasks that are waiting for it, but no later lookup of a forgotten key joins it. A key that's not yet sent keeps its place.

Call `supply` when you already have a value. It forgets the key, and then stores the value with an age of zero. If the key is waiting to be sent, its tasks get the value at once, and it isn't sent.

All three work for a source that remembers nothing, and in a canceled task. They never wait, and only fail with `:undeclared_source`.

### Long lists in waves
`map_in_waves` starts `wave_size` tasks together, which has to be at least 1, and starts the next *wave* once they've all ended. The results keep their order. Use it when a list is too long to run all at once, and its tasks ask a source that remembers. Under `map` with `max_tasks`, a task that finds its answers remembered is replaced early, so the requests get ever smaller. But each wave waits for its slowest task, so keep to `map` if nothing is remembered.

The first failure cancels its wave, and the call fails as that task did. No wave starts after a deadline or a cancel either, including a task's `tasks.cancel_siblings`. If that leaves items out, the call fails with `rounds.ListCanceled`.

## Pacing requests
By default, all of a source's requests may be in progress at once. To *pace* it, give it a `max_in_progress` of at least 1. It has *room* while it has fewer requests than that, and otherwise holds its keys, even if it's full. This sends 5,000 users four requests at a time:

```stet
Source { name: :users, max_delay: forever, max_batch: 25, max_in_progress: 4 }
```

- **A key that's due is sent even without room,** so the limit is only strict with a delay of `forever`. With 100 ms, all that's left of those 5,000 would go at 100 ms. Such requests count as in progress too.
- **A request keeps its room until `fetch` ends,** even if every task has given up on it. So give `fetch` a time limit, or a retry may wait behind the request that's stuck.
- **A key that's waiting for room is held like any other.** It can be shared, supplied or given up on, later keys can join its request, and its task holds the sources downstream.
- **Each source and each run counts only its own requests.** Two runs side by side may have eight in progress.

## Cycles and rings
You don't need this section to get right answers. It says which source goes first when sources could wait for each other. In all other cases, a source waits for a task upstream even if that task also needs another held source, in whatever order you declare them.

Sources are on a *cycle* if they lead to each other, or a source leads to itself. They take turns: of the tasks that have asked the cycle, each source waits only for those that began waiting before its oldest key was queued. Two more rules keep a busy source from *starving* the others, which means holding them for good. Either may cost an extra request.
- **When no task is running,** a later task on the cycle holds the sources downstream while it waits for replies. So the cycle doesn't wait for a task that's stuck behind those.
- **While tasks are running,** a source is *lapped* once its cycle has gone round three times while it held a key. It then stops waiting for the running tasks, and for any task that needs a source which they're holding. It still waits for room, and for each task upstream that's only waiting for replies or for room.

A cycle goes round when one of its sources releases a key that was asked for since it last did, so a long list only counts once. The count starts again whenever no task is running.

Held sources form a *ring* if each waits for a task that needs the next, which can happen without a cycle. Rings that share a source count as one. One of a ring's sources goes as soon as it has room, waits for nothing outside the ring, and has none of the ring upstream. If there are several, it's the one that has held a key longest, or, if the same wait queued those keys, the first that was declared. The rest stay held while work could add to them, and so does a source that only waits for the ring. A full source that's waiting for room isn't in a ring.

## Limits
- **Tasks that keep more than fits in memory can end the program.** A run keeps one copy of each answer, however many tasks are waiting for it, but each task gets its own as it resumes. If the run is in a `tasks.isolated` call or a server's request, only that is stopped, or some keys fail as `:crashed`. Anywhere else the process ends, as it would without this package.
- **Each key gets its own copy of a request's error.** A task that asked for 10,000 keys gets 10,000 copies, so keep errors small, and don't list the keys in them.
- **An unused link that closes a cycle can cost requests.** Say that posts leads to itself and to users. Walking a thread of 500 posts with their authors takes one users request, but 250 if users also leads to posts.
- **A request that's neither full nor due occasionally goes early.** That can happen when tasks run between the release of some keys and their sending, or just as a lock is handed on. It may cost an extra request.
- **A long paced list is slow when many tasks with different waits are held behind it.** A million keys, 25 a request and four requests at once, took 80 s in place of 13 s when 20,000 tasks behind them each asked a different mix of sources.
- **The package can't be built into a library for Python, C or Wasm,** since it uses `tasks.isolated`. It does build for JavaScript.

## What's proved
Each rule here is proved of the function that decides it, for the calls that return, and for `Int` and the types that the demo and the scripts in test/ use. The code that joins those functions up is only tested. That includes showing each decision the real tasks and keys, acting on it, starting and waking tasks, and calling `fetch`.

| Subject | This is proved | This is only tested |
|-|-|-|
| Plans | A plan is refused just for the two mistakes above, and each source keeps its limits. | The right sources are found to be upstream. |
| Requests | No request is empty, or larger than its source's limit. A source's oldest keys go first. Neither the request that's due first nor the oldest is skipped twice in a row. | A request's keys are all different. |
| Answers | A key gets only what the reply has for it. That answer goes only to lookups of the same source and key, and never replaces an earlier one. | It reaches all of those lookups. |
| Resuming | A wait is complete just when each key has an answer, and the last answer signals its task. The answers can be collected once, in the order asked, and any that haven't come are `:canceled`. | The task then resumes at once. |
| Delays | A queued key is due after its source's delay. The package never finds nothing to send while a key is due, and never asks to sleep past that time. | Each key is queued, and is sent on time. |
| Running tasks | While any task is counted as running, a source releases keys only if it's full, due, or marked as lapped on a cycle. That doesn't cover the requests that they're then sent in. | Running tasks are counted rightly. |
| Work upstream | A source that's neither full nor due isn't chosen for release while a task upstream is only waiting for replies. On a cycle, that covers just the tasks that came before its oldest key. | It waits for the other tasks upstream. The right source of a ring or a cycle goes. |
| Deadlock | If every task is waiting, each has a held key, and each source with keys has room, then some source is chosen, whatever the links. | No source starves, and pacing leaves no lookup unanswered. |
| Laps | While tasks are running, a source on a cycle that's marked as lapped is chosen if it has room, and no task upstream is only waiting for replies or room. | The laps are counted rightly. |
| Pacing | A source never goes past its `max_in_progress` unless a key is due. The package never finds nothing to send while a full source has room. Ending a request frees one place at its own source. | Every request is ended once its `fetch` has, and no sooner. |
| Remembering | A source keeps to its limit, and remembers only values and `:missing`. An answer from memory is the latest one stored for that key, and hasn't expired. A reply's answer is only stored if a new lookup could still have joined its request, and it expires within `max_age` of that being sent. | Every such answer is stored, and the right ones are dropped. |
| Writes | Just after a key is forgotten, nothing is remembered for it, and there's no sent request that a lookup would join. Just after it's supplied, no other value is remembered for it. | The old request stays unshared, and a supplied value is stored and answers a held key. |

Waves, locks, nested runs, cancels and crashes are only tested too. The package checks its own bookkeeping as it runs, such as that each request still has its keys and that indexes are in range. A bug there would end the process, or at least fail a request as `:crashed`.

## How it's tested
`stet test --thorough --scripts` runs all of these:
- Exact cases in tests/ give the requests that are sent, and their times on a simulated clock.
- A plain model of the rules here and in [NOTES.md](NOTES.md) has to agree with the package on random plans and events (tests/model.tests).
- Random trees of tasks run in many orders. They have to finish with their own answers (tests/simulation.tests), see nothing stale (tests/staleness.tests), and send and resume on time (tests/timing.tests).
- The scripts in test/ use the real clock. They run loads of up to a million keys, 20,000 tasks at once and 1,024 sources, keep a cycle busy, and run short of memory. That memory doesn't grow over a million remembered lookups was only measured by hand.
