# rounds
A Stet package that collects the lookups of many nested tasks into bulk requests. You write code that asks for one thing at a time, and say which sources tend to lead to which. It holds each source back while work upstream could still add to its batch.

```stet
import acme/rounds { Plan, Reply, Source }

type Table = posts | users
type Problem = unreachable

// Make one bulk request here. A post's value is its author's id, and a user's is their age.
fn fetch(table: Table, ids: [Int]) -> Reply<Int, Int, Problem> {
  Console.print("fetching {table} {ids.sorted()}")
  :found(Map.of(ids, id => (id, if table == :posts { id % 2 } else { 30 + id })))
}

fn main() {
  plan = Plan<Table>.new([
    Source { name: :posts, max_delay: 100ms, max_batch: 2, leads_to: [:users] },
    Source { name: :users, max_delay: 100ms, max_batch: 50 },
  ])

  ages = rounds.run(plan, fetch, task => task.map([1, 2, 3], (child, post) => {
    author = child.load(:posts, post)
    child.load(:users, author)
  }))

  Console.print("{ages}")
}
```
```text
fetching posts [1, 2]
fetching posts [3]
fetching users [0, 1]
[31, 30, 31]
```

To use it, run `stet add PATH acme/rounds` with this folder's path, and put `may use tasks, Clock` below its entry in your package.stet. [demo/main.stet](demo/main.stet) is a fuller program, with three sources and deeper nesting. Build it with `stet build demo/main.stet -o tmp/demo`.

## The calls
| Call | What it does |
|-|-|
| `Plan.new(sources)` | Checks a list of sources. It fails if a name is declared twice, or is led to but not declared. |
| `rounds.run(plan, fetch, body)` | Calls `body` with a first task, and `fetch` with each batch. Runs share nothing, so a server starts one for each request, and `fetch` may start its own. |
| `task.load_all([(source, key), …])` | Registers keys and waits for all of them. Returns `:found(value)` or `:failed(why)` for each, in order. |
| `task.load_many(source, keys)` | The same, for one source. |
| `task.load(source, key)` | Returns one value, or fails with the reason that there's none. |
| `task.map(items, work)`, `task.all(f, g)` | Start nested tasks, as `tasks.map` and `tasks.all` do. Each gets its own task to load with. |
| `task.map_in_waves(items, wave_size, work)` | Like `map`, but starts each wave once all of the last have ended. |
| `task.forget(source, key)`, `task.forget_all(source)` | After a write, keeps later lookups from getting an older answer. |
| `task.supply(source, key, value)` | Forgets a key, and gives it a value that you already have. |
| `task.step_aside(work)` | Waits for something else, without holding any source back. |
| `task.with_permit(Lock, work)` | Waits for a semaphore in the same way, and then calls `work`, which may look things up. |

`fetch` returns `:found(values)`, `:failed(error)` for the whole request, or `:mixed(answers)` if keys can fail separately. A key's failure is `:missing`, `:reported(error)`, `:crashed` (its fetch panicked or ran out of memory), `:canceled` or `:undeclared_source`.

A run has one type of key, one of value and one of error. If your sources differ, make those variants, as the demo does for its values.

A run keeps one copy of each value or error, however many tasks are waiting for it, and each task gets its own copy as it resumes. If your tasks keep more than fits, only the `tasks.isolated` call or the server's request that the run is in is stopped, or some keys fail as `:crashed`. Outside one of those, running out of memory ends the program, as it would without this package.

## When a request is sent
A source releases its oldest keys as soon as one of these is true:
- **It's full,** with `max_batch` different keys.
- **It's due,** since a key has waited for `max_delay`.
- **Nothing could add to it.** Every task is waiting for answers, and none has asked a source upstream.
- **Its cycle keeps passing it over,** as [described below](#busy-cycles).

A source that's [paced](#pacing-requests) also needs room for the request, unless it's due.

It waits for a task upstream even if that task also needs another held source, in whatever order you declare them. There are three exceptions:
- **Its own tasks.** It doesn't wait for a task that has a key held in this same source.
- **Cycles.** Sources on a cycle take turns. Of the tasks that have asked the cycle, each waits only for those that began waiting before its oldest key was queued. While a later one waits for replies, it holds the sources downstream, so the cycle doesn't wait for a task that's stuck behind those either.
- **Rings.** Held sources may wait for each other in a ring, each for a task that needs the next. Then one of them goes, as soon as there's one that waits for nothing outside the ring and has none of the ring upstream. If there are several, it's the one that has held a key longest, or, if the same wait queued those keys, the first that was declared. The rest stay held while work could add to them, and so does a source that only waits for the ring. Rings that share a source count as one.

A link that you leave out costs extra requests, and one too many costs time, or [requests](#limits) if it closes a cycle, but neither causes a wrong answer. With a `max_delay` of `forever`, work upstream holds a source, or a whole cycle, for as long as it goes on.

Tasks that ask for the same key share its request. Once one of them gives up on a key that has been sent, or any task forgets it, the next lookup of it gets a new request, so a retry leaves one that's stuck.

A task that's sleeping or doing other I/O might be about to ask for anything, so it holds every source until it's full, due or passed over. Put such a wait in `step_aside`. That matters most if it waits for another task, as on a queue, since with a `max_delay` of `forever` they could otherwise wait for each other. For a lock, see [below](#looking-things-up-under-a-lock).

Tasks share one core, so one that computes without waiting makes a due request late, as it would any timer. That includes `fetch`. When several requests are released, the one that's due first is started first, except that the oldest is never passed over twice in a row.

### Busy cycles
Tasks that keep one source on a cycle busy might never all be waiting. So **a source stops waiting for running tasks once its cycle has gone round three times while it held a key.** A cycle goes round when one of its sources releases a key that was asked for since it last did, so a long list only counts once. The count starts again whenever every task is waiting.

Such a source still waits for room, and for each task upstream that's only waiting for replies or for room. It doesn't wait for one that needs a source which the running tasks are holding. This may cost an extra request. It never applies to a source that's on no cycle.

## Looking things up under a lock
Call `task.with_permit` in place of `semaphore.with_permit`. The task holds no source while it waits for the lock. Once it has the lock, it counts like any other. With the `fetch` above:

```stet
import semaphore

shared port Lock = semaphore.Semaphore

fn main() {
  plan = Plan<Table>.new([Source { name: :users, max_delay: forever }])
  ages = with Lock = semaphore.Semaphore.new(1) {
    rounds.run(plan, fetch, task => task.map([1, 2], (child, user) => {
      child.with_permit(Lock, holder => holder.load(:users, user))
    }))
  }

  Console.print("{ages}")
}
```
```text
fetching users [1]
fetching users [2]
[31, 32]
```

It takes the same `timeout` as the semaphore's own call, and also fails with a `tasks.CancelReason` if that runs out or the task is canceled first. Use it wherever the run's tasks take that lock, even if they look nothing up, since a task that waits for it in any other way holds up the holder's lookups.

## Pacing requests
By default, all of a source's requests may be in progress at once. Give it a `max_in_progress`, which is at least 1, and it holds its keys while it has that many:

```stet
Source { name: :users, max_delay: forever, max_batch: 25, max_in_progress: 4 }
```

A lookup of 5,000 users then goes four requests at a time. When one ends, the rules above say whether the next goes. It takes the oldest keys, including any that were asked for meanwhile. Until then a key hasn't been sent, so it can be shared, supplied or given up on, and its answer's age hasn't begun.

- **`max_delay` outranks it.** A key that's due is sent even without room, so the limit is only strict with `forever`. With a delay of 100 ms, all that's left of those 5,000 would go at 100 ms. Such requests count as in progress too.
- **A request keeps its room until `fetch` ends,** however it ends, and even if every task has given up on it. So give `fetch` a time limit, or a retry may wait behind the request that's stuck.
- **Each source and each run counts only its own.** Two runs side by side may have eight in progress.
- **A task that's waiting for room holds the sources downstream,** as it would for any held key. A source without room is never the one that breaks a ring, and if it's full it isn't in one.

## Remembering answers
By default, a key is fetched again once its answer has arrived. Give its source a `max_remembered`, which may be `rounds.unlimited`, and each run keeps that many answers. `max_age` limits how long, and is `forever` by default. With the `fetch` above:

```stet
fn main() {
  plan = Plan<Table>.new([
    Source { name: :posts, max_delay: 100ms, leads_to: [:users] },
    Source { name: :users, max_delay: 100ms, max_remembered: 1000, max_age: 1m },
  ])

  rounds.run(plan, fetch, task => {
    task.supply(:users, 0, 45)  // We already have this user.
    ages = task.map_in_waves([1, 2, 3, 4], wave_size: 2, (child, post) => {
      child.load(:users, child.load(:posts, post))
    })

    Console.print("{ages}")
    task.forget(:users, 1)  // We've just changed this one.
    Console.print("{task.load(:users, 1)}")
  })
}
```
```text
fetching posts [1, 2]
fetching users [1]
fetching posts [3, 4]
[31, 45, 31, 45]
fetching users [1]
31
```

- **What's kept.** A value is remembered, and so is `:missing`, but no other failure. Nor is the reply for a key that was forgotten, supplied or given up on after it was sent.
- **Using it.** A remembered key is answered as it's asked for. It isn't sent, and doesn't help fill a request. A task that also asks for other keys waits for those, keeps the answers that it has, and counts as having asked each source. Otherwise it goes straight on, though it lets other tasks run now and then, and whenever a key is due. A canceled task still gets only `:canceled`.
- **Age** runs from when the request was sent, and use doesn't renew it. An answer expires on reaching `max_age`, and then takes no room.
- **Past the limit,** the answer that was least recently stored or looked up is dropped. Waiting tasks still get the whole reply.

### Forgetting and supplying
Call `forget` or `forget_all` after a write, even one that failed or was canceled, since it may have landed. What's remembered is dropped. A request that's already sent answers the tasks that are waiting for it, but no later lookup of a forgotten key joins it. A key that's not yet sent keeps its place.

Call `supply` when you already have a value, as when a post came with its author. It forgets the key, and then stores the value with an age of zero. If the key is waiting to be sent, its tasks get the value at once, and it isn't sent.

All three work for a source that remembers nothing, and in a canceled task. They never wait, and only fail with `:undeclared_source`.

### When to use waves
Use `map_in_waves` when a list is too long to run all at once, and its tasks ask a source that remembers. With `map` and `max_tasks`, a task that finds its answers remembered ends early, and its replacement is out of step with the rest, so the requests get ever smaller. A wave's tasks start together, and so ask together. The cost is that each wave waits for its slowest task, so keep to `map` if nothing is remembered and some tasks take much longer than others.

The results keep their order, and `wave_size` has to be at least 1. The first failure cancels its wave, and no more start. Nor does any after a deadline or a cancel, including a task's `tasks.cancel_siblings`. If that keeps a wave from starting, the call fails with `rounds.ListCanceled`. Otherwise it fails as its task did, so you can handle that as you would after `map`.

## Limits
- **An unused link that closes a cycle can cost requests,** since the cycle's sources then take turns. Say that posts leads to itself and to users. Walking a thread of 500 posts with their authors takes one users request, but 250 if users also leads to posts.
- **Each key gets its own copy of a request's error,** when its task resumes. A task that asked for 10,000 keys gets 10,000 copies, so keep errors small, and don't list the keys in them.
- **The package can't be built into every kind of library.** It uses `tasks.isolated`, so `stet build --lib` refuses an export that calls `rounds.run` for Python, C and Wasm. It does build for JavaScript.
- **A request that's neither full nor due occasionally goes early.** That can happen when tasks run between the release of some keys and their sending, or just as a lock is handed on. It may cost an extra request.
- **A long paced list is slow when many tasks with different waits are held behind it.** A million keys, 25 a request and four requests at once, took 80 s in place of 13 s when 20,000 tasks behind them each asked a different mix of sources.

## What's proved
Each rule here is proved of the function that decides it. The code that joins those functions up is only tested. That includes passing your calls to the scheduler and its answers back, showing each decision the real tasks and queues, and acting on it. So is all the code that starts tasks, waits, wakes them and calls `fetch`. The proofs cover calls that return, and are checked for `Int` and for the types that the demo and the scripts use.

- **Plans.** A plan is refused just when a name is declared twice, or is led to but not declared, and the failure names it. Each source keeps its limits. Finding what's upstream of each is only tested.
- **Sizes.** No batch is empty, or larger than its source's limit. That its keys are all different is only tested.
- **Never another key's answer.** From a reply, a key gets only what the reply has for it, and is `:missing` only if the reply left it out or said so. The run's shared copy, and the one that a task is given, are the same answer. That answer goes only to lookups of the same source and key, and never replaces an earlier one. That it reaches all of them, and that a supplied value goes only to its own key, are only tested.
- **Resuming once.** A wait is complete just when each of its keys has an answer, and the last answer signals its task. The answers can be collected once. There's one for each key, in its place, and those that haven't come are `:canceled`.
- **Memory.** A source never remembers more answers than its limit, and each is a value or `:missing`. A lookup is answered from memory just when its own source has an answer for that key that hasn't expired. That's the latest one stored, and use doesn't renew it. A reply stores only each key's own answer, and only if a new lookup could still have joined that request. The answer expires no later than `max_age` after the request was sent. That every such answer is stored, which one is dropped past the limit, and that expired ones take no room, are only tested.
- **Forgetting.** Just after a key or its source is forgotten, nothing is remembered for it, and there's no sent request that a lookup would join. That the old request stays unshared later, and that an unsent key keeps its place, are only tested.
- **Supplying.** Just after a key is supplied, no other value is remembered for it, and each task that now has all its answers is signaled. That the value is stored with an age of zero, answers a held key, and ends the sharing of a sent one, is only tested.
- **Delays.** A key that's put in a queue is due after its source's delay. The scheduler never says that there's nothing to send while a key is due or released, and never asks to sleep past a key's time. That each key is put in its queue, and is then sent on time, is only tested.
- **Pacing.** A source never goes past its `max_in_progress`, or further past it, unless one of its keys is due. The scheduler never says that there's nothing to send while a full source has room. Each request counts against its own source. Answering or abandoning it frees one place, and signals the sender if that made room. How far past its limit a due source goes, and that a request frees its place however its `fetch` ends and no sooner, are only tested.
- **Holding back.** While any task is counted as running, a source releases keys only if they fill a request, or one of them is due, or it's on a cycle and is marked as passed over. That doesn't cover the requests that they're then sent in, and one of those can be neither full nor due. The count of waiting tasks is exact, and a group of children that has ended leaves the count of all tasks as it was. The sender is signaled whenever a task asks or resumes, or that count falls. That the count is right while children run or tasks step aside is only tested.
- **Waiting for work upstream.** A source that's neither full nor due is never chosen while a task upstream is only waiting for replies. On a cycle, that covers just the tasks that asked before the source's oldest key. A task upstream may also need another held source. That it's still waited for, and which source of a ring or a busy cycle goes, rest on a search whose answer is only tested.
- **No deadlock.** If every task is waiting, each has a key in some queue, and each source with keys has room, then some source is chosen to send, whatever the links. This doesn't say that every source gets a turn. That a cycle's sources don't starve, and that pacing leaves no lookup unanswered, are only tested.
- **Busy cycles.** While tasks are running, a source on a cycle that's marked as passed over is chosen if it has room, and no task upstream is only waiting for replies or for room. Otherwise it has to be full or due. Counting the times that its cycle has gone round is only tested.
- **Oldest first.** The keys that a source releases, and those that it puts in a request, are its oldest, in the order that they were asked for.
- **Which goes first.** When several requests are ready to send, the one that's due first is never passed over twice in a row, and nor is the oldest.

## What's only tested
- The scheduler follows a plain model of the rules in [NOTES.md](NOTES.md), through random plans and events, with small waits and large ones, paced or not. It has to release just the model's keys in each round, remember just the model's answers, and never let a lookup join a request for a key that a task has given up on, forgotten or supplied (tests/model.tests).
- Random trees of tasks that read and write the same keys at once never get an answer from before a write, or a remembered one that's too old (tests/staleness.tests).
- The exact rounds for tasks that hold each other's sources, in every order of declaring them, and that a busy source doesn't starve its cycle on random plans, even if a task is always running (tests/holding.tests).
- Random trees of tasks, run in many orders with failures and deadlines, all finish, and get their own answers from requests that keep to their limits (tests/simulation.tests).
- In such trees, whose tasks also take a lock, no key waits without a reason, only a due key takes a source past its limit on requests, and each task resumes when its last answer comes. A request that's neither full nor due isn't sent while a task is running, unless its cycle has sent three others, or while one is only waiting for replies, some of them from upstream and off its cycle. Times are checked to the millisecond, on a simulated clock (tests/timing.tests).
- With a `fetch` that doesn't wait, a round has the same keys, a busy source doesn't starve its cycle, and a due key isn't kept behind a long list (tests/no_waiting.tests).
- Spreading a wait over 128 sources less than doubles its cost, counted as memory allocated (tests/shards.tests).
- The exact rounds for chains and cycles, waves, pacing, locks, nested runs, a due key among many slow requests or remembered lookups, and what follows a retry, a cancel or a panic (the rest of tests/).
- A million keys in one request, 20,000 tasks at once, 20,000 requests at once, waits and rings of 1,024 sources, a million paced keys, a cycle whose tasks never all wait, and a million lookups through a source that remembers 1,000, on the real clock (test/scale.stet). That memory doesn't grow with those lookups was only measured by hand.
- When requests use up the process's memory, each key still gets a value or `:crashed`, even if its source is paced (test/low_memory.sh).
- 20,000 tasks can share a large value or error, whether it's fetched, remembered or supplied. If a contained run keeps or remembers too much, the process goes on (test/shared_value.sh).

## What's checked at run time
That each waiting place still has its lookup, each wait its task, each request its batch, each batch its source, each child its group and each blocked wait its place in the index, and that indexes and counts are in range. A bug in those would end the process, or at least fail a request as `:crashed`.
