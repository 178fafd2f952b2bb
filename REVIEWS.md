# Reviews

## 2027-01-07: after pacing (596a01d)
I read all of the code and its claims, and tried the package from throwaway tests and built programs, on simulated and real clocks. I found four bugs. None gave a wrong answer or lost one.

These were fine: README.md's two programs in a new project, the largest and smallest limits, repeated links, a deadline and `cancel_siblings` under `max_tasks`, runs inside a task, a worker or `isolated`, and 20,000 tasks walking a cycle of 32 or 256 paced sources. So were longer runs (`--thorough --for`) of the model, staleness and holding tests. Longer runs of the timing and no-waiting tests fail, as bugs 1 and 4 say.

### Bugs, worst first
**1. A busy source can starve its cycle for as long as it stays busy.**
- Input: posts and users lead to each other, both with a delay of `forever`, and posts has batches of 1. `fetch` calls `tasks.sleep(0s)` and answers. Four tasks each repeat this until a fifth has its answer: load two new posts with `task.all`, and then compute for 200 µs. The fifth steps aside for 50 ms, and then asks for user 1. Run it as a built program.
- Right: users takes its turn within a round or two. SPEC.md says that a cycle's sources can't stall one another, and rule 6 that they never starve, even with no maximum delay.
- Seen: user 1 was only answered when I stopped the four, after 20 s and about 193,000 posts requests. The same happened with 100 such tasks and batches of 10, which take 0.1 s if `fetch` sleeps 1 ms. With 1,000 tasks, batches of 25, 20 µs of work and a `fetch` that sleeps 50 µs, it lasted until I stopped them at 5 s.
- "tasks that keep one source on a cycle busy never starve another" (tests/no_waiting.tests) also fails, with seed 4999 and `replay: "order(3322140669)"`.

**2. A program doesn't compile if its `fetch` starts a run of its own.**
- Input: `rounds.run(plan, outer, task => task.load(:users, 1))`, where `outer` gets each value from a helper that calls `rounds.run` with README.md's `fetch`. That's any source that's built on code which also uses this package.
- Right: it builds, and gives 31. README.md says that runs share nothing, and puts no such limit on `fetch`. The same program builds and prints 31 with the package as it was just before 01bd5fe.
- Seen: `std/tasks/workers:90:27: error: provider-conflict`. It names no line of the caller's, and asks for a `with` to be moved that's inside this package.

**3. A long paced list takes over a minute if many tasks with different waits are held behind it.**
- Input: every delay is `forever`, and a request takes 1 ms. Campaigns has batches of 25, four requests at once, and leads to ads. 32 shards each lead to users. One task asks for a million campaigns. Meanwhile 20,000 tasks each ask for one ad, together with a key in each of five shards picked at random.
- Right: about 13 s, which is what the same 40,033 requests take if each task picks one shard. The shards' requests all go in the first round either way.
- Seen: 80 s. With 100,000 campaigns it's 8 s against 1.3 s. Unpaced, the million take 1.5 s.

**4. A request that's neither full nor due can be sent while a task is running.** The harm is small: its key goes early, so later keys can't join it.
- Input: posts leads to users, both have a delay of 5 ms, users has batches of 2, and `fetch` doesn't wait. A asks for post 1, and then for users 2 and 3 together. B asks for user 1. C sleeps for 1 s without stepping aside. Run it under `simulate(only: [], …)` with `--thorough`.
- Right: users [1] and [2, 3] go at 5 ms, as they do in the usual order of tasks. Or [1, 2] goes, and 3 is held until 10 ms. README.md says that a running task holds a source until it's full or due.
- Seen: in some orders, users [1, 2] and [3] both go at 5 ms.
- Both tests in tests/timing.tests can fail on that rule: the unpaced one with seed 61802479 and `replay: "order(3514985455)"`, and the paced one with seed 65041 and `replay: "order(4271477694)"`.

### For the owner to decide
Each of these follows the rules as they're written, but could hurt a user.
- **Should a due key ignore `max_in_progress`?** This is the open question in NOTES.md. Take the ticket's 5,000 keys, 25 a batch and four 10 ms requests at once, with the 100 ms delay that README.md's examples use. At 100 ms, 160 requests go at once, with no warning. That's the flood that pacing was meant to stop.
- **Should waiting for room hold the sources downstream without end?** Posts leads to users and has batches of 1, and both delays are `forever`. Two tasks keep asking for a post each, which takes 10 ms, and step aside for 5 ms between tries. A third asks for user 1. Unpaced, that's sent at 10 ms. With one posts request at once, it wasn't sent until I stopped the two at 10 s. Rule 5 asks for that, but rule 14 says that pacing never leaves a lookup unanswered. A finite delay on users would end the wait.
- **Should a request that nobody wants keep its room for good?** The ticket says so. With one request at once, a delay of `forever` and a first request that hangs, five retries of 20 ms each all failed, and none was sent. Only a time limit in `fetch` frees the source.

## 2027-01-07: a second look (845a774)
The code is the same as above, and I didn't try those four bugs again. I read all of it, and then used it from other projects: built programs, a release and an HTTP server. I looked at large values, memory limits, locks and other types of key. I found two more bugs. Neither gave a wrong answer.

These were fine:
- Keys that are records, tuples, bytes or optionals, and values that are optional, NaN or `Frozen`.
- A `max_tasks` of 0, below 0 or the largest Int, and the largest wave.
- A run that starts in a cleanup, a crash in a run inside another with other types, and `cancel_siblings` in `fetch`.
- A deadline while tasks keep asking a `fetch` that never waits, or keep finding their keys remembered.
- Tasks nested 20,000 deep, a million tasks, 200,000 requests, 300,000 runs in a row, 20,000 runs at once, and 10,000 sources.
- The 51 tests that can run as JavaScript.

### Bugs, worst first
**5. One request whose tasks share a large value can end a whole server.**
- Input: an HTTP server with the default `Config`, and `STET_MEMORY` set to 512 MB. A handler starts a run, whose `task.map` has 20,000 tasks that each load user 1 and return the size of its value. Users has batches of 50 and a delay of 100 ms. `fetch` sleeps 5 ms, and answers with a Text of 50,000 bytes.
- Right: the handler answers, or at worst that request or its keys fail, and the server goes on. README.md says that when requests use up the process's memory, each key still gets a value or `:crashed`. Without the package, the same 20,000 tasks each fetch their own copy, and the handler answers. A handler that really holds 20,000 copies gets a 507, and the server goes on.
- Seen: the process exited with 102, and the next connection was refused. It logged "a method or an atomic block used more memory than the process's limit".
- With a limit of 4 GB, the request gets a 507. With `Frozen<Text>` values it succeeds, but README.md doesn't suggest them.
- `tasks.isolated` doesn't contain it. With a limit of 32 MB there and 256 MB for the process, 400 tasks that share a value of 1 MB also exit with 102.

**6. Tasks that look something up while holding a lock deadlock, and README.md's cure doesn't compile.**
- Input: the lock is std's `semaphore.Semaphore.new(1)`, and users has a delay of `forever`. Two tasks of a `task.map` each call `semaphore.with_permit(Lock, () => child.load(:users, id))`, as they would to read a row and then write it.
- Right: there's a way to write this that answers both. Rule 6 says that lookups never deadlock. README.md warns of just this case, a wait on a lock, and says to put the wait in `step_aside`.
- Seen: as written, the program ends with "Deadlock: every task is waiting for another one". Putting the call in `child.step_aside(() => …)` is refused with `edit-overlap`, and the semaphore has no call that only waits for a permit.
- With a delay of 100 ms, 100 such tasks and a 1 ms `fetch` take 10 s, against 0.1 s with no delay.

### For the owner to decide
- **Should a remembered key upstream hold a cycle without end?** Posts and users lead to each other, and posts has batches of 1. Config leads to posts, and its one key is remembered. Every delay is `forever`. Two tasks, 5 ms apart, each load 300 posts in turn, which take 10 ms each. A third asks for user 1 at 20 ms, and has it at 28 ms. If the two ask for the config key along with each post, it's only answered once they stop, at 3 s, though config is never sent again. README.md says that such a task counts as having asked each source, but rule 6 says that a cycle's sources never starve one another.
- **Should README.md warn that a link too many can cost requests?** It says that one "costs time". Posts leads to itself and to users. A task walks a thread of 500 posts, and starts on each one's author and its reply together. That takes one users request. If users also leads to posts, which no task follows, it takes 250.
- **Should each key get its own copy of a request's error?** A request of 10,000 keys that fails with an error quoting its query, which lists the keys, takes 1.2 GB. With 5,000 keys it's 325 MB. A `max_batch` would bound it, but by default there's none.
- **Should a library for another language be able to use this package?** `stet build --lib python` of an export that calls `rounds.run` is refused with `no-budget`, since the package uses `tasks.isolated`. README.md doesn't mention that.
