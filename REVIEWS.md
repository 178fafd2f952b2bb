# Reviews

## 2027-01-07: after pacing (596a01d)
I read all of the code and its claims, and tried the package from throwaway tests and built programs, on simulated and real clocks. I found four bugs. None gave a wrong answer or lost one.

These were fine: README.md's two programs in a new project, the largest and smallest limits, repeated links, a deadline and `cancel_siblings` under `max_tasks`, runs inside a task, a worker or `isolated`, and 20,000 tasks walking a cycle of 32 or 256 paced sources. So were longer runs (`--thorough --for`) of the model, staleness and holding tests. Longer runs of the timing and no-waiting tests fail, as bugs 1 and 4 say.

### Bugs, worst first
**1. A busy source can starve its cycle for as long as it stays busy.**
- Input: posts and users lead to each other, both with a delay of `forever`, and posts has batches of 1. `fetch` calls `tasks.sleep(0s)` and answers. Four tasks each repeat this until a fifth has its answer: load two new posts with `task.all`, and then compute for 200 µs. The fifth steps aside for 50 ms, and then asks for user 1. Run it as a built program.
- Right: users takes its turn within a round or two. SPEC.md says that a cycle's sources can't stall one another, and rule 6 that they never starve, even with no maximum delay.
- Seen: user 1 was only answered when I stopped the four, after 20 s and about 193,000 posts requests. The same happened with 100 such tasks and batches of 10, which take 0.1 s if `fetch` sleeps 1 ms. With 1,000 tasks, batches of 25, 20 µs of work and a `fetch` that sleeps 50 µs, it lasted until I stopped them at 5 s.
- "tasks that keep one source on a cycle busy never starve another" (tests/no_waiting.tests) also fails, with seed 4999 and `replay: "order(3322140669)"`.

**2. A program doesn't compile if its `fetch` starts a run of its own.**
- Input: `rounds.run(plan, outer, task => task.load(:users, 1))`, where `outer` gets each value from a helper that calls `rounds.run` with README.md's `fetch`. That's any source that's built on code which also uses this package.
- Right: it builds, and gives 31. README.md says that runs share nothing, and puts no such limit on `fetch`. The same program builds and prints 31 with the package as it was just before 01bd5fe.
- Seen: `std/tasks/workers:90:27: error: provider-conflict`. It names no line of the caller's, and asks for a `with` to be moved that's inside this package.

**3. A long paced list takes over a minute if many tasks with different waits are held behind it.**
- Input: every delay is `forever`, and a request takes 1 ms. Campaigns has batches of 25, four requests at once, and leads to ads. 32 shards each lead to users. One task asks for a million campaigns. Meanwhile 20,000 tasks each ask for one ad, together with a key in each of five shards picked at random.
- Right: about 13 s, which is what the same 40,033 requests take if each task picks one shard. The shards' requests all go in the first round either way.
- Seen: 80 s. With 100,000 campaigns it's 8 s against 1.3 s. Unpaced, the million take 1.5 s.

**4. A request that's neither full nor due can be sent while a task is running.** The harm is small: its key goes early, so later keys can't join it.
- Input: posts leads to users, both have a delay of 5 ms, users has batches of 2, and `fetch` doesn't wait. A asks for post 1, and then for users 2 and 3 together. B asks for user 1. C sleeps for 1 s without stepping aside. Run it under `simulate(only: [], …)` with `--thorough`.
- Right: users [1] and [2, 3] go at 5 ms, as they do in the usual order of tasks. Or [1, 2] goes, and 3 is held until 10 ms. README.md says that a running task holds a source until it's full or due.
- Seen: in some orders, users [1, 2] and [3] both go at 5 ms.
- Both tests in tests/timing.tests can fail on that rule: the unpaced one with seed 61802479 and `replay: "order(3514985455)"`, and the paced one with seed 65041 and `replay: "order(4271477694)"`.

### For the owner to decide
Each of these follows the rules as they're written, but could hurt a user.
- **Should a due key ignore `max_in_progress`?** This is the open question in NOTES.md. Take the ticket's 5,000 keys, 25 a batch and four 10 ms requests at once, with the 100 ms delay that README.md's examples use. At 100 ms, 160 requests go at once, with no warning. That's the flood that pacing was meant to stop.
- **Should waiting for room hold the sources downstream without end?** Posts leads to users and has batches of 1, and both delays are `forever`. Two tasks keep asking for a post each, which takes 10 ms, and step aside for 5 ms between tries. A third asks for user 1. Unpaced, that's sent at 10 ms. With one posts request at once, it wasn't sent until I stopped the two at 10 s. Rule 5 asks for that, but rule 14 says that pacing never leaves a lookup unanswered. A finite delay on users would end the wait.
- **Should a request that nobody wants keep its room for good?** The ticket says so. With one request at once, a delay of `forever` and a first request that hangs, five retries of 20 ms each all failed, and none was sent. Only a time limit in `fetch` frees the source.
