# Notes

## Open questions about the spec
- **May a source on a cycle wait for a task that's stuck behind the cycle's later work?** Here it doesn't. Say that posts and users lead to each other, and to orgs. A task asks posts and orgs together, and then another asks users and orgs. While a third keeps asking posts, orgs is held, so the first task can't resume. There's no ring, so users would wait for that task, and posts would starve it. Rule 6 forbids that, so this counts as taking turns, and users is sent. The cost is an extra request if the third task was about to stop.

## Rules that must always hold
1. My task resumes exactly once for each wait, and not before all of its answers have arrived, unless it's canceled.
2. I get an answer or a failure for every key, in the order that I asked, and never another key's.
3. No key is held past its source's maximum delay.
4. No request is empty, or larger than its source's limit.
5. However I order my sources, a request that's neither full nor due waits for each task that has asked a source upstream, even one that also needs another held source. There are three exceptions:
   - It doesn't wait for a task that has a key held in that same source.
   - Sources on a cycle take turns.
   - If held sources wait for each other in a ring, one of them stops waiting for the others, and never one that has another of them upstream. The rest stay held while work could add to them, and so does a source that only waits for the ring.
6. My lookups never deadlock, and a cycle's sources never starve one another, even with no maximum delay.
7. My lookup never joins a request after a task has given up waiting for that key from it.

## Other rules
- A slow request may hold the next source on its cycle, up to that source's maximum delay. With `forever`, a request that never ends holds it for good.
- The maximum delay runs from when a key is queued until it's sent. The fetch function sets its own time limit.
- A task that's busy with something else holds every source unless it steps aside, whatever it has asked before.
- A key that's asked for after its answer has arrived is fetched again.
- A key that's already queued or sent isn't requested again, except as rule 7 says. A later task shares that answer, so it may come from a request that began before the task asked.
- A key that every task has given up on isn't sent.
- Once any task gives up on a key that has been sent, its next lookup is queued afresh, and later ones share that. The old request goes on, and answers only the tasks that still wait for it. Its other keys are still shared.
- A task that's canceled keeps the answers that had arrived, and the rest are `:canceled`. One that's already canceled asks for nothing.
- Once a run is canceled, it sends no more requests. A lookup that outlasts the cancel, as one in a cleanup does, gets `:canceled` as soon as the requests in progress have ended.
- If a fetch is canceled, all of its keys are `:canceled`, whatever it returns.
- A request that fails isn't retried, and only fails its own keys.
- Keys in a reply that weren't in its request are ignored.
- There's no limit on how many requests are in progress, since waiting for one to end could break rule 3. A fetch function can use a semaphore.
- When a run's body ends, the requests still in progress are canceled, and the run returns once they've ended.
