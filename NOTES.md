# Notes

## Open questions about the spec
- **Should a source always wait for a task upstream, when that couldn't deadlock?** Here it doesn't wait for a task that also needs a held source that's served later, even an unrelated one. Say that posts lead to users, and campaigns to ads. One task asks posts and ads together, while ads is held and another task has asked users. Then users gets two requests if it's declared before ads, and one if it's declared after. The fixed order is what rules out deadlock. The alternative is to search what waits for what at each round, which would save that request, but needs a new proof.

## Rules that must always hold
1. My task resumes exactly once for each wait, and not before all of its answers have arrived, unless it's canceled.
2. I get an answer or a failure for every key, in the order that I asked, and never another key's.
3. No key is held past its source's maximum delay.
4. No request is empty, or larger than its source's limit.
5. A request that's neither full nor due waits while upstream work could still add to it, except as the first question says, and as sources on a cycle take turns.
6. Sources that feed each other in a cycle can't deadlock or starve one another, even with no maximum delay.
7. My lookup never joins a request after a task has given up waiting for that key from it.

## Other rules
- A slow request may hold the next source on its cycle, up to that source's maximum delay. With `forever`, a request that never ends holds it for good.
- The maximum delay runs from when a key is queued until it's sent. The fetch function sets its own time limit.
- A task that's busy with something else holds every source unless it steps aside, whatever it has asked before.
- A key that's asked for after its answer has arrived is fetched again.
- A key that's already queued or sent isn't requested again, except as rule 7 says. A later task shares that answer, so it may come from a request that began before the task asked.
- A key that every task has given up on isn't sent.
- Once any task gives up on a key that has been sent, its next lookup is queued afresh, and later ones share that. The old request goes on, and answers only the tasks that still wait for it. Its other keys are still shared.
- A task that's canceled keeps the answers that had arrived, and the rest are `:canceled`. One that's already canceled asks for nothing.
- Once a run is canceled, it sends no more requests. A lookup that outlasts the cancel, as one in a cleanup does, gets `:canceled` as soon as the requests in progress have ended.
- If a fetch is canceled, all of its keys are `:canceled`, whatever it returns.
- A request that fails isn't retried, and only fails its own keys.
- Keys in a reply that weren't in its request are ignored.
- There's no limit on how many requests are in progress, since waiting for one to end could break rule 3. A fetch function can use a semaphore.
- When a run's body ends, the requests still in progress are canceled, and the run returns once they've ended.
