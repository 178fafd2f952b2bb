# Notes

## Open questions about the spec
- Should a run that isn't contained survive tasks that really keep more than fits? Only a `tasks.isolated` call or a server's request can be stopped. For `run` to make one itself, every caller would need a result that can be copied, and a new failure to handle. So for now such a run ends the process, as any code in `main` would.

The owner has decided that these stay as they are:
- Pacing never holds a key past its maximum delay. So only a delay of `forever` makes the limit on requests strict.
- A request keeps its room until its fetching ends.
- With a delay of `forever`, work upstream holds a source, or a whole cycle, for as long as it goes on. That includes tasks that wait for room, or whose key upstream was remembered. It isn't starving, and doesn't break rule 6 or 14.

## Rules that must always hold
1. My task resumes exactly once for each wait, and not before all of its answers have arrived, unless it's canceled.
2. I get an answer or a failure for every key, in the order that I asked, and never another key's.
3. No key is held past its source's maximum delay.
4. No request is empty, or larger than its source's limit.
5. However I order my sources, a request that's neither full nor due waits for each task that has asked a source upstream, even one that also needs another held source. There are three exceptions:
   - It doesn't wait for a task that has a key held in that same source.
   - Sources on a cycle take turns, and one that's passed over doesn't wait for a task that running tasks hold up.
   - If held sources wait for each other in a ring, one of them stops waiting for the others, and never one that has another of them upstream. The rest stay held while work could add to them, and so does a source that only waits for the ring.
6. My lookups never deadlock, and a cycle's sources never starve one another, even with no maximum delay. However busy my tasks keep one source on a cycle, the others get their turns.
7. My lookup never joins a request after a task has given up waiting for that key from it.
8. Once any task has forgotten or supplied a key, no lookup that begins later gets an answer that was requested or supplied before that.
9. An answer from memory is the latest one stored for that same source and key. It's a value or `:missing`, and is younger than the maximum age.
10. A source never remembers more answers than its limit.
11. A source has room while it has fewer requests in progress than it declared. Without room it holds its keys, unless one is due (rule 3).
12. However a request ends, it stops counting as in progress, and not before its fetching has ended.
13. A full request never waits while its source has room.
14. So long as every request ends, pacing never leaves my lookup unanswered.
15. However many tasks share an answer, it never ends my process.
16. Once a wave has been canceled, no other starts.

## Other rules
- Never starving a cycle outranks saving a request. So a source on a cycle doesn't wait for a task that's stuck behind the cycle's later work, though there's no ring. That counts as taking turns, and may cost an extra request.
- A slow request may hold the next source on its cycle, up to that source's maximum delay. With `forever`, a request that never ends holds it for good.
- The maximum delay runs from when a key is queued until it's sent. The fetch function sets its own time limit.
- A task that's busy with something else holds every source unless it steps aside, whatever it has asked before. Only a source that its cycle has passed over stops waiting for it.
- Sources that are passed over at the same time all go, without waiting for each other.
- A task that's handed a lock counts again once it runs. If the last holder was in the same run, that one counts until then, so long as woken tasks run in order.
- A key that's asked for after its answer has arrived is fetched again, unless its source remembers that answer.
- A key that's already queued or sent isn't requested again, except as rules 7 and 8 say. A later task shares that answer, so it may come from a request that began before the task asked.
- A key that every task has given up on isn't sent.
- Once any task gives up on a key that has been sent, its next lookup is queued afresh, and later ones share that. The old request goes on, and answers only the tasks that still wait for it. Its other keys are still shared.
- A task that's canceled keeps the answers that had arrived, and the rest are `:canceled`. One that's already canceled asks for nothing, and gets nothing from memory.
- Once a run is canceled, it sends no more requests. A lookup that outlasts the cancel, as one in a cleanup does, gets `:canceled` as soon as the requests in progress have ended, except for the keys that are remembered.
- If a fetch is canceled, all of its keys are `:canceled`, whatever it returns.
- A request that fails isn't retried, and only fails its own keys.
- Keys in a reply that weren't in its request are ignored.
- A request that goes without room, because a key is due, still takes the oldest keys up to the batch limit. Its source only has room again once it's back under its limit.
- A request takes its room as its keys are released, which may be a moment before it's sent.
- When a cycle takes turns, a task that's only waiting for room counts as one that's waiting for replies. A task whose keys downstream only lack room isn't stuck behind the cycle, so it's still waited for.
- When a run's body ends, the requests still in progress are canceled, and the run returns once they've ended.
- An answer that has already expired when it arrives isn't stored, and pushes nothing out.
- An answer's age is judged as it's asked for. A task that also waits for other keys keeps it, even if it expires or is forgotten or dropped meanwhile.
- A wait's keys count as used in the order asked, and a reply's in the order of its request.
- A task whose answers are all remembered never counts as waiting, so it goes on holding every source. Nor do its lookups take a cycle round.
- A request counts as sent once it's handed to the task that calls `fetch`, which may be a moment before that call.
- A wave never starts in a task that's canceled, not even the first, and the list then fails with `ListCanceled`. A cancel during the last wave leaves the results to its tasks, as in `map`.
