# Notes
README.md explains the terms that are used here.

## Rules that must always hold
1. My task resumes exactly once for each wait, and not before all of its answers have arrived, unless it's canceled.
2. I get an answer or a failure for every key, in the order that I asked, and never another key's.
3. No key is held past its source's maximum delay, which runs from when the key is queued until it's sent.
4. No request is empty, or larger than its source's limit.
5. However I order my sources, a request that's neither full nor due waits for each task that has asked a source upstream, even one that also needs another held source. The only exceptions are those that README.md gives for a source's own tasks, for cycles and for rings.
6. My lookups never deadlock, and a cycle's sources never starve one another, even with no maximum delay and however busy my tasks keep one of them. That outranks saving a request. But upstream work that holds a source, or a whole cycle, isn't starving it. With a delay of `forever` it may do so for as long as it goes on, even if it's a slow request on the same cycle, a task that's waiting for room, or a task whose key upstream was remembered.
7. A paced source holds its keys while it has no room, unless one is due, and never holds a full request while it has room. A request takes its room until its fetching has ended, however it ends. So long as every request ends, pacing leaves no lookup unanswered.
8. A key that every task has given up on isn't sent. Once any task gives up on a key that has been sent, no later lookup of it joins that request. The request still answers the tasks that are waiting for it, and its other keys are still shared.
9. Once any task has forgotten or supplied a key, no lookup that begins later gets an answer that was requested or supplied before that.
10. An answer from memory is the latest one stored for that same source and key. It's a value or `:missing`, and is younger than the maximum age. A source never remembers more answers than its limit.
11. However many tasks share an answer, it never ends my process.
12. Once a wave has been canceled, no other starts.

## Other rules
### Cancels and failures
- A task that's canceled keeps the answers that had arrived, and the rest are `:canceled`. One that's already canceled asks for nothing, gets nothing from memory, and starts no wave, not even the first. A cancel during a list's last wave leaves the results to its tasks, as in `map`.
- Once a run is canceled, it sends no more requests. A lookup that outlasts the cancel, as one in a cleanup does, gets `:canceled` as soon as the requests in progress have ended, except for the keys that are remembered.
- When a run's body ends, the requests still in progress are canceled, and the run returns once they've ended.
- If a fetch is canceled, all of its keys are `:canceled`, whatever it returns.
- A request that fails isn't retried, and only fails its own keys. Keys in a reply that weren't in its request are ignored.

### Sending
- A request takes its room as its keys are released, and counts as sent once it's handed to the task that calls `fetch`. Each may be a moment before the next step.
- A request that goes without room, because a key is due, still takes the oldest keys up to the batch limit. Its source only has room again once it's back under its limit.
- When a cycle takes turns, a task that's only waiting for room counts as one that's waiting for replies. So a task whose keys downstream only lack room isn't stuck behind the cycle, and is still waited for.
- Sources that are lapped at the same time all go, without waiting for each other.
- A task that's handed a lock counts again once it runs. If the last holder was in the same run, that one counts until then, so long as woken tasks run in order.

### Remembering
- An answer's age is judged as it's asked for. A task that also waits for other keys keeps it, even if it expires or is forgotten or dropped meanwhile. One that has already expired when it arrives isn't stored, and pushes nothing out.
- A wait's keys count as used in the order asked, and a reply's in the order of its request.
- A task whose answers are all remembered never counts as waiting, so it goes on holding every source. Nor do its lookups take a cycle round.
