// A fake backend that records its requests, for the tests that use the package as a user would.

import rounds { Plan, Reply, Source }
import tasks

pub type Name = posts | comments | users
pub type Problem = down | forbidden
pub type Task = rounds.Task<Name, Int, Text, Problem>
pub type Answer = rounds.Answer<Text, Problem>

pub data Request { name: Name, keys: List<Int>, at: Duration }

pub shared port Backend = Recorder { record, requests, elapsed }

pub type Recorder { start: MonotonicTime, log: List<Request> = [] }

pub fn Recorder.new() -> Recorder { Recorder { start: Clock.monotonic() } }

fn Recorder.record(edit self, name: Name, keys: [Int]) {
  @log.push(Request { name, keys, at: @elapsed() })
}

fn Recorder.requests(self) -> List<Request> { @log }

fn Recorder.elapsed(self) -> Duration { Clock.monotonic() - @start }

// Returns lines such as "10ms users [1, 2]". The keys are sorted, since tasks run in any order.
pub fn timeline() -> List<Text> {
  Backend.requests().map(request => "{request.at.ms()}ms {request.name} {request.keys.sorted()}")
}

// Takes 10 ms, and has every key that isn't negative.
pub fn fetch(name: Name, keys: [Int]) -> Reply<Int, Text, Problem> {
  reply = fetch_at_once(name, keys)
  _ = tasks.sleep(10ms)
  reply
}

// The same, but it never waits, like a source that's in memory.
pub fn fetch_at_once(name: Name, keys: [Int]) -> Reply<Int, Text, Problem> {
  Backend.record(name, keys)
  :found(Map.of(keys.filter(key => key >= 0), key => (key, "{name} {key}")))
}

// Posts lead to comments, and comments to users.
pub fn blog(max_delay: Duration = 1s, max_batch: Int = 100) -> Plan<Name> {
  Plan.new([
    Source { name: Name.posts, max_delay, max_batch, leads_to: [:comments] },
    Source { name: Name.comments, max_delay, max_batch, leads_to: [:users] },
    Source { name: Name.users, max_delay, max_batch },
  ])
}
