// What the tests that use the package as a user would have in common: a fake backend that records
// its requests, some plans, and ways to run tasks.

import rounds { Plan, Reply, Source, unlimited }
import sim
import tasks

pub type Name = posts | comments | users | campaigns | ads | tags | orgs
pub type Problem = down | forbidden
pub type Task = rounds.Task<Name, Int, Text, Problem>
pub type Answer = rounds.Answer<Text, Problem>

pub data Request { name: Name, keys: List<Int>, at: Duration }

pub shared port Backend = Recorder { record, requests, elapsed }

pub type Recorder { start: MonotonicTime, log: List<Request> = [] }

pub fn Recorder.new() -> Recorder { Recorder { start: Clock.monotonic() } }

fn Recorder.record(edit self, name: Name, keys: [Int]) {
  @log.push(Request { name, keys, at: @elapsed() })
}

fn Recorder.requests(self) -> List<Request> { @log }

fn Recorder.elapsed(self) -> Duration { Clock.monotonic() - @start }

// Such as "10ms users [1, 2]". The keys are sorted, since tasks run in any order.
pub fn Request.line(self) -> Text { "{@at.ms()}ms {@name} {@keys.sorted()}" }

// Returns a line for each request, in the order that they were sent.
pub fn timeline() -> List<Text> { Backend.requests().map(request => request.line()) }

// The same, but those that were sent at the same time are sorted.
pub fn sorted_timeline() -> List<Text> {
  Backend.requests().sorted_by(request => (request.at, request.line())).map(each => each.line())
}

// Takes 10 ms, and has every key that isn't negative.
pub fn fetch(name: Name, keys: [Int]) -> Reply<Int, Text, Problem> {
  reply = fetch_at_once(name, keys)
  _ = tasks.sleep(10ms)
  reply
}

// The same, but it never waits, like a source that's in memory.
pub fn fetch_at_once(name: Name, keys: [Int]) -> Reply<Int, Text, Problem> {
  Backend.record(name, keys)
  :found(Map.of(keys.filter(key => key >= 0), key => (key, "{name} {key}")))
}

// The same again, but it keeps every other task from running for `time`.
pub fn fetch_computing(name: Name, keys: [Int], time: Duration) -> Reply<Int, Text, Problem> {
  reply = fetch_at_once(name, keys)
  if time > 0s { sim.block_core(time) }
  reply
}

// The first request answers "old" after `first`, and each of the others "new" after `later`.
pub fn slow_at_first(
  name: Name,
  keys: [Int],
  first: Duration,
  later: Duration,
) -> Reply<Int, Text, Problem> {
  is_first = Backend.requests().is_empty()
  Backend.record(name, keys)
  _ = tasks.sleep(if is_first { first } else { later })
  :found(Map.of(keys, key => (key, if is_first { "old" } else { "new" })))
}

fn plan_of(sources: [Source<Name>]) -> Plan<Name> {
  Plan.new(sources) catch _ { panic("it's a valid plan") }
}

// Users is the only source.
pub fn users(
  max_delay: Duration = forever,
  max_batch: Int = unlimited,
  max_remembered: Int = 0,
  max_age: Duration = forever,
  max_in_progress: Int = unlimited,
) -> Plan<Name> {
  plan_of([Source { name: :users, max_delay, max_batch, max_remembered, max_age, max_in_progress }])
}

// Posts lead to users.
pub fn posts_and_users(max_delay: Duration = forever, max_remembered: Int = 0) -> Plan<Name> {
  plan_of([
    Source { name: :posts, max_delay, max_remembered, leads_to: [:users] },
    Source { name: :users, max_delay, max_remembered },
  ])
}

// Posts lead to comments, and comments to users.
pub fn blog(max_delay: Duration = 1s, max_batch: Int = 100) -> Plan<Name> {
  plan_of([
    Source { name: :posts, max_delay, max_batch, leads_to: [:comments] },
    Source { name: :comments, max_delay, max_batch, leads_to: [:users] },
    Source { name: :users, max_delay, max_batch },
  ])
}

pub fn ids(first: Int, last: Int) -> List<Int> {
  List.filled_by(last - first + 1, at => first + at)
}

// Steps aside until this long after the test began.
pub fn wait_until(edit task: Task, time: Duration) {
  _ = task.step_aside(() => tasks.sleep(time - Backend.elapsed()))
}

// Runs a task for each number from 1 to `count`, in many orders. Returns when each ended.
pub fn play(
  plan: Plan<Name>,
  count: Int,
  act: concurrent fn(edit Task, Int) fails rounds.Failure<Problem> | tasks.CancelReason,
) -> List<Duration> {
  sim.set_max_delay(0ms)
  simulate(only: [], () => rounds.run(plan, fetch, (edit task: Task) => {
    task.map(ids(1, count), (child, number) => {
      act(edit child, number)
      Backend.elapsed()
    })
  }))
}

// Calls `load` while the simulator cancels fetches, or ends them as a panic would, at any of their
// waits and without touching the waiting task. Returns the answers, and the one for a stopped key.
pub fn while_stopping_requests(load: fn() -> List<Answer>) -> (List<Answer>, Answer) {
  is_panic = each(false, true)
  answers = simulate(except: [if is_panic { :cancel } else { :task_panic }], () => load())
  (answers, :failed(if is_panic { :crashed } else { :canceled }))
}

// Whichever requests are stopped, `load` has to answer each of these users, or say why it can't.
pub fn expect_answers_despite_stops(keys: [Int], load: fn([Int]) -> List<Answer>) {
  (answers, stopped) = while_stopping_requests(() => load(keys))
  expect answers.size == keys.size
  for at, answer in answers {
    expect answer == :found("users {keys[at]}") or answer == stopped
  }
}

// Loads the same key from each source in turn.
pub fn follow(edit task: Task, key: Int, names: [Name]) {
  for name in names { _ = task.load(name, key) }
}
