// Checks on the real clock and scheduler that busy tasks don't keep one key from being sent. In
// each check they count their own lookups until user 1 has gone, and the most that any made is
// printed.

import rounds { Plan, Reply, Source, unlimited }
import tasks
import ./support/blog { Down, Name, Task, numbers }

data SentTooLate { check: Text, count: Int, limit: Int }

// What has become of user 1.
type Stage = unasked | held | sent | answered

shared port User = Progress { stage, reach }

type Progress { current: Stage = :unasked }

default User = Progress {}

fn Progress.stage(self) -> Stage { @current }

fn Progress.reach(edit self, stage: Stage) { @current = stage }

fn is_user_unsent() -> Bool { User.stage() is :unasked | :held }

fn load_user(edit task: Task) {
  User.reach(:held)
  _ = task.load(:users, 1)
  User.reach(:answered)
}

// Every value is 1. With no `pause`, it doesn't even let other tasks run.
fn fetch(name: Name, keys: [Int], pause: Duration?) -> Reply<Int, Int, Down> {
  if name == :users { User.reach(:sent) }
  if pause is some(time) { _ = tasks.sleep(time) }
  :found(Map.of(keys, key => (key, 1)))
}

// Returns the highest of the counts that `body` gives for its tasks.
fn highest_count(
  plan: Plan<Name>,
  pause: Duration?,
  body: fn(edit Task) -> List<Int> fails rounds.Failure<Down>,
) -> Int {
  User.reach(:unasked)
  counts = rounds.run(plan, (name, keys) => fetch(name, keys, pause), body)
  counts.max() else panic("there are tasks")
}

fn check(title: Str, count: Int, limit: Int) {
  Console.print("{title}: {count} each, of at most {limit}")
  if count > limit { fail SentTooLate { check: title, count, limit } }
}

// The tasks ask for a remembered key, while user 1 is due at once.
fn lookups_past_due() -> Int {
  plan = Plan<Name>.new([Source { name: :users, max_delay: 0s, max_remembered: 2 }])
  highest_count(plan, pause: 1ms, task => {
    task.supply(:users, 0, 1)
    task.map(numbers(100), (child, id) => {
      if id == 0 { load_user(edit child) }
      var count = 0
      while is_user_unsent() { count += child.load(:users, 0) }
      count
    })
  })
}

// Posts and users lead to each other. The limits are those of posts.
fn cycle(max_batch: Int, max_in_progress: Int = unlimited) -> Plan<Name> {
  Plan.new([
    Source { name: Name.posts, max_delay: forever, max_batch, max_in_progress, leads_to: [:users] },
    Source { name: Name.users, max_delay: forever, leads_to: [:posts] },
  ])
}

// The tasks keep a paced source busy, with requests that never wait. Each stops at 1,000 lookups.
fn lookups_on_paced_cycle() -> Int {
  highest_count(cycle(max_batch: 1, max_in_progress: 1), pause: none, task => {
    task.map(numbers(100), (child, id) => {
      if id == 99 { load_user(edit child) }
      var count = 0
      while is_user_unsent() and count < 1000 { count += child.load(:posts, id) }
      count
    })
  })
}

fn compute(time: Duration) {
  end = Clock.monotonic() + time
  while Clock.monotonic() < end {}
}

// Asks for two new posts and computes, until the user is answered. Returns how many times it went
// round while that was held, which stops at 100.
fn keep_posts_busy(edit task: Task, id: Int) -> Int {
  var post = id << 32, count = 0
  while User.stage() != :answered and count < 100 {
    _ = task.all(child => child.load(:posts, post), child => child.load(:posts, post + 1))
    compute(200us)
    post += 2
    if User.stage() == :held { count += 1 }
  }

  count
}

// The replies come so soon that some task is always running.
fn rounds_on_busy_cycle(task_count: Size, max_batch: Int) -> Int {
  highest_count(cycle(max_batch), pause: 0s, task => {
    (counts, _) = task.all(
      parent => parent.map(numbers(task_count), (child, id) => keep_posts_busy(edit child, id)),
      child => {
        _ = child.step_aside(() => tasks.sleep(50ms))
        load_user(edit child)
      },
    )

    counts
  })
}

fn main() {
  check("rounds by 4 tasks that never all wait", rounds_on_busy_cycle(4, max_batch: 1), limit: 9)
  check("rounds by 100 such tasks", rounds_on_busy_cycle(100, max_batch: 10), limit: 9)
  check("lookups by 100 tasks on a paced cycle", lookups_on_paced_cycle(), limit: 10)

  // A task can be paused at a bad moment on a busy machine, so the best of several runs counts.
  best = List.filled_by(10, _ => lookups_past_due()).min() else panic("it ran")
  check("remembered lookups by 100 tasks while a key is due", best, limit: 10)
}
