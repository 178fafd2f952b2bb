// Random trees of tasks keep a journal of what they wait for, and when. Then each request has to
// have been sent, and each task resumed, at just the time that the rules say. So a lost wake fails
// this test even if a later one lets the run finish.
//
// The journal is only what a user could see. Everything happens on a whole millisecond, and it
// doesn't say in what order things happened within one.
//
// A long run (`--for`) can fail in `expect_not_early`, on the early request that README.md gives as
// a limit. `play_and_judge(2167156429, is_paced: false)` shows it under `--thorough`.

import random
import rounds { Plan, Reply, Source, unlimited }
import semaphore
import sim
import tasks

type Name = a | b | c | d
data GaveUp {}

// A key's value is the request that it came from.
data Request { name: Name, keys: List<Int>, sent: Int, answered: Int }
type Task = rounds.Task<Name, Int, Request, GaveUp>

// `request` is none if the task gave up on the key.
data Slot { name: Name, key: Int, request: Request? }
data Wait { start: Int, end: Int, slots: List<Slot> }

// A sleep without `step_aside`, which holds every source.
data Sleep { start: Int, end: Int }

data Record { requests: List<Request> = [], waits: List<Wait> = [], sleeps: List<Sleep> = [] }

shared port Journal = Notebook { now, add_request, add_wait, add_sleep, record }

type Notebook { start: MonotonicTime, contents: Record = Record {} }

fn Notebook.now(self) -> Int { (Clock.monotonic() - @start).ms() }

fn Notebook.add_request(edit self, request: Request) { @contents.requests.push(request) }

fn Notebook.add_wait(edit self, wait: Wait) { @contents.waits.push(wait) }

fn Notebook.add_sleep(edit self, sleep: Sleep) { @contents.sleeps.push(sleep) }

fn Notebook.record(self) -> Record { @contents }

shared port Lock = semaphore.Semaphore

with Journal = Notebook { start: Clock.monotonic() }, Lock = semaphore.Semaphore.new(1)

fn fetch(name: Name, keys: [Int]) -> Reply<Int, Request, GaveUp> {
  (sent, time) = (Journal.now(), keys.sum() % 9)
  request = Request { name, keys, sent, answered: sent + time }
  Journal.add_request(request)
  _ = tasks.sleep(1ms * time)
  :found(Map.of(keys, key => (key, request)))
}

fn load(edit task: Task, wanted: [(Name, Int)]) {
  start = Journal.now()
  answers = task.load_all(wanted)
  expect answers.all(answer => answer is :found(_)) or tasks.is_canceled()

  slots = List.filled_by(wanted.size, at => Slot {
    name: wanted[at].0,
    key: wanted[at].1,
    request: if answers[at] is :found(request) { request } else { none },
  })

  Journal.add_wait(Wait { start, end: Journal.now(), slots })
}

fn sleep(time: Duration) {
  start = Journal.now()
  _ = tasks.sleep(time)
  Journal.add_sleep(Sleep { start, end: Journal.now() })
}

fn give_up_after(time: Duration) fails GaveUp {
  _ = tasks.sleep(time)
  fail GaveUp {}
}

// Waits up to `timeout` for the lock, and then loads and sleeps while it holds it.
fn act_under_lock(edit task: Task, timeout: Duration, wanted: [(Name, Int)], time: Duration) {
  task.with_permit(Lock, timeout, holder => {
    load(edit holder, wanted)
    sleep(time)
  }) catch tasks.CancelReason(_) {}
}

fn act(edit task: Task, seed: Int, depth: Int) fails GaveUp {
  var rng = random.new(u64(seed))
  for _ in 0..1 + rng.below(3) {
    wanted = List.filled_by(rng.below(4), _ => (Name.all[rng.below(4)], rng.below(8)))
    seeds = List.filled_by(rng.below(5), _ => rng.below(1 << 32))
    time = 1ms * rng.below(12)
    max_tasks = [0, 2, 3, tasks.unlimited][rng.below(4)]
    match rng.below(18) {
      0..=2 if depth < 3 => task.map(seeds, max_tasks, (child, each) => {
        act(edit child, each, depth + 1)
      }) catch GaveUp(_) {}
      3 if depth < 3 => _ = task.all(
        child => act(edit child, seed + 1, depth + 1),
        child => act(edit child, seed + 2, depth + 1),
      ) catch GaveUp(_) {
        ((), ())
      }
      4 | 5 => sleep(time)
      6 => _ = task.step_aside(() => tasks.sleep(time))
      7 => task.step_aside(() => give_up_after(time)) catch GaveUp(_) {}
      8 => tasks.limit_waits(time, () => load(edit task, wanted))
      9 | 10 => as_cleanup(() => load(edit task, wanted))
      11 if depth > 1 => fail GaveUp {}
      16 => act_under_lock(edit task, timeout: forever, wanted, time)
      17 => act_under_lock(edit task, timeout: time, wanted, 0s)
      else => load(edit task, wanted)
    }
  }
}

type Judge { sources: List<Source<Name>>, record: Record }

fn Judge.leads(self, from: Name, to: Name) -> Bool {
  var reached = Set.of(@sources[Int(from)].leads_to)
  for _ in Name.all {
    for name in reached.keys() { reached.extend(@sources[Int(name)].leads_to) }
  }

  reached.has(to)
}

// The keys that a wait certainly still has in a source's queue, once the time `now` is over. If it
// later gave up on one, any request for that key may have been its own.
fn Judge.unsent(self, wait: Wait, name: Name, now: Int) -> List<Int> {
  wait.slots
    .filter(
      slot => slot.name == name and match slot.request {
        some(request) => now < request.sent
        none => not @record.requests.any(request => {
          request.name == name
            and request.keys.has(slot.key)
            and request.sent <= now
            and request.answered >= wait.start
        })
      }
    )
    .map(slot => slot.key)
}

// How many requests a source has in progress, once the time `now` is over.
fn Judge.in_progress(self, name: Name, now: Int) -> Int {
  @record.requests.count(request => request.name == name and request.sent <= now < request.answered)
}

fn Judge.has_room(self, name: Name, now: Int) -> Bool {
  @in_progress(name, now) < @sources[Int(name)].max_in_progress
}

// Rules 3, 6 and 7 of NOTES.md: each key that's left in a queue has a reason to wait.
fn Judge.expect_nothing_late(self, now: Int) {
  waits = @record.waits.filter(wait => wait.start <= now < wait.end)
  is_a_task_running = @record.sleeps.any(each => each.start <= now < each.end)
  for source in @sources {
    name = source.name
    queued = waits.filter(wait => not @unsent(wait, name, now).is_empty())
    if queued.is_empty() { continue }
    expect queued.all(wait => 1ms * (now - wait.start) < source.max_delay)
    if not @has_room(name, now) { continue }
    expect Set.of(queued.flat_map(wait => @unsent(wait, name, now))).size < source.max_batch
    if is_a_task_running { continue }

    // Some task upstream could still add to it. On a cycle, that task has to have come first.
    expect waits.any(wait => {
      came_first = queued.all(other => wait.start <= other.start)
      @unsent(wait, name, now).is_empty()
        and wait.slots.any(
          slot => @leads(slot.name, name) and (came_first or not @leads(name, slot.name))
        )
    })

    // And some task is only waiting for replies, or is waiting for room.
    expect waits.any(wait => {
      needs = Name.all.filter(each => not @unsent(wait, each, now).is_empty())
      needs.is_empty() or needs.any(each => not @has_room(each, now))
    })
  }
}

fn Judge.is_due(self, request: Request) -> Bool {
  @record.waits.any(wait => {
    1ms * (request.sent - wait.start) == @sources[Int(request.name)].max_delay
      and wait.slots.any(slot => slot.name == request.name and request.keys.has(slot.key))
  })
}

// Whether its source's cycle has sent three requests since one of its keys was asked for.
fn Judge.may_be_lapped(self, request: Request) -> Bool {
  on_cycle = @record.requests.filter(other => {
    other != request and @leads(other.name, request.name) and @leads(request.name, other.name)
  })

  @record.waits.any(wait => {
    wait.slots.any(slot => slot.name == request.name and request.keys.has(slot.key))
      and on_cycle.count(other => wait.start <= other.sent <= request.sent) >= 3
  })
}

// Rule 7: only a key that's due takes a source past its limit.
fn Judge.expect_paced(self, request: Request) {
  expect @in_progress(request.name, request.sent) <= @sources[Int(request.name)].max_in_progress
    or @record.requests.any(
      other => other.name == request.name and other.sent == request.sent and @is_due(other)
    )
}

// Rules 4 and 5: a request that's neither full nor due was sent when nothing could add to it.
fn Judge.expect_not_early(self, request: Request) {
  (source, now) = (@sources[Int(request.name)], request.sent)
  expect 1 <= request.keys.size <= source.max_batch
  expect Set.of(request.keys).size == request.keys.size

  if @is_due(request) or request.keys.size == source.max_batch { return }
  expect not @record.sleeps.any(each => each.start < now < each.end) or @may_be_lapped(request)
  for wait in @record.waits.filter(wait => wait.start < now < wait.end) {
    if not wait.slots.all(slot => slot.request is some(own) and own.sent < now) { continue }
    expect not wait.slots.any(
      slot => @leads(slot.name, source.name) and not @leads(source.name, slot.name)
    )
  }
}

// Rules 1 and 2: a task resumes as soon as the last of its own answers has come.
fn expect_resumed_on_time(wait: Wait) {
  for slot in wait.slots {
    request = slot.request else continue
    expect request.name == slot.name and request.keys.has(slot.key)
    expect wait.start <= request.answered <= wait.end
  }

  if wait.slots.all(slot => slot.request is not none) {
    expect wait.end == (wait.slots.filter_map(slot => slot.request?.answered).max() else wait.start)
  }
}

fn play_and_judge(seed: u32, is_paced: Bool) {
  sim.set_max_delay(0ms)
  var rng = random.new(seed)
  sources = Name.all.map(name => Source {
    name,
    max_delay: [0ms, 5ms, 20ms, forever, forever, forever][rng.below(6)],
    max_batch: [1, 2, 5, 100, 100][rng.below(5)],
    leads_to: Name.all.filter(_ => rng.below(4) == 0),
    max_in_progress: if is_paced { [1, 1, 2, unlimited][rng.below(4)] } else { unlimited },
  })

  seeds = List.filled_by(1 + rng.below(8), _ => rng.below(1 << 32))
  simulate(only: [], () => rounds.run(Plan.new(sources), fetch, task => {
    task.map(seeds, (child, each) => act(edit child, each, depth: 1) catch GaveUp(_) {})
  }))

  judge = Judge { sources, record: Journal.record() }
  for now in 0..Journal.now() { judge.expect_nothing_late(now) }
  for request in judge.record.requests { judge.expect_not_early(request) }
  for request in judge.record.requests { judge.expect_paced(request) }
  for wait in judge.record.waits { expect_resumed_on_time(wait) }
}

test "requests are sent, and tasks resume, neither early nor late" (seed: u32) {
  play_and_judge(seed, is_paced: false)
}

test "paced sources keep to their limits, and nothing is early or late" (seed: u32) {
  play_and_judge(seed, is_paced: true)
}
