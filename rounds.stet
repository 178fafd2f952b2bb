// Collects lookups made by many nested tasks into bulk requests, and orders the rounds so that the
// requests to each source are as full as it can make them.
//
// Declare the sources in a `Plan`, and call `run` with a function that fetches a batch of keys. In
// the signatures here, S names a source, K is a key, V is a value and E is a source's error.

pub module

import runs
import semaphore
import tasks
import ./answer as answers { SharedAnswer }
import ./backlog { Ticket }
import ./census { Event, Group }
import ./finishing { finishing }
import ./hub { Hub, RunState }
import ./permit
import ./plan as plans
import ./wave as waves

pub type Source<S> = plans.Source<S>
pub type BatchLimit = plans.BatchLimit
pub type Delay = plans.Delay
pub type Limit = plans.Limit
pub type MemoryLimit = plans.MemoryLimit
pub type RequestLimit = plans.RequestLimit
pub type Plan<S: Key + Copy + Owned> = plans.Plan<S>
pub type PlanError<S> = plans.PlanError<S>
pub type Reply<K: Key, V, E> = answers.Reply<K, V, E>
pub type Answer<V, E> = answers.Answer<V, E>
pub type Failure<E> = answers.Failure<E>
pub type WaveSize = Int where it >= 1

// A cancel or a deadline kept one of a list's waves from starting. It's not a `Failure`, so that a
// `catch` can tell it from what the list's tasks fail with.
pub data ListCanceled {}

pub ListCanceled is Shown {
  fn text(self) -> Text { "the list was canceled before its last wave" }
}

// The `max_batch`, `max_remembered` or `max_in_progress` of a source that has no limit.
pub const unlimited: Limit = plans.unlimited

// One task's way to look things up. Its methods edit it, so two tasks can't share one. To
// start more, call `map` or `all`, which give each new task its own.
pub unique type Task<S: Key + Copy + Owned, K: Key + Copy + Owned, V: Copy + Owned, E: Copy + Owned> {
  link: Link<S, K, V, E>,
  resumed: tasks.Notify,
}

// A task's calls to its run's Hub. They're written inside `run`, so they reach the provider there,
// and the user doesn't have to supply one.
type Link<S: Key + Copy + Owned, K: Key + Copy + Owned, V: Copy + Owned, E: Copy + Owned> {
  ask: later nonblocking fn([(S, K)], tasks.Notify) -> Ticket,
  is_complete: later nonblocking fn(Ticket) -> Bool,
  has_due_key: later nonblocking fn() -> Bool,
  collect: later nonblocking fn(Ticket) -> List<SharedAnswer<V, E>>?,
  forget: later nonblocking fn(S, K) -> Bool,
  forget_all: later nonblocking fn(S) -> Bool,
  supply: later nonblocking fn(S, K, Frozen<V>) -> Bool,
  record: later nonblocking fn(Event),
}

// Calls `body` with a first task, and returns its result or fails with its failure.
//
// Meanwhile it calls `fetch` for each batch, with a source's name and some keys, which are all
// different. Each call has a task of its own, and any number may be in progress at once, unless
// their source has a `max_in_progress`. One that panics only fails its own keys. Those still in
// progress when `body` ends are canceled. `fetch` may start runs of its own.
pub fn run<S: Key + Copy + Owned, K: Key + Copy + Owned, V: Copy + Owned, E: Copy + Owned, R: Owned, F>(
  plan: Plan<S>,
  fetch: concurrent fn(S, [K]) -> Reply<K, V, E>,
  body: scope fn(edit Task<S, K, V, E>) -> R fails F,
) -> R fails F uses tasks, Clock {
  with Hub = RunState<S, K, V, E>.new(plan) {
    tasks.cancel_when(
      () => runs.keeping(() => {
        var task = Task.new(Link<S, K, V, E> {
          ask: (wanted, resumed) => Hub<S, K, V, E>.ask(wanted, resumed),
          is_complete: ticket => Hub<S, K, V, E>.is_complete(ticket),
          has_due_key: () => Hub<S, K, V, E>.has_due_key(),
          collect: ticket => Hub<S, K, V, E>.collect(ticket),
          forget: (source, key) => Hub<S, K, V, E>.forget(source, key),
          forget_all: source => Hub<S, K, V, E>.forget_all(source),
          supply: (source, key, value) => Hub<S, K, V, E>.supply(source, key, value),
          record: event => Hub<S, K, V, E>.record(event),
        })

        body(edit task)
      }),
      () => hub.send_batches(fetch),
    )
  }
}

fn Task.new(take link: Link<S, K, V, E>) -> Task<S, K, V, E> {
  Task { link, resumed: tasks.Notify.new() }
}

// Registers these keys, each with its source, and waits until all of them have been answered.
// Returns an answer for each, in the same order. A key may be given more than once. One that
// its source remembers is answered at once, and isn't sent.
//
// A cancel or a deadline ends the wait early, and the answers that haven't arrived are `:canceled`.
pub fn Task.load_all(edit self, wanted: [(S, K)]) -> List<Answer<V, E>> uses tasks {
  @wait_for(wanted).map(answers.unshare)
}

fn Task.wait_for(edit self, wanted: [(S, K)]) -> List<SharedAnswer<V, E>> {
  if not tasks.may_wait() { return wanted.map(_ => :failed(:canceled)) }
  ticket = @link.ask(wanted, @resumed)
  if not @link.is_complete(ticket) {
    _ = @resumed.wait_until(() => @link.is_complete(ticket))
  } else if @link.has_due_key() {
    _ = tasks.sleep(0s)  // The sender can't wait for each task to use up its time slice.
  } else {
    _ = tasks.yield_now()  // Another task may be about to ask for a key.
  }

  @link.collect(ticket) else panic("only this call ends its wait")
}

// Like `load_all`, for keys that all have the same source.
pub fn Task.load_many(edit self, source: S, keys: [K]) -> List<Answer<V, E>> uses tasks {
  @load_all(keys.map(key => (source, key)))
}

// Waits for one key's value, and fails if there is none.
pub fn Task.load(edit self, source: S, key: K) -> V fails Failure<E> uses tasks {
  answers.unshare(@wait_for([(source, key)]).pop() else panic("each key has an answer")).value()
}

// Makes any later lookup of this key get its answer from a later request. Call it after a write. A
// request that's already sent still answers the tasks that are waiting for it.
//
// It never waits, and works in a canceled task too. It only fails with `:undeclared_source`.
pub fn Task.forget(edit self, source: S, key: K) fails Failure<E> {
  if not @link.forget(source, key) { fail :undeclared_source }
}

// Like `forget`, for all of a source's keys.
pub fn Task.forget_all(edit self, source: S) fails Failure<E> {
  if not @link.forget_all(source) { fail :undeclared_source }
}

// Forgets the key as `forget` does, and then remembers this value for it, with an age of zero. If
// the key is waiting to be sent, its tasks get the value at once, and it isn't sent.
pub fn Task.supply(edit self, source: S, key: K, value: V) fails Failure<E> {
  if not @link.supply(source, key, Frozen.of(value)) { fail :undeclared_source }
}

// Calls `work` on each item in a task of its own, and returns the results in the same order. Their
// lookups share requests with those of every other task in the run, however deeply they're nested.
//
// As in `tasks.map`, at most `max_tasks` run at once, and the first failure cancels the others.
pub fn Task.map<S: Key + Copy + Owned, K: Key + Copy + Owned, V: Copy + Owned, E: Copy + Owned, X, R: Owned, F>(
  edit self,
  items: [X],
  max_tasks: Int = tasks.unlimited,
  work: concurrent fn(edit Task<S, K, V, E>, X) -> R fails F,
) -> List<R> fails F uses tasks {
  outcome = @map_children(items, max_tasks, is_watched: false, work)
  take outcome.results
}

// Like `map`, but takes the items `wave_size` at a time, and starts each wave once all of the last
// have ended. Under `max_tasks`, a task that finds its answers remembered is replaced early, so the
// requests get ever smaller.
//
// The first failure cancels its wave, and no more start. Nor do any after a deadline or a cancel,
// even one by `tasks.cancel_siblings`. If that leaves some items out, this fails with
// `ListCanceled`.
pub fn Task.map_in_waves<S: Key + Copy + Owned, K: Key + Copy + Owned, V: Copy + Owned, E: Copy + Owned, X, R: Owned, F>(
  edit self,
  items: [X],
  wave_size: WaveSize,
  work: concurrent fn(edit Task<S, K, V, E>, X) -> R fails F | ListCanceled,
) -> List<R> fails F | ListCanceled uses tasks {
  var results = List<R>()
  for wave in items.chunks(wave_size) {
    if not tasks.may_wait() { fail ListCanceled {} }

    // A cancel in the last wave leaves nothing out, so it needn't be noticed.
    is_last = results.size + wave.size == items.size
    outcome = @map_children(wave, tasks.unlimited, is_watched: not is_last, work)
    if outcome.was_canceled { fail ListCanceled {} }
    results.append(take outcome.results)
  }

  results
}

// Calls two different functions, each in a task of its own, and returns both results. If one fails,
// the other is canceled.
pub fn Task.all<S: Key + Copy + Owned, K: Key + Copy + Owned, V: Copy + Owned, E: Copy + Owned, A: Owned, B: Owned, F>(
  edit self,
  first: fn(edit Task<S, K, V, E>) -> A fails F,
  second: concurrent fn(edit Task<S, K, V, E>) -> B fails F,
) -> (A, B) fails F uses tasks {
  @split(
    Group { unstarted: 2, max_tasks: 2 },
    () => tasks.all(() => @run_child(first), () => @run_child(second)),
  )
}

// Calls `work` without holding any source back for this task. Otherwise a task that's waiting for
// something else, such as a timer, a queue or another task, holds each request that isn't full
// until its `max_delay`, in case the task is about to add to it.
pub fn Task.step_aside<S: Key + Copy + Owned, K: Key + Copy + Owned, V: Copy + Owned, E: Copy + Owned, R: Owned, F>(
  edit self,
  work: fn() -> R fails F,
) -> R fails F uses tasks {
  @link.record(:stepped_aside)
  finishing(work, () => @link.record(:returned))
}

// Like `semaphore.with_permit`, but `work` is given this task to look things up with. The task
// holds no source back while it waits for the permit, and counts like any other once it has it.
pub fn Task.with_permit<S: Key + Copy + Owned, K: Key + Copy + Owned, V: Copy + Owned, E: Copy + Owned, R: Owned, F>(
  edit self,
  lock: port semaphore.Semaphore,
  timeout: Duration = forever,
  work: fn(edit Task<S, K, V, E>) -> R fails F | tasks.CancelReason,
) -> R fails F | tasks.CancelReason uses tasks {
  record = copy @link.record
  permit.with_permit(lock, timeout, record, () => work(edit self))
}

fn Task.map_children<S: Key + Copy + Owned, K: Key + Copy + Owned, V: Copy + Owned, E: Copy + Owned, X, R: Owned, F>(
  self,
  items: [X],
  max_tasks: Int,
  is_watched: Bool,
  work: concurrent fn(edit Task<S, K, V, E>, X) -> R fails F,
) -> waves.Outcome<R> fails F {
  @split(Group { unstarted: items.size, max_tasks }, () => {
    waves.map(items, max_tasks, is_watched, item => @run_child(child => work(edit child, item)))
  })
}

fn Task.split<S: Key + Copy + Owned, K: Key + Copy + Owned, V: Copy + Owned, E: Copy + Owned, R, F>(
  self,
  group: Group,
  run_children: fn() -> R fails F,
) -> R fails F {
  @link.record(:split(@resumed, group))
  finishing(run_children, () => @link.record(:joined(@resumed)))
}

fn Task.run_child<S: Key + Copy + Owned, K: Key + Copy + Owned, V: Copy + Owned, E: Copy + Owned, R, F>(
  self,
  work: fn(edit Task<S, K, V, E>) -> R fails F,
) -> R fails F {
  var child = Task.new(@link)
  @link.record(:child_started(@resumed))
  finishing(
    () => work(edit child) catch failure {
      @link.record(:child_failed(@resumed))
      fail failure
    },
    () => @link.record(:child_ended(@resumed)),
  )
}
