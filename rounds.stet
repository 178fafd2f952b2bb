// Collects lookups made by many nested tasks into bulk requests, and orders the rounds so that the
// requests to each source are as full as it can make them.
//
// Declare the sources in a `Plan`, and call `run` with a function that fetches a batch of keys. In
// the signatures here, S names a source, K is a key, V is a value and E is a source's error.

pub module

import runs
import tasks
import ./answer as answers
import ./hub { Hub, RunState }
import ./plan as plans
import ./policy { Ticket }

pub type Source<S> = plans.Source<S>
pub type BatchLimit = plans.BatchLimit
pub type Delay = plans.Delay
pub type Plan<S: Key + Copy + Owned> = plans.Plan<S>
pub type PlanError<S> = plans.PlanError<S>
pub type Reply<K: Key, V, E> = answers.Reply<K, V, E>
pub type Answer<V, E> = answers.Answer<V, E>
pub type Failure<E> = answers.Failure<E>

// One task's way to look things up. Its methods edit it, so two tasks can't share one.
pub unique type Task<S: Key + Copy + Owned, K: Key + Copy + Owned, V: Copy + Owned, E: Copy + Owned> {
  link: Link<S, K, V, E>,
  resumed: tasks.Notify,
}

// A task's calls to its run's Hub. They're written inside `run`, so they reach the provider there,
// and the user doesn't have to supply one.
type Link<S: Key + Copy + Owned, K: Key + Copy + Owned, V: Copy + Owned, E: Copy + Owned> {
  ask: later nonblocking fn([(S, K)], tasks.Notify) -> Ticket,
  is_complete: later nonblocking fn(Ticket) -> Bool,
  collect: later nonblocking fn(Ticket) -> List<Answer<V, E>>?,
}

// Calls `body` with a first task, and returns its result or fails with its failure.
//
// Meanwhile it calls `fetch` for each batch, with a source's name and some keys, which are all
// different. Any number of those calls may be in progress at once, each in a task of its own.
pub fn run<S: Key + Copy + Owned, K: Key + Copy + Owned, V: Copy + Owned, E: Copy + Owned, R: Owned, F>(
  plan: Plan<S>,
  fetch: concurrent fn(S, [K]) -> Reply<K, V, E>,
  body: scope fn(edit Task<S, K, V, E>) -> R fails F,
) -> R fails F uses tasks, Clock {
  with Hub = RunState<S, K, V, E>.new(plan) {
    tasks.cancel_when(
      () => runs.keeping(() => {
        var task = Task.new(Link<S, K, V, E> {
          ask: (wanted, resumed) => Hub<S, K, V, E>.ask(wanted, resumed),
          is_complete: ticket => Hub<S, K, V, E>.is_complete(ticket),
          collect: ticket => Hub<S, K, V, E>.collect(ticket),
        })

        body(edit task)
      }),
      () => hub.send_batches(fetch),
    )
  }
}

fn Task.new(take link: Link<S, K, V, E>) -> Task<S, K, V, E> {
  Task { link, resumed: tasks.Notify.new() }
}

// Registers these keys, each with its source, and waits until all of them have been answered.
// Returns an answer for each, in the same order. A key may be given more than once.
pub fn Task.load_all(edit self, wanted: [(S, K)]) -> List<Answer<V, E>> uses tasks {
  ticket = @link.ask(wanted, @resumed)
  _ = @resumed.wait_until(() => @link.is_complete(ticket))
  @link.collect(ticket) else panic("only this call ends its wait")
}

// Like `load_all`, for keys that all have the same source.
pub fn Task.load_many(edit self, source: S, keys: [K]) -> List<Answer<V, E>> uses tasks {
  @load_all(keys.map(key => (source, key)))
}

// Waits for one key's value, and fails if there is none.
pub fn Task.load(edit self, source: S, key: K) -> V fails Failure<E> uses tasks {
  (@load_all([(source, key)]).pop() else panic("each key has an answer")).value()
}
