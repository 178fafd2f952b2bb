// Shares a run's scheduler among its tasks, and sends the batches that the scheduler releases.

import tasks
import ./answer { Answer, Failure, Reply }
import ./census { Census, Event }
import ./plan { Plan }
import ./policy { Ticket }
import ./scheduler { Batch, Scheduler }

pub port Hub<S: Key + Copy + Owned, K: Key + Copy + Owned, V: Copy + Owned, E: Copy + Owned> {
  ask(wanted: [(S, K)], resumed: tasks.Notify) -> Ticket
  is_complete(ticket: Ticket) -> Bool
  collect(ticket: Ticket) -> List<Answer<V, E>>?
  record(event: Event)
  poll() -> Poll<S, K>
  deliver(batch: Batch<S, K>, answers: [Answer<V, E>])
  close()
}

// What the sender should do next. It waits until `changed` is woken, or the time is up.
pub type Poll<S, K> = send(Batch<S, K>) | wait(tasks.Notify, Duration)

pub shared type RunState<S: Key + Copy + Owned, K: Key + Copy + Owned, V: Copy + Owned, E: Copy + Owned> {
  scheduler: Scheduler<S, K, V, E>,
  census: Census = Census.new(),
  resumed: Map<Ticket, tasks.Notify> = Map(),  // how to wake each waiting task
  changed: tasks.Notify,                       // woken whenever a batch may have become ready
  is_closed: Bool = false,                     // whether the sender has stopped
}

pub fn RunState.new(plan: Plan<S>) -> RunState<S, K, V, E> {
  RunState { scheduler: Scheduler.new(plan), changed: tasks.Notify.new() }
}

pub RunState<S, K, V, E> is Hub<S, K, V, E> {
  fn ask(edit self, wanted: [(S, K)], resumed: tasks.Notify) -> Ticket {
    claim wake(@changed) called
    claim @resumed.get(result) == resumed
    claim every other: Ticket {
      other == result or @resumed.get(other) == (old @resumed).get(other)
    }

    // The keys' delays run from now.
    claim before Scheduler.ask(_, _, time) { last Clock.monotonic returned now and time == now }

    ticket = @scheduler.ask(wanted, Clock.monotonic())
    @resumed[ticket] = resumed
    wake(@changed)
    ticket
  }

  fn is_complete(self, ticket: Ticket) -> Bool { @is_closed or @scheduler.is_complete(ticket) }

  // The task is running again after this, so it can't make a batch ready.
  fn collect(edit self, ticket: Ticket) -> List<Answer<V, E>>? {
    claim not @resumed.has(ticket)
    claim every other: Ticket {
      other == ticket or @resumed.get(other) == (old @resumed).get(other)
    }

    @resumed.swap_remove(ticket)
    @scheduler.collect(ticket)
  }

  fn record(edit self, event: Event) {
    // However many tasks are left, the one that's gone may have been the last one running.
    claim if @census.task_count < old @census.task_count { wake(@changed) called }

    before = @census.task_count
    @census.record(event)
    if @census.task_count < before { wake(@changed) }
  }

  fn poll(edit self) -> Poll<S, K> {
    // The scheduler decides by the real time and the real count.
    claim before Scheduler.next_batch(_, time, task_count) {
      last Clock.monotonic returned now and time == now and task_count == old @census.task_count
    }

    // The sender never waits past the time when a key is due.
    claim if result is :wait(changed, time) {
      changed == @changed and last Clock.monotonic returned now and @scheduler.can_wait(now, time)
    }

    now = Clock.monotonic()
    if @scheduler.next_batch(now, @census.task_count) is some(batch) { return :send(batch) }
    :wait(@changed, if @scheduler.next_due() is some(due) { due - now } else { forever })
  }

  // A task holds the sources downstream until it resumes, so this can't make a batch ready either.
  fn deliver(edit self, batch: Batch<S, K>, answers: [Answer<V, E>]) {
    // Each task whose last answer this was is woken.
    claim every ticket: Ticket {
      if @scheduler.has_all_answers(ticket) and not (old @scheduler).has_all_answers(ticket) {
        @resumed.get(ticket) is some(resumed) and wake(resumed) called
      }
    }

    for ticket in @scheduler.deliver(batch, answers) {
      wake(@resumed.get(ticket) else panic("each wait has a task"))
    }
  }

  // No more answers will come. Most waits were canceled along with the sender, but one in a cleanup
  // wasn't.
  fn close(edit self) {
    @is_closed = true
    for _, resumed in @resumed { wake(resumed) }
  }
}

// Claims can name this function, but not `wake_all`.
fn wake(signal: tasks.Notify) { signal.wake_all() }

// Sends each batch as soon as it's ready, until it's canceled. A limit on the requests in progress
// could hold a key past its delay, so there is none.
pub fn send_batches<S: Key + Copy + Owned, K: Key + Copy + Owned, V: Copy + Owned, E: Copy + Owned>(
  fetch: concurrent fn(S, [K]) -> Reply<K, V, E>,
) {
  tasks.workers(
    max_tasks: tasks.unlimited,
    () => wait_for_batch<S, K, V, E>(),
    batch => {
      tasks.isolated(() => send(batch, fetch)) catch stop {
        fail_batch<S, K, V, E>(batch, if stop.reason is :canceled { :canceled } else { :crashed })
      }
    },
  )

  Hub<S, K, V, E>.close()
}

fn send<S: Key + Copy + Owned, K: Key + Copy + Owned, V: Copy + Owned, E: Copy + Owned>(
  batch: Batch<S, K>,
  fetch: concurrent fn(S, [K]) -> Reply<K, V, E>,
) {
  reply = fetch(batch.name, batch.keys)

  // A fetch that was cut short may have left out keys that the source does have.
  if tasks.is_canceled() {
    fail_batch<S, K, V, E>(batch, :canceled)
  } else {
    Hub<S, K, V, E>.deliver(batch, batch.keys.map(key => reply.answer_for(key)))
  }
}

fn fail_batch<S: Key + Copy + Owned, K: Key + Copy + Owned, V: Copy + Owned, E: Copy + Owned>(
  batch: Batch<S, K>,
  failure: Failure<E>,
) {
  Hub<S, K, V, E>.deliver(batch, batch.keys.map(_ => :failed(failure)))
}

fn wait_for_batch<S: Key + Copy + Owned, K: Key + Copy + Owned, V: Copy + Owned, E: Copy + Owned>() -> tasks.Next<Batch<S, K>> {
  while not tasks.is_canceled() {
    match take Hub<S, K, V, E>.poll() {
      :send(batch) => return :ok(batch)
      // A task that fails wakes the sender just before its siblings are canceled. Letting them run
      // first saves a request for keys that they're about to give up on.
      :wait(changed, time) => if changed.wait(time) is :woke { _ = tasks.sleep(0s) }
    }
  }

  :done
}
