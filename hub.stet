// Shares a run's scheduler among its tasks, and sends the batches that the scheduler releases.
//
// A request begins when a worker takes it from `poll`, and always ends in `end_request`. The worker
// calls that itself, once `fetch` has returned or been stopped. If the worker is stopped too, the
// next `poll` does it.

import tasks
import ./answer { Reply, SharedAnswer }
import ./backlog { Ticket }
import ./census { Census, Event }
import ./line { Batch }
import ./plan { Plan }
import ./scheduler { Scheduler }

pub port Hub<S: Key + Copy + Owned, K: Key + Copy + Owned, V: Owned, E: Owned> {
  ask(wanted: [(S, K)], resumed: tasks.Notify) -> Ticket
  is_complete(ticket: Ticket) -> Bool
  has_due_key() -> Bool
  collect(ticket: Ticket) -> List<SharedAnswer<V, E>>?
  forget(source: S, key: K) -> Bool
  forget_all(source: S) -> Bool
  supply(source: S, key: K, value: Frozen<V>) -> Bool
  record(event: Event)
  poll() -> Poll
  contents(request: RequestId) -> (S, List<K>)?
  end_request(request: RequestId, ending: Ending<V, E>)
  close()
}

pub type RequestId = Int

// What the sender should do next. It waits until `changed` is woken, or the time is up.
pub type Poll = send(RequestId) | wait(tasks.Notify, Duration)

// What became of a request. A reply has an answer for each of its keys.
pub type Ending<V: Owned, E: Owned> = replied(List<SharedAnswer<V, E>>) | canceled | crashed

// A batch that a worker has to answer. A worker that runs out of memory is stopped wherever it is,
// so the hub keeps the batch, and `watch` wakes the sender if that happens. A cleanup would keep
// `fetch` from starting a run of its own, since Stet couldn't tell the two runs' cleanups apart.
type Request<S, K> { batch: Batch<S, K>, worker: tasks.UnitId, watch: tasks.EndWake }

// Running out of memory in one of these methods would end the process. So V and E aren't `Copy`
// here, and values and errors are only copied outside, where that stops just a request or the run.
pub shared type RunState<S: Key + Copy + Owned, K: Key + Copy + Owned, V: Owned, E: Owned> {
  scheduler: Scheduler<S, K, Frozen<V>, Frozen<E>>,
  census: Census = Census.new(),
  resumed: Map<Ticket, tasks.Notify> = Map(),       // how to wake each waiting task
  changed: tasks.Notify,                            // woken whenever a batch may have become ready
  requests: Map<RequestId, Request<S, K>> = Map(),  // those that are taken, and haven't ended
  next_request: RequestId = 0,
  watches_seen: Int = 0,    // `tasks.end_wake_count()` at the last search for stopped workers
  is_closed: Bool = false,  // whether the sender has stopped
}

pub fn RunState.new(plan: Plan<S>) -> RunState<S, K, V, E> {
  RunState { scheduler: Scheduler.new(plan), changed: tasks.Notify.new() }
}

pub RunState<S, K, V, E> is Hub<S, K, V, E> {
  fn ask(edit self, wanted: [(S, K)], resumed: tasks.Notify) -> Ticket {
    claim wake(@changed) called
    claim @resumed.get(result) == resumed
    claim every other: Ticket {
      other == result or @resumed.get(other) == (old @resumed).get(other)
    }

    // The keys' delays run from now.
    claim before Scheduler.ask(_, _, time) { last Clock.monotonic returned now and time == now }

    ticket = @scheduler.ask(wanted, Clock.monotonic())
    @resumed[ticket] = resumed
    wake(@changed)
    ticket
  }

  fn is_complete(self, ticket: Ticket) -> Bool { @is_closed or @scheduler.is_complete(ticket) }

  fn has_due_key(self) -> Bool { @scheduler.has_due_key(Clock.monotonic()) }

  // A task holds the sources downstream until it collects its answers. After that it's running,
  // which holds every source but one that's lapped. Such a source may now go, so this wakes the
  // sender.
  fn collect(edit self, ticket: Ticket) -> List<SharedAnswer<V, E>>? {
    claim wake(@changed) called
    claim not @resumed.has(ticket)
    claim every other: Ticket {
      other == ticket or @resumed.get(other) == (old @resumed).get(other)
    }

    @resumed.swap_remove(ticket)
    wake(@changed)
    @scheduler.collect(ticket)
  }

  fn forget(edit self, source: S, key: K) -> Bool { @scheduler.forget(source, key) }

  fn forget_all(edit self, source: S) -> Bool { @scheduler.forget_all(source) }

  // The task that supplies is running, so this can't make a batch ready.
  fn supply(edit self, source: S, key: K, value: Frozen<V>) -> Bool {
    // Each task whose last answer this was is woken.
    claim every ticket: Ticket {
      if @scheduler.has_all_answers(ticket) and not (old @scheduler).has_all_answers(ticket) {
        @resumed.get(ticket) is some(resumed) and wake(resumed) called
      }
    }

    completed = @scheduler.supply(source, key, value, Clock.monotonic()) else return false
    @resume(completed)
    true
  }

  fn record(edit self, event: Event) {
    // However many tasks are left, the one that's gone may have been the last one running.
    claim if @census.task_count < old @census.task_count { wake(@changed) called }

    before = @census.task_count
    @census.record(event)
    if @census.task_count < before { wake(@changed) }
  }

  fn poll(edit self) -> Poll {
    // The scheduler decides by the real time and the real count.
    claim before Scheduler.next_batch(_, time, task_count) {
      last Clock.monotonic returned now and time == now and task_count == old @census.task_count
    }

    // The sender never waits past the time when a key is due.
    claim if result is :wait(changed, time) {
      changed == @changed and last Clock.monotonic returned now and @scheduler.can_wait(now, time)
    }

    @end_requests_of_stopped_workers()
    now = Clock.monotonic()
    if @scheduler.next_batch(now, @census.task_count) is some(batch) {
      request = @next_request
      @next_request += 1
      @requests[request] = Request {
        batch,
        worker: tasks.current_unit(),
        watch: @changed.wake_one_at_end(),
      }

      return :send(request)
    }

    :wait(@changed, if @scheduler.next_due() is some(due) { due - now } else { forever })
  }

  fn contents(self, request: RequestId) -> (S, List<K>)? {
    @requests.get(request).map(taken => (taken.batch.name, taken.batch.keys))
  }

  // Answers each of a request's keys, and frees its room. A worker can be stopped just after it has
  // called this, so a cancel or a crash is ignored if the request has already ended.
  fn end_request(edit self, request: RequestId, ending: Ending<V, E>) {
    claim if (old @requests).has(request) { Scheduler.deliver called }
    claim if ending is :replied(_) { (old @requests).has(request) }
    claim not @requests.has(request)

    // It makes room just once.
    claim match (old @requests).get(request) {
      some(ended) => @scheduler.has_one_request_fewer(old @scheduler, ended.batch.name)
      none => identical(@scheduler, old @scheduler)
    }

    // Each task whose last answer this was is woken.
    claim every ticket: Ticket {
      if @scheduler.has_all_answers(ticket) and not (old @scheduler).has_all_answers(ticket) {
        @resumed.get(ticket) is some(resumed) and wake(resumed) called
      }
    }

    // So is the sender, if this gave the source room. The answers alone can't make a batch ready,
    // since a task holds the sources downstream until it collects them.
    claim after Scheduler.end_request(_, _) returned true { wake(@changed) called }

    Request { batch, watch, .. } = @requests.swap_remove(request) else {
      if ending is :replied(_) { panic("a request is answered once") }
      return
    }

    watch.cancel()
    completed = match ending {
      :replied(answers) => {
        @scheduler.remember(batch, answers, Clock.monotonic())
        @scheduler.deliver(batch, answers)
      }
      :canceled => @scheduler.deliver(batch, batch.keys.map(_ => :failed(:canceled)))
      :crashed => @scheduler.deliver(batch, batch.keys.map(_ => :failed(:crashed)))
    }

    @resume(completed)
    if @scheduler.end_request(batch) { wake(@changed) }
  }

  // No more answers will come. Most waits were canceled along with the sender, but one in a cleanup
  // wasn't.
  fn close(edit self) {
    @is_closed = true
    for _, resumed in @resumed { wake(resumed) }
  }
}

// A worker that was stopped can't end its own request, so this does. That can't free the room of a
// `fetch` that's still going, since `fetch` is isolated, and a stop there doesn't reach the worker.
fn RunState.end_requests_of_stopped_workers(edit self) {
  // This count changes whenever a watch fires, in any run. While it stays the same, no worker has
  // been stopped, so a poll needn't look through all the requests.
  count = tasks.end_wake_count()
  if count == @watches_seen { return }
  @watches_seen = count

  var orphans = List<RequestId>()
  for id, request in @requests {
    if request.worker.has_ended() { orphans.push(id) }
  }

  for id in orphans { @end_request(id, :crashed) }
}

fn RunState.resume(self, tickets: [Ticket]) {
  claim every ticket in tickets {
    @resumed.get(ticket) is some(resumed) and wake(resumed) called
  }

  for ticket in tickets {
    wake(@resumed.get(ticket) else panic("each wait has a task"))
  }
}

// Claims can name this function, but not `wake_all`.
fn wake(signal: tasks.Notify) { signal.wake_all() }

// Sends each batch as soon as it's ready, until it's canceled. The scheduler does the pacing. A
// limit on the workers could hold a key past its delay, so there is none.
pub fn send_batches<S: Key + Copy + Owned, K: Key + Copy + Owned, V: Copy + Owned, E: Copy + Owned>(
  fetch: concurrent fn(S, [K]) -> Reply<K, V, E>,
) {
  tasks.workers(
    max_tasks: tasks.unlimited,
    () => wait_for_request<S, K, V, E>(),
    request => tasks.isolated(() => send(request, fetch)) catch stop {
      was_canceled = stop.reason is :canceled
      Hub<S, K, V, E>.end_request(request, if was_canceled { :canceled } else { :crashed })
    },
  )

  Hub<S, K, V, E>.close()
}

fn send<S: Key + Copy + Owned, K: Key + Copy + Owned, V: Copy + Owned, E: Copy + Owned>(
  request: RequestId,
  fetch: concurrent fn(S, [K]) -> Reply<K, V, E>,
) {
  (name, keys) = Hub<S, K, V, E>.contents(request) else panic("a request is sent once")
  reply = fetch(name, keys)

  // A fetch that was cut short may have left out keys that the source does have.
  if tasks.is_canceled() {
    Hub<S, K, V, E>.end_request(request, :canceled)
  } else {
    Hub<S, K, V, E>.end_request(request, :replied(reply.answers_for(keys)))
  }
}

fn wait_for_request<S: Key + Copy + Owned, K: Key + Copy + Owned, V: Copy + Owned, E: Copy + Owned>() -> tasks.Next<RequestId> {
  while not tasks.is_canceled() {
    match take Hub<S, K, V, E>.poll() {
      :send(id) => return :ok(id)
      // A task that fails wakes the sender just before its siblings are canceled. Letting them run
      // first saves a request for keys that they're about to give up on.
      :wait(changed, time) => if changed.wait(time) is :woke { _ = tasks.sleep(0s) }
    }
  }

  :done
}
