// Runs random steps on the scheduler, and judges each by plain lists that follow the rules in
// NOTES.md. The model knows nothing of stages or ranks.

import random
import ../answer { Answer }
import ../plan { Plan, Source }
import ../scheduler { Batch, Scheduler }

type Name = a | b | c | d
data Down {}

// An answer says which request it came from, so a stale one can't pass for a fresh one.
data Value { name: Name, key: Int, request: Int }

// A key that the tasks in `sharers` are waiting for. `request` is none until it's sent, and
// `is_given_up` says that a task has left it since then.
data Wanted {
  name: Name,
  key: Int,
  ticket: Int,
  since: MonotonicTime,
  sharers: Set<Int>,
  request: Int? = none,
  is_given_up: Bool = false,
}

data Waiter { ticket: Int, asked: List<(Name, Int)>, answers: List<Answer<Value, Down>?> }

type Model {
  sources: List<Source<Name>>,
  now: MonotonicTime = MonotonicTime.distant_past(),
  wanted: List<Wanted> = [],
  waiters: List<Waiter> = [],
  is_a_task_running: Bool = false,
}

fn Waiter.is_complete(self) -> Bool { not @answers.has(none) }

fn Model.leads(self, from: Name, to: Name) -> Bool {
  var reached = Set.of(@sources[Int(from)].leads_to)
  for _ in Name.all {
    for name in reached.keys() { reached.extend(@sources[Int(name)].leads_to) }
  }

  reached.has(to)
}

fn Model.queue(self, name: Name) -> List<Wanted> {
  @wanted.filter(each => each.name == name and each.request is none)
}

fn Model.due(self, wanted: Wanted) -> MonotonicTime {
  wanted.since + @sources[Int(wanted.name)].max_delay
}

fn Model.must_send(self, name: Name) -> Bool {
  queue = @queue(name)
  queue.size >= @sources[Int(name)].max_batch or queue.any(each => @due(each) <= @now)
}

fn Model.is_quiet(self) -> Bool {
  not @is_a_task_running and not @waiters.any(waiter => waiter.is_complete())
}

// Whether a task may go on to ask this source. On a cycle, it only counts if it came first.
fn Model.is_upstream(self, waiter: Waiter, name: Name) -> Bool {
  came_first = @queue(name).all(each => waiter.ticket < each.ticket)
  waiter.asked.any(((asked, _)) => @leads(asked, name) and (came_first or not @leads(name, asked)))
}

// The sources at which a task still has unsent keys.
fn Model.needs(self, waiter: Waiter) -> List<Name> {
  Name.all.filter(name => @queue(name).any(each => each.sharers.has(waiter.ticket)))
}

fn Model.ask(edit self, ticket: Int, asked: [(Name, Int)]) {
  expect not @waiters.any(waiter => waiter.ticket == ticket)
  @waiters.push(Waiter { ticket, asked, answers: List.filled(asked.size, none) })
  for (name, key) in asked {
    match @wanted.find_where(
      each => each.name == name and each.key == key and not each.is_given_up
    ) {
      some(at) => @wanted[at].sharers.add(ticket)
      none => @wanted.push(Wanted { name, key, ticket, since: @now, sharers: Set.of([ticket]) })
    }
  }
}

fn Model.send(edit self, name: Name, keys: [Int], request: Int) {
  oldest = @queue(name).first_items(@sources[Int(name)].max_batch).map(each => each.key)
  expect keys.size > 0 and keys == oldest

  // It only goes early if no task could add to it without something else being sent first, apart
  // from keys that are further upstream.
  if not @must_send(name) {
    expect @is_quiet()
    for waiter in @waiters.filter(waiter => @is_upstream(waiter, name)) {
      expect @needs(waiter).any(needed => @leads(name, needed) or not @leads(needed, name))
    }
  }

  for edit each in @wanted {
    if each.name == name and keys.has(each.key) and each.request is none { each.request = request }
  }
}

// The scheduler has nothing to send, so each queue needs a reason to wait.
fn Model.expect_all_held(self) {
  for name in Name.all.filter(name => not @queue(name).is_empty()) {
    expect not @must_send(name)
    if @is_quiet() {
      expect @waiters.any(waiter => @is_upstream(waiter, name) and not @needs(waiter).has(name))
      expect @waiters.any(waiter => @needs(waiter).is_empty())  // Some reply will resume a task.
    }
  }
}

// Returns the tickets that this completes.
fn Model.deliver(edit self, request: Int) -> Set<Int> {
  var completed = Set<Int>()
  for each in @wanted.filter(each => each.request == request) {
    for edit waiter in @waiters {
      if not each.sharers.has(waiter.ticket) { continue }
      for slot, asked in waiter.asked {
        if asked != (each.name, each.key) or waiter.answers[slot] is not none { continue }
        waiter.answers[slot] = :found(Value { name: each.name, key: each.key, request })
        if waiter.is_complete() { completed.add(waiter.ticket) }
      }
    }
  }

  @wanted.retain(each => each.request != request)
  completed
}

fn Model.collect(edit self, at: Size) -> List<Answer<Value, Down>> {
  leaver = @waiters.remove(at)
  for edit each in @wanted {
    if each.sharers.has(leaver.ticket) and each.request is not none { each.is_given_up = true }
    each.sharers.swap_remove(leaver.ticket)
  }

  @wanted.retain(each => not each.sharers.is_empty())
  leaver.answers.map(answer => answer else :failed(:canceled))
}

// The scheduler and the model, side by side.
type Pair {
  scheduler: Scheduler<Name, Int, Value, Down>,
  model: Model,
  sent: List<Batch<Name, Int>> = [],
  unanswered: List<Int> = [],
}

fn Pair.send_all(edit self) {
  task_count = @model.waiters.size + if @model.is_a_task_running { 1 } else { 0 }
  while @scheduler.next_batch(@model.now, task_count) is some(batch) {
    @model.send(batch.name, batch.keys, request: @sent.size)
    @unanswered.push(@sent.size)
    @sent.push(batch)
  }

  @model.expect_all_held()
}

fn Pair.reply(edit self, request: Int) {
  batch = @sent[request]
  completed = @scheduler.deliver(batch, batch.keys.map(key => :found(Value {
    name: batch.name,
    key,
    request,
  })))

  expect completed.sorted() == @model.deliver(request).keys().sorted()
}

fn Pair.collect(edit self, at: Size) {
  ticket = @model.waiters[at].ticket
  expect @scheduler.collect(ticket) == @model.collect(at)
  expect @scheduler.collect(ticket) is none
}

fn Pair.take_step(edit self, edit rng: random.Rng, most_asked: Int, key_count: Int) {
  match rng.below(12) {
    0..=2 => {
      asked = List.filled_by(
        rng.below(most_asked + 1),
        _ => (Name.all[rng.below(4)], rng.below(key_count)),
      )
      @model.ask(@scheduler.ask(asked, @model.now), asked)
    }
    3..=5 => @send_all()
    6 | 7 => if @unanswered.size > 0 { @reply(@unanswered.remove(rng.below(@unanswered.size))) }
    8 | 9 => while @model.waiters.find_where(each => each.is_complete()) is some(at) {
      @collect(at)
    }
    10 => if @model.waiters.size > 0 { @collect(rng.below(@model.waiters.size)) }
    else => {
      @model.now += 1ms * rng.below(10)
      @model.is_a_task_running = rng.below(4) == 0
    }
  }
}

fn random_sources(edit rng: random.Rng) -> List<Source<Name>> {
  link_odds = 2 + rng.below(5)
  Name.all.map(name => Source {
    name,
    max_delay: [0ms, 5ms, 20ms, forever, forever][rng.below(5)],
    max_batch: [1, 2, 3, 100, 100][rng.below(5)],
    leads_to: Name.all.filter(_ => rng.below(link_odds) == 0),
  })
}

fn follow_model(edit rng: random.Rng, steps: Int, most_asked: Int, key_count: Int) {
  sources = random_sources(edit rng)
  var pair = Pair { scheduler: Scheduler.new(Plan.new(sources)), model: Model { sources } }
  for _ in 0..steps {
    pair.take_step(edit rng, most_asked, key_count)
    model = pair.model
    unsent = model.wanted.filter(each => each.request is none)
    expect pair.scheduler.next_due() == unsent.map(each => model.due(each)).min()
    for waiter in model.waiters {
      expect pair.scheduler.is_complete(waiter.ticket) == waiter.is_complete()
    }
  }
}

test "the scheduler follows the rules, whatever the sources and the order of events" (seed: u64) {
  var rng = random.new(seed)
  for _ in 0..5 {
    follow_model(edit rng, steps: 80, most_asked: 3, key_count: 5)
  }
}

test "it also follows them when many slots share a key, or a request has many keys" (seed: u64) {
  var rng = random.new(seed)
  for key_count in [2, 50] {
    follow_model(edit rng, steps: 25, most_asked: 120, key_count)
  }
}
