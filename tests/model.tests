// Runs random steps on the scheduler, and judges each by plain lists that follow the rules in
// NOTES.md. The model works out each round for itself, from the links and the waiting tasks.

import random
import ../answer { Answer }
import ../line { Batch }
import ../plan { Plan, Source }
import ../scheduler { Scheduler }

type Name = a | b | c | d
data Down {}

// An answer says which request it came from, so a stale one can't pass for a fresh one.
data Value { name: Name, key: Int, request: Int }

// An answer that's remembered, and the time that its age runs from.
data Kept { name: Name, key: Int, answer: Answer<Value, Down>, since: MonotonicTime }

// A key that the tasks in `sharers` are waiting for. `request` is none until it's sent, and
// `is_closed` says that a task has left it or forgotten it since then. `laps` counts the times that
// its cycle has gone round while it was held, since every task was last waiting.
data Wanted {
  name: Name,
  key: Int,
  ticket: Int,
  since: MonotonicTime,
  sharers: Set<Int>,
  is_released: Bool = false,
  request: Int? = none,
  sent: MonotonicTime? = none,
  is_closed: Bool = false,
  laps: Int = 0,
}

data Waiter { ticket: Int, asked: List<(Name, Int)>, answers: List<Answer<Value, Down>?> }

type Model {
  sources: List<Source<Name>>,
  now: MonotonicTime = MonotonicTime.distant_past(),
  wanted: List<Wanted> = [],
  waiters: List<Waiter> = [],
  kept: List<Kept> = [],         // the least recently used is first
  in_progress: List<Name> = [],  // the source of each request, from its release until it ends
  is_a_task_running: Bool = false,
}

fn Waiter.is_complete(self) -> Bool { not @answers.has(none) }

fn Model.leads(self, from: Name, to: Name) -> Bool {
  var reached = Set.of(@sources[Int(from)].leads_to)
  for _ in Name.all {
    for name in reached.keys() { reached.extend(@sources[Int(name)].leads_to) }
  }

  reached.has(to)
}

fn Model.queue(self, name: Name) -> List<Wanted> {
  @wanted.filter(each => each.name == name and not each.is_released)
}

fn Model.due(self, wanted: Wanted) -> MonotonicTime {
  wanted.since + @sources[Int(wanted.name)].max_delay
}

fn Model.has_room(self, name: Name) -> Bool {
  @in_progress.count(each => each == name) < @sources[Int(name)].max_in_progress
}

fn Model.is_full(self, name: Name) -> Bool { @queue(name).size >= @sources[Int(name)].max_batch }

fn Model.must_send(self, name: Name) -> Bool {
  (@is_full(name) and @has_room(name)) or @queue(name).any(each => @due(each) <= @now)
}

fn Model.is_quiet(self) -> Bool {
  not @is_a_task_running and not @waiters.any(waiter => waiter.is_complete())
}

// Whether a task may go on to ask this source. On a cycle, it only counts if it came first.
fn Model.is_upstream(self, waiter: Waiter, name: Name) -> Bool {
  came_first = @queue(name).all(each => waiter.ticket < each.ticket)
  waiter.asked.any(((asked, _)) => @leads(asked, name) and (came_first or not @leads(name, asked)))
}

// The sources that are holding one of a task's keys.
fn Model.needs(self, waiter: Waiter) -> List<Name> {
  Name.all.filter(name => @queue(name).any(each => each.sharers.has(waiter.ticket)))
}

// The tasks that a source waits for, unless it's in a ring with them.
fn Model.holders(self, name: Name) -> List<Waiter> {
  if @queue(name).is_empty() or @is_full(name) { return [] }
  @waiters.filter(waiter => @is_upstream(waiter, name) and not @needs(waiter).has(name))
}

// The sources that a task needs, those that their holders need, and so on.
fn Model.obstacles(self, waiter: Waiter) -> Set<Name> {
  var found = Set.of(@needs(waiter))
  for _ in Name.all {
    for name in found.keys() {
      found.extend(@holders(name).flat_map(holder => @needs(holder)))
    }
  }

  found
}

fn Model.is_above(self, upper: Name, lower: Name) -> Bool {
  @leads(upper, lower) and not @leads(lower, upper)
}

// Whether each task that it waits for leads back to it, and no source on the way is upstream.
fn Model.only_waits_for_ring(self, name: Name) -> Bool {
  @holders(name).all(holder => {
    obstacles = @obstacles(holder)
    obstacles.has(name) and not obstacles.any(other => {
      @is_above(other, name) and @holders(other).any(each => @obstacles(each).has(name))
    })
  })
}

fn Model.only_lacks_room(self, name: Name) -> Bool {
  not @has_room(name) and @holders(name).is_empty()
}

// Whether a later task on its cycle has had a turn, or only needs room to, and the rest of its
// holders are stuck behind sources downstream, which that task holds.
fn Model.is_starved_while_quiet(self, name: Name) -> Bool {
  is_busy = @waiters.any(waiter => {
    @needs(waiter).all(other => @only_lacks_room(other))
      and waiter.asked.any(
        ((other, _)) => other != name and @leads(other, name) and @leads(name, other)
      )
  })

  is_busy and @holders(name).all(holder => {
    @obstacles(holder)
      .any(other => other == name or (@is_above(name, other) and not @only_lacks_room(other)))
  })
}

// Whether its cycle has gone round three times, and no task upstream is only waiting for replies or
// for room.
fn Model.is_starved_while_running(self, name: Name) -> Bool {
  @queue(name).any(each => each.laps >= 3) and not @waiters.any(waiter => {
    @is_upstream(waiter, name) and @needs(waiter).all(other => not @has_room(other))
  })
}

fn Model.next_to_release(self) -> List<Name> {
  if Name.all.first_where(name => @must_send(name)) is some(name) { return [name] }
  with_room = Name.all
    .filter(name => not @queue(name).is_empty() and @has_room(name))
    .sorted_by(name => @queue(name)[0].ticket)

  if not @is_quiet() {
    return with_room.filter(name => @is_starved_while_running(name))
  }

  if with_room.first_where(name => @only_waits_for_ring(name)) is some(name) { return [name] }
  if with_room.first_where(name => @is_starved_while_quiet(name)) is some(name) {
    [name]
  } else {
    []
  }
}

fn Model.release(edit self, name: Name) {
  @in_progress.push(name)
  oldest =
    @queue(name).first_items(@sources[Int(name)].max_batch).map(each => (each.key, each.laps))
  cycle = Name.all.filter(other => @leads(name, other) and @leads(other, name))
  goes_round = oldest.any(((_, laps)) => laps == 0)
  for edit each in @wanted {
    if each.name == name and oldest.any(((key, _)) => key == each.key) { each.is_released = true }
    if goes_round and cycle.has(each.name) { each.laps += 1 }
  }
}

fn Model.release_round(edit self) {
  loop {
    names = @next_to_release()
    if names.is_empty() { break }
    for name in names { @release(name) }
  }

  if @is_quiet() {
    for edit each in @wanted { each.laps = 0 }
  }
}

// A source that remembers also leaves some keys out, and fails others.
fn Model.answer(self, name: Name, key: Int, request: Int) -> Answer<Value, Down> {
  remembers = @sources[Int(name)].max_remembered > 0
  match (key + request) % 6 {
    0 if remembers => :failed(:missing)
    1 if remembers => :failed(:reported(Down {}))
    else => :found(Value { name, key, request })
  }
}

fn Model.expire(edit self) {
  @kept.retain(each => @now - each.since < @sources[Int(each.name)].max_age)
}

fn Model.store(edit self, kept: Kept) {
  @kept.retain(each => (each.name, each.key) != (kept.name, kept.key))
  @kept.push(kept)
  @expire()
  if @kept.count(each => each.name == kept.name) > @sources[Int(kept.name)].max_remembered {
    _ = @kept.remove(@kept.find_where(each => each.name == kept.name) else panic("it has some"))
  }
}

fn Model.recall(edit self, name: Name, key: Int) -> Answer<Value, Down>? {
  @expire()
  kept = @kept.remove(try @kept.find_where(each => each.name == name and each.key == key))
  @kept.push(kept)
  kept.answer
}

fn Model.ask(edit self, ticket: Int, asked: [(Name, Int)]) {
  expect not @waiters.any(waiter => waiter.ticket == ticket)
  var answers = List<Answer<Value, Down>?>()
  for (name, key) in asked { answers.push(@recall(name, key)) }
  @waiters.push(Waiter { ticket, asked, answers })
  for slot, (name, key) in asked {
    if answers[slot] is not none { continue }
    match @wanted.find_where(each => each.name == name and each.key == key and not each.is_closed) {
      some(at) => @wanted[at].sharers.add(ticket)
      none => @wanted.push(Wanted { name, key, ticket, since: @now, sharers: Set.of([ticket]) })
    }
  }
}

fn Model.send(edit self, name: Name, keys: [Int], request: Int) {
  ready = @wanted.filter(each => each.name == name and each.is_released and each.request is none)
  oldest = ready.first_items(@sources[Int(name)].max_batch).map(each => each.key)
  expect keys.size > 0 and keys == oldest
  for edit each in @wanted {
    if each.name == name and keys.has(each.key) and each.request is none {
      each.request = request
      each.sent = @now
    }
  }
}

// The scheduler has nothing to send, so each queue needs a reason to wait.
fn Model.expect_all_held(self) {
  expect @wanted.all(each => each.is_released == (each.request is not none))
  for name in Name.all.filter(name => not @queue(name).is_empty()) {
    expect not @must_send(name)
    if @is_quiet() and @has_room(name) {
      expect not @holders(name).is_empty()

      // Some reply will resume a task, or make room for its keys.
      expect @waiters.any(waiter => @needs(waiter).is_empty())
        or Name.all.any(other => not @queue(other).is_empty() and not @has_room(other))
    }
  }
}

// Returns whether the source had no room until now.
fn Model.end_request(edit self, name: Name) -> Bool {
  had_room = @has_room(name)
  _ = @in_progress.remove(@in_progress.find(name) else panic("it has one"))
  not had_room
}

// Returns the tickets that this completes.
fn Model.deliver(edit self, request: Int) -> Set<Int> {
  var completed = Set<Int>()
  for each in @wanted.filter(each => each.request == request) {
    answer = @answer(each.name, each.key, request)
    if not each.is_closed and answer is not :failed(:reported(_)) {
      @store(Kept {
        name: each.name,
        key: each.key,
        answer,
        since: each.sent else panic("it was sent"),
      })
    }

    completed.add_all(@settle(each, answer))
  }

  @wanted.retain(each => each.request != request)
  completed
}

fn Model.settle(edit self, wanted: Wanted, answer: Answer<Value, Down>) -> Set<Int> {
  var completed = Set<Int>()
  for edit waiter in @waiters {
    if not wanted.sharers.has(waiter.ticket) { continue }
    for slot, asked in waiter.asked {
      if asked != (wanted.name, wanted.key) or waiter.answers[slot] is not none { continue }
      waiter.answers[slot] = answer
      if waiter.is_complete() { completed.add(waiter.ticket) }
    }
  }

  completed
}

fn Model.collect(edit self, at: Size) -> List<Answer<Value, Down>> {
  leaver = @waiters.remove(at)
  for edit each in @wanted {
    if each.sharers.has(leaver.ticket) and each.request is not none { each.is_closed = true }
    each.sharers.swap_remove(leaver.ticket)
  }

  @wanted.retain(each => not each.sharers.is_empty())
  leaver.answers.map(answer => answer else :failed(:canceled))
}

// Forgets one key, or all of them if it's none.
fn Model.forget(edit self, name: Name, key: Int?) {
  @kept.retain(each => each.name != name or each.key != (key else each.key))
  for edit each in @wanted {
    if each.name == name and each.key == (key else each.key) and each.request is not none {
      each.is_closed = true
    }
  }
}

// Returns the tickets that this completes.
fn Model.supply(edit self, name: Name, key: Int, value: Value) -> Set<Int> {
  @forget(name, key)
  @store(Kept { name, key, answer: :found(value), since: @now })
  at = @wanted.find_where(each => each.name == name and each.key == key and each.request is none)
  @settle(@wanted.remove(at else return Set()), :found(value))
}

// The scheduler and the model, side by side.
type Pair {
  scheduler: Scheduler<Name, Int, Value, Down>,
  model: Model,
  sent: List<Batch<Name, Int>> = [],
  unanswered: List<Int> = [],
}

fn Pair.new(sources: [Source<Name>]) -> Pair {
  Pair { scheduler: Scheduler.new(Plan.new(sources)), model: Model { sources } }
}

fn Pair.send_all(edit self) {
  task_count = @model.waiters.size + if @model.is_a_task_running { 1 } else { 0 }
  @model.release_round()
  while @scheduler.next_batch(@model.now, task_count) is some(batch) {
    @model.send(batch.name, batch.keys, request: @sent.size)
    @unanswered.push(@sent.size)
    @sent.push(batch)
  }

  @model.expect_all_held()
}

fn Pair.reply(edit self, request: Int) {
  batch = @sent[request]
  answers = batch.keys.map(key => @model.answer(batch.name, key, request))
  @scheduler.remember(batch, answers, @model.now)
  completed = @scheduler.deliver(batch, answers)
  expect completed.sorted() == @model.deliver(request).keys().sorted()
  expect @scheduler.end_request(batch) == @model.end_request(batch.name)
}

fn Pair.collect(edit self, at: Size) {
  ticket = @model.waiters[at].ticket
  expect @scheduler.collect(ticket) == @model.collect(at)
  expect @scheduler.collect(ticket) is none
}

fn Pair.ask(edit self, edit rng: random.Rng, most_asked: Int, key_count: Int) {
  @ask_for(
    List.filled_by(rng.below(most_asked + 1), _ => (Name.all[rng.below(4)], rng.below(key_count)))
  )
}

fn Pair.ask_for(edit self, asked: [(Name, Int)]) {
  @model.ask(@scheduler.ask(asked, @model.now), asked)
}

fn Pair.reply_to_any(edit self, edit rng: random.Rng) {
  if @unanswered.size > 0 { @reply(@unanswered.remove(rng.below(@unanswered.size))) }
}

fn Pair.collect_complete(edit self) {
  while @model.waiters.find_where(each => each.is_complete()) is some(at) { @collect(at) }
}

// Sends what's ready, ends up to `most_replies` requests, and resumes the tasks that they answer.
fn Pair.play_round(edit self, edit rng: random.Rng, most_replies: Int) {
  @send_all()
  for _ in 0..rng.below(most_replies + 1) { @reply_to_any(edit rng) }
  @collect_complete()
}

// In each of four rounds, a few more tasks ask for a few keys.
fn Pair.play_crowd(edit self, edit rng: random.Rng, most_tasks: Int, most_replies: Int) {
  for _ in 0..4 {
    for _ in 0..1 + rng.below(most_tasks) { @ask(edit rng, most_asked: 3, key_count: 20) }
    @play_round(edit rng, most_replies)
  }
}

// A task asks for this key from the cycle of `link_cycle`, and most often from c as well.
fn Pair.ask_cycle(edit self, edit rng: random.Rng, key: Int) {
  names = [[Name.a, Name.b][rng.below(2)], [Name.a, Name.c, Name.c, Name.d][rng.below(4)]]
  @ask_for([(names[0], key), (names[1], key)])
}

// Ends every request, in any order. That has to answer every task.
fn Pair.finish(edit self, edit rng: random.Rng) {
  @send_all()
  while not @unanswered.is_empty() {
    @reply_to_any(edit rng)
    @collect_complete()
    @send_all()
  }

  expect @model.waiters.is_empty()
}

fn Pair.take_step(edit self, edit rng: random.Rng, most_asked: Int, key_count: Int) {
  match rng.below(12) {
    0..=2 => @ask(edit rng, most_asked, key_count)
    3..=5 => @send_all()
    6 | 7 => @reply_to_any(edit rng)
    8 | 9 => @collect_complete()
    10 => if @model.waiters.size > 0 { @collect(rng.below(@model.waiters.size)) }
    else => {
      @model.now += 1ms * rng.below(10)
      @model.is_a_task_running = rng.below(4) == 0
    }
  }
}

fn Pair.report_write(edit self, edit rng: random.Rng, key_count: Int) {
  (name, key) = (Name.all[rng.below(4)], rng.below(key_count))
  match rng.below(6) {
    0..=2 => {
      value = Value { name, key, request: -1 - rng.below(1 << 32) }  // No request has this number.
      completed = @scheduler.supply(name, key, value, @model.now)
      expect completed?.sorted() == @model.supply(name, key, value).keys().sorted()
    }
    3 => {
      expect @scheduler.forget_all(name)
      @model.forget(name, none)
    }
    else => {
      expect @scheduler.forget(name, key)
      @model.forget(name, key)
    }
  }
}

fn random_sources(edit rng: random.Rng) -> List<Source<Name>> {
  link_odds = 2 + rng.below(5)
  Name.all.map(name => Source {
    name,
    max_delay: [0ms, 5ms, 20ms, forever, forever][rng.below(5)],
    max_batch: [1, 2, 3, 100, 100][rng.below(5)],
    leads_to: Name.all.filter(_ => rng.below(link_odds) == 0),
  })
}

fn with_random_memory(edit rng: random.Rng, source: Source<Name>) -> Source<Name> {
  Source {
    ..source,
    max_remembered: [0, 1, 2, 3, Int.max_value()][rng.below(5)],
    max_age: [0ms, 5ms, 20ms, forever, forever][rng.below(5)],
  }
}

fn with_random_pacing(edit rng: random.Rng, source: Source<Name>) -> Source<Name> {
  Source { ..source, max_in_progress: [1, 1, 2, 3, Int.max_value()][rng.below(5)] }
}

// Puts a and b on a cycle that leads to c, and adds one more link at random.
fn link_cycle(edit rng: random.Rng, edit sources: [Source<Name>]) {
  sources[0].leads_to = [:b]
  sources[1].leads_to = [:a, :c]
  sources[rng.below(4)].leads_to.push(Name.all[rng.below(4)])
}

fn follow_model(
  edit rng: random.Rng,
  steps: Int,
  most_asked: Int,
  key_count: Int,
  remembers: Bool = false,
  is_paced: Bool = false,
) {
  var sources = random_sources(edit rng)
  if remembers {
    sources = sources.map(source => with_random_memory(edit rng, source))
  }

  if is_paced {
    sources = sources.map(source => with_random_pacing(edit rng, source))
  }

  var pair = Pair.new(sources)
  for _ in 0..steps {
    if remembers and rng.below(5) == 0 { pair.report_write(edit rng, key_count) }
    pair.take_step(edit rng, most_asked, key_count)
    model = pair.model
    unsent = model.wanted.filter(each => each.request is none)
    expect pair.scheduler.next_due() == unsent.map(each => model.due(each)).min()
    expect pair.scheduler.has_due_key(model.now) == unsent.any(each => model.due(each) <= model.now)
    for waiter in model.waiters {
      expect pair.scheduler.is_complete(waiter.ticket) == waiter.is_complete()
    }
  }
}

test "the scheduler follows the rules, whatever the sources and the order of events" (seed: u64) {
  var rng = random.new(seed)
  for _ in 0..5 {
    follow_model(edit rng, steps: 80, most_asked: 3, key_count: 5)
  }
}

test "the scheduler follows the rules when many slots share a key, or a batch is large" (
  seed: u64,
) {
  var rng = random.new(seed)
  for key_count in [2, 50] {
    follow_model(edit rng, steps: 25, most_asked: 120, key_count)
  }
}

test "the scheduler follows the rules when sources remember, and tasks write" (seed: u64) {
  var rng = random.new(seed)
  for most_asked in [3, 10] {
    follow_model(edit rng, steps: 150, most_asked, key_count: 4, remembers: true)
  }
}

test "the scheduler follows the rules when sources are paced" (seed: u64) {
  var rng = random.new(seed)
  for remembers in [false, true] {
    follow_model(edit rng, steps: 100, most_asked: 4, key_count: 6, remembers, is_paced: true)
  }
}

test "the scheduler follows the rules when tasks hold each other's paced sources" (seed: u64) {
  var rng = random.new(seed)
  for _ in 0..3 {
    sources = random_sources(edit rng).map(source => {
      with_random_pacing(edit rng, Source {
        ..source,
        max_delay: forever,
        max_batch: [2, 100][rng.below(2)],
      })
    })

    var pair = Pair.new(sources)
    pair.play_crowd(edit rng, most_tasks: 4, most_replies: 2)
    pair.finish(edit rng)
  }
}

test "the scheduler follows the rules when tasks hold each other's sources" (seed: u64) {
  var rng = random.new(seed)
  for _ in 0..5 {
    sources = random_sources(edit rng)
      .map(source => Source { ..source, max_delay: forever, max_batch: 100 })
    var pair = Pair.new(sources)
    pair.play_crowd(edit rng, most_tasks: 5, most_replies: 3)
  }
}

test "the scheduler follows the rules when a busy cycle leads to what many need" (seed: u64) {
  var rng = random.new(seed)
  for _ in 0..10 {
    var sources = Name.all.map(name => Source { name, max_delay: forever })
    sources[0].max_delay = 0s
    link_cycle(edit rng, edit sources)
    var pair = Pair.new(sources)
    for _ in 0..2 + rng.below(4) { pair.ask_cycle(edit rng, key: 0) }
    pair.ask_for([(:a, 1)])
    pair.send_all()
  }
}

test "the scheduler follows the rules when a cycle, or what its tasks need, is paced" (seed: u64) {
  var rng = random.new(seed)
  for _ in 0..5 {
    var sources = Name.all.map(name => {
      with_random_pacing(edit rng, Source {
        name,
        max_delay: forever,
        max_batch: [1, 2, 100][rng.below(3)],
      })
    })

    link_cycle(edit rng, edit sources)
    var pair = Pair.new(sources)
    for key in 0..3 + rng.below(4) {
      pair.ask_cycle(edit rng, key)
      if rng.below(2) == 0 { pair.send_all() }
    }

    pair.finish(edit rng)
  }
}

test "the scheduler follows the rules when a cycle is busy while a task is running" (seed: u64) {
  var rng = random.new(seed)
  for _ in 0..3 {
    var sources = random_sources(edit rng).map(source => {
      with_random_pacing(edit rng, Source { ..source, max_delay: forever })
    })

    sources[0] = Source {
      name: :a,
      max_delay: forever,
      max_batch: 1 + rng.below(2),
      leads_to: [:b],
    }

    sources[1].leads_to.push([Name.a, Name.c][rng.below(2)])
    sources[2].leads_to.push(:a)
    var pair = Pair.new(sources)
    for key in 0..20 {
      if rng.below(3) == 0 { pair.ask(edit rng, most_asked: 3, key_count: 20) }
      pair.ask_for([(:a, 100 + key)])
      pair.model.is_a_task_running = rng.below(10) > 0
      pair.play_round(edit rng, most_replies: 3)
      if rng.below(8) == 0 and pair.model.waiters.size > 0 { pair.collect(0) }
    }
  }
}
