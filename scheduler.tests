import ./plan { Source }

type Name = posts | comments | users | ads | unknown
data Down {}
type Blog = Scheduler<Name, Int, Text, Down>

const start = MonotonicTime.distant_past()

fn new_blog() -> Blog {
  Scheduler.new(Plan.new([
    Source { name: Name.posts, max_delay: 1s, max_batch: 3, leads_to: [:comments] },
    Source { name: Name.comments, max_delay: 1s, leads_to: [:users] },
    Source { name: Name.users, max_delay: 2s },
    Source { name: Name.ads, max_delay: 1s },
  ]))
}

// Takes the next batch, at a time when every task is waiting.
fn send(edit blog: Blog) -> Batch<Name, Int>? { blog.next_batch(start, blog.waits.size) }

fn expect_batch(edit blog: Blog, name: Name, keys: [Int]) -> Batch<Name, Int> {
  batch = send(edit blog) else panic("a batch is ready")
  expect batch.name == name and batch.keys == keys
  batch
}

fn reply(edit blog: Blog, batch: Batch<Name, Int>) -> List<Ticket> {
  blog.deliver(batch, batch.keys.map(key => :found("{batch.name} {key}")))
}

test "answers come once, and in the order asked, whatever order they arrive in" {
  var blog = new_blog()
  ticket = blog.ask([(:posts, 2), (:ads, 2), (:unknown, 1), (:posts, 1), (:posts, 2)], start)
  first = send(edit blog) else panic("two batches are ready")
  second = send(edit blog) else panic("two batches are ready")

  expect reply(edit blog, second).is_empty() and not blog.is_complete(ticket)
  expect reply(edit blog, first) == [ticket] and blog.is_complete(ticket)
  expect reply(edit blog, first).is_empty()
  expect blog.collect(ticket) == [
    :found("posts 2"),
    :found("ads 2"),
    :failed(:undeclared_source),
    :found("posts 1"),
    :found("posts 2"),
  ]

  expect blog.collect(ticket) is none
}

test "a key that's queued or sent is shared, and one that's answered is fetched again" {
  var blog = new_blog()
  first = blog.ask([(:ads, 1)], start)
  second = blog.ask([(:ads, 1)], start)
  batch = expect_batch(edit blog, :ads, [1])
  third = blog.ask([(:ads, 1)], start)
  expect send(edit blog) is none
  expect reply(edit blog, batch) == [first, second, third]

  for ticket in [first, second, third] { expect blog.collect(ticket) == [:found("ads 1")] }
  _ = blog.ask([(:ads, 1)], start)
  _ = expect_batch(edit blog, :ads, [1])
}

test "full batches go at once, and the rest keeps its own deadline" {
  var blog = new_blog()
  _ = blog.ask([(:posts, 1), (:posts, 2)], start)
  _ = blog.ask([(:posts, 3), (:posts, 4)], start + 400ms)
  expect blog.next_due() == start + 1s
  expect blog.next_batch(start + 400ms, task_count: 3)?.keys == [1, 2, 3]
  expect blog.next_due() == start + 1400ms
  expect blog.next_batch(start + 1399ms, task_count: 3) is none
  expect blog.next_batch(start + 1400ms, task_count: 3)?.keys == [4]
  expect blog.next_due() is none
}

test "a source is held until the task upstream has resumed and asked again" {
  var blog = new_blog()
  _ = blog.ask([(:users, 1)], start)
  reader = blog.ask([(:posts, 1)], start)
  posts = expect_batch(edit blog, :posts, [1])
  expect send(edit blog) is none

  _ = reply(edit blog, posts)
  expect send(edit blog) is none
  _ = blog.collect(reader)
  _ = blog.ask([(:users, 2)], start)
  _ = expect_batch(edit blog, :users, [1, 2])
}

test "a source isn't held for a task that can't resume without it" {
  var blog = new_blog()
  _ = blog.ask([(:posts, 1), (:users, 1)], start)
  _ = expect_batch(edit blog, :posts, [1])
  _ = expect_batch(edit blog, :users, [1])
}

test "a task that has its upstream answer still holds a source while it waits for another" {
  var blog = new_blog()
  _ = blog.ask([(:users, 1)], start)
  _ = blog.ask([(:posts, 1), (:ads, 1)], start)
  _ = reply(edit blog, expect_batch(edit blog, :posts, [1]))
  _ = expect_batch(edit blog, :ads, [1])
  expect send(edit blog) is none
}

test "a wait that ends early keeps what has arrived, and withdraws what only it wanted" {
  var blog = new_blog()
  leaver = blog.ask([(:posts, 1), (:posts, 2), (:posts, 3), (:users, 1), (:users, 2)], start)
  stayer = blog.ask([(:users, 2)], start)
  _ = reply(edit blog, expect_batch(edit blog, :posts, [1, 2, 3]))

  answers = blog.collect(leaver) else panic("the wait hasn't ended")
  expect answers[2..] == [:found("posts 3"), :failed(:canceled), :failed(:canceled)]
  expect reply(edit blog, expect_batch(edit blog, :users, [2])) == [stayer]
}

test "a retry doesn't wait for a request that everyone has given up on" {
  var blog = new_blog()
  first_try = blog.ask([(:ads, 1)], start)
  slow = expect_batch(edit blog, :ads, [1])
  _ = blog.collect(first_try)

  second_try = blog.ask([(:ads, 1)], start)
  fresh = expect_batch(edit blog, :ads, [1])
  expect reply(edit blog, slow).is_empty()
  expect reply(edit blog, fresh) == [second_try]
}

test "a supplied key that's released, but not yet sent, is answered and left out" {
  var blog = new_blog()
  _ = blog.ask([(:posts, 1), (:posts, 2), (:posts, 3), (:posts, 4)], start)
  reader = blog.ask([(:posts, 5)], start)
  _ = expect_batch(edit blog, :posts, [1, 2, 3])

  expect blog.supply(:posts, 5, "x", start) == [reader]
  expect blog.collect(reader) == [:found("x")]
  _ = expect_batch(edit blog, :posts, [4])
}

test "giving up on a key that's released, but not yet sent, leaves it shared" {
  var blog = new_blog()
  stayer = blog.ask([(:posts, 1), (:posts, 2), (:posts, 3), (:posts, 4)], start)
  leaver = blog.ask([(:posts, 4)], start)
  _ = reply(edit blog, expect_batch(edit blog, :posts, [1, 2, 3]))
  _ = blog.collect(leaver)

  joiner = blog.ask([(:posts, 4)], start)
  expect reply(edit blog, expect_batch(edit blog, :posts, [4])) == [stayer, joiner]
  expect send(edit blog) is none
}
