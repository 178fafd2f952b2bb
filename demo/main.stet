// Renders a blog's front page. The code asks for one row at a time, 12 in all, and the database
// sees three requests.

import rounds { Plan, Reply, Source }
import tasks

type Table = posts | comments | users
data Post { title: Text, author: Int, comments: List<Int> }
data Comment { text: Text, author: Int }

// One type covers the values of all the sources.
type Row = post(Post) | comment(Comment) | user(Text)
type DatabaseError = unreachable
type Task = rounds.Task<Table, Int, Row, DatabaseError>

fn main() {
  plan = Plan<Table>.new([
    Source { name: :posts, max_delay: 1s, max_batch: 100, leads_to: [:comments, :users] },
    Source { name: :comments, max_delay: 1s, max_batch: 100, leads_to: [:users] },
    Source { name: :users, max_delay: 1s, max_batch: 100 },
  ])

  page = rounds.run(plan, fetch, task => {
    task.map([1, 2, 3], (child, id) => show_post(edit child, id))
  })

  for post in page { Console.print(post) }
}

fn show_post(edit task: Task, id: Int) -> Text {
  :post(post) = task.load(:posts, id) else panic("the posts table holds posts")
  (author, comments) = task.all(
    child => user_name(edit child, post.author),
    child => child.map(post.comments, (each, comment) => show_comment(edit each, comment)),
  )

  "\n{post.title}, by {author}{comments.join("")}"
}

fn show_comment(edit task: Task, id: Int) -> Text {
  :comment(comment) = task.load(:comments, id) else panic("the comments table holds comments")
  "\n  {user_name(edit task, comment.author)}: {comment.text}"
}

fn user_name(edit task: Task, id: Int) -> Text {
  row = task.load(:users, id) catch :missing { return "(deleted)" }
  :user(name) = row else panic("the users table holds users")
  name
}

// Stands in for a query such as "select * from posts where id in (1, 2, 3)".
fn fetch(table: Table, ids: [Int]) -> Reply<Int, Row, DatabaseError> {
  Console.print("fetching {table} {ids.sorted()}")
  if tasks.sleep(20ms) is not :woke { return :failed(:unreachable) }

  var found = Map<Int, Row>()
  for id in ids {
    if find_row(table, id) is some(row) { found[id] = row }
  }

  :found(found)
}

fn find_row(table: Table, id: Int) -> Row? {
  match (table, id) {
    (:posts, 1) => :post(Post { title: "Sowing beans", author: 1, comments: [10, 11] })
    (:posts, 2) => :post(Post { title: "Slugs again", author: 2, comments: [12] })
    (:posts, 3) => :post(Post { title: "First frost", author: 1, comments: [] })
    (:comments, 10) => :comment(Comment { text: "Soak them first.", author: 3 })
    (:comments, 11) => :comment(Comment { text: "Mine never came up.", author: 4 })
    (:comments, 12) => :comment(Comment { text: "Get a duck.", author: 1 })
    (:users, 1) => :user("Ann")
    (:users, 2) => :user("Bo")
    (:users, 3) => :user("Cy")
    else => none
  }
}
