// Runs a group of tasks, and finds out whether it was canceled.
//
// `tasks.cancel_siblings` doesn't reach the group's parent, and the canceler may have no siblings
// left. So the group gets one more task, which only waits for the others to end.

import tasks

shared port Members = Countdown { end_one, have_ended }

type Countdown { left: Int, ended: tasks.Notify }

fn Countdown.end_one(edit self) {
  @left -= 1
  if @left == 0 { @ended.wake_all() }
}

fn Countdown.have_ended(self) -> Bool { @left == 0 }

// The watcher's is `whole` or `canceled`.
type Outcome<R> = done(R) | whole | canceled

// Like `tasks.map`, but returns none if the group was canceled, from inside or outside.
pub fn map_unless_canceled<X, R: Owned, F>(
  items: [X],
  work: concurrent fn(X) -> R fails F,
) -> List<R>? fails F {
  ended = tasks.Notify.new()
  outcomes: List<Outcome<R>> = with Members = Countdown { left: items.size, ended } {
    tasks.map_index(items.size + 1, at => {
      if at == items.size {
        _ = ended.wait_until(() => Members.have_ended())
        return if tasks.is_canceled() { :canceled } else { :whole }
      }

      result = work(items[at])  // A failure cancels the watcher.
      Members.end_one()
      :done(result)
    })
  }

  var results = List<R>()
  for outcome in take outcomes {
    match take outcome {
      :done(result) => results.push(result)
      :whole => {}
      :canceled => return none
    }
  }

  results
}
