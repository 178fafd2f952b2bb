// Runs a task for each item of a list, and can find out whether that group was canceled.
//
// `tasks.cancel_siblings` doesn't reach the group's parent, and the canceler may have no siblings
// left. So a group that's watched gets one more task, which only waits for the others to end.

import tasks

pub data Outcome<R> { results: List<R>, was_canceled: Bool = false }

shared port Watch = Watcher { end_one, have_all_ended, note_cancel, saw_cancel }

type Watcher { left: Int, all_ended: tasks.Notify, was_canceled: Bool = false }

fn Watcher.end_one(edit self) {
  @left -= 1
  if @left == 0 { @all_ended.wake_all() }
}

fn Watcher.have_all_ended(self) -> Bool { @left == 0 }

fn Watcher.note_cancel(edit self) { @was_canceled = true }

fn Watcher.saw_cancel(self) -> Bool { @was_canceled }

// Like `tasks.map`. If it's watched, it also reports a cancel, whether from inside or outside.
pub fn map<X, R: Owned, F>(
  items: [X],
  max_tasks: Int,
  is_watched: Bool,
  work: concurrent fn(X) -> R fails F,
) -> Outcome<R> fails F {
  if not is_watched {
    return Outcome { results: tasks.map(items, max_tasks, work) }
  }

  all_ended = tasks.Notify.new()
  with Watch = Watcher { left: items.size, all_ended } {
    map_watched(items, max_tasks, all_ended, work)
  }
}

// This is apart from the `with`, since a call to the port from that function is much slower.
fn map_watched<X, R: Owned, F>(
  items: [X],
  max_tasks: Int,
  all_ended: tasks.Notify,
  work: concurrent fn(X) -> R fails F,
) -> Outcome<R> fails F {
  // The watcher comes last, and has no result.
  ends: List<R?> = tasks.map_index(items.size + 1, max_tasks, at => {
    if at == items.size {
      _ = all_ended.wait_until(() => Watch.have_all_ended())
      if tasks.is_canceled() { Watch.note_cancel() }
      return none
    }

    result = work(items[at])  // A failure cancels the watcher.
    Watch.end_one()
    some(result)
  })

  var results = List<R>()
  for end in take ends {
    if take end is some(result) { results.push(result) }
  }

  Outcome { results, was_canceled: Watch.saw_cancel() }
}
