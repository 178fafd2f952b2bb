// Tasks that look things up while they hold a lock. Each request takes 10 ms.

import rounds { Plan, Source }
import semaphore
import sim
import tasks
import ./backend { Backend, Name, Recorder, Task, fetch, timeline }

shared port Lock = semaphore.Semaphore

with Backend = Recorder.new(), Lock = semaphore.Semaphore.new(1)

fn plan(max_delay: Duration = forever) -> Plan<Name> {
  Plan.new([
    Source { name: Name.posts, max_delay, leads_to: [:users] },
    Source { name: Name.users, max_delay },
  ])
}

test "tasks that wait for a lock don't hold up its holder's lookup" {
  sim.set_max_delay(0ms)
  ids = List.filled_by(100, id => id)
  users = rounds.run(plan(each(forever, 100ms)), fetch, (edit task: Task) => {
    task.map(ids, (child, id) => semaphore.with_permit(Lock, () => child.load(:users, id)))
  })

  expect users == ids.map(id => "users {id}")
  expect timeline() == ids.map(id => "{id * 10}ms users [{id}]") and Backend.elapsed() == 1s
}
