// Takes a semaphore's permit for a task, which steps aside just while it waits.

import semaphore
import tasks
import ./census { Event }
import ./finishing { finishing }

type Stage = not_asked | waiting | granted

// Two closures move the stage on, and they can't both edit a variable, so it's behind a port.
port Progress = Tracker { stage, reach }

type Tracker { current: Stage = :not_asked }

fn Tracker.stage(self) -> Stage { @current }

fn Tracker.reach(edit self, stage: Stage) { @current = stage }

// Like `semaphore.with_permit`, but it tells `record` when the task steps aside and returns.
pub fn with_permit<R: Owned, F>(
  lock: port semaphore.Semaphore,
  timeout: Duration,
  record: later nonblocking fn(Event),
  work: fn() -> R fails F | tasks.CancelReason,
) -> R fails F | tasks.CancelReason {
  with Progress = Tracker {} {
    finishing(
      () => semaphore.with_permit_from(
        // The semaphore may let other tasks run before it's asked. A task that had stepped aside by
        // then would miss its round, even if the permit were free.
        request => {
          if Progress.stage() == :not_asked {
            Progress.reach(:waiting)
            record(:stepped_aside)
          }

          lock.handle(request)
        },
        timeout,
        () => {
          Progress.reach(:granted)
          record(:returned)
          work()
        },
      ),
      () => match Progress.stage() {
        :not_asked => {}
        :waiting => record(:returned)
        :granted => let_next_holder_in(lock)
      },
    )
  }
}

// A task that has been handed a permit only counts again once it runs. So the task that handed it
// on goes on counting until then.
fn let_next_holder_in(lock: port semaphore.Semaphore) {
  if not lock.is_idle() { _ = tasks.sleep(0s) }
}
