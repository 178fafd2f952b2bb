// Takes one last step, whichever way some work ends.

// Calls `finish` once `work` has returned or failed. A panic skips it, but would end the whole run.
pub fn finishing<R, F>(work: fn() -> R fails F, finish: fn()) -> R fails F {
  result = work() catch failure {
    finish()
    fail failure
  }

  finish()
  result
}
