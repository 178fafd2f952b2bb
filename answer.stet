// What a task is told about each key.

// Why a key has no value.
//
// - `missing`: the source replied, but left this key out.
// - `reported`: the fetch function reported this error, for the key or for its whole request.
// - `canceled`: the task was canceled, or passed its deadline, before the answer arrived.
// - `undeclared_source`: the source isn't in the plan, so nothing was sent.
pub type Failure<E> = missing | reported(E) | canceled | undeclared_source

pub Failure<E: Shown> is Shown {
  fn text(self) -> Text {
    match self {
      :missing => "the source has no such key"
      :reported(error) => "{error}"
      :canceled => "the lookup was canceled"
      :undeclared_source => "the source isn't in the plan"
    }
  }
}

pub type Answer<V, E> = found(V) | failed(Failure<E>)
