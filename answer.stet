// What a task is told about each key.

// Why a key has no value.
//
// - `missing`: the source replied, but left this key out.
// - `reported`: the fetch function reported this error, for the key or for its whole request.
// - `crashed`: the fetch function panicked, or ran out of memory or CPU time.
// - `canceled`: the task or the request was canceled, or passed its deadline, before the answer
//   arrived.
// - `undeclared_source`: the source isn't in the plan, so nothing was sent.
pub type Failure<E> = missing | reported(E) | crashed | canceled | undeclared_source

pub Failure<E: Shown> is Shown {
  fn text(self) -> Text {
    match self {
      :missing => "the source has no such key"
      :reported(error) => "{error}"
      :crashed => "the request to the source crashed"
      :canceled => "the lookup was canceled"
      :undeclared_source => "the source isn't in the plan"
    }
  }
}

pub type Answer<V, E> = found(V) | failed(Failure<E>)

// Returns the value, or fails with the reason that there is none.
pub fn Answer.value<V, E: Owned>(take self) -> V fails Failure<E> {
  match take self {
    :found(value) => value
    :failed(failure) => fail failure
  }
}

// What a fetch function returns for one request. A key that a Map leaves out is `:missing`, and one
// that wasn't asked for is ignored.
//
// - `found`: the values that the source has.
// - `failed`: the whole request failed, so each of its keys gets this error.
// - `mixed`: an answer for each key, for a source whose keys can fail separately.
pub type Reply<K: Key, V, E> = found(Map<K, V>) | failed(E) | mixed(Map<K, Answer<V, E>>)

internal fn Reply.answer_for<K: Key, V: Copy, E: Copy>(self, key: K) -> Answer<V, E> {
  // A key only gets what the reply has for that key, and is only missing if it was left out.
  claim if self is :found(values) {
    match result {
      :found(value) => values.get(key) is some(own) and identical(value, own)
      :failed(failure) => failure is :missing and not values.has(key)
    }
  }

  claim if self is :failed(error) { result is :failed(:reported(own)) and identical(own, error) }
  claim if self is :mixed(answers) {
    if answers.get(key) is some(own) { identical(result, own) } else { result is :failed(:missing) }
  }

  match self {
    :found(values) => if values.get(key) is some(value) { :found(value) } else { :failed(:missing) }
    :failed(error) => :failed(:reported(error))
    :mixed(answers) => answers.get(key) else :failed(:missing)
  }
}
