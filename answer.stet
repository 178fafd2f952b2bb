// What a task is told about each key.

// Why a key has no value.
//
// - `missing`: the source replied, but left this key out.
// - `reported`: the fetch function reported this error, for the key or for its whole request.
// - `crashed`: the fetch function panicked, or ran out of memory or CPU time.
// - `canceled`: the task or the request was canceled, or passed its deadline, before the answer
//   arrived.
// - `undeclared_source`: the source isn't in the plan, so nothing was sent.
pub type Failure<E> = missing | reported(E) | crashed | canceled | undeclared_source

pub Failure<E: Shown> is Shown {
  fn text(self) -> Text {
    match self {
      :missing => "the source has no such key"
      :reported(error) => "{error}"
      :crashed => "the request to the source crashed"
      :canceled => "the lookup was canceled"
      :undeclared_source => "the source isn't in the plan"
    }
  }
}

pub type Answer<V, E> = found(V) | failed(Failure<E>)

// Returns the value, or fails with the reason that there is none.
pub fn Answer.value<V, E: Owned>(take self) -> V fails Failure<E> {
  match take self {
    :found(value) => value
    :failed(failure) => fail failure
  }
}

// An answer as a run keeps it. Copying it doesn't copy its value or its error, so any number of
// tasks can share one.
pub type SharedAnswer<V: Owned, E: Owned> = Answer<Frozen<V>, Frozen<E>>

fn Answer.share<V: Owned, E: Owned>(take self) -> SharedAnswer<V, E> {
  claim is_same(result, old self)

  match take self {
    :found(value) => :found(Frozen.of(value))
    :failed(:reported(error)) => :failed(:reported(Frozen.of(error)))
    :failed(:missing) => :failed(:missing)
    :failed(:crashed) => :failed(:crashed)
    :failed(:canceled) => :failed(:canceled)
    :failed(:undeclared_source) => :failed(:undeclared_source)
  }
}

// Returns a copy for one task to keep.
internal fn unshare<V: Copy + Owned, E: Copy + Owned>(shared: SharedAnswer<V, E>) -> Answer<V, E> {
  claim is_same(shared, result)

  match shared {
    :found(value) => :found(value.value)
    :failed(:reported(error)) => :failed(:reported(error.value))
    :failed(:missing) => :failed(:missing)
    :failed(:crashed) => :failed(:crashed)
    :failed(:canceled) => :failed(:canceled)
    :failed(:undeclared_source) => :failed(:undeclared_source)
  }
}

// What a fetch function returns for one request. A key that a Map leaves out is `:missing`, and one
// that wasn't asked for is ignored.
//
// - `found`: the values that the source has.
// - `failed`: the whole request failed, so each of its keys gets this error.
// - `mixed`: an answer for each key, for a source whose keys can fail separately.
pub type Reply<K: Key, V, E> = found(Map<K, V>) | failed(E) | mixed(Map<K, Answer<V, E>>)

// Returns each key's answer. The keys of a request that failed share one copy of its error.
internal fn Reply.answers_for<K: Key, V: Copy + Owned, E: Copy + Owned>(
  self,
  keys: [K],
) -> List<SharedAnswer<V, E>> {
  // A key only gets what the reply has for that key, and is only missing if it was left out.
  claim result.size == keys.size and every at, key in keys { @gives(key, result[at]) }

  match self {
    :found(values) => keys.map(key => {
      if values.get(key) is some(value) { :found(Frozen.of(value)) } else { :failed(:missing) }
    })
    :failed(error) => List.filled(keys.size, :failed(:reported(Frozen.of(error))))
    :mixed(answers) => keys.map(key => {
      if answers.get(key) is some(answer) { answer.share() } else { :failed(:missing) }
    })
  }
}

// Whether this is the reply's answer for that key.
spec fn Reply.gives<K: Key, V: Owned, E: Owned>(self, key: K, shared: SharedAnswer<V, E>) -> Bool {
  match self {
    :found(values) => match values.get(key) {
      some(own) => shared is :found(kept) and identical(kept.value, own)
      none => shared is :failed(:missing)
    }
    :failed(error) => shared is :failed(:reported(kept)) and identical(kept.value, error)
    :mixed(answers) => match answers.get(key) {
      some(own) => is_same(shared, own)
      none => shared is :failed(:missing)
    }
  }
}

spec fn is_same<V: Owned, E: Owned>(shared: SharedAnswer<V, E>, answer: Answer<V, E>) -> Bool {
  match answer {
    :found(value) => shared is :found(kept) and identical(kept.value, value)
    :failed(:reported(error)) => shared is :failed(:reported(kept)) and identical(kept.value, error)
    :failed(:missing) => shared is :failed(:missing)
    :failed(:crashed) => shared is :failed(:crashed)
    :failed(:canceled) => shared is :failed(:canceled)
    :failed(:undeclared_source) => shared is :failed(:undeclared_source)
  }
}
