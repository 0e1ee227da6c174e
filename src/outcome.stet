// Holds back a call's failure, so that a later call's can be reported in its place.
pub type Outcome<T, E> = value(T) | failure(E)

pub fn of<T, E>(call: fn() -> T fails E) -> Outcome<T, E> {
  :value(call() catch failure { return :failure(failure) })
}

pub fn Outcome.value_or_fail(take self) -> T fails E {
  match take self {
    :value(value) => value
    :failure(failure) => fail failure
  }
}
