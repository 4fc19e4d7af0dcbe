pub type Outcome<T, E> = accepted(T) | refused(E)

// Makes a call, and returns its answer or its refusal as a value that a test can compare.
pub fn outcome<T: Owned, E: Owned>(call: fn() -> T fails E) -> Outcome<T, E> {
  :accepted(call() catch reason { return :refused(reason) })
}
