// Reads "unknown at 0, valid at 1-3" back, and expects it to name each step once and in order.
fn read_states(text: Str) -> List<State> {
  var states = List<State>()
  for run in text.split_text(", ") {
    [name, "at", steps] = run.words().list() else panic("not a run: {run}")
    state = State.from_name(name) else panic("not a state: {name}")
    (first, last) = steps.cut('-')
    expect first.to_int() == states.size and states.last() != state
    states.grow_to(((last else first).to_int() else panic("not a step: {steps}")) + 1, state)
  }

  states
}

test "a route's line gives its state at every step" (first: State, rest: List<State>) {
  states = [first] + rest
  expect read_states(describe_states(states)) == states
}
