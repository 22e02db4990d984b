// Orders the changes from one set of authorizations to another, so that no route is dropped.
//
// Every addition goes before every removal, which keeps a route valid if it's valid at both ends.
// That leaves the routes that are unknown at one end. Such a route is invalid while it's covered
// but not matched, so the first addition that covers it has to match it, and so does the last
// removal. Removals are additions run backward from the target, so one search orders both.
import ./roa { Roa, Route, State }

pub type Step = add(Roa) | remove(Roa)

pub type Plan { pub readonly current: List<Roa>, pub readonly steps: List<Step> }

// Why there's no safe plan. The target set itself makes each of `dropped_by_target` invalid, and
// every order makes at least one of `dropped_on_the_way` invalid for a time.
pub data Refusal { dropped_by_target: List<Route>, dropped_on_the_way: List<Route> }

// Returns a plan that drops none of `routes`, or fails with a Refusal. A route that's invalid
// under `current` has been dropped already, so it doesn't count.
pub fn make(current: [Roa], target: [Roa], routes: [Route]) -> Plan {
  accepted = routes.filter(route => roa.validate(current, route) != :invalid)
  dropped_by_target = accepted.filter(route => roa.validate(target, route) == :invalid)
  staying = accepted.filter(route => roa.validate(target, route) != :invalid)

  forward = order_additions(current, missing_from(current, target), staying)
  backward = order_additions(target, missing_from(target, current), staying)
  dropped_on_the_way = forward.blocking + backward.blocking
  if not (dropped_by_target.is_empty() and dropped_on_the_way.is_empty()) {
    fail Refusal { dropped_by_target, dropped_on_the_way }
  }

  additions = forward.order.map(added => Step.add(added))
  removals = backward.order.reversed().map(removed => Step.remove(removed))
  Plan { current: copy current, steps: additions + removals }
}

// Returns those of `wanted` that aren't in `held`, once each. They're sorted, so that a plan
// doesn't depend on how its inputs were listed, and longest first, which is usually a safe order.
fn missing_from(held: [Roa], wanted: [Roa]) -> List<Roa> {
  Set.of(wanted)
    .difference(Set.of(held))
    .keys()
    .sorted_by(
      it => (-it.prefix.length, Int(it.prefix.family), it.prefix.address, it.max_length, it.origin)
    )
}

// `order` has the additions that can be made safely. If some can't, `blocking` has the routes that
// they would drop.
data Ordering { order: List<Roa>, blocking: List<Route> }

// A safe addition only turns unknown routes valid, so it never makes another one unsafe. The search
// can therefore take any that's safe, and never has to go back.
fn order_additions(base: [Roa], take additions: List<Roa>, routes: [Route]) -> Ordering {
  var uncovered = routes.filter(route => roa.validate(base, route) == :unknown)
  var order = List<Roa>(), waiting = additions
  loop {
    var unsafe = List<Roa>()
    for addition in waiting {
      if uncovered.any(route => would_drop(addition, route)) {
        unsafe.push(addition)
      } else {
        order.push(addition)
        uncovered.retain(route => not addition.covers(route))
      }
    }

    if unsafe.size == waiting.size { break }
    waiting = unsafe
  }

  blocking = uncovered.filter(route => waiting.any(addition => would_drop(addition, route)))
  Ordering { order, blocking }
}

// Whether the route would be invalid if this were the only authorization that covered it.
fn would_drop(addition: Roa, route: Route) -> Bool {
  addition.covers(route) and not addition.matches(route)
}

pub fn Step.subject(self) -> Roa {
  match self {
    :add(subject) | :remove(subject) => subject
  }
}

pub fn Step.apply(self, edit held: List<Roa>) {
  match self {
    :add(added) => held.push(added)
    :remove(removed) => held.retain(other => other != removed)
  }
}

// Returns the route's state before the first step, and after each one.
pub fn Plan.states_of(self, route: Route) -> List<State> {
  var covering = @current.filter(held => held.covers(route))
  var state = roa.validate(covering, route)
  var states: List<State> = [state]
  for step in @steps {
    if step.subject().covers(route) {
      step.apply(edit covering)
      state = roa.validate(covering, route)
    }

    states.push(state)
  }

  states
}

pub Step is Shown {
  fn text(self) -> Text {
    match self {
      :add(added) => "add {added}"
      :remove(removed) => "remove {removed}"
    }
  }
}
