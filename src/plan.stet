// Orders the changes from one set of authorizations to another, so that no route is dropped.
//
// Every addition goes before every removal, which keeps a route valid if it's valid at both ends.
// That leaves the routes that are unknown at one end. Such a route is invalid while it's covered
// but not matched, so the first addition that covers it has to match it, and so does the last
// removal. Removals are additions run backward from the target, so one search orders both.
part plan_proofs

import ./roa { Roa, Route, State, state_under }

pub type Step = add(Roa) | remove(Roa)

pub type Plan { pub readonly current: List<Roa>, pub readonly steps: List<Step> }

// Why there's no safe plan. The target set itself makes each of `dropped_by_target` invalid, and
// every order makes at least one of `dropped_on_the_way` invalid for a time.
pub data Refusal { dropped_by_target: List<Route>, dropped_on_the_way: List<Route> }

// Returns a plan that protects the `retiring` routes along with `routes`, or if there's none, one
// that may drop them. Fails with a Refusal if it can't protect `routes` alone.
pub fn choose(current: [Roa], target: [Roa], routes: [Route], retiring: [Route]) -> Plan {
  // The answer is one of make's, for these sets, so all that it claims holds here too.
  claim if succeeds {
    any make(from, to, protected, leaving) returned planned {
      planned == result
        and from == current
        and to == target
        and (protected == routes + retiring or (protected == routes and leaving == retiring))
    }
  }

  claim if fails Refusal(refusal) {
    any make(from, to, protected, _) failed Refusal(same) {
      same == refusal and from == current and to == target and protected == routes
    }
  }

  // A retiring route is only dropped if no order protects them all.
  claim if succeeds
      and any route in retiring { not is_never_dropped(current, result.steps, route) } {
    has_no_safe_order(current, target, routes + retiring)
  }

  if retiring.is_empty() { return make(current, target, routes) }

  make(current, target, routes + retiring) catch _ { make(current, target, routes, retiring) }
}

// Returns a plan that drops none of `routes`, or fails with a Refusal. A route that's invalid
// under `current` has been dropped already, so it doesn't count. The plan may drop the `retiring`
// routes, but first makes every addition that it can without that.
pub fn make(current: [Roa], target: [Roa], routes: [Route], retiring: [Route] = []) -> Plan {
  claim if succeeds {
    result.current == current and leads_to(current, result.steps, target)
  }

  // It makes each change that's needed, once, and no other.
  claim if succeeds { is_exact(current, result.steps, target) }

  claim if succeeds {
    every route in routes { is_never_dropped(current, result.steps, route) }
  }

  // This holds for any route, even one that the operator left off the list.
  claim if succeeds {
    every route: Route {
      if state_under(current, route) == :valid and state_under(target, route) == :valid {
        is_always_valid(current, result.steps, route)
      }
    }
  }

  // No addition that could be made while the retiring routes are announced is left for later.
  claim if succeeds and retiring.size > 0 {
    any count in 0..=result.steps.size {
      is_all_that_is_safe(current, result.steps, count, routes + retiring)
    }
  }

  // A refusal names announced routes, and every way to the target would drop one of them.
  claim if fails Refusal(refusal) {
    named = refusal.dropped_by_target + refusal.dropped_on_the_way
    named.all(route => routes.has(route)) and has_no_safe_order(current, target, named)
  }

  // The operator may give up any route that's named, so it has to be one that the change endangers.
  claim if fails Refusal(refusal) {
    every route in refusal.dropped_on_the_way { is_at_risk_on_the_way(current, target, route) }
  }

  claim if fails Refusal(refusal) {
    every route: Route {
      refusal.dropped_by_target.has(route)
        == (routes.has(route)
          and state_under(current, route) != :invalid
          and state_under(target, route) == :invalid)
    }
  }

  // Under either heading, no route is invalid already, and none is out of the changes' reach.
  claim if fails Refusal(refusal) {
    every route in refusal.dropped_by_target + refusal.dropped_on_the_way {
      state_under(current, route) != :invalid and is_touched(current, target, route)
    }
  }

  accepted = routes.filter(route => roa.validate(current, route) != :invalid)
  dropped_by_target = accepted.filter(route => roa.validate(target, route) == :invalid)
  staying = accepted.filter(route => roa.validate(target, route) != :invalid)

  forward = order_additions(current, missing_from(current, target), staying)
  backward = order_additions(target, missing_from(target, current), staying)
  if dropped_by_target.size > 0 or forward.stuck.size > 0 or backward.stuck.size > 0 {
    spec named = dropped_by_target + (forward.blocking + backward.blocking)
    proof bad_target_has_no_order(current, target, named)
    proof stuck_has_no_order(current, target, true, forward, staying, named)
    proof stuck_has_no_order(current, target, false, backward, staying, named)
    proof untouched_routes_stay(current, target)
    fail Refusal { dropped_by_target, dropped_on_the_way: forward.blocking + backward.blocking }
  }

  added_order = safe_ones_first(current, forward.order, routes, retiring)
  additions = added_order.map(added => Step.add(added))
  removals = backward.order.reversed().map(removed => Step.remove(removed))
  steps = additions + removals
  proof halves_are_safe(current, target, added_order, backward.order, steps)
  proof halves_are_exact(current, target, added_order, backward.order, steps)
  proof safe_start_is_whole(current, target, added_order, backward.order, steps, routes + retiring)
  Plan { current: copy current, steps }
}

// Returns those of `wanted` that aren't in `held`, once each. They're sorted, so that a plan
// doesn't depend on how its inputs were listed, and longest first, which is usually a safe order.
fn missing_from(held: [Roa], wanted: [Roa]) -> List<Roa> {
  claim is_difference(result, wanted, held)

  Set.of(wanted)
    .difference(Set.of(held))
    .keys()
    .sorted_by(
      it => (-it.prefix.length, Int(it.prefix.family), it.prefix.address, it.max_length, it.origin)
    )
}

// `order` has the additions that can be made safely, `stuck` has the rest, and `blocking` has the
// routes that those would drop.
data Ordering { order: List<Roa>, stuck: List<Roa>, blocking: List<Route> }

// A safe addition only turns unknown routes valid, so it never makes another one unsafe. The search
// can therefore take any that's safe, and never has to go back.
fn order_additions(base: [Roa], additions: [Roa], routes: [Route]) -> Ordering {
  claim is_permutation(result.order + result.stuck, additions)
  claim result.is_blocked_by(base, routes)
  claim every route in result.blocking {
    any addition in additions { covers_without_matching(addition, route) }
  }

  claim every route in routes {
    if state_under(base, route) == :unknown { is_matched_first(result.order, route) }
  }

  var uncovered = routes.filter(route => roa.validate(base, route) == :unknown)
  var order = List<Roa>(), waiting = copy additions
  loop {
    invariant every x: Roa {
      order.count_of(x) + waiting.count_of(x) == additions.count_of(x)
    }

    invariant is_safe_so_far(base, routes, order, uncovered)
    invariant every route in uncovered { routes.has(route) and is_uncovered(base, order, route) }

    var unsafe = List<Roa>()
    for at, addition in waiting {
      invariant every x: Roa {
        order.count_of(x) + unsafe.count_of(x) + waiting[at..].count_of(x) == additions.count_of(x)
      }

      invariant is_safe_so_far(base, routes, order, uncovered)
      invariant every route in uncovered { routes.has(route) and is_uncovered(base, order, route) }
      invariant unsafe.size <= at
      invariant if unsafe.size == at {
        unsafe == waiting[..at] and every stuck in unsafe {
          any route in uncovered { covers_without_matching(stuck, route) }
        }
      }

      if uncovered.any(route => covers_without_matching(addition, route)) {
        unsafe.push(addition)
      } else {
        order.push(addition)
        uncovered.retain(route => not addition.covers(route))
      }
    }

    if unsafe.size == waiting.size { break }
    waiting = unsafe
  }

  blocking =
    uncovered.filter(route => waiting.any(addition => covers_without_matching(addition, route)))
  Ordering { order, stuck: waiting, blocking }
}

// Moves the additions that can be made while the `retiring` routes are announced to the front of an
// order that's safe for `routes`. Making them sooner can't make the others unsafe.
fn safe_ones_first(base: [Roa], order: [Roa], routes: [Route], retiring: [Route]) -> List<Roa> {
  claim if order.all_distinct(x => x) { result.all_distinct(x => x) }
  claim every x: Roa { result.has(x) == order.has(x) }
  claim every route in routes {
    if state_under(base, route) == :unknown and is_matched_first(order, route) {
      is_matched_first(result, route)
    }
  }

  claim if retiring.size > 0 {
    any count in 0..=result.size { is_safe_up_to(base, result, count, routes + retiring) }
  }

  if retiring.is_empty() { return copy order }

  found = order_additions(base, order, routes + retiring)
  moved = Set.of(found.order)
  later = order.filter(addition => not moved.has(addition))
  prove later == order.filter(addition => not found.order.has(addition))
  prove every route in routes {
    if is_matched_first(found.order, route) and is_matched_first(order, route) {
      is_matched_first(found.order + later, route)
    }
  } by {
    moving_up_is_safe(found.order, order, route)
  }

  proof early_ones_are_all(base, found, later, routes + retiring)
  prove if order.all_distinct(x => x) { (found.order + later).all_distinct(x => x) }

  found.order + later
}

// Such an addition drops the route only if nothing covers it yet. `drops` says what a step does to
// a given set.
fn covers_without_matching(addition: Roa, route: Route) -> Bool {
  addition.covers(route) and not addition.matches(route)
}

pub fn Step.subject(self) -> Roa {
  match self {
    :add(subject) | :remove(subject) => subject
  }
}

pub fn Step.apply(self, edit held: List<Roa>) {
  claim held == applied(old held, self)

  match self {
    :add(added) => held.push(added)
    :remove(removed) => held.retain(other => other != removed)
  }
}

// Returns those of `routes` that go from accepted to invalid if the step is made to `held`.
pub fn Step.dropped_routes(self, held: [Roa], routes: [Route]) -> List<Route> {
  claim every route: Route {
    result.has(route) == (routes.has(route) and drops(held, self, route))
  }

  var later = copy held
  @apply(edit later)
  routes.filter(route => {
    @subject().covers(route)
      and roa.validate(later, route) == :invalid
      and roa.validate(held, route) != :invalid
  })
}

// Returns the route's state before the first step, and after each one.
pub fn Plan.states_of(self, route: Route) -> List<State> {
  claim result.size == @steps.size + 1
  claim every done, shown in result {
    shown == state_under(held_after(@current, @steps[..done]), route)
  }

  var covering = @current.filter(held => held.covers(route))
  var state = roa.validate(covering, route)
  var states: List<State> = [state]
  for at, step in @steps {
    invariant every x: Roa {
      covering.has(x) == (x.covers(route) and held_after(@current, @steps[..at]).has(x))
    }

    invariant states.size == at + 1 and state == state_under(covering, route)

    if step.subject().covers(route) {
      step.apply(edit covering)
      state = roa.validate(covering, route)
    }

    proof only_covering_counts(covering, held_after(@current, @steps[..at + 1]), route)
    states.push(state)
  }

  states
}

// Returns, for each step, the retiring routes that it turns from accepted to invalid.
pub fn Plan.waits_for(self, retiring: [Route]) -> List<List<Route>> {
  claim result.size == @steps.size
  claim every at in 0..@steps.size {
    every route: Route {
      result[at].has(route) == (retiring.has(route) and @drops_at(at, route))
    }
  }

  var waits = List.filled(@steps.size, List<Route>())
  for index, route in retiring {
    invariant every at in 0..@steps.size {
      every other: Route {
        waits[at].has(other) == (retiring[..index].has(other) and @drops_at(at, other))
      }
    }

    states = @states_of(route)
    for at in 0..@steps.size {
      if states[at] != :invalid and states[at + 1] == :invalid { waits[at].push(route) }
    }
  }

  waits
}

// Returns the number of the step that a retiring route should stay announced for, since the route
// that replaces it may need that step. The plan's first wait comes after `done_at_wait` steps.
pub fn Plan.keep_until(self, route: Route, done_at_wait: Size) -> Int? {
  claim if result is some(number) { number > done_at_wait and @can_wait_for(number, route) }
  claim every later in (result else done_at_wait) + 1..=@steps.size {
    not @can_wait_for(later, route)
  }

  states = @states_of(route)
  last_accepted = (states.find(:invalid) else states.size) - 1
  for at in reverse done_at_wait..last_accepted {
    if @steps[at] is :add(added) and added.covers(route) { return at + 1 }
  }

  none
}

pub Step is Shown {
  fn text(self) -> Text {
    match self {
      :add(added) => "add {added}"
      :remove(removed) => "remove {removed}"
    }
  }
}
