// The terms that the planner's claims use, and the lemmas behind them.
part of plan

// ## What a plan promises

pub spec fn applied(held: [Roa], step: Step) -> [Roa] {
  match step {
    :add(added) => held + [added]
    :remove(removed) => held.filter(other => other != removed)
  }
}

// What the registry holds once these steps have been made.
pub spec fn held_after(current: [Roa], steps: [Step]) -> [Roa] {
  last = steps.last() else return current
  applied(held_after(current, steps[..steps.size - 1]), last)
}

pub spec fn leads_to(current: [Roa], steps: [Step], target: [Roa]) -> Bool {
  every x: Roa { held_after(current, steps).has(x) == target.has(x) }
}

spec fn is_exact(current: [Roa], steps: [Step], target: [Roa]) -> Bool {
  steps.all_distinct(step => step)
    and every step: Step { steps.has(step) == is_needed(current, step, target) }
}

spec fn is_needed(current: [Roa], step: Step, target: [Roa]) -> Bool {
  match step {
    :add(added) => target.has(added) and not current.has(added)
    :remove(removed) => current.has(removed) and not target.has(removed)
  }
}

pub spec fn is_never_dropped(current: [Roa], steps: [Step], route: Route) -> Bool {
  state_under(current, route) == :invalid or every done in 0..=steps.size {
    state_under(held_after(current, steps[..done]), route) != :invalid
  }
}

// Making the step to `held` turns the route from accepted to invalid.
pub spec fn drops(held: [Roa], step: Step, route: Route) -> Bool {
  state_under(held, route) != :invalid and state_under(applied(held, step), route) == :invalid
}

spec fn Plan.drops_at(self, at: Int, route: Route) -> Bool {
  0 <= at < @steps.size
    and state_under(held_after(@current, @steps[..at]), route) != :invalid
    and state_under(held_after(@current, @steps[..at + 1]), route) == :invalid
}

// The step with this number is an addition that covers the route, which is accepted at every step
// up to and including it.
spec fn Plan.can_wait_for(self, number: Int, route: Route) -> Bool {
  1 <= number <= @steps.size
    and @steps[number - 1] is :add(added)
    and added.prefix.contains(route.prefix)
    and every done in 0..=number {
      state_under(held_after(@current, @steps[..done]), route) != :invalid
    }
}

// The first `count` steps drop none of the routes, and any addition that's left would drop one.
spec fn is_all_that_is_safe(current: [Roa], steps: [Step], count: Int, routes: [Route]) -> Bool {
  0 <= count <= steps.size
    and (every route in routes { is_never_dropped(current, steps[..count], route) })
    and every i in count..steps.size {
      if steps[i] is :add(_) {
        any route in routes { drops(held_after(current, steps[..count]), steps[i], route) }
      }
    }
}

spec fn is_always_valid(current: [Roa], steps: [Step], route: Route) -> Bool {
  every done in 0..=steps.size {
    state_under(held_after(current, steps[..done]), route) == :valid
  }
}

// The steps may come in any order and any number, but may only add what the target has.
spec fn has_no_safe_order(current: [Roa], target: [Roa], routes: [Route]) -> Bool {
  every steps: [Step] {
    if adds_only(steps, target) and leads_to(current, steps, target) {
      any route in routes { not is_never_dropped(current, steps, route) }
    }
  }
}

spec fn adds_only(steps: [Step], target: [Roa]) -> Bool {
  every step in steps {
    if step is :add(added) { target.has(added) }
  }
}

// It's unknown at one end, and something that's added or removed covers it without matching it.
spec fn is_at_risk_on_the_way(current: [Roa], target: [Roa], route: Route) -> Bool {
  (state_under(current, route) == :unknown or state_under(target, route) == :unknown)
    and any x: Roa {
      current.has(x) != target.has(x) and x.covers(route) and not x.matches(route)
    }
}

spec fn is_touched(current: [Roa], target: [Roa], route: Route) -> Bool {
  any x: Roa {
    current.has(x) != target.has(x) and x.prefix.contains(route.prefix)
  }
}

// ## Why it's safe

// `items` has each of `wanted` that isn't in `held`, once.
spec fn is_difference(items: [Roa], wanted: [Roa], held: [Roa]) -> Bool {
  items.all_distinct(x => x)
    and every x: Roa { items.has(x) == (wanted.has(x) and not held.has(x)) }
}

// No addition covers the route before one has matched it.
spec fn is_matched_first(order: [Roa], route: Route) -> Bool {
  every i in 0..order.size {
    if order[i].covers(route) {
      any j in 0..=i { order[j].matches(route) }
    }
  }
}

spec fn is_safe_so_far(base: [Roa], routes: [Route], order: [Roa], uncovered: [Route]) -> Bool {
  every route in routes {
    if state_under(base, route) == :unknown {
      is_matched_first(order, route)
        and (uncovered.has(route) or any added in order { added.matches(route) })
    }
  }
}

// The steps make the additions in `forward`, and then undo those in `backward`.
spec fn is_made_of(steps: [Step], forward: [Roa], backward: [Roa]) -> Bool {
  steps.size == forward.size + backward.size and every i in 0..steps.size {
    steps[i]
      == if i < forward.size {
        Step.add(forward[i])
      } else {
        Step.remove(backward[steps.size - 1 - i])
      }
  }
}

// `held` has just `base` and the first `count` of `order`.
spec fn is_extension(held: [Roa], base: [Roa], order: [Roa], count: Int) -> Bool {
  0 <= count <= order.size
    and every x: Roa { held.has(x) == (base.has(x) or order[..count].has(x)) }
}

// Each state is the current set with some additions, or the target with some removals undone.
proof fn state_at(
  current: [Roa],
  target: [Roa],
  forward: [Roa],
  backward: [Roa],
  steps: [Step],
  done: Int,
) {
  require is_difference(forward, target, current), is_difference(backward, current, target)
  require is_made_of(steps, forward, backward), 0 <= done <= steps.size
  claim if done <= forward.size {
    is_extension(held_after(current, steps[..done]), current, forward, done)
  }

  claim if done >= forward.size {
    is_extension(held_after(current, steps[..done]), target, backward, steps.size - done)
  }

  if done > 0 {
    state_at(current, target, forward, backward, steps, done - 1)
  }
}

proof fn extension_is_safe(held: [Roa], base: [Roa], order: [Roa], count: Int, route: Route) {
  require is_extension(held, base, order, count)
  claim if state_under(base, route) == :valid { state_under(held, route) == :valid }
  claim if state_under(base, route) == :unknown and is_matched_first(order, route) {
    state_under(held, route) != :invalid
  }

  if state_under(base, route) == :unknown and is_matched_first(order, route) {
    if order[..count].find_where(added => added.covers(route)) is some(first) {
      prove order[first].matches(route) and held.has(order[first])
    }
  }
}

// The route is accepted under `base`, and stays so as the additions are made in this order.
spec fn survives_additions(base: [Roa], order: [Roa], route: Route) -> Bool {
  state_under(base, route) == :valid
    or (state_under(base, route) == :unknown and is_matched_first(order, route))
}

proof fn halves_are_safe(
  current: [Roa],
  target: [Roa],
  forward: [Roa],
  backward: [Roa],
  steps: [Step],
) {
  require is_difference(forward, target, current), is_difference(backward, current, target)
  require is_made_of(steps, forward, backward)
  claim leads_to(current, steps, target)
  claim every route: Route {
    if survives_additions(current, forward, route) and survives_additions(target, backward, route) {
      is_never_dropped(current, steps, route)
    }
  } by {
    route_is_safe(current, target, forward, backward, steps, route)
  }

  claim every route: Route {
    if state_under(current, route) == :valid and state_under(target, route) == :valid {
      is_always_valid(current, steps, route)
    }
  }

  state_at(current, target, forward, backward, steps, steps.size)
}

proof fn route_is_safe(
  current: [Roa],
  target: [Roa],
  forward: [Roa],
  backward: [Roa],
  steps: [Step],
  route: Route,
) {
  require is_difference(forward, target, current), is_difference(backward, current, target)
  require is_made_of(steps, forward, backward)
  claim if survives_additions(current, forward, route)
      and survives_additions(target, backward, route) {
    is_never_dropped(current, steps, route)
  }

  claim if state_under(current, route) == :valid and state_under(target, route) == :valid {
    is_always_valid(current, steps, route)
  }

  prove every done in 0..=steps.size {
    state = state_under(held_after(current, steps[..done]), route)
    (if survives_additions(current, forward, route)
        and survives_additions(target, backward, route) {
      state != :invalid
    })
      and (if state_under(current, route) == :valid and state_under(target, route) == :valid {
        state == :valid
      })
  } by {
    state_at(current, target, forward, backward, steps, done)
    if done <= forward.size {
      extension_is_safe(held_after(current, steps[..done]), current, forward, done, route)
    } else {
      extension_is_safe(
        held_after(current, steps[..done]),
        target,
        backward,
        steps.size - done,
        route,
      )
    }
  }
}

// ## Why the additions that are safe for retiring routes can go first

proof fn moving_up_is_safe(early: [Roa], order: [Roa], route: Route) {
  claim if is_matched_first(early, route) and is_matched_first(order, route) {
    is_matched_first(early + order.filter(x => not early.has(x)), route)
  }

  if order.size > 0 { moving_up_is_safe(early, order[..order.size - 1], route) }
}

spec fn is_safe_up_to(base: [Roa], order: [Roa], count: Int, routes: [Route]) -> Bool {
  0 <= count <= order.size
    and (every route in routes {
      if state_under(base, route) == :unknown { is_matched_first(order[..count], route) }
    })
    and every i in count..order.size {
      any route in routes {
        covers_without_matching(order[i], route) and is_uncovered(base, order[..count], route)
      }
    }
}

proof fn early_ones_are_all(base: [Roa], found: Ordering, later: [Roa], routes: [Route]) {
  require found.is_blocked_by(base, routes), every x in later { found.stuck.has(x) }
  require every route in routes {
    if state_under(base, route) == :unknown { is_matched_first(found.order, route) }
  }

  claim is_safe_up_to(base, found.order + later, found.order.size, routes)
}

proof fn safe_start_is_whole(
  current: [Roa],
  target: [Roa],
  forward: [Roa],
  backward: [Roa],
  steps: [Step],
  routes: [Route],
) {
  require is_difference(forward, target, current), is_difference(backward, current, target)
  require is_made_of(steps, forward, backward)
  claim every count in 0..=forward.size {
    if is_safe_up_to(current, forward, count, routes) {
      is_all_that_is_safe(current, steps, count, routes)
    }
  } by {
    prove every route in routes { is_never_dropped(current, steps[..count], route) } by {
      prove every done in 0..=count {
        state_under(current, route) == :invalid
          or state_under(held_after(current, steps[..count][..done]), route) != :invalid
      } by {
        state_at(current, target, forward, backward, steps, done)
        extension_is_safe(
          held_after(current, steps[..done]),
          current,
          forward[..count],
          done,
          route,
        )
      }
    }

    state_at(current, target, forward, backward, steps, count)
    held = held_after(current, steps[..count])
    prove every i in count..forward.size {
      any route in routes { drops(held, steps[i], route) }
    } by {
      first_cover_drops(held, current, forward, count, forward[i], routes)
    }
  }
}

proof fn first_cover_drops(
  held: [Roa],
  base: [Roa],
  order: [Roa],
  count: Int,
  added: Roa,
  routes: [Route],
) {
  require is_extension(held, base, order, count)
  claim every route in routes {
    if covers_without_matching(added, route) and is_uncovered(base, order[..count], route) {
      drops(held, :add(added), route)
    }
  }
}

// ## Why it's exact

proof fn halves_are_exact(
  current: [Roa],
  target: [Roa],
  forward: [Roa],
  backward: [Roa],
  steps: [Step],
) {
  require is_difference(forward, target, current), is_difference(backward, current, target)
  require is_made_of(steps, forward, backward)
  claim is_exact(current, steps, target)
}

// ## Why a refusal is right

spec fn is_uncovered(base: [Roa], order: [Roa], route: Route) -> Bool {
  state_under(base, route) == :unknown and every added in order { not added.covers(route) }
}

spec fn Ordering.is_blocked_by(self, base: [Roa], routes: [Route]) -> Bool {
  (every stuck in @stuck {
    any route in @blocking { covers_without_matching(stuck, route) }
  }) and every route in @blocking { routes.has(route) and is_uncovered(base, @order, route) }
}

proof fn bad_target_has_no_order(current: [Roa], target: [Roa], routes: [Route]) {
  claim if any route in routes {
    state_under(current, route) != :invalid and state_under(target, route) == :invalid
  } {
    has_no_safe_order(current, target, routes)
  }
}

proof fn untouched_routes_stay(current: [Roa], target: [Roa]) {
  claim every route: Route {
    is_touched(current, target, route) or state_under(current, route) == state_under(target, route)
  }
}

// Holding exactly one of `stuck` drops a route, because only the others could match it.
spec fn is_deadlock(current: [Roa], target: [Roa], stuck: [Roa], routes: [Route]) -> Bool {
  every alone in stuck {
    any route in routes {
      state_under(current, route) != :invalid
        and covers_without_matching(alone, route)
        and every other in current + target {
          if other.matches(route) { stuck.has(other) }
        }
    }
  }
}

spec fn has_any(held: [Roa], stuck: [Roa]) -> Bool {
  any x in stuck { held.has(x) }
}

// A step changes one authorization, so safe steps can't get from none of `stuck` to some, or back.
proof fn deadlock_is_never_crossed(
  current: [Roa],
  target: [Roa],
  stuck: [Roa],
  routes: [Route],
  steps: [Step],
  done: Int,
) {
  require is_deadlock(current, target, stuck, routes),
    adds_only(steps, target),
    0 <= done <= steps.size
  require every route in routes { is_never_dropped(current, steps, route) }
  claim every x in held_after(current, steps[..done]) { current.has(x) or target.has(x) }
  claim has_any(held_after(current, steps[..done]), stuck) == has_any(current, stuck)

  if done > 0 {
    deadlock_is_never_crossed(current, target, stuck, routes, steps, done - 1)
    earlier = held_after(current, steps[..done - 1])
    later = held_after(current, steps[..done])
    prove later == applied(earlier, steps[done - 1])
    match steps[done - 1] {
      :add(added) => never_alone(current, target, stuck, routes, later, added)
      :remove(removed) => never_alone(current, target, stuck, routes, earlier, removed)
    }
  }
}

proof fn never_alone(
  current: [Roa],
  target: [Roa],
  stuck: [Roa],
  routes: [Route],
  held: [Roa],
  one: Roa,
) {
  require is_deadlock(current, target, stuck, routes)
  require every x in held { current.has(x) or target.has(x) }
  require every route in routes {
    state_under(current, route) == :invalid or state_under(held, route) != :invalid
  }

  claim if stuck.has(one) and held.has(one) {
    any other in stuck { other != one and held.has(other) }
  }
}

proof fn deadlock_has_no_order(current: [Roa], target: [Roa], stuck: [Roa], routes: [Route]) {
  require is_deadlock(current, target, stuck, routes)
  claim if has_any(current, stuck) != has_any(target, stuck) {
    has_no_safe_order(current, target, routes)
  }

  prove every steps: [Step] {
    if adds_only(steps, target)
        and leads_to(current, steps, target)
        and every route in routes { is_never_dropped(current, steps, route) } {
      has_any(current, stuck) == has_any(target, stuck)
    }
  } by {
    deadlock_is_never_crossed(current, target, stuck, routes, steps, steps.size)
  }
}

proof fn stuck_has_no_order(
  current: [Roa],
  target: [Roa],
  is_forward: Bool,
  found: Ordering,
  routes: [Route],
  named: [Route],
) {
  require every x: Roa {
    (found.order.has(x) or found.stuck.has(x))
      == (current.has(x) != is_forward and target.has(x) == is_forward)
  }

  require found.is_blocked_by(if is_forward { current } else { target }, routes)
  require every route in routes { state_under(current, route) != :invalid }
  require every route in found.blocking { named.has(route) }
  claim if found.stuck.size > 0 { has_no_safe_order(current, target, named) }

  // Nothing at the starting end or in the safe order covers a blocking route.
  prove every route in found.blocking {
    every other in current + target {
      if other.covers(route) { found.stuck.has(other) }
    }
  }

  deadlock_has_no_order(current, target, found.stuck, named)
}

// ## Showing a route's states

proof fn only_covering_counts(covering: [Roa], held: [Roa], route: Route) {
  require every x: Roa { covering.has(x) == (x.covers(route) and held.has(x)) }
  claim state_under(covering, route) == state_under(held, route)
}
