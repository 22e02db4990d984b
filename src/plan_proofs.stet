// The terms that the planner's claims use, and the lemmas behind them.
part of plan

// ## What a plan promises

pub spec fn applied(held: [Roa], step: Step) -> [Roa] {
  match step {
    :add(added) => held + [added]
    :remove(removed) => held.filter(other => other != removed)
  }
}

// What the registry holds once these steps have been made.
pub spec fn held_after(current: [Roa], steps: [Step]) -> [Roa] {
  last = steps.last() else return current
  applied(held_after(current, steps[..steps.size - 1]), last)
}

spec fn leads_to(current: [Roa], steps: [Step], target: [Roa]) -> Bool {
  every x: Roa { held_after(current, steps).has(x) == target.has(x) }
}

spec fn is_never_dropped(current: [Roa], steps: [Step], route: Route) -> Bool {
  state_under(current, route) == :invalid or every done in 0..=steps.size {
    state_under(held_after(current, steps[..done]), route) != :invalid
  }
}

spec fn is_always_valid(current: [Roa], steps: [Step], route: Route) -> Bool {
  every done in 0..=steps.size {
    state_under(held_after(current, steps[..done]), route) == :valid
  }
}

// ## Why it's safe

// `items` has each of `wanted` that isn't in `held`, once.
spec fn is_difference(items: [Roa], wanted: [Roa], held: [Roa]) -> Bool {
  items.all_distinct(x => x)
    and every x: Roa { items.has(x) == (wanted.has(x) and not held.has(x)) }
}

// No addition covers the route before one has matched it.
spec fn is_matched_first(order: [Roa], route: Route) -> Bool {
  every i in 0..order.size {
    if order[i].covers(route) {
      any j in 0..=i { order[j].matches(route) }
    }
  }
}

spec fn is_safe_so_far(base: [Roa], routes: [Route], order: [Roa], uncovered: [Route]) -> Bool {
  every route in routes {
    if state_under(base, route) == :unknown {
      is_matched_first(order, route)
        and (uncovered.has(route) or any added in order { added.matches(route) })
    }
  }
}

// The steps make the additions in `forward`, and then undo those in `backward`.
spec fn is_made_of(steps: [Step], forward: [Roa], backward: [Roa]) -> Bool {
  steps.size == forward.size + backward.size and every i in 0..steps.size {
    steps[i]
      == if i < forward.size {
        Step.add(forward[i])
      } else {
        Step.remove(backward[steps.size - 1 - i])
      }
  }
}

// `held` has just `base` and the first `count` of `order`.
spec fn is_extension(held: [Roa], base: [Roa], order: [Roa], count: Int) -> Bool {
  0 <= count <= order.size
    and every x: Roa { held.has(x) == (base.has(x) or order[..count].has(x)) }
}

// Each state is the current set with some additions, or the target with some removals undone.
proof fn state_at(
  current: [Roa],
  target: [Roa],
  forward: [Roa],
  backward: [Roa],
  steps: [Step],
  done: Int,
) {
  require is_difference(forward, target, current), is_difference(backward, current, target)
  require is_made_of(steps, forward, backward), 0 <= done <= steps.size
  claim if done <= forward.size {
    is_extension(held_after(current, steps[..done]), current, forward, done)
  }

  claim if done >= forward.size {
    is_extension(held_after(current, steps[..done]), target, backward, steps.size - done)
  }

  if done > 0 {
    state_at(current, target, forward, backward, steps, done - 1)
    prove held_after(current, steps[..done])
      == applied(held_after(current, steps[..done - 1]), steps[done - 1])
  }
}

proof fn extension_is_safe(held: [Roa], base: [Roa], order: [Roa], count: Int, route: Route) {
  require is_extension(held, base, order, count)
  claim if state_under(base, route) == :valid { state_under(held, route) == :valid }
  claim if state_under(base, route) == :unknown and is_matched_first(order, route) {
    state_under(held, route) != :invalid
  }

  if state_under(base, route) == :unknown and is_matched_first(order, route) {
    if order[..count].find_where(added => added.covers(route)) is some(first) {
      prove order[first].matches(route) and held.has(order[first])
    }
  }
}

spec fn is_protected(base: [Roa], order: [Roa], route: Route) -> Bool {
  state_under(base, route) == :valid
    or (state_under(base, route) == :unknown and is_matched_first(order, route))
}

proof fn halves_are_safe(
  current: [Roa],
  target: [Roa],
  forward: [Roa],
  backward: [Roa],
  steps: [Step],
) {
  require is_difference(forward, target, current), is_difference(backward, current, target)
  require is_made_of(steps, forward, backward)
  claim leads_to(current, steps, target)
  claim every route: Route {
    if is_protected(current, forward, route) and is_protected(target, backward, route) {
      is_never_dropped(current, steps, route)
    }
  } by {
    route_is_safe(current, target, forward, backward, steps, route)
  }

  claim every route: Route {
    if state_under(current, route) == :valid and state_under(target, route) == :valid {
      is_always_valid(current, steps, route)
    }
  } by {
    route_is_safe(current, target, forward, backward, steps, route)
  }

  state_at(current, target, forward, backward, steps, steps.size)
}

proof fn route_is_safe(
  current: [Roa],
  target: [Roa],
  forward: [Roa],
  backward: [Roa],
  steps: [Step],
  route: Route,
) {
  require is_difference(forward, target, current), is_difference(backward, current, target)
  require is_made_of(steps, forward, backward)
  claim if is_protected(current, forward, route) and is_protected(target, backward, route) {
    is_never_dropped(current, steps, route)
  }

  claim if state_under(current, route) == :valid and state_under(target, route) == :valid {
    is_always_valid(current, steps, route)
  }

  prove every done in 0..=steps.size {
    state = state_under(held_after(current, steps[..done]), route)
    (if is_protected(current, forward, route) and is_protected(target, backward, route) {
      state != :invalid
    })
      and (if state_under(current, route) == :valid and state_under(target, route) == :valid {
        state == :valid
      })
  } by {
    state_at(current, target, forward, backward, steps, done)
    if done <= forward.size {
      extension_is_safe(held_after(current, steps[..done]), current, forward, done, route)
    } else {
      extension_is_safe(
        held_after(current, steps[..done]),
        target,
        backward,
        steps.size - done,
        route,
      )
    }
  }
}

// ## Showing a route's states

proof fn only_covering_counts(covering: [Roa], held: [Roa], route: Route) {
  require every x: Roa { covering.has(x) == (x.covers(route) and held.has(x)) }
  claim state_under(covering, route) == state_under(held, route)
}
