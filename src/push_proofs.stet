// The terms that a push's claims use, and the lemmas behind them.
part of push

// ## What a push promises

spec fn writes_done() -> Int {
  Registry.write.calls.count(call => call.result is some(:done(_)))
}

spec fn has_failed_write() -> Bool {
  any Registry.write(_) returned answer { answer is not :done(_) | :busy(_) }
}

// The latest listing had exactly these.
spec fn was_seen_to_hold(expected: [Roa]) -> Bool {
  last Registry.list() returned :listed(listed) and is_same_set(listed, expected)
}

spec fn is_same_set(a: [Roa], b: [Roa]) -> Bool {
  every x: Roa { a.has(x) == b.has(x) }
}

spec fn was_seen_after(planned: Plan, steps_done: Int) -> Bool {
  0 <= steps_done <= planned.steps.size
    and was_seen_to_hold(plan.held_after(planned.current, planned.steps[..steps_done]))
}

// Making the step to `held` drops no route that's accepted before the plan and all through it.
spec fn is_harmless(planned: Plan, held: [Roa], step: Step) -> Bool {
  every route: Route {
    if roa.state_under(planned.current, route) != :invalid
        and plan.is_never_dropped(planned.current, planned.steps, route) {
      roa.state_under(plan.applied(held, step), route) != :invalid
    }
  }
}

spec fn is_listing_fresh() -> Bool {
  (after Registry.write(_) returned _ { Registry.list called })
    and (after take_turn_after(_) returned _ { Registry.list called })
    and after watch.sleep_between_readings(_) returned _ { Registry.list called }
}

// Two readings of the clock were at least this far apart.
spec fn has_waited(wait: Duration) -> Bool {
  any Clock.monotonic() returned start {
    any Clock.monotonic() returned end { end - start >= wait }
  }
}

spec fn Pace.owed_after(self, answer: Registry.write) -> Duration {
  match answer {
    :done(some(wait)) | :busy(some(wait)) => max(@gap(), wait)
    :busy(none) => max(@gap(), @window)
    else => @gap()
  }
}

// ## Why the plan's safety is the registry's

proof fn next_step_is_harmless(planned: Plan, steps_done: Int) {
  require 0 <= steps_done < planned.steps.size

  spec supposed = plan.held_after(planned.current, planned.steps[..steps_done])
  spec step = planned.steps[steps_done]
  claim every listed: [Roa] {
    if is_same_set(listed, supposed) { is_harmless(planned, listed, step) }
  } by {
    next = plan.held_after(planned.current, planned.steps[..steps_done + 1])
    prove next == plan.applied(supposed, step)
    same_sets_rate_alike(plan.applied(listed, step), next)
  }
}

proof fn same_sets_drop_alike(held: [Roa], step: Step) {
  claim every listed: [Roa] {
    if is_same_set(listed, held) {
      every route: Route {
        plan.drops(listed, step, route) == plan.drops(held, step, route)
      }
    }
  } by {
    same_sets_rate_alike(listed, held)
    same_sets_rate_alike(plan.applied(listed, step), plan.applied(held, step))
  }
}

proof fn same_sets_rate_alike(a: [Roa], b: [Roa]) {
  claim if is_same_set(a, b) {
    every route: Route { roa.state_under(a, route) == roa.state_under(b, route) }
  }
}

// ## Why a gap is enough

spec fn Pace.is_spaced_out(self, arrivals: [MonotonicTime]) -> Bool {
  every i in 1..arrivals.size { arrivals[i] - arrivals[i - 1] >= @gap() }
}

spec fn Pace.count_in_window(self, arrivals: [MonotonicTime], start: MonotonicTime) -> Int {
  arrivals.count(at => 0s <= at - start <= @window)
}

// Writes that arrive a gap or more apart never exceed the limit, wherever a window begins.
pub proof fn gaps_keep_the_limit(pace: Pace, arrivals: [MonotonicTime], start: MonotonicTime) {
  require pace.is_spaced_out(arrivals)
  claim pace.count_in_window(arrivals, start) <= pace.writes

  gaps_fill_the_window(pace, arrivals, start)
}

proof fn gaps_fill_the_window(pace: Pace, arrivals: [MonotonicTime], start: MonotonicTime) {
  require pace.is_spaced_out(arrivals)

  spec count = pace.count_in_window(arrivals, start)
  claim if count > 0 and arrivals.last() is some(latest) {
    (count - 1) * pace.gap().micros() <= min(latest - start, pace.window).micros()
  }

  if arrivals.size > 0 {
    gaps_fill_the_window(pace, arrivals[..arrivals.size - 1], start)
  }
}
