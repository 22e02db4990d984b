import random
import ./report
import ./samples

fn steps_for(current: [Str], target: [Str], routes: [Str]) -> List<Text> {
  make(samples.roas(current), samples.roas(target), samples.routes(routes)).steps
    .map(step => "{step}")
}

test "a tighter authorization is added before the loose one is removed" {
  expect steps_for(["10.0.0.0/16-24 AS1"], ["10.0.0.0/16 AS1"], ["10.0.0.0/16 AS1"])
    == ["add 10.0.0.0/16-16 AS1", "remove 10.0.0.0/16-24 AS1"]
}

test "a customer's route is authorized before the block around it, and withdrawn after it" {
  both: [Str] = ["2001:db8::/32 AS1", "2001:db8:1::/48 AS2"]
  expect steps_for([], both, both) == ["add 2001:db8:1::/48-48 AS2", "add 2001:db8::/32-32 AS1"]
  expect steps_for(both, [], both)
    == ["remove 2001:db8::/32-32 AS1", "remove 2001:db8:1::/48-48 AS2"]
}

test "a shorter prefix goes first if it's the one that matches" {
  expect steps_for([], ["10.1.0.0/16 AS2", "10.0.0.0/8-16 AS1"], ["10.1.0.0/16 AS1"])
    == ["add 10.0.0.0/8-16 AS1", "add 10.1.0.0/16-16 AS2"]
}

test "a prefix with two origins can't get its first authorization, or lose its last" {
  both: [Str] = ["10.0.0.0/8 AS1", "10.0.0.0/8 AS2"]
  refusal = Refusal { dropped_by_target: [], dropped_on_the_way: samples.routes(both) }
  expect refusal_of([], both, both) == refusal
  expect refusal_of(both, [], both) == refusal
}

test "a target that drops a valid or an unknown route is refused" {
  route: [Str] = ["10.0.0.0/8 AS1"]
  refusal = Refusal { dropped_by_target: samples.routes(route), dropped_on_the_way: [] }
  expect refusal_of(route, ["10.0.0.0/8 AS2"], route) == refusal
  expect refusal_of([], ["10.0.0.0/8 AS2"], route) == refusal
}

fn refusal_of(current: [Str], target: [Str], routes: [Str]) -> Refusal? {
  _ = make(samples.roas(current), samples.roas(target), samples.routes(routes)) catch e { return e }

  none
}

test "a route that's invalid already doesn't block a plan" {
  expect steps_for(["10.0.0.0/8 AS1"], ["10.0.0.0/8 AS2"], ["10.0.0.0/8 AS3"]).size == 2
}

test "repeats and unchanged authorizations make no steps" {
  (kept, new) = ("10.0.0.0/8 AS1", "11.0.0.0/8 AS1")
  expect steps_for([kept, kept], [new, kept, new], []) == ["add 11.0.0.0/8-8 AS1"]
  expect steps_for([], [], []).is_empty()
}

// ## Retiring routes

fn steps_with_waits(current: [Str], target: [Str], routes: [Str], retiring: [Str]) -> List<Text> {
  leaving = samples.routes(retiring)
  plan = choose(samples.roas(current), samples.roas(target), samples.routes(routes), leaving)
  waits = plan.waits_for(leaving)
  var lines = List<Text>()
  for at, step in plan.steps {
    lines.append(waits[at].map(route => "wait for {route}"))
    lines.push("{step}")
  }

  lines
}

test "an addition that's safe comes before the first wait, even if it needs another first" {
  target: [Str] = ["11.0.0.0/24 AS2", "10.1.0.0/16 AS2", "10.0.0.0/8-16 AS1"]
  expect steps_with_waits([], target, [], ["10.1.0.0/16 AS1", "11.0.0.0/24 AS1"]) == [
    "add 10.0.0.0/8-16 AS1",
    "add 10.1.0.0/16-16 AS2",
    "wait for 11.0.0.0/24 AS1",
    "add 11.0.0.0/24-24 AS2",
  ]
}

test "an addition that only a later one makes safe stays behind the wait" {
  target: [Str] = ["10.1.0.0/16 AS2", "10.0.0.0/8-16 AS1"]
  expect steps_with_waits([], target, ["10.1.0.0/16 AS1"], ["10.2.0.0/16 AS3"])
    == ["wait for 10.2.0.0/16 AS3", "add 10.0.0.0/8-16 AS1", "add 10.1.0.0/16-16 AS2"]
}

// ## Against a search of every order

data Change { current: List<Roa>, target: List<Roa>, routes: List<Route> }

// The prefixes and origins are few, so that most changes overlap.
fn random_change(seed: u64) -> Change {
  var rng = random.new(seed), change = Change { current: [], target: [], routes: [] }
  prefixes: [Str] = ["10.0.0.0/8", "10.0.0.0/9", "10.128.0.0/9", "10.0.0.0/10", "a00::/8"]
  for _ in 0..rng.below(8) {
    limit = if rng.below(2) == 0 { "" } else { "-10" }
    drawn = Roa.parse("{prefixes[rng.below(5)]}{limit} AS{1 + rng.below(2)}")
    side = rng.below(7)
    if side <= 3 { change.current.push(drawn) }
    if side >= 3 { change.target.push(drawn) }
  }

  for _ in 0..rng.below(5) {
    change.routes.push(Route.parse("{prefixes[rng.below(5)]} AS{1 + rng.below(2)}"))
  }

  change
}

fn Change.is_harmed_by(self, held: [Roa], route: Route) -> Bool {
  (before, now) = (roa.validate(@current, route), roa.validate(held, route))
  is_valid_at_both_ends = before == :valid and roa.validate(@target, route) == :valid
  (before != :invalid and now == :invalid) or (is_valid_at_both_ends and now != :valid)
}

// Tries every order of the remaining changes, including those that remove before they add.
fn Change.can_finish_from(self, held: [Roa]) -> Bool {
  if @routes.any(route => @is_harmed_by(held, route)) { return false }
  Set.of(held) == Set.of(@target)
    or @target.any(new => not held.has(new) and @can_finish_from((copy held) + [new]))
    or held.any(gone => not @target.has(gone) and @can_finish_from(held.filter(it => it != gone)))
}

test "a plan is safe and exact, and is refused only if no order is safe" (seed: u64) {
  change = random_change(seed)
  plan = make(change.current, change.target, change.routes) catch refusal {
    expect not change.can_finish_from(change.current)

    // The routes that it names are the cause: they alone leave no order, and the rest leave one.
    named = refusal.dropped_by_target + refusal.dropped_on_the_way
    others = change.routes.filter(route => not named.has(route))
    expect not Change { ..change, routes: named }.can_finish_from(change.current)
    expect Change { ..change, routes: others }.can_finish_from(change.current)
    return
  }

  var held = Set.of(change.current)
  for done, step in plan.steps {
    // A run that stopped here can always be finished by another.
    expect make(held.keys(), change.target, change.routes).steps.size == plan.steps.size - done

    match step {
      :add(added) => {
        expect change.target.has(added) and not held.has(added)
        held.add(added)
      }
      :remove(removed) => {
        expect held.has(removed) and not change.target.has(removed)
        _ = held.swap_remove(removed)
      }
    }

    for route in change.routes {
      expect not change.is_harmed_by(held.keys(), route)
      expect plan.states_of(route)[done + 1] == roa.validate(held.keys(), route)
    }
  }

  expect held == Set.of(change.target)
  expect make(change.current.reversed(), change.target.reversed(), change.routes.reversed()).steps
    == plan.steps
}

// Makes additions that drop none of the routes, for as long as there are any.
fn Change.with_safe_additions(self) -> Set<Roa> {
  var held = copy @current
  loop {
    next = @target.first_where(new => {
      with_new = held + [new]
      not held.has(new) and not @routes.any(route => @is_harmed_by(with_new, route))
    }) else return Set.of(held)

    held.push(next)
  }
}

fn check_retiring(change: Change, retiring: [Route]) {
  Change { current, target, routes } = change
  with_all = Change { ..change, routes: routes + retiring }
  plan = choose(current, target, routes, retiring) catch refusal {
    expect make(current, target, routes) fails Refusal(same) and same == refusal
    return
  }

  waits = plan.waits_for(retiring)
  if with_all.can_finish_from(current) {
    expect plan.steps == make(current, target, with_all.routes).steps
    expect waits.all(routes_due => routes_due.is_empty())
    return
  }

  first_wait = waits.find_where(routes_due => routes_due.size > 0) else panic("there's no wait")
  var held = copy current
  for done, step in plan.steps {
    before = copy held
    step.apply(edit held)
    expect not routes.any(route => change.is_harmed_by(held, route))
    expect waits[done] == retiring.filter(route => {
      roa.validate(before, route) != :invalid and roa.validate(held, route) == :invalid
    })
  }

  expect Set.of(held) == Set.of(target)

  // The safe additions come first, and the rest is as if the routes could just be dropped.
  safe = with_all.with_safe_additions().difference(Set.of(current))
  expect safe.size <= first_wait
  expect Set.of(plan.steps[..safe.size]) == Set.of(safe.map(added => Step.add(added)))
  expect plan.steps[safe.size..]
    == make(current, target, routes).steps.filter(step => not safe.has(step.subject()))
}

test "retiring routes are protected if they can be, and else wait for the safe additions" (
  seed: u32,
) {
  for offset in 0..20 {
    change = random_change(u64(seed) * 20 + u64(offset))
    routes = Set.of(change.routes).keys()
    for count in 0..=routes.size {
      check_retiring(Change { ..change, routes: copy routes[count..] }, routes[..count])
    }
  }
}

// Switches each retiring route to another origin when the printed plan says that it may: at the
// first wait, or else after the step that its keep line names.
fn check_advice(change: Change, retiring: [Route]) {
  plan = choose(change.current, change.target, change.routes, retiring) catch _ { return }
  shown = report.describe_plan(plan, change.routes, retiring)
  (before_wait, some(_)) = shown.cut_text("  wait until") else {
    expect not shown.contains("keep")
    return
  }

  done_at_wait = before_wait.count(": add ") + before_wait.count(": remove ")
  for route in retiring {
    kept_until = before_wait.cut_text("  keep {route} announced until after step ").1
    switched_after = kept_until?.cut('\n').0.to_int() else done_at_wait
    expect kept_until is none or switched_after > done_at_wait

    // A route that's invalid already has no traffic to lose.
    if roa.validate(change.current, route) == :invalid { continue }
    expect not plan.states_of(route)[..=switched_after].has(:invalid)

    successor = Route { ..route, origin: 3 - route.origin }
    if roa.validate(change.target, successor) == :valid {
      expect plan.states_of(successor)[switched_after] != :invalid
    }
  }
}

test "switching each route when the plan says leaves its prefix reachable" (seed: u32) {
  for offset in 0..200 {
    change = random_change(u64(seed) * 200 + u64(offset))
    routes = Set.of(change.routes).keys()
    for count in 1..=routes.size {
      check_advice(Change { ..change, routes: copy routes[count..] }, routes[..count])
    }
  }
}
