// What the operator is told about a plan, and about pushing it.
import time
import ./plan { Plan, Refusal }
import ./push { Progress }
import ./roa { Route, State }
import ./state { Wait }
import ./stopping { Stop }

pub fn describe_plan(planned: Plan, routes: [Route], retiring: [Route]) -> Text {
  var text = "Steps:\n  0: the current authorizations\n"
  waits = planned.waits_for(retiring)
  first_wait = waits.find_where(due => due.size > 0)
  for index, step in planned.steps {
    if index == first_wait { text.add(describe_keeps(planned, retiring, index)) }
    for route in waits[index] { text.add("  wait until {route} is withdrawn\n") }
    text.add("  {index + 1}: {step}\n")
  }

  text.add(if routes.is_empty() { "Routes: none\n" } else { "Routes, at each step:\n" })
  for route in routes {
    text.add("  {route}: {describe_states(planned.states_of(route))}\n")
  }

  text
}

fn describe_keeps(planned: Plan, retiring: [Route], done_at_wait: Size) -> Text {
  var text = ""
  for route in retiring {
    if planned.keep_until(route, done_at_wait) is some(number) {
      text.add("  keep {route} announced until after step {number}\n")
    }
  }

  text
}

// Joins the steps that have the same state, as in "unknown at 0, valid at 1-3".
fn describe_states(states: [State]) -> Text {
  var runs = List<Text>(), first = 0
  for step, state in states {
    if states.get(step + 1) == state { continue }
    runs.push(
      if first == step { "{state.name} at {step}" } else { "{state.name} at {first}-{step}" }
    )
    first = step + 1
  }

  runs.join(", ")
}

pub fn describe_refusal(refusal: Refusal) -> Text {
  "the plan is refused\n"
    + listed("The target set would drop these routes:", refusal.dropped_by_target)
    + listed(
      "Every order of the changes would drop one or more of these routes:",
      refusal.dropped_on_the_way,
    )
    + "If a route may be dropped, name it with --allow-drop.\n"
    + "If you'll withdraw it during the change, name it with --retire."
}

fn listed(heading: Str, routes: [Route]) -> Text {
  if routes.is_empty() { return "" }
  "{heading}\n{routes.map(route => "  {route}\n").join("")}"
}

fn with_commas(routes: [Route]) -> Text { routes.map(route => "{route}").join(", ") }

pub fn describe_progress(number: Int, total: Int, progress: Progress) -> Text {
  match progress {
    :done(step) => "Step {number} of {total} is done: {step}"
    :waiting(pause) => {
      "Step {number} of {total} waits {whole_seconds(pause)} for the registry's limit."
    }
    :waiting_as_asked(wait) => {
      source = if wait.found_in is some(file) { " That wait is saved in {file}" } else { "" }
      "Step {number} of {total} waits {length_and_end(wait)}, as the registry asked.{source}"
    }
    :waiting_to_check(pause) => {
      "There are no steps. Waiting {whole_seconds(pause)}, in case a write is on its way."
    }
    :watching(:began(:faulty(_))) =>
      "Step {number} of {total} waits for a good reading of the routes file."
    :watching(:began(:retiring(routes))) => {
      "Step {number} of {total} waits for the withdrawal of {with_commas(routes)}."
    }
    :watching(:failed_reading(why)) => {
      "roa-publisher: warning: can't use the routes file, so settling begins again: {why}"
    }
    :watching(:ended) => "Step {number} of {total} has finished waiting on the routes file."
  }
}

// This has to be true too of a read that gives up, and leaves the wait to the next push.
pub fn describe_read_wait(wait: Wait) -> Text {
  "The registry asked for a wait of {length_and_end(wait)}."
}

fn length_and_end(wait: Wait) -> Text {
  "{whole_seconds(wait.left)}, until {time.Timestamp.of(wait.end.round_up(1s)).format_fixed(0)}"
}

fn whole_seconds(length: Duration) -> Text { "{length.round_up(1s).seconds()}s" }

pub fn describe_stop(stop: Stop, total: Int) -> Text {
  next = stop.steps_done + 1
  cause = match stop.reason {
    :rejected(why) => "step {next} wasn't made: {why}"
    :in_doubt(why) => "step {next} may or may not have been made: {why}"
    :unreadable(why) => "can't read the registry: {why}"
    :unknown_wait(e) => "{e}"
    :unexpected(extra) => "the registry holds {extra}, which the plan didn't expect"
    :missing(gone) => "the registry lacks {gone}, which the plan expected"
    :would_drop(routes) => {
      "step {next} would drop {with_commas(routes)}, which the routes file now lists"
    }
    :gave_up(limit, :retiring(routes)) => {
      "step {next} waited {whole_seconds(limit)} for the withdrawal of {with_commas(routes)}"
    }
    :gave_up(limit, :faulty(why)) => {
      "step {next} waited {whole_seconds(limit)}, and the routes file can't be used: {why}"
    }
    :canceled => "the push was interrupted"
  }

  "stopped after {stop.steps_done} of {total} steps: {cause}\n"
    + "To go on from what the registry holds, push again without --current."
}
