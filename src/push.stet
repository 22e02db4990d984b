// Carries out a plan, one write at a time and within the registry's limit.
part push_proofs

import rate_limit
import tasks
import ./plan { Plan, Step }
import ./registry { Registry }
import ./roa { Roa, Route }
import ./state { Wait }
import ./stopping { Reason, Stop }
import ./watch { Watch }

pub type WriteCount = Int where 1 <= it <= 1_000_000_000
pub type Period = Duration where 1ms <= it <= 8760h, "must be from 1ms to a year"

// The registry allows `writes` in any `window`. A request arrives within `timeout`, or never.
pub data Pace { writes: WriteCount, window: Period, timeout: Period }

// Writes are spaced evenly and never sent in a burst. A run can then keep the limit by waiting for
// one gap, without knowing what the run before it sent.
fn Pace.gap(self) -> Duration {
  // One write more than the limit would span this many gaps, which don't fit in a window.
  claim result.micros() * @writes > @window.micros()
  claim (result - 1ms).micros() * @writes <= @window.micros()

  @window / @writes + 1ms
}

pub type Progress =
  | done(Step)
  | waiting(Duration)  // The first step waits, in case an earlier run has just written.
  | waiting_as_asked(Wait)
  | waiting_to_check(Duration)  // There's no step, and only the last reading is left.
  | watching(watch.Event)

port WriteLimit = rate_limit.Limiter

// Makes the plan's steps, or fails with a Stop. `wait_left` is the rest of a wait that an earlier
// run was asked for. With a `route_watch`, each write follows a reading of the routes files.
// `notify` gets the number of the step concerned.
pub fn run(
  planned: Plan,
  pace: Pace,
  wait_left: Wait?,
  take route_watch: Watch?,
  notify: fn(Int, Progress),
) {
  // Each write is the plan's first step that isn't done, and none follows a write that failed.
  claim before Registry.write(step) {
    planned.steps.get(writes_done()) == step and not has_failed_write()
  } except [notify]

  claim if succeeds { writes_done() == planned.steps.size } except [notify]
  claim if fails Stop(stop) { writes_done() == stop.steps_done } except [notify]

  // If a write may or may not have been made, the Stop says so.
  claim if fails Stop(stop) and stop.reason is not :in_doubt(_) {
    every Registry.write(_) returned answer { answer is :done(_) | :busy(_) | :rejected(_) }
  } except [notify]

  // Before each write and after the last, the registry was seen to hold what the plan supposes.
  claim before Registry.write(_) { was_seen_after(planned, writes_done()) } except [notify]
  claim if succeeds { was_seen_after(planned, planned.steps.size) } except [notify]

  // So a route that the plan protects isn't dropped when the write is made to what was just seen.
  claim before Registry.write(step) {
    last Registry.list() returned :listed(listed) and is_harmless(planned, listed, step)
  } except [notify]

  // That reading is fresh, since no write or pause has come after it.
  claim before Registry.write(_) { is_listing_fresh() } except [notify]
  claim if succeeds { is_listing_fresh() } except [notify]

  // With a watch, a write follows a reading that didn't outlast the timeout. It drops no route that
  // the reading lists, unless that's allowed, and no retiring route that hasn't settled.
  claim before Registry.write(step) {
    if old route_watch is some(given) {
      last Registry.list() returned :listed(listed)
        and last watch.take_reading returned reading
        and given.permits(listed, step, reading, given.all_readings())
    }
  } except [notify]

  // The routes were read after the registry, and so after every pause. Without a watch they aren't.
  claim before Registry.write(_) {
    old route_watch is none or after Registry.list() returned _ { watch.take_reading called }
  } except [notify]

  claim if old route_watch is none { watch.RouteSource.read never called } except [notify]

  // No reading is trusted while the last write of an earlier run could still be on its way.
  claim before Registry.list() { has_waited(pace.timeout) } except [notify]

  // The first write waits for the last of an earlier run to arrive, and then for a gap.
  claim before Registry.write(_) {
    has_waited(pace.timeout + pace.gap()) and has_waited(wait_left?.left else 0s)
  } except [notify]

  // A write has arrived by the time it's answered. Every later one comes a gap or more after that,
  // and not during a wait that the answer asked for.
  claim before Registry.write(_) {
    after Registry.write(_) returned answer { has_waited(pace.owed_after(answer)) }
  } except [notify]

  // Whichever run saved a wait, and whenever, it's over. That was checked after the last reading.
  claim before Registry.write(_) {
    last state.wait_left returned none
      and after Registry.list() returned _ { state.wait_left called }
  } except [notify]

  // Each wait that the registry asks for is saved for later runs.
  claim after Registry.write(_) returned :busy(asked) {
    state.save_wait(asked else pace.window) called
  } except [notify]

  claim after Registry.write(_) returned :done(some(wait)) { state.save_wait(wait) called } except [
    notify,
  ]

  var held = copy planned.current, steps_done: Size = 0

  // The last write of an earlier run may only just have been sent.
  (own_pause, saved_pause) = (pace.timeout + pace.gap(), wait_left?.left else 0s)
  first_pause = max(own_pause, saved_pause)
  var pause = first_pause

  with WriteLimit =
      rate_limit.Limiter.new(rate_limit.WindowLimit { n: 1, per: pace.gap() }, margin: 0s) {
    if planned.steps.is_empty() {
      notify(0, :waiting_to_check(pace.timeout))
      take_turn_after(pace.timeout) catch reason { fail Stop { steps_done, reason } }
    } else {
      if wait_left is some(wait) { notify(1, :waiting_as_asked(wait)) }
      if own_pause > saved_pause { notify(1, :waiting(own_pause)) }
    }

    while planned.steps.get(steps_done) is some(step) {
      invariant writes_done() == steps_done <= planned.steps.size and not has_failed_write()
      invariant held == plan.held_after(planned.current, planned.steps[..steps_done])
      invariant (pause == first_pause and steps_done == 0) or has_waited(first_pause)
      invariant after Registry.write(_) returned answer {
        pace.owed_after(answer) <= pause or has_waited(pace.owed_after(answer))
      }

      invariant match old route_watch {
        some(given) => route_watch is some(now) and now.follows(given)
        none => route_watch is none
      }

      proof next_step_is_harmless(planned, steps_done)
      proof same_sets_drop_alike(held, step)
      outcome = try_step(step, held, pause, edit route_watch, event => {
        notify(steps_done + 1, :watching(event))
      }) catch reason {
        fail Stop { steps_done, reason }
      }

      match outcome {
        :made(asked) => {
          saved = asked.map(length => state.save_wait(length))
          step.apply(edit held)
          steps_done += 1
          pause = max(asked else 0s, pace.gap())
          notify(steps_done, :done(step))
          if saved is some(wait) and steps_done < planned.steps.size {
            notify(steps_done + 1, :waiting_as_asked(wait))
          }
        }
        :put_off(asked) => {
          wait = state.save_wait(asked else pace.window)
          pause = max(wait.left, pace.gap())
          notify(steps_done + 1, :waiting_as_asked(wait))
        }
        :held_back(wait) => {
          pause = wait.left
          notify(steps_done + 1, :waiting_as_asked(wait))
        }
        :waited_on_routes => pause = 0s
      }
    }
  }

  confirm_holds(held) catch reason { fail Stop { steps_done, reason } }
}

// `made` and `put_off` are the registry's answers to the write. After the others, none was sent.
type Outcome = made(Duration?) | put_off(Duration?) | held_back(Wait) | waited_on_routes

// Sends the step at most once, after the pause, or fails with a Reason.
fn try_step(
  step: Step,
  held: [Roa],
  pause: Duration,
  edit route_watch: Watch?,
  notify: fn(watch.Event),
) -> Outcome {
  take_turn_after(pause)
  confirm_holds(held)

  // Reading the registry can take a wait of its own, so the routes are read after it. And after a
  // wait on the routes, that reading of the registry is too old.
  if edit route_watch is some(watching) {
    if watching.wait_until_clear(step, held, notify) is :after_waiting { return :waited_on_routes }
  }

  // Another run, such as a plan, may have been asked for a wait in the meantime.
  wait_left = state.wait_left() catch e {
    fail if tasks.is_canceled() { Reason.canceled } else { Reason.unknown_wait(e) }
  }

  if wait_left is some(wait) { return :held_back(wait) }
  if tasks.is_canceled() { fail Reason.canceled }

  // A cancel waits for the answer, which says whether the step was made and may ask for a wait.
  match tasks.uncanceled(forever, () => Registry.write(step)) {
    :done(asked) => :made(asked)
    :busy(asked) => :put_off(asked)
    :rejected(why) => fail Reason.rejected(why)
    :in_doubt(why) => fail Reason.in_doubt(why)
    :timed_out | :canceled | :malformed => fail Reason.in_doubt("the call was interrupted")
  }
}

// The clock has the last word, so that the limit doesn't rest on how the limiter rounds or wakes.
fn take_turn_after(pause: Duration) {
  claim if succeeds { has_waited(pause) }

  start = Clock.monotonic()
  loop {
    left = pause - (Clock.monotonic() - start)
    if left <= 0s { return }
    WriteLimit.pause(left)
    rate_limit.wait_for_turn(WriteLimit) catch _ { fail Reason.canceled }
  }
}

// A step is only known to be safe from the state that the plan supposes. A push can take hours, so
// someone else may have changed that, and a write that was acknowledged may not have been made.
fn confirm_holds(expected: [Roa]) {
  claim if succeeds { was_seen_to_hold(expected) }

  listed = registry.read_roas() catch e {
    fail if tasks.is_canceled() { Reason.canceled } else { Reason.unreadable(e.why) }
  }

  (expected_set, listed_set) = (Set.of(expected), Set.of(listed))
  for roa in expected {
    if not listed_set.has(roa) { fail Reason.missing(roa) }
  }

  for roa in listed {
    if not expected_set.has(roa) { fail Reason.unexpected(roa) }
  }
}
