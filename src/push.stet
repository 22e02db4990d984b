// Carries out a plan, one write at a time and within the registry's limit.
import rate_limit
import tasks
import ./plan { Plan, Step }
import ./registry { Registry }
import ./roa { Roa }
import ./state

pub type WriteCount = Int where 1 <= it <= 1_000_000_000
pub type Period = Duration where 1ms <= it <= 8760h, "must be from 1ms to a year"

// The registry allows `writes` in any `window`. A request arrives within `timeout`, or never.
pub data Pace { writes: WriteCount, window: Period, timeout: Period }

// Writes are spaced evenly and never sent in a burst. A run can then keep the limit by waiting for
// one gap, without knowing what the run before it sent.
fn Pace.gap(self) -> Duration {
  // One write more than the limit would span this many gaps, which don't fit in a window.
  claim result.micros() * @writes > @window.micros()

  @window / @writes + 1ms
}

// Why a push ended early, after `steps_done` steps. Only `in_doubt` may have made the next one too.
pub data Stop { steps_done: Size, reason: Reason }

pub type Reason =
  | rejected(Text)
  | in_doubt(Text)
  | unreadable(Text)
  | unexpected(Roa)  // The registry has this, and the plan supposes that it doesn't.
  | missing(Roa)
  | canceled

pub type Progress = done(Step) | waiting(Duration)

port WriteLimit = rate_limit.Limiter

// Makes the plan's steps, or fails with a Stop. `wait_left` is the rest of a wait that an earlier
// run was asked for. `notify` gets the number of the step concerned.
pub fn run(planned: Plan, pace: Pace, wait_left: Duration, notify: fn(Int, Progress)) {
  // Each write is the plan's first step that isn't done, and none follows a write that failed.
  claim before Registry.write(step) {
    planned.steps.get(writes_done()) == step and not has_failed_write()
  } except [notify]

  claim if succeeds { writes_done() == planned.steps.size } except [notify]
  claim if fails Stop(stop) { writes_done() == stop.steps_done } except [notify]

  var held = copy planned.current
  with WriteLimit =
      rate_limit.Limiter.new(rate_limit.WindowLimit { n: 1, per: pace.gap() }, margin: 0s) {
    // The last write of an earlier run may only just have been sent.
    first_wait = max(pace.timeout + pace.gap(), wait_left)
    WriteLimit.pause(first_wait)
    if not planned.steps.is_empty() { notify(1, :waiting(first_wait)) }

    for index, step in planned.steps {
      invariant writes_done() == index and not has_failed_write()

      make_step(step, held, pace, wait => notify(index + 1, :waiting(wait))) catch reason {
        fail Stop { steps_done: index, reason }
      }

      step.apply(edit held)
      notify(index + 1, :done(step))
    }
  }

  confirm_holds(held) catch reason { fail Stop { steps_done: planned.steps.size, reason } }
}

spec fn writes_done() -> Int {
  Registry.write.calls.count(call => call.result is some(:done))
}

spec fn has_failed_write() -> Bool {
  any Registry.write(_) returned answer { answer is not :done | :busy(_) }
}

// Sends the step until the registry stops asking for a wait.
fn make_step(step: Step, held: [Roa], pace: Pace, on_wait: fn(Duration)) {
  loop {
    rate_limit.wait_for_turn(WriteLimit) catch _ { fail Reason.canceled }
    confirm_holds(held)
    if tasks.is_canceled() { fail Reason.canceled }

    // A cancel waits for the answer, which says whether the step was made and may ask for a wait.
    answer = tasks.uncanceled(forever, () => Registry.write(step))

    // The registry counted the write when it arrived, which may have been just before its answer.
    WriteLimit.pause(pace.gap())

    match answer {
      :done => return
      :busy(asked) => {
        wait = asked else pace.window
        WriteLimit.pause(wait)
        state.save_wait(wait)
        on_wait(wait)
      }
      :rejected(why) => fail Reason.rejected(why)
      :in_doubt(why) => fail Reason.in_doubt(why)
      :timed_out | :canceled | :malformed => fail Reason.in_doubt("the call was interrupted")
    }
  }
}

// A step is only known to be safe from the state that the plan supposes. A push can take hours, so
// someone else may have changed that, and a write that was acknowledged may not have been made.
fn confirm_holds(expected: [Roa]) {
  listed = registry.read_roas() catch e {
    fail if tasks.is_canceled() { Reason.canceled } else { Reason.unreadable(e.why) }
  }

  (expected_set, listed_set) = (Set.of(expected), Set.of(listed))
  for roa in expected {
    if not listed_set.has(roa) { fail Reason.missing(roa) }
  }

  for roa in listed {
    if not expected_set.has(roa) { fail Reason.unexpected(roa) }
  }
}
