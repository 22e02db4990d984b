// The `push` command: shows the plan, and gives it to push.run with all that the options ask for.
import io
import tasks
import ./command_plan { ShownPlan, show_plan }
import ./exit { Failure, Problem }
import ./options { Inputs, Limit, Patience, is_just_the_named }
import ./push
import ./registry { Registry }
import ./report
import ./settling { Settling }
import ./state
import ./stopping { Stop }
import ./watch { RouteSource, Watch }

pub fn push_plan(inputs: Inputs, limit: Limit, patience: Patience) {
  // It pushes the plan that was shown, at the operator's pace and after any saved wait.
  claim before push.run(planned, pace, wait_left, _, _) {
    last show_plan(inputs) returned shown
      and planned == shown.planned
      and pace == push.Pace { writes: limit.limit, window: limit.window, timeout: inputs.timeout }
      and last state.wait_left returned wait_left
  }

  // With any --retire, it watches the routes files as the operator asked, from the plan's reading
  // on.
  claim before push.run(_, _, _, route_watch, _) {
    match route_watch {
      none => inputs.retire.is_empty()
      some(given) => {
        inputs.retire.size > 0
          and is_just_the_named(given.settling.retiring, inputs.retire)
          and is_just_the_named(given.allowed, inputs.allow_drop)
          and given.poll == patience.poll
          and given.timeout == inputs.timeout
          and given.settling.settle == patience.settle
          and given.settling.max_interval == patience.poll
          and last show_plan(inputs) returned shown
          and given.settling.readings == [shown.reading]
      }
    }
  }

  claim before show_plan(_) { state.lock_out_other_pushes returned _ }
  claim show_plan.calls.size <= 1 and push.run.calls.size <= 1

  // The Problem, which picks the exit code, is true to how the push ended.
  claim succeeds == push.run returned _
  claim if fails Failure(failure) and failure.problem is :refused | :bad_input {
    push.run never called
  }

  claim (fails Failure { problem: :in_doubt, .. })
    == push.run failed Stop { reason: :in_doubt(_), .. }

  if inputs.retire.size > 0 and patience.give_up <= patience.settle {
    fail Failure { problem: :bad_input, message: "--give-up has to be longer than --settle" }
  }

  api = registry.connect(inputs.timeout)
  (_lock, shown, wait_left) = (
    state.lock_out_other_pushes(),
    show_plan(inputs),
    read_wait_left(),
  ) catch failure {
    if not tasks.is_canceled() { fail failure }
    fail Failure { problem: :stopped, message: "the push was interrupted before its first step" }
  }

  total = shown.planned.steps.size
  pace = push.Pace { writes: limit.limit, window: limit.window, timeout: inputs.timeout }
  route_watch = watch_for(shown, patience, inputs.timeout)
  with Registry = api, RouteSource = copy shown.files {
    push.run(shown.planned, pace, wait_left, route_watch, (number, progress) => {
      io.print_error(report.describe_progress(number, total, progress))
    }) catch stop {
      problem: Problem = if stop.reason is :in_doubt(_) { :in_doubt } else { :stopped }
      fail Failure { problem, message: report.describe_stop(stop, total) }
    }
  }

  io.print_error("The registry holds the target set.")
}

fn watch_for(shown: ShownPlan, patience: Patience, timeout: Duration) -> Watch? {
  if shown.retiring.is_empty() { return none }

  Watch {
    settling: Settling(shown.retiring, patience.settle, patience.poll, shown.reading),
    allowed: shown.allowed,
    poll: patience.poll,
    timeout,
    give_up: patience.give_up,
  }
}

fn read_wait_left() -> state.Wait? {
  state.wait_left() catch e { fail Failure { problem: :bad_input, message: "{e}" } }
}
