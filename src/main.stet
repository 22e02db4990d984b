// roa-publisher changes a set of route origin authorizations in an order that drops no route.
import cli
import io
import sockets
import tasks
import ./exit { Failure, Problem }
import ./options { Command, Inputs, Limit, Options, Patience, is_just_the_named }
import ./command_plan { ShownPlan, show_plan }
import ./push
import ./registry { Registry }
import ./report
import ./routes_files { RoutesFiles }
import ./settling { Settling }
import ./state
import ./watch { RoutesFile, Watch }

// Every write is made by push.run, for push_plan, so their claims cover them all.
claim never uses Registry.write except [push.run]
claim never uses push.run except [push_plan]
claim never uses network except [registry.Api.list, registry.Api.write]

// Before a push begins, only show_plan reads the registry, and it checks the files first.
claim never uses Registry.list except [command_plan.read_current, push.run]
claim never uses command_plan.read_current except [show_plan]

// The routes are read once for the plan, and after that only by a push's watch.
claim never uses RoutesFiles.read_routes except [show_plan, RoutesFile.read]
claim never uses RoutesFile.read except [watch.take_reading]

fn watch_for(shown: ShownPlan, patience: Patience, timeout: Duration) -> Watch? {
  if shown.retiring.is_empty() { return none }

  Watch {
    settling: Settling(shown.retiring, patience.settle, patience.poll, shown.reading),
    allowed: shown.allowed,
    timeout,
    give_up: patience.give_up,
  }
}

// Two pushes at once would each keep the limit, but break it together.
fn lock_out_other_pushes() -> io.Lock {
  io.lock("{state.folder()}/push.lock", wait: 0s) catch e {
    fail match e {
      io.Error { reason: :busy, .. } => Failure {
        problem: :stopped,
        message: "another push is running",
      }
      else => Failure { problem: :bad_input, message: "can't lock out other pushes: {e}" }
    }
  }
}

fn read_wait_left() -> state.Wait? {
  state.wait_left() catch e { fail Failure { problem: :bad_input, message: "{e}" } }
}

fn push_plan(inputs: Inputs, limit: Limit, patience: Patience) {
  // It pushes the plan that was shown, at the operator's pace and after any saved wait.
  claim before push.run(planned, pace, wait_left, _, _) {
    last show_plan(inputs) returned shown
      and planned == shown.planned
      and pace == push.Pace { writes: limit.limit, window: limit.window, timeout: inputs.timeout }
      and last state.wait_left returned wait_left
  }

  // With any --retire, it watches the routes files as the operator asked, from the plan's reading
  // on.
  claim before push.run(_, _, _, route_watch, _) {
    match route_watch {
      none => inputs.retire.is_empty()
      some(given) => {
        inputs.retire.size > 0
          and is_just_the_named(given.settling.retiring, inputs.retire)
          and is_just_the_named(given.allowed, inputs.allow_drop)
          and given.timeout == inputs.timeout
          and given.settling.settle == patience.settle
          and given.settling.poll == patience.poll
          and last show_plan(inputs) returned shown
          and given.settling.readings == [shown.reading]
      }
    }
  }

  claim before show_plan(_) { lock_out_other_pushes returned _ }
  claim show_plan.calls.size <= 1 and push.run.calls.size <= 1

  // The Problem, which picks the exit code, is true to how the push ended.
  claim succeeds == push.run returned _
  claim if fails Failure(failure) and failure.problem is :refused | :bad_input {
    push.run never called
  }

  claim (fails Failure { problem: :in_doubt, .. })
    == push.run failed push.Stop { reason: :in_doubt(_), .. }

  if inputs.retire.size > 0 and patience.give_up <= patience.settle {
    fail Failure { problem: :bad_input, message: "--give-up has to be longer than --settle" }
  }

  api = registry.connect(inputs.timeout)
  (_lock, shown, wait_left) = (
    lock_out_other_pushes(),
    show_plan(inputs),
    read_wait_left(),
  ) catch failure {
    if not tasks.is_canceled() { fail failure }
    fail Failure { problem: :stopped, message: "the push was interrupted before its first step" }
  }

  total = shown.planned.steps.size
  pace = push.Pace { writes: limit.limit, window: limit.window, timeout: inputs.timeout }
  route_watch = watch_for(shown, patience, inputs.timeout)
  with Registry = api, RoutesFile = copy shown.files {
    push.run(shown.planned, pace, wait_left, route_watch, (number, progress) => {
      io.print_error(report.describe_progress(number, total, progress))
    }) catch stop {
      problem: Problem = if stop.reason is :in_doubt(_) { :in_doubt } else { :stopped }
      fail Failure { problem, message: report.describe_stop(stop, total) }
    }
  }

  io.print_error("The registry holds the target set.")
}

fn run(command: Command) -> u8 {
  // So `plan` writes nothing, since every write is made by way of push_plan.
  claim if command is :plan(_) { push_plan never called }

  match command {
    :plan(inputs) => exit.code_of(() => { _ = show_plan(inputs) })
    :push(inputs, limit, patience) => {
      // A write that's under way gets its answer, and then there's time to save a wait and report.
      grace = inputs.timeout + 5s
      (exit_code, _) = sockets.until_signal([:int, :term, :hup], grace, () => {
        exit.code_of(() => push_plan(inputs, limit, patience))
      })

      exit_code
    }
  }
}

fn main() -> u8 {
  given = cli.read<Options>("roa-publisher", reject_repeats: true) catch e { return cli.report(e) }

  run(given.command)
}
