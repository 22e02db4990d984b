// roa-publisher changes a set of route origin authorizations in an order that drops no route.
part main_proofs

import cli
import io
import sockets
import tasks
import ./exit { Failure, Problem }
import ./list_file { Fault, read_list }
import ./options { Command, Inputs, Limit, Options, Patience }
import ./plan { Plan }
import ./push
import ./registry { Registry }
import ./report
import ./roa { Roa, Route }
import ./routes_files { RoutesFiles, announced }
import ./settling { Reading, Settling }
import ./state
import ./watch { RoutesFile, Watch }

// Every write is made by push.run, for push_plan, so their claims cover them all.
claim never uses Registry.write except [push.run]
claim never uses push.run except [push_plan]
claim never uses network except [registry.Api.list, registry.Api.write]

// Before a push begins, only show_plan reads the registry, and it checks the files first.
claim never uses Registry.list except [read_current, push.run]
claim never uses read_current except [show_plan]

// The routes are read once for the plan, and after that only by a push's watch.
claim never uses RoutesFiles.read_routes except [show_plan, RoutesFile.read]
claim never uses RoutesFile.read except [watch.take_reading]

// Returns the routes that an option names, once each and in its order.
fn routes_named(option: Str, texts: [Text]) -> List<Route> {
  claim if succeeds {
    is_just_the_named(result, texts) and result.is_empty() == texts.is_empty()
  }

  var routes = List<Route>()
  for at, text in texts {
    invariant is_just_the_named(routes, texts[..at]) and routes.is_empty() == (at == 0)

    route = Route.parse(text) catch mistake {
      fail Failure { problem: :bad_input, message: "{option} {text}: {mistake.message}" }
    }

    routes.push_unique(route)
  }

  routes
}

fn connect(timeout: Duration) -> registry.Api {
  registry.from_env(timeout) catch e { fail Failure { problem: :bad_input, message: "{e}" } }
}

fn bad_file(fault: Fault) -> Failure { Failure { problem: :bad_input, message: fault.message() } }

fn read_current(inputs: Inputs) -> List<Roa> {
  claim if succeeds {
    match inputs.current {
      some(file) => read_list<Roa>(file, _) returned result
      none => registry.read_roas returned result
    }
  }

  if inputs.current is some(file) {
    return read_list(file, line => Roa.parse(line)) catch fault { fail bad_file(fault) }
  }

  with Registry = connect(inputs.timeout) {
    registry.read_roas() catch e {
      fail Failure { problem: :stopped, message: "can't read the registry: {e.why}" }
    }
  }
}

// A plan that has been shown, and what it was made from.
data ShownPlan {
  planned: Plan,
  retiring: List<Route>,
  allowed: List<Route>,
  reading: Reading,
  files: RoutesFiles,
}

fn show_plan(inputs: Inputs) -> ShownPlan {
  // The planner gets the operator's own sets, every announced route that may not be dropped, and
  // the retiring routes whether or not they're announced.
  claim before plan.choose(current, target, routes, retiring) {
    read_current(inputs) returned current
      and read_list<Roa>(inputs.target, _) returned target
      and is_just_the_named(retiring, inputs.retire)
      and routes_files.has_read_all(inputs.routes, inputs.allow_empty_routes)
      and is_all_but_named(routes, announced(), inputs)
  }

  // No file counts for less than another. Whichever lists a route, only an option gives it up.
  claim before plan.choose(_, _, routes, retiring) {
    every read_list<Route>(_, _) returned entries {
      every route in entries {
        routes.has(route) or retiring.has(route) or is_named(route, inputs.allow_drop)
      }
    }
  }

  // A file with no entries may be a failed export. Unless the operator gave the flag for its
  // kind, the registry isn't asked and nothing is planned.
  claim before read_current(_) { has_usable_files(inputs) }
  claim before plan.make(_, target, _, _) {
    has_usable_files(inputs) and (target.size > 0 or inputs.allow_empty_target)
  }

  // A file that can't be read or parsed exits with 2, and no failure here leaves a write in doubt.
  claim if read_list<Roa> failed _ or read_list<Route> failed _ {
    fails Failure { problem: :bad_input, .. }
  }

  claim never fails Failure { problem: :in_doubt, .. }

  // The routes are read once, and the result has that reading and the routes that options name.
  claim RoutesFiles.read_routes.calls.size <= 1
  claim if succeeds {
    is_just_the_named(result.retiring, inputs.retire)
      and result.retiring.is_empty() == inputs.retire.is_empty()
      and is_just_the_named(result.allowed, inputs.allow_drop)
      and result.reading.contents is :listed(routes)
      and routes_files.is_from_files(routes, inputs.routes, inputs.allow_empty_routes)
  }

  // A push can go on reading the same files, knowing which of them had entries.
  claim if succeeds {
    result.files.files == inputs.routes
      and result.files.allow_empty == inputs.allow_empty_routes
      and result.files.remembers_entries()
  }

  claim if succeeds {
    after RoutesFiles.read_routes returned _ {
      any Clock.monotonic returned at { at == result.reading.at }
    }
  }

  // The result is the planner's, and it's printed with the states of all the announced routes.
  claim if succeeds {
    last plan.choose returned planned and planned == result.planned
  }

  claim if succeeds {
    io.printed()
      == report.describe_plan(result.planned, Set.of(announced()).keys(), result.retiring)
  }

  target = read_list(inputs.target, line => Roa.parse(line)) catch fault { fail bad_file(fault) }
  if target.is_empty() and not inputs.allow_empty_target {
    fail bad_file(list_file.no_entries_in(inputs.target, "--allow-empty-target"))
  }

  var files = RoutesFiles(inputs.routes, inputs.allow_empty_routes)
  routes = files.read_routes() catch fault { fail bad_file(fault) }
  reading = Reading { contents: :listed(routes), at: Clock.monotonic() }

  allowed = routes_named("--allow-drop", inputs.allow_drop)
  retiring = routes_named("--retire", inputs.retire)
  if retiring.first_where(route => allowed.has(route)) is some(route) {
    fail Failure { problem: :bad_input, message: "--retire and --allow-drop both name {route}" }
  }

  protected = routes.filter(route => not allowed.has(route) and not retiring.has(route))
  prove is_all_but_named(protected, routes, inputs)
  current = read_current(inputs)

  planned = plan.choose(current, target, protected, retiring) catch refusal {
    fail Failure { problem: :refused, message: report.describe_refusal(refusal) }
  }

  io.write_stdout(report.describe_plan(planned, routes, retiring)) catch e {
    fail Failure { problem: :stopped, message: "can't show the plan: {e.text()}" }
  }

  ShownPlan { planned, retiring, allowed, reading, files }
}

fn ShownPlan.route_watch(self, patience: Patience, timeout: Duration) -> Watch? {
  if @retiring.is_empty() { return none }

  Watch {
    settling: Settling(@retiring, patience.settle, patience.poll, @reading),
    allowed: @allowed,
    timeout,
    give_up: patience.give_up,
  }
}

// Two pushes at once would each keep the limit, but break it together.
fn lock_out_other_pushes() -> io.Lock {
  io.lock("{state.folder()}/push.lock", wait: 0s) catch e {
    fail match e {
      io.Error { reason: :busy, .. } => Failure {
        problem: :stopped,
        message: "another push is running",
      }
      else => Failure { problem: :bad_input, message: "can't lock out other pushes: {e}" }
    }
  }
}

fn read_wait_left() -> state.Wait? {
  state.wait_left() catch e { fail Failure { problem: :bad_input, message: "{e}" } }
}

fn push_plan(inputs: Inputs, limit: Limit, patience: Patience) {
  // It pushes the plan that was shown, at the operator's pace and after any saved wait.
  claim before push.run(planned, pace, wait_left, _, _) {
    last show_plan(inputs) returned shown
      and planned == shown.planned
      and pace == push.Pace { writes: limit.limit, window: limit.window, timeout: inputs.timeout }
      and last state.wait_left returned wait_left
  }

  // With any --retire, it watches the routes files as the operator asked, from the plan's reading
  // on.
  claim before push.run(_, _, _, route_watch, _) {
    match route_watch {
      none => inputs.retire.is_empty()
      some(given) => {
        inputs.retire.size > 0
          and is_just_the_named(given.settling.retiring, inputs.retire)
          and is_just_the_named(given.allowed, inputs.allow_drop)
          and given.timeout == inputs.timeout
          and given.settling.settle == patience.settle
          and given.settling.poll == patience.poll
          and last show_plan(inputs) returned shown
          and given.settling.readings == [shown.reading]
      }
    }
  }

  claim before show_plan(_) { lock_out_other_pushes returned _ }
  claim show_plan.calls.size <= 1 and push.run.calls.size <= 1

  // The Problem, which picks the exit code, is true to how the push ended.
  claim succeeds == push.run returned _
  claim if fails Failure(failure) and failure.problem is :refused | :bad_input {
    push.run never called
  }

  claim (fails Failure { problem: :in_doubt, .. })
    == push.run failed push.Stop { reason: :in_doubt(_), .. }

  if inputs.retire.size > 0 and patience.give_up <= patience.settle {
    fail Failure { problem: :bad_input, message: "--give-up has to be longer than --settle" }
  }

  api = connect(inputs.timeout)
  (_lock, shown, wait_left) = (
    lock_out_other_pushes(),
    show_plan(inputs),
    read_wait_left(),
  ) catch failure {
    if not tasks.is_canceled() { fail failure }
    fail Failure { problem: :stopped, message: "the push was interrupted before its first step" }
  }

  total = shown.planned.steps.size
  pace = push.Pace { writes: limit.limit, window: limit.window, timeout: inputs.timeout }
  route_watch = shown.route_watch(patience, inputs.timeout)
  with Registry = api, RoutesFile = copy shown.files {
    push.run(shown.planned, pace, wait_left, route_watch, (number, progress) => {
      io.print_error(report.describe_progress(number, total, progress))
    }) catch stop {
      problem: Problem = if stop.reason is :in_doubt(_) { :in_doubt } else { :stopped }
      fail Failure { problem, message: report.describe_stop(stop, total) }
    }
  }

  io.print_error("The registry holds the target set.")
}

fn run(command: Command) -> u8 {
  // So `plan` writes nothing, since every write is made by way of push_plan.
  claim if command is :plan(_) { push_plan never called }

  match command {
    :plan(inputs) => exit.code_of(() => { _ = show_plan(inputs) })
    :push(inputs, limit, patience) => {
      // A write that's under way gets its answer, and then there's time to save a wait and report.
      grace = inputs.timeout + 5s
      (exit_code, _) = sockets.until_signal([:int, :term, :hup], grace, () => {
        exit.code_of(() => push_plan(inputs, limit, patience))
      })

      exit_code
    }
  }
}

fn main() -> u8 {
  given = cli.read<Options>("roa-publisher", reject_repeats: true) catch e { return cli.report(e) }

  run(given.command)
}
