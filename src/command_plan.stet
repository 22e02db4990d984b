// The `plan` command, which is also how a push begins: reads the inputs, and shows a plan for them.
import io
import ./exit { Failure }
import ./list_file { Fault, read_list }
import ./options { Inputs, is_just_the_named, is_named, routes_named }
import ./plan { Plan }
import ./registry { Registry }
import ./report
import ./roa { Roa, Route }
import ./routes_files { RoutesFiles, announced }
import ./settling { Reading }

// A plan that has been shown, and what it was made from.
pub data ShownPlan {
  planned: Plan,
  retiring: List<Route>,
  allowed: List<Route>,
  reading: Reading,
  files: RoutesFiles,
}

pub fn show_plan(inputs: Inputs) -> ShownPlan {
  // The planner gets the operator's own sets, every announced route that may not be dropped, and
  // the retiring routes whether or not they're announced.
  claim before plan.choose(current, target, routes, retiring) {
    read_current(inputs) returned current
      and read_list<Roa>(inputs.target, _) returned target
      and is_just_the_named(retiring, inputs.retire)
      and routes_files.has_read_all(inputs.routes, inputs.allow_empty_routes)
      and is_all_but_named(routes, announced(), inputs)
  }

  // Whichever file lists a route, only an option gives it up. The claim above implies this, but
  // only if `announced` and `is_all_but_named` are right. This uses neither, so it would catch a
  // slip there.
  claim before plan.choose(_, _, routes, retiring) {
    every read_list<Route>(_, _) returned entries {
      every route in entries {
        routes.has(route) or retiring.has(route) or is_named(route, inputs.allow_drop)
      }
    }
  }

  // A file with no entries may be a failed export. Unless the operator gave the flag for its
  // kind, the registry isn't asked.
  claim before read_current(_) { has_usable_files(inputs) }

  // Nor is anything planned. This also covers the very target that the planner gets.
  claim before plan.choose(_, target, _, _) {
    has_usable_files(inputs) and (target.size > 0 or inputs.allow_empty_target)
  }

  // A file that can't be read or parsed exits with 2, and no failure here leaves a write in doubt.
  claim if read_list<Roa> failed _ or read_list<Route> failed _ {
    fails Failure { problem: :bad_input, .. }
  }

  claim never fails Failure { problem: :in_doubt, .. }

  // The routes are read once, and the result has that reading and the routes that options name.
  claim RoutesFiles.read_routes.calls.size <= 1
  claim if succeeds {
    is_just_the_named(result.retiring, inputs.retire)
      and result.retiring.is_empty() == inputs.retire.is_empty()
      and is_just_the_named(result.allowed, inputs.allow_drop)
      and result.reading.contents is :listed(routes)
      and routes_files.is_from_files(routes, inputs.routes, inputs.allow_empty_routes)
  }

  // A push can go on reading the same files, knowing which of them had entries.
  claim if succeeds {
    result.files.files == inputs.routes
      and result.files.allow_empty == inputs.allow_empty_routes
      and result.files.remembers_entries()
  }

  claim if succeeds {
    after RoutesFiles.read_routes returned _ {
      any Clock.monotonic returned at { at == result.reading.at }
    }
  }

  // The result is the planner's, and it's printed with the states of all the announced routes.
  claim if succeeds {
    last plan.choose returned planned and planned == result.planned
  }

  claim if succeeds {
    io.printed()
      == report.describe_plan(result.planned, Set.of(announced()).keys(), result.retiring)
  }

  target = read_list(inputs.target, line => Roa.parse(line)) catch fault { fail bad_file(fault) }
  if target.is_empty() and not inputs.allow_empty_target {
    fail bad_file(list_file.no_entries_in(inputs.target, "--allow-empty-target"))
  }

  var files = RoutesFiles(inputs.routes, inputs.allow_empty_routes)
  routes = files.read_routes() catch fault { fail bad_file(fault) }

  // This reading isn't timed. No write rests on it, and no interval of settling comes before it.
  reading = Reading { contents: :listed(routes), at: Clock.monotonic(), took: 0s }

  allowed = routes_named("--allow-drop", inputs.allow_drop)
  retiring = routes_named("--retire", inputs.retire)
  if retiring.first_where(route => allowed.has(route)) is some(route) {
    fail Failure { problem: :bad_input, message: "--retire and --allow-drop both name {route}" }
  }

  protected = routes.filter(route => not allowed.has(route) and not retiring.has(route))
  prove is_all_but_named(protected, routes, inputs)
  current = read_current(inputs)

  planned = plan.choose(current, target, protected, retiring) catch refusal {
    fail Failure { problem: :refused, message: report.describe_refusal(refusal) }
  }

  io.write_stdout(report.describe_plan(planned, routes, retiring)) catch e {
    fail Failure { problem: :stopped, message: "can't show the plan: {e.text()}" }
  }

  ShownPlan { planned, retiring, allowed, reading, files }
}

fn read_current(inputs: Inputs) -> List<Roa> {
  claim if succeeds {
    match inputs.current {
      some(file) => read_list<Roa>(file, _) returned result
      none => registry.read_roas returned result
    }
  }

  if inputs.current is some(file) {
    return read_list(file, line => Roa.parse(line)) catch fault { fail bad_file(fault) }
  }

  with Registry = registry.connect(inputs.timeout) {
    registry.read_roas() catch e {
      fail Failure { problem: :stopped, message: "can't read the registry: {e.why}" }
    }
  }
}

fn bad_file(fault: Fault) -> Failure { Failure { problem: :bad_input, message: fault.message() } }

// ## The terms that its claims use

// The target and the routes have been read, and each has an entry or was allowed to have none.
spec fn has_usable_files(inputs: Inputs) -> Bool {
  (any read_list<Roa>(file, _) returned target {
    file == inputs.target and (target.size > 0 or inputs.allow_empty_target)
  }) and routes_files.has_read_all(inputs.routes, inputs.allow_empty_routes)
}

// `protected` has just the announced routes that neither --allow-drop nor --retire names.
spec fn is_all_but_named(protected: [Route], listed: [Route], inputs: Inputs) -> Bool {
  every route: Route {
    protected.has(route)
      == (listed.has(route)
        and not is_named(route, inputs.allow_drop)
        and not is_named(route, inputs.retire))
  }
}
