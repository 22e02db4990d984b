// roa-publisher changes a set of route origin authorizations in an order that drops no route.
import cli
import io
import ./plan { Plan }
import ./report
import ./roa { Roa, Route }

// Changes route origin authorizations in an order that drops no announced route.
data Options { command: Command }

type Command =
  | plan(Inputs)  // show the steps, and each route's state at every step

data Inputs {
  current: cli.File,       // the authorizations that are published now
  target: cli.File,        // the authorizations to end up with
  routes: cli.File,        // the routes that are announced
  allow_drop: List<Text>,  // a route that may become invalid, as in "192.0.2.0/24 AS64500"
}

Options is cli.Cli { command as "COMMAND" }
Inputs is cli.Cli { allow_drop as "--allow-drop ROUTE" }

table Problem | exit_code: u8 {
  refused     | 1
  bad_input   | 2
  stopped     | 3
}

data Failure { problem: Problem, message: Text }

// Reads a file that has an entry on each line. A # begins a comment.
fn read_list<T: Owned>(file: cli.File, parse: fn(Str) -> T fails roa.Mistake) -> List<T> {
  text = io.read_text(file.path()) catch e {
    fail Failure { problem: :bad_input, message: e.unquoted() }
  }

  var entries = List<T>()
  for index, line in text.trim_prefix("\u{feff}").lines() {
    (entry, _) = line.cut('#')
    if entry.is_blank() { continue }
    parsed = parse(entry) catch mistake {
      fail Failure { problem: :bad_input, message: "{file.text()}:{index + 1}: {mistake.message}" }
    }

    entries.push(parsed)
  }

  entries
}

fn parse_allowed_drop(text: Str) -> Route {
  Route.parse(text) catch mistake {
    fail Failure { problem: :bad_input, message: "--allow-drop {text}: {mistake.message}" }
  }
}

fn show_plan(inputs: Inputs) -> Plan {
  target = read_list(inputs.target, line => Roa.parse(line))
  routes = Set.of(read_list(inputs.routes, line => Route.parse(line))).keys()
  may_drop = inputs.allow_drop.map(text => parse_allowed_drop(text))
  current = read_list(inputs.current, line => Roa.parse(line))

  planned = plan.make(
    current,
    target,
    routes.filter(route => not may_drop.has(route)),
  ) catch refusal {
    fail Failure { problem: :refused, message: report.describe_refusal(refusal) }
  }

  io.write_stdout(report.describe_plan(planned, routes)) catch e {
    fail Failure { problem: :stopped, message: "can't show the plan: {e.text()}" }
  }

  planned
}

fn run(command: Command) {
  match command {
    :plan(inputs) => _ = show_plan(inputs)
  }
}

fn main() -> u8 {
  options = cli.read<Options>("roa-publisher") catch e { return cli.report(e) }
  run(options.command) catch failure {
    io.print_error("roa-publisher: {failure.message}")
    return failure.problem.exit_code
  }

  0
}
