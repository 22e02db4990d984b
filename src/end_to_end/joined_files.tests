// How several routes files make one list. Rules that hold for any one of them are tested under
// their own subjects.
import server/scenarios { CommandResult, Peers, run_command, write_file }
import ../main {
  FakeRegistry, all_files, announce, current_file, holds_target, old_route, plan_for,
  plan_without_routes, push_command, routers, routes_options, shown_plan, target_file, with_tool,
}

with scenarios, Peers = FakeRegistry {}

fn steps_of(shown: Str) -> Str { shown.cut_text("Routes").0 }

test "the plan shows the routes of every file, in the options' order" {
  with_tool(() => {
    (v6, v4) = ("2001:db8::/32 AS64500\n2001:db8:1::/48 AS64501\n", "198.51.100.0/24 AS64500\n")
    routes = """
      Routes, at each step:
        2001:db8::/32 AS64500: unknown at 0-1, valid at 2-4
        2001:db8:1::/48 AS64501: unknown at 0, valid at 1-4
        198.51.100.0/24 AS64500: valid at 0-4

      """
    expect plan_for(current_file, target_file, [v6, v4])
      == CommandResult { stdout: steps_of(shown_plan) + routes }
    expect plan_for(current_file, target_file, [v4, v6]) == CommandResult { stdout: shown_plan }
  })
}

test "a route is shown where it first appears, however it and its file are written" {
  with_tool(() => {
    write_file("west", "2001:db8:1::/48 AS64501\n198.51.100.0/24 AS64500 # no line end")
    write_file(
      "east",
      "\u{feff}2001:db8::/32 AS64500\r\n2001:DB8:1:0::/48 AS64501\r\n203.0.113.0/24 AS64502\r\n",
    )
    routes = """
      Routes, at each step:
        2001:db8:1::/48 AS64501: unknown at 0, valid at 1-4
        198.51.100.0/24 AS64500: valid at 0-4
        2001:db8::/32 AS64500: unknown at 0-1, valid at 2-4
        203.0.113.0/24 AS64502: unknown at 0-4

      """
    again = each("", "--routes west", "--routes ./west")
    expect run_command("{plan_without_routes} --routes west --routes east {again}")
      == CommandResult { stdout: steps_of(shown_plan) + routes }
  })
}

test "a route that only one file lists is protected, unless it may be dropped" {
  with_tool(() => {
    kept = "198.51.100.0/24 AS64500\n"
    routes: [Str] = [kept, "{kept}198.51.100.128/25 AS64500\n", "203.0.113.0/24 AS64502\n"]
    run = plan_for(current_file, kept, routes)
    expect run.exit_code == 1 and run.stdout == "" and run.stderr.contains("198.51.100.128/25")

    stdout = """
      Steps:
        0: the current authorizations
        1: add 198.51.100.0/24-24 AS64500
        2: remove 198.51.100.0/24-28 AS64500
      Routes, at each step:
        198.51.100.0/24 AS64500: valid at 0-2
        198.51.100.128/25 AS64500: valid at 0-1, invalid at 2
        203.0.113.0/24 AS64502: unknown at 0-2

      """
    expect plan_for(current_file, kept, routes, "--allow-drop '198.51.100.128/25 AS64500'")
      == CommandResult { stdout }
  })
}

test "a push writes nothing that would drop a route, whichever file lists it" {
  with_tool(() => {
    announce([], routers)
    announce([old_route], [each(routers)])
    command = "{push_command} {routes_options(routers)}"
    expect run_command(command).exit_code == 1 and Peers.writes.is_empty()
    expect run_command("{command} --allow-drop '{old_route}'").exit_code == 0 and holds_target()
  })
}

// The plan from `current_file` to `target_file` keeps the first four, and drops the next two. The
// last is invalid already.
const drawn_routes: [Str] = [
  "198.51.100.0/24 AS64500",
  "2001:db8::/32 AS64500",
  "2001:db8:1::/48 AS64501",
  "203.0.113.0/24 AS64502",
  "198.51.100.0/25 AS64500",
  "2001:db8:2::/48 AS9",
  "198.51.100.0/24 AS9",
]

type RouteNumber = Int where 0 <= it < 7
type FileNumber = Int where 0 <= it < 3
type Leave = neither | allow_drop | retire

test "several files are planned as if they'd been joined by hand, and their order moves no step" (
  files: [[RouteNumber; 2]; 3],
  order: [FileNumber; 4],
  leaves: [Leave; 2],
) {
  var flags = ""
  for at, leave in leaves {
    if leave is not :neither {
      flags.add(" --{leave.name.replace("_", "-")} '{drawn_routes[4 + at]}'")
    }
  }

  texts = files.map(numbers => numbers.map(number => "{drawn_routes[number]}\n").join(""))
  names = order.map(at => all_files[at])
  with_tool(() => {
    for at, text in texts { write_file(all_files[at], text) }
    write_file("joined", order.map(at => texts[at]).join(""))
    run = run_command("{plan_without_routes} {routes_options(names)}{flags}")
    expect run == run_command("{plan_without_routes} --routes joined{flags}")

    backward = run_command("{plan_without_routes} {routes_options(names.reversed())}{flags}")
    expect backward.exit_code == run.exit_code and steps_of(backward.stdout) == steps_of(run.stdout)
  })
}
