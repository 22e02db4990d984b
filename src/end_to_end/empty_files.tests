// Files that have no entry, and may be a failed export.
import server/scenarios { CommandResult, Peers, run_command, start_command, wait, write_file }
import ../main {
  FakeRegistry, all_files, allow_empty, announce, current_file, emptied_warning, export,
  finish_move, holds_target, moment, move_command, old_route, plan_command, plan_for, poll,
  push_command, routers, routes_file, routes_options, settle, shown_plan, start_move, target_file,
  with_tool, write_time,
}

with scenarios, Peers = FakeRegistry {}

// ## When the plan is made

test "a failed export of the target removes nothing" {
  with_tool(() => {
    write_file("target", "")
    stderr = "roa-publisher: target has no entries. If that's intended, add --allow-empty-target.\n"
    expect run_command(each(plan_command, push_command)) == CommandResult { exit_code: 2, stderr }
    expect Peers.respond never called
  })
}

test "a failed export of the routes doesn't let a live route be dropped" {
  with_tool(() => {
    write_file("target", "198.51.100.0/24 AS2\n")
    write_file("routes", "# export failed\r\n\r\n  \r\n")
    stderr = "roa-publisher: routes has no entries. If that's intended, add --allow-empty-routes.\n"
    expect run_command(each(plan_command, push_command)) == CommandResult { exit_code: 2, stderr }
    expect Peers.respond never called
  })
}

test "one router's failed export isn't hidden by the others' routes" {
  with_tool(() => {
    failed = each(all_files)
    routes = all_files.map(file => if file == failed { "# export failed\n" } else { routes_file })

    stderr =
      "roa-publisher: {failed} has no entries. If that's intended, add --allow-empty-routes.\n"
    expect plan_for(current_file, target_file, routes) == CommandResult { exit_code: 2, stderr }
    expect plan_for(current_file, target_file, routes, "--allow-empty-routes")
      == CommandResult { stdout: shown_plan }
  })
}

test "a retiring route doesn't excuse an empty routes file" {
  with_tool(() => {
    run = plan_for(current_file, target_file, [""], "--retire '198.51.100.0/25 AS64500'")
    expect run.exit_code == 2 and run.stderr.contains("--allow-empty-routes")
  })
}

test "each flag lets just its own file be empty, however that's written" {
  with_tool(() => {
    nothing = each("", "\u{feff}", " \t\n\r\n", "# 198.51.100.0/24 AS64500")
    (is_target_empty, is_routes_empty) = (each(false, true), each(false, true))
    if is_target_empty { write_file("target", nothing) }
    if is_routes_empty { write_file("routes", nothing) }

    flags = each("", "--allow-empty-target", "--allow-empty-routes", allow_empty)
    run = run_command("plan --target target --routes routes {flags}")
    is_refused = (is_target_empty and not flags.contains("target"))
      or (is_routes_empty and not flags.contains("routes"))
    if is_refused {
      expect run.exit_code == 2 and run.stdout == "" and Peers.respond never called
    } else {
      expect run.exit_code == 0 and run.stderr == ""
      if not is_target_empty and not is_routes_empty { expect run.stdout == shown_plan }
    }
  })
}

test "empty files make an empty plan, if they're allowed" {
  with_tool(() => {
    write_file("empty", "")
    expect run_command("plan --current empty --target empty --routes empty {allow_empty}")
      == CommandResult { stdout: "Steps:\n  0: the current authorizations\nRoutes: none\n" }
  })
}

test "an empty target that's allowed removes everything, if that drops no route" {
  with_tool(() => {
    one = "198.51.100.0/24 AS64500\n"
    stdout = """
      Steps:
        0: the current authorizations
        1: remove 198.51.100.0/24-24 AS64500
      Routes, at each step:
        198.51.100.0/24 AS64500: valid at 0, unknown at 1

      """
    expect plan_for(one, "# none left\n", [one], "--allow-empty-target") == CommandResult { stdout }

    two = "{one}198.51.100.0/24 AS64501\n"
    run = plan_for(two, "", [two], allow_empty)
    expect run.exit_code == 1 and run.stdout == "" and run.stderr.contains("AS64501")

    run_without_routes = plan_for(one, "", [""], "--allow-empty-target")
    expect run_without_routes.stderr.contains("--allow-empty-routes")
  })
}

test "an empty routes file that's allowed makes a plan with no routes" {
  with_tool(() => {
    stdout = """
      Steps:
        0: the current authorizations
        1: add 198.51.100.0/22-22 AS64500
        2: remove 198.51.100.0/22-24 AS64500
      Routes: none

      """
    (current, target) = ("198.51.100.0/22-24 AS64500\n", "198.51.100.0/22 AS64500\n")
    expect plan_for(current, target, [""], "--allow-empty-routes") == CommandResult { stdout }
  })
}

test "an empty --current needs no flag" {
  with_tool(() => {
    one = "198.51.100.0/24 AS64500\n"
    stdout = """
      Steps:
        0: the current authorizations
        1: add 198.51.100.0/24-24 AS64500
      Routes, at each step:
        198.51.100.0/24 AS64500: unknown at 0, valid at 1

      """
    expect plan_for("", one, [one]) == CommandResult { stdout }
  })
}

test "a push takes the flags too" {
  with_tool(() => {
    write_file("routes", "")
    expect run_command("{push_command} --allow-empty-routes").exit_code == 0 and holds_target()
  })
}

// ## During a push

test "a file that's allowed to be empty, and always was, is a good reading" {
  with_tool(() => {
    write_file("routes", "")
    process = start_command("{move_command()} --allow-empty-routes")
    expect process.wait_for_exit(7m) == 0 and not process.stderr().contains("warning")
  })
}

test "a file that's allowed to be empty doesn't hide the others' routes" {
  with_tool(() => {
    for router in routers { write_file(router, "") }
    process = start_move("{routes_options(routers)} --allow-empty-routes")
    wait(settle * 4)

    finish_move(process)
    expect not process.stderr().contains("warning")
  })
}

test "a file that goes empty withdraws nothing, even if another was allowed to be empty" {
  with_tool(() => {
    announce([old_route], ["east"])
    write_file("west", "")
    command = "{move_command(["routes", "west", "east"])} --allow-empty-routes --give-up 10m"
    process = start_command(command)
    wait(each(moment, write_time(4) + moment))
    write_file("east", "")

    expect process.wait_for_exit(1h) == 3 and not holds_target()
    expect process.stderr().contains(emptied_warning("east"))
    expect run_command(command).exit_code == 0 and holds_target()
  })
}

// What a router's exporter leaves. The last three were meant to list the old route.
table Export | contents: [u8]? {
  missing    | none
  blank      | ""
  comment    | "# export failed\n"
  bystander  | "203.0.113.0/24 AS64502\n"
  retiring   | "{old_route}\n"
  cut_short  | "{old_route}\n198.51.1"
  garbled    | concat([old_route, [0xff]])
}

fn Export.is_empty(self) -> Bool { self is :blank | :comment }

type FirstExport = Export where it is :blank | :bystander | :retiring

test "whatever the exporters leave, only a file that was always empty may be empty" (
  first: [FirstExport; 2],
  rounds: [[Export; 2]; 3],
) {
  with_tool(() => {
    for at, it in first { export(routers[at], it.contents) }
    process = start_move("{routes_options(routers)} --allow-empty-routes --settle 20s")
    var seen: List<List<Export>> = first.map(it => [it]), is_withdrawn = false

    // There's one reading in each round, and it stops at a file that can't be used.
    for exports in rounds {
      for at, it in exports { export(routers[at], it.contents) }
      shown_before = process.stderr().size
      wait(poll)
      warning = process.stderr()[shown_before..]

      unusable = exports.find_where(it => it is :missing | :cut_short | :garbled)
      for at in 0..=(unusable else 1) { seen[at].push(exports[at]) }
      emptied = [0, 1].find_where(at => {
        exports[at].is_empty() and seen[at].any(it => not it.is_empty() and it is not :missing)
      })

      if unusable is some(at) {
        expect warning.contains("begins again: {routers[at]}:") and warning.lines().size == 1
      } else {
        expect warning == (emptied.map(at => emptied_warning(routers[at])) else "")
      }

      is_withdrawn = warning.is_empty() and not exports.has(:retiring)
    }

    announce([])
    wait(1m)
    expect holds_target() == is_withdrawn
    if process.exit_code() is none { process.signal(:kill) }
  })
}
