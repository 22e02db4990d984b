// Which command lines are refused.
import server/scenarios { CommandResult, Peers, run_command, write_file }
import ../main {
  FakeRegistry, holds_target, plan_command, plan_for, push_command, shown_plan, with_no_settings,
  with_tool,
}

with scenarios, Peers = FakeRegistry {}

test "a second file for an option doesn't silently replace the first" {
  with_tool(() => {
    write_file("more", "")
    option = each("--current", "--target")
    run = run_command("{each(plan_command, "{push_command} --current current")} {option} more")
    expect run.exit_code == 2 and run.stdout == "" and Peers.writes.is_empty()
    expect run.stderr.contains("{option} was given twice")
  })
}

test "a flag for an empty file takes no value, and may be repeated" {
  with_tool(() => {
    flag = each("--allow-empty-target", "--allow-empty-routes")
    run = run_command("{plan_command} {flag}{each("=false", "=true", " true")}")
    expect run.exit_code == 2 and run.stdout == ""
    expect run_command("{plan_command} {flag} {flag}") == CommandResult { stdout: shown_plan }
  })
}

test "a push needs a sensible limit" {
  with_tool(() => {
    options = each("", "--limit 0", "--limit 2 --window 0s", "--limit 2 --timeout 0s")
    expect run_command("push --target target --routes routes {options}").exit_code == 2
  })
}

test "a route can't be both retired and allowed to drop" {
  with_tool(() => {
    current = "198.51.100.0/24 AS64500\n"
    target = "198.51.100.0/24 AS64501\n"
    routes = "198.51.100.0/24 AS64500\n"
    flags = "--retire '198.51.100.0/24 AS64500' --allow-drop '198.51.100.0/24 AS64500'"
    stderr = "roa-publisher: --retire and --allow-drop both name 198.51.100.0/24 AS64500\n"
    expect plan_for(current, target, [routes], flags) == CommandResult { exit_code: 2, stderr }
  })
}

test "a mistake in --retire is named before the registry is asked" {
  with_tool(() => {
    (flags, named) = each(
      ("--retire 10.0.0.0/8", "--retire 10.0.0.0/8: "),
      ("--retire '10.0.0.0/8-9 AS1'", "--retire 10.0.0.0/8-9 AS1: "),
      ("--retire '2001:0DB8:0::/32 AS1' --allow-drop '2001:db8::/32 AS1'", "2001:db8::/32 AS1"),
    )
    run = run_command("{each("plan --target target --routes routes", push_command)} {flags}")
    expect run.exit_code == 2 and run.stdout == "" and run.stderr.contains(named)
    expect Peers.respond never called
  })
}

test "--give-up has to be longer than --settle, but only with --retire" {
  with_tool(() => {
    lengths = each("--give-up 5m", "--settle 2h", "--settle 2s --give-up 1s")
    stderr = "roa-publisher: --give-up has to be longer than --settle\n"
    expect run_command("{push_command} {lengths} --retire '198.51.100.0/25 AS64500'")
      == CommandResult { exit_code: 2, stderr }
    expect Peers.respond never called

    expect run_command("{push_command} {each("--poll", "--settle", "--give-up")} 0s").exit_code == 2
    expect run_command("{push_command} {lengths}").exit_code == 0 and holds_target()
  })
}

test "--give-up is checked before the registry's settings are" {
  with_no_settings(() => {
    flags = "--current current --retire '198.51.100.0/24 AS64500'"
    stderr = "roa-publisher: --give-up has to be longer than --settle\n"
    expect run_command("{push_command} {flags} --give-up 5m")
      == CommandResult { exit_code: 2, stderr }

    run = run_command("{push_command} {flags}")
    expect run.exit_code == 2 and run.stderr.contains("REGISTRY_")
  })
}

test "--routes is required, and the help says that it can be repeated" {
  with_tool(() => {
    command = each("plan", "push --limit 2")
    expect run_command("{command} --target target")
      == CommandResult { exit_code: 2, stderr: "roa-publisher: --routes is needed (see --help)\n" }

    help = run_command("{command} --help").stdout
    expect help.lines().any(line => line.contains("--routes ") and line.contains("can be repeated"))
  })
}
