// These tests run the real main on a simulated machine.
import server/scenarios { CommandResult, run_command, write_file }

with scenarios

// AS64500 tightens its block, and gives a customer its first authorization.
const current_file = "# Too loose.\n198.51.100.0/24-28 AS64500\n"

const target_file =
  "198.51.100.0/24 AS64500\n\n2001:db8::/32 AS64500\n2001:db8:1::/48 AS64501 # new\n"

const routes_file = "198.51.100.0/24 AS64500\r\n2001:db8::/32 AS64500\r\n2001:db8:1::/48 AS64501"

const shown_plan = """
  Steps:
    0: the current authorizations
    1: add 2001:db8:1::/48-48 AS64501
    2: add 2001:db8::/32-32 AS64500
    3: add 198.51.100.0/24-24 AS64500
    4: remove 198.51.100.0/24-28 AS64500
  Routes, at each step:
    198.51.100.0/24 AS64500: valid at 0-4
    2001:db8::/32 AS64500: unknown at 0-1, valid at 2-4
    2001:db8:1::/48 AS64501: unknown at 0, valid at 1-4

  """

const plan_command = "plan --current current --target target --routes routes"

fn with_tool(scene: fn()) {
  scenarios.run(
    main,
    autostart: false,
    files: [("current", current_file), ("target", target_file), ("routes", routes_file)],
    scene,
  )
}

// ## Planning

test "plan shows each route's state at every step" {
  with_tool(() => {
    expect run_command(plan_command) == CommandResult { stdout: shown_plan }
  })
}

test "empty files make an empty plan" {
  with_tool(() => {
    write_file("empty", "")
    expect run_command("plan --current empty --target empty --routes empty")
      == CommandResult { stdout: "Steps:\n  0: the current authorizations\nRoutes: none\n" }
  })
}

test "a refusal names the routes, once each" {
  with_tool(() => {
    write_file("target", "198.51.100.0/24 AS2\n10.0.0.0/8 AS1\n10.0.0.0/8 AS2\n")
    write_file(
      "routes",
      "198.51.100.0/24 AS64500\n10.0.0.0/8 AS1\n10.0.0.0/8 AS2\n10.0.0.0/8 AS1\n",
    )
    stderr = """
      roa-publisher: the plan is refused
      The target set would drop these routes:
        198.51.100.0/24 AS64500
      Every order of the changes would drop one or more of these routes:
        10.0.0.0/8 AS1
        10.0.0.0/8 AS2
      If a route may be dropped, name it with --allow-drop.

      """
    expect run_command(plan_command) == CommandResult { exit_code: 1, stderr }
  })
}

test "a prefix moves to another system once its old route may be dropped" {
  with_tool(() => {
    write_file("target", "198.51.100.0/24 AS64501\n")
    write_file("routes", "198.51.100.0/24 AS64500\n198.51.100.0/24 AS64501\n")
    expect run_command("{plan_command} --allow-drop '198.51.100.0/24 AS64501'").exit_code == 1

    run = run_command("{plan_command} --allow-drop '198.51.100.0/24 AS64500'")
    expect run.exit_code == 0
    expect run.stdout.contains("  198.51.100.0/24 AS64500: valid at 0-1, invalid at 2\n")
    expect run.stdout.contains("  198.51.100.0/24 AS64501: invalid at 0, valid at 1-2\n")
  })
}

test "a mistake in the input is reported with its place" {
  with_tool(() => {
    expect run_command("{plan_command} --allow-drop 10.0.0.0/8").exit_code == 2
    expect run_command("plan --current gone --target target --routes routes")
      == CommandResult { exit_code: 2, stderr: "roa-publisher: gone: no such file or folder\n" }

    write_file("routes", "# Routes\n\n10.0.0.0/8 AS0\n")
    expect run_command(plan_command) == CommandResult {
      exit_code: 2,
      stderr: "roa-publisher: routes:3: AS0 can't announce a route\n",
    }
  })
}
