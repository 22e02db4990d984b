// The plan that's shown, and when it's refused.
import server/scenarios { CommandResult, Peers, run_command, set_peer, write_file }
import ../main { FakeRegistry, plan_command, plan_for, shown_plan, with_tool }

with scenarios, Peers = FakeRegistry {}

// ## Plans

test "plan shows each route's state at every step" {
  with_tool(() => {
    expect run_command(plan_command) == CommandResult { stdout: shown_plan }
  })
}

test "a shorter prefix is added first if it's the one that matches, and additions precede removals" {
  with_tool(() => {
    current = "2001:db8::/32 AS64500\n2001:db8:1::/48 AS64501\n"
    target = "10.1.0.0/16 AS64501\n10.0.0.0/8-16 AS64500\n"
    routes = "10.1.0.0/16 AS64500\n{current}"
    stdout = """
      Steps:
        0: the current authorizations
        1: add 10.0.0.0/8-16 AS64500
        2: add 10.1.0.0/16-16 AS64501
        3: remove 2001:db8::/32-32 AS64500
        4: remove 2001:db8:1::/48-48 AS64501
      Routes, at each step:
        10.1.0.0/16 AS64500: unknown at 0, valid at 1-4
        2001:db8::/32 AS64500: valid at 0-2, unknown at 3-4
        2001:db8:1::/48 AS64501: valid at 0-3, unknown at 4

      """
    expect plan_for(current, target, [routes]) == CommandResult { stdout }
  })
}

test "::/0 for AS0 is added last, and covers no IPv4 route, even one with the same leading bits" {
  with_tool(() => {
    target = "::/0 AS0\n2001:db8::/32 AS64500\n2001:db8:ffff::1/128 AS4294967295\n"
    routes = "2001:db8::/32 AS64500\n32.1.13.184/32 AS64500\n2001:db8:ffff::1/128 AS4294967295\n"
    stdout = """
      Steps:
        0: the current authorizations
        1: add 2001:db8:ffff::1/128-128 AS4294967295
        2: add 2001:db8::/32-32 AS64500
        3: add ::/0-0 AS0
      Routes, at each step:
        2001:db8::/32 AS64500: unknown at 0-1, valid at 2-3
        32.1.13.184/32 AS64500: unknown at 0-3
        2001:db8:ffff::1/128 AS4294967295: unknown at 0, valid at 1-3

      """
    expect plan_for("", target, [routes]) == CommandResult { stdout }
  })
}

test "the same authorizations in other spellings make no step, and each route is still rated" {
  with_tool(() => {
    current = "2001:0DB8:0::/32-32 AS64500\n192.0.2.0/24 AS64500\n192.0.2.0/24-24 AS64500\n"
    target = "192.0.2.0/24\tAS64500 # kept\n2001:db8::/32 AS64500\n"
    routes = "192.0.2.0/24 AS64500\n192.0.2.0/25 AS64500\n192.0.0.0/22 AS64500\n"
    stdout = """
      Steps:
        0: the current authorizations
      Routes, at each step:
        192.0.2.0/24 AS64500: valid at 0
        192.0.2.0/25 AS64500: invalid at 0
        192.0.0.0/22 AS64500: unknown at 0

      """
    expect plan_for(current, target, [routes]) == CommandResult { stdout }
  })
}

test "plan asks the registry for the current set, and writes nothing" {
  with_tool(() => {
    expect run_command("plan --target target --routes routes")
      == CommandResult { stdout: shown_plan }
    expect Peers.writes.is_empty()

    set_peer("registry", :status(401))
    run = run_command("plan --target target --routes routes")
    expect run.exit_code == 3
      and run.stdout == ""
      and run.stderr.contains("can't read the registry")
  })
}

// ## Refusals

test "a refusal names the routes, once each" {
  with_tool(() => {
    write_file("target", "198.51.100.0/24 AS2\n10.0.0.0/8 AS1\n10.0.0.0/8 AS2\n")
    write_file(
      "routes",
      "198.51.100.0/24 AS64500\n10.0.0.0/8 AS1\n10.0.0.0/8 AS2\n10.0.0.0/8 AS1\n",
    )
    stderr = """
      roa-publisher: the plan is refused
      The target set would drop these routes:
        198.51.100.0/24 AS64500
      Every order of the changes would drop one or more of these routes:
        10.0.0.0/8 AS1
        10.0.0.0/8 AS2
      If a route may be dropped, name it with --allow-drop.
      If you'll withdraw it during the change, name it with --retire.

      """
    expect run_command(plan_command) == CommandResult { exit_code: 1, stderr }
  })
}

test "a refusal names no bystander" {
  with_tool(() => {
    (kept, shared) =
      ("192.0.2.0/24 AS64500\n", "198.51.100.0/24 AS64500\n198.51.100.0/24 AS64501\n")
    (untouched, invalid_already) = ("203.0.113.0/24 AS64502\n", "192.0.2.0/24 AS64503\n")
    stderr = """
      roa-publisher: the plan is refused
      Every order of the changes would drop one or more of these routes:
        198.51.100.0/24 AS64500
        198.51.100.0/24 AS64501
      If a route may be dropped, name it with --allow-drop.
      If you'll withdraw it during the change, name it with --retire.

      """
    expect plan_for(kept, kept + shared, [shared + untouched + invalid_already])
      == CommandResult { exit_code: 1, stderr }
  })
}

// ## Routes that may be dropped

test "a prefix moves to another system once its old route may be dropped" {
  with_tool(() => {
    write_file("target", "198.51.100.0/24 AS64501\n")
    write_file("routes", "198.51.100.0/24 AS64500\n198.51.100.0/24 AS64501\n")
    expect run_command("{plan_command} --allow-drop '198.51.100.0/24 AS64501'").exit_code == 1

    run = run_command("{plan_command} --allow-drop '198.51.100.0/24 AS64500'")
    expect run.exit_code == 0
    expect run.stdout.contains("  198.51.100.0/24 AS64500: valid at 0-1, invalid at 2\n")
    expect run.stdout.contains("  198.51.100.0/24 AS64501: invalid at 0, valid at 1-2\n")
  })
}

test "a prefix with two origins gets its first authorizations once one route may be dropped" {
  with_tool(() => {
    both = "198.51.100.0/24 AS64500\n198.51.100.0/24 AS64501\n"
    flags = "--allow-drop '198.51.100.0/24 AS64500'"
    stdout = """
      Steps:
        0: the current authorizations
        1: add 198.51.100.0/24-24 AS64501
        2: add 198.51.100.0/24-24 AS64500
      Routes, at each step:
        198.51.100.0/24 AS64500: unknown at 0, invalid at 1, valid at 2
        198.51.100.0/24 AS64501: unknown at 0, valid at 1-2

      """
    expect plan_for("", both, [both], flags) == CommandResult { stdout }
  })
}

test "each --allow-drop lets off just its own route, however that's spelled" {
  with_tool(() => {
    write_file("target", "2001:db8::/32 AS9\n")
    write_file("routes", "\u{feff}2001:db8::/32 AS1\n2001:db8::/32 AS2\n2001:db8::/48 AS1\n")
    command = "{plan_command} --allow-drop '2001:0DB8:0::/32 AS1' --allow-drop '2001:db8::/32 AS2'"
    expect run_command(command).stderr.contains("these routes:\n  2001:db8::/48 AS1\nIf a route")
    expect run_command("{command} --allow-drop '2001:db8::/48 AS1'").exit_code == 0
  })
}
