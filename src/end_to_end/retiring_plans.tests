// The plan's order and its `wait` lines, with --retire.
import server/scenarios { CommandResult, Peers }
import ../main { FakeRegistry, plan_for, with_tool }

with scenarios, Peers = FakeRegistry {}

test "a move waits for the old route before it removes the old authorization" {
  with_tool(() => {
    current = "198.51.100.0/24 AS64500\n"
    target = "198.51.100.0/24 AS64501\n"
    routes = "198.51.100.0/24 AS64500\n"
    flags = "--retire '198.51.100.0/24 AS64500'"
    stdout = """
      Steps:
        0: the current authorizations
        1: add 198.51.100.0/24-24 AS64501
        wait until 198.51.100.0/24 AS64500 is withdrawn
        2: remove 198.51.100.0/24-24 AS64500
      Routes, at each step:
        198.51.100.0/24 AS64500: valid at 0-1, invalid at 2

      """
    expect plan_for(current, target, [routes], flags) == CommandResult { stdout }
  })
}

test "a retiring route is waited for even if the file lacks it" {
  with_tool(() => {
    current = "198.51.100.0/24 AS64500\n198.51.100.0/24 AS64501\n"
    target = "198.51.100.0/24 AS64501\n"
    routes = "198.51.100.0/24 AS64501\n"
    flags = "--retire '198.51.100.0/24 AS64500'"
    stdout = """
      Steps:
        0: the current authorizations
        wait until 198.51.100.0/24 AS64500 is withdrawn
        1: remove 198.51.100.0/24-24 AS64500
      Routes, at each step:
        198.51.100.0/24 AS64501: valid at 0-1

      """
    expect plan_for(current, target, [routes], flags) == CommandResult { stdout }
  })
}

test "a retiring route may be in one file, and its successor in another" {
  with_tool(() => {
    current = "192.0.2.0/24 AS64500\n198.51.100.0/24 AS64500\n"
    target = "192.0.2.0/24 AS64500\n198.51.100.0/24 AS64501\n"
    routes: [Str] = ["198.51.100.0/24 AS64501\n", current]
    flags = "--retire '198.51.100.0/24 AS64500'"
    stdout = """
      Steps:
        0: the current authorizations
        1: add 198.51.100.0/24-24 AS64501
        wait until 198.51.100.0/24 AS64500 is withdrawn
        2: remove 198.51.100.0/24-24 AS64500
      Routes, at each step:
        198.51.100.0/24 AS64501: invalid at 0, valid at 1-2
        192.0.2.0/24 AS64500: valid at 0-2
        198.51.100.0/24 AS64500: valid at 0-1, invalid at 2

      """
    expect plan_for(current, target, routes, flags) == CommandResult { stdout }
  })
}

test "an addition that drops a retiring route comes after those that don't" {
  with_tool(() => {
    current = "198.51.100.0/24 AS64500\n"
    target = "198.51.100.0/24 AS64501\n192.0.2.0/24 AS64501\n"
    routes = "198.51.100.0/24 AS64500\n192.0.2.0/24 AS64500\n"
    flags = "--retire '198.51.100.0/24 AS64500' --retire '192.0.2.0/24 AS64500'"
    stdout = """
      Steps:
        0: the current authorizations
        1: add 198.51.100.0/24-24 AS64501
        wait until 192.0.2.0/24 AS64500 is withdrawn
        2: add 192.0.2.0/24-24 AS64501
        wait until 198.51.100.0/24 AS64500 is withdrawn
        3: remove 198.51.100.0/24-24 AS64500
      Routes, at each step:
        198.51.100.0/24 AS64500: valid at 0-2, invalid at 3
        192.0.2.0/24 AS64500: unknown at 0-1, invalid at 2-3

      """
    expect plan_for(current, target, [routes], flags) == CommandResult { stdout }
  })
}

test "waits are in the options' order, once each, and only for routes that the step drops" {
  with_tool(() => {
    current = "2001:db8::/32-48 AS64500\n"
    target = "2001:db8::/32 AS64500\n"
    routes = "2001:db8::/32 AS64500\n2001:db8:1::/48 AS64500\n2001:db8:2::/48 AS64500\n"
      + "2001:db8:3::/48 AS64500\n2001:db8:4::/64 AS64500\n"
    flags = "--retire '2001:db8:2::/48 AS64500' --retire '2001:db8:4::/64 AS64500'"
      + " --retire '2001:db8:1::/48 AS64500' --retire '2001:db8:2::/48 AS64500'"
      + " --allow-drop '2001:db8:3::/48 AS64500'"
    stdout = """
      Steps:
        0: the current authorizations
        1: add 2001:db8::/32-32 AS64500
        wait until 2001:db8:2::/48 AS64500 is withdrawn
        wait until 2001:db8:1::/48 AS64500 is withdrawn
        2: remove 2001:db8::/32-48 AS64500
      Routes, at each step:
        2001:db8::/32 AS64500: valid at 0-2
        2001:db8:1::/48 AS64500: valid at 0-1, invalid at 2
        2001:db8:2::/48 AS64500: valid at 0-1, invalid at 2
        2001:db8:3::/48 AS64500: valid at 0-1, invalid at 2
        2001:db8:4::/64 AS64500: invalid at 0-2

      """
    expect plan_for(current, target, [routes], flags) == CommandResult { stdout }
  })
}

test "a plan that protects the retiring route is preferred" {
  with_tool(() => {
    current = "198.51.100.0/23-24 AS64501\n198.51.100.0/24 AS64500\n192.0.2.0/24 AS64500\n"
    target = "192.0.2.0/24 AS64500\n"
    routes = "198.51.100.0/24 AS64501\n"
    flags = "--retire '198.51.100.0/24 AS64501'"
    stdout = """
      Steps:
        0: the current authorizations
        1: remove 198.51.100.0/24-24 AS64500
        2: remove 198.51.100.0/23-24 AS64501
      Routes, at each step:
        198.51.100.0/24 AS64501: valid at 0-1, unknown at 2

      """
    expect plan_for(current, target, [routes], flags) == CommandResult { stdout }
  })
}

test "a retiring route is waited for even if it's only invalid for a time" {
  with_tool(() => {
    current = ""
    target = "198.51.100.0/24 AS64500\n198.51.100.0/24 AS64501\n"
    routes = "198.51.100.0/24 AS64500\n198.51.100.0/24 AS64501\n"
    flags = "--retire '198.51.100.0/24 AS64500'"
    stdout = """
      Steps:
        0: the current authorizations
        wait until 198.51.100.0/24 AS64500 is withdrawn
        1: add 198.51.100.0/24-24 AS64501
        2: add 198.51.100.0/24-24 AS64500
      Routes, at each step:
        198.51.100.0/24 AS64500: unknown at 0, invalid at 1, valid at 2
        198.51.100.0/24 AS64501: unknown at 0, valid at 1-2

      """
    expect plan_for(current, target, [routes], flags) == CommandResult { stdout }
  })
}

test "retiring one route doesn't let another be dropped" {
  with_tool(() => {
    current = "198.51.100.0/23-24 AS64500\n"
    target = "198.51.100.0/23-24 AS64501\n"
    routes = "198.51.100.0/24 AS64500\n198.51.101.0/24 AS64500\n"
    flags = "--retire '198.51.100.0/24 AS64500'"
    run = plan_for(current, target, [routes], flags)
    expect run.exit_code == 1 and run.stdout == "" and run.stderr.contains("198.51.101.0/24")
    expect run == plan_for(current, target, [routes], flags.replace("--retire", "--allow-drop"))
  })
}
