// The plan's advice on which retiring routes to keep announced past the first wait.
import server/scenarios { CommandResult, Peers }
import ../main { FakeRegistry, plan_for, with_tool }

with scenarios, Peers = FakeRegistry {}

test "a route is to be kept until its new authorization is published, if a wait comes first" {
  with_tool(() => {
    current = "10.0.1.0/24 AS64500\n"
    target = "10.0.0.0/16-24 AS64501\n"
    routes = "10.0.1.0/24 AS64500\n10.0.2.0/24 AS64500\n"
    flags = "--retire '10.0.1.0/24 AS64500' --retire '10.0.2.0/24 AS64500'"
    stdout = """
      Steps:
        0: the current authorizations
        keep 10.0.1.0/24 AS64500 announced until after step 1
        wait until 10.0.2.0/24 AS64500 is withdrawn
        1: add 10.0.0.0/16-24 AS64501
        wait until 10.0.1.0/24 AS64500 is withdrawn
        2: remove 10.0.1.0/24-24 AS64500
      Routes, at each step:
        10.0.1.0/24 AS64500: valid at 0-1, invalid at 2
        10.0.2.0/24 AS64500: unknown at 0, invalid at 1-2

      """
    expect plan_for(current, target, [routes], flags) == CommandResult { stdout }
  })
}

test "an addition after the first wait keeps no route that it doesn't cover, or that it drops" {
  with_tool(() => {
    current = "10.0.1.0/24 AS64500\n"
    target = "10.0.1.0/24 AS64501\n10.0.2.0/24 AS64501\n"
    routes = "10.0.1.0/24 AS64500\n10.0.2.0/24 AS64500\n"
    flags = "--retire '10.0.1.0/24 AS64500' --retire '10.0.2.0/24 AS64500'"
    stdout = """
      Steps:
        0: the current authorizations
        1: add 10.0.1.0/24-24 AS64501
        wait until 10.0.2.0/24 AS64500 is withdrawn
        2: add 10.0.2.0/24-24 AS64501
        wait until 10.0.1.0/24 AS64500 is withdrawn
        3: remove 10.0.1.0/24-24 AS64500
      Routes, at each step:
        10.0.1.0/24 AS64500: valid at 0-2, invalid at 3
        10.0.2.0/24 AS64500: unknown at 0-1, invalid at 2-3

      """
    expect plan_for(current, target, [routes], flags) == CommandResult { stdout }
  })
}

test "keep lines are in the options' order, once each, even for a route that no file lists" {
  with_tool(() => {
    current = "2001:db8:1::/48 AS64500\n2001:db8:3::/48 AS64500\n"
    target = "2001:db8::/32-48 AS64501\n192.0.2.0/24 AS64501\n"
    routes = "2001:db8:1::/48 AS64500\n2001:db8:2::/48 AS64500\n"
    flags = "--retire '2001:db8:3::/48 AS64500' --retire '2001:db8:2::/48 AS64500'"
      + " --retire '2001:db8:1::/48 AS64500' --retire '2001:db8:3::/48 AS64500'"
    stdout = """
      Steps:
        0: the current authorizations
        1: add 192.0.2.0/24-24 AS64501
        keep 2001:db8:3::/48 AS64500 announced until after step 2
        keep 2001:db8:1::/48 AS64500 announced until after step 2
        wait until 2001:db8:2::/48 AS64500 is withdrawn
        2: add 2001:db8::/32-48 AS64501
        wait until 2001:db8:3::/48 AS64500 is withdrawn
        3: remove 2001:db8:3::/48-48 AS64500
        wait until 2001:db8:1::/48 AS64500 is withdrawn
        4: remove 2001:db8:1::/48-48 AS64500
      Routes, at each step:
        2001:db8:1::/48 AS64500: valid at 0-3, invalid at 4
        2001:db8:2::/48 AS64500: unknown at 0-1, invalid at 2-4

      """
    expect plan_for(current, target, [routes], flags) == CommandResult { stdout }
  })
}

test "a keep line names the last addition that covers its route" {
  with_tool(() => {
    current = "10.0.1.0/24 AS64500\n"
    target = "10.0.0.0/22-24 AS64501\n10.0.0.0/16-24 AS64502\n"
    routes = "10.0.1.0/24 AS64500\n10.0.2.0/24 AS64500\n"
    flags = "--retire '10.0.1.0/24 AS64500' --retire '10.0.2.0/24 AS64500'"
    stdout = """
      Steps:
        0: the current authorizations
        keep 10.0.1.0/24 AS64500 announced until after step 2
        wait until 10.0.2.0/24 AS64500 is withdrawn
        1: add 10.0.0.0/22-24 AS64501
        2: add 10.0.0.0/16-24 AS64502
        wait until 10.0.1.0/24 AS64500 is withdrawn
        3: remove 10.0.1.0/24-24 AS64500
      Routes, at each step:
        10.0.1.0/24 AS64500: valid at 0-2, invalid at 3
        10.0.2.0/24 AS64500: unknown at 0, invalid at 1-3

      """
    expect plan_for(current, target, [routes], flags) == CommandResult { stdout }
  })
}

test "a route that's invalid before its addition is made isn't to be kept" {
  with_tool(() => {
    current = "10.0.4.0/24 AS64509\n"
    target = "10.0.0.0/22-24 AS64501\n10.0.0.0/16-24 AS64500\n10.0.4.0/24 AS64509\n"
    routes = "10.0.1.0/24 AS64500\n10.0.4.0/24 AS64502\n10.0.8.0/24 AS64502\n"
    flags = "--retire '10.0.1.0/24 AS64500' --retire '10.0.4.0/24 AS64502'"
      + " --retire '10.0.8.0/24 AS64502'"
    stdout = """
      Steps:
        0: the current authorizations
        wait until 10.0.1.0/24 AS64500 is withdrawn
        1: add 10.0.0.0/22-24 AS64501
        wait until 10.0.8.0/24 AS64502 is withdrawn
        2: add 10.0.0.0/16-24 AS64500
      Routes, at each step:
        10.0.1.0/24 AS64500: unknown at 0, invalid at 1, valid at 2
        10.0.4.0/24 AS64502: invalid at 0-2
        10.0.8.0/24 AS64502: unknown at 0-1, invalid at 2

      """
    expect plan_for(current, target, [routes], flags) == CommandResult { stdout }
  })
}

test "a plan has no keep line if its additions all come before the first wait" {
  with_tool(() => {
    current = "10.0.1.0/24 AS64500\n10.0.2.0/24 AS64500\n"
    target = "10.0.0.0/16-24 AS64501\n"
    flags = "--retire '10.0.1.0/24 AS64500' --retire '10.0.2.0/24 AS64500' --allow-empty-routes"
    stdout = """
      Steps:
        0: the current authorizations
        1: add 10.0.0.0/16-24 AS64501
        wait until 10.0.2.0/24 AS64500 is withdrawn
        2: remove 10.0.2.0/24-24 AS64500
        wait until 10.0.1.0/24 AS64500 is withdrawn
        3: remove 10.0.1.0/24-24 AS64500
      Routes, at each step:
        10.0.1.0/24 AS64500: valid at 0-2, invalid at 3
        10.0.2.0/24 AS64500: valid at 0-1, invalid at 2-3

      """
    expect plan_for(current, target, [current, ""], flags) == CommandResult { stdout }
  })
}
