// A push with --retire, and what stops one.
import server/scenarios { Peers, remove_file, run_command, start_command, wait, write_file }
import ../main {
  FakeRegistry, Layout, announce, finish_move, give_up, holds_target, moment, move_command,
  new_route, old_route, pause_before, poll, push_command, start_move, timeout, wait_began,
  with_tool, write_time,
}
import ../roa
import ../samples

with scenarios, Peers = FakeRegistry {}

// ## Waiting on the routes

test "a move publishes, waits for the switch without asking the registry, and then removes" {
  with_tool(() => {
    process = start_move()
    requests = Peers.respond.calls.size
    wait(1h)
    expect Peers.respond.calls.size == requests
    expect run_command(push_command).stderr == "roa-publisher: another push is running\n"

    finish_move(process)
    expect process.stderr().ends_with(
      "Step 3 of 4 is done: add 198.51.100.0/24-24 AS64500\n{wait_began}"
        + "Step 4 of 4 has finished waiting on the routes file.\n"
        + "Step 4 of 4 is done: remove 198.51.100.0/24-28 AS64500\n"
        + "The registry holds the target set.\n"
    )
  })
}

test "a write that drops nothing waits for a good reading too" {
  with_tool(() => {
    process = start_command("{push_command} --retire '203.0.113.0/24 AS1'")
    wait(pause_before(2))
    write_file("routes", "")
    wait(1h)
    expect Peers.writes.size == 1
    expect process.stderr().contains("Step 2 of 4 waits for a good reading of the routes file.\n")

    announce([])
    expect process.wait_for_exit(write_time(4) - pause_before(2)) == 0 and holds_target()
  })
}

test "a push gives up with 3, and names the route or the file's fault" {
  with_tool(() => {
    process = start_move()
    is_faulty = each(false, true)
    if is_faulty { remove_file("routes") }
    wait(give_up - moment * 2)
    expect process.exit_code() is none

    expect process.wait_for_exit(moment * 2) == 3 and Peers.writes.size == 3
    cause = if is_faulty {
      ", and the routes file can't be used: routes: no such file or folder"
    } else {
      " for the withdrawal of {old_route}"
    }

    expect process.stderr().contains("stopped after 3 of 4 steps: step 4 waited 7200s{cause}\n")
  })
}

test "a change to the registry during a wait stops the write" {
  with_tool(() => {
    process = start_move()
    Peers.held.add(samples.roas(["192.0.2.0/24 AS1"])[0])
    announce([])
    expect process.wait_for_exit(1h) == 3 and Peers.writes.size == 3
    expect process.stderr().contains("the registry holds 192.0.2.0/24-24 AS1")
  })
}

test "whatever fails, a route that any file still lists isn't dropped, and the move can be finished" {
  with_tool(() => {
    layout = each(Layout.all)
    announce([], layout.files)
    announce([old_route], [layout.chosen])
    command = "{move_command(layout.files)} --settle 20s --give-up 40s"
    expect simulate(() => run_command(command)).exit_code != 0
    wait(timeout)
    expect roa.validate(Peers.held.keys(), samples.routes([old_route])[0]) == :valid

    announce([], layout.files)
    expect run_command(command).exit_code == 0 and holds_target()
  })
}

// ## Routes that appear during a push

test "a route that appears in any file stops the write that would drop it, unless that's allowed" {
  with_tool(() => {
    layout = each(Layout.all)
    announce([], layout.files)
    is_allowed = each(false, true)
    flags = if is_allowed { "--allow-drop '{new_route}'" } else { "" }
    process = start_command("{move_command(layout.files)} {flags}")
    wait(each(moment, write_time(4) - 10s, write_time(4) + 50s))
    announce([new_route, "198.51.100.0/24 AS9"], [layout.chosen])  // The second is invalid already.

    if is_allowed {
      expect process.wait_for_exit(1h) == 0 and holds_target()
    } else {
      expect process.wait_for_exit(write_time(4)) == 3 and Peers.writes.size == 3
      expect process.stderr().contains("step 4 would drop {new_route}, which the routes file now")
    }
  })
}

test "a route that appears during a wait stops the push at the next reading" {
  with_tool(() => {
    layout = each(Layout.all)
    process = start_move(files: layout.files)
    announce([new_route], [layout.chosen])
    expect process.wait_for_exit(poll + moment) == 3 and Peers.writes.size == 3
    expect process.stderr().contains("step 4 would drop {new_route}")
  })
}

test "a route that appears stops an addition that would drop it" {
  with_tool(() => {
    process = start_command(move_command())
    wait(moment)
    announce(["2001:db8:2::/48 AS9"])
    expect process.wait_for_exit(1h) == 3 and Peers.writes.size == 1
    expect process.stderr().contains("step 2 would drop 2001:db8:2::/48 AS9")
  })
}

test "without --retire, the routes aren't read again" {
  with_tool(() => {
    process = start_command("{push_command} --poll 1s --settle 1s")
    wait(moment)
    if each(true, false) { announce([new_route]) } else { remove_file("routes") }
    expect process.wait_for_exit(write_time(4)) == 0 and not process.stderr().contains("routes")
  })
}
