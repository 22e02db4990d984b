// Carrying out a plan, and stopping safely.
import tasks
import server/scenarios {
  CommandResult, FakeResponse, Peers, becomes_true, run_command, start_command, wait, write_file,
}
import ../main {
  FakeRegistry, current_file, holds_target, moment, push_command, shown_plan, timeout, with_tool,
  write_time,
}

with scenarios, Peers = FakeRegistry {}

// ## From start to end

test "push shows the plan and makes it, and a second push has nothing to do" {
  with_tool(() => {
    stderr = """
      Step 1 of 4 waits 61s for the registry's limit.
      Step 1 of 4 is done: add 2001:db8:1::/48-48 AS64501
      Step 2 of 4 is done: add 2001:db8::/32-32 AS64500
      Step 3 of 4 is done: add 198.51.100.0/24-24 AS64500
      Step 4 of 4 is done: remove 198.51.100.0/24-28 AS64500
      The registry holds the target set.

      """
    expect run_command(push_command) == CommandResult { stdout: shown_plan, stderr }
    expect holds_target()

    second = run_command(push_command)
    expect second.exit_code == 0 and Peers.writes.size == 4
    expect second.stderr.starts_with("There are no steps. Waiting 30s, ")
  })
}

test "a refused plan writes nothing" {
  with_tool(() => {
    write_file("target", "198.51.100.0/24 AS2\n")
    expect run_command(push_command).exit_code == 1 and Peers.writes.is_empty()
  })
}

test "a stale --current writes nothing" {
  with_tool(() => {
    write_file("current", "")
    run = run_command("{push_command} --current current")
    expect run.exit_code == 3 and Peers.writes.is_empty()
    expect run.stderr.contains(
      "the registry holds 198.51.100.0/24-28 AS64500, which the plan didn't"
    )
  })
}

test "nothing is written if the plan can't be shown" {
  with_tool(() => {
    process = start_command(push_command)
    process.close_output()
    expect process.wait_for_exit(1h) == 3 and Peers.writes.is_empty()
  })
}

// ## Failed writes and killed runs

test "a push waits when it's asked to, stops at a rejected write, and can be finished" {
  with_tool(() => {
    busy = FakeResponse { status: 429, headers: [("retry-after", "100")] }
    Peers.script = [FakeResponse {}, busy, FakeResponse {}, FakeResponse { status: 403 }]
    run = run_command(push_command)
    expect run.exit_code == 3
      and run.stderr.contains("stopped after 2 of 4 steps: step 3 wasn't made")
    expect Peers.writes.size == 4 and Peers.writes[2] - Peers.writes[1] >= 100s

    expect run_command(push_command).exit_code == 0 and holds_target() and Peers.writes.size == 6
  })
}

test "a write whose answer doesn't come is reported as in doubt" {
  with_tool(() => {
    Peers.script = [FakeResponse { delay_ms: 40_000 }]
    run = run_command(push_command)
    expect run.exit_code == 4 and run.stderr.contains("step 1 may or may not have been made")
    expect Peers.writes.size == 1
  })
}

// Pushes at once, and expects that to finish. But if an earlier run's write lands after the plan is
// shown, that plan is out of date, so the push has to stop without writing and the next one
// finishes. Returns whether that happened.
fn finish_despite_late_write() -> Bool {
  process = start_command(push_command)
  expect becomes_true(moment, () => process.stdout().contains("Routes"))
  (planned_from, has_steps) = (copy Peers.held, process.stdout().contains("\n  1: "))
  wait(timeout)  // Any late write has landed by now, and the push's own come later.
  (is_outdated, writes) = (has_steps and Peers.held != planned_from, Peers.writes.size)

  if is_outdated {
    expect process.wait_for_exit(1h) == 3 and Peers.writes.size == writes
    expect run_command(push_command).exit_code == 0
  } else {
    expect process.wait_for_exit(1h) == 0
  }

  expect holds_target()
  is_outdated
}

test "whatever fails, no route is harmed, the limit holds and the push can be finished" {
  with_tool(() => {
    _ = simulate(() => (run_command(push_command), run_command(push_command)))
    _ = finish_despite_late_write()
  })
}

test "a killed push's write that lands late stops the next push before it writes" {
  with_tool(() => {
    _ = simulate(replay: "crash_before_work(peer_call, 5)", () => run_command(push_command))
    expect finish_despite_late_write()
  })
}

test "a push that undoes a killed one doesn't succeed while that one's write is on its way" {
  with_tool(() => {
    original = copy Peers.held
    _ = simulate(replay: "crash_before_work(peer_call, 3)", () => run_command(push_command))
    write_file("target", current_file)
    run = run_command(push_command)
    wait(timeout)

    expect not run.stdout.contains("\n  1: ") and Peers.held != original
    expect run.exit_code == 3 and run.stderr.contains("the registry holds 2001:db8:1::/48-48")
    expect run_command(push_command).exit_code == 0 and Peers.held == original
  })
}

// ## One push at a time

test "of several pushes at once, only one writes" {
  with_tool(() => {
    runs = simulate(only: [], () => tasks.map_index(3, _ => run_command(push_command)))
    turned_away = CommandResult { exit_code: 3, stderr: "roa-publisher: another push is running\n" }
    expect runs.count(run => run == turned_away) == 2 and runs.any(run => run.exit_code == 0)
    expect holds_target() and Peers.writes.size == 4
  })
}

test "a push that's under way keeps others out, but not a plan" {
  with_tool(() => {
    first = start_command(push_command)
    wait(each(moment, write_time(1) + 10s, write_time(4) - 10s))
    expect run_command(push_command).stderr == "roa-publisher: another push is running\n"
    expect run_command("plan --target target --routes routes").exit_code == 0
    expect first.wait_for_exit(1h) == 0 and Peers.writes.size == 4
  })
}
