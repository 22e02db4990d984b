// Routes files that don't answer, as on a dead mount.
import server/scenarios {
  FakeResponse, HostProcess, Peers, becomes_true, set_disk_fault, start_command, wait,
}
import ../main {
  FakeRegistry, all_files, announce, finish_move, listing_of, moment, move_command, old_route,
  settle, start_move, timeout, with_tool,
}
import ../samples

with scenarios, Peers = FakeRegistry {}

// Returns when the old route has settled, and west hangs in the reading just before its removal.
fn hang_before_removal() -> HostProcess {
  process = start_move("--timeout 5s", all_files)
  announce([], all_files)

  // The registry is slow to answer the check that comes between the wait and that reading.
  Peers.read_error = FakeResponse { body: listing_of(Peers.held), delay_ms: 4_000 }
  expect becomes_true(settle + 1m, () => process.stderr().contains("has finished waiting"))
  set_disk_fault(:stalled("west"))
  wait(4s + moment)
  process
}

test "a route that comes back while a later file hangs keeps its authorization" {
  with_tool(() => {
    process = hang_before_removal()
    announce([old_route], ["east"])
    wait(10s)
    set_disk_fault(:ok)
    wait(settle * 4)
    expect Peers.writes.size == 3
    expect process.stderr().contains("begins again: west: it wasn't read in time (see --timeout)\n")

    announce([], ["east"])
    finish_move(process)
  })
}

test "a change to the registry while a file hangs stops the write" {
  with_tool(() => {
    process = hang_before_removal()
    _ = Peers.held.swap_remove(samples.roas(["2001:db8:1::/48 AS64501"])[0])
    wait(10s)
    set_disk_fault(:ok)

    expect process.wait_for_exit(1h) == 3 and Peers.writes.size == 3
    expect process.stderr().contains("the registry lacks 2001:db8:1::/48-48 AS64501")
  })
}

test "a push still gives up, or stops at a signal, while a file hangs" {
  with_tool(() => {
    process = start_move("--give-up 10m", all_files)
    set_disk_fault(:stalled("west"))
    wait(9m)  // That leaves a minute, and the last reading can take its --timeout more.
    expect process.exit_code() is none and process.stderr().contains("west: it wasn't read in time")

    is_signaled = each(false, true)
    if is_signaled { process.signal(:term) }
    expect process.wait_for_exit(if is_signaled { moment } else { 1m + timeout }) == 3
      and Peers.writes.size == 3
  })
}

test "the plan's own reading may outlast --timeout" {
  with_tool(() => {
    set_disk_fault(:stalled("routes"))
    process = start_command("{move_command()} --timeout 5s")
    wait(20s)  // A simulated read gives up after 30s, which a real one doesn't.
    set_disk_fault(:ok)
    expect process.wait_for_exit(1h) == 0 and not process.stderr().contains("warning")
  })
}
