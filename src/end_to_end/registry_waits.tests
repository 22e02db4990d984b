// Keeping a wait that the registry asked for, in this run and in later ones.
import server/scenarios {
  FakeResponse, HostProcess, Peers, becomes_true, power_loss, remove_file, run_command,
  set_disk_fault, start_command, wait, write_file,
}
import ../main {
  FakeRegistry, asks_for_wait, holds_target, moment, pause_before, push_command, target_file,
  wait_file, with_tool,
}

with scenarios, Peers = FakeRegistry {}

// ## In the run that was asked

test "a wait that comes with a success is kept, and that step isn't sent again" {
  with_tool(() => {
    Peers.script = [asks_for_wait("600", 200)]
    expect run_command(push_command).exit_code == 0 and holds_target() and Peers.writes.size == 4
    expect 600s <= Peers.writes[1] - Peers.writes[0] < 601s
  })
}

test "an absurdly long wait is still obeyed" {
  with_tool(() => {
    seconds = each("9223372036854775807", "99999999999999999999999")
    Peers.script = [FakeResponse { status: 429, headers: [("retry-after", seconds)] }]
    process = start_command(push_command)
    wait(48h)
    expect Peers.writes.size == 1 and process.stderr().contains("Step 1 of 4 waits")
    expect process.stderr().contains("waits 1000000000s, until 20")
    expect not process.stderr().contains("panic")
    process.signal(:kill)
  })
}

// ## In other runs

// Starts a push, and returns when it has begun to wait after its first write.
fn start_push_that_waits(command: Str = push_command) -> HostProcess {
  process = start_command(command)
  expect becomes_true(2m, () => process.stderr().count("Step 1 of 4 waits") == 2)
  process
}

test "a push that's ended during a wait leaves the rest of it to the next" {
  with_tool(() => {
    Peers.script = [asks_for_wait("600", each(429, 503))]
    process = start_push_that_waits()
    wait(100s)
    if each(true, false) { process.signal(each(:int, :kill)) } else { power_loss() }
    _ = process.wait_for_exit(moment)

    expect run_command(push_command).exit_code == 0 and holds_target()
    expect 600s <= Peers.writes[1] - Peers.writes[0] < 601s
  })
}

test "a 429 that names no wait holds the next push back for a window too" {
  with_tool(() => {
    Peers.script = [FakeResponse { status: 429 }]
    command = "push --target target --routes routes --limit 19 --window 10m"
    start_push_that_waits(command).signal(:kill)

    expect run_command(command).exit_code == 0 and Peers.writes[1] - Peers.writes[0] >= 10m
  })
}

test "a wait that comes with a failed write holds the next push back" {
  with_tool(() => {
    (status, exit_code) = each((403, 3), (500, 4))
    Peers.script = [asks_for_wait("600", status)]
    expect run_command(push_command).exit_code == exit_code

    expect run_command(push_command).exit_code == 0 and Peers.writes[1] - Peers.writes[0] >= 600s
  })
}

test "a wait that comes with the last step is left to the next push" {
  with_tool(() => {
    Peers.script = List.filled(3, FakeResponse {}) + [asks_for_wait("600", 200)]
    run = run_command(push_command)
    expect run.exit_code == 0 and holds_target()
    expect Clock.monotonic() - Peers.writes[3] < 1s and not run.stderr.contains("Step 5")

    write_file("target", "{target_file}192.0.2.0/24 AS1\n")
    expect run_command(push_command).exit_code == 0
    expect 600s <= Peers.writes[4] - Peers.writes[3] < 601s
  })
}

test "a wait that a read was asked for holds the next push back, despite a shorter one" {
  with_tool(() => {
    start = Clock.monotonic()
    Peers.read_error = asks_for_wait("600")
    process = start_command(each(push_command, "plan --target target --routes routes"))
    wait(moment)
    process.signal(:kill)

    Peers.read_error = asks_for_wait("1")
    expect run_command(push_command).exit_code == 0 and Peers.writes[0] - start >= 600s
  })
}

test "a wait that a plan was asked for holds back a push that's under way" {
  with_tool(() => {
    writes_made = each(0..4)
    process = start_command(push_command)
    wait(pause_before(writes_made + 1))
    start = Clock.monotonic()
    Peers.read_error = asks_for_wait("600")
    expect run_command("plan --target target --routes routes").exit_code == 0

    expect process.wait_for_exit(1h) == 0 and holds_target()
    expect 600s <= Peers.writes[writes_made] - start < 601s
  })
}

test "a wait that's over doesn't delay a push" {
  with_tool(() => {
    Peers.script = [asks_for_wait("600")]
    start_push_that_waits().signal(:kill)
    wait(10m)

    expect run_command(push_command).stderr.starts_with("Step 1 of 4 waits 61s ")
  })
}

test "an absurdly long wait holds until its file is removed" {
  with_tool(() => {
    Peers.script = [asks_for_wait("9223372036854775807")]
    start_push_that_waits().signal(:kill)
    second = start_command(push_command)
    wait(48h)
    expect Peers.writes.size == 1 and second.exit_code() is none

    second.signal(:kill)
    remove_file(wait_file)
    expect run_command(push_command).exit_code == 0 and holds_target()
  })
}

// ## When the saved wait can't be used

test "nothing is written if the saved wait can't be read" {
  with_tool(() => {
    write_file(wait_file, each("", "soon"))
    run = run_command(push_command)
    expect run.exit_code == 2 and run.stderr.contains(wait_file) and Peers.writes.is_empty()
  })
}

test "a push stops if the saved wait becomes unreadable" {
  with_tool(() => {
    process = start_command(push_command)
    wait(pause_before(2))
    write_file(wait_file, "soon")

    expect process.wait_for_exit(1h) == 3 and Peers.writes.size == 1
    expect process.stderr().contains("after 1 of 4 steps: can't tell whether a wait is owed: ")
    expect process.stderr().contains(wait_file)
  })
}

test "a wait that can't be saved is still kept, with a warning" {
  with_tool(() => {
    Peers.script = [asks_for_wait("600")]
    process = start_command(push_command)
    wait(moment)
    set_disk_fault(:full)

    expect process.wait_for_exit(1h) == 0 and Peers.writes[1] - Peers.writes[0] >= 600s
    expect process.stderr().contains("a later push won't know of this wait")
  })
}
