// How a run explains the waits that it takes.
import time
import server/scenarios {
  FakeResponse, Peers, becomes_true, move_clock, read_file, run_command, start_command, wait,
  write_file,
}
import ../main {
  FakeRegistry, asks_for_wait, current_file, moment, push_command, shown_plan, wait_file, with_tool,
}

with scenarios, Peers = FakeRegistry {}

// Lets a test spell out the times that it expects.
fn set_clock(shown: Str) {
  move_clock((time.parse(shown) else panic("not a time: {shown}")) - Clock.now())
}

test "a read says how long it was asked to wait" {
  with_tool(() => {
    set_clock("2027-01-07T09:16:34.200Z")
    Peers.read_error = asks_for_wait("3600")
    process = start_command("plan --target target --routes routes")
    wait(100ms)
    expect process.stderr()
      == "The registry asked for a wait of 3600s, until 2027-01-07T10:16:35Z.\n"
    expect process.wait_for_exit(3600s + moment) == 0 and process.stdout() == shown_plan
  })
}

test "a push that's held by an earlier run's wait says until when, and where that's saved" {
  with_tool(() => {
    set_clock("2027-01-07T09:16:34.200Z")
    write_file(wait_file, each("2027-01-07T10:16:34.536501Z\n", "2027-01-07T10:16:35.000Z\n"))
    process = start_command(push_command)
    wait(100ms)
    expect process.stderr()
      == "Step 1 of 4 waits 3601s, until 2027-01-07T10:16:35Z, as the registry asked. "
        + "That wait is saved in {wait_file}\n"
    process.signal(:kill)
  })
}

test "a saved wait is explained even if the push's own first pause is longer" {
  with_tool(() => {
    set_clock("2027-01-07T10:16:30.200Z")
    write_file(wait_file, "2027-01-07T10:16:35.000Z\n")
    expect run_command(push_command).stderr.starts_with(
      "Step 1 of 4 waits 5s, until 2027-01-07T10:16:35Z, as the registry asked. "
        + "That wait is saved in {wait_file}\n"
        + "Step 1 of 4 waits 61s for the registry's limit.\nStep 1 of 4 is done"
    )
  })
}

test "a wait is rounded up where it's shown, but lasts no longer" {
  with_tool(() => {
    write_file("target", current_file)
    start = Clock.monotonic()
    run = run_command("{push_command} --timeout 200ms")
    expect run.exit_code == 0 and run.stderr.starts_with("There are no steps. Waiting 1s, ")
    expect 200ms <= Clock.monotonic() - start < 300ms
  })
}

// What's asked for the wait. A `bare_429` has no Retry-After, so it asks for a window.
type Asked = first_read | later_read | plan_beside | success | too_many | unavailable | bare_429

// The wait outlasts a push's own first pause, which is the timeout and a gap of up to 10s.
type WaitSeconds = Int where 60 <= it <= 100_000
type TimeoutMs = Int where 2000 <= it <= 20_000

// Returns the one line that gives `end`, rounded up. An answer takes a moment to arrive.
fn line_with_end(stderr: Str, end: Moment) -> Text {
  ends = [end, end + 50ms].map(it => time.Timestamp.of(it.round_up(1s)).format_fixed(0))
  [line] = stderr.lines().filter(line => ends.any(shown => line.contains("until {shown}")))
    else panic("the end should be given once")
  line
}

fn has_only_whole_seconds(stderr: Str) -> Bool {
  stderr.replace(",", "").words().all(word => match time.parse_duration(word) {
    some(length) => word.to_int() is not none or word == "{length.seconds()}s"
    none => true
  })
}

test "whatever is asked for a wait, and whichever run keeps it, it's explained in time" (
  asked: Asked,
  is_restarted: Bool,
  seconds: WaitSeconds,
  timeout_ms: TimeoutMs,
) {
  with_tool(() => {
    files = "--target target --routes routes"
    command = "push {files} --limit 10000 --window {seconds}s --timeout {timeout_ms}ms"
    var process = start_command(command)
    if asked is not :first_read { wait(moment) }
    match asked {
      :first_read | :later_read | :plan_beside => Peers.read_error = asks_for_wait("{seconds}")
      :success => Peers.script = [asks_for_wait("{seconds}", 200)]
      :too_many => Peers.script = [asks_for_wait("{seconds}", 429)]
      :unavailable => Peers.script = [asks_for_wait("{seconds}", 503)]
      :bare_429 => Peers.script = [FakeResponse { status: 429 }]
    }

    if asked is :plan_beside { _ = start_command("plan {files}") }
    expect becomes_true(1m, () => read_file(wait_file) is not none)
    end = Peers.answered_at + 1s * seconds
    if is_restarted {
      process.signal(:kill)
      process = start_command(command)
    }

    // A push learns of a plan's wait when its own pause is over.
    wait(if asked is :plan_beside and not is_restarted { 30s } else { 100ms })
    line = line_with_end(process.stderr(), end)
    if is_restarted or asked is :plan_beside {
      expect line.contains(wait_file)
    } else {
      expect line.contains(" {seconds}s, ") and not process.stderr().contains(wait_file)
    }

    expect has_only_whole_seconds(process.stderr())
    process.signal(:kill)
  })
}
