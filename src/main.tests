// What the tests in end_to_end/ share. They run the real main on a simulated machine, against a
// fake registry, and each file there has one subject.
import json
import time
import server/scenarios {
  CommandResult, FakeResponse, HostProcess, PeerRequest, Peers, becomes_true, peer_address,
  remove_file, run_command, set_disk_fault, start_command, wait, write_file,
}
import ./roa { Roa }
import ./samples

with scenarios

// AS64500 tightens its block, and gives a customer its first authorization.
pub const current_file = "# Too loose.\n198.51.100.0/24-28 AS64500\n"

pub const target_file =
  "198.51.100.0/24 AS64500\n\n2001:db8::/32 AS64500\n2001:db8:1::/48 AS64501 # new\n"

pub const routes_file =
  "198.51.100.0/24 AS64500\r\n2001:db8::/32 AS64500\r\n2001:db8:1::/48 AS64501"

pub const shown_plan = """
  Steps:
    0: the current authorizations
    1: add 2001:db8:1::/48-48 AS64501
    2: add 2001:db8::/32-32 AS64500
    3: add 198.51.100.0/24-24 AS64500
    4: remove 198.51.100.0/24-28 AS64500
  Routes, at each step:
    198.51.100.0/24 AS64500: valid at 0-4
    2001:db8::/32 AS64500: unknown at 0-1, valid at 2-4
    2001:db8:1::/48 AS64501: unknown at 0, valid at 1-4

  """

pub const plan_without_routes = "plan --current current --target target"
pub const plan_command = "{plan_without_routes} --routes routes"
pub const push_command = "push --target target --routes routes --limit 2"
pub const allow_empty = "--allow-empty-target --allow-empty-routes"

// It fails the test at any write that breaks its limit of two a minute, or that harms a route.
// `script` has its responses to the first writes, where a 200 makes the change, and `read_error` is
// its response to the next read.
pub shared data FakeRegistry {
  held: Set<Roa> = Set.of(samples.roas(["198.51.100.0/24-28 AS64500"])),
  script: List<FakeResponse> = [],
  read_error: FakeResponse? = none,
  writes: List<MonotonicTime> = [],
  answered_at: Moment = Moment.epoch(),
}

pub FakeRegistry is Peers {
  fn respond(edit self, request: PeerRequest) -> FakeResponse {
    expect request.header("authorization") == "Bearer placeholder-token"
    @answered_at = Clock.now()
    if request.route is ["GET", "roas"] {
      return @read_error.take() else FakeResponse { body: listing_of(@held) }
    }

    [method, "roas", asn, address, length, max_length] = request.route else panic("no such route")
    response = @script.get(@writes.size) else FakeResponse {}
    now = Clock.monotonic()
    @writes.push(now)
    expect @writes.count(at => now - at <= 1m) <= 2
    if response.status != 200 { return response }

    subject = samples.roas(["{address}/{length}-{max_length} AS{asn}"])[0]
    if method == "PUT" { @held.add(subject) } else { _ = @held.swap_remove(subject) }

    states = samples.routes(routes_file.lines()).map(route => roa.validate(@held.keys(), route))
    expect states[0] == :valid and not states.has(:invalid)
    response
  }
}

fn listing_of(held: Set<Roa>) -> Text {
  entries = held.map(
    it => json.object()
      .put("prefix", "{it.prefix}")
      .put("max_length", it.max_length)
      .put("asn", it.origin)
      .finish()
  )
  json.object().raw_list("roas", entries).finish()
}

with Peers = FakeRegistry {}

pub fn holds_target() -> Bool {
  Peers.held == Set.of(samples.roas([
    "198.51.100.0/24 AS64500",
    "2001:db8::/32 AS64500",
    "2001:db8:1::/48 AS64501",
  ]))
}

pub fn with_tool(scene: fn()) {
  variables: [Str] = [
    "REGISTRY_URL={peer_address("registry")}",
    "REGISTRY_TOKEN=placeholder-token",
    "HOME=/home/noc",
  ]
  scenarios.run(
    main,
    autostart: false,
    settings: variables,
    files: [("current", current_file), ("target", target_file), ("routes", routes_file)],
    scene,
  )
}

// The machine has no files, and doesn't say where the registry is.
pub fn with_no_settings(scene: fn()) { scenarios.run(main, autostart: false, scene) }

// ## When things happen in a push

// The options' defaults, as README.md gives them.
pub const timeout = 30s
pub const poll = 10s
pub const settle = 5m
const give_up = 2h

const gap = 30s        // between writes, at two a minute
pub const moment = 1s  // enough for a run to do all that it can without waiting

// How long after a push starts it writes this step, if nothing holds it back.
pub fn write_time(step: Int) -> Duration { timeout + gap * step }

// A time in the pause before this step, halfway through its gap.
pub fn pause_before(step: Int) -> Duration { write_time(step) - gap / 2 }

// ## Routes files

// Most tests have just `routes`. A test of several files adds one for each of two routers.
const one_file: [Str] = ["routes"]
pub const routers: [Str] = ["east", "west"]
pub const all_files: [Str] = ["routes", "east", "west"]

// A rule that holds for any routes file is tried on each row. The test acts on the `chosen` file.
table Layout | files: [Str] | chosen: Str {
  alone      | one_file     | "routes"
  middle     | all_files    | "east"
  last       | all_files    | "west"
}

pub fn routes_options(files: [Str]) -> Text { files.map(file => "--routes {file}").join(" ") }

// Leaves the file as an exporter might. With no contents, it's missing.
pub fn export(file: Str, contents: [u8]?) {
  write_file(file, contents else "")
  if contents is none { remove_file(file) }
}

// Each file gets its usual routes and the extra ones. A router usually has one that no step
// touches.
pub fn announce(extra: [Str], files: [Str] = one_file) {
  for file in files {
    usual: Str = if routers.has(file) { "203.0.113.0/24 AS64502" } else { routes_file }
    export(file, "{usual}\n{extra.join("\n")}")
  }
}

// Plans with a routes file for each of `routes`, named in the order of `all_files`.
pub fn plan_for(current: Str, target: Str, routes: [Str], flags: Str = "") -> CommandResult {
  write_file("current", current)
  write_file("target", target)
  for at, text in routes { export(all_files[at], text) }
  run_command("{plan_without_routes} {routes_options(all_files[..routes.size])} {flags}")
}

pub fn emptied_warning(file: Str) -> Text {
  "roa-publisher: warning: can't use the routes file, so settling begins again: "
    + "{file} has no entries, but had entries earlier. "
    + "If that's intended, push again with --allow-empty-routes.\n"
}

// ## The registry's waits

pub const wait_file = "/home/noc/.local/state/roa-publisher/wait-until"

pub fn asks_for_wait(seconds: Str, status: Int = 429) -> FakeResponse {
  FakeResponse { status, headers: [("retry-after", seconds)] }
}

// ## Moves

// The last step drops each of these.
pub const old_route = "198.51.100.0/25 AS64500"
const new_route = "198.51.100.128/25 AS64500"
const wait_began = "Step 4 of 4 waits for the withdrawal of {old_route}.\n"

pub fn move_command(files: [Str] = one_file) -> Text {
  "push --target target {routes_options(files)} --limit 2 --retire '{old_route}'"
}

// Returns when the push has begun to wait for the old route, which each of the files lists.
pub fn start_move(flags: Str = "", files: [Str] = one_file) -> HostProcess {
  announce([old_route], files)
  process = start_command("{move_command(files)} {flags}")
  wait(write_time(4) + moment)
  expect process.stderr().ends_with(wait_began) and Peers.writes.size == 3
  process
}

// Withdraws the old route from the files, and expects the last write when that has settled.
pub fn finish_move(process: HostProcess, files: [Str] = one_file) {
  expect Peers.writes.size == 3
  announce([], files)
  gone_at = Clock.monotonic()
  expect process.wait_for_exit(1h) == 0 and holds_target()
  expect settle <= Peers.writes[3] - gone_at < settle + poll + moment
}

// ## Pushing with --retire

test "a move publishes, waits for the switch without asking the registry, and then removes" {
  with_tool(() => {
    process = start_move()
    requests = Peers.respond.calls.size
    wait(1h)
    expect Peers.respond.calls.size == requests
    expect run_command(push_command).stderr == "roa-publisher: another push is running\n"

    finish_move(process)
    expect process.stderr().ends_with(
      "Step 3 of 4 is done: add 198.51.100.0/24-24 AS64500\n{wait_began}"
        + "Step 4 of 4 has finished waiting on the routes file.\n"
        + "Step 4 of 4 is done: remove 198.51.100.0/24-28 AS64500\n"
        + "The registry holds the target set.\n"
    )
  })
}

test "a flap or a fault in any file makes settling begin again, and a warning names that file" {
  with_tool(() => {
    layout = each(Layout.all)
    process = start_move(files: layout.files)
    announce([], layout.files)
    wait(settle - 1m)

    file = layout.chosen
    (contents, warning) = each<(Str?, Str?)>(
      ("{routes_file}\n{old_route}", none),
      ("# export failed\n", emptied_warning(file)),
      ("{routes_file}\n198.51.1", "so settling begins again: {file}:4: expected a prefix"),
      ("\n198.51.1", "so settling begins again: {file}:2: expected a prefix"),
      (none, "so settling begins again: {file}: no such file"),
    )
    export(file, contents?.bytes)
    wait(poll)

    finish_move(process, layout.files)
    expect process.stderr().count("warning") == if warning is none { 0 } else { 1 }
    if warning is some(text) { expect process.stderr().contains(text) }
  })
}

test "a write that drops nothing waits for a good reading too" {
  with_tool(() => {
    process = start_command("{push_command} --retire '203.0.113.0/24 AS1'")
    wait(pause_before(2))
    write_file("routes", "")
    wait(1h)
    expect Peers.writes.size == 1
    expect process.stderr().contains("Step 2 of 4 waits for a good reading of the routes file.\n")

    announce([])
    expect process.wait_for_exit(write_time(4) - pause_before(2)) == 0 and holds_target()
  })
}

test "a push gives up with 3, and names the route or the file's fault" {
  with_tool(() => {
    process = start_move()
    is_faulty = each(false, true)
    if is_faulty { remove_file("routes") }
    wait(give_up - moment * 2)
    expect process.exit_code() is none

    expect process.wait_for_exit(moment * 2) == 3 and Peers.writes.size == 3
    cause = if is_faulty {
      ", and the routes file can't be used: routes: no such file or folder"
    } else {
      " for the withdrawal of {old_route}"
    }

    expect process.stderr().contains("stopped after 3 of 4 steps: step 4 waited 7200s{cause}\n")
  })
}

test "a route that appears in any file stops the write that would drop it, unless that's allowed" {
  with_tool(() => {
    layout = each(Layout.all)
    announce([], layout.files)
    is_allowed = each(false, true)
    flags = if is_allowed { "--allow-drop '{new_route}'" } else { "" }
    process = start_command("{move_command(layout.files)} {flags}")
    wait(each(moment, write_time(4) - 10s, write_time(4) + 50s))
    announce([new_route, "198.51.100.0/24 AS9"], [layout.chosen])  // The second is invalid already.

    if is_allowed {
      expect process.wait_for_exit(1h) == 0 and holds_target()
    } else {
      expect process.wait_for_exit(write_time(4)) == 3 and Peers.writes.size == 3
      expect process.stderr().contains("step 4 would drop {new_route}, which the routes file now")
    }
  })
}

test "a route that appears during a wait stops the push at the next reading" {
  with_tool(() => {
    layout = each(Layout.all)
    process = start_move(files: layout.files)
    announce([new_route], [layout.chosen])
    expect process.wait_for_exit(poll + moment) == 3 and Peers.writes.size == 3
    expect process.stderr().contains("step 4 would drop {new_route}")
  })
}

test "a route that appears stops an addition that would drop it" {
  with_tool(() => {
    process = start_command(move_command())
    wait(moment)
    announce(["2001:db8:2::/48 AS9"])
    expect process.wait_for_exit(1h) == 3 and Peers.writes.size == 1
    expect process.stderr().contains("step 2 would drop 2001:db8:2::/48 AS9")
  })
}

test "without --retire, the routes aren't read again" {
  with_tool(() => {
    process = start_command("{push_command} --poll 1s --settle 1s")
    wait(moment)
    if each(true, false) { announce([new_route]) } else { remove_file("routes") }
    expect process.wait_for_exit(write_time(4)) == 0 and not process.stderr().contains("routes")
  })
}

test "a change to the registry during a wait stops the write" {
  with_tool(() => {
    process = start_move()
    Peers.held.add(samples.roas(["192.0.2.0/24 AS1"])[0])
    announce([])
    expect process.wait_for_exit(1h) == 3 and Peers.writes.size == 3
    expect process.stderr().contains("the registry holds 192.0.2.0/24-24 AS1")
  })
}

test "a route that comes back during the registry's wait is seen, and that wait isn't the file's" {
  with_tool(() => {
    process = start_move("--give-up 20m")
    announce([])
    match each("read", "plan", "write") {
      "read" => Peers.read_error = asks_for_wait("3600")
      "plan" => write_file(wait_file, time.format(Clock.now() + settle + 1h))
      else => Peers.script = List.filled(3, FakeResponse {}) + [asks_for_wait("3600")]
    }

    // The registry's wait begins once the route has settled, and the route is back before it ends.
    wait(30m)
    announce([old_route])
    wait(40m)
    expect not holds_target() and process.stderr().count(wait_began) == 2

    announce([])
    wait(settle)
    expect not holds_target() and process.wait_for_exit(poll + moment) == 0 and holds_target()
  })
}

test "whatever fails, a route that any file still lists isn't dropped, and the move can be finished" {
  with_tool(() => {
    layout = each(Layout.all)
    announce([], layout.files)
    announce([old_route], [layout.chosen])
    command = "{move_command(layout.files)} --settle 20s --give-up 40s"
    expect simulate(() => run_command(command)).exit_code != 0
    wait(timeout)
    expect roa.validate(Peers.held.keys(), samples.routes([old_route])[0]) == :valid

    announce([], layout.files)
    expect run_command(command).exit_code == 0 and holds_target()
  })
}

// ## Pushing with several routes files

test "a retiring route isn't withdrawn while any file lists it, even as it moves between them" {
  with_tool(() => {
    process = start_move(files: all_files)
    (first, second) = each(("east", "west"), ("west", "east"))
    announce([])
    announce([], [first])
    wait(settle * 4)

    announce([old_route], [first])
    announce([], [second])
    wait(settle * 4)

    announce([], [first])
    finish_move(process)
  })
}

// ## Files that hang

// Returns when the old route has settled, and west hangs in the reading just before its removal.
fn hang_before_removal() -> HostProcess {
  process = start_move("--timeout 5s", all_files)
  announce([], all_files)

  // The registry is slow to answer the check that comes between the wait and that reading.
  Peers.read_error = FakeResponse { body: listing_of(Peers.held), delay_ms: 4_000 }
  expect becomes_true(settle + 1m, () => process.stderr().contains("has finished waiting"))
  set_disk_fault(:stalled("west"))
  wait(4s + moment)
  process
}

test "a route that comes back while a later file hangs keeps its authorization" {
  with_tool(() => {
    process = hang_before_removal()
    announce([old_route], ["east"])
    wait(10s)
    set_disk_fault(:ok)
    wait(settle * 4)
    expect Peers.writes.size == 3
    expect process.stderr().contains("begins again: west: it wasn't read in time (see --timeout)\n")

    announce([], ["east"])
    finish_move(process)
  })
}

test "a push still gives up, or stops at a signal, while a file hangs" {
  with_tool(() => {
    process = start_move("--give-up 10m", all_files)
    set_disk_fault(:stalled("west"))
    wait(9m)  // That leaves a minute, and the last reading can take its --timeout more.
    expect process.exit_code() is none and process.stderr().contains("west: it wasn't read in time")

    is_signaled = each(false, true)
    if is_signaled { process.signal(:term) }
    expect process.wait_for_exit(if is_signaled { moment } else { 1m + timeout }) == 3
      and Peers.writes.size == 3
  })
}

test "the plan's own reading may outlast --timeout" {
  with_tool(() => {
    set_disk_fault(:stalled("routes"))
    process = start_command("{move_command()} --timeout 5s")
    wait(20s)  // A simulated read gives up after 30s, which a real one doesn't.
    set_disk_fault(:ok)
    expect process.wait_for_exit(1h) == 0 and not process.stderr().contains("warning")
  })
}

test "a change to the registry while a file hangs stops the write" {
  with_tool(() => {
    process = hang_before_removal()
    _ = Peers.held.swap_remove(samples.roas(["2001:db8:1::/48 AS64501"])[0])
    wait(10s)
    set_disk_fault(:ok)

    expect process.wait_for_exit(1h) == 3 and Peers.writes.size == 3
    expect process.stderr().contains("the registry lacks 2001:db8:1::/48-48 AS64501")
  })
}

// ## Time in which nothing is read

test "a pause for the limit doesn't settle a route that may have been back during it" {
  with_tool(() => {
    long_gap = 10m
    process = start_command("{move_command()} --window 20m")
    wait(long_gap * 3 + 1m)
    expect Peers.writes.size == 3
    announce([old_route])
    wait(long_gap - 1m)
    announce([])

    // Each of the four pauses counts for one --poll, and none makes settling begin again.
    expect process.wait_for_exit(1h) == 0 and holds_target()
    left = settle - poll * 4
    expect left <= Peers.writes[3] - Peers.writes[2] - long_gap < left + moment
  })
}

test "a wait that the registry asks for counts for one --poll too" {
  with_tool(() => {
    Peers.script = List.filled(2, FakeResponse {}) + [asks_for_wait("3600", 200)]
    expect run_command(move_command()).exit_code == 0 and holds_target()

    // That wait is the last of four pauses.
    left = settle - poll * 4
    expect left <= Peers.writes[3] - Peers.writes[2] - 1h < left + moment
  })
}
