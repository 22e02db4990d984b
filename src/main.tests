// What the tests in end_to_end/ share. They run the real main on a simulated machine, against a
// fake registry, and each file there has one subject.
import json
import server/scenarios {
  CommandResult, FakeResponse, HostProcess, PeerRequest, Peers, peer_address, remove_file,
  run_command, start_command, wait, write_file,
}
import ./roa { Roa }
import ./samples

with scenarios

// AS64500 tightens its block, and gives a customer its first authorization.
pub const current_file = "# Too loose.\n198.51.100.0/24-28 AS64500\n"

pub const target_file =
  "198.51.100.0/24 AS64500\n\n2001:db8::/32 AS64500\n2001:db8:1::/48 AS64501 # new\n"

pub const routes_file =
  "198.51.100.0/24 AS64500\r\n2001:db8::/32 AS64500\r\n2001:db8:1::/48 AS64501"

pub const shown_plan = """
  Steps:
    0: the current authorizations
    1: add 2001:db8:1::/48-48 AS64501
    2: add 2001:db8::/32-32 AS64500
    3: add 198.51.100.0/24-24 AS64500
    4: remove 198.51.100.0/24-28 AS64500
  Routes, at each step:
    198.51.100.0/24 AS64500: valid at 0-4
    2001:db8::/32 AS64500: unknown at 0-1, valid at 2-4
    2001:db8:1::/48 AS64501: unknown at 0, valid at 1-4

  """

pub const plan_without_routes = "plan --current current --target target"
pub const plan_command = "{plan_without_routes} --routes routes"
pub const push_command = "push --target target --routes routes --limit 2"
pub const allow_empty = "--allow-empty-target --allow-empty-routes"

// It fails the test at any write that breaks its limit of two a minute, or that harms a route.
// `script` has its responses to the first writes, where a 200 makes the change, and `read_error` is
// its response to the next read.
pub shared data FakeRegistry {
  held: Set<Roa> = Set.of(samples.roas(["198.51.100.0/24-28 AS64500"])),
  script: List<FakeResponse> = [],
  read_error: FakeResponse? = none,
  writes: List<MonotonicTime> = [],
  answered_at: Moment = Moment.epoch(),
}

pub FakeRegistry is Peers {
  fn respond(edit self, request: PeerRequest) -> FakeResponse {
    expect request.header("authorization") == "Bearer placeholder-token"
    @answered_at = Clock.now()
    if request.route is ["GET", "roas"] {
      return @read_error.take() else FakeResponse { body: listing_of(@held) }
    }

    [method, "roas", asn, address, length, max_length] = request.route else panic("no such route")
    response = @script.get(@writes.size) else FakeResponse {}
    now = Clock.monotonic()
    @writes.push(now)
    expect @writes.count(at => now - at <= 1m) <= 2
    if response.status != 200 { return response }

    subject = samples.roas(["{address}/{length}-{max_length} AS{asn}"])[0]
    if method == "PUT" { @held.add(subject) } else { _ = @held.swap_remove(subject) }

    states = samples.routes(routes_file.lines()).map(route => roa.validate(@held.keys(), route))
    expect states[0] == :valid and not states.has(:invalid)
    response
  }
}

pub fn listing_of(held: Set<Roa>) -> Text {
  entries = held.map(
    it => json.object()
      .put("prefix", "{it.prefix}")
      .put("max_length", it.max_length)
      .put("asn", it.origin)
      .finish()
  )
  json.object().raw_list("roas", entries).finish()
}

with Peers = FakeRegistry {}

pub fn holds_target() -> Bool {
  Peers.held == Set.of(samples.roas([
    "198.51.100.0/24 AS64500",
    "2001:db8::/32 AS64500",
    "2001:db8:1::/48 AS64501",
  ]))
}

pub fn with_tool(scene: fn()) {
  variables: [Str] = [
    "REGISTRY_URL={peer_address("registry")}",
    "REGISTRY_TOKEN=placeholder-token",
    "HOME=/home/noc",
  ]
  scenarios.run(
    main,
    autostart: false,
    settings: variables,
    files: [("current", current_file), ("target", target_file), ("routes", routes_file)],
    scene,
  )
}

// The machine has no files, and doesn't say where the registry is.
pub fn with_no_settings(scene: fn()) { scenarios.run(main, autostart: false, scene) }

// ## When things happen in a push

// The options' defaults, as README.md gives them.
pub const timeout = 30s
pub const poll = 10s
pub const settle = 5m
pub const give_up = 2h

const gap = 30s        // between writes, at two a minute
pub const moment = 1s  // enough for a run to do all that it can without waiting

// How long after a push starts it writes this step, if nothing holds it back.
pub fn write_time(step: Int) -> Duration { timeout + gap * step }

// A time in the pause before this step, halfway through its gap.
pub fn pause_before(step: Int) -> Duration { write_time(step) - gap / 2 }

// ## Routes files

// Most tests have just `routes`. A test of several files adds one for each of two routers.
const one_file: [Str] = ["routes"]
pub const routers: [Str] = ["east", "west"]
pub const all_files: [Str] = ["routes", "east", "west"]

// A rule that holds for any routes file is tried on each row. The test acts on the `chosen` file.
pub table Layout | files: [Str] | chosen: Str {
  alone          | one_file     | "routes"
  middle         | all_files    | "east"
  last           | all_files    | "west"
}

pub fn routes_options(files: [Str]) -> Text { files.map(file => "--routes {file}").join(" ") }

// Leaves the file as an exporter might. With no contents, it's missing.
pub fn export(file: Str, contents: [u8]?) {
  write_file(file, contents else "")
  if contents is none { remove_file(file) }
}

// Each file gets its usual routes and the extra ones. A router usually has one that no step
// touches.
pub fn announce(extra: [Str], files: [Str] = one_file) {
  for file in files {
    usual: Str = if routers.has(file) { "203.0.113.0/24 AS64502" } else { routes_file }
    export(file, "{usual}\n{extra.join("\n")}")
  }
}

// Plans with a routes file for each of `routes`, named in the order of `all_files`.
pub fn plan_for(current: Str, target: Str, routes: [Str], flags: Str = "") -> CommandResult {
  write_file("current", current)
  write_file("target", target)
  for at, text in routes { export(all_files[at], text) }
  run_command("{plan_without_routes} {routes_options(all_files[..routes.size])} {flags}")
}

pub fn emptied_warning(file: Str) -> Text {
  "roa-publisher: warning: can't use the routes file, so settling begins again: "
    + "{file} has no entries, but had entries earlier. "
    + "If that's intended, push again with --allow-empty-routes.\n"
}

// ## The registry's waits

pub const wait_file = "/home/noc/.local/state/roa-publisher/wait-until"

pub fn asks_for_wait(seconds: Str, status: Int = 429) -> FakeResponse {
  FakeResponse { status, headers: [("retry-after", seconds)] }
}

// ## Moves

// The last step drops each of these.
pub const old_route = "198.51.100.0/25 AS64500"
pub const new_route = "198.51.100.128/25 AS64500"
pub const wait_began = "Step 4 of 4 waits for the withdrawal of {old_route}.\n"

pub fn move_command(files: [Str] = one_file) -> Text {
  "push --target target {routes_options(files)} --limit 2 --retire '{old_route}'"
}

// Returns when the push has begun to wait for the old route, which each of the files lists.
pub fn start_move(flags: Str = "", files: [Str] = one_file) -> HostProcess {
  announce([old_route], files)
  process = start_command("{move_command(files)} {flags}")
  wait(write_time(4) + moment)
  expect process.stderr().ends_with(wait_began) and Peers.writes.size == 3
  process
}

// Withdraws the old route from the files, and expects the last write when that has settled.
pub fn finish_move(process: HostProcess, files: [Str] = one_file) {
  expect Peers.writes.size == 3
  announce([], files)
  gone_at = Clock.monotonic()
  expect process.wait_for_exit(1h) == 0 and holds_target()
  expect settle <= Peers.writes[3] - gone_at < settle + poll + moment
}
