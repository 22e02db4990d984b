// When a retiring route counts as withdrawn.
import time
import server/scenarios { FakeResponse, Peers, run_command, start_command, wait, write_file }
import ../main {
  FakeRegistry, Layout, all_files, announce, asks_for_wait, emptied_warning, export, finish_move,
  holds_target, moment, move_command, old_route, poll, routes_file, settle, start_move, wait_began,
  wait_file, with_tool,
}

with scenarios, Peers = FakeRegistry {}

test "a flap or a fault in any file makes settling begin again, and a warning names that file" {
  with_tool(() => {
    layout = each(Layout.all)
    process = start_move(files: layout.files)
    announce([], layout.files)
    wait(settle - 1m)

    file = layout.chosen
    (contents, warning) = each<(Str?, Str?)>(
      ("{routes_file}\n{old_route}", none),
      ("# export failed\n", emptied_warning(file)),
      ("{routes_file}\n198.51.1", "so settling begins again: {file}:4: expected a prefix"),
      ("\n198.51.1", "so settling begins again: {file}:2: expected a prefix"),
      (none, "so settling begins again: {file}: no such file"),
    )
    export(file, contents?.bytes)
    wait(poll)

    finish_move(process, layout.files)
    expect process.stderr().count("warning") == if warning is none { 0 } else { 1 }
    if warning is some(text) { expect process.stderr().contains(text) }
  })
}

test "a retiring route isn't withdrawn while any file lists it, even as it moves between them" {
  with_tool(() => {
    process = start_move(files: all_files)
    (first, second) = each(("east", "west"), ("west", "east"))
    announce([])
    announce([], [first])
    wait(settle * 4)

    announce([old_route], [first])
    announce([], [second])
    wait(settle * 4)

    announce([], [first])
    finish_move(process)
  })
}

// ## Time in which nothing is read

test "a route that comes back during the registry's wait is seen, and that wait isn't the file's" {
  with_tool(() => {
    process = start_move("--give-up 20m")
    announce([])
    match each("read", "plan", "write") {
      "read" => Peers.read_error = asks_for_wait("3600")
      "plan" => write_file(wait_file, time.format(Clock.now() + settle + 1h))
      else => Peers.script = List.filled(3, FakeResponse {}) + [asks_for_wait("3600")]
    }

    // The registry's wait begins once the route has settled, and the route is back before it ends.
    wait(30m)
    announce([old_route])
    wait(40m)
    expect not holds_target() and process.stderr().count(wait_began) == 2

    announce([])
    wait(settle)
    expect not holds_target() and process.wait_for_exit(poll + moment) == 0 and holds_target()
  })
}

test "a pause for the limit doesn't settle a route that may have been back during it" {
  with_tool(() => {
    long_gap = 10m
    process = start_command("{move_command()} --window 20m")
    wait(long_gap * 3 + 1m)
    expect Peers.writes.size == 3
    announce([old_route])
    wait(long_gap - 1m)
    announce([])

    // Each of the four pauses counts for one --poll, and none makes settling begin again.
    expect process.wait_for_exit(1h) == 0 and holds_target()
    left = settle - poll * 4
    expect left <= Peers.writes[3] - Peers.writes[2] - long_gap < left + moment
  })
}

test "a wait that the registry asks for counts for one --poll too" {
  with_tool(() => {
    Peers.script = List.filled(2, FakeResponse {}) + [asks_for_wait("3600", 200)]
    expect run_command(move_command()).exit_code == 0 and holds_target()

    // That wait is the last of four pauses.
    left = settle - poll * 4
    expect left <= Peers.writes[3] - Peers.writes[2] - 1h < left + moment
  })
}
