#!/usr/bin/env python3
# Moves a prefix on a real disk and a real clock, for what the simulated machine can't show: files
# that are renamed into place, pipes, and a push that's suspended. Each scenario has its own folder
# and registry, and is listed at the end.
import os
import pathlib
import signal
import subprocess
import time

from fake_registry import Registry, expect_end, read_until

OLD, NEW = "198.51.100.0/24 AS64500", "198.51.100.0/24 AS64501"
WAIT_BEGAN = f"waits for the withdrawal of {OLD}"

# What the registry holds before the move, after its first step, and at its end.
BEFORE = {("198.51.100.0/24", 24, 64500)}
AFTER = {("198.51.100.0/24", 24, 64501)}
HALFWAY = BEFORE | AFTER


def export(route, file="routes"):
    pathlib.Path("exported").write_text(route)
    os.replace("exported", file)


def make_routes_hang():
    # A pipe that nobody writes to stands in for a dead mount.
    os.mkfifo("exported")
    os.replace("exported", "routes")


def start_move(registry, give_up, routes="--routes routes", settle="1s", stdin=None):
    options = f"--target target {routes} --limit 10 --window 1s --timeout 2s"
    patience = f"--poll 100ms --settle {settle} --give-up {give_up}"
    return registry.start_push([*f"{options} {patience}".split(), "--retire", OLD], stdin)


def start_waiting(registry, give_up, routes="--routes routes"):
    export(OLD)
    push = start_move(registry, give_up, routes)
    read_until(push, WAIT_BEGAN)
    assert registry.held == HALFWAY, registry.held
    return push


def a_file_that_hangs_is_given_up_on(registry):
    push = start_waiting(registry, "3s")
    make_routes_hang()
    expect_end(push, 3, "waited 3s, and the routes file can't be used")


def the_file_that_hangs_is_the_one_that_is_named(registry):
    export(NEW, "east")
    export(NEW, "west")
    push = start_waiting(registry, "3s", "--routes east --routes routes --routes west")
    make_routes_hang()
    expect_end(push, 3, "settling begins again: routes: ")


def a_pipe_that_has_been_read_withdraws_nothing(registry):
    routes = "--routes /dev/stdin --allow-empty-routes"
    push = start_move(registry, "2s", routes, stdin=subprocess.PIPE)
    with push.stdin as pipe:
        pipe.write(OLD)
    expect_end(push, 3, "/dev/stdin has no entries, but had entries earlier")


def a_hang_does_not_settle_a_route_that_is_back_in_an_earlier_file(registry):
    export(NEW, "east")
    export(NEW)
    push = start_move(registry, "40s", "--routes east --routes routes")
    read_until(push, "for the registry's limit")
    make_routes_hang()
    with open("routes", "w"):  # This returns when the push has read east.
        export(NEW)
        pathlib.Path("east").write_text(OLD)
        read_until(push, "routes: it wasn't read in time")
    read_until(push, WAIT_BEGAN)
    push.send_signal(signal.SIGTERM)
    expect_end(push, 3, "the push was interrupted")


def a_signal_stops_a_push_while_a_file_hangs(registry):
    push = start_waiting(registry, "40s")
    make_routes_hang()
    time.sleep(0.5)
    push.send_signal(signal.SIGTERM)
    expect_end(push, 3, "the push was interrupted")


def a_route_settles_only_once_a_missing_file_is_back(registry):
    push = start_waiting(registry, "40s")
    os.remove("routes")
    read_until(push, "warning")
    switched_at = time.monotonic()
    export(NEW)
    expect_end(push, 0, "The registry holds the target set.")
    assert registry.write_times[0] - switched_at >= 1, registry.write_times


def time_while_suspended_counts_for_one_poll_at_most(registry):
    export(NEW)
    push = start_move(registry, "40s", settle="3s")
    read_until(push, WAIT_BEGAN)
    push.send_signal(signal.SIGSTOP)
    time.sleep(3)
    resumed_at = time.monotonic()
    push.send_signal(signal.SIGCONT)
    expect_end(push, 0, "The registry holds the target set.")
    assert registry.write_times[0] - resumed_at >= 2, registry.write_times


def run(scenario, start, end):
    print(scenario.__name__, flush=True)
    os.mkdir(scenario.__name__)
    os.chdir(scenario.__name__)
    pathlib.Path("target").write_text(NEW)

    # push.py's registry keeps its connections open, and this one closes each.
    with Registry(start, protocol="HTTP/1.0") as registry:
        scenario(registry)
        assert registry.held == end, registry.held
    os.chdir("..")


run(a_file_that_hangs_is_given_up_on, BEFORE, HALFWAY)
run(the_file_that_hangs_is_the_one_that_is_named, HALFWAY, HALFWAY)
run(a_pipe_that_has_been_read_withdraws_nothing, HALFWAY, HALFWAY)
run(a_hang_does_not_settle_a_route_that_is_back_in_an_earlier_file, HALFWAY, HALFWAY)
run(a_signal_stops_a_push_while_a_file_hangs, HALFWAY, HALFWAY)
run(a_route_settles_only_once_a_missing_file_is_back, HALFWAY, AFTER)
run(time_while_suspended_counts_for_one_poll_at_most, HALFWAY, AFTER)
