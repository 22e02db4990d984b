#!/usr/bin/env python3
# Moves a prefix on a real disk and a real clock. The routes file is replaced by renaming, as an
# exporter would, and on the way it goes missing, and becomes a pipe that nobody writes to.
import http.server
import json
import os
import pathlib
import signal
import subprocess
import threading
import time

old, new = "198.51.100.0/24 AS64500", "198.51.100.0/24 AS64501"
origins = {64500}
removed_at = []


class Registry(http.server.BaseHTTPRequestHandler):
    def do_GET(self):
        roas = [{"prefix": "198.51.100.0/24", "max_length": 24, "asn": asn} for asn in origins]
        self.reply(json.dumps({"roas": roas}).encode())

    def do_PUT(self):
        origins.add(int(self.path.split("/")[2]))
        self.reply(b"")

    def do_DELETE(self):
        removed_at.append(time.monotonic())
        origins.remove(int(self.path.split("/")[2]))
        self.reply(b"")

    def reply(self, body):
        self.send_response(200)
        self.send_header("Content-Length", str(len(body)))
        self.end_headers()
        self.wfile.write(body)


server = http.server.ThreadingHTTPServer(("127.0.0.1", int(os.environ["PORT"])), Registry)
threading.Thread(target=server.serve_forever, daemon=True).start()


def export(route):
    pathlib.Path("routes.new").write_text(route)
    os.replace("routes.new", "routes")


def export_pipe():
    os.mkfifo("routes.new")
    os.replace("routes.new", "routes")


def read_until(process, words):
    assert any(words in line for line in process.stderr), words


def start(give_up, routes, settle="1s", stdin=None):
    options = f"--target target {routes} --limit 10 --window 1s --timeout 2s"
    patience = f"--poll 100ms --settle {settle} --give-up {give_up}"
    settings = {
        "REGISTRY_URL": f"http://127.0.0.1:{server.server_port}",
        "REGISTRY_TOKEN": "placeholder-token",
        "XDG_STATE_HOME": os.getcwd(),
    }
    command = [os.environ["PROGRAM"], "push", *f"{options} {patience}".split(), "--retire", old]
    return subprocess.Popen(
        command, env={**os.environ, **settings}, stdin=stdin, stderr=subprocess.PIPE, text=True
    )


def start_waiting(give_up, routes="--routes routes"):
    export(old)
    process = start(give_up, routes)
    read_until(process, f"waits for the withdrawal of {old}")
    assert origins == {64500, 64501}, origins
    return process


def expect_end(process, exit_code, words):
    try:
        assert process.wait(timeout=20) == exit_code
        read_until(process, words)
    finally:
        process.kill()


pathlib.Path("target").write_text(new)

push = start_waiting("3s")
export_pipe()
expect_end(push, 3, "waited 3s, and the routes file can't be used")

# Among several files, the one that hangs is the one that's named.
for name in ["east", "west"]:
    pathlib.Path(name).write_text(new)
push = start_waiting("3s", "--routes east --routes routes --routes west")
export_pipe()
expect_end(push, 3, "settling begins again: routes: ")

# A shell's pipe is empty once it has been read, which withdraws nothing.
push = start("2s", "--routes /dev/stdin --allow-empty-routes", stdin=subprocess.PIPE)
with push.stdin as pipe:
    pipe.write(old)
expect_end(push, 3, "/dev/stdin has no entries, but had entries earlier")
assert origins == {64500, 64501}, origins

# The time that a later file hangs doesn't settle a route in an earlier one, where it has come back.
export(new)
push = start("40s", "--routes east --routes routes")
read_until(push, "for the registry's limit")
export_pipe()
with open("routes", "w"):  # This returns when the push has read east.
    export(new)
    pathlib.Path("east").write_text(old)
    read_until(push, "routes: it wasn't read in time")
read_until(push, f"waits for the withdrawal of {old}")
push.send_signal(signal.SIGTERM)
expect_end(push, 3, "the push was interrupted")
assert origins == {64500, 64501}, origins

push = start_waiting("40s")
export_pipe()
time.sleep(0.5)
push.send_signal(signal.SIGTERM)
expect_end(push, 3, "the push was interrupted")

push = start_waiting("40s")
os.remove("routes")
read_until(push, "warning")
switched_at = time.monotonic()
export(new)
expect_end(push, 0, "The registry holds the target set.")
assert origins == {64501} and removed_at[0] - switched_at >= 1, removed_at

# Time while the push is suspended counts for one poll at most, as does each pause before that.
origins.add(64500)
push = start("40s", "--routes routes", settle="3s")
read_until(push, f"waits for the withdrawal of {old}")
push.send_signal(signal.SIGSTOP)
time.sleep(3)
resumed_at = time.monotonic()
push.send_signal(signal.SIGCONT)
expect_end(push, 0, "The registry holds the target set.")
assert origins == {64501} and removed_at[1] - resumed_at >= 2, removed_at
