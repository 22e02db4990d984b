#!/usr/bin/env python3
# Pushes to a registry on a real socket and a real clock. It asks for three waits, the first with a
# success, and rejects one write. The push is stopped by Ctrl-C during the last wait.
import http.server
import json
import os
import pathlib
import signal
import subprocess
import threading
import time
import urllib.parse

held = {("198.51.100.0/24", 28, 64500)}
statuses = [200, 429, 200, 403, 429, 200, 200]
waits = {0: 2, 1: 1, 4: 8}  # By write. The last is longer than a new push would wait anyway.
arrivals = []


class Registry(http.server.BaseHTTPRequestHandler):
    protocol_version = "HTTP/1.1"

    def do_GET(self):
        roas = [dict(zip(["prefix", "max_length", "asn"], roa)) for roa in held]
        self.reply(200, json.dumps({"roas": roas}).encode())

    def do_PUT(self):
        self.write(held.add)

    def do_DELETE(self):
        self.write(held.remove)

    def write(self, change):
        arrivals.append(time.monotonic())
        status, wait = statuses.pop(0), waits.get(len(arrivals) - 1)
        if status == 200:
            asn, address, length, max_length = urllib.parse.unquote(self.path).split("/")[2:]
            change((f"{address}/{length}", int(max_length), int(asn)))
        self.reply(status, b"", wait)

    def reply(self, status, body, wait=None):
        self.send_response(status)
        if wait:
            self.send_header("Retry-After", str(wait))
        self.send_header("Content-Length", str(len(body)))
        self.end_headers()
        self.wfile.write(body)


server = http.server.ThreadingHTTPServer(("127.0.0.1", int(os.environ["PORT"])), Registry)
threading.Thread(target=server.serve_forever, daemon=True).start()

lines = "198.51.100.0/24 AS64500\n2001:db8::/32 AS64500\n2001:db8:1::/48 AS64501\n"
pathlib.Path("target").write_text(lines)
pathlib.Path("routes").write_text(lines)


def start_push(**streams):
    options = "--target target --routes routes --limit 2 --window 1s --timeout 3s"
    settings = {
        "REGISTRY_URL": f"http://127.0.0.1:{server.server_port}",
        "REGISTRY_TOKEN": "placeholder-token",
        "XDG_STATE_HOME": os.getcwd(),
    }
    command = [os.environ["PROGRAM"], "push", *options.split()]
    return subprocess.Popen(command, env={**os.environ, **settings}, **streams)


def push():
    process = start_push()
    try:
        return process.wait(timeout=60)
    finally:
        process.kill()


def push_until_last_wait():
    # A script that's run in the background ignores Ctrl-C, and so would its children.
    signal.signal(signal.SIGINT, signal.default_int_handler)
    process = start_push(stderr=subprocess.PIPE, text=True)
    for line in process.stderr:
        if "waits 8s" in line:
            process.send_signal(signal.SIGINT)
            break
    return process.stderr.read(), process.wait()


assert push() == 3
assert len(arrivals) == 4 and arrivals[2] - arrivals[1] >= 1, arrivals
assert arrivals[1] - arrivals[0] >= 2, arrivals
message, exit_code = push_until_last_wait()
assert exit_code == 3 and "after 0 of 2 steps: the push was interrupted" in message, message
assert push() == 0
assert len(arrivals) == 7 and arrivals[5] - arrivals[4] >= 8, arrivals
assert held == {("198.51.100.0/24", 24, 64500), ("2001:db8::/32", 32, 64500), ("2001:db8:1::/48", 48, 64501)}, held
assert all(third - first > 1 for first, third in zip(arrivals, arrivals[2:])), arrivals
