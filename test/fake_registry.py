# What the scripts that push share: a registry on a real socket, and a way to push to it.
# Run by itself, it's the practice registry for README.md's examples.
import http.server
import json
import os
import subprocess
import threading
import time
import urllib.parse


class Handler(http.server.BaseHTTPRequestHandler):
    def setup(self):
        super().setup()
        self.protocol_version = self.server.protocol

    def do_GET(self):
        roas = [dict(zip(["prefix", "max_length", "asn"], roa)) for roa in self.server.held]
        self.reply(200, json.dumps({"roas": roas}).encode())

    def do_PUT(self):
        self.write(self.server.held.add)

    def do_DELETE(self):
        self.write(self.server.held.remove)

    def write(self, change):
        self.server.write_times.append(time.monotonic())
        status, wait = self.server.answers.pop(0) if self.server.answers else (200, None)
        if status == 200:
            asn, address, length, max_length = urllib.parse.unquote(self.path).split("/")[2:]
            change((f"{address}/{length}", int(max_length), int(asn)))
        self.reply(status, b"", wait)

    def reply(self, status, body, wait=None):
        self.send_response(status)
        if wait:
            self.send_header("Retry-After", str(wait))
        self.send_header("Content-Length", str(len(body)))
        self.end_headers()
        self.wfile.write(body)


class Registry(http.server.ThreadingHTTPServer):
    """Serves during a `with` block, and kills the pushes that are left when that ends.

    `held` has a (prefix, max_length, asn) for each authorization. `answers` has a status and a
    Retry-After, or None, for each of the first writes. Later writes succeed.
    """

    def __init__(self, held, answers=(), protocol="HTTP/1.1"):
        super().__init__(("127.0.0.1", int(os.environ["PORT"])), Handler)
        self.held = set(held)
        self.answers = list(answers)
        self.protocol = protocol
        self.write_times = []
        self.pushes = []

    def __enter__(self):
        threading.Thread(target=self.serve_forever, daemon=True).start()
        return self

    def __exit__(self, *_):
        for push in self.pushes:
            push.kill()
            push.wait()
        self.shutdown()
        self.server_close()

    def start_push(self, options, stdin=None):
        settings = {
            "REGISTRY_URL": f"http://127.0.0.1:{self.server_port}",
            "REGISTRY_TOKEN": "placeholder-token",
            "XDG_STATE_HOME": os.getcwd(),
        }
        command = [os.environ["PROGRAM"], "push", *options]
        push = subprocess.Popen(
            command, env={**os.environ, **settings}, stdin=stdin, stderr=subprocess.PIPE, text=True
        )
        self.pushes.append(push)
        return push


def read_until(push, words):
    assert any(words in line for line in push.stderr), words


def expect_end(push, exit_code, words, within=20):
    assert push.wait(timeout=within) == exit_code, push.stderr.read()
    read_until(push, words)


if __name__ == "__main__":
    Registry({("198.51.100.0/24", 28, 64500)}).serve_forever()
