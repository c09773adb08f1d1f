#!/usr/bin/env python3
"""Runs the built program against a real server whose archives and incomplete pages never end."""
import os
import subprocess
import threading
from collections import Counter
from http.server import BaseHTTPRequestHandler, ThreadingHTTPServer
from pathlib import Path

site = {
    "/index.json": '{"a": "a.html", "endless": "broken0.html"}',
    "/a.html": "".join(f'<a href="{n}.zip"></a>' for n in range(30))
    + '<a href="b.html"></a><a href="busy.html"></a><img src="dead.png" alt="Chart">',
    "/b.html": "".join(f'<a href="p{n}.html"></a>' for n in range(20)),
} | {f"/p{n}.html": "words " * 1700 for n in range(20)}

asked = Counter()
finished = threading.Event()


class Handler(BaseHTTPRequestHandler):
    protocol_version = "HTTP/1.1"
    disable_nagle_algorithm = True

    def do_GET(self):
        asked[self.path] += 1
        if self.path.endswith(".zip"):
            # Its body never comes, so a run that waited for it would stop with 3.
            self.answer(200, b"", length=500_000)
            self.close_connection = True
            finished.wait(120)
        elif self.path.startswith("/broken"):
            following = int(self.path.removeprefix("/broken").removesuffix(".html")) + 1
            page = f'<img src="http://elsewhere.example/p.png"><a href="broken{following}.html"></a>'
            self.answer(200, page.encode().ljust(500_000))
        elif self.path in site:
            self.answer(200, site[self.path].encode())
        else:
            self.answer(503 if self.path == "/busy.html" else 404, b"Sorry")

    def answer(self, status, body, length=None):
        self.send_response(status)
        self.send_header("Content-Length", str(length or len(body)))
        self.end_headers()
        self.wfile.write(body)

    def log_message(self, *_):
        pass


class Server(ThreadingHTTPServer):
    request_queue_size = 64


server = Server(("127.0.0.1", int(os.environ["PORT"])), Handler)
threading.Thread(target=server.serve_forever, daemon=True).start()

home = os.environ["URL"]
command = [os.environ["PROGRAM"], "-", "--index", f"{home}/index.json"]
command += ["--allowance", "1MB", "--out", "docs"]
run = subprocess.run(command, input="a\nendless\n", stdout=subprocess.PIPE, text=True, timeout=120)
finished.set()

lines = run.stdout.splitlines()
assert run.returncode == 0 and lines[0].startswith("Packed 22 pages"), lines
assert lines[2:4] == [
    f"Couldn't get: {home}/busy.html",
    f"Missing on the server too: {home}/dead.png",
], lines
assert sum(path.stat().st_size for path in Path("docs").iterdir()) <= 1_000_000
assert (asked["/0.zip"], asked["/dead.png"], asked["/busy.html"]) == (1, 2, 6), asked

# After the named one, eighty pages of a sixteenth of 4 MB each make five times that.
assert sum(path.startswith("/broken") for path in asked) == 1 + 80, asked
