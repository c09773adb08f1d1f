#!/usr/bin/env python3
"""Runs the built program against a real server whose archives and incomplete pages never end."""
import threading
from collections import Counter

from harness import Server, folder_size, tunnel

site = {
    "/index.json": '{"a": "a.html", "endless": "broken0.html"}',
    "/a.html": "".join(f'<a href="{n}.zip"></a>' for n in range(30))
    + '<a href="b.html"></a><a href="busy.html"></a><img src="dead.png" alt="Chart">',
    "/b.html": "".join(f'<a href="p{n}.html"></a>' for n in range(20)),
} | {f"/p{n}.html": "words " * 1700 for n in range(20)}

asked = Counter()
finished = threading.Event()


def respond(request):
    path = request.path
    asked[path] += 1
    if path.endswith(".zip"):
        # Its body never comes, so a run that waited for it would stop with 3.
        request.reply(200, {"Content-Length": 500_000})
        request.close_connection = True
        finished.wait(120)
    elif path.startswith("/broken"):
        following = int(path.removeprefix("/broken").removesuffix(".html")) + 1
        page = f'<img src="http://elsewhere.example/p.png"><a href="broken{following}.html"></a>'
        request.reply(200, body=page.encode().ljust(500_000))
    elif path in site:
        request.reply(200, body=site[path].encode())
    else:
        request.reply(503 if path == "/busy.html" else 404, body=b"Sorry")


home = Server(respond).origin
run = tunnel("a\nendless\n", [f"{home}/index.json"], "1MB")
finished.set()

lines = run.stdout.splitlines()
assert run.returncode == 0 and lines[0].startswith("Packed 22 pages"), lines
assert lines[2:4] == [
    f"Couldn't get: {home}/busy.html",
    f"Missing on the server too: {home}/dead.png",
], lines
assert folder_size() <= 1_000_000
assert (asked["/0.zip"], asked["/dead.png"], asked["/busy.html"]) == (1, 2, 6), asked

# After the named one, eighty pages of a sixteenth of 4 MB each make five times that.
assert sum(path.startswith("/broken") for path in asked) == 1 + 80, asked
