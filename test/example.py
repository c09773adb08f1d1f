#!/usr/bin/env python3
"""Runs README.md's first example, and compares what it prints with what's shown there."""
import os
import re
import subprocess
from pathlib import Path

from harness import Server

project = Path(__file__).resolve().parent.parent
readme = (project / "README.md").read_text()
command = re.search(r"^    tmp/main (example/.*)", readme, re.M)[1]
shown = re.search(r"It prints:\n\n((?:    .*\n)+)", readme)[1].replace("    ", "")


def respond(request):
    body = (project / "example/manual" / request.path[1:]).read_bytes()
    request.reply(200, {"Last-Modified": "Sat, 09 Jan 2027 09:00:00 GMT"}, body)


home = Server(respond).origin
os.symlink(project / "example", "example")
arguments = command.replace("http://127.0.0.1:8000", home).split()
printed = subprocess.check_output([os.environ["PROGRAM"], *arguments], text=True, timeout=120)

# The absent page and the manifest's four lines each spell out the server's address.
size = re.search(r" in ([\d,]+) of", shown)[1]
size_here = int(size.replace(",", "")) + 5 * (len(home) - len("http://127.0.0.1:8000"))
assert printed == shown.replace(size, f"{size_here:,}"), printed
