#!/usr/bin/env python3
"""Runs the built program against a real server that ends a page only by closing the connection."""
import gzip
import shutil
from itertools import count

from harness import Server, folder, tunnel

SIZE = 45_045
TWICE = [[18_018, 9_009], [9_009, 18_018]]

site = {}  # Each path has a text, and the header that says which version it is.
cuts = {}  # Each path has the lengths of its next downloads.
compressed = set()


def respond(request):
    text, header, version = site[request.path]
    headers = {header: version, "Connection": "close"}
    if request.has_version(header, version):
        return request.reply(304, headers)

    body = text.encode()[: next(cuts.get(request.path, iter([])), None)]
    if request.path in compressed:
        headers["Content-Encoding"] = "gzip"
        body = gzip.compress(body)
    request.reply(200, headers, body)


def serve(path, text, header="ETag", version='"1"', lengths=()):
    site[path] = (text, header, version)
    cuts[path] = iter(lengths)


def page(word):
    return f'{word} end<a href="a.html"></a>'.rjust(SIZE, ".")


def has(text):
    return any(text.encode() in body for body in folder().values())


def start_anew():
    shutil.rmtree("docs", ignore_errors=True)
    serve("/x/index.json", '{"Vec": "vec.html"}')
    serve("/x/vec.html", page("old"))
    serve("/x/a.html", "linked end")


def pack(*options):
    return tunnel("Vec\n", [f"{home}/x/index.json"], "1MB", *options)


home = Server(respond).origin

# A pinned page has changed, and has a strong ETag.
for lengths, code in [(TWICE[0], 0), (TWICE[1], 0), ([18_018], 0), (count(9_009, 100), 3)]:
    start_anew()
    assert pack("--pin", "Vec").returncode == 0
    yesterday = folder()
    serve("/x/vec.html", page("new"), version='"2"', lengths=lengths)
    assert pack("--pin", "Vec").returncode == code, lengths
    assert has("new end") and has("linked end") if code == 0 else folder() == yesterday, lengths

    cuts.clear()
    assert pack("--pin", "Vec").returncode == 0 and has("new end") and has("linked end")

# A page that's only linked is cut in a first run.
for header, version in [("ETag", '"1"'), ("ETag", 'W/"1"'), ("Last-Modified", "Thursday")]:
    for lengths in TWICE:
        start_anew()
        serve("/x/a.html", page("linked"), header, version, lengths)
        assert pack().returncode == 0 and has("linked end") == (version == '"1"'), version
        assert pack().returncode == 0 and has("linked end"), version
        assert "Downloaded 0 files, and found 2 unchanged" in pack().stdout

# A pinned page with a weak ETag may have another length each time, and is downloaded at each run.
start_anew()
serve("/x/vec.html", page("old"), version='W/"1"', lengths=[9_009, 18_018, 900, 901, 902, 903])
for _ in range(2):
    assert "Downloaded 1 file, and found 0 unchanged" in pack("--pin", "Vec").stdout

# Gzip marks its own end, so a compressed page that differs doesn't stop the run.
compressed.add("/x/a.html")
for version in ['"1"', 'W/"1"']:
    start_anew()
    serve("/x/a.html", page("linked"), version=version, lengths=count(9_009, 100))
    assert pack().stdout.startswith("Packed 2 pages")
