#!/usr/bin/env python3
"""Runs the built program against a real server of 3,000 pages, and audits each folder it writes."""
import gzip
import os
import re
import zlib
from html.parser import HTMLParser

from harness import ABSENT, Server, folder, folder_size, tunnel

PAGES = 3000
MARK = r'a\[href\^=([\w-]+)\]::after\{content:"\[absent\]"'

site = {
    "/index.html": "".join(f'<a href="p{n}.html">lib.name{n}</a>' for n in range(PAGES)),
    "/main.css": '@import "fonts.css";',
    "/fonts.css": "@font-face { src: url(serif.woff2) }",
    "/serif.woff2": "font" * 2000,
}
for n in range(40):
    site[f"/figure{n}.png"] = f"figure {n} " * 1000
for n in range(PAGES):
    links = "".join(f'<a href="p{(n * 7 + k) % PAGES}.html#top">see</a>' for k in range(1, 20))
    site[f"/p{n}.html"] = (
        f"<!doctype html><meta charset=latin1><title>Café {n}</title>"
        f'<link rel=stylesheet href=main.css><img src="figure{n % 40}.png">{links}'
        + "words " * (n % 50 * 60)
    )

sent = []
cut_off = set()
statuses = {}
sign_in_once = set()


def respond(request):
    path = request.path
    if path in statuses:
        return request.reply(statuses[path], {"Location": "/moved.png"}, b"")

    text = "<title>Wi-Fi</title>" if path in sign_in_once else site[path]
    sign_in_once.discard(path)
    body = gzip.compress(text.encode("latin-1"), mtime=0)
    etag = f'"{zlib.crc32(body)}"'
    if request.has_version("ETag", etag):
        return request.reply(304, {"ETag": etag})

    sent.append(path)
    headers = {"ETag": etag, "Content-Encoding": "gzip", "Content-Length": len(body)}
    request.close_connection = path in cut_off
    request.reply(200, headers, body[: len(body) // 2] if path in cut_off else body)


class Auditor(HTMLParser):
    """Checks that each reference opens the right file, or is marked and has no file to open."""

    def __init__(self, files, titles):
        super().__init__()
        self.files, self.titles = files, titles
        self.marked = ()

    def handle_data(self, text):
        if self.lasttag == "style":
            self.marked += tuple(re.findall(MARK, text))

    def handle_starttag(self, tag, attributes):
        for attribute, value in attributes:
            if attribute not in ("href", "src"):
                continue
            name, _, original = value.split("#")[0].partition("?")
            assert name in self.files and (tag == "a" or name != ABSENT), value
            assert value.startswith(self.marked) == (name == ABSENT), value
            if tag == "img":
                assert self.files[name].decode() == site[original], value
            if page := re.fullmatch(r"/p(\d+).html", original):
                assert name == self.titles.get(f"Café {page[1]}", ABSENT), value


def audit(allowance):
    """Returns the paths of the pages that were kept."""
    files = folder()
    assert sum(map(len, files.values())) <= allowance
    pages = {name: body.decode() for name, body in files.items() if name.endswith(".html")}
    titles = {re.search("<title>(.*?)<", text)[1]: name for name, text in pages.items()}
    for text in pages.values():
        Auditor(files, titles).feed(text)
    styles = "".join(body.decode() for name, body in files.items() if name.endswith(".css"))
    assert [name in files for name in re.findall(r'["(]([^"(]+)\?', styles)] == [True, True]
    return {f"/p{title[5:]}.html" for title in titles if title.startswith("Café")}


def pack(allowance):
    sent.clear()
    run = tunnel("name1\nlib.name2\n", [f"{home}/index.html"], allowance, "--pin", "name49")
    return run.returncode


home = Server(respond).origin

assert pack(100_000_000) == 0
assert len(audit(100_000_000)) == PAGES

for allowance in [1_000_000, 40_000, 300_000]:
    assert pack(allowance) == 0
    kept = audit(allowance)
    assert "/p49.html" in kept
    assert folder_size() > allowance - 15_000, "room was wasted"

yesterday = folder()
assert pack(300_000) == 0
assert folder() == yesterday and not kept & set(sent)

site["/figure9.png"] = "redrawn " * 500
cut_off.add("/figure9.png")
assert pack(300_000) == 3
assert folder() == yesterday

cut_off.clear()
assert pack(300_000) == 0
assert "/p49.html" in audit(300_000)

site["/moved.png"] = site["/figure9.png"]
statuses["/figure9.png"] = 302
assert pack(300_000) == 0
yesterday = folder()
statuses["/figure9.png"] = 500
assert pack(300_000) == 0
assert folder() == yesterday and "/p49.html" in audit(300_000)

sign_in_once.add("/p1.html")
assert pack(300_000) == 3
assert folder() == yesterday

# The index isn't packed, so it may be far larger than the allowance.
site["/index.html"] += " " * 20_000_000
assert pack(300_000) == 0
assert folder() == yesterday
assert os.listdir(".") == ["docs"]
