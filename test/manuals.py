#!/usr/bin/env python3
"""Runs the built program against two real servers of 1,500 pages each, which give only dates."""
import json
import re
from urllib.parse import unquote

from harness import ABSENT, Server, folder, folder_size, tunnel

PAGES = 1500
DATE = "Thu, 07 Jan 2027 09:00:00 GMT"
FONT = "font" * 50_000

asked, sent = [], []


def respond(request):
    asked.append(request.path)
    if request.has_version("Last-Modified", DATE):
        return request.reply(304, {"Last-Modified": DATE})

    address = request.server.origin + request.path
    sent.append(address)
    request.reply(200, {"Last-Modified": DATE}, site[address].encode())


x, y = Server(respond), Server(respond, port=0)
site = {}
for label, own, other in [("x", x, y), ("y", y, x)]:
    site[f"{own.origin}/index.json"] = json.dumps({f"{label}{n}": f"{n}.html" for n in range(PAGES)})
    site[f"{own.origin}/serif.woff2"] = FONT
    for n in range(PAGES):
        targets = [f"{server.origin}/{(2 * n + 1) % PAGES}.html" for server in (own, other)]
        targets.append(f"{own.origin}/{(2 * n + 2) % PAGES}.html")
        site[f"{own.origin}/{n}.html"] = (
            f"<title>{own.origin}/{n}.html</title><style>@font-face{{src:url(serif.woff2)}}</style>"
            + "".join(f'<a href="{target}">{target}</a>' for target in targets)
            + "words " * (20_000 if own is y and n == 0 else 200)
        )


def pack(servers, allowance, code=0, skips=()):
    asked.clear()
    sent.clear()
    names = "x0\n" * 100 + "y0::method\n"
    indexes = [f"{server.origin}/index.json" for server in servers]
    run = tunnel(names, indexes, allowance, *(f"--skip={path}" for path in skips))
    assert run.returncode == code, run
    assert folder_size() <= allowance
    return run.stdout.splitlines()


def audit():
    """Checks where each link leads, and returns the addresses of the pages that were kept."""
    files = {name: body.decode() for name, body in folder().items()}
    assert list(files.values()).count(FONT) == 1
    home = re.search('data-home="(.*?)"', files[ABSENT])[1]
    kept = {m[1]: name for name, text in files.items() if (m := re.search("<title>(http.*?)<", text))}
    for page in kept.values():
        links = re.findall(r'<a href="(.*?)\?(.*?)">(.*?)<', files[page])
        assert len(links) == 3
        for name, short, address in links:
            assert name == kept.get(address, ABSENT)
            assert (home if short[0] == "/" else "") + unquote(short) == address
    return set(kept)


lines = pack([x, y], 100_000_000)
assert lines[1:3] == [f"From {server.origin}/index.json: 1,500 pages" for server in (x, y)], lines
assert len(audit()) == 2 * PAGES

pack([y, x], 100_000_000)
assert len(audit()) == 2 * PAGES and all(address.endswith("/index.json") for address in sent)

# Thousands of skips, of which one matches. Page 7 is the only way to page 15.
everything = folder()
pack([y, x], 100_000_000, skips=[f"/nowhere/{n}/" for n in range(5000)] + ["7"])
rest = audit()
assert f"{x.origin}/8.html" in rest and f"{x.origin}/15.html" not in rest
assert not any(path.startswith("/7") for path in asked) and not rest & set(sent)

pack([y, x], 100_000_000)
assert folder() == everything and not rest & set(sent)

# Y's first page is large and little used, and still goes ahead of all that X's links to.
pack([x, y], 350_000)
yesterday = audit()
assert {f"{x.origin}/0.html", f"{y.origin}/0.html"} <= yesterday

pack([y], 350_000)
assert not audit() & yesterday & set(sent)

before = folder()
x.shutdown()
x.server_close()
pack([y, x], 350_000, code=3)
assert folder() == before
