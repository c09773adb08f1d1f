#!/usr/bin/env python3
"""Packs a drawing and an XHTML page for each pair of awkward pieces of XML. Python's parsers then
have to read the same from each packed file as from the original, with every need in the folder."""
import itertools
import re
from html.parser import HTMLParser
from urllib.parse import unquote
from xml.etree import ElementTree

from harness import Server, folder, tunnel

# An address that starts with /need is needed, and an element whose class is "gone" is dropped.
PIECES = [
    '<img src="/need.png" alt="\'&quot;&amp;&lt;"/>',
    '<link rel="stylesheet" href="/need.css"></link>',
    '<link class="gone" rel="icon" href="/icon.png"></link>',
    '<meta class="gone" charset="latin1"></meta>',
    '<script class="gone" src="/a.js"/>',
    '<script class="gone"><![CDATA[if (a<b) write("</script><img src=c>")]]></script>',
    '<style>@import "/need.css?a&amp;b"; a{b:url(&quot;#c&quot;)}</style>',
    "<style>\n<![CDATA[a>b{c:url(/need.png?a&b)}]]>\n</style>",
    '<p style="b:url(&apos;/need.png&apos;)">é &amp; &#60;</p>',
    '<pre><![CDATA[<img src="a"> &amp;]]></pre>',
    '<!-- <img src="a"> -->',
    "<style/>",
    "<title/>",
    "<textarea/>",
    "<br></br>",
    "<div/>",
]
ONLY_IN_DRAWINGS = [
    '<rect style="&red;"/>',
    '<image xmlns="&ns;" href="/need.png" id="a&#10;b"/>',
    '<s:script xmlns:s="&ns;" class="gone">a()</s:script>',
    '<?note <img src="a"> ?>',
    "<desc><style/></desc>",
]
DRAWING = (
    '<?xml\nversion="1.0" encoding="ISO-8859-1"?><!DOCTYPE svg [<!ENTITY red "fill:red">'
    '<!ENTITY ns "http://www.w3.org/2000/svg"><!ENTITY unused "<b><img src=\'a\'/></b>">]>'
    '<svg xmlns="&ns;" id="%d" style="a:b">%s</svg>'
)
PAGE = '<html id="%d"><head></head><body>%s</body></html>'

drawings = list(itertools.product(PIECES + ONLY_IN_DRAWINGS, repeat=2))
pages = list(itertools.product(PIECES, repeat=2))
sources = [DRAWING % (n, "".join(pair)) for n, pair in enumerate(drawings)]
sources += [PAGE % (len(drawings) + n, "".join(pair)) for n, pair in enumerate(pages)]


def respond(request):
    kind, body = "text/css", ""
    if request.path == "/":
        kind, body = "text/html", "".join(f"<a href={n}>all</a>" for n in range(len(sources)))
    elif request.path[1:].isdigit():
        body = sources[int(request.path[1:])]
        kind = "image/svg+xml" if "<svg" in body else "application/xhtml+xml; charset=latin1"
    request.reply(200, {"Content-Type": kind}, body.encode("latin-1"))


def xml_tree(element):
    inside = [xml_tree(child) for child in element if child.get("class") != "gone"]
    return [element.tag, element.attrib, "".join((element.text or "").split()), inside]


class HtmlTree(HTMLParser):
    """Builds what xml_tree does. As in a browser, a slash doesn't close an element."""

    def __init__(self, source):
        super().__init__()
        self.open = [["", {}, "", []]]
        self.feed(source)

    def handle_starttag(self, tag, attributes):
        element = [tag, dict(attributes), "", []]
        self.open[-1][3].append(element)
        if tag not in ("br", "img", "link", "meta"):
            self.open.append(element)

    handle_startendtag = handle_starttag

    def handle_endtag(self, tag):
        assert self.open.pop()[0] == tag, tag

    def handle_data(self, text):
        self.open[-1][2] += "".join(text.split())


def marked(tree, need):
    """Returns the tree as text, with each match of `need` as PACKED and the address."""
    return re.sub(need, lambda match: "PACKED" + unquote(match[1]), repr(tree))


home = Server(respond).origin
assert tunnel("all", [f"{home}/"], "9MB").returncode == 0

files = folder()
names = "|".join(re.escape(name) for name in files if name.endswith(".css"))
seen = set()
for name, body in files.items():
    if not (number := re.search(rb' id="(\d+)"', body)):
        continue
    source = sources[int(number[1])]
    seen.add(source)
    before = xml_tree(ElementTree.fromstring(source))
    if name.endswith(".svg"):
        after = xml_tree(ElementTree.fromstring(body))
    else:
        before, after = before[3][1], HtmlTree(body.decode()).open[0][3][0][3][1]
    after = marked(after, rf"(?:{names})\?([\w/.%]+)")
    assert after == marked(before, r"(/need[\w.?&]+)"), (source, after)
assert len(seen) == len(sources)
