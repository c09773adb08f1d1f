import web
import ./samples { address, docs, page }

with Http = web.FakeHttp {}

fn answer_to(reply: web.SendResult) -> Outcome {
  Http.by_url[address] = reply
  docs(max_download: 100).fetch_afresh(address).outcome
}

test "a page is decoded, and its validators are sent back to recheck it" {
  headers: [(Str, Str)] = [
    ("content-type", "text/html"),
    ("etag", `"7"`),
    ("last-modified", "Thursday"),
  ]
  :file(version) =
    answer_to(web.reply(200, "<title>A</title>", headers)) else panic("expected a file")
  expect version.document.title == "A" and Http.sent[0].header("if-none-match") is none
  Http.by_url[address] = web.reply(304)
  expect docs().fetch(address, version.validators) is none
  expect Http.sent[1].header("if-none-match") == `"7"`
  expect Http.sent[1].header("if-modified-since") == "Thursday"
}

test "only a clear answer makes a file absent" {
  expect answer_to(web.reply(each(404, 410))) is :gone(_)
  expect answer_to(web.reply(200, "x".repeat(101))) == :absent("is larger than the allowance")
  expect answer_to(web.reply(each(206, 304, 403, 500))) is :doubtful(_)
  expect answer_to(web.reply(302, "", [("location", "https://wifi.example/")])) is :doubtful(_)
  stub = `<meta http-equiv=refresh content="0;url=https://wifi.example/">`
  expect answer_to(page(stub)) is :doubtful(_)
}

test "redirects are reported, and not followed" {
  expect answer_to(web.reply(301, "", [("location", "a/")])) == :moved("{address}/")
  stub = `<meta http-equiv=refresh content="0;url=a/">`
  expect answer_to(page(stub)) == :moved("{address}/")
}

test "a server that can't be reached is tried three times" {
  expect answer_to(each(web.reply(429), web.SendResult.timed_out)) fails Unreachable { .. }
  expect Http.sent.size == 3
}

test "a file is failing only if it gives 502, 503 or 504 at all three tries" {
  Http.replies = [web.reply(502), web.reply(503), web.reply(504)]
  expect docs().fetch_afresh(address).outcome is :failing(_) and Http.sent.size == 3

  Http.replies = List.filled(3, web.reply(each(502, 503, 504)))
  Http.replies[each(0..3)] = each(web.reply(429), web.SendResult.timed_out)
  expect docs().fetch_afresh(address) fails Unreachable { .. }
}

test "a 503 that asks for an hour's wait is failing without that wait" {
  expect answer_to(web.reply(503, "", [("retry-after", "3600")])) is :failing(_)
}

test "a 408 or a 511 stops the run at once" {
  expect answer_to(web.reply(each(408, 511))) fails Unreachable { .. }
  expect Http.sent.size == 1
}

test "no other server is called" {
  expect docs().fetch_afresh(each("https://cdn.example/a", "invalid:a")).outcome is :absent(_)
  expect Http.sent.is_empty()
}

test "an index's addresses are relative to where it ends up" {
  Http.replies = [web.reply(302, "", [("location", "/v2/")]), web.reply(200, `{"b": "b"}`)]
  expect docs().read_index(address).look_up("b")[0].address == "https://docs.example/v2/b"
  Http.by_url[address] =
    each(web.reply(404), web.reply(200, "hi"), web.reply(302, "", [("location", "a")]))
  expect docs().read_index(address) fails Unreachable { .. }
}

test "the limit on a file's size doesn't apply to the index" (max_download: u8, padding: u8) {
  Http.by_url[address] = web.reply(200, `{"b": "b"}` + " ".repeat(padding))
  expect docs(max_download).read_index(address) succeeds
}

test "an XHTML page's empty title doesn't hide the rest of it" {
  source = `<html><head><title/></head><body><img src="b.png"/></body></html>`
  :file(version) = answer_to(web.reply(200, source, [("content-type", "application/xhtml+xml")]))
    else panic("expected a file")
  expect version.document.needs() == ["https://docs.example/b.png"]
}

fn style_sheet_of(body: [u8], content_type: Str) -> Document {
  :response(empty) =
    web.reply(200, "", [("content-type", content_type)]) else panic("it's a response")
  :file(version) =
    answer_to(:response(web.Response { ..empty, body })) else panic("expected a file")
  version.document
}

test "a style sheet in Latin-1 needs the picture that it names" {
  source = concat(["a\{b:url(", [u8(0xe9)], ".png)}"])
  expect style_sheet_of(source, "text/css; charset=iso-8859-1").needs()
    == ["https://docs.example/%C3%A9.png"]
}

test "a style sheet is stored the same, and as UTF-8, however its encoding is given" {
  source = `@charset "latin1";a{content:"é";b:url(é.png)}`
  latin = source.char_list().map(letter => u8(Int(letter)))
  wide = concat([[u8(0xff), 0xfe], latin.flat_map(byte => [byte, u8(0)])])
  for (body, content_type) in [
    (copy latin, "text/css"),
    (copy latin, "text/css; charset=iso-8859-1"),
    (wide, "text/css"),
    (copy source.bytes, "text/css; charset=utf-8"),
    (concat(["\u{feff}", source]), "text/css; charset=iso-8859-1"),
  ] {
    // A browser lets a byte order mark overrule the @charset.
    expect style_sheet_of(body, content_type).body.utf8()
      == "\u{feff}" + source.replace("é.png", "not-in-this-pack.html?/%25C3%25A9.png")
  }
}

test "a body that's still compressed isn't taken for the file" {
  headers: [(Str, Str)] = [("content-encoding", each("br", "zstd", "deflate", "gzip, br"))]
  expect answer_to(web.reply(200, "noise", headers)) is :doubtful(_)
  expect answer_to(web.reply(200, "plain", [("content-encoding", "Identity")])) is :file(_)
}
