import ./answers { Unreachable }
import ./samples { address, answer_to, docs, page }

with Http = web.FakeHttp {}

test "a page is decoded, and its validators are sent back to recheck it" {
  headers: [(Str, Str)] = [
    ("content-type", "text/html"),
    ("etag", `"7"`),
    ("last-modified", "Thursday"),
  ]
  :file(version) =
    answer_to(web.reply(200, "<title>A</title>", headers)) else panic("expected a file")
  expect version.document.title == "A" and Http.sent[0].header("if-none-match") is none
  Http.by_url[address] = web.reply(304)
  expect docs().fetch(address, version.validators) is none
  expect Http.sent[1].header("if-none-match") == `"7"`
  expect Http.sent[1].header("if-modified-since") == "Thursday"
}

test "only a clear answer makes a file absent" {
  expect answer_to(web.reply(each(404, 410))) is :gone(_)
  expect answer_to(web.reply(200, "x".repeat(101))) == :absent("is larger than the allowance")
  expect answer_to(web.reply(each(206, 304, 403, 500))) is :doubtful(_)
  expect answer_to(web.reply(302, "", [("location", "https://wifi.example/")])) is :doubtful(_)
  stub = `<meta http-equiv=refresh content="0;url=https://wifi.example/">`
  expect answer_to(page(stub)) is :doubtful(_)
}

test "redirects are reported, and not followed" {
  expect answer_to(web.reply(301, "", [("location", "a/")])) == :moved("{address}/")
  stub = `<meta http-equiv=refresh content="0;url=a/">`
  expect answer_to(page(stub)) == :moved("{address}/")
}

test "a server that can't be reached is tried three times" {
  expect answer_to(each(web.reply(429), web.SendResult.timed_out)) fails Unreachable { .. }
  expect Http.sent.size == 3
}

test "a file is failing only if it gives 502, 503 or 504 at all three tries" {
  Http.replies = [web.reply(502), web.reply(503), web.reply(504)]
  expect docs().fetch_afresh(address).outcome is :failing(_) and Http.sent.size == 3

  Http.replies = List.filled(3, web.reply(each(502, 503, 504)))
  Http.replies[each(0..3)] = each(web.reply(429), web.SendResult.timed_out)
  expect docs().fetch_afresh(address) fails Unreachable { .. }
}

test "a 503 that asks for an hour's wait is failing without that wait" {
  expect answer_to(web.reply(503, "", [("retry-after", "3600")])) is :failing(_)
}

test "a 408 or a 511 stops the run at once" {
  expect answer_to(web.reply(each(408, 511))) fails Unreachable { .. }
  expect Http.sent.size == 1
}

test "no other server is called" {
  expect docs().fetch_afresh(each("https://cdn.example/a", "invalid:a")).outcome is :absent(_)
  expect Http.sent.is_empty()
}
