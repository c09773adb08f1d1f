import web
import ./samples { address, docs }

with Http = web.FakeHttp {}

test "an index's addresses are relative to where it ends up" {
  Http.replies = [web.reply(302, "", [("location", "/v2/")]), web.reply(200, `{"b": "b"}`)]
  expect read(docs(), address).look_up("b")[0].address == "https://docs.example/v2/b"
  Http.by_url[address] =
    each(web.reply(404), web.reply(200, "hi"), web.reply(302, "", [("location", "a")]))
  expect read(docs(), address) fails Unreachable { .. }
}

test "the limit on a file's size doesn't apply to the index" (max_download: u8, padding: u8) {
  Http.by_url[address] = web.reply(200, `{"b": "b"}` + " ".repeat(padding))
  expect read(docs(max_download), address) succeeds
}
