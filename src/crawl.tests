import web
import ./answers { Outcome, Version }
import ./samples { docs, home }

with Http = web.FakeHttp {}

fn serve(name: Str, source: Str) {
  kind = if name.ends_with(".css") { "text/css" } else { "text/html" }
  Http.by_url["{home}/{name}"] = web.reply(200, source, [("content-type", kind), ("etag", "1")])
}

fn from_start(limit: Int = 100_000, take yesterday: Map<Text, Outcome> = Map()) -> (Site, Tally) {
  order = Order { wishes: [], pins: ["{home}/v1/start"], allowance: 1 << 20, home }
  explore(docs(), order, ["{home}/v1/"], limit, Yesterday { outcomes: yesterday })
}

test "needs are fetched once, even out of scope, and links only in scope" {
  serve("v1/start", "<link rel=stylesheet href=/a.css><a href=next><a href=/v2/start>")
  serve("v1/next", "<link rel=stylesheet href=/a.css><a href=start#top>")
  serve("a.css", "@import 'b.css';")
  serve("b.css", "@import 'a.css';")
  expect from_start().0.outcomes.keys().join(" ").replace(home, "")
    == "/v1/start /a.css /b.css /v1/next"
  expect Http.sent.size == 4
}

test "a long chain of pages is followed as far as the budget goes" {
  serve("v1/start", "<a href=0>")
  for page in 0..60 { serve("v1/{page}", "<a href={page + 1}>") }
  expect from_start(limit: 5000).1.downloaded == 6
  expect from_start().1.downloaded == 61
}

test "a page that many others mention goes ahead of those that were found earlier" {
  serve("v1/start", List.filled_by(50, page => "<a href={page}>").join(""))
  for page in 0..50 { serve("v1/{page}", "<a href=popular>") }
  (found, _) = from_start(limit: 20_000)
  expect found.outcomes.has("{home}/v1/popular") and not found.outcomes.has("{home}/v1/49")
}

test "yesterday's version is given up only if the server says that it's gone" {
  start = "{home}/v1/start"
  serve("v1/start", "old")
  (first, _) = from_start()
  version = copy first.version(start) else panic("it was served")

  status: u16 = each(304, 403, 404, 500)
  Http.by_url[start] = web.reply(status)
  (second, tally) = from_start(yesterday: Map.of_pairs([(start, Outcome.file(version))]))
  expect if status == 404 { second.version(start) is none } else { second == first }
  expect tally.unchecked.has(start) == (status is 403 | 500)
}

test "a page that's sent again as it was hasn't changed, so nothing stands in for it" {
  serve("v1/start", "<img src=p.png>")
  Http.by_url["{home}/v1/p.png"] = web.reply(500)
  sent = copy from_start().0.version("{home}/v1/start") else panic("it was served")
  stored = Outcome.file(Version { document: sent.document, validators: sent.validators })
  expect from_start(yesterday: Map.of_pairs([("{home}/v1/start", stored)])).1.unchecked.is_empty()
}

test "a download that may be cut is marked, unless yesterday's copy stands in for it" {
  start = "{home}/v1/start"
  serve("v1/start", "old")
  yesterday = from_start().0.outcomes

  is_blocked = each(false, true)
  Http.by_url.clear()
  for source in ["<img src=p.png>new", "<img src=p.png>"] {
    :response(response) = samples.page(source) else panic("it's a response")
    Http.replies.push(:response(web.Response { ..response, may_have_dropped: true }))
  }

  Http.replies.push(web.reply(if is_blocked { 500 } else { 200 }))
  (found, tally) = from_start(yesterday: yesterday)
  expect tally.unchecked.has(start) == is_blocked and found.maybe_cut.has(start) == not is_blocked
}

test "it looks at twice the allowance, or at 4 MB if that's more" {
  expect budget.limit_for(1000) == 4_000_000 and budget.limit_for(50_000_000) == 100_000_000
}

test "the links in a frameset's menu are followed" {
  serve("v1/start", "<frameset><frame src=menu></frameset>")
  serve("v1/menu", "<a href=next>")
  serve("v1/next", "")
  expect from_start().0.outcomes.has("{home}/v1/next")
}

test "pages that can't be kept have a limit of their own, five times as large" {
  serve("v1/start", "<a href=0>")
  for page in 0..60 { serve("v1/{page}", "<img src=start><a href={page + 1}>") }
  expect from_start(limit: 5000).1.downloaded == 1 + 25
}

test "an archive isn't downloaded, and counts as an empty file" {
  serve("v1/start", List.filled_by(60, at => "<a href={at}.zip>").join(""))
  for at in 0..60 {
    Http.by_url["{home}/v1/{at}.zip"] = web.reply(200, "x".repeat(5000))
  }

  expect from_start(limit: 24_000).1.downloaded == 1 and Http.sent.size == 1 + 24
}

test "a picture counts once a page that can be kept needs it, whichever page it was fetched for" {
  serve("v1/start", "<a href=broken>")
  serve("v1/broken", "<img src=start><img src=p.png><a href=0>")
  Http.by_url["{home}/v1/p.png"] = web.reply(200, "PICTURE")
  is_used = each(false, true)
  for page in 0..9 {
    serve("v1/{page}", "{if is_used { "<img src=p.png>" } else { "" }}<a href={page + 1}>")
  }

  expect from_start(limit: 5000).0.outcomes.has("{home}/v1/4") == not is_used
}
