import web
import ./samples { home, site_of }
import ./skips

with Http = web.FakeHttp {}

fn docs() -> Remote {
  Remote { allowed: ["https://docs.example"], home, max_download: 1 << 20 }
}

fn page(source: Str) -> web.SendResult { web.reply(200, source, [("content-type", "text/html")]) }

// Confirms a pinned page that was `first` during the crawl, and is then each of `later`.
fn confirm_page(first: Str, later: [Str]) {
  var found = site_of([("a", first)])
  if edit found.outcomes["{home}/a"] is :file(version) {
    version.validators = Validators { etag: "1", last_modified: "today" }
  }

  Http.replies = later.map(source => page(source))
  changes(docs(), found, Tally {}, ["{home}/a"])
}

test "a page that shows the time is taken as it came" {
  expect confirm_page("<title>A</title>9:59", ["<title>A</title>10:00"]) succeeds
}

test "a page that's different at every request is taken as it came" {
  expect confirm_page("<title>1</title>", ["<title>2</title>", "<title>3</title>"]) succeeds
}

test "a sign-in page is told by its title, even from a page that shows the time" {
  expect confirm_page("<title>Wi-Fi</title>", [
    "<title>A</title>9:59", "<title>A</title>10:00",
  ]) fails Unreachable { .. }
}

test "a sign-in page with the real page's title is told by its size" {
  real = "<title>A</title>" + "words ".repeat(20)
  expect confirm_page("<title>A</title>Sign in", [real, real]) fails Unreachable { .. }
}

test "a date isn't taken as proof, since it may be a sign-in page's" {
  confirm_page("", [""])
  expect Http.sent[0].header("if-none-match") == "1"
  expect Http.sent[0].header("if-modified-since") is none
}

test "a picture that's dead at every other request isn't taken for dead" {
  found = site_of([("a", "<img src=p.png>"), ("p.png", "404")])
  Http.replies = [web.reply(200, "PICTURE"), web.reply(404)]
  expect changes(docs(), found, Tally {}, []) fails Unreachable { .. }
}

test "an outage doesn't make a sign-in page pass for one that's different at every request" {
  found = site_of([("a", "<title>Wi-Fi</title>")])
  Http.replies = List.filled(3, web.reply(503))
  Http.replies.insert(each(0, 3), page("<title>A</title>"))
  expect changes(docs(), found, Tally {}, ["{home}/a"]) fails Unreachable { .. }
}

test "one failing file doesn't hide a sign-in page that answers for all the rest" {
  for name in ["index", "a", "b"] { Http.by_url["{home}/{name}"] = page("<title>Wi-Fi</title>") }
  Http.by_url["{home}/{each("index", "a", "b")}"] = web.reply(503)
  known = site_of([("a", "<title>A</title>"), ("b", "<title>B</title>")]).outcomes
  expect same_site(docs(), "{home}/index", known, Tally {}) fails Unreachable { .. }
}

// Rewriting drops a script and lengthens a link, but it's the size as sent that counts.
table Filler | opening: Str | repeated: Str {
  text       | ""           | "words "
  script     | "<script>"   | "go();"
  links      | ""           | "<a href=b>"
}

fn page_of(size: Size, filler: Filler) -> web.SendResult {
  page("<title>1.1</title>{filler.opening}{filler.repeated.repeat(size)}"[..size])
}

// A size that's within two bytes of so many halves of the index's.
type Scale { halves: u8, offset: u8 }

fn Scale.of(self, index_size: Size) -> Size {
  [1, 2, 3, 4, 100][Int(@halves) % 5] * index_size / 2 + Int(@offset) % 5 - 2
}

test "pages with the index's new title are a sign-in page just if they're half to twice its size" (
  index: (u8, Filler),
  pages: [(Scale, Filler); 2],
) {
  index_size: Size = 100 + Int(index.0)
  sizes = pages.map(((scale, _)) => scale.of(index_size))
  Http.by_url["{home}/index"] = page_of(index_size, index.1)
  for at, size in sizes { Http.by_url["{home}/{at}"] = page_of(size, pages[at].1) }
  known = site_of([("0", "<title>1.0</title>"), ("1", "<title>1.0</title>")]).outcomes
  if sizes.all(size => 0.5 <= F64(size) / F64(index_size) <= 2.0) {
    expect same_site(docs(), "{home}/index", known, Tally {}) fails Unreachable { .. }
  } else {
    expect same_site(docs(), "{home}/index", known, Tally {}) succeeds
  }
}

test "a sign-in page at a skipped address is known by that address, however it's escaped" {
  target = each("/~login", "/%7elogin?from=a")
  Http.by_url["{home}/a"] = web.reply(302, "", [("location", target)])
  Http.by_url["{home}/%7Elogin"] = page("<title>Wi-Fi</title>")
  server = Remote { ..docs(), skips: skips.resolve(["/~login"], [home]) else panic("it's a path") }
  known = site_of([("a", "<title>A</title>")]).outcomes
  expect same_site(server, "{home}/%7Elogin", known, Tally {}) fails Unreachable { .. }
}
