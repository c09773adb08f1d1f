import web
import ./samples { docs, home, page, site_of }
import ./skips

with Http = web.FakeHttp {}

test "one failing file doesn't hide a sign-in page that answers for all the rest" {
  for name in ["index", "a", "b"] { Http.by_url["{home}/{name}"] = page("<title>Wi-Fi</title>") }
  Http.by_url["{home}/{each("index", "a", "b")}"] = web.reply(503)
  known = site_of([("a", "<title>A</title>"), ("b", "<title>B</title>")]).outcomes
  expect refuse_index_for_pages(docs(), "{home}/index", known) fails Unreachable { .. }
}

// Rewriting drops a script and lengthens a link, but it's the size as sent that counts.
table Filler | opening: Str | repeated: Str {
  text       | ""           | "words "
  script     | "<script>"   | "go();"
  links      | ""           | "<a href=b>"
}

fn page_of(size: Size, filler: Filler) -> web.SendResult {
  page("<title>1.1</title>{filler.opening}{filler.repeated.repeat(size)}"[..size])
}

// A size that's within two bytes of so many halves of the index's.
type Scale { halves: u8, offset: u8 }

fn Scale.of(self, index_size: Size) -> Size {
  [1, 2, 3, 4, 100][Int(@halves) % 5] * index_size / 2 + Int(@offset) % 5 - 2
}

test "pages with the index's new title are a sign-in page just if they're half to twice its size" (
  index: (u8, Filler),
  pages: [(Scale, Filler); 2],
) {
  index_size: Size = 100 + Int(index.0)
  sizes = pages.map(((scale, _)) => scale.of(index_size))
  Http.by_url["{home}/index"] = page_of(index_size, index.1)
  for at, size in sizes { Http.by_url["{home}/{at}"] = page_of(size, pages[at].1) }
  known = site_of([("0", "<title>1.0</title>"), ("1", "<title>1.0</title>")]).outcomes
  if sizes.all(size => 0.5 <= F64(size) / F64(index_size) <= 2.0) {
    expect refuse_index_for_pages(docs(), "{home}/index", known) fails Unreachable { .. }
  } else {
    expect refuse_index_for_pages(docs(), "{home}/index", known) succeeds
  }
}

test "a sign-in page at a skipped address is known by that address, however it's escaped" {
  target = each("/~login", "/%7elogin?from=a")
  Http.by_url["{home}/a"] = web.reply(302, "", [("location", target)])
  Http.by_url["{home}/%7Elogin"] = page("<title>Wi-Fi</title>")
  server = Remote { ..docs(), skips: skips.resolve(["/~login"], [home]) else panic("it's a path") }
  known = site_of([("a", "<title>A</title>")]).outcomes
  expect refuse_index_for_pages(server, "{home}/%7Elogin", known) fails Unreachable { .. }
}
