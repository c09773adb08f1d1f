import ./addresses { Target }
import ./samples { home }

fn wish(name: Str) -> Wish {
  Wish { name, uses: 1, targets: [Target { address: "{home}/a" }] }
}

test "names and titles are escaped" {
  expect top([wish("Vec<T>")], 1000, home).body.contains(">Vec&lt;T&gt;</a>")
  expect row("a.html", "<b>", true).text()
    == "<div><a href=\"a.html\">&lt;b&gt;</a> (pinned)</div>\n"
}

test "the names stay in their room" (names: List<Text>, room: u8) {
  page = top(names.map(name => wish(name)), room, home)
  expect page.body.size <= top([], 0, home).body.size + room
  expect document.restore(page.outline(), page.body, home) == page
}

test "the absent page says which home it was written for" {
  origin = each(home, "http://[::1]:8000", "http://a&b'c")
  expect home_of(absent_page(origin).text()) == origin and home_of("damaged") is none
}
