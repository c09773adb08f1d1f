import web
import ./answers { Validators }
import ./samples { docs, home, page, site_of }

with Http = web.FakeHttp {}

// Confirms a pinned page that was `first` during the crawl, and is then each of `later`.
fn confirm_page(first: Str, later: [Str]) {
  var found = site_of([("a", first)])
  if edit found.outcomes["{home}/a"] is :file(version) {
    version.validators = Validators { etag: "1", last_modified: "today" }
  }

  Http.replies = later.map(source => page(source))
  refuse_changed_files(docs(), found, Tally {}, ["{home}/a"])
}

test "a page that shows the time is taken as it came" {
  expect confirm_page("<title>A</title>9:59", ["<title>A</title>10:00"]) succeeds
}

test "a page that's different at every request is taken as it came" {
  expect confirm_page("<title>1</title>", ["<title>2</title>", "<title>3</title>"]) succeeds
}

test "a sign-in page is told by its title, even from a page that shows the time" {
  expect confirm_page("<title>Wi-Fi</title>", [
    "<title>A</title>9:59", "<title>A</title>10:00",
  ]) fails Unreachable { .. }
}

test "a sign-in page with the real page's title is told by its size" {
  real = "<title>A</title>" + "words ".repeat(20)
  expect confirm_page("<title>A</title>Sign in", [real, real]) fails Unreachable { .. }
}

test "a date isn't taken as proof, since it may be a sign-in page's" {
  confirm_page("", [""])
  expect Http.sent[0].header("if-none-match") == "1"
  expect Http.sent[0].header("if-modified-since") is none
}

test "a picture that's dead at every other request isn't taken for dead" {
  found = site_of([("a", "<img src=p.png>"), ("p.png", "404")])
  Http.replies = [web.reply(200, "PICTURE"), web.reply(404)]
  expect refuse_changed_files(docs(), found, Tally {}, []) fails Unreachable { .. }
}

test "an outage doesn't make a sign-in page pass for one that's different at every request" {
  found = site_of([("a", "<title>Wi-Fi</title>")])
  Http.replies = List.filled(3, web.reply(503))
  Http.replies.insert(each(0, 3), page("<title>A</title>"))
  expect refuse_changed_files(docs(), found, Tally {}, ["{home}/a"]) fails Unreachable { .. }
}
