// Sign-in pages that stop a run, and real changes that mustn't be taken for one.
import server/scenarios { FakeResponse, Peers, write_file }
import ./fake_server { Docs, docs, sign_in_page }
import ./harness { files_in, has, kept, tunnel, with_site }
import ./sites { library, project }

with scenarios
with Peers = Docs {}

// The index and its four pages all have this release's title.
fn publish(release: Str, head: Str) {
  title = "<title>Acme {release} Manual</title>"
  Peers.files["x/all.html"] = title
  for name in "Vec Str Map Set".words() {
    Peers.files["x/all.html"].add("<a href={name}.html>{name}</a>")
    Peers.files["x/{name}.html"] = title + head + "{name} ".repeat(2000)
  }
}

test "a sign-in page that answers once for a pin stops even a first run" {
  with_site(library, project, () => {
    Peers.good_answers = 1
    Peers.bad_answers = 1
    Peers.outage = sign_in_page()
    result = tunnel("--pin json.load")
    expect result.exit_code == 3 and result.stderr.contains("json.html: it changed during the run")
    expect files_in().is_empty()
  })
}

test "a sign-in page that answers once for a named page stops even a first run" {
  with_site(library, project, () => {
    Peers.good_answers = 1
    Peers.bad_answers = 1
    Peers.outage = sign_in_page()
    expect tunnel().exit_code == 3 and files_in().is_empty()
  })
}

test "yesterday's page isn't lost because it was once answered with another type" {
  with_site([("a.html", "<a href=c></a>")], () => {
    Peers.faults["c"] = sign_in_page("REAL")
    _ = tunnel()
    Peers.later_faults["c"] = sign_in_page("REAL")
    Peers.faults["c"] = FakeResponse { headers: [("content-type", "application/json")] }
    expect tunnel().exit_code == 3 and has("REAL")
  })
}

// README.md gives this limit.
test "a sign-in page that answers for one page all through a run is packed, until the next run" {
  with_site(library, project, () => {
    _ = tunnel()
    before = files_in()
    Peers.faults["os.html"] = sign_in_page()
    expect tunnel().exit_code == 0 and has("Welcome")
    Peers.faults.clear()
    expect tunnel().exit_code == 0 and files_in() == before
  })
}

test "a sign-in page that's there from the start doesn't replace a page that's pinned by address" {
  with_site(library, each("json.load", ""), () => {
    options = "--pin /os.html"
    _ = tunnel(options)
    before = files_in()
    Peers.outage = sign_in_page()
    expect tunnel(options).exit_code == 3 and files_in() == before

    Peers.outage = none
    Peers.files["os.html"] = "<title>Os</title>REWRITTEN"
    expect tunnel(options).exit_code == 0 and has("REWRITTEN")
  })
}

test "a sign-in page isn't taken for the index because a link on it has one of the names" {
  with_site(library, "json.load\nuser.login", () => {
    _ = tunnel()
    before = files_in()
    Peers.outage = sign_in_page("<title>Wi-Fi</title><a href=/login>login</a>")
    expect tunnel().exit_code == 3 and files_in() == before
  })
}

test "a network that has only its sign-in page never replaces the folder, whatever is asked for" {
  set_time_limit(120s)
  with_site(library, project, () => {
    _ = tunnel()
    before = files_in()
    page = sign_in_page(
      "<title>Wi-Fi</title><a href={each("/login", "#top", "json.html")}>{each("load", "Go")}</a>"
    )
    is_redirected = each(false, true)
    for path in library.map(file => copy file.0) + ["login", "new.html"] {
      if is_redirected { Peers.files[path] = ">sign-in" } else { Peers.faults[path] = page }
    }

    Peers.faults["sign-in"] = page
    options = each("", "--pin load", "--pin os.html", "--pin new.html")
    expect tunnel(options).exit_code != 0 and files_in() == before
  })
}

test "a sign-in page that has another title at a pinned address doesn't replace that page" {
  with_site(library, project, () => {
    _ = tunnel("--pin os.html")
    before = files_in()
    Peers.faults["index.json"] = sign_in_page()
    Peers.faults["os.html"] = sign_in_page("<title>Blocked</title>")
    expect tunnel("--pin os.html").exit_code == 3 and files_in() == before
  })
}

test "a sign-in page with a broken logo doesn't cut the folder down to its pins" {
  with_site([("a.html", "<title>A</title>"), ("b.html", "<title>B</title>")], () => {
    _ = tunnel("--pin b.html")
    before = files_in()
    Peers.faults["index.json"] = sign_in_page()
    Peers.faults["b.html"] = sign_in_page("<title>Blocked</title><img src=logo.png>")
    Peers.faults["logo.png"] = FakeResponse { status: 500 }
    expect tunnel("--pin b.html").exit_code != 0 and files_in() == before
  })
}

test "a network that fails all but its sign-in page doesn't cut the folder down to its pins" {
  with_site([("a.html", "NAMED"), ("b.html", "PINNED")], () => {
    _ = tunnel("--pin b.html")
    before = files_in()
    Peers.faults["index.json"] = sign_in_page()
    fault = FakeResponse { status: each(500, 503) }
    for path in ["a.html", each("b.html", "detour")] { Peers.faults[path] = fault }
    Peers.files["b.html"] = ">detour"
    expect tunnel("--pin b.html").exit_code == 3 and files_in() == before
  })
}

test "a sign-in page that says it's older than a pinned page doesn't cut the folder down to that" {
  with_site([("a.html", "<title>A</title>"), ("b.html", "<title>B</title>")], () => {
    Peers.has_only_dates = true
    _ = tunnel("--pin b.html")
    before = files_in()
    Peers.outage = sign_in_page()
    expect tunnel("--pin b.html").exit_code == 3 and files_in() == before
  })
}

test "a site may change completely, so long as its index has one of the names" {
  with_site(library, project, () => {
    (names, options) = each(("os.walk", ""), ("", "--pin os.walk"))
    write_file("names", names)
    _ = tunnel(options)
    Peers.files["os.html"] = "<title>Other</title>REWRITTEN"
    expect tunnel(options).exit_code == 0 and has("REWRITTEN")
  })
}

test "a site may move all of its pages, and a project may change all of its names" {
  with_site(library, project, () => {
    _ = tunnel()
    Peers.files["art.html"] = "<title>Art</title>GALLERY"
    write_file("names", "art")
    if each(false, true) {
      for path in ["json.html", "os.html"] { Peers.files[path] = each(">gone", ">art.html") }
    }

    expect tunnel().exit_code == 0 and has("GALLERY") and not has("JSON")
  })
}

test "a folder of nothing but a pinned address is refreshed while that's failing" {
  with_site([("c.html", "PINNED")], "", () => {
    _ = tunnel("--pin c.html")
    Peers.faults["c.html"] = FakeResponse { status: 503 }
    expect tunnel("--pin c.html").exit_code == 0 and has("PINNED")
  })
}

test "a new release isn't taken for a sign-in page because its index and pages share a title" {
  with_site([], "Vec\nStr\nMap\nSet", () => {
    (head, names) =
      each(("", "Vec\nStr\nMap\nSet"), ("<link rel=stylesheet href=s.css>", "Vec\nStr\nMap"))
    Peers.files["x/s.css"] = "STYLE"
    publish("1.0", head)
    _ = tunnel("--within ./", indexes: [docs("x/all.html")])
    publish("1.1", head)
    write_file("names", names)
    expect tunnel("--within ./", indexes: [docs("x/all.html")]).exit_code == 0
      and not has("Acme 1.0")
    expect kept() == names.lines().map(_ => "Acme 1.1 Manual").join(" ")

    before = files_in()
    Peers.outage = sign_in_page("<title>Wi-Fi</title><a href=Vec.html>Vec</a>")
    expect tunnel("--within ./", indexes: [docs("x/all.html")]).exit_code == 3
      and files_in() == before
  })
}

test "a dropped page's size spares a kept page a download, where there are only dates" {
  with_site([], "Vec\nStr", () => {
    Peers.has_only_dates = true
    publish("1.0", "")
    _ = tunnel("--within ./", indexes: [docs("x/all.html")])
    write_file("names", "Vec")
    Peers.sent_whole.clear()
    expect tunnel("--within ./", indexes: [docs("x/all.html")]).exit_code == 0
      and not Peers.sent_whole.has("x/Vec.html")
  })
}
