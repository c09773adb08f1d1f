// Addresses that --skip rules out.
import server/scenarios { FakeResponse, Peers, peer_address, write_file }
import ./fake_server { Docs, cdn, docs, was_asked }
import ./harness { files_in, kept, links_of, listed, tunnel, with_site }
import ./sites { all_five, index_of_vec, listings, put_page, x, y }

with scenarios
with Peers = Docs {}

test "a skipped address isn't asked for, even by way of a redirect, and links to it are absent" {
  with_site(listings, "Vec", () => {
    if each(false, true) {
      Peers.files["x/moved.html"] = `<meta http-equiv=refresh content="0;url=/src/moved.html">`
    }

    options = "--skip {each("/src/", "../src/", docs("src/"))} {each("", "--within /")}"
    expect tunnel(options, indexes: [x()]).exit_code == 0 and kept() == "x/option x/vec"
    expect links_of("x/vec") == ["x/option", docs("src/vec.html"), docs("x/moved.html")]
    expect not was_asked("/src/")
  })
}

test "every skip holds, and one may match nothing or only the index" {
  (options, pages) = each(
    ("", all_five),
    ("--skip /src/ --skip op", "x/vec"),
    ("--skip index.json", all_five),
    ("--skip /nowhere/", all_five),
  )
  with_site(listings, "Vec", () => {
    expect tunnel(options, indexes: [x()]).exit_code == 0 and kept() == pages
  })
}

test "a wrong skip is refused before any request" {
  with_site(listings, "Vec", () => {
    result = tunnel("--skip /src/ {each("--skip=", "--skip ftp://127.0.0.1/src/")}", indexes: [x()])
    expect result.exit_code == 2 and result.stderr.contains("--skip must") and Peers.requests == 0
  })
}

test "a skip is relative to where the index's redirects end, which are followed in spite of it" {
  with_site(listings, "Vec", () => {
    Peers.files["latest"] = ">/x/index.json"
    expect tunnel("--skip op --skip /latest --skip index", indexes: [docs("latest")]).exit_code == 0
    expect kept() == "src/moved src/vec x/deep x/vec"
  })
}

test "a skipped page is reported if it's named, and refuses the run if it's pinned or the only one" {
  with_site(listings, "Vec\nOld", () => {
    result = tunnel("--skip old/", indexes: [x()])
    expect result.exit_code == 0 and kept() == all_five
    expect listed(result, "Absent") == ["x/old/a.html: it is skipped"]

    before = files_in()
    Peers.files["x/older.html"] = ">old/a.html"
    pin = each("", "--pin Old", "--pin old/a.html", "--pin older.html")
    if pin == "" { write_file("names", "Old") }
    refused = tunnel("--skip old/ {pin}", indexes: [x()])
    expect refused.exit_code == 1 and refused.stderr.contains("is skipped") and files_in() == before
    expect not was_asked("/old/")
  })
}

test "a link to a skipped address takes no share of its page's importance" {
  with_site(listings, "Vec\nStr", () => {
    put_page("x/vec", "option /src/vec /src/moved /src/value")
    put_page("src/vec")
    put_page("x/str", "a b")
    for name in ["x/option", "x/a", "x/b"] { put_page(name, padding: 300_000) }
    expect tunnel("", "400kB", indexes: [x()]).exit_code == 0 and not kept().contains("x/option")
    expect tunnel("--skip /src/", "400kB", indexes: [x()]).exit_code == 0
    expect kept() == "x/option x/str x/vec"
  })
}

test "a path is skipped in every manual, and a whole address only on its own server" {
  with_site(listings, "Vec\nValue", () => {
    (skip, from_x, from_y) = each(
      ("/src/", "2 pages", "1 page"),
      (docs("src/"), "2 pages", "2 pages"),
      (cdn("y/"), "5 pages", "0 pages"),
    )
    result = tunnel("--skip {skip}", indexes: [x(), y()])
    expect result.exit_code == 0
    expect result.stdout.lines()[1..3] == ["From {x()}: {from_x}", "From {y()}: {from_y}"]
    expect was_asked("cdn/y/value") == (from_y != "0 pages")
  })
}

test "a manual's first page is the best one that isn't skipped" {
  with_site(listings, "{"Value\n".repeat(100)}Old\nOld\nStr", () => {
    put_page("x/str", padding: 300_000)
    put_page("y/value", padding: 300_000)
    expect tunnel("--skip old/", "400kB", indexes: [x(), y()]).exit_code == 0 and kept() == "x/str"
  })
}

test "a page that needs a skipped file is left out" {
  with_site(listings, "Vec\nStr", () => {
    need = each("/src/p.png", "/x/p.png")
    Peers.files["x/str.html"].add("<img src={need}>")
    Peers.files["x/p.png"] = ">/src/p.png"
    Peers.files["src/p.png"] = "PICTURE"
    reason = "it needs {docs(need[1..])}, which is skipped"
    expect listed(tunnel("--skip /src/", indexes: [x()]), "Absent") == ["x/str.html: {reason}"]
    expect kept() == "x/option x/vec"

    refused = tunnel("--skip /src/ --pin Str", indexes: [x()])
    expect refused.exit_code == 1 and refused.stderr.contains(reason) and not was_asked("/src/")
  })
}

test "a skip can be added and dropped, and isn't remembered" {
  with_site(listings, "Vec", () => {
    _ = tunnel(indexes: [x()])
    before = files_in()
    Peers.asked.clear()
    second = tunnel("--skip /src/", indexes: [x()])
    expect second.stdout.ends_with("Downloaded 0 files, and found 2 unchanged.\n")
    expect kept() == "x/option x/vec" and not was_asked("/src/")
    expect tunnel(indexes: [x()]).stdout.contains("Downloaded 3 files, and found 2 unchanged")
    expect files_in() == before
  })
}

test "yesterday's copy doesn't stand in for what's skipped, or now leads there" {
  with_site(listings, "Vec", () => {
    _ = tunnel(indexes: [x()])
    Peers.asked.clear()
    Peers.faults[each("x/moved.html", "src/vec.html")] = FakeResponse { status: 500 }
    Peers.files["x/option.html"] =
      each(">/src/vec.html", ">http://blog.example/", "<img src=/src/>")
    expect tunnel("--skip /src/ --skip http://blog.example", indexes: [x()]).exit_code == 0
    expect kept() == "x/vec" and not was_asked("/src/")
  })
}

test "a manual that's skipped whole is asked only for its index, whatever it had yesterday" {
  with_site(listings, "Vec\nValue", () => {
    _ = tunnel(indexes: [x(), y()])
    Peers.asked.clear()
    expect tunnel("--skip {cdn("y/")}", indexes: [x(), y()]).exit_code == 0 and kept() == all_five
    expect Peers.asked.filter(address => address.starts_with("cdn/"))
      == ["cdn/y/index.json", "cdn/y/index.json"]
  })
}

test "adding or dropping a skip downloads no kept file again, whatever goes with the skipped pages" {
  set_time_limit(120s)
  with_site(listings, "Vec", () => {
    Peers.has_only_dates = each(false, true)
    if each(false, true) { Peers.files["x/index.json"] = "<a href=vec.html>Vec</a>" }
    Peers.files["src/vec.html"] = each(
      "",
      "<a href=/x/deep.html></a>",
      "<a href=/book.pdf></a>",
      "<a href=/x/old-vec.html></a>",
      "<link rel=stylesheet href=/s.css>",
      "<iframe src={cdn("y/value.html")}></iframe>",
    )
    Peers.files["x/old-vec.html"] = ">vec.html"
    Peers.files["s.css"] = `a{b:url(p.png)}`
    for path in ["book.pdf", "p.png"] { Peers.files[path] = path }
    allow = "--allow {peer_address("cdn")}"
    _ = tunnel(allow, indexes: [x()])
    before = files_in()
    Peers.sent_whole.clear()
    for options in ["--skip /src/", "--skip /src/ --skip index", ""] {
      expect tunnel("{allow} {options}", indexes: [x()]).exit_code == 0
      expect not Peers.sent_whole.has("x/vec.html") and not Peers.sent_whole.has("x/option.html")
    }

    expect files_in() == before
  })
}

test "a skip holds however it or the address is escaped" {
  with_site([index_of_vec], "Vec", () => {
    links = "/café/a /caf%c3%a9/c /%7Ebob/a /x/c%2B%2B/a /x/m"
    put_page("x/vec", links)
    for name in "café/a café/c café/m ~bob/a x/c++/a".words() { put_page(name) }
    Peers.files["x/m.html"] = ">/caf%c3%a9/m.html"
    if each(false, true) {
      expect tunnel(indexes: [x()]).stdout.starts_with("Packed 6 pages")
    }

    Peers.asked.clear()
    options = each(
      "--skip /café/ --skip /~bob/ --skip c++/",
      "--skip /caf%c3%a9/ --skip /%7ebob/ --skip c%2b%2b/",
    )
    expect tunnel(options, indexes: [x()]).exit_code == 0 and kept() == "x/vec"
    expect links_of("x/vec").map(link => link.percent_decode() else "")
      == links.replace("é", "%C3%A9").words().map(link => docs("{link[1..]}.html"))
    expect Set.of(Peers.asked) == Set.of(["docs/x/index.json", "docs/x/vec.html", "docs/x/m.html"])

    refused = tunnel("{options} --pin /caf%c3%a9/c.html", indexes: [x()])
    expect refused.exit_code == 1 and refused.stderr.contains("/caf%c3%a9/c.html: it is skipped")
  })
}

test "a name or a need is skipped however it's escaped" {
  with_site(listings, "Vec\nStr\nOld", () => {
    Peers.files["x/index.json"] = `{"Vec": "vec.html", "Str": "str.html", "Old": "%6fld/a.html"}`
    Peers.files["x/str.html"].add("<img src=/%73rc/p.png>")
    expect listed(tunnel("--skip /src/ --skip old/", indexes: [x()]), "Absent") == [
      "x/str.html: it needs {docs("%73rc/p.png")}, which is skipped",
      "x/%6fld/a.html: it is skipped",
    ]
    expect not was_asked("/src/") and not was_asked("/old/")
  })
}

test "a skip doesn't match an escaped slash, another case, or what's escaped twice" {
  with_site([index_of_vec], "Vec", () => {
    put_page("x/vec", "/a%2Fb /Src/a /%257Ebob/a")
    for name in "a/b Src/a %7Ebob/a".words() { put_page(name) }
    (options, pages) = each(
      ("--skip /a/ --skip /src/ --skip /~bob/", "%7Ebob/a Src/a a/b x/vec"),
      ("--skip /a%2f", "%7Ebob/a Src/a x/vec"),
    )
    expect tunnel(options, indexes: [x()]).exit_code == 0 and kept() == pages
  })
}
