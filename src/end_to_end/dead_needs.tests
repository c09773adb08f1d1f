// Pages that are kept without a file that gives 404 or 410.
import server/scenarios { FakeResponse, Peers }
import ./fake_server { Docs, docs }
import ./harness { files_in, has, listed, missing, tunnel, unchecked, unobtained, with_site }

with scenarios
with Peers = Docs {}

// Counts the references to a path that open a packed copy of it.
fn uses_of(path: Str) -> Int {
  texts = files_in().values().map(bytes => bytes.utf8_lossy())
  texts.sum(text => text.count("?/{path}") - text.count("not-in-this-pack.html?/{path}"))
}

test "a page is kept without its dead pictures, and gets them if they come back" {
  pictures = "<img src={docs("old.png")} alt=Chart><img src=dot.png>"
  with_site(
    [
      ("a.html", "PAGE<link rel=stylesheet href=s.css>{pictures}"),
      ("s.css", `STYLE{a:url(dot.png);b:url(logo.png)}`),
      ("logo.png", "LOGO"),
    ],
    () => {
      Peers.faults["old.png"] = FakeResponse { status: 410 }
      options = each("", "--pin a")
      first = tunnel(options)
      expect first.exit_code == 0 and listed(first, missing) == ["dot.png", "old.png"]
      expect has("PAGE") and has("STYLE") and has("LOGO")
      expect has(`<img src="not-in-this-pack.html?/old.png" alt="Chart">`)

      Peers.files["dot.png"] = "DOT"
      second = tunnel(options)
      expect second.exit_code == 0 and listed(second, missing) == ["old.png"]
      expect has("DOT") and uses_of("dot.png") == 2
    },
  )
}

test "a changed page whose new picture is dead is packed today" {
  with_site([("a.html", "OLD<img src=p.png>"), ("p.png", "PEAR")], () => {
    _ = tunnel()
    Peers.files["a.html"] = "NEW<img src=q.png>"
    result = tunnel()
    expect result.exit_code == 0 and listed(result, missing) == ["q.png"] and has("NEW")
  })
}

test "a file is taken for dead only if it's still dead after the index's second read" {
  with_site(
    [
      ("a.html", "<a href=c.html></a>"),
      (
        "c.html",
        each("<img src=p.png>", "<img src=moved.png>", "<link rel=stylesheet href=s.css>"),
      ),
      ("s.css", `a{b:url(p.png)}`),
      ("moved.png", ">p.png"),
      ("p.png", "PICTURE"),
    ],
    () => {
      if each(false, true) { _ = tunnel() }
      before = files_in()
      second = each(200, 302, 403, 404, 410, 500, 503)
      Peers.faults["p.png"] = FakeResponse { status: 404 }
      Peers.later_faults["p.png"] = FakeResponse { status: second }
      result = tunnel()
      if second is 404 | 410 {
        expect result.exit_code == 0 and listed(result, missing) == ["p.png"]
      } else {
        expect result.exit_code == 3 and files_in() == before
      }
    },
  )
}

test "a picture isn't taken for dead because a bad network once sent it to a 404" {
  with_site([("a.html", "<a href=c.html></a>"), ("c.html", "<img src=p.png>")], () => {
    Peers.files["p.png"] = ">sign-in"
    Peers.later_faults["p.png"] = FakeResponse { body: "PICTURE" }
    expect tunnel().exit_code == 3 and files_in().is_empty()
  })
}

test "a dead picture may be behind a redirect that differs at every request" {
  with_site([("a.html", "<img src=p.png>"), ("p.png", ">mirror-TOKEN.png")], () => {
    result = tunnel()
    expect result.exit_code == 0 and listed(result, missing).size == 1
  })
}

test "a picture that gives an error isn't taken for dead because its old address is" {
  with_site([("a.html", "PAGE<img src=p.png>"), ("p.png", ">v1.png"), ("v1.png", "PEAR")], () => {
    _ = tunnel()
    before = files_in()
    Peers.files["p.png"] = ">v2.png"
    Peers.faults["v1.png"] = FakeResponse { status: 404 }
    Peers.faults[each("p.png", "v2.png")] = FakeResponse { status: each(500, 503) }
    expect tunnel().exit_code == 1 and files_in() == before
  })
}

test "a picture that was dead stays dead while it gives errors, and is packed once it's back" {
  with_site([("a.html", "PAGE<img src=p.png>")], () => {
    path = each("p.png", "v2.png")
    if path != "p.png" { Peers.files["p.png"] = ">{path}" }
    options = each("", "--pin a")
    _ = tunnel(options)
    before = files_in()
    for status in [500, 503] {
      Peers.faults[path] = FakeResponse { status }
      result = tunnel(options)
      expect result.exit_code == 0 and files_in() == before
      expect listed(result, unchecked) == [path] and listed(result, missing) == [path]
      expect not result.stdout.contains(unobtained)
    }

    Peers.faults[path] = FakeResponse { body: "PICTURE" }
    expect not tunnel(options).stdout.contains(missing) and has("PICTURE")
  })
}

test "a need stays dead after any error for which a copy would stand in" {
  with_site([("a.html", "OLD<img src=p.png>"), ("next.png", ">next.png?TOKEN")], () => {
    if each(false, true) { Peers.files["p.png"] = ">v2.png" }
    _ = tunnel()
    Peers.files["a.html"] = "NEW<img src=p.png>"
    Peers.faults["detour"] = FakeResponse { status: 503 }
    Peers.faults["p.png"] = each(
      FakeResponse { status: 403 },
      FakeResponse { headers: [("content-encoding", "br")] },
      FakeResponse { status: 302, headers: [("location", "http://wifi.example/")] },
      FakeResponse { status: 302, headers: [("location", "p.png")] },
      FakeResponse { status: 302, headers: [("location", "next.png")] },
      FakeResponse { status: 302, headers: [("location", "detour")] },
    )
    result = tunnel()
    expect result.exit_code == 0 and has("NEW") and not result.stdout.contains(unobtained)
    expect listed(result, unchecked) == ["p.png"] and listed(result, missing) == ["p.png"]
  })
}

test "other pictures aren't taken for dead because they end at the same error page as a dead one" {
  with_site(
    [("a.html", "<img src=dead.png><a href=b.html>"), ("b.html", "<img src=p.png>")],
    () => {
      Peers.files["p.png"] = "PEAR"
      is_end_known = each(false, true)
      if is_end_known { Peers.files["dead.png"] = ">oops" }
      _ = tunnel()
      for path in ["dead.png", "p.png", "new.png"] { Peers.files[path] = ">oops" }
      Peers.faults["oops"] = FakeResponse { status: 500 }
      expect tunnel().exit_code == 0 and has("PEAR")

      Peers.files["c.html"] = "<img src=new.png>"
      expect tunnel("--pin c.html").exit_code == if is_end_known { 0 } else { 1 }
    },
  )
}

test "a link that was dead doesn't let a page do without that file" {
  with_site([("a.html", "<a href=p.png></a>"), ("b.html", "<img src=p.png>")], () => {
    _ = tunnel()
    Peers.faults["p.png"] = FakeResponse { status: 500 }
    expect tunnel("--pin b").exit_code == 1
  })
}
