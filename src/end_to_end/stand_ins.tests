// Yesterday's copy standing in for a file that gives an error, or that needs one that does.
import server/scenarios { FakeResponse, Peers }
import ../manifest
import ./fake_server { Docs, docs }
import ./harness { files_in, has, listed, tunnel, unchecked, unobtained, with_site }
import ./sites { library, move, move_everything, project, three_pages }

with scenarios
with Peers = Docs {}

test "yesterday's copy stands in for a page that always gives 503" {
  with_site(three_pages, () => {
    options = each("", "--pin c.html")
    _ = tunnel(options)
    before = files_in()
    Peers.faults["c.html"] = FakeResponse { status: 503 }
    result = tunnel(options)
    expect result.exit_code == 0 and files_in() == before and has("THIRD")
    expect listed(result, unchecked) == ["c.html"] and not result.stdout.contains(unobtained)
  })
}

test "yesterday's copy stands in after an error at any step of a redirect, day after day" {
  with_site(library, project, () => {
    move_everything()
    options = each("", "--pin json.load")
    _ = tunnel(options)
    before = files_in()
    path =
      each("json.html", "json2.html", "json3.html", "os.html", "os2.html", "tree.png", "tree2.png")
    Peers.faults[path] = FakeResponse { status: each(500, 503) }
    for _ in 0..2 {
      result = tunnel(options)
      expect result.exit_code == 0 and files_in() == before
      expect result.stdout.contains("so took as unchanged: {docs(path)}\n")
    }
  })
}

test "yesterday's copy stands in if a new redirect leads only to an error" {
  with_site(library, project, () => {
    if each(false, true) { move_everything() }
    _ = tunnel()
    before = files_in()
    path = each("json.html", "os.html", "tree.png")
    Peers.files[path] = ">detour"
    Peers.faults["detour"] = each(
      FakeResponse { status: 500 },
      FakeResponse { status: 503 },
      FakeResponse { status: 302, headers: [("location", "http://wifi.example/")] },
      FakeResponse { status: 302, headers: [("location", path)] },
    )
    result = tunnel()

    // In the loop, the detour does lead to a kept file, so it's remembered like any redirect.
    var after = files_in()
    detour = manifest.redirect_line(docs("detour"), docs(path))
    after[manifest.file_name] = after[manifest.file_name].replace(detour, "")
    expect result.exit_code == 0 and after == before and not result.stdout.contains(unobtained)
    expect result.stdout.contains("so took as unchanged: {docs(path)}\n")
  })
}

test "a redirect that has turned round, and then fails, doesn't become a loop" {
  with_site(library, project, () => {
    move("os.html", "os2.html")
    _ = tunnel()
    before = files_in()
    Peers.files["os2.html"] = ">os.html"
    Peers.faults["os.html"] = FakeResponse { status: 500 }
    expect tunnel().exit_code == 0 and files_in() == before
  })
}

test "yesterday's page stands in until its new picture can be had" {
  with_site([("a.html", "OLD<img src=p.png>"), ("p.png", "PEAR"), ("q.png", "QUINCE")], () => {
    options = each("", "--pin a")
    _ = tunnel(options)
    before = files_in()
    Peers.files["a.html"] = "NEW<img src=q.png>"
    Peers.faults["q.png"] = FakeResponse { status: 500 }
    result = tunnel(options)
    expect result.exit_code == 0 and listed(result, unchecked) == ["a.html"]
    expect files_in() == before and has("OLD") and has("PEAR")

    Peers.faults.clear()
    expect tunnel(options).exit_code == 0 and has("NEW") and has("QUINCE")
    expect not has("OLD") and not has("PEAR")
  })
}

test "yesterday's style sheet stands in for all its pages if its new font is forbidden" {
  link = "<link rel=stylesheet href=s.css>"
  with_site(
    [("a.html", "FIRST{link}"), ("b.html", "SECOND{link}"), ("s.css", "OLD")],
    "a\nb",
    () => {
      _ = tunnel()
      before = files_in()
      Peers.files["s.css"] = `@font-face{src:url(f.woff)}`
      Peers.faults["f.woff"] = FakeResponse { status: 403 }
      result = tunnel()
      expect result.exit_code == 0 and listed(result, unchecked) == ["s.css"]
      expect files_in() == before and has("FIRST") and has("SECOND") and has("OLD")
    },
  )
}

test "yesterday's page stands in however its new version comes to need a file that can't be had" {
  with_site([("a.html", "OLD<img src=p.png>"), ("p.png", "PEAR")], () => {
    _ = tunnel()
    before = files_in()
    Peers.files["a.html"] = each("<img src=q.png>", "<object data=new.svg>", ">v2.html")
    Peers.files["new.svg"] = `<svg><image href="q.png"/></svg>`
    Peers.files["v2.html"] = "<img src=q.png>"
    Peers.files["next.png"] = ">next.png?TOKEN"
    Peers.faults["q.png"] = each(
      FakeResponse { status: 500 },
      FakeResponse { status: 503 },
      FakeResponse { headers: [("content-encoding", "br")] },
      FakeResponse { status: 302, headers: [("location", "http://wifi.example/")] },
      FakeResponse { status: 302, headers: [("location", "q.png")] },
      FakeResponse { status: 302, headers: [("location", "next.png")] },
    )
    result = tunnel()
    expect result.exit_code == 0 and listed(result, unchecked) == ["a.html"]
    expect files_in() == before
  })
}

test "of two changed style sheets that import each other, only the one at fault is yesterday's" {
  with_site(
    [
      ("a.html", "<link rel=stylesheet href=s.css>"),
      ("s.css", "@import 't.css'; S1"),
      ("t.css", "@import 's.css'; T1"),
    ],
    () => {
      _ = tunnel()
      Peers.files["s.css"] = "@import 't.css'; S2"
      Peers.files["t.css"] = `@import 's.css'; T2{a:url(q.png)}`
      Peers.faults["q.png"] = FakeResponse { status: 500 }
      expect listed(tunnel(), unchecked) == ["t.css"] and has("S2") and has("T1")
    },
  )
}

test "the links that are followed are those of the page that stands in" {
  with_site(three_pages, () => {
    _ = tunnel()
    Peers.files["a.html"] = "NEW<img src=q.png>"
    Peers.files["c.html"] = "REVISED"
    Peers.faults["q.png"] = FakeResponse { status: 500 }
    expect tunnel().exit_code == 0 and has("PAGE") and has("REVISED")
  })
}

test "yesterday's page doesn't stand in if its new picture is ruled out for good" {
  with_site([("a.html", "OLD"), ("lost.html", "Sorry")], () => {
    _ = tunnel()
    Peers.files["a.html"] = "<img src={each("lost.html", "http://elsewhere.example/q.png")}>"
    expect tunnel("--pin a").exit_code == 1
  })
}
