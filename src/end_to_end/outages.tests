// Lost connections, and files that keep giving 502, 503 or 504.
import server/scenarios { FakeResponse, Peers }
import ./fake_server { Docs, sign_in_page }
import ./harness { files_in, has, kept, listed, tunnel, unchecked, unobtained, with_site }
import ./sites { library, link_to_pages, project, three_pages, two_manuals, x, y }

with scenarios
with Peers = Docs {}

fn each_outage() -> FakeResponse {
  each(
    FakeResponse { status: 0 },
    FakeResponse { delay_ms: 100_000 },
    FakeResponse { status: 404 },
    FakeResponse { status: 500 },
    FakeResponse { status: 503 },
    FakeResponse { status: 302, headers: [("location", "http://wifi.example/")] },
    FakeResponse { status: 302, headers: [("location", "/sign-in")] },
    FakeResponse { body: "Welcome aboard! <a href=/terms>Sign in</a>" },
    sign_in_page(),
    sign_in_page(`<meta http-equiv=refresh content="0;url=http://wifi.example/">`),
  )
}

fn add_a_picture() {
  Peers.files["json.html"] = "JSON<img src=tree.png><img src=new.png><a href=os.html>"
  Peers.files["new.png"] = "NEW"
}

// After `add_a_picture`: the index, four files, the index again, and the two files that changed.
const requests_in_refresh = 8

test "only what has changed is asked for twice" {
  with_site(library, project, () => {
    _ = tunnel()
    add_a_picture()
    for expected in [requests_in_refresh, requests_in_refresh - 2] {
      Peers.requests = 0
      expect tunnel().exit_code == 0 and has("NEW") and Peers.requests == expected
    }
  })
}

test "losing the connection at any request leaves yesterday's folder as it was" {
  with_site(library, project, () => {
    _ = tunnel()
    before = files_in()
    add_a_picture()
    Peers.good_answers = each(0..requests_in_refresh)
    Peers.outage = each_outage()
    expect tunnel().exit_code != 0 and files_in() == before
  })
}

test "an outage that ends, however long it was, costs none of yesterday's pages" {
  set_time_limit(120s)
  with_site(library, project, () => {
    _ = tunnel()
    before = files_in()
    add_a_picture()
    start = each(0..requests_in_refresh)
    Peers.good_answers = start
    Peers.bad_answers = each(1..=requests_in_refresh - start)
    Peers.outage = each_outage()
    if tunnel().exit_code != 0 { expect files_in() == before }
    expect has("JSON") and has("WALK") and has("TREE") and not has("Welcome")
  })
}

test "an outage that ends never spoils a named page that's new today" {
  set_time_limit(120s)
  with_site(library, project, () => {
    Peers.files["json.html"] = "<title>Json</title>JSON<img src=tree.png>"

    // The index, the page and its picture are each asked for twice.
    start = each(0..6)
    Peers.good_answers = start
    Peers.bad_answers = each(1..=6 - start)
    Peers.outage = each_outage()
    if tunnel().exit_code == 0 {
      expect has("JSON") and has("TREE") and not has("Welcome")
    } else {
      expect files_in().is_empty()
    }
  })
}

test "an outage at one server, however it starts and ends, costs none of yesterday's pages" {
  set_time_limit(120s)
  with_site(two_manuals, "Vec\nValue", () => {
    _ = tunnel("--within ./", indexes: [x(), y()])
    before = files_in()
    Peers.files["y/value.html"].add("<img src=new.png>")
    Peers.files["y/new.png"] = "NEW"

    // Y's index, page and picture are each asked for twice.
    Peers.spared = "docs"
    Peers.good_answers = each(0..6)
    is_lasting = each(false, true)
    if not is_lasting { Peers.bad_answers = each(1, 2, 3) }
    Peers.outage = each_outage()
    code = tunnel("--within ./", indexes: each([x(), y()], [y(), x()])).exit_code
    expect code == 3 or (code == 0 and not is_lasting)
    expect if code == 0 { kept() == "x/vec y/value" } else { files_in() == before }
  })
}

test "a failing index, a dropped connection, silence, 408, 429 and 511 each stop the run" {
  with_site(three_pages, () => {
    _ = tunnel()
    before = files_in()
    (path, fault) = each(
      ("index.json", FakeResponse { status: 503 }),
      ("c.html", FakeResponse { status: 0 }),
      ("c.html", FakeResponse { delay_ms: 100_000 }),
      ("c.html", FakeResponse { status: 408 }),
      ("c.html", FakeResponse { status: 429 }),
      ("c.html", FakeResponse { status: 511 }),
    )
    Peers.faults[path] = fault
    expect tunnel().exit_code == 3 and files_in() == before
  })
}

test "a linked page that always gives 503 is absent, unless it's pinned" {
  with_site(three_pages, () => {
    Peers.faults["c.html"] = FakeResponse { status: 503 }
    result = tunnel()
    expect result.exit_code == 0 and listed(result, unobtained) == ["c.html"]
    expect has("PAGE") and has("OTHER") and has("not-in-this-pack.html?/c.html")
    expect tunnel("--pin c.html").exit_code == 1
  })
}

test "a file is taken to be failing only if it still fails after the index's second read" {
  with_site(three_pages, () => {
    if each(false, true) { _ = tunnel() }
    before = files_in()
    second = each(0, 200, 304, 404, 429, 502, 503, 504)
    Peers.faults["c.html"] = FakeResponse { status: 503 }
    Peers.later_faults["c.html"] = FakeResponse { status: second }
    expect tunnel().exit_code == if second >= 502 { 0 } else { 3 }
    expect second >= 502 or files_in() == before
  })
}

test "ten failing files are borne, and eleven are an outage, with or without copies" {
  with_site([], () => {
    paths = link_to_pages(each(10, 11))
    has_copies = each(false, true)
    if has_copies { _ = tunnel() }
    before = files_in()
    for at, path in paths { Peers.faults[path] = FakeResponse { status: 502 + at % 3 } }
    result = tunnel()
    if paths.size == 10 {
      expect result.exit_code == 0
      expect listed(result, if has_copies { unchecked } else { unobtained }) == paths
    } else {
      expect result.exit_code == 3 and files_in() == before
    }
  })
}

test "failing files are counted over all manuals" {
  with_site(two_manuals, "Vec\nValue", () => {
    _ = tunnel("--within ./", indexes: [x(), y()])
    before = files_in()
    for (manual, page) in [("x", "vec"), ("y", "value")] {
      for at in 0..6 {
        Peers.files["{manual}/{page}.html"].add("<a href={at}.html></a>")
        Peers.faults["{manual}/{at}.html"] = FakeResponse { status: 503 }
      }
    }

    expect tunnel("--within ./", indexes: [x(), y()]).exit_code == 3 and files_in() == before
  })
}

test "an outage stops the run without waiting for every file to fail" {
  with_site([], () => {
    Peers.files["a.html"] = List.filled_by(200, at => "<img src={at}.png>").join("")
    Peers.good_answers = 2
    Peers.outage = FakeResponse { status: 503 }
    expect tunnel().exit_code == 3 and Peers.requests < 60
  })
}
