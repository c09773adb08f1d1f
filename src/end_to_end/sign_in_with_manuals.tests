// The check for a sign-in page, when there are several manuals or some skips.
import server/scenarios { FakeResponse, Peers, write_file }
import ./fake_server { Docs, cdn, docs, sign_in_page, was_asked }
import ./harness { files_in, has, kept, tunnel, unchecked, with_site }
import ./sites { all_five, link_the_manuals, listings, put_page, two_manuals, x, y }

with scenarios
with Peers = Docs {}

// Y's index, on its own server or on X's.
fn each_y() -> Text { each(y(), docs("y/index.json")) }

test "a sign-in page for one manual stops the run, however well the other is" {
  set_time_limit(120s)
  with_site(two_manuals, "Vec\nValue\nuser.login", () => {
    index = each_y()
    if each(false, true) {
      Peers.files["x/vec.html"].add("<a href={index}/../error.html></a>")
    }

    _ = tunnel("--within ./", indexes: [x(), index])
    before = files_in()
    page = sign_in_page("<title>Wi-Fi</title><a href=/login>{each("login", "Go")}</a>")
    is_redirected = each(false, true)
    for path in ["y/index.json", "y/value.html", "y/error.html"] {
      if is_redirected { Peers.files[path] = ">/login" } else { Peers.faults[path] = page }
    }

    Peers.faults["login"] = page
    expect tunnel("--within ./", indexes: each([x(), index], [index, x()])).exit_code == 3
      and files_in() == before
    expect tunnel("--within ./", indexes: [index]).exit_code != 0 and files_in() == before
  })
}

test "a sign-in page at one index doesn't cost that manual its pages, whatever answers for them" {
  set_time_limit(120s)
  with_site(two_manuals, "Vec\nValue", () => {
    index = each_y()
    if each(false, true) {
      Peers.files["x/vec.html"].add("<a href={index}/../value.html></a>")
    }

    _ = tunnel("--within ./", indexes: [x(), index])
    before = files_in()
    Peers.faults["y/index.json"] = sign_in_page()
    Peers.faults["y/value.html"] = each(
      FakeResponse { status: 404 },
      FakeResponse { status: 500 },
      FakeResponse { status: 503 },
      sign_in_page(),
      sign_in_page("<title>Blocked</title>"),
    )
    result = tunnel("--within ./", indexes: [x(), index])

    // If X links to the page, its copy may stand in.
    expect result.exit_code == if result.stdout.contains(unchecked) { 0 } else { 3 }
    expect before.all((name, _) => files_in().has(name)) and not has("Welcome aboard")
    expect not has("Blocked")
  })
}

test "a sign-in page isn't taken for a manual's page because it has no title either" {
  with_site(two_manuals, "Vec\nValue", () => {
    Peers.files["y/value.html"] = "x".repeat(60)
    _ = tunnel("--within ./", indexes: [x(), y()])
    for path in ["y/index.json", "y/value.html"] {
      Peers.faults[path] = sign_in_page("<a href=/terms>Sign in</a>")
    }

    expect tunnel("--within ./", indexes: [x(), y()]).exit_code == 3
  })
}

test "a manual may lose all of my names, and its pages with them" {
  with_site(two_manuals, "Vec\nValue", () => {
    _ = tunnel("--within ./", indexes: [x(), y()])
    if each(false, true) {
      Peers.files["y/index.json"] = "<a href=error.html>Error</a>"
    } else {
      Peers.files["y/index.json"] = `{"Error": "error.html"}`
      Peers.faults["y/value.html"] = FakeResponse { status: 404 }
    }

    expect tunnel("--within ./", indexes: [x(), y()]).exit_code == 0 and kept() == "x/vec"
  })
}

test "a manual with none of my names doesn't answer for a dropped manual, or for a shared picture" {
  with_site(two_manuals, "Vec\nValue", () => {
    Peers.files["z/index.html"] = "<a href=z.html>Z</a>"
    Peers.files["x/vec.html"].add("<img src=/logo.png>")
    Peers.files["logo.png"] = "LOGO"
    _ = tunnel("--within ./", indexes: [x(), y()])
    for path in ["logo.png", "y/value.html"] { Peers.faults[path] = FakeResponse { status: 404 } }
    expect tunnel("--within ./", indexes: [docs("z/index.html"), x()]).exit_code == 0
      and kept() == "x/vec"
  })
}

test "checking for a sign-in page downloads no kept page when a manual is dropped" {
  with_site(two_manuals, "Vec\nValue", () => {
    link_the_manuals()
    Peers.has_only_dates = each(false, true)
    index = each_y()
    _ = tunnel("--within ./", indexes: [x(), index])
    Peers.sent_whole.clear()
    expect tunnel("--within ./", indexes: [each(x(), index)]).exit_code == 0
    expect not kept().words().any(page => Peers.sent_whole.has("{page}.html"))
    expect Peers.has_only_dates or Peers.sent_whole.all(path => path.ends_with("index.json"))
  })
}

test "a sign-in page for one manual stops the run, whichever of its addresses are skipped" {
  set_time_limit(120s)
  with_site(listings, "Vec\nValue\nuser.login", () => {
    put_page("y/value", "/src/value error")
    put_page("y/error")
    _ = tunnel(indexes: [x(), y()])
    before = files_in()
    page = sign_in_page("<title>Wi-Fi</title><a href=/login>{each("login", "Go")}</a>")
    is_redirected = each(false, true)
    for path in ["y/index.json", "y/value.html", "y/error.html", "src/value.html"] {
      if is_redirected { Peers.files[path] = ">/login?{path}" } else { Peers.faults[path] = page }
    }

    Peers.faults["login"] = page
    Peers.asked.clear()
    skipped = each("y/index.json", "y/value.html", "y/", "login")
    expect tunnel("--skip {cdn(skipped)}", indexes: [x(), y()]).exit_code == 3
      and files_in() == before
    expect skipped is not "y/value.html" | "y/" or not was_asked("y/value.html")
  })
}

test "a sign-in page doesn't cut the folder down to a pin because a skipped page links to the rest" {
  with_site(listings, "Vec", () => {
    Peers.has_only_dates = true
    put_page("x/vec", "/src/vec")
    put_page("src/vec", each("/x/vec", "/x/old-vec"))
    Peers.files["x/old-vec.html"] = ">vec.html"
    _ = tunnel("--pin deep.html", indexes: [x()])
    before = files_in()
    Peers.outage = sign_in_page()
    expect tunnel("--pin deep.html --skip /src/", indexes: [x()]).exit_code == 3
      and files_in() == before
  })
}

test "skipped pages don't pass for pages that are gone" {
  with_site(listings, "Vec\nValue", () => {
    Peers.files["y/index.json"] = "<a href=value.html>Value</a>"
    _ = tunnel(indexes: [x(), y()])
    write_file("names", "Vec")
    expect tunnel("--skip {each(cdn("y/"), cdn(""))}", indexes: [x(), y()]).exit_code == 0
    expect kept() == all_five
  })
}

test "a pinned address that's failing is kept while the pages that it links to become skipped" {
  with_site(listings, "", () => {
    _ = tunnel("--pin /y/value.html", indexes: [x()])
    Peers.faults["y/value.html"] = FakeResponse { status: 503 }
    expect tunnel("--pin /y/value.html --skip /src/", indexes: [x()]).exit_code == 0
    expect kept() == "y/value"
  })
}

test "a manual may move all of yesterday's pages to where they're skipped" {
  with_site(listings, "Vec\nValue", () => {
    Peers.files["y/index.json"] = "<a href=value.html>Value</a>"
    _ = tunnel(indexes: [x(), y()])
    Peers.files["y/value.html"] = ">old/value.html"
    expect tunnel("--skip old/", indexes: [x(), y()]).exit_code == 0 and kept() == all_five
    expect not was_asked("/old/")
  })
}
