// Which links are followed, and what doesn't end the search.
import server/scenarios { FakeResponse, Peers }
import ./fake_server { Docs }
import ./harness { has, listed, tunnel, with_site }
import ./sites { library, link_to_pages, project }

with scenarios
with Peers = Docs {}

type Obstacle =
  | archive
  | moved_archive
  | incomplete_page
  | incomplete_page_with_a_large_picture
  | incomplete_page_with_a_linked_film
  | page_over_the_allowance
  | page_with_a_picture_over_the_allowance
  | page_with_no_room_beside_the_pin

// Serves something that can't be kept in 300 kB beside a pin of 100 kB, and returns its path.
fn serve_obstacle(obstacle: Obstacle, name: Str) -> Text {
  (large, broken) = (" ".repeat(250_000), "<img src=http://elsewhere.example/p.png>")
  for ending in ["zip", "png", "mov"] {
    Peers.faults["{name}.{ending}"] = FakeResponse { body: name + large }
  }

  Peers.files["{name}.html"] = match obstacle {
    :archive => return "{name}.zip"
    :moved_archive => ">{name}.zip"
    :incomplete_page => broken + large
    :incomplete_page_with_a_large_picture => "{broken}<img src={name}.png>"
    :incomplete_page_with_a_linked_film => "{broken}<video src={name}.mov><a href={name}.mov>"
    :page_over_the_allowance => large + large
    :page_with_a_picture_over_the_allowance => "<img src={name}.png>" + " ".repeat(60_000)
    :page_with_no_room_beside_the_pin => large
  }

  "{name}.html"
}

test "--within limits the links that are followed" {
  with_site(library, project, () => {
    expect tunnel("--within /json").exit_code == 0 and not has("WALK")
  })
}

test "with room to spare, every link that a reader can click opens its page" {
  with_site(library, project, () => {
    var markup = "<a href=os.html>os</a>"
    for depth in 0..2 {
      (kind, opening) = each(
        ("html", "<iframe src"),
        ("html", "<frame src"),
        ("svg", "<object data"),
        ("svg", "<embed src"),
      )
      Peers.files["{depth}.{kind}"] = markup
      markup = "{opening}=\"{depth}.{kind}\"/>"
    }

    Peers.files["json.html"] = markup
    expect tunnel().exit_code == 0 and has("WALK")
    expect not has("not-in-this-pack.html?")
  })
}

test "a linked PDF counts as a page, and an archive only if it's pinned" {
  with_site(library, project, () => {
    Peers.files["json.html"] = "<a href=book.pdf></a><a href=all.zip></a>"
    Peers.files["book.pdf"] = "BOOK"
    Peers.files["all.zip"] = "ARCHIVE"
    expect tunnel().exit_code == 0 and has("BOOK") and not has("ARCHIVE")
    expect tunnel("--pin all.zip").exit_code == 0 and has("ARCHIVE")
  })
}

test "an archive is kept if it's pinned behind a redirect, and reported if it's only named" {
  with_site([("a.html", ""), ("b.html", ">all.zip"), ("all.zip", "ARCHIVE")], "a\nb", () => {
    expect listed(tunnel(), "Absent") == ["b.html: it isn't something that a browser shows"]
    expect tunnel("--pin b").exit_code == 0 and has("ARCHIVE")
  })
}

test "a file of a type that's never packed is kept whole if it's needed, even after a link to it" {
  with_site([("f.ttf", "FONT"), ("old.ttf", ">f.ttf"), ("b.html", "<a href=c.html></a>")], () => {
    (linked, needed) = (each("f.ttf", "old.ttf"), each("f.ttf", "old.ttf"))
    Peers.files["a.html"] = "<a href={linked}></a><a href={each("b", "c")}.html></a>"
    Peers.files["c.html"] = "<style>@font-face\{src:url({needed})}</style>"
    expect tunnel().exit_code == 0 and has("FONT")
    expect tunnel().stdout.contains("Downloaded 0 files") and has("FONT")
    Peers.files["f.ttf"] = "BOLD"
    expect tunnel().exit_code == 0 and has("BOLD")
  })
}

test "thirty archives, or thirty large pages that can't be kept, don't end the search" {
  set_time_limit(120s)
  with_site([], () => {
    _ = link_to_pages(20)
    for page in 0..20 { Peers.files["{page}.html"] = " ".repeat(10_000) }
    Peers.files["b.html"] = copy Peers.files["a.html"]
    (ending, start) = each(("zip", ""), ("html", "<img src=http://elsewhere.example/p.png>"))
    large = List.filled_by(30, at => "large{at}.{ending}")
    for path in large {
      Peers.faults[path] = FakeResponse { body: start + " ".repeat(500_000) }
    }

    Peers.files["a.html"] = (large + ["b.html"]).map(path => "<a href={path}></a>").join("")
    expect tunnel().stdout.starts_with("Packed 22 pages")
  })
}

test "links to what can't be kept, of any kind, cost none of the pages that can" {
  set_time_limit(120s)
  with_site(
    [("b.html", "<a href=c.html>"), ("c.html", "<a href=d.html>"), ("d.html", "LAST")],
    () => {
      Peers.files["pin.txt"] = "x".repeat(100_000)
      obstacle = each(Obstacle.all)
      paths = List.filled_by(30, at => serve_obstacle(obstacle, "{at}"))
      Peers.files["a.html"] = (paths + ["b.html"]).map(path => "<a href={path}></a>").join("")
      result = tunnel("--pin pin.txt", "300kB")
      expect result.stdout.starts_with("Packed 5 pages") and has("LAST")
    },
  )
}
