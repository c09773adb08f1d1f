// These tests run the real main on a simulated machine, against a fake documentation server.
import tasks
import server/scenarios {
  CommandResult, FakeResponse, Peers, peer_address, read_file, remove_file, write_file,
}
import ./browser
import ./end_to_end/fake_server { Docs, cdn, docs }
import ./end_to_end/harness { files_in, folder_size, has, kept, listed, tunnel, with_site }
import ./end_to_end/sites { index_of_vec, library, link_to_pages, move_everything, project, x }

with scenarios
with Peers = Docs {}

test "it packs the named pages, and those that they mention" {
  with_site(library, project, () => {
    result = tunnel()
    expect result == CommandResult {
      stdout: "Packed 2 pages in {folder_size().with_commas()} of 1,000,000 bytes.\n"
        + "Downloaded 3 files, and found 0 unchanged.\nNot in the index: mine\n",
    }

    expect has("JSON") and has("WALK") and has("TREE")
  })
}

test "a pinned page displaces a more important one" {
  with_site(library, project, () => {
    expect tunnel(allowance: "7300").exit_code == 0 and folder_size() <= 7300
    expect has("JSON") and not has("WALK") and has("not-in-this-pack.html?/os.html")

    result = tunnel("--pin {each("os.walk", "/os.html")}", "7300")
    expect result.stdout.contains("/json.html: there was no room for it")
    expect has("WALK") and has("TREE") and not has("JSON") and folder_size() <= 7300
  })
}

test "a refusal says why, and leaves the folder as it was" {
  with_site(library, project, () => {
    _ = tunnel()
    before = files_in()
    (options, allowance, message) = each(
      ("--pin os.walk", "5kB", "the pinned pages need an allowance of"),
      ("--pin os.wlak", "1MB", "os.wlak: it was answered with status 404"),
      ("", "0", "the folder's own pages need"),
      ("", "1500", "no page can be kept"),
    )
    result = tunnel(options, allowance)
    expect result.exit_code == 1 and result.stderr.contains(message) and files_in() == before
  })
}

test "a picture on another server has to be allowed" {
  with_site(library, project, () => {
    Peers.files["art.html"] = "GALLERY<img src={cdn("tree.png")}>"
    write_file("names", "art\nwalk")
    expect tunnel().stdout.contains("(see --allow)") and not has("GALLERY")
    expect tunnel("--allow {peer_address("cdn")}").exit_code == 0 and has("GALLERY")
  })
}

test "a linked PDF counts as a page, and an archive only if it's pinned" {
  with_site(library, project, () => {
    Peers.files["json.html"] = "<a href=book.pdf></a><a href=all.zip></a>"
    Peers.files["book.pdf"] = "BOOK"
    Peers.files["all.zip"] = "ARCHIVE"
    expect tunnel().exit_code == 0 and has("BOOK") and not has("ARCHIVE")
    expect tunnel("--pin all.zip").exit_code == 0 and has("ARCHIVE")
  })
}

test "a drawing that's unchanged gains and loses its mark as its link's page goes and comes" {
  with_site(library, project, () => {
    Peers.files["json.html"] = "<object data=graph.svg></object>"
    Peers.files["graph.svg"] = `<svg><a href="os.html"><image href="tree.png"/></a></svg>`
    for allowance in ["1MB", "7300", "1MB"] {
      expect tunnel("--pin json.load", allowance).exit_code == 0 and has("TREE")
      drawings = files_in().filter((name, _) => name.ends_with(".svg")).values()
      marks = browser.links(drawings[0].utf8_lossy()).map(link => link.is_marked)
      expect marks == [allowance == "7300"] and has("WALK") == (allowance == "1MB")
    }
  })
}

test "--within limits the links that are followed" {
  with_site(library, project, () => {
    expect tunnel("--within /json").exit_code == 0 and not has("WALK")
  })
}

test "the user's own files are never replaced" {
  with_site(library, project, () => {
    name = each("out/index.html", "out/notes.txt")
    if name == "out/notes.txt" { _ = tunnel() }
    write_file(name, "mine")
    expect tunnel().exit_code == 4 and read_file(name) == "mine"
  })
}

test "a file manager's own files don't stop a refresh" {
  with_site(library, project, () => {
    _ = tunnel()
    before = files_in()
    write_file("out/{each(".DS_Store", "Thumbs.db")}", "icons")
    expect tunnel().exit_code == 0 and files_in() == before
  })
}

test "wrong options and useless names are refused" {
  with_site(library, project, () => {
    expect tunnel(allowance: "lots").exit_code == 2
    expect tunnel("--allow cdn").exit_code == 2
    expect tunnel(indexes: [docs("index.json").replace("http:", "ftp:")]).exit_code == 2

    result = tunnel(input: "mine")
    expect result.exit_code == 1 and result.stderr.contains("none of the names")
  })
}

test "yesterday's files are rechecked, and only changed ones are downloaded" {
  with_site(library, project, () => {
    _ = tunnel()
    expect tunnel().stdout.contains("Downloaded 0 files, and found 3 unchanged")
    Peers.files["tree.png"] = "OAK"
    expect tunnel().stdout.contains("Downloaded 1 file, and found 2 unchanged")
    expect has("OAK") and not has("TREE")
  })
}

test "files that an earlier edition packed are downloaded again, to get today's marks" {
  with_site(library, project, () => {
    _ = tunnel()
    listing = read_file("out/tunnel-manifest.jsonl") else panic("it was written")
    write_file("out/tunnel-manifest.jsonl", listing.replace(`"edition"`, `"unknown"`))
    expect tunnel().stdout.contains("Downloaded 3 files, and found 0 unchanged")
  })
}

type Event =
  | nothing
  | page_edited
  | page_deleted
  | files_moved
  | picture_deleted
  | copy_damaged
  | copy_lost
  | manifest_damaged
  | manifest_cut_off
  | manifest_lost
  | absent_page_lost

fn happen(event: Event) {
  picture =
    files_in().keys().first_where(name => name.ends_with(".png")) else panic("it was packed")
  match event {
    :nothing => {}
    :page_edited => Peers.files["os.html"] = "NEW<a href=art.html>"
    :page_deleted => _ = Peers.files.swap_remove("os.html")
    :files_moved => move_everything()
    :picture_deleted => {
      _ = Peers.files.swap_remove("tree.png")
      Peers.files["os.html"] = "PLAIN"
    }
    :copy_damaged => write_file("out/{picture}", "TRAP")
    :copy_lost => remove_file("out/{picture}")
    :manifest_damaged => write_file("out/tunnel-manifest.jsonl", "\{")
    :manifest_cut_off => {
      listing = read_file("out/tunnel-manifest.jsonl") else panic("it was written")
      write_file("out/tunnel-manifest.jsonl", listing[..listing.size - 10])
    }
    :manifest_lost => remove_file("out/tunnel-manifest.jsonl")
    :absent_page_lost => remove_file("out/not-in-this-pack.html")
  }
}

test "whatever happened overnight, a refreshed folder is the same as a new one" {
  with_site(library, project, () => {
    (first, second) = each(("7300", "1MB"), ("1MB", "7300"), ("1MB", "1MB"))
    expect tunnel(allowance: first).exit_code == 0
    happen(each(Event.all))
    expect tunnel(allowance: second).exit_code == 0
    expect tunnel(allowance: second, out: "new").exit_code == 0
    expect files_in() == files_in("new")
  })
}

test "files behind redirects are rechecked too" {
  with_site(library, project, () => {
    move_everything()
    _ = tunnel()
    before = files_in()
    expect tunnel().stdout.contains("Downloaded 0 files, and found 3 unchanged")
    expect files_in() == before and has("JSON") and has("WALK") and has("TREE")
  })
}

test "a redirect that's gone takes its page with it" {
  with_site(library, project, () => {
    move_everything()
    _ = tunnel()
    Peers.faults[each("os.html", "os2.html")] = FakeResponse { status: 404 }
    expect tunnel().exit_code == 0 and not has("WALK") and not has("os2.html")
  })
}

test "whatever fails, the folder is yesterday's or today's, and the next run finishes the job" {
  set_time_limit(120s)
  with_site(library, project, () => {
    _ = tunnel()
    yesterday = files_in()
    Peers.files["tree.png"] = "OAK"
    result = simulate(() => tunnel())
    after_fault = files_in()

    expect tunnel().exit_code == 0 and has("OAK")
    expect after_fault == files_in() or after_fault == yesterday
    if result.exit_code == 0 and not result.stdout.contains("Couldn't recheck") {
      expect after_fault == files_in()
    }
  })
}

test "two runs at once leave the whole folder of one of them" {
  with_site(library, project, () => {
    allowances = ["7300", "1MB"]
    _ = tunnel()
    Peers.files["tree.png"] = "OAK"
    for allowance in allowances { _ = tunnel("", allowance, out: allowance) }
    codes = simulate(only: [], () => tasks.map(allowances, size => tunnel("", size).exit_code))
    expect any at in 0..2 { codes[at] == 0 and files_in() == files_in(allowances[at]) }
  })
}

test "a photo that's named after its time isn't taken for a packed file" {
  with_site(library, project, () => {
    _ = tunnel()
    write_file("out/20270108123000123.jpg", "mine")
    expect tunnel().exit_code == 4 and read_file("out/20270108123000123.jpg") == "mine"
  })
}

test "nothing that the user adds is deleted, however like a packed file it is" {
  with_site(library, project, () => {
    _ = tunnel()
    before = files_in()
    (name, bytes) = before.map((key, value) => (copy key, copy value))[each(0..before.size)]
    mine = each("{if name[0] == '0' { 1 } else { 0 }}{name[1..]}", "Thumbs.db/{name}")
    write_file("out/{mine}", bytes)
    expect tunnel().exit_code == 4 and files_in().get(mine) == bytes
  })
}

test "with room to spare, every link that a reader can click opens its page" {
  with_site(library, project, () => {
    var markup = "<a href=os.html>os</a>"
    for depth in 0..2 {
      (kind, opening) = each(
        ("html", "<iframe src"),
        ("html", "<frame src"),
        ("svg", "<object data"),
        ("svg", "<embed src"),
      )
      Peers.files["{depth}.{kind}"] = markup
      markup = "{opening}=\"{depth}.{kind}\"/>"
    }

    Peers.files["json.html"] = markup
    expect tunnel().exit_code == 0 and has("WALK")
    expect not has("not-in-this-pack.html?")
  })
}

test "thirty archives, or thirty large pages that can't be kept, don't end the search" {
  set_time_limit(120s)
  with_site([], () => {
    _ = link_to_pages(20)
    for page in 0..20 { Peers.files["{page}.html"] = " ".repeat(10_000) }
    Peers.files["b.html"] = copy Peers.files["a.html"]
    (ending, start) = each(("zip", ""), ("html", "<img src=http://elsewhere.example/p.png>"))
    large = List.filled_by(30, at => "large{at}.{ending}")
    for path in large {
      Peers.faults[path] = FakeResponse { body: start + " ".repeat(500_000) }
    }

    Peers.files["a.html"] = (large + ["b.html"]).map(path => "<a href={path}></a>").join("")
    expect tunnel().stdout.starts_with("Packed 22 pages")
  })
}

type Obstacle =
  | archive
  | moved_archive
  | incomplete_page
  | incomplete_page_with_a_large_picture
  | incomplete_page_with_a_linked_film
  | page_over_the_allowance
  | page_with_a_picture_over_the_allowance
  | page_with_no_room_beside_the_pin

// Serves something that can't be kept in 300 kB beside a pin of 100 kB, and returns its path.
fn serve_obstacle(obstacle: Obstacle, name: Str) -> Text {
  (large, broken) = (" ".repeat(250_000), "<img src=http://elsewhere.example/p.png>")
  for ending in ["zip", "png", "mov"] {
    Peers.faults["{name}.{ending}"] = FakeResponse { body: name + large }
  }

  Peers.files["{name}.html"] = match obstacle {
    :archive => return "{name}.zip"
    :moved_archive => ">{name}.zip"
    :incomplete_page => broken + large
    :incomplete_page_with_a_large_picture => "{broken}<img src={name}.png>"
    :incomplete_page_with_a_linked_film => "{broken}<video src={name}.mov><a href={name}.mov>"
    :page_over_the_allowance => large + large
    :page_with_a_picture_over_the_allowance => "<img src={name}.png>" + " ".repeat(60_000)
    :page_with_no_room_beside_the_pin => large
  }

  "{name}.html"
}

test "links to what can't be kept, of any kind, cost none of the pages that can" {
  set_time_limit(120s)
  with_site(
    [("b.html", "<a href=c.html>"), ("c.html", "<a href=d.html>"), ("d.html", "LAST")],
    () => {
      Peers.files["pin.txt"] = "x".repeat(100_000)
      obstacle = each(Obstacle.all)
      paths = List.filled_by(30, at => serve_obstacle(obstacle, "{at}"))
      Peers.files["a.html"] = (paths + ["b.html"]).map(path => "<a href={path}></a>").join("")
      result = tunnel("--pin pin.txt", "300kB")
      expect result.stdout.starts_with("Packed 5 pages") and has("LAST")
    },
  )
}

test "a file of a type that's never packed is kept whole if it's needed, even after a link to it" {
  with_site([("f.ttf", "FONT"), ("old.ttf", ">f.ttf"), ("b.html", "<a href=c.html></a>")], () => {
    (linked, needed) = (each("f.ttf", "old.ttf"), each("f.ttf", "old.ttf"))
    Peers.files["a.html"] = "<a href={linked}></a><a href={each("b", "c")}.html></a>"
    Peers.files["c.html"] = "<style>@font-face\{src:url({needed})}</style>"
    expect tunnel().exit_code == 0 and has("FONT")
    expect tunnel().stdout.contains("Downloaded 0 files") and has("FONT")
    Peers.files["f.ttf"] = "BOLD"
    expect tunnel().exit_code == 0 and has("BOLD")
  })
}

test "an archive is kept if it's pinned behind a redirect, and reported if it's only named" {
  with_site([("a.html", ""), ("b.html", ">all.zip"), ("all.zip", "ARCHIVE")], "a\nb", () => {
    expect listed(tunnel(), "Absent") == ["b.html: it isn't something that a browser shows"]
    expect tunnel("--pin b").exit_code == 0 and has("ARCHIVE")
  })
}

test "pages aren't downloaded again because the index is now on another server" {
  with_site(library, project, () => {
    Peers.files["index.json"] = `{"json.load": "PAGE"}`.replace("PAGE", docs("json.html"))
    _ = tunnel()
    options = "--allow {peer_address("docs")} --within {peer_address("docs")}"
    moved = [cdn("index.json")]
    expect tunnel(options, indexes: moved).stdout
      .contains("Downloaded 0 files, and found 3 unchanged")
    expect tunnel(options, indexes: moved, out: "new").exit_code == 0
      and files_in() == files_in("new")
  })
}

test "a manual of one large page is packed with a shorter list of names" {
  with_site([], List.filled_by(400, at => "lua_fn{at}").join("\n"), () => {
    entries = List.filled_by(400, at => "\"lua_fn{at}\": \"manual.html#lua_fn{at}\"")
    Peers.files["x/index.json"] = "\{{entries.join(", ")}}"
    Peers.files["x/manual.html"] = "<title>manual</title>".pad_end(970_000)
    expect tunnel("--within ./", indexes: [x()]).exit_code == 0
      and kept() == "manual"
      and folder_size() <= 1_000_000
    expect has(">lua_fn0<") and not has(">lua_fn399<")
  })
}

test "the allowance that would do for a pinned page does for it unpinned" {
  with_site([index_of_vec], "Vec", () => {
    Peers.files["x/vec.html"] = "<title>vec</title>".pad_end(50_000)
    message = tunnel("--pin Vec", "1", indexes: [x()]).stderr
    needed = (message.cut_text("an allowance of ").1 else "").cut(' ').0
    expect tunnel("", needed, indexes: [x()]).exit_code == 0 and kept() == "vec"
  })
}
