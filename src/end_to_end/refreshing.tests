// Reusing yesterday's files.
import server/scenarios { FakeResponse, Peers, peer_address, read_file, remove_file, write_file }
import ../browser
import ./fake_server { Docs, cdn, docs }
import ./harness { files_in, has, tunnel, with_site }
import ./sites { library, move_everything, project }

with scenarios
with Peers = Docs {}

type Event =
  | nothing
  | page_edited
  | page_deleted
  | files_moved
  | picture_deleted
  | copy_damaged
  | copy_lost
  | manifest_damaged
  | manifest_cut_off
  | manifest_lost
  | absent_page_lost

fn happen(event: Event) {
  picture =
    files_in().keys().first_where(name => name.ends_with(".png")) else panic("it was packed")
  match event {
    :nothing => {}
    :page_edited => Peers.files["os.html"] = "NEW<a href=art.html>"
    :page_deleted => _ = Peers.files.swap_remove("os.html")
    :files_moved => move_everything()
    :picture_deleted => {
      _ = Peers.files.swap_remove("tree.png")
      Peers.files["os.html"] = "PLAIN"
    }
    :copy_damaged => write_file("out/{picture}", "TRAP")
    :copy_lost => remove_file("out/{picture}")
    :manifest_damaged => write_file("out/tunnel-manifest.jsonl", "\{")
    :manifest_cut_off => {
      listing = read_file("out/tunnel-manifest.jsonl") else panic("it was written")
      write_file("out/tunnel-manifest.jsonl", listing[..listing.size - 10])
    }
    :manifest_lost => remove_file("out/tunnel-manifest.jsonl")
    :absent_page_lost => remove_file("out/not-in-this-pack.html")
  }
}

test "yesterday's files are rechecked, and only changed ones are downloaded" {
  with_site(library, project, () => {
    _ = tunnel()
    expect tunnel().stdout.contains("Downloaded 0 files, and found 3 unchanged")
    Peers.files["tree.png"] = "OAK"
    expect tunnel().stdout.contains("Downloaded 1 file, and found 2 unchanged")
    expect has("OAK") and not has("TREE")
  })
}

test "files that an earlier edition packed are downloaded again, to get today's marks" {
  with_site(library, project, () => {
    _ = tunnel()
    listing = read_file("out/tunnel-manifest.jsonl") else panic("it was written")
    write_file("out/tunnel-manifest.jsonl", listing.replace(`"edition"`, `"unknown"`))
    expect tunnel().stdout.contains("Downloaded 3 files, and found 0 unchanged")
  })
}

test "whatever happened overnight, a refreshed folder is the same as a new one" {
  with_site(library, project, () => {
    (first, second) = each(("7300", "1MB"), ("1MB", "7300"), ("1MB", "1MB"))
    expect tunnel(allowance: first).exit_code == 0
    happen(each(Event.all))
    expect tunnel(allowance: second).exit_code == 0
    expect tunnel(allowance: second, out: "new").exit_code == 0
    expect files_in() == files_in("new")
  })
}

test "files behind redirects are rechecked too" {
  with_site(library, project, () => {
    move_everything()
    _ = tunnel()
    before = files_in()
    expect tunnel().stdout.contains("Downloaded 0 files, and found 3 unchanged")
    expect files_in() == before and has("JSON") and has("WALK") and has("TREE")
  })
}

test "a redirect that's gone takes its page with it" {
  with_site(library, project, () => {
    move_everything()
    _ = tunnel()
    Peers.faults[each("os.html", "os2.html")] = FakeResponse { status: 404 }
    expect tunnel().exit_code == 0 and not has("WALK") and not has("os2.html")
  })
}

test "pages aren't downloaded again because the index is now on another server" {
  with_site(library, project, () => {
    Peers.files["index.json"] = `{"json.load": "PAGE"}`.replace("PAGE", docs("json.html"))
    _ = tunnel()
    options = "--allow {peer_address("docs")} --within {peer_address("docs")}"
    moved = [cdn("index.json")]
    expect tunnel(options, indexes: moved).stdout
      .contains("Downloaded 0 files, and found 3 unchanged")
    expect tunnel(options, indexes: moved, out: "new").exit_code == 0
      and files_in() == files_in("new")
  })
}

test "a drawing that's unchanged gains and loses its mark as its link's page goes and comes" {
  with_site(library, project, () => {
    Peers.files["json.html"] = "<object data=graph.svg></object>"
    Peers.files["graph.svg"] = `<svg><a href="os.html"><image href="tree.png"/></a></svg>`
    for allowance in ["1MB", "7300", "1MB"] {
      expect tunnel("--pin json.load", allowance).exit_code == 0 and has("TREE")
      drawings = files_in().filter((name, _) => name.ends_with(".svg")).values()
      marks = browser.links(drawings[0].utf8_lossy()).map(link => link.is_marked)
      expect marks == [allowance == "7300"] and has("WALK") == (allowance == "1MB")
    }
  })
}
