// A first run: its output, its pins and its refusals.
import server/scenarios { CommandResult, Peers, peer_address, write_file }
import ./fake_server { Docs, cdn, docs }
import ./harness { files_in, folder_size, has, kept, tunnel, with_site }
import ./sites { index_of_vec, library, project, x }

with scenarios
with Peers = Docs {}

test "it packs the named pages, and those that they mention" {
  with_site(library, project, () => {
    result = tunnel()
    expect result == CommandResult {
      stdout: "Packed 2 pages in {folder_size().with_commas()} of 1,000,000 bytes.\n"
        + "Downloaded 3 files, and found 0 unchanged.\nNot in the index: mine\n",
    }

    expect has("JSON") and has("WALK") and has("TREE")
  })
}

test "a pinned page displaces a more important one" {
  with_site(library, project, () => {
    expect tunnel(allowance: "7300").exit_code == 0 and folder_size() <= 7300
    expect has("JSON") and not has("WALK") and has("not-in-this-pack.html?/os.html")

    result = tunnel("--pin {each("os.walk", "/os.html")}", "7300")
    expect result.stdout.contains("/json.html: there was no room for it")
    expect has("WALK") and has("TREE") and not has("JSON") and folder_size() <= 7300
  })
}

test "a picture on another server has to be allowed" {
  with_site(library, project, () => {
    Peers.files["art.html"] = "GALLERY<img src={cdn("tree.png")}>"
    write_file("names", "art\nwalk")
    expect tunnel().stdout.contains("(see --allow)") and not has("GALLERY")
    expect tunnel("--allow {peer_address("cdn")}").exit_code == 0 and has("GALLERY")
  })
}

test "a manual of one large page is packed with a shorter list of names" {
  with_site([], List.filled_by(400, at => "lua_fn{at}").join("\n"), () => {
    entries = List.filled_by(400, at => "\"lua_fn{at}\": \"manual.html#lua_fn{at}\"")
    Peers.files["x/index.json"] = "\{{entries.join(", ")}}"
    Peers.files["x/manual.html"] = "<title>manual</title>".pad_end(970_000)
    expect tunnel("--within ./", indexes: [x()]).exit_code == 0
      and kept() == "manual"
      and folder_size() <= 1_000_000
    expect has(">lua_fn0<") and not has(">lua_fn399<")
  })
}

test "the allowance that would do for a pinned page does for it unpinned" {
  with_site([index_of_vec], "Vec", () => {
    Peers.files["x/vec.html"] = "<title>vec</title>".pad_end(50_000)
    message = tunnel("--pin Vec", "1", indexes: [x()]).stderr
    needed = (message.cut_text("an allowance of ").1 else "").cut(' ').0
    expect tunnel("", needed, indexes: [x()]).exit_code == 0 and kept() == "vec"
  })
}

test "a refusal says why, and leaves the folder as it was" {
  with_site(library, project, () => {
    _ = tunnel()
    before = files_in()
    (options, allowance, message) = each(
      ("--pin os.walk", "5kB", "the pinned pages need an allowance of"),
      ("--pin os.wlak", "1MB", "os.wlak: it was answered with status 404"),
      ("", "0", "the folder's own pages need"),
      ("", "1500", "no page can be kept"),
    )
    result = tunnel(options, allowance)
    expect result.exit_code == 1 and result.stderr.contains(message) and files_in() == before
  })
}

test "wrong options and useless names are refused" {
  with_site(library, project, () => {
    expect tunnel(allowance: "lots").exit_code == 2
    expect tunnel("--allow cdn").exit_code == 2
    expect tunnel(indexes: [docs("index.json").replace("http:", "ftp:")]).exit_code == 2

    result = tunnel(input: "mine")
    expect result.exit_code == 1 and result.stderr.contains("none of the names")
  })
}
