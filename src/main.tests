// These tests run the real main on a simulated machine, against a fake documentation server.
import tasks
import server/scenarios { CommandResult, Peers, peer_address, read_file, write_file }
import ./end_to_end/fake_server { Docs, cdn, docs }
import ./end_to_end/harness { files_in, folder_size, has, kept, tunnel, with_site }
import ./end_to_end/sites { index_of_vec, library, project, x }

with scenarios
with Peers = Docs {}

test "it packs the named pages, and those that they mention" {
  with_site(library, project, () => {
    result = tunnel()
    expect result == CommandResult {
      stdout: "Packed 2 pages in {folder_size().with_commas()} of 1,000,000 bytes.\n"
        + "Downloaded 3 files, and found 0 unchanged.\nNot in the index: mine\n",
    }

    expect has("JSON") and has("WALK") and has("TREE")
  })
}

test "a pinned page displaces a more important one" {
  with_site(library, project, () => {
    expect tunnel(allowance: "7300").exit_code == 0 and folder_size() <= 7300
    expect has("JSON") and not has("WALK") and has("not-in-this-pack.html?/os.html")

    result = tunnel("--pin {each("os.walk", "/os.html")}", "7300")
    expect result.stdout.contains("/json.html: there was no room for it")
    expect has("WALK") and has("TREE") and not has("JSON") and folder_size() <= 7300
  })
}

test "a refusal says why, and leaves the folder as it was" {
  with_site(library, project, () => {
    _ = tunnel()
    before = files_in()
    (options, allowance, message) = each(
      ("--pin os.walk", "5kB", "the pinned pages need an allowance of"),
      ("--pin os.wlak", "1MB", "os.wlak: it was answered with status 404"),
      ("", "0", "the folder's own pages need"),
      ("", "1500", "no page can be kept"),
    )
    result = tunnel(options, allowance)
    expect result.exit_code == 1 and result.stderr.contains(message) and files_in() == before
  })
}

test "a picture on another server has to be allowed" {
  with_site(library, project, () => {
    Peers.files["art.html"] = "GALLERY<img src={cdn("tree.png")}>"
    write_file("names", "art\nwalk")
    expect tunnel().stdout.contains("(see --allow)") and not has("GALLERY")
    expect tunnel("--allow {peer_address("cdn")}").exit_code == 0 and has("GALLERY")
  })
}

test "the user's own files are never replaced" {
  with_site(library, project, () => {
    name = each("out/index.html", "out/notes.txt")
    if name == "out/notes.txt" { _ = tunnel() }
    write_file(name, "mine")
    expect tunnel().exit_code == 4 and read_file(name) == "mine"
  })
}

test "a file manager's own files don't stop a refresh" {
  with_site(library, project, () => {
    _ = tunnel()
    before = files_in()
    write_file("out/{each(".DS_Store", "Thumbs.db")}", "icons")
    expect tunnel().exit_code == 0 and files_in() == before
  })
}

test "wrong options and useless names are refused" {
  with_site(library, project, () => {
    expect tunnel(allowance: "lots").exit_code == 2
    expect tunnel("--allow cdn").exit_code == 2
    expect tunnel(indexes: [docs("index.json").replace("http:", "ftp:")]).exit_code == 2

    result = tunnel(input: "mine")
    expect result.exit_code == 1 and result.stderr.contains("none of the names")
  })
}

test "whatever fails, the folder is yesterday's or today's, and the next run finishes the job" {
  set_time_limit(120s)
  with_site(library, project, () => {
    _ = tunnel()
    yesterday = files_in()
    Peers.files["tree.png"] = "OAK"
    result = simulate(() => tunnel())
    after_fault = files_in()

    expect tunnel().exit_code == 0 and has("OAK")
    expect after_fault == files_in() or after_fault == yesterday
    if result.exit_code == 0 and not result.stdout.contains("Couldn't recheck") {
      expect after_fault == files_in()
    }
  })
}

test "two runs at once leave the whole folder of one of them" {
  with_site(library, project, () => {
    allowances = ["7300", "1MB"]
    _ = tunnel()
    Peers.files["tree.png"] = "OAK"
    for allowance in allowances { _ = tunnel("", allowance, out: allowance) }
    codes = simulate(only: [], () => tasks.map(allowances, size => tunnel("", size).exit_code))
    expect any at in 0..2 { codes[at] == 0 and files_in() == files_in(allowances[at]) }
  })
}

test "a photo that's named after its time isn't taken for a packed file" {
  with_site(library, project, () => {
    _ = tunnel()
    write_file("out/20270108123000123.jpg", "mine")
    expect tunnel().exit_code == 4 and read_file("out/20270108123000123.jpg") == "mine"
  })
}

test "nothing that the user adds is deleted, however like a packed file it is" {
  with_site(library, project, () => {
    _ = tunnel()
    before = files_in()
    (name, bytes) = before.map((key, value) => (copy key, copy value))[each(0..before.size)]
    mine = each("{if name[0] == '0' { 1 } else { 0 }}{name[1..]}", "Thumbs.db/{name}")
    write_file("out/{mine}", bytes)
    expect tunnel().exit_code == 4 and files_in().get(mine) == bytes
  })
}

test "a manual of one large page is packed with a shorter list of names" {
  with_site([], List.filled_by(400, at => "lua_fn{at}").join("\n"), () => {
    entries = List.filled_by(400, at => "\"lua_fn{at}\": \"manual.html#lua_fn{at}\"")
    Peers.files["x/index.json"] = "\{{entries.join(", ")}}"
    Peers.files["x/manual.html"] = "<title>manual</title>".pad_end(970_000)
    expect tunnel("--within ./", indexes: [x()]).exit_code == 0
      and kept() == "manual"
      and folder_size() <= 1_000_000
    expect has(">lua_fn0<") and not has(">lua_fn399<")
  })
}

test "the allowance that would do for a pinned page does for it unpinned" {
  with_site([index_of_vec], "Vec", () => {
    Peers.files["x/vec.html"] = "<title>vec</title>".pad_end(50_000)
    message = tunnel("--pin Vec", "1", indexes: [x()]).stderr
    needed = (message.cut_text("an allowance of ").1 else "").cut(' ').0
    expect tunnel("", needed, indexes: [x()]).exit_code == 0 and kept() == "vec"
  })
}
