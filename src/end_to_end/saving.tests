// Replacing the folder whole, and never a file of the user's.
import tasks
import server/scenarios { Peers, read_file, write_file }
import ./fake_server { Docs }
import ./harness { files_in, has, tunnel, with_site }
import ./sites { library, project }

with scenarios
with Peers = Docs {}

test "the user's own files are never replaced" {
  with_site(library, project, () => {
    name = each("out/index.html", "out/notes.txt")
    if name == "out/notes.txt" { _ = tunnel() }
    write_file(name, "mine")
    expect tunnel().exit_code == 4 and read_file(name) == "mine"
  })
}

test "a photo that's named after its time isn't taken for a packed file" {
  with_site(library, project, () => {
    _ = tunnel()
    write_file("out/20270108123000123.jpg", "mine")
    expect tunnel().exit_code == 4 and read_file("out/20270108123000123.jpg") == "mine"
  })
}

test "nothing that the user adds is deleted, however like a packed file it is" {
  with_site(library, project, () => {
    _ = tunnel()
    before = files_in()
    (name, bytes) = before.map((key, value) => (copy key, copy value))[each(0..before.size)]
    mine = each("{if name[0] == '0' { 1 } else { 0 }}{name[1..]}", "Thumbs.db/{name}")
    write_file("out/{mine}", bytes)
    expect tunnel().exit_code == 4 and files_in().get(mine) == bytes
  })
}

test "a file manager's own files don't stop a refresh" {
  with_site(library, project, () => {
    _ = tunnel()
    before = files_in()
    write_file("out/{each(".DS_Store", "Thumbs.db")}", "icons")
    expect tunnel().exit_code == 0 and files_in() == before
  })
}

test "whatever fails, the folder is yesterday's or today's, and the next run finishes the job" {
  set_time_limit(120s)
  with_site(library, project, () => {
    _ = tunnel()
    yesterday = files_in()
    Peers.files["tree.png"] = "OAK"
    result = simulate(() => tunnel())
    after_fault = files_in()

    expect tunnel().exit_code == 0 and has("OAK")
    expect after_fault == files_in() or after_fault == yesterday
    if result.exit_code == 0 and not result.stdout.contains("Couldn't recheck") {
      expect after_fault == files_in()
    }
  })
}

test "two runs at once leave the whole folder of one of them" {
  with_site(library, project, () => {
    allowances = ["7300", "1MB"]
    _ = tunnel()
    Peers.files["tree.png"] = "OAK"
    for allowance in allowances { _ = tunnel("", allowance, out: allowance) }
    codes = simulate(only: [], () => tasks.map(allowances, size => tunnel("", size).exit_code))
    expect any at in 0..2 { codes[at] == 0 and files_in() == files_in(allowances[at]) }
  })
}
