// Runs the real main on a simulated machine, against the fake server, and reads what it leaves.
// Apart from fake_server.tests and sites.tests, each other file here has one subject's tests.
import server/scenarios { CommandResult, Peers, main_host, peer_address, read_file, run_command }
import ../main as program
import ./fake_server { Docs, docs }
import ./sites { Served }

with scenarios
with Peers = Docs {}

// Serves `files`, and plays the scene for a user who has these `names`. Unless `files` has another,
// index.json gives `a` as a.html and `b` as b.html.
pub fn with_site(files: [Served], names: Str = "a", scene: fn()) {
  _ = [peer_address("docs"), peer_address("cdn")]
  Peers.files["index.json"] = `{"a": "a.html", "b": "b.html"}`
  for (path, source) in files { Peers.files[path] = source }
  scenarios.run(program.main, autostart: false, files: [("names", names)], scene)
}

// Runs the program. With no `indexes`, it's given index.json on the server `docs`. Any `input`
// takes the place of the file of names.
pub fn tunnel(
  options: Str = "",
  allowance: Str = "1MB",
  indexes: [Text] = [],
  out: Str = "out",
  input: Str? = none,
) -> CommandResult {
  names = if input is none { "names" } else { "-" }
  index = if indexes.is_empty() { docs("index.json") } else { indexes.join(" --index ") }
  run_command(
    "{names} --index {index} --allowance {allowance} --out {out} {options}",
    input else "",
  )
}

// The labels of the lines about bad files.
pub const missing = "Missing on the server too"
pub const unobtained = "Couldn't get"
pub const unchecked = "Couldn't recheck, so took as unchanged"

// Returns the path in each line of the output that has this label.
pub fn listed(result: CommandResult, label: Str) -> List<Text> {
  start = "{label}: {docs("")}"
  result.stdout.lines().filter_map(line => copy try line.strip_prefix(start))
}

pub fn files_in(name: Str = "out") -> Map<Text, List<u8>> {
  main_host().edit_disk(disk => {
    var files = Map<Text, List<u8>>()
    for path, bytes in disk.files {
      if path.strip_prefix("{name}/") is some(rest) { files[rest] = bytes }
    }

    files
  })
}

pub fn has(text: Str) -> Bool { files_in().any((_, bytes) => bytes.contains(text)) }

pub fn folder_size() -> Int { files_in().values().sum(bytes => bytes.size) }

// Returns the titles on the contents page, in alphabetical order.
pub fn kept() -> Text {
  page = read_file("out/index.html") else panic("it was written")
  rows = (page.cut_text("Packed pages").1 else "").split_text("</a>").list()
  rows[..rows.size - 1].map(row => row.cut_last('>').1 else "").sorted().join(" ")
}

// Returns the title that each link in a page opens, or the address that it's said to have.
pub fn links_of(title: Str) -> List<Text> {
  files = files_in()
  page = files.values().filter(bytes => bytes.contains("<title>{title}"))[0].utf8_lossy()
  page.split_text(`<a href="`).list()[1..].map(link => {
    (name, some(address)) = link.cut('"').0.cut('?') else panic("a link has its address")
    opened = files[name].utf8_lossy()
    if opened.cut_text(`data-home="`).1 is some(rest) {
      "{if address.starts_with("/") { rest.cut('"').0 } else { "" }}{address}"
    } else {
      "{(opened.cut_text("<title>").1 else "").cut('<').0}"
    }
  })
}
