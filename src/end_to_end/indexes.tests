// What names and pins find in an index, and indexes that move or change.
import server/scenarios { FakeResponse, Peers, peer_address, write_file }
import ./fake_server { Docs, cdn, docs }
import ./harness { files_in, has, kept, tunnel, with_site }
import ./sites { library, project, put_page, two_manuals, x, y }

with scenarios
with Peers = Docs {}

fn move_into_v2(origin: Str = "") {
  for (path, body) in library { Peers.files["v2/{path}"] = body }
  Peers.files["index.json"] = ">{origin}/v2/index.json"
}

test "a pin keeps every place that its name matches" {
  with_site(library, project, () => {
    Peers.files["index.json"] = `{"json.load": "json.html", "os.load": "os.html"}`
    expect tunnel("--pin load", "7300").stderr.contains("the pinned pages need")
  })
}

test "a method finds its type's page, but not as a pin" {
  with_site([("a.html", "TYPE")], "a::method", () => {
    expect tunnel().exit_code == 0 and has("TYPE") and has("?/a.html\">a::method<")
    expect tunnel("--pin a::method").exit_code == 1

    Peers.later_index = `{"a": "c.html", "b": "b.html"}`
    expect tunnel().exit_code == 3
  })
}

test "a name or a pin finds each of its places in Sphinx's index" {
  with_site([], "", () => {
    Peers.files["x/all.html"] =
      `<a href="exc.html#BaseExceptionGroup.split">split() (BaseExceptionGroup method)</a>`
        + `<a href="re.html#re.split">(in module re)</a><a href="str.html#str.split">(str method)</a>`
        + `<a href="r.html#str.rsplit">(str method)</a>`
    Peers.files["x/index.json"] = `{"split": "exc.html", "re.split": "re.html"}`
    for name in "x/exc x/re x/str x/r".words() { put_page(name) }
    (index, name, options, pages) = each(
      ("x/all.html", "split", "", "x/exc x/re x/str"),
      ("x/all.html", "line.split", "", "x/exc x/re x/str"),
      ("x/all.html", "", "--pin split", "x/exc x/re x/str"),
      ("x/all.html", "re.split", "", "x/re"),
      ("x/all.html", "str.split", "", "x/str"),
      ("x/index.json", "split", "", "x/exc"),
    )
    write_file("names", name)
    expect tunnel(options, indexes: [docs(index)]).exit_code == 0 and kept() == pages
    expect pages.words().all(page => has("{page}</a> (pinned)") == (options != ""))
  })
}

test "links are followed on the server that the index has moved to" {
  with_site(library, project, () => {
    move_into_v2("{peer_address("cdn")}")
    expect tunnel("--allow {peer_address("cdn")}").exit_code == 0 and has("WALK")
  })
}

test "an index behind a redirect gives the same folder as its final address" {
  with_site(library, project, () => {
    origin = "{peer_address(each("docs", "cdn"))}"
    move_into_v2(origin)
    options = "--allow {origin} " + each("", "--pin os.html", "--within os", "--within /v2/j")
    expect tunnel(options, indexes: ["{origin}/v2/index.json"], out: "direct").exit_code == 0
    expect tunnel(options).exit_code == 0
    expect files_in() == files_in("direct")
  })
}

test "a token in one of the index's links doesn't stop the run" {
  with_site(library, project, () => {
    Peers.files["index.json"] = "<a href=json.html>json.load</a><a href=/mail#TOKEN>write to us</a>"
    expect tunnel().exit_code == 0 and has("JSON")
  })
}

test "an index that changes stops the run just if that concerns the user, or most of its names" {
  with_site(library, project, () => {
    links: List<Text> = ["json.html>json.load", "os.html>os.walk", "a>one", "b>two", "c>three"]
    var later = copy links
    changed = each(0..links.size)
    later[changed] = each("d>{links[changed].cut('>').1 else ""}", "d>other", "d>")
    is_rest_gone = each(false, true)
    if is_rest_gone { later.truncate(2) }
    Peers.files["index.json"] = links.map(link => "<a href={link}</a>").join("")
    Peers.later_index = later.map(link => "<a href={link}</a>").join("")
    expect tunnel("--pin os.walk").exit_code == if changed < 2 or is_rest_gone { 3 } else { 0 }
  })
}

test "an index that can't be had, or changes during the run, stops it" {
  with_site(two_manuals, "Vec\nValue", () => {
    _ = tunnel("--within ./", indexes: [x(), y()])
    before = files_in()
    Peers.files["y/latest"] = ">index.json"
    match each(0, 1, 2) {
      0 => Peers.faults["y/index.json"] = FakeResponse { status: each(0, 404, 503) }
      1 => Peers.faults["y/latest"] = FakeResponse { status: 404 }
      else => Peers.files["y/index.json"] = `{"Value": "value.html#TOKEN"}`
    }

    expect tunnel("--within ./", indexes: [x(), y(), cdn("y/latest")]).exit_code == 3
      and files_in() == before
  })
}
