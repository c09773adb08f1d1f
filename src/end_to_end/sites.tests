// The sites that the tests of several subjects serve.
import server/scenarios { Peers }
import ./fake_server { Docs, cdn, docs }

with scenarios
with Peers = Docs {}

// A path, and what's served there.
pub type Served = (Text, Text)

// The page NAME.html, whose title is its name. `links` has the names of other pages.
pub fn titled(name: Str, links: Str = "", padding: Size = 0) -> Served {
  anchors = links.words().map(link => "<a href={link}.html></a>").join("")
  ("{name}.html", "<title>{name}</title>{anchors}{" ".repeat(padding)}")
}

pub fn put_page(name: Str, links: Str = "", padding: Size = 0) {
  (path, source) = titled(name, links, padding)
  Peers.files[path] = source
}

// A small manual, and a project that uses one of its names and one of its own.
pub const library: List<Served> = [
  ("index.json", `{"json.load": "json.html#load", "os.walk": "os.html", "art": "art.html"}`),
  ("json.html", "<title>Json</title>JSON<img src=tree.png><a href=os.html>os</a>"),
  ("os.html", "<title>Os</title>WALK<img src=tree.png>" + " ".repeat(5000)),
  ("tree.png", "TREE"),
]

pub const project = "json.load\nmine\n"

pub fn move(from: Str, to: Str) {
  Peers.files[to] = copy Peers.files[from]
  Peers.files[from] = ">{to}"
}

// Puts the library's named page behind two redirects, and a linked page and a picture behind one
// each.
pub fn move_everything() {
  move("json.html", "json2.html")
  move("json2.html", "json3.html")
  move("os.html", "os2.html")
  move("tree.png", "tree2.png")
}

pub const three_pages: List<Served> = [
  ("a.html", "PAGE<a href=b.html></a><a href=c.html></a>"),
  ("b.html", "OTHER"),
  ("c.html", "THIRD"),
]

// Makes a.html link to this many pages, and returns their paths.
pub fn link_to_pages(count: Int) -> List<Text> {
  paths = List.filled_by(count, page => "{page}.html")
  Peers.files["a.html"] = paths.map(path => "<a href={path}></a>").join("")
  for path in paths { Peers.files[path] = "PAGE" }
  paths
}

// Manuals X and Y. The fake answers alike at both servers, so each path is in one of them.
pub const two_manuals: List<Served> = [
  (
    "x/index.json",
    `{"Vec": "vec.html", "Option": "option.html", "mem::take": "take.html",`
      + `"io::Error": "error.html"}`,
  ),
  ("y/index.json", `{"Value": "value.html", "Error": "error.html"}`),
] + "x/vec x/option x/take x/error y/value y/error other".words().map(name => titled(name))

// The indexes of manuals X and Y.
pub fn x() -> Text { docs("x/index.json") }

pub fn y() -> Text { cdn("y/index.json") }

// Gives both named pages one large picture, and makes Y's link to both servers.
pub fn link_the_manuals() {
  for manual in ["x", "y"] {
    Peers.files["{manual}/p.png"] = "PICTURE" + " ".repeat(600_000)
  }

  Peers.files["x/vec.html"].add("<img src=p.png>")
  Peers.files["y/value.html"].add("<img src=p.png>")
  for address in [docs("x/option.html"), docs("other.html"), "/other.html"] {
    Peers.files["y/value.html"].add("<a href={address}></a>")
  }
}

// X's index, for a test that has pages of its own.
pub const index_of_vec: Served = ("x/index.json", `{"Vec": "vec.html"}`)

// Pages that link to source listings under /src/. A test may pack manual X, or X and Y.
pub const listings: List<Served> = [
  ("x/index.json", `{"Vec": "vec.html", "Str": "str.html", "Old": "old/a.html"}`),
  ("y/index.json", `{"Value": "value.html"}`),
  ("x/moved.html", ">/src/moved.html"),
  titled("x/vec", "option /src/vec moved"),
  titled("src/vec", "/x/deep"),
  titled("y/value", "/src/value"),
] + "x/option x/str x/old/a x/deep src/moved src/value".words().map(name => titled(name))

// What `Vec` leads to in those listings, if nothing is skipped.
pub const all_five = "src/moved src/vec x/deep x/option x/vec"
