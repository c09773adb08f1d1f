import ./addresses { Target }
import ./browser
import ./samples { home, site_of }

fn order(names: [Str], allowance: Size, pins: [Str] = []) -> Order {
  wishes = names.map(name => Wish { name, uses: 1, targets: [Target { address: "{home}/{name}" }] })
  Order { wishes, pins: pins.map(pin => "{home}/{pin}"), allowance, home }
}

fn Pack.listed(self) -> Text { @pages.keys().sorted().join(" ").replace("{home}/", "") }

fn Pack.copies_of(self, text: Str) -> Int { @files.count((_, bytes) => bytes.contains(text)) }

fn illustrated() -> Site {
  site_of([
    ("a", "<img src=map.png><a href=old-b#top></a><a href=broken></a>"),
    ("b", "<img src=same-map.png>"),
    ("broken", "<img src=broken.png>"),
    ("old-b", ">b"),
    ("map.png", "MAP"),
    ("same-map.png", "MAP"),
    ("broken.png", "500"),
  ])
}

test "a link leads to its page if that's kept, and otherwise to the absent page" {
  packed = assemble(illustrated(), order(["a"], 100_000))
  b = document.Document { extension: "html" }.file_name("{home}/b")
  expect packed.listed() == "a b"
  expect packed.copies_of("{b}?/old-b#top") == 1
    and packed.copies_of("not-in-this-pack.html?/broken") == 1
}

// Each of these has a link to the page NAME.
const places: List<Text> = [
  `<p><template shadowrootmode=open><a title=NAME href=NAME>text</a></template>`,
  `<p><template shadowrootmode=open><area href=x></template><area title=NAME href=NAME>`,
  `<a title=NAME href=NAME>text</a>`,
  `<iframe srcdoc="<a title=NAME href=NAME>text</a>"></iframe>`,
  `<iframe srcdoc="<iframe srcdoc='<a title=NAME href=NAME>text</a>'></iframe>"></iframe>`,
  `<iframe srcdoc="<svg><a title=NAME href=NAME><text>text</text></a></svg>"></iframe>`,
  `<map><area title=NAME alt="" href=NAME></map>`,
  `<svg><a title="NAME" href="NAME"><rect/></a></svg>`,
  `<svg><text><a title="NAME" xlink:href="NAME">text</a></text></svg>`,
  `<svg><foreignObject><a title="NAME" href="NAME">text</a></foreignObject></svg>`,
]

fn Pack.links(self) -> List<browser.Link> {
  @files.values().flat_map(bytes => browser.links(bytes.utf8_lossy()))
}

test "wherever a link is, it's marked if its page is absent, and only then" {
  place = places[each(0..places.size)]
  markup = place.replace("NAME", "kept") + place.replace("NAME", "gone")
  is_own_file = place.starts_with("<svg") and each(false, true)
  found = site_of([
    ("a", if is_own_file { "<object data=a.svg></object>" } else { markup }),
    ("a.svg", markup),
    ("kept", ""),
    ("gone", "404"),
  ])
  links = assemble(found, order(["a", "kept"], 100_000)).links().filter(link => link.label != "")
  expect links.map(link => "{link.label} {link.is_marked}") == ["kept false", "gone true"]
}

test "the contents page marks a name whose page is absent" {
  packed = assemble(illustrated(), order(["b", "broken"], 100_000))
  links = packed.links()
  expect links.count(link => link.is_marked) == 2  // The other is in the page a.
  for link in links {
    expect link.is_marked == (link.file == "not-in-this-pack.html")
    expect packed.files.has(link.file)
  }
}

test "a picture is stored once, even if it has two addresses" {
  expect assemble(illustrated(), order(["a", "b"], 100_000)).copies_of("MAP") == 1
}

test "pins fit in exactly the size that a refusal asks for" {
  pins: [Str] = ["a", "old-b"]
  var needed: Size = 0
  _ = assemble(illustrated(), order(["a"], 0, pins)) catch :too_small(size) { needed = size }
  expect assemble(illustrated(), order(["a"], needed, pins)).size() == needed
  expect assemble(illustrated(), order(["a"], needed - 1, pins)) fails :too_small(_)
}

test "other pages' redirects to a pinned page cost it no room" {
  var needed: Size = 0
  alone = site_of([("b", "")])
  _ = assemble(alone, order([], 0, ["b"])) catch :too_small(size) { needed = size }
  linked = site_of([("a", "<a href=old-b></a>"), ("old-b", ">b"), ("b", "")])
  expect assemble(linked, order(["a"], needed, ["b"])).listed() == "b"
}

test "a pin keeps every step of its own redirects, however little room there is" {
  found = site_of([("older", ">old"), ("old", ">b"), ("b", "")])
  var needed: Size = 0
  _ = assemble(found, order([], 0, ["older"])) catch :too_small(size) { needed = size }
  listing = copy assemble(found, order([], needed, ["older"])).files[manifest.file_name]
  expect manifest.parse_redirects(listing).size == 2
}

test "a page goes ahead of other pages' redirects to a pin" {
  found = site_of([("old", ">pin"), ("pin", "<a href=next></a>"), ("next", "")])
  everything = assemble(found, order([], 100_000, ["pin"])).size()
  expect assemble(found, order([], everything - 1, ["pin"])).listed() == "next pin"
}

test "the contents page lists the pins, and then the most important pages" {
  found = site_of([("other", ""), ("named", ""), ("pin", "")])
  packed = assemble(found, order(["named", "named"], 100_000, ["pin"]))
  rows = browser.links(packed.files["index.html"].utf8_lossy()).map(link => copy link.file)
  expect rows[2..] == ["pin", "named", "other"].map(name => "{packed.names["{home}/{name}"]}")
}

test "a long list of names doesn't crowd out the pages" {
  found = site_of([("a", " ".repeat(16_000))])
  expect assemble(found, order(List.filled(1000, "a"[..]), 20_000)).listed() == "a"
}

fn pack_or_none(found: Site, wanted: Order) -> Pack? {
  assemble(found, wanted) catch :no_page_fits { none }
}

// The allowance is near what the pages need, and the names would fill more than their twentieth.
test "the list of names has its twentieth, unless that would leave no page" (
  paddings: [u8; 2],
  extra: u16,
  has_small_page: Bool,
) {
  bodies = paddings.map(padding => " ".repeat(20_000 + 4 * Int(padding)))
  found =
    site_of([("a", bodies[0]), ("b", bodies[1]), ("c", if has_small_page { "" } else { "404" })])
  allowance: Size = 21_000 + Int(extra) % 3000
  wanted = order(List.filled_by(60, at => ["a", "b", "c"][at % 3][..]), allowance)

  // The same weights, from names that are too long to list.
  var unlisted = copy wanted
  for edit wish in unlisted.wishes { wish.name = "x".repeat(2000) }

  twentieth = (allowance - contents.absent_page(home).text().size - contents.bare_top_size) / 20
  list_size = contents.top(wanted.wishes, twentieth, home).body.size - contents.bare_top_size
  beside_list = pack_or_none(found, Order { ..unlisted, allowance: allowance - list_size })
  expected = beside_list else pack_or_none(found, unlisted)
  packed = pack_or_none(found, wanted)
  expect packed?.listed() == expected?.listed()

  (some(with_names), some(without)) = (packed, expected) else return
  list = contents.top(wanted.wishes, min(twentieth, allowance - without.size()), home)
  expect with_names.size() == without.size() + list.body.size - contents.bare_top_size
}

test "a name's uses are split among its places" {
  targets: List<Target> = [Target { address: "a" }, Target { address: "b" }]
  wishes: List<Wish> = [Wish { name: "open", uses: 3, targets }]
  expect Order { wishes, pins: ["b"], allowance: 0, home }.seeds().values() == [2.5, 1.5]
}

test "beside a pin, a tiny page still doesn't shut out the page that matters most" {
  found = site_of([
    ("pin", "<iframe src=frame></iframe>"),
    ("frame", ""),
    ("large", " ".repeat(50_000)),
    ("tiny", ""),
  ])
  names: [Str] = ["frame", "frame", "frame", "large", "large", "tiny"]
  everything = assemble(found, order(names, 100_000, ["pin"])).size()
  expect assemble(found, order(names, everything - 1, ["pin"])).listed() == "frame large pin"
}

test "there's no pack without its pins, or without any page" {
  expect assemble(illustrated(), order(["a"], 100_000, ["broken"])) fails :broken_pin(_, _)
  expect assemble(illustrated(), order(["a"], 1500)) fails :no_page_fits
}

type Sample { padding: u8, picture: u8, link: u8 }

test "at any allowance the folder fits, and each page has its picture" (
  samples: [Sample; 6],
  extra: u16,
) {
  var sources = List<(Text, Text)>()
  for at, sample in samples {
    markup = "<img src={sample.picture % 6}.png><a href={sample.link % 6}></a>"
    sources.push(("{at}", "PAGE{at}{markup}{" ".repeat(sample.padding)}"))
    sources.push(("{at}.png", "PICTURE{at}".repeat(1 + 20 * at)))
  }

  allowance: Size = 4000 + Int(extra) % 6000
  found = site_of(sources.map(((name, source)) => (name[..], source[..])))
  packed = assemble(found, order(["1", "2"], allowance, pins: ["0"]))
  expect packed.size() <= allowance and packed.copies_of("PAGE0") == 1
  for picture in 0..6 {
    is_needed = any at in 0..6 {
      samples[at].picture % 6 == picture and packed.copies_of("PAGE{at}") == 1
    }

    expect packed.copies_of("PICTURE{picture}") == if is_needed { 1 } else { 0 }
  }
}

type Node = page(frame: u8?, link: u8) | redirect(u8) | gone | broken

// Follows redirects in a way that shares nothing with `Site`.
fn end_of(nodes: [Node], start: u8) -> Node {
  var at = Int(start) % nodes.size
  for _ in nodes {
    if nodes[at] is :redirect(next) { at = Int(next) % nodes.size }
  }

  nodes[at]
}

fn can_show(nodes: [Node], start: u8) -> Bool {
  var next = start
  for _ in 0..=nodes.size {
    :page(frame, _) = end_of(nodes, next) else return false
    next = frame else break
    if end_of(nodes, next) is :gone { break }
  }

  true
}

test "with room to spare, just the pages that can be shown are kept, however tangled the site" (
  nodes: [Node; 6],
) {
  var sources: List<(Text, Text)> = [("start", "")]
  for at, node in nodes {
    sources.push(
      (
        "{at}",
        match node {
          :page(some(frame), link) =>
            "<iframe src={frame % 6}></iframe><a title={link} href={link % 6}>"
          :page(none, link) => "<a title={link} href={link % 6}>"
          :redirect(next) => ">{next % 6}"
          :gone => "404"
          :broken => "500"
        },
      )
    )
  }

  found = site_of(sources.map(((name, source)) => (name[..], source[..])))
  packed = assemble(found, order(["start"], 100_000))
  for at, node in nodes {
    expect packed.pages.has("{home}/{at}") == (node is :page(_, _) and can_show(nodes, u8(at)))
  }

  for link in packed.links() {
    expect packed.files.has(link.file)
    if link.label.to_int() is some(to) { expect link.is_marked == not can_show(nodes, u8(to)) }
  }
}

test "a picture is followed through as many redirects as a browser would follow" {
  hops = each(20, 21)
  var found = site_of([("a", "<img src=0.png>"), ("b", ""), ("{hops}.png", "MAP")])
  for at in 0..hops {
    found.outcomes["{home}/{at}.png"] = :moved("{home}/{at + 1}.png")
  }

  expect assemble(found, order(["a"], 100_000)).listed() == if hops == 20 { "a b" } else { "b" }
}

fn room_for_pin(found: Site, names: [Str]) -> Size {
  _ = assemble(found, order(names, 0, ["pin"])) catch :too_small(size) { return size }
  panic("nothing fits in no room")
}

test "another page's link to a pin's picture costs the pin no room" {
  found = site_of([("pin", "<img src=map.png>"), ("map.png", "MAP"), ("a", "<a href=map.png>")])
  expect assemble(found, order(["a"], room_for_pin(found, []), ["pin"])).listed() == "pin"
}

table Mention | markup: Str {
  link        | "<a href=NAME></a>"
  picture     | "<img src=NAME>"
  frame       | "<iframe src=NAME></iframe>"
}

test "the room that a pin takes doesn't depend on any other page, or on the names" (
  mentions: List<(Mention, u8)>,
  named: List<u8>,
) {
  own: List<(Str, Str)> = [
    ("pin", "<link rel=stylesheet href=a.css><iframe src=frame></iframe><a href=other></a>"),
    ("a.css", "p\{b:url(old.png)\}"),
    ("frame", "<object data=a.svg></object>"),
    ("a.svg", "<svg><title>A drawing</title></svg>"),
    ("old.png", ">map.png"),
    ("map.png", "MAP"),
  ]
  all: List<Str> = own.map(file => file.0) + ["other", "same.png", "older.png", "old-pin"]
  other =
    mentions.map(((kind, to)) => kind.markup.replace("NAME", all[Int(to) % all.size])).join("")
  rest: List<(Str, Str)> = [
    ("other", other),
    ("same.png", "MAP"),
    ("older.png", ">old.png"),
    ("old-pin", ">pin"),
  ]
  names = named.map(at => all[Int(at) % all.size])
  room = room_for_pin(site_of(own), [])
  expect assemble(site_of(own + rest), order(names, room, ["pin"])).size() == room
}

// The manuals' indexes are at x/index, y/index and so on.
fn sections_at(folders: Str) -> List<Section> {
  folders.words().map(folder => Section { address: "{home}/{folder}/index" })
}

// Returns the headings and the titles on the contents page.
fn Pack.outline(self) -> Text {
  listing = @files["index.html"].utf8_lossy()
  rows = (listing.cut_text("Packed pages</h2>\n").1 else "").trim().lines()
  rows.map(row => row.cut_text("</").0.cut_last('>').1 else "").join(" ").replace(home, "")
}

test "pages are listed under the index that has most in common with them, or the earlier one" {
  found = site_of([("y/a", ""), ("x/b.png", "MAP"), ("other", ""), ("yy", ""), ("x/pin", "")])
  wanted = order(["y/a", "y/a", "x/b.png"], 100_000, ["x/pin"])
  expect assemble(found, Order { ..wanted, sections: sections_at("x z y") }).outline()
    == "/x/index /x/pin /x/b.png /other /y/index /y/a /yy"
  expect assemble(found, wanted).outline() == "/x/pin /y/a /x/b.png /other /yy"
}

test "a pin pays for no other manual's heading" {
  found = site_of([("x/pin", ""), ("y/a", "")])
  alone = Order { ..order([], 100_000, ["x/pin"]), sections: sections_at("x") }
  allowance = Size(assemble(site_of([("x/pin", "")]), alone).size())
  both = Order { ..order(["y/a"], allowance, ["x/pin"]), sections: sections_at("y x") }
  expect assemble(found, both).outline() == "/x/index /x/pin"
}

// Each name is found in the manual whose folder it starts with.
fn order_across(folders: Str, names: [Str], allowance: Size, pins: [Str] = []) -> Order {
  sections = folders.words().map(folder => Section {
    address: "{home}/{folder}/index",
    named: Set.of(names.filter(name => name.starts_with(folder)).map(name => "{home}/{name}")),
  })

  Order { ..order(names, allowance, pins), sections }
}

test "a first page is the one with the most weight from names, and a tie goes by address" {
  large = " ".repeat(50_000)
  found =
    site_of([("x/c", large), ("x/b", "<a href=c></a>" + large), ("x/a", ">x/c"), ("x/d", "500")])
  (names, first) = each(
    ("x/c x/b", "x/b"),
    ("x/c x/c x/b", "x/c"),
    ("x/a x/b", "x/b"),
    ("x/a x/c x/b", "x/c"),
    ("x/d x/d x/b", "x/b"),
  )
  expect assemble(found, order_across("x y", names.words().list(), 90_000)).listed() == first
}

test "six sixths of a use tie with one" {
  found = site_of([("x/a", " ".repeat(50_000)), ("x/b", " ".repeat(50_000))])
  var wanted = order_across("x y", ["x/b", "x/a"], 90_000)
  targets = "a 1 2 3 4 5".words().map(page => Target { address: "{home}/x/{page}" })
  wanted.wishes.truncate(1)
  wanted.wishes.extend(List.filled(6, Wish { name: "a", uses: 1, targets }))
  expect assemble(found, wanted).listed() == "x/a"
}

test "a pin adds no weight toward being the first page" {
  large = " ".repeat(50_000)
  found = site_of([("x/a", large), ("x/pin", ""), ("x/c", " ".repeat(45_000))])
  wanted = order_across("x y", ["x/pin", "x/a"], 90_000, ["x/pin"])
  expect assemble(found, wanted).listed() == "x/a x/pin"
}

test "nothing but the pins and earlier first pages takes a byte of a first page's room" (
  mentions: List<(Mention, u8)>,
  named: List<u8>,
  is_picture: Bool,
) {
  first = if is_picture { "y/first.png" } else { "y/first" }
  own: List<(Str, Str)> = [
    ("x/pin", "<img src=map.png>"),
    ("x/first", "<img src=map.png><a href=other></a>"),
    ("x/map.png", "MAP"),
    (first, "<img src=map.png>"),
    ("y/map.png", "MAP"),
  ]
  var bare = order_across("x y", ["x/first", first], 100_000, ["x/pin"])
  for edit wish in bare.wishes { wish.name = "too long to list ".repeat(1000) }
  room = Size(assemble(site_of(own), bare).size())

  all: List<Str> = own.map(file => file.0) + ["x/other", "x/old", "y/other", "z/first"]
  other = mentions.map(((kind, to)) => kind.markup.replace("NAME", "/{all[Int(to) % all.size]}"))
  markup = other.join("")
  rest: List<(Str, Str)> = [
    ("x/other", markup),
    ("x/old", ">y/old"),
    ("y/old", ">y/first.png"),
    ("y/other", ""),
    ("z/first", ""),
  ]
  rivals: [Str] = ["x/other", "y/other", "z/first"]
  names = named.map(at => rivals[Int(at) % 3])
  favorites =
    List.filled(names.size + 1, ["x/first", first]).flat_map(pair => [pair[0][..], pair[1][..]])
  packed = assemble(site_of(own + rest), order_across("x y z", favorites + names, room, ["x/pin"]))
  expect packed.listed() == "x/first x/pin {first}"
}

// Sizes are in steps of 20 kB, and the allowance has 19 kB over for all the rest.
test "each manual in turn gets the first page that a plain model gives it" (
  pages: [(u8, u8); 9],
  steps: u8,
  pin: u8?,
) {
  paths = List.filled_by(9, at => "{["x", "y", "z"][at / 3]}/{at}")
  sizes = pages.map(page => 1 + Int(page.0) % 4)
  uses = pages.map(page => Int(page.1) % 3)
  bodies = sizes.map(size => " ".repeat(size * 20_000))
  var free = 4 + Int(steps) % 6, expected = Set<Int>()
  allowance = Size(free * 20_000 + 19_000)
  pinned: List<Int> = if pin is some(at) { [Int(at) % 9] } else { [] }
  for at in pinned {
    expected.add(at)
    free -= sizes[at]
  }

  for manual in 0..3 {
    var best: Int? = none
    for at in 3 * manual..3 * manual + 3 {
      fits = expected.has(at) or sizes[at] <= free
      if fits and uses[at] > (best.map(other => uses[other]) else 0) { best = at }
    }

    if best is some(at) and expected.add(at) { free -= sizes[at] }
  }

  found = site_of(List.filled_by(9, at => (paths[at][..], bodies[at][..])))
  names = List.filled_by(9, at => List.filled(uses[at], paths[at][..])).flat_map(each => each)
  packed = assemble(found, order_across("x y z", names, allowance, pinned.map(at => paths[at][..])))
  for at in expected { expect packed.pages.has("{home}/{paths[at]}") }
}
