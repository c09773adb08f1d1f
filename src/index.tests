const home = "https://docs.example/"

fn read(source: Str) -> Index { parse(source, "{home}index") else panic("it has names") }

fn Index.pages(self, name: Str) -> Text {
  @look_up(name).map(target => target.address.replace(home, "")).join(" ")
}

test "the closest match for a name wins" {
  index =
    read(`{"json.load": "a", "pickle.load": "b", "open": "c", "os.open": "d", "vec::Vec": "e"}`)
  expect index.pages("json.load") == "a" and index.pages("load") == "a b"
  expect index.pages("open") == "c" and index.pages("os.open") == "d"
  expect index.pages(each("Vec", "std::vec::Vec")) == "e"
  expect index.pages(each("vec", "oad", "", "::")) == ""
  expect index.look_up_whole("jsno.load").is_empty()
}

test "a page of links has a name for each label and each fragment" {
  index = read(
    `<base href=3/><a href="json#json.loads"><b>loads</b>() (in json)</a><a href="os#module-os">module</a>`
  )
  expect index.look_up(each("loads", "json.loads"))
    == [Target { address: "{home}3/json", fragment: "json.loads" }]
  expect index.pages("os") == "3/os"
}

// A name such as a.b.a, from so few words that names often share a tail.
type Name { words: [Bool; 3], depth: u8 }

fn Name.text(self) -> Text {
  @words[..1 + Int(@depth) % 3].map(word => if word { "a" } else { "b" }).join(".")
}

// Sphinx's index has the name in the first label of several, and only a bracket in the rest.
type Label = named(Name) | bracket | indented_bracket | blank

type Link { label: Label, fragment: Name }

fn Link.markup(self, page: Int) -> Text {
  label = match @label {
    :named(name) => "{name.text()}() (method)"
    :bracket => "(method)"
    :indented_bracket => "\n  <em>(in module)</em>"
    :blank => ""
  }

  "<a href={page}#{@fragment.text()}>{label}</a>"
}

fn Link.names(self) -> List<Text> {
  if @label is :named(name) { [name.text(), @fragment.text()] } else { [@fragment.text()] }
}

test "a name finds its closest links, and every link in brackets that it's a tail of" (
  links: [Link; 6],
  wanted: Name,
) {
  index = read(List.filled_by(links.size, at => links[at].markup(at)).join(""))
  name = wanted.text()
  has_exact_match = links.any(link => link.names().has(name))
  found = index.look_up_whole(name).map(target => copy target.address)
  var expected = List<Text>()
  for at, link in links {
    takes_tails = not has_exact_match or link.label is :bracket | :indented_bracket
    if link.names().any(own => own == name or (takes_tails and own.ends_with(".{name}"))) {
      expected.push("{home}{at}")
    }
  }

  expect found.sorted() == expected
}

test "something else isn't taken for an index" {
  expect parse(each("", `{}`, `{"a": 1}`, `{"a": "b`, "<h1>Welcome aboard</h1>"), home) is none
}
