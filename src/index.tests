const home = "https://docs.example/"

fn read(source: Str) -> Index { parse(source, "{home}index") else panic("it has names") }

fn Index.pages(self, name: Str) -> Text {
  @look_up(name).map(target => target.address.replace(home, "")).join(" ")
}

test "the closest match for a name wins" {
  index =
    read(`{"json.load": "a", "pickle.load": "b", "open": "c", "os.open": "d", "vec::Vec": "e"}`)
  expect index.pages("json.load") == "a" and index.pages("load") == "a b"
  expect index.pages("open") == "c" and index.pages("os.open") == "d"
  expect index.pages(each("Vec", "std::vec::Vec")) == "e"
  expect index.pages(each("vec", "oad", "", "::")) == ""
  expect index.look_up_whole("jsno.load").is_empty()
}

test "a page of links has a name for each label and each fragment" {
  index = read(
    `<base href=3/><a href="json#json.loads"><b>loads</b>() (in json)</a><a href="os#module-os">module</a>`
  )
  expect index.look_up(each("loads", "json.loads"))
    == [Target { address: "{home}3/json", fragment: "json.loads" }]
  expect index.pages("os") == "3/os"
}

test "something else isn't taken for an index" {
  expect parse(each("", `{}`, `{"a": 1}`, `{"a": "b`, "<h1>Welcome aboard</h1>"), home) is none
}
