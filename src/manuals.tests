// The first manual is at https://0.example/, and so on.
fn manuals_of(sources: [Str]) -> List<Manual> {
  List.filled_by(sources.size, at => {
    address = "https://{at}.example/index"
    entries = index.parse(sources[at], address) else panic("it has names")
    Manual { index: entries, given: [address], scope: "" }
  })
}

// Shows https://0.example/a as 0/a.
fn pages(manuals: [Manual], name: Str) -> Text {
  places(manuals, name)
    .map(target => target.address.replace("https://", "").replace(".example", ""))
    .join(" ")
}

test "names are counted" {
  expect wishes(manuals_of([`{"a": "a"}`]), "b\r\n a \n\na") == [
    Wish { name: "a", uses: 2, targets: [Target { address: "https://0.example/a" }] },
    Wish { name: "b", uses: 1, targets: [] },
  ]
}

test "a name whose last two parts aren't there together is also looked up without its last" {
  one = manuals_of([`{"vec::Vec": "vec", "Option": "option", "mem::take": "take", "mem": "mem"}`])
  expect pages(one, each("Vec::push", "std::vec::Vec::push", "Vec.push", "Vec::Vec")) == "0/vec"
  expect pages(one, "Option::take") == "0/take 0/option"
  expect pages(one, each("mem::take", "std::mem::take", "take", "::take")) == "0/take"
  expect pages(one, each("Vec::a::b", "Vec::", "::")) == ""
}

test "a name goes to the manuals that have its longest tail" {
  two = manuals_of([`{"io::Error": "error"}`, `{"Error": "error", "io": "io"}`])
  expect pages(two, each("Error", "serde::Error")) == "0/error 1/error"
  expect pages(two, each("io::Error", "std::io::Error", "io::Error::new")) == "0/error"
}

test "a place that two manuals give counts once" {
  two = manuals_of([`{"a": "a"}`, `{"a": "https://0.example/a"}`])
  expect pages(two, "a") == "0/a"
}

test "a manual's section has just what the names find in its own index" {
  two = manuals_of([`{"io::Error": "error", "Vec": "vec"}`, `{"Error": "error", "push": "push"}`])
  found = sections(two, wishes(two, "io::Error\nVec::push")).map(section => section.named.keys())
  expect found == [["https://0.example/error", "https://0.example/vec"], ["https://1.example/push"]]
  expect sections(two[..1], wishes(two, "Vec")).is_empty()
}
