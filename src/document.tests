const home = "https://docs.example"
const some_name = "0123456789abcdef.html"

fn sample() -> Document {
  var page = Document { extension: "html", title: "Sample" }
  page.add("<a href='")
  page.add_reference(:link, Target { address: "{home}/a%20b?c='d'", fragment: "f(')%20" }, home)
  page.add("'><img src='")
  page.add_reference(
    :need,
    Target { address: "https://cdn.example/i.png", fragment: "f(')%20" },
    home,
  )
  page.add("'>")
  page
}

test "a reference becomes a file's name, with nothing after it that could end a quote" {
  rendered = sample().render(slot => if slot.role is :need { some_name } else { absent_name })
  expect rendered.utf8()
    == "<a href='not-in-this-pack.html?/a%2520b%3Fc%3D%27d%27#f(&#39;)%20'>"
      + "<img src='0123456789abcdef.html?https://cdn.example/i.png#f%28%27%29%20'>"
}

test "a rendered file gives its document back" (references: List<(Role, Text, Text)>) {
  var page = Document { extension: "html" }
  for (role, path, fragment) in references {
    page.add_reference(role, Target { address: "{home}/{path}", fragment }, home)
    page.add(" ")
  }

  expect restore(page.outline(), page.render(_ => some_name), home) == page
}

test "a damaged file is never taken for another document" (position: u8, byte: u8?) {
  var rendered = sample().render(_ => some_name)
  at = Int(position) % rendered.size
  if byte is some(other) { rendered[at] = other } else { rendered.truncate(at) }
  if restore(sample().outline(), rendered, home) is some(restored) { expect restored == sample() }
}

test "a damaged outline is refused, and so is another server's file" {
  expect restore(Outline { ..sample().outline(), needs: [] }, sample().body, home) is none
  expect restore(Outline { ..sample().outline(), needs: [1 << 50] }, sample().body, home) is none
  expect restore(Outline { ..sample().outline(), links: [9, 10] }, sample().body, home) is none
  expect restore(sample().outline(), sample().body, "https://other.example") is none
}

test "pictures are named by their contents, and pages by their addresses" {
  picture = Document { extension: each("png", "woff2"), body: [1] }
  expect picture.file_name("a") == picture.file_name("b")
  expect picture.file_name("a") != Document { ..picture, body: [2] }.file_name("a")
  expect sample().file_name("a") == Document { extension: "html" }.file_name("a")
  expect sample().file_name("a") != sample().file_name("b")
  expect is_file_name(picture.file_name("a")) and not is_file_name("my-holiday-notes.html")
}

test "a document that's moved to another home is as if it had been written there" (
  references: List<(Role, Bool, Text, Text)>,
) {
  homes: List<Text> = [home, "http://[::1]:8000", "https://third.example"]
  var pages = List.filled(homes.size, Document { extension: "html", title: "Title" })
  for at, edit page in pages {
    for (role, is_at_home, path, fragment) in references {
      address = "{homes[if is_at_home { 0 } else { 1 }]}/{path}"
      page.add_reference(role, Target { address, fragment }, homes[at])
      page.add(" ")
    }
  }

  for page in pages {
    for at, new_home in homes { expect page.rehomed(new_home) == pages[at] }
  }
}
