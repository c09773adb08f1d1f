const indexes: List<Text> = ["https://x.example/x/index.json", "https://y.example/y/"]

test "a path is relative to every index, and a whole address is itself" {
  expect resolve(["old/", "HTTPS://z.example:443"], indexes)?.starts == [
    "https://x.example/x/old/", "https://y.example/y/old/", "https://z.example/",
    "https://z.example/",
  ]
}

test "a path that's blank or isn't on the web is refused" {
  wrong = each("", " ", "ftp://x.example/src/", "file:///src/", "mailto:me", "http://")
  expect resolve(["/src/", wrong], indexes) is none
}

test "an address is skipped if it starts with any of the paths" {
  skipped = resolve(["/src/", "op"], indexes) else panic("they're paths")
  expect skipped.covers(each("https://y.example/src/", "https://x.example/x/option.html"))
  expect not skipped.covers(
    each("https://x.example/src", "https://x.example/x/src/a", "https://z.example/src/a")
  )
}
