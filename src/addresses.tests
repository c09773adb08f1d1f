const base = "https://docs.example/lib/json.html"

test "the spellings of one address resolve alike" {
  reference =
    each("os.html", " ./o\ns.html ", `..\lib\os.html`, "HTTPS://DOCS.example:443/lib/os.html")
  expect resolve(base, reference) == Target { address: "https://docs.example/lib/os.html" }
}

test "a query is part of the address, and a fragment isn't" {
  expect resolve(base, "?v=1#loads") == Target { address: "{base}?v=1", fragment: "loads" }
  expect resolve(base, "//cdn.example:8443")?.address == "https://cdn.example:8443/"
  expect resolve(base, "a b.png")?.address == "https://docs.example/lib/a%20b.png"
}

test "only web addresses resolve" {
  expect resolve(
    base,
    each("mailto:a@b.example", "javascript:go()", "file:///etc/passwd", "http://"),
  ) is none
}

test "only an address at home is shortened" {
  home = origin(base)
  expect home == "https://docs.example" and shorten(base, home) == "/lib/json.html"
  address =
    each(base, "https://docs.example.org/a", "https://docs.example:8/", "https://docs.example//a")
  expect lengthen(shorten(address, home), home) == address
}
