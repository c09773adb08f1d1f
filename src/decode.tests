import ./samples { answer_to }

with Http = web.FakeHttp {}

test "an XHTML page's empty title doesn't hide the rest of it" {
  source = `<html><head><title/></head><body><img src="b.png"/></body></html>`
  :file(version) = answer_to(web.reply(200, source, [("content-type", "application/xhtml+xml")]))
    else panic("expected a file")
  expect version.document.needs() == ["https://docs.example/b.png"]
}

fn style_sheet_of(body: [u8], content_type: Str) -> Document {
  :response(empty) =
    web.reply(200, "", [("content-type", content_type)]) else panic("it's a response")
  :file(version) =
    answer_to(:response(web.Response { ..empty, body })) else panic("expected a file")
  version.document
}

test "a style sheet in Latin-1 needs the picture that it names" {
  source = concat(["a\{b:url(", [u8(0xe9)], ".png)}"])
  expect style_sheet_of(source, "text/css; charset=iso-8859-1").needs()
    == ["https://docs.example/%C3%A9.png"]
}

test "a style sheet is stored the same, and as UTF-8, however its encoding is given" {
  source = `@charset "latin1";a{content:"é";b:url(é.png)}`
  latin = source.char_list().map(letter => u8(Int(letter)))
  wide = concat([[u8(0xff), 0xfe], latin.flat_map(byte => [byte, u8(0)])])
  for (body, content_type) in [
    (copy latin, "text/css"),
    (copy latin, "text/css; charset=iso-8859-1"),
    (wide, "text/css"),
    (copy source.bytes, "text/css; charset=utf-8"),
    (concat(["\u{feff}", source]), "text/css; charset=iso-8859-1"),
  ] {
    // A browser lets a byte order mark overrule the @charset.
    expect style_sheet_of(body, content_type).body.utf8()
      == "\u{feff}" + source.replace("é.png", "not-in-this-pack.html?/%25C3%25A9.png")
  }
}

test "a body that's still compressed isn't taken for the file" {
  headers: [(Str, Str)] = [("content-encoding", each("br", "zstd", "deflate", "gzip, br"))]
  expect answer_to(web.reply(200, "noise", headers)) is :doubtful(_)
  expect answer_to(web.reply(200, "plain", [("content-encoding", "Identity")])) is :file(_)
}
