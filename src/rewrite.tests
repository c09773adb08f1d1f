const home = "https://docs.example"

fn read(source: Str) -> Page { page(source, "{home}/lib/a.html", home) }

// Shows a body without what every page gets, and with @ for each slot.
fn shown(stored: Document) -> Text {
  stored.body.utf8_lossy()
    .replace(page_head, "")
    .replace("\u{feff}", "")
    .replace(document.absent_name, "@")
}

fn rewritten(source: Str) -> Text { shown(read(source).document) }

fn needs(source: Str) -> Text {
  read(source).document.needs().join(" ").replace("{home}/lib/", "")
}

test "links get slots, and the rest stays as it's written" {
  expect rewritten(`<P id=x>a &amp; <A title='"&lt;' HREF=b.html#top>b</A><!-- <a href=c> -->`)
    == `<P id=x>a &amp; <A title="&quot;&lt;" HREF="@?/lib/b.html#top">b</A><!-- <a href=c> -->`
  same = each(`<a href="#top">`, `<a href="mailto:a@b.example">`, `<img src="data:image/png,x">`)
  expect rewritten(same) == same
}

test "everything that a browser would load is a need" {
  expect needs(`<link rel="Alternate StyleSheet" href=a><img src=b srcset="c, d,e 2x,f 3x">`)
    == "a b c d,e f"
  expect needs(`<style>@import "a"; p{b:url(b)}</style><p style="b:url(&quot;c&quot;)">`) == "a b c"
  expect needs(`<video poster=a><source src=b></video><object data=c></object><iframe src=d>`)
    == "a b c d"
  expect needs(`<body background=a><svg><image href=b /><use xlink:href="c#icon"/></svg>`)
    == "a b c"
  expect needs(`<img src="file:///a.png">`) == "invalid:file:///a.png"
  expect needs("<img src=/\u{0}>") == "invalid:/\u{0}"
}

test "values are escaped again around their slots" {
  expect rewritten(`<iframe srcdoc="<img src=a>">`)
    == `<iframe srcdoc="&lt;img src=&quot;@?/lib/a&quot;>">`
  expect rewritten(`<p style='b:url("c")'>`) == `<p style="b:url(&quot;@?/lib/c&quot;)">`
  expect rewritten(`<img srcset="a, b 2x,">`) == `<img srcset="@?/lib/a, @?/lib/b 2x">`
}

test "what can't work without a network is dropped" {
  expect rewritten(`<script src=a></script><script>"<img src=b>"</script><noscript>c</noscript>`)
    == "c"
  expect rewritten(`<script src="a"/><p>b`) == "<p>b"
  expect rewritten(
    `<meta charset=latin1><link rel=icon href=a><link rel=stylesheet href=b integrity=c>`
  ) == `<link rel="stylesheet" href="@?/lib/b">`
  expect rewritten(`<template><p>a</template>b`) == "b"
  expect rewritten(`<form action=search.html>`) == `<form action="@">`
}

test "the title, the base and an immediate refresh are read" {
  expect read("<title>A &amp;\n B</title><svg><title>C</title></svg>").document.title == "A & B"
  expect rewritten(`<base href=/v2/><base href=/v3/><img src=a>`) == `<img src="@?/v2/a">`
  expect read(`<meta http-equiv=Refresh content="0; URL='b?c=d'">`).moved_to == "{home}/lib/b?c=d"
  expect read(`<meta http-equiv=refresh content="600; url=b">`).moved_to is none
}

test "a drawing's references are found in XML's other spellings" {
  stored = drawing(
    `<?xml version="1.0"?><?xml-stylesheet href='a' type="text/css"?>`
      + `<n:svg><n:style>@import "b";</n:style><n:image l:href="c"/><n:a l:href="d"/></n:svg>`,
    "{home}/drawing",
    home,
  )
  expect stored.needs() == ["{home}/a", "{home}/b", "{home}/c"]
  expect stored.references(:link) == ["{home}/d"] and stored.body.contains(marks.for_drawing)
  expect shown(stored).starts_with(`<?xml-stylesheet href="@?/a" type="text/css"?><n:svg>`)
}

test "a link to a file that could never be packed leads to the absent page" {
  reference = each("ftp://a.example/b", "FILE:///b.html", "http://[b", "//[b:c")
  expect rewritten("<a href={reference}>").starts_with(`<a href="@?invalid:`)
}

test "a drawing pays for its marks once, and only if it has a link" {
  links = each(0, 1, 2)
  stored = drawing("<svg>{`<a href="b"/>`.repeat(links)}</svg>", "{home}/d", home)
  expect stored.body.utf8_lossy().count("<style") == min(links, 1)
}

test "an area's label is escaped" {
  expect rewritten(`<area alt="Vec<T>" href=b>`).contains(">Vec&lt;T> [absent]")
}

test "the doctype stays first" {
  expect read("<!doctype html><p>").document.body.starts_with("\u{feff}<!doctype html><meta")
}

test "drawings and style sheets have needs too" {
  expect shown(
    drawing(`<svg viewBox="0" style="a:b"><feImage href="a.png"/></svg>`, "{home}/d", home)
  ) == `<svg viewBox="0" style="a:b"><feImage href="@?/a.png"/></svg>`
  expect shown(style_sheet(`a{b:url(../f.woff2) url(#c)}`, "{home}/css/a", home))
    == `a{b:url(@?/f.woff2) url(#c)}`
}

const pieces: List<Text> = [
  "<a href=",
  "<img src=",
  " srcset=",
  "<iframe srcdoc='<a href=b><img src=c>'>",
  " style=",
  "<style>",
  "</style>",
  "<script",
  "<svg>",
  "<meta ",
  "url(",
  ")",
  "<",
  ">",
  "/",
  "</>",
  "\"",
  "'",
  " ",
  ",",
  "é",
  "x",
  "#",
  "&",
  "\u{feff}",
  "\r",
  "\u{0}",
  "<!--",
  "<a href=b>",
  "<area href=b>",
  "<?xml-stylesheet href=",
  "?>",
  "<![CDATA[",
  "]]>",
  "<!",
  "<template>",
  " fill=",
]

test "any jumble of markup is stored in a form that can be read back" (choices: List<u8>) {
  source = choices.map(choice => copy pieces[Int(choice) % pieces.size]).join("")
  from_xhtml = read(xml_markup.to_html(source)).document
  for stored in [read(source).document, from_xhtml, drawing(source, "{home}/d", home)] {
    expect document.restore(stored.outline(), stored.body, home) == stored
  }
}

fn drawn(source: Str) -> Text { shown(drawing(source, "{home}/d", home)) }

test "a drawing's own entities are left as they are" {
  source = `<!DOCTYPE svg [<!ENTITY ns "http://www.w3.org/2000/svg"><!ENTITY st0 "fill:red">]>`
    + `<svg xmlns="&ns;" style="a:b"><rect style="&st0;"/></svg>`
  expect drawn(source) == source
}

test "a drawing's tags stay in pairs" {
  expect drawn(`<svg><link rel="stylesheet" href="a"></link><meta charset="x"></meta></svg>`)
    == `<svg><link rel="stylesheet" href="@?/a"></link></svg>`
}

test "an empty element doesn't hide the rest of a drawing" {
  expect drawn(`<svg><desc><style/></desc><image href="a"/></svg>`).contains(`href="@?/a"`)
}

test "a drawing's style sheet has character references, as a page's hasn't" {
  source = `<svg><style>a{b:url(&quot;#c&quot;) url(d?e&amp;f)}</style></svg>`
  expect needs(source) == "d?e&f" and needs(`<style>a{b:url(d?e&amp;f)}`) == "d?e&amp;f"
  expect drawing(source, "{home}/d", home).needs() == ["{home}/d?e&f"]
}

test "a page of many empty scripts is read in one pass" {
  expect rewritten("<script/></script>a".repeat(50_000)) == "a".repeat(50_000)
}

test "a link still leads to its place in the page" {
  fragment = each("impl-Iterator-for-%26mut+I", "page=3")
  expect rewritten("<a href='b#{fragment}'>") == "<a href=\"@?/lib/b#{fragment}\">"
}

test "a browser reads the same fragment as before, whatever is in it" (choices: List<u8>) {
  characters = `a%2F+=,;&#()[]<>"'\|^é `.char_list()
  fragment = choices.map(choice => "{characters[Int(choice) % characters.size]}").join("") + "z"
  var source = "<a href='b#"
  source.add_html_escaped(fragment)
  [:start(tag)] = html.tokens(rewritten("{source}'>")) else panic("it's still one tag")
  expect tag.get("href") == "@?/lib/b#{fragment}"
}

test "a template's picture isn't a need, since only a script could show it" {
  expect needs(`<template><img src="{{url}}"></template>`) == ""
}

test "a page that names itself for an icon gets it from its own copy" {
  expect rewritten(`<svg><use href="a.html#icon"/></svg>`) == `<svg><use href="#icon"/></svg>`
}

test "a gradient from another file is a need" {
  expect needs(`<svg><rect fill="url(paints.svg#sky)"/></svg>`) == "paints.svg"
}

// With scripts turned off, a browser loads x for each of these.
const loading: List<Text> = [
  `<img src=x>`,
  `<image src=x>`,
  `<input type=image src=x>`,
  `<audio src=x></audio>`,
  `<video src=x></video>`,
  `<video><track src=x></video>`,
  `<picture><source srcset=x></picture>`,
  `<table><tr><td background=x></table>`,
  `<svg><rect fill="url(x#a)"/></svg>`,
  `<svg><rect stroke="url(x#a) red"/></svg>`,
  `<svg><g filter="url(x#a)"/></svg>`,
  `<svg><g mask="url(x#a)"/></svg>`,
  `<svg><g clip-path="url(x#a)"/></svg>`,
  `<svg><path marker-end="url(x#a)"/></svg>`,
  `<svg><linearGradient href="x#a"/></svg>`,
  `<svg><pattern xlink:href="x#a"/></svg>`,
  `<svg><text><textPath href="x#a"/></text></svg>`,
]

// And nothing for any of these.
const not_loading: List<Text> = [
  `<include-fragment src=x></include-fragment>`,
  `<lite-video poster=x srcset=x background=x></lite-video>`,
  `<iframe src="javascript:''"></iframe>`,
  `<iframe src=x srcdoc=text></iframe>`,
  `<svg><use href="a.html#icon"/><rect style="fill:url(/lib/a.html#sky)"/></svg>`,
  `<svg><rect fill="url(#sky)" stroke="red"/></svg>`,
]

table Surroundings | markup: Str              | is_shown: Bool {
  plain            | `@`                      | true
  noscript         | `<noscript>@</noscript>` | true
  shadow_tree      | `<p><template shadowrootmode=open>@</template>` | true
  after            | `<template><template></template></template>@` | true
  template         | `<template>@</template>` | false
  nested           | `<template><template shadowrootmode=open></template>@</template>` | false
  comment          | `<!-- @ -->`             | false
  textarea         | `<textarea>@</textarea>` | false
}

test "a page needs just what a browser would load" {
  for around in Surroundings.all {
    for markup in loading + not_loading {
      is_loaded = around.is_shown and loading.has(markup)
      source = around.markup.replace("@", markup)
      expect (source, needs(source)) == (source, if is_loaded { "x" } else { "" })
    }
  }
}

test "a shadow tree has its own marks, which the page's don't reach" {
  expect rewritten(`<template shadowrootmode=open><a href=b>`).contains(marks.for_text)
}

test "a form's button leads to the absent page, as its form does" {
  expect rewritten(`<button formaction=b>`) == `<button formaction="@">`
}

test "a refresh may leave out url=" {
  expect read(`<meta http-equiv=refresh content="0; b?c=d">`).moved_to == "{home}/lib/b?c=d"
}

test "an immediate refresh is followed in each spelling that a browser takes" {
  delay = each("0", " 00", "0.0", ".5")
  separator = each(";", " ; ", ",", " ")
  target = each("", "url=", "URL = ") + each("url?c=d", "'url?c=d'")
  expect read("<meta http-equiv=refresh content=\"{delay}{separator}{target}\">").moved_to
    == "{home}/lib/url?c=d"
}

test "a refresh that waits, or has nowhere to go, isn't a redirect" {
  content = each("1;url=b", "01.0;b", "0", "0;", "0;url=", "b", "0b", "")
  expect read("<base href=/><meta http-equiv=refresh content=\"{content}\">").moved_to is none
}

test "a url( that's never closed doesn't run on into the markup after it" {
  stored = drawing(each("<style><![CDATA[url(a]]>b", "<style>url(a<script/>b"), "{home}/d", home)
  expect stored.needs() == ["{home}/a"]
  expect document.restore(stored.outline(), stored.body, home) == stored
}
