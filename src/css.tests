fn found(css: Str) -> List<Text> { references(css).map(each => each.text) }

test "each way of naming a file is found" {
  expect found(`a{background:URL( a.png ),url("b c.png"), url( 'c).png' )}`)
    == ["a.png", "b c.png", "c).png"]
  expect found(`@import /* x */ "a.css" print; @IMPORT url(b.css);@import'c.css';`)
    == ["a.css", "b.css", "c.css"]
  expect found(`a{b:image-set("a.png" type("image/png") 1x, url(b.png) 2x, "c.png" 3x)}`)
    == ["a.png", "b.png", "c.png"]
  expect found(`a{b:url(a\).png) url("\61 \e9.png")}`) == ["a).png", "aé.png"]
}

test "comments, strings and namespaces need no files" {
  expect found(`/* url(a.png) */ a:after{content:"url(b.png)"; b:my-url(c.png) url()}`).is_empty()
  expect found(`@namespace svg url(http://www.w3.org/2000/svg); a{b:url(a.png)}`) == ["a.png"]
}

const pieces: List<Text> = [
  "url(", ")", "'", "\"", "\\", "/*", "*/", " ", "é", "@import", "@namespace", ";",
]

test "references in broken CSS are in order, and don't overlap" (choices: List<u8>) {
  css = choices.map(choice => copy pieces[Int(choice) % pieces.size]).join("")
  var done = 0
  for one in references(css) {
    expect done <= one.start <= one.end <= css.size
    done = one.end
  }
}
