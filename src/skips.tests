const indexes: List<Text> = ["https://x.example/x/index.json", "https://y.example/y/"]

test "a path is relative to every index, and a whole address is itself" {
  expect resolve(["old/", "HTTPS://z.example:443"], indexes)?.starts
      .map(start => copy start.written)
    == [
      "https://x.example/x/old/", "https://y.example/y/old/", "https://z.example/",
      "https://z.example/",
    ]
}

test "a path that's blank or isn't on the web is refused" {
  wrong = each("", " ", "ftp://x.example/src/", "file:///src/", "mailto:me", "http://")
  expect resolve(["/src/", wrong], indexes) is none
}

test "an address is skipped if it starts with any of the paths" {
  skipped = resolve(["/src/", "op"], indexes) else panic("they're paths")
  expect skipped.covers(each("https://y.example/src/", "https://x.example/x/option.html"))
  expect not skipped.covers(
    each("https://x.example/src", "https://x.example/x/src/a", "https://z.example/src/a")
  )
}

// None of these starts with another, and `plain` escapes only what it has to.
table Word      | meaning: Str | plain: Str {
  small         | "a"          | "a"
  capital       | "A"          | "A"
  tilde         | "~"          | "~"
  plus          | "+"          | "+"
  space         | " "          | "%20"
  accented      | "é"          | "é"
  slash         | "/"          | "/"
  question_mark | "?"          | "?"
  like_a_tilde  | "%7E"        | "%257E"
  like_a_slash  | "%2F"        | "%252F"
}

type Style = plain | capital_digits | small_digits

type Written { word: Word, style: Style }

fn Written.text(self) -> Text {
  escaped = @word.meaning.bytes.map(byte => "%{Int(byte).hex(2)}").join("")
  match @style {
    :plain => @word.plain
    :capital_digits => escaped.upper_ascii()
    :small_digits => escaped.lower_ascii()
  }
}

fn Written.is_same_as(self, other: Written) -> Bool {
  @word == other.word
    and (@word is not :slash | :question_mark or (@style is :plain) == (other.style is :plain))
}

fn path_of(words: [Written]) -> Text { "/x" + words.map(word => word.text()).join("") }

fn is_skipped(link: Str, skip: Str) -> Bool {
  skipped = resolve([skip], indexes) else panic("it's a path")
  skipped.covers(addresses.resolve(indexes[0], link)?.address else panic("it's a path"))
}

// The link has the skip's words in styles of its own, unless it has another word there.
test "an address is skipped just if it starts with the same bytes, however either is escaped" (
  places: [(Written, Style, Word?); 3],
  rest: List<Written>,
) {
  for size in 1..=places.size {
    skip = places[..size].map(place => place.0)
    link = places[..size].map(((own, style, other)) => Written { word: other else own.word, style })
    is_same = every at in 0..size { skip[at].is_same_as(link[at]) }
    expect is_skipped(path_of(link + rest), path_of(skip)) == is_same
  }
}

test "a word matches itself in any style, and no other word" {
  skip = Written { word: each(Word.all), style: each(Style.all) }
  link = Written { word: each(Word.all), style: each(Style.all) }
  expect is_skipped(path_of([link]), path_of([skip])) == skip.is_same_as(link)
}

test "a skip may end anywhere, even within a letter or an escape" {
  expect is_skipped("/café/", "/caf%c3") and not is_skipped("/cafe/", "/caf%c3")
  expect is_skipped("/%FF%00/a", "/%ff%00/")
  expect is_skipped("/a?b=%41", each("/a?b=%", "/a?b=%4"))
  expect is_skipped(each("/a?b=5%", "/a?b=5%25"), each("/a?b=5%", "/a?b=5%25"))
}
