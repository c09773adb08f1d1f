// The folder's own two pages: its table of contents, and the one that stands in for absent pages.
import html
import markup
import ./document { Document }
import ./manuals { Wish }
import ./rewrite

pub const file_name = "index.html"

const style: Html = embed "style.html"
const absent_body: Html = embed "absent.html"
const max_places_per_name = 3

const opening: Text = "<!doctype html>{rewrite.page_head}{style.text()}"
  + "<title>Manuals for the Tunnel</title><h1>Manuals for the Tunnel</h1>\n"

const pages_heading = "<h2>Packed pages</h2>\n"

// The size of a `top` that lists no names.
pub const bare_top_size = opening.size + pages_heading.size

pub fn absent_page(home: Str) -> Html {
  origin = markup.attribute_text(home)
  "<!doctype html><title>Absent</title>{style}<body data-home=\"{origin}\">{absent_body}</body>"
}

// Returns the `home` that an absent page was written for.
pub fn home_of(absent_page: [u8]) -> Text? {
  rest = try absent_page.cut_bytes("data-home=\"").1
  html.unescape_attribute(try rest.cut('"').0.utf8())
}

// The contents page is this, followed by a `row` for each page that's kept. It lists as many of the
// project's names as fit in `room_for_names` bytes.
pub fn top(wishes: [Wish], room_for_names: Int, home: Str) -> Document {
  claim result.body.size <= bare_top_size + max(room_for_names, 0)

  var page = Document { extension: "html" }
  page.add(opening)

  end = page.body.size + room_for_names
  for wish in wishes {
    if wish.targets.is_empty() { continue }
    (size, slots) = (page.body.size, page.slots.size)
    if slots == 0 { page.add("<h2>Your names</h2>\n") }
    add_wish(edit page, wish, home)
    if page.body.size > end {
      page.body.truncate(size)
      page.slots.truncate(slots)
      break
    }
  }

  page.add(pages_heading)
  page
}

fn add_wish(edit page: Document, wish: Wish, home: Str) {
  page.add("<div>")
  for at, target in wish.targets.first_items(max_places_per_name) {
    label: Html = if at == 0 { "{wish.name}" } else { "({at + 1})" }
    page.add("<a href=\"")
    page.add_reference(:link, target, home)
    page.add("\">{label.text()}</a> ")
  }

  page.add("</div>\n")
}

pub fn heading(index_address: Str) -> Html { "<h3>{index_address}</h3>\n" }

pub fn row(file: Str, title: Str, is_pinned: Bool) -> Html {
  mark = if is_pinned { " (pinned)" } else { "" }
  "<div><a href=\"{file}\">{title}</a>{mark}</div>\n"
}
