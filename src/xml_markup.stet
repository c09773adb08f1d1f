// Reads XML, such as a drawing or an XHTML page. Its tags look like HTML's, but any of them may
// close itself, and no element's contents are raw text.
import html
import html/editing { Span }

// Splits XML into HTML's kinds of token. A declaration or an instruction counts as a comment.
pub fn spans(source: Str) -> List<Span> {
  var all = List<Span>(), at = 0
  while at < source.size {
    (size, token) = first_token(source[at..])
    all.push(Span { lo: at, hi: at + size, token })
    at += size
  }

  all
}

fn first_token(source: Str) -> (Size, html.Token) {
  if not source.starts_with("<") {
    size = source.find_or_end('<')
    return (size, :text(html.unescape(source[..size])))
  }

  if source.strip_prefix("<![CDATA[") is some(inside) {
    return (size_through(source, "]]>"), :text(inside.cut_text("]]>").0))
  }

  if source.starts_with("<?") { return (size_through(source, "?>"), :comment("")) }
  if source.starts_with("<!--") { return (size_through(source, "-->"), :comment("")) }
  if source.starts_with("<!") { return (declaration_size(source), :comment("")) }

  // A new tokenizer has no memory of the elements that HTML treats specially.
  var tokens = html.tokenizer(source)
  token = tokens.next() else return (source.size, :comment(""))
  (tokens.position, token)
}

fn size_through(source: Str, end: Str) -> Size {
  if source.find_bytes(end) is some(at) { at + end.size } else { source.size }
}

// A doctype ends early at a bracket, since that holds more declarations.
fn declaration_size(source: Str) -> Size {
  var quote: u8? = none
  for at, byte in source.bytes {
    if quote is some(opening) {
      if byte == opening { quote = none }
    } else if byte is '"' | '\'' {
      quote = byte
    } else if byte is '>' | '[' {
      return at + 1
    }
  }

  source.size
}

// Returns HTML that means what an XHTML page does with scripts turned off.
pub fn to_html(source: Str) -> Text {
  var page = "", parent = ""
  for span in spans(source) {
    written = source[span.lo..span.hi]
    match span.token {
      :start(tag) => {
        parent = if tag.is_self_closing { "" } else { copy tag.name }
        is_left_open = tag.is_self_closing and not html.is_void(tag.name)
        page.add(if is_left_open { "{written.trim_suffix("/>")}></{tag.name}>" } else { written })
      }
      :end(name) => {
        parent = ""
        if not html.is_void(name) { page.add(written) }
      }
      :text(_) if parent == "script" => {}
      :text(text) => if parent == "style" {
        page.add(text)
      } else if is_cdata(written) {
        page.add_html_escaped(text)
      } else {
        page.add(written)
      }
      :comment(_) => page.add(written)
    }
  }

  page
}

pub fn is_cdata(written: Str) -> Bool { written.starts_with("<![CDATA[") }
