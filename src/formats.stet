// A browser that reads from a folder goes by a file's extension, so each has to get the right one.

// For a file of any other format. It's kept only if it's pinned, or a page needs it.
pub const unknown = "bin"
pub const not_shown = "isn't something that a browser shows"

table Format | media_type: Str {
  html       | "text/html"
  css        | "text/css"
  svg        | "image/svg+xml"
  txt        | "text/plain"
  pdf        | "application/pdf"
  png        | "image/png"
  jpg        | "image/jpeg"
  gif        | "image/gif"
  webp       | "image/webp"
  avif       | "image/avif"
  woff       | "font/woff"
  woff2      | "font/woff2"
  mp4        | "video/mp4"
  webm       | "video/webm"
}

fn media_type(content_type: Str) -> Text { content_type.cut(';').0.trim().lower_ascii() }

pub fn is_xhtml(content_type: Str) -> Bool { media_type(content_type) == "application/xhtml+xml" }

// Goes by the content type, or by the address if that type isn't one that it knows.
pub fn extension(content_type: Str, address: Str) -> Text {
  if is_xhtml(content_type) { return "html" }
  stated = media_type(content_type)
  if Format.all.first_where(format => format.media_type == stated) is some(known) {
    return known.name
  }

  ending = (address.cut('?').0.cut_last('.').1 else "").lower_ascii()
  if Format.from_name(ending) is none { unknown } else { ending }
}

expect extension("Text/HTML; charset=utf-8", "http://a/b.css") == "html"
expect extension("application/octet-stream", "http://a/b.WOFF2?v=1.2") == "woff2"
expect extension("application/zip", "http://a/b.zip") == unknown
