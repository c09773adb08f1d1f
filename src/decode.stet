// Turns the body of a good response into the file that the folder stores.
import web
import extra/mime
import ./answers { Outcome, Validators, Version }
import ./document { Document }
import ./formats
import ./rewrite
import ./xml_markup

// It's no file after all if it's still compressed, or is a page that only sends the browser on.
pub fn file(take response: web.Response, address: Str, home: Str) -> Outcome {
  // Of the codings that a browser knows, the client undoes only gzip.
  coding = (response.header("content-encoding") else "").lower_ascii()
  if coding.split(',').any(name => name.trim() is "br" | "zstd" | "deflate") {
    return :doubtful("is compressed with {coding}, which wasn't asked for")
  }

  validators = Validators {
    etag: echoable(response.header("etag")),
    last_modified: echoable(response.header("last-modified")),
  }

  content_type = response.header("content-type") else ""
  extension = formats.extension(content_type, address)
  stored = match extension {
    "html" => {
      var source = text_of(response)
      if formats.is_xhtml(content_type) { source = xml_markup.to_html(source) }
      page = rewrite.page(source, address, home)
      if page.moved_to is some(target) { return :moved(target) }
      take page.document
    }
    "svg" => rewrite.drawing(text_of(response), address, home)
    "css" => rewrite.style_sheet(css_of(response), address, home)
    else => Document { extension, body: take response.body }
  }

  :file(Version { document: stored, validators })
}

// A value that couldn't be sent back would make tomorrow's request invalid.
fn echoable(value: Str?) -> Text? {
  if value is some(text) and web.is_valid_header_value(text) { text } else { none }
}

pub fn text_of(response: web.Response) -> Text {
  mime.decode_web_page_lossy(response.body, response.header("content-type") else "")
}

// A style sheet may name its own encoding, though the server's word comes first.
fn css_of(response: web.Response) -> Text {
  own = response.body.strip_prefix("@charset \"")?.cut('"').0.utf8() else "utf-8"
  fallback = if own.lower_ascii().starts_with("utf") { "utf-8" } else { own }
  stated = (response.header("content-type") else "").cut(';').1 else ""
  mime.decode_web_page_lossy(response.body, "text/css;{stated};charset={fallback}")
}
