// All calls to other servers.
import web
import extra/mime
import ./addresses
import ./answers { Answer, Outcome, Unreachable, Validators, Version }
import ./cuts
import ./document { Document }
import ./formats
import ./index { Index }
import ./rewrite
import ./skips { Skips }
import ./transfer { Reply, Transfer, Types }
import ./xml_markup

// `allowed` has the origins that may be called, among them `home`, the first manual's. Only an
// index is read in spite of `skips`.
pub data Remote { allowed: List<Url>, home: Text, max_download: Int, skips: Skips = Skips {} }

pub const max_redirects = 20  // as in browsers
pub const parallel_requests = 6
const max_index_size = 256 << 20  // only so that an endless answer can't fill the memory

// Fetches one file. Returns none if it's still the version that `known` describes.
pub fn Remote.fetch(self, address: Str, known: Validators, types: Types = :any_type) -> Answer? {
  claim before web.full_url(asked) { asked == address and not @skips.covers(asked) }
  claim if @skips.covers(address) {
    succeeds and result is some(answer) and answer.outcome is :absent(_)
  }

  if @skips.covers(address) { return Answer { outcome: :absent("is skipped") } }
  @request(address, known, types)
}

pub fn Remote.fetch_afresh(self, address: Str) -> Answer {
  @fetch(address, Validators {}) else panic("only a conditional request finds a file unchanged")
}

// Asks a second time. Returns none if the server says that it's still `first`.
pub fn Remote.fetch_again(self, address: Str, first: Outcome) -> Answer? {
  types: Types = if first is :unwanted(_) { :shown } else { :any_type }

  // No date is sent, since the real page may well be "not modified since" a sign-in page's.
  @fetch(address, Validators { etag: first.validators().etag }, types)
}

// Returns what's at the end of an address's redirects now, or the redirect to a skipped address.
pub fn Remote.follow(self, address: Str) -> Answer {
  var answer = Answer { outcome: :moved(address) }
  for _ in 0..=max_redirects {
    :moved(next) = answer.outcome else break
    if @skips.covers(next) { break }
    answer = @fetch_afresh(next)
  }

  answer
}

// Fetches an index as if it were a page, even if it's skipped.
pub fn Remote.fetch_index_page(self, address: Str) -> Answer {
  @request(address, Validators {}, :any_type)
    else panic("only a conditional request finds a file unchanged")
}

fn Remote.request(self, address: Str, known: Validators, types: Types) -> Answer? {
  if not @allows(address) {
    return Answer { outcome: :absent("isn't on a server that's allowed (see --allow)") }
  }

  Reply { sent, is_failing, may_be_cut } =
    cuts.download_uncut(Transfer(@allowed, address, known, @max_download), types)
  if sent is :response(web.Response { status: 304, .. }) and known != Validators {} { return none }

  sent_size = if sent is :response(response) { response.body.size } else { 0 }
  outcome: Outcome = match take sent {
    :response(response) if is_failing => :failing("was answered with status {response.status}")
    :response(response) => @interpret(address, response)
    :too_large(_, :body | :decompressed) => :absent("is larger than the allowance")
    :too_large(_, :unwanted) => :unwanted(formats.not_shown)
    :invalid(why) => :absent("can't be requested: {why}")
    other => fail Unreachable { address, reason: other.describe() }
  }

  Answer { outcome, sent_size, may_be_cut }
}

fn Remote.interpret(self, address: Str, take response: web.Response) -> Outcome {
  if redirect_target(address, response) is some(target) { return @redirect_to(target) }

  reason = "was answered with status {response.status}"
  match response.status {
    200 | 203 => @convert(address, response)
    404 | 410 => :gone(reason)
    408 | 429 | 502..=504 | 511 => fail Unreachable { address, reason: "it {reason}" }
    else => :doubtful(reason)
  }
}

// A train's own network may send every request to its sign-in page. A skipped target is final,
// whichever server it's on.
fn Remote.redirect_to(self, target: Str) -> Outcome {
  if @allows(target) or @skips.covers(target) {
    :moved(target)
  } else {
    :doubtful("redirects to {target}")
  }
}

fn redirect_target(address: Str, response: web.Response) -> Text? {
  if response.status is not 301..=303 | 307 | 308 { return none }
  addresses.resolve(address, try response.header("location"))?.address
}

pub fn Remote.allows(self, address: Str) -> Bool {
  @allowed.any(
    origin => addresses.resolve(origin, "/") is some(top) and address.starts_with(top.address)
  )
}

fn Remote.convert(self, address: Str, take response: web.Response) -> Outcome {
  // Of the codings that a browser knows, the client undoes only gzip.
  coding = (response.header("content-encoding") else "").lower_ascii()
  if coding.split(',').any(name => name.trim() is "br" | "zstd" | "deflate") {
    return :doubtful("is compressed with {coding}, which wasn't asked for")
  }

  validators = Validators {
    etag: echoable(response.header("etag")),
    last_modified: echoable(response.header("last-modified")),
  }

  content_type = response.header("content-type") else ""
  extension = formats.extension(content_type, address)
  stored = match extension {
    "html" => {
      var source = text_of(response)
      if formats.is_xhtml(content_type) { source = xml_markup.to_html(source) }
      page = rewrite.page(source, address, @home)
      if page.moved_to is some(target) { return @redirect_to(target) }
      take page.document
    }
    "svg" => rewrite.drawing(text_of(response), address, @home)
    "css" => rewrite.style_sheet(css_of(response), address, @home)
    else => Document { extension, body: take response.body }
  }

  :file(Version { document: stored, validators })
}

// A value that couldn't be sent back would make tomorrow's request invalid.
fn echoable(value: Str?) -> Text? {
  if value is some(text) and web.is_valid_header_value(text) { text } else { none }
}

fn text_of(response: web.Response) -> Text {
  mime.decode_web_page_lossy(response.body, response.header("content-type") else "")
}

// A style sheet may name its own encoding, though the server's word comes first.
fn css_of(response: web.Response) -> Text {
  own = response.body.strip_prefix("@charset \"")?.cut('"').0.utf8() else "utf-8"
  fallback = if own.lower_ascii().starts_with("utf") { "utf-8" } else { own }
  stated = (response.header("content-type") else "").cut(';').1 else ""
  mime.decode_web_page_lossy(response.body, "text/css;{stated};charset={fallback}")
}

pub fn Remote.read_index(self, first_address: Str) -> Index {
  var address: Text = first_address
  for _ in 0..=max_redirects {
    if not @allows(address) {
      fail Unreachable { address: first_address, reason: "it redirects to {address}" }
    }

    sent = cuts.download_uncut(Transfer(@allowed, address, Validators {}, max_index_size)).sent
    :response(response) = sent else fail Unreachable { address, reason: sent.describe() }
    if response.ok() {
      return index.parse(text_of(response), address)
        else fail Unreachable { address, reason: "it isn't an index of names" }
    }

    address = redirect_target(address, response)
      else fail Unreachable { address, reason: "it was answered with status {response.status}" }
  }

  fail Unreachable { address: first_address, reason: "it redirects in a loop" }
}
