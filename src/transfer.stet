// Sends one request and reads its response, trying again if that fails. It judges neither.
import net
import web
import ./answers { Validators }
import ./formats

// Which types of file to download. A linked file is of no use unless a browser shows it.
pub type Types = any_type | shown

// A request for `address`, which has to be on one of the `allowed` origins.
pub type Transfer {
  allowed: [Url],
  pub readonly address: Str,
  headers: List<(Str, Str)>,
  max_body: Int,
  decompress: Bool = true,
}

// The request is conditional on whatever is `known`.
pub fn Transfer.new(allowed: [Url], address: Str, known: Validators, max_body: Int) -> Transfer {
  var headers: List<(Str, Str)> = [("user-agent", "tunnel")]
  if known.etag is some(etag) { headers.push(("if-none-match", etag)) }
  if known.last_modified is some(date) { headers.push(("if-modified-since", date)) }
  Transfer { allowed, address, headers, max_body }
}

// Returns the same request, but for the body as it's sent, with any gzip left on.
pub fn Transfer.without_decompression(self) -> Transfer {
  Transfer { ..self, headers: @headers + [("accept-encoding", "gzip")], decompress: false }
}

fn Transfer.request(self) -> web.Request {
  web.Request { headers: @headers, timeout: 30s, max_body: @max_body, decompress: @decompress }
}

// It `is_failing` if every try got 502, 503 or 504. Only cuts.stet can tell that it `may_be_cut`.
pub data Reply { sent: web.SendResult, is_failing: Bool = false, may_be_cut: Bool = false }

// A 503 after a dropped connection doesn't make the file a failing one.
pub fn Transfer.try_with_retries(self, types: Types = :any_type) -> Reply {
  retry = web.Retry { max_attempts: 3, first_delay: 500ms, retry_truncated: true }
  var is_failing = true
  last = web.with_retries(@request(), retry, () => {
    sent = @try_once(types)
    if sent is not :response(web.Response { status: 502..=504, .. }) { is_failing = false }
    sent
  })

  Reply { sent: last, is_failing }
}

// This reads in pieces so that the timeout limits a silence, and not a slow download of a large
// file.
pub fn Transfer.try_once(self, types: Types = :any_type) -> web.SendResult {
  {
    var call = web.open(@request(), each => web.send_listed(@allowed, web.full_url(@address), each))
    if types is :shown and is_never_shown(@address, call.response) {
      return :too_large(call.response.status, :unwanted)
    }

    var body = List<u8>(), piece = List<u8>()
    while call.next(edit piece) { body.extend(piece) }
    web.SendResult.response(web.Response { ..call.response, body })
  } catch e {
    match e {
      web.SendResult(other) => other
      net.NotAllowed(why) => :invalid(why.text())
    }
  }
}

fn is_never_shown(address: Str, response: web.Response) -> Bool {
  response.status is 200 | 203
    and formats.extension(response.header("content-type") else "", address) == formats.unknown
}
