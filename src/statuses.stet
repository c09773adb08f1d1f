// Judges what a reply says about a file, and which replies stop the run.
import web
import ./addresses
import ./answers { Answer, Outcome, Unreachable }
import ./decode
import ./formats
import ./transfer { Reply }

pub fn says_unchanged(reply: Reply) -> Bool {
  reply.sent is :response(web.Response { status: 304, .. })
}

// `home` is the first manual's origin, which a file is rewritten for.
pub fn judge(take reply: Reply, address: Str, home: Str) -> Answer {
  Reply { sent, is_failing, may_be_cut } = take reply
  sent_size = if sent is :response(response) { response.body.size } else { 0 }
  outcome: Outcome = match take sent {
    :response(response) if is_failing => :failing("was answered with status {response.status}")
    :response(response) => outcome_of(response, address, home)
    :too_large(_, :body | :decompressed) => :absent("is larger than the allowance")
    :too_large(_, :unwanted) => :unwanted(formats.not_shown)
    :invalid(why) => :absent("can't be requested: {why}")
    other => fail Unreachable { address, reason: other.describe() }
  }

  Answer { outcome, sent_size, may_be_cut }
}

fn outcome_of(take response: web.Response, address: Str, home: Str) -> Outcome {
  if redirect_target(address, response) is some(target) { return :moved(target) }

  reason = "was answered with status {response.status}"
  match response.status {
    200 | 203 => decode.file(response, address, home)
    404 | 410 => :gone(reason)
    408 | 429 | 502..=504 | 511 => fail Unreachable { address, reason: "it {reason}" }
    else => :doubtful(reason)
  }
}

pub fn redirect_target(address: Str, response: web.Response) -> Text? {
  if response.status is not 301..=303 | 307 | 308 { return none }
  addresses.resolve(address, try response.header("location"))?.address
}
