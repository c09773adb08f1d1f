// Notices a download that was cut short. A body with no stated length looks whole even then, so it
// takes a second download to tell.
import web
import ./answers { Unreachable }
import ./transfer { Reply, Transfer, Types }

const max_downloads = 4  // enough for two in a row to be whole, if any one is cut

// Downloads a file as often as it takes. Fails if it's known to be cut and can't be had whole.
pub fn download_uncut(file: Transfer, types: Types = :any_type) -> Reply {
  reply = file.try_with_retries(types)
  :response(first) = reply.sent else return reply
  if first.status is not 200 | 203 or not first.may_have_dropped { return reply }

  second_opinion = file.try_with_retries(types)
  :response(second) = second_opinion.sent else return second_opinion
  if not second.ok() or second.body.size == first.body.size { return second_opinion }

  longer = if second.body.size > first.body.size { second } else { first }
  if longer.may_have_dropped and have_same_strong_tag(first, second) {
    if repeat_until_agreed(file, first, second) is some(whole) { return whole }
    if not is_compressed(file, first) {
      fail Unreachable { address: file.address, reason: "its download was cut short" }
    }
  }

  Reply { sent: :response(longer), may_be_cut: longer.may_have_dropped }
}

// `first` and `second` are one version, so the shorter was cut, and the longer may have been too.
// This goes on until two downloads in a row agree, and none was longer.
fn repeat_until_agreed(file: Transfer, first: web.Response, second: web.Response) -> Reply? {
  var longest = max(first.body.size, second.body.size), previous = second.body.size
  for _ in 2..max_downloads {
    reply = file.try_with_retries()
    :response(next) = reply.sent else break
    if next.status != first.status or not have_same_strong_tag(first, next) { break }
    if next.body.size == previous and previous == longest { return reply }
    previous = next.body.size
    longest = max(longest, previous)
  }

  none
}

// Gzip marks its own end, and the client checks that. But it doesn't say whether it undid any, so
// this asks for the version `seen` once more, as it's sent.
fn is_compressed(file: Transfer, seen: web.Response) -> Bool {
  file.without_decompression().try_once() is :response(response)
    and have_same_strong_tag(seen, response)
    and response.header("content-encoding") == "gzip"
}

// A strong tag stands for the very bytes. A weak one, or a date, lets them vary.
fn have_same_strong_tag(one: web.Response, other: web.Response) -> Bool {
  tag = one.header("etag") else return false
  other.header("etag") == tag and not tag.is_empty() and not tag.upper_ascii().starts_with("W/")
}
