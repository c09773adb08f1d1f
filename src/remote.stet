// Fetches files, from the servers that may be called and at the addresses that aren't skipped.
import web
import ./addresses
import ./answers { Answer, Outcome, Validators }
import ./cuts
import ./skips { Skips }
import ./statuses
import ./transfer { Transfer, Types }

// `allowed` has the origins that may be called, among them `home`, the first manual's. Only an
// index is read in spite of `skips`.
pub data Remote { allowed: List<Url>, home: Text, max_download: Int, skips: Skips = Skips {} }

pub const max_redirects = 20  // as in browsers
pub const parallel_requests = 6

// Fetches one file. Returns none if it's still the version that `known` describes.
pub fn Remote.fetch(self, address: Str, known: Validators, types: Types = :any_type) -> Answer? {
  claim before web.full_url(asked) { asked == address and not @skips.covers(asked) }
  claim if @skips.covers(address) {
    succeeds and result is some(answer) and answer.outcome is :absent(_)
  }

  if @skips.covers(address) { return Answer { outcome: :absent("is skipped") } }
  @fetch_even_if_skipped(address, known, types)
}

// Fetches a file with no condition, so there's always an answer.
pub fn Remote.fetch_afresh(self, address: Str) -> Answer {
  @fetch(address, Validators {}) else panic("only a conditional request finds a file unchanged")
}

// Asks a second time. Returns none if the server says that it's still `first`.
pub fn Remote.fetch_again(self, address: Str, first: Outcome) -> Answer? {
  types: Types = if first is :unwanted(_) { :shown } else { :any_type }

  // No date is sent, since the real page may well be "not modified since" a sign-in page's.
  @fetch(address, Validators { etag: first.validators().etag }, types)
}

// Returns what's at the end of an address's redirects now, or the redirect to a skipped address.
pub fn Remote.follow(self, address: Str) -> Answer {
  var answer = Answer { outcome: :moved(address) }
  for _ in 0..=max_redirects {
    :moved(next) = answer.outcome else break
    if @skips.covers(next) { break }
    answer = @fetch_afresh(next)
  }

  answer
}

// Fetches an index as if it were a page, even if it's skipped.
pub fn Remote.fetch_index_page(self, address: Str) -> Answer {
  @fetch_even_if_skipped(address, Validators {}, :any_type)
    else panic("only a conditional request finds a file unchanged")
}

fn Remote.fetch_even_if_skipped(self, address: Str, known: Validators, types: Types) -> Answer? {
  if not @allows(address) {
    return Answer { outcome: :absent("isn't on a server that's allowed (see --allow)") }
  }

  reply = cuts.download_uncut(Transfer(@allowed, address, known, @max_download), types)
  if known != Validators {} and statuses.says_unchanged(reply) { return none }
  var answer = statuses.judge(reply, address, @home)

  // A train's own network may send every request to its sign-in page. A skipped target is final,
  // whichever server it's on.
  if answer.outcome is :moved(target) and not @allows(target) and not @skips.covers(target) {
    answer.outcome = :doubtful("redirects to {target}")
  }

  answer
}

pub fn Remote.allows(self, address: Str) -> Bool {
  @allowed.any(
    origin => addresses.resolve(origin, "/") is some(top) and address.starts_with(top.address)
  )
}
