// A documentation server that answers alike at two addresses, `docs` and `cdn`.
import codec
import sha256
import server/scenarios { FakeResponse, PeerRequest, Peers, peer_address }

// A file that starts with > is a redirect, and one that's in `faults` gets that answer instead.
// TOKEN in a file is different at each request, and the index becomes `later_index` once it's read.
// One that's in `later_faults` gets that answer after a run's second read of the index.
// Once `good_answers` have run out, the next `bad_answers` requests get `outage`, if there is one.
// The `spared` server has no outage.
// With `has_only_dates`, there are no tags, and nothing is newer than a date that's sent.
pub shared type Docs {
  pub files: Map<Text, Text> = Map(),
  pub faults: Map<Text, FakeResponse> = Map(),
  pub later_faults: Map<Text, FakeResponse> = Map(),
  pub index_reads: Int = 0,
  pub good_answers: Int = 0,
  pub bad_answers: Int = Int.max_value(),
  pub requests: Int = 0,
  pub asked: List<Text> = [],  // each as SERVER/PATH
  pub sent_whole: List<Text> = [],
  pub outage: FakeResponse? = none,
  pub spared: Text = "",
  pub later_index: Text? = none,
  pub has_only_dates: Bool = false,
}

pub Docs is Peers {
  fn respond(edit self, request: PeerRequest) -> FakeResponse {
    path = request.route[1..].join("/")
    @requests += 1
    @asked.push("{request.peer}/{path}")
    if request.header("if-modified-since") is not none { return FakeResponse { status: 304 } }
    if @outage is some(response) and @bad_answers > 0 and request.peer != @spared {
      if @good_answers == 0 {
        @bad_answers -= 1
        return response
      }

      @good_answers -= 1
    }

    if path == "index.json" { @index_reads += 1 }
    if @index_reads % 2 == 0 and @later_faults.get(path) is some(fault) { return fault }
    if @faults.get(path) is some(fault) { return fault }
    body = @files.get(path)?.replace("TOKEN", "{@requests}")
      else return FakeResponse { status: 404 }
    if path == "index.json" and @later_index.take() is some(later) { @files[path] = later }
    if body.strip_prefix(">") is some(target) {
      return FakeResponse { status: 301, headers: [("location", target)] }
    }

    etag = "\"{codec.hex(sha256.sha256(body)[..4])}\""
    status = if request.header("if-none-match") == etag { 304 } else { 200 }
    if status == 200 { @sent_whole.push(path) }
    headers: List<(Text, Text)> = [(if @has_only_dates { "last-modified" } else { "etag" }, etag)]
    FakeResponse { status, headers, body }
  }
}

with scenarios
with Peers = Docs {}

// The address of a path on each of the two servers.
pub fn docs(path: Str) -> Text { "{peer_address("docs")}/{path}" }

pub fn cdn(path: Str) -> Text { "{peer_address("cdn")}/{path}" }

pub fn was_asked(part: Str) -> Bool { Peers.asked.any(address => address.contains(part)) }

pub fn sign_in_page(
  source: Str = "<title>Wi-Fi</title>Welcome aboard! <a href=/terms>Sign in</a>",
) -> FakeResponse {
  FakeResponse { headers: [("content-type", "text/html"), ("etag", `"wifi"`)], body: source }
}
