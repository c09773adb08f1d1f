// Small sites and answers for the modules' own tests.
import web
import ./answers { Outcome, Version }
import ./document { Document }
import ./remote { Remote }
import ./rewrite
import ./site { Site }

with Http = web.FakeHttp {}

pub const home = "https://docs.example"
pub const address = "https://docs.example/a"

pub fn docs(max_download: Int = 1 << 20) -> Remote {
  Remote { allowed: ["https://docs.example"], home, max_download }
}

pub fn page(source: Str) -> web.SendResult {
  web.reply(200, source, [("content-type", "text/html")])
}

// Returns what a fetch of `address` makes of this reply.
pub fn answer_to(reply: web.SendResult) -> Outcome {
  Http.by_url[address] = reply
  docs(max_download: 100).fetch_afresh(address).outcome
}

// A source that starts with > is a redirect. Otherwise the name says what kind of file it is.
pub fn site_of(files: [(Str, Str)]) -> Site {
  var found = Site { scopes: ["{home}/"] }
  for (name, source) in files {
    found.outcomes["{home}/{name}"] = outcome("{home}/{name}", source)
  }

  found
}

fn outcome(place: Str, source: Str) -> Outcome {
  if source == "404" { return :gone("is gone") }
  if source == "500" { return :absent("gives an error") }
  if source.strip_prefix(">") is some(name) { return :moved("{home}/{name}") }
  :file(Version {
    document: match place.last_bytes(4) {
      ".png" => Document { extension: "png", body: copy source.bytes }
      ".css" => rewrite.style_sheet(source, place, home)
      ".svg" => rewrite.drawing(source, place, home)
      else => rewrite.page(source, place, home).document
    },
  })
}
