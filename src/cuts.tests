import ./answers { Validators, Version }
import ./manifest
import ./samples { address, docs }

with Http = web.FakeHttp {}

test "a body of no stated length is fetched twice, in case it was cut off" {
  for body in each(["who", "whole"], ["whole", "who"]) {
    Http.replies.push(:response(web.Response {
      status: 200,
      body: copy body.bytes,
      may_have_dropped: true,
    }))
  }

  :file(version) = docs().fetch_afresh(address).outcome else panic("expected a file")
  expect version.document.body == "whole".bytes
}

table Label | header: Str     | value: Str {
  strong    | "etag"          | `"1"`
  other     | "etag"          | `"2"`
  weak      | "etag"          | `W/"1"`
  date      | "last-modified" | "Thursday"
}

// A download has the server's usual label, unless it has one of its own.
type Download { cut: u8?, own_label: Label? }

const whole = "x".repeat(100)

// Makes these the next answers, each ended by the connection's closing. No two are cut alike.
fn send(downloads: [Download], usual: Label) {
  for at, download in downloads {
    label = download.own_label else usual
    size = download.cut.map(cut => Int(cut) % 10 * downloads.size + at) else whole.size
    :response(response) =
      web.reply(200, whole[..size], [(label.header, label.value)]) else panic("it's a response")
    Http.replies.push(:response(web.Response { ..response, may_have_dropped: true }))
  }
}

// Returns what the next run would recheck it by.
fn remembered(version: Version, may_be_cut: Bool) -> Validators {
  manifest.parse(manifest.line(address, "file", version, may_be_cut))[0].usable_validators()
}

test "wherever downloads are cut, a part is never remembered, or kept if its ETag gives it away" (
  downloads: [Download; 8],
  usual: Label,
) {
  send(downloads, usual)
  labels = downloads.map(download => download.own_label else usual)
  is_one_version = labels[0] == labels[1] and labels[0] is :strong | :other
  is_any_cut = downloads[..2].any(download => download.cut is not none)
  answer = docs(whole.size).fetch_afresh(address) catch Unreachable(_) {
    expect is_one_version and is_any_cut
    return
  }

  :file(version) = answer.outcome else panic("expected a file")
  if is_one_version or downloads[..2].any(download => download.cut is none) {
    expect version.document.body == whole.bytes
  }

  expect (remembered(version, answer.may_be_cut) == Validators {})
    == (is_any_cut and not is_one_version)
}

test "one cut download, whichever it is, doesn't stop the run" {
  var downloads = List.filled(8, Download { cut: none, own_label: none })
  downloads[each(0..4)].cut = 1
  send(downloads, each(Label.all))
  :file(version) = docs(whole.size).fetch_afresh(address).outcome else panic("expected a file")
  expect version.document.body == whole.bytes
}
