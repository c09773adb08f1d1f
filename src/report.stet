// What the user is told after a run.
import ./fallback { Tally }
import ./formats
import ./pack { Order, Pack }
import ./site { Site }

pub fn lines(order: Order, found: Site, tally: Tally, packed: Pack) -> List<Text> {
  pages = packed.pages.size.with_noun("page", "pages")
  var all: List<Text> = [
    "Packed {pages} in {packed.size().with_commas()} of {order.allowance.with_commas()} bytes.",
  ]
  for at, section in order.sections {
    own = packed.pages.count(page => order.section_of(page) == at)
    all.push("From {section.address}: {own.with_noun("page", "pages")}")
  }

  downloaded = tally.downloaded.with_noun("file", "files")
  all.push("Downloaded {downloaded}, and found {tally.unchanged.size} unchanged.")
  for address in tally.unchecked {
    all.push("Couldn't recheck, so took as unchanged: {address}")
  }

  for address in tally.unobtained.keys().sorted() { all.push("Couldn't get: {address}") }

  dead = Set.of(found.dead_needs(packed.names.keys()).map(need => copy found.locate(need)))
  for address in dead.keys().sorted() { all.push("Missing on the server too: {address}") }

  for address, _ in order.seeds() {
    if packed.pages.has(found.locate(address)) { continue }
    all.push("Absent: {address}: {why_absent(found, address)}")
  }

  unknown = order.wishes.filter(wish => wish.targets.is_empty()).map(wish => copy wish.name)
  if not unknown.is_empty() { all.push("Not in the index: {abridge(unknown)}") }
  all
}

fn why_absent(found: Site, address: Str) -> Text {
  if found.version(address) is some(version) and version.document.extension == formats.unknown {
    return "it {formats.not_shown}"
  }

  found.problem(address) else "there was no room for it"
}

// Most of a project's names are its own, so there may be thousands.
fn abridge(names: [Text]) -> Text {
  shown = names.first_items(10)
  shown.join(", ")
    + if names.size > shown.size { " and {names.size - shown.size} more" } else { "" }
}

pub fn refusal(why: pack.Refusal, order: Order, found: Site) -> Text {
  match why {
    :broken_pin(address, problem) => "can't keep the pinned page {address}: {problem}"
    :too_small(needed) => {
      what = if order.pins.is_empty() { "the folder's own pages" } else { "the pinned pages" }
      "{what} need an allowance of {needed} bytes"
    }
    :no_page_fits => {
      example = order.seeds().keys()[0]
      "no page can be kept, not even {example}: {why_absent(found, example)}"
    }
  }
}
