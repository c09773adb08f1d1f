// Notices a sign-in page that's there from the start of a run. It passes for an index, and stands
// by its answers, so only yesterday's folder can give it away.
import ./addresses
import ./answers { Answer, Difference, Outcome, Unreachable }
import ./crawl { Tally }
import ./manuals { Asked, Manual }
import ./remote { Remote }
import ./skips { Skips }

// What one manual had in yesterday's folder. `landmarks` are a few of its `pages`, to know it by.
pub type Past {
  manual: read Manual,
  addresses: Set<Text>,
  expected: Set<Text>,  // those addresses that today's skips are no reason to drop
  pages: List<Text>,
  landmarks: Map<Text, Outcome>,
}

pub fn pasts(server: Remote, yesterday: Map<Text, Outcome>, shelf: [Manual]) -> List<Past> {
  lost = lost_with(server.skips, yesterday)
  List.filled_by(shelf.size, at => past_of(server, yesterday, lost, shelf, at))
}

// The folder may also have files that several manuals shared, or those of one that's been dropped.
// So a manual is known by the pages that are nearest to its index.
fn past_of(
  server: Remote,
  yesterday: Map<Text, Outcome>,
  lost: Set<Text>,
  shelf: [Manual],
  at: Size,
) -> Past {
  from shelf

  manual = shelf[at]
  own = yesterday.keys().filter(
    address => server.allows(address)
      and shelf.find_max_by(each => each.common_start(address).size) == at
  )
  files = own.filter(address => address != manual.index.address)
  pages = pages_among(yesterday, files.filter(address => not server.skips.covers(address)))

  // If the nearest pages are skipped, only an index that may be a sign-in page calls for others.
  known = if manual.index.is_json { pages_among(yesterday, files) } else { copy pages }
  nearest = known.map(page => depth(manual, page)).max() else Int.max_value()
  chosen = pages.filter(page => depth(manual, page) == nearest).first_items(3)
  near = Set.of(own.filter(address => shelf.size == 1 or depth(manual, address) >= nearest))
  expected = near.difference(lost)
  Past {
    manual,
    addresses: near,
    expected,
    pages,
    landmarks: Map.of(chosen, address => (copy address, copy yesterday[address])),
  }
}

// Returns the web pages, or if there are none, the files that were kept for their own sake.
fn pages_among(yesterday: Map<Text, Outcome>, addresses: [Text]) -> List<Text> {
  pages = addresses.filter(address => has_web_page(yesterday, address))
  if not pages.is_empty() { return pages }
  needed = Set.of(
    yesterday
      .map((_, outcome) => if outcome is :file(_) { outcome.leads_to() } else { [] })
      .join([])
  )
  addresses.filter(address => yesterday[address] is :file(_) and not needed.has(address))
}

// Counts the folders that an address shares with the manual's index.
fn depth(manual: Manual, address: Str) -> Int { manual.common_start(address).count("/") }

// Returns the skipped files and what may have been kept just for them. That leaves out the web
// pages that they link or redirect to, since a sign-in page mustn't get those dropped unnoticed.
fn lost_with(skips: Skips, yesterday: Map<Text, Outcome>) -> Set<Text> {
  var lost = Set.of(yesterday.keys().filter(address => skips.covers(address))), done = 0
  while done < lost.size {
    match yesterday.get(lost.key_at(done)) {
      some(:file(version)) => {
        lost.extend(version.document.needs())
        lost.extend(
          version.document.references(:link).filter(link => not has_web_page(yesterday, link))
        )
      }
      some(:moved(target)) if not has_web_page(yesterday, target) => lost.add(target)
      else => {}
    }

    done += 1
  }

  lost
}

fn has_web_page(yesterday: Map<Text, Outcome>, address: Str) -> Bool {
  yesterday.get(address) is some(:file(version)) and version.document.extension == "html"
}

// What the crawl found of one manual's past.
type Recheck {
  differences: Map<Text, Difference>,  // for each address that was asked for
  unchanged: Set<Text>,                // by the server's own word
  stand_ins: Set<Text>,
  dropped: Set<Text>,  // expected, but not asked for
}

fn Past.recheck(self, tally: Tally) -> Recheck {
  Recheck {
    differences: tally.since_yesterday.filter((address, _) => @addresses.has(address)),
    unchanged: tally.unchanged.intersection(@addresses),
    stand_ins: Set.of(tally.unchecked).intersection(@addresses),
    dropped: @expected.filter(address => not tally.since_yesterday.has(address)),
  }
}

// A stand-in doesn't show that the site is the same, so it can't excuse dropping other files.
fn Recheck.has_everything_changed(self) -> Bool {
  not @differences.is_empty()
    and @differences.all(
      (address, difference) => difference is :total
        or (@dropped.size > 0 and @stand_ins.has(address))
    )
}

// Fails if a sign-in page has taken the place of any manual.
pub fn same_sites(server: Remote, all: [Past], tally: Tally, asked: Asked) {
  for past in all {
    own = past.recheck(tally)
    if has_other_witness(server, past, own) { continue }

    // By itself, a manual that nothing leads to would be refused. Beside others, its pages would
    // just be dropped.
    is_suspect = all.size > 1
      and own.differences.is_empty()
      and not (past.manual.index.is_json or past.manual.knows_any(asked))
    if own.unchanged.size > 0 and own.dropped.is_empty() { continue }
    same_site(server, past.manual.index.address, past.landmarks, is_suspect)
  }
}

// A server that has no tags would have to send a kept landmark again. But a page that's being
// dropped shows just as well that the index's own page doesn't answer for everything.
fn has_other_witness(server: Remote, past: Past, recheck: Recheck) -> Bool {
  is_kept_by_date = past.landmarks.any(
    (address, was) => recheck.unchanged.has(address) and was.validators().etag is none
  )
  if not is_kept_by_date { return false }

  index_address = past.manual.index.address
  top = "{addresses.origin(index_address)}/"
  dropped = past.pages.first_where(page => recheck.dropped.has(page) and page.starts_with(top))
    else return false
  (now, index) = (server.follow(dropped), index_page(server, index_address))
  index.outcome is :file(_)
    and now.outcome is :file(_) | :gone(_)
    and (now.outcome.compare(index.outcome) is :total or are_far_apart_in_size(now, index))
}

// A manual's index and pages may all have one title, as a sign-in page's answers do.
fn are_far_apart_in_size(answer: Answer, index: Answer) -> Bool {
  answer.outcome is :file(_)
    and index.outcome is :file(_)
    and (answer.sent_size > 2 * index.sent_size or 2 * answer.sent_size < index.sent_size)
}

const unfamiliar = "it has none of the names, and no file is like yesterday's"

// A sign-in page may also have one title at the index's address, and another at a pinned one.
pub fn all_familiar(all: [Past], tally: Tally, asked: Asked) {
  for past in all {
    if not past.manual.knows_any(asked) and past.recheck(tally).has_everything_changed() {
      fail Unreachable { address: past.manual.given[0], reason: unfamiliar }
    }
  }
}

// A sign-in page that's there from the start passes for an index. But it also answers for each of
// the `landmarks`, and then this fails. If the index `is_suspect`, so does an error or another
// page.
fn same_site(
  server: Remote,
  index_address: Str,
  landmarks: Map<Text, Outcome>,
  is_suspect: Bool = false,
) {
  var seen = List<(Answer, Difference)>()
  for address, was in landmarks {
    first = server.fetch_again(address, was) else return
    now = if first.outcome is :moved(target) { server.follow(target) } else { first }
    if now.outcome is :failing(_) and not is_suspect { continue }  // It says nothing either way.
    difference = now.outcome.compare(was)
    if difference is :same or (difference is :slight and not is_suspect) { return }
    seen.push((now, difference))
  }

  if seen.is_empty() { return }
  index = index_page(server, index_address)
  if index.outcome is :failing(reason) {
    fail Unreachable { address: index_address, reason: "it {reason}" }
  }

  others = seen.filter(
    ((now, from_yesterday)) => (Int(now.outcome.compare(index.outcome)) >= Int(from_yesterday)
        or are_far_apart_in_size(now, index))
      and not leads_to_skipped_index(server, now.outcome, index_address)
  )
  if others.is_empty() {
    reason = "the same page answers for yesterday's pages, as a sign-in page would"
    fail Unreachable { address: index_address, reason }
  }

  if is_suspect and others.all(((_, from_yesterday)) => from_yesterday is :total) {
    fail Unreachable { address: index_address, reason: unfamiliar }
  }
}

// A sign-in page can't be asked for at a skipped address, so it's known by that address alone.
fn leads_to_skipped_index(server: Remote, outcome: Outcome, index_address: Str) -> Bool {
  outcome is :moved(target)
    and server.skips.covers(target)
    and addresses.unescape(target.cut('?').0) == addresses.unescape(index_address.cut('?').0)
}

fn index_page(server: Remote, index_address: Str) -> Answer {
  first = server.fetch_index_page(index_address)
  if first.outcome is :moved(target) { server.follow(target) } else { first }
}
