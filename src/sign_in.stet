// Notices a sign-in page that's there from the start of a run. It passes for an index, and stands
// by its answers, so only yesterday's folder can give it away. confirm.stet notices one that comes
// or goes during the run.
//
// Each manual is judged by itself, and there's a function for each reason to stop:
// - `refuse_index_for_pages`: the index's own page answers for yesterday's pages.
// - `refuse_lost_landmarks`: nothing led to the manual, and its pages aren't there any more.
// - `refuse_unfamiliar`: the index has none of the names, and no file is like yesterday's.
import ./addresses
import ./answers { Answer, Difference, Outcome, Unreachable }
import ./fallback { Tally }
import ./manuals { Asked, Manual }
import ./remote { Remote }
import ./skips { Skips }

const same_page = "the same page answers for yesterday's pages, as a sign-in page would"
const unfamiliar = "it has none of the names, and no file is like yesterday's"

// Asks for the landmarks of each manual that the crawl left in doubt, and fails if they show that
// a sign-in page has taken its place.
pub fn refuse_by_landmarks(server: Remote, all: [Past], tally: Tally, asked: Asked) {
  for past in all {
    recheck = past.recheck(tally)

    // By itself, a manual that nothing leads to would be refused. Beside others, its pages would
    // just be dropped.
    if all.size > 1 and recheck.differences.is_empty() and is_nameless_page(past.manual, asked) {
      refuse_lost_landmarks(server, past.manual.index.address, past.landmarks)
    } else if not recheck.vouches_for_manual() and not has_dropped_witness(server, past, recheck) {
      refuse_index_for_pages(server, past.manual.index.address, past.landmarks)
    }
  }
}

// Whether an index is a web page with none of the names, as a sign-in page's would be.
fn is_nameless_page(manual: Manual, asked: Asked) -> Bool {
  not manual.index.is_json and not manual.knows_any(asked)
}

// Whether the server knew a file of yesterday's, and the crawl has looked at all the rest.
fn Recheck.vouches_for_manual(self) -> Bool { not @unchanged.is_empty() and @dropped.is_empty() }

// A server that has no tags would have to send a kept landmark again. But a page that's being
// dropped shows just as well that the index's own page doesn't answer for everything.
fn has_dropped_witness(server: Remote, past: Past, recheck: Recheck) -> Bool {
  is_kept_by_date = past.landmarks.any(
    (address, was) => recheck.unchanged.has(address) and was.validators().etag is none
  )
  if not is_kept_by_date { return false }

  top = "{addresses.origin(past.manual.index.address)}/"
  dropped = past.pages.first_where(page => recheck.dropped.has(page) and page.starts_with(top))
    else return false
  witness = server.follow(dropped)
  index = IndexPage.fetch(server, past.manual.index.address)
  index.answer.outcome is :file(_)
    and witness.outcome is :file(_) | :gone(_)
    and not index.is_same_page(witness, nearer_than: :total)
}

// Fails if the index's own page answers for all the landmarks. A failing one says nothing either
// way.
fn refuse_index_for_pages(server: Remote, index_address: Str, landmarks: Map<Text, Outcome>) {
  var changes = changes_in(server, landmarks, tolerance: :slight)
  changes.retain(change => change.now.outcome is not :failing(_))
  if changes.is_empty() { return }
  if apart_from_index(server, index_address, changes).is_empty() {
    fail Unreachable { address: index_address, reason: same_page }
  }
}

// Nothing else speaks for this manual, so it takes less to stop the run. This fails if each
// landmark is answered with the index's own page, an error, or another type or title.
fn refuse_lost_landmarks(server: Remote, index_address: Str, landmarks: Map<Text, Outcome>) {
  changes = changes_in(server, landmarks, tolerance: :same)
  if changes.is_empty() { return }
  others = apart_from_index(server, index_address, changes)
  if others.all(change => change.difference is :total) {
    reason = if others.is_empty() { same_page } else { unfamiliar }
    fail Unreachable { address: index_address, reason }
  }
}

// A sign-in page may also have one title at the index's address, and another at a pinned one. A
// stand-in doesn't show that the site is the same, so it can't excuse dropping other files.
pub fn refuse_unfamiliar(all: [Past], tally: Tally, asked: Asked) {
  for past in all {
    if past.manual.knows_any(asked) { continue }
    Recheck { differences, stand_ins, dropped, .. } = past.recheck(tally)
    is_all_new = differences.all(
      (address, difference) => difference is :total or (stand_ins.has(address) and dropped.size > 0)
    )
    if is_all_new and not differences.is_empty() {
      fail Unreachable { address: past.manual.given[0], reason: unfamiliar }
    }
  }
}

// What's at the end of a landmark's redirects now, and how far that is from yesterday's page.
type Change { now: Answer, difference: Difference }

// Asks for the landmarks in turn. One that's within `tolerance` of yesterday's shows that the
// manual is real, and then this stops, and returns no changes.
fn changes_in(
  server: Remote,
  landmarks: Map<Text, Outcome>,
  tolerance: Difference,
) -> List<Change> {
  var changes = List<Change>()
  for address, was in landmarks {
    now = follow_on(server, server.fetch_again(address, was) else return [])
    difference = now.outcome.compare(was)
    if Int(difference) <= Int(tolerance) { return [] }
    changes.push(Change { now, difference })
  }

  changes
}

fn follow_on(server: Remote, take first: Answer) -> Answer {
  if first.outcome is :moved(target) { server.follow(target) } else { first }
}

// Returns the changes that aren't to the index's own page.
fn apart_from_index(server: Remote, index_address: Str, changes: [Change]) -> List<Change> {
  index = IndexPage.fetch(server, index_address)
  if index.answer.outcome is :failing(reason) {
    fail Unreachable { address: index_address, reason: "it {reason}" }
  }

  changes.filter(change => not index.is_same_page(change.now, nearer_than: change.difference))
}

// An index, fetched as if it were a page.
type IndexPage { address: Str, answer: Answer, skips: read Skips }

fn IndexPage.fetch(server: Remote, address: Str) -> IndexPage {
  answer = follow_on(server, server.fetch_index_page(address))
  IndexPage { address, answer, skips: server.skips }
}

// Whether the answer for another address is this page. It has to be `nearer_than` some difference,
// such as its own from yesterday's page.
fn IndexPage.is_same_page(self, other: Answer, nearer_than: Difference) -> Bool {
  // A sign-in page can't be asked for at a skipped address, so it's known by that address alone.
  if other.outcome is :moved(target)
      and @skips.covers(target)
      and addresses.unescape(target.cut('?').0) == addresses.unescape(@address.cut('?').0) {
    return true
  }

  // A manual's index and pages may all have one title, as a sign-in page's answers do.
  if other.outcome is :file(_)
      and @answer.outcome is :file(_)
      and (other.sent_size > 2 * @answer.sent_size or 2 * other.sent_size < @answer.sent_size) {
    return false
  }

  Int(other.outcome.compare(@answer.outcome)) < Int(nearer_than)
}

// What one manual had in yesterday's folder. `landmarks` are a few of its `pages`, to know it by.
pub type Past {
  manual: read Manual,
  addresses: Set<Text>,
  expected: Set<Text>,  // those addresses that today's skips are no reason to drop
  pages: List<Text>,
  landmarks: Map<Text, Outcome>,
}

pub fn pasts(server: Remote, yesterday: Map<Text, Outcome>, shelf: [Manual]) -> List<Past> {
  lost = lost_with(server.skips, yesterday)
  List.filled_by(shelf.size, at => past_of(server, yesterday, lost, shelf, at))
}

// The folder may also have files that several manuals shared, or those of one that's been dropped.
// So a manual is known by the pages that are nearest to its index.
fn past_of(
  server: Remote,
  yesterday: Map<Text, Outcome>,
  lost: Set<Text>,
  shelf: [Manual],
  at: Size,
) -> Past {
  from shelf

  manual = shelf[at]
  own = yesterday.keys().filter(
    address => server.allows(address)
      and shelf.find_max_by(each => each.common_start(address).size) == at
  )
  files = own.filter(address => address != manual.index.address)
  pages = pages_among(yesterday, files.filter(address => not server.skips.covers(address)))

  // If the nearest pages are skipped, only an index that may be a sign-in page calls for others.
  known = if manual.index.is_json { pages_among(yesterday, files) } else { copy pages }
  nearest = known.map(page => depth(manual, page)).max() else Int.max_value()
  chosen = pages.filter(page => depth(manual, page) == nearest).first_items(3)
  near = Set.of(own.filter(address => shelf.size == 1 or depth(manual, address) >= nearest))
  expected = near.difference(lost)
  Past {
    manual,
    addresses: near,
    expected,
    pages,
    landmarks: Map.of(chosen, address => (copy address, copy yesterday[address])),
  }
}

// Returns the web pages, or if there are none, the files that were kept for their own sake.
fn pages_among(yesterday: Map<Text, Outcome>, addresses: [Text]) -> List<Text> {
  pages = addresses.filter(address => has_web_page(yesterday, address))
  if not pages.is_empty() { return pages }
  needed = Set.of(
    yesterday
      .map((_, outcome) => if outcome is :file(_) { outcome.leads_to() } else { [] })
      .join([])
  )
  addresses.filter(address => yesterday[address] is :file(_) and not needed.has(address))
}

// Counts the folders that an address shares with the manual's index.
fn depth(manual: Manual, address: Str) -> Int { manual.common_start(address).count("/") }

// Returns the skipped files and what may have been kept just for them. That leaves out the web
// pages that they link or redirect to, since a sign-in page mustn't get those dropped unnoticed.
fn lost_with(skips: Skips, yesterday: Map<Text, Outcome>) -> Set<Text> {
  var lost = Set.of(yesterday.keys().filter(address => skips.covers(address))), done = 0
  while done < lost.size {
    match yesterday.get(lost.key_at(done)) {
      some(:file(version)) => {
        lost.extend(version.document.needs())
        lost.extend(
          version.document.references(:link).filter(link => not has_web_page(yesterday, link))
        )
      }
      some(:moved(target)) if not has_web_page(yesterday, target) => lost.add(target)
      else => {}
    }

    done += 1
  }

  lost
}

fn has_web_page(yesterday: Map<Text, Outcome>, address: Str) -> Bool {
  yesterday.get(address) is some(:file(version)) and version.document.extension == "html"
}

// What the crawl found of one manual's past.
type Recheck {
  differences: Map<Text, Difference>,  // for each address that was asked for
  unchanged: Set<Text>,                // by the server's own word
  stand_ins: Set<Text>,
  dropped: Set<Text>,  // expected, but not asked for
}

fn Past.recheck(self, tally: Tally) -> Recheck {
  Recheck {
    differences: tally.since_yesterday.filter((address, _) => @addresses.has(address)),
    unchanged: tally.unchanged.intersection(@addresses),
    stand_ins: Set.of(tally.unchecked).intersection(@addresses),
    dropped: @expected.filter(address => not tally.since_yesterday.has(address)),
  }
}
