// A sign-in page may answer a few requests and be gone by the last read of the index. So what
// would change yesterday's folder, or be packed for a pin or a name, is asked for again after that
// read. So is each failing file, and each dead one that a page would be packed without. One outage
// can't spoil both answers and yet leave the index alone.
import tasks
import ./crawl { Tally }
import ./remote { Remote, Types, Unreachable, Validators }
import ./site { Difference, Outcome, Site }

// Fails unless the server stands by what it said during the crawl.
pub fn changes(server: Remote, found: Site, tally: Tally, seeds: [Text]) {
  dead = steps_to_dead_needs(found)
  stand_ins = Set.of(tally.unchecked)  // These aren't today's answers.
  asked =
    suspects(found, tally, seeds).union(dead).difference(stand_ins).union(tally.failing).keys()
  _ = tasks.map(asked, max_tasks: remote.parallel_requests, address => {
    first = found.outcomes[address]
    holds = if tally.failing.has(address) {
      ask_again(server, address, first) is some(:failing(_))
    } else if dead.has(address) {
      is_still_dead(server, address, first)
    } else {
      stands(server, address, first)
    }

    if not holds {
      fail Unreachable { address, reason: "it changed during the run" }
    }
  })
}

// A bad network may have sent a redirect as well as a 404.
fn steps_to_dead_needs(found: Site) -> Set<Text> {
  Set.of(found.dead_needs(found.outcomes.keys()).keys().flat_map(need => found.route(need)))
}

// If a redirect is the same as before, its target is asked for in its own turn.
fn is_still_dead(server: Remote, address: Str, first: Outcome) -> Bool {
  second = server.fetch(address, Validators {})
  :moved(target) = second else return second is :gone(_)
  first == :moved(target) or follow(server, target) is :gone(_)
}

// A page is lost with any of its needs or redirects, so those are suspects too, even if they're
// new.
fn suspects(found: Site, tally: Tally, seeds: [Text]) -> Set<Text> {
  found.reach(tally.since_yesterday.keys() + seeds).filter(
    address => found.outcomes.has(address) and tally.since_yesterday.get(address) is not some(:same)
  )
}

fn stands(server: Remote, address: Str, first: Outcome) -> Bool {
  second = ask_again(server, address, first) else return true
  difference = first.compare(second)
  if difference is :same | :slight { return true }

  // Some files, such as a random picture, differ this much at every request. An outage isn't that.
  if second is :failing(_) { return false }
  third = ask_again(server, address, first) else return true
  third is not :failing(_) and Int(second.compare(third)) >= Int(difference)
}

// Returns none if the server says that it's still `first`.
fn ask_again(server: Remote, address: Str, first: Outcome) -> Outcome? {
  types: Types = if first is :unwanted(_) { :shown } else { :any_type }

  // No date is sent, since the real page may well be "not modified since" a sign-in page's.
  match take server.fetch(address, Validators { etag: first.validators().etag }, types) {
    :unchanged => none
    :new(version) => Outcome.file(version)
    :moved(target) => Outcome.moved(target)
    :gone(reason) => Outcome.gone(reason)
    :failing(reason) => Outcome.failing(reason)
    :unwanted(reason) => Outcome.unwanted(reason)
    :absent(reason) | :doubtful(reason) => Outcome.absent(reason)
  }
}

// Returns a few of yesterday's files to know the site by, with pages first.
pub fn landmarks(yesterday: Map<Text, Outcome>, index_address: Str) -> Map<Text, Outcome> {
  files =
    yesterday.keys().filter(address => address != index_address and yesterday[address] is :file(_))
  pages = files.filter(
    address => yesterday[address] is :file(version) and version.document.extension == "html"
  )
  chosen = if pages.is_empty() { files } else { pages }
  Map.of(chosen.first_items(3), address => (copy address, copy yesterday[address]))
}

// A sign-in page that's there from the start passes for an index. But it also answers for each of
// the `landmarks`, and then this fails.
pub fn same_site(server: Remote, index_address: Str, landmarks: Map<Text, Outcome>, tally: Tally) {
  if landmarks.is_empty() or (tally.unchanged > 0 and tally.unasked == 0) { return }
  var answers = List<(Outcome, Difference)>()
  for address, was in landmarks {
    now = follow(server, address)
    if now is :failing(_) { continue }  // It says nothing either way.
    difference = now.compare(was)
    if difference is :same | :slight { return }
    answers.push((now, difference))
  }

  if answers.is_empty() { return }
  index = follow(server, index_address)
  if index is :failing(reason) {
    fail Unreachable { address: index_address, reason: "it {reason}" }
  }

  if answers.all(((now, from_yesterday)) => Int(now.compare(index)) < Int(from_yesterday)) {
    reason = "the same page answers for yesterday's pages, as a sign-in page would"
    fail Unreachable { address: index_address, reason }
  }
}

// Returns what's at the end of an address's redirects now.
fn follow(server: Remote, address: Str) -> Outcome {
  var outcome = Outcome.moved(address)
  for _ in 0..=remote.max_redirects {
    :moved(next) = outcome else break
    outcome = ask_again(server, next, outcome)
      else panic("only a conditional request finds a file unchanged")
  }

  outcome
}
