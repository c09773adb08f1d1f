// Makes the server stand by what it said during the crawl, since a sign-in page or an outage may
// have come or gone meanwhile. sign_in.stet notices one that's there from the start.
//
// First each index is read again. Then what would change yesterday's folder, or be packed for a pin
// or a name, is asked for again. So is each failing file, and each dead one that a page would be
// packed without. One outage can't spoil both of a file's answers and yet leave the index alone.
import tasks
import ./answers { Outcome, Unreachable }
import ./fallback { Tally }
import ./index_reader
import ./manuals { Asked, Manual }
import ./remote { Remote }
import ./site { Site }

const changed = "it changed during the run"

// Reads each of the `given` indexes again, and fails unless it agrees with its first read.
pub fn refuse_changed_indexes(server: Remote, given: [Text], shelf: [Manual], asked: Asked) {
  looked_up = asked.queries + asked.pins
  for address in given {
    manual = shelf.first_where(each => each.given.has(address)) else panic("it was read")
    if not index_reader.read(server, address).agrees_with(manual.index, looked_up) {
      fail Unreachable { address, reason: changed }
    }
  }
}

// Asks again for the files that matter, and fails unless each is as it was in the crawl.
pub fn refuse_changed_files(server: Remote, found: Site, tally: Tally, seeds: [Text]) {
  dead = steps_to_dead_needs(found)
  stand_ins = Set.of(tally.unchecked)  // These aren't today's answers.
  asked =
    at_stake(found, tally, seeds).union(dead).difference(stand_ins).union(tally.failing).keys()
  _ = tasks.map(asked, max_tasks: remote.parallel_requests, address => {
    first = found.outcomes[address]
    holds = if tally.failing.has(address) {
      server.fetch_again(address, first)?.outcome is some(:failing(_))
    } else if dead.has(address) {
      is_still_dead(server, address, first)
    } else {
      is_still_alike(server, address, first)
    }

    if not holds { fail Unreachable { address, reason: changed } }
  })
}

// A bad network may have sent a redirect as well as a 404.
fn steps_to_dead_needs(found: Site) -> Set<Text> {
  Set.of(found.dead_needs(found.outcomes.keys()).keys().flat_map(need => found.route(need)))
}

// If a redirect is the same as before, its target is asked for in its own turn.
fn is_still_dead(server: Remote, address: Str, first: Outcome) -> Bool {
  second = server.fetch_afresh(address).outcome
  :moved(target) = second else return second is :gone(_)
  first == :moved(target) or server.follow(target).outcome is :gone(_)
}

// Returns the seeds and what has changed since yesterday. A page is lost with any of its needs or
// redirects, so those are at stake too, even if they're new.
fn at_stake(found: Site, tally: Tally, seeds: [Text]) -> Set<Text> {
  found.reach(tally.since_yesterday.keys() + seeds).filter(
    address => found.outcomes.has(address) and tally.since_yesterday.get(address) is not some(:same)
  )
}

fn is_still_alike(server: Remote, address: Str, first: Outcome) -> Bool {
  second = server.fetch_again(address, first)?.outcome else return true
  difference = first.compare(second)
  if difference is :same | :slight { return true }

  // Some files, such as a random picture, differ this much at every request. An outage isn't that.
  if second is :failing(_) { return false }
  third = server.fetch_again(address, first)?.outcome else return true
  third is not :failing(_) and Int(second.compare(third)) >= Int(difference)
}
