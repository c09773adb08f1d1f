// A sign-in page may answer a few requests and be gone by the last read of the index. So what
// would change yesterday's folder, or be packed for a pin, is asked for again after that read. One
// outage can't spoil both answers and yet leave the index alone.
import tasks
import ./crawl { Tally }
import ./remote { Remote, Unreachable, Validators }
import ./site { Outcome, Site }

// Fails unless the server stands by what it said during the crawl.
pub fn changes(server: Remote, found: Site, tally: Tally, pins: [Text]) {
  _ = tasks.map(suspects(found, tally, pins), max_tasks: remote.parallel_requests, address => {
    if not stands(server, address, found.outcomes[address]) {
      fail Unreachable { address, reason: "it changed during the run" }
    }
  })
}

// A page is lost with any of its needs or redirects, so those are suspects too, even if they're
// new.
fn suspects(found: Site, tally: Tally, pins: [Text]) -> List<Text> {
  var reached = Set.of(tally.since_yesterday.keys() + pins), all = List<Text>(), done = 0
  while done < reached.size {
    address = copy reached.key_at(done)
    done += 1
    outcome = found.outcomes.get(address) else continue
    reached.extend(outcome.leads_to())
    if tally.since_yesterday.get(address) is not some(:same) { all.push(address) }
  }

  all
}

fn stands(server: Remote, address: Str, first: Outcome) -> Bool {
  second = ask_again(server, address, first) else return true
  difference = first.compare(second)
  if difference is :same | :slight { return true }

  // Some files, such as a random picture, differ this much at every request.
  third = ask_again(server, address, first) else return true
  Int(second.compare(third)) >= Int(difference)
}

// Returns none if the server says that it's still `first`.
fn ask_again(server: Remote, address: Str, first: Outcome) -> Outcome? {
  // No date is sent, since the real page may well be "not modified since" a sign-in page's.
  match take server.fetch(address, Validators { etag: first.validators().etag }) {
    :unchanged => none
    :new(version) => Outcome.file(version)
    :moved(target) => Outcome.moved(target)
    :absent(reason) | :doubtful(reason) => Outcome.absent(reason)
  }
}
