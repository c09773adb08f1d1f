// What a run has found out about the documentation.
import ./answers { Outcome, Version }
import ./document { Document }
import ./importance
import ./remote
import ./skips { Skips }

// What yesterday's folder says. `dead` has each need that it did without, and where that need's
// redirects ended.
pub data Yesterday { outcomes: Map<Text, Outcome> = Map(), dead: Map<Text, Text> = Map() }

// Links are followed only to addresses that start with one of `scopes`, and aren't skipped.
pub data Site {
  scopes: List<Text>,
  skips: Skips = Skips {},
  outcomes: Map<Text, Outcome> = Map(),
  maybe_cut: Set<Text> = Set(),  // the files whose outcome is from a download that may be cut
}

pub spec fn Site.has_no_file_from(self, skips: Skips) -> Bool {
  every address, outcome in @outcomes { outcome is not :file(_) or not skips.covers(address) }
}

// Returns where an address's redirects end.
pub fn Site.locate(self, address: Str) -> Str {
  claim never panics
  claim @outcomes.get(address) is some(:moved(_)) or result == address

  var current = address
  for _ in 0..remote.max_redirects {
    some(:moved(next)) = @outcomes.get(current) else break
    current = next
  }

  current
}

// Returns each address from this one to where its redirects end.
pub fn Site.route(self, address: Str) -> List<Text> {
  var steps: List<Text> = [address]
  for at in 0..remote.max_redirects {
    some(:moved(next)) = @outcomes.get(steps[at]) else break
    steps.push(next)
  }

  steps
}

// Returns `starts` and all that their redirects and needs lead to, however indirectly.
pub fn Site.reach(self, starts: [Text]) -> Set<Text> {
  var reached = Set.of(starts), done = 0
  while done < reached.size {
    if @outcomes.get(reached.key_at(done)) is some(outcome) { reached.extend(outcome.leads_to()) }
    done += 1
  }

  reached
}

// A dead file is missing online too, so a page is displayed without it.
pub fn Site.is_dead(self, address: Str) -> Bool {
  @outcomes.get(@locate(address)) is some(:gone(_))
}

pub fn Site.live_needs(self, stored: Document) -> List<Text> {
  stored.needs().filter(need => not @is_dead(need))
}

// Returns the dead files that any of `files` would have used, by the addresses that they give.
pub fn Site.dead_needs(self, files: [Text]) -> Set<Text> {
  var dead = Set<Text>()
  for address in files {
    some(:file(version)) = @outcomes.get(address) else continue
    dead.extend(version.document.needs().filter(need => @is_dead(need)))
  }

  dead
}

pub fn Site.version(self, address: Str) -> read Version? {
  some(:file(version)) = @outcomes.get(@locate(address)) else return none
  version
}

// Returns the other pages in scope that a page links to. A frame counts if it leads any further, so
// that it can pass its share on.
pub fn Site.mentions(self, page: Str) -> List<Text> {
  version = @version(page) else return []
  var mentioned = version.document.references(:link)
  for frame in version.document.references(:frame) {
    inner = @version(frame) else continue
    if inner.document.slots.any(slot => slot.role is not :need) { mentioned.push_unique(frame) }
  }

  mentioned.filter(link => @is_in_scope(link) and link != page)
}

fn Site.is_in_scope(self, address: Str) -> Bool {
  @scopes.any(scope => address.starts_with(scope)) and not @skips.covers(address)
}

// Says why a page can't be displayed from what was fetched, or returns none if it can.
pub fn Site.problem(self, page: Str) -> Text? {
  var wanted = Set<Text>(), done = 0
  wanted.add(page)
  while done < wanted.size {
    address = copy wanted.key_at(done)
    version = @version(address) else {
      reason = @why_missing(address)
      return if done == 0 { "it {reason}" } else { "it needs {address}, which {reason}" }
    }

    // Some servers answer for a missing picture or style sheet with an ordinary page.
    for need in version.document.references(:need) {
      if @version(need) is some(served) and served.document.extension == "html" {
        return "it needs {need}, which was answered with a web page"
      }
    }

    wanted.extend(@live_needs(version.document))
    done += 1
  }

  none
}

fn Site.why_missing(self, address: Str) -> Str {
  some(:gone(why) | :absent(why) | :doubtful(why) | :failing(why) | :unwanted(why)) =
    @outcomes.get(@locate(address)) else return "is behind too many redirects or imports"
  why
}

// Spreads the seeds' importance, and returns what each file ends up with, by its final address.
pub fn Site.importance(self, seeds: Map<Text, F64>) -> Map<Text, F64> {
  // A page that wasn't fetched still takes its share, or its neighbors would get too much.
  var pages = Set.of(@outcomes.keys()), links = List<List<Size>>()
  for address, outcome in @outcomes {
    mentioned = if outcome is :file(_) { @mentions(address) } else { [] }
    links.push(mentioned.map(link => number(edit pages, @locate(link))))
  }

  numbered_seeds = seeds.map((address, amount) => (number(edit pages, @locate(address)), amount))
  var own = List.filled(pages.size, 0.0)
  for (page, amount) in numbered_seeds { own[page] += amount }
  links.grow_to(pages.size, [])

  var result = Map<Text, F64>()
  for page, amount in importance.spread(own, links) { result[pages.key_at(page)] = amount }
  result
}

fn number(edit pages: Set<Text>, address: Str) -> Size {
  pages.add(address)
  pages.position(address) else panic("it was just added")
}
