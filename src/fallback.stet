// Records a crawl's answers, and falls back on yesterday's folder wherever they can't be used.
//
// A file is *dead* if the server says that it doesn't have it, and a page can do without that. An
// address *ends in an error* if its redirects loop, or end at a doubtful answer that no copy stands
// in for.
import ./answers { Answer, Difference, Outcome, Validators }
import ./site { Site, Yesterday }
import ./skips { Skips }

// `unchecked` has the files that were taken to be as they were yesterday because the server's
// answer was doubtful, for them or for a new need. `since_yesterday` has each address of
// yesterday's that was asked for. `unobtained` has those of the `failing` files that nothing stands
// in for.
pub data Tally {
  downloaded: Int = 0,
  unchanged: Set<Text> = Set(),
  unchecked: List<Text> = [],
  failing: Set<Text> = Set(),
  unobtained: Set<Text> = Set(),
  since_yesterday: Map<Text, Difference> = Map(),
}

pub type Ledger {
  pub readonly found: Site,
  pub readonly tally: Tally = Tally {},
  yesterday: Map<Text, Outcome>,  // what hasn't been answered for yet
  dead_yesterday: Map<Text, Text>,
  replaced: Map<Text, Outcome> = Map(),  // yesterday's, until it's known that today's can be used
  doubted: Set<Text> = Set(),            // had a doubtful answer, and no copy
}
  claim @found.has_no_file_from(@found.skips)
  claim every address, _ in @yesterday { not @found.skips.covers(address) }
  claim every address, _ in @replaced { not @found.skips.covers(address) }

pub fn Ledger.new(take scopes: List<Text>, skips: Skips, take yesterday: Yesterday) -> Ledger {
  claim result.found.skips == skips

  yesterday.outcomes.retain((address, _) => not skips.covers(address))
  Ledger {
    found: Site { scopes, skips },
    yesterday: take yesterday.outcomes,
    dead_yesterday: take yesterday.dead,
  }
}

pub fn Ledger.close(take self) -> (Site, Tally) { (take @found, take @tally) }

// Returns what to recheck an address by.
pub fn Ledger.validators(self, address: Str) -> Validators {
  @yesterday.get(address)?.validators() else Validators {}
}

// There's no `answer` if the file is unchanged.
pub fn Ledger.record(edit self, address: Str, take answer: Answer?) {
  // allow(slow-guard): the request went through the skips too
  outcome = @settle(address, answer)
  @found.outcomes[address] = outcome
}

// Returns the outcome to go on with. After a doubtful answer, that's yesterday's if there is one.
fn Ledger.settle(edit self, address: Str, take answer: Answer?) -> Outcome {
  require answer is some(Answer { outcome: :absent(_), .. }) or not @found.skips.covers(address)
  claim result is not :file(_) or not @found.skips.covers(address)

  previous = @yesterday.swap_remove(address)
  if previous is not none { @tally.since_yesterday[address] = :same }
  Answer { outcome, may_be_cut, .. } = take answer else {
    @tally.unchanged.add(address)
    return previous else panic("only a conditional request finds a file unchanged")
  }

  match outcome {
    :file(_) => {
      @tally.downloaded += 1
      if may_be_cut { @found.maybe_cut.add(address) }
    }
    :doubtful(_) => return @doubt(address, previous) else outcome
    :failing(_) => {
      @tally.failing.add(address)
      if previous is none { @tally.unobtained.add(address) }
      return @doubt(address, previous) else outcome
    }
    :moved(_) | :gone(_) | :absent(_) | :unwanted(_) => {}
  }

  if take previous is some(was) and outcome != was {
    @tally.since_yesterday[address] = was.compare(outcome)

    // An unwanted file may yet be asked for again, as a need.
    if outcome is :unwanted(_) { @yesterday[address] = was } else { @replaced[address] = was }
  }

  outcome
}

// Notes a doubtful answer, and returns what stands in for it.
fn Ledger.doubt(edit self, address: Str, take previous: Outcome?) -> Outcome? {
  if previous is none { @doubted.add(address) } else { @tally.unchecked.push(address) }
  previous
}

// Decides what can only be seen once some pages have been fetched with all that they lead to.
// Returns the addresses that went back to yesterday's outcome. The caller has to fetch what those
// lead to, and call this again until there are no more. `required` has the pins and the needs.
pub fn Ledger.fall_back(edit self, required: Set<Text>) -> List<Text> {
  // Redirects come first, since the later steps go by where each address ends.
  redirects = @restore_broken_redirects()
  if not redirects.is_empty() { return redirects }

  // A need that stays dead blocks no page, so that's settled before any page goes back.
  @keep_needs_dead(required)
  blocked = @restore_blocked_changes()
  if not blocked.is_empty() { return blocked }

  // Nothing more goes back, so every redirect that stands in has now been followed to its end.
  @replaced.clear()
  @distrust_stand_ins_to_dead_files()
  []
}

// Goes back to yesterday's outcome wherever a new redirect ends in an error.
fn Ledger.restore_broken_redirects(edit self) -> List<Text> {
  var restored = List<Text>()
  for address in @replaced.keys() {
    if not @ends_in_error(address) { continue }
    @tally.unobtained.swap_remove(@found.locate(address))
    @tally.since_yesterday[address] = :same
    @restore(address)
    restored.push(address)
  }

  restored
}

// A need that was dead yesterday stays dead wherever a copy would stand in.
fn Ledger.keep_needs_dead(edit self, required: Set<Text>) {
  for need, old_end in @dead_yesterday {
    if not required.has(need) or not @found.outcomes.has(need) or @found.is_dead(need) { continue }
    end = copy @found.locate(need)
    is_endless = not @found.outcomes.has(end)
    if not (is_endless or @ends_in_error(need)) { continue }

    // Other files may end at a new place too, such as an error page, and they aren't dead.
    dead = if end == old_end { copy end } else { copy need }
    @found.outcomes[dead] = :gone("was missing yesterday, and couldn't be rechecked")
    @tally.unobtained.swap_remove(end)
    @tally.unchecked.push(dead)
    @doubted.add(dead)  // So a copy still stands in for a file that now redirects here.
  }
}

// Goes back to yesterday's outcome wherever today's is blocked. Those addresses still count as
// changed, since that's how a sign-in page is noticed.
fn Ledger.restore_blocked_changes(edit self) -> List<Text> {
  blocked = @replaced.keys().filter(address => @is_blocked(address))
  for address in blocked { @restore(address) }
  blocked
}

// Whether a changed file needs one that ends in an error. It doesn't look past another changed
// file, since it may be enough for that one to go back.
fn Ledger.is_blocked(self, changed: Str) -> Bool {
  var reached = Set<Text>(), done = 0
  reached.add(changed)
  while done < reached.size {
    address = copy reached.key_at(done)
    outcome = @found.outcomes.get(address) else return true  // It's behind endless redirects.
    if @ends_in_error(address) and not @found.is_dead(address) { return true }
    reached.extend(outcome.leads_to().filter(next => not @replaced.has(next)))
    done += 1
  }

  false
}

// Yesterday's redirect can't show that a file is dead, since the file may have moved since.
fn Ledger.distrust_stand_ins_to_dead_files(edit self) {
  for address in @tally.unchecked {
    if @found.outcomes[address] is not :moved(_) { continue }
    if @found.outcomes.get(@found.locate(address)) is some(:gone(reason)) {
      @found.outcomes[address] = :absent(reason)
    }
  }
}

fn Ledger.ends_in_error(self, address: Str) -> Bool {
  end = @found.locate(address)
  @doubted.has(end) or @found.outcomes.get(end) is some(:moved(_))
}

fn Ledger.restore(edit self, address: Str) {
  @found.outcomes[address] = @replaced.swap_remove(address) else panic("it has changed")
  @found.maybe_cut.swap_remove(address)
  @tally.unchecked.push(address)
}
