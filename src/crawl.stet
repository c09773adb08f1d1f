// Fetches the pages that are likeliest to be kept, with all that they need.
import tasks
import ./answers { Answer, Difference, Outcome, Unreachable, Validators }
import ./budget { Budget }
import ./importance
import ./pack { Order }
import ./remote { Remote, Types }
import ./site { Site, Yesterday }

const pages_per_round = 12
const max_failing_files = 10

// `unchecked` has the files that were taken to be as they were yesterday because the server's
// answer was doubtful, for them or for a new need. `since_yesterday` has each address of
// yesterday's that was asked for. `unobtained` has those of the `failing` files that nothing stands
// in for.
pub data Tally {
  downloaded: Int = 0,
  unchanged: Set<Text> = Set(),
  unchecked: List<Text> = [],
  failing: Set<Text> = Set(),
  unobtained: Set<Text> = Set(),
  since_yesterday: Map<Text, Difference> = Map(),
}

// Fetches every seed, and then follows the most important links as far as `limit` allows. Files in
// `yesterday` are only rechecked, but are charged the same, so they don't change what's found.
pub fn explore(
  server: Remote,
  order: Order,
  take scopes: List<Text>,
  limit: Int,
  take yesterday: Yesterday,
) -> (Site, Tally) {
  claim if succeeds { result.0.has_no_file_from(server.skips) }

  yesterday.outcomes.retain((address, _) => not server.skips.covers(address))
  var crawl = Crawl {
    found: Site { scopes, skips: server.skips },
    yesterday: take yesterday.outcomes,
    dead_yesterday: take yesterday.dead,
    required: Set.of(order.pins),
  }

  var frontier = Frontier {}
  seeds = order.seeds()
  for address, amount in seeds { frontier.give(address, amount) }
  starts = frontier.take_best(seeds.size)
  crawl.visit(server, edit frontier, starts)

  var costs = Budget(limit, order, crawl.found)
  while not costs.is_used_up() and not frontier.queue.is_empty() {
    pages = frontier.take_best(pages_per_round)
    fetched = crawl.visit(server, edit frontier, pages)
    costs.charge(crawl.found, pages.keys(), fetched)
  }

  (take crawl.found, take crawl.tally)
}

type Crawl {
  found: Site,
  yesterday: Map<Text, Outcome>,
  dead_yesterday: Map<Text, Text>,
  required: Set<Text>,  // pinned or needed, and so fetched whatever their type
  tally: Tally = Tally {},
  replaced: Map<Text, Outcome> = Map(),  // yesterday's, until it's known that today's can be used
  doubted: Set<Text> = Set(),            // absent for a doubtful reason
}
  claim @found.has_no_file_from(@found.skips)
  claim every address, _ in @yesterday { not @found.skips.covers(address) }
  claim every address, _ in @replaced { not @found.skips.covers(address) }

// Fetches pages, and passes on their importance. Returns the addresses that were asked for.
fn Crawl.visit(
  edit self,
  server: Remote,
  edit frontier: Frontier,
  pages: Map<Text, F64>,
) -> ignorable Set<Text> {
  fetched = @fetch_with_needs(server, pages.keys())
  for page, amount in pages {
    mentioned = @found.mentions(@found.locate(page))
    for link in mentioned {
      frontier.give(link, importance.share(amount, mentioned.size))
    }
  }

  fetched
}

fn Crawl.fetch_with_needs(edit self, server: Remote, pages: [Text]) -> Set<Text> {
  var fetched = @fetch_in_waves(server, pages)
  loop {
    var restored = @undo_dead_ends()
    if restored.is_empty() {
      @keep_dead()
      restored = @undo_blocked_changes()
    }

    if restored.is_empty() { break }
    wanted = restored.flat_map(address => @follow_up(address))
    fetched.add_all(@fetch_in_waves(server, wanted))
  }

  @replaced.clear()
  @cut_dead_stand_ins()
  fetched
}

// Yesterday's redirect can't show that a file is dead, since the file may have moved since.
fn Crawl.cut_dead_stand_ins(edit self) {
  for address in @tally.unchecked {
    if @found.outcomes[address] is not :moved(_) { continue }
    if @found.outcomes.get(@found.locate(address)) is some(:gone(reason)) {
      @found.outcomes[address] = :absent(reason)
    }
  }
}

// Goes back to yesterday's outcome wherever a redirect has a dead end. Returns those addresses.
fn Crawl.undo_dead_ends(edit self) -> List<Text> {
  var restored = List<Text>()
  for address in @replaced.keys() {
    if not @is_dead_end(address) { continue }
    @tally.unobtained.swap_remove(@found.locate(address))
    @tally.since_yesterday[address] = :same
    @restore(address)
    restored.push(address)
  }

  restored
}

// A need that was dead yesterday stays dead wherever a copy would stand in.
fn Crawl.keep_dead(edit self) {
  for need, old_end in @dead_yesterday {
    if not @required.has(need) or not @found.outcomes.has(need) or @found.is_dead(need) { continue }
    end = copy @found.locate(need)
    is_endless = not @found.outcomes.has(end)
    if not (is_endless or @is_dead_end(need)) { continue }

    // Other files may end at a new place too, such as an error page, and they aren't dead.
    dead = if end == old_end { copy end } else { copy need }
    @found.outcomes[dead] = :gone("was missing yesterday, and couldn't be rechecked")
    @tally.unobtained.swap_remove(end)
    @tally.unchecked.push(dead)
    @doubted.add(dead)  // So a copy still stands in for a file that now redirects here.
  }
}

// Whether an address ends in a doubtful answer that no copy stands in for, or in a loop.
fn Crawl.is_dead_end(self, address: Str) -> Bool {
  end = @found.locate(address)
  @doubted.has(end) or @found.outcomes.get(end) is some(:moved(_))
}

// Goes back to yesterday's outcome wherever today's is blocked. Returns those addresses. They still
// count as changed, since that's how a sign-in page is noticed.
fn Crawl.undo_blocked_changes(edit self) -> List<Text> {
  blocked = @replaced.keys().filter(address => @is_blocked(address))
  for address in blocked { @restore(address) }
  blocked
}

// Whether a changed file needs one at a dead end. It doesn't look past another changed file, since
// it may be enough for that one to go back.
fn Crawl.is_blocked(self, changed: Str) -> Bool {
  var reached = Set<Text>(), done = 0
  reached.add(changed)
  while done < reached.size {
    address = copy reached.key_at(done)
    outcome = @found.outcomes.get(address) else return true  // It's behind endless redirects.
    if @is_dead_end(address) and not @found.is_dead(address) { return true }
    reached.extend(outcome.leads_to().filter(next => not @replaced.has(next)))
    done += 1
  }

  false
}

fn Crawl.restore(edit self, address: Str) {
  @found.outcomes[address] = @replaced.swap_remove(address) else panic("it has changed")
  @found.maybe_cut.swap_remove(address)
  @tally.unchecked.push(address)
}

fn Crawl.fetch_in_waves(edit self, server: Remote, pages: [Text]) -> Set<Text> {
  var wanted = Set.of(pages), fetched = Set<Text>()
  for _ in 0..=remote.max_redirects {
    wave = wanted.keys().filter(address => @is_due(address))
    if wave.is_empty() { break }
    fetched.extend(wave)
    for at, answer in take @fetch_all(server, wave) {
      // allow(slow-guard): the request went through the skips too
      outcome = @settle(wave[at], answer)
      @found.outcomes[wave[at]] = outcome
      wanted.extend(@follow_up(wave[at]))
    }
  }

  fetched
}

// A file that was given up as a link may turn out to be needed.
fn Crawl.is_due(self, address: Str) -> Bool {
  outcome = @found.outcomes.get(address) else return true
  outcome is :unwanted(_) and @required.has(address)
}

// Returns what an address's outcome leads to, and notes which of that is required.
fn Crawl.follow_up(edit self, address: Str) -> List<Text> {
  next = @found.outcomes[address].leads_to()
  if @found.outcomes[address] is :moved(_) and not @required.has(address) { return next }
  steps = next.flat_map(start => @found.route(start))
  @required.extend(steps)
  steps
}

// Requests count their failures as they go, so that an outage needn't fail every one of them first.
shared port Failures = Counter { add }

type Counter { count: Int }

fn Counter.add(edit self) -> Int {
  @count += 1
  @count
}

fn Crawl.fetch_all(self, server: Remote, wave: [Text]) -> List<Answer?> {
  with Failures = Counter { count: @tally.failing.size } {
    tasks.map(wave, max_tasks: remote.parallel_requests, address => {
      known = @yesterday.get(address)?.validators() else Validators {}
      types: Types = if @required.has(address) { :any_type } else { :shown }
      answer = server.fetch(address, known, types)
      if answer is some(Answer { outcome: :failing(reason), .. })
          and Failures.add() > max_failing_files {
        fail Unreachable {
          address,
          reason: "it {reason}, and {max_failing_files} other files failed too",
        }
      }

      answer
    })
  }
}

// Returns the outcome to go on with. There's no `answer` if the file is unchanged.
fn Crawl.settle(edit self, address: Str, take answer: Answer?) -> Outcome {
  require answer is some(Answer { outcome: :absent(_), .. }) or not @found.skips.covers(address)
  claim result is not :file(_) or not @found.skips.covers(address)

  previous = @yesterday.swap_remove(address)
  if previous is not none { @tally.since_yesterday[address] = :same }
  Answer { outcome, may_be_cut, .. } = take answer else {
    @tally.unchanged.add(address)
    return previous else panic("only a conditional request finds a file unchanged")
  }

  match outcome {
    :file(_) => {
      @tally.downloaded += 1
      if may_be_cut { @found.maybe_cut.add(address) }
    }
    :doubtful(_) => return @doubt(address, previous) else outcome
    :failing(_) => {
      @tally.failing.add(address)
      if previous is none { @tally.unobtained.add(address) }
      return @doubt(address, previous) else outcome
    }
    :moved(_) | :gone(_) | :absent(_) | :unwanted(_) => {}
  }

  if take previous is some(was) and outcome != was {
    @tally.since_yesterday[address] = was.compare(outcome)

    // An unwanted file may yet be asked for again, as a need.
    if outcome is :unwanted(_) { @yesterday[address] = was } else { @replaced[address] = was }
  }

  outcome
}

// Notes a doubtful answer, and returns what stands in for it.
fn Crawl.doubt(edit self, address: Str, take previous: Outcome?) -> Outcome? {
  if previous is none { @doubted.add(address) } else { @tally.unchecked.push(address) }
  previous
}

// The pages that have been mentioned, with the importance that each has gathered so far.
type Frontier {
  pages: Set<Text> = Set(),
  gathered: List<F64?> = [],  // none once the page has been taken
  queue: Heap<Lead> = Heap(),
}

type Lead { page: Size, amount: F64 }

fn is_better(a: Lead, b: Lead) -> Bool {
  a.amount > b.amount or (a.amount == b.amount and a.page < b.page)
}

fn Frontier.give(edit self, address: Str, gift: F64) {
  if @pages.add(address) { @gathered.push(0.0) }
  page = @pages.position(address) else panic("it was just added")
  so_far = @gathered[page] else return
  @gathered[page] = so_far + gift
  @queue.push(Lead { page, amount: so_far + gift }, is_better)
}

fn Frontier.take_best(edit self, count: Int) -> Map<Text, F64> {
  var best = Map<Text, F64>()
  while best.size < count and @queue.pop(is_better) is some(lead) {
    if @gathered[lead.page].take() is some(amount) { best[@pages.key_at(lead.page)] = amount }
  }

  best
}
