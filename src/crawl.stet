// Fetches the pages that are likeliest to be kept, with all that they need.
import tasks
import ./answers { Answer, Unreachable }
import ./budget { Budget }
import ./fallback { Ledger, Tally }
import ./importance
import ./pack { Order }
import ./remote { Remote }
import ./site { Site, Yesterday }
import ./transfer { Types }

const pages_per_round = 12
const max_failing_files = 10

// Fetches every seed, and then follows the most important links as far as `limit` allows. Files in
// `yesterday` are only rechecked, but are charged the same, so they don't change what's found.
pub fn explore(
  server: Remote,
  order: Order,
  take scopes: List<Text>,
  limit: Int,
  take yesterday: Yesterday,
) -> (Site, Tally) {
  claim if succeeds { result.0.has_no_file_from(server.skips) }

  var crawl = Crawl {
    ledger: Ledger(scopes, server.skips, yesterday),
    required: Set.of(order.pins),
  }

  var frontier = Frontier {}
  seeds = order.seeds()
  for address, amount in seeds { frontier.give(address, amount) }
  starts = frontier.take_best(seeds.size)
  crawl.visit(server, edit frontier, starts)

  var costs = Budget(limit, order, crawl.ledger.found)
  while not costs.is_used_up() and not frontier.queue.is_empty() {
    pages = frontier.take_best(pages_per_round)
    fetched = crawl.visit(server, edit frontier, pages)
    costs.charge(crawl.ledger.found, pages.keys(), fetched)
  }

  (take crawl.ledger).close()
}

type Crawl {
  ledger: Ledger,
  required: Set<Text>,  // pinned or needed, and so fetched whatever their type
}

// Fetches pages, and passes on their importance. Returns the addresses that were asked for.
fn Crawl.visit(
  edit self,
  server: Remote,
  edit frontier: Frontier,
  pages: Map<Text, F64>,
) -> ignorable Set<Text> {
  fetched = @fetch_with_needs(server, pages.keys())
  for page, amount in pages {
    mentioned = @ledger.found.mentions(@ledger.found.locate(page))
    for link in mentioned {
      frontier.give(link, importance.share(amount, mentioned.size))
    }
  }

  fetched
}

// What stands in from yesterday has needs of its own, so those are fetched too.
fn Crawl.fetch_with_needs(edit self, server: Remote, pages: [Text]) -> Set<Text> {
  var fetched = @fetch_in_waves(server, pages)
  loop {
    restored = @ledger.fall_back(@required)
    if restored.is_empty() { return fetched }
    wanted = restored.flat_map(address => @follow_up(address))
    fetched.add_all(@fetch_in_waves(server, wanted))
  }
}

fn Crawl.fetch_in_waves(edit self, server: Remote, pages: [Text]) -> Set<Text> {
  var wanted = Set.of(pages), fetched = Set<Text>()
  for _ in 0..=remote.max_redirects {
    wave = wanted.keys().filter(address => @is_due(address))
    if wave.is_empty() { break }
    fetched.extend(wave)
    for at, answer in take @fetch_all(server, wave) {
      @ledger.record(wave[at], answer)
      wanted.extend(@follow_up(wave[at]))
    }
  }

  fetched
}

// A file that was given up as a link may turn out to be needed.
fn Crawl.is_due(self, address: Str) -> Bool {
  outcome = @ledger.found.outcomes.get(address) else return true
  outcome is :unwanted(_) and @required.has(address)
}

// Returns what an address's outcome leads to, and notes which of that is required.
fn Crawl.follow_up(edit self, address: Str) -> List<Text> {
  next = @ledger.found.outcomes[address].leads_to()
  if @ledger.found.outcomes[address] is :moved(_) and not @required.has(address) { return next }
  steps = next.flat_map(start => @ledger.found.route(start))
  @required.extend(steps)
  steps
}

// Requests count their failures as they go, so that an outage needn't fail every one of them first.
shared port Failures = Counter { add }

type Counter { count: Int }

fn Counter.add(edit self) -> Int {
  @count += 1
  @count
}

fn Crawl.fetch_all(self, server: Remote, wave: [Text]) -> List<Answer?> {
  with Failures = Counter { count: @ledger.tally.failing.size } {
    tasks.map(wave, max_tasks: remote.parallel_requests, address => {
      types: Types = if @required.has(address) { :any_type } else { :shown }
      answer = server.fetch(address, @ledger.validators(address), types)
      if answer is some(Answer { outcome: :failing(reason), .. })
          and Failures.add() > max_failing_files {
        fail Unreachable {
          address,
          reason: "it {reason}, and {max_failing_files} other files failed too",
        }
      }

      answer
    })
  }
}

// The pages that have been mentioned, with the importance that each has gathered so far.
type Frontier {
  pages: Set<Text> = Set(),
  gathered: List<F64?> = [],  // none once the page has been taken
  queue: Heap<Lead> = Heap(),
}

type Lead { page: Size, amount: F64 }

fn is_better(a: Lead, b: Lead) -> Bool {
  a.amount > b.amount or (a.amount == b.amount and a.page < b.page)
}

fn Frontier.give(edit self, address: Str, gift: F64) {
  if @pages.add(address) { @gathered.push(0.0) }
  page = @pages.position(address) else panic("it was just added")
  so_far = @gathered[page] else return
  @gathered[page] = so_far + gift
  @queue.push(Lead { page, amount: so_far + gift }, is_better)
}

fn Frontier.take_best(edit self, count: Int) -> Map<Text, F64> {
  var best = Map<Text, F64>()
  while best.size < count and @queue.pop(is_better) is some(lead) {
    if @gathered[lead.page].take() is some(amount) { best[@pages.key_at(lead.page)] = amount }
  }

  best
}
