// Decides when the search has looked at enough.
import ./formats
import ./pack { Order }
import ./site { Site }

// How many bytes' worth of linked pages to look at, so that the plan has some choice.
pub fn limit_for(allowance: Size) -> Int { max(2 * allowance, 4_000_000) }

// What can't be kept has a limit of its own, which is this many times as large.
const waste_factor = 5

// A file counts as wasted until a page that can be kept is found to use it, and then as spent.
pub type Budget {
  limit: Int,
  pinned: Set<Text>,  // the pins, and all that they need
  room: Int,          // what they leave of the allowance
  spent: Int = 0,
  wasted: Int = 0,
  unused: Map<Text, Int> = Map(),  // the cost of each wasted file
}

// `found` has to have the pins already.
pub fn Budget.new(limit: Int, order: Order, found: Site) -> Budget {
  pinned = found.reach(order.pins)
  Budget { limit, pinned, room: order.allowance - size_of(found, pinned) }
}

pub fn Budget.is_used_up(self) -> Bool { @spent >= @limit or @wasted >= waste_factor * @limit }

// Charges for the addresses that were `fetched` to look at `pages`.
pub fn Budget.charge(edit self, found: Site, pages: [Text], fetched: Set<Text>) {
  for address in fetched {
    // Every request costs something, so an endless site ends. And a huge file doesn't end it early.
    cost = max(1000, min(found.outcomes[address].size(), @limit / 16))
    @unused[address] = cost
    @wasted += cost
  }

  for page in pages {
    files = found.reach([page])
    if @is_waste(found, page, files) { continue }
    for address in files {
      cost = @unused.swap_remove(address) else continue
      @wasted -= cost
      @spent += cost
    }
  }
}

// Whether a page can't be kept. `files` are itself and all that it needs.
fn Budget.is_waste(self, found: Site, page: Str, files: Set<Text>) -> Bool {
  // One that was given up counts as an empty file does.
  version =
    found.version(page) else return found.outcomes.get(found.locate(page)) is not some(:unwanted(_))
  version.document.extension == formats.unknown
    or size_of(found, files.difference(@pinned)) > @room
    or found.problem(page) is not none
}

fn size_of(found: Site, files: Set<Text>) -> Int {
  files.filter_map(address => found.outcomes.get(address)?.size()).sum()
}
