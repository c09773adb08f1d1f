// The manuals that share the folder, and what the project's names find in their indexes.
import ./addresses { Target }
import ./index { Index }

// `given` has each --index that led to this one. Links are followed to addresses that start with
// `scope`.
pub data Manual { index: Index, given: List<Text>, scope: Text }

// Indexes that end at the same address count once, as the first.
pub fn add(edit manuals: List<Manual>, take manual: Manual) {
  if edit manuals.first_where(each => each.index.address == manual.index.address) is some(first) {
    first.given.extend(manual.given)
  } else {
    manuals.push(manual)
  }
}

// Returns the longest start that an address shares with the index's, before or after redirects.
// Either may mislead, since a sign-in page can be at the end of a redirect too.
pub fn Manual.common_start(self, address: Str) -> Str {
  var longest = address.common_prefix(@index.address)
  for start in @given {
    common = address.common_prefix(start)
    if common.size > longest.size { longest = common }
  }

  longest
}

// Whether the index has any of the names or pins, whatever the other manuals have.
pub fn Manual.knows_any(self, asked: Asked) -> Bool {
  asked.queries.any(query => not @index.look_up(query).is_empty())
    or asked.pins.any(pin => not @index.look_up_whole(pin).is_empty())
}

// All that's looked up in the indexes.
pub data Asked { queries: List<Text>, pins: List<Text> }

pub fn asked(manuals: [Manual], wanted: [Wish], pins: [Text]) -> Asked {
  Asked { queries: wanted.flat_map(wish => queries(manuals, wish.name)), pins }
}

// Returns the places in every manual that has all of the name.
pub fn look_up_whole(manuals: [Manual], name: Str) -> List<Target> {
  manuals.flat_map(manual => manual.index.look_up_whole(name))
}

fn any_has(manuals: [Manual], name: Str) -> Bool { not look_up_whole(manuals, name).is_empty() }

// Returns what a name is looked up as. An index may have `Vec` and no `Vec::push`, so that includes
// the name without its last part, unless a manual has its last two together.
fn queries(manuals: [Manual], name: Str) -> List<Text> {
  [.., last_two, last] = index.tails(name) else return [name]
  if any_has(manuals, last_two) { return [name] }
  [name, name[..name.size - last.size].trim_end_chars(index.separators)]
}

// Returns the longest tail that any manual has, for each of a name's queries.
fn matches(manuals: [Manual], name: Str) -> List<Text> {
  queries(manuals, name)
    .filter_map(query => copy try index.tails(query).first_where(tail => any_has(manuals, tail)))
}

// A name that the project uses. It has no targets if no index has it.
pub data Wish { name: Text, uses: Int, targets: List<Target> }

// Looks up a list that has a name on each line. The most used names come first.
pub fn wishes(manuals: [Manual], names: Str) -> List<Wish> {
  var counts = Map<Text, Int>()
  for line in names.trim_prefix("\u{feff}").lines() {
    if not line.is_blank() { counts.increment(line.trim()) }
  }

  counts
    .map((name, uses) => Wish { name, uses, targets: places(manuals, name) })
    .sorted_by(wish => -wish.uses)
}

fn places(manuals: [Manual], name: Str) -> List<Target> {
  Set.of(matches(manuals, name).flat_map(tail => look_up_whole(manuals, tail))).keys()
}

// One of several manuals, as the folder knows it. `address` is its index's, after any redirects,
// and `named` has the addresses that the names find in that index.
pub data Section { address: Text, named: Set<Text> = Set() }

pub fn sections(manuals: [Manual], wanted: [Wish]) -> List<Section> {
  if manuals.size < 2 { return [] }
  tails = wanted.flat_map(wish => matches(manuals, wish.name))
  manuals.map(manual => {
    targets = tails.flat_map(tail => manual.index.look_up_whole(tail))
    Section { address: manual.index.address, named: Set.of(targets.map(each => copy each.address)) }
  })
}
