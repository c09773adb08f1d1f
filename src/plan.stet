// Chooses what to keep in a given amount of room. It knows only sizes, needs and importance, and
// names each part by its position in the list of parts.

// Something that takes room, such as a page or a picture. Needs may form a cycle.
pub data Part { size: Size, needs: List<Size> = [] }

// A part that's worth keeping for its own sake.
pub data Candidate { part: Size, importance: F64 }

pub data PinsTooLarge { size: Int }

spec fn has_needs(parts: [Part], kept: Set<Size>, part: Size) -> Bool {
  part < parts.size and every need in parts[part].needs { kept.has(need) }
}

pub spec fn is_complete(parts: [Part], kept: Set<Size>) -> Bool {
  every part in kept { has_needs(parts, kept, part) }
}

pub spec fn total(parts: [Part], listed: [Size]) -> Int {
  listed.sum(part => if part < parts.size { parts[part].size } else { 0 })
}

// A part counts once, however many others need it.
pub spec fn weight(parts: [Part], kept: Set<Size>) -> Int { total(parts, kept.keys()) }

spec fn is_called_for(parts: [Part], roots: [Size], found: Set<Size>, at: Int) -> Bool {
  0 <= at < found.size
    and (roots.has(found.key_at(at)) or any earlier in 0..at {
      parts.get(found.key_at(earlier)) is some(user) and user.needs.has(found.key_at(at))
    })
}

// Returns `roots` and all that they need, however indirectly.
pub fn bundle(parts: [Part], roots: [Size]) -> Set<Size> {
  claim every root in roots { result.has(root) }
  claim is_complete(parts, result)

  // It has nothing else: each part is a root, or is needed by one that comes before it.
  claim every at in 0..result.size { is_called_for(parts, roots, result, at) }

  var found = Set.of(roots), done = 0
  while done < found.size {
    // `found` is its own queue: the parts before `done` have had their needs added.
    invariant every at in 0..done { has_needs(parts, found, found.key_at(at)) }

    part = found.key_at(done)
    for need in parts[part].needs {
      invariant done < found.size and found.key_at(done) == part

      found.add(need)
    }

    done += 1
  }

  found
}

pub fn size_of(parts: [Part], kept: Set<Size>) -> Int {
  claim result == weight(parts, kept)

  kept.keys().sum(part => Int(parts[part].size))
}

// Returns the parts to keep: the pins, and then as much importance as it can find room for.
pub fn choose(parts: [Part], pins: [Size], candidates: [Candidate], room: Int) -> Set<Size> {
  claim if succeeds { weight(parts, result) <= room }
  claim if succeeds { is_complete(parts, result) }
  claim if succeeds {
    every pin in pins { result.has(pin) }
  }

  // No other page, however important, can cause the pins to be refused.
  claim fails == (weight(parts, bundle(parts, pins)) > room)

  pinned = bundle(parts, pins)
  size = size_of(parts, pinned)
  if size > room { fail PinsTooLarge { size } }

  // Going by importance per byte alone lets one tiny page shut out a large page that matters far
  // more. So a second plan starts with the most important page that fits.
  by_density = fill(parts, pinned, candidates, room)
  headed = fill(parts, with_most_important(parts, pinned, candidates, room), candidates, room)
  if worth(candidates, headed) > worth(candidates, by_density) { headed } else { by_density }
}

fn worth(candidates: [Candidate], kept: Set<Size>) -> F64 {
  candidates.sum(candidate => if kept.has(candidate.part) { candidate.importance } else { 0.0 })
}

// Adds all of `wanted` to `kept` if that fits, or else none of it. Returns the parts that it added.
fn keep_if_fits(
  parts: [Part],
  edit kept: Set<Size>,
  edit free: Int,
  wanted: Set<Size>,
) -> List<Size> {
  claim weight(parts, kept) + free == weight(parts, old kept) + old free
  claim free >= 0 or free == old free
  claim kept.has_all(old kept)
  claim if is_complete(parts, old kept) and is_complete(parts, wanted) { is_complete(parts, kept) }

  lacking = wanted.difference(kept)
  size = size_of(parts, lacking)
  if size > free { return [] }

  missing = lacking.keys()
  for at, part in missing {
    invariant weight(parts, kept) == weight(parts, old kept) + total(parts, missing[..at])
    invariant every later in at..missing.size { not kept.has(missing[later]) }
    invariant every other: Size {
      kept.has(other) == ((old kept).has(other) or missing[..at].has(other))
    }

    kept.add(part)
  }

  prove every other: Size {
    kept.has(other) == ((old kept).has(other) or wanted.has(other))
  }

  free -= size
  missing
}

fn with_most_important(
  parts: [Part],
  start: Set<Size>,
  candidates: [Candidate],
  room: Int,
) -> Set<Size> {
  proved require is_complete(parts, start) and weight(parts, start) <= room
  claim is_complete(parts, result) and weight(parts, result) <= room and result.has_all(start)

  var kept = copy start, free = room - size_of(parts, start)
  for candidate in candidates.sorted_by(each => -each.importance) {
    was_free = free
    _ = keep_if_fits(parts, edit kept, edit free, bundle(parts, [candidate.part]))
    if free < was_free { break }
  }

  kept
}

// Adds candidates to `start`, best value first, until no more fit.
fn fill(parts: [Part], start: Set<Size>, candidates: [Candidate], room: Int) -> Set<Size> {
  proved require is_complete(parts, start) and weight(parts, start) <= room
  claim is_complete(parts, result) and weight(parts, result) <= room and result.has_all(start)

  var kept = copy start, free = room - size_of(parts, start)
  var ranking = Ranking(parts, start, candidates)
  while ranking.pop() is some(page) {
    for part in keep_if_fits(parts, edit kept, edit free, bundle(parts, [page])) {
      ranking.discount(part, parts[part].size)
    }
  }

  kept
}

// Ranks candidates by importance per byte, counting only the bytes that aren't kept yet.
type Ranking {
  candidates: [Candidate],
  prices: List<Int>,        // for each candidate
  users: List<List<Size>>,  // for each part, the candidates whose price includes it
  offers: Heap<Offer>,
}

// A candidate gets a new offer each time that its price drops, and its older ones are ignored.
type Offer { candidate: Size, price: Int, density: F64 }

fn is_better(a: Offer, b: Offer) -> Bool {
  a.density > b.density or (a.density == b.density and a.candidate < b.candidate)
}

fn Ranking.new(parts: [Part], kept: Set<Size>, candidates: [Candidate]) -> Ranking {
  users = List.filled(parts.size, List<Size>())
  var ranking = Ranking { candidates, prices: [], users, offers: Heap() }
  for at, candidate in candidates {
    missing = bundle(parts, [candidate.part]).difference(kept)
    for part in missing { ranking.users[part].push(at) }
    ranking.prices.push(size_of(parts, missing))
    ranking.offer(at)
  }

  ranking
}

fn Ranking.offer(edit self, candidate: Size) {
  price = @prices[candidate]
  density = if price == 0 { F64.infinity() } else { @candidates[candidate].importance / F64(price) }
  @offers.push(Offer { candidate, price, density }, is_better)
}

// Takes a part that's now kept off the price of every candidate that needs it.
fn Ranking.discount(edit self, part: Size, size: Size) {
  for candidate in replace(edit @users[part], []) {
    @prices[candidate] -= size
    @offer(candidate)
  }
}

// Removes the best candidate, and returns its part.
fn Ranking.pop(edit self) -> Size? {
  loop {
    offer = try @offers.pop(is_better)
    if offer.price == @prices[offer.candidate] { return @candidates[offer.candidate].part }
  }
}
