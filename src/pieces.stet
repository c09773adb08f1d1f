// What could go in the folder. The plan is made from these pieces' sizes, and the folder from their
// bytes, so the two can't disagree.
import ./document { Document }
import ./plan { Candidate, Part }

// An `entry` lists an address. It's apart from its `file`, since several may have the same one. A
// `page` has no bytes of its own, and needs the entry or the `row` that lists it, and each
// `redirect` that leads there. What lists it needs its manual's `heading`, if there are several.
pub type PieceId =
  | entry(address: Text)
  | file(name: Text)
  | redirect(address: Text)
  | page(address: Text)
  | row(address: Text)
  | heading(address: Text)

pub data Piece {
  needs: List<PieceId>,
  line: Text = "",  // for the manifest
  row: Text = "",   // for the contents page
  document: read Document? = none,
}

pub type Pieces = Map<PieceId, Piece>

pub spec fn size_of(piece: Piece) -> Int {
  piece.line.size
    + piece.row.size
    + if piece.document is some(stored) { stored.body.size } else { 0 }
}

pub spec fn total(pieces: Pieces, ids: [PieceId]) -> Int {
  ids.sum(id => if pieces.get(id) is some(piece) { size_of(piece) } else { 0 })
}

// Returns the room that just these pieces take.
pub fn size_without_needs(pieces: Pieces, ids: [PieceId]) -> Int {
  claim result == total(pieces, ids)

  ids.sum(id => Int(part_of(pieces[id], pieces).size))
}

// Returns a part for each piece, at the same position.
pub fn parts_of(pieces: Pieces) -> List<Part> {
  claim are_parts_of(result, pieces)

  pieces.map((_, piece) => part_of(piece, pieces))
}

fn part_of(piece: Piece, pieces: Pieces) -> Part {
  claim is_part_of(result, piece, pieces)

  Part {
    size: piece.line.size + piece.row.size + (piece.document?.body.size else 0),
    needs: positions(pieces, piece.needs),
  }
}

spec fn is_part_of(part: Part, piece: Piece, pieces: Pieces) -> Bool {
  part.size == size_of(piece) and are_positions(part.needs, pieces, piece.needs)
}

pub spec fn are_parts_of(parts: [Part], pieces: Pieces) -> Bool {
  parts.size == pieces.size
    and every at, part in parts { is_part_of(part, pieces.value_at(at), pieces) }
}

spec fn are_positions(numbers: [Size], pieces: Pieces, ids: [PieceId]) -> Bool {
  numbers.size == ids.size and every at, id in ids {
    numbers[at] < pieces.size and pieces.key_at(numbers[at]) == id
  }
}

fn positions(pieces: Pieces, ids: [PieceId]) -> List<Size> {
  claim are_positions(result, pieces, ids)

  ids.map(id => Size(pieces.position(id) else panic("a file that has no problem has its pieces")))
}

// Returns the room that some pieces take, with all that they need.
pub fn size_with_needs(pieces: Pieces, ids: [PieceId]) -> Int {
  size_with_needs_in(pieces, parts_of(pieces), ids)
}

// The same, for a caller that has the pieces' `parts` already.
fn size_with_needs_in(pieces: Pieces, parts: [Part], ids: [PieceId]) -> Int {
  plan.size_of(parts, plan.bundle(parts, positions(pieces, ids)))
}

// The ways for a manual to have a first page, from best to worst.
pub type Shortlist = List<List<PieceId>>

// Returns the pins, and after them, from each shortlist in turn, the first option that still fits.
pub fn reserve(
  pieces: Pieces,
  pins: [PieceId],
  shortlists: [Shortlist],
  room: Int,
) -> List<PieceId> {
  claim every pin in pins { result.has(pin) }

  // It never takes more than there is, so it can't get the pins refused.
  claim result == pins or size_with_needs(pieces, result) <= room

  // Each manual's choice is made once, in order, with just the pins and the earlier choices taken.
  claim if succeeds { add_first_fit.calls.size == shortlists.size }
  claim before add_first_fit(_, _, taken, options, limit) {
    limit == room
      and options == shortlists[add_first_fit.calls.size]
      and if add_first_fit called {
        last add_first_fit returned earlier and taken == earlier
      } else {
        taken == pins
      }
  }

  // No later manual takes an earlier one's choice away.
  claim if succeeds {
    every add_first_fit returned chosen {
      every id in chosen { result.has(id) }
    }
  }

  var reserved = copy pins
  if shortlists.is_empty() { return reserved }

  parts = parts_of(pieces)
  for options in shortlists {
    reserved = add_first_fit(pieces, parts, reserved, options, room)
  }

  reserved
}

fn add_first_fit(
  pieces: Pieces,
  parts: [Part],
  taken: [PieceId],
  options: Shortlist,
  room: Int,
) -> List<PieceId> {
  proved require are_parts_of(parts, pieces)

  // It adds the first option that fits, or nothing if none does.
  claim (result == taken
      and every option in options { not fits(pieces, parts, taken, option, room) })
    or any at in 0..options.size {
      result == taken + options[at]
        and fits(pieces, parts, taken, options[at], room)
        and every better in 0..at { not fits(pieces, parts, taken, options[better], room) }
    }

  claim result == taken or size_with_needs_in(pieces, parts, result) <= room

  first = options.first_where(option => fits(pieces, parts, taken, option, room)) else return taken
  taken + first
}

fn fits(pieces: Pieces, parts: [Part], taken: [PieceId], option: [PieceId], room: Int) -> Bool {
  size_with_needs_in(pieces, parts, taken + option) <= room
}

// Returns the pieces to keep, in their order. `pages` has the importance of each candidate.
pub fn choose(
  pieces: Pieces,
  pins: [PieceId],
  pages: Map<PieceId, F64>,
  room: Int,
) -> Set<PieceId> {
  claim fails == (size_with_needs(pieces, pins) > room)
  claim if succeeds { total(pieces, result.keys()) <= room }
  claim if succeeds {
    every pin in pins { result.has(pin) }
  }

  claim if succeeds { is_complete(pieces, result) }

  parts = parts_of(pieces)
  places = positions(pieces, pages.keys())
  candidates =
    List.filled_by(pages.size, at => Candidate { part: places[at], importance: pages.value_at(at) })
  pick(pieces, parts, plan.choose(parts, positions(pieces, pins), candidates, room))
}

pub spec fn is_complete(pieces: Pieces, kept: Set<PieceId>) -> Bool {
  every id in kept {
    pieces.has(id) and every need in pieces[id].needs { kept.has(need) }
  }
}

fn pick(pieces: Pieces, parts: [Part], planned: Set<Size>) -> Set<PieceId> {
  proved require are_parts_of(parts, pieces) and plan.is_complete(parts, planned)
  claim total(pieces, result.keys()) <= plan.weight(parts, planned)
  claim every part in planned { result.has(pieces.key_at(part)) }
  claim is_complete(pieces, result)

  in_order = planned.keys().sorted()
  var kept = Set<PieceId>()
  for at, part in in_order {
    invariant total(pieces, kept.keys()) <= plan.total(parts, in_order[..at])
    invariant every done in 0..at { kept.has(pieces.key_at(in_order[done])) }
    invariant every id in kept { pieces.position(id) is some(place) and planned.has(place) }

    kept.add(pieces.key_at(part))
  }

  kept
}
