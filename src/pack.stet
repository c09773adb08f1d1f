// Works out every byte of the new folder from what was fetched.
part proofs/pack

import ./addresses
import ./answers { Version }
import ./contents
import ./document { Document, FileName, Slot }
import ./formats
import ./manifest
import ./manuals { Section, Wish }
import ./pieces { Piece, PieceId, Pieces, Shortlist }
import ./plan
import ./sharing { Choice, Demands }
import ./site { Site }

// What the user asked for. `pins` are addresses. There's a section for each manual, unless there's
// only one.
pub data Order {
  wishes: List<Wish>,
  pins: List<Text>,
  allowance: Size,
  home: Text,
  sections: List<Section> = [],
}

// Returns the position of the section that a page belongs to.
pub fn Order.section_of(self, page: Str) -> Int? {
  @sections.find_max_by(section => section.address.common_prefix(page).size)
}

// Returns the importance that pages start with. Each use of a name is worth 1, and so is a pin.
pub fn Order.seeds(self) -> Map<Text, F64> { @with_weights(Map.of(@pins, pin => (copy pin, 1.0))) }

// Adds the weight that the names give to each address.
fn Order.with_weights(self, take weights: Map<Text, F64>) -> Map<Text, F64> {
  for wish in @wishes {
    for target in wish.targets {
      weights.get_or_insert(target.address, 0.0) += F64(wish.uses) / F64(wish.targets.size)
    }
  }

  weights
}

pub type Pack {
  pub readonly files: Map<Text, List<u8>>,  // by name
  pub readonly names: Map<Text, FileName>,  // the file for each address that was kept
  pub readonly pages: Set<Text>,            // which of those addresses are pages
  pub readonly allowance: Size,
}
  claim total(@files) <= @allowance

spec fn total(files: Map<Text, List<u8>>) -> Int { files.values().sum(bytes => bytes.size) }

pub fn Pack.size(self) -> Int { @files.map((_, bytes) => Int(bytes.size)).sum() }

pub type Refusal = broken_pin(address: Text, problem: Text) | too_small(needed: Int) | no_page_fits

pub fn assemble(found: Site, order: Order) -> Pack {
  claim if succeeds { total(result.files) <= order.allowance }

  // Every pin is kept, and all that's kept has its file.
  claim if succeeds {
    every pin in order.pins { result.names.has(found.locate(pin)) }
  }

  // So is every first page, whatever else wants its room.
  claim if succeeds {
    last pieces.reserve returned reserved and every id in reserved {
      if id is :entry(address) { result.names.has(address) }
    }
  }

  claim if succeeds {
    every page in result.pages { result.names.has(page) }
  }

  claim if succeeds {
    every address, name in result.names {
      result.files.has(name) and is_named(found, address, name)
    }
  }

  // Every file is a whole copy of one that was fetched, and refers to a kept file for each need
  // that the server has.
  claim if succeeds { are_copies(found, result.names, result.files) }
  claim if succeeds { has_own_files(result.files) }

  // Neither first pages nor the list of names can cause the pins to be refused, since `needed`
  // leaves them out.
  claim if fails Refusal.too_small(needed) { needed > order.allowance }

  for pin in order.pins {
    if found.problem(pin) is some(problem) { fail Refusal.broken_pin(pin, problem) }
  }

  items = list_items(found, order)
  offered = pieces_for(found, items, order.sections)
  absent_page = contents.absent_page(order.home).into_text()
  own_size = absent_page.size + contents.bare_top_size
  room = order.allowance - own_size
  pins = routes_to(found, order.pins)
  pins_size = pieces.size_with_needs(offered, pins)
  demands = Demands {
    room,
    offered,
    reserved: pieces.reserve(offered, pins, shortlists(found, order, items), room),
    candidates: candidates_of(items),
    wishes: order.wishes,
    max_list_size: (room - pins_size) / 20,  // a twentieth of what the pins leave
    home: order.home,
  }

  Choice { kept, top } = demands.choose() catch plan.PinsTooLarge(_) {
    fail Refusal.too_small(own_size + pins_size)
  }

  (names, pages) = list_kept(found, items, kept)
  if pages.is_empty() { fail Refusal.no_page_fits }

  prove every address, name in names { kept.has(PieceId.file(name)) } by {
    entry_brings_its_file(found, items, offered, kept, address, name)
  }

  proof kept_files_are_ready(found, items, offered, kept, names)

  files = render(found, names, offered, kept.keys(), top, absent_page)
  Pack { files, names, pages, allowance: order.allowance }
}

// A picture has one name at all of its addresses, so the folder can't have two copies of it.
pub proof fn a_picture_has_one_name(picture: Document, places: (Text, Text), names: (Text, Text)) {
  require picture.extension != "html"
  require picture.is_named(places.0, names.0), picture.is_named(places.1, names.1)
  claim names.0 == names.1
}

// The folder's own files never take the place of one that was fetched.
pub proof fn own_names_are_free(stored: Document, address: Str, name: Str) {
  require stored.is_named(address, name)
  claim not is_own(name)
}

// Whether a file was fetched from `address`, and is stored under `name`.
spec fn is_named(found: Site, address: Str, name: Str) -> Bool {
  found.outcomes.get(address) is some(:file(version)) and version.document.is_named(address, name)
}

spec fn are_copies(found: Site, names: Map<Text, FileName>, files: Map<Text, List<u8>>) -> Bool {
  every name, bytes in files {
    is_own(name) or any address, outcome in found.outcomes {
      outcome is :file(version)
        and version.document.is_named(address, name)
        and is_copy(found, names, version.document, bytes)
    }
  }
}

spec fn is_own(name: Str) -> Bool {
  name == "index.html" or name == "tunnel-manifest.jsonl" or name == "not-in-this-pack.html"
}

spec fn has_own_files(files: Map<Text, List<u8>>) -> Bool {
  every name: Text {
    if is_own(name) { files.has(name) }
  }
}

// Each reference has its file's name if that's kept. Only a link, or a need that the server says
// it doesn't have, may have the absent page's instead.
spec fn is_copy(found: Site, names: Map<Text, FileName>, stored: Document, bytes: [u8]) -> Bool {
  stored.is_intact_in(bytes) and every slot in stored.slots {
    if names.get(found.locate(slot.address)) is some(name) {
      appears_at(bytes, name, slot.at)
    } else {
      can_do_without(found, slot) and appears_at(bytes, "not-in-this-pack.html", slot.at)
    }
  }
}

spec fn can_do_without(found: Site, slot: Slot) -> Bool {
  slot.role is :link or found.outcomes.get(found.locate(slot.address)) is some(:gone(_))
}

// Returns the file of each address that's kept, and which of them are pages.
fn list_kept(found: Site, items: [Item], kept: Set<PieceId>) -> (Map<Text, FileName>, Set<Text>) {
  proved require every item in items { is_fetched(found, item) }
  claim every item in items {
    if kept.has(PieceId.entry(item.address)) { result.0.has(item.address) }
  }

  claim every address, name in result.0 {
    kept.has(PieceId.entry(address)) and is_named(found, address, name)
  }

  claim every page in result.1 { result.0.has(page) }

  var names = Map<Text, FileName>(), pages = Set<Text>()
  for item in items {
    if not kept.has(PieceId.entry(item.address)) { continue }
    names[item.address] = item.file
    if item.is_page and kept.has(item.listed_by()) { pages.add(item.address) }
  }

  (names, pages)
}

// An address whose file can be displayed.
type Item {
  address: Text,
  version: read Version,
  file: FileName,
  importance: F64,
  is_page: Bool,
  is_pinned: Bool,
  section: Int?,
}

// Returns the items in the order that the contents page lists them.
fn list_items(found: Site, order: Order) -> List<Item> {
  claim every item in result { is_fetched(found, item) }

  pinned = Set.of(order.pins.map(pin => copy found.locate(pin)))
  var items = List<Item>()
  for address, importance in found.importance(order.seeds()) {
    some(:file(version)) = found.outcomes.get(address) else continue
    if found.problem(address) is not none { continue }

    // A PDF or a picture counts as a page if it's linked to.
    extension = version.document.extension
    is_pinned = pinned.has(address)
    is_page =
      is_pinned or extension == "html" or (importance > 0.0 and extension != formats.unknown)
    file = version.document.file_name(address)
    section = if is_page { order.section_of(address) } else { none }
    items.push(Item { address, version, file, importance, is_page, is_pinned, section })
  }

  items.sort_by(item => (item.section else 0, not item.is_pinned, -item.importance))
  items
}

// Returns the piece that pays for its row. A picture is a page only because something leads to it,
// so a page that just needs it doesn't pay.
fn Item.listed_by(self) -> PieceId {
  if @is_pinned or @version.document.extension == "html" {
    :entry(@address)
  } else {
    :row(@address)
  }
}

fn Item.contents_row(self) -> Text {
  if not @is_page { return "" }
  title = @version.document.title
  path = addresses.shorten(@address, addresses.origin(@address))
  contents.row(@file, if title.is_empty() { path } else { title }, @is_pinned).into_text()
}

fn pieces_for(found: Site, items: [Item], sections: [Section]) -> Pieces {
  proved require every item in items { is_fetched(found, item) }
  claim are_pieces_for(found, items, result)

  var offered = Map<PieceId, Piece>()
  for item in items {
    // Rows are written in the order of their pieces, so a heading goes in before its first row.
    var heading = List<PieceId>()
    if item.section is some(at) {
      heading.push(:heading(sections[at].address))
      offered[heading[0]] = Piece {
        needs: [],
        row: contents.heading(sections[at].address).into_text(),
      }
    }

    offered[PieceId.entry(item.address)] = Piece {
      needs: [:file(item.file)],
      line: manifest.line(item.address, item.file, item.version, found.maybe_cut.has(item.address)),
    }

    offered[PieceId.file(item.file)] = file_piece(found, item)
    offered[PieceId.page(item.address)] = Piece { needs: [item.listed_by()] }
    edit listing = offered.get_or_insert(item.listed_by(), Piece { needs: [:entry(item.address)] })
    listing.row = item.contents_row()
    listing.needs.append(heading)
  }

  for address, outcome in found.outcomes {
    :moved(next) = outcome else continue
    if found.is_dead(address) {
      line = manifest.redirect_line(address, found.locate(address))
      offered[PieceId.redirect(address)] = Piece { needs: [], line }
      continue
    }

    edit page = offered.get(PieceId.page(found.locate(address))) else continue
    page.needs.push(:redirect(address))
    offered[PieceId.redirect(address)] = Piece {
      needs: redirects_among(found, [next]),
      line: manifest.redirect_line(address, next),
    }
  }

  offered
}

// Returns the pieces that it takes to get from each of `starts` to its file, today and tomorrow.
fn routes_to(found: Site, starts: [Text]) -> List<PieceId> {
  claim every start in starts { result.has(PieceId.entry(found.locate(start))) }

  starts.map(start => PieceId.entry(found.locate(start))) + redirects_among(found, starts)
}

fn redirects_among(found: Site, starts: [Text]) -> List<PieceId> {
  starts
    .filter(start => found.outcomes.get(start) is some(:moved(_)))
    .map(start => PieceId.redirect(start))
}

fn file_piece(found: Site, item: Item) -> Piece {
  proved require is_fetched(found, item)
  claim is_file_piece(found, item.file, result)

  stored = item.version.document
  dead = stored.needs().filter(need => found.is_dead(need))
  needs = routes_to(found, found.live_needs(stored)) + redirects_among(found, dead)
  Piece { needs, document: stored }
}

// Returns what each manual may have as its first page. Like a pin, that pays only for the redirects
// on its own way there.
fn shortlists(found: Site, order: Order, items: [Item]) -> List<Shortlist> {
  var weights = Map<Text, F64>()
  for address, weight in order.with_weights(Map()) {
    weights.get_or_insert(found.locate(address), 0.0) += weight
  }

  named = items.filter(item => item.is_page and weights.has(item.address))
  ranked = named.sorted_by(item => (-rounded(weights[item.address]), item.address[..]))
  order.sections.map(section => {
    starts = section.named.keys().group_by(address => copy found.locate(address))
    ranked.filter_map(item => routes_to(found, try starts.get(item.address)) + [item.listed_by()])
  })
}

// Six sixths have to tie with one, though as floats they add up to less.
fn rounded(weight: F64) -> F64 { (weight * F64(1 << 30)).round() }

// A pinned page is kept anyway, so other pages' redirects to it only get room that's left over.
fn candidates_of(items: [Item]) -> Map<PieceId, F64> {
  Map.of(
    items.filter(item => item.is_page),
    item => (PieceId.page(item.address), if item.is_pinned { 0.0 } else { item.importance }),
  )
}

fn render(
  found: Site,
  names: Map<Text, FileName>,
  offered: Pieces,
  kept: [PieceId],
  top: Document,
  absent_page: Str,
) -> Map<Text, List<u8>> {
  proved require are_ready(found, names, offered, kept)
  claim total(result) <= pieces.total(offered, kept) + top.body.size + absent_page.size
  claim every id in kept {
    if id is :file(name) { result.has(name) }
  }

  claim are_copies(found, names, result) and has_own_files(result)

  var files = Map<Text, List<u8>>(), lines = List<u8>()
  var listing = top.render(slot => name_for(found, names, slot))
  for at, id in kept {
    invariant total(files) + lines.size + listing.size
      <= top.body.size + pieces.total(offered, kept[..at])
    invariant every done in 0..at {
      if kept[done] is :file(name) { files.has(name) }
    }

    invariant are_copies(found, names, files)

    piece = offered[id]
    listing.extend(piece.row)
    lines.extend(piece.line)
    if id is :file(name) and piece.document is some(stored) {
      files[name] = stored.render(slot => name_for(found, names, slot))
    }
  }

  files[contents.file_name] = listing
  files[manifest.file_name] = lines
  files[document.absent_name] = absent_page.bytes
  files
}

fn name_for(found: Site, names: Map<Text, FileName>, slot: Slot) -> FileName {
  names.get(found.locate(slot.address)) else document.absent_name
}
