// Works out every byte of the new folder from what was fetched.
import ./addresses
import ./contents
import ./document { FileName, Slot }
import ./formats
import ./index { Wish }
import ./manifest
import ./pieces { Piece, PieceId, Pieces }
import ./plan
import ./remote { Version }
import ./site { Site }

// What the user asked for. `pins` are addresses.
pub data Order { wishes: List<Wish>, pins: List<Text>, allowance: Size, home: Text }

// Returns the importance that pages start with. Each use of a name is worth 1, and so is a pin.
pub fn Order.seeds(self) -> Map<Text, F64> {
  var seeds = Map.of(@pins, pin => (copy pin, 1.0))
  for wish in @wishes {
    for target in wish.targets {
      seeds.get_or_insert(target.address, 0.0) += F64(wish.uses) / F64(wish.targets.size)
    }
  }

  seeds
}

pub type Pack {
  pub readonly files: Map<Text, List<u8>>,  // by name
  pub readonly names: Map<Text, FileName>,  // the file for each address that was kept
  pub readonly pages: Set<Text>,            // which of those addresses are pages
  pub readonly allowance: Size,
}
  claim total(@files) <= @allowance

spec fn total(files: Map<Text, List<u8>>) -> Int { files.values().sum(bytes => bytes.size) }

pub fn Pack.size(self) -> Int { @files.map((_, bytes) => Int(bytes.size)).sum() }

pub type Refusal = broken_pin(address: Text, problem: Text) | too_small(needed: Int) | no_page_fits

pub fn assemble(found: Site, order: Order) -> Pack {
  claim if succeeds { total(result.files) <= order.allowance }

  for pin in order.pins {
    if found.problem(pin) is some(problem) { fail Refusal.broken_pin(pin, problem) }
  }

  items = list_items(found, order)
  offered = pieces_for(found, items)
  pins = order.pins.map(pin => PieceId.entry(found.locate(pin)))
  absent_page = contents.absent_page(order.home).into_text()
  needed =
    absent_page.size + contents.top([], 0, order.home).body.size + pieces.room_for(offered, pins)

  // The list of names gets up to a twentieth of what the pins leave.
  top = contents.top(order.wishes, (order.allowance - needed) / 20, order.home)
  room = order.allowance - absent_page.size - top.body.size
  kept = pieces.choose(offered, pins, candidates_of(items), room) catch plan.PinsTooLarge(_) {
    fail Refusal.too_small(needed)
  }

  var names = Map<Text, FileName>(), pages = Set<Text>()
  for item in items {
    if not kept.has(PieceId.entry(item.address)) { continue }
    names[item.address] = item.file
    if item.is_page { pages.add(item.address) }
  }

  if pages.is_empty() { fail Refusal.no_page_fits }

  files = render(found, names, offered, kept.keys(), top, absent_page)
  Pack { files, names, pages, allowance: order.allowance }
}

// An address whose file can be displayed.
type Item {
  address: Text,
  version: read Version,
  file: FileName,
  importance: F64,
  is_page: Bool,
  is_pinned: Bool,
}

// Returns the items in the order that the contents page lists them.
fn list_items(found: Site, order: Order) -> List<Item> {
  pinned = Set.of(order.pins.map(pin => copy found.locate(pin)))
  var items = List<Item>()
  for address, importance in found.importance(order.seeds()) {
    some(:file(version)) = found.outcomes.get(address) else continue
    if found.problem(address) is not none { continue }

    // A PDF or a picture counts as a page if it's linked to.
    extension = version.document.extension
    is_pinned = pinned.has(address)
    is_page =
      is_pinned or extension == "html" or (importance > 0.0 and extension != formats.unknown)
    file = version.document.file_name(address)
    items.push(Item { address, version, file, importance, is_page, is_pinned })
  }

  items.sort_by(item => (not item.is_pinned, -item.importance))
  items
}

fn Item.contents_row(self) -> Text {
  if not @is_page { return "" }
  title = @version.document.title
  path = addresses.shorten(@address, addresses.origin(@address))
  contents.row(@file, if title.is_empty() { path } else { title }, @is_pinned).into_text()
}

fn pieces_for(found: Site, items: [Item]) -> Pieces {
  var offered = Map<PieceId, Piece>()
  for item in items {
    offered[PieceId.entry(item.address)] = Piece {
      needs: [:file(item.file)],
      line: manifest.line(item.address, item.file, item.version),
      row: item.contents_row(),
    }

    offered[PieceId.file(item.file)] = Piece {
      needs: item.version.document.needs().map(need => PieceId.entry(found.locate(need))),
      document: item.version.document,
    }
  }

  offered
}

fn candidates_of(items: [Item]) -> Map<PieceId, F64> {
  Map.of(items.filter(item => item.is_page), item => (PieceId.entry(item.address), item.importance))
}

fn render(
  found: Site,
  names: Map<Text, FileName>,
  offered: Pieces,
  kept: [PieceId],
  top: document.Document,
  absent_page: Str,
) -> Map<Text, List<u8>> {
  claim total(result) <= pieces.total(offered, kept) + top.body.size + absent_page.size

  var files = Map<Text, List<u8>>(), lines = List<u8>()
  var listing = top.render(slot => name_for(found, names, slot))
  for at, id in kept {
    invariant total(files) + lines.size + listing.size
      <= top.body.size + pieces.total(offered, kept[..at])

    piece = offered[id]
    listing.extend(piece.row)
    lines.extend(piece.line)
    if id is :file(name) and piece.document is some(stored) {
      files[name] = stored.render(slot => name_for(found, names, slot))
    }
  }

  files[contents.file_name] = listing
  files[manifest.file_name] = lines
  files[document.absent_name] = absent_page.bytes
  files
}

fn name_for(found: Site, names: Map<Text, FileName>, slot: Slot) -> FileName {
  if names.get(found.locate(slot.address)) is some(name) { return name }
  if slot.role is not :link { panic("the plan keeps all that a page needs") }
  document.absent_name
}
