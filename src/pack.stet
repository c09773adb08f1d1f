// Works out every byte of the new folder from what was fetched.
import ./addresses
import ./contents
import ./document { FileName, Slot }
import ./formats
import ./index { Wish }
import ./manifest
import ./plan { Candidate, Part }
import ./remote { Version }
import ./site { Site }

// What the user asked for. `pins` are addresses.
pub data Order { wishes: List<Wish>, pins: List<Text>, allowance: Size, home: Text }

// Returns the importance that pages start with. Each use of a name is worth 1, and so is a pin.
pub fn Order.seeds(self) -> Map<Text, F64> {
  var seeds = Map.of(@pins, pin => (copy pin, 1.0))
  for wish in @wishes {
    for target in wish.targets {
      seeds.get_or_insert(target.address, 0.0) += F64(wish.uses) / F64(wish.targets.size)
    }
  }

  seeds
}

pub data File { name: Text, bytes: List<u8> }

// `pages` has the addresses of the pages that were kept.
pub type Pack {
  pub readonly files: List<File>,
  pub readonly pages: Set<Text>,
  pub readonly allowance: Size,
}
  claim @files.sum(file => file.bytes.size) <= @allowance

pub fn Pack.size(self) -> Int { @files.sum(file => file.bytes.size) }

pub type Refusal = broken_pin(address: Text, problem: Text) | too_small(needed: Int) | no_page_fits

pub fn assemble(found: Site, order: Order) -> Pack {
  claim if succeeds { result.files.sum(file => file.bytes.size) <= order.allowance }

  for pin in order.pins {
    if found.problem(pin) is some(problem) { fail Refusal.broken_pin(pin, problem) }
  }

  items = list_items(found, order)
  parts = parts_for(found, items)
  pins = order.pins.map(pin => position_of(found, items, pin))
  absent_page = contents.absent_page(order.home).into_text()
  overhead = absent_page.size + contents.top([], 0, order.home).body.size

  // The list of names gets up to a twentieth of what the pins leave.
  spare = order.allowance - overhead - plan.size_of(parts, plan.bundle(parts, pins))
  top = contents.top(order.wishes, spare / 20, order.home)
  room = order.allowance - absent_page.size - top.body.size
  kept = plan.choose(parts, pins, candidates_of(items), room) catch plan.PinsTooLarge(pinned) {
    fail Refusal.too_small(overhead + pinned.size)
  }

  chosen = items.values().filter(item => kept.has(item.position))
  pages = Set.of(chosen.filter(item => item.is_page).map(item => copy item.address))
  if pages.is_empty() { fail Refusal.no_page_fits }

  var files = render(found, chosen, top)
  files.push(File { name: document.absent_name, bytes: absent_page.into_bytes() })
  if files.sum(file => file.bytes.size) > order.allowance {
    panic("a file is larger than was planned")
  }

  Pack { files, pages, allowance: order.allowance }
}

// An address whose file can be displayed. Its `position` is the same among the items and the parts.
type Item {
  position: Size,
  address: Text,
  version: read Version,
  file: FileName,
  importance: F64,
  is_page: Bool,
  is_pinned: Bool,
}

fn list_items(found: Site, order: Order) -> Map<Text, Item> {
  pinned = Set.of(order.pins.map(pin => copy found.locate(pin)))
  var items = Map<Text, Item>()
  for address, importance in found.importance(order.seeds()) {
    some(:file(version)) = found.outcomes.get(address) else continue
    if found.problem(address) is not none { continue }

    // A PDF or a picture counts as a page if it's linked to.
    extension = version.document.extension
    is_pinned = pinned.has(address)
    is_page =
      is_pinned or extension == "html" or (importance > 0.0 and extension != formats.unknown)
    file = version.document.file_name(address)
    items[address] = Item {
      position: items.size,
      address,
      version,
      file,
      importance,
      is_page,
      is_pinned,
    }
  }

  items
}

fn Item.manifest_line(self) -> Text { manifest.line(@address, @file, @version) }

fn Item.contents_row(self) -> Text {
  if not @is_page { return "" }
  title = @version.document.title
  path = addresses.shorten(@address, addresses.origin(@address))
  contents.row(@file, if title.is_empty() { path } else { title }, @is_pinned).into_text()
}

fn position_of(found: Site, items: Map<Text, Item>, address: Str) -> Size {
  items.get(found.locate(address))?.position else panic("a file that has no problem is an item")
}

// An item's part is just its lines in the manifest and the contents. Its file is a part of its own,
// since several items may have the same one.
fn parts_for(found: Site, items: Map<Text, Item>) -> List<Part> {
  var parts = List<Part>(), files = Map<Text, Part>()
  for _, item in items {
    files[item.file] = Part { size: item.version.document.body.size }
    var needs = item.version.document.needs().map(need => position_of(found, items, need))
    needs.push(items.size + (files.position(item.file) else panic("it was just added")))
    parts.push(Part { size: item.manifest_line().size + item.contents_row().size, needs })
  }

  parts + files.values()
}

fn candidates_of(items: Map<Text, Item>) -> List<Candidate> {
  items.values()
    .filter(item => item.is_page)
    .map(item => Candidate { part: item.position, importance: item.importance })
}

fn render(found: Site, chosen: [Item], top: document.Document) -> List<File> {
  names = Map.of(chosen, item => (copy item.address, copy item.file))
  var listing = top.render(slot => name_for(found, names, slot))
  var files = List<File>(), written = Set<Text>(), lines = ""
  for item in chosen.sorted_by(each => (not each.is_pinned, -each.importance)) {
    listing.extend(item.contents_row())
    lines.add(item.manifest_line())
    if not written.add(item.file) { continue }
    files.push(File {
      name: item.file,
      bytes: item.version.document.render(slot => name_for(found, names, slot)),
    })
  }

  files.push(File { name: contents.file_name, bytes: listing })
  files.push(File { name: manifest.file_name, bytes: lines.into_bytes() })
  files
}

fn name_for(found: Site, names: Map<Text, FileName>, slot: Slot) -> FileName {
  if names.get(found.locate(slot.address)) is some(name) { return name }
  if slot.role is not :link { panic("the plan keeps all that a page needs") }
  document.absent_name
}
