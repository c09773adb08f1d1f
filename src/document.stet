// A file as it's stored in the folder. Each reference in it is rewritten as NAME?ADDRESS#FRAGMENT,
// where NAME is a file in the folder, and a browser ignores the ADDRESS.
//
// All names are equally long, so a document's size is known before it's decided which of its links
// will be kept. And since the addresses stay, the folder is its own cache for the next run.
import codec
import sha256
import ./addresses { Target }

// The page that a link leads to if its own page isn't kept.
pub const absent_name = "not-in-this-pack.html"
const name_size = 21

pub type FileName = Text where it.size == name_size

// A document can be displayed without what it links to, but not without what it needs. A `frame` is
// a need that may be a page itself.
pub type Role = link | need | frame

// A place in a document's body for a file's name.
pub data Slot { at: Size, role: Role, address: Text }

pub data Document { extension: Text, title: Text = "", body: List<u8> = [], slots: List<Slot> = [] }

// These need no escaping in an attribute, a srcset or CSS.
const plain_in_address = ascii_set_where(c => c.is_letter() or c.is_digit() or "-._~/:".has(c))
const plain_or_escaped = ascii_set_where(c => plain_in_address.has(c) or c == '%')

pub fn Document.add(edit self, bytes: [u8]) { @body.extend(bytes) }

// `home` is the origin that the absent page puts back in front of a short address.
pub fn Document.add_reference(edit self, role: Role, target: Target, home: Str) {
  @slots.push(Slot { at: @body.size, role, address: target.address })
  @add("{absent_name}?{addresses.shorten(target.address, home).percent_encode(plain_in_address)}")
  @add_fragment(role, target.fragment)
}

// Returns a restored document as it would have been written for `home`.
pub fn Document.rehomed(self, home: Str) -> Document {
  var moved = Document { extension: @extension, title: @title }, copied = 0
  for slot in @slots {
    moved.add(@body[copied..slot.at])
    moved.add_reference(slot.role, Target { address: slot.address }, home)
    copied = @body.skip(slot.at + name_size + "?".size, plain_or_escaped)
  }

  moved.add(@body[copied..])
  moved
}

// Only a need can be in CSS or a srcset. Any other is in an attribute, and keeps its spelling,
// since a browser may look for just that.
pub fn Document.add_fragment(edit self, role: Role, fragment: Str) {
  if fragment.is_empty() { return }
  var escaped = "#"
  if role is :need {
    escaped.add(fragment.percent_encode(plain_or_escaped))
  } else {
    escaped.add_html_escaped(fragment)
  }

  @add(escaped)
}

// Returns the addresses that it refers to in this role, each once.
pub fn Document.references(self, role: Role) -> List<Text> {
  claim every slot in @slots { slot.role != role or result.has(slot.address) }

  var found = Set<Text>()
  for at, slot in @slots {
    invariant every done in 0..at { @slots[done].role != role or found.has(@slots[done].address) }

    if slot.role == role { found.add(slot.address) }
  }

  prove every address in found { found.keys().has(address) }
  found.keys()
}

pub fn Document.needs(self) -> List<Text> {
  claim every slot in @slots { slot.role is :link or result.has(slot.address) }

  @references(:need) + @references(:frame)
}

// Whether each slot has room for a name, inside the body and before the next slot.
fn Document.has_room_for_names(self) -> Bool {
  every at, slot in @slots {
    slot.at + name_size <= @body.size and (at == 0 or @slots[at - 1].at + name_size <= slot.at)
  }
}

// Whether `bytes` differ from the body only in its slots.
pub spec fn Document.is_intact_in(self, bytes: [u8]) -> Bool {
  bytes.size == @body.size and every at in 0..bytes.size {
    bytes[at] == @body[at] or any slot in @slots { slot.at <= at < slot.at + name_size }
  }
}

// Returns the body with a name in each slot.
pub fn Document.render(self, name_for: fn(Slot) -> FileName) -> List<u8> {
  require @has_room_for_names()
  claim result.size == @body.size
  claim @is_intact_in(result)
  claim every slot in @slots { appears_at(result, name_for(slot), slot.at) }

  var bytes = copy @body
  for done, slot in @slots {
    invariant @is_intact_in(bytes)  // Only slots are written to.
    invariant every at in 0..done { appears_at(bytes, name_for(@slots[at]), @slots[at].at) }

    overwrite(edit bytes, slot.at, name_for(slot))
  }

  bytes
}

fn overwrite(edit bytes: List<u8>, start: Size, name: [u8]) {
  proved require start + name.size <= bytes.size
  claim bytes.size == (old bytes).size and appears_at(bytes, name, start)
  claim every at in 0..bytes.size {
    start <= at < start + name.size or bytes[at] == (old bytes)[at]
  }

  for offset, byte in name { bytes[start + offset] = byte }
}

pub fn Document.digest(self) -> Text {
  var hash = sha256.Sha256.new()
  hash.add("{@extension} {@title.size} {@title} {@slots.size}\n")
  for slot in @slots { hash.add("{slot.at} {slot.role.name} {slot.address}\n") }
  codec.hex(hash.digest_with(@body)[..12])
}

// A page is named after its address, so that a bookmark outlives a refresh. Any other file is named
// after its contents, so that a picture that's served at several addresses is stored once.
pub fn Document.file_name(self, address: Str) -> FileName {
  hash = if @extension == "html" { codec.hex(sha256.sha256(address)) } else { @digest() }
  "{hash[..name_size - @extension.size - 1]}.{@extension}"
}

pub spec fn Document.is_named(self, address: Str, name: Str) -> Bool {
  @file_name(address) returns _ and @file_name(address) == name
}

// Whether `file_name` could have given this name.
pub fn is_file_name(name: Str) -> Bool {
  (hash, some(_)) = name.cut('.') else return false
  name.size == name_size and hash.size >= 15 and hash.bytes.all(c => c is '0'..='9' | 'a'..='f')
}

// All that it takes to turn a rendered file back into its document.
pub data Outline {
  extension: Text,
  title: Text,
  links: List<Size>,  // the positions of the slots
  needs: List<Size>,
  frames: List<Size> = [],
  digest: Text,
}

pub fn Document.outline(self) -> Outline {
  Outline {
    extension: @extension,
    title: @title,
    links: @positions(:link),
    needs: @positions(:need),
    frames: @positions(:frame),
    digest: @digest(),
  }
}

fn Document.positions(self, role: Role) -> List<Size> {
  @slots.filter_map(slot => if slot.role == role { some(slot.at) } else { none })
}

// Undoes `render`. Returns none if the file or the outline has been damaged.
pub fn restore(outline: Outline, take rendered: List<u8>, home: Str) -> Document? {
  var slots = List<Slot>()
  for at in outline.links { slots.push(try read_slot(rendered, at, :link, home)) }
  for at in outline.needs { slots.push(try read_slot(rendered, at, :need, home)) }
  for at in outline.frames { slots.push(try read_slot(rendered, at, :frame, home)) }
  slots.sort_by(slot => slot.at)

  var restored = Document {
    extension: outline.extension,
    title: outline.title,
    body: rendered,
    slots,
  }

  if not restored.has_room_for_names() { return none }
  restored.body = restored.render(_ => absent_name)
  if restored.digest() == outline.digest { restored } else { none }
}

// Returns the needs that it was `rendered` without.
pub fn Document.absent_needs(self, rendered: [u8]) -> List<Text> {
  @slots
    .filter(slot => slot.role is not :link and rendered[slot.at..].starts_with(absent_name))
    .map(slot => copy slot.address)
}

fn read_slot(rendered: [u8], at: Size, role: Role, home: Str) -> Slot? {
  rest = try rendered.slice(at + name_size + "?".size, rendered.size)
  decoded = try rest[..rest.skip(0, plain_or_escaped)].percent_decode()
  Slot { at, role, address: addresses.lengthen(try decoded.utf8(), home) }
}
