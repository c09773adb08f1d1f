// Turns a page, a drawing or a style sheet into a document that works without a network.
import html
import html/editing
import html/scan
import ./addresses { Target }
import ./css
import ./document { Document, Role }
import ./marks

// Raise this when a change here should reach files that are already packed. Otherwise they're kept
// as they are for as long as the server says that they're unchanged.
pub const edition = 1

// Goes in each page's head. It turns off inline event handlers, and marks links to absent pages.
pub const page_head = `<meta charset="utf-8">`
  + `<meta http-equiv="Content-Security-Policy" content="script-src 'none'">`
  + "\n{marks.for_text}"

// `moved_to` is set if the page does nothing but send the browser to another.
pub data Page { document: Document, moved_to: Text? }

// In each of these, `address` is the file's own, and `home` is the documentation server's origin.
pub fn page(source: Str, address: Str, home: Str) -> Page {
  head = editing.place_in_head(source)
  var writer = Writer("html", address, home)
  writer.styles.add(marks.for_text)
  writer.document.add("\u{feff}")  // A browser only looks for a charset in the first kilobyte.
  writer.add_markup(source[..head])
  writer.document.add(page_head)
  writer.add_markup(source[head..])
  Page { document: take writer.document, moved_to: take writer.moved_to }
}

pub fn drawing(source: Str, address: Str, home: Str) -> Document {
  var writer = Writer("svg", address, home)
  writer.add_markup(source)
  take writer.document
}

pub fn style_sheet(source: [u8], address: Str, home: Str) -> Document {
  var writer = Writer("css", address, home)
  writer.add_css(source, is_attribute: false)
  take writer.document
}

type Writer {
  document: Document,
  address: Str,
  home: Str,
  base: Text? = none,
  moved_to: Text? = none,
  styles: Set<Text> = Set(),  // the marks that the document has, or that its head will have
}

fn Writer.new(extension: Str, address: Str, home: Str) -> Writer {
  Writer { document: Document { extension }, address, home }
}

fn Writer.resolve(self, reference: Str) -> Target? {
  addresses.resolve(@base else @address, reference)
}

// Adds a slot for `reference`, or returns false if it should be left as it's written.
fn Writer.add_reference(edit self, role: Role, reference: Str) -> Bool {
  text = reference.trim()
  is_inline =
    ["data:", "about:"].any(scheme => text.first_bytes(scheme.size).equals_no_case_ascii(scheme))
  if text.is_empty() or text.starts_with("#") or is_inline { return false }
  target = @resolve(text)
  if role is :link and target is none and not names_a_file(text) { return false }

  // One that doesn't resolve still gets a slot, so that a link is marked as absent, and a need
  // makes its page incomplete.
  @document.add_reference(role, target else Target { address: "invalid:{text}" }, @home)
  true
}

// Tells a link to a file from one that's for another app, such as mailto:.
fn names_a_file(reference: Str) -> Bool {
  (scheme, some(_)) = reference.cut(':') else return true
  scheme.has('/') or scheme.lower_ascii() is "http" | "https" | "ftp" | "file"
}

fn Writer.add_css(edit self, source: [u8], is_attribute: Bool) {
  var copied = 0
  for reference in css.references(source) {
    @add_text(source[copied..reference.start], is_attribute)
    copied = if @add_reference(:need, reference.text) { reference.end } else { reference.start }
  }

  @add_text(source[copied..], is_attribute)
}

fn Writer.add_text(edit self, text: [u8], is_attribute: Bool) {
  if not is_attribute { return @document.add(text) }
  @document.add(text.replace("&", "&amp;").replace("\"", "&quot;").replace("<", "&lt;"))
}

fn Writer.add_markup(edit self, source: Str) {
  var rest = source
  while not rest.is_empty() { rest = rest[@add_tokens(rest)..] }
}

// Returns how much it read. It stops after XHTML's <script/>, which the tokenizer takes to be open.
fn Writer.add_tokens(edit self, source: Str) -> Size {
  var element = ""  // what the text that comes next is directly inside
  for span in editing.spans_of(source) {
    written = source[span.lo..span.hi]
    match span.token {
      :start(tag) => {
        if tag.name == "script" and tag.is_self_closing and not tag.foreign { return span.hi }
        element = if tag.is_self_closing { "" } else { copy @local_name(tag.name) }
        @obey(tag)
        if not is_dropped(tag) { @add_tag(tag, written) }
      }
      :end(name) => {
        element = ""
        if name is not "script" | "noscript" | "link" { @document.add(written) }
      }
      :text(_) => @add_contents(element, written)
      :comment(_) => @add_comment(written)
    }
  }

  source.size
}

// The tokenizer takes XML's instructions for comments.
fn Writer.add_comment(edit self, written: Str) {
  // An XML declaration may name an encoding that the text is no longer in.
  if written.starts_with("<?xml ") { return }
  if @document.extension != "svg" { return @document.add(written) }

  attributes =
    written.strip_prefix("<?xml-stylesheet")?.strip_suffix("?>") else return @document.add(written)
  [:start(tag)] = html.tokens("<link {attributes}>") else return @document.add(written)
  @document.add("<?xml-stylesheet")
  for (name, value) in tag.attributes { @add_attribute(name, value, meaning("link", name)) }
  @document.add("?>")
}

fn Writer.add_contents(edit self, element: Str, written: Str) {
  if element == "script" { return }
  if element == "style" { return @add_css(written, is_attribute: false) }
  if element == "title" and @document.title.is_empty() {
    @document.title = html.unescape(written).words().list().join(" ")
  }

  @document.add(written)
}

// Follows the two tags that say where things are.
fn Writer.obey(edit self, tag: html.Tag) {
  if tag.name == "base" and @base is none and tag.get("href") is some(href) {
    @base = @resolve(href)?.address
  }

  if refresh_target(tag) is some(reference)
      and @resolve(reference) is some(target)
      and target.address != @address {
    @moved_to = target.address
  }
}

// Reads <meta http-equiv="refresh" content="0; url=…">.
fn refresh_target(tag: html.Tag) -> Str? {
  if tag.name != "meta" or not (try tag.get("http-equiv")).equals_no_case_ascii("refresh") {
    return none
  }

  (delay, rest) = (try tag.get("content")).cut(';')
  if delay.trim() != "0" { return none }
  (try (try rest).cut('=').1).trim_chars(quotes)
}

const quotes = ascii_set(" '\"")

// Scripts go, and what stands in for them is shown. Icons and prefetches aren't part of the page.
fn is_dropped(tag: html.Tag) -> Bool {
  match tag.name {
    "script" | "noscript" | "base" => true
    "meta" => tag.get("http-equiv") is not none or tag.get("charset") is not none
    "link" => not (tag.get("rel") else "").lower_ascii().words().has("stylesheet")
    else => false
  }
}

type Meaning = reference(Role) | image_list | style | inline_page | form_target | dropped | other

// An integrity or crossorigin attribute would stop a browser from loading a file from a folder.
table meaning(element: Str, attribute: Str) -> Meaning {
  "a" or "area"                           | "href"                            => :reference(:link)
  "link" or "image" or "use" or "feimage" | "href"                            => :reference(:need)
  "object"                                | "data"                            => :reference(:frame)
  "iframe" or "frame" or "embed"          | "src"                             => :reference(:frame)
  _                                       | "src" or "poster" or "background" => :reference(:need)
  _                                       | "srcset"                          => :image_list
  _                                       | "style"                           => :style
  "iframe"                                | "srcdoc"                          => :inline_page
  "form"                                  | "action"                          => :form_target
  _                                       | "integrity" or "crossorigin"      => :dropped
  _                                       | _                                 => :other
}

// A drawing chooses its own prefixes, so it may write <a xlink:href> as <ns0:a ns1:href>.
fn Writer.local_name(self, name: Str) -> Str {
  if @document.extension == "svg" or name == "xlink:href" {
    name.cut(':').1 else name
  } else {
    name
  }
}

fn Writer.meaning_of(self, element: Str, attribute: Str) -> Meaning {
  meaning(@local_name(element), if @local_name(attribute) == "href" { "href" } else { attribute })
}

// Names are copied from `written` and not from `tag`, since their case matters in a drawing.
fn Writer.add_tag(edit self, tag: html.Tag, written: Str) {
  if tag.attributes.all(((name, _)) => @meaning_of(tag.name, name) is :other) {
    return @document.add(written)
  }

  var places = List<scan.Attribute>()
  first_slot = @document.slots.size
  scanned = scan.tag(written, written.find_or_end('<') + 1, edit places)
    else panic("the tokenizer found this tag")
  @document.add(written[..scanned.name_end])
  for place in places {
    name = written[place.name_start..place.name_end]
    value = html.unescape_attribute(written[place.value_start..place.value_end])
    @add_attribute(name, value, @meaning_of(tag.name, name.lower_ascii()))
  }

  @document.add(if tag.is_self_closing { "/>" } else { ">" })
  if @document.slots[first_slot..].any(slot => slot.role is :link) { @add_mark(tag) }
}

// Adds what it takes to mark the link that was just written, in case its page isn't kept.
fn Writer.add_mark(edit self, tag: html.Tag) {
  if tag.foreign or @document.extension == "svg" {
    @add_style(marks.for_drawing)
  } else if tag.name == "area" {
    labels = ["alt", "title", "href"].filter_map(name => tag.get(name))
    @document.add(`<span style="display:none">`)
    @add_text(labels.first_where(label => not label.is_blank()) else "", is_attribute: true)
    @document.add(" [absent] </span>")
    @add_style(marks.for_area)
  } else {
    @add_style(marks.for_text)
  }
}

fn Writer.add_style(edit self, style: Str) {
  if @styles.add(style) { @document.add(style) }
}

fn Writer.add_attribute(edit self, name: Str, value: Str, kind: Meaning) {
  if kind is :dropped { return }
  @document.add(" {name}=\"")
  match kind {
    :reference(role) => if not @add_reference(role, value) { @add_text(value, is_attribute: true) }
    :image_list => @add_image_list(value)
    :style => @add_css(value, is_attribute: true)
    :inline_page => @add_inline_page(value)
    :form_target => @document.add(document.absent_name)
    :dropped | :other => @add_text(value, is_attribute: true)
  }

  @document.add("\"")
}

// Adds a page that's written in an attribute. Its needs and links become the outer page's.
fn Writer.add_inline_page(edit self, source: Str) {
  var inner = Writer { ..Writer("html", @address, @home), base: @base }, copied = 0
  inner.add_markup(source)
  for slot in inner.document.slots {
    @add_text(inner.document.body[copied..slot.at], is_attribute: true)
    @document.slots.push(document.Slot { ..slot, at: @document.body.size })
    copied = slot.at
  }

  @add_text(inner.document.body[copied..], is_attribute: true)
}

const between_images = ascii_set(", \t\r\n")
const blank = ascii_set(" \t\r\n")

// Adds a srcset, such as "a.png, b.png 2x". An address there may have commas inside it.
fn Writer.add_image_list(edit self, value: Str) {
  var rest = value.trim_chars(between_images)
  while not rest.is_empty() {
    reference = rest[..rest.find_in(blank) else rest.size].trim_chars(",")
    (descriptor, after) = rest[reference.size..].cut(',')
    if not @add_reference(:need, reference) { @add_text(reference, is_attribute: true) }
    @add_text(descriptor, is_attribute: true)
    rest = (after else "").trim_chars(between_images)
    if not rest.is_empty() { @document.add(", ") }
  }
}
