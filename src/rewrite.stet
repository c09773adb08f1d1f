// Turns a page, a drawing or a style sheet into a document that works without a network.
import html
import html/editing
import html/scan
import ./addresses { Target }
import ./css
import ./document { Document, Role }
import ./marks
import ./xml_markup

// Raise this when a change here should reach files that are already packed. Otherwise they're kept
// as they are for as long as the server says that they're unchanged.
pub const edition = 2

// Goes in each page's head. It turns off inline event handlers, and marks links to absent pages.
pub const page_head = `<meta charset="utf-8">`
  + `<meta http-equiv="Content-Security-Policy" content="script-src 'none'">`
  + "\n{marks.for_text}"

// `moved_to` is set if the page does nothing but send the browser to another.
pub data Page { document: Document, moved_to: Text? }

// In each of these, `address` is the file's own, and `home` is the first manual's origin.
pub fn page(source: Str, address: Str, home: Str) -> Page {
  head = editing.place_in_head(source)
  var writer = Writer("html", address, home)
  writer.styles.add(marks.for_text)
  writer.document.add("\u{feff}")  // A browser only looks for a charset in the first kilobyte.
  writer.add_markup(source[..head])
  writer.document.add(page_head)
  writer.add_markup(source[head..])
  Page { document: take writer.document, moved_to: take writer.moved_to }
}

pub fn drawing(source: Str, address: Str, home: Str) -> Document {
  var writer = Writer("svg", address, home)
  writer.add_spans(source, xml_markup.spans(source))
  take writer.document
}

pub fn style_sheet(source: Str, address: Str, home: Str) -> Document {
  var writer = Writer("css", address, home)
  if not source.is_ascii() { writer.document.add("\u{feff}") }  // It overrules a @charset.
  writer.add_css(source, escape: false)
  take writer.document
}

type Writer {
  document: Document,
  address: Str,
  home: Str,
  base: Text? = none,
  moved_to: Text? = none,
  styles: Set<Text> = Set(),  // the marks that reach the place that's being written
}

fn Writer.new(extension: Str, address: Str, home: Str) -> Writer {
  Writer { document: Document { extension }, address, home }
}

fn Writer.resolve(self, reference: Str) -> Target? {
  addresses.resolve(@base else @address, reference)
}

// Rewrites `reference`, or returns false if it should be left as it's written.
fn Writer.add_reference(edit self, role: Role, reference: Str) -> Bool {
  text = reference.trim()
  if is_inline(text) { return false }
  target = @resolve(text)
  if role is :link and target is none and not names_a_file(text) { return false }

  if role is :need and target is some(own) and own.address == @address and own.fragment != "" {
    @document.add_fragment(role, own.fragment)  // It's a part of this file, such as an icon.
    return true
  }

  // One that doesn't resolve still gets a slot, so that a link is marked as absent, and a need
  // makes its page incomplete.
  @document.add_reference(role, target else Target { address: "invalid:{text}" }, @home)
  true
}

// Whether a reference is to nothing outside the file that it's in.
fn is_inline(reference: Str) -> Bool {
  reference.is_empty()
    or ["#", "data:", "about:", "javascript:"].any(
      start => reference.first_bytes(start.size).equals_no_case_ascii(start)
    )
}

fn has_needs(style: Str) -> Bool {
  css.references(style).any(reference => not is_inline(reference.text.trim()))
}

// Tells a link to a file from one that's for another app, such as mailto:.
fn names_a_file(reference: Str) -> Bool {
  (scheme, some(_)) = reference.cut(':') else return true
  scheme.has('/') or scheme.lower_ascii() is "http" | "https" | "ftp" | "file"
}

fn Writer.add_css(edit self, source: [u8], escape: Bool) {
  var copied = 0
  for reference in css.references(source) {
    @add_text(source[copied..reference.start], escape)
    copied = if @add_reference(:need, reference.text) { reference.end } else { reference.start }
    if copied == source.size { @document.add(" ") }  // An unclosed url( has nothing else to end it.
  }

  @add_text(source[copied..], escape)
}

fn Writer.add_text(edit self, text: [u8], escape: Bool) {
  if not escape { return @document.add(text) }
  @document.add(text.replace("&", "&amp;").replace("\"", "&quot;").replace("<", "&lt;"))
}

fn Writer.add_markup(edit self, source: Str) {
  @add_spans(source, without_templates(html_spans(source)))
}

// Leaves out XHTML's <script/>, which the tokenizer takes to be open.
fn html_spans(source: Str) -> List<editing.Span> {
  var spans = List<editing.Span>(), start = 0, lo = 0, tokens = html.tokenizer(source)
  while tokens.next() is some(token) {
    hi = start + tokens.position
    if token is :start(tag) and tag.name == "script" and tag.is_self_closing and not tag.foreign {
      start = hi
      tokens = html.tokenizer(source[hi..])
    } else {
      spans.push(editing.Span { lo, hi, token })
    }

    lo = hi
  }

  spans
}

// Only a script can show a template, unless it's a shadow tree.
fn without_templates(take spans: List<editing.Span>) -> List<editing.Span> {
  var shown = List<editing.Span>(), depth = 0
  for span in take spans {
    if span.is_start_tag("template") and (depth > 0 or span.attribute("shadowrootmode") is none) {
      depth += 1
    } else if depth == 0 {
      shown.push(span)
    } else if span.is_end_tag("template") {
      depth -= 1
    }
  }

  shown
}

fn Writer.is_drawing(self) -> Bool { @document.extension == "svg" }

fn Writer.add_spans(edit self, source: Str, spans: [editing.Span]) {
  var parent: read html.Tag? = none  // what the text that comes next is directly inside
  var open = List<Bool>()            // in a drawing, whether each open element was kept
  for span in spans {
    // A style sheet reaches neither into a shadow tree nor out of one.
    if span.is_start_tag("template") or span.is_end_tag("template") { @styles.clear() }

    written = source[span.lo..span.hi]
    match span.token {
      :start(tag) => {
        parent = if tag.is_self_closing { none } else { tag }
        @obey(tag)
        is_kept = not @is_dropped(tag)
        if is_kept { @add_tag(tag, written) }
        if @is_drawing() and not tag.is_self_closing { open.push(is_kept) }
      }
      :end(name) => {
        parent = none
        if open.pop() else (name is not "script" | "noscript" | "link") { @document.add(written) }
      }
      :text(_) => if parent is some(tag) {
        @add_contents(tag, written)
      } else {
        @document.add(written)
      }
      :comment(_) => @add_comment(written)
    }
  }
}

// XML's instructions count as comments.
fn Writer.add_comment(edit self, written: Str) {
  // An XML declaration may name an encoding that the text is no longer in.
  if written.words().first() == "<?xml" { return }
  if not @is_drawing() { return @document.add(written) }

  attributes =
    written.strip_prefix("<?xml-stylesheet")?.strip_suffix("?>") else return @document.add(written)
  link = "<link {attributes}>"
  var places = List<scan.Attribute>()
  if scan.tag(link, "<".size, edit places) is none { return @document.add(written) }
  @document.add("<?xml-stylesheet")
  @add_attributes("link", link, places)
  @document.add("?>")
}

fn Writer.add_contents(edit self, parent: html.Tag, written: Str) {
  element = @local_name(parent.name)
  if element == "script" { return }
  if element == "style" {
    if not (parent.foreign or @is_drawing()) { return @add_css(written, escape: false) }
    if xml_markup.is_cdata(written) {
      inside = written.trim_suffix("]]>")
      @add_css(inside, escape: false)
      return @document.add(written[inside.size..])
    }

    style = html.unescape(written)
    if has_needs(style) { return @add_css(style, escape: true) }
  }

  if element == "title" and @document.title.is_empty() {
    @document.title = html.unescape(written).words().list().join(" ")
  }

  @document.add(written)
}

// Follows the two tags that say where things are.
fn Writer.obey(edit self, tag: html.Tag) {
  if tag.name == "base" and @base is none and tag.get("href") is some(href) {
    @base = @resolve(href)?.address
  }

  if refresh_target(tag) is some(reference)
      and @resolve(reference) is some(target)
      and target.address != @address {
    @moved_to = target.address
  }
}

// Reads <meta http-equiv="refresh" content="0; url=…">.
fn refresh_target(tag: html.Tag) -> Str? {
  if tag.name != "meta" or not (try tag.get("http-equiv")).equals_no_case_ascii("refresh") {
    return none
  }

  content = (try tag.get("content")).trim()
  delay = content[..try content.find_in(after_delay)]
  if delay.is_empty() or not delay.cut('.').0.trim_chars("0").is_empty() { return none }
  rest = content[content.skip(delay.size, after_delay)..]
  (label, value) = rest.cut('=')
  quoted = if label.trim().equals_no_case_ascii("url") { value else rest } else { rest }
  reference = quoted.trim_chars(quotes)
  if reference.is_empty() { none } else { reference }
}

const after_delay = ascii_set(";, \t\r\n")
const quotes = ascii_set(" '\"")

// Scripts go, and what stands in for them is shown. Icons and prefetches aren't part of the page.
fn Writer.is_dropped(self, tag: html.Tag) -> Bool {
  match @local_name(tag.name) {
    "script" | "noscript" | "base" => true
    "meta" => tag.get("http-equiv") is not none or tag.get("charset") is not none
    "link" => not (tag.get("rel") else "").lower_ascii().words().has("stylesheet")
    else => false
  }
}

type Meaning = reference(Role) | image_list | style | inline_page | form_target | dropped | other

// An integrity or crossorigin attribute would stop a browser from loading a file from a folder.
table meaning(element: Str, attribute: Str) -> Meaning {
  "a" or "area"                             | "href"                            => :reference(:link)
  "link" or "image" or "use" or "feimage"   | "href"                            => :reference(:need)
  "lineargradient" or "radialgradient"      | "href"                            => :reference(:need)
  "pattern" or "filter" or "textpath"       | "href"                            => :reference(:need)
  "mpath"                                   | "href"                            => :reference(:need)
  "img" or "image" or "input"               | "src"                             => :reference(:need)
  "video" or "audio" or "source" or "track" | "src"                             => :reference(:need)
  "video"                                   | "poster"                          => :reference(:need)
  "body" or "table" or "tr" or "td" or "th" | "background"                      => :reference(:need)
  "thead" or "tbody" or "tfoot"             | "background"                      => :reference(:need)
  "object"                                  | "data"                            => :reference(:frame)
  "iframe" or "frame" or "embed"            | "src"                             => :reference(:frame)
  "img" or "image" or "source"              | "srcset"                          => :image_list
  _                                         | "style" or "fill" or "stroke"     => :style
  _                                         | "filter" or "mask" or "clip-path" => :style
  _                                         | "marker-start" or "marker-mid"    => :style
  _                                         | "marker-end" or "cursor"          => :style
  "iframe"                                  | "srcdoc"                          => :inline_page
  "form"                                    | "action"                          => :form_target
  "button" or "input"                       | "formaction"                      => :form_target
  _                                         | "integrity" or "crossorigin"      => :dropped
  _                                         | _                                 => :other
}

// A drawing chooses its own prefixes, so it may write <a xlink:href> as <ns0:a ns1:href>.
fn Writer.local_name(self, name: Str) -> Str {
  if @is_drawing() or name == "xlink:href" { name.cut(':').1 else name } else { name }
}

fn Writer.meaning_of(self, element: Str, attribute: Str) -> Meaning {
  meaning(@local_name(element), if @local_name(attribute) == "href" { "href" } else { attribute })
}

// Names are copied from `written` and not from `tag`, since their case matters in a drawing.
fn Writer.add_tag(edit self, tag: html.Tag, written: Str) {
  if tag.attributes.all(((name, _)) => @meaning_of(tag.name, name) is :other) {
    return @document.add(written)
  }

  var places = List<scan.Attribute>()
  first_slot = @document.slots.size
  scanned = scan.tag(written, written.find_or_end('<') + 1, edit places)
    else panic("the tokenizer found this tag")
  @document.add(written[..scanned.name_end])
  @add_attributes(tag.name, written, places)
  @document.add(if tag.is_self_closing { "/>" } else { ">" })
  if @document.slots[first_slot..].any(slot => slot.role is :link) { @add_mark(tag) }
}

// Adds what it takes to mark the link that was just written, in case its page isn't kept.
fn Writer.add_mark(edit self, tag: html.Tag) {
  if tag.foreign or @is_drawing() {
    @add_style(marks.for_drawing)
  } else if tag.name == "area" {
    labels = ["alt", "title", "href"].filter_map(name => tag.get(name))
    @document.add(`<span style="display:none">`)
    @add_text(labels.first_where(label => not label.is_blank()) else "", escape: true)
    @document.add(" [absent] </span>")
    @add_style(marks.for_area)
  } else {
    @add_style(marks.for_text)
  }
}

fn Writer.add_style(edit self, style: Str) {
  if @styles.add(style) { @document.add(style) }
}

fn Writer.add_attributes(edit self, element: Str, tag: Str, places: [scan.Attribute]) {
  names = places.map(place => tag[place.name_start..place.name_end])
  kinds = names.map(name => @meaning_of(element, name.lower_ascii()))
  for at, place in places {
    (name, kind) = (names[at], kinds[at])

    // A frame's src is only for browsers that don't know srcdoc.
    if kind is :dropped or (kind is :reference(:frame) and kinds.has(:inline_page)) { continue }
    @document.add(" {name}=\"")
    @add_value(tag[place.value_start..place.value_end], kind)
    @document.add("\"")
  }
}

// A value that has no slot is copied as it's written, since a drawing may define its own entities.
fn Writer.add_value(edit self, written: Str, kind: Meaning) {
  value = html.unescape_attribute(written)
  match kind {
    :reference(role) => if @add_reference(role, value) { return }
    :style => if has_needs(value) { return @add_css(value, escape: true) }
    :image_list => return @add_image_list(value)
    :inline_page => return @add_inline_page(value)
    :form_target => return @document.add(document.absent_name)
    :dropped | :other => {}
  }

  @document.add(written.replace("\"", "&quot;"))
}

// Adds a page that's written in an attribute. Its needs and links become the outer page's.
fn Writer.add_inline_page(edit self, source: Str) {
  var inner = Writer { ..Writer("html", @address, @home), base: @base }, copied = 0
  inner.add_markup(source)
  for slot in inner.document.slots {
    @add_text(inner.document.body[copied..slot.at], escape: true)
    @document.slots.push(document.Slot { ..slot, at: @document.body.size })
    copied = slot.at
  }

  @add_text(inner.document.body[copied..], escape: true)
}

const between_images = ascii_set(", \t\r\n")
const blank = ascii_set(" \t\r\n")

// Adds a srcset, such as "a.png, b.png 2x". An address there may have commas inside it.
fn Writer.add_image_list(edit self, value: Str) {
  var rest = value.trim_chars(between_images)
  while not rest.is_empty() {
    reference = rest[..rest.find_in(blank) else rest.size].trim_chars(",")
    (descriptor, after) = rest[reference.size..].cut(',')
    if not @add_reference(:need, reference) { @add_text(reference, escape: true) }
    @add_text(descriptor, escape: true)
    rest = (after else "").trim_chars(between_images)
    if not rest.is_empty() { @document.add(", ") }
  }
}
