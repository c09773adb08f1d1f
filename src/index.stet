// The documentation server's index, which says which pages describe each name.
import html
import json
import ./addresses { Target }

pub type Index {
  pub readonly address: Text,  // its own, after any redirects
  pub readonly is_json: Bool,
  by_name: Map<Text, Set<Target>> = Map(),
  by_tail: Map<Text, Set<Target>> = Map(),  // `a.b.c` is here as `b.c` and as `c`
  // The part of `by_tail` whose labels start with "(". An exact name doesn't hide these.
  in_brackets: Map<Text, Set<Target>> = Map(),
}

// Reads a JSON object from names to addresses, or else an HTML page of links. `address` is the
// index's own. Returns none if it has no names.
pub fn parse(source: Str, address: Str) -> Index? {
  var index = Index { address, is_json: source.trim().starts_with("\{") }
  if index.is_json {
    for name, reference in try json.try_decode<Map<Text, Text>>(source) {
      index.add(name, try addresses.resolve(address, reference))
    }
  } else {
    index.add_links(source)
  }

  if index.by_name.is_empty() { none } else { index }
}

fn Index.add_links(edit self, source: Str) {
  var base = copy @address, open_link: Target? = none, label = ""
  for token in html.tokenizer(source) {
    match token {
      :start(tag) => if tag.get("href") is some(href)
          and addresses.resolve(base, href) is some(target) {
        if tag.name == "base" { base = target.address }
        if tag.name == "a" {
          open_link = target
          label.clear()
        }
      }
      :text(text) => if open_link is not none { label.add(text) }
      :end(name) => if name == "a" and open_link.take() is some(target) { @add_link(label, target) }
      :comment(_) => {}
    }
  }
}

// Sphinx and others put the full name only in the fragment, as in
// <a href="json.html#json.loads">loads() (in module json)</a>. A name's further places have only
// the part in brackets for a label.
fn Index.add_link(edit self, label: Str, target: Target) {
  @add(label.cut('(').0.words().list().join(" "), target)
  fragment = target.fragment.percent_decode() else target.fragment
  name = fragment.trim_prefix("module-")
  @add(name, target)
  if label.trim().starts_with("(") {
    for tail in tails(name)[1..] { @in_brackets.get_or_insert(tail, Set()).add(target) }
  }
}

fn Index.add(edit self, name: Str, target: Target) {
  if name.is_empty() { return }
  @by_name.get_or_insert(name, Set()).add(target)
  for tail in tails(name)[1..] { @by_tail.get_or_insert(tail, Set()).add(target) }
}

pub const separators = ascii_set(".:")

// Returns the name, and then what's left as each qualifier is taken off its front.
pub fn tails(name: Str) -> List<Str> {
  var all: List<Str> = [name], rest = name
  while rest.find_in(separators) is some(at) {
    rest = rest[rest.skip(at, separators)..]
    if not rest.is_empty() { all.push(rest) }
  }

  all
}

// Returns the places that describe `name`. A project and an index often qualify a name differently,
// so it takes the longest tail of the name that the index has.
pub fn Index.look_up(self, name: Str) -> List<Target> {
  for tail in tails(name) {
    found = @look_up_whole(tail)
    if not found.is_empty() { return found }
  }

  []
}

// Like `look_up`, but the index has to have all of the name, so that a typo finds nothing.
pub fn Index.look_up_whole(self, name: Str) -> List<Target> {
  found = @by_name.get(name) else @by_tail.get(name) else return []
  if @in_brackets.get(name) is some(further) { found.union(further).keys() } else { found.keys() }
}

// Whether two reads gave the same index, as far as `names` go. Some of its other links may have a
// token or a time in them, but a page that has few of its names is something else.
pub fn Index.agrees_with(self, other: Index, names: [Text]) -> Bool {
  common = @by_name.count((name, _) => other.by_name.has(name))
  2 * common > max(@by_name.size, other.by_name.size)
    and names.all(name => @look_up(name) == other.look_up(name))
}
