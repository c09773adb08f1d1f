// Works out which links a browser would show with a mark. It shares nothing with the code that
// writes the marks, and knows only the few selectors that they use.
import html

// `file` is what the link opens, and `label` is its title attribute.
pub data Link { label: Text, file: Text, is_marked: Bool }

pub fn links(source: Str) -> List<Link> {
  tokens = html.tokens(source)
  trees = trees_of(tokens)
  var styles = List.filled(tokens.size + 1, Text()), found = List<Link>()
  for at, token in tokens {
    if token is :start(tag) and tag.name == "style" and tokens.get(at + 1) is some(:text(rules)) {
      styles[trees[at]].add(rules)
    }
  }

  for at, token in tokens {
    :start(tag) = token else continue
    if tag.get("srcdoc") is some(inner) { found.append(links(inner)) }
    if tag.name is not "a" | "area" { continue }
    href = tag.get("href") else tag.get("xlink:href") else continue
    css = styles[trees[at]]
    is_marked = if tag.name == "area" {
      has_rule(css, "area[href^=?]+span", href, "display:inline") and is_label(tokens[at + 1..])
    } else if tag.foreign {
      has_rule(css, "svg a[*|href^=?]", href, "outline:1px dashed")
        and has_rule(css, "svg a[*|href^=?] *", href, "text-decoration:line-through")
        and has_rule(css, "a[*|href^=?] text", href, "fill:#d22")
        and has_rule(css, "text a[*|href^=?]", href, "fill:#d22")
    } else {
      has_rule(css, "a[href^=?]::after", href, `content:"[absent]"`)
    }

    found.push(Link { label: tag.get("title") else "", file: href.cut('?').0, is_marked })
  }

  found
}

// Numbers the tree that each token is in. A style sheet reaches neither into a shadow tree nor out.
fn trees_of(tokens: [html.Token]) -> List<Int> {
  var open = List<Int>(), trees = List<Int>()
  for at, token in tokens {
    if token is :start(tag) and tag.name == "template" { open.push(at + 1) }
    if token is :end(name) and name == "template" { _ = open.pop() }
    trees.push(open.last() else 0)
  }

  trees
}

// Whether a rule with this selector makes the declaration. A ? stands for any start of `href`.
fn has_rule(css: Str, selector: Str, href: Str, declaration: Str) -> Bool {
  (before, some(after)) = selector.cut('?') else panic("a selector has a ?")
  for rule in css.split('}') {
    (selectors, some(declarations)) = rule.cut('{') else continue
    if not declarations.split(';').any(one => one.starts_with(declaration)) { continue }
    for written in selectors.split(',') {
      start = written.strip_prefix(before)?.strip_suffix(after) else continue
      if href.starts_with(start) { return true }
    }
  }

  false
}

fn is_label(tokens: [html.Token]) -> Bool {
  [:start(tag), :text(text), ..] = tokens else return false
  tag.name == "span" and tag.get("style") == "display:none" and text.contains("[absent]")
}
