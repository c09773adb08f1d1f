// Finds the files that a style sheet needs.
import html/css_syntax

// `start..end` is where the reference is written, without its quotes or brackets.
pub data Reference { start: Size, end: Size, text: Text }

const blank = ascii_set(" \t\r\n\u{c}")

// Returns the references in url(…), @import and image-set(…), in order.
pub fn references(css: [u8]) -> List<Reference> {
  var found = List<Reference>(), at = 0
  var brackets = List<List<u8>>()  // the name before each bracket that's open
  var previous = List<u8>()        // the last token, in lower case
  while at < css.size {
    start = at
    at = token_end(css, start, is_in_url: previous == "(".bytes and is_inside(brackets, "url"))
    token = css[start..at]
    if blank.has(token[0]) or token.starts_with("/*") { continue }

    if token[0] == '(' {
      brackets.push(previous)
    } else if token[0] == ')' {
      _ = brackets.pop()
    } else if token[0] is '"' | '\'' {
      is_reference = previous == "@import".bytes
        or ["url", "image-set", "-webkit-image-set"].any(name => is_inside(brackets, name))
      if is_reference and token.size >= 2 and token.last() == token[0] {
        found.push(reference(css, start + 1, at - 1))
      }
    } else if is_inside(brackets, "url") and previous == "(".bytes {
      found.push(reference(css, start, start + token.trim_end().size))
    } else if token.equals_no_case_ascii("@namespace") {
      at += css_syntax.find_outside(css[at..], ";")  // Its URL is only a name.
    }

    previous = token.lower_ascii()
  }

  found
}

fn is_inside(brackets: [List<u8>], name: Str) -> Bool {
  brackets.last() is some(innermost) and innermost == name.bytes
}

fn token_end(css: [u8], start: Size, is_in_url: Bool) -> Size {
  rest = css[start..]
  if blank.has(rest[0]) { return css.skip(start, blank) }
  if is_in_url and rest[0] is not '"' | '\'' | ')' {
    var end = start
    while end < css.size and css[end] != ')' {
      end += if css[end] == '\\' { 2 } else { 1 }
    }

    return min(end, css.size)
  }

  if rest.starts_with("/*") {
    return if rest[2..].find_bytes("*/") is some(size) { start + size + 4 } else { css.size }
  }

  if rest[0] == '@' or css_syntax.is_ident_byte(rest[0]) {
    return start + 1 + css_syntax.name_size(rest[1..])
  }

  css_syntax.skip_token(css, start)
}

fn reference(css: [u8], start: Size, end: Size) -> Reference {
  Reference { start, end, text: unescape(css[start..end]) }
}

const hex_digits = ascii_set("0123456789abcdefABCDEF")

fn unescape(written: [u8]) -> Text {
  var plain = List<u8>(), rest = written
  while rest.cut('\\') is (before, some(escape)) {
    plain.extend(before)
    digits = escape.first_items(6).skip(0, hex_digits)
    if escape[..digits].parse_digits(16) is some(code) {
      plain.extend("{Char.of(u32(code)) else '\u{fffd}'}")
      rest = escape[digits..].strip_prefix(" ") else escape[digits..]
    } else {
      plain.extend(escape.first_items(1))
      rest = escape[min(1, escape.size)..]
    }
  }

  plain.extend(rest)
  plain.utf8_lossy()
}
