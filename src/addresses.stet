// Gives each file on a server one spelling, so that it's fetched and counted once.
import url

// `address` is a whole http or https URL without a fragment. `fragment` is as it was written,
// and may be empty.
pub data Target { address: Text, fragment: Text = "" }

// Resolves a reference as a browser would. Returns none unless it leads to an http or https URL.
pub fn resolve(base: Str, reference: Str) -> Target? {
  tidied = tidy(reference)
  (place, fragment) = tidied.cut('#')
  whole = try url.resolve(base, "{place}#")  // It refuses a space at the very end.
  parts = try url.parse(whole)
  scheme = try parts.normalized_scheme()
  usual_port = try default_port(scheme)
  plain = url.Parts {
    ..parts,
    port: if parts.port == usual_port { none } else { parts.port },
    path: if parts.path.is_empty() { "/" } else { parts.path },
    fragment: none,
  }

  Target { address: try plain.text(), fragment: fragment else "" }
}

table default_port(scheme: Str) -> u16? {
  "http"  => 80
  "https" => 443
  else    => none
}

// Browsers ignore tabs and line breaks, and take a backslash in a path for a slash.
fn tidy(reference: Str) -> Text {
  line = reference.trim().replace("\t", "").replace("\n", "").replace("\r", "")
  path_end = min(line.find_or_end('?'), line.find_or_end('#'))
  line[..path_end].replace("\\", "/") + line[path_end..]
}

// Returns bytes that are the same however an address is escaped, only for comparing it. An escaped
// / or ? stays escaped, and so does every %, so that %252F isn't taken for %2F.
pub fn unescape(address: Str) -> List<u8> {
  var plain = List<u8>(), at = 0
  while at < address.size {
    escaped = escape_at(address, at)
    byte = escaped else address[at]
    if byte == '%' or escaped is some('/' | '?') {
      plain.extend([byte].percent_encode())
    } else {
      plain.push(byte)
    }

    at += if escaped is none { 1 } else { 3 }
  }

  plain
}

fn escape_at(address: [u8], at: Size) -> u8? {
  ['%', high, low, ..] = address[at..] else return none
  u8(16 * (try high.to_digit(16)) + (try low.to_digit(16)))
}

// Returns the scheme, host and port of an address that `resolve` gave.
pub fn origin(address: Str) -> Text {
  (scheme, some(rest)) = address.cut_text("://") else panic("a resolved address has a host")
  "{scheme}://{rest.cut('/').0}"
}

// Leaves out the origin if it's `home`, since every byte in the folder counts.
pub fn shorten(address: Str, home: Str) -> Str {
  if address.strip_prefix(home) is some(path) and path.starts_with("/") { path } else { address }
}

pub fn lengthen(short: Str, home: Str) -> Text {
  if short.starts_with("/") { home + short } else { short }
}
