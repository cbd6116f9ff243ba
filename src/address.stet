// Tidies URLs and says which of them are one web page, so that one page isn't two sources.
import url

// Drops the differences that never change which page a link goes to. Returns none unless it's http
// or https.
pub fn normalize(address: Str) -> Text? {
  escaped = try url.repair(address)
  parts = try url.parse(escaped)
  scheme = try parts.normalized_scheme()
  if scheme != "http" and scheme != "https" { return none }

  host = try parts.normalized_host()
  default_port = if scheme == "http" { 80 } else { 443 }
  path = url.remove_dot_segments(normalize_escapes(parts.path))
  query = parts.query.map(given => normalize_escapes(given))
  fragment = normalize_escapes(parts.fragment else "")
  url.Parts {
    raw_scheme: scheme,
    raw_host: host,
    port: if parts.port == default_port { none } else { parts.port },
    path: if path.is_empty() { "/" } else { path },
    query: if query is some(text) { text } else { none },
    fragment: if names_a_story(fragment) { fragment } else { none },
  }.text()
}

// Some sites choose the story by a fragment such as #/story/1. Any other is a place in the page.
fn names_a_story(fragment: Str) -> Bool {
  fragment.get(0) is some('/' | '!') and fragment.bytes.any(byte => byte is not '/' | '!')
}

// Returns a key that every link to a page shares. It's only for comparing, since a link may need
// what this leaves out. Returns none if `normalize` does.
pub fn page_of(address: Str) -> Text? {
  normal = try normalize(address)
  parts = try url.parse(normal)
  host = (try parts.raw_host).trim_prefix("www.")

  // The scheme doesn't count, so neither scheme's default port can.
  port = if parts.port is some(number) and number != 80 and number != 443 {
    ":{number}"
  } else {
    ""
  }

  query = (parts.query else "").split('&').filter(parameter => not is_tracking(parameter)).join("&")
  "{host}{port}{parts.path.trim_suffix("/")}?{query}#{parts.fragment else ""}"
}

fn is_tracking(parameter: Str) -> Bool {
  (name, _) = parameter.cut('=')
  name == "fbclid" or name == "gclid" or name.starts_with("utm_")
}

// Decodes each escape that isn't needed, such as %61 for "a", and writes the others in capitals.
fn normalize_escapes(text: Str) -> Text {
  (start, rest) = text.cut('%')
  var out = copy start
  for piece in (rest else return out).split('%') {
    if piece.bytes.slice(0, 2)?.parse_digits(16) is some(byte) {
      out.add("{[u8(byte)].percent_encode()}{piece[2..]}")
    } else {
      out.add("%25{piece}")  // A query may have a % that begins no escape.
    }
  }

  out
}
