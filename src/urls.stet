// All the rules for a URL: which are accepted, how one is saved, and which lead to one web page, so
// that one page isn't two sources. A *page* is always the key that `page_of` gives.
import error
import url
import ./unseen

// A URL as a request gives it. What's unseen at its ends is no part of it.
pub type Given = Text where unseen.trim(it).size <= 4_000, "must have at most 4000 bytes"

// Returns the URL in the form that's saved, or fails with a 400 if the desk doesn't accept it.
pub fn read(given: Given) -> Text {
  normal = error.check_field(
    "url",
    normalize(unseen.trim(given)),
    "must be an http or https URL, with its host in ASCII",
  )

  error.check_field("url", Given.of(normal), "can't be over 4,000 bytes once it's escaped")
}

// The page of a URL that `read` returned, which always has one.
pub fn page_of_accepted(address: Str) -> Text {
  page_of(address) else panic("a normalized URL is still valid")
}

// Drops the differences that never change which page a link goes to. Returns none unless it's http
// or https.
fn normalize(address: Str) -> Text? {
  escaped = try url.repair(address)
  parts = try url.parse(escaped)
  scheme = try parts.normalized_scheme()
  if scheme != "http" and scheme != "https" { return none }

  host = try parts.normalized_host()
  default_port = if scheme == "http" { 80 } else { 443 }
  path = url.remove_dot_segments(normalize_escapes(parts.path))
  query = parts.query.map(given => normalize_escapes(given))
  fragment = normalize_escapes(parts.fragment else "")
  url.Parts {
    raw_scheme: scheme,
    raw_host: host,
    port: if parts.port == default_port { none } else { parts.port },
    path: if path.is_empty() { "/" } else { path },
    query: if query is some(text) { text } else { none },
    fragment: if names_a_story(fragment) { fragment } else { none },
  }.text()
}

// Some sites choose the story by a fragment such as #/story/1. Any other is a place in the page.
fn names_a_story(fragment: Str) -> Bool {
  fragment.get(0) is some('/' | '!') and fragment.bytes.any(byte => byte is not '/' | '!')
}

// Returns a key that every link to a page shares. It's only for comparing, since a link may need
// what this leaves out. Returns none if `normalize` does.
pub fn page_of(address: Str) -> Text? {
  normal = try normalize(address)
  parts = try url.parse(normal)
  host = (try parts.raw_host).trim_prefix("www.")

  // The scheme doesn't count, so neither scheme's default port can.
  port = if parts.port is some(number) and number != 80 and number != 443 {
    ":{number}"
  } else {
    ""
  }

  query = (parts.query else "").split('&').filter(parameter => not is_tracking(parameter)).join("&")
  "{host}{port}{parts.path.trim_suffix("/")}?{query}#{parts.fragment else ""}"
}

fn is_tracking(parameter: Str) -> Bool {
  (name, _) = parameter.cut('=')
  name == "fbclid" or name == "gclid" or name.starts_with("utm_")
}

// Decodes each escape that isn't needed, such as %61 for "a", and writes the others in capitals.
fn normalize_escapes(text: Str) -> Text {
  (start, rest) = text.cut('%')
  var out = copy start
  for piece in (rest else return out).split('%') {
    if piece.bytes.slice(0, 2)?.parse_digits(16) is some(byte) {
      out.add("{[u8(byte)].percent_encode()}{piece[2..]}")
    } else {
      out.add("%25{piece}")  // A query may have a % that begins no escape.
    }
  }

  out
}
