// Gives each web page one URL, so that one page isn't two sources.
import url

// Drops the differences that never make it another page. Returns none unless it's http or https.
pub fn normalize(address: Str) -> Text? {
  escaped = try url.repair(address)
  parts = try url.parse(escaped)
  scheme = try parts.normalized_scheme()
  if scheme != "http" and scheme != "https" { return none }

  host = try parts.normalized_host()
  default_port = if scheme == "http" { 80 } else { 443 }
  path = url.remove_dot_segments(normalize_escapes(parts.path))
  query = parts.query.map(given => normalize_escapes(given))
  url.Parts {
    raw_scheme: scheme,
    raw_host: host,
    port: if parts.port == default_port { none } else { parts.port },
    path: if path.is_empty() { "/" } else { path },
    query: if query is some(text) { text } else { none },
  }.text()
}

// Decodes each escape that isn't needed, such as %61 for "a", and writes the others in capitals.
fn normalize_escapes(text: Str) -> Text {
  (start, rest) = text.cut('%')
  var out = copy start
  for piece in (rest else return out).split('%') {
    if piece.bytes.slice(0, 2)?.parse_digits(16) is some(byte) {
      out.add("{[u8(byte)].percent_encode()}{piece[2..]}")
    } else {
      out.add("%25{piece}")  // A query may have a % that begins no escape.
    }
  }

  out
}
