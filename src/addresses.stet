// Gives each address one spelling, so that two captures of it can't pass for different addresses.
import url

const unreserved =
  ascii_set_where(c => c is 'a'..='z' | 'A'..='Z' | '0'..='9' | '-' | '.' | '_' | '~')

// What RFC 3986 allows in a path or a query without an escape.
const allowed = ascii_set_where(c => unreserved.has(c) or "!$%&'()*+,/:;=?@".bytes.has(c))

// Returns none unless `written` is a whole address, with a scheme and a host.
pub fn normalize(written: Str) -> Text? {
  resolved = try url.resolve(written, written)
  parts = try url.parse(resolved)
  scheme = try parts.normalized_scheme()
  var address = "{scheme}://"
  if parts.userinfo is some(user) { address.add("{user}@") }
  address.add(try parts.normalized_host())
  if parts.port is some(number) and some(number) != default_port(scheme) {
    address.add(":{number}")
  }

  address.add(if parts.path.is_empty() { "/" } else { normalize_escapes(parts.path) })
  if parts.query is some(query) { address.add("?{normalize_escapes(query)}") }
  address
}

table default_port(scheme: Str) -> u16? {
  "http"  => 80
  "https" => 443
  else    => none
}

// Turns %7e into ~, %c3 into %C3 and | into %7C, which are the same to a server.
fn normalize_escapes(written: Str) -> Text {
  text = written.percent_encode(keep: allowed)
  if not text.has('%') { return text }
  var normal = ""
  for index, piece in text.split('%').list() {
    if index == 0 {
      normal.add(piece)
    } else if piece.slice(0, 2) is some(digits) and digits.parse_digits(16) is some(code) {
      byte = u8(code)
      if unreserved.has(byte) { normal.push(byte) } else { normal.add("%{digits.upper_ascii()}") }
      normal.add(piece[2..])
    } else {
      normal.add("%25{piece}")
    }
  }

  normal
}

// Returns the addresses that a capture of `base` means by these references, once each. One that's
// too broken to read is kept as it is, so that it turns up as a gap or a dead link.
pub fn resolve_all(base: Str, references: Str) -> List<Text> {
  var found = Set<Text>()
  for reference in references.words() {
    if needs_no_capture(reference) { continue }
    whole = url.resolve(base, reference)
    found.add(whole.map(address => normalize(address) else address) else reference)
  }

  found.keys()
}

fn needs_no_capture(reference: Str) -> Bool {
  (scheme, some(_)) = reference.cut(':') else return false
  scheme.lower_ascii() is "about" | "data" | "javascript" | "mailto" | "tel"
}

// Returns the part before the path, such as http://example.org.
pub fn origin(address: Str) -> Str {
  (scheme, some(rest)) = address.cut_text("://") else return ""
  address[..scheme.size + "://".size + rest.find_or_end('/')]
}
