// Gives each address one spelling, so that two captures of it can't pass for different addresses.
import url

const unreserved =
  ascii_set_where(c => c is 'a'..='z' | 'A'..='Z' | '0'..='9' | '-' | '.' | '_' | '~')

// What RFC 3986 allows in a path or a query without an escape.
const allowed = ascii_set_where(c => unreserved.has(c) or "!$%&'()*+,/:;=?@".bytes.has(c))
const printable = ascii_set_where(c => c is '!'..='~')
const slash = ascii_set_where(c => c == '/')
const either_slash = ascii_set(`/\`)
const ends_authority = ascii_set(`/\?#`)

// Returns none unless `written` is a whole address, with a scheme and a host.
pub fn normalize(written: Str) -> Text? {
  resolved = try url.resolve(written, written)
  parts = try url.parse(resolved)
  scheme = try parts.normalized_scheme()
  var address = "{scheme}://"
  if parts.userinfo is some(user) { address.add("{user}@") }
  address.add(try parts.normalized_host())
  if parts.port is some(number) and some(number) != default_port(scheme) {
    address.add(":{number}")
  }

  address.add(if parts.path.is_empty() { "/" } else { normalize_escapes(parts.path) })
  if parts.query is some(query) { address.add("?{normalize_escapes(query)}") }
  address
}

table default_port(scheme: Str) -> u16? {
  "http"  => 80
  "https" => 443
  else    => none
}

// Turns %7e into ~, %c3 into %C3 and | into %7C, which are the same to a server.
fn normalize_escapes(written: Str) -> Text {
  text = written.percent_encode(keep: allowed)
  if not text.has('%') { return text }
  var normal = ""
  for index, piece in text.split('%').list() {
    if index == 0 {
      normal.add(piece)
    } else if piece.slice(0, 2) is some(digits) and digits.parse_digits(16) is some(code) {
      byte = u8(code)
      if unreserved.has(byte) { normal.push(byte) } else { normal.add("%{digits.upper_ascii()}") }
      normal.add(piece[2..])
    } else {
      normal.add("%25{piece}")
    }
  }

  normal
}

// Returns the bytes that this text stands for. A % that starts no escape stands for itself.
pub fn unescape(text: Str) -> List<u8> {
  if not text.has('%') { return copy text.bytes }
  normalize_escapes(text).bytes.percent_decode() else panic("each % now starts an escape")
}

// Returns the addresses that a capture of `base` means by these references, once each. One that's
// too broken to read is kept as it is, so that it turns up as a gap or a dead link.
pub fn resolve_all(base: Str, references: Str) -> List<Text> {
  var found = Set<Text>()
  for reference in references.words() {
    (scheme, rest) = split_scheme(reference)
    if scheme is some("about" | "data" | "javascript" | "mailto" | "tel") { continue }
    is_web = scheme is none | some("http" | "https")
    whole = url.resolve(base, if is_web { as_browsers_read(base, scheme, rest) } else { reference })
    found.add(whole.map(address => normalize(address) else address) else reference)
  }

  found.keys()
}

// Returns the scheme in lowercase, and what follows it. 10:30.html has a colon, but no scheme.
fn split_scheme(reference: Str) -> (Text?, Str) {
  (name, some(rest)) = reference.cut(':') else return (none, reference)
  is_scheme = name.bytes.first() is some('a'..='z' | 'A'..='Z')
    and name.bytes.all(c => c is 'a'..='z' | 'A'..='Z' | '0'..='9' | '+' | '-' | '.')
  if is_scheme { (name.lower_ascii(), rest) } else { (none, reference) }
}

// Old pages have references that browsers follow and RFC 3986 rejects, such as images\logo.gif and
// http:news.html. This rewrites one so that both read it alike.
fn as_browsers_read(base: Str, scheme: Text?, rest: Str) -> Text {
  path_end = min(rest.find_or_end('?'), rest.find_or_end('#'))
  path = rest[..path_end].replace(`\`, "/")
  own_scheme = base.cut(':').0
  start = if path.starts_with("//") or (scheme is some(other) and other != own_scheme) {
    "{scheme else own_scheme}://{path.trim_start_chars(slash)}"
  } else if path.is_empty() or path.starts_with("/") {
    path
  } else {
    "./{path}"
  }

  "{start}{rest[path_end..]}".percent_encode(keep: printable)
}

// Returns the part before the path, such as http://example.org.
pub fn origin(address: Str) -> Str {
  (scheme, some(rest)) = address.cut_text("://") else return ""
  address[..scheme.size + "://".size + rest.find_or_end('/')]
}

// Returns the host without one leading www., by which an address is inside the site or outside it.
// The address may be a reference that was too broken to normalize, such as //a.org:99999/.
pub fn site_host(address: Str) -> Text? {
  (scheme, rest) = split_scheme(address)

  // Under these schemes, a browser takes any number of slashes before the host.
  after_slashes = if scheme is none | some("ftp" | "http" | "https") {
    rest.trim_start_chars(either_slash)
  } else {
    try rest.strip_prefix("//")
  }

  host_in(after_slashes).trim_prefix("www.")
}

// Whether `written` has a scheme and a host, and that host isn't in ASCII.
pub fn has_non_ascii_host(written: Str) -> Bool {
  (some(_), rest) = split_scheme(written) else return false
  rest.strip_prefix("//") is some(after_slashes) and not host_in(after_slashes).is_ascii()
}

// Reads the host from what follows an address's //, without testing that any of it is valid.
fn host_in(rest: Str) -> Text {
  authority = rest[..rest.find_in(ends_authority) else rest.size]
  host_and_port = authority.cut_last('@').1 else authority

  // An IPv6 address has colons of its own, in brackets.
  end = host_and_port.find(']').map(at => at + 1) else host_and_port.find_or_end(':')
  host = host_and_port[..end]
  (host.percent_decode() else host).lower_ascii().trim_suffix(".")
}
