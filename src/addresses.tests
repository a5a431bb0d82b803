test "every spelling of an address comes to the same one" {
  written = each(
    "http://a.org/~ann/caf%C3%A9",
    "HTTP://A.ORG.:80/~ann/café#menu",
    "http://a.org/x/../%7eann/./caf%c3%a9",
  )
  expect normalize(written) == "http://a.org/~ann/caf%C3%A9"
}

expect normalize("https://a.org:443") == "https://a.org/"

test "addresses that can serve different content stay apart" {
  written = each(
    "https://a.org/a/b",
    "http://www.a.org/a/b",
    "http://a.org:443/a/b",
    "http://a.org/A/b",
    "http://a.org/a%2Fb",
    "http://a.org/a/b/",
    "http://a.org/a/b?page=2",
  )
  expect normalize(written) == written
}

test "a part of an address isn't one" {
  expect normalize(each("", "/a", "a.org/a", "http://")) is none
}

// These mean something in a URL, so a server can tell them from their escapes (RFC 3986).
const delimiters = "!#$%&'()*+,/:;=?@\\"

test "neither a fragment, nor escaping what isn't a delimiter, makes another address" (
  picks: List<(u8, Bool)>,
  fragment: List<u8>,
) {
  characters = ["é"] + List.filled_by(95, at => "%{(32 + at).hex(2)}".percent_decode() else "")
  plain = characters.filter(character => not delimiters.contains(character))
  var written = each("http://a.org/x", "http://a.org/?x")
  var respelled = copy written
  for (pick, is_escaped) in picks {
    character = plain[pick % plain.size]
    written.add(character)
    respelled.add(
      if is_escaped {
        "%{character.bytes.map(byte => "{byte.hex(2)}").join("%")}"
      } else {
        character
      }
    )
  }

  tail = fragment.map(pick => characters[pick % characters.size]).join("")
  expect normalize("{written}x") is some(address) and normalize("{respelled}x#{tail}x") == address
}

test "normalizing twice changes nothing more" (picks: List<u8>) {
  pieces = ["%", "2", "e", "E", "5", "41", "/", ".", "?", "#", "é", " "]
  tail = picks.map(pick => pieces[pick % pieces.size]).join("")
  once = normalize("http://a.org/{tail}") else return
  expect normalize(once) == once
}

test "references are resolved, and those that need no capture are left out" {
  references = "logo.gif ../a.css /news/logo.gif //b.org MAILTO:ann@a.org data:,x http://[oops"
  expect resolve_all("http://a.org/news/", references)
    == ["http://a.org/news/logo.gif", "http://a.org/a.css", "http://b.org/", "http://[oops"]
}

test "a reference that names no scheme or host leads to its page's own site" (picks: List<u8>) {
  pieces = ["a", "1", ":", "/", "\\", ".", "?", "#", "%", "=", "@", "[", "é", "\x01", "\x7f"]
  start = each("1", "=", "_", ":", ".", "?", "/a", "\\a", "http:a")
  reference = start + picks.map(pick => pieces[pick % pieces.size]).join("")
  expect resolve_all("http://a.org/news/", reference) is [address]
    and address.starts_with("http://a.org/")
    and normalize(address) == address
}

// The answers are those of the WHATWG URL Standard.
test "a reference leads where it does in a browser" {
  (reference, address) = each(
    (`..\a\b.gif?c\d`, "http://a.org/a/b.gif?c%5Cd"),
    (`\\b.org\c`, "http://b.org/c"),
    ("///b.org", "http://b.org/"),
    ("HTTP:/a", "http://a.org/a"),
    ("http:a:b", "http://a.org/news/a:b"),
    ("http:", "http://a.org/news/today?1"),
    ("#top", "http://a.org/news/today?1"),
    ("?2", "http://a.org/news/today?2"),
    ("https:b.org", "https://b.org/"),
    ("ftp://b.org/c", "ftp://b.org/c"),
    ("news:a.b", "news:a.b"),
  )
  expect resolve_all("http://a.org/news/today?1", reference) == [address]
}

expect origin("http://a.org:81/b/c") == "http://a.org:81" and origin("oops") == ""

expect normalize("http://a.org/?%%34%31") == "http://a.org/?%2541"

test "a reference that's too broken to normalize still has the host that a browser would read" {
  reference = each("ftp:a.org/x", `ftp://A.org\x`, "http://%61.org/", "https:www.a.org.:99999")
  expect resolve_all("http://b.org/", reference) is [kept] and site_host(kept) == "a.org"
}

expect site_host("news:a.org") is none and site_host("file:///a.org/x") == ""
