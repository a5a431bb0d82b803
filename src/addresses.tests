test "every spelling of an address comes to the same one" {
  written = each(
    "http://a.org/~ann/caf%C3%A9",
    "HTTP://A.ORG.:80/~ann/café#menu",
    "http://a.org/x/../%7eann/./caf%c3%a9",
  )
  expect normalize(written) == "http://a.org/~ann/caf%C3%A9"
}

expect normalize("https://a.org:443") == "https://a.org/"

test "addresses that can serve different content stay apart" {
  written = each(
    "https://a.org/a/b",
    "http://www.a.org/a/b",
    "http://a.org:443/a/b",
    "http://a.org/A/b",
    "http://a.org/a%2Fb",
    "http://a.org/a/b/",
    "http://a.org/a/b?page=2",
  )
  expect normalize(written) == written
}

test "a part of an address isn't one" {
  expect normalize(each("", "/a", "a.org/a", "http://")) is none
}

test "normalizing twice changes nothing more" (picks: List<u8>) {
  pieces = ["%", "2", "e", "E", "5", "41", "/", ".", "?", "#", "é", " "]
  tail = picks.map(pick => pieces[pick % pieces.size]).join("")
  once = normalize("http://a.org/{tail}") else return
  expect normalize(once) == once
}

test "references are resolved, and those that need no capture are left out" {
  references = "logo.gif ../a.css /news/logo.gif //b.org MAILTO:ann@a.org data:,x http://[oops"
  expect resolve_all("http://a.org/news/", references)
    == ["http://a.org/news/logo.gif", "http://a.org/a.css", "http://b.org/", "http://[oops"]
}

expect origin("http://a.org:81/b/c") == "http://a.org:81" and origin("oops") == ""

expect normalize("http://a.org/?%%34%31") == "http://a.org/?%2541"
