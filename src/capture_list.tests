import ./samples { Drawn, list_of, site }

const header = "address,date,kind,label,visit,embeds\n"

test "pages come in order of date, and files aren't among them" {
  loaded = parse(
    header + """
      http://a.org/late,2002-01-01,page,L,v2,
      http://a.org/logo.gif,2001-01-01,image,G,v1,
      http://a.org/early,20010101120000,page,E,v1,
      """
  )
  expect loaded.pages.map(page => page.label) == ["E", "L"]
}

test "columns may come in any order and case, and a dash is no visit" {
  loaded = parse(
    "Label, Kind ,note,DATE,address,visit,embeds\r\nA,Page,hi, 2001-01-01 ,http://a.org/,-,\r\n"
  )
  expect loaded.pages[0].date.written == "2001-01-01" and loaded.pages[0].visit is none
}

test "a mistake is refused with its line" {
  expect parse("") fails BadList { line: 1, .. }
  expect parse("address,date,kind\n") fails BadList {
    line: 1,
    reason: "there's no column called label",
  }

  row = each(
    "http://a.org/,yesterday,page,A,v1,",
    "http://a.org/,2001-01-01,movie,A,v1,",
    "http://a.org/,2001-01-01,page,,v1,",
    "http://a.org/,2001-01-01,page,-,v1,",
    ",2001-01-01,page,A,v1,",
    "http://a.org/,2001-01-01",
    "a.org/,2001-01-01,page,A,v1,",
    "http://a.org/ok,2001-01-01,page,A,v1,other.gif",
  )
  expect parse("{header}http://a.org/ok,2001-01-01,page,A,v1,\n{row}\n") fails BadList {
    line: 3,
    ..,
  }
}

test "a capture is found under one spelling of its address, and a repeated row counts once" {
  rows = """
    http://a.org/logo.gif,2002-01-01,image,B,v2,
    HTTP://A.org:80/logo.gif,2001-01-01,image,A,v1,
    http://a.org/logo.gif,2001-01-01,image,A,v1,
    """
  loaded = parse(header + rows)
  expect loaded.history("http://a.org/logo.gif").map(file => file.label) == ["A", "B"]
  expect loaded.history("http://a.org/").is_empty()
}

test "every row is in its address's history, once, whatever the order of the list" (
  rows: List<(Bool, Drawn)>,
) {
  captures = rows.map(((is_a, drawn)) => drawn.to_capture(:image, if is_a { "a" } else { "b" }))
  loaded = parse(list_of(captures))
  for address in ["{site}a", "{site}b"] {
    var expected = List<Capture>()
    for one in captures.filter(one => one.address == address) { expected.push_unique(one) }
    expect loaded.history(address) == expected.sorted_by(one => one.date.earliest)
  }
}

test "files and links are relative to their page" {
  loaded = parse("address,date,kind,label,embeds,links\nhttp://a.org/b/,2001-01-01,page,A,x /y,..")
  expect loaded.pages[0].embeds == ["http://a.org/b/x", "http://a.org/y"]
  expect loaded.pages[0].links == ["http://a.org/"]
}

test "a damaged list is read or refused, without a panic" (position: u16, replacement: Text) {
  whole = "{header}http://a.org/%7e,20010101120000,page,A,v1,%41.gif ../b?%\n"
  at = position % whole.size
  _ = parse(whole[..at] + replacement + whole[at + 1..]) catch BadList(_) { return }
}

test "an address is refused for its host exactly when it's whole and only that isn't in ASCII" {
  (start, is_whole) =
    each(("http://", true), ("FTP://ann:pw@", true), ("", false), ("//", false), ("http:", false))
  host = each("a.org", "xn--mnchen-3ya.de", "münchen.de", "www.a.рф", "m%C3%BCnchen.de")
  rest = each("", ":81/", "/é", "?é@é", "#é")
  list = "{header}{start}{host}{rest},2001-01-01,page,A,v1,"
  if not is_whole {
    expect parse(list) fails BadList {
      line: 2,
      reason: "the address has to be whole, like http://example.org/",
    }
  } else if host is "a.org" | "xn--mnchen-3ya.de" {
    expect parse(list).pages.size == 1
  } else {
    expect parse(list) fails BadList {
      line: 2,
      reason: "the host has to be in ASCII, in its xn-- form",
    }
  }
}

test "a user name that isn't in ASCII isn't blamed on the host" {
  expect parse("{header}http://zoë@a.org/,2001-01-01,page,A,v1,") fails BadList {
    line: 2,
    reason: "the address has to be whole, like http://example.org/",
  }
}
