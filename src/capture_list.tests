const header = "address,date,kind,label,visit\n"

test "pages come in order of date, and files aren't among them" {
  loaded = parse(
    header + """
      http://a.org/late,2002-01-01,page,L,v2
      http://a.org/logo.gif,2001-01-01,image,G,v1
      http://a.org/early,20010101120000,page,E,v1
      """
  )
  expect loaded.pages.map(page => page.label) == ["E", "L"]
}

test "columns may come in any order and case, and a dash is no visit" {
  loaded =
    parse("Label, Kind ,note,DATE,address,visit\r\nA,Page,hi, 2001-01-01 ,http://a.org/,-\r\n")
  expect loaded.pages[0].date.written == "2001-01-01" and loaded.pages[0].visit is none
}

test "a mistake is refused with its line" {
  expect parse("") fails BadList { line: 1, .. }
  expect parse("address,date,kind\n") fails BadList {
    line: 1,
    reason: "there's no column called label",
  }

  row = each(
    "http://a.org/,yesterday,page,A,v1",
    "http://a.org/,2001-01-01,movie,A,v1",
    "http://a.org/,2001-01-01,page,,v1",
    "http://a.org/,2001-01-01,page,-,v1",
    ",2001-01-01,page,A,v1",
    "http://a.org/,2001-01-01",
  )
  expect parse("{header}http://a.org/ok,2001-01-01,page,A,v1\n{row}\n") fails BadList {
    line: 3,
    ..,
  }
}
