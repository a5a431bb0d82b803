// How gaps and dead links are counted and explained, on the screen and in both exports.
import system { FakeDisk }
import ./desk {
  Desk, clear, escape, has_lines, missing_names, page_down, path_of, right, unlinked_list,
  with_column,
}
import ./samples { DrawnSite, list_of }
import ./wording

with Fs, Disk, FileInfo, FileControl = FakeDisk.new()

test "a reference that a browser would follow is no gap or dead link" {
  var desk = Desk.new("""
    address,date,kind,label,visit,embeds,links
    http://a.org/,2001-01-01,page,H,v1,images\\logo.gif,10:30.html http:10:30.html
    http://a.org/10:30.html,2001-01-01,page,T,v1,,
    http://a.org/images/logo.gif,2001-01-01,image,L,v1,,
    """)
  expect desk.press("n\r{right}f\r").contains("!0 ✗0 0 dead links")
}

test "a list with no links column says that links weren't checked, until it has one" {
  var desk = Desk.new(each(copy unlinked_list, with_column(unlinked_list, "outlinks", "lost.html")))
  expect desk.press("n\r1").contains("!0 ✗1 links not checked")
  expect has_lines(desk.press("{right}r"), ["Gaps: 1", "Dead links: not checked"])
  expect has_lines(desk.press("{escape}\r"), ["✗ /l.gif", "Dead links: not checked"])
  expect not desk.press("{escape}").contains("Dead links")
  html = desk.export("html")
  expect html.contains("1 gap") and html.contains("links not checked")
  expect html.contains("Not checked: the list has no links column.")
  expect not html.contains("0 dead links")
  rows: List<Str> = [
    "record,page,address,status,date,label,visit,identical_before,identical_after,spread_seconds",
    "page,http://a.org/,http://a.org/,has_gaps,2001-03-04,h1,,,,0",
    "file,http://a.org/,http://a.org/l.gif,gap,,,,,,",
    "links,http://a.org/,,not_checked,,,,,,",
  ]
  expect desk.export("csv").lines() == rows

  desk = Desk.new(with_column(unlinked_list, "Links", "-"))
  expect desk.press("").contains("!0 ✗1 0 dead links") and desk.labels(1) == ["h1"]
  expect desk.export("csv").lines() == rows[..3]
  expect desk.export("html").contains("0 dead links")
}

test "dead links are counted if the list has a links column, and else are said to be unchecked" (
  drawn: DrawnSite,
  moves: u8,
) {
  (column, is_checked) = each(("links", true), (" LINKS ", true), ("link", false), ("", false))
  list = list_of(drawn.captures()).replace(",links\n", ",{column}\n")
  var desk = Desk.new(list, (110, 60))
  pages = Int(moves % 4)
  lane = desk.press("n{clear}2001-03-04\r{"1".repeat(pages)}")
  expect lane.contains("dead link") == is_checked
  expect lane.contains("links not checked") != is_checked

  // An unsorted page has no dead links to check for.
  expect not desk.press("\r").contains("Dead links")
  sheet = desk.press("{escape}{right}\r")
  expect sheet.contains("Dead links: not checked") == (pages > 0 and not is_checked)
  expect desk.press("{escape}r").contains("Dead links: not checked") != is_checked

  _ = desk.press(escape)
  html = desk.export("html")
  expect html.contains("dead link") == is_checked
  expect html.contains("links not checked") != is_checked
  expect html.ends_with("<p>Not checked: the list has no links column.</p>\n</html>\n")
    != is_checked

  by_page = desk.export("csv").split_text("\npage,").list()[1..].map(rows => copy rows)
  expect by_page.size == pages
  for rows in by_page {
    expect rows.count("not_checked") == if is_checked { 0 } else { 1 }
    expect is_checked or rows.trim().ends_with("\nlinks,{rows.cut(',').0},,not_checked,,,,,,")
  }
}

test "a narrow lane doesn't cut short that links weren't checked" {
  files = List.filled_by(1000, at => "{at}.gif").join(" ")
  var desk = Desk.new(unlinked_list.replace("l.gif", files), (80, 24))
  expect has_lines(desk.press("n\r1n2002-01-01\r"), ["!0 ✗1000 links not", "checked"])
}

// Expects the report and the HTML export to give each address this reason.
fn Desk.expect_causes(edit self, addresses: Str, cause: Str) {
  report = @press("{right}r").lines()
  _ = @press(escape)
  html = @export("html")
  for address in addresses.words() {
    name = wording.short_address(@app.site, address)
    expect report.find_where(line => line.contains("✗ {name} ")) is some(at)
      and report[at + 1].contains("{cause};")
    expect html.contains("<tr><td>{address}</td><td>{cause}</td>")
  }
}

test "a dead link is outside the site only if nothing on its host was captured" {
  inside = "https://a.org/ http://www.a.org/news http://a.org:8080/x ftp://anon@a.org/f.zip "
    + "http://ads.example/click"
  outside = "http://news.a.org/ http://wwwa.org/ http://b.org/"
  var desk = Desk.new(
    """
      address,date,kind,label,embeds,links
      http://a.org/,2001-03-04,page,h1,,{inside} {outside}
      http://ads.example/b.gif,2001-03-04,image,b1,,
      """,
    (100, 40),
  )
  expect desk.press("n\r1").contains("8 dead links")
  desk.expect_causes(inside, "never captured")
  desk.expect_causes(outside, "outside the site")
  expect desk.export("csv").lines()[2..].map(row => copy row)
    == inside.words().map(link => "dead_link,http://a.org/,{link},never_captured,,,,,,")
      + outside.words().map(link => "dead_link,http://a.org/,{link},off_site,,,,,,")
}

test "a capture's scheme, port and www. don't put a gap or a dead link outside the site" {
  var desk = Desk.new(
    with_column(
      """
        address,date,kind,label,embeds
        https://www.a.org:8443/,2001-03-04,page,h1,http://a.org/l.gif http://img.a.org/m.gif
        """,
      "links",
      "http://A.org/old http://www.www.a.org/",
    )
  )
  expect desk.press("n\r1").contains("!0 ✗2 2 dead links")
  desk.expect_causes("http://a.org/l.gif http://a.org/old", "never captured")
  desk.expect_causes("http://img.a.org/m.gif http://www.www.a.org/", "outside the site")
}

test "the report and both exports have every gap and dead link, on the site or off it" (
  gaps: u8,
  links: u8,
) {
  hosts = ["a.org", "b.org"]
  embeds = List.filled_by(gaps, at => "http://{hosts[at % 2]}/g{at}").sorted()
  dead = List.filled_by(links, at => "http://{hosts[at % 2]}/d{at}").sorted()
  list = with_column(unlinked_list.replace("l.gif", embeds.join(" ")), "links", dead.join(" "))
  var desk = Desk.new(list, (60, 60))
  _ = desk.press("n\r1")
  (html, table) = (desk.export("html"), desk.export("csv"))
  for address in embeds + dead {
    cause = if address.starts_with(samples.site) { "never captured" } else { "outside the site" }
    expect html.contains("<tr><td>{address}</td><td>{cause}</td>") and table.contains(",{address},")
  }

  _ = desk.press("{right}r")
  expect missing_names(desk.scroll(page_down, (embeds.size + dead.size) / 20 + 1))
    == (embeds + dead).map(address => copy path_of(address))
}
