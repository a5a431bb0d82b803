import ./samples { Drawn, capture, site }

fn holdings_of(archive: Archive) -> Holdings {
  Holdings.of(archive, Map.of(archive.pages, page => (page.address, page)))
}

// Describes each part as its depth, its path, and the label and fit of what was found.
fn outline(nest: Nest) -> List<Text> {
  nest.parts.map(part => {
    mark = if part.standing() is :substitute { "!" } else { "" }
    "{part.depth} {part.address.trim_prefix(site)} {part.found?.capture.label else "gap"}{mark}"
  })
}

test "a page's files are nested under it, and a style sheet's under that" {
  home = capture(:page, "", "2001-01-01", "H", "v1", embeds: "a.css logo.gif lost.gif")
  archive = Archive.new([
    home,
    capture(:style, "a.css", "2001-01-01", "A1", "v1", embeds: "b.css"),
    capture(:style, "a.css", "2005-01-01", "A2", "v2", embeds: "new.gif"),
    capture(:style, "b.css", "2001-01-02", "B1", "v1", embeds: "a.css"),
    capture(:image, "logo.gif", "2000-12-22", "L1", "v0"),
  ])
  nest = Nest.alone(archive, home)
  expect outline(nest) == ["0 a.css A1", "1 b.css B1", "0 logo.gif L1!", "0 lost.gif gap"]
  expect nest.count(:substitute) == 1 and nest.count(:gap) == 1
  expect nest.spread().length() == 11 * 24h
}

test "pages share the capture that suits most of them, and the rest get a marked substitute" {
  early = capture(:page, "early", "2001-01-01", "E", "v1", embeds: "logo.gif")
  archive = Archive.new([
    early,
    capture(:page, "late", "2002-01-01", "L", "v2", embeds: "logo.gif"),
    capture(:page, "styled", "2002-01-01", "S", "v2", embeds: "a.css"),
    capture(:style, "a.css", "2002-01-01", "A", "v2", embeds: "logo.gif"),
    capture(:image, "logo.gif", "2001-01-01", "L1", "v1"),
    capture(:image, "logo.gif", "2002-01-01", "L2", "v2"),
  ])
  expect outline(Nest.alone(archive, early)) == ["0 logo.gif L1"]
  expect outline(holdings_of(archive).nest(archive, early)) == ["0 logo.gif L2!"]
}

test "a frame is the edition's own capture of that page" {
  home = capture(:page, "", "2001-01-01", "H", "v1", embeds: "menu")
  menu = capture(:page, "menu", "2003-01-01", "M2", "v2")
  archive = Archive.new([home, menu, capture(:page, "menu", "2001-01-01", "M1", "v1")])
  held = Holdings.of(archive, Map.of([home, menu], page => (page.address, page)))
  expect outline(held.nest(archive, home)) == ["0 menu M2!"]
}

const paths = ["p0", "p1", "p2", "f0", "f1", "f2", "f3"]

data DrawnFile { path: u8, drawn: Drawn, embeds: [u8; 2] }

test "what's held is just what the pages need, and only what was never captured is a gap" (
  files: List<DrawnFile>,
) {
  archive = Archive.new(files.map(file => {
    path = paths[file.path % paths.size]
    embeds = file.embeds.filter_map(pick => paths.get(pick % 12)).join(" ")
    file.drawn.to_capture(if path.starts_with("p") { :page } else { :style }, path, embeds)
  }))

  pages = Map.of(archive.pages, page => (page.address, page))
  held = Holdings.of(archive, pages)
  var needed = Set<Text>()
  for _, page in pages {
    nest = held.nest(archive, page)
    listed = [page.address] + nest.parts.map(part => part.address)
    expect Set.of(listed).size == listed.size
    expect Set.of(listed) == Set.of([page.address] + nest.captures().flat_map(one => one.embeds))
    expect nest.parts.all(part => (part.found is none) == archive.history(part.address).is_empty())
    needed.extend(nest.captures().map(one => one.address))
  }

  expect needed == Set.of(held.by_address.keys())
}

test "a file is chosen for the pages that embed it, and for no others" (
  pages: [(Drawn, Bool); 4],
  files: List<Drawn>,
) {
  var captures = files.map(drawn => drawn.to_capture(:image, "logo.gif"))
  for index, (drawn, has_logo) in pages {
    captures.push(drawn.to_capture(:page, "{index}", if has_logo { "logo.gif" } else { "" }))
  }

  archive = Archive.new(captures)
  users = archive.pages.filter(page => not page.embeds.is_empty())
  if users.is_empty() { return }
  expect holdings_of(archive).by_address.get("{site}logo.gif")
    == consistency.best_capture(archive.history("{site}logo.gif"), users)
}
