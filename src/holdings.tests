import ./archive { Kind }
import ./samples { Drawn, capture, site }

fn by_address(captures: [Capture]) -> Map<Text, Capture> {
  Map.of(captures, one => (one.address, one))
}

fn holdings_of(archive: Archive, pins: [Capture] = []) -> Holdings {
  Holdings.of(archive, by_address(archive.pages), by_address(pins))
}

// Describes each part as its depth, its path, and the label and fit of what was found.
fn outline(nest: Nest) -> List<Text> {
  nest.parts.map(part => {
    mark = if part.standing() is :substitute { "!" } else { "" }
    "{part.depth} {part.address.trim_prefix(site)} {part.found?.capture.label else "gap"}{mark}"
  })
}

test "a page's files are nested under it, and a style sheet's under that" {
  home = capture(:page, "", "2001-01-01", "H", "v1", embeds: "a.css logo.gif lost.gif")
  archive = Archive.new([
    home,
    capture(:style, "a.css", "2001-01-01", "A1", "v1", embeds: "b.css"),
    capture(:style, "a.css", "2005-01-01", "A2", "v2", embeds: "new.gif"),
    capture(:style, "b.css", "2001-01-02", "B1", "v1", embeds: "a.css"),
    capture(:image, "logo.gif", "2000-12-22", "L1", "v0"),
  ])
  nest = Nest.alone(archive, home)
  expect outline(nest) == ["0 a.css A1", "1 b.css B1", "0 logo.gif L1!", "0 lost.gif gap"]
  expect nest.count(:substitute) == 1 and nest.count(:gap) == 1
  expect nest.spread().length() == 11 * 24h
}

test "pages share the capture that suits most of them, and the rest get a marked substitute" {
  early = capture(:page, "early", "2001-01-01", "E", "v1", embeds: "logo.gif")
  archive = Archive.new([
    early,
    capture(:page, "late", "2002-01-01", "L", "v2", embeds: "logo.gif"),
    capture(:page, "styled", "2002-01-01", "S", "v2", embeds: "a.css"),
    capture(:style, "a.css", "2002-01-01", "A", "v2", embeds: "logo.gif"),
    capture(:image, "logo.gif", "2001-01-01", "L1", "v1"),
    capture(:image, "logo.gif", "2002-01-01", "L2", "v2"),
  ])
  expect outline(Nest.alone(archive, early)) == ["0 logo.gif L1"]
  expect outline(holdings_of(archive).nest(archive, early)) == ["0 logo.gif L2!"]
}

test "a style sheet is chosen for the pages that reach it through another one too" {
  first = capture(:page, "1", "2001-01-01", "P1", "v1", embeds: "b.css")
  second = capture(:page, "2", "2002-01-01", "P2", "v2", embeds: "a.css")
  archive = Archive.new([
    first,
    second,
    capture(:page, "3", "2002-01-01", "P3", "v2", embeds: "a.css"),
    capture(:style, "a.css", "2002-01-01", "A", "v2", embeds: "b.css"),
    capture(:style, "b.css", "2001-01-01", "B1", "v1", embeds: each("", "old.gif", "a.css")),
    capture(:style, "b.css", "2002-01-01", "B2", "v2", embeds: "new.gif"),
    capture(:image, "old.gif", "2001-01-01", "O", "v1"),
    capture(:image, "new.gif", "2002-01-01", "N", "v2"),
  ])
  held = holdings_of(archive)
  expect outline(held.nest(archive, first)) == ["0 b.css B2!", "1 new.gif N!"]
  expect outline(held.nest(archive, second)) == ["0 a.css A", "1 b.css B2", "2 new.gif N"]
  expect not held.by_address.has("{site}old.gif")
}

// A1 is best unless b.css leads to it, and B1 is best only if a.css does. But A1 leads to b.css and
// B1 leads to a.css, so whichever two are held, one of them isn't the best.
test "a ring that has no best answer still gets one, and what's under it is the best" {
  archive = Archive.new([
    capture(:page, "p1", "2001-01-01", "P", "a1", embeds: "a.css"),
    capture(:page, "p2", "2001-01-01", "P", "b1", embeds: "a.css"),
    capture(:page, "p3", "2001-01-01", "P", "b1", embeds: "a.css"),
    capture(:page, "q1", "2001-01-01", "Q", "b2", embeds: "b.css"),
    capture(:page, "q2", "2001-01-01", "Q", "a2", embeds: "b.css"),
    capture(:page, "q3", "2001-01-01", "Q", "a2", embeds: "b.css"),
    capture(:style, "a.css", "2001-01-01", "A1", "a1", embeds: "b.css logo.gif"),
    capture(:style, "a.css", "2001-01-01", "A2", "a2", embeds: "logo.gif"),
    capture(:style, "b.css", "2001-01-01", "B1", "b1", embeds: "a.css"),
    capture(:style, "b.css", "2001-01-01", "B2", "b2"),
    capture(:image, "logo.gif", "2001-01-01", "L1", "a1"),
    capture(:image, "logo.gif", "2001-01-01", "L2", "a2"),
  ])
  held = holdings_of(archive)
  expect held.by_address.size == 9
  expect files_not_best(archive, held) is [only] and only.ends_with(".css")

  // A board that's read back may list its pages in another order.
  expect Holdings.of(archive, Map.of(archive.pages.reversed(), page => (page.address, page)))
    == held
}

// Each page reaches last.css by a longer chain of imports than the one before. So each round finds
// one more of them, which changes the capture that's nearest.
test "a file is chosen again as often as it takes, even in a ring that no choice changes" {
  var captures: List<Capture> = [capture(:style, "ring.css", "2000-01-01", "R", embeds: "last.css")]
  for length in 0..=20 {
    date = "{2000 + 2 * length}-01-01"
    var next = "last.css"
    for link in 0..length {
      captures.push(capture(:style, "{length}-{link}.css", date, "S", embeds: next))
      next = "{length}-{link}.css"
    }

    captures.push(capture(:page, "{length}", date, "P", embeds: next))
  }

  embeds = each("last.css", "ring.css")
  for year in 2000..=2040 {
    captures.push(capture(:style, "last.css", "{year}-01-01", "{year}", embeds: embeds))
  }

  expect holdings_of(Archive.new(captures)).by_address["{site}last.css"].label == "2020"
}

test "a frame is the edition's own capture of that page" {
  home = capture(:page, "", "2001-01-01", "H", "v1", embeds: "menu")
  menu = capture(:page, "menu", "2003-01-01", "M2", "v2")
  archive = Archive.new([home, menu, capture(:page, "menu", "2001-01-01", "M1", "v1")])
  held = Holdings.of(archive, Map.of([home, menu], page => (page.address, page)))
  expect outline(held.nest(archive, home)) == ["0 menu M2!"]
}

const paths = ["p0", "p1", "p2", "f0", "f1", "f2", "f3"]

data DrawnFile { path: u8, drawn: Drawn, embeds: [u8; 2] }

test "what's held is just what the pages need, and only what was never captured is a gap" (
  files: List<DrawnFile>,
) {
  archive = Archive.new(files.map(file => {
    path = paths[file.path % paths.size]
    embeds = file.embeds.filter_map(pick => paths.get(pick % 12)).join(" ")
    file.drawn.to_capture(if path.starts_with("p") { :page } else { :style }, path, embeds)
  }))

  pages = Map.of(archive.pages, page => (page.address, page))
  held = Holdings.of(archive, pages)
  var needed = Set<Text>()
  for _, page in pages {
    nest = held.nest(archive, page)
    listed = [page.address] + nest.parts.map(part => part.address)
    expect Set.of(listed).size == listed.size
    expect Set.of(listed) == Set.of([page.address] + nest.captures().flat_map(one => one.embeds))
    expect nest.parts.all(part => (part.found is none) == archive.history(part.address).is_empty())
    needed.extend(nest.captures().map(one => one.address))
  }

  expect needed == Set.of(held.by_address.keys())
}

test "a file is chosen for the pages that embed it, and for no others" (
  pages: [(Drawn, Bool); 4],
  files: List<Drawn>,
) {
  var captures = files.map(drawn => drawn.to_capture(:image, "logo.gif"))
  for index, (drawn, has_logo) in pages {
    captures.push(drawn.to_capture(:page, "{index}", if has_logo { "logo.gif" } else { "" }))
  }

  archive = Archive.new(captures)
  users = archive.pages.filter(page => not page.embeds.is_empty())
  if users.is_empty() { return }
  expect holdings_of(archive).by_address.get("{site}logo.gif")
    == consistency.best_capture(archive.timeline("{site}logo.gif"), users)
}

// Whether a page ends up with a file. It adds what each held file embeds until there's no more.
fn plainly_needs(held: Holdings, page: Capture, address: Str) -> Bool {
  var needed = Set.of(page.embeds)
  for _ in 0..held.by_address.size {
    for _, file in held.by_address {
      if needed.has(file.address) { needed.extend(file.embeds) }
    }
  }

  needed.has(address)
}

// The files that aren't the best for the pages that end up with them. Every page is in the edition.
fn files_not_best(archive: Archive, held: Holdings) -> List<Text> {
  files = held.by_address.values().filter(file => file.kind is not :page)
  files.filter_map(file => {
    users = archive.pages.filter(page => plainly_needs(held, page, file.address))
    best = consistency.best_capture(archive.timeline(file.address), users)
    if best == file { none } else { file.address }
  })
}

// A capture, and whether it embeds each of the files f0 to f3.
data DrawnEmbedder { drawn: Drawn, embeds: [Bool; 4] }

fn DrawnEmbedder.to_capture(self, kind: Kind, path: Str, lowest: Size = 0) -> Capture {
  embeds = [0, 1, 2, 3].filter(file => file >= lowest and @embeds[file]).map(file => "f{file}")
  @drawn.to_capture(kind, path, embeds.join(" "))
}

test "without a ring, each file is the best for the pages that end up with it" (
  pages: [DrawnEmbedder; 5],
  files: [[DrawnEmbedder; 3]; 4],
) {
  var captures = List.filled_by(pages.size, at => pages[at].to_capture(:page, "p{at}"))
  for at, history in files {
    captures.append(history.map(one => one.to_capture(:style, "f{at}", lowest: at)))
  }

  archive = Archive.new(captures)
  expect files_not_best(archive, holdings_of(archive)).is_empty()
}

test "so is each file in a ring, if its captures all embed the same files" (
  pages: [DrawnEmbedder; 5],
  files: [([Drawn; 3], [Bool; 4]); 4],
) {
  var captures = List.filled_by(pages.size, at => pages[at].to_capture(:page, "p{at}"))
  for at, (history, embeds) in files {
    captures.append(
      history.map(drawn => DrawnEmbedder { drawn, embeds }.to_capture(:style, "f{at}"))
    )
  }

  archive = Archive.new(captures)
  expect files_not_best(archive, holdings_of(archive)).is_empty()
}

test "a pin is held for every page and judged as usual, and what it embeds is chosen as usual" {
  early = capture(:page, "early", "2001-01-01", "E", "v1", embeds: "a.css")
  late = capture(:page, "late", "2002-01-01", "L", "v2", embeds: "a.css")
  pin = capture(:style, "a.css", "2002-01-01", "A2", "v2", embeds: "logo.gif")
  archive = Archive.new([
    early,
    late,
    pin,
    capture(:page, "also", "2001-01-01", "E", "v1", embeds: "a.css"),
    capture(:style, "a.css", "2001-01-01", "A1", "v1"),
    capture(:image, "logo.gif", "2001-01-01", "L1", "v1"),
    capture(:image, "logo.gif", "2002-01-01", "L2", "v2"),
  ])
  held = holdings_of(archive, [pin])
  expect outline(held.nest(archive, early)) == ["0 a.css A2!", "1 logo.gif L1"]
  expect outline(held.nest(archive, late)) == ["0 a.css A2", "1 logo.gif L1!"]
  expect held.pinned == Set.of([pin.address])
}

test "a pin is idle while no page needs its file, or the edition has its own page there" {
  home = capture(:page, "", "2001-01-01", "H", embeds: "menu")
  menu = capture(:page, "menu", "2001-01-01", "M1")
  pins = [
    capture(:page, "menu", "2003-01-01", "M2", embeds: "logo.gif"),
    capture(:image, "logo.gif", "2003-01-01", "L"),
  ]
  archive = Archive.new([home, menu] + pins)
  pages = by_address([home, menu])
  expect Holdings.of(archive, pages, by_address(pins)) == Holdings.of(archive, pages)
  expect Holdings.of(archive, by_address([home]), by_address(pins)).pinned.size == 2
}

test "a pin that's needed is held, even in a ring, and without one the other files are the best" (
  pages: [DrawnEmbedder; 5],
  files: [([DrawnEmbedder; 3], u8?); 4],
) {
  has_rings = each(false, true)
  var captures = List.filled_by(pages.size, at => pages[at].to_capture(:page, "p{at}"))
  var pins = List<Capture>()
  for at, (drawn, pick) in files {
    history = drawn.map(one => one.to_capture(:style, "f{at}", if has_rings { 0 } else { at }))
    captures.extend(history)
    if pick is some(index) { pins.push(history[index % 3]) }
  }

  archive = Archive.new(captures)
  held = holdings_of(archive, pins)
  for pin in pins {
    is_needed = archive.pages.any(page => plainly_needs(held, page, pin.address))
    expect held.pinned.has(pin.address) == is_needed
    expect held.by_address.get(pin.address) == if is_needed { some(pin) } else { none }
  }

  expect has_rings or files_not_best(archive, held).all(address => held.pinned.has(address))
}

// a.css and b.css have two answers: A1 and B1, or A2 and B2, which embed each other. s.css leads to
// x.css until the late page's imports reach it, and the pinned x.css would tip the ring to A2 and
// B2.
test "an idle pin has no effect, although its file was needed while the others were being chosen" {
  pin = capture(:style, "x.css", "1990-01-01", "X1", embeds: "a.css b.css")
  archive = Archive.new([
    pin,
    capture(:page, "p", "2000-01-01", "P", embeds: "a.css s.css"),
    capture(:page, "q", "2010-01-01", "Q", embeds: "b.css s.css"),
    capture(:page, "late", "2030-01-01", "L", "v", embeds: "0.css"),
    capture(:style, "a.css", "2000-01-01", "A1"),
    capture(:style, "a.css", "2005-01-01", "A2", embeds: "b.css"),
    capture(:style, "b.css", "2010-01-01", "B1"),
    capture(:style, "b.css", "2005-01-01", "B2", "v", embeds: "a.css"),
    capture(:style, "s.css", "2005-01-01", "S1", embeds: "x.css"),
    capture(:style, "s.css", "2015-01-01", "S2"),
    capture(:style, "x.css", "2005-01-01", "X2"),
    capture(:style, "0.css", "2030-01-01", "I", embeds: "1.css"),
    capture(:style, "1.css", "2030-01-01", "I", embeds: "s.css"),
  ])
  expect holdings_of(archive, [pin]).pinned.is_empty()
  expect holdings_of(archive, [pin]) == holdings_of(archive)
}
