// What a page's sheet or an edition's report lists, and which of its entries is selected.
import ./archive { Archive, Capture }
import ./holdings { Nest, Part }
import ./lanes { Lane, Surveyed }
import ./survey { Missing, dead_links_of }

// A line may take several rows of the screen.
pub type Line =
  | facts
  | heading(Text)
  | file(Part)
  | dead_link_of_page(Text)  // on a page's sheet
  | doubtful(Capture)
  | gap(Missing)
  | dead_link_of_edition(Missing)  // in the report, with the pages that have it
  | pin(Capture)

// What tells an entry from the others, even after the edition has changed.
pub data Entry { section: Section, address: Text }

pub type Section = files | doubtful | gaps | dead_links | pins

pub fn Line.entry(self) -> Entry? {
  match self {
    :facts | :heading(_) => none
    :file(part) => Entry { section: :files, address: part.address }
    :dead_link_of_page(address) => Entry { section: :dead_links, address }
    :doubtful(page) => Entry { section: :doubtful, address: page.address }
    :gap(missing) => Entry { section: :gaps, address: missing.address }
    :dead_link_of_edition(missing) => Entry { section: :dead_links, address: missing.address }
    :pin(file) => Entry { section: :pins, address: file.address }
  }
}

pub data Outline {
  // The page and its files, or none for a report.
  nest: Frozen<Nest>?,
  lines: Frozen<List<Line>>,
  // The line that's kept in view. It's the selected entry, or else the first or the last line, so
  // that what's above and below the entries can be read too.
  cursor: Size = 0,
}

const links_not_checked = "Dead links: not checked"

pub fn Outline.of_page(archive: Archive, lane: Lane, page: Capture) -> Outline {
  nest = lane.nest(archive, page)
  var lines = [Line.facts] + nest.parts.map(part => Line.file(part))
  if lane.surveyed?.survey is some(survey) {
    dead = dead_links_of(nest, survey.holdings)
    if survey.dead_links is none {
      lines.push(:heading(links_not_checked))
    } else if not dead.is_empty() {
      lines += [Line.heading("Dead links")] + dead.map(address => Line.dead_link_of_page(address))
    }
  }

  Outline { nest: Frozen.of(nest), lines: Frozen.of(lines) }
}

pub fn Outline.of_edition(surveyed: Surveyed) -> Outline {
  // It has its facts, its headings and every entry, however many there are.
  spec listed = surveyed.survey
  spec pin_count = surveyed.edition.pins.size
  claim result.lines.size
    == 4
      + listed.doubtful.size
      + listed.gaps.size
      + (listed.dead_links?.size else 0)
      + if pin_count > 0 { 1 + pin_count } else { 0 }

  survey = surveyed.survey
  var lines: List<Line> = [:facts]
  lines.push(:heading("Pages whose parts may never have existed together: {survey.doubtful.size}"))
  lines += survey.doubtful.map(page => Line.doubtful(page))
  lines.push(:heading("Gaps: {survey.gaps.size}"))
  lines += survey.gaps.map(gap => Line.gap(gap))
  if survey.dead_links is some(dead) {
    lines.push(:heading("Dead links: {dead.size}"))
    lines += dead.map(link => Line.dead_link_of_edition(link))
  } else {
    lines.push(:heading(links_not_checked))
  }

  pins = surveyed.edition.pins.values().sorted_by(file => file.address[..])
  if not pins.is_empty() { lines.push(:heading("Pins: {pins.size}")) }
  lines += pins.map(file => Line.pin(file))
  Outline { nest: none, lines: Frozen.of(lines) }
}

fn Outline.entry_from(self, start: Size) -> Size? {
  start + try @lines[start..].find_where(line => line.entry() is not none)
}

fn Outline.entry_before(self, end: Size) -> Size? {
  @lines[..end].find_last_where(line => line.entry() is not none)
}

// Returns the selected entry's position, or none if there are no entries.
pub fn Outline.selected(self) -> Size? { @entry_from(@cursor) else @entry_before(@cursor) }

// Moves the selection at least one entry toward this line. It stops short of a heading if it can,
// since going past one after Page Down or Page Up would scroll an entry by unseen.
pub fn Outline.step_to(edit self, line: Size) {
  selected = @selected() else @cursor
  last = @lines.size - 1
  if line > @cursor {
    reached = if line < last { @entry_before(line + 1) else 0 } else { last }
    @cursor = max(reached, @entry_from(selected + 1) else last)
  } else if line < @cursor {
    reached = if line > 0 { @entry_from(line) else last } else { 0 }
    @cursor = min(reached, @entry_before(selected) else 0)
  }
}

// Returns this outline for the lane as it is now, at the selected entry or the nearest that's left.
pub fn Outline.renewed(self, archive: Archive, lane: Lane) -> Outline {
  var next = match @nest {
    some(nest) => Outline.of_page(archive, lane, nest.page)
    none => Outline.of_edition(lane.surveyed else panic("only an edition has a report"))
  }

  selected = @selected() else return next
  var places = Map<Entry, Size>()
  for at, line in next.lines.value {
    if line.entry() is some(entry) { places[entry] = at }
  }

  // The entry below wins a tie, as the curator is likely to be working down the list.
  for distance in 0..@lines.size {
    for at in [selected + distance, selected - distance] {
      entry = @lines.get(at)?.entry() else continue
      next.cursor = places.get(entry) else continue
      return next
    }
  }

  next.cursor = min(selected, next.lines.size - 1)
  next.cursor = next.selected() else 0
  next
}
