// Draws a page as a card, with its files nested under it.
import extra/term_ui as ui
import extra/tui { Run, Style }
import ./holdings { Nest, Part, Standing }
import ./survey { Figures }
import ./wording

// A card has to fit in a lane, so a longer one ends with a count of the rest.
const max_parts_shown = 6

pub const muted = Style { dim: true }

// Each standing has a sign of its own, so that nothing depends on color.
pub table sign(standing: Standing) -> Str {
  :consistent => "✓"
  :substitute => "!"
  :gap        => "✗"
}

claim every one: Standing {
  every other: Standing { one == other or sign(one) != sign(other) }
}

pub table color(standing: Standing) -> Style {
  :consistent => Style { color: :green }
  :substitute => Style { color: :yellow }
  :gap        => Style { color: :red }
}

pub fn legend() {
  runs = Standing.all.map(standing => Run {
    text: " {sign(standing)} {standing.name}",
    style: color(standing),
  })

  ui.styled_text(runs, wraps: false)
}

// The two lines that head an edition's lane. `pages` says how many it has.
pub fn summary(pages: Str, figures: Figures) {
  spread = figures.spread.map(dates => " ↔ {wording.length_of(dates)}") else ""
  ui.label("{pages}{spread}")

  // A count that's cut short still shows its number, but "links not checked" needs all its words.
  ui.styled_text(tallies(figures), wraps: figures.dead_links is none)
}

// The counts of an edition's pages with substitutes, gaps and dead links.
pub fn tallies(figures: Figures) -> List<Run> {
  [
    tally(figures.doubtful, :substitute, "!{figures.doubtful}"),
    tally(figures.gaps, :gap, " ✗{figures.gaps}"),
    tally(figures.dead_links else 0, :gap, " {wording.dead_link_count(figures)}"),
  ]
}

fn tally(count: Size, standing: Standing, text: Str) -> Run {
  Run { text, style: if count > 0 { color(standing) } else { muted } }
}

pub fn card(nest: Nest, site: Str, is_selected: Bool, is_folded: Bool) {
  claim ui.label(content: sign(nest.standing())) called
  claim ui.text(content: nest.page.date.written) called

  // **Substitutes are marked,** even on a card that's folded or has no room for them.
  claim if nest.parts.any(part => part.standing() is :substitute) { ui.label(content: "!") called }
  claim if not is_folded {
    every at, part in nest.parts {
      if at < max_parts_shown {
        part_row(_, part) called
      } else if part.standing() is :substitute {
        any ui.label(content: line) returned _ { line.starts_with("  ! and ") }
      }
    }
  }

  standing = nest.standing()
  ui.row(gap: 1, () => {
    ui.label(sign(standing), style: color(standing))
    ui.row(width: :fill, gap: 1, style: Style { reverse: is_selected }, () => {
      name = wording.short_address(site, nest.page.address)
      ui.label(name, style: Style { bold: true }, width: :fill)
      ui.label("↔ {wording.length_of(nest.spread())}")
    })
  })

  // A label would cut the offset off a long date in a narrow lane.
  ui.row(() => {
    ui.label("", width: :fixed(2))
    ui.text(nest.page.date.written, style: muted, width: :fill)
  })

  if is_folded { return }

  for at, part in nest.parts.first_items(max_parts_shown) {
    invariant every done in nest.parts[..at] { part_row(_, done) called }

    part_row(nest, part)
  }

  if nest.parts.size > max_parts_shown {
    rest = Nest { page: nest.page, parts: copy nest.parts[max_parts_shown..] }
    rest_standing = rest.standing()
    ui.label("  {sign(rest_standing)} and {rest.parts.size} more", style: color(rest_standing))
  }

  ui.label("")
}

fn part_row(nest: Nest, part: Part) {
  claim any ui.label(content: line) returned _ { line.ends_with(sign(part.standing())) }

  standing = part.standing()
  note = match part.found {
    none => "gap"
    some(found) => match found.fit {
      :same_visit => "visit"
      :bracketed(_) => "bracket"
      :substitute => wording.offset_from_page(nest.page, found.capture)
    }
  }

  ui.row(gap: 1, () => {
    ui.label("  {" ".repeat(part.depth)}{sign(standing)}", style: color(standing))
    ui.label(file_name(part.address), width: :fill)
    ui.label(note, style: if standing is :consistent { muted } else { color(standing) })
  })
}

fn file_name(address: Str) -> Str { address.trim_suffix("/").cut_last('/').1 else address }
