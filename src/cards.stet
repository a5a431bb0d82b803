// Draws a page as a card, with its files nested under it.
import extra/term_ui as ui
import extra/tui { Run, Style }
import ./holdings { Nest, Part }
import ./wording

// A card has to fit in a lane, so a longer one ends with a count of the rest.
const max_parts_shown = 6

pub const muted = Style { dim: true }

// Each has a sign of its own, so that nothing depends on color.
pub table Mark | sign: Str | color: tui.Color {
  consistent   | "✓"       | :green
  substitute   | "!"       | :yellow
  gap          | "✗"       | :red
}

pub fn Mark.style(self) -> Style { Style { color: @color } }

pub fn Mark.of_part(part: Part) -> Mark {
  if part.found is none { :gap } else if part.is_substitute() { :substitute } else { :consistent }
}

// A substitute outranks a gap, since a reader can see that something's missing.
pub fn Mark.of_page(nest: Nest) -> Mark {
  if nest.substitute_count() > 0 { return :substitute }
  if nest.gap_count() > 0 { :gap } else { :consistent }
}

pub fn legend() {
  runs = Mark.all.map(mark => Run { text: " {mark.sign} {mark.name}", style: mark.style() })
  ui.styled_text(runs, wraps: false)
}

pub fn card(nest: Nest, site: Str, is_selected: Bool, is_folded: Bool) {
  mark = Mark.of_page(nest)
  ui.row(gap: 1, () => {
    ui.label(mark.sign, style: mark.style())
    ui.row(width: :fill, gap: 1, style: Style { reverse: is_selected }, () => {
      name = wording.short_address(site, nest.page.address)
      ui.label(name, style: Style { bold: true }, width: :fill)
      ui.label("↔ {wording.span(nest.spread().length())}")
    })
  })

  ui.label("  {nest.page.date.written}", style: muted)
  if is_folded { return }

  for part in nest.parts.first_items(max_parts_shown) { part_row(nest, part) }
  if nest.parts.size > max_parts_shown {
    rest = Nest { page: nest.page, parts: copy nest.parts[max_parts_shown..] }
    rest_mark = Mark.of_page(rest)
    ui.label("  {rest_mark.sign} and {rest.parts.size} more", style: rest_mark.style())
  }

  ui.label("")
}

fn part_row(nest: Nest, part: Part) {
  mark = Mark.of_part(part)
  note = match part.found {
    none => "gap"
    some(found) => match found.fit {
      :same_visit => "visit"
      :bracketed(_) => "bracket"
      :substitute => wording.offset_from_page(nest.page, found.capture)
    }
  }

  ui.row(gap: 1, () => {
    ui.label("  {" ".repeat(part.depth)}{mark.sign}", style: mark.style())
    ui.label(file_name(part.address), width: :fill)
    ui.label(note, style: if mark is :consistent { muted } else { mark.style() })
  })
}

fn file_name(address: Str) -> Str { address.trim_suffix("/").cut_last('/').1 else address }
