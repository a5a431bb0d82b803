// Page Down and Page Up for a list whose items differ in height. The list's own paging goes by a
// count of items, so it skips some where they get taller. Here the item at one edge of the screen,
// which may be cut short there, is brought to the other edge.
//
// A turn has to get somewhere even if that edge is where it starts, so it goes at least one item
// past its start. The two kinds of list start from different items, and are meant to.
import extra/term_ui as ui

// The key that was pressed, with the item that it brings to the other edge.
pub type Turn = down(Size) | up(Size)

// For a list whose items can all be selected, such as a lane. It starts from the selection, so each
// key moves that. Returns the item that's then selected.
pub fn turn_from_selection(name: Str, count: Size, selected: Size) -> Size {
  match turn(name, count, selected) {
    none => selected
    some(:down(item) | :up(item)) => item
  }
}

// For a sheet, whose facts and headings can't be selected. It starts from the screen's other edge,
// so each key moves the screen, and the caller moves its selection only if that's left behind.
pub fn turn_from_screen(name: Str, count: Size) -> Turn? { turn(name, count, none) }

// Takes those keys for the list of this name. With no `start`, it starts from the other edge.
fn turn(name: Str, count: Size, start: Size?) -> Turn? {
  var turned: Turn? = none
  if count == 0 { return none }
  ui.intercept_keys(event => {
    (first, end) = ui.visible_items(name)
    last = end - 1
    match event {
      :key(:page_down, _) => {
        item = min(max(last, (start else first) + 1), count - 1)
        ui.scroll_to(name, item)
        turned = :down(item)
      }
      :key(:page_up, _) => {
        // From the top, the list scrolls only as far as it must to show its selection, which
        // leaves that at the bottom.
        ui.scroll_to(name, 0)
        turned = :up(max(min(first, (start else last) - 1), 0))
      }
      else => return false
    }

    true
  })

  turned
}
