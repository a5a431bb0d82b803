// Page Down and Page Up for a list whose items differ in height. The list's own paging goes by a
// count of items, so it skips some where they get taller.
import extra/term_ui as ui

// Takes those keys for the list of this name, and returns the item that's then selected. That's the
// one at the edge of the screen, which may be cut short there, and it's brought to the other edge.
pub fn turn(name: Str, count: Size, selected: Size) -> Size {
  var item = selected
  if count == 0 { return item }
  ui.intercept_keys(event => {
    (first, end) = ui.visible_items(name)
    match event {
      :key(:page_down, _) => {
        item = min(max(end - 1, selected + 1), count - 1)
        ui.scroll_to(name, item)
      }
      :key(:page_up, _) => {
        item = max(min(first, selected - 1), 0)

        // From the top, the list scrolls only as far as it must to show its selection.
        ui.scroll_to(name, 0)
      }
      else => return false
    }

    true
  })

  item
}
