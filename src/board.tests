import ./samples { capture, day }

fn home(date: Str) -> Capture { capture(:page, "", date, "H") }

fn two_editions() -> Board {
  var board = Board.new()
  board.add_edition(day("2005-01-01"), "Late")
  board.add_edition(day("2001-01-01"), "Early")
  board
}

test "editions come in order of date, and no two have the same one" {
  var board = two_editions()
  expect board.dates() == [day("2001-01-01"), day("2005-01-01")]
  expect board.add_edition(day("2001-01-01"), "Again") fails DateTaken {}
  expect board.revise_edition(day("2005-01-01"), day("2001-01-01"), "Again") fails DateTaken {}
  expect board == two_editions()
}

test "a second capture of an address takes the first one's place" {
  var board = two_editions()
  board.place(home("2001-01-01"), day("2001-01-01"))
  board.place(home("2001-02-02"), day("2001-01-01"))
  expect board.editions[day("2001-01-01")].pages.values() == [home("2001-02-02")]
  expect board.is_unsorted(home("2001-01-01")) and not board.is_unsorted(home("2001-02-02"))
}

test "a page leaves one edition as it enters another" {
  var board = two_editions()
  board.place(home("2001-01-01"), day("2001-01-01"))
  board.place(home("2001-01-01"), day("2005-01-01"))
  expect board.editions[day("2001-01-01")].pages.is_empty()
  board.unsort(home("2001-01-01"))
  expect board == two_editions()
}

test "an edition keeps its pages under a new date, and frees them when it's removed" {
  var board = two_editions()
  board.place(home("2001-01-01"), day("2001-01-01"))
  board.revise_edition(day("2001-01-01"), day("2009-01-01"), "Later")
  expect board.dates() == [day("2005-01-01"), day("2009-01-01")]
  expect board.holds(day("2009-01-01"), home("2001-01-01"))
  board.remove_edition(day("2009-01-01"))
  expect board.is_unsorted(home("2001-01-01"))
}

test "an edition is filled with the nearest captures in reach, and keeps what it has" {
  var board = two_editions()
  date = day("2001-01-01")
  news = capture(:page, "news", "2001-01-11", "N")
  candidates = [home("2000-12-22"), home("2000-12-30"), home("2001-01-03"), news]
  expect board.fillers(date, candidates, 10) == [home("2000-12-30"), news]
  expect board.fillers(date, candidates, 9) == [home("2000-12-30")]
  expect board.fillers(date, candidates, 0).is_empty()
  board.place(home("2009-01-01"), date)
  expect board.fillers(date, candidates, 10) == [news]
  board.fill(date, candidates)
  expect board.editions[date].pages.values() == [home("2009-01-01"), news]
}

test "a pin belongs to one edition, stays through moves, fills and a new date, and goes with it" {
  var board = two_editions()
  (early, late, later) = (day("2001-01-01"), day("2005-01-01"), day("2009-01-01"))
  frame = home("2001-01-01")
  board.set_pin(early, frame.address, home("2002-02-02"))
  board.set_pin(early, frame.address, frame)
  expect board.is_unsorted(frame) and board.editions[late].pins.is_empty()
  board.place(frame, early)
  board.place(frame, late)
  board.fill(early, [home("2003-03-03")])
  board.revise_edition(early, later, "Later")
  expect board.editions[later].pins.values() == [frame] and board.editions[late].pins.is_empty()
  board.remove_edition(later)
  board.add_edition(later, "Again")
  expect board.editions[later].pins.is_empty()
}

test "removing a pin leaves the board as it was" {
  var board = two_editions()
  board.set_pin(day("2001-01-01"), samples.site, home("2001-01-01"))
  board.set_pin(day("2001-01-01"), samples.site, none)
  expect board == two_editions()
}

test "a join brings every page and pin, and the other's at the same address give way" {
  var board = two_editions()
  (early, late) = (day("2001-01-01"), day("2005-01-01"))
  (date, into) = each((early, late), (late, early))
  (news, shop) =
    (capture(:page, "news", "2001-01-11", "N"), capture(:page, "shop", "2003-01-01", "S"))
  old_logo = capture(:image, "logo.gif", "2001-01-01", "L1")
  new_logo = capture(:image, "logo.gif", "2005-01-01", "L2")
  board.fill(into, [home("2001-01-01"), news])
  board.fill(date, [home("2005-01-01"), shop])
  for file in [old_logo, shop] { board.set_pin(into, file.address, file) }
  for file in [new_logo, news] { board.set_pin(date, file.address, file) }
  board.join(date, into, "")
  expect board.dates() == [into] and board.is_unsorted(home("2001-01-01"))
  expect board.editions[into].pages.values() == [home("2005-01-01"), news, shop]
  expect board.editions[into].pins.values() == [new_logo, shop, news]
}

test "a joined edition takes the title that's given only if it has none" {
  (own, expected) = each(("Own", "Own"), ("", "Given"))
  var board = two_editions()
  board.add_edition(day("2009-01-01"), own)
  board.join(day("2001-01-01"), day("2009-01-01"), "Given")
  expect board.editions[day("2009-01-01")].title == expected
  expect board.editions[day("2005-01-01")] == two_editions().editions[day("2005-01-01")]
}
