import ./board { Board }
import ./samples { capture, day, site }

fn survey_of(archive: Archive, pages: [Capture]) -> Survey {
  var board = Board.new()
  board.add_edition(day("2001-01-01"), "")
  for page in pages { board.place(page, day("2001-01-01")) }
  Survey.of(archive, board.editions[day("2001-01-01")].value)
}

fn missing(path: Str, pages: List<Capture>) -> Missing { Missing { address: site + path, pages } }

test "gaps and dead links are listed once each, with the pages that they spoil" {
  home = capture(:page, "", "2001-01-01", "H", "v1", "z.gif a.gif", links: "news shop logo.gif")
  news = capture(:page, "news", "2001-01-02", "N", "v1", "z.gif logo.gif", links: "shop gone")
  shop = capture(:page, "shop", "2009-01-01", "S")
  logo = capture(:image, "logo.gif", "2003-01-01", "L")
  archive = Archive.new([home, news, shop, logo])
  survey = survey_of(archive, [news, home])
  expect survey.pages == [home, news] and survey.doubtful == [news]
  expect survey.gaps == [missing("a.gif", [home]), missing("z.gif", [home, news])]
  expect survey.dead_links == [missing("gone", [news]), missing("shop", [home, news])]
  expect survey.spread == Spread { oldest: home, newest: logo }

  expect Cause.of(archive, site + "shop") == :left_out
  expect Cause.of(archive, site + "gone") == :never_captured
  expect Cause.of(archive, "http://b.org/") == :off_site
}

test "a frame's links are its page's" {
  home = capture(:page, "", "2001-01-01", "H", embeds: "menu")
  archive = Archive.new([home, capture(:page, "menu", "2001-01-01", "M", links: "menu shop")])
  expect survey_of(archive, [home]).dead_links == [missing("shop", [home])]
}

test "an empty edition has no spread" { expect survey_of(Archive.new([]), []).spread is none }
