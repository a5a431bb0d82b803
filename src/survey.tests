import ./archive { Kind }
import ./capture_list
import ./samples { capture, site, survey_of }

fn missing(path: Str, pages: List<Capture>) -> Missing { Missing { address: site + path, pages } }

test "gaps and dead links are listed once each, with the pages that they spoil" {
  home = capture(:page, "", "2001-01-01", "H", "v1", "z.gif a.gif", links: "news shop logo.gif")
  news = capture(:page, "news", "2001-01-02", "N", "v1", "z.gif logo.gif", links: "shop gone")
  shop = capture(:page, "shop", "2009-01-01", "S")
  logo = capture(:image, "logo.gif", "2003-01-01", "L")
  archive = Archive.new([home, news, shop, logo])
  survey = survey_of(archive, [news, home])
  expect survey.pages == [home, news] and survey.doubtful == [news]
  expect survey.gaps == [missing("a.gif", [home]), missing("z.gif", [home, news])]
  expect survey.dead_links == [missing("gone", [news]), missing("shop", [home, news])]
  expect survey.spread == Spread { oldest: home, newest: logo }

  expect Cause.of(archive, site + "shop") == :left_out
  expect Cause.of(archive, site + "gone") == :never_captured
  expect Cause.of(archive, "http://b.org/") == :off_site
}

test "a frame's links are its page's" {
  home = capture(:page, "", "2001-01-01", "H", embeds: "menu")
  archive = Archive.new([home, capture(:page, "menu", "2001-01-01", "M", links: "menu shop")])
  expect survey_of(archive, [home]).dead_links == [missing("shop", [home])]
}

test "an empty edition has no spread" { expect survey_of(Archive.new([]), []).spread is none }

// An address as its parts, so that a test knows its host without reading it.
data DrawnAddress { start: u8, user: u8, wwws: u8, name: u8, is_upper: Bool, port: u8 }

const starts = ["http://", "https://", "ftp://", "gopher://", "//", `\\`]
const users = ["", "ann@", "b.org:80@", "www.a.org@", "a@b.org@"]
const names = ["a.org", "b.org", "news.a.org", "wwwa.org", "a.org.uk", "[::1]", "[::2]"]
const ports = ["", ":80", ":8080", ":", ":99999", ":x"]
const rests = ["", "/x", "?@b.org", "#@b.org", "/@b.org/", "/?http://b.org/", `\@b.org`]

fn DrawnAddress.host(self) -> Text {
  name = names[@name % names.size]
  if name.starts_with("[") { name } else { "www.".repeat(@wwws % 3) + name }
}

fn DrawnAddress.text(self, tail: Str) -> Text {
  host = if @is_upper { @host().upper_ascii() } else { @host() }
  start = starts[@start % starts.size] + users[@user % users.size]
  "{start}{host}{ports[@port % ports.size]}{tail}"
}

test "what was never captured is outside the site exactly when no capture has its host" (
  captured: [(DrawnAddress, Kind); 3],
  lost: DrawnAddress,
  rest: u8,
) {
  // A link may be too broken to normalize, but a capture's address can't be.
  var list = "address,date,kind,label,embeds,links\n"
  for at, (drawn, kind) in captured {
    whole = DrawnAddress {
      ..drawn,
      start: drawn.start % 4,
      user: drawn.user % 4,
      port: drawn.port % 4,
    }

    list.add("{whole.text("/kept{at}")},2001-01-01,{kind.name},L,,\n")
  }

  archive = capture_list.parse(list)
  [link] =
    addresses.resolve_all(site, lost.text(rests[rest % rests.size])) else panic("it's one link")
  is_inside = captured.any(
    ((drawn, _)) => drawn.host().trim_prefix("www.") == lost.host().trim_prefix("www.")
  )
  expect Cause.of(archive, link) == if is_inside { :never_captured } else { :off_site }
}
