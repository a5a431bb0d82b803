import ./samples { Drawn, capture }

fn page(date: Str, visit: Text? = none) -> Capture { capture(:page, "", date, "P", visit) }

fn logo(date: Str, label: Str, visit: Text? = none) -> Capture {
  capture(:image, "logo.gif", date, label, visit)
}

fn timeline(history: [Capture]) -> Timeline {
  Timeline.of(history.sorted_by(file => file.date.earliest))
}

test "a file from the page's visit is consistent, but two unknown visits aren't the same one" {
  file = logo("2001-01-01", "A", "v1")
  expect fit(timeline([file]), page("2001-01-02", "v1"), file) == :same_visit
  expect fit(timeline([file]), page("2001-01-01", "v2"), file) == :substitute
  unknown = logo("2001-01-01", "A")
  expect fit(timeline([unknown]), page("2001-01-01"), unknown) == :substitute
}

test "identical captures vouch for the time between them, and for no other" {
  history = [logo("2001-01-01", "A"), logo("2003-01-01", "A"), logo("2005-01-01", "B")]
  expect fit(timeline(history), page("2002-01-01"), history[0])
    == :bracketed(Bracket { before: history[0], after: history[1] })
  expect fit(timeline(history), page("2002-01-01"), history[2]) == :substitute
  expect fit(
    timeline(history),
    page(each("2000-01-01", "2004-01-01", "9999-12-31")),
    history[each(0..3)],
  ) == :substitute
}

test "a file that changed and changed back isn't vouched for" {
  history = [logo("2001-01-01", "A"), logo("2003-01-01", "B"), logo("2005-01-01", "A")]
  expect fit(timeline(history), page(each("2002-01-01", "2004-01-01")), history[each(0..3)])
    == :substitute
}

test "a capture on the page's own day is on neither side, unless both have a time" {
  later = logo("2002-01-01", "A")
  vague = logo("2001-01-01", "A")
  exact = logo("2001-01-01T09:00:00Z", "A")
  expect fit(timeline([vague, later]), page("2001-01-01T10:00:00Z"), later) == :substitute
  expect fit(timeline([exact, later]), page("2001-01-01"), later) == :substitute
  expect fit(timeline([exact, later]), page("2001-01-01T10:00:00Z"), later) is :bracketed(_)
}

test "a consistent capture beats a nearer substitute" {
  history = [logo("2001-01-01", "A", "v1"), logo("2001-01-09", "B", "v2")]
  expect best_capture(timeline(history), [page("2001-01-08", "v1")]) == history[0]
  expect best_capture(timeline(history), [page("2001-01-08")]) == history[1]
  expect best_capture(timeline(history), [page("2001-01-05")]) == history[0]
  expect best_capture(timeline([]), [page("2001-01-05")]) is none
}

// Scores a capture by asking `fit` about each page. Lower is better.
fn plain_rank(history: [Capture], pages: [Capture], file: Capture) -> (Int, Int) {
  distances = pages.map(each_page => (each_page.date.earliest - file.date.earliest).ms().abs())
  substitutes = pages.count(each_page => fit(timeline(history), each_page, file) is :substitute)
  (substitutes, distances.max() else panic("there's a page"))
}

test "no capture suits the pages better than the best" (
  files: List<Drawn>,
  one: Drawn,
  more: List<Drawn>,
) {
  history = timeline(files.map(drawn => drawn.to_capture(:image, "logo.gif"))).captures
  pages = ([one] + more).map(drawn => drawn.to_capture(:page, ""))
  expect best_capture(timeline(history), pages)
    == history.min_by(file => plain_rank(history, pages, file))
}

// The nearest capture on each side, and the first of any that tie, unless one between them differs.
fn plain_bracket(history: [Capture], page: Capture) -> Bracket? {
  earlier = history.filter(one => one.date.latest < page.date.earliest)
  later = history.filter(one => page.date.latest < one.date.earliest)
  before = try earlier.min_by(one => page.date.earliest - one.date.earliest)
  after = try later.min_by(one => one.date.latest)
  between = history.filter(one => {
    before.date.earliest <= one.date.latest and one.date.earliest <= after.date.latest
  })

  if between.all(one => one.label == before.label) { Bracket { before, after } } else { none }
}

// Exports name a bracket's two captures, so it matters which of several is given.
test "a bracket is of the nearest captures, and the first of any that tie" (
  files: List<(Drawn, u8)>,
  drawn: Drawn,
) {
  // Most have one label, or few pages would have a bracket.
  captures = files.map(((file, pick)) => {
    Drawn { ..file, label: pick % 8 == 1 }.to_capture(:image, "logo.gif")
  })

  history = captures.sorted_by(file => file.date.earliest)
  one = drawn.to_capture(:page, "")
  expect find_bracket(timeline(history), one) == plain_bracket(history, one)
}
