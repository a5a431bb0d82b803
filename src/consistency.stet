// Decides whether a capture of a file is consistent with a page, and which capture suits best.
import ./archive { Capture }
import ./timelines { Timeline }

// Two identical captures of a file, one on each side of a page's date.
pub data Bracket { before: Capture, after: Capture }

pub type Fit = same_visit | bracketed(Bracket) | substitute

// Whether these two captures show what the file was when the page was captured. Where a date has no
// time of day, the order has to be certain whatever the time was.
pub spec fn brackets(history: [Capture], page: Capture, before: Capture, after: Capture) -> Bool {
  before.label == after.label
    and before.date.latest < page.date.earliest
    and page.date.latest < after.date.earliest
    and every other in history {
      other.label == before.label
        or other.date.latest < before.date.earliest
        or after.date.latest < other.date.earliest
    }
}

pub spec fn is_consistent(history: [Capture], page: Capture, file: Capture) -> Bool {
  (page.visit is not none and page.visit == file.visit) or any before in history {
    any after in history {
      before.label == file.label and brackets(history, page, before, after)
    }
  }
}

fn find_bracket(timeline: Timeline, page: Capture) -> Bracket? {
  spec history = timeline.captures
  claim if result is some(found) {
    history.has(found.before)
      and history.has(found.after)
      and brackets(history, page, found.before, found.after)
  }

  claim every before in history {
    every after in history {
      if brackets(history, page, before, after) {
        result is some(found) and found.before.label == before.label
      }
    }
  }

  // The nearest on each side leave the least room for a different capture between them.
  before = try timeline.last_before(page.date.earliest)
  after = try timeline.first_after(page.date.latest)
  has_changed = timeline.has_other_label(before.label, before.date.earliest, after.date.latest)
  if has_changed { none } else { Bracket { before, after } }
}

fn is_same_visit(page: Capture, file: Capture) -> Bool {
  page.visit is some(visit) and file.visit == visit
}

// **Consistent or marked.** A file is a substitute exactly when it isn't consistent, and otherwise
// the reason that's given is true.
pub spec fn is_true_fit(history: [Capture], page: Capture, file: Capture, given: Fit) -> Bool {
  (given is :substitute) == (not is_consistent(history, page, file)) and match given {
    :same_visit => page.visit is not none and page.visit == file.visit
    :bracketed(pair) => history.has(pair.before)
      and history.has(pair.after)
      and pair.before.label == file.label
      and brackets(history, page, pair.before, pair.after)
    :substitute => true
  }
}

// `timeline` has every capture of the file's address.
pub fn fit(timeline: Timeline, page: Capture, file: Capture) -> Fit {
  spec history = timeline.captures
  claim is_true_fit(history, page, file, result)

  // No reader is told that a file is of its page's time when the archive saw something else there
  // at that very moment, or saw nothing there until later, or ever again.
  claim if result is :bracketed(_) {
    history.any(other => other.date.earliest < page.date.earliest)
      and history.any(other => other.date.latest > page.date.latest)
      and every other in history {
        if other.date.earliest == page.date.earliest { other.label == file.label }
      }
  }

  if is_same_visit(page, file) { return :same_visit }
  if find_bracket(timeline, page) is some(pair) and pair.before.label == file.label {
    return :bracketed(pair)
  }

  :substitute
}

// **The best there is.** No other capture is consistent with more of the pages. Among equals it's
// the nearest to the page that's farthest from it, which keeps the spread small, and then the
// first.
pub spec fn is_best(history: [Capture], pages: [Capture], file: Capture) -> Bool {
  any at in 0..history.size {
    history[at] == file and is_best_at(history, pages, at, history.size)
  }
}

// Whether the capture at `at` is the best of those before `end`.
spec fn is_best_at(history: [Capture], pages: [Capture], at: Int, end: Int) -> Bool {
  0 <= at < end <= history.size and every other in 0..end {
    if other < at {
      is_better(history, pages, history[at], history[other])
    } else {
      not is_better(history, pages, history[other], history[at])
    }
  }
}

spec fn is_better(history: [Capture], pages: [Capture], file: Capture, other: Capture) -> Bool {
  (suited, other_suited) = (suited_count(history, pages, file), suited_count(history, pages, other))
  suited > other_suited
    or (suited == other_suited and farthest(pages, file) < farthest(pages, other))
}

// How far the file's date is from that of the page that's farthest from it, in microseconds.
spec fn farthest(pages: [Capture], file: Capture) -> Int {
  claim every page in pages { distance(page, file) <= result }
  claim pages.is_empty() or any page in pages { distance(page, file) == result }

  last = pages.last() else return 0
  max(farthest(pages[..pages.size - 1], file), distance(last, file))
}

spec fn distance(page: Capture, file: Capture) -> Int {
  (page.date.earliest.micros() - file.date.earliest.micros()).abs()
}

// Returns the one capture of a file that these pages should share.
pub fn best_capture(timeline: Timeline, pages: [Capture]) -> Capture? {
  require not pages.is_empty()

  spec history = timeline.captures
  claim (result is none) == history.is_empty()
  claim if result is some(best) { history.has(best) and is_best(history, pages, best) }

  // No other capture would leave fewer of the pages with a substitute.
  claim if result is some(best) {
    every other in history {
      suited_count(history, pages, other) <= suited_count(history, pages, best)
    }
  }

  tally = Tally.of(timeline, pages)
  dates = pages.map(page => page.date.earliest)
  first = dates.min() else panic("there's a page")
  last = dates.max() else panic("there's a page")
  var best: Capture? = none, most_suited = 0, least_reach = 0s
  spec var best_at = 0
  for at, file in timeline.captures {
    invariant (best is none) == (at == 0)
    invariant if best is some(chosen) {
      is_best_at(history, pages, best_at, at)
        and history[best_at] == chosen
        and most_suited == suited_count(history, pages, chosen)
        and least_reach.micros() == farthest(pages, chosen)
    }

    suited = tally.suited_by(file)
    reach = max(file.date.earliest - first, last - file.date.earliest)
    prove reach.micros() == farthest(pages, file)
    if best is none or suited > most_suited or (suited == most_suited and reach < least_reach) {
      (best, most_suited, least_reach) = (file, suited, reach)
      spec best_at = at
    }
  }

  best
}

spec fn suited_count(history: [Capture], pages: [Capture], file: Capture) -> Int {
  pages.count(page => is_consistent(history, page, file))
}

spec fn is_bracketed_label(history: [Capture], page: Capture, label: Text?) -> Bool {
  every file in history {
    is_consistent(history, page, file) == (is_same_visit(page, file) or label == file.label)
  }
}

fn bracketed_label(timeline: Timeline, page: Capture) -> Text? {
  claim is_bracketed_label(timeline.captures, page, result)

  find_bracket(timeline, page).map(pair => pair.before.label)
}

// How many pages are bracketed by each label, how many are from each visit, and how many are both.
data Tally {
  by_label: Map<Text, Int> = Map(),
  by_visit: Map<Text, Int> = Map(),
  by_both: Map<(Text, Text), Int> = Map(),
}

fn Tally.of(timeline: Timeline, pages: [Capture]) -> Tally {
  claim every file in timeline.captures {
    result.suited_by(file) == suited_count(timeline.captures, pages, file)
  }

  var tally = Tally {}
  for at, page in pages {
    invariant every _, count in tally.by_label { 0 <= count <= at }
    invariant every _, count in tally.by_visit { 0 <= count <= at }
    invariant every key, count in tally.by_both { 0 <= count <= at and tally.by_visit.has(key.1) }
    invariant every file in timeline.captures {
      tally.suited_by(file) == suited_count(timeline.captures, pages[..at], file)
    }

    bracketed = bracketed_label(timeline, page)
    if bracketed is some(label) { tally.by_label.increment(label) }
    visit = page.visit else continue
    tally.by_visit.increment(visit)
    if bracketed is some(label) { tally.by_both.increment((label, visit)) }
  }

  tally
}

fn Tally.suited_by(self, file: Capture) -> Int {
  bracketed = @by_label.get(file.label) else 0
  visit = file.visit else return bracketed
  visited = @by_visit.get(visit) else return bracketed
  bracketed + visited - (@by_both.get((file.label, visit)) else 0)
}
