// Says why a file has the mark that it has, in the same words on the screen and in the export.
import ./archive { Archive, Capture }
import ./consistency
import ./holdings { Part, Spread }
import ./timelines { Timeline }
import ./wording

pub fn for_part(archive: Archive, page: Capture, part: Part) -> Text {
  found = part.found else return "never captured"
  reason = match found.fit {
    :same_visit => "from the same visit as the page"
    :bracketed(pair) => "identical on {pair.before.date.written} and {pair.after.date.written}"
    :substitute => for_substitute(archive.timeline(part.address), page, found.capture)
  }

  if found.is_pinned { "{reason}; pinned by the curator" } else { reason }
}

fn for_substitute(timeline: Timeline, page: Capture, file: Capture) -> Text {
  distance = "{wording.offset_from_page(page, file)} from the page"
  match consistent_capture(timeline, page) {
    none => "{distance}; no capture is consistent with it"
    some(other) => "{distance}; the capture of {other.date.written} is consistent with it, "
      + "but an edition holds only one"
  }
}

fn consistent_capture(timeline: Timeline, page: Capture) -> Capture? {
  spec history = timeline.captures
  claim match result {
    none => every file in history { not consistency.is_consistent(history, page, file) }
    some(file) => history.has(file) and consistency.is_consistent(history, page, file)
  }

  own_best = try consistency.best_capture(timeline, [page])
  if consistency.fit(timeline, page, own_best) is :substitute { none } else { own_best }
}

pub fn for_spread(spread: Spread) -> Text {
  "{wording.length_of(spread)}, from {spread.oldest.date.written} to {spread.newest.date.written}"
}
