// Says why a file has the mark that it has, in the same words on the screen and in the export.
import ./archive { Archive, Capture }
import ./consistency
import ./holdings { Part, Spread }
import ./timelines { Timeline }
import ./wording

pub fn for_part(archive: Archive, page: Capture, part: Part) -> Text {
  found = part.found else return "never captured"
  reason = match found.fit {
    :same_visit => "from the same visit as the page"
    :bracketed(pair) => "identical on {pair.before.date.written} and {pair.after.date.written}"
    :substitute => for_substitute(archive.timeline(part.address), page, found.capture)
  }

  if found.is_pinned { "{reason}; pinned by the curator" } else { reason }
}

fn for_substitute(timeline: Timeline, page: Capture, file: Capture) -> Text {
  distance = "{wording.offset_from_page(page, file)} from the page"
  match consistent_capture(timeline, page) {
    none => "{distance}; no capture is consistent with it"
    some(other) => "{distance}; the capture of {other.date.written} is consistent with it, "
      + "but an edition holds only one"
  }
}

// Returns the nearest capture that's consistent with the page.
fn consistent_capture(timeline: Timeline, page: Capture) -> Capture? {
  spec history = timeline.captures
  claim match result {
    none => every file in history { not consistency.is_consistent(history, page, file) }
    some(file) => history.has(file) and consistency.is_consistent(history, page, file)
  }

  // If any captures bracket the page, the nearest of all is one of them or lies between them.
  near = try timelines.nearest(timeline.captures, page.date.earliest)
  if consistency.fit(timeline, page, near) is not :substitute { return near }
  timelines.nearest(timeline.of_visit(try page.visit), page.date.earliest)
}

pub fn for_spread(spread: Spread) -> Text {
  "{wording.length_of(spread)}, from {spread.oldest.date.written} to {spread.newest.date.written}"
}
