// Says why a file has the mark that it has, in the same words on the screen and in the export.
import ./archive { Archive, Capture }
import ./consistency
import ./holdings { Part, Spread }
import ./wording

pub fn for_part(archive: Archive, page: Capture, part: Part) -> Text {
  found = part.found else return "never captured"
  match found.fit {
    :same_visit => "from the same visit as the page"
    :bracketed(pair) => "identical on {pair.before.date.written} and {pair.after.date.written}"
    :substitute => for_substitute(archive.history(part.address), page, found.capture)
  }
}

fn for_substitute(history: [Capture], page: Capture, file: Capture) -> Text {
  distance = "{wording.offset_from_page(page, file)} from the page"
  own_best = consistency.best_capture(history, [page]) else panic("the file is in its history")
  if consistency.fit(history, page, own_best) is :substitute {
    "{distance}; no capture is consistent with it"
  } else {
    "{distance}; the capture of {own_best.date.written} is consistent with it, "
      + "but an edition holds only one"
  }
}

pub fn for_spread(spread: Spread) -> Text {
  "{wording.span(spread.length())}, from {spread.oldest.date.written} to {spread.newest.date.written}"
}
