// An address's captures, arranged so that a question about one date doesn't have to read them all.
// A capture with no time of day lasts all day, so they don't end in the order that they begin.
import ./archive { Capture, is_oldest_first }

// Of some captures, the one that ends last, and the last to end of those with another label.
data Endings { last: Capture, other: Capture? }

fn Endings.last_unlike(self, label: Str) -> Capture? {
  if @last.label != label { @last } else { @other }
}

spec fn are_endings(captures: [Capture], endings: Endings) -> Bool {
  captures.has(endings.last)
    and (if endings.other is some(other) {
      captures.has(other) and other.label != endings.last.label
    })
    and every one in captures {
      one.date.latest <= endings.last.date.latest
        and (one.label == endings.last.label
          or (endings.other is some(other) and one.date.latest <= other.date.latest))
    }
}

spec fn ends_first(captures: [Capture], from: Int, at: Int) -> Bool {
  0 <= from <= at < captures.size and every other in from..captures.size {
    captures[at].date.latest <= captures[other].date.latest
  }
}

pub type Timeline {
  pub readonly captures: List<Capture>,
  // For each position, that of the capture that ends first from there on.
  first_to_end: List<Size>,
  // For each position, the endings of the captures up to and including it.
  endings: List<Endings>,
  // Those that have a visit, in order of that, and within one the oldest first.
  by_visit: List<Capture>,
}
  claim is_oldest_first(@captures)
  claim @first_to_end.size == @captures.size and @endings.size == @captures.size
  claim every from, at in @first_to_end { ends_first(@captures, from, at) }
  claim every at, ends in @endings {
    at < @captures.size and are_endings(@captures[..at + 1], ends)
  }
  claim every one: Capture {
    @by_visit.has(one) == (@captures.has(one) and one.visit is not none)
  }
  claim is_by_visit(@by_visit)

fn visit_of(capture: Capture) -> Str { capture.visit else "" }

spec fn is_by_visit(captures: [Capture]) -> Bool {
  every later in 0..captures.size {
    every earlier in 0..later { visit_of(captures[earlier]) <= visit_of(captures[later]) }
  }
}

pub fn Timeline.of(take captures: List<Capture>) -> Timeline {
  proved require is_oldest_first(captures)

  claim result.captures == old captures

  Timeline {
    first_to_end: list_first_to_end(captures),
    endings: list_endings(captures),
    by_visit: captures
      .filter(capture => capture.visit is not none)
      .sorted_by(capture => visit_of(capture)),
    captures,
  }
}

fn list_first_to_end(captures: [Capture]) -> List<Size> {
  claim result.size == captures.size
  claim every from, at in result { ends_first(captures, from, at) }

  var firsts = List<Size>.filled(captures.size, 0)
  for from in reverse 0..captures.size {
    next = firsts.get(from + 1) else from
    firsts[from] = if captures[next].date.latest < captures[from].date.latest { next } else { from }
  }

  firsts
}

fn list_endings(captures: [Capture]) -> List<Endings> {
  claim result.size == captures.size
  claim every at, ends in result { are_endings(captures[..at + 1], ends) }

  var all = List<Endings>()
  for capture in captures {
    all.push(all.last().map(ends => ends.including(capture))
      else Endings { last: capture, other: none })
  }

  all
}

fn Endings.including(self, capture: Capture) -> Endings {
  if capture.date.latest > @last.date.latest {
    return Endings { last: capture, other: @last_unlike(capture.label) }
  }

  is_other = capture.label != @last.label
    and not (@other is some(other) and other.date.latest >= capture.date.latest)
  Endings { last: @last, other: if is_other { capture } else { @other } }
}

// Of the captures that are over before this moment, returns the last to begin. A tie goes to the
// first.
pub fn Timeline.last_before(self, moment: Moment) -> Capture? {
  claim if result is some(found) { @captures.has(found) and found.date.latest < moment }
  claim every one in @captures {
    if one.date.latest < moment {
      result is some(found) and one.date.earliest <= found.date.earliest
    }
  }

  end = @first_to_end.partition_point(at => @captures[at].date.latest < moment)
  begun = (try @captures[..end].last()).date.earliest
  first = @captures.partition_point(one => one.date.earliest < begun)

  // A whole day that isn't over may tie with a capture at its midnight.
  @captures[if @captures[first].date.latest < moment { first } else { @first_to_end[first] }]
}

// Of the captures that begin after this moment, returns the first to end. A tie goes to the first.
pub fn Timeline.first_after(self, moment: Moment) -> Capture? {
  claim if result is some(found) { @captures.has(found) and moment < found.date.earliest }
  claim every one in @captures {
    if moment < one.date.earliest {
      result is some(found) and found.date.latest <= one.date.latest
    }
  }

  from = @captures.partition_point(one => one.date.earliest <= moment)
  @captures[try @first_to_end.get(from)]
}

// Whether a capture with another label may have been made in this time, its ends included.
pub fn Timeline.has_other_label(self, label: Str, from: Moment, to: Moment) -> Bool {
  claim result == any one in @captures {
    one.label != label and from <= one.date.latest and one.date.earliest <= to
  }

  end = @captures.partition_point(one => one.date.earliest <= to)
  endings = @endings[..end].last() else return false
  endings.last_unlike(label) is some(other) and from <= other.date.latest
}

// Returns the captures that this visit made, the oldest first.
pub fn Timeline.of_visit(self, visit: Str) -> [Capture] {
  claim every one: Capture {
    result.has(one) == (@captures.has(one) and one.visit == visit)
  }

  rest = @by_visit[@by_visit.partition_point(one => visit_of(one) < visit)..]
  rest[..rest.partition_point(one => visit_of(one) <= visit)]
}

// Returns the capture that begins nearest to this moment, or the first of any that tie. They have
// to be given oldest first.
pub fn nearest(captures: [Capture], moment: Moment) -> Capture? {
  claim (result is none) == captures.is_empty()
  claim if result is some(found) { captures.has(found) }

  // It's never beyond another capture.
  claim if is_oldest_first(captures) and result is some(found) {
    every one in captures {
      not (found.date.earliest < one.date.earliest < moment)
        and not (moment < one.date.earliest < found.date.earliest)
    }
  }

  end = captures.partition_point(one => one.date.earliest < moment)
  earlier = captures[..end].last()?.date.earliest else return captures.first()
  if captures.get(end) is some(later) and later.date.earliest - moment < moment - earlier {
    return later
  }

  captures[captures[..end].partition_point(one => one.date.earliest < earlier)]
}
