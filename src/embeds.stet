// Follows what a page embeds, through the captures of its files that an edition holds.
import ./archive { Capture }

// Whether the page embeds this address through so many held files. No page is a file of its own.
pub spec fn embeds_at(held: Map<Text, Capture>, page: Capture, address: Text, depth: Int) -> Bool {
  decreases depth

  if address == page.address { return false }
  if depth <= 0 { return page.embeds.has(address) }
  any outer, file in held {
    file.embeds.has(address) and embeds_at(held, page, outer, depth - 1)
  }
}

pub spec data Depth { files: Int }

// Whether the page embeds this address, at any depth.
pub spec fn needs(held: Map<Text, Capture>, page: Capture, address: Text) -> Bool {
  any depth: Depth { embeds_at(held, page, address, depth.files) }
}

// What the held capture of this address embeds, if there is one.
pub fn under(held: Map<Text, Capture>, address: Str) -> [Text] {
  file = held.get(address) else return []
  file.embeds
}

// A style sheet's images are one deeper than it is.
pub data Embed { address: Text, depth: Size }

// Lists what a page embeds, and under each held file what that embeds.
pub fn of(page: Capture, held: Map<Text, Capture>) -> List<Embed> {
  // **Every file, and no other.**
  claim every address: Text {
    needs(held, page, address) == result.any(one => one.address == address)
  }

  // An address comes once, even if style sheets import each other.
  claim has_no_repeats(result)

  var found = List<Embed>(), seen = Set.of([page.address]), waiting = List<Embed>()
  push_all(edit waiting, page.embeds, 0)
  loop {
    invariant every address: Text {
      seen.has(address) == (address == page.address or lists(found, address))
    }

    invariant has_no_repeats(found)
    invariant every one in found { embeds_at(held, page, one.address, one.depth) }
    invariant every one in waiting {
      one.address == page.address or embeds_at(held, page, one.address, one.depth)
    }

    invariant every address in page.embeds { seen.has(address) or lists(waiting, address) }
    invariant every one in found {
      if held.get(one.address) is some(file) {
        every address in file.embeds { seen.has(address) or lists(waiting, address) }
      }
    }

    next = waiting.pop() else break
    if not seen.add(next.address) { continue }
    if held.get(next.address) is some(file) { push_all(edit waiting, file.embeds, next.depth + 1) }
    found.push(next)
  }

  prove every address: Text {
    if needs(held, page, address) { seen.has(address) and address != page.address }
  } by {
    closed_has_needs(held, page, seen, address)
  }

  found
}

// The first address ends up on top, so that it's listed first.
fn push_all(edit waiting: List<Embed>, addresses: [Text], depth: Size) {
  claim every address: Text {
    lists(waiting, address) == (lists(old waiting, address) or addresses.has(address))
  }

  claim every one in waiting {
    (old waiting).has(one) or (one.depth == depth and addresses.has(one.address))
  }

  for address in reverse addresses { waiting.push(Embed { address, depth }) }
}

spec fn lists(all: [Embed], address: Text) -> Bool { all.any(one => one.address == address) }

pub spec fn has_no_repeats(all: [Embed]) -> Bool {
  every later in 0..all.size {
    every earlier in 0..later { all[earlier].address != all[later].address }
  }
}

// Whether `seen` has all that the page embeds, and all that its own held files do. A set like that
// has everything that the page needs, which the two lemmas below show by induction on the depth.
spec fn is_closed(held: Map<Text, Capture>, page: Capture, seen: Set<Text>) -> Bool {
  (every address in page.embeds { seen.has(address) }) and every outer, file in held {
    if seen.has(outer) and outer != page.address {
      every address in file.embeds { seen.has(address) }
    }
  }
}

proof fn closed_has_depth(
  held: Map<Text, Capture>,
  page: Capture,
  seen: Set<Text>,
  address: Text,
  depth: Int,
) {
  require is_closed(held, page, seen)
  decreases depth
  claim if embeds_at(held, page, address, depth) { seen.has(address) and address != page.address }

  if depth > 0 {
    prove every outer, _ in held {
      if embeds_at(held, page, outer, depth - 1) { seen.has(outer) and outer != page.address }
    } by {
      closed_has_depth(held, page, seen, outer, depth - 1)
    }
  }
}

proof fn closed_has_needs(held: Map<Text, Capture>, page: Capture, seen: Set<Text>, address: Text) {
  require is_closed(held, page, seen)
  claim if needs(held, page, address) { seen.has(address) and address != page.address }
  prove every depth: Depth {
    if embeds_at(held, page, address, depth.files) { seen.has(address) and address != page.address }
  } by {
    closed_has_depth(held, page, seen, address, depth.files)
  }
}

// What a page needs depends only on what the held captures embed.
pub proof fn same_needs(
  one: Map<Text, Capture>,
  other: Map<Text, Capture>,
  page: Capture,
  address: Text,
) {
  require every outer: Text { under(one, outer) == under(other, outer) }
  claim needs(one, page, address) == needs(other, page, address)

  prove every depth: Depth {
    embeds_at(one, page, address, depth.files) == embeds_at(other, page, address, depth.files)
  } by {
    same_embeds_at(one, other, page, address, depth.files)
  }
}

proof fn same_embeds_at(
  one: Map<Text, Capture>,
  other: Map<Text, Capture>,
  page: Capture,
  address: Text,
  depth: Int,
) {
  require every outer: Text { under(one, outer) == under(other, outer) }
  decreases depth
  claim embeds_at(one, page, address, depth) == embeds_at(other, page, address, depth)

  if depth > 0 {
    prove every outer: Text {
      embeds_at(one, page, outer, depth - 1) == embeds_at(other, page, outer, depth - 1)
    } by {
      same_embeds_at(one, other, page, outer, depth - 1)
    }

    prove every outer, file in one { under(other, outer) == file.embeds }
    prove every outer, file in other { under(one, outer) == file.embeds }
  }
}
