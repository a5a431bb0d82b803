// Finds files that embed each other, as two style sheets do if each imports the other.
import ./archive { Archive }

spec fn may_embed(archive: Archive, outer: Text, inner: Text) -> Bool {
  any capture in archive.history(outer) { capture.embeds.has(inner) }
}

// Whether a chain of so many embeds, by any captures, leads from one address to the other.
spec fn leads(archive: Archive, from: Text, to: Text, links: Int) -> Bool {
  decreases links

  if links <= 0 { return from == to }
  any outer: Text {
    may_embed(archive, outer, to) and leads(archive, from, outer, links - 1)
  }
}

spec data Chain { links: Int }

spec fn leads_to(archive: Archive, from: Text, to: Text) -> Bool {
  any chain: Chain { leads(archive, from, to, chain.links) }
}

// Whether a chain of embeds leads from this address to another and back.
pub spec fn has_ring(archive: Archive, address: Text) -> Bool {
  any other: Text {
    other != address and leads_to(archive, address, other) and may_embed(archive, other, address)
  }
}

pub fn is_in_ring(archive: Archive, address: Str) -> Bool {
  // Only a file that's really in a ring is let off being the best.
  claim if result { has_ring(archive, address) }

  var waiting: List<Text> = [address], seen = Set<Text>()
  while waiting.pop() is some(outer) {
    invariant every next in waiting { leads_to(archive, address, next) }

    for capture in archive.history(outer) {
      for inner in capture.embeds {
        if inner == address {
          if outer != address { return true }
        } else if seen.add(inner) {
          proof leads_on(archive, address, outer, inner)
          waiting.push(inner)
        }
      }
    }
  }

  false
}

proof fn leads_in(archive: Archive, from: Text, to: Text, chain: Chain) {
  require leads(archive, from, to, chain.links)
  claim leads_to(archive, from, to)
}

proof fn leads_on(archive: Archive, from: Text, outer: Text, inner: Text) {
  require leads_to(archive, from, outer) and may_embed(archive, outer, inner)
  claim leads_to(archive, from, inner)
  prove every chain: Chain {
    if leads(archive, from, outer, chain.links) { leads_to(archive, from, inner) }
  } by {
    leads_in(archive, from, inner, Chain { links: max(chain.links, 0) + 1 })
  }
}
