// For each of some addresses, the pages that embed it or link to it.
import ./archive { Capture }

pub type Referrers = Map<Text, List<Capture>>

pub spec fn of(lists: Referrers, address: Text) -> [Capture] { lists.get(address) else [] }

pub spec fn are_distinct(addresses: [Text]) -> Bool {
  every later in 0..addresses.size {
    every earlier in 0..later { addresses[earlier] != addresses[later] }
  }
}

// Lists the page under each of these addresses.
pub fn add(edit lists: Referrers, addresses: [Text], page: Capture) {
  proved require are_distinct(addresses)

  claim every address: Text {
    of(lists, address) == of(old lists, address) + if addresses.has(address) { [page] } else { [] }
  }

  claim every address, listed in lists { (old lists).has(address) or not listed.is_empty() }

  for at, address in addresses {
    invariant every other: Text {
      of(lists, other)
        == of(old lists, other) + if addresses[..at].has(other) { [page] } else { [] }
    }

    invariant every other, listed in lists { (old lists).has(other) or not listed.is_empty() }

    lists.get_or_insert(address, []).push(page)
  }
}
