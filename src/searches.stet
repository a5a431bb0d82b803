// Decides which pages `/` shows. Case is ignored only for A to Z.
import ./addresses
import ./archive { Archive, Capture }

data Word {
  typed: Text,
  unescaped: List<u8>,
  // The address that it spells, if it's a whole one.
  address: Text?,
}

pub type Search {
  words: List<Word>,
  // A page has to be found by its address as the list spelled it, and one with spaces falls apart
  // into words. So if the whole search is such a spelling, this is its address. No other search is
  // read whole, or `http://a.org/#top 2004` would lose its second word to the fragment.
  spaced_address: Text?,
}

pub fn Search.of(archive: Archive, text: Str) -> Search {
  words = text.words().map(word => Word {
    typed: word.lower_ascii(),
    unescaped: addresses.unescape(word).lower_ascii(),
    address: whole_address(word),
  })

  is_listed = archive.spaced_spellings.has(text.lower_ascii())
  Search { words, spaced_address: if is_listed { whole_address(text) } else { none } }
}

fn whole_address(text: Str) -> Text? { addresses.normalize(text)?.lower_ascii() }

pub fn Search.finds(self, page: Capture) -> Bool {
  @words.all(word => word.is_in_address(page) or word.starts_date(page) or word.is_in_visit(page))
    or @spaced_address == page.address.lower_ascii()
}

fn Word.is_in_address(self, page: Capture) -> Bool {
  address = page.address.lower_ascii()
  address.contains(@typed)
    or @address == address
    or addresses.unescape(address).lower_ascii().contains(@unescaped)
}

fn Word.starts_date(self, page: Capture) -> Bool {
  @typed.bytes.first() is some('0'..='9')
    and (page.date.with_dashes().lower_ascii().starts_with(@typed)
      or page.date.in_digits().starts_with(@typed))
}

fn Word.is_in_visit(self, page: Capture) -> Bool {
  page.visit is some(visit) and visit.lower_ascii().contains(@typed)
}
