// Chooses the one capture of each file that an edition's pages will share.
import ./archive { Archive, Capture }
import ./consistency
import ./embeds
import ./referrers { Referrers }
import ./rings

// The pages that end up with this file.
pub spec fn users_of(held: Map<Text, Capture>, pages: [Capture], address: Text) -> [Capture] {
  pages.filter(page => embeds.needs(held, page, address))
}

// Files in a ring can each be the reason for the other's users, so there may be no best answer.
// That's an excuse only if taking the best capture would change what the file embeds.
pub spec fn is_good_choice(
  archive: Archive,
  address: Text,
  users: [Capture],
  file: Capture,
) -> Bool {
  history = archive.history(address)
  history.has(file) and any best in history {
    consistency.is_best(history, users, best)
      and (file == best or (rings.has_ring(archive, address) and file.embeds != best.embeds))
  }
}

// **The best there is.** An edition holds just the files that its pages need and that were ever
// captured, and each is its pin or else the best for all of the pages that end up with it.
pub spec fn has_best_files(
  archive: Archive,
  pages: Map<Text, Capture>,
  pins: Map<Text, Capture>,
  held: Map<Text, Capture>,
) -> Bool {
  every address: Text {
    users = users_of(held, pages.values(), address)
    if pages.has(address) {
      held.get(address) == pages.get(address)
    } else if users.is_empty() or archive.history(address).is_empty() {
      not held.has(address)
    } else if pins.has(address) {
      held.get(address) == pins.get(address)
    } else {
      held.get(address) is some(file) and is_good_choice(archive, address, users, file)
    }
  }
}

// Returns the pages and their files, by address.
pub fn settle(
  archive: Archive,
  pages: Map<Text, Capture>,
  pins: Map<Text, Capture>,
) -> Map<Text, Capture> {
  claim has_best_files(archive, pages, pins, result)

  var tried = Set<Text>()
  held = settle_in_rounds(archive, pages, pins, edit tried)
  if tried.all(address => held.has(address)) { return held }

  // A pin that ends up idle was needed in an early round, where it may have tipped a ring from one
  // answer to another. So it chooses again without the idle pins, unless their files are then
  // needed.
  var in_use = copy pins
  in_use.retain((address, _) => held.has(address))
  again = settle(archive, pages, in_use)
  if pins.all((address, _) => in_use.has(address) or not again.has(address)) { again } else { held }
}

// Adds to `tried` the address of each pin that any round needs.
fn settle_in_rounds(
  archive: Archive,
  pages: Map<Text, Capture>,
  pins: Map<Text, Capture>,
  edit tried: Set<Text>,
) -> Map<Text, Capture> {
  claim has_best_files(archive, pages, pins, result)

  // Which pages need a file depends on which captures of the other files are held. So it chooses
  // for the pages that need each file now, and does so again until what they embed stays the same.
  var held = copy pages, choices = Map<Text, Choice>()
  listed = pages.values()
  loop {
    invariant every address, page in pages { held.get(address) == page }

    next = choose_all(archive, pages, pins, users_by_file(listed, held), edit choices)
    tried.extend(pins.keys().filter(address => next.has(address)))
    if files_embed_the_same(pages, held, next) {
      prove every address: Text { embeds.under(held, address) == embeds.under(next, address) }
      prove every address: Text {
        users_of(held, listed, address) == users_of(next, listed, address)
      } by {
        same_users(held, next, listed, address)
      }

      return next
    }

    held = next
  }
}

// Which pages end up with a file depends only on what the held captures embed.
proof fn same_users(
  one: Map<Text, Capture>,
  other: Map<Text, Capture>,
  pages: [Capture],
  address: Text,
) {
  require every outer: Text { embeds.under(one, outer) == embeds.under(other, outer) }
  claim users_of(one, pages, address) == users_of(other, pages, address)

  prove every page in pages {
    embeds.needs(one, page, address) == embeds.needs(other, page, address)
  } by {
    embeds.same_needs(one, other, page, address)
  }
}

fn files_embed_the_same(
  pages: Map<Text, Capture>,
  before: Map<Text, Capture>,
  after: Map<Text, Capture>,
) -> Bool {
  before.all((address, file) => pages.has(address) or file.embeds == embeds.under(after, address))
    and after.all((address, file) => before.has(address) or file.embeds.is_empty())
}

// Returns the pages, and a capture of each of their files that has one.
fn choose_all(
  archive: Archive,
  pages: Map<Text, Capture>,
  pins: Map<Text, Capture>,
  wanted: Referrers,
  edit choices: Map<Text, Choice>,
) -> Map<Text, Capture> {
  proved require are_good_choices(archive, choices)

  claim are_good_choices(archive, choices)
  claim every address: Text {
    if pages.has(address) or archive.history(address).is_empty() or not wanted.has(address) {
      result.get(address) == pages.get(address)
    } else if pins.has(address) {
      result.get(address) == pins.get(address)
    } else {
      result.get(address) is some(file) and is_good_choice(archive, address, wanted[address], file)
    }
  }

  var chosen = copy pages
  for address, users in wanted {
    invariant every other: Text {
      if pages.has(other)
          or archive.history(other).is_empty()
          or not wanted.has(other)
          or _rest.has(other) {
        chosen.get(other) == pages.get(other)
      } else if pins.has(other) {
        chosen.get(other) == pins.get(other)
      } else {
        chosen.get(other) is some(file) and is_good_choice(archive, other, wanted[other], file)
      }
    }

    if pages.has(address) or archive.history(address).is_empty() { continue }
    chosen[address] = pins.get(address) else choose(archive, address, users, edit choices)
  }

  chosen
}

spec fn are_good_choices(archive: Archive, choices: Map<Text, Choice>) -> Bool {
  every address, choice in choices {
    is_good_choice(archive, address, choice.users, choice.capture)
  }
}

// A file's capture, the pages that it was chosen for, and how often what it embeds has changed.
data Choice { capture: Capture, users: List<Capture>, changes: Size }

// Files in a ring can overturn each other's choices forever, so each may change what it embeds
// only this often. Any other file stops changing once those above it have.
const max_changes_in_ring = 8

// Returns the capture of a file for these users, and notes it in `choices` for the next round.
fn choose(
  archive: Archive,
  address: Str,
  users: [Capture],
  edit choices: Map<Text, Choice>,
) -> Capture {
  proved require are_good_choices(archive, choices)

  claim are_good_choices(archive, choices)
  claim is_good_choice(archive, address, users, result)

  earlier: read Choice? = choices.get(address)
  if earlier is some(choice) and choice.users == users { return choice.capture }
  best = consistency.best_capture(archive.timeline(address), users)
    else panic("only files that were captured are chosen")
  var changes = earlier?.changes else 0
  if earlier is some(choice) and choice.capture.embeds != best.embeds {
    if changes >= max_changes_in_ring and rings.is_in_ring(archive, address) {
      return choice.capture
    }

    changes += 1
  }

  choices[address] = Choice { capture: best, users, changes }
  best
}

// Returns each address that the pages need if these captures are held, with those that need it.
fn users_by_file(pages: [Capture], held: Map<Text, Capture>) -> Referrers {
  claim every address: Text {
    referrers.of(result, address) == users_of(held, pages, address)
  }

  claim every _, users in result { not users.is_empty() }

  var users = Referrers()
  for at, page in pages {
    invariant every address: Text {
      referrers.of(users, address) == users_of(held, pages[..at], address)
    }

    referrers.add(edit users, embeds.of(page, held).map(one => one.address), page)
  }

  users
}
