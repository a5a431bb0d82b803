// Finds files that embed each other, as two style sheets do if each imports the other.
import ./archive { Archive }

// Whether a chain of embeds leads from this address to another and back, by any of their captures.
pub fn is_in_ring(archive: Archive, address: Str) -> Bool {
  var waiting: List<Text> = [address], seen = Set<Text>()
  while waiting.pop() is some(outer) {
    for capture in archive.history(outer) {
      for inner in capture.embeds {
        if inner == address {
          if outer != address { return true }
        } else if seen.add(inner) {
          waiting.push(inner)
        }
      }
    }
  }

  false
}
