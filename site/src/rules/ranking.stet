// The order of the results on the board.
import ./board { Entry }

// A design that's waiting has no place.
pub data Standing { place: Int?, entry: Entry }

// Whether one result has more clear water than another, or has a score while the other is waiting.
spec fn beats(one: Entry, other: Entry) -> Bool {
  one.clear_ml is some(more) and (other.clear_ml is not some(_) or (other.clear_ml else 0) < more)
}

pub fn rank(entries: [Entry]) -> List<Standing> {
  claim is_permutation(result.map(standing => standing.entry), entries)
  claim every later in 0..result.size {
    every earlier in 0..later { not beats(result[later].entry, result[earlier].entry) }
  }

  // Equal mL share a place, and the places that they've used up are skipped.
  claim every standing in result {
    standing.place
      == if standing.entry.is_waiting() {
        none
      } else {
        some(1 + entries.count(other => beats(other, standing.entry)))
      }
  }

  ranked = entries.sorted_by(entry => (entry.is_waiting(), -(entry.clear_ml else 0)))
  ranked.map(entry => Standing { place: place_of(entry, entries), entry })
}

fn place_of(entry: Entry, entries: [Entry]) -> Int? {
  own = try entry.clear_ml
  1 + entries.count(other => other.clear_ml is some(theirs) and theirs > own)
}
