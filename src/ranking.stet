// Puts trails or pages in order of use, and says which places are too close to call.
import ./estimate { Estimate, Share }
import ./question { Kind, Name, Question }
import ./questionnaire { Questionnaire }

pub data Entry { name: Name, estimate: Estimate }

// `too_close` has the positions in the ranking that this entry can't be told apart from.
pub data Place { entry: Entry, too_close: List<Int> }

// `unreported` has the names that were asked about, but only by versions with no reports.
pub data Ranking { places: List<Place>, unreported: List<Name> }

pub fn of(kind: Kind, versions: [Questionnaire]) -> Ranking {
  var questions = Set<Question>()
  for version in versions {
    questions.extend(version.questions.filter(asked => asked.kind == kind))
  }

  var entries = List<Entry>(), unreported = List<Name>()
  for asked in questions.keys().sorted_by(asked => asked.name[..]) {
    match estimate.of(asked, versions, questions.size) {
      some(found) => entries.push(Entry { name: asked.name, estimate: found })
      none => unreported.push(asked.name)
    }
  }

  Ranking { places: rank(entries), unreported }
}

// Entries with the same share stay in the order that they were given.
fn rank(entries: [Entry]) -> List<Place> {
  claim is_permutation(result.map(place => place.entry), entries)

  // If the true shares are in their ranges, then every call that's made is right.
  claim every i, upper in result {
    every j in i + 1..result.size {
      upper.too_close.has(j) and result[j].too_close.has(i)
        or is_surely_ahead(upper.entry.estimate, result[j].entry.estimate)
    }
  }

  // Every call that the ranges allow is made.
  claim every i, place in result {
    every j in place.too_close {
      0 <= j < result.size and j != i and overlap(place.entry.estimate, result[j].entry.estimate)
    }
  }

  ordered = entries.sorted_by(entry => -entry.estimate.share)
  List.filled_by(ordered.size, i => Place {
    entry: ordered[i],
    too_close: too_close_to(i, ordered),
  })
}

fn too_close_to(position: Size, entries: [Entry]) -> List<Int> {
  require position < entries.size

  claim every j: Int {
    result.has(j)
      == (0 <= j < entries.size
        and j != position
        and overlap(entries[position].estimate, entries[j].estimate))
  }

  own = entries[position].estimate
  var positions = List<Int>()
  for j, other in entries {
    is_apart = own.low > other.estimate.high or other.estimate.low > own.high
    if j != position and not is_apart { positions.push(j) }
  }

  positions
}

spec fn overlap(a: Estimate, b: Estimate) -> Bool { max(a.low, b.low) <= min(a.high, b.high) }

spec fn is_surely_ahead(a: Estimate, b: Estimate) -> Bool {
  every true_a in a.low..=a.high {
    every true_b in b.low..=b.high { true_a > true_b }
  }
}
